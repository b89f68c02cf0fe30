# Notes

## Rules that must always hold
1. A restore gives me exactly the bytes that I backed up, or else it tells me that it failed.
2. No stretch of my backup refers to more old containers than the cap that I chose.
3. The old containers that a stretch keeps are the ones that supply the most bytes, and nothing is
   stored again unless the cap is reached.
4. My data shares a stored chunk only after their bytes have compared equal.
5. A backup that was reported as saved stays restorable until I forget it, whatever later backups,
   crashes or power cuts do. One that didn't finish is either whole or absent.
6. The cost that a restore reports is what it really read.
7. Only the backups that I asked to forget leave the list. Every listed backup restores as exactly as
   before, however forgetting and pruning are interrupted, or overlap other commands.
8. After a prune that succeeds, no container is left that its rules would remove or rewrite, and the
   figures that it printed are true.
9. A resumed restore opens no container that's needed only for the part that I already have.
10. A command never changes any store but the one where it began.

## Other rules
- The old containers are all that were sealed before the stretch began, even earlier in the same
  backup.
- Only the container with a chunk's newest copy supplies it, and a chunk that repeats in a stretch
  counts once in the ranking. A copy that prune has freed is gone, and a rewritten container keeps
  its age.
- Of two containers that supply the same number of bytes, the newer is kept.
- The container that's being filled when a stretch begins isn't old, and doesn't count toward the
  cap. A cap of 0 shares nothing with any sealed container.
- A backup's name is taken until that backup is forgotten. It can't be empty, begin with a dot, or
  have a slash or an ASCII control character, and any command that's given such a name exits with 2.
  `list` and `forget` show other control characters, and bytes that aren't UTF-8, as �. They leave out
  the invisible marks of direction, such as U+200E.
- A size is from 1 byte to 1T, and K, M, G and T are powers of 1,024. A chunk is from a quarter of
  the average size to eight times it, except that the input's last may be smaller.
- `init` takes a new or empty folder, or a store that has lost its settings file, which it knows by
  a `containers` folder that's empty or has a container, and nothing beside that but `backups`. Only
  the owner can read the folders that it makes for containers and recipes. One that's already there
  keeps its permissions.
- `backup`, `forget` and `prune` take turns, even in a dry run, and so do resumes of one file. Other
  commands never wait. A restore of a backup that's forgotten and pruned meanwhile is exact, or
  fails.
- A backup that meets damage in an old container stores those chunks afresh, warns, and exits with
  0. If the disk refuses a read, or a copy changes between being compared and being stored again, it
  fails and names the file. It tells such a change only by the 64-bit fingerprint.
- To a backup, a container that's under the wrong number is damaged.
- Containers that an interrupted backup sealed stay in the store until a prune, and later backups
  may share them. A command that's killed may also leave hidden, unfinished files, which prune
  removes and the other commands ignore.
- A file of over 64K is backed up to the size that it had at the start, and refused if it ends
  sooner.
- If a file's size or time of modification changes during its backup, the backup is saved, warns,
  and exits with 0. A change that keeps both of those isn't noticed. Nor is one to a device, or to a
  file on standard input that's partly read already or open for writing.
- A file that a restore writes with `-o` has holes in place of its long runs of zeros, unless it's
  named through a link without `--resume`.
- Without `--resume`, a restore with `-o` that's killed leaves a hidden, unfinished file beside the
  output. The next such restore to that name removes it, within the limits that README.md gives.
  `--resume` neither uses nor removes it.
- `--resume` keeps FILE's bytes, and adds the rest to FILE itself. It refuses a FILE that's longer
  than the backup, isn't a plain file or a link to one, can't be written, or is a hard link to one
  of the store's files. It fails if another program changes FILE's size meanwhile, within the limits
  that README.md gives. FILE may then have zeros in place of what was cut, which the next refuses.
- A resume fetches each chunk that ends beyond FILE from its container, even if the same chunk is
  also earlier in FILE.
- What a resume has added stays, however it stops, unless the disk fails to sync it. Then it cuts off
  what that run added, since those bytes would read back as good without being on the disk. If it
  can't, it says where to cut. After a power cut, the next resume may refuse a torn FILE.
- A resume's `bytes restored` are those that it added. The chunk that FILE ends in is fetched whole,
  and all of it counts as read.
- The store's own folder may be a link, but a link inside it that leads outside is refused. So is a
  link among the recipes or the containers that leaves their folder on its way.
- A command finishes in the store where it began, even if that's renamed or its link is repointed.
  It may exit with 1 instead if the store is removed, is moved just as the command begins, or has
  links inside it.
- `-o` refuses a link to a file that doesn't exist, since that could lead into the store.
- Backups that the first release made still restore, but their SHA-256 is checked on one core. That
  release reports a newer backup's recipe as damaged.
- If a restore to a pipe meets damage, it writes all that's before the first damaged chunk, and
  exits with 1. If the recipe is damaged, it writes nothing. A rewritten container whose table is
  damaged, unreadable or cut off has lost all of its chunks.
- A restore's cost counts its reads of containers, and not of the recipe. Each read runs from the
  first chunk that's wanted to the last, and the bytes between them count as read. A container
  counts once among those opened, however often it's opened. The read of a rewritten container's
  table counts too, and is made again only if a prune rewrites it again during the restore.
- If a read of a container fails, a restore reads each chunk that it wanted by itself. The failed
  read counts as one in the cost, with the bytes that it gave before the fault.
- `list` reads only each recipe's summary. If one is damaged it marks that line, and exits with 1.
  Among the recipes, a folder is ignored, and so is a file whose name no backup could have.
- A backup is listed after every earlier one, even one whose recipe is damaged at the time, within
  the limits that README.md gives.
- `forget` takes a named backup even if its recipe can't be read, and prints it among the damaged.
  With `--keep-last`, such a recipe stops it, unless `--prefix` leaves that one out. An empty prefix
  matches every name.
- A `forget` that's interrupted may have forgotten only some of its backups, but leaves no link dead.
  If it fails partway, it prints those.
- A link that's dead already doesn't stop a forget, unless `--keep-last` considers it. One whose path
  is absolute, or leaves the recipes' folder, is taken to lead back there: to what follows its last
  `backups/`, or else to its final name.
- A prune that leaves a container alone still prints its figures. The bytes in use are all that the
  backups refer to, even in a container that's missing or damaged.
- Prune makes all of its removals before any rewrite, and stops at the first write that fails.
- A rewritten container's file is named as in `00000007.pruned`, which earlier releases can't read.
  If `00000007` is there too, as after a kill or if it's put back, that one counts, and prune removes
  the other once it has checked the copies in use.
- After a prune, new containers may take the numbers of removed ones that were newer than every
  remaining backup.
- Prune leaves a container that the disk can't read, names it and exits with 1, even if no backup
  needs its number.
- A removed container whose table is damaged adds nothing to the bytes freed.
- Prune checks every container's table, but reads only the chunks that it's about to copy. So damage
  to an unused copy doesn't stop a rewrite.
