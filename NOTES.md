# Notes

## Rules that must always hold
README.md's limits say where the program is known to fall short of these.

1. A restore gives me exactly the bytes that I backed up, or else it tells me that it failed.
2. No stretch of my backup refers to more old containers than the cap that I chose.
3. The old containers that a stretch keeps are the ones that supply the most bytes, and nothing is
   stored again unless the cap is reached.
4. My data shares a stored chunk only after their bytes have compared equal.
5. A backup that was reported as saved stays listed, and restores exactly, until I ask to forget it.
   That holds whatever later backups, forgets, prunes, crashes or power cuts do, and however
   commands are interrupted or overlap. One that didn't finish is either whole or absent.
6. The cost that a restore reports is what it really read.
7. After a prune that succeeds, no container is left that its rules would remove or rewrite, and the
   figures that it printed are true.
8. A resumed restore opens no container that's needed only for the part that I already have.
9. A command never changes any store but the one where it began.

## Other rules

### Names and sizes
- A backup's name is taken until that backup is forgotten. It can't be empty, begin with a dot, or
  have a slash or an ASCII control character, and any command that's given such a name exits with 2.
  `list` and `forget` show other control characters, and bytes that aren't UTF-8, as �.
- A size is from 1 byte to 1T, and K, M, G and T are powers of 1,024. A chunk is from a quarter of
  the average size to eight times it, except that the input's last may be smaller.

### The store
- `init` takes a new or empty folder, or a store that has lost its settings file, which it knows by
  a `containers` folder that's empty or has a container. Only the owner can read the folders that it
  makes for containers and recipes. One that's already there keeps its permissions.
- The store's own folder may be a link, but a link inside it that leads outside is refused. So is a
  link among the recipes or the containers that leaves their folder on its way.
- A command finishes in its store even if that's renamed or its link is repointed. It may exit with
  1 instead if the store is removed, is moved just as the command begins, or has links inside it.
- `backup`, `forget` and `prune` take turns, even in a dry run, and so do resumes of one file. Other
  commands never wait.
- Containers that an interrupted backup sealed stay until a prune, and later backups may share them.
  The hidden, unfinished files of a killed command are ignored until then. So is a folder among the
  recipes, or a file there whose name no backup could have, but those stay.
- A rewritten container's file is named as in `00000007.pruned`. If `00000007` is there too, as
  after a kill or if it's put back, that one counts, and prune removes the other once it has checked
  the copies in use.
- Earlier releases can't read a rewritten container, and the first reports a newer recipe as
  damaged. A restore checks the SHA-256 of that release's backups on one core.

### Backing up
- The old containers are all that were sealed before the stretch began, even earlier in the same
  backup, so a cap of 0 shares nothing with any of those. The one that's being filled when it begins
  isn't old, and doesn't count toward the cap.
- Of two containers that supply the same number of bytes, the newer is kept. A rewritten container
  keeps its age, and doesn't supply the copies that prune has freed.
- A backup that meets damage in an old container, or one that's under the wrong number, stores those
  chunks afresh, warns, and exits with 0. If the disk refuses a read, or a copy changes between
  being compared and being stored again, it fails and names the file.
- A file of over 64K is backed up to the size that it had at the start, and refused if it ends
  sooner. A backup that only warns that its file changed is saved, and exits with 0.

### Restoring
- A restore that meets damage exits with 1, and if the recipe is damaged it writes nothing.
- `-o` refuses a link to a file that doesn't exist, since that could lead into the store.
- A file that `-o` names has holes in place of its long runs of zeros, unless it's named through a
  link without `--resume`.
- The hidden file of a killed restore stays beside the output until the next restore with `-o` to
  that name. `--resume` neither uses nor removes it.
- A restore's cost counts its reads of containers, and not of the recipe. Each read runs from the
  first chunk that's wanted to the last, and the bytes between them count as read. If it fails, each
  of those chunks is read by itself. A container counts once among those opened, however often it's
  opened. The read of a rewritten container's table counts too, and is made again only if a prune
  rewrites it again during the restore.

### Resuming
- `--resume` refuses a FILE that isn't a plain file or a link to one, can't be written, or is a hard
  link to one of the store's files. It fails if another program changes FILE's size meanwhile. FILE
  may then have zeros in place of what was cut, which the next resume refuses.
- A resume fetches each chunk that ends beyond FILE, even if the same chunk is also earlier in FILE.
  The one that FILE ends in is fetched whole, and all of it counts as read, but `bytes restored` are
  only those that it added.
- What a resume has added stays, however it stops, unless the disk fails to sync it. Then it cuts
  off what that run added, since those bytes would read back as good without being on the disk. If
  it can't, it says where to cut.

### Listing and forgetting
- `list` exits with 1 if it marks a backup as damaged.
- `forget` takes a named backup even if its recipe can't be read, and prints it among the damaged.
  With `--keep-last`, such a recipe stops it, unless `--prefix` leaves that one out. An empty prefix
  matches every name.
- A `forget` that's interrupted may have forgotten only some of its backups, but leaves no link
  dead. If it fails partway, it prints those.
- A link that's dead already doesn't stop a forget, unless `--keep-last` considers it. One whose
  path is absolute, or leaves the recipes' folder, is taken to lead back there: to what follows its
  last `backups/`, or else to its final name.

### Pruning
- Prune makes all of its removals before any rewrite, and stops at the first write that fails.
  Damage to an unused copy doesn't stop a rewrite.
- Prune leaves a container that the disk can't read, names it and exits with 1, even if no backup
  needs its number.
- A prune that leaves a container alone still prints its figures. The bytes in use are all that the
  backups refer to, even in a container that's missing or damaged. A removed container whose table
  is damaged adds nothing to the bytes freed.
