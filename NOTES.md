# Notes

## Open questions about the spec
- **May a backup count on sealed containers staying as they are while it runs?** Here it does, to
  save memory: a chunk that's stored again is read again, and checked by its 64-bit fingerprint. A
  change that's crafted to keep that fingerprint would get into the backup, whose restore would then
  fail by its SHA-256. Holding the chunks instead would take up to a stretch (20M) more memory, and
  wouldn't protect those that are shared.
- **Should a file that's written to during its backup be refused?** Here it's saved with a warning
  and exit code 0, though it may mix old and new bytes. Refusing it, or exiting with 1, would also
  fail every backup of a growing log or a disk image that's in use.
- **Which containers are old?** Here, all that were sealed before the stretch began, even earlier in
  the same backup. Otherwise a backup that repeats itself could be scattered without limit.
- **Who supplies a chunk that has been stored more than once?** Here, only the container with its
  newest copy, so that each night's backup stays close to the last night's. So a stretch may store
  chunks again though one older container has them all.
- **Does a chunk that repeats in a stretch count each time in the ranking?** Here it counts once,
  since it would be read once, and stored again once.
- **Should a restore split a read where the chunks that it wants are far apart?** Here it doesn't,
  so that a container costs one read in a window. That's cheap with 4M containers. With 1G ones, a
  shuffled 500M backup read 4 GB, and with `--window 1M` it read 233 GB. Splitting would bound the
  bytes and the memory, and make more reads.
- **Should one old file that the disk can't read stop new backups?** Here it does, until the file is
  moved away. The alternative is to warn and go on, as for damage, which could store much again
  after a passing fault.
- **Are backups ever deleted?** The spec doesn't say so, and there is no command for it. A store
  only grows.
- **Does a backup need the plain SHA-256 of its input?** The spec doesn't ask for it, but `show`
  prints it, so it's kept. It can't be split among cores, and is nearly all of a backup's time.

## Rules that must always hold
1. A restore gives me exactly the bytes that I backed up, or else it tells me that it failed.
2. No stretch of my backup refers to more old containers than the cap that I chose.
3. The old containers that a stretch keeps are the ones that supply the most bytes, and nothing is
   stored again unless the cap is reached.
4. My data shares a stored chunk only after their bytes have compared equal.
5. A backup that was reported as saved stays restorable, whatever later backups, crashes or power
   cuts do. One that didn't finish is either whole or absent.
6. The cost that a restore reports is what it really read.

## Other rules
- Of two containers that supply the same number of bytes, the newer is kept.
- The container that's being filled when a stretch begins isn't old, and doesn't count toward the
  cap. A cap of 0 shares nothing with any sealed container.
- A backup's name can be used only once. It can't be empty, begin with a dot, or have a slash or an
  ASCII control character. `list` shows other control characters, and bytes that aren't UTF-8, as �.
- A size is from 1 byte to 1T, and K, M, G and T are powers of 1,024. A chunk is from a quarter of
  the average size to eight times it, except that the input's last may be smaller.
- `init` takes a new or empty folder, or a store that has lost its settings file, which it knows by
  a `containers` folder that's empty or has a container. Only the owner can read the folders that it
  makes for containers and recipes. One that's already there keeps its permissions.
- A backup waits for any other that's running on the store. Other commands never wait.
- A backup that meets damage in an old container stores those chunks afresh, warns, and exits with
  0. If the disk refuses a read, or a copy changes between being compared and being stored again, it
  fails and names the file. It tells such a change by the fingerprint (see the first question).
- To a backup, a container that's under the wrong number is damaged.
- Containers that an interrupted backup sealed stay in the store, and later backups may share them.
  One that's killed may also leave hidden, unfinished files, which every command ignores.
- A file of over 64K is backed up to the size that it had at the start, and refused if it ends
  sooner.
- If a file's size or time of modification changes during its backup, the backup is saved, warns,
  and exits with 0. A change that keeps both of those isn't noticed. Nor is one to a device, or to a
  file on standard input that's partly read already or open for writing.
- A file that a restore writes with `-o` has holes in place of its long runs of zeros, unless it's
  named through a link.
- A restore with `-o` that's killed leaves a hidden, unfinished file beside the output, until the
  next restore to that name.
- The store's own folder may be a link, but a link inside it that leads outside is refused.
- `-o` refuses a link to a file that doesn't exist, since that could lead into the store.
- Backups that the first release made still restore, but their SHA-256 is checked on one core. That
  release reports a newer backup's recipe as damaged.
- If a restore to a pipe meets damage, it writes all that's before the first damaged chunk, and
  exits with 1. If the recipe is damaged, it writes nothing.
- A restore's cost counts its reads of containers, and not of the recipe. Each read runs from the
  first chunk that's wanted to the last, and the bytes between them count as read. A container
  counts once among those opened, however often it's opened.
- `list` reads only each recipe's summary. If one is damaged it marks that line, and exits with 1.
  Among the recipes, a folder is ignored, and so is a file whose name no backup could have.
