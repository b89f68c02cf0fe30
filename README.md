# capstore

capstore keeps many backups of data that changes a little each day, such as a disk image or a
database dump. Like other deduplicating stores, it saves space by letting backups share the data
that they have in common. After a year of that, the newest backup would be scattered across hundreds
of old files, and slow to restore. So capstore stores a little of the data again on purpose, and you
choose how much scattering to allow.

## How it works
- A *store* is a folder that holds your backups. A *backup* is one file or stream, saved under a
  name.
- A backup is cut into *chunks* of about 8 KiB. The content decides where the cuts fall, so
  unchanged data gives the same chunks each time. A chunk's *fingerprint* is a 64-bit checksum of
  it.
- New chunks are packed into numbered files of about 4 MiB, which are called *containers*. Each ends
  with a *table* that lists the chunks in it.
- A backup's *recipe* is a file that lists where each of its chunks is stored.
- A *stretch* is a run of about 20 MiB of a backup, and the *cap* is the most old containers that
  one stretch may refer to. Each stretch shares the chunks of the old containers that supply it with
  the most bytes, up to the cap, and stores fresh copies of its other chunks.
- A restore looks ahead in the recipe, so that one read of a container serves all the chunks that
  will soon be needed. Its *cost* is the containers that it opened, and the reads that it made.

## Running it
Run this from the top of the project. It builds the program, backs up a folder twice by way of tar,
and restores the second backup. Then it forgets the first, and gives its space back.

    stet build -o capstore
    ./capstore init vault
    tar -cf - src | ./capstore backup vault monday
    tar -cf both.tar src test
    ./capstore backup vault tuesday both.tar --cap 16
    ./capstore list vault
    ./capstore show vault tuesday
    ./capstore restore vault tuesday -o restored.tar
    cmp both.tar restored.tar
    ./capstore forget vault monday
    ./capstore prune vault

`list` prints the backups, oldest first, and `show` counts the containers that each stretch of one
refers to. A restore writes to standard output unless you give `-o`, and prints its cost on standard
error. The exit code is 1 for a failure, and 2 for a wrong command line. Read [Limits](#limits)
before you rely on a store.

| Command | Option | Default | |
|-|-|-|-|
| init | `--chunk-size` | 8K | The average size of a chunk |
| init | `--container-size` | 4M | The most that a container holds, unless one chunk is larger |
| backup | `--cap` | 32 | The most old containers that a stretch may refer to |
| backup | `--stretch-size` | 20M | The most input in a stretch, unless one chunk is larger |
| restore | `--window` | 64M | How far to look ahead |
| restore | `--resume` | | Keep what the file that `-o` names already has, and add the rest |
| forget | `--keep-last` | | Forget all but this many of the newest, in place of naming them |
| forget | `--prefix` | | With `--keep-last`, consider only the names that begin with this |
| prune | `--min-unused` | 20 | Rewrite a container if at least this percentage of it is unused |
| forget, prune | `--dry-run` | | Print the same, and change nothing |

## Carrying on a restore
With `--resume`, a restore adds to the file that `-o` names, from wherever that ends, and fetches
only the chunks that end beyond it. If it's killed or stops at a missing container, run it again.
Give it from the start of a long restore, since `-o` alone writes to a hidden file until it has
finished, and leaves nothing to carry on from.

    ./capstore restore vault tuesday -o restored.tar --resume

It first reads all of the file, to check it against the recipe. If that's longer than the backup, or
has other bytes, as it may after a power cut, it exits with 1 and leaves it as it is. For other
bytes it says how many are good, so `truncate -s N FILE` lets you carry on from there.

## Getting space back
`forget` takes backups off the list, and prints their names. You can name them, or keep just the
newest with an option such as `--keep-last 7`. It forgets nothing if a name is unknown, or if
`--keep-last` considers a backup that `list` marks as damaged.

`prune` then removes each container that no backup refers to, and rewrites each that has enough
unused bytes, to hold just the copies in use. It also removes the unfinished files of killed
commands. It changes no recipe, so restores go on meanwhile, and each makes at most one more read of
a rewritten container. It needs spare disk space for one container, and if it's interrupted, another
prune finishes the job.

If a recipe is damaged or can't be read, prune names it and changes nothing, until that backup is
forgotten. If it finds a needed container missing or damaged, or any under the wrong number, it
names that one and does the rest. Either way it exits with 1.

## Choosing a cap
With a lower cap, a restore opens fewer containers, but the store takes more space. These figures
are for a 128 MiB image after 365 nightly backups with 20 small edits each, which is 46 GiB in all
(slow/year-at-full-size.sh).

| Cap | Containers opened to restore the last | Reads | Space for the year's containers |
|-|-:|-:|-:|
| 16 | 77 | 83 | 1,810 MiB |
| 32 | 93 | 131 | 845 MiB |
| none | 397 | 760 | 276 MiB |

Keep the cap well above the number of containers that a stretch fills, which is 5 by default, or
unchanged data will be stored again every night.

## Speed
These figures are for a 2 GiB image in a store of 60 nightly backups, on four cores, with the files
cached. The machine's times vary from run to run, by a fifth or more.

| Job | Time | Memory | The first release |
|-|-:|-:|-:|
| Restore the newest to a file | 2.1 s | 63 MB | 5.1 s, 59 MB |
| Restore it to a pipe | 2.1 s | 63 MB | 4.8 s, 59 MB |
| Back up the next night from a file | 2.3 s | 26 MB | 5.3 s, 75 MB |
| Back it up from a pipe | 2.3 s | 26 MB | 5.9 s, 73 MB |
| Make the first backup | 2.2 s | 46 MB | 7.3 s, 65 MB |

A backup takes little longer than one core needs for the input's SHA-256. It holds up to a stretch
of new chunks, the whole container that it's filling, and an index of about 20 bytes for each chunk
in the store. A restore holds the chunks that it has read ahead, so a smaller `--window` saves
memory and costs more reads.

A resume checks its file on one core, which took 3 s and 13 MB for 2 GiB. It adds the rest as
quickly as a restore does.

In a store of 60 nightly backups of a 1 GiB image, a prune that kept the last 7 took 2.3 s and
19 MB. It removed 93 containers and rewrote 447, and freed 1,287 of 2,532 MiB. A prune holds one
container, and an entry for each copy in use. A restore reads the end of a rewritten container for
its table, which is 0.4% of it by default, or the whole file if the table turns out to be larger.

## Limits
**Making a backup**
- A pipe whose writer died looks finished, so check the writer's exit code too.
- A file that's written to during its backup is saved as a mix of its versions. You get a warning
  only if its size or its time of modification changes, so there's none if that time is put back.
  Nor is there one for a device, or for a file on standard input that's partly read already or open
  for writing.
- A disk that's starting to fail can stop new backups. One recipe that it can't read fails every
  backup, and `list` too, until that one is forgotten, and so does a dead link among the recipes. An
  unreadable sector under a chunk that the input still has fails each backup, even with `--cap 0`.
- `capstore prune v | capstore backup v log` hangs if the backup gets its turn first, since each
  waits for the other. So does `flock v capstore backup v …`, since the store's lock is on its
  folder.

**Damage, and putting files back**
- If a recipe is damaged and the newest container is lost too, a new backup can take that
  container's number, with no warning. Putting both files back then ruins one of the two backups.
- After a prune, new containers may take the numbers of removed ones that were newer than every
  remaining backup. Copying an older mirror over the store, to get a forgotten backup back, then
  ruins the new ones. Restore from the mirror itself instead.
- A rewritten container loses all of its chunks if its table is damaged, unreadable or cut off, even
  by one byte. Before the prune, the same damage would have done a restore no harm.
- A sector that can't be read stops only the restores that need a chunk on it, or a rewritten
  container's table. Those name the container and exit with 1, and to a pipe they first write every
  chunk before that one. Getting past a bad sector takes many small reads, and the cost counts them,
  as well as those that fail. A read that fails doesn't say how many bytes it gave first, so a
  restore finds that out by reading up to the fault again. If the fault has gone by then, it counts
  none.
- `init` refuses a store that has lost its settings if somebody's file is at its top. Move that file
  aside until `init` has run.

**Forgetting and pruning**
- `list` and `--keep-last` read only the summary at the end of each recipe. If the newest backup's
  recipe is damaged anywhere else, `--keep-last 1` forgets the last good backup.
- Prune checks only the tables and the chunks that it copies, so it's no test of your backups.
- Prune removes somebody else's file in the `containers` folder if that's named like a container, as
  `20270107` is.
- A symbolic link beside the recipes, such as `latest`, is listed as a backup, and forgetting it by
  name removes just the link. `forget` names the link and forgets nothing if `--keep-last` considers
  it, or if it would be left dead. So leave it out with `--prefix`, or forget it with its backup.
- `list` and `forget` leave U+200E, and the other invisible marks of direction, out of a name. So
  they can print what looks like another backup's name.

**The order of backups**
- The order is kept in the recipes. A backup that's made while another's recipe is damaged still
  comes after it, when that's put back. But a new backup can be listed before an older one in three
  cases. `--keep-last` goes by the list, so look at that after you put a recipe back.
  - The older recipe was missing altogether when the new backup was made, and has been put back.
  - The older recipe was damaged, and the clock has been set back to before an earlier backup that
    was also made while one was damaged.
  - An earlier release made the new backup, after any damage to a recipe.
- Two backups that have the same place in the order, as a copy of a recipe does, are listed by name,
  and `--keep-last` forgets nothing if it would have to choose between them.

**A restore's output**
- If another program cuts a resume's file meanwhile, the resume exits with 1, unless all that was
  lost was zeros and it has put them back. It doesn't read the finished file back, though. It checks
  only the size, and after each write the last byte before it that isn't zero. So it can exit with 0
  and leave a wrong file in these cases:
  - Another program overwrites bytes in place, or cuts the file and writes that last byte back.
  - It renames the file, and puts another in its place.
  - It cuts the file in the midst of a write that the system has split, as one of over 2 GiB is.
  - It changes the file after the last check, which follows the last sync.
- If a resume's file is replaced or removed meanwhile, the resume can blame the disk, and advise you
  to cut a file that's good. If you know that it was replaced, resume again in place of cutting it.
- If a resume is killed just as the disk fails a sync, the next may take lost bytes for good ones,
  since the system still shows them.
- Without `--resume`, nothing checks for changes to the output, or to its hidden, unfinished file.
- If the second of two simultaneous restores to one name is killed, its hidden file can outlast
  later restores. Remove it by hand.

**Very large sizes**
- A backup holds a whole container in memory, which took 1,191 MiB with `--container-size 1G`.
- A restore holds one read, which can be a whole container whatever the window, so very large
  containers can make it slow and costly in memory. With `--container-size 4G`, a 2.5 GiB image with
  scattered zeros took 41 GiB of reading and 2.1 GiB of memory.
- A restore holds a chunk three times over, and a resume nearly five. With `--chunk-size 1G`, a
  2.5 GiB image of zeros took 7.6 GiB to restore, and 12.3 GiB to resume.

## What's proved
The proofs say what a command has done if it succeeds, and what it never does. A command whose work
fails never exits with 0. All that follows is subject to these four points:
- That a command succeeds, and what it prints, are only tested.
- Each thread is proved apart from the others. That they work together is only tested, so no proof
  follows a byte all the way from input to output.
- That recipes and tables read back as they were written, and that none is missed when the store's
  files are listed, are only tested.
- The proofs suppose that no other program changes the store or the output while a command runs.

**Cutting.** Cutting the input into chunks loses, repeats and moves no bytes, and a recipe isn't
finished until the last of the input is in it. Reading the input, and each thread's loop, are only
tested.

**Each chunk's place.** The recipe is given one place for each chunk, in order. That's either where
the chunk was stored, or a copy whose bytes compared equal to it.
- A container's file is written with each chunk at its place.
- A chunk that's stored again is read a second time from its old container. That read is checked
  only by its fingerprint.

**The cap.** No stretch is saved that refers to more old containers than the cap that you gave. Nor
is one that's over the stretch size, unless it's a single chunk.
- New containers are numbered above all that are in the store, which is how old ones are told from
  new.
- Each container that a stretch keeps supplies at least as many bytes as any that it leaves out, and
  none is left out until the cap is reached. That a chunk counts for the container with its newest
  copy, and just once if it repeats, is only tested.
- A chunk that was found in a kept container is shared with that copy, even at the cap.

**Finding copies.** A backup looks for each chunk by its fingerprint, in an index of every undamaged
table and of the chunks that it has stored so far. It takes the chunk for new only if there's no
entry, or if the bytes at the last entry differ or are missing. That the last entry is the newest
copy is only tested.

**Saving.** A backup that succeeds has saved its recipe under its name, after syncing the
containers' folder.
- The recipe isn't finished while a container is waiting to be saved, and a container counts as
  waiting until its file is on the disk.
- `init` and `backup` never replace a file. Apart from `forget` and `prune`, only a restore can
  change or remove one. That's its output, and it first checks that this is outside the store. That
  the check gives the right answer is only tested.

**Restoring.** Only whole chunks that match their fingerprints are sent to the output. A restore
succeeds only if all that it sent has the backup's SHA-256, for any backup under an exbibyte. Both
rules are checked on every restore, and what's proved is that the checks can't be missed.
- Without `--resume`, a plain file that `-o` names is given just those bytes, and only zeros are
  left as holes. It replaces the old file only after every write has succeeded and the SHA-256 has
  matched. That each write goes to the right place in the file is only tested. So is the other way
  to write, which is used for links and pipes, or if the usual one can't start.
- The plan of reads takes each chunk exactly once, before it's needed. That it saves reads, and that
  each chunk gets the right bytes from them, are only tested.
- The cost counts every read of a container, each byte that the successful ones gave, and each
  container that was read. The bytes that it adds for a read that fails are only tested, and so is
  that a resume reports its cost rightly.

**Resuming.** A resume opens a container only if it needs a chunk from it that the file doesn't
wholly have yet. It never writes over the bytes that it found in the file, or cuts them off.
- It succeeds only if the whole chunks that it read from the file, followed by those that it
  fetched, have the backup's SHA-256. That's checked on every resume.
- That it notices when another program cuts the file is only tested, with a cut at each of its
  steps.
- It adds the chunks that it fetched, and nothing else. If the file ends partway through the first,
  it compares that part, and adds the rest. That it fetches from the right chunk on, and that each
  write goes to the right place, are only tested.
- It syncs the file before it succeeds. That the sync comes after the last write is only tested.

**Forgetting.** Only `forget` removes a backup's recipe, and never in a dry run. It removes one only
if you named it, or if with `--keep-last N` at least N with the prefix are later in the order, and
not just tied with it.
- That this is the order in which the backups were made is only tested, and has the limits that are
  given under [Limits](#limits).
- That it forgets all that it should, and refuses to count a link or leave one dead, is only tested.

**Pruning.** Only `prune` removes or rewrites a container, and never in a dry run. It changes
nothing until it has locked the store, read every recipe and synced their folder. That it keeps the
lock, and that removing a container takes the right files, are only tested.
- No container that a recipe refers to is removed. A rewrite keeps every copy that the recipes refer
  to, and no other.
- Each chunk in a rewritten file matches its fingerprint, which is checked on every rewrite. That
  file is saved before the old one is removed.
- A rewritten container's table leads to where each chunk now is. That backups and restores use the
  right table is only tested.
- A prune that succeeds has dealt with every container. It has removed just those with nothing in
  use, and rewritten just those with enough unused. Each adds what its table says to the bytes freed
  or still unused, and to the counts. The bytes in use and the totals are only tested.

## What's checked at run time
- A restore checks each chunk's checksum before writing it, and the SHA-256 of the whole at the end.
  If either is wrong it fails, and a file named by `-o` is left as it was, unless it's being
  resumed.
- A resume checks the fingerprint of each whole chunk in its file, and compares the rest with the
  first chunk that it fetches, before it adds anything. The SHA-256 at the end covers those too.
- A backup checks the fingerprint of each chunk that it reads to store again, and fails if that's
  wrong.
- A prune checks the fingerprint of each chunk that it copies, and leaves the container alone if
  that's wrong.
- The settings, recipes and containers' tables have checksums, which are checked as they're read.

## What's only tested
- Restores match their inputs, for generated inputs and settings, for chunks whose fingerprints
  collide, and for each night of a year.
- Where chunks are cut, which containers they go in, and which reads a restore makes agree with
  simple models.
- A store that the first release wrote can be restored from, and added to.
- A kill, a power cut or a failing disk leaves a backup whole or absent, and earlier ones unharmed.
  Commands that run beside a backup act as if they took turns.
- A kill, a power cut or a failing disk in a forget or a prune leaves every listed backup whole, and
  another run finishes the job. Commands that run beside them act as if they took turns, except that
  the restore of a forgotten backup may fail.
- If a store is renamed, or its link repointed, at any point in a command, the other store is left
  alone.
- What forgets and prunes leave, their figures, and what later backups share agree with a simple
  model. A restore opens the same containers afterward, with at most one more read for each that was
  rewritten. Prune removes unfinished files, and leaves other people's.
- A resume from any byte gives the backup, pruned or not, while the containers that it doesn't need
  are missing. It leaves holes, refuses a hard link into the store, and takes turns with another.
- After a kill, a power cut or a failing disk, another resume finishes the file or says where to cut
  it. A kill just as the disk fails a sync is left out, as [Limits](#limits) says.
- After damage to a container or a recipe, a restore is exact or fails, and new backups are whole.
  A restore to a pipe writes all that's before the first damaged chunk.
- With any part of a container unreadable, a restore gives all that's before the first chunk that it
  can't get. The faults are simulated, and no real bad disk was tried.
- Each command accepts or refuses each kind of flawed table as it should.
- A pipe that gives an error, or a file that shrinks, isn't taken for the end of the input. A file
  that's written to during its backup gets a warning.
- The cost that a restore reports agrees with the kernel's count of its reads, and with the bytes
  that they gave around a bad sector.

The power cuts and the failing disks in these tests are simulated. `stet prove` checks the proofs,
and `stet test --scripts` runs the tests. Each module's tests are beside it in src/, those that run
whole commands are in src/end_to_end/, and the scripts in test/ try the built program.
