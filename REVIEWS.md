# Reviews

Bugs 1 and 2 of the first review, and 1 to 3 of the second, have since been fixed. The rest are open.

## 2027-01-07, of a3f3cd4

### Bugs, worst first

**1. A resume whose file is cut while it runs can exit with 0, and leave zeros in place of data.**

    head -c 1G /dev/urandom > image
    capstore init v; capstore backup v a image
    : > out; capstore restore v a -o out --resume &
    until [ $(stat -c %s out) -gt 200000000 ]; do sleep 0.01; done
    truncate -s 1M out; wait $!; echo $?; cmp out image

It should exit with 1. NOTES.md says that a resume "fails if another program changes FILE's size
meanwhile", and rule 1 says that a restore is exact or says that it failed. In 25 of 50 runs it
exited with 0 and no warning. `out` then had the backup's full size, but about 200 MB of zeros after
its first mebibyte. Emptying it with `: > out`, as a shell does for `restore v a > out` in another
terminal, gave a wrong file and exit code 0 in 14 of 30 runs. The other runs failed as they should.

**2. `forget --keep-last` forgets the newest backup, if that was made while an earlier one's recipe
was damaged, and the recipe has since been put back.**

    capstore init t
    for day in mon tue wed; do echo $day | capstore backup t $day; done
    cp t/backups/wed wed.copy; truncate -s -1 t/backups/wed
    echo thu | capstore backup t thu
    cp wed.copy t/backups/wed
    capstore forget t --keep-last 1

It should forget mon, tue and wed, and keep thu, which is the newest (rule 7). It forgot mon, tue
and **thu**, and exited with 0, and the next prune removed thu's data. The backup of thu gave no
warning, and `list`, which is oldest first, had thu before wed. Names that sort by date don't help
if two recipes were damaged: with 2027-01-02 and -03 put back, it forgot -04 and kept -03.

**3. A backup can take the number of a lost container that a damaged backup needs, so that putting
the files back ruins one of the two.** Back up `mon` and `tue` as above, and copy the store. Empty
`backups/tue`, remove `containers/00000002`, and back up `wed`. Then put both files back from the
copy. All three should restore, as they do if only the container was lost (rule 5). But `wed` was
saved, without a warning, in a new `00000002`. With that one in place `tue` can't be restored, and
with the old one `wed` can't.

**4. A resume whose file is replaced or removed blames the disk, and says to cut a good file.** Begin
a resume of bug 1's backup into an `out` that has its first 10 MiB. Pause it, let
`restore v a -o out` finish, and let it go on. Exit code 1 is right, but it should say that the file
was replaced. It printed two messages about `Disk.unlink` and `Disk.close`, and then "the disk
failed to save the output; cut that back to 10485760 bytes before you resume it". The disk was
fine, and `out` was the whole backup, so that advice throws a finished restore away.

**5. Two small ones.**
- If a store has a file of the owner's at its top, such as `README`, and its settings are damaged,
  a restore says to remove them and run `init` again. NOTES.md says that `init` takes such a store.
  It refuses, with "that folder has other files in it", so nothing restores until that file is moved.
- Kill the second of two restores with `-o out` that are running at once. NOTES.md says that its
  hidden file stays until the next restore to that name. It was still there, with 113 MiB, after two
  more.

### Gaps for the owner to decide
README.md, NOTES.md or a claim allows each of these. I saw each happen.
- A resume exits with 0 and a wrong FILE if another program overwrites bytes that it has already
  checked, or renames FILE and puts another in its place.
- `forget --keep-last 1` forgets the last good backup if the newest one's recipe is damaged anywhere
  but in its summary, since `list` doesn't mark that.
- A rewritten container that loses its last byte loses all of its chunks. Before the prune, the same
  damage did the restore no harm.
- After a forget and a prune, a new backup reuses the removed containers' numbers. Copying an older
  mirror over the store, to get the forgotten backup back, then ruins the new one.
- Prune removes somebody else's file in `containers` if it's named by eight digits, as in `20270107`.
- A file that's written to during its backup, and has its time put back, is saved as a mix of its two
  versions with no warning.
- With `--container-size 4G`, restoring a 2.5 GiB image with scattered zeros read 41 GiB and held
  2.1 GiB. With the default it read 2 GiB and held 39 MiB.

I couldn't try a power cut, or a kill just as the disk really loses a sync.

### What else I tried, and found sound
- 234 random stores of 14 nights each, with chunks from 1 byte to 70K, and backups, prunes and
  resumes killed at random. I checked the cap, dry runs, prune's figures against the files, 3,077
  resumes, and 48,528 restores that ran beside the other commands.
- An error or a kill injected at the reads, writes, syncs, renames and removals of a backup, a prune,
  a restore and a resume.
- A 2.5 GiB container, before and after its rewrite, 30 million chunks in one backup, and 20 GiB of
  zeros.
- Names of 255 bytes, with odd Unicode, or not in UTF-8; links and `..` in paths; closed, full and
  slow streams; a late writer to a named pipe; a restore piped into a backup; and a single core.

## 2027-01-07, of a5e9d58

This looked where the review above didn't. The code is the same, so that one's bugs are still open.

### Bugs, worst first

**1. If a store's link is repointed, or its folder replaced, while a command runs, the command
carries on in the other store.** A prune then destroys that store's backups, and exits with 0.

    head -c 1G /dev/urandom > image
    capstore init a; capstore backup a mon image; echo tue | capstore backup a tue
    cp -a a b; capstore forget a mon; ln -s a v
    capstore prune v &
    while [ -e a/containers/00000001 ]; do :; done
    ln -sfn b v; wait $!; echo $?; capstore restore b mon -o out

It should finish pruning `a`, or fail. NOTES.md lets the store's folder be a link, and nobody forgot
`mon` in `b` (rules 5 and 7). In 10 of 10 runs it removed over 250 of `b`'s 258 containers, gave no
warning and exited with 0. `b` still lists `mon`, which can't be restored. When `b` was an unrelated
store, it removed 46 or 47 of its 51 containers, all of them in use, and only then exited with 1.

A backup goes wrong in the same way, as when the owner starts a new store during the nightly run:

    rm v; capstore init v
    { head -c 50M image; sleep 1; mv v v.old; capstore init v; tail -c 50M image; } |
      capstore backup v mon

It should be whole in one store, or fail (rule 5). Each time it exited with 0 and no warning, with
its recipe and 10 containers in `v.old` and the other 16 in `v`. Neither store can restore it, and a
prune of `v` removed those 16. README.md says that the proofs suppose that no other program changes
the store, but the rules make no such exception, and no file in either store was touched.

**2. `forget --keep-last` counts a link to a recipe as a newer backup, and can forget every real
one.**

    capstore init t
    for day in 01 02 03; do echo $day | capstore backup t 2027-01-$day; done
    ln -s 2027-01-03 t/backups/latest
    capstore forget t --keep-last 1

Before the forget, `list` shows `latest` and it restores. NOTES.md refuses only links that lead
outside the store. So the newest backup should still restore afterward (rule 7), or else the command
should refuse. It forgot all three, exited with 0, and left just the link, which now leads nowhere.
Nothing can be restored, and `list`, `prune` and every new backup fail until `latest` is forgotten.

**3. One unreadable sector fails the restore of a backup that has no chunk on it.** I made the 4K at
1.5M in `containers/00000001` unreadable by changing the results of the program's reads with ptrace.
As with a disk, a read that began before it came up short, and one that began in it gave EIO.

    head -c 3M /dev/urandom > one; { head -c 1M one; tail -c 1M one; } > two
    capstore init s; capstore backup s one one
    # The sector goes bad here.
    capstore backup s two two
    capstore restore s two | wc -c; capstore restore s one | wc -c

- `two` was saved without a warning, and all of its chunks can be read, so it should restore (rule
  5). It wrote nothing, and exited with 1 and "the system reported an error". `-o` and `--resume`
  failed too. `--window 1` restored it exactly, but nothing tells the user to try that.
- NOTES.md says that a restore to a pipe writes all that's before the first damaged chunk, which for
  `one` was 1,566,568 bytes. It wrote none.

With wrong bytes at that place, and no read error, both restores did as they should.

**4. Two small ones.**
- `list` and `forget` leave U+200E out of a name, so they can print another backup's. With backups
  named `mon` and `$'mon\xe2\x80\x8e'`, forgetting the second printed `mon`, which was still there.
  Such marks come with pasted dates. It should print the name, or � as for other hidden characters.
- README.md says that a backup holds up to a stretch of new chunks. With `--container-size 1G`, a
  backup of 1 GiB held 1,190 MiB, though its stretch was 20M.

### Gaps for the owner to decide
NOTES.md or README.md allows each of these. I saw each happen.
- If the disk can't read one old recipe, every new backup fails, and `list` shows none of the others.
  A bad sector under a chunk that the input still has fails each backup too, even with `--cap 0`. So
  a disk that's starting to fail stops the nightly backups, where wrong bytes only bring a warning.
- `capstore prune v | capstore backup v log` hangs if the backup gets its turn first. So does
  `flock v capstore backup v …`, as a cron job might have it. After 10 s the waiting command says
  that it's waiting for the lock.
- A restore holds a chunk three times over, and a resume nearly five. With `--chunk-size 1G`, a
  2.5 GiB image of zeros took 7.6 GiB to restore, and 12.3 GiB to resume.

I didn't try a block device, a network disk, or a user other than root.

### What else I tried, and found sound
- 2,079 random stores in which containers were flipped, cut, lengthened, lost, renamed, copied and
  put back, or the settings remade, between backups, forgets, prunes and resumes. Over 157,000
  restores, no command harmed a backup that had been restorable, every new backup was whole, and
  each of 12,449 dry runs printed what its prune did.
- Input from a connection that's reset, a terminal that hangs up and a non-blocking pipe, and eight
  signals in the middle of a backup. Output to a terminal, a non-blocking pipe and `/dev/fd/3`.
- An input file that's removed, renamed, replaced, linked, cut or added to during its backup.
- Limits on file size and open files, odd names for `-o`, repeated and extreme options, and the
  hidden files of killed backups with very long names.
- One chunk of 2.5 GiB, sizes of 1 and 1T, 4,000 backups in a store, periodic and sparse data, a
  store inside another, and a store's own files as input.
