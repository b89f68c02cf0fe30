# Reviews

## 2027-01-07, of a3f3cd4

### Bugs, worst first

**1. A resume whose file is cut while it runs can exit with 0, and leave zeros in place of data.**

    head -c 1G /dev/urandom > image
    capstore init v; capstore backup v a image
    : > out; capstore restore v a -o out --resume &
    until [ $(stat -c %s out) -gt 200000000 ]; do sleep 0.01; done
    truncate -s 1M out; wait $!; echo $?; cmp out image

It should exit with 1. NOTES.md says that a resume "fails if another program changes FILE's size
meanwhile", and rule 1 says that a restore is exact or says that it failed. In 25 of 50 runs it
exited with 0 and no warning. `out` then had the backup's full size, but about 200 MB of zeros after
its first mebibyte. Emptying it with `: > out`, as a shell does for `restore v a > out` in another
terminal, gave a wrong file and exit code 0 in 14 of 30 runs. The other runs failed as they should.

**2. `forget --keep-last` forgets the newest backup, if that was made while an earlier one's recipe
was damaged, and the recipe has since been put back.**

    capstore init t
    for day in mon tue wed; do echo $day | capstore backup t $day; done
    cp t/backups/wed wed.copy; truncate -s -1 t/backups/wed
    echo thu | capstore backup t thu
    cp wed.copy t/backups/wed
    capstore forget t --keep-last 1

It should forget mon, tue and wed, and keep thu, which is the newest (rule 7). It forgot mon, tue
and **thu**, and exited with 0, and the next prune removed thu's data. The backup of thu gave no
warning, and `list`, which is oldest first, had thu before wed. Names that sort by date don't help
if two recipes were damaged: with 2027-01-02 and -03 put back, it forgot -04 and kept -03.

**3. A backup can take the number of a lost container that a damaged backup needs, so that putting
the files back ruins one of the two.** Back up `mon` and `tue` as above, and copy the store. Empty
`backups/tue`, remove `containers/00000002`, and back up `wed`. Then put both files back from the
copy. All three should restore, as they do if only the container was lost (rule 5). But `wed` was
saved, without a warning, in a new `00000002`. With that one in place `tue` can't be restored, and
with the old one `wed` can't.

**4. A resume whose file is replaced or removed blames the disk, and says to cut a good file.** Begin
a resume of bug 1's backup into an `out` that has its first 10 MiB. Pause it, let
`restore v a -o out` finish, and let it go on. Exit code 1 is right, but it should say that the file
was replaced. It printed two messages about `Disk.unlink` and `Disk.close`, and then "the disk
failed to save the output; cut that back to 10485760 bytes before you resume it". The disk was
fine, and `out` was the whole backup, so that advice throws a finished restore away.

**5. Two small ones.**
- If a store has a file of the owner's at its top, such as `README`, and its settings are damaged,
  a restore says to remove them and run `init` again. NOTES.md says that `init` takes such a store.
  It refuses, with "that folder has other files in it", so nothing restores until that file is moved.
- Kill the second of two restores with `-o out` that are running at once. NOTES.md says that its
  hidden file stays until the next restore to that name. It was still there, with 113 MiB, after two
  more.

### Gaps for the owner to decide
README.md, NOTES.md or a claim allows each of these. I saw each happen.
- A resume exits with 0 and a wrong FILE if another program overwrites bytes that it has already
  checked, or renames FILE and puts another in its place.
- `forget --keep-last 1` forgets the last good backup if the newest one's recipe is damaged anywhere
  but in its summary, since `list` doesn't mark that.
- A rewritten container that loses its last byte loses all of its chunks. Before the prune, the same
  damage did the restore no harm.
- After a forget and a prune, a new backup reuses the removed containers' numbers. Copying an older
  mirror over the store, to get the forgotten backup back, then ruins the new one.
- Prune removes somebody else's file in `containers` if it's named by eight digits, as in `20270107`.
- A file that's written to during its backup, and has its time put back, is saved as a mix of its two
  versions with no warning.
- With `--container-size 4G`, restoring a 2.5 GiB image with scattered zeros read 41 GiB and held
  2.1 GiB. With the default it read 2 GiB and held 39 MiB.

I couldn't try a power cut, or a kill just as the disk really loses a sync.

### What else I tried, and found sound
- 234 random stores of 14 nights each, with chunks from 1 byte to 70K, and backups, prunes and
  resumes killed at random. I checked the cap, dry runs, prune's figures against the files, 3,077
  resumes, and 48,528 restores that ran beside the other commands.
- An error or a kill injected at the reads, writes, syncs, renames and removals of a backup, a prune,
  a restore and a resume.
- A 2.5 GiB container, before and after its rewrite, 30 million chunks in one backup, and 20 GiB of
  zeros.
- Names of 255 bytes, with odd Unicode, or not in UTF-8; links and `..` in paths; closed, full and
  slow streams; a late writer to a named pipe; a restore piped into a backup; and a single core.
