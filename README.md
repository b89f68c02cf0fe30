# capstore

A deduplicating backup store that stores some chunks again on purpose, so that the newest backup
isn't scattered across hundreds of old files.

It cuts its input into chunks where the content says, and packs new ones into sealed containers.
For each stretch of a backup, it ranks the old containers by the bytes that they supply, keeps the
best up to a cap, and writes fresh copies of the chunks in the rest. A restore looks ahead, so that
one read of a container serves all the chunks that will soon be needed, and reports what it read.

## Running it
`stet build -o capstore` builds it. A backup is one file or stream, so use tar for a folder.

    ./capstore init vault
    tar -cf - src | ./capstore backup vault monday
    tar -cf both.tar src test
    ./capstore backup vault tuesday both.tar --cap 16
    ./capstore list vault
    ./capstore show vault tuesday       # the containers that each stretch refers to
    ./capstore restore vault tuesday -o restored.tar
    ./capstore restore vault monday | tar -tf -

| Command | Option | Default | |
|-|-|-|-|
| init | `--chunk-size` | 8K | The average size of a chunk |
| init | `--container-size` | 4M | The most that a container holds, unless one chunk is larger |
| backup | `--cap` | 32 | The most old containers that a stretch may refer to |
| backup | `--stretch-size` | 20M | The most input in a stretch, unless one chunk is larger |
| restore | `--window` | 64M | How far to look ahead |

A restore prints its cost on standard error. The exit code is 1 for a failure, and 2 for a wrong
command line. A pipe whose writer died looks finished, so check the writer's exit code too.

## Choosing a cap
This is a 128 MiB image after 365 nightly backups with 20 small edits each, which is 46 GiB in all
(slow/year-at-full-size.sh).

| Cap | Containers opened to restore the last | Reads | Space for the year's containers |
|-|-:|-:|-:|
| 16 | 77 | 83 | 1,810 MiB |
| 32 | 93 | 131 | 845 MiB |
| none | 397 | 760 | 276 MiB |

Keep the cap well above the number of containers that a stretch fills, which is 5 by default, or
unchanged data will be stored again every night.

## Speed
This is a 2 GiB image in a store of 60 nightly backups, on four cores, with the files cached. The
machine's times vary from run to run, by a fifth or more.

| Job | Time | Memory | The first release |
|-|-:|-:|-:|
| Restore the newest to a file | 2.1 s | 63 MB | 5.1 s, 59 MB |
| Restore it to a pipe | 2.1 s | 63 MB | 4.8 s, 59 MB |
| Back up the next night from a file | 2.3 s | 26 MB | 5.3 s, 75 MB |
| Back it up from a pipe | 2.3 s | 26 MB | 5.9 s, 73 MB |
| Make the first backup | 2.2 s | 46 MB | 7.3 s, 65 MB |

A backup takes little longer than one core needs for the input's SHA-256. It holds up to a stretch
of new chunks, and an index of about 20 bytes for each chunk in the store. A restore holds the
chunks that it has read ahead, so a smaller `--window` saves memory and costs more reads.

## What's proved
- No stretch is saved that refers to more old containers than the cap that its backup was given.
  That containers are numbered by age, which is how old ones are told from new, is only tested.
- Given the copies that were found, the containers that a stretch keeps supply at least as many
  bytes as any that it leaves out, and none is left out until the cap is reached. Finding the copies
  is only tested.
- A chunk is matched with a stored copy only after the bytes that were read from there compared
  equal to it. Carrying that match into the recipe, and reading and writing the files, is only tested.
- Cutting a batch of input loses, repeats and reorders no bytes. Joining the batches is only tested.
- The only call that can replace or remove a file is the one that writes a restore's output, and it
  follows a check that the output is outside the store. That check itself is only tested.

## What's checked at run time
A restore checks each chunk's checksum before writing it, and the SHA-256 of the whole at the end.
If either is wrong it fails, and a file named by `-o` is left as it was.

## What's only tested
- Restores match their inputs, for generated inputs and settings, for chunks whose fingerprints
  collide, and for each night of a year.
- The cutting and placing of chunks, the index and the plan of a restore's reads agree with simple
  models.
- A store that the first release wrote can be restored from, and added to.
- A kill, a power cut or a failing disk leaves a backup whole or absent, and earlier ones unharmed.
  Commands that run beside a backup act as if they took turns.
- After damage to a container or a recipe, a restore is exact or fails, and new backups are whole.
- The cost that a restore reports agrees with the kernel's count of its reads.
