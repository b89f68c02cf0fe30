import system { FakeDisk }
import ./harness { new_store, with_saver }

with Fs, Disk, FileInfo, FileControl = FakeDisk.new()

// Backs up these words, in batches that end at each slash, and returns the size of each stretch.
fn stretch_sizes(batches: Str, stretch_size: ByteCount) -> List<Int> {
  target = new_store()
  with_saver(target, () => target.save_recipe("monday", (edit file) => {
    var draft = Draft(target, Policy { cap: 1, stretch_size }, 1)
    for batch in batches.split('/') {
      draft.add(batch.words().map(word => Chunk(word)), Sha256(), edit file)
    }

    _ = draft.finish(1, Sha256(), edit file)
  }))

  stretches = target.read_recipe("monday").stretches
  stretches.map(stretch => stretch.locations.sum(location => location.size))
}

test "a stretch is as many chunks as fit, and at least one, wherever the batches end" {
  batches =
    each("aa bbb c ddddddd ee ee ff", "aa/bbb/c/ddddddd/ee/ee/ff", "/aa bbb//c ddddddd ee/ee ff/")
  expect stretch_sizes(batches, 5) == [5, 1, 7, 4, 2]
}

test "an empty backup has no stretches" { expect stretch_sizes("", 5) == [] }
