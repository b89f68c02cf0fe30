import system { FakeDisk }
import ./container { Chunk }
import ./packing { Packer }

with Fs, Disk, FileInfo, FileControl = FakeDisk.new()

// Makes a store whose containers hold "aabbcc" and "ddeeff", and the recipe of a backup whose
// chunks are these words.
fn stored(words: Str) -> (Store, Recipe) {
  store.create("store", store.Settings { chunk_size: 2, container_size: 6 })
  source = store.open("store")
  var packer = Packer(source, 1)
  packer.add("aa bb cc dd ee ff".words().map(word => Chunk(word)))
  _ = packer.end_stretch(9)
  packer.add(words.words().map(word => Chunk(word)))
  stretch = packer.end_stretch(9)
  packer.flush()
  summary = recipe.Summary {
    number: 1,
    cap: 9,
    usage: recipe.Usage {},
    sha256: sha256.sha256(words.replace(" ", "")),
    next_container: 3,
  }

  (source, Recipe { stretches: [stretch], summary })
}

test "looking ahead saves reads, and each spans only what it needs" {
  (source, wanted) = stored("cc dd aa ee cc dd")
  (window, reads, bytes_read) = each((2, 6, 12), (6, 4, 14), (12, 2, 10))
  var output = List<u8>()
  cost = run(source, wanted, window, chunk => output.extend(chunk))
  expect output == "ccddaaeeccdd".bytes
  expect cost == Cost { bytes_restored: 12, containers: 2, reads, bytes_read }
}

test "a restore stops before it writes a damaged chunk" {
  (source, wanted) = stored("aa ee bb")
  is_changed = each(true, false)
  edit file = Fs.files["store/containers/00000002"]
  if is_changed { file[3] = 'x' } else { file.truncate(3) }
  var output = List<u8>()
  expect run(
    source,
    wanted,
    100,
    chunk => output.extend(chunk),
  ) fails RestoreError.damaged_container(2)
  expect output == "aa".bytes
}

test "intact chunks that don't add up to the backup are refused" {
  (source, right) = stored("aa bb")
  wrong = Recipe { ..right, stretches: right.stretches + right.stretches }
  expect run(source, wrong, 100, _ => {}) fails RestoreError.wrong_digest
}
