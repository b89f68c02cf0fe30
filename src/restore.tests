import system { FakeDisk }
import ./bad_sector { BadSector }
import ./container { Chunk }
import ./harness { with_saver }
import ./packing { Packer }

with Fs, Disk, FileInfo, FileControl = FakeDisk.new()

// Makes a store whose containers hold "aabbcc" and "ddeeff", and the recipe of a backup whose
// chunks are these words. Its hash is of the words in `hashed`, with a checkpoint after each of
// those in `checkpointed`.
fn stored(words: Str, hashed: Str, checkpointed: Str) -> (Store, RecipeFile) {
  source = harness.new_store(chunk_size: 2, container_size: 6)
  with_saver(source, () => {
    var first = Packer(source, 1)
    first.add("aa bb cc dd ee ff".words().map(word => Chunk(word)))
    _ = first.end_stretch(9)
    first.flush()
  })

  var packer = Packer(source, 1)
  packer.add(words.words().map(word => Chunk(word)))
  var digest = Sha256(), checkpoints = List<Sha256>()
  for word in checkpointed.words() {
    digest.add(word)
    checkpoints.push(digest)
  }

  hash = sha256.sha256(hashed.replace(" ", ""))
  summary = recipe.Summary { ..harness.blank_summary, sha256: hash }
  harness.save_recipe(source, "monday", [packer.end_stretch(9)], summary, checkpoints)
  (source, source.open_recipe("monday"))
}

// Takes the steps of `run` in turn.
fn run_in_turn(
  source: Store,
  wanted: RecipeFile,
  window: ByteCount,
  edit restored: List<u8>,
) -> Cost {
  var fetcher = Fetcher(source, wanted, window)
  write_in_order(
    wanted.summary.sha256,
    () => check(fetcher.next_segment(), []),
    bytes => restored.extend(bytes),
    (take _) => {},
  )
}

test "looking ahead saves reads, and each spans only what it needs" {
  words = "cc dd aa ee cc dd"
  (source, wanted) = stored(words, words, each(words, "", "ccd daa", "cc xx aa"))
  (window, reads, bytes_read) = each((2, 6, 12), (6, 4, 14), (12, 2, 10))
  var restored = List<u8>()
  cost = run_in_turn(source, wanted, window, edit restored)
  expect restored == "ccddaaeeccdd".bytes
  expect cost == Cost { bytes_restored: 12, containers: 2, reads, bytes_read }
}

test "a restore stops before it writes a damaged chunk" {
  (source, wanted) = stored("aa ee bb", "aa ee bb", each("aa ee bb", ""))
  is_changed = each(true, false)
  edit file = Fs.files["store/containers/00000002"]
  if is_changed { file[3] = 'x' } else { file.truncate(3) }
  var restored = List<u8>()
  expect run_in_turn(source, wanted, 100, edit restored) fails RestoreError.damaged_container(2)
  expect restored == "aa".bytes
}

test "a container that's cut short still gives the chunks that it has" {
  (source, wanted) = stored("dd aa ee bb", "dd aa ee bb", "")
  Fs.files["store/containers/00000002"].truncate(3)
  var restored = List<u8>()
  expect run_in_turn(source, wanted, 100, edit restored) fails RestoreError.damaged_container(2)
  expect restored == "ddaa".bytes
}

type Word = Int where 0 <= it < 6
type Words = List<Word> where it.size <= 12
type WindowSize = Int where 1 <= it <= 24

test "whatever the damage and the window, all that's before the first lost chunk is written" (
  drawn: Words,
  spoiled: Word,
  is_cut: Bool,
  window: WindowSize,
) {
  texts = drawn.map(word => "abcdef"[word..word + 1].repeat(2))
  (source, wanted) = stored(texts.join(" "), texts.join(" "), each(texts.join(" "), ""))
  (id, at) = (1 + spoiled / 3, spoiled % 3 * 2 + 1)
  edit file = Fs.files["store/containers/{store.file_name(id)}"]
  if is_cut { file.truncate(at) } else { file[at] = 'x' }

  first_lost =
    drawn.find_where(word => if is_cut { spoiled <= word < 3 * id } else { word == spoiled })
  var restored = List<u8>()
  if first_lost is none {
    _ = run_in_turn(source, wanted, window, edit restored)
  } else {
    expect run_in_turn(source, wanted, window, edit restored) fails RestoreError.damaged_container(
      id
    )
  }

  expect restored == texts[..first_lost else texts.size].join("").bytes
}

type SectorStart = Int where 0 <= it < 10
type SectorSize = Int where 1 <= it <= 4

test "whatever can't be read, a restore goes as far as its own chunks can be, at a true cost" (
  drawn: Words,
  start: SectorStart,
  size: SectorSize,
  window: WindowSize,
) {
  (id, is_rewritten) = (each(1, 2), each(false, true))
  texts = drawn.map(word => "abcdef"[word..word + 1].repeat(2))
  (source, wanted) = stored(texts.join(" "), texts.join(" "), "")
  if is_rewritten { harness.rewrite(source, id, _ => true) }
  name = store.file_name(id) + if is_rewritten { ".pruned" } else { "" }

  // The table comes after the six bytes of chunks, and only a rewritten container needs it.
  first_lost = drawn.find_where(word => {
    at = word % 3 * 2
    1 + word / 3 == id
      and (at < start + size and start < at + 2 or is_rewritten and start + size > 6)
  })

  var disk = BadSector(name, start, start + size), restored = List<u8>()
  outcome = with Disk = edit disk {
    some(run_in_turn(source, wanted, window, edit restored)) catch e {
      expect "{e}".contains(name)
      none
    }
  }

  expect (outcome is none) == (first_lost is not none)
  expect restored == texts[..first_lost else texts.size].join("").bytes
  if outcome is some(cost) {
    expect cost.reads == disk.reads and cost.bytes_read == disk.bytes_read
  }
}

test "intact chunks that don't add up to the backup are refused" {
  (source, wrong) = stored(each("aa bb aa bb", "cc bb", "aa cc"), "aa bb", each("aa bb", ""))
  expect run(source, wrong, 100, "restored") fails RestoreError.wrong_digest
}

test "checkpoints that lead to the right hash don't excuse wrong bytes" {
  (source, wrong) = stored("cc bb", "aa bb", "aa bb")
  io.save("restored", "what was there before")
  expect run(source, wrong, 100, "restored") fails RestoreError.wrong_digest
  expect io.read_text("restored") == "what was there before"
}

test "a restore goes on when it has more segments than buffers" {
  words = "aa ff ".repeat(max_in_flight + 1)
  (source, wanted) = stored(words, words, words)
  expect run(source, wanted, 6, "restored").bytes_restored == 4 * (max_in_flight + 1)
  expect io.read_text("restored") == words.replace(" ", "")
}

test "segments are written in order, however the threads take turns" {
  words = "aa ff bb ee cc dd dd dd ".repeat(3)
  (source, wanted) = stored(words, words, words)
  simulate(only: [], () => { _ = run(source, wanted, 6, "restored") })
  expect io.read_text("restored") == words.replace(" ", "")
}

test "rewritten containers give the same bytes, for at most one more read each" (
  drawn: Words,
  window: WindowSize,
) {
  words = drawn.map(word => "abcdef"[word..word + 1].repeat(2)).join(" ")
  (source, wanted) = stored(words, words, "")
  var before = List<u8>(), after = List<u8>()
  cost_before = run_in_turn(source, wanted, window, edit before)
  for id in 1..=2 {
    harness.rewrite(source, id, offset => drawn.has(3 * (id - 1) + offset / 2))
  }

  cost = run_in_turn(source, wanted, window, edit after)
  expect after == before and cost.containers == cost_before.containers
  expect cost.reads <= cost_before.reads + cost.containers
}

test "a restore follows a container that's rewritten between its visits, and then again" {
  words = "ff aa ff aa ff aa ff"
  (source, wanted) = stored(words, words, words)
  var fetcher = Fetcher(source, wanted, 2), restored = List<u8>()
  cost = write_in_order(
    wanted.summary.sha256,
    () => check(fetcher.next_segment(), []),
    bytes => {
      restored.extend(bytes)
      if restored.size == 2 { harness.rewrite(source, 2, offset => offset >= 2) }
      if restored.size == 8 { harness.rewrite(source, 2, offset => offset >= 4) }
    },
    (take _) => {},
  )

  expect restored == words.replace(" ", "").bytes and cost.containers == 2
}

test "a restore stops at a rewritten container whose table is lost" {
  (source, wanted) = stored("aa ff bb", "aa ff bb", "")
  harness.rewrite(source, 2, offset => offset == 4)
  (at, is_cut) = (each(2..40), each(true, false))
  edit file = Fs.files["store/containers/00000002.pruned"]
  if is_cut { file.truncate(at) } else { file[at] ^= 1 }
  var restored = List<u8>()
  expect run_in_turn(source, wanted, 100, edit restored) fails RestoreError.damaged_container(2)
  expect restored == "aa".bytes
}

// Returns each segment's bytes, after the size of its checkpoint, and then the cost.
fn segments_after(
  source: Store,
  wanted: RecipeFile,
  kept_size: Size,
) -> (List<(Int?, Text)>, Cost) {
  var fetcher = Fetcher(source, wanted, 100, kept_size), found = List<(Int?, Text)>()
  loop {
    segment = fetcher.next_segment()
    found.push((segment.checkpoint?.size(), check(segment, []).bytes.utf8_lossy()))
    match segment.sequel {
      :more => {}
      :failed(reason) => fail reason
      :finished(cost) => return (found, cost)
    }
  }
}

test "fetching begins at the first chunk that isn't wholly kept" {
  (source, wanted) = stored("aa bb dd ee ff", "aa bb dd ee ff", "")
  (kept_size, rest, containers) =
    each((1, "aabbddeeff", 2), (3, "bbddeeff", 2), (4, "ddeeff", 1), (9, "ff", 1), (10, "", 0))
  for id in 1..=2 - containers { io.remove("store/containers/{store.file_name(id)}") }
  (segments, cost) = segments_after(source, wanted, kept_size)
  expect segments == [(none, rest)]
  expect cost
    == Cost { bytes_restored: rest.size, containers, reads: containers, bytes_read: rest.size }
}

test "the checkpoints beyond the kept bytes still begin their segments" {
  (source, wanted) = stored("aa bb cc dd ee ff", "aa bb cc dd ee ff", "aa bbccdd eeff")
  expect segments_after(source, wanted, each(4, 5)).0 == [(none, "ccdd"), (8, "eeff"), (12, "")]
}
