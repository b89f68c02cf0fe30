import system { FakeDisk }
import ./harness

with Fs, Disk, FileInfo, FileControl = FakeDisk.new()

// These two have the same fingerprint.
const twin = "pay Ann $100.00."
const other_twin = "000312051CHufhde"

expect Chunk(twin).fingerprint == Chunk(other_twin).fingerprint

// Makes a store with a container for each list of chunks, numbered from 1.
fn store_with(containers: [List<Text>]) -> Store {
  made = harness.new_store(chunk_size: 64, container_size: 512)
  for at, texts in containers {
    var open = OpenContainer(at + 1)
    for text in texts { _ = open.add(Chunk(text).held()) }
    made.save_container(open, () => {})
  }

  made
}

fn Finder.matched(edit self, open: OpenContainer, texts: [Str]) -> Matches {
  var matches = Matches()
  matches.add(edit self, open, texts.map(text => Chunk(text)))
  matches
}

// Returns the container that has each text, or 0 if none does.
fn Finder.holders(edit self, texts: [Str]) -> List<Int> {
  @matched(OpenContainer(99), texts).copies().map(found => found?.container else 0)
}

test "a repeat is left out, but not a chunk that only has the same fingerprint" {
  source = store_with(if each(true, false) { [["a", twin]] } else { [] })
  var finder = Finder.load(source, source.container_ids())
  matches = finder.matched(OpenContainer(99), ["a", twin, "a", other_twin, "a"])
  expect matches.order == [0, 1, 0, 2, 0]
}

test "a chunk is found at its newest copy" {
  source = store_with([["a", "b"], ["c"], ["a"]])
  var finder = Finder.load(source, source.container_ids())
  expect finder.holders(["c", "a", "d", "b"]) == [2, 3, 0, 1]
}

test "a rewritten container keeps its age, and supplies only what it still holds" {
  source = store_with([["a", "b"], ["a", "b", "cc", "d", "ee", "f", "g"], ["g"]])
  harness.rewrite(source, 2, offset => offset is 1 | 2 | 5 | 7 | 8)
  var finder = Finder.load(source, source.container_ids())
  expect finder.holders(["a", "b", "cc", "d", "ee", "f", "g"]) == [1, 2, 2, 0, 2, 2, 3]
  expect finder.damaged.is_empty()

  // A recipe gets the location that the chunk was packed at.
  [some(found)] = finder.matched(OpenContainer(99), ["ee"]).copies() else panic("ee wasn't found")
  expect found.offset == 5 and finder.read_again(source, found).bytes == "ee".bytes
}

test "a chunk is found in the container that's being filled" {
  source = store_with([])
  var finder = Finder.load(source, []), open = OpenContainer(1)
  location = open.add(Chunk(twin).held())
  finder.add(location)
  expect finder.matched(open, [other_twin, twin]).copies() == [none, some(location)]
}

test "an equal fingerprint isn't enough, and isn't taken for damage" {
  source = store_with([[twin]])
  var finder = Finder.load(source, [1])
  expect finder.holders([other_twin, twin]) == [0, 1]
  expect finder.damaged.is_empty()
}

test "damaged chunks and tables are noticed, and aren't shared" {
  source = store_with([["a", "b"], ["c"], ["d"]])
  Fs.files["store/containers/00000001"][0] = 'x'
  Fs.files["store/containers/00000003"].truncate(20)
  var finder = Finder.load(source, source.container_ids())
  expect finder.holders(["a", "b", "c", "d"]) == [0, 1, 2, 0]
  expect finder.damaged.keys().sorted() == [1, 3]
}

type Number = Int where 1 <= it <= 4

test "whatever the files have been renamed to, a chunk is found only where it is" (
  renames: List<(Number, Number)>,
) {
  texts: List<Text> = ["a", "b", "c"]
  source = store_with(texts.map(text => [copy text]))

  // Which text each file has. The fourth isn't there yet.
  var held: List<Text?> = ["a", "b", "c", none]
  for (from, to) in renames {
    if from == to or held[from - 1] is none { continue }
    io.rename("store/containers/{store.file_name(from)}", "store/containers/{store.file_name(to)}")
    held[to - 1] = held[from - 1].take()
  }

  var finder = Finder.load(source, source.container_ids())
  expect finder.holders(["a", "b", "c"])
    == List.filled_by(3, at => if held[at] == texts[at] { at + 1 } else { 0 })
  for at, text in held {
    expect finder.damaged.has(at + 1) == (text is some(found) and texts.get(at) != found)
  }
}
