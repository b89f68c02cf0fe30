import system { FakeDisk }
import ./plain

with Fs, Disk, FileInfo, FileControl = FakeDisk.new()

type SmallSize = Int where 1 <= it <= 300

test "the chunks don't depend on how the input falls into batches" (
  seed: u8,
  average_size: SmallSize,
  size: SmallSize,
  room: u8,
) {
  contents = plain.mixed_input(seed, 3000)
  io.save("input", contents)
  file = io.open("input")
  var reader = Input(file), cutter = Cutter { chunker: Chunker { average_size } }
  var batch = Batch {}, chunks = List<container.HeldChunk>()
  while not batch.is_last {
    batch.fill(edit reader, room, size)
    cutter.cut(edit batch)
    chunks.append(batch.chunks().map(chunk => chunk.held()))
  }

  expect chunks == plain.chunks(contents, average_size).map(chunk => Chunk(chunk).held())
}
