import io
import system { FakeDisk }
import ./tables

with Fs, Disk, FileInfo, FileControl = FakeDisk.new()

test "a sealed container lists its chunks, and holds each where it said" (chunks: List<List<u8>>) {
  var open = OpenContainer(7)
  locations = chunks.map(chunk => open.add(Chunk(chunk).held()))
  new_file.save(io.Folder.open_to_edit("."), "container", (edit file) => open.seal(edit file))
  file = io.open("container")
  expect tables.read(file, 7) == :sound(locations)
  for index, location in locations {
    expect file.read_exact(location.offset, location.size) == chunks[index]
  }
}

test "a container fills to its capacity, and only a lone chunk may exceed it" {
  var open = OpenContainer(1)
  expect open.has_room(9, 5)
  _ = open.add(Chunk("abc").held())
  expect open.has_room(2, 5)
  expect not open.has_room(3, 5)
}

test "chunks that cross the pieces of a write come out whole" {
  chunks = [write_size - 1, 1, 2 * write_size + 5, 9].map(size => List.filled(size, u8.wrap(size)))
  var open = OpenContainer(1)
  for chunk in chunks { _ = open.add(Chunk(chunk).held()) }
  new_file.save(io.Folder.open_to_edit("."), "container", (edit file) => open.seal(edit file))
  expect io.read("container").starts_with(chunks.join([]))
}
