import system { FakeDisk }

with Fs, Disk, FileInfo, FileControl = FakeDisk.new()

fn file_with(contents: [u8]) -> io.File {
  io.save("file", contents)
  io.open("file")
}

test "blocks read back from the end" (first: List<u8>, second: List<u8>) {
  var contents = List<u8>()
  append(edit contents, first)
  append(edit contents, second)
  file = file_with(contents)
  last = read_last(file) else panic("the last block is missing")
  expect last.payload == second
  expect read_before(file, last.start) == Block { start: 0, payload: first }
  expect last_in(contents) == second and last_in(contents[last.start..]) == second
  expect last_in(contents[last.start + 1..]) is none
  expect size_of_last(contents.last_items(trailer_size)) == contents.size - last.start
}

test "a block with a changed byte, or cut short, is refused" {
  var contents = List<u8>()
  append(edit contents, "payload")
  at = each(0..23)
  if each(true, false) { contents[at] ^= 0x81 } else { contents.truncate(at) }
  expect read_last(file_with(contents)) is none and last_in(contents) is none
}
