import system { FakeDisk }

with Fs, Disk, FileInfo, FileControl = FakeDisk.new()

test "a file is read to the size that it had, and one that shrinks is refused" {
  io.save("image", List.filled(100_000, u8(7)))
  file = io.open_to_write("image")
  var growing = Input(file), shrinking = Input(file), buffer = List.filled(200_000, u8(0))
  file.resize(150_000)
  expect growing.fill(edit buffer) == 100_000
  file.resize(90_000)
  expect shrinking.fill(edit buffer) fails io.Error { reason: :busy, .. }
}

test "a pipe that fails isn't taken for one that ended" {
  Stdin.read_into.answer_next(:ok(3))
  Stdin.read_into.answer_next(each(:failed(:other), :canceled))
  var piped = Input(none), buffer = List.filled(10, u8(0))
  expect piped.fill(edit buffer) fails io.Error { path: "standard input", .. }
}
