import system { FakeDisk }

with Fs, Disk, FileInfo, FileControl = FakeDisk.new()

// Each piece is a run of zeros, some other bytes, and another run of zeros.
type Pieces = List<(u16, List<u8>, u16)> where it.size <= 4

test "a file with holes reads back as it was written" (drawn: Pieces) {
  pieces = drawn.map(((before, middle, after)) => {
    concat([List.filled(before, u8(0)), middle, List.filled(after, u8(0))])
  })

  io.save("restored", "what was there before")
  expect try_plain_file("restored", write => for piece in pieces { write(piece) })
  expect io.read("restored") == pieces.join([])
}

test "only the spans that aren't all zeros are written" {
  var piece = List.filled(5 * hole_size, u8(0))
  piece[2 * hole_size] = 1
  expect spans_to_write(piece, 10) == [(2 * hole_size - 10, 3 * hole_size - 10)]
}

test "one byte among zeros is written, at either edge of a span" {
  var piece = List.filled(3 * hole_size, u8(0))
  piece[each(0, hole_size - 1, hole_size, 3 * hole_size - 1)] = 1
  expect try_plain_file("restored", write => write(piece))
  expect io.read("restored") == piece
}

test "a sync that fails while the file grows isn't made up for by a later one" {
  io.save("restored", "what was there before")
  Disk.failing_syncs = 1
  expect try_plain_file("restored", write => {
    write("lost")
    _ = tasks.sleep(sync_pause * 2)
    write("kept")
  }) fails io.Error { .. }

  expect io.read_text("restored") == "what was there before"
}
