import system { FakeDisk }
import tasks
import ./sparse_file { Pieces, hole_size, pieces_of, sync_pause }

with Fs, Disk, FileInfo, FileControl = FakeDisk.new()

test "a file with holes reads back as it was written" (drawn: Pieces) {
  pieces = pieces_of(drawn)
  io.save("restored", "what was there before")
  expect try_plain_file("restored", write => for piece in pieces { write(piece) })
  expect io.read("restored") == pieces.join([])
}

test "one byte among zeros is written, at either edge of a span" {
  var piece = List.filled(3 * hole_size, u8(0))
  piece[each(0, hole_size - 1, hole_size, 3 * hole_size - 1)] = 1
  expect try_plain_file("restored", write => write(piece))
  expect io.read("restored") == piece
}

test "a sync that fails while the file grows isn't made up for by a later one" {
  io.save("restored", "what was there before")
  Disk.failing_syncs = 1
  expect try_plain_file("restored", write => {
    write("lost")
    _ = tasks.sleep(sync_pause * 2)
    write("kept")
  }) fails io.Error { .. }

  expect io.read_text("restored") == "what was there before"
}
