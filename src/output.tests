import system { FakeDisk }

with Fs, Disk, FileInfo, FileControl = FakeDisk.new()

// Each piece is a run of zeros, some other bytes, and another run of zeros.
type Pieces = List<(u16, List<u8>, u16)> where it.size <= 4

fn pieces_of(drawn: Pieces) -> List<List<u8>> {
  drawn.map(((before, middle, after)) => {
    concat([List.filled(before, u8(0)), middle, List.filled(after, u8(0))])
  })
}

test "a file with holes reads back as it was written" (drawn: Pieces) {
  pieces = pieces_of(drawn)
  io.save("restored", "what was there before")
  expect try_plain_file("restored", write => for piece in pieces { write(piece) })
  expect io.read("restored") == pieces.join([])
}

test "only the spans that aren't all zeros are written" {
  var piece = List.filled(5 * hole_size, u8(0))
  piece[2 * hole_size] = 1
  expect spans_to_write(piece, 10) == [(2 * hole_size - 10, 3 * hole_size - 10)]
}

test "one byte among zeros is written, at either edge of a span" {
  var piece = List.filled(3 * hole_size, u8(0))
  piece[each(0, hole_size - 1, hole_size, 3 * hole_size - 1)] = 1
  expect try_plain_file("restored", write => write(piece))
  expect io.read("restored") == piece
}

test "a sync that fails while the file grows isn't made up for by a later one" {
  io.save("restored", "what was there before")
  Disk.failing_syncs = 1
  expect try_plain_file("restored", write => {
    write("lost")
    _ = tasks.sleep(sync_pause * 2)
    write("kept")
  }) fails io.Error { .. }

  expect io.read_text("restored") == "what was there before"
}

const kept_mark = Mark { at: 3, byte: 't' }

fn opened_with(kept: [u8]) -> io.File {
  io.save("resumed", kept)
  io.open_to_write("resumed")
}

test "a file that's added to has each piece at once, even one that ends in a hole" (
  kept: List<u8>,
  drawn: Pieces,
) {
  var expected = copy kept
  add_to(
    opened_with(kept),
    "resumed",
    kept.size,
    Mark.last_in(kept, 0),
    write => for piece in pieces_of(drawn) {
      write(piece)
      expected.extend(piece)
      expect io.read("resumed") == expected
    },
  )

  Disk.restart(0)
  expect io.read("resumed") == expected
}

test "the zeros that are added take no space" {
  file = opened_with("kept")
  free_before = Fs.free_bytes
  add_to(file, "resumed", 4, kept_mark, write => write(List.filled(3 * hole_size, u8(0))))
  expect file.size() == 4 + 3 * hole_size and Fs.free_bytes == free_before
}

test "a file that another program cuts or grows isn't added to" {
  size = each(0, 7, 9)
  expect add_to(opened_with("kept"), "resumed", 4, kept_mark, write => {
    write("more")
    io.open_to_write("resumed").resize(size)
    write("last")
  }) fails io.Error { reason: :changed, .. }

  expect io.read("resumed").size == size
}

test "a cut is noticed even if it comes just after the file's size is checked" {
  expect add_to(opened_with("kept"), "resumed", 4, kept_mark, write => {
    write("more")
    io.open_to_write("resumed").resize(2)
    Disk.size.answer_next(:ok(8))
    write("last")
  }) fails io.Error { reason: :changed, .. }
}

test "what a failed sync lost isn't left to read back as good" {
  pause = each(0s, sync_pause * 2)  // It's the last sync, or one while the file grows.
  file = opened_with("kept")
  Disk.failing_syncs = 1
  expect add_to(file, "resumed", 4, kept_mark, write => {
    write("lost")
    _ = tasks.sleep(pause)
    write("more")
  }) fails io.Error { reason: :other, .. }

  expect io.read_text("resumed") == "kept"
}

test "if what a failed sync lost can't be cut off, the failure says where to cut" {
  file = opened_with("kept")
  Disk.failing_syncs = 1
  Disk.truncate_and_reopen.answer_next(:failed(:other))
  expect add_to(file, "resumed", 4, kept_mark, write => write("lost")) fails LostWrites {
    good_size: 4,
  }
}

test "what was added before another failure is synced" {
  expect add_to(opened_with("kept"), "resumed", 4, kept_mark, write => {
    write("more")
    fail NoAnswer {}
  }) fails NoAnswer {}

  Disk.restart(each(0..10))
  expect io.read_text("resumed") == "keptmore"
}
