import system { FakeDisk }
import tasks
import ./sparse_file { Pieces, hole_size, pieces_of, sync_pause }

with Fs, Disk, FileInfo, FileControl = FakeDisk.new()

fn opened_with(kept: [u8]) -> io.File {
  io.save("resumed", kept)
  io.open_to_write("resumed")
}

// Resumes a file from `opened_with`.
fn add_to<E>(file: io.File, fill: fn(fn([u8]) fails io.Error) fails E | io.Error)
    fails E | io.Error | LostWrites {
  kept = io.read("resumed")
  var resumed = ResumedFile(file, "resumed", kept.size, Mark.last_in(kept, 0))
  resumed.add_all(fill)
}

test "a file that's added to has each piece at once, even one that ends in a hole" (
  kept: List<u8>,
  drawn: Pieces,
) {
  var expected = copy kept
  add_to(
    opened_with(kept),
    write => for piece in pieces_of(drawn) {
      write(piece)
      expected.extend(piece)
      expect io.read("resumed") == expected
    },
  )

  Disk.restart(0)
  expect io.read("resumed") == expected
}

test "the zeros that are added take no space" {
  file = opened_with("kept")
  free_before = Fs.free_bytes
  add_to(file, write => write(List.filled(3 * hole_size, u8(0))))
  expect file.size() == 4 + 3 * hole_size and Fs.free_bytes == free_before
}

test "a file that another program cuts or grows isn't added to" {
  size = each(0, 7, 9)
  expect add_to(opened_with("kept"), write => {
    write("more")
    io.open_to_write("resumed").resize(size)
    write("last")
  }) fails io.Error { reason: :changed, .. }

  expect io.read("resumed").size == size
}

test "a cut is noticed even if it comes just after the file's size is checked" {
  expect add_to(opened_with("kept"), write => {
    write("more")
    io.open_to_write("resumed").resize(2)
    Disk.size.answer_next(:ok(8))
    write("last")
  }) fails io.Error { reason: :changed, .. }
}

test "what a failed sync lost isn't left to read back as good" {
  pause = each(0s, sync_pause * 2)  // It's the last sync, or one while the file grows.
  file = opened_with("kept")
  Disk.failing_syncs = 1
  expect add_to(file, write => {
    write("lost")
    _ = tasks.sleep(pause)
    write("more")
  }) fails io.Error { reason: :other, .. }

  expect io.read_text("resumed") == "kept"
}

test "if what a failed sync lost can't be cut off, the failure says where to cut" {
  file = opened_with("kept")
  Disk.failing_syncs = 1
  Disk.truncate_and_reopen.answer_next(:failed(:other))
  expect add_to(file, write => write("lost")) fails LostWrites { good_size: 4 }
}

test "what was added before another failure is synced" {
  expect add_to(opened_with("kept"), write => {
    write("more")
    fail NoAnswer {}
  }) fails NoAnswer {}

  Disk.restart(each(0..10))
  expect io.read_text("resumed") == "keptmore"
}
