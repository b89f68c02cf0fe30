// Reads a backup's input straight into the caller's buffer, which an io.Reader can't do.
import io
import system

// A file in /proc or /sys says that it has no bytes, or a page of them, whatever it holds.
const largest_false_size = 64 << 10

// A regular file's size and time, which a write changes. A pipe or a device has none.
pub fn version_of(file: io.File?) -> io.Stat? {
  found = (try file).stat()
  if found.kind is :file { found } else { none }
}

pub type Input {
  file: read io.File?,  // This is none for standard input, unless that's redirected from a file.
  size: Size?,          // A regular file is read up to the size that it had at the start.
  at: Size = 0,
}

pub fn Input.new(file: read io.File?) -> Input {
  size = if file is some(named) { named.reader().size() else 0 } else { 0 }
  Input { file, size: if size > largest_false_size { size } else { none } }
}

// Returns the number of bytes read, which is less than `into` holds only at the end of the input.
pub fn Input.fill(edit self, edit into: [u8]) -> Size {
  claim if succeeds { result <= into.size and @at == old @at + result }
  claim if succeeds and result < into.size { last Input.read returned 0 }

  var filled = 0
  while filled < into.size {
    count = @read(edit into[filled..])
    if count == 0 { break }
    filled += count
    @at += count
  }

  filled
}

fn Input.read(self, edit into: [u8]) -> Size {
  file = @file else return read_stdin(edit into)
  size = @size else return file.read_at(@at, edit into)
  if @at == size { return 0 }
  count = file.read_at(@at, edit into[..min(into.size, size - @at)])
  if count == 0 and file.size() < size { fail file.error(:busy) }
  count
}

fn read_stdin(edit into: [u8]) -> Size {
  reason: system.FsError = match Stdin.read_into(edit into) {
    :ok(count) => return count
    :closed => return 0
    :failed(why) => why
    else => :canceled
  }

  fail io.Error { path: "standard input", reason }
}
