// Reads spans of sealed containers into one buffer, and keeps recent files open.
import io
import ./container { ContainerId, Location }
import ./store { Store }

pub type SpanReader {
  max_open_files: Size,
  files: List<(ContainerId, io.File)> = [],  // The last is the one that was used most recently.
  buffer: List<u8> = [],

  // The buffer begins with this container's bytes from `start` up to `end`.
  container: ContainerId = 0,
  start: Size = 0,
  end: Size = 0,
}

pub fn SpanReader.new(max_open_files: Size) -> SpanReader { SpanReader { max_open_files } }

// Reads a span in one call. If the file ends first, it gets what there is.
pub fn SpanReader.read(edit self, source: Store, id: ContainerId, start: Size, end: Size) {
  (@container, @start, @end) = (id, start, start)
  @bring_to_last(source, id)
  file = @files[@files.size - 1].1
  var size = end - start
  if size > @buffer.size {
    size = min(size, file.size())
    @buffer.reserve_exact(max(size - @buffer.size, 0))
    @buffer.grow_to(size, 0)
  }

  // `File.read_at` would make several calls for bytes that aren't cached.
  match Disk.read_at(file.handle, start, edit @buffer[..size]) {
    :ok(count) => @end += count
    :failed(reason) => fail file.error(reason)
  }
}

// Returns the bytes at `location`, if the last read covered them.
pub fn SpanReader.chunk(self, location: Location) -> [u8]? {
  if location.container != @container or location.offset < @start or location.end() > @end {
    return none
  }

  @buffer[location.offset - @start..location.end() - @start]
}

fn SpanReader.bring_to_last(edit self, source: Store, id: ContainerId) {
  entry = match @files.find_last_where(open => open.0 == id) {
    some(at) => @files.remove(at)
    none => (id, source.open_container(id))
  }

  if @files.size == @max_open_files { _ = @files.remove(0) }
  @files.push(entry)
}
