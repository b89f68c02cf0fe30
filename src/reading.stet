// Reads spans of sealed containers into one buffer, and keeps recent files open.
import io
import ./container { ContainerId, Location }
import ./store { Store }

// The bytes that one read of a container's file gave, from the offset `start` on.
pub spec data Span { container: ContainerId, start: Int, bytes: List<u8> }

pub spec fn Span.has(self, location: Location, chunk: [u8]) -> Bool {
  location.container == @container and appears_at(@bytes, chunk, location.offset - @start)
}

pub spec fn was_read(history: [Span], location: Location, chunk: [u8]) -> Bool {
  location.size == chunk.size
    and (chunk.is_empty() or any span in history { span.has(location, chunk) })
}

// Whether the reads agree wherever they overlap, as they do unless a sealed file is changed.
pub spec fn is_steady(history: [Span]) -> Bool {
  every one in history {
    every other in history { one.container != other.container or one.agrees_with(other) }
  }
}

spec fn Span.agrees_with(self, other: Span) -> Bool {
  end = min(@start + @bytes.size, other.start + other.bytes.size)
  every at in max(@start, other.start)..end { @bytes[at - @start] == other.bytes[at - other.start] }
}

pub proof fn reads_the_same(history: [Span], location: Location, first: [u8], second: [u8]) {
  require was_read(history, location, first), was_read(history, location, second)
  claim if is_steady(history) { first == second }
}

pub type SpanReader {
  source: read Store,
  max_open_files: Size,
  files: List<(ContainerId, io.File)> = [],  // The last is the one that was used most recently.
  buffer: List<u8> = [],

  // The buffer begins with this container's bytes from `start` up to `end`.
  container: ContainerId = 0,
  start: Size = 0,
  end: Size = 0,
  pub readonly history: ProofOnly<List<Span>> = proof_only([]),
}
  claim every (id, file) in @files {
    file.name == @source.container_path(id) or file.name == @source.rewritten_path(id)
  }
  claim @start <= @end <= @start + @buffer.size
  claim @start == @end
    or @history.last() is some(span)
      and span.container == @container
      and span.start == @start
      and span.bytes == @buffer[..@end - @start]

pub fn SpanReader.new(source: Store, max_open_files: Size) -> SpanReader {
  SpanReader { source, max_open_files }
}

// Opens a container for the reads that follow. If it has been rewritten, returns what tells this
// version of it from a later one.
pub fn SpanReader.open(edit self, id: ContainerId) -> io.Stat? {
  claim @history == old @history
  claim never uses files except [Store.open_container, io.File.stat]

  @bring_to_last(id)
  file = @files[@files.size - 1].1
  if store.is_rewritten(file) { file.stat() } else { none }
}

// Reads a span in one call, and returns its size. If the file ends first, it gets what there is.
pub fn SpanReader.read(edit self, id: ContainerId, start: Size, end: Size) -> Size {
  // The history gains just what the disk gave.
  claim if succeeds {
    @history.size == old @history.size + 1
      and @history.last() is some(span)
      and span.container == id
      and span.start == start
      and any Disk.read_at(_, at, into) returned :ok(count) {
        at == start and count == result and span.bytes == into[..count]
      }
  }

  claim (old @history).is_prefix_of(@history) and (succeeds or @history == old @history)
  claim Disk.read_at.calls.size <= 1

  // It asks for the whole span, unless that's more than the whole file.
  claim before Disk.read_at(_, _, into) {
    into.size == end - start or any io.File.size(_) returned size { into.size == size }
  }

  // It reads that container's file.
  claim if succeeds {
    @files.last() is some((last, file)) and last == id and Disk.read_at(file.handle) called
  }

  (@container, @start, @end) = (id, start, start)
  @bring_to_last(id)
  file = @files[@files.size - 1].1
  var size = end - start
  if size > @buffer.size {
    size = min(size, file.size())
    @buffer.reserve_exact(max(size - @buffer.size, 0))
    @buffer.grow_to(size, 0)
  }

  // `File.read_at` would make several calls for bytes that aren't cached.
  match Disk.read_at(file.handle, start, edit @buffer[..size]) {
    :ok(count) => @end += count
    :failed(reason) => fail file.error(reason)
  }

  @history = proof_only(@history + [Span { container: id, start, bytes: @buffer[..@end - start] }])
  @end - start
}

// Returns what the last read gave.
pub fn SpanReader.bytes(self) -> [u8] { @buffer[..@end - @start] }

pub fn SpanReader.covers(self, start: Int, end: Int) -> Bool { @start <= start and end <= @end }

// Returns the bytes at `location`, if the last read covered them.
pub fn SpanReader.chunk(self, location: Location) -> [u8]? {
  claim if result is some(chunk) { was_read(@history, location, chunk) }
  claim if @history.last() is some(span) and @start < @end {
    every chunk: List<u8> {
      if chunk.size == location.size and span.has(location, chunk) { result == chunk }
    }
  }

  if location.container != @container or not @covers(location.offset, location.end()) {
    return none
  }

  @buffer[location.offset - @start..location.end() - @start]
}

fn SpanReader.bring_to_last(edit self, id: ContainerId) {
  claim if succeeds { @files.last() is some((last, _)) and last == id }

  entry = match @files.find_last_where(open => open.0 == id) {
    some(at) => @files.remove(at)
    none => (id, @source.open_container(id))
  }

  if @files.size == @max_open_files { _ = @files.remove(0) }
  @files.push(entry)
}
