// Makes a restore's reads of containers, and counts what they cost.
import io
import ./container { ContainerId }
import ./reading { SpanReader }
import ./store { Store }

// A disk usually loses whole pages of this size.
const page_size = 4096

// What a restore read from containers. Each read is of one unbroken range of a file.
pub data Cost {
  bytes_restored: Size = 0,
  containers: Size = 0,
  reads: Size = 0,
  bytes_read: Size = 0,
}

pub type MeteredReader {
  pub readonly spans: SpanReader,  // It has what the last read gave.
  visited: Set<ContainerId> = Set(),
  good_reads: Size = 0,
  given_by_good_reads: Size = 0,
  failed_reads: Size = 0,
  given_by_failed_reads: Size = 0,
}
  claim @good_reads == @spans.history.size
  claim @given_by_good_reads == @spans.history.sum(span => span.bytes.size)
  claim every span in @spans.history { @visited.has(span.container) }
  claim every id in @visited {
    any span in @spans.history { span.container == id }
  }

pub fn MeteredReader.new(source: Store) -> MeteredReader {
  MeteredReader { spans: SpanReader(source, max_open_files: 1) }
}

pub fn MeteredReader.cost(self, bytes_restored: Size) -> Cost {
  // The cost counts every read, each byte that those gave, and each container that they were of.
  claim result.reads == @spans.history.size + @failed_reads
  claim result.bytes_read == @spans.history.sum(span => span.bytes.size) + @given_by_failed_reads
  claim result.containers == @visited.size and result.bytes_restored == bytes_restored

  Cost {
    bytes_restored,
    containers: @visited.size,
    reads: @good_reads + @failed_reads,
    bytes_read: @given_by_good_reads + @given_by_failed_reads,
  }
}

// As `SpanReader.open`, which reads nothing.
pub fn MeteredReader.open(edit self, id: ContainerId) -> io.Stat? { @spans.open(id) }

// Makes one read. If that fails, any bytes that it gave first aren't counted, as they are by
// `read_or_hunt_for_fault`.
pub fn MeteredReader.read(edit self, id: ContainerId, start: Size, end: Size) {
  // It counts whether or not it succeeds.
  claim @good_reads + @failed_reads == old @good_reads + old @failed_reads + 1
  claim before Store.open_container(_, opened) { opened == id }

  count = @spans.read(id, start, end) catch reason {
    @failed_reads += 1
    fail reason
  }

  @good_reads += 1
  @given_by_good_reads += count
  @visited.add(id)
}

// Makes one read, and returns true if it succeeds. One that fails doesn't say how many bytes it
// gave first, which the cost has to count. So this then hunts for the first that can't be read, by
// pages and then by bytes, which can take thousands of reads.
pub fn MeteredReader.read_or_hunt_for_fault(
  edit self,
  id: ContainerId,
  start: Size,
  end: Size,
) -> Bool {
  claim before Store.open_container(_, opened) { opened == id }

  @read(id, start, end) catch _ {
    page = @find_fault(id, start, end, step: page_size) else return false
    fault = @find_fault(id, page, min(page + page_size, end), step: 1) else return false

    // The read of that page failed partway too.
    @given_by_failed_reads += (fault - start) + (fault - page)
    return false
  }

  true
}

// Reads a span in aligned pieces of `step` bytes, and returns the start of the first that fails.
fn MeteredReader.find_fault(
  edit self,
  id: ContainerId,
  start: Size,
  end: Size,
  step: Size,
) -> Size? {
  var at = start
  while at < end {
    next = min((at + 1).round_up(step), end)
    @read(id, at, next) catch _ { return at }
    at = next
  }

  none
}
