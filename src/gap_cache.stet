// Finds where the chunks of rewritten containers have moved to, for a restore. It reads each one's
// table once, unless a prune rewrites it again meanwhile.
import io
import ./block
import ./chunker { ByteCount }
import ./container { ContainerId, Location }
import ./gaps { Gaps }
import ./metering { MeteredReader }
import ./restore_error { RestoreError }
import ./store { Store }
import ./tables

// A table takes about half of this for each chunk.
const generous_entry_size = 32

pub type GapCache {
  chunk_size: ByteCount,
  by_container: Map<ContainerId, (io.Stat, Gaps)> = Map(),  // As each was when its table was read.
}

pub fn GapCache.new(chunk_size: ByteCount) -> GapCache { GapCache { chunk_size } }

// If the table has just been read, the reader still has the end of the file.
pub data Opened { moved: Gaps, has_read_table: Bool = false }

// Opens a container for the reads that follow.
pub fn GapCache.open(edit self, edit reader: MeteredReader, id: ContainerId) -> Opened {
  claim before Store.open_container(_, opened) { opened == id }

  version = reader.open(id) else return Opened { moved: Gaps() }
  if @by_container.get(id) is some((seen, known)) and seen == version {
    return Opened { moved: known }
  }

  found = Gaps.of(@fetch_table(edit reader, id, version.size))
  @by_container[id] = (version, found)
  Opened { moved: found, has_read_table: true }
}

// A table may cost only one more read, so there's none to spare for its size. If the guess is too
// small, the second read takes the whole file, and so stands in for the visit's own.
fn GapCache.fetch_table(
  self,
  edit reader: MeteredReader,
  id: ContainerId,
  file_size: Size,
) -> List<Location> {
  guess = (file_size / @chunk_size + 4) * generous_entry_size
  if guess < file_size
      and fetch_table_after(edit reader, id, file_size - guess, file_size) is some(listed) {
    return listed
  }

  fetch_table_after(edit reader, id, 0, file_size) else fail RestoreError.damaged_container(id)
}

// If the file can't be read from `start` on, the fault may lie before the table, so that's read by
// itself.
fn fetch_table_after(
  edit reader: MeteredReader,
  id: ContainerId,
  start: Size,
  file_size: Size,
) -> List<Location>? {
  if not reader.read_or_hunt_for_fault(id, start, file_size) {
    reader.read(id, try Size.of(file_size - block.trailer_size), file_size)
    size = try block.size_of_last(reader.spans.bytes())
    reader.read(id, try Size.of(file_size - size), file_size)
  }

  tables.last_in(reader.spans.bytes(), id).locations()
}
