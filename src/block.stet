// A block is a payload followed by its size and its checksum. Blocks are read from the end of a
// file backward, so a file can end with a short one that's read without the rest.
import io
import xxh

pub const trailer_size = 16

pub data Block { start: Size, payload: List<u8> }

pub fn append(edit contents: List<u8>, payload: [u8]) {
  claim (old contents + payload).is_prefix_of(contents)

  contents.extend(payload)
  contents.put_le64(u64(payload.size))
  contents.put_le64(xxh.xxh64(payload, 0))
}

pub fn of(payload: [u8]) -> List<u8> {
  var contents = List<u8>()
  contents.reserve_exact(payload.size + trailer_size)
  append(edit contents, payload)
  contents
}

// Returns the block that ends at the offset `end`, or none if it's damaged.
pub fn read_before(file: io.File, end: Size) -> Block? {
  payload_end = try Size.of(end - trailer_size)
  trailer = try file.read_exact(payload_end, trailer_size)
  size = try Size.of(trailer.load_le64(0))
  start = try Size.of(payload_end - size)
  payload = try file.read_exact(start, size)
  if xxh.xxh64(payload, 0) != trailer.load_le64(8) { return none }
  Block { start, payload }
}

// Returns the payload of the block that `tail` ends with, or none if it's damaged or not all there.
pub fn last_in(tail: [u8]) -> [u8]? {
  payload_end = try Size.of(tail.size - trailer_size)
  size = try Size.of(tail.load_le64(payload_end))
  payload = try tail.slice(payload_end - size, payload_end)
  if xxh.xxh64(payload, 0) == tail.load_le64(payload_end + 8) { payload } else { none }
}

// Returns the size of the block that `tail` ends with, which needn't all be there.
pub fn size_of_last(tail: [u8]) -> Size? {
  payload_size = try Size.of(try tail.le64(tail.size - trailer_size))
  Size.of(payload_size + trailer_size)
}

pub fn read_last(file: io.File) -> Block? { read_before(file, file.size()) }
