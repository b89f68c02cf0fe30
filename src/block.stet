// A block is a payload followed by its size and its checksum. Blocks are read from the end of a
// file backward, so a file can end with a short one that's read without the rest.
import io
import xxh

pub const trailer_size = 16

pub data Block { start: Size, payload: List<u8> }

pub fn append(edit contents: List<u8>, payload: [u8]) {
  claim (old contents + payload).is_prefix_of(contents)

  contents.extend(payload)
  contents.put_le64(u64(payload.size))
  contents.put_le64(xxh.xxh64(payload, 0))
}

pub fn of(payload: [u8]) -> List<u8> {
  var contents = List<u8>()
  contents.reserve_exact(payload.size + trailer_size)
  append(edit contents, payload)
  contents
}

data Trailer { payload_size: Size, checksum: u64 }

// Returns the one that `tail` ends with, or none if that's too short or the size is impossible.
fn Trailer.last_in(tail: [u8]) -> Trailer? {
  start = try Size.of(tail.size - trailer_size)
  Trailer { payload_size: try Size.of(tail.load_le64(start)), checksum: tail.load_le64(start + 8) }
}

fn Trailer.block_size(self) -> Int { @payload_size + trailer_size }

fn Trailer.matches(self, payload: [u8]) -> Bool { xxh.xxh64(payload, 0) == @checksum }

// Returns the block that ends at the offset `end`, or none if it's damaged.
pub fn read_before(file: io.File, end: Size) -> Block? {
  tail = try file.read_exact(try Size.of(end - trailer_size), trailer_size)
  trailer = try Trailer.last_in(tail)
  start = try Size.of(end - trailer.block_size())
  payload = try file.read_exact(start, trailer.payload_size)
  if trailer.matches(payload) { Block { start, payload } } else { none }
}

// Returns the payload of the block that `tail` ends with, or none if it's damaged or not all there.
pub fn last_in(tail: [u8]) -> [u8]? {
  trailer = try Trailer.last_in(tail)
  payload = try tail.slice(tail.size - trailer.block_size(), tail.size - trailer_size)
  if trailer.matches(payload) { payload } else { none }
}

// Returns the size of the block that `tail` ends with, which needn't all be there.
pub fn size_of_last(tail: [u8]) -> Size? { Size.of((try Trailer.last_in(tail)).block_size()) }

pub fn read_last(file: io.File) -> Block? { read_before(file, file.size()) }
