// A container is a file of chunks, end to end, followed by a block with a table of them. It's
// filled in memory, and never changes once it's sealed.
import bytes { Bytes }
import io
import xxh
import ./block
import ./chunker { ByteCount }

// Containers are numbered in the order that they're written, so a lower number is older.
pub type ContainerId = Size

// A chunk of the input. Equal fingerprints only suggest that two chunks are equal.
pub data Chunk { bytes: [u8], fingerprint: u64 }

pub fn Chunk.new(contents: [u8]) -> Chunk {
  Chunk { bytes: contents, fingerprint: fingerprint_of(contents) }
}

pub fn fingerprint_of(contents: [u8]) -> u64 { xxh.xxh64(contents, 0) }

// Where a copy of a chunk is stored.
pub data Location { container: ContainerId, offset: Size, size: Size, fingerprint: u64 }

pub Location is Bytes

pub fn Location.end(self) -> Int { @offset + @size }

// Whether bytes that were read from here still have the fingerprint that they were stored with.
pub fn Location.is_intact(self, stored: [u8]) -> Bool { fingerprint_of(stored) == @fingerprint }

pub type OpenContainer {
  pub readonly id: ContainerId,
  pub readonly contents: List<u8>,
  locations: List<Location>,
}

pub fn OpenContainer.new(id: ContainerId) -> OpenContainer {
  OpenContainer { id, contents: [], locations: [] }
}

pub fn OpenContainer.is_empty(self) -> Bool { @locations.is_empty() }

// An empty container has room for any chunk, even one that's larger than `capacity`.
pub fn OpenContainer.has_room(self, chunk: Chunk, capacity: ByteCount) -> Bool {
  @is_empty() or @contents.size + chunk.bytes.size <= capacity
}

pub fn OpenContainer.add(edit self, chunk: Chunk) -> Location {
  // The chunk is where the result says, and the earlier ones haven't moved.
  claim @id == old @id and result.container == @id
  claim @contents[result.offset..result.end()] == chunk.bytes
  claim (old @contents).is_prefix_of(@contents)

  location = Location {
    container: @id,
    offset: @contents.size,
    size: chunk.bytes.size,
    fingerprint: chunk.fingerprint,
  }

  @contents.extend(chunk.bytes)
  @locations.push(location)
  location
}

// Returns the contents of the container's file.
pub fn OpenContainer.seal(take self) -> List<u8> {
  claim (old @contents).is_prefix_of(result)

  var file = take @contents
  block.append(edit file, bytes.encode(@locations))
  file
}

// Returns the locations of a sealed container's chunks, or none if its table is damaged.
pub fn read_table(file: io.File) -> List<Location>? {
  found = try block.read_last(file)
  bytes.try_decode<List<Location>>(found.payload)
}
