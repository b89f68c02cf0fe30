// A container is a file of chunks, end to end, followed by a block with a table of them, which
// tables.stet reads. It's filled in memory, and never changes once it's sealed, though a prune may
// replace it with a smaller file (see compacting.stet).
import bytes { Bytes }
import xxh
import ./block
import ./chunker { ByteCount }
import ./new_file { NewFile }

// A file is written in aligned pieces of this size, which the kernel takes quickest.
const write_size = 256 << 10

// Containers are numbered in the order that they're written, so a lower number is older.
pub type ContainerId = Size

// A chunk of the input. Equal fingerprints only suggest that two chunks are equal.
pub data Chunk { bytes: [u8], fingerprint: u64 }

pub fn Chunk.new(contents: [u8]) -> Chunk {
  Chunk { bytes: contents, fingerprint: fingerprint_of(contents) }
}

// A chunk that has been copied out of the input, to be stored.
pub data HeldChunk { bytes: List<u8>, fingerprint: u64 }

pub fn Chunk.held(self) -> HeldChunk { HeldChunk { bytes: copy @bytes, fingerprint: @fingerprint } }

pub fn fingerprint_of(contents: [u8]) -> u64 { xxh.xxh64(contents, 0) }

// Where a copy of a chunk is stored. The offset is the one that it was packed at, even if a prune
// has moved it since (see gaps.stet).
pub data Location { container: ContainerId, offset: Size, size: Size, fingerprint: u64 }

pub Location is Bytes

pub fn Location.end(self) -> Int { @offset + @size }

pub fn total_size(locations: [Location]) -> Int { locations.sum(location => location.size) }

// Whether bytes that were read from here still have the fingerprint that they were stored with.
pub fn Location.is_intact(self, stored: [u8]) -> Bool { fingerprint_of(stored) == @fingerprint }

// Each chunk keeps its own list, so that packing it doesn't copy it.
pub type OpenContainer {
  pub readonly id: ContainerId,
  pub readonly chunks: List<List<u8>> = [],
  pub readonly locations: List<Location> = [],
  pub readonly size: Size = 0,
}
  // The locations say where the chunks are, once they're put end to end.
  claim @locations.size == @chunks.size and @size == joined(@chunks).size
  claim every at, location in @locations {
    location.container == @id
      and location.size == @chunks[at].size
      and appears_at(joined(@chunks), @chunks[at], location.offset)
  }
  claim every later, location in @locations {
    every earlier in 0..later { @locations[earlier].end() <= location.offset }
  }

pub spec fn joined(chunks: [List<u8>]) -> [u8] { chunks.flat_map(chunk => chunk) }

// Whether `chunk` was packed here, at `location`.
pub spec fn OpenContainer.holds(self, location: Location, chunk: [u8]) -> Bool {
  any at in 0..@locations.size { @locations[at] == location and @chunks[at] == chunk }
}

// Whether `later` is this container, with perhaps more chunks.
pub spec fn OpenContainer.is_start_of(self, later: OpenContainer) -> Bool {
  @locations.is_prefix_of(later.locations) and @chunks.is_prefix_of(later.chunks)
}

// Whether a file with these contents has each chunk at its location.
pub spec fn OpenContainer.is_laid_out_in(self, contents: [u8]) -> Bool {
  every at, location in @locations { appears_at(contents, @chunks[at], location.offset) }
}

pub fn OpenContainer.new(id: ContainerId) -> OpenContainer { OpenContainer { id } }

pub fn OpenContainer.is_empty(self) -> Bool { @locations.is_empty() }

// An empty container has room for any chunk, even one that's larger than `capacity`.
pub fn OpenContainer.has_room(self, chunk_size: Size, capacity: ByteCount) -> Bool {
  @is_empty() or @size + chunk_size <= capacity
}

pub fn OpenContainer.add(edit self, take chunk: HeldChunk) -> Location {
  // The chunk goes at the end, where the result says, and the earlier ones haven't moved.
  claim @id == old @id and result.container == @id
  claim result.offset == old @size and result.size == old chunk.bytes.size and @size == result.end()
  claim @chunks == old @chunks + [old chunk.bytes] and @locations == old @locations + [result]
  claim @holds(result, old chunk.bytes) and result.fingerprint == old chunk.fingerprint

  location = Location {
    container: @id,
    offset: @size,
    size: chunk.bytes.size,
    fingerprint: chunk.fingerprint,
  }

  @size += location.size
  @chunks.push(take chunk.bytes)
  @locations.push(location)
  location
}

// Returns the chunk that `add` put at `location`, if any.
pub fn OpenContainer.chunk_at(self, location: Location) -> [u8]? {
  claim if result is some(chunk) { @holds(location, chunk) }
  claim every at, held in @locations {
    if held == location and location.size > 0 { result == @chunks[at] }
  }

  at = @locations.partition_point(other => other.end() < location.end())
  if @locations.get(at) != location { return none }
  @chunks[at][..]
}

// Writes the container's file, freeing the chunks as it goes. That leaves it empty.
pub fn OpenContainer.seal(edit self, edit file: NewFile) {
  proved require file.contents.is_empty()
  claim if succeeds { (old self).is_laid_out_in(file.contents) }

  spec all = @chunks
  OpenContainer { chunks, locations, size, .. } = take replace(edit self, OpenContainer(@id))
  var piece = List<u8>()
  piece.reserve_exact(min(size, write_size))
  for done, chunk in take chunks {
    // What has been written, and then what's waiting, are the chunks so far.
    invariant file.contents + piece == joined(all[..done])

    var at = 0
    while piece.size + chunk.size - at >= write_size {
      invariant 0 <= at <= chunk.size and file.contents + piece == joined(all[..done]) + chunk[..at]

      end = at + write_size - piece.size
      piece.extend(chunk[at..end])
      file.add(piece)
      piece.clear()
      at = end
    }

    piece.extend(chunk[at..])
  }

  block.append(edit piece, bytes.encode(locations))
  file.add(piece)
}

pub spec fn are_in_order(listed: [Location]) -> Bool {
  every later, location in listed {
    every earlier in 0..later { listed[earlier].end() <= location.offset }
  }
}

// The offset in a container's file of the chunk that its table lists at `at`.
pub spec fn file_offset(listed: [Location], at: Int) -> Int {
  require 0 <= at <= listed.size

  listed[..at].sum(location => location.size)
}
