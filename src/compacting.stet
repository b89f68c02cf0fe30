// Makes the file that replaces a container. It's laid out as any other, but has only some of the
// chunks, and its table gives their original locations.
import bytes
import io
import xxh
import ./block
import ./container { ContainerId, Location }
import ./gaps { Gaps }

pub type Compacted {
  pub readonly id: ContainerId,
  pub readonly kept: List<Location>,
  pub readonly contents: List<u8>,
}
  // The chunks are end to end, and each matches its checksum.
  claim every at, location in @kept {
    is_intact_at(@contents, container.file_offset(@kept, at), location)
  }

spec fn is_intact_at(contents: [u8], offset: Int, location: Location) -> Bool {
  0 <= offset <= contents.size - location.size
    and xxh.xxh64(contents[offset..offset + location.size], 0) == location.fingerprint
}

// Copies the chunks at `kept` out of a container's file, or returns none if one is damaged.
pub fn compact(file: io.File, id: ContainerId, old_gaps: Gaps, kept: [Location]) -> Compacted? {
  claim if succeeds and result is some(made) { made.id == id and made.kept == kept }

  table_block = block.of(bytes.encode(copy kept))
  var contents = List<u8>()
  contents.reserve_exact(container.total_size(kept) + table_block.size)
  for done, location in kept {
    invariant contents.size == container.file_offset(kept, done)
    invariant every at in 0..done {
      is_intact_at(contents, container.file_offset(kept, at), kept[at])
    }

    chunk = try file.read_exact(old_gaps.place(location).offset, location.size)
    if not location.is_intact(chunk) { return none }
    contents.extend(chunk)
  }

  contents.extend(table_block)
  Compacted { id, kept, contents }
}
