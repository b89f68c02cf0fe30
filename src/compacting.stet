// Makes the file that replaces a container. It's laid out as any other, but has only some of the
// chunks, and its table gives their original locations.
import bytes
import io
import ./block
import ./container { ContainerId, Location }
import ./gaps { Gaps }

pub type Compacted {
  pub readonly id: ContainerId,
  pub readonly kept: List<Location>,
  pub readonly contents: List<u8>,
}

// Copies the chunks at `kept` out of a container's file, or returns none if one is damaged.
pub fn compact(file: io.File, id: ContainerId, old_gaps: Gaps, kept: [Location]) -> Compacted? {
  table_block = block.of(bytes.encode(copy kept))
  var contents = List<u8>()
  contents.reserve_exact(container.total_size(kept) + table_block.size)
  for location in kept {
    chunk = try file.read_exact(old_gaps.place(location).offset, location.size)
    if not location.is_intact(chunk) { return none }
    contents.extend(chunk)
  }

  contents.extend(table_block)
  Compacted { id, kept, contents }
}
