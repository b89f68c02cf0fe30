// A recipe says where each of a backup's chunks is stored. Its file has a block with the stretches,
// and then one with the summary, so that a listing needn't read the rest.
import bytes { Bytes }
import io
import ./block
import ./container { ContainerId, Location }

// A run of a backup's chunks, whose old containers were ranked together.
pub type Stretch {
  pub readonly cap: Size,
  pub readonly first_new: ContainerId,  // The containers below this were sealed when it began.
  pub readonly kept: Set<ContainerId>,
  pub readonly locations: List<Location>,
}
  // No stretch refers to more old containers than its cap.
  claim @kept.size <= @cap
  claim every location in @locations {
    location.container >= @first_new or @kept.has(location.container)
  }

pub Stretch is Bytes

pub fn Stretch.new(
  cap: Size,
  first_new: ContainerId,
  take kept: Set<ContainerId>,
  take locations: List<Location>,
) -> Stretch {
  proved require kept.size <= cap
  proved require every location in locations {
    location.container >= first_new or kept.has(location.container)
  }

  Stretch { cap, first_new, kept, locations }
}

// What became of some input's bytes.
pub data Usage {
  size: Size = 0,
  fresh: Size = 0,         // The store had no copy of these.
  stored_again: Size = 0,  // It had a copy, in a container that the cap left out.
}

pub fn Usage.shared(self) -> Int { @size - @fresh - @stored_again }

pub data Summary {
  number: Size,  // Backups are numbered from 1, in the order that they're made.
  cap: Size,
  usage: Usage,
  sha256: [u8; 32],
  next_container: ContainerId,  // The backup refers only to containers below this.
}

Summary is Bytes

pub data Recipe { stretches: List<Stretch>, summary: Summary }

// The backup is these chunks, in order.
pub fn Recipe.locations(self) -> List<Location> {
  @stretches.flat_map(stretch => stretch.locations)
}

pub fn Recipe.encode(self) -> List<u8> {
  var contents = List<u8>()
  block.append(edit contents, bytes.encode(@stretches))
  block.append(edit contents, bytes.encode(@summary))
  contents
}

// Returns none if the file is damaged.
pub fn read_summary(file: io.File) -> Summary? {
  last = try block.read_last(file)
  bytes.try_decode<Summary>(last.payload)
}

// Returns none if the file is damaged.
pub fn read_whole(file: io.File) -> Recipe? {
  last = try block.read_last(file)
  first = try block.read_before(file, last.start)
  Recipe {
    stretches: try bytes.try_decode<List<Stretch>>(first.payload),
    summary: try bytes.try_decode<Summary>(last.payload),
  }
}
