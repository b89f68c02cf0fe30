// A recipe says where each of a backup's chunks is stored. Its file has one or more blocks of
// stretches, so that it's written and read a part at a time, and then one with the summary, so that
// a listing needn't read the rest.
import bytes { Bytes }
import io
import sha256 { Sha256 }
import ./block
import ./container { ContainerId, Location }
import ./new_file { NewFile }

// A run of a backup's chunks, whose old containers were ranked together.
pub type Stretch {
  pub readonly cap: Size,
  pub readonly first_new: ContainerId,  // The containers below this were sealed when it began.
  pub readonly kept: Set<ContainerId>,
  pub readonly locations: List<Location>,
}
  // No stretch refers to more old containers than its cap.
  claim @kept.size <= @cap
  claim every location in @locations {
    location.container >= @first_new or @kept.has(location.container)
  }

pub Stretch is Bytes

pub fn Stretch.new(
  cap: Size,
  first_new: ContainerId,
  take kept: Set<ContainerId>,
  take locations: List<Location>,
) -> Stretch {
  proved require kept.size <= cap
  proved require every location in locations {
    location.container >= first_new or kept.has(location.container)
  }

  Stretch { cap, first_new, kept, locations }
}

// What became of some input's bytes.
pub data Usage {
  size: Size = 0,
  fresh: Size = 0,         // The store had no copy of these.
  stored_again: Size = 0,  // It had a copy, in a container that the cap left out.
}

pub fn Usage.shared(self) -> Int { @size - @fresh - @stored_again }

pub data Summary {
  number: Size,  // A later backup has a higher one (see order.stet).
  cap: Size,
  usage: Usage,
  sha256: [u8; 32],
  next_container: ContainerId,  // The backup refers only to containers below this.
}

Summary is Bytes

pub data Recipe { stretches: List<Stretch>, summary: Summary }

// A part is written once it has this many chunks.
const chunks_in_part = 2000

// A checkpoint is the state of the input's SHA-256 at the end of some chunk, in this part or a
// later one. A restore can hash from each of them on a different core.
pub data Part { stretches: List<Stretch> = [], checkpoints: List<[u8; 106]> = [] }

Part is Bytes

// Gathers the part that's to be written next.
pub type RecipeWriter {
  gathered: Part = Part {},
  chunk_count: Size = 0,
  pub readonly written: ProofOnly<List<Location>> = proof_only([]),
}

pub spec fn Part.locations(self) -> [Location] { @stretches.flat_map(stretch => stretch.locations) }

// The locations of all the stretches that have been added.
pub spec fn RecipeWriter.locations(self) -> [Location] { @written + @gathered.locations() }

pub fn RecipeWriter.new() -> RecipeWriter { RecipeWriter {} }

pub fn RecipeWriter.add_checkpoint(edit self, digest: Sha256) {
  claim @locations() == (old self).locations()

  @gathered.checkpoints.push(digest.save_state())
}

pub fn RecipeWriter.add_stretch(edit self, take stretch: Stretch, edit file: NewFile) {
  claim @locations() == (old self).locations() + if succeeds { stretch.locations } else { [] }

  if @chunk_count >= chunks_in_part { @flush(edit file) }
  @chunk_count += stretch.locations.size
  @gathered.stretches.push(stretch)
}

pub fn RecipeWriter.finish(edit self, summary: Summary, edit file: NewFile) {
  claim @locations() == (old self).locations()
  claim if succeeds { @written == @locations() }

  @flush(edit file)
  file.add(block.of(bytes.encode(summary)))
}

fn RecipeWriter.flush(edit self, edit file: NewFile) {
  claim @locations() == (old self).locations()
  claim if succeeds {
    @written == @locations()
      and file.contents == old file.contents + block.of(bytes.encode(old @gathered))
  }

  file.add(block.of(bytes.encode(@gathered)))
  @written = proof_only(@locations())
  (@gathered, @chunk_count) = (Part {}, 0)
}

// Returns none if the file is damaged.
pub fn read_summary(file: io.File) -> Summary? {
  last = try block.read_last(file)
  bytes.try_decode<Summary>(last.payload)
}

pub type RecipeFile { file: io.File, part_ends: List<Size>, pub readonly summary: Summary }

// Checks every block's checksum, and returns none if the file is damaged.
pub fn open(take file: io.File) -> RecipeFile? {
  last = try block.read_last(file)
  var part_ends = List<Size>(), end = last.start
  while end > 0 or part_ends.is_empty() {
    part_ends.push(end)
    end = (try block.read_before(file, end)).start
  }

  part_ends.reverse()
  RecipeFile { file, part_ends, summary: try bytes.try_decode<Summary>(last.payload) }
}

pub fn RecipeFile.part_count(self) -> Size { @part_ends.size }

// Returns none if it's damaged.
pub fn RecipeFile.read_part(self, number: Size) -> Part? {
  found = try block.read_before(@file, @part_ends[number])
  decoded = bytes.try_decode<Part>(found.payload)
  if decoded is not none { return decoded }

  // The first release wrote all the stretches in one block, with no checkpoints.
  Part { stretches: try bytes.try_decode<List<Stretch>>(found.payload) }
}
