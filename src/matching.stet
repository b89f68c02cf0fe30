// Finds the chunks that can be shared. A fingerprint only proposes a match, and the bytes decide.
import io
import ./container { Chunk, ContainerId, HeldChunk, Location, OpenContainer }
import ./index { Index }
import ./reading { SpanReader }
import ./saving
import ./store { Store }

// Neighboring copies are read together, up to about this many bytes, which stay in a core's cache.
const read_size = 128 << 10

// A stretch goes back and forth among about this many containers.
const max_open_files = 32

// A chunk that has a stored copy needn't be held, since the copy can be read again.
pub type Match = stored(Location) | fresh(HeldChunk)

// A stretch's chunks so far, with the repeats left out. `order` says which of them each chunk was.
pub type Matches {
  pub readonly distinct: List<Match> = [],
  pub readonly order: List<Size> = [],
  pub readonly fresh_bytes: Size = 0,
  latest: Map<u64, Size> = Map(),  // The last of `distinct` that has each fingerprint.
}

pub fn Matches.new() -> Matches { Matches {} }

// `open` is the container that's still being filled.
pub fn Matches.add(
  edit self,
  edit finder: Finder,
  source: Store,
  open: OpenContainer,
  chunks: [Chunk],
) {
  for at, candidate in finder.candidates(chunks) {
    @add_one(edit finder, source, open, chunks[at], candidate)
  }
}

fn Matches.add_one(
  edit self,
  edit finder: Finder,
  source: Store,
  open: OpenContainer,
  chunk: Chunk,
  candidate: Candidate?,
) {
  // The chunk is matched with its own bytes, or with a copy that has just compared equal to them.
  claim if succeeds {
    @order.size == old @order.size + 1 and match @distinct[@order[@order.size - 1]] {
      :fresh(held) => held.bytes == chunk.bytes
      :stored(location) => any Finder.is_copy(_, _, _, asked, compared) returned is_equal {
        is_equal and asked.location == location and compared == chunk.bytes
      }
    }
  }

  claim (old @order).is_prefix_of(@order) and (old @distinct).is_prefix_of(@distinct)

  if @latest.get(chunk.fingerprint) is some(seen) {
    is_repeat = match @distinct[seen] {
      :fresh(held) => held.bytes == chunk.bytes
      :stored(location) => finder.is_copy(source, open, Candidate.alone(location), chunk.bytes)
    }

    if is_repeat {
      @order.push(seen)
      return
    }
  }

  found: Match = if candidate is some(likely)
      and finder.is_copy(source, open, likely, chunk.bytes) {
    :stored(likely.location)
  } else {
    @fresh_bytes += chunk.bytes.size
    :fresh(chunk.held())
  }

  @latest[chunk.fingerprint] = @distinct.size
  @order.push(@distinct.size)
  @distinct.push(found)
}

// Returns the location of each distinct chunk's stored copy, if it has one.
pub fn Matches.copies(self) -> List<Location?> {
  @distinct.map(one => if one is :stored(location) { some(location) } else { none })
}

// Returns `distinct` and `order`, and begins another stretch.
pub fn Matches.finish(edit self) -> (List<Match>, List<Size>) {
  @latest.clear()
  @fresh_bytes = 0
  (@distinct.take(), @order.take())
}

// A chunk's likely copy. Those of the chunks after it follow it in its file, as far as `run_end`.
data Candidate { location: Location, run_end: Size }

fn Candidate.alone(location: Location) -> Candidate {
  Candidate { location, run_end: location.end() }
}

pub type Finder {
  newest: Index,
  pub readonly damaged: Set<ContainerId> = Set(),
  reader: SpanReader,
}

// Reads the tables of these containers, which are given oldest first.
pub fn Finder.load(source: Store, ids: [ContainerId]) -> Finder {
  var finder = Finder { newest: Index(source.settings), reader: SpanReader(max_open_files) }
  for id in ids {
    match container.read_table(source.open_container(id)) {
      some(locations) => finder.newest.add_all(locations)
      none => finder.damaged.add(id)
    }
  }

  finder
}

pub fn Finder.add(edit self, location: Location) { @newest.add(location) }

fn Finder.candidates(self, chunks: [Chunk]) -> List<Candidate?> {
  var found = chunks.map(chunk => @newest.get(chunk.fingerprint).map(Candidate.alone))
  for at in reverse 1..found.size {
    next = copy found[at] else continue
    edit this = found[at - 1] else continue
    if this.location.container == next.location.container and this.run_end == next.location.offset {
      this.run_end = next.run_end
    }
  }

  found
}

// Whether the bytes that are stored at a candidate's location are `wanted`.
fn Finder.is_copy(
  edit self,
  source: Store,
  open: OpenContainer,
  candidate: Candidate,
  wanted: [u8],
) -> Bool {
  claim if succeeds and result {
    open.chunk_at(candidate.location) == wanted or @reader.chunk(candidate.location) == wanted
  }

  location = candidate.location
  if location.container == open.id { return open.chunk_at(location) == wanted }
  if @reader.chunk(location) is none {
    saving.wait_for(location.container)
    end = min(candidate.run_end, location.end() + read_size)
    @reader.read(source, location.container, location.offset, end)
  }

  stored = @reader.chunk(location)
  if stored == wanted { return true }
  if not (stored is some(other) and location.is_intact(other)) { @damaged.add(location.container) }
  false
}

// Returns a chunk whose copy, in a sealed container, compared equal earlier in this stretch.
pub fn Finder.read_again(edit self, source: Store, location: Location) -> HeldChunk {
  @reader.read(source, location.container, location.offset, location.end())
  if @reader.chunk(location) is some(stored) and location.is_intact(stored) {
    return HeldChunk { bytes: copy stored, fingerprint: location.fingerprint }
  }

  fail io.error(source.container_path(location.container), :changed)
}
