// Finds the chunks that can be shared. A fingerprint only proposes a match, and the bytes decide.
import io
import ./container { Chunk, ContainerId, HeldChunk, Location, OpenContainer }
import ./gaps { Gaps, StoreGaps }
import ./index { Index }
import ./reading { Span, SpanReader }
import ./saving
import ./store { Store }
import ./tables

// Neighboring copies are read together, up to about this many bytes, which stay in a core's cache.
const read_size = 128 << 10

// A stretch goes back and forth among about this many containers.
const max_open_files = 32

// A chunk that has a stored copy needn't be held, since the copy can be read again. Only proofs
// remember the bytes that it compared equal to.
pub type Match = stored(Location, ProofOnly<List<u8>>) | fresh(HeldChunk)

pub spec fn Match.bytes(self) -> [u8] {
  match self {
    :stored(_, compared) => compared
    :fresh(held) => held.bytes
  }
}

// Whether these bytes have been read from `location`, or are there in the open container.
pub spec fn was_seen(
  history: [Span],
  moved: StoreGaps,
  open: OpenContainer,
  location: Location,
  chunk: [u8],
) -> Bool {
  if location.container == open.id {
    open.holds(location, chunk)
  } else {
    reading.was_read(history, gaps.place(moved, location), chunk)
  }
}

pub spec fn are_compared(
  distinct: [Match],
  history: [Span],
  moved: StoreGaps,
  open: OpenContainer,
) -> Bool {
  every one in distinct {
    if one is :stored(location, compared) { was_seen(history, moved, open, location, compared) }
  }
}

// A stretch's chunks so far, with the repeats left out. `order` says which of them each chunk was.
pub type Matches {
  pub readonly distinct: List<Match> = [],
  pub readonly order: List<Size> = [],
  pub readonly fresh_bytes: Size = 0,
  latest: Map<u64, Size> = Map(),  // The last of `distinct` that has each fingerprint.
  pub readonly chunks: ProofOnly<List<List<u8>>> = proof_only([]),
}
  claim @order.size == @chunks.size
  claim every position in @order { position < @distinct.size }

// Whether each chunk is matched with its own bytes. A repeat is compared with the stored copy, and
// not with the earlier chunk, so those two are equal only if the copy didn't change in between.
pub spec fn Matches.is_faithful(
  self,
  history: [Span],
  moved: StoreGaps,
  open: OpenContainer,
) -> Bool {
  are_compared(@distinct, history, moved, open)
    and (every at, position in @order { @distinct[position].bytes().size == @chunks[at].size })
    and (not reading.is_steady(history)
      or every at, position in @order { @distinct[position].bytes() == @chunks[at] })
}

proof fn looks_the_same(
  history: [Span],
  moved: StoreGaps,
  open: OpenContainer,
  location: Location,
  first: [u8],
  second: [u8],
) {
  require was_seen(history, moved, open, location, first),
    was_seen(history, moved, open, location, second)
  claim if reading.is_steady(history) { first == second }

  // In the open container, this follows from its own claims.
  if location.container != open.id {
    reading.reads_the_same(history, gaps.place(moved, location), first, second)
  }
}

pub fn Matches.new() -> Matches { Matches {} }

pub fn Matches.is_empty(self) -> Bool { @distinct.is_empty() }

// `open` is the container that's still being filled.
pub fn Matches.add(edit self, edit finder: Finder, open: OpenContainer, chunks: [Chunk]) {
  proved require @is_faithful(finder.reader.history, finder.moved, open)
  claim @is_faithful(finder.reader.history, finder.moved, open)
  claim (old finder.reader.history).is_prefix_of(finder.reader.history)
  claim if succeeds { @chunks == old @chunks + chunks.map(chunk => chunk.bytes) }

  // A chunk is taken for fresh only if the index has no copy of it, or that compared unequal.
  claim if succeeds {
    are_not_missed(@distinct[old @distinct.size..], old finder.newest)
  }

  for at, candidate in finder.candidates(chunks) {
    @add_one(edit finder, open, chunks[at], candidate)
  }
}

spec fn are_not_missed(added: [Match], newest: Index) -> Bool {
  every one in added {
    if one is :fresh(held) and newest.entries.get(held.fingerprint) is some(location) {
      compared_unequal(location, held.bytes)
    }
  }
}

spec fn compared_unequal(location: Location, chunk: [u8]) -> Bool {
  any Finder.is_copy(_, _, asked, compared) returned false {
    asked.location == location and compared == chunk
  }
}

fn Matches.add_one(
  edit self,
  edit finder: Finder,
  open: OpenContainer,
  chunk: Chunk,
  candidate: Candidate?,
) {
  proved require @is_faithful(finder.reader.history, finder.moved, open)
  claim @is_faithful(finder.reader.history, finder.moved, open)
  claim (old finder.reader.history).is_prefix_of(finder.reader.history)
  claim if succeeds { @chunks == old @chunks + [chunk.bytes] }

  // The chunk is matched with its own bytes, or with a copy that has just compared equal to them.
  claim if succeeds {
    @order.size == old @order.size + 1 and match @distinct[@order[@order.size - 1]] {
      :fresh(held) => held.bytes == chunk.bytes
      :stored(location, _) => any Finder.is_copy(_, _, asked, compared) returned is_equal {
        is_equal and asked.location == location and compared == chunk.bytes
      }
    }
  }

  claim (old @order).is_prefix_of(@order) and (old @distinct).is_prefix_of(@distinct)
  claim every one in @distinct[old @distinct.size..] {
    if one is :fresh(held) {
      held.bytes == chunk.bytes
        and held.fingerprint == chunk.fingerprint
        and (candidate is not some(likely) or compared_unequal(likely.location, chunk.bytes))
    }
  }

  if @latest.get(chunk.fingerprint) is some(seen) {
    is_repeat = match @distinct[seen] {
      :fresh(held) => held.bytes == chunk.bytes
      :stored(location, _) => finder.is_copy(open, Candidate.alone(location), chunk.bytes)
    }

    if is_repeat {
      proof if @distinct[seen] is :stored(location, compared) {
        looks_the_same(finder.reader.history, finder.moved, open, location, compared, chunk.bytes)
      }

      @order.push(seen)
      @chunks = proof_only(@chunks + [chunk.bytes])
      return
    }
  }

  found: Match = if candidate is some(likely) and finder.is_copy(open, likely, chunk.bytes) {
    :stored(likely.location, proof_only(chunk.bytes))
  } else {
    @fresh_bytes += chunk.bytes.size
    :fresh(chunk.held())
  }

  @latest[chunk.fingerprint] = @distinct.size
  @order.push(@distinct.size)
  @distinct.push(found)
  @chunks = proof_only(@chunks + [chunk.bytes])
}

// Returns the location of each distinct chunk's stored copy, if it has one.
pub fn Matches.copies(self) -> List<Location?> {
  claim result.size == @distinct.size
  claim every at, one in @distinct {
    if one is :stored(location, _) { result[at] == location } else { result[at] is none }
  }

  @distinct.map(one => if one is :stored(location, _) { some(location) } else { none })
}

// Returns `distinct` and `order`, and begins another stretch.
pub fn Matches.finish(edit self) -> (List<Match>, List<Size>) {
  @latest.clear()
  @fresh_bytes = 0
  @chunks = proof_only([])
  (@distinct.take(), @order.take())
}

// A chunk's likely copy. Those of the chunks after it follow it in its file, as far as `run_end`.
type Candidate { location: Location, run_end: Size }
  claim @run_end >= @location.end()

fn Candidate.alone(location: Location) -> Candidate {
  Candidate { location, run_end: location.end() }
}

pub type Finder {
  pub readonly newest: Index,
  pub readonly damaged: Set<ContainerId> = Set(),
  pub readonly moved: StoreGaps = Map(),
  pub readonly reader: SpanReader,
}

// Reads the tables of these containers, which are given oldest first.
pub fn Finder.load(source: Store, ids: [ContainerId]) -> Finder {
  // It indexes every chunk in every table that isn't damaged.
  claim if succeeds {
    every id in ids { Store.open_container(id: id) returned _ }
      and tables.read.calls.size == ids.size
      and are_indexed(result.newest)
  }

  var finder = Finder { newest: Index(source.settings), reader: SpanReader(source, max_open_files) }
  for id in ids {
    file = source.open_container(id)
    match tables.read(file, id).locations() {
      some(locations) => {
        finder.newest.add_all(locations)
        if store.is_rewritten(file) { finder.moved[id] = Gaps.of(locations) }
      }
      none => finder.damaged.add(id)
    }
  }

  finder
}

spec fn are_indexed(newest: Index) -> Bool {
  every tables.read(_, _) returned found {
    if found is :sound(listed) {
      every location in listed { newest.entries.has(location.fingerprint) }
    }
  }
}

pub fn Finder.add(edit self, location: Location) { @newest.add(location) }

fn Finder.candidates(self, chunks: [Chunk]) -> List<Candidate?> {
  claim result.size == chunks.size
  claim every at, chunk in chunks {
    if @newest.entries.get(chunk.fingerprint) is some(location) { result[at]?.location == location }
  }

  var found = chunks.map(chunk => @newest.get(chunk.fingerprint).map(Candidate.alone))
  for at in reverse 1..found.size {
    next = copy found[at] else continue
    edit this = found[at - 1] else continue
    if this.location.container == next.location.container and this.run_end == next.location.offset {
      this.run_end = next.run_end
    }
  }

  found
}

// Whether the bytes that are stored at a candidate's location are `wanted`.
fn Finder.is_copy(edit self, open: OpenContainer, candidate: Candidate, wanted: [u8]) -> Bool {
  claim if succeeds and result {
    was_seen(@reader.history, @moved, open, candidate.location, wanted)
  }

  claim (old @reader.history).is_prefix_of(@reader.history)

  // It says no only if the bytes that are there differ, or a read of all of them came up short.
  spec place = gaps.place(old @moved, candidate.location)
  claim if succeeds and not result and not wanted.is_empty() {
    if place.container == open.id {
      not open.holds(candidate.location, wanted)
    } else {
      match @reader.chunk(place) {
        some(stored) => stored != wanted
        none => any SpanReader.read(_, id, start, end) returned count {
          id == place.container and start == place.offset and start + count < place.end() <= end
        }
      }
    }
  }

  if candidate.location.container == open.id { return open.chunk_at(candidate.location) == wanted }
  location = gaps.place(@moved, candidate.location)
  if @reader.chunk(location) is none {
    saving.wait_for(location.container)
    end = location.end() + min(candidate.run_end - candidate.location.end(), read_size)
    _ = @reader.read(location.container, location.offset, end)
  }

  stored = @reader.chunk(location)
  if stored == wanted { return true }
  if not (stored is some(other) and location.is_intact(other)) { @damaged.add(location.container) }
  false
}

// Returns a chunk whose copy, in a sealed container, compared equal earlier in this stretch.
pub fn Finder.read_again(edit self, source: Store, location: Location) -> HeldChunk {
  claim if succeeds {
    reading.was_read(@reader.history, gaps.place(@moved, location), result.bytes)
  }

  claim (old @reader.history).is_prefix_of(@reader.history)

  (id, place) = (location.container, gaps.place(@moved, location))
  _ = @reader.read(id, place.offset, place.end())
  if @reader.chunk(place) is some(stored) and location.is_intact(stored) {
    return HeldChunk { bytes: copy stored, fingerprint: location.fingerprint }
  }

  path = if @moved.has(id) { source.rewritten_path(id) } else { source.container_path(id) }
  fail io.Error { path, reason: :changed }
}
