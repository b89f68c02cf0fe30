// Decides, a stretch at a time, which chunks to share and which to store, and stores them.
import ./capping
import ./container { Chunk, ContainerId, HeldChunk, Location, OpenContainer }
import ./gaps
import ./matching { Finder, Match, Matches }
import ./reading
import ./recipe { Stretch, Usage }
import ./saving
import ./store { Store }

pub type Packer {
  target: read Store,
  pub readonly finder: Finder,
  pub readonly open: OpenContainer,
  pub readonly matches: Matches = Matches(),
  pub readonly usage: Usage = Usage {},
  pub readonly submitted: ProofOnly<List<OpenContainer>> = proof_only([]),
}
  claim @matches.is_faithful(@finder.reader.history, @finder.moved, @open)
  // Containers are numbered in the order that they're filled, so no two have the same number.
  claim every at, filled in @submitted { filled.id == @open.id - @submitted.size + at }

// Whether these bytes were packed at `location`, or have been read from there.
pub spec fn Packer.has_stored(self, location: Location, chunk: [u8]) -> Bool {
  @open.holds(location, chunk)
    or (any filled in @submitted { filled.holds(location, chunk) })
    or reading.was_read(@finder.reader.history, gaps.place(@finder.moved, location), chunk)
}

// Whether no container has been seen to change.
pub spec fn Packer.is_steady(self) -> Bool { reading.is_steady(@finder.reader.history) }

// Whether there's one location for each chunk, in order, which has that chunk's bytes.
pub spec fn Packer.has_stored_all(self, locations: [Location], chunks: [List<u8>]) -> Bool {
  locations.size == chunks.size
    and (every at, location in locations { location.size == chunks[at].size })
    and (not @is_steady() or every at, location in locations { @has_stored(location, chunks[at]) })
}

// Whether all that `earlier` had packed or read is still known.
pub spec fn Packer.follows(self, earlier: Packer) -> Bool {
  earlier.finder.reader.history.is_prefix_of(@finder.reader.history)
    and identical(earlier.finder.moved, @finder.moved)
    and earlier.submitted.is_prefix_of(@submitted)
    and earlier.open.is_start_of(
      if @submitted.size > earlier.submitted.size {
        @submitted[earlier.submitted.size]
      } else {
        @open
      }
    )
}

pub proof fn stays_stored(
  earlier: Packer,
  later: Packer,
  locations: [Location],
  chunks: [List<u8>],
) {
  require later.follows(earlier), earlier.has_stored_all(locations, chunks)
  claim later.has_stored_all(locations, chunks)
}

// The caller holds the store's lock. New containers are numbered above all that exist, and from
// `lowest_id` at least.
pub fn Packer.new(target: Store, lowest_id: ContainerId) -> Packer {
  claim if succeeds {
    result.open.id >= lowest_id
      and any Store.container_ids(_) returned ids {
        every id in ids { id < result.open.id }
      }
  }

  ids = target.container_ids()
  first_id = max(lowest_id, (ids.last() else 0) + 1)
  Packer { target, finder: Finder.load(target, ids), open: OpenContainer(first_id) }
}

// Adds chunks to the stretch that's under way.
pub fn Packer.add(edit self, chunks: [Chunk]) {
  claim if succeeds {
    @matches.chunks == old @matches.chunks + chunks.map(chunk => chunk.bytes)
  }

  claim @follows(old self)

  @matches.add(edit @finder, @open, chunks)
  @usage.size += chunks.sum(chunk => chunk.bytes.size)
}

pub fn Packer.end_stretch(edit self, cap: Size) -> Stretch {
  claim if succeeds { result.cap == cap and result.first_new == old @open.id }

  // Each chunk's location is where its bytes were packed, or a copy that compared equal to them.
  claim if succeeds { @has_stored_all(result.locations, old @matches.chunks) }
  claim if succeeds { @matches.is_empty() and @follows(old self) }

  // A chunk whose copy is in a kept container, or a new one, is shared with that copy.
  claim if succeeds {
    every at, position in old @matches.order {
      if (old @matches.distinct)[position] is :stored(found, _)
          and (result.kept.has(found.container) or found.container >= result.first_new) {
        result.locations.get(at) == found
      }
    }
  }

  // It keeps the old containers that supply the most, among copies whose bytes were compared.
  claim if succeeds {
    capping.is_best_choice(result.kept, old_copies((old @matches).copies(), result.first_new), cap)
  }

  // The cap costs no space until it's reached.
  claim if succeeds and result.kept.size < cap { @usage.stored_again == old @usage.stored_again }

  first_new = @open.id
  kept = capping.choose(old_copies(@matches.copies(), first_new), cap)
  (distinct, order) = @matches.finish()
  places = @place(distinct, kept)
  Stretch(cap, first_new, kept, order.map(position => places[position]))
}

fn old_copies(copies: [Location?], first_new: ContainerId) -> List<Location> {
  // Each old container is credited with all of its copies' bytes, and no other container with any.
  claim every location in result { location.container < first_new }
  claim every held in copies {
    if held is some(found) and found.container < first_new { result.has(found) }
  }

  claim every id in 0..first_new {
    capping.bytes_supplied(result, id)
      == copies.sum(held => if held is some(found) and found.container == id {
        found.size
      } else {
        0
      })
  }

  var offers = List<Location>()
  for held in copies {
    if held is some(found) and found.container < first_new { offers.push(found) }
  }

  offers
}

// Returns where each chunk is: at its copy if that's new or in a kept container, and otherwise
// wherever it has now been packed.
fn Packer.place(edit self, take distinct: List<Match>, kept: Set<ContainerId>) -> List<Location> {
  proved require @matches.distinct.is_empty()
  proved require matching.are_compared(distinct, @finder.reader.history, @finder.moved, @open)
  claim if succeeds { @has_stored_all(result, distinct.map(one => one.bytes())) }
  claim if succeeds { @follows(old self) and identical(@matches, old @matches) }
  claim if succeeds {
    every at, one in distinct {
      if one is :stored(found, _) and may_share(found, old @open.id, kept) {
        result.get(at) == found
      }
    }
  }

  claim if succeeds {
    every location in result { may_share(location, old @open.id, kept) }
  }

  claim if (old distinct).all(
    one => one is not :stored(found, _) or may_share(found, old @open.id, kept)
  ) {
    @usage.stored_again == old @usage.stored_again
  }

  first_new = @open.id
  var places = List<Location>()
  spec all = distinct
  for done, one in take distinct {
    invariant @open.id >= first_new and places.size == done
    invariant @follows(old self) and identical(@matches, old @matches)
    invariant @has_stored_all(places, all[..done].map(each => each.bytes()))

    match take one {
      :stored(found, _) if may_share(found, first_new, kept) => places.push(found)
      :stored(found, _) => {
        @usage.stored_again += found.size
        places.push(@pack(@finder.read_again(@target, found)))
      }
      :fresh(chunk) => {
        @usage.fresh += chunk.bytes.size
        places.push(@pack(chunk))
      }
    }
  }

  places
}

fn may_share(found: Location, first_new: ContainerId, kept: Set<ContainerId>) -> Bool {
  found.container >= first_new or kept.has(found.container)
}

fn Packer.pack(edit self, take chunk: HeldChunk) -> Location {
  proved require @matches.distinct.is_empty()
  claim @open.id >= old @open.id
  claim @follows(old self) and @open.holds(result, old chunk.bytes)
  claim identical(@matches, old @matches) and identical(@finder.reader, old @finder.reader)
  claim if succeeds {
    result.container == @open.id
      and @open.locations.last() == result
      and @open.chunks.last() == old chunk.bytes
  }

  // Later stretches will find this copy.
  claim @finder.newest.entries == (old @finder.newest.entries).with_entry(chunk.fingerprint, result)

  if not @open.has_room(chunk.bytes.size, @target.settings.container_size) { @flush() }
  location = @open.add(chunk)
  @finder.add(location)
  location
}

// Sends the open container to be saved, if it has anything in it.
pub fn Packer.flush(edit self) {
  proved require @matches.distinct.is_empty()
  claim @follows(old self) and @open.is_empty()
  claim if not (old @open).is_empty() {
    @submitted == old @submitted + [old @open] and saving.submit(old @open) called
  }

  if @open.is_empty() { return }
  @submitted = proof_only(@submitted + [@open])
  next = OpenContainer(@open.id + 1)
  saving.submit(replace(edit @open, next))
}
