// Decides, a stretch at a time, which chunks to share and which to store, and stores them.
import ./capping
import ./container { Chunk, ContainerId, HeldChunk, Location, OpenContainer }
import ./matching { Finder, Match, Matches }
import ./recipe { Stretch, Usage }
import ./saving
import ./store { Store }

pub type Packer {
  target: read Store,
  pub readonly finder: Finder,
  pub readonly open: OpenContainer,
  pub readonly matches: Matches = Matches(),
  pub readonly usage: Usage = Usage {},
}

// The caller holds the store's lock. New containers are numbered above all that exist, and from
// `lowest_id` at least.
pub fn Packer.new(target: Store, lowest_id: ContainerId) -> Packer {
  ids = target.container_ids()
  first_id = max(lowest_id, (ids.last() else 0) + 1)
  Packer { target, finder: Finder.load(target, ids), open: OpenContainer(first_id) }
}

// Adds chunks to the stretch that's under way.
pub fn Packer.add(edit self, chunks: [Chunk]) {
  @matches.add(edit @finder, @target, @open, chunks)
  @usage.size += chunks.sum(chunk => chunk.bytes.size)
}

pub fn Packer.end_stretch(edit self, cap: Size) -> Stretch {
  claim if succeeds { result.cap == cap and result.first_new == old @open.id }

  // It keeps the old containers that supply the most, among copies whose bytes were compared.
  claim if succeeds {
    capping.is_best_choice(result.kept, old_copies((old @matches).copies(), result.first_new), cap)
  }

  // The cap costs no space until it's reached.
  claim if succeeds and result.kept.size < cap { @usage.stored_again == old @usage.stored_again }

  first_new = @open.id
  kept = capping.choose(old_copies(@matches.copies(), first_new), cap)
  (distinct, order) = @matches.finish()
  places = @place(distinct, kept)
  Stretch(cap, first_new, kept, order.map(position => places[position]))
}

fn old_copies(copies: [Location?], first_new: ContainerId) -> List<Location> {
  // Each old container is credited with all of its copies' bytes, and no other container with any.
  claim every location in result { location.container < first_new }
  claim every held in copies {
    if held is some(found) and found.container < first_new { result.has(found) }
  }

  claim every id in 0..first_new {
    capping.bytes_supplied(result, id)
      == copies.sum(held => if held is some(found) and found.container == id {
        found.size
      } else {
        0
      })
  }

  var offers = List<Location>()
  for held in copies {
    if held is some(found) and found.container < first_new { offers.push(found) }
  }

  offers
}

// Returns where each chunk is: at its copy if that's new or in a kept container, and otherwise
// wherever it has now been packed.
fn Packer.place(edit self, take distinct: List<Match>, kept: Set<ContainerId>) -> List<Location> {
  claim if succeeds {
    every location in result { may_share(location, old @open.id, kept) }
  }

  claim if (old distinct).all(
    one => one is not :stored(found) or may_share(found, old @open.id, kept)
  ) {
    @usage.stored_again == old @usage.stored_again
  }

  first_new = @open.id
  var places = List<Location>()
  for one in take distinct {
    invariant @open.id >= first_new

    match take one {
      :stored(found) if may_share(found, first_new, kept) => places.push(found)
      :stored(found) => {
        @usage.stored_again += found.size
        places.push(@pack(@finder.read_again(@target, found)))
      }
      :fresh(chunk) => {
        @usage.fresh += chunk.bytes.size
        places.push(@pack(chunk))
      }
    }
  }

  places
}

fn may_share(found: Location, first_new: ContainerId, kept: Set<ContainerId>) -> Bool {
  found.container >= first_new or kept.has(found.container)
}

fn Packer.pack(edit self, take chunk: HeldChunk) -> Location {
  claim @open.id >= old @open.id
  claim if succeeds {
    result.container == @open.id
      and @open.locations.last() == result
      and @open.chunks.last() == old chunk.bytes
  }

  if not @open.has_room(chunk.bytes.size, @target.settings.container_size) { @flush() }
  location = @open.add(chunk)
  @finder.add(location)
  location
}

// Sends the open container to be saved, if it has anything in it.
pub fn Packer.flush(edit self) {
  if @open.is_empty() { return }
  next = OpenContainer(@open.id + 1)
  saving.submit(replace(edit @open, next))
}
