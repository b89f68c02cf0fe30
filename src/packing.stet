// Decides, a stretch at a time, which chunks to share and which to store, and stores them.
import ./capping
import ./container { Chunk, ContainerId, Location, OpenContainer }
import ./matching { Finder }
import ./recipe { Stretch, Usage }
import ./store { Store }

pub type Packer {
  target: read Store,
  pub readonly finder: Finder,
  pub readonly open: OpenContainer,
  pub readonly usage: Usage = Usage {},
}

// The caller holds the store's lock. New containers are numbered above all that exist, and from
// `lowest_id` at least.
pub fn Packer.new(target: Store, lowest_id: ContainerId) -> Packer {
  ids = target.container_ids()
  first_id = max(lowest_id, (ids.last() else 0) + 1)
  Packer { target, finder: Finder.load(target, ids), open: OpenContainer(first_id) }
}

pub fn Packer.add_stretch(edit self, chunks: [Chunk], cap: Size) -> Stretch {
  claim if succeeds { result.cap == cap and result.first_new == old @open.id }

  // It keeps the old containers that supply the most, among copies whose bytes were compared.
  claim if succeeds {
    any Finder.find_copies(_, _, _, _) returned copies {
      capping.is_best_choice(result.kept, old_copies(copies, result.first_new), cap)
    }
  }

  // The cap costs no space until it's reached.
  claim if succeeds and result.kept.size < cap { @usage.stored_again == old @usage.stored_again }

  // Each chunk is given a place where its own bytes were either just put, or just read.
  claim if succeeds {
    result.locations.size == chunks.size and every at, location in result.locations {
      (any Packer.pack(_, packed) returned place {
        place == location and packed.bytes == chunks[at].bytes
      })
        or (any Finder.read_copy(_, _, _, asked) returned stored {
          asked == location and stored == chunks[at].bytes
        })
    }
  }

  first_new = @open.id
  distinct = matching.without_repeats(chunks)
  copies = @finder.find_copies(@target, @open, distinct.chunks)
  kept = capping.choose(old_copies(copies, first_new), cap)
  places = @place(distinct.chunks, copies, kept)
  @usage.size += chunks.sum(chunk => chunk.bytes.size)
  Stretch(cap, first_new, kept, distinct.order.map(position => places[position]))
}

fn old_copies(copies: [Location?], first_new: ContainerId) -> List<Location> {
  // Each old container is credited with all of its copies' bytes, and no other container with any.
  claim every location in result { location.container < first_new }
  claim every held in copies {
    if held is some(found) and found.container < first_new { result.has(found) }
  }

  claim every id in 0..first_new {
    capping.bytes_supplied(result, id)
      == copies.sum(held => if held is some(found) and found.container == id {
        found.size
      } else {
        0
      })
  }

  var offers = List<Location>()
  for held in copies {
    if held is some(found) and found.container < first_new { offers.push(found) }
  }

  offers
}

// Returns where each chunk is: at its copy if that's new or in a kept container, and otherwise
// wherever it has now been packed.
fn Packer.place(
  edit self,
  chunks: [Chunk],
  copies: [Location?],
  kept: Set<ContainerId>,
) -> List<Location> {
  require copies.size == chunks.size
  claim if succeeds {
    result.size == chunks.size and every at, location in result {
      if copies[at] is some(found) and may_share(found, old @open.id, kept) {
        location == found
      } else {
        location.container >= old @open.id
          and any Packer.pack(_, packed) returned place {
            place == location and packed == chunks[at]
          }
      }
    }
  }

  claim if copies.all(held => held is not some(found) or may_share(found, old @open.id, kept)) {
    @usage.stored_again == old @usage.stored_again
  }

  first_new = @open.id
  var places = List<Location>()
  for at, chunk in chunks {
    invariant @open.id >= first_new

    if copies[at] is some(found) and may_share(found, first_new, kept) {
      places.push(found)
      continue
    }

    edit count = if copies[at] is none { @usage.fresh } else { @usage.stored_again }
    count += chunk.bytes.size
    places.push(@pack(chunk))
  }

  places
}

fn may_share(found: Location, first_new: ContainerId, kept: Set<ContainerId>) -> Bool {
  found.container >= first_new or kept.has(found.container)
}

fn Packer.pack(edit self, chunk: Chunk) -> Location {
  claim @open.id >= old @open.id
  claim if succeeds {
    result.container == @open.id and @open.contents[result.offset..result.end()] == chunk.bytes
  }

  if not @open.has_room(chunk, @target.settings.container_size) { @flush() }
  location = @open.add(chunk)
  @finder.add(location)
  location
}

// Seals and saves the open container, if it has anything in it.
pub fn Packer.flush(edit self) {
  if @open.is_empty() { return }
  next = OpenContainer(@open.id + 1)
  @target.save_container(replace(edit @open, next))
}
