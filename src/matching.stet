// Finds the chunks that can be shared. A fingerprint only proposes a match, and the bytes decide.
import io
import ./container { Chunk, ContainerId, Location, OpenContainer }
import ./index { Index }
import ./store { Store }

// A stretch's chunks with the repeats left out. `order` says which of them each chunk was.
pub data Distinct { chunks: List<Chunk>, order: List<Size> }

pub fn without_repeats(chunks: [Chunk]) -> Distinct {
  claim result.order.size == chunks.size
  claim every at, position in result.order {
    position < result.chunks.size and result.chunks[position].bytes == chunks[at].bytes
  }

  var distinct = List<Chunk>(), order = List<Size>(), latest = Map<u64, Size>()
  for chunk in chunks {
    if latest.get(chunk.fingerprint) is some(seen) and distinct[seen].bytes == chunk.bytes {
      order.push(seen)
    } else {
      latest[chunk.fingerprint] = distinct.size
      order.push(distinct.size)
      distinct.push(chunk)
    }
  }

  Distinct { chunks: distinct, order }
}

pub type Finder {
  newest: Index,
  pub readonly damaged: Set<ContainerId>,
  last_read: (ContainerId, io.File)? = none,
}

// Reads the tables of these containers, which are given oldest first.
pub fn Finder.load(source: Store, ids: [ContainerId]) -> Finder {
  var finder = Finder { newest: Index(source.settings), damaged: Set() }
  for id in ids {
    match container.read_table(source.open_container(id)) {
      some(locations) => finder.newest.add_all(locations)
      none => finder.damaged.add(id)
    }
  }

  finder
}

pub fn Finder.add(edit self, location: Location) { @newest.add(location) }

// Returns the location of each chunk's stored copy, if it has one. `open` is the container that's
// still being filled.
pub fn Finder.find_copies(
  edit self,
  source: Store,
  open: OpenContainer,
  chunks: [Chunk],
) -> List<Location?> {
  claim if succeeds {
    result.size == chunks.size and every at, found in result {
      if found is some(location) {
        any Finder.read_copy(_, _, _, asked) returned stored {
          asked == location and stored == chunks[at].bytes
        }
      }
    }
  }

  var copies = List.filled<Location?>(chunks.size, none)
  for (at, location) in @candidates(chunks) {
    stored = @read_copy(source, open, location)
    if stored == chunks[at].bytes {
      copies[at] = location
    } else if not (stored is some(other) and location.is_intact(other)) {
      @damaged.add(location.container)
    }
  }

  copies
}

// Returns each chunk's position and its likely copy, in an order that reads each file once, from
// front to back.
fn Finder.candidates(self, chunks: [Chunk]) -> List<(Size, Location)> {
  var found = List<(Size, Location)>()
  for at, chunk in chunks {
    if @newest.get(chunk.fingerprint) is some(location) { found.push((at, location)) }
  }

  found.sort_by(((_, location)) => (location.container, location.offset))
  found
}

// Returns the bytes that are stored at `location`, or none if its file ends first.
fn Finder.read_copy(
  edit self,
  source: Store,
  open: OpenContainer,
  location: Location,
) -> List<u8>? {
  if location.container == open.id { return copy open.contents[location.offset..location.end()] }
  if @last_read is some((id, file)) and id == location.container {
    return file.read_exact(location.offset, location.size)
  }

  file = source.open_container(location.container)
  stored = file.read_exact(location.offset, location.size)
  @last_read = (location.container, file)
  stored
}
