// Writes a backup out, checking each chunk before it's written and the whole at the end.
import io
import sha256 { Sha256 }
import ./chunker { ByteCount }
import ./container { ContainerId, Location }
import ./lookahead { Visit }
import ./recipe { Recipe }
import ./store { Store }

// What a restore read from containers. Each read is of one unbroken range of a file.
pub data Cost {
  bytes_restored: Size = 0,
  containers: Size = 0,
  reads: Size = 0,
  bytes_read: Size = 0,
}

pub type RestoreError = damaged_container(ContainerId) | wrong_digest

pub RestoreError is Shown {
  fn text(self) -> LogLine {
    match self {
      :damaged_container(id) => "container {store.file_name(id)} is damaged"
      :wrong_digest => "the restored bytes don't have the backup's SHA-256"
    }
  }
}

pub fn run(
  source: Store,
  wanted: Recipe,
  window: ByteCount,
  write: fn([u8]) fails io.Error,
) -> Cost {
  locations = wanted.locations()
  visits = lookahead.plan(locations, window)

  // Chunks wait here, by their positions, until all before them have been written.
  var waiting = Map<Size, List<u8>>(), next = 0, digest = Sha256(), bytes_read = 0
  for visit in visits {
    bytes_read += fetch(source, locations, visit, edit waiting)
    while waiting.swap_remove(next) is some(chunk) {
      digest.add(chunk)
      write(chunk)
      next += 1
    }
  }

  if digest.digest() != wanted.summary.sha256 { fail RestoreError.wrong_digest }
  Cost {
    bytes_restored: digest.size(),
    containers: Set.of(visits.map(visit => visit.container)).size,
    reads: visits.size,
    bytes_read,
  }
}

// Reads from the first of a visit's chunks to the last, adds them to `waiting`, and returns the
// number of bytes that it read.
fn fetch(
  source: Store,
  locations: [Location],
  visit: Visit,
  edit waiting: Map<Size, List<u8>>,
) -> Size {
  var start = Int.max_value(), end = 0
  for position in visit.positions {
    start = min(start, locations[position].offset)
    end = max(end, locations[position].end())
  }

  span = source.open_container(visit.container).read_exact(start, end - start)
    else fail RestoreError.damaged_container(visit.container)
  for position in visit.positions {
    location = locations[position]
    chunk = span[location.offset - start..location.end() - start]
    if not location.is_intact(chunk) { fail RestoreError.damaged_container(visit.container) }
    waiting[position] = copy chunk
  }

  span.size
}
