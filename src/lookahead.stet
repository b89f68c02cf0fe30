// Plans a restore's reads. When a chunk needs its container, the same read fetches every chunk from
// that container in the window of output that begins there.
import ./chunker { ByteCount }
import ./container { ContainerId, Location }

// One read of a container, for the chunks at these positions in the backup.
pub data Visit { container: ContainerId, positions: List<Size> }

pub fn plan(locations: [Location], window: ByteCount) -> List<Visit> {
  var visits = List<Visit>()

  // The window is locations[at..ahead]. `wanted` has the chunks in it that no visit has fetched.
  var ahead = 0, bytes_in_window = 0, wanted = Map<ContainerId, List<Size>>()
  for at, location in locations {
    while ahead < locations.size
        and (ahead == at or bytes_in_window + locations[ahead].size <= window) {
      wanted.get_or_insert(locations[ahead].container, []).push(ahead)
      bytes_in_window += locations[ahead].size
      ahead += 1
    }

    if wanted.get(location.container) is some(positions) and positions[0] == at {
      visits.push(Visit { container: location.container, positions })
      wanted.swap_remove(location.container)
    }

    bytes_in_window -= location.size
  }

  visits
}
