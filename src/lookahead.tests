fn location_in(id: Size, size: Size) -> Location {
  Location { container: id, offset: 0, size, fingerprint: 0 }
}

fn plan(locations: [Location], capacity: ByteCount) -> List<Visit> {
  var window = Window(capacity), visits = List<Visit>(), ahead = 0
  for location in locations {
    while ahead < locations.size and window.try_push(locations[ahead]) { ahead += 1 }
    if window.take_visit() is some(visit) { visits.push(visit) }
    expect window.pop() == location
  }

  visits
}

// Returns the containers that are read for chunks of 10 bytes in these containers.
fn reads_for(ids: [Size], window: ByteCount) -> List<Int> {
  plan(ids.map(id => location_in(id, 10)), window).map(visit => Int(visit.container))
}

test reads_for {
  [], 10                 => []
  [1, 2, 1, 2, 1, 2], 1  => [1, 2, 1, 2, 1, 2]
  [1, 2, 1, 2, 1, 2], 29 => [1, 2, 1, 2, 1, 2]
  [1, 2, 1, 2, 1, 2], 30 => [1, 2, 1, 2]
  [1, 2, 1, 2, 1, 2], 50 => [1, 2]
  [1, 1, 2, 2, 2, 3], 30 => [1, 2, 3]
}

type Id = Int where 0 <= it < 4
type ChunkSize = Int where 1 <= it <= 9
type WindowSize = Int where 1 <= it <= 40

test "the plan is that of a simple model" (drawn: List<(Id, ChunkSize)>, window: WindowSize) {
  locations = drawn.map(((id, size)) => location_in(id, size))
  var expected = List<Visit>(), fetched = Set<Size>()
  for at, location in locations {
    if fetched.has(at) { continue }
    var positions: List<Size> = [at]
    for later in at + 1..locations.size {
      is_in_window = locations[at..=later].sum(each => each.size) <= window
      if is_in_window and locations[later].container == location.container { positions.push(later) }
    }

    fetched.extend(positions)
    expected.push(Visit { container: location.container, positions })
  }

  expect plan(locations, window) == expected
}

test "each chunk is fetched once, and no more than a window of them is ever held" (
  drawn: List<(Id, ChunkSize)>,
  window: WindowSize,
) {
  locations = drawn.map(((id, size)) => location_in(id, size))
  var held = Set<Size>(), written = 0
  for visit in plan(locations, window) {
    for position in visit.positions { expect position >= written and held.add(position) }
    expect held.size == 1 or held.keys().sum(position => locations[position].size) <= window
    while held.swap_remove(written) { written += 1 }
  }

  expect written == locations.size
}
