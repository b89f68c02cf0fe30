// Plans a restore's reads. When a chunk needs its container, the same read fetches every chunk from
// that container in the window of output that begins there.
import ./chunker { ByteCount }
import ./container { ContainerId, Location }

// One read of a container, for the chunks at these positions in the backup.
pub data Visit { container: ContainerId, positions: List<Size> }

// The chunks that come next in a backup, from the position `first` on.
pub type Window {
  capacity: ByteCount,
  pub readonly first: Size = 0,
  locations: Deque<Location> = Deque(),
  size: Size = 0,
  wanted: Map<ContainerId, List<Size>> = Map(),  // The chunks that no visit has fetched.
}

pub fn Window.new(capacity: ByteCount) -> Window { Window { capacity } }

pub fn Window.is_empty(self) -> Bool { @locations.is_empty() }

pub fn Window.location(self, position: Size) -> Location { @locations[position - @first] }

// Adds the next chunk, or returns false if it doesn't fit. Any chunk fits in an empty window.
pub fn Window.try_push(edit self, location: Location) -> Bool {
  if not @is_empty() and @size + location.size > @capacity { return false }
  @wanted.get_or_insert(location.container, []).push(@first + @locations.size)
  @locations.push_back(location)
  @size += location.size
  true
}

// Returns the visit that fetches the first chunk, unless an earlier one did. Fill the window first.
pub fn Window.take_visit(edit self) -> Visit? {
  id = @location(@first).container
  if not (@wanted.get(id) is some(positions) and positions[0] == @first) { return none }
  Visit { container: id, positions: try @wanted.swap_remove(id) }
}

pub fn Window.pop(edit self) -> Location {
  location = @locations.pop_front() else panic("the window is empty")
  @size -= location.size
  @first += 1
  location
}
