// Plans a restore's reads. When a chunk needs its container, the same read fetches every chunk from
// that container in the window of output that begins there.
import ./chunker { ByteCount }
import ./container { ContainerId, Location }

// One read of a container, for the chunks at these positions in the backup.
pub data Visit { container: ContainerId, positions: List<Size> }

// The chunks that come next in a backup, from the position `first` on.
pub type Window {
  capacity: ByteCount,
  pub readonly first: Size = 0,
  pub readonly locations: Deque<Location> = Deque(),
  size: Size = 0,
  wanted: Map<ContainerId, List<Size>> = Map(),  // The chunks that no visit has fetched.
}
  claim every id, positions in @wanted {
    not positions.is_empty() and is_ascending(positions) and every position in positions {
      @first <= position < @first + @locations.size
        and @locations[position - @first].container == id
    }
  }
  // A chunk that has been fetched is never wanted again.
  claim every method {
    @end() >= (old self).end() and every position in 0..(old self).end() {
      if @wants(position) { (old self).wants(position) }
    }
  }

pub spec fn is_ascending(positions: [Size]) -> Bool {
  every later in 0..positions.size {
    every earlier in 0..later { positions[earlier] < positions[later] }
  }
}

pub spec fn Window.end(self) -> Int { @first + @locations.size }

// Whether the chunk at `position` is in the window, and is yet to be fetched.
pub spec fn Window.wants(self, position: Int) -> Bool {
  @first <= position < @end()
    and @wanted.get(@locations[position - @first].container) is some(positions)
    and any other in positions { other == position }
}

pub fn Window.new(capacity: ByteCount) -> Window { Window { capacity } }

pub fn Window.is_empty(self) -> Bool { @locations.is_empty() }

pub fn Window.location(self, position: Size) -> Location { @locations[position - @first] }

// Adds the next chunk, or returns false if it doesn't fit. Any chunk fits in an empty window.
pub fn Window.try_push(edit self, location: Location) -> Bool {
  claim @first == old @first and @end() == (old self).end() + Int(result)
  claim result or not @is_empty()
  claim if result { @locations.items() == (old @locations).items() + [location] }
  claim every position in @first..@end() {
    @wants(position) == ((old self).wants(position) or position == (old self).end())
  }

  if not @is_empty() and @size + location.size > @capacity { return false }
  @wanted.get_or_insert(location.container, []).push(@first + @locations.size)
  @locations.push_back(location)
  @size += location.size
  true
}

// Returns the visit that fetches the first chunk, unless an earlier one did. Fill the window first.
pub fn Window.take_visit(edit self) -> Visit? {
  claim @first == old @first and identical(@locations, old @locations)
  claim (result is not none) == (old self).wants(@first) and not @wants(@first)
  claim if result is none { identical(self, old self) }

  // A visit takes each of the chunks that are wanted from its container, once, and no others.
  claim if result is some(visit) {
    is_ascending(visit.positions)
      and (every position in visit.positions { (old self).wants(position) })
      and every position in @first..@end() {
        is_taken = any other in visit.positions { other == position }
        is_taken
            == ((old self).wants(position)
              and @locations[position - @first].container == visit.container)
          and @wants(position) == ((old self).wants(position) and not is_taken)
      }
  }

  id = @location(@first).container
  if not (@wanted.get(id) is some(positions) and positions[0] == @first) { return none }
  Visit { container: id, positions: try @wanted.swap_remove(id) }
}

pub fn Window.pop(edit self) -> Location {
  // No chunk leaves the window until it has been fetched.
  proved require not @wants(@first)
  claim @first == old @first + 1 and @end() == (old self).end()
  claim [result] + @locations.items() == (old @locations).items()
  claim every position in @first..@end() { @wants(position) == (old self).wants(position) }

  location = @locations.pop_front() else panic("the window is empty")
  @size -= location.size
  @first += 1
  location
}
