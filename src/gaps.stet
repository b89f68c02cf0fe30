// A rewritten container's chunks keep the locations that recipes know them by, though they've moved
// up to close the gaps that freed ones left. This finds where they are in its file.
import ./container { ContainerId, Location }

// The chunks from the offset `start` on have moved up by `distance`.
data Shift { start: Size, distance: Size } where distance <= start

pub type Gaps { shifts: List<Shift> = [] }

// Those of a container in which nothing has moved.
pub fn Gaps.new() -> Gaps { Gaps {} }

// `listed` is a container's table.
pub fn Gaps.of(listed: [Location]) -> Gaps {
  var shifts = List<Shift>(), held = 0, end = 0
  for location in listed {
    if location.offset > end {
      shifts.push(Shift { start: location.offset, distance: location.offset - held })
    }

    held += location.size
    end = location.end()
  }

  Gaps { shifts }
}

pub fn Gaps.is_empty(self) -> Bool { @shifts.is_empty() }

// Returns the location with the offset that it has in the file.
pub fn Gaps.place(self, location: Location) -> Location {
  count = @shifts.partition_point(shift => shift.start <= location.offset)
  if count == 0 { return location }
  Location { ..location, offset: location.offset - @shifts[count - 1].distance }
}

// It has an entry for each rewritten container.
pub type StoreGaps = Map<ContainerId, Gaps>

pub fn place(all: StoreGaps, location: Location) -> Location {
  if all.get(location.container) is some(found) { found.place(location) } else { location }
}
