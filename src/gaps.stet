// A rewritten container's chunks keep the locations that recipes know them by, though they've moved
// up to close the gaps that freed ones left. This finds where they are in its file.
import ./container { ContainerId, Location }

// The chunks from the offset `start` on have moved up by `distance`.
data Shift { start: Size, distance: Size } where distance <= start

pub type Gaps { shifts: List<Shift> = [] }

// Those of a container in which nothing has moved.
pub fn Gaps.new() -> Gaps { Gaps {} }

// `listed` is a container's table.
pub fn Gaps.of(listed: [Location]) -> Gaps {
  // Each chunk is found just after the ones that are listed before it.
  claim if container.are_in_order(listed) {
    every at, location in listed {
      result.place(location).offset == container.file_offset(listed, at)
    }
  }

  var shifts = List<Shift>(), held = 0, end = 0
  for done, location in listed {
    invariant held == container.file_offset(listed, done)
    invariant end == if done == 0 { 0 } else { listed[done - 1].end() }
    invariant if container.are_in_order(listed) {
      is_sorted(shifts)
        and (every shift in shifts { shift.start <= end })
        and end - held == (shifts.last()?.distance else 0)
        and every at in 0..done {
          moves_by(shifts, listed[at].offset, listed[at].offset - container.file_offset(listed, at))
        }
    }

    if location.offset > end {
      shifts.push(Shift { start: location.offset, distance: location.offset - held })
    }

    held += location.size
    end = location.end()
  }

  Gaps { shifts }
}

spec fn is_sorted(shifts: [Shift]) -> Bool {
  every later, shift in shifts {
    every earlier in 0..later { shifts[earlier].start < shift.start }
  }
}

// Whether the last shift that starts by `offset` is of this distance.
spec fn moves_by(shifts: [Shift], offset: Int, distance: Int) -> Bool {
  (if shifts.is_empty() or offset < shifts[0].start { distance == 0 })
    and every at, shift in shifts {
      if shift.start <= offset and (at + 1 == shifts.size or offset < shifts[at + 1].start) {
        distance == shift.distance
      }
    }
}

pub fn Gaps.is_empty(self) -> Bool { @shifts.is_empty() }

// Returns the location with the offset that it has in the file.
pub fn Gaps.place(self, location: Location) -> Location {
  count = @shifts.partition_point(shift => shift.start <= location.offset)
  if count == 0 { return location }
  Location { ..location, offset: location.offset - @shifts[count - 1].distance }
}

// It has an entry for each rewritten container.
pub type StoreGaps = Map<ContainerId, Gaps>

pub fn place(all: StoreGaps, location: Location) -> Location {
  if all.get(location.container) is some(found) { found.place(location) } else { location }
}
