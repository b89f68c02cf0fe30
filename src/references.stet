// The stored copies that are in use, which are those that some backup refers to.
import ./container { ContainerId, Location }
import ./recipe { Recipe }

pub type References { by_container: Map<ContainerId, Set<Location>> = Map() }
  claim every id, copies in @by_container {
    not copies.is_empty() and every location in copies { location.container == id }
  }

pub spec fn refers_to(listed: Recipe, location: Location) -> Bool {
  any stretch in listed.stretches { stretch.locations.has(location) }
}

pub fn References.new() -> References {
  claim every location: Location { not result.has(location) }

  References {}
}

pub fn References.add_recipe(edit self, added: Recipe) {
  claim every location: Location {
    @has(location) == ((old self).has(location) or refers_to(added, location))
  }

  for stretch in added.stretches {
    for location in stretch.locations { @add(location) }
  }
}

fn References.add(edit self, location: Location) {
  claim every other: Location { @has(other) == ((old self).has(other) or other == location) }

  @by_container.get_or_insert_by(location.container, () => Set()).add(location)
}

pub fn References.has(self, location: Location) -> Bool {
  @by_container.get(location.container) is some(copies) and copies.has(location)
}

pub fn References.needs(self, id: ContainerId) -> Bool {
  claim result == any location: Location { location.container == id and @has(location) }

  @by_container.has(id)
}

// Oldest first.
pub fn References.needed_ids(self) -> List<ContainerId> {
  claim every id: ContainerId { result.has(id) == @needs(id) }

  @by_container.keys().sorted()
}

// Each copy counts once, however often it's referred to.
pub fn References.bytes_in(self, id: ContainerId) -> Int {
  copies = @by_container.get(id) else return 0
  copies.keys().sum(location => location.size)
}

// Whether a container's table has every copy that's needed from it.
pub fn References.are_all_in(self, id: ContainerId, listed: [Location]) -> Bool {
  claim result == every location: Location {
    if location.container == id and @has(location) { listed.has(location) }
  }

  copies = @by_container.get(id) else return true
  Set.of(listed).has_all(copies)
}
