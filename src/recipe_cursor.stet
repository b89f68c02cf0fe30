// Follows a backup's recipe for a restore, reading a part at a time. It gives the location of each
// chunk that the output lacks, and the checkpoints among those.
import sha256 { Sha256 }
import ./container { ContainerId, Location }
import ./recipe { RecipeFile }
import ./restore_error { RestoreError }

pub type RecipeCursor {
  wanted: read RecipeFile,
  kept_size: Size,  // The output has this many bytes already, so their whole chunks are skipped.
  skipped_size: Size = 0,
  parts_read: Size = 0,
  // The chunks of the parts that have been read.
  listed: ProofOnly<List<Location>> = proof_only([]),
  listed_size: Int = 0,
  upcoming: Deque<Location> = Deque(),  // Those that haven't been skipped or passed.
  checkpoints: Deque<Sha256> = Deque(),
}
  claim @listed_size == @listed.sum(location => location.size)
  claim every location in @upcoming { @needs(location.container) }
  claim every method {
    every id: ContainerId {
      if (old self).needs(id) { @needs(id) }
    }
  }

// Whether this container has a chunk of the backup that ends beyond the kept bytes.
pub spec fn RecipeCursor.needs(self, id: ContainerId) -> Bool {
  any at, location in @listed {
    location.container == id and @listed[..at].sum(each => each.size) + location.size > @kept_size
  }
}

pub spec fn RecipeCursor.is_at_end(self) -> Bool {
  @upcoming.is_empty() and @parts_read >= @wanted.part_count()
}

pub fn RecipeCursor.new(wanted: RecipeFile, kept_size: Size) -> RecipeCursor {
  RecipeCursor { wanted, kept_size }
}

// Reads on until there's a chunk to `peek` at, or returns false at the end of the recipe.
pub fn RecipeCursor.find_next(edit self) -> Bool {
  claim if succeeds and not result { @is_at_end() }

  while @upcoming.is_empty() and @parts_read < @wanted.part_count() { @read_part() }
  not @upcoming.is_empty()
}

pub fn RecipeCursor.peek(self) -> read Location { @upcoming[0] }

pub fn RecipeCursor.advance(edit self) { @upcoming.pop_front() }

// Whether there's a checkpoint within this many bytes of the first chunk that wasn't skipped.
pub fn RecipeCursor.has_checkpoint_within(self, size: Size) -> Bool {
  @checkpoints.first() is some(next) and next.size() <= @skipped_size + size
}

// Drops all of those, and returns the last.
pub fn RecipeCursor.take_checkpoint_within(edit self, size: Size) -> Sha256? {
  var last: Sha256? = none
  while @has_checkpoint_within(size) { last = @checkpoints.pop_front() }
  last
}

fn RecipeCursor.read_part(edit self) {
  claim if succeeds {
    last RecipeFile.read_part(_, number) returned some(found)
      and number == old @parts_read
      and @listed == old @listed + found.locations()
  }

  found = @wanted.read_part(@parts_read) else fail RestoreError.damaged_recipe
  @parts_read += 1
  for location in found.stretches.flat_map(stretch => stretch.locations) { @list(location) }
  for state in found.checkpoints {
    checkpoint = Sha256.restore_state(state) else fail RestoreError.damaged_recipe
    if checkpoint.size() >= @kept_size { @checkpoints.push_back(checkpoint) }
  }
}

fn RecipeCursor.list(edit self, location: Location) {
  @listed = proof_only(@listed + [location])
  @listed_size += location.size
  if @listed_size <= @kept_size {
    @skipped_size = @listed_size
  } else {
    @upcoming.push_back(location)
  }
}
