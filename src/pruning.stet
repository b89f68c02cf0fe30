// Gives back the space of the copies that no backup refers to. It changes one container at a time,
// and never a recipe, so every backup can be restored throughout.
import io
import ./block
import ./container { ContainerId, Location, total_size }
import ./recipe { Recipe }
import ./references { References }
import ./store { BackupName, Store, StoreError }

// The bytes count only chunks, each copy once.
pub data Figures {
  in_use: Int = 0,
  freed: Int = 0,
  still_unused: Int = 0,
  removed: Size = 0,
  rewritten: Size = 0,
  left_alone: Size = 0,  // The containers that had a Problem.
}

pub type Problem =
  | damaged_recipe(Text)
  | damaged(ContainerId)
  | misnumbered(ContainerId)
  | unreadable(io.Error)

pub Problem is Shown {
  fn text(self) -> LogLine {
    match self {
      :damaged_recipe(name) => "the recipe of {name} is damaged"
      :damaged(id) => "container {store.file_name(id)} is damaged"
      :misnumbered(id) => "container {store.file_name(id)} is under the wrong number"
      :unreadable(reason) => "{reason}"
    }
  }
}

pub table PruneError | message: LogLine {
  bad_recipes        | "nothing was pruned, since a recipe is damaged or can't be read"
  left_alone         | "a container was left alone, and the rest were pruned"
}

pub PruneError is Shown {
  fn text(self) -> LogLine { @message }
}

// `warn` is told of each recipe that stops it, and each container that it leaves alone.
pub fn run(target: Store, is_dry_run: Bool, warn: fn(Problem)) -> Figures {
  _lock = target.lock()
  in_use = read_recipes(target, warn)

  // A power cut could otherwise bring back a backup whose forget was killed, without its chunks.
  if not is_dry_run { target.sync_recipes() }

  var figures = Figures {}
  unneeded = target.container_ids().filter(id => not in_use.needs(id))
  for id in unneeded + in_use.needed_ids() {
    prune_container(target, id, in_use, is_dry_run, edit figures) catch Problem(problem) {
      warn(problem)
      figures.left_alone += 1
    }
  }

  if not is_dry_run { target.sync_containers() }
  figures
}

fn read_recipes(source: Store, warn: fn(Problem)) -> References {
  var in_use = References(), are_all_read = true
  for name in source.backup_names() {
    in_use.add_recipe(read_recipe(source, name)) catch problem {
      warn(problem)
      are_all_read = false
    }
  }

  if not are_all_read { fail PruneError.bad_recipes }
  in_use
}

fn read_recipe(source: Store, name: BackupName) -> Recipe {
  found = source.read_recipe(name) catch e {
    fail match e {
      StoreError(_) => Problem.damaged_recipe(name)
      io.Error(reason) => Problem.unreadable(reason)
    }
  }

  // A file that has lost a whole part still has good checksums.
  size = found.stretches.sum(stretch => total_size(stretch.locations))
  if size != found.summary.usage.size { fail Problem.damaged_recipe(name) }
  found
}

// Fails with a Problem if it leaves the container alone, and with an io.Error if a change fails.
fn prune_container(
  target: Store,
  id: ContainerId,
  in_use: References,
  is_dry_run: Bool,
  edit figures: Figures,
) {
  figures.in_use += in_use.bytes_in(id)
  listed = read_table(target, id) catch io.Error(reason) { fail Problem.unreadable(reason) }
  if not in_use.needs(id) {
    if not is_dry_run { target.remove_container(id) }
    figures.freed += if listed is some(locations) { total_size(locations) } else { 0 }
    figures.removed += 1
    return
  }

  held = listed else fail Problem.damaged(id)
  if not in_use.are_all_in(id, held) { fail Problem.damaged(id) }
  figures.still_unused += total_size(held.filter(location => not in_use.has(location)))
}

// Returns none if the table is damaged, or the file doesn't have room for just those chunks.
fn read_table(source: Store, id: ContainerId) -> List<Location>? {
  found = try block.read_last(source.open_container(id))
  listed = try container.decode_table(found.payload)
  if not container.is_table_of(listed, id) { fail Problem.misnumbered(id) }
  if total_size(listed) == found.start { listed } else { none }
}
