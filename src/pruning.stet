// Gives back the space of the copies that no backup refers to. It changes one container at a time,
// and never a recipe, so every backup can be restored throughout.
import io
import ./block
import ./compacting { Compacted }
import ./container { ContainerId, Location, total_size }
import ./gaps { Gaps }
import ./recipe { Recipe }
import ./references { References }
import ./store { BackupName, Store, StoreError }

pub type Percent = Int where 0 <= it <= 100, "must be a whole number from 0 to 100"

pub data Plan { min_unused: Percent, is_dry_run: Bool }

// The bytes count only chunks, each copy once.
pub data Figures {
  in_use: Int = 0,
  freed: Int = 0,
  still_unused: Int = 0,
  removed: Size = 0,
  rewritten: Size = 0,
  left_alone: Size = 0,  // The containers that had a Problem.
}

pub type Problem =
  | damaged_recipe(Text)
  | damaged(ContainerId)
  | misnumbered(ContainerId)
  | unreadable(io.Error)

pub Problem is Shown {
  fn text(self) -> LogLine {
    match self {
      :damaged_recipe(name) => "the recipe of {name} is damaged"
      :damaged(id) => "container {store.file_name(id)} is damaged"
      :misnumbered(id) => "container {store.file_name(id)} is under the wrong number"
      :unreadable(reason) => "{reason}"
    }
  }
}

pub table PruneError | message: LogLine {
  bad_recipes        | "nothing was pruned, since a recipe is damaged or can't be read"
  left_alone         | "a container was left alone, and the rest were pruned"
}

pub PruneError is Shown {
  fn text(self) -> LogLine { @message }
}

// `warn` is told of each recipe that stops it, and each container that it leaves alone.
pub fn run(target: Store, plan: Plan, warn: fn(Problem)) -> Figures {
  _lock = target.lock()
  in_use = read_recipes(target, warn)

  if not plan.is_dry_run {
    // A power cut could otherwise bring back a backup whose forget was killed, without its chunks.
    target.sync_recipes()
    target.remove_unfinished()
  }

  // The removals come first, since a full disk needs their space for the rewrites.
  var figures = Figures {}
  unneeded = target.container_ids().filter(id => not in_use.needs(id))
  for id in unneeded + in_use.needed_ids() {
    prune_container(target, id, in_use, plan, edit figures) catch Problem(problem) {
      warn(problem)
      figures.left_alone += 1
    }
  }

  if not plan.is_dry_run { target.sync_containers() }
  figures
}

fn read_recipes(source: Store, warn: fn(Problem)) -> References {
  var in_use = References(), are_all_read = true
  for name in source.backup_names() {
    in_use.add_recipe(read_recipe(source, name)) catch problem {
      warn(problem)
      are_all_read = false
    }
  }

  if not are_all_read { fail PruneError.bad_recipes }
  in_use
}

fn read_recipe(source: Store, name: BackupName) -> Recipe {
  found = source.read_recipe(name) catch e {
    fail match e {
      StoreError(_) => Problem.damaged_recipe(name)
      io.Error(reason) => Problem.unreadable(reason)
    }
  }

  // A file that has lost a whole part still has good checksums.
  size = found.stretches.sum(stretch => total_size(stretch.locations))
  if size != found.summary.usage.size { fail Problem.damaged_recipe(name) }
  found
}

// Fails with a Problem if it leaves the container alone, and with an io.Error if a change fails.
fn prune_container(
  target: Store,
  id: ContainerId,
  in_use: References,
  plan: Plan,
  edit figures: Figures,
) {
  figures.in_use += in_use.bytes_in(id)
  found = inspect(target, id) catch io.Error(reason) { fail Problem.unreadable(reason) }
  if not in_use.needs(id) {
    if not plan.is_dry_run { target.remove_container(id) }
    figures.freed += if found.listed is some(held) { total_size(held) } else { 0 }
    figures.removed += 1
    return
  }

  held = found.listed else fail Problem.damaged(id)
  if not in_use.are_all_in(id, held) { fail Problem.damaged(id) }
  kept = held.filter(location => in_use.has(location))
  unused = total_size(held) - total_size(kept)
  figures.still_unused += unused
  if is_due(unused, total_size(held), plan.min_unused) {
    compacted = compact(found.file, id, held, kept)
    if not plan.is_dry_run { target.replace_container(compacted) }
    figures.still_unused -= unused
    figures.freed += unused
    figures.rewritten += 1
  } else if found.has_spare {
    _ = compact(found.file, id, held, kept)  // The spare could have the only good copy.
    if not plan.is_dry_run { target.remove_spare(id) }
  }
}

fn is_due(unused: Int, held: Int, min_unused: Percent) -> Bool {
  unused > 0 and unused * 100 >= held * min_unused
}

// `listed` is none if the container is damaged. A spare is a rewritten file that's hidden by the
// plain one, as when a prune was killed between saving the one and removing the other.
type Inspected { file: io.File, listed: List<Location>?, has_spare: Bool }

fn inspect(source: Store, id: ContainerId) -> Inspected {
  file = source.open_container(id)
  spare = if store.is_rewritten(file) { none } else { source.open_rewritten(id) }
  if spare is some(other) { _ = read_table(other, id) }  // It mustn't be another container.
  listed = read_table(file, id)
  Inspected { file, listed, has_spare: spare is not none }
}

// Returns none if the table is damaged, or a restore wouldn't find the chunks where it says.
fn read_table(file: io.File, id: ContainerId) -> List<Location>? {
  found = try block.read_last(file)
  listed = try container.decode_table(found.payload)
  if not container.is_table_of(listed, id) { fail Problem.misnumbered(id) }
  if not store.is_rewritten(file) and not Gaps.of(listed).is_empty() { return none }
  if total_size(listed) == found.start { listed } else { none }
}

fn compact(file: io.File, id: ContainerId, held: [Location], kept: [Location]) -> Compacted {
  compacted = compacting.compact(file, id, Gaps.of(held), kept) catch reason {
    fail Problem.unreadable(reason)
  }

  compacted else fail Problem.damaged(id)
}
