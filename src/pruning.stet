// Gives back the space of the copies that no backup refers to. It changes one container at a time,
// and never a recipe, so every backup can be restored throughout.
import io
import ./compacting { Compacted }
import ./container { ContainerId, Location, total_size }
import ./gaps { Gaps }
import ./recipe { Recipe }
import ./references { References }
import ./store { BackupName, Store, StoreError }
import ./tables

pub type Percent = Int where 0 <= it <= 100, "must be a whole number from 0 to 100"

pub data Plan { min_unused: Percent, is_dry_run: Bool }

// The bytes count only chunks, each copy once.
pub data Figures {
  in_use: Int = 0,
  freed: Int = 0,
  still_unused: Int = 0,
  removed: Size = 0,
  rewritten: Size = 0,
  left_alone: Size = 0,  // The containers that had a Problem.
}

pub type Problem =
  | damaged_recipe(Text)
  | damaged(ContainerId)
  | misnumbered(ContainerId)
  | unreadable(io.Error)

pub Problem is Shown {
  fn text(self) -> LogLine {
    match self {
      :damaged_recipe(name) => "the recipe of {name} is damaged"
      :damaged(id) => "container {store.file_name(id)} is damaged"
      :misnumbered(id) => "container {store.file_name(id)} is under the wrong number"
      :unreadable(reason) => "{reason}"
    }
  }
}

pub table PruneError | message: LogLine {
  bad_recipes        | "nothing was pruned, since a recipe is damaged or can't be read"
  left_alone         | "a container was left alone, and the rest were pruned"
}

pub PruneError is Shown {
  fn text(self) -> LogLine { @message }
}

// `warn` is told of each recipe that stops it, and each container that it leaves alone.
pub fn run(target: Store, plan: Plan, warn: fn(Problem)) -> Figures {
  // A dry run changes nothing. Nor does any other, until it has the lock, has read every recipe,
  // and has made the list of backups durable.
  claim before Store.remove_container(_, _) { may_change(plan) }
  claim before Store.replace_container(_, _) { may_change(plan) }
  claim before Store.remove_spare(_, _) { may_change(plan) }
  claim before Store.remove_unfinished(_) { may_change(plan) }
  claim before Store.backup_names(_) { Store.lock returned _ }

  // No copy that a backup refers to is removed, or left out of a rewrite.
  claim before Store.remove_container(_, id) {
    every location: Location { location.container != id or not is_referred_to(location) }
  }

  claim before Store.replace_container(_, compacted) {
    every location: Location {
      if location.container == compacted.id and is_referred_to(location) {
        compacted.kept.has(location)
      }
    }
  }

  // It deals with every container, and counts each that it leaves alone.
  claim if succeeds and result.left_alone == 0 {
    prune_container never failed
      and any Store.container_ids(_) returned ids {
        every id in ids { prune_container(id: id, plan: plan) returned _ }
      }
  }

  _lock = target.lock()
  in_use = read_recipes(target, warn)

  if not plan.is_dry_run {
    // A power cut could otherwise bring back a backup whose forget was killed, without its chunks.
    target.sync_recipes()
    target.remove_unfinished()
  }

  // The removals come first, since a full disk needs their space for the rewrites.
  var figures = Figures {}
  unneeded = target.container_ids().filter(id => not in_use.needs(id))
  turns = unneeded + in_use.needed_ids()
  for done, id in turns {
    invariant if figures.left_alone == 0 {
      prune_container never failed
        and every earlier in turns[..done] { prune_container(id: earlier, plan: plan) returned _ }
    }

    prune_container(target, id, in_use, plan, edit figures) catch Problem(problem) {
      warn(problem)
      figures.left_alone += 1
    }
  }

  if not plan.is_dry_run { target.sync_containers() }
  figures
}

spec fn may_change(plan: Plan) -> Bool {
  not plan.is_dry_run and has_read_every_recipe() and Store.sync_recipes returned _
}

spec fn has_read_every_recipe() -> Bool {
  any Store.backup_names(_) returned names {
    every wanted in names { Store.read_recipe(name: wanted) returned _ }
  }
}

spec fn is_referred_to(location: Location) -> Bool {
  any Store.read_recipe(_, _) returned found { references.refers_to(found, location) }
}

fn read_recipes(source: Store, warn: fn(Problem)) -> References {
  claim if succeeds {
    has_read_every_recipe()
      and every location: Location { result.has(location) == is_referred_to(location) }
  }

  var in_use = References(), are_all_read = true
  names = source.backup_names()
  for done, name in names {
    invariant if are_all_read {
      (every earlier in names[..done] { Store.read_recipe(name: earlier) returned _ })
        and every location: Location { in_use.has(location) == is_referred_to(location) }
    }

    in_use.add_recipe(read_recipe(source, name)) catch problem {
      warn(problem)
      are_all_read = false
    }
  }

  if not are_all_read { fail PruneError.bad_recipes }
  in_use
}

fn read_recipe(source: Store, name: BackupName) -> Recipe {
  found = source.read_recipe(name) catch e {
    fail match e {
      StoreError(_) => Problem.damaged_recipe(name)
      io.Error(reason) => Problem.unreadable(reason)
    }
  }

  // A file that has lost a whole part still has good checksums.
  size = found.stretches.sum(stretch => total_size(stretch.locations))
  if size != found.summary.usage.size { fail Problem.damaged_recipe(name) }
  found
}

// Fails with a Problem if it leaves the container alone, and with an io.Error if a change fails.
fn prune_container(
  target: Store,
  id: ContainerId,
  in_use: References,
  plan: Plan,
  edit figures: Figures,
) {
  claim figures.left_alone == old figures.left_alone

  // It removes a container that has nothing in use, and no other.
  claim if succeeds and not plan.is_dry_run {
    (Store.remove_container(id: id) returned _) == not in_use.needs(id)
  }

  // It rewrites one that has enough unused, to hold just the copies in use, and no other.
  claim if succeeds and not plan.is_dry_run {
    Store.replace_container.calls.size == figures.rewritten - old figures.rewritten
  }

  claim if succeeds {
    any inspect(_, _) returned found {
      is_counted(old figures, figures, found.listed else [], in_use, id, plan.min_unused)
    }
  }

  claim before Store.replace_container(_, compacted) {
    compacted.id == id and every location in compacted.kept { in_use.has(location) }
  }

  // A spare isn't removed until the copies in use have been checked in the file that stays.
  claim before Store.remove_spare(_, _) { compact returned _ }

  figures.in_use += in_use.bytes_in(id)
  found = inspect(target, id) catch io.Error(reason) { fail Problem.unreadable(reason) }
  if not in_use.needs(id) {
    if not plan.is_dry_run { target.remove_container(id) }
    figures.freed += if found.listed is some(held) { total_size(held) } else { 0 }
    figures.removed += 1
    return
  }

  held = found.listed else fail Problem.damaged(id)
  if not in_use.are_all_in(id, held) { fail Problem.damaged(id) }
  kept = held.filter(location => in_use.has(location))
  unused = total_size(held) - total_size(kept)
  figures.still_unused += unused
  if is_due(unused, total_size(held), plan.min_unused) {
    compacted = compact(found.file, id, held, kept)
    if not plan.is_dry_run { target.replace_container(compacted) }
    figures.still_unused -= unused
    figures.freed += unused
    figures.rewritten += 1
  } else if found.has_spare {
    _ = compact(found.file, id, held, kept)
    if not plan.is_dry_run { target.remove_spare(id) }
  }
}

// Whether the figures have gained what the rules do to a container whose table lists `held`.
spec fn is_counted(
  earlier: Figures,
  later: Figures,
  held: [Location],
  in_use: References,
  id: ContainerId,
  min_unused: Int,
) -> Bool {
  size = held.sum(location => location.size)
  unused = size - held.filter(location => in_use.has(location)).sum(location => location.size)
  is_removed = not in_use.needs(id)
  is_rewritten = not is_removed and unused > 0 and size > 0 and unused * 100 / size >= min_unused
  freed = if is_removed { size } else if is_rewritten { unused } else { 0 }
  later.removed == earlier.removed + Int(is_removed)
    and later.rewritten == earlier.rewritten + Int(is_rewritten)
    and later.freed == earlier.freed + freed
    and later.still_unused
      == earlier.still_unused + if freed > 0 or is_removed { 0 } else { unused }
}

fn is_due(unused: Int, held: Int, min_unused: Percent) -> Bool {
  unused > 0 and unused * 100 >= held * min_unused
}

// `listed` is none if the container is damaged. A spare is a rewritten file that's hidden by the
// plain one, as when a prune was killed between saving the one and removing the other.
type Inspected { file: io.File, listed: List<Location>?, has_spare: Bool }

fn inspect(source: Store, id: ContainerId) -> Inspected {
  file = source.open_container(id)
  spare = if store.is_rewritten(file) { none } else { source.open_rewritten(id) }
  if spare is some(other) { _ = listed_in(other, id) }  // It mustn't be another container.
  listed = listed_in(file, id)
  Inspected { file, listed, has_spare: spare is not none }
}

// Returns none if the table is damaged. A misnumbered file may be all that's left of another
// container, so it's left alone even if nothing needs this one.
fn listed_in(file: io.File, id: ContainerId) -> List<Location>? {
  found = tables.read_strictly(file, id, store.is_rewritten(file))
  if found is :misnumbered { fail Problem.misnumbered(id) }
  found.locations()
}

fn compact(file: io.File, id: ContainerId, held: [Location], kept: [Location]) -> Compacted {
  compacted = compacting.compact(file, id, Gaps.of(held), kept) catch reason {
    fail Problem.unreadable(reason)
  }

  compacted else fail Problem.damaged(id)
}
