// Chooses the backups to forget, and removes their recipes. Their chunks stay until a prune.
import io
import ./links { Link }
import ./order { Doubt, KeepCount, Listing }
import ./store { BackupName, Store }

pub type Choice = named(List<BackupName>) | all_but_newest(count: KeepCount, prefix: Text)

pub type ForgetError =
  | unknown(List<Text>)
  | unordered(Doubt)
  | considered_links(List<Text>)
  | stranded_links(List<Text>)

pub ForgetError is Shown {
  fn text(self) -> LogLine {
    match self {
      :unknown(names) => "nothing was forgotten, since these aren't backups: {names}"
      :unordered(:damaged(names)) =>
        "nothing was forgotten, since these backups are damaged: {names}"
      :unordered(:tied(names)) =>
        "nothing was forgotten, since the order of these backups is unknown: {names}"
      :considered_links(names) =>
        "nothing was forgotten, since --keep-last can't tell the age of these links: {names}"
      :stranded_links(names) =>
        "nothing was forgotten, since these links would be left dead: {names}"
    }
  }
}

// How far a forget has got, so that one that fails partway still says which backups are gone.
pub type Progress { chosen: List<Text> = [], gone: Set<Text> = Set() }

pub fn Progress.new() -> Progress { Progress {} }

// In the order of the list of backups, whichever went first.
pub fn Progress.forgotten(self) -> List<Text> { @chosen.filter(name => @gone.has(name)) }

pub fn run(target: Store, choice: Choice, is_dry_run: Bool, edit progress: Progress) {
  // It forgets only what was asked for, and nothing in a dry run.
  claim before Store.remove_recipe(_, name) { not is_dry_run and is_asked_for(choice, name) }
  claim before Store.backup_names(_) { Store.lock returned _ }
  claim before Store.symbolic_links(_) { Store.lock returned _ }

  _lock = target.lock()
  linked = target.symbolic_links()
  chosen = match choice {
    :named(names) => choose_named(target, names)
    :all_but_newest(count, prefix) => {
      check_not_considered(linked, prefix)
      considered = target.backups(prefix)
      order.all_but_newest(considered, count) catch doubt { fail ForgetError.unordered(doubt) }
    }
  }

  progress.chosen = order.names_of(chosen)
  check_not_stranded(linked, Set.of(progress.chosen))

  // A link is gone for good before anything that it leads to, so no interruption leaves it dead.
  depths = Map.of(linked, link => (copy link.name, link.trail.size))
  for listing in chosen.sorted_by(listing => -(depths.get(listing.name) else 0)) {
    if not is_dry_run { target.remove_recipe(listing.name) }
    progress.gone.add(listing.name)
    if not is_dry_run and depths.has(listing.name) { target.sync_recipes() }
  }

  if not is_dry_run { target.sync_recipes() }
}

spec fn is_asked_for(choice: Choice, name: Str) -> Bool {
  match choice {
    :named(names) => any asked in names { asked == name }
    :all_but_newest(count, prefix) => any Store.backups(_, _) returned listings {
      is_superseded(name, listings, count, prefix)
    }
  }
}

// Whether `listings` all have the prefix and a known age, and their last `count` come after this
// name and are newer.
spec fn is_superseded(name: Str, listings: [Listing], count: Int, prefix: Str) -> Bool {
  (every listing in listings {
    listing.name.starts_with(prefix) and listing.summary is not none
  })
    and any at in 0..listings.size - count {
      listings[at].name == name and every kept in listings.size - count..listings.size {
        listings[at].is_older_than(listings[kept])
      }
    }
}

// A link has the summary of another backup, so it would be counted in place of that one.
fn check_not_considered(linked: [Link], prefix: Str) {
  considered = linked.filter(link => link.name.starts_with(prefix))
  if not considered.is_empty() {
    fail ForgetError.considered_links(considered.map(link => copy link.name))
  }
}

fn check_not_stranded(linked: [Link], chosen: Set<Text>) {
  stranded =
    linked.filter(link => not chosen.has(link.name) and link.trail.any(path => chosen.has(path)))
  if not stranded.is_empty() {
    fail ForgetError.stranded_links(stranded.map(link => copy link.name))
  }
}

fn choose_named(target: Store, names: [BackupName]) -> List<Listing> {
  claim if succeeds {
    every listing in result {
      any asked in names { asked == listing.name }
    }
  }

  (asked, known) = (Set.of(names), target.backup_names())
  unknown = asked.difference(Set.of(known))
  if not unknown.is_empty() { fail ForgetError.unknown(unknown.map(name => Text(name))) }

  // A recipe that can't be read stops every prune, so there has to be a way to forget it.
  order.oldest_first(known.filter(name => asked.has(name)).filter_map(name => {
    target.listing(name) catch io.Error(_) { Listing { name, summary: none } }
  }))
}
