// Chooses the backups to forget, and removes their recipes. Their chunks stay until a prune.
import io
import ./store { BackupName, Listing, Store }

pub type ForgetError = unknown(List<Text>)

pub ForgetError is Shown {
  fn text(self) -> LogLine {
    match self {
      :unknown(names) => "nothing was forgotten, since these aren't backups: {names}"
    }
  }
}

// Adds each name to `forgotten` as it goes, so that a failure partway still says which are gone.
pub fn run(target: Store, names: [BackupName], is_dry_run: Bool, edit forgotten: List<Text>) {
  _lock = target.lock()
  for listing in choose_named(target, names) {
    if not is_dry_run { target.remove_recipe(listing.name) }
    forgotten.push(listing.name)
  }

  if not is_dry_run { target.sync_recipes() }
}

fn choose_named(target: Store, names: [BackupName]) -> List<Listing> {
  (asked, known) = (Set.of(names), target.backup_names())
  unknown = asked.difference(Set.of(known))
  if not unknown.is_empty() { fail ForgetError.unknown(unknown.map(name => Text(name))) }

  // A recipe that can't be read stops every prune, so there has to be a way to forget it.
  store.in_order(known.filter(name => asked.has(name)).filter_map(name => {
    target.listing(name) catch io.Error(_) { Listing { name, summary: none } }
  }))
}
