import system { FakeDisk }
import ./harness { blank_summary, new_store }
import ./recipe { Summary }

with Fs, Disk, FileInfo, FileControl = FakeDisk.new()

fn recipe_numbered(number: Size) -> Recipe {
  location = container.Location { container: 1, offset: 2, size: 3, fingerprint: 4 }
  Recipe {
    stretches: [recipe.Stretch(1, 5, Set.of([Size(1)]), [location])],
    summary: Summary { ..blank_summary, number, cap: 1, usage: recipe.Usage { size: 3 } },
  }
}

fn Store.save(self, name: BackupName, saved: Recipe) {
  harness.save_recipe(self, name, saved.stretches, saved.summary)
}

test "a long recipe reads back from several parts" {
  store = new_store()
  short = recipe_numbered(1)
  location = short.stretches[0].locations[0]
  stretches = List.filled_by(5, cap => recipe.Stretch(cap, 0, Set(), List.filled(1500, location)))
  long = Recipe { ..short, stretches }
  store.save("long", long)
  expect store.open_recipe("long").part_count() == 3
  expect store.read_recipe("long") == long
}

test "containers are listed by number, without stray files, and can't be replaced" {
  store = new_store()
  for id in [100_000_000, 99_999_999, 1] {
    store.save_container(OpenContainer(id), () => {})
  }

  for stray in ["README", "2"] { io.save("store/containers/{stray}", "stray") }
  expect store.container_ids() == [1, 99_999_999, 100_000_000]
  expect store.save_container(OpenContainer(1), () => {}) fails io.Error { reason: :exists, .. }
}

test "recipes read back, and are listed in the order that they were made" {
  store = new_store()
  store.save("thursday", recipe_numbered(1))
  store.save("friday", recipe_numbered(2))
  expect store.read_recipe("friday") == recipe_numbered(2)
  expect store.read_recipe("monday") fails StoreError.no_such_backup
  expect store.backups().map(listing => copy listing.name) == ["thursday", "friday"]
}

type FileName = Text
  where 1 <= it.size <= 200 and it != "." and it != ".." and not it.has('/') and not it.has(0)

test "a listing has just the files that could be asked for by name" (drawn: FileName) {
  name = each("", ".", "\r") + drawn
  is_folder = each(false, true)
  store = new_store()
  if is_folder {
    io.make_folders("store/backups/{name}")
  } else {
    io.save("store/backups/{name}", "")
  }

  is_backup = not is_folder and BackupName.of(copy name) is not none
  expected: List<Listing> = if is_backup { [Listing { name, summary: none }] } else { [] }
  expect store.backups() == expected
}

test "a recipe can't be replaced" {
  store = new_store()
  store.save("monday", recipe_numbered(1))
  expect store.save("monday", recipe_numbered(2)) fails io.Error { reason: :exists, .. }

  expect store.read_recipe("monday") == recipe_numbered(1)
}

test "a recipe with any byte changed is refused" {
  store = new_store()
  store.save("monday", recipe_numbered(1))
  contents = io.read("store/backups/monday")
  for at in 0..contents.size {
    var changed = copy contents
    changed[at] ^= 1
    io.save("store/backups/monday", changed)
    expect store.read_recipe("monday") fails StoreError.damaged_recipe
  }
}

test is_backup_name {
  "2027-01-06 03:00" => true
  "études.tar"       => true
  ""                 => false
  ".."               => false
  "a/b"              => false
  "a\nb"             => false
}
