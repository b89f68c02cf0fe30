import system { FakeDisk }
import ./harness { blank_summary, new_store }

with Fs, Disk, FileInfo, FileControl = FakeDisk.new()

const small = Settings { chunk_size: 64, container_size: 512 }

test "a store keeps its settings, and can be given them again if they're damaged" {
  expect open("store") fails StoreError.not_a_store
  create("store", small)
  expect open("store").settings == small

  io.save("store/settings", "these aren't the settings")
  expect open("store") fails StoreError.damaged_settings
  io.remove("store/settings")
  create("store", small)
  expect open("store").settings == small
}

// What a folder can hold, and whether a store that's half made or has lost its settings could.
table Leftovers      | paths: Str                              | is_from_store: Bool {
  nothing            | ""                                      | true
  half_made          | "containers/"                           | true
  unused             | "containers/ backups/"                  | true
  only_empty_backups | "containers/ backups/monday"            | true
  interrupted        | "containers/.00000001.5be6b533e58c2c80.saving~ backups/" | true
  used               | "containers/00000001 backups/monday"    | true
  used_with_a_stray  | "containers/00000001 containers/README backups/" | true
  without_recipes    | "containers/00000001"                   | true
  own_empty_backups  | "backups/"                              | false
  own_backups        | "backups/photos.tar"                    | false
  own_containers     | "containers/web/Dockerfile"             | false
  own_both           | "containers/web.img backups/photos.tar" | false
  beside_a_store     | "containers/00000001 backups/monday letter" | false
}

test "a store is made only where a store left all that's there" {
  leftovers = each(Leftovers.all)
  for path in leftovers.paths.words() {
    match path.strip_suffix("/") {
      some(name) => io.make_folders("store/{name}")
      none => Fs.files["store/{path}"] = []
    }
  }

  if leftovers.is_from_store {
    create("store", small)
  } else {
    before = io.list_names("store")
    expect create("store", small) fails StoreError.not_empty
    expect io.list_names("store") == before
  }
}

fn recipe_numbered(number: Size) -> Recipe {
  location = container.Location { container: 1, offset: 2, size: 3, fingerprint: 4 }
  Recipe {
    stretches: [recipe.Stretch(1, 5, Set.of([Size(1)]), [location])],
    summary: Summary { ..blank_summary, number, cap: 1, usage: recipe.Usage { size: 3 } },
  }
}

fn Store.save(self, name: BackupName, saved: Recipe) {
  harness.save_recipe(self, name, saved.stretches, saved.summary)
}

test "a long recipe reads back from several parts" {
  store = new_store()
  short = recipe_numbered(1)
  location = short.stretches[0].locations[0]
  stretches = List.filled_by(5, cap => recipe.Stretch(cap, 0, Set(), List.filled(1500, location)))
  long = Recipe { ..short, stretches }
  store.save("long", long)
  expect store.open_recipe("long").part_count() == 3
  expect store.read_recipe("long") == long
}

test "containers are listed by number, without stray files, and can't be replaced" {
  store = new_store()
  for id in [100_000_000, 99_999_999, 1] {
    store.save_container(OpenContainer(id), () => {})
  }

  for stray in ["README", "2"] { io.save("store/containers/{stray}", "stray") }
  expect store.container_ids() == [1, 99_999_999, 100_000_000]
  expect store.save_container(OpenContainer(1), () => {}) fails io.Error { reason: :exists, .. }
}

test "recipes read back, and are listed in the order that they were made" {
  store = new_store()
  store.save("thursday", recipe_numbered(1))
  store.save("friday", recipe_numbered(2))
  expect store.read_recipe("friday") == recipe_numbered(2)
  expect store.read_recipe("monday") fails StoreError.no_such_backup
  expect store.backups().map(listing => copy listing.name) == ["thursday", "friday"]
}

type FileName = Text
  where 1 <= it.size <= 200 and it != "." and it != ".." and not it.has('/') and not it.has(0)

test "a listing has just the files that could be asked for by name" (drawn: FileName) {
  name = each("", ".", "\r") + drawn
  is_folder = each(false, true)
  store = new_store()
  if is_folder {
    io.make_folders("store/backups/{name}")
  } else {
    io.save("store/backups/{name}", "")
  }

  is_backup = not is_folder and BackupName.of(copy name) is not none
  expected: List<Listing> = if is_backup { [Listing { name, summary: none }] } else { [] }
  expect store.backups() == expected
}

test "a recipe can't be replaced" {
  store = new_store()
  store.save("monday", recipe_numbered(1))
  expect store.save("monday", recipe_numbered(2)) fails io.Error { reason: :exists, .. }

  expect store.read_recipe("monday") == recipe_numbered(1)
}

test "a recipe with any byte changed is refused" {
  store = new_store()
  store.save("monday", recipe_numbered(1))
  contents = io.read("store/backups/monday")
  for at in 0..contents.size {
    var changed = copy contents
    changed[at] ^= 1
    io.save("store/backups/monday", changed)
    expect store.read_recipe("monday") fails StoreError.damaged_recipe
  }
}

test is_backup_name {
  "2027-01-06 03:00" => true
  "études.tar"       => true
  ""                 => false
  ".."               => false
  "a/b"              => false
  "a\nb"             => false
}
