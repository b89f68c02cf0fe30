import system { FakeDisk }
import ./store { StoreError }

with Fs, Disk, FileInfo, FileControl = FakeDisk.new()

const small = Settings { chunk_size: 64, container_size: 512 }

test "a store keeps its settings, and can be given them again if they're damaged" {
  expect store.open("store") fails StoreError.not_a_store
  run("store", small)
  expect store.open("store").settings == small

  io.save("store/settings", "these aren't the settings")
  expect store.open("store") fails StoreError.damaged_settings
  io.remove("store/settings")
  run("store", small)
  expect store.open("store").settings == small
}

// What a folder can hold, and whether a store that's half made or has lost its settings could.
table Leftovers      | paths: Str                              | is_from_store: Bool {
  nothing            | ""                                      | true
  half_made          | "containers/"                           | true
  unused             | "containers/ backups/"                  | true
  only_empty_backups | "containers/ backups/monday"            | true
  interrupted        | "containers/.00000001.5be6b533e58c2c80.saving~ backups/" | true
  used               | "containers/00000001 backups/monday"    | true
  used_with_a_stray  | "containers/00000001 containers/README backups/" | true
  without_recipes    | "containers/00000001"                   | true
  own_empty_backups  | "backups/"                              | false
  own_backups        | "backups/photos.tar"                    | false
  own_containers     | "containers/web/Dockerfile"             | false
  own_both           | "containers/web.img backups/photos.tar" | false
  beside_a_store     | "containers/00000001 backups/monday letter" | false
}

test "a store is made only where a store left all that's there" {
  leftovers = each(Leftovers.all)
  for path in leftovers.paths.words() {
    match path.strip_suffix("/") {
      some(name) => io.make_folders("store/{name}")
      none => Fs.files["store/{path}"] = []
    }
  }

  if leftovers.is_from_store {
    run("store", small)
  } else {
    before = io.list_names("store")
    expect run("store", small) fails InitError.not_empty
    expect io.list_names("store") == before
  }
}
