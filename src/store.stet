// A store's folder. Each file in it appears whole, and is never changed in place.
//
//     settings                    a block with the Settings
//     containers/00000001         a sealed container
//     containers/00000002.pruned  one that has been rewritten
//     backups/NAME                a backup's recipe
//
// A rewritten container has another name so that a restore can tell it without a read. If both
// names are there, the plain one counts.
//
// The store's path may come to mean another store while a command runs. So its folders are opened
// once, and each file is reached through those.
import bytes { Bytes }
import file_changes { PendingFile }
import file_trees
import io
import ./block
import ./chunker { ByteCount }
import ./compacting { Compacted }
import ./container { ContainerId, OpenContainer }
import ./links { Link }
import ./new_file { NewFile }
import ./order { Listing }
import ./recipe { Recipe, RecipeFile, Stretch }
import ./subfolder { Subfolder }

pub data Settings { chunk_size: ByteCount, container_size: ByteCount }

Settings is Bytes

pub table StoreError | message: LogLine {
  not_a_store        | "there's no store in that folder; make one with init"
  damaged_settings   | "the store's settings file is damaged; remove it, and run init again"
  moved              | "the store was moved or replaced as the command began"
  name_taken         | "there's already a backup with that name"
  no_such_backup     | "there's no backup with that name"
  damaged_recipe     | "a backup's recipe is damaged"
}

pub StoreError is Shown {
  fn text(self) -> LogLine { @message }
}

// It becomes the name of a file, and hidden names are left to temporary files.
pub type BackupName = Text
  where is_backup_name(it),
    "can't be empty, begin with a dot, or have a slash or a control character"

fn is_backup_name(name: Str) -> Bool {
  not name.is_empty()
    and not name.starts_with(".")
    and name.bytes.all(byte => byte != '/' and byte >= ' ' and byte != 0x7f)
}

pub type Store {
  path: Path,
  top: io.Folder,
  containers: Subfolder,
  recipes: Subfolder,
  pub readonly settings: Settings,
}

// Fails with `exists` if the store has its settings already.
pub fn save_settings(top: io.Folder, settings: Settings) {
  top.save_new("settings", block.of(bytes.encode(settings)))
}

pub fn open(path: Path) -> Store {
  top = io.Folder.open_to_edit(path) catch io.Error { reason: :missing, .. } {
    fail StoreError.not_a_store
  }

  file = subfolder.open_file_in(top, "{path}/settings") catch io.Error { reason: :missing, .. } {
    fail StoreError.not_a_store
  }

  found = block.read_last(file) else fail StoreError.damaged_settings
  settings = bytes.try_decode<Settings>(found.payload) else fail StoreError.damaged_settings
  containers = Subfolder(top, "{path}/containers")
  recipes = Subfolder(top, "{path}/backups")
  Store { path, top, containers, recipes, settings }
}

// Whether `path` is inside the store. It fails if the store's own path has come to mean another.
pub fn Store.encloses(self, path: Path) -> Bool {
  is_within = io.is_within(path, @path)
  if not (io.stat(@path) is some(now) and @top.stat() is some(held) and now.is_same_file(held)) {
    fail StoreError.moved
  }

  is_within
}

// Whether this is one of the store's files, by whatever name it was found.
pub fn Store.has_file(self, found: io.Stat) -> Bool {
  entries = @top.list() + @containers.folder().list() + @recipes.folder().list()
  entries.any(entry => entry.stat.is_same_file(found))
}

// Commands that change the store take turns by this lock. Readers need none, since a file that
// they've opened never changes.
pub fn Store.lock(self) -> io.Lock { @top.lock() }

// These two are for messages.
pub fn Store.container_path(self, id: ContainerId) -> Text { @containers.name_of(file_name(id)) }

pub fn Store.rewritten_path(self, id: ContainerId) -> Text {
  @containers.name_of(rewritten_name(id))
}

pub fn file_name(id: ContainerId) -> Text { id.zero_pad(8) }

const rewritten_suffix = ".pruned"

fn rewritten_name(id: ContainerId) -> Text { "{file_name(id)}{rewritten_suffix}" }

// `file` is from `open_container`.
pub fn is_rewritten(file: io.File) -> Bool { file.name.ends_with(rewritten_suffix) }

// Oldest first.
pub fn Store.container_ids(self) -> List<ContainerId> {
  Set.of(@containers.folder().list_names().filter_map(id_of)).keys().sorted()
}

// Returns none if no container's file has this name.
pub fn id_of(name: Str) -> ContainerId? {
  digits = name.trim_suffix(rewritten_suffix)
  id = try Size.of(try digits.parse_digits(10))
  if file_name(id) == digits { id } else { none }
}

// A rewrite saves the new name before it removes the old, so trying them in this order can't miss.
pub fn Store.open_container(self, id: ContainerId) -> io.File {
  @containers.open(file_name(id)) catch io.Error { reason: :missing, .. } {
    @open_rewritten(id) else fail @containers.error(file_name(id), :missing)
  }
}

pub fn Store.open_rewritten(self, id: ContainerId) -> io.File? {
  some(@containers.open(rewritten_name(id))) catch io.Error { reason: :missing, .. } { none }
}

// `on_written` is called once the container's memory is free, which is before it's durable.
pub fn Store.save_container(self, take filled: OpenContainer, on_written: fn()) {
  claim if succeeds { new_file.save(name: file_name(filled.id)) returned _ }
  claim before new_file.save(folder, _, _) { @containers.is_held_by(folder) }

  // The file has each chunk at its location.
  claim before PendingFile.commit(_) {
    any OpenContainer.seal(_, file) returned _ { filled.is_laid_out_in(file.contents) }
  }

  var rest = filled
  new_file.save(@containers.folder(), file_name(rest.id), (edit file) => {
    rest.seal(edit file)
    on_written()
  })
}

// The old file may come back after a power cut, until `sync_containers`.
pub fn Store.replace_container(self, compacted: Compacted) {
  // The old file isn't removed until the new one is durable.
  claim before io.Folder.remove(_, _, _) {
    any io.Folder.save(folder, name, saved, _, durable) returned _ {
      durable
        and saved == compacted.contents
        and @containers.is_held_by(folder)
        and name == rewritten_name(compacted.id)
    }
  }

  @containers.folder().save(rewritten_name(compacted.id), compacted.contents)
  @containers.folder().remove(file_name(compacted.id), durable: false)
}

// This isn't durable until `sync_containers`.
pub fn Store.remove_container(self, id: ContainerId) {
  @containers.folder().remove(rewritten_name(id), durable: false)
  @containers.folder().remove(file_name(id), durable: false)
}

// Removes a rewritten file that the plain one hides. That may have only just been put back.
pub fn Store.remove_spare(self, id: ContainerId) {
  @containers.open(file_name(id)).sync()
  @sync_containers()
  @containers.folder().remove(rewritten_name(id), durable: false)
}

pub fn Store.sync_containers(self) { @containers.folder().sync() }

pub fn Store.has_backup(self, name: BackupName) -> Bool { @recipes.folder().exists(name) }

// Folders and hidden files aren't backups.
pub fn Store.backup_names(self) -> List<BackupName> {
  @recipes.folder()
    .list_names()
    .filter_map(name => BackupName.of(copy name))
    .filter(name => not @is_folder(name))
}

// One that can't be looked at is left to fail when it's read.
fn Store.is_folder(self, name: Str) -> Bool {
  @recipes.is_folder(name) catch _ { false }
}

// Those among the backups' names.
pub fn Store.symbolic_links(self) -> List<Link> {
  links.among(@recipes.folder(), @recipes.own_name())
    .filter(link => is_backup_name(link.name) and not @is_folder(link.name))
}

// Returns none if the backup has been forgotten since its name was listed.
pub fn Store.listing(self, name: BackupName) -> Listing? {
  claim if succeeds and result is some(found) { found.name == name }

  file = @recipes.open(name) catch io.Error { reason: :missing, .. } {
    if @recipes.folder().stat(name)?.kind == :link { fail @recipes.error(name, :missing) }
    return none
  }

  Listing { name, summary: recipe.read_summary(file) }
}

// Oldest first. It reads only the recipes whose names begin with `prefix`.
pub fn Store.backups(self, prefix: Str = "") -> List<Listing> {
  claim if succeeds {
    order.is_oldest_first(result) and every listing in result { listing.name.starts_with(prefix) }
  }

  names = @backup_names().filter(name => name.starts_with(prefix))
  order.oldest_first(names.filter_map(name => @listing(name)))
}

// This isn't durable until `sync_recipes`.
pub fn Store.remove_recipe(self, name: Str) { @recipes.folder().remove(name, durable: false) }

pub fn Store.sync_recipes(self) { @recipes.folder().sync() }

pub fn Store.open_recipe(self, name: BackupName) -> RecipeFile {
  file = @recipes.open(name) catch io.Error { reason: :missing, .. } {
    fail StoreError.no_such_backup
  }

  recipe.open(file) else fail StoreError.damaged_recipe
}

pub fn Store.read_recipe(self, name: BackupName) -> Recipe {
  file = @open_recipe(name)
  var stretches = List<Stretch>()
  for number in 0..file.part_count() {
    found = file.read_part(number) else fail StoreError.damaged_recipe
    stretches.append(found.stretches)
  }

  Recipe { stretches, summary: file.summary }
}

// Saves the recipe that `fill` writes. The backup exists from the moment that its recipe does.
pub fn Store.save_recipe<T: Owned, E>(
  self,
  name: BackupName,
  fill: fn(edit NewFile) -> T fails E | io.Error,
) -> T fails E | io.Error {
  claim if succeeds { new_file.save(name: name) returned _ }
  claim before new_file.save(folder, _, _) { @recipes.is_held_by(folder) }
  claim before PendingFile.commit(_) {
    any io.Folder.sync(folder, below) returned _ { @containers.is_held_by(folder) and below == "" }
  }

  new_file.save(@recipes.folder(), name, (edit file) => {
    outcome = fill(edit file)

    // It may share a container from a run that was killed before that container's name was synced.
    @sync_containers()
    outcome
  })
}

// Removes the temporary files of the store's own saves. The caller holds the lock, so those were
// all killed.
pub fn Store.remove_unfinished(self) {
  remove_unfinished_in(@top, name => name == "settings")
  remove_unfinished_in(@containers.folder(), name => id_of(name) is not none)
  remove_unfinished_in(@recipes.folder(), is_backup_name)
}

fn remove_unfinished_in(folder: io.Folder, is_ours: fn(Str) -> Bool) {
  for name in folder.list_names() {
    if not (intended_name(name) is some(intended) and is_ours(intended)) { continue }
    if folder.stat(name)?.kind == :file { folder.remove(name) }
  }
}

// Returns the NAME of a temporary file, which is named as in .NAME.5be6b533e58c2c80.saving~.
fn intended_name(name: Str) -> Str? {
  if not file_trees.is_unfinished(name) { return none }
  (try (try name.strip_prefix(".")).strip_suffix(".saving~")).cut_last('.').0
}
