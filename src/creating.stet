// Makes a store, in a folder that has nothing of anybody else's.
import file_details
import file_trees
import io
import ./store { Settings }
import ./subfolder { Subfolder }

pub table InitError | message: LogLine {
  already_a_store   | "there's already a store in that folder"
  not_empty         | "that folder has other files in it"
}

pub InitError is Shown {
  fn text(self) -> LogLine { @message }
}

// This also finishes a store that was half made, or that has lost its settings.
pub fn run(path: Path, settings: Settings) {
  top = io.Folder.open_or_create(path)
  names = finished_names(top)
  if names.has("settings") { fail InitError.already_a_store }
  if not names.is_empty() and not is_left_by_store(top, path, names) { fail InitError.not_empty }

  make_private_folder(top, "containers")
  make_private_folder(top, "backups")
  store.save_settings(top, settings) catch io.Error { reason: :exists, .. } {
    fail InitError.already_a_store
  }
}

// One that's already there, perhaps as a link, keeps its permissions.
fn make_private_folder(top: io.Folder, name: Str) {
  top.make_folders(name, mode: 0o700) catch io.Error { reason: :link, .. } { return }
  if file_details.metadata_in(top, name) is some(found) and (found.mode & 0o077) != 0 {
    Log.line(
      "The folder {top.name_of(name)} should be private, but it's open to other users. Run chmod 700 on it."
    )
  }
}

// People have folders of their own with these two names. A store makes `containers` first, and that
// stays empty until it has a container.
fn is_left_by_store(top: io.Folder, path: Path, names: [Text]) -> Bool {
  if names != ["containers"] and names != ["backups", "containers"] { return false }
  held = finished_names(Subfolder(top, "{path}/containers").folder())
  held.is_empty() or held.any(name => store.id_of(name) is not none)
}

// Leaves out the temporary files of saves that are under way, or were killed.
fn finished_names(folder: io.Folder) -> List<Text> {
  folder.list_names().filter(name => not file_trees.is_unfinished(name))
}
