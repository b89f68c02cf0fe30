// A store's folder. Each file in it appears whole, and is never changed or removed afterward.
//
//     settings             a block with the Settings
//     containers/00000001  a sealed container
//     backups/NAME         a backup's recipe
import bytes { Bytes }
import file_trees
import io
import ./block
import ./chunker { ByteCount }

pub data Settings { chunk_size: ByteCount, container_size: ByteCount }

Settings is Bytes

pub table StoreError | message: LogLine {
  not_a_store        | "there's no store in that folder; make one with init"
  already_a_store    | "there's already a store in that folder"
  not_empty          | "that folder has other files in it"
  damaged_settings   | "the store's settings file is damaged; remove it, and run init again"
}

pub StoreError is Shown {
  fn text(self) -> LogLine { @message }
}

pub type Store { folder: Path, pub readonly settings: Settings }

// This also finishes a store that was half made, or that has lost its settings.
pub fn create(folder: Path, settings: Settings) {
  io.make_folders(folder)
  names = finished_names(folder)
  if names.has("settings") { fail StoreError.already_a_store }
  if names.any(name => name != "containers" and name != "backups") { fail StoreError.not_empty }

  io.make_private_folders("{folder}/containers")
  io.make_private_folders("{folder}/backups")
  var contents = List<u8>()
  block.append(edit contents, bytes.encode(settings))
  io.save_new("{folder}/settings", contents) catch io.Error { reason: :exists, .. } {
    fail StoreError.already_a_store
  }
}

pub fn open(folder: Path) -> Store {
  file = io.open("{folder}/settings") catch io.Error { reason: :missing, .. } {
    fail StoreError.not_a_store
  }

  found = block.read_last(file) else fail StoreError.damaged_settings
  settings = bytes.try_decode<Settings>(found.payload) else fail StoreError.damaged_settings
  Store { folder, settings }
}

// Leaves out the temporary files of saves that are under way, or were killed.
fn finished_names(folder: Path) -> List<Text> {
  io.list_names(folder).filter(name => not file_trees.is_unfinished(name))
}
