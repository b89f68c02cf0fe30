// Writes a restore's output as `io.save_or_print` does, but a plain file is written quicker, as a
// SparseFile. A resume writes in place instead (see resumed_file.stet).
import file_changes
import file_details
import io
import ./sparse_file { SparseFile, fill_while_syncing }

pub fn write_to<E>(out: Path?, fill: fn(fn([u8]) fails io.Error) fails E | io.Error)
    fails E | io.Error {
  claim never uses files except [try_plain_file, io.save_or_print, SparseFile.add]

  if out is some(path) and try_plain_file(path, fill) { return }
  io.save_or_print(out, fill)
}

// Returns false, without calling `fill`, for a link, a pipe or a device, or if the file can't be
// begun.
fn try_plain_file<E>(path: Path, fill: fn(fn([u8]) fails io.Error) fails E | io.Error) -> Bool
    fails E | io.Error {
  name = (path.name() else return false).text()
  if not path.display().ends_with(name) { return false }
  if io.stat_no_follow(path) is some(found) and found.kind is not :file { return false }

  // This handle is good for that one name, so the program's limits needn't list the folder.
  :ok(parent) = take FileInfo.open_parent(path, :manage) else return false
  var has_begun = false
  {
    folder = file_details.folder_of(io.File.of(parent, ""))
    options = file_changes.SaveOptions { mode: 0o666 }
    file_changes.with_uncommitted_file_in(folder, name, options, draft => {
      has_begun = true
      var sparse = SparseFile(draft.file)
      fill_while_syncing(draft.file, path, fill, piece => sparse.add(piece))
      sparse.grow_to_size() catch reason { fail io.error(path, reason) }
      draft.commit()
    })
  } catch io.Error(failure) {
    if has_begun { fail io.error(path, failure.reason) }
  }

  has_begun
}
