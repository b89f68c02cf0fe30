// Saves a file under a name that's free, a piece at a time. The pieces aren't buffered.
import file_changes { PendingFile }
import io
import system { FileId, OpenFile }

pub unique type NewFile {
  file: FileId,
  path: Text,
  size: Size = 0,
  pub readonly contents: ProofOnly<List<u8>> = proof_only([]),
}
  claim @size == @contents.size

pub fn NewFile.add(edit self, piece: [u8]) {
  claim if succeeds { @contents == old @contents + piece }
  claim if succeeds { OpenFile.write_at returned _ }
  claim before OpenFile.write_at(_, at, data) { at == old @contents.size and data == piece }
  claim never uses files except [OpenFile.write_at]

  @file.write_at(@size, piece) catch reason { fail io.Error { path: @path, reason } }
  @size += piece.size
  @contents = proof_only(@contents + piece)
}

// The file appears whole and durable once `fill` has returned, and not at all if that fails.
pub fn save<T: Owned, E>(
  folder: io.Folder,
  name: Str,
  fill: fn(edit NewFile) -> T fails E | io.Error,
) -> T fails E | io.Error {
  // It never replaces a file, whoever calls it.
  claim before file_changes.with_uncommitted_file_in(_, saved, chosen, _) {
    saved == name and chosen.overwrite is :nothing
  }

  claim never uses files except [file_changes.with_uncommitted_file_in, PendingFile.commit, fill]

  claim if succeeds { PendingFile.commit returned _ }

  options = file_changes.SaveOptions { mode: 0o666, overwrite: :nothing }
  file_changes.with_uncommitted_file_in(folder, name, options, pending => {
    var file = NewFile { file: pending.file, path: folder.name_of(name) }
    result = fill(edit file)
    pending.commit()
    result
  })
}
