// Keeps a restore from writing over the store that it reads.
import file_details
import io
import ./store { Store }

pub table DestinationError | message: LogLine {
  in_store                 | "the output can't be inside the store"
  dangling                 | "the output is a link to a file that doesn't exist"
}

pub DestinationError is Shown {
  fn text(self) -> LogLine { @message }
}

// Whether a file that's saved at `path` would be in the store. A pipe has no place to compare.
pub fn is_inside(source: Store, path: Path) -> Bool {
  match io.stat(path) {
    some(found) => if found.kind is not :file { return false }

    // A save would follow a link to nothing, but `encloses` doesn't.
    none => if io.stat_no_follow(path) is not none { fail DestinationError.dangling }
  }

  source.encloses(path)
}

// Whether `file` is a hard link to one of the store's own, so that a write in place would damage
// that.
pub fn is_hard_link_into(source: Store, file: io.File) -> Bool {
  file_details.metadata_of(file).links >= 2 and source.has_file(file.stat())
}
