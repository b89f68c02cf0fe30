// Adds to a resume's file in place, and notices if another program cuts it meanwhile.
import io
import system { FsError, OpenFile }
import ./sparse_file { SparseFile, fill_while_syncing, spans_to_write, was_written }

// The last byte that isn't zero in some part of a file. If another program cuts the file, our next
// write gives it its size back, with zeros in place of what was lost. But a cut that loses anything
// but zeros loses the file's last mark too.
pub data Mark { at: Size, byte: u8 } where byte != 0

// `piece` is at `offset` in the file.
pub fn Mark.last_in(piece: [u8], offset: Size) -> Mark? {
  (_, end) = try spans_to_write(piece, offset).last()  // This skips long runs of zeros quickly.
  at = try piece[..end].find_last_where(byte => byte != 0)
  Mark { at: offset + at, byte: piece[at] }
}

pub data LostWrites { good_size: Size }

pub LostWrites is Shown {
  fn text(self) -> LogLine {
    "the disk failed to save the output; cut that back to {@good_size} bytes before you resume it"
  }
}

pub type ResumedFile {
  file: read io.File,
  path: Path,
  sparse: SparseFile,
  mark: Mark?,  // The file's last, unless it's all zeros.
}

// `file` has `size` bytes, and `mark` is the last among those.
pub fn ResumedFile.new(file: io.File, path: Path, size: Size, mark: Mark?) -> ResumedFile {
  ResumedFile { file, path, sparse: SparseFile(file.handle.id(), size), mark }
}

// Adds each piece that `fill` makes. Whatever stops this, the file holds no bytes but the ones that
// it had and the first of those that it was given, unless another program changes it.
pub fn ResumedFile.add_all<E>(edit self, fill: fn(fn([u8]) fails io.Error) fails E | io.Error)
    fails E | io.Error | LostWrites {
  claim never uses files except [
    ResumedFile.add,
    ResumedFile.check_whole,
    sparse_file.keep_syncing,
    io.File.sync,
    Disk.truncate_and_reopen,
    fill,
  ]

  claim if succeeds { io.File.sync returned _ }

  fill_while_syncing(@sparse.file, copy @path, fill, piece => @add(piece)) catch e {
    @sync_or_cut_back()
    fail e
  }

  @sync_or_cut_back()
  @check_whole() catch reason { fail @file.error(reason) }
}

// The file's size is all that tells the next resume where to begin, so it has to take in each hole.
fn ResumedFile.add(edit self, piece: [u8]) {
  claim if succeeds { @sparse.contents == old @sparse.contents + piece }
  claim if succeeds and not piece.is_empty() {
    was_written(@sparse.size - 1)
      or last OpenFile.resize(_, size) returned _ and size == @sparse.size
  }

  offset = @sparse.size
  @check_size()
  @sparse.add(piece)
  if piece.last() == 0 { @sparse.grow_to_size() }

  // The file may have been cut since that check, or between two of the writes.
  @check_mark()
  for (start, end) in spans_to_write(piece, offset) {
    next = Mark.last_in(piece[start..end], offset + start) else continue
    @mark = next
    @check_mark()
  }
}

fn ResumedFile.check_whole(self) {
  @check_mark()
  @check_size()
}

fn ResumedFile.check_mark(self) {
  mark = @mark else return
  if @sparse.file.read_exact(mark.at, 1) != [mark.byte] { fail FsError.changed }
}

fn ResumedFile.check_size(self) {
  if @sparse.file.size() != @sparse.size { fail FsError.changed }
}

// After a failed sync, bytes that never reached the disk still read back, so the next resume would
// keep them. This sync fails too if an earlier one did.
fn ResumedFile.sync_or_cut_back(self) {
  @file.sync() catch e {
    if Disk.truncate_and_reopen(@file.handle, @sparse.start) is :failed(_) {
      fail LostWrites { good_size: @sparse.start }
    }

    fail e
  }
}
