// Writes a restore's output as `io.save_or_print` does, but a plain file is written quicker: it's
// sent to the disk as it grows, and long runs of zeros are left as holes. A resumed restore adds to
// its file in the same way, but in place.
import file_changes
import file_details
import io
import system { FileId, FsError, OpenFile }
import tasks

// A hole is left wherever an aligned span of this size is all zeros.
const hole_size = 16 << 10
const zeros: List<u8> = List.filled(hole_size, 0)

// How long the disk rests between one sync of the growing file and the next.
const sync_pause = 5ms

pub fn write_to<E>(out: Path?, fill: fn(fn([u8]) fails io.Error) fails E | io.Error)
    fails E | io.Error {
  claim never uses files except [try_plain_file, io.save_or_print, SparseFile.add]

  if out is some(path) and try_plain_file(path, fill) { return }
  io.save_or_print(out, fill)
}

// Returns false, without calling `fill`, for a link, a pipe or a device, or if the file can't be
// begun.
fn try_plain_file<E>(path: Path, fill: fn(fn([u8]) fails io.Error) fails E | io.Error) -> Bool
    fails E | io.Error {
  name = (path.name() else return false).text()
  if not path.display().ends_with(name) { return false }
  if io.stat_no_follow(path) is some(found) and found.kind is not :file { return false }

  // This handle is good for that one name, so the program's limits needn't list the folder.
  :ok(parent) = take FileInfo.open_parent(path, :manage) else return false
  var has_begun = false
  {
    folder = file_details.folder_of(io.File.of(parent, ""))
    options = file_changes.SaveOptions { mode: 0o666 }
    file_changes.with_uncommitted_file_in(folder, name, options, draft => {
      has_begun = true
      var sparse = SparseFile { file: draft.file }
      fill_while_syncing(draft.file, path, fill, piece => sparse.add(piece))
      sparse.grow_to_size() catch reason { fail io.error(path, reason) }
      draft.commit()
    })
  } catch io.Error(failure) {
    if has_begun { fail io.error(path, failure.reason) }
  }

  has_begun
}

// Gives `add` each piece that `fill` makes, while another task sends `file` to the disk.
fn fill_while_syncing<E>(
  file: FileId,
  path: Path,
  fill: fn(fn([u8]) fails io.Error) fails E | io.Error,
  add: fn([u8]) fails FsError,
) fails E | io.Error {
  tasks.all(
    () => {
      fill(piece => {
        add(piece) catch reason { fail io.error(path, reason) }
        _ = tasks.yield_now()  // Lets the next sync begin.
      })

      tasks.cancel_siblings()
    },
    () => keep_syncing(file, path),
  )
}

// Adds to `file`, which has `start` bytes. Whatever stops this, the file holds no bytes but those
// and the first of the ones that it was given, unless another program changes it.
pub fn add_to<E>(
  file: io.File,
  path: Path,
  start: Size,
  kept_mark: Mark?,
  fill: fn(fn([u8]) fails io.Error) fails E | io.Error,
) fails E | io.Error | LostWrites {
  claim never uses files except [
    SparseFile.add_in_place,
    SparseFile.check_whole,
    keep_syncing,
    io.File.sync,
    Disk.truncate_and_reopen,
    fill,
  ]

  claim if succeeds { io.File.sync returned _ }

  id = file.handle.id()
  var sparse = SparseFile { file: id, start, size: start }, mark = kept_mark
  fill_while_syncing(id, path, fill, piece => sparse.add_in_place(piece, edit mark)) catch e {
    sync_or_cut_back(file, start)
    fail e
  }

  sync_or_cut_back(file, start)
  sparse.check_whole(mark) catch reason { fail file.error(reason) }
}

// The last byte that isn't zero in some part of a file. If another program cuts the file, our next
// write gives it its size back, with zeros in place of what was lost. But a cut that loses anything
// but zeros loses the file's last mark too.
pub data Mark { at: Size, byte: u8 } where byte != 0

// `piece` is at `offset` in the file.
pub fn Mark.last_in(piece: [u8], offset: Size) -> Mark? {
  (_, end) = try spans_to_write(piece, offset).last()  // This skips long runs of zeros quickly.
  at = try piece[..end].find_last_where(byte => byte != 0)
  Mark { at: offset + at, byte: piece[at] }
}

fn Mark.check(self, file: FileId) {
  if file.read_exact(@at, 1) != [@byte] { fail FsError.changed }
}

pub data LostWrites { good_size: Size }

pub LostWrites is Shown {
  fn text(self) -> LogLine {
    "the disk failed to save the output; cut that back to {@good_size} bytes before you resume it"
  }
}

// After a failed sync, bytes that never reached the disk still read back, so the next resume would
// keep them. This sync fails too if an earlier one did.
fn sync_or_cut_back(file: io.File, start: Size) {
  file.sync() catch e {
    if Disk.truncate_and_reopen(file.handle, start) is :failed(_) {
      fail LostWrites { good_size: start }
    }

    fail e
  }
}

// A file that ended at `start`, so that it reads as zeros wherever it hasn't been written since.
pub type SparseFile {
  file: FileId,
  pub readonly start: Size = 0,
  size: Size = 0,
  pub readonly contents: ProofOnly<List<u8>> = proof_only([]),  // From `start` on.
}
  claim @size == @start + @contents.size

fn SparseFile.add(edit self, piece: [u8]) {
  claim if succeeds { @contents == old @contents + piece }

  // Each write puts a part of the piece where it belongs, and only zeros are left unwritten.
  claim before OpenFile.write_at(_, at, data) { appears_at(piece, data, at - old @size) }
  claim if succeeds {
    every at, byte in piece { byte == 0 or was_written(old @size + at) }
  }

  spans = spans_to_write(piece, @size)
  for done, (start, end) in spans {
    invariant every at in 0..piece.size {
      if covers(spans[..done], at) { was_written(@size + at) }
    }

    @file.write_at(@size + start, piece[start..end])
  }

  @size += piece.size
  @contents = proof_only(@contents + piece)
}

// The file's size is all that tells the next resume where to begin, so it has to take in each hole.
fn SparseFile.add_in_place(edit self, piece: [u8], edit mark: Mark?) {
  claim if succeeds { @contents == old @contents + piece }
  claim if succeeds and not piece.is_empty() {
    was_written(@size - 1) or last OpenFile.resize(_, size) returned _ and size == @size
  }

  offset = @size
  @check_size()
  @add(piece)
  if piece.last() == 0 { @grow_to_size() }

  // The file may have been cut since that check, or between two of the writes.
  if mark is some(last) { last.check(@file) }
  for (start, end) in spans_to_write(piece, offset) {
    next = Mark.last_in(piece[start..end], offset + start) else continue
    next.check(@file)
    mark = next
  }
}

fn SparseFile.check_whole(self, mark: Mark?) {
  if mark is some(last) { last.check(@file) }
  @check_size()
}

fn SparseFile.check_size(self) {
  if @file.size() != @size { fail FsError.changed }
}

spec fn was_written(position: Int) -> Bool {
  any OpenFile.write_at(_, at, data) returned _ { at <= position < at + data.size }
}

// A hole at the end isn't part of the file until this is called, or more is written.
fn SparseFile.grow_to_size(self) {
  claim if succeeds {
    last OpenFile.resize(_, size) returned _ and size == @start + @contents.size
  }

  @file.resize(@size)
}

// Runs until it's canceled.
fn keep_syncing(file: FileId, path: Path) {
  while tasks.sleep(sync_pause) is :woke {
    // Each runs to its end, so that the commit's sync can't be taken for one that began earlier.
    if tasks.uncanceled(forever, () => Disk.sync_yielding(file, false)) is :failed(reason) {
      fail io.error(path, reason)
    }
  }
}

spec fn covers(spans: [(Size, Size)], at: Int) -> Bool {
  any (start, end) in spans { start <= at < end }
}

// Returns the start and end of each part of `piece` that isn't a hole, if it goes at `offset`.
fn spans_to_write(piece: [u8], offset: Size) -> List<(Size, Size)> {
  claim every (start, end) in result { start < end <= piece.size }
  claim every at, byte in piece { byte == 0 or covers(result, at) }

  var spans = List<(Size, Size)>(), start = 0, at = 0
  while at < piece.size {
    invariant 0 <= start <= at <= piece.size

    end = min(at + hole_size - (offset + at) % hole_size, piece.size)
    if piece[at..end] == zeros[..end - at] {
      if start < at { spans.push((start, at)) }
      start = end
    }

    at = end
  }

  if start < at { spans.push((start, at)) }
  spans
}
