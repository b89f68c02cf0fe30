// Writes a restore's plain file quickly, whether it's new or resumed. Long runs of zeros are left
// as holes, and the file is sent to the disk as it grows.
import io
import system { FileId, FsError, OpenFile }
import tasks

// A hole is left wherever an aligned span of this size is all zeros.
pub const hole_size = 16 << 10
const zeros: List<u8> = List.filled(hole_size, 0)

// How long the disk rests between one sync of the growing file and the next.
pub const sync_pause = 5ms

// A file that ended at `start`, so that it reads as zeros wherever it hasn't been written since.
pub type SparseFile {
  pub readonly file: FileId,
  pub readonly start: Size,
  pub readonly size: Size,
  pub readonly contents: ProofOnly<List<u8>> = proof_only([]),  // From `start` on.
}
  claim @size == @start + @contents.size

pub fn SparseFile.new(file: FileId, start: Size = 0) -> SparseFile {
  SparseFile { file, start, size: start }
}

pub fn SparseFile.add(edit self, piece: [u8]) {
  claim if succeeds { @contents == old @contents + piece }

  // Each write puts a part of the piece where it belongs, and only zeros are left unwritten.
  claim before OpenFile.write_at(_, at, data) { appears_at(piece, data, at - old @size) }
  claim if succeeds {
    every at, byte in piece { byte == 0 or was_written(old @size + at) }
  }

  spans = spans_to_write(piece, @size)
  for done, (start, end) in spans {
    invariant every at in 0..piece.size {
      if covers(spans[..done], at) { was_written(@size + at) }
    }

    @file.write_at(@size + start, piece[start..end])
  }

  @size += piece.size
  @contents = proof_only(@contents + piece)
}

pub spec fn was_written(position: Int) -> Bool {
  any OpenFile.write_at(_, at, data) returned _ { at <= position < at + data.size }
}

// A hole at the end isn't part of the file until this is called, or more is written.
pub fn SparseFile.grow_to_size(self) {
  claim if succeeds {
    last OpenFile.resize(_, size) returned _ and size == @start + @contents.size
  }

  @file.resize(@size)
}

spec fn covers(spans: [(Size, Size)], at: Int) -> Bool {
  any (start, end) in spans { start <= at < end }
}

// Returns the start and end of each part of `piece` that isn't a hole, if it goes at `offset`.
pub fn spans_to_write(piece: [u8], offset: Size) -> List<(Size, Size)> {
  claim every (start, end) in result { start < end <= piece.size }
  claim every at, byte in piece { byte == 0 or covers(result, at) }

  var spans = List<(Size, Size)>(), start = 0, at = 0
  while at < piece.size {
    invariant 0 <= start <= at <= piece.size

    end = min(at + hole_size - (offset + at) % hole_size, piece.size)
    if piece[at..end] == zeros[..end - at] {
      if start < at { spans.push((start, at)) }
      start = end
    }

    at = end
  }

  if start < at { spans.push((start, at)) }
  spans
}

// Gives `add` each piece that `fill` makes, while another task sends `file` to the disk.
pub fn fill_while_syncing<E>(
  file: FileId,
  path: Path,
  fill: fn(fn([u8]) fails io.Error) fails E | io.Error,
  add: fn([u8]) fails FsError,
) fails E | io.Error {
  tasks.all(
    () => {
      fill(piece => {
        add(piece) catch reason { fail io.error(path, reason) }
        _ = tasks.yield_now()  // Lets the next sync begin.
      })

      tasks.cancel_siblings()
    },
    () => keep_syncing(file, path),
  )
}

// Runs until it's canceled.
fn keep_syncing(file: FileId, path: Path) {
  while tasks.sleep(sync_pause) is :woke {
    // Each runs to its end, so that the commit's sync can't be taken for one that began earlier.
    if tasks.uncanceled(forever, () => Disk.sync_yielding(file, false)) is :failed(reason) {
      fail io.error(path, reason)
    }
  }
}
