// A disk on which part of one file can't be read. It counts the reads of every container.
import io
import system { OpenFile }

pub type BadSector {
  spoiled: io.Stat,
  containers: List<io.Stat>,
  start: Int,
  end: Int,
  pub readonly reads: Int = 0,
  pub readonly bytes_read: Int = 0,
}

// The bytes from `start` up to `end` in the container with this file name can't be read.
pub fn BadSector.new(name: Str, start: Int, end: Int) -> BadSector {
  BadSector {
    spoiled: io.stat("store/containers/{name}") else panic("{name} is missing"),
    containers: io.list("store/containers").map(entry => entry.stat),
    start,
    end,
  }
}

pub BadSector is Disk {
  forward open, open_like, open_to_change, open_above, save_target, draft, draft_in_turn, draft_like
  forward create_to_replace, publish, copy_range, read_at_yielding, write_at, sync, sync_yielding
  forward resize, reserve, truncate_and_reopen, size, stat_file, lock, is_locked, sync_parent
  forward unlink, keep_open, free_space, close, real_path

  // Like the real one, a read that reaches the sector fails, and doesn't say how far it got.
  fn read_at(edit self, file: OpenFile, at: Int, edit into: [u8]) -> Disk.read_at {
    :ok(found) = Disk.stat_file(file) else panic("the file is closed")
    :ok(count) = Disk.read_at(file, at, edit into) else panic("the fake disk failed")
    if not @containers.any(one => one.is_same_file(found)) { return :ok(count) }

    is_spoiled = found.is_same_file(@spoiled) and at < @end and @start < at + count
    @reads += 1
    @bytes_read += if is_spoiled { max(@start - at, 0) } else { count }
    if is_spoiled { :failed(:other) } else { :ok(count) }
  }
}
