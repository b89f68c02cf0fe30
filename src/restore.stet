// Writes a backup out, checking each chunk before it's written and the whole at the end. One thread
// fetches segments, several check and hash them, and one writes them in order.
import cores
import io
import sha256 { Sha256 }
import tasks
import ./chunker { ByteCount }
import ./fetching { Cost, Fetcher, RestoreError, Segment, Sequel }
import ./output
import ./recipe { RecipeFile }
import ./store { Store }

const checker_count = 3

// The most segments that have been fetched and not yet written.
const max_in_flight = 32
const max_bytes_in_flight = max_in_flight * fetching.max_segment_size  // This limits huge chunks.

// A segment's bytes, up to any damaged chunk. `hashed` is a hash before and after they were added.
data Checked { bytes: List<u8>, hashed: (Sha256, Sha256)? = none, sequel: Sequel }

// Reuses `buffer` for the result's bytes.
fn check(segment: Segment, take buffer: List<u8>) -> Checked {
  var checked = Checked { bytes: buffer, sequel: segment.sequel }
  checked.bytes.clear()
  checked.bytes.reserve_exact(segment.size().round_up(64 << 10))
  for chunk in segment.chunks {
    if not chunk.location.is_intact(chunk.bytes.value) {
      checked.sequel = :failed(:damaged_container(chunk.location.container))
      break
    }

    checked.bytes.extend(chunk.bytes.value)
  }

  if segment.checkpoint is some(before) {
    var after = before
    after.add(checked.bytes)
    checked.hashed = (before, after)
  }

  checked
}

// Adds these bytes to `digest`. Their hash is used only if it began from that very state, so the
// result is the output's true SHA-256 whatever the recipe's checkpoints say.
fn Checked.add_to(self, edit digest: Sha256) {
  if @hashed is some((before, after)) and before.save_state() == digest.save_state() {
    digest = after
  } else {
    digest.add(@bytes)
  }
}

fn write_in_order<E>(
  expected: [u8; 32],
  next: fn() -> Checked fails E,
  write: fn(take List<u8>) fails io.Error,
) -> Cost fails E | io.Error | RestoreError {
  var digest = Sha256()
  loop {
    checked = next()
    checked.add_to(edit digest)
    write(take checked.bytes)
    match checked.sequel {
      :more => {}
      :failed(reason) => fail reason
      :finished(_) if digest.digest() != expected => fail RestoreError.wrong_digest
      :finished(cost) => return cost
    }
  }
}

const fetched = tasks.Notify.new()
const next_checked = tasks.Notify.new()
const written = tasks.Notify.new()

// A segment with its number, and a buffer for its bytes.
data Job { number: Size, segment: Segment, buffer: List<u8> }

locked port Line = InFlight {
  has_room,
  put_job,
  end_jobs,
  take_job,
  put_checked,
  take_checked,
  give_back,
}

type InFlight {
  spare_buffers: List<List<u8>> = List.filled(max_in_flight, []),
  jobs: Deque<Job?> = Deque(),  // A none tells a checker to stop.
  checked: Map<Size, Checked> = Map(),
  fetched_count: Size = 0,
  next_to_write: Size = 0,
  unwritten_bytes: Int = 0,
}

fn InFlight.has_room(self) -> Bool {
  not @spare_buffers.is_empty() and @unwritten_bytes < max_bytes_in_flight
}

fn InFlight.put_job(edit self, take segment: Segment) {
  @unwritten_bytes += segment.size()
  @jobs.push_back(Job { number: @fetched_count, segment, buffer: @spare_buffers.pop() else [] })
  @fetched_count += 1
  fetched.wake_all()
}

fn InFlight.end_jobs(edit self) {
  for _ in 0..checker_count { @jobs.push_back(none) }
  fetched.wake_all()
}

fn InFlight.take_job(edit self) -> Job?? { @jobs.pop_front() }

fn InFlight.put_checked(edit self, number: Size, take checked: Checked) {
  @checked[number] = checked
  if number == @next_to_write { next_checked.wake_all() }
}

fn InFlight.take_checked(edit self) -> Checked? {
  checked = try @checked.swap_remove(@next_to_write)
  @next_to_write += 1
  checked
}

fn InFlight.give_back(edit self, take buffer: List<u8>) {
  @unwritten_bytes -= buffer.size
  @spare_buffers.push(if buffer.size <= 2 * fetching.max_segment_size { buffer } else { [] })
  written.wake_all()
}

fn fetch_all(source: Store, wanted: RecipeFile, window: ByteCount) {
  var fetcher = Fetcher(source, wanted, window), has_more = true
  while has_more {
    segment = fetcher.next_segment()
    has_more = segment.sequel is :more
    if not written.wait_until(forever, () => Line.has_room()) { fail NoAnswer {} }
    Line.put_job(segment)
  }

  Line.end_jobs()
}

fn check_all() {
  loop {
    :ok(next) = take fetched.wait_for_item(() => Line.take_job()) else fail NoAnswer {}
    job = take next else return
    Line.put_checked(job.number, check(job.segment, take job.buffer))
  }
}

fn wait_for_checked() -> Checked {
  :ok(checked) = take next_checked.wait_for_item(() => Line.take_checked()) else fail NoAnswer {}
  checked
}

fn write_all(expected: [u8; 32], out: Path?) -> Cost {
  var cost = Cost {}
  output.write_to(out, write => {
    cost = write_in_order(expected, wait_for_checked, (take bytes) => {
      write(bytes)
      Line.give_back(bytes)
    })
  })

  cost
}

// Writes to the file `out`, or to standard output if there's none.
pub fn run(source: Store, wanted: RecipeFile, window: ByteCount, out: Path?) -> Cost {
  with Line = InFlight {} {
    (_, cost) = tasks.all(
      () => cores.each(2 + checker_count, core => match core {
        0 => {}  // This core's other task writes.
        1 => fetch_all(source, wanted, window)
        else => check_all()
      }),
      () => write_all(wanted.summary.sha256, out),
    )

    cost
  }
}
