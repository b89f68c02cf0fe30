// Writes a backup out, checking each chunk before it's written and the whole at the end. One thread
// fetches segments, several check and hash them, and one writes them in order.
import cores
import file_changes { PendingFile }
import io
import sha256 { Sha256 }
import system { OpenFile }
import tasks
import xxh
import ./chunker { ByteCount }
import ./destination { DestinationError }
import ./fetching { Fetched, Fetcher, Segment, Sequel }
import ./metering { Cost }
import ./output
import ./reading { SpanReader }
import ./recipe { RecipeFile }
import ./restore_error { RestoreError }
import ./resumed_file { ResumedFile }
import ./resuming { Kept }
import ./sparse_file { SparseFile }
import ./store { Store }

const checker_count = 3

// The most segments that have been fetched and not yet written.
const max_in_flight = 32
const max_bytes_in_flight = max_in_flight * fetching.max_segment_size  // This limits huge chunks.

// A segment's bytes, up to any damaged chunk. `hashed` is a hash before and after they were added.
type Checked {
  bytes: List<u8>,
  hashed: (Sha256, Sha256)?,
  sequel: Sequel,
  chunks: ProofOnly<List<Fetched>>,
}
  // It has only whole chunks, each of which matches its checksum.
  claim @bytes == @chunks.flat_map(chunk => chunk.bytes.value)
  claim every chunk in @chunks { is_intact(chunk) }
  claim if @hashed is some((before, after)) { after.is_after_add(before, @bytes) }

spec fn is_intact(chunk: Fetched) -> Bool {
  xxh.xxh64(chunk.bytes.value, 0) == chunk.location.fingerprint
}

// Reuses `buffer` for the result's bytes.
fn check(segment: Segment, take buffer: List<u8>) -> Checked {
  // It stops at the first damaged chunk, and nowhere else.
  claim result.chunks.is_prefix_of(segment.chunks)
  claim match segment.chunks.get(result.chunks.size) {
    some(next) => not is_intact(next) and result.sequel is :failed(_)
    none => identical(result.sequel, segment.sequel)
  }

  var bytes = buffer, sequel = segment.sequel
  bytes.clear()
  bytes.reserve_exact(segment.size().round_up(64 << 10))
  spec var passed = 0
  for at, chunk in segment.chunks {
    invariant passed == at and bytes == segment.chunks[..at].flat_map(each => each.bytes.value)

    if not chunk.location.is_intact(chunk.bytes.value) {
      sequel = :failed(:damaged_container(chunk.location.container))
      break
    }

    bytes.extend(chunk.bytes.value)
    spec passed += 1
  }

  var hashed: (Sha256, Sha256)? = none
  if segment.checkpoint is some(before) {
    var after = before
    after.add(bytes)
    hashed = (before, after)
  }

  Checked { bytes, hashed, sequel, chunks: proof_only(segment.chunks[..passed]) }
}

// SHA-256's own proofs stop at this many bytes, which is an exbibyte.
const max_hashed = 1 << 60

// What has been written so far.
type Written { digest: Sha256 = Sha256(), bytes: ProofOnly<List<u8>> = proof_only([]) }
  // The hash is true to the output, whatever the recipe's checkpoints say.
  claim if @bytes.size < max_hashed { @digest.has_input(@bytes) }

// A segment's own hash is used only if it began from the very state that this one has reached.
fn Written.add<E>(edit self, checked: Checked, write: fn([u8]) fails E) fails E {
  claim if succeeds { @bytes == old @bytes + checked.bytes }

  write(checked.bytes)
  spec var start = @digest
  if checked.hashed is some((before, after)) and before.save_state() == @digest.save_state() {
    proof if @bytes.size < max_hashed {
      before.restore_inverts_save(@digest, @digest.save_state(), @bytes)
    }

    spec start = before
    @digest = after
  } else {
    @digest.add(checked.bytes)
  }

  proof if @bytes.size + checked.bytes.size < max_hashed {
    @digest.add_appends_input(start, @bytes, checked.bytes)
  }

  @bytes = proof_only(@bytes + checked.bytes)
}

fn Written.has_sha256(self, expected: [u8; 32]) -> Bool {
  claim if @bytes.size < max_hashed { result == (sha256.sha256_of(@bytes) == expected) }

  @digest.digest() == expected
}

// Whether all that has been written has this SHA-256.
spec fn has_written(expected: [u8; 32]) -> Bool {
  last Written.add(all, _, _) returned _ and has_sha256(all.bytes, expected)
}

spec fn has_sha256(bytes: [u8], expected: [u8; 32]) -> Bool {
  bytes.size >= max_hashed or sha256.sha256_of(bytes) == expected
}

// `reuse` is given each segment's buffer once that has been written.
fn write_in_order<E>(
  expected: [u8; 32],
  next: fn() -> Checked fails E,
  write: fn([u8]) fails E | io.Error,
  reuse: fn(take List<u8>),
  before: Written = Written {},
) -> Cost fails E | io.Error | RestoreError {
  var so_far = copy before
  loop {
    checked = next()
    so_far.add(checked, write)
    Checked { bytes, sequel, .. } = take checked
    reuse(bytes)
    match sequel {
      :more => {}
      :failed(reason) => fail reason
      :finished(_) if not so_far.has_sha256(expected) => fail RestoreError.wrong_digest
      :finished(cost) => return cost
    }
  }
}

const fetched = tasks.Notify.new()
const next_checked = tasks.Notify.new()
const written = tasks.Notify.new()

// A segment with its number, and a buffer for its bytes.
data Job { number: Size, segment: Segment, buffer: List<u8> }

locked port Line = InFlight {
  has_room,
  put_job,
  end_jobs,
  take_job,
  put_checked,
  take_checked,
  give_back,
}

type InFlight {
  spare_buffers: List<List<u8>> = List.filled(max_in_flight, []),
  jobs: Deque<Job?> = Deque(),  // A none tells a checker to stop.
  checked: Map<Size, Checked> = Map(),
  fetched_count: Size = 0,
  next_to_write: Size = 0,
  unwritten_bytes: Int = 0,
}

fn InFlight.has_room(self) -> Bool {
  not @spare_buffers.is_empty() and @unwritten_bytes < max_bytes_in_flight
}

fn InFlight.put_job(edit self, take segment: Segment) {
  @unwritten_bytes += segment.size()
  @jobs.push_back(Job { number: @fetched_count, segment, buffer: @spare_buffers.pop() else [] })
  @fetched_count += 1
  fetched.wake_all()
}

fn InFlight.end_jobs(edit self) {
  for _ in 0..checker_count { @jobs.push_back(none) }
  fetched.wake_all()
}

fn InFlight.take_job(edit self) -> Job?? { @jobs.pop_front() }

fn InFlight.put_checked(edit self, number: Size, take checked: Checked) {
  @checked[number] = checked
  if number == @next_to_write { next_checked.wake_all() }
}

fn InFlight.take_checked(edit self) -> Checked? {
  checked = try @checked.swap_remove(@next_to_write)
  @next_to_write += 1
  checked
}

fn InFlight.give_back(edit self, take buffer: List<u8>) {
  @unwritten_bytes -= buffer.size
  @spare_buffers.push(if buffer.size <= 2 * fetching.max_segment_size { buffer } else { [] })
  written.wake_all()
}

fn fetch_all(source: Store, wanted: RecipeFile, window: ByteCount, kept_size: Size) {
  claim Fetcher.new.calls.size <= 1
  claim before Fetcher.new(_, _, _, given) { given == kept_size }

  var fetcher = Fetcher(source, wanted, window, kept_size), has_more = true
  while has_more {
    segment = fetcher.next_segment()
    has_more = segment.sequel is :more
    if not written.wait_until(forever, () => Line.has_room()) { fail NoAnswer {} }
    Line.put_job(segment)
  }

  Line.end_jobs()
}

fn check_all() {
  loop {
    :ok(next) = take fetched.wait_for_item(() => Line.take_job()) else fail NoAnswer {}
    job = take next else return
    Line.put_checked(job.number, check(job.segment, take job.buffer))
  }
}

// Runs `write` while other threads fetch and check the segments that end beyond `kept_size`. The
// caller provides the Line, since one that was provided here wouldn't reach `write`.
fn while_fetching<E>(
  source: Store,
  wanted: RecipeFile,
  window: ByteCount,
  kept_size: Size,
  write: concurrent fn() -> Cost fails E,
) -> Cost fails E | NoAnswer {
  (_, cost) = tasks.all(
    () => cores.each(2 + checker_count, core => match core {
      0 => {}  // This core's other task writes.
      1 => fetch_all(source, wanted, window, kept_size)
      else => check_all()
    }),
    () => write(),
  )

  cost
}

fn wait_for_checked() -> Checked {
  :ok(checked) = take next_checked.wait_for_item(() => Line.take_checked()) else fail NoAnswer {}
  checked
}

fn write_all(expected: [u8; 32], out: Path?) -> Cost {
  claim if succeeds { has_written(expected) }
  claim if succeeds {
    last wait_for_checked returned checked and checked.sequel is :finished(cost) and cost == result
  }

  // A file isn't replaced until then, and until it has been given every segment.
  claim before PendingFile.commit(_) {
    has_written(expected)
      and SparseFile.add.calls.size == Written.add.calls.size
      and SparseFile.add never failed
      and SparseFile.grow_to_size returned _
  }

  claim before SparseFile.grow_to_size(sparse) { sparse.start == 0 }

  // Nothing goes into it but the bytes of a checked segment.
  claim before SparseFile.add(_, piece) {
    last wait_for_checked returned checked and piece == checked.bytes
  }

  var cost = Cost {}
  output.write_to(out, write => {
    cost = write_in_order(expected, wait_for_checked, write, (take bytes) => Line.give_back(bytes))
  })

  cost
}

// Writes to the file `out`, or to standard output if there's none.
pub fn run(source: Store, wanted: RecipeFile, window: ByteCount, out: Path?) -> Cost {
  // A restore succeeds only if what it wrote has the backup's SHA-256.
  claim if succeeds { has_written(wanted.summary.sha256) }
  claim if succeeds {
    any write_all(_, _) returned cost { cost == result }
  }

  // It reads containers only in the way that the cost counts.
  claim never uses files except [
    SpanReader.open,
    SpanReader.read,
    RecipeFile.read_part,
    output.write_to,
  ]

  claim never uses SpanReader.read except [Fetcher.next_segment]

  with Line = InFlight {} {
    while_fetching(source, wanted, window, 0, () => write_all(wanted.summary.sha256, out))
  }
}

fn write_rest(expected: [u8; 32], file: io.File, path: Path, kept: Kept) -> Cost {
  claim if succeeds { has_written(expected) and io.File.sync returned _ }
  claim before Written.add(so_far, _, _) { kept.whole.is_prefix_of(so_far.bytes) }

  // The bytes that the file had are never written over, or cut off.
  claim before OpenFile.write_at(_, at, _) { at >= kept.size() }
  claim before OpenFile.resize(_, size) { size >= kept.size() }
  claim before Disk.truncate_and_reopen(_, size) { size == kept.size() }

  // It's given what it lacks of every checked segment, and nothing else.
  claim if succeeds {
    SparseFile.add.calls.size == Written.add.calls.size and SparseFile.add never failed
  }

  claim before SparseFile.add(_, piece) {
    last wait_for_checked returned checked
      and last Kept.missing_from(_, given) returned missing
      and given == checked.bytes
      and piece == missing
  }

  var cost = Cost {}, rest = copy kept, resumed = ResumedFile(file, path, kept.size(), kept.mark)
  before = Written { digest: kept.digest, bytes: kept.whole }
  resumed.add_all(write => {
    cost = write_in_order(
      expected,
      wait_for_checked,
      piece => write(rest.missing_from(piece)),
      (take bytes) => Line.give_back(bytes),
      before,
    )
  })

  Cost { ..cost, bytes_restored: cost.bytes_restored - kept.partial.size }
}

// Adds what the file at `path` lacks.
pub fn resume(source: Store, wanted: RecipeFile, window: ByteCount, path: Path) -> Cost {
  claim if succeeds { has_written(wanted.summary.sha256) }

  // It opens a container only by the call that requires it to be needed.
  claim never uses Store.open_container except [Fetcher.fetch]
  claim never uses SpanReader.read except [Fetcher.next_segment]
  claim never uses files except [
    resuming.open,
    destination.is_hard_link_into,
    resuming.read_kept,
    SpanReader.open,
    SpanReader.read,
    RecipeFile.read_part,
    ResumedFile.add_all,
  ]

  // It goes no further with a file of the store's, and fetches from where the file really ends.
  claim before resuming.read_kept(_, _) { destination.is_hard_link_into returned false }
  claim before while_fetching(_, _, _, kept_size, _) {
    last resuming.read_kept returned found and kept_size == found.size()
  }

  file = resuming.open(path)
  if destination.is_hard_link_into(source, file) { fail DestinationError.in_store }

  kept = resuming.read_kept(file, wanted)
  with Line = InFlight {} {
    while_fetching(source, wanted, window, kept.size(), () => {
      write_rest(wanted.summary.sha256, file, path, kept)
    })
  }
}
