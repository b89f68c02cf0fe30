// Carries a backup's input through its stages in batches, so that each stage can have a core. A
// few batches go round and round, and they're all of the input that's in memory.
import io
import sha256 { Sha256 }
import tasks
import ./chunker { Chunker }
import ./container { Chunk }
import ./input { Input }

const batch_size = 256 << 10
const batch_count = 8

// A batch's buffer has this much room at its front for the chunk that the last one left unfinished.
const headroom = 64 << 10

data Cut { size: Size, fingerprint: u64 }

// Its bytes are buffer[start..end]. Once it has been cut, they're whole chunks.
pub type Batch {
  buffer: List<u8> = [],
  start: Size = 0,
  end: Size = 0,
  cuts: List<Cut> = [],
  pub readonly is_last: Bool = false,
  pub readonly digest: Sha256 = Sha256(),  // Of the input up to the end of this batch.
}
  claim @start <= @end <= @buffer.size

pub fn Batch.bytes(self) -> [u8] { @buffer[@start..@end] }

pub spec fn Batch.is_cut(self) -> Bool { @cuts.sum(cut => cut.size) == @end - @start }

pub fn Batch.chunks(self) -> List<Chunk> {
  claim if @is_cut() { result.flat_map(chunk => chunk.bytes) == @bytes() }

  var chunks = List<Chunk>(), at = @start
  for done, cut in @cuts {
    invariant at == @start + @cuts[..done].sum(each => each.size) and @start <= at <= @buffer.size
    invariant chunks.flat_map(chunk => chunk.bytes) == @buffer[@start..at]

    chunks.push(Chunk { bytes: @buffer[at..at + cut.size], fingerprint: cut.fingerprint })
    at += cut.size
  }

  chunks
}

fn Batch.fill(edit self, edit source: Input, room: Size, size: Size) {
  claim if succeeds {
    any Input.fill(_, into) returned count {
      @bytes() == into.first_items(count) and @is_last == (count < into.size)
    }
  }

  claim Input.fill.calls.size <= 1

  (@start, @end) = (0, 0)
  if @buffer.size != room + size { @buffer = List.filled(room + size, 0) }
  count = source.fill(edit @buffer[room..])
  (@start, @end, @is_last) = (room, room + count, count < size)
}

// `unfinished` is the start of a chunk whose end hasn't been seen yet.
type Cutter { chunker: Chunker, unfinished: List<u8> = [] }

fn Cutter.cut(edit self, edit batch: Batch) {
  // No input is lost, repeated or moved where batches join.
  claim batch.bytes() + @unfinished == old @unfinished + (old batch).bytes()
  claim batch.is_cut() and batch.is_last == old batch.is_last
  claim if batch.is_last { @unfinished.is_empty() }

  searched = @unfinished.size
  if searched <= batch.start {
    batch.buffer[batch.start - searched..batch.start].copy_from(@unfinished)
    batch.start -= searched
  } else {
    @unfinished.extend(batch.bytes())
    if not batch.is_last and @chunker.first_chunk_size(@unfinished, searched) is none {
      batch.cuts.clear()
      batch.end = batch.start
      return
    }

    swap(edit @unfinished, edit batch.buffer)
    (batch.start, batch.end) = (0, batch.buffer.size)
  }

  uncut = batch.buffer[batch.start..batch.end]
  cuts = fingerprinted(@chunker.cut(uncut, searched, batch.is_last))
  size = cuts.sum(cut => cut.size)
  @unfinished.clear()
  @unfinished.extend(uncut[size..])
  (batch.cuts, batch.end) = (cuts, batch.start + size)
}

// Comparing a chunk with the one before it is quicker than hashing it, in a run of zeros.
fn fingerprinted(chunks: [[u8]]) -> List<Cut> {
  claim result.size == chunks.size
  claim every at, cut in result {
    cut.size == chunks[at].size and cut.fingerprint == container.fingerprint_of(chunks[at])
  }

  claim result.sum(cut => cut.size) == chunks.flat_map(chunk => chunk).size

  var cuts = List<Cut>(), fingerprint: u64 = 0
  for at, chunk in chunks {
    invariant cuts.size == at and (at == 0 or fingerprint == cuts[at - 1].fingerprint)

    if at == 0 or chunk != chunks[at - 1] { fingerprint = container.fingerprint_of(chunk) }
    cuts.push(Cut { size: chunk.size, fingerprint })
  }

  cuts
}

pub type Stage = reading | cutting | hashing | packing

const arrived = tasks.Notify.new()

pub locked port Conveyor = Queues { take_next, pass_on }

// The batches that are waiting for each stage. They leave in the order that they came.
pub type Queues { waiting: List<Deque<Batch>> }
  claim @waiting.size == Stage.all.size

pub fn Queues.new() -> Queues {
  var waiting = List.filled(Stage.all.size, Deque<Batch>())
  for _ in 0..batch_count { waiting[Int(Stage.reading)].push_back(Batch {}) }
  Queues { waiting }
}

pub fn Queues.take_next(edit self, stage: Stage) -> Batch? {
  claim every at, queue in old @waiting {
    taken = if at == Int(stage) and result is some(batch) { [batch] } else { [] }
    identical(queue.items(), taken + @waiting[at].items())
  }

  @waiting[Int(stage)].pop_front()
}

pub fn Queues.pass_on(edit self, stage: Stage, take batch: Batch) {
  claim every at, queue in old @waiting {
    added = if at == (Int(stage) + 1) % Stage.all.size { [batch] } else { [] }
    identical(@waiting[at].items(), queue.items() + added)
  }

  next = (Int(stage) + 1) % @waiting.size
  @waiting[next].push_back(batch)
  arrived.derive(next).wake_all()
}

// Calls `work` on each batch as it reaches `stage`, until the input ends. Fails with `NoAnswer` if
// it's canceled, as it is when another stage fails.
pub fn run_stage<E>(stage: Stage, work: fn(edit Batch) fails E) fails E | NoAnswer {
  loop {
    :ok(next) = take arrived.derive(Int(stage)).wait_for_item(() => Conveyor.take_next(stage))
      else fail NoAnswer {}
    var batch = next
    work(edit batch)
    is_last = batch.is_last
    Conveyor.pass_on(stage, batch)
    if is_last { return }
  }
}

// Reads standard input if there's no file.
pub fn read_batches(file: io.File?) {
  var source = Input(file)
  run_stage(:reading, (edit batch) => batch.fill(edit source, headroom, batch_size))
}

pub fn cut_batches(chunker: Chunker) {
  var cutter = Cutter { chunker }
  run_stage(:cutting, (edit batch) => cutter.cut(edit batch))
}

pub fn hash_batches() {
  var digest = Sha256()
  run_stage(:hashing, (edit batch) => {
    claim digest.is_after_add(old digest, batch.bytes())
    claim identical(batch, Batch { ..old batch, digest })

    digest.add(batch.bytes())
    batch.digest = digest
  })
}
