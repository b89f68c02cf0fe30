// Reads a backup's chunks as the lookahead plans, and hands them out in order, a segment at a time.
import io
import sha256 { Sha256 }
import ./chunker { ByteCount }
import ./container { Location }
import ./gap_cache { GapCache, Opened }
import ./lookahead { Visit, Window }
import ./metering { Cost, MeteredReader }
import ./reading { SpanReader }
import ./recipe { RecipeFile }
import ./recipe_cursor { RecipeCursor }
import ./restore_error { RestoreError }
import ./store { Store }

// Where a recipe has no checkpoint to end a segment, one ends once it has this many bytes.
pub const max_segment_size = 320 << 10

// Bytes that were read from `location`, and haven't been checked.
pub data Fetched { location: Location, bytes: Frozen<List<u8>> }

// What comes after a segment. A failure travels in line, so that what's before it is written first.
pub type Sequel = more | finished(Cost) | failed(RestoreError)

// `checkpoint` is what the recipe gives as the hash of all that's before these chunks.
pub data Segment { checkpoint: Sha256?, chunks: List<Fetched> = [], sequel: Sequel = :more }

pub fn Segment.size(self) -> Int { @chunks.sum(chunk => chunk.location.size) }

// A chunk in the window. It's `cut_off` if its container's file ends too soon.
type Awaited = unread | cut_off | unreadable(Frozen<io.Error>) | held(Frozen<List<u8>>)

pub type Fetcher {
  cursor: RecipeCursor,  // It's at the first chunk that's beyond the window.
  window: Window,
  waiting: Deque<Awaited> = Deque(),  // One for each chunk in the window.
  reader: MeteredReader,
  gaps: GapCache,
  fetched_size: Size = 0,  // Of the chunks that have been handed out.
}
  claim every location in @window.locations { @cursor.needs(location.container) }

// It skips the whole chunks in the backup's first `kept_size` bytes.
pub fn Fetcher.new(
  source: Store,
  wanted: RecipeFile,
  window: ByteCount,
  kept_size: Size = 0,
) -> Fetcher {
  Fetcher {
    cursor: RecipeCursor(wanted, kept_size),
    window: Window(window),
    reader: MeteredReader(source),
    gaps: GapCache(source.settings.chunk_size),
  }
}

// Call this until the segment's sequel isn't `:more`.
pub fn Fetcher.next_segment(edit self) -> Segment {
  claim @fetched_size == old @fetched_size + result.chunks.sum(chunk => chunk.location.size)

  // It finishes only at the end of the recipe, and with the whole cost.
  claim if result.sequel is :finished(cost) { cost == @reader.cost(@fetched_size) and @is_at_end() }

  // So a read that fails is counted too.
  claim never uses SpanReader.read except [MeteredReader.read]

  var segment = Segment { checkpoint: @cursor.take_checkpoint_within(@fetched_size) }
  segment.sequel = @gather(edit segment.chunks) catch e {
    match e {
      RestoreError(reason) => Sequel.failed(reason)
      io.Error(reason) => Sequel.failed(:unreadable(reason))
    }
  }

  segment
}

spec fn Fetcher.is_at_end(self) -> Bool { @window.is_empty() and @cursor.is_at_end() }

fn Fetcher.gather(edit self, edit chunks: List<Fetched>) -> Sequel {
  limit = @fetched_size + max_segment_size
  while @fetched_size < limit and not @cursor.has_checkpoint_within(@fetched_size) {
    @fill_window()
    if @window.is_empty() { return :finished(@reader.cost(@fetched_size)) }
    if @window.take_visit() is some(visit) { @fetch(visit) }

    location = @window.pop()
    match take @waiting.pop_front() {
      some(:held(bytes)) => chunks.push(Fetched { location, bytes })
      some(:cut_off) => fail RestoreError.damaged_container(location.container)
      some(:unreadable(reason)) => fail RestoreError.unreadable(reason.value)
      else => panic("no visit fetched this chunk")
    }

    @fetched_size += location.size
  }

  :more
}

fn Fetcher.fill_window(edit self) {
  claim if succeeds and @window.is_empty() { @is_at_end() }

  while @cursor.find_next() and @window.try_push(@cursor.peek()) {
    @cursor.advance()
    @waiting.push_back(:unread)
  }
}

// Reads from the first of a visit's chunks to the last, and adds them to `waiting`. If that fails,
// the fault may lie between them, so each is read by itself, up to any that can't be.
fn Fetcher.fetch(edit self, visit: Visit) {
  proved require @cursor.needs(visit.container)
  claim before Store.open_container(_, id) { id == visit.container }

  Opened { moved, has_read_table } = take @gaps.open(edit @reader, visit.container)
  var start = Int.max_value(), end = 0
  for position in visit.positions {
    place = moved.place(@window.location(position))
    start = min(start, place.offset)
    end = max(end, place.end())
  }

  // The read of a table may have brought the chunks too.
  is_read = has_read_table and @reader.spans.covers(start, end)
    or @reader.read_or_hunt_for_fault(visit.container, start, end)

  for position in visit.positions {
    location = @window.location(position)
    (at, place) = (position - @window.first, moved.place(location))
    if not is_read and @reader.spans.chunk(place) is none {
      @reader.read(visit.container, place.offset, place.end()) catch reason {
        @waiting[at] = :unreadable(Frozen.of(reason))
        return
      }
    }

    // A run of one chunk, as of zeros, is held once.
    @waiting[at] = if at > 0 and @window.location(position - 1) == location {
      @waiting[at - 1]
    } else if @reader.spans.chunk(place) is some(stored) {
      :held(Frozen.of(copy stored))
    } else {
      :cut_off
    }
  }
}
