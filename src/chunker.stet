// Cuts input into chunks at boundaries that its content chooses, so that an insertion or a
// deletion changes only the chunks around it.
import splitmix

// A size that the user chooses. The limit of a tebibyte is beyond what memory could hold.
pub type ByteCount = Int where 1 <= it <= 1 << 40

// The rolling hash shifts left by one bit for each byte, so it forgets a byte after this many.
const hash_window = 64

// The search tests its place in the input once for this many bytes.
const unrolled = 32
const prefetch_distance = 2048

// Changing these numbers would move every boundary, and new backups would share nothing with old.
const gear: List<u64> =
  List.filled_by(256, byte => splitmix.mix(u64(byte + 1) *% splitmix.increment))

pub data Chunker { average_size: ByteCount }

// Only the input's last chunk can be smaller than this.
pub fn Chunker.min_size(self) -> Size { max(@average_size / 4, 1) }

pub fn Chunker.max_size(self) -> Size { @average_size * 8 }

// Returns the size of the chunk that `input` begins with, or none if it doesn't end in `input`. The
// caller knows that it doesn't end in the first `searched` bytes.
pub fn Chunker.first_chunk_size(self, input: [u8], searched: Size) -> Size? {
  claim match result {
    some(size) => @min_size() <= size <= min(@max_size(), input.size)
    none => input.size < @max_size()
  }

  // From the smallest size on, each byte ends the chunk with the chance that gives the average.
  threshold = u64.max_value() / u64(@average_size - @min_size() + 1)
  from = max(@min_size() - 1, searched)
  end = min(@max_size(), input.size)
  if from < end and find_low_hash(input[..end], from, threshold) is some(at) { return at + 1 }
  if end == @max_size() { end } else { none }
}

// Returns the first position from `from` on where the rolling hash is at most `threshold`.
fn find_low_hash(input: [u8], from: Size, threshold: u64) -> Size? {
  require from <= input.size
  claim if result is some(at) { from <= at < input.size }

  var hash: u64 = 0, at = from
  for byte in input[max(from + 1 - hash_window, 0)..from] { hash = roll(hash, byte) }
  while at + unrolled <= input.size {
    group = input[at..at + unrolled]
    input.prefetch(at + prefetch_distance)

    // Two bytes are rolled in at once, so that each step needn't wait for the one before.
    for pair in 0..unrolled / 2 {
      first = gear[group[2 * pair]]
      if (hash <<% 1) +% first <= threshold { return at + 2 * pair }
      hash = (hash <<% 2) +% roll(first, group[2 * pair + 1])
      if hash <= threshold { return at + 2 * pair + 1 }
    }

    at += unrolled
  }

  for last in at..input.size {
    hash = roll(hash, input[last])
    if hash <= threshold { return last }
  }

  none
}

fn roll(hash: u64, byte: u8) -> u64 { (hash <<% 1) +% gear[byte] }

// Returns the chunks that end in `input`, and if `is_last`, what's left after them too. `searched`
// is as for `first_chunk_size`.
pub fn Chunker.cut(self, input: [u8], searched: Size, is_last: Bool) -> List<[u8]> {
  // The chunks are the front of the input, with nothing lost, repeated or moved.
  claim result.flat_map(chunk => chunk).is_prefix_of(input)
  claim if is_last { result.flat_map(chunk => chunk) == input }
  claim every chunk in result { 1 <= chunk.size <= @max_size() }

  var chunks = List<[u8]>(), at = 0, size = 0
  while at < input.size {
    invariant 0 <= size <= at <= input.size and size <= @max_size()
    invariant chunks.flat_map(chunk => chunk) == input[..at]

    // A chunk's own bytes decide where it ends, so one that comes again needs no search.
    if size == 0 or not input[at..].starts_with(input[at - size..at]) {
      found = @first_chunk_size(input[at..], if at == 0 { searched } else { 0 })
      if found is none and not is_last { break }
      size = found else (input.size - at)
    }

    chunks.push(input[at..at + size])
    at += size
  }

  chunks
}
