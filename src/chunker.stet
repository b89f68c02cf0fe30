// Cuts input into chunks at boundaries that its content chooses, so that an insertion or a
// deletion changes only the chunks around it.
import splitmix

// A size that the user chooses. The limit of a tebibyte is beyond what memory could hold.
pub type ByteCount = Int where 1 <= it <= 1 << 40

// The rolling hash shifts left by one bit for each byte, so it forgets a byte after this many.
const hash_window = 64

// Changing these numbers would move every boundary, and new backups would share nothing with old.
const gear: List<u64> =
  List.filled_by(256, byte => splitmix.mix(u64(byte + 1) *% splitmix.increment))

pub data Chunker { average_size: ByteCount }

// Only the input's last chunk can be smaller than this.
pub fn Chunker.min_size(self) -> Size { max(@average_size / 4, 1) }

pub fn Chunker.max_size(self) -> Size { @average_size * 8 }

// Returns the size of the chunk that `input` begins with.
fn Chunker.first_chunk_size(self, input: [u8]) -> Size {
  claim min(@min_size(), input.size) <= result <= min(@max_size(), input.size)

  min_size = @min_size()
  if input.size <= min_size { return input.size }

  // From the smallest size on, each byte ends the chunk with the chance that gives the average.
  threshold = u64.max_value() / u64(@average_size - min_size + 1)
  end = min(@max_size(), input.size)
  var hash: u64 = 0
  for byte in input[max(min_size - hash_window, 0)..min_size - 1] { hash = roll(hash, byte) }
  for at in min_size - 1..end {
    hash = roll(hash, input[at])
    if hash <= threshold { return at + 1 }
  }

  end
}

fn roll(hash: u64, byte: u8) -> u64 { (hash <<% 1) +% gear[byte] }

// How much input `cut_stretch` has to see, so that it can't mistake the end of what has been read
// for the end of the input.
pub fn Chunker.input_needed(self, stretch_size: ByteCount) -> Size { stretch_size + @max_size() }

// Cuts the next stretch from the front of `input`: as many chunks as fit in `stretch_size`, and at
// least one. `input` has `input_needed` bytes, or else is all that's left.
pub fn Chunker.cut_stretch(self, input: [u8], stretch_size: ByteCount) -> List<[u8]> {
  // The chunks are the front of the input, with nothing lost, repeated or moved.
  claim result.flat_map(chunk => chunk).is_prefix_of(input)
  claim result.is_empty() == input.is_empty()
  claim every chunk in result { 1 <= chunk.size <= @max_size() }
  claim result.size == 1 or result.sum(chunk => chunk.size) <= stretch_size

  var chunks = List<[u8]>(), at = 0
  while at < input.size {
    invariant 0 <= at <= input.size and chunks.flat_map(chunk => chunk) == input[..at]
    invariant at == chunks.sum(chunk => chunk.size)

    end = at + @first_chunk_size(input[at..])
    if end > stretch_size and not chunks.is_empty() { break }
    chunks.push(input[at..end])
    at = end
  }

  chunks
}
