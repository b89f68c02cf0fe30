// The plain versions that the tuned code is compared with.
import random
import splitmix

const gear: List<u64> =
  List.filled_by(256, byte => splitmix.mix(u64(byte + 1) *% splitmix.increment))

fn first_chunk_size(input: [u8], average_size: Size) -> Size {
  min_size = max(average_size / 4, 1)
  threshold = u64.max_value() / u64(average_size - min_size + 1)
  end = min(average_size * 8, input.size)
  var hash: u64 = 0
  for at in 0..end {
    hash = (hash <<% 1) +% gear[input[at]]
    if at + 1 >= min_size and hash <= threshold { return at + 1 }
  }

  end
}

pub fn chunks(input: [u8], average_size: Size) -> List<[u8]> {
  var found = List<[u8]>(), at = 0
  while at < input.size {
    end = at + first_chunk_size(input[at..], average_size)
    found.push(input[at..end])
    at = end
  }

  found
}

// Returns noise, runs of one byte, and copies of what came earlier.
pub fn mixed_input(seed: Int, size: Size) -> List<u8> {
  var rng = random.new(seed), input = List<u8>()
  while input.size < size {
    run = 1 + rng.below(size / 4 + 1)
    input.append(match rng.below(5) {
      0 => List.filled(run, u8(0))
      1 => List.filled(run, u8(rng.below(256)))
      2 => copy input[rng.below(input.size + 1)..].first_items(run)
      else => rng.bytes(run)
    })
  }

  input.truncate(size)
  input
}
