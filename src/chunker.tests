import random
import ./plain

type SmallSize = Int where 1 <= it <= 300

fn noise(seed: Int, size: Size) -> List<u8> {
  var rng = random.new(seed)
  rng.bytes(size)
}

fn all_chunks(chunker: Chunker, input: [u8]) -> List<[u8]> { chunker.cut(input, 0, true) }

test "chunks come out near the average size, and within their bounds" {
  input = noise(1, 256 * 1000)
  chunks = all_chunks(Chunker { average_size: 256 }, input)
  expect 900 <= chunks.size <= 1100
  expect chunks[..chunks.size - 1].all(chunk => 64 <= chunk.size <= 2048)
}

test "input with no boundary in it is cut at the largest size" {
  input = List.filled(5000, u8(0))
  chunks = all_chunks(Chunker { average_size: 256 }, input)
  expect chunks.map(chunk => chunk.size) == [2048, 2048, 904]
}

test "an insertion changes only the chunks near it" {
  chunker = Chunker { average_size: 256 }
  input = noise(2, 30_000)
  at = each(0, 1, 7000, 29_999)
  edited = concat([input[..at], "inserted", input[at..]])
  before = all_chunks(chunker, input)
  expect 1 <= all_chunks(chunker, edited).count(chunk => not before.has(chunk)) <= 3
}

test "it cuts where the plain version does" (seed: u8, average_size: SmallSize) {
  input = plain.mixed_input(seed, 3000)
  expect all_chunks(Chunker { average_size }, input) == plain.chunks(input, average_size)
}

test "boundaries stay where earlier releases put them" {
  input = noise(3, 1500)
  expect all_chunks(Chunker { average_size: 256 }, input).map(chunk => chunk.size)
    == [100, 71, 425, 78, 138, 316, 209, 163]
}
