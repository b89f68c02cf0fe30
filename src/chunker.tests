import random

type SmallSize = Int where 1 <= it <= 300

fn noise(seed: Int, size: Size) -> List<u8> {
  var rng = random.new(seed)
  rng.bytes(size)
}

fn all_chunks(chunker: Chunker, input: [u8]) -> List<[u8]> { chunker.cut_stretch(input, 1 << 40) }

test "chunks come out near the average size, and within their bounds" {
  input = noise(1, 256 * 1000)
  chunks = all_chunks(Chunker { average_size: 256 }, input)
  expect 900 <= chunks.size <= 1100
  expect chunks[..chunks.size - 1].all(chunk => 64 <= chunk.size <= 2048)
}

test "input with no boundary in it is cut at the largest size" {
  input = List.filled(5000, u8(0))
  chunks = all_chunks(Chunker { average_size: 256 }, input)
  expect chunks.map(chunk => chunk.size) == [2048, 2048, 904]
}

test "an insertion changes only the chunks near it" {
  chunker = Chunker { average_size: 256 }
  input = noise(2, 30_000)
  at = each(0, 1, 7000, 29_999)
  edited = concat([input[..at], "inserted", input[at..]])
  before = all_chunks(chunker, input)
  expect 1 <= all_chunks(chunker, edited).count(chunk => not before.has(chunk)) <= 3
}

test "boundaries don't depend on the stretches, or on how much has been read" (
  seed: u8,
  average_size: SmallSize,
  stretch_size: SmallSize,
) {
  chunker = Chunker { average_size }
  input = noise(seed, 3000)
  var chunks = List<[u8]>(), at = 0
  while at < input.size {
    seen = input[at..].first_items(chunker.input_needed(stretch_size))
    stretch = chunker.cut_stretch(seen, stretch_size)
    at += stretch.sum(chunk => chunk.size)
    chunks.extend(stretch)
  }

  expect chunks == all_chunks(chunker, input)
}

test "boundaries stay where earlier releases put them" {
  input = noise(3, 1500)
  expect all_chunks(Chunker { average_size: 256 }, input).map(chunk => chunk.size)
    == [100, 71, 425, 78, 138, 316, 209, 163]
}
