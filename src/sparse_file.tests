// Each piece is a run of zeros, some other bytes, and another run of zeros.
pub type Pieces = List<(u16, List<u8>, u16)> where it.size <= 4

pub fn pieces_of(drawn: Pieces) -> List<List<u8>> {
  drawn.map(((before, middle, after)) => {
    concat([List.filled(before, u8(0)), middle, List.filled(after, u8(0))])
  })
}

test "only the spans that aren't all zeros are written" {
  var piece = List.filled(5 * hole_size, u8(0))
  piece[2 * hole_size] = 1
  expect spans_to_write(piece, 10) == [(2 * hole_size - 10, 3 * hole_size - 10)]
}
