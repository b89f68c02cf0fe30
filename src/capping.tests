// Each offer is a container's number and the size of a chunk in it.
fn offers_of(offers: [(Size, Size)]) -> List<Location> {
  offers.map(((id, size)) => Location { container: id, offset: 0, size, fingerprint: 0 })
}

fn kept_of(offers: [(Size, Size)], cap: Size) -> List<ContainerId> {
  choose(offers_of(offers), cap).keys().sorted()
}

test "containers are ranked by bytes, and not by chunks" {
  offers: List<(Size, Size)> = [(1, 10), (2, 50), (1, 10), (3, 20), (1, 10), (3, 20)]
  expect kept_of(offers, 0) == []
  expect kept_of(offers, 1) == [2]
  expect kept_of(offers, 2) == [2, 3]
  expect kept_of(offers, 3) == [1, 2, 3]
  expect kept_of(offers, 1 << 40) == [1, 2, 3]
  expect kept_of([], 2) == []
}

test "the newer container wins a tie" {
  expect kept_of([(5, 10), (9, 10), (2, 10), (7, 10)], 2) == [7, 9]
}

type Supplier = Int where 0 <= it < 5

test "no other choice within the cap stores fewer bytes again" (
  drawn: List<(Supplier, u8)>,
  cap: Supplier,
) {
  offers = drawn.map(((id, size)) => (Size(id), Size(size)))
  kept = kept_of(offers, cap)
  stored_again = offers.sum(((id, size)) => if kept.has(id) { 0 } else { size })
  expect kept.size <= cap
  for choice in 0..32 {
    if u8(choice).count_ones() > cap { continue }
    expect stored_again
      <= offers.sum(((id, size)) => if ((choice >> id) & 1) == 1 { 0 } else { size })
  }
}
