const small = Settings { chunk_size: 16, container_size: 100 }

type Print = Int where 0 <= it < 8

// Small numbers are packed, and others aren't.
type Entry = narrow(u8, u8, u8) | wide(Size, Size, Size)

test "it answers as a Map does" (drawn: List<(Print, Entry)>, settings: Settings?) {
  var index = Index(settings else small), plain = Map<u64, Location>()
  for (print, entry) in drawn {
    fingerprint = u64(print)
    location = match entry {
      :narrow(id, offset, size) => Location { container: id, offset, size, fingerprint }
      :wide(id, offset, size) => Location { container: id, offset, size, fingerprint }
    }

    index.add(location)
    plain[fingerprint] = location
    for asked in 0..8 { expect index.get(u64(asked)) == plain.get(u64(asked)) }
  }
}

test "it keeps every entry as it grows" {
  locations = List.filled_by(20_000, at => {
    Location { container: at, offset: at % 100, size: 1 + at % 128, fingerprint: u64(at) }
  })

  var index = Index(small)
  index.add_all(locations)
  expect locations.all(location => index.get(location.fingerprint) == location)
  expect index.get(20_000) is none and index.oversized.size == 0
}
