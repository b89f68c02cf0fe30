import system { FakeDisk }
import ./bad_sector { BadSector }
import ./container { Chunk, OpenContainer }
import ./harness

with Fs, Disk, FileInfo, FileControl = FakeDisk.new()

// Makes a backup of chunks 3 and `last` from a container of a hundred, which has been rewritten
// without the even ones. Each is a thousand bytes, whatever the store's settings say.
fn stored(chunk_size: ByteCount, last: u8) -> Store {
  source = harness.new_store(chunk_size, container_size: 100_000)
  chunks = List.filled_by(100, at => List.filled(1000, u8(at)))
  var open = OpenContainer(1)
  locations = chunks.map(chunk => open.add(Chunk(chunk).held()))
  source.save_container(open, () => {})
  harness.rewrite(source, 1, offset => offset % 2000 == 1000)

  stretch = recipe.Stretch(0, 1, Set(), [locations[3], locations[last]])
  harness.save_recipe(source, "monday", [stretch])
  source
}

fn cost_of_fetching(source: Store, last: u8) -> Cost {
  wanted = source.open_recipe("monday")
  var fetcher = Fetcher(source, wanted, 100_000)
  segment = fetcher.next_segment()
  expect segment.chunks.map(chunk => copy chunk.bytes.value)
    == [List.filled(1000, u8(3)), List.filled(1000, last)]
  :finished(cost) = segment.sequel else panic("the fetch didn't finish")
  cost
}

test "a rewritten container's table costs one read, of little more than itself" {
  cost = cost_of_fetching(stored(1000, 5), 5)
  expect cost == Cost { bytes_restored: 2000, containers: 1, reads: 2, bytes_read: 54 * 32 + 2000 }
}

test "a table that's larger than the settings suggest costs no further read" {
  cost = cost_of_fetching(stored(1 << 20, 5), 5)
  file_size = Fs.files["store/containers/00000001.pruned"].size
  expect cost.reads == 2 and cost.bytes_read == 4 * 32 + file_size
}

// The chunks that are wanted are at 1,000 and 40,000 in the file, and its table is at 50,000.
test "a sector between the chunks, or just before the table, stops no fetch, and its cost is true" {
  (start, end) = each((0, 1000), (2000, 2001), (8192, 12_288), (13_000, 40_000), (49_500, 50_000))
  source = stored(each(1000, 1 << 20), 81)
  var disk = BadSector("00000001.pruned", start, end)
  cost = with Disk = edit disk { cost_of_fetching(source, 81) }
  expect cost.reads == disk.reads and cost.bytes_read == disk.bytes_read and cost.containers == 1
}
