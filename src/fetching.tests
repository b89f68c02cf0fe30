import system { FakeDisk }
import ./container { Chunk, OpenContainer }
import ./harness

with Fs, Disk, FileInfo, FileControl = FakeDisk.new()

// Fetches chunks 3 and 5 from a container of a hundred, which has been rewritten without the even
// ones. Each is a thousand bytes, whatever the store's settings say.
fn cost_of_fetching(chunk_size: ByteCount) -> Cost {
  store.create("store", store.Settings { chunk_size, container_size: 100_000 })
  source = store.open("store")
  chunks = List.filled_by(100, at => List.filled(1000, u8(at)))
  var open = OpenContainer(1)
  locations = chunks.map(chunk => open.add(Chunk(chunk).held()))
  source.save_container(open, () => {})
  harness.rewrite(source, 1, offset => offset % 2000 == 1000)

  source.save_recipe("monday", (edit file) => {
    var writer = recipe.RecipeWriter()
    writer.add_stretch(recipe.Stretch(0, 1, Set(), [locations[3], locations[5]]), edit file)
    usage = recipe.Usage {}
    writer.finish(
      recipe.Summary { number: 1, cap: 0, usage, sha256: [0; 32], next_container: 2 },
      edit file,
    )
  })

  wanted = source.open_recipe("monday")
  var fetcher = Fetcher(source, wanted, 100_000)
  segment = fetcher.next_segment()
  expect segment.chunks.map(chunk => copy chunk.bytes.value) == [copy chunks[3], copy chunks[5]]
  :finished(cost) = segment.sequel else panic("the fetch didn't finish")
  cost
}

test "a rewritten container's table costs one read, of little more than itself" {
  cost = cost_of_fetching(1000)
  expect cost == Cost { bytes_restored: 2000, containers: 1, reads: 2, bytes_read: 54 * 32 + 2000 }
}

test "a table that's larger than the settings suggest costs no further read" {
  cost = cost_of_fetching(1 << 20)
  file_size = Fs.files["store/containers/00000001.pruned"].size
  expect cost.reads == 2 and cost.bytes_read == 4 * 32 + file_size
}
