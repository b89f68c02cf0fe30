import system { FakeDisk }
import ./harness

with Fs, Disk, FileInfo, FileControl = FakeDisk.new()

// Reads `held` as the start of a backup whose chunks are abc, def and ghi, and whose summary gives
// it `listed_size` bytes. The store has no containers.
fn kept_of(held: Str, listed_size: Size = 9) -> Kept {
  source = harness.new_store(chunk_size: 3, container_size: 3)
  stretches = ["abc", "def", "ghi"].map(chunk => {
    fingerprint = container.fingerprint_of(chunk)
    recipe.Stretch(0, 1, Set(), [Location { container: 1, offset: 0, size: 3, fingerprint }])
  })

  summary = recipe.Summary { ..harness.blank_summary, usage: recipe.Usage { size: listed_size } }
  harness.save_recipe(source, "monday", stretches, summary)
  io.save("resumed", held)
  read_kept(io.open("resumed"), source.open_recipe("monday"))
}

test "a file is taken as whole chunks, and the start of the next" {
  (whole, partial) = each(("", ""), ("", "ab"), ("abc", ""), ("abcdef", "g"), ("abcdefghi", ""))
  kept = kept_of("{whole}{partial}")
  expect kept.whole_size == whole.size and kept.digest.digest() == sha256.sha256(whole)
  expect kept.partial == partial.bytes
}

test "a wrong chunk is refused, with the size of the good ones before it" {
  (held, good_size) = each(("Xbc", 0), ("abcdeXg", 3), ("abcdefgXi", 6), ("defabc", 0))
  expect kept_of(held) fails ResumeError.differs(good_size)
}

test "a file that's longer than the backup is refused" {
  expect kept_of("abcdefghij") fails ResumeError.too_long
}

test "a recipe whose chunks end before the file does, and before its summary says, is damaged" {
  expect kept_of("abcdefghij", listed_size: 12) fails StoreError.damaged_recipe
}
