import system { FakeDisk }
import ./container { Chunk, OpenContainer }
import ./harness
import ./tables

with Fs, Disk, FileInfo, FileControl = FakeDisk.new()

// A chunk, and the number of rewrites that it's kept by.
data Drawn { bytes: NotEmpty, lasts: Rewrites }
type NotEmpty = List<u8> where it.size > 0
type Rewrites = Int where 0 <= it <= 3

test "each rewrite makes a smaller file, with every kept chunk in its place" (drawn: List<Drawn>) {
  target = harness.new_store()
  var open = OpenContainer(7)
  var left = drawn.map(one => (open.add(Chunk(one.bytes).held()), copy one))
  target.save_container(open, () => {})

  for round in 1..=3 {
    size_before = target.open_container(7).size()
    freed = left.sum(((_, one)) => if one.lasts < round { one.bytes.size } else { 0 })
    left.retain(((_, one)) => one.lasts >= round)
    harness.rewrite(target, 7, offset => left.any(((location, _)) => location.offset == offset))

    file = target.open_container(7)
    expect io.list_names("store/containers") == ["00000007.pruned"]
    expect target.container_ids() == [7] and file.size() <= size_before - freed
    kept = left.map(((location, _)) => location)
    expect tables.read(file, 7) == :sound(kept)
    for (location, one) in left {
      expect file.read_exact(Gaps.of(kept).place(location).offset, location.size) == one.bytes
    }
  }
}
