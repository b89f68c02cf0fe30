// Reads a container's table, which is the block at the end of its file. Every command needs that to
// match its checksum, and to list chunks of that container in order. Only a prune asks for more.
import bytes
import io
import ./block
import ./container { ContainerId, Location }
import ./gaps { Gaps }

// A table is `misnumbered` if it's whole, but is another container's.
pub type Table = sound(List<Location>) | damaged | misnumbered

// Returns none if it's damaged or misnumbered, which only a prune tells apart.
pub fn Table.locations(take self) -> List<Location>? {
  if take self is :sound(listed) { listed } else { none }
}

fn decode(payload: [u8], id: ContainerId) -> Table {
  claim if result is :sound(listed) {
    container.are_in_order(listed) and every location in listed { location.container == id }
  }

  listed = bytes.try_decode<List<Location>>(payload) else return :damaged
  for at in 1..listed.size {
    if listed[at - 1].end() > listed[at].offset { return :damaged }
  }

  if listed.all(location => location.container == id) { :sound(listed) } else { :misnumbered }
}

// This is enough for a backup, which compares each chunk's bytes before it shares them.
pub fn read(file: io.File, id: ContainerId) -> Table {
  claim if succeeds and result is :sound(listed) {
    every location in listed { location.container == id }
  }

  found = block.read_last(file) else return :damaged
  decode(found.payload, id)
}

// The same, for a restore, which makes its own reads so as to count them. `tail` is the last bytes
// of the file, and if they're too few the table counts as damaged.
pub fn last_in(tail: [u8], id: ContainerId) -> Table {
  payload = block.last_in(tail) else return :damaged
  decode(payload, id)
}

// A prune drops whatever a table leaves out. So to it, one is damaged too unless its chunks fill
// the file up to it, and are where a restore would look. Only in a rewritten file may they have
// moved.
pub fn read_strictly(file: io.File, id: ContainerId, is_rewritten: Bool) -> Table {
  found = block.read_last(file) else return :damaged
  decoded = decode(found.payload, id)
  if decoded is :sound(listed) {
    if container.total_size(listed) != found.start { return :damaged }
    if not is_rewritten and not Gaps.of(listed).is_empty() { return :damaged }
  }

  decoded
}
