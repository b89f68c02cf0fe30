// One of the index's hash tables, with linear probing. It maps a key to a packed location.

// This many of a key's top bits choose its shard. The shards grow one at a time, so growing needs
// little spare memory.
pub const shard_bits = 4

// `place` is a packed location, or 0 if the slot is free.
data Slot { key: u64 = 0, place: u64 = 0 }

// At least one slot is always free.
pub type Shard { slots: List<Slot> = [Slot {}], used: Size = 0 }
  claim is_searchable(@slots)

// Whether a search for each key reaches its slot before any that's free or has the same key.
spec fn is_searchable(slots: [Slot]) -> Bool {
  1 <= slots.size <= 1 << 48
    and every at, slot in slots { slot.place == 0 or reaches(slots, slot.key, at) }
}

// Whether a search for `key` passes over all the slots that it meets before `end`.
spec fn reaches(slots: [Slot], key: u64, end: Int) -> Bool {
  require slots.size <= 1 << 48

  start = home(key, slots.size)
  every at, slot in slots {
    is_met = if start <= end { start <= at < end } else { at >= start or at < end }
    if is_met { slot.place != 0 and slot.key != key }
  }
}

pub spec fn Shard.has(self, key: u64, place: u64) -> Bool {
  place != 0 and @slots.has(Slot { key, place })
}

pub fn Shard.new() -> Shard { Shard {} }

pub fn Shard.get(self, key: u64) -> u64? {
  claim every place: u64 { (result == place) == @has(key, place) }

  place = @slots[find(@slots, key)].place
  if place == 0 { none } else { place }
}

pub fn Shard.put(edit self, key: u64, place: u64) {
  proved require place != 0
  claim @has(key, place)
  claim every other: u64 {
    every held: u64 {
      if other != key and (old self).has(other, held) { @has(other, held) }
    }
  }

  if (@used + 1) * 8 > @slots.size * 7 { @slots = grown(@slots) }
  if insert(edit @slots, Slot { key, place }) { @used += 1 }
}

pub fn Shard.prefetch(self, key: u64) { @slots.prefetch(home(key, @slots.size)) }

fn home(key: u64, slot_count: Size) -> Size {
  claim slot_count == 0 or result < slot_count

  Size((key <<% shard_bits).mul_high(u64(slot_count)))
}

// Returns the slot that has `key`, or else the free one where it belongs.
fn find(slots: [Slot], key: u64) -> Size {
  proved require is_searchable(slots)
  claim result < slots.size and reaches(slots, key, result)
  claim slots[result].place == 0 or slots[result].key == key
  claim every at, slot in slots {
    if slot.place != 0 and slot.key == key { at == result }
  }

  var at = home(key, slots.size)
  while slots[at].place != 0 and slots[at].key != key {
    at = if at + 1 == slots.size { 0 } else { at + 1 }
  }

  at
}

// Returns whether the key is new.
fn insert(edit slots: [Slot], added: Slot) -> Bool {
  proved require is_searchable(slots) and added.place != 0
  claim is_searchable(slots) and slots.has(added)
  claim every slot in old slots {
    if slot.place != 0 and slot.key != added.key { slots.has(slot) }
  }

  at = find(slots, added.key)
  replace(edit slots[at], added).place == 0
}

fn grown(slots: [Slot]) -> List<Slot> {
  proved require is_searchable(slots)
  claim is_searchable(result)
  claim every slot in slots { slot.place == 0 or result.has(slot) }

  var larger = List.filled(slots.size + slots.size / 4 + 8, Slot {})
  for slot in slots {
    if slot.place != 0 { _ = insert(edit larger, slot) }
  }

  larger
}
