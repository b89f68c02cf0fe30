// Finds the newest stored chunk that has a fingerprint. It has an entry for each chunk in the
// store, so it packs one into 16 bytes.
import ./container { Location }
import ./chunker { Chunker }
import ./store { Settings }

// The shards grow one at a time, so growing needs little spare memory.
const shard_bits = 4

// `place` is a packed location, or 0 if the slot is free.
data Slot { key: u64 = 0, place: u64 = 0 }

// A hash table with linear probing. At least one slot is always free.
type Shard { slots: List<Slot> = [Slot {}], used: Size = 0 }

pub type Index {
  // Keeps crafted fingerprints from crowding one place. It's odd, so keys never collide.
  salt: u64,
  size_bits: Size,
  offset_bits: Size,
  shards: List<Shard>,
  oversized: Map<u64, Location>,  // The locations that can't be packed. These override the shards.
}

// Locations that keep within `settings` take the least room, but any can be added.
pub fn Index.new(settings: Settings) -> Index {
  Index {
    salt: Random.bytes(8).load_le64(0) | 1,
    size_bits: u64(Chunker { average_size: settings.chunk_size }.max_size()).bit_width(),
    offset_bits: u64(settings.container_size).bit_width(),
    shards: List.filled(1 << shard_bits, Shard {}),
    oversized: Map(),
  }
}

// Each location replaces any earlier one that has its fingerprint.
pub fn Index.add_all(edit self, locations: [Location]) {
  for location in locations { @prefetch(location.fingerprint) }
  for location in locations { @add(location) }
}

pub fn Index.add(edit self, location: Location) {
  place = @packed(location) else {
    @oversized[location.fingerprint] = location
    return
  }

  if @oversized.size > 0 { @oversized.swap_remove(location.fingerprint) }
  key = location.fingerprint *% @salt
  @shards[shard_of(key)].put(Slot { key, place })
}

pub fn Index.get(self, fingerprint: u64) -> Location? {
  if @oversized.size > 0 and @oversized.get(fingerprint) is some(location) { return location }

  key = fingerprint *% @salt
  shard = @shards[shard_of(key)]
  place = shard.slots[shard.find(key)].place
  if place == 0 { return none }
  Location {
    container: Size(place >> (@size_bits + @offset_bits)),
    offset: low_bits(place >> @size_bits, @offset_bits),
    size: low_bits(place, @size_bits),
    fingerprint,
  }
}

fn Index.prefetch(self, fingerprint: u64) {
  key = fingerprint *% @salt
  shard = @shards[shard_of(key)]
  shard.slots.prefetch(shard.home(key))
}

fn Index.packed(self, location: Location) -> u64? {
  (id, offset, size) = (u64(location.container), u64(location.offset), u64(location.size))
  fits = 1 <= size.bit_width() <= @size_bits
    and offset.bit_width() <= @offset_bits
    and id.bit_width() + @offset_bits + @size_bits < 64
  if not fits { return none }
  (((id << @offset_bits) | offset) << @size_bits) | size
}

fn low_bits(word: u64, count: Size) -> Size { Size(word & ((u64(1) << count) - 1)) }

fn shard_of(key: u64) -> Size { Size(key >> (64 - shard_bits)) }

fn Shard.home(self, key: u64) -> Size { Size((key <<% shard_bits).mul_high(u64(@slots.size))) }

// Returns the slot that has `key`, or else the free one where it belongs.
fn Shard.find(self, key: u64) -> Size {
  var at = @home(key)
  while @slots[at].place != 0 and @slots[at].key != key {
    at = if at + 1 == @slots.size { 0 } else { at + 1 }
  }

  at
}

fn Shard.put(edit self, slot: Slot) {
  if (@used + 1) * 8 > @slots.size * 7 { @grow() }
  at = @find(slot.key)
  if @slots[at].place == 0 { @used += 1 }
  @slots[at] = slot
}

fn Shard.grow(edit self) {
  larger = List.filled(@slots.size + @slots.size / 4 + 8, Slot {})
  for slot in replace(edit @slots, larger) {
    if slot.place != 0 { @slots[@find(slot.key)] = slot }
  }
}
