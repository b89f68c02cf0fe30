// Finds the newest stored chunk that has a fingerprint. It has an entry for each chunk in the
// store, so it packs one into 16 bytes.
import ./container { Location }
import ./chunker { Chunker }
import ./shard { Shard, shard_bits }
import ./store { Settings }

pub type Index {
  // Keeps crafted fingerprints from crowding one place. It's odd, so keys never collide.
  salt: u64,
  size_bits: Size,
  offset_bits: Size,
  shards: List<Shard>,
  oversized: Map<u64, Location>,  // The locations that can't be packed. These override the shards.
}

// Locations that keep within `settings` take the least room, but any can be added.
pub fn Index.new(settings: Settings) -> Index {
  Index {
    salt: Random.bytes(8).load_le64(0) | 1,
    size_bits: u64(Chunker { average_size: settings.chunk_size }.max_size()).bit_width(),
    offset_bits: u64(settings.container_size).bit_width(),
    shards: List.filled(1 << shard_bits, Shard()),
    oversized: Map(),
  }
}

// Each location replaces any earlier one that has its fingerprint.
pub fn Index.add_all(edit self, locations: [Location]) {
  for location in locations { @prefetch(location.fingerprint) }
  for location in locations { @add(location) }
}

pub fn Index.add(edit self, location: Location) {
  place = @packed(location) else {
    @oversized[location.fingerprint] = location
    return
  }

  if @oversized.size > 0 { @oversized.swap_remove(location.fingerprint) }
  key = location.fingerprint *% @salt
  @shards[shard_of(key)].put(key, place)
}

pub fn Index.get(self, fingerprint: u64) -> Location? {
  if @oversized.size > 0 and @oversized.get(fingerprint) is some(location) { return location }

  key = fingerprint *% @salt
  place = try @shards[shard_of(key)].get(key)
  Location {
    container: Size(place >> (@size_bits + @offset_bits)),
    offset: low_bits(place >> @size_bits, @offset_bits),
    size: low_bits(place, @size_bits),
    fingerprint,
  }
}

fn Index.prefetch(self, fingerprint: u64) {
  key = fingerprint *% @salt
  @shards[shard_of(key)].prefetch(key)
}

fn Index.packed(self, location: Location) -> u64? {
  (id, offset, size) = (u64(location.container), u64(location.offset), u64(location.size))
  fits = 1 <= size.bit_width() <= @size_bits
    and offset.bit_width() <= @offset_bits
    and id.bit_width() + @offset_bits + @size_bits < 64
  if not fits { return none }
  (((id << @offset_bits) | offset) << @size_bits) | size
}

fn low_bits(word: u64, count: Size) -> Size { Size(word & ((u64(1) << count) - 1)) }

fn shard_of(key: u64) -> Size { Size(key >> (64 - shard_bits)) }
