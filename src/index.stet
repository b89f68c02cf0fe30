// Finds the newest stored chunk that has a fingerprint. It has an entry for each chunk in the
// store, so it packs one into 16 bytes.
import ./container { Location }
import ./chunker { Chunker }
import ./shard { Shard, shard_bits }
import ./store { Settings }

// A packed location has its size in its lowest bits, then its offset, and then its container.
data Layout { size_bits: Size, offset_bits: Size }

pub type Index {
  // Keeps crafted fingerprints from crowding one place. It's odd, so keys never collide.
  salt: u64,
  layout: Layout,
  shards: List<Shard>,
  oversized: Map<u64, Location>,  // The locations that can't be packed. These override the shards.

  // The last location that was added with each fingerprint.
  pub readonly entries: ProofOnly<SpecMap<u64, Location>> = proof_only(SpecMap<u64, Location>()),
}
  claim @salt % 2 == 1 and @shards.size == 1 << shard_bits
  claim every fingerprint, location in @entries {
    location.fingerprint == fingerprint and match @oversized.get(fingerprint) {
      some(found) => found == location
      none => {
        key = key_of(fingerprint, @salt)
        any place: u64 {
          @layout.is_packed_as(location, place) and @shards[shard_of(key)].has(key, place)
        }
      }
    }
  }

// Locations that keep within `settings` take the least room, but any can be added.
pub fn Index.new(settings: Settings) -> Index {
  claim result.entries.size() == 0

  Index {
    salt: Random.bytes(8).load_le64(0) | 1,
    layout: Layout {
      size_bits: u64(Chunker { average_size: settings.chunk_size }.max_size()).bit_width(),
      offset_bits: u64(settings.container_size).bit_width(),
    },
    shards: List.filled(1 << shard_bits, Shard()),
    oversized: Map(),
  }
}

// Each location replaces any earlier one that has its fingerprint.
pub spec fn with_all(
  entries: SpecMap<u64, Location>,
  locations: [Location],
) -> SpecMap<u64, Location> {
  last = locations.last() else return entries
  with_all(entries, locations[..locations.size - 1]).with_entry(last.fingerprint, last)
}

pub fn Index.add_all(edit self, locations: [Location]) {
  claim identical(@entries, with_all(old @entries, locations))
  claim every location in locations { @entries.has(location.fingerprint) }
  claim every fingerprint, _ in old @entries { @entries.has(fingerprint) }

  for location in locations { @prefetch(location.fingerprint) }
  for location in locations { @add(location) }
}

pub fn Index.add(edit self, location: Location) {
  claim identical(@entries, (old @entries).with_entry(location.fingerprint, location))

  @entries = proof_only(@entries.with_entry(location.fingerprint, location))
  place = @layout.packed(location) else {
    @oversized[location.fingerprint] = location
    return
  }

  if @oversized.size > 0 { @oversized.swap_remove(location.fingerprint) }
  key = key_of(location.fingerprint, @salt)
  @shards[shard_of(key)].put(key, place)
  prove every other: u64 { other == location.fingerprint or key_of(other, @salt) != key } by {
    keys_differ(other, location.fingerprint, @salt)
  }
}

pub fn Index.get(self, fingerprint: u64) -> Location? {
  // It forgets nothing.
  claim if @entries.get(fingerprint) is some(location) { result == location }

  if @oversized.size > 0 and @oversized.get(fingerprint) is some(location) { return location }

  key = key_of(fingerprint, @salt)
  @layout.unpacked(try @shards[shard_of(key)].get(key), fingerprint)
}

fn Index.prefetch(self, fingerprint: u64) {
  key = key_of(fingerprint, @salt)
  @shards[shard_of(key)].prefetch(key)
}

spec fn Layout.is_packed_as(self, location: Location, place: u64) -> Bool {
  place != 0
    and @size_bits + @offset_bits < 64
    and ((place >> @size_bits) >> @offset_bits) == location.container
    and ((place >> @size_bits) & ((u64(1) << @offset_bits) - 1)) == location.offset
    and (place & ((u64(1) << @size_bits) - 1)) == location.size
}

fn Layout.packed(self, location: Location) -> u64? {
  claim if result is some(place) { @is_packed_as(location, place) }

  (id, offset, size) = (u64(location.container), u64(location.offset), u64(location.size))
  fits = 1 <= size.bit_width() <= @size_bits
    and offset.bit_width() <= @offset_bits
    and id.bit_width() + @offset_bits + @size_bits < 64
  if not fits { return none }
  proof fits_when_joined(Int(id), 63 - @size_bits - @offset_bits, Int(offset), @offset_bits)
  joined(joined(id, offset, @offset_bits), size, @size_bits)
}

fn joined(high: u64, low: u64, low_count: Size) -> u64 {
  proved require low_count < 64 and Int(low) < 1 << low_count and Int(high) << low_count < 1 << 63
  claim (result >> low_count) == high and (result & ((u64(1) << low_count) - 1)) == low
  claim result == (Int(high) << low_count) + Int(low)

  (high << low_count) + low
}

fn Layout.unpacked(self, place: u64, fingerprint: u64) -> Location {
  Location {
    container: Size((place >> @size_bits) >> @offset_bits),
    offset: low_bits(place >> @size_bits, @offset_bits),
    size: low_bits(place, @size_bits),
    fingerprint,
  }
}

fn low_bits(word: u64, count: Size) -> Size { Size(word & ((u64(1) << count) - 1)) }

fn shard_of(key: u64) -> Size { Size(key >> (64 - shard_bits)) }

fn key_of(fingerprint: u64, salt: u64) -> u64 { fingerprint *% salt }

proof fn keys_differ(one: u64, other: u64, salt: u64) {
  require salt % 2 == 1
  claim if key_of(one, salt) == key_of(other, salt) { one == other }

  if key_of(one, salt) == key_of(other, salt) {
    wraps = Int(one) * Int(salt) / (1 << 64) - Int(other) * Int(salt) / (1 << 64)
    odd_factor_cancels(Int(one) - Int(other), Int(salt), wraps, 64)
  }
}

proof fn odd_factor_cancels(gap: Int, odd: Int, times: Int, bits: Int) {
  require 0 <= bits <= 64,
    odd % 2 == 1,
    gap * odd == times * (1 << bits),
    -(1 << bits) < gap < 1 << bits
  decreases bits
  claim gap == 0

  if bits > 0 {
    half = gap.floor_div(2)
    prove gap == 2 * half  // The product is even, and its other factor is odd.
    odd_factor_cancels(half, odd, times, bits - 1)
  }
}

proof fn fits_when_joined(high: Int, high_count: Int, low: Int, low_count: Int) {
  require 0 <= high_count, 0 <= low_count, high_count + low_count < 64
  require 0 <= high < 1 << high_count, 0 <= low < 1 << low_count
  claim (high << low_count) + low < 1 << (high_count + low_count)
}
