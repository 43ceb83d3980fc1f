// The table of stored chunks. It's divided into shards by fingerprint, each with its own lock, so
// threads seldom wait for each other.
import ./ledger { Nights, Totals, Usage }

const shard_count = 64

// Different chunks can have the same fingerprint and size. `rank` tells them apart: the first to be
// stored has 0, the next has 1, and so on, so ask for a rank only after those below it. A shard
// doesn't keep every bit of a fingerprint, so similar ones may count as the same.
pub data Key { fingerprint: u64, size: u32, rank: u32 }

// Where a chunk's bytes can be read again. `holder` is the id of its file.
pub data Place { holder: Size, offset: Size }

// A stored chunk that has the key that was asked for. Its bytes have yet to be compared.
pub type Match { pub readonly place: Place, shard: Size, slot: Size }

// Provide this with `empty()`, around the threads that share it.
pub port Table {
  find(shard: Int, key: Key) -> Match?
  find_or_store(shard: Int, key: Key, place: Place, nights: Nights) -> Match?
  add_nights(shard: Int, slot: Size, nights: Nights)
  totals(shard: Int, night_count: Size) -> Totals
}

// A slot is an index into `tags`, `places` and `usages`. `buckets` is a hash table of slots, with
// linear probing. It takes about half the memory of a Map, mostly by not storing whole keys.
pub locked type Shard {
  buckets: List<u32> = List.filled(8, vacant),
  tags: List<u32> = [],
  places: List<Place> = [],
  usages: List<Usage> = [],
}

const vacant = u32.max_value()

// The part of a fingerprint that's stored. The lowest bits choose the shard.
fn tag_of(key: Key) -> u32 { u32(key.fingerprint >> 32) }

// Returns the bucket that has `key`, or else the vacant one where it belongs. Slots that have the
// same tag are met in the order that they were stored, which gives their ranks.
fn Shard.bucket_of(self, key: Key) -> Size {
  var bucket = Int(tag_of(key)) & (@buckets.size - 1), rank: u32 = 0
  while @buckets[bucket] != vacant {
    slot = @buckets[bucket]
    if @tags[slot] == tag_of(key) and @usages[slot].size == key.size {
      if rank == key.rank { break }
      rank += 1
    }

    bucket = (bucket + 1) & (@buckets.size - 1)
  }

  bucket
}

fn Shard.grow(edit self) {
  @buckets = List.filled(2 * @buckets.size, vacant)
  for slot, tag in @tags {
    var bucket = Int(tag) & (@buckets.size - 1)
    while @buckets[bucket] != vacant { bucket = (bucket + 1) & (@buckets.size - 1) }
    @buckets[bucket] = u32(slot)
  }
}

fn Shard.match_in(self, shard: Size, bucket: Size) -> Match? {
  slot = @buckets[bucket]
  if slot == vacant { none } else { Match { place: @places[slot], shard, slot } }
}

pub Shard is Table {
  fn find(self, shard: Int, key: Key) -> Match? { @match_in(shard, @bucket_of(key)) }

  fn find_or_store(edit self, shard: Int, key: Key, place: Place, nights: Nights) -> Match? {
    bucket = @bucket_of(key)
    if @match_in(shard, bucket) is some(stored) { return stored }

    @buckets[bucket] = u32(@tags.size)
    @tags.push(tag_of(key))
    @places.push(place)
    @usages.push(Usage { size: key.size, nights })
    if 4 * @tags.size > 3 * @buckets.size { @grow() }
    none
  }

  fn add_nights(edit self, _shard: Int, slot: Size, nights: Nights) {
    @usages[slot].nights.add(nights)
  }

  fn totals(self, _shard: Int, night_count: Size) -> Totals {
    claim result.describes(@usages, night_count)

    ledger.totals(@usages, night_count)
  }
}

pub fn empty() -> List<Shard> { List.filled_by(shard_count, _ => Shard {}) }

fn shard_of(key: Key) -> Int { Int(key.fingerprint % shard_count) }

pub fn find(key: Key) -> Match? { Table.find(shard_of(key), key) }

// Returns the stored chunk that has this key. If there's none, it stores the one at `place`.
pub fn match_or_store(key: Key, place: Place, nights: Nights) -> Match? {
  Table.find_or_store(shard_of(key), key, place, nights)
}

// Records that `nights` use a stored chunk. Call it only once the bytes are known to be equal.
pub fn confirm(stored: Match, nights: Nights) {
  Table.add_nights(stored.shard, stored.slot, nights)
}

pub fn totals(night_count: Size) -> Totals {
  // Whatever chunks the shards hold, each shard's are counted, and only once.
  claim every held: List<List<Usage>> {
    if answered_for(held, night_count) {
      result.describes(held.flat_map(group => group), night_count)
    }
  }

  var parts = List<Totals>()
  for shard in 0..shard_count {
    invariant parts.size == shard
    invariant every held: List<List<Usage>> {
      if answered_for(held, night_count) {
        every i, part in parts { part.describes(held[i], night_count) }
      }
    }

    parts.push(Table.totals(shard, night_count))
  }

  ledger.combined(parts, night_count)
}

// Whether each shard that has been asked gave the totals of what `held` has for it.
spec fn answered_for(held: [List<Usage>], night_count: Int) -> Bool {
  held.size == shard_count
    and every Table.totals(shard, asked) returned part {
      if 0 <= shard < shard_count and asked == night_count {
        part.describes(held[shard], night_count)
      }
    }
}
