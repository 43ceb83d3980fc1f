// The table of stored chunks. It's divided into shards by fingerprint, each with its own lock, so
// threads seldom wait for each other.
import ./ledger { Totals, Usage }

const shard_count = 64

// Different chunks can have the same fingerprint and size. `rank` tells them apart: the first to be
// stored has 0, the next has 1, and so on.
pub data Key { fingerprint: u64, size: u32, rank: u32 }

// Where a chunk's bytes can be read again. `holder` is the id of its file.
pub data Place { holder: Size, offset: Size }

// The first and last of some nights that use a chunk. No total depends on those in between.
pub data Nights { first: u32, last: u32 }

// A stored chunk that has the key that was asked for. Its bytes have yet to be compared.
pub type Match { pub readonly place: Place, shard: Size, slot: Size }

// Provide this with `empty()`, around the threads that share it.
pub port Table {
  find(shard: Int, key: Key) -> Match?
  find_or_store(shard: Int, key: Key, place: Place, nights: Nights) -> Match?
  add_nights(shard: Int, slot: Size, nights: Nights)
  totals(shard: Int, night_count: Size) -> Totals
}

// A slot is an index into both lists.
pub locked type Shard {
  slots: Map<Key, Size> = Map(),
  places: List<Place> = [],
  usages: List<Usage> = [],
}

pub Shard is Table {
  fn find(self, shard: Int, key: Key) -> Match? {
    slot = try @slots.get(key)
    Match { place: @places[slot], shard, slot }
  }

  fn find_or_store(edit self, shard: Int, key: Key, place: Place, nights: Nights) -> Match? {
    slot = @slots.get_or_insert(key, @places.size)
    if slot < @places.size { return Match { place: @places[slot], shard, slot } }

    var usage = Usage.new(key.size, nights.first)
    usage.add_night(nights.last)
    @places.push(place)
    @usages.push(usage)
    none
  }

  fn add_nights(edit self, _shard: Int, slot: Size, nights: Nights) {
    @usages[slot].add_night(nights.first)
    @usages[slot].add_night(nights.last)
  }

  fn totals(self, _shard: Int, night_count: Size) -> Totals { ledger.totals(@usages, night_count) }
}

pub fn empty() -> List<Shard> { List.filled_by(shard_count, _ => Shard {}) }

fn shard_of(key: Key) -> Int { Int(key.fingerprint % shard_count) }

pub fn find(key: Key) -> Match? { Table.find(shard_of(key), key) }

// Returns the stored chunk that has this key. If there's none, it stores the one at `place`.
pub fn match_or_store(key: Key, place: Place, nights: Nights) -> Match? {
  Table.find_or_store(shard_of(key), key, place, nights)
}

// Records that `nights` use a stored chunk. Call it only once the bytes are known to be equal.
pub fn confirm(stored: Match, nights: Nights) {
  Table.add_nights(stored.shard, stored.slot, nights)
}

pub fn totals(night_count: Size) -> Totals {
  parts = List.filled_by(shard_count, shard => Table.totals(shard, night_count))
  Totals {
    stored: List.filled_by(night_count + 1, k => parts.sum(part => part.stored[k])),
    freed: List.filled_by(night_count + 1, k => parts.sum(part => part.freed[k])),
  }
}
