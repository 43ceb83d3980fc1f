// The table of stored chunks. It's divided into shards by fingerprint, and only one thread works on
// a shard at a time, so it needs no locks.
import parallel
import ./ledger { Totals, Usage }

const shard_count = 64

// Different chunks can have the same fingerprint and size. `rank` tells them apart: the first to be
// stored has 0, the next has 1, and so on.
pub data Key { fingerprint: u64, size: u32, rank: u32 }

// Where a chunk's bytes can be read again.
pub data Place { file_id: Size, offset: Size }

pub data Query { key: Key, place: Place }

// A stored chunk that has a query's key. Its bytes have yet to be compared.
pub type Match { pub readonly place: Place, shard: Size, slot: Size }

// A slot is an index into both lists.
type Shard { slots: Map<Key, Size> = Map(), places: List<Place> = [], usages: List<Usage> = [] }

pub type Table { shards: List<Shard> }

pub fn Table.new() -> Table { Table { shards: List.filled(shard_count, Shard {}) } }

// Returns the match for each query. Where there's none, it stores the chunk as one that `night`
// uses, and a later query in the same call can match it.
pub fn Table.match_or_store(edit self, queries: [Query], night: u32) -> List<Match?> {
  var routed = List.filled(shard_count, List<Size>())
  for index, query in queries { routed[Int(query.key.fingerprint % shard_count)].push(index) }

  var found = List.filled(shard_count, List<(Size, Match)>())
  edit shards = @shards[..]
  parallel.each_index(shard_count, shard => {
    for index in routed[shard] {
      if shards[shard].find_or_store(queries[index], night) is some(slot) {
        found[shard].push((index, Match { place: shards[shard].places[slot], shard, slot }))
      }
    }
  })

  var matches = List<Match?>.filled(queries.size, none)
  for pairs in found {
    for (index, stored) in pairs { matches[index] = stored }
  }

  matches
}

fn Shard.find_or_store(edit self, query: Query, night: u32) -> Size? {
  slot = @slots.get_or_insert(query.key, @places.size)
  if slot < @places.size { return slot }

  @places.push(query.place)
  @usages.push(Usage.new(query.key.size, night))
  none
}

// Records that `night` uses a stored chunk. Call it only once the bytes are known to be equal.
pub fn Table.confirm(edit self, stored: Match, night: u32) {
  @shards[stored.shard].usages[stored.slot].add_night(night)
}

pub fn Table.totals(self, night_count: Size) -> Totals {
  parts = parallel.map(@shards, shard => ledger.totals(shard.usages, night_count))
  Totals {
    stored: List.filled_by(night_count + 1, k => parts.sum(part => part.stored[k])),
    freed: List.filled_by(night_count + 1, k => parts.sum(part => part.freed[k])),
  }
}
