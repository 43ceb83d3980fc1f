// The table of stored chunks. It's divided into shards by fingerprint, each with its own lock, so
// threads seldom wait for each other.
part proofs/shards

import ./ledger { Nights, Totals, Usage }
import ./night_sets { NightSet }
import ./shares { History, Share, Tally }

const shard_count = 64

// Different chunks can have the same fingerprint and size. `rank` tells them apart: the first to be
// stored has 0, the next has 1, and so on, so ask for a rank only after those below it. A shard
// doesn't keep every bit of a fingerprint, so similar ones may count as the same.
pub data Key { fingerprint: u64, size: u32, rank: u32 }

// Where a chunk's bytes can be read again. `holder` is the id of its file.
pub data Place { holder: Size, offset: Size }

// A stored chunk that has the key that was asked for. Its bytes have yet to be compared.
pub type Match { pub readonly place: Place, shard: Size, slot: Size }

// Provide this with `empty()` or `empty_with_histories()`, around the threads that share it.
pub port Table {
  find(shard: Int, key: Key) -> Match?
  find_or_store(shard: Int, key: Key, place: Place, nights: Nights) -> Match?
  add_nights(shard: Int, slot: Size, nights: Nights)
  totals(shard: Int, night_count: Size) -> Totals
  histories(shard: Int) -> List<History>
}

// A slot is an index into `tags`, `places`, `usages` and `sets`. `buckets` is a hash table of
// slots, with linear probing. It takes about half the memory of a Map, mostly by not storing whole
// keys.
pub locked type Shard {
  buckets: Buckets = Buckets { slots: List.filled(8, vacant), positions: proof_only([]) },
  tags: List<u32> = [],
  places: List<Place> = [],
  usages: List<Usage> = [],

  // Without these, it keeps just each chunk's first and last night, which is enough for the totals.
  sets: List<NightSet>? = none,
}
  claim @places.size == @tags.size and @usages.size == @tags.size
  claim @buckets.slots.size >= 8 and 4 * @tags.size <= 3 * @buckets.slots.size
  claim @buckets.are_for(@tags)
  claim if @sets is some(sets) {
    sets.size == @usages.size and every slot, set in sets { set.is_of(@usages[slot].nights.all) }
  }

// `positions` has the bucket that each slot is in.
type Buckets { slots: List<u32>, positions: ProofOnly<List<Int>> }

const vacant = u32.max_value()

// The part of a fingerprint that's stored. The lowest bits choose the shard.
fn tag_of(key: Key) -> u32 { u32(key.fingerprint >> 32) }

spec fn Shard.is_like(self, slot: Int, key: Key) -> Bool {
  0 <= slot < @tags.size and @tags.get(slot) == tag_of(key) and @usages.get(slot)?.size == key.size
}

// How many of the slots before `end` have the key's tag and size.
spec fn Shard.count_like(self, key: Key, end: Int) -> Int {
  range_list(0, end).count(slot => @is_like(slot, key))
}

// Whether this is the one slot that has the key, or none if no slot has it.
spec fn Shard.answers(self, shard: Int, key: Key, answer: Match?) -> Bool {
  match answer {
    some(stored) => @is_like(stored.slot, key)
      and @count_like(key, stored.slot) == key.rank
      and stored.place == @places.get(stored.slot)
      and stored.shard == shard
    none => @count_like(key, @tags.size) <= key.rank
  }
}

fn Buckets.home(self, tag: u32) -> Size {
  claim result == home_of(tag, @slots.size)

  Int(tag) & (@slots.size - 1)
}

fn Buckets.after(self, bucket: Size) -> Size {
  if bucket + 1 < @slots.size { bucket + 1 } else { 0 }
}

// Returns the bucket that has `key`, or else the vacant one where it belongs. Slots that have the
// same tag are met in the order that they were stored, which gives their ranks.
fn Shard.bucket_of(self, key: Key) -> Size {
  claim result < @buckets.slots.size and @buckets.are_full(tag_of(key), result)
  claim if @buckets.slots[result] == vacant {
    @count_like(key, @tags.size) <= key.rank
  } else {
    @is_like(@buckets.slots[result], key) and @count_like(key, @buckets.slots[result]) == key.rank
  }

  var bucket = @buckets.home(tag_of(key)), rank: u32 = 0
  spec var passed = 0  // The probe has met just those of the like slots that are below this.
  spec home = bucket
  spec size = @buckets.slots.size

  // The probe can't go all the way round.
  spec gap = @buckets.slots.find(vacant) else 0
  prove @buckets.slots[gap] == vacant
  while @buckets.slots[bucket] != vacant {
    invariant bucket < size and @buckets.are_full(tag_of(key), bucket)
    invariant 0 <= passed <= @tags.size and rank == @count_like(key, passed) and rank <= key.rank
    invariant every slot in 0..@tags.size {
      if @is_like(slot, key) {
        (slot < passed) == is_between(home, @buckets.positions[slot], bucket)
      }
    }

    slot = @buckets.slots[bucket]
    if @tags[slot] == tag_of(key) and @usages[slot].size == key.size {
      prove passed <= slot and every other in passed..slot { not @is_like(other, key) }
      prove @count_like(key, slot) == rank
      if rank == key.rank { break }
      rank += 1
      spec passed = Int(slot) + 1
    }

    bucket = @buckets.after(bucket)
  }

  prove if @buckets.slots[bucket] == vacant {
    every other in passed..@tags.size { not @is_like(other, key) }
  }

  bucket
}

// Puts the last of the tags in `bucket`, which is the first vacant one from its home on.
fn Buckets.put(edit self, tags: [u32], bucket: Size) {
  proved require tags.size > 0 and @are_for(tags[..tags.size - 1])
  proved require bucket < @slots.size and @slots[bucket] == vacant
  proved require @are_full(tags[tags.size - 1], bucket)
  require tags.size <= vacant
  claim @slots.size == old @slots.size and @are_for(tags)

  @slots[bucket] = u32(tags.size - 1)
  @positions = proof_only(@positions + [bucket])
}

fn Buckets.of(tags: [u32], count: Size) -> Buckets {
  proved require tags.size < count
  claim result.slots.size == count and result.are_for(tags)

  var buckets = Buckets { slots: List.filled(count, vacant), positions: proof_only([]) }
  for slot, tag in tags {
    var bucket = buckets.home(tag)
    while buckets.slots[bucket] != vacant { bucket = buckets.after(bucket) }
    buckets.put(tags[..=slot], bucket)
  }

  buckets
}

fn Shard.match_in(self, shard: Size, bucket: Size) -> Match? {
  slot = @buckets.slots[bucket]
  if slot == vacant { none } else { Match { place: @places[slot], shard, slot } }
}

pub Shard is Table {
  fn find(self, shard: Int, key: Key) -> Match? {
    claim @answers(shard, key, result)

    @match_in(shard, @bucket_of(key))
  }

  fn find_or_store(edit self, shard: Int, key: Key, place: Place, nights: Nights) -> Match? {
    // A slot is added only if none has the key, and those that were there stay as they were.
    claim (old self).answers(shard, key, result)
    claim if result is none {
      @tags == old @tags + [tag_of(key)]
        and @places == old @places + [place]
        and @usages == old @usages + [Usage { size: key.size, nights: nights.ends }]
    } else {
      identical(self, old self)
    }

    bucket = @bucket_of(key)
    if @match_in(shard, bucket) is some(stored) { return stored }

    @tags.push(tag_of(key))
    @places.push(place)
    @usages.push(Usage { size: key.size, nights: nights.ends })
    if edit @sets is some(sets) { sets.push(nights.set) }
    @buckets.put(@tags, bucket)
    if 4 * @tags.size > 3 * @buckets.slots.size {
      @buckets = Buckets.of(@tags, 2 * @buckets.slots.size)
    }

    none
  }

  fn add_nights(edit self, _shard: Int, slot: Size, nights: Nights) {
    // The chunk gains just these nights, and nothing else changes.
    claim @tags == old @tags and @places == old @places
    claim every other, usage in old @usages {
      @usages[other].size == usage.size
        and @usages[other].nights.all
          == usage.nights.all + if other == slot { nights.all() } else { [] }
    }

    @usages[slot].nights.add(nights.ends)
    if edit @sets is some(sets) { sets[slot].add(nights.set) }
  }

  fn totals(self, _shard: Int, night_count: Size) -> Totals {
    claim result.describes(@usages, night_count)

    ledger.totals(@usages, night_count)
  }

  fn histories(self, _shard: Int) -> List<History> {
    claim shares.are_histories_of(result, @usages)

    sets = @sets else panic("the table was made with histories")
    List.filled_by(@usages.size, slot => History { size: @usages[slot].size, nights: sets[slot] })
  }
}

pub fn empty() -> List<Shard> { List.filled_by(shard_count, _ => Shard {}) }

// This table can give `all_shares` too, but takes more memory.
pub fn empty_with_histories() -> List<Shard> {
  List.filled_by(shard_count, _ => Shard { sets: List<NightSet>() })
}

fn shard_of(key: Key) -> Int { Int(key.fingerprint % shard_count) }

pub fn find(key: Key) -> Match? {
  claim Table.find(shard_of(key), key) returned result

  Table.find(shard_of(key), key)
}

// Returns the stored chunk that has this key. If there's none, it stores the one at `place`.
pub fn find_or_store(key: Key, place: Place, nights: Nights) -> Match? {
  claim Table.find_or_store.calls.size == 1
  claim Table.find_or_store(shard_of(key), key, place, nights) returned result

  Table.find_or_store(shard_of(key), key, place, nights)
}

// Records that `nights` use a stored chunk. Call it only once the bytes are known to be equal.
pub fn confirm(stored: Match, nights: Nights) {
  claim Table.add_nights.calls.size == 1
  claim Table.add_nights(stored.shard, stored.slot, nights) called

  Table.add_nights(stored.shard, stored.slot, nights)
}

pub fn totals(night_count: Size) -> Totals {
  // Whatever chunks the shards hold, each shard's are counted, and only once.
  claim every held: List<List<Usage>> {
    if answered_for(held, night_count) {
      result.describes(held.flat_map(group => group), night_count)
    }
  }

  var parts = List<Totals>()
  for shard in 0..shard_count {
    invariant parts.size == shard
    invariant every held: List<List<Usage>> {
      if answered_for(held, night_count) {
        every i, part in parts { part.describes(held[i], night_count) }
      }
    }

    parts.push(Table.totals(shard, night_count))
  }

  ledger.combined(parts, night_count)
}

// Whether each shard that has been asked gave the totals of what `held` has for it.
spec fn answered_for(held: [List<Usage>], night_count: Int) -> Bool {
  held.size == shard_count
    and every Table.totals(shard, asked) returned part {
      if 0 <= shard < shard_count and asked == night_count {
        part.describes(held[shard], night_count)
      }
    }
}

// The table has to be from `empty_with_histories`.
pub fn all_shares() -> List<Share> {
  claim shares.have_ordered_runs(result)

  // Whichever nights are kept, the shares need just the room that all the shards' chunks do.
  claim every held: List<List<Usage>> {
    every kept: List<Int> {
      if gave_histories_of(held) {
        shares.room(result, kept) == held.sum(usages => ledger.room_to_keep(usages, kept))
      }
    }
  }

  var tally = Tally.new()
  for shard in 0..shard_count {
    invariant every held: List<List<Usage>> {
      every kept: List<Int> {
        if gave_histories_of(held) {
          tally.room(kept) == held[..shard].sum(usages => ledger.room_to_keep(usages, kept))
        }
      }
    }

    tally.add(Table.histories(shard))
  }

  tally.shares()
}

// Whether each shard that has been asked gave the histories of what `held` has for it.
spec fn gave_histories_of(held: [List<Usage>]) -> Bool {
  held.size == shard_count
    and every Table.histories(shard) returned chunks {
      if 0 <= shard < shard_count { shares.are_histories_of(chunks, held[shard]) }
    }
}
