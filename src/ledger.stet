// Records which nights use each stored chunk, and adds up what each night costs and frees. Nights
// are numbered from 0, oldest first.
import ./night_sets { NightSet }

// The first and last of the nights that have some bytes. `all` is the whole history, which the
// claims use to show that those two are enough for the totals.
pub type Ends { first: u32, last: u32, pub readonly all: ProofOnly<List<u32>> }
  claim @all.has(@first) and @all.has(@last)
  claim every night in @all { @first <= night <= @last }

pub fn Ends.add(edit self, more: Ends) {
  claim @all == old @all + more.all

  @first = min(@first, more.first)
  @last = max(@last, more.last)
  @all = proof_only(@all + more.all)
}

// The nights that have some bytes, such as a file's or a chunk's.
pub type Nights { pub readonly ends: Ends, pub readonly set: NightSet }
  claim @set.is_of(@ends.all)

pub spec fn Nights.all(self) -> [u32] { @ends.all }

pub fn Nights.of(night: u32) -> Nights {
  claim result.all() == [night]

  Nights {
    ends: Ends { first: night, last: night, all: proof_only([night]) },
    set: NightSet.of(night),
  }
}

pub fn Nights.add(edit self, more: Nights) {
  claim @all() == (old self).all() + more.all()

  @ends.add(more.ends)
  @set.add(more.set)
}

pub fn Nights.add_night(edit self, night: u32) {
  claim @all() == (old self).all() + [night]

  @add(Nights.of(night))
}

// A stored chunk, and the nights that use it.
pub data Usage { size: u32, nights: Ends }

// The chunk's size if any night before `end` uses it, and otherwise 0.
spec fn Usage.stored_before(self, end: Int) -> Int {
  if @nights.all.any(night => night < end) { @size } else { 0 }
}

// The chunk's size if no night from `first_kept` on uses it, and otherwise 0.
spec fn Usage.freeable_before(self, first_kept: Int) -> Int {
  if @nights.all.any(night => night >= first_kept) { 0 } else { @size }
}

// The room that the chunks need if just the nights from `first_kept` up to `end` are kept.
pub spec fn room_for(usages: [Usage], first_kept: Int, end: Int) -> Int {
  usages.sum(u => if u.nights.all.any(night => first_kept <= night < end) { u.size } else { 0 })
}

// The room that the chunks need if just these nights are kept.
pub spec fn room_to_keep(usages: [Usage], kept: [Int]) -> Int {
  usages.sum(u => if u.nights.all.any(night => kept.has(night)) { u.size } else { 0 })
}

// Item k of each list is about the k oldest nights together: the bytes that it takes to store them,
// and the bytes that dropping them frees while the rest are kept.
pub data Totals { stored: List<Int>, freeable: List<Int> }

pub fn Totals.night_count(self) -> Int {
  // There's an item for no nights too.
  claim @stored.size == result + 1

  @stored.size - 1
}

// Whether these are the totals of just these chunks, over this many nights.
pub spec fn Totals.describes(self, usages: [Usage], night_count: Int) -> Bool {
  (every usage in usages { usage.nights.last < night_count })
    and @stored.size == night_count + 1
    and @freeable.size == night_count + 1
    and (every k in 0..night_count + 1 { @stored[k] == usages.sum(u => u.stored_before(k)) })
    and (every k in 0..night_count + 1 { @freeable[k] == usages.sum(u => u.freeable_before(k)) })
}

pub fn totals(usages: [Usage], night_count: Size) -> Totals {
  claim result.describes(usages, night_count)

  Totals {
    stored: sizes_before(usages, night_count, usage => usage.nights.first),
    freeable: sizes_before(usages, night_count, usage => usage.nights.last),
  }
}

// Returns the totals of several groups of chunks together.
pub fn combined(parts: [Totals], night_count: Size) -> Totals {
  claim every groups: List<List<Usage>> {
    if are_totals_of(parts, groups, night_count) {
      result.describes(groups.flat_map(group => group), night_count)
    }
  } by {
    prove every k in 0..night_count + 1 {
      result.stored[k] == groups.flat_map(group => group).sum(u => u.stored_before(k))
        and result.freeable[k] == groups.flat_map(group => group).sum(u => u.freeable_before(k))
    } by {
      parts_add_up(parts, groups, night_count, k)
    }
  }

  Totals {
    stored: List.filled_by(night_count + 1, k => parts.sum(part => part.stored[k])),
    freeable: List.filled_by(night_count + 1, k => parts.sum(part => part.freeable[k])),
  }
}

pub spec fn are_totals_of(parts: [Totals], groups: [List<Usage>], night_count: Int) -> Bool {
  groups.size == parts.size and every i, part in parts { part.describes(groups[i], night_count) }
}

proof fn parts_add_up(parts: [Totals], groups: [List<Usage>], night_count: Int, k: Int) {
  require 0 <= k <= night_count and are_totals_of(parts, groups, night_count)

  spec usages = groups.flat_map(group => group)
  claim parts.sum(part => part.stored[k]) == usages.sum(u => u.stored_before(k))
  claim parts.sum(part => part.freeable[k]) == usages.sum(u => u.freeable_before(k))

  if parts.size > 0 {
    parts_add_up(parts[..parts.size - 1], groups[..parts.size - 1], night_count, k)
  }
}

// Item k of the result is the total size of the chunks whose `night_of` is before k.
fn sizes_before(usages: [Usage], night_count: Size, night_of: pure fn(Usage) -> u32) -> List<Int> {
  claim every usage in usages { night_of(usage) < night_count }
  claim result.size == night_count + 1
  claim every k in 0..night_count + 1 {
    result[k] == usages.sum(u => if night_of(u) < k { u.size } else { 0 })
  }

  var by_night = List.filled(night_count, 0)
  for at, usage in usages {
    invariant every k in 0..night_count {
      by_night[k] == usages[..at].sum(u => if night_of(u) == k { u.size } else { 0 })
    }

    by_night[night_of(usage)] += usage.size
  }

  var running: List<Int> = [0]
  for night in 0..night_count {
    invariant running.size == night + 1

    running.push(running[night] + by_night[night])
  }

  running
}
