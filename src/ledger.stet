// Records which nights use each stored chunk, and adds up what each night costs and frees. Nights
// are numbered from 0, oldest first.

// The nights that have some bytes, such as a file's or a chunk's. Only the first and last are
// stored. `all` is the whole history, which the claims use to show that those two are enough.
pub type Nights { first: u32, last: u32, pub readonly all: ProofOnly<List<u32>> }
  claim @all.has(@first) and @all.has(@last)
  claim every night in @all { @first <= night <= @last }

pub fn Nights.of(night: u32) -> Nights {
  claim result.all == [night]

  Nights { first: night, last: night, all: proof_only([night]) }
}

pub fn Nights.add(edit self, more: Nights) {
  claim @all == old @all + more.all

  @first = min(@first, more.first)
  @last = max(@last, more.last)
  @all = proof_only(@all + more.all)
}

// A stored chunk, and the nights that use it.
pub data Usage { size: u32, nights: Nights }

// The chunk's size if any night before `end` uses it, and otherwise 0.
spec fn Usage.stored_before(self, end: Int) -> Int {
  if @nights.all.any(night => night < end) { @size } else { 0 }
}

// The chunk's size if no night from `first_kept` on uses it, and otherwise 0.
spec fn Usage.freed_before(self, first_kept: Int) -> Int {
  if @nights.all.any(night => night >= first_kept) { 0 } else { @size }
}

// Item k of each list is about the k oldest nights together: the bytes that it takes to store them,
// and the bytes that dropping them frees while the rest are kept.
pub data Totals { stored: List<Int>, freed: List<Int> }

pub fn totals(usages: [Usage], night_count: Size) -> Totals {
  claim result.stored.size == night_count + 1 and result.freed.size == night_count + 1
  claim every k in 0..night_count + 1 { result.stored[k] == usages.sum(u => u.stored_before(k)) }
  claim every k in 0..night_count + 1 { result.freed[k] == usages.sum(u => u.freed_before(k)) }

  Totals {
    stored: sizes_before(usages, night_count, usage => usage.nights.first),
    freed: sizes_before(usages, night_count, usage => usage.nights.last),
  }
}

// Item k of the result is the total size of the chunks whose `night_of` is before k.
fn sizes_before(usages: [Usage], night_count: Size, night_of: pure fn(Usage) -> u32) -> List<Int> {
  claim result.size == night_count + 1
  claim every k in 0..night_count + 1 {
    result[k] == usages.sum(u => if night_of(u) < k { u.size } else { 0 })
  }

  var by_night = List.filled(night_count, 0)
  for at, usage in usages {
    invariant every k in 0..night_count {
      by_night[k] == usages[..at].sum(u => if night_of(u) == k { u.size } else { 0 })
    }

    by_night[night_of(usage)] += usage.size
  }

  var running: List<Int> = [0]
  for night in 0..night_count {
    invariant running.size == night + 1

    running.push(running[night] + by_night[night])
  }

  running
}
