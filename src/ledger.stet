// Records which nights use each stored chunk, and adds up what each night costs and frees. Nights
// are numbered from 0, oldest first.

// Only the first and last of a chunk's nights are stored. `nights` is the whole history, which the
// claims use to show that those two are enough.
pub type Usage {
  pub readonly size: u32,
  first_night: u32,
  last_night: u32,
  nights: ProofOnly<List<u32>>,
}
  claim @nights.has(@first_night) and @nights.has(@last_night)
  claim every night in @nights { @first_night <= night <= @last_night }

pub fn Usage.new(size: u32, night: u32) -> Usage {
  claim result.size == size and result.nights == [night]

  Usage { size, first_night: night, last_night: night, nights: proof_only([night]) }
}

pub fn Usage.add_night(edit self, night: u32) {
  claim @size == old @size and @nights == old @nights + [night]

  @first_night = min(@first_night, night)
  @last_night = max(@last_night, night)
  @nights = proof_only(@nights + [night])
}

// The chunk's size if any night before `end` uses it, and otherwise 0.
spec fn Usage.stored_before(self, end: Int) -> Int {
  if @nights.any(night => night < end) { @size } else { 0 }
}

// The chunk's size if no night from `first_kept` on uses it, and otherwise 0.
spec fn Usage.freed_before(self, first_kept: Int) -> Int {
  if @nights.any(night => night >= first_kept) { 0 } else { @size }
}

// Item k of each list is about the k oldest nights together: the bytes that it takes to store them,
// and the bytes that dropping them frees while the rest are kept.
pub data Totals { stored: List<Int>, freed: List<Int> }

pub fn totals(usages: [Usage], night_count: Size) -> Totals {
  claim result.stored.size == night_count + 1 and result.freed.size == night_count + 1
  claim every k in 0..night_count + 1 { result.stored[k] == usages.sum(u => u.stored_before(k)) }
  claim every k in 0..night_count + 1 { result.freed[k] == usages.sum(u => u.freed_before(k)) }

  Totals {
    stored: sizes_before(usages, night_count, usage => usage.first_night),
    freed: sizes_before(usages, night_count, usage => usage.last_night),
  }
}

// Item k of the result is the total size of the chunks whose `night_of` is before k.
fn sizes_before(usages: [Usage], night_count: Size, night_of: pure fn(Usage) -> u32) -> List<Int> {
  claim result.size == night_count + 1
  claim every k in 0..night_count + 1 {
    result[k] == usages.sum(u => if night_of(u) < k { u.size } else { 0 })
  }

  var by_night = List.filled(night_count, 0)
  for at, usage in usages {
    invariant every k in 0..night_count {
      by_night[k] == usages[..at].sum(u => if night_of(u) == k { u.size } else { 0 })
    }

    by_night[night_of(usage)] += usage.size
  }

  var running: List<Int> = [0]
  for night in 0..night_count {
    invariant running.size == night + 1

    running.push(running[night] + by_night[night])
  }

  running
}
