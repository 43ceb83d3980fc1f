// Holds sets of nights that may have gaps. Nights are numbered from 0, oldest first.

// Every night from `first` to `last`.
pub data Run { first: u32, last: u32 }

pub spec fn include(runs: [Run], night: Int) -> Bool {
  any run in runs { run.first <= night <= run.last }
}

pub spec fn are_in_order(runs: [Run]) -> Bool {
  every j, run in runs {
    run.first <= run.last and every i in 0..j { runs[i].last < run.first }
  }
}

// Adds a night that's later than all of those in `runs`.
pub fn add_night(edit runs: List<Run>, night: u32) {
  claim if are_in_order(old runs) and every run in old runs { run.last < night } {
    are_in_order(runs) and every other: u32 {
      include(runs, other) == (include(old runs, other) or other == night)
    }
  }

  if edit runs.last() is some(run) and run.last + 1 == night {
    run.last = night
  } else {
    runs.push(Run { first: night, last: night })
  }
}

// Some of the nights from `first` to `last`, or all of them if there are no words. Otherwise
// there's a word for each block of 64 nights, from first's block to last's, with a bit for each
// night. So every other night of ten years takes under 500 bytes, and is quick to join and to hash.
pub type NightSet { first: u32, last: u32, words: Frozen<List<u64>>? = none }
  claim @first <= @last
  claim if @words is some(words) { words.size == @last / 64 - @first / 64 + 1 }
  claim if @words is some(words) {
    every at, word in words {
      every k in 0..64 {
        if has_bit(word, k) { @first <= 64 * (@first / 64 + at) + k <= @last }
      }
    }
  }

spec fn has_bit(word: u64, k: Int) -> Bool { 0 <= k < 64 and (word >> k) & 1 == 1 }

pub spec fn NightSet.has(self, night: Int) -> Bool {
  @first <= night <= @last
    and if @words is some(words) and words.get(night / 64 - @first / 64) is some(word) {
      has_bit(word, night % 64)
    }
}

pub spec fn NightSet.is_of(self, nights: [u32]) -> Bool {
  every night: u32 { @has(night) == nights.has(night) }
}

pub fn NightSet.of(night: u32) -> NightSet {
  claim every other: u32 { result.has(other) == (other == night) }

  NightSet { first: night, last: night }
}

pub fn NightSet.add(edit self, more: NightSet) {
  claim every night: u32 { @has(night) == ((old self).has(night) or more.has(night)) }

  // Nights mostly come one at a time, so there's usually a word for them already.
  start = Int(@first) / 64
  if more.first / 64 >= start and more.last / 64 <= @last / 64 and edit @words is some(words) {
    words.edit_value((edit bits) => more.set_bits(edit bits, start))
    (@first, @last) = (min(@first, more.first), max(@last, more.last))
  } else {
    self = @union(more)
  }
}

// Sets its nights' bits in `words`, which begin at the block `start`.
fn NightSet.set_bits(self, edit words: [u64], start: Size) {
  require start <= @first / 64 and @last / 64 < start + words.size
  claim every at, word in words {
    every k in 0..64 {
      has_bit(word, k) == (has_bit((old words)[at], k) or @has(64 * (start + at) + k))
    }
  }

  for block in Int(@first) / 64..Int(@last) / 64 + 1 { words[block - start] |= @word(block) }
}

fn NightSet.union(self, more: NightSet) -> NightSet {
  claim every night: u32 { result.has(night) == (@has(night) or more.has(night)) }

  (first, last) = (min(@first, more.first), max(@last, more.last))
  are_apart = Int(max(@first, more.first)) - min(@last, more.last) > 1
  if @words is none and more.words is none and not are_apart { return NightSet { first, last } }

  start = Int(first) / 64
  words = List.filled_by(last / 64 - start + 1, k => @word(start + k) | more.word(start + k))
  NightSet { first, last, words: Frozen.of(words) }
}

// Returns its bits for any block of 64 nights.
fn NightSet.word(self, block: Size) -> u64 {
  claim every k in 0..64 { has_bit(result, k) == @has(64 * block + k) }

  if block < @first / 64 or block > @last / 64 { return 0 }

  within = bits_between(max(@first - 64 * block, 0), min(@last - 64 * block, 63))
  if @words is some(words) { within & words[block - @first / 64] } else { within }
}

fn bits_between(low: Int, high: Int) -> u64 {
  require 0 <= low < 64 and 0 <= high < 64
  claim every k in 0..64 { has_bit(result, k) == (low <= k <= high) }

  (u64.max_value() <<% low) & (u64.max_value() >> (63 - high))
}

pub fn NightSet.runs(self) -> List<Run> {
  claim are_in_order(result) and every night: u32 { include(result, night) == @has(night) }

  if @words is none { return [Run { first: @first, last: @last }] }

  var runs = List<Run>()
  for block in Int(@first) / 64..Int(@last) / 64 + 1 {
    word = @word(block)
    if word == 0 { continue }

    for k in 0..64 {
      invariant @has_runs_before(runs, 64 * block + k)

      if (word >> k) & 1 == 1 { add_night(edit runs, u32(64 * block + k)) }
    }
  }

  runs
}

spec fn NightSet.has_runs_before(self, runs: [Run], end: Int) -> Bool {
  are_in_order(runs)
    and (every run in runs { run.last < end })
    and every night: u32 { include(runs, night) == (@has(night) and night < end) }
}
