// Holds candidate cuts in little memory, however many there are. If zeros show the pattern, a
// gigabyte of them is a billion candidates, but only one span. Others that are close together share
// a span too.

// Every offset from `first` to `last` is a candidate, except `first + k` if bit k of `gaps` is set.
pub data Span { first: Int, last: Int, gaps: u64 = 0 } where first <= last

const gap_bits = 64

spec fn is_gap(gaps: u64, k: Int) -> Bool { 0 <= k < gap_bits and (gaps >> k) & 1 == 1 }

pub spec fn Span.has(self, at: Int) -> Bool {
  @first <= at <= @last and not is_gap(@gaps, at - @first)
}

// Returns its first candidate that isn't before `from`.
pub fn Span.first_from(self, from: Int) -> Int? {
  claim if result is some(found) { found >= from and @has(found) }
  claim every at: Int {
    if at >= from and @has(at) { result is some(found) and found <= at }
  }

  start = max(from, @first)
  at = start + opening_gaps(without_first(@gaps, start - @first))
  if at <= @last { at } else { none }
}

fn opening_gaps(gaps: u64) -> Size {
  claim result <= gap_bits and not is_gap(gaps, result)
  claim every k in 0..64 {
    if k < result { is_gap(gaps, k) }
  }

  (~gaps).trailing_zeros()
}

// Returns it with every offset from `first` to `last` added, if one span can hold them all.
pub fn Span.extended(self, first: Int, last: Int) -> Span? {
  require first <= last
  claim if result is some(span) {
    span.first == @first
      and span.last == last
      and every at: Int { span.has(at) == (@has(at) or first <= at <= last) }
  }

  if first <= @last or first > max(@last + 1, @first + gap_bits) { return none }
  Span { first: @first, last, gaps: ending_in(@gaps, @last + 1 - @first, first - @first) }
}

// Keeps the gaps before `start`, and adds one last stretch of them, from there up to `end`.
fn ending_in(gaps: u64, start: Int, end: Int) -> u64 {
  require 0 <= start <= end
  claim every k in 0..64 {
    is_gap(result, k) == (k < end and (k >= start or is_gap(gaps, k)))
  }

  (gaps | ~lowest_bits(start)) & lowest_bits(end)
}

fn lowest_bits(count: Int) -> u64 {
  if count < gap_bits { (u64(1) << count) - 1 } else { u64.max_value() }
}

// Moves it by `distance`, and returns what's then over `after` and not over `end`.
pub fn Span.moved_within(self, distance: Int, after: Int, end: Int) -> Span {
  claim result.first == max(@first + distance, after + 1)
  claim result.last == min(@last + distance, end)
  claim every at: Int {
    result.has(at) == (after < at <= end and @has(at - distance))
  }

  first = max(@first + distance, after + 1)
  gaps = without_first(@gaps, first - distance - @first)
  Span { first, last: min(@last + distance, end), gaps }
}

fn without_first(gaps: u64, count: Int) -> u64 {
  require count >= 0
  claim every k in 0..64 { is_gap(result, k) == is_gap(gaps, k + count) }

  if count < gap_bits { gaps >> count } else { 0 }
}
