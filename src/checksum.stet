// The rolling checksum, and the search for the places where it shows the chosen pattern.
part proofs/checksum

import cpu/simd512
import ./spans { Span }

// The checksum after a byte depends only on the `window` bytes that end there. That's what lets a
// thread, or a vector lane, start in the middle of a file and agree with a single pass.
pub const window = 32

// This has to be even: each step then shifts older bytes up by a bit, until they leave the sum.
const multiplier: u32 = 0x9e37_79b2

const lanes = 64
const block_size = 64
const step_size = lanes * block_size

// A search is quickest with this many bytes before its start, for the first lane to warm up on.
pub const lead_in = block_size

// The lowest of the 32 bits is always 0, so a pattern has no use for it.
pub type PatternBits = Int where 1 <= it <= 31

// The checksum shows a pattern when its top `bits` bits equal `value`.
pub data Pattern { bits: PatternBits, value: u32 } where Int(value) < 1 << bits

// The checksums that show the pattern are `lowest()` and the `slack()` values that follow it.
fn Pattern.lowest(self) -> u32 { @value << (32 - @bits) }
fn Pattern.slack(self) -> u32 { (u32(1) << (32 - @bits)) - 1 }

spec fn byte_at(bytes: [u8], at: Int) -> u32 { u32(bytes.get(at) else 0) }

// The checksum of a pass that starts at `from`, once it has reached `to`.
spec fn sum_over(bytes: [u8], from: Int, to: Int) -> u32 {
  decreases max(to - from, 0)

  if to <= from { return 0 }
  (sum_over(bytes, from, to - 1) +% byte_at(bytes, to - 1)) *% 0x9e37_79b2
}

// Whether a single pass through `bytes` shows the pattern on reaching `at`.
pub spec fn Pattern.shows(self, bytes: [u8], at: Int) -> Bool {
  opaque

  sum_over(bytes, 0, at) >> (32 - @bits) == @value
}

pub spec fn covers(spans: [Span], at: Int) -> Bool {
  any span in spans { span.has(at) }
}

pub spec fn are_rising(spans: [Span]) -> Bool {
  every j in 0..spans.size {
    every i in 0..j { spans[i].last < spans[j].first }
  }
}

// Whether the spans rise, and have only offsets that are over `after` and not over `end`.
pub spec fn rise_within(spans: [Span], after: Int, end: Int) -> Bool {
  are_rising(spans) and every span in spans { after < span.first and span.last <= end }
}

// Whether `spans` are all of the candidates that are over `after` and not over `end`, and no more.
pub spec fn Pattern.has_candidates(self, bytes: [u8], after: Int, end: Int, spans: [Span]) -> Bool {
  rise_within(spans, after, end)
    and every at in after + 1..=end { covers(spans, at) == @shows(bytes, at) }
}

inline fn roll(sum: u32, byte: u32) -> u32 { (sum +% byte) *% multiplier }

// Returns the candidate cuts in `bytes[from..]` in rising order, each as the offset just after the
// byte at which the pattern shows. `bytes` has to begin where its file does, or at least `window`
// bytes before `from`.
pub fn find_candidates(bytes: [u8], from: Size, pattern: Pattern) -> List<Span> {
  require from <= bytes.size
  claim pattern.has_candidates(bytes, from, bytes.size, result)

  var found = List<Span>()
  head_end = max(from, block_size)
  if bytes.size - head_end < step_size {
    search(bytes, from, bytes.size, pattern, edit found)
    return found
  }

  search(bytes, from, head_end, pattern, edit found)
  if is_one_byte_repeated(bytes[head_end - window..]) {
    // Every window is the same, so one of them answers for all.
    prove every at in head_end + 1..=bytes.size {
      pattern.shows(bytes, at) == pattern.shows(bytes, head_end + 1)
    } by {
      same_window(pattern, bytes, at, bytes, head_end + 1)
    }

    search(bytes, head_end, head_end + 1, pattern, edit found)
    if found.last() is some(span) and span.first_from(head_end + 1) is not none {
      add_run(edit found, head_end + 2, bytes.size)
    }

    return found
  }

  // The lanes take whole steps, so they go over some bytes again to reach the last ones.
  tail_start = bytes.size - (bytes.size - head_end) % step_size
  proof same_prefix(pattern, bytes, tail_start)
  search_in_lanes(bytes[..tail_start], head_end, pattern, edit found)
  if tail_start < bytes.size { search_in_lanes(bytes, tail_start, pattern, edit found) }
  found
}

fn is_one_byte_repeated(bytes: [u8]) -> Bool {
  require bytes.size >= block_size
  claim if result {
    every at in 0..bytes.size { bytes[at] == bytes[0] }
  }

  // Bytes that are a block apart are the quickest to compare.
  bytes[1..block_size] == bytes[..block_size - 1]
    and bytes[block_size..] == bytes[..bytes.size - block_size]
}

// Adds the candidates in `bytes[from..]` to `found`. There has to be room before `from` to round
// that up to whole steps, and for one block more.
fn search_in_lanes(bytes: [u8], from: Size, pattern: Pattern, edit found: List<Span>) {
  claim every after: Size {
    if after <= from <= bytes.size and pattern.has_candidates(bytes, after, from, old found) {
      pattern.has_candidates(bytes, after, bytes.size, found)
    }
  }

  steps = (bytes.size - from).ceil_div(step_size)
  first = bytes.size - steps * step_size - block_size
  starts = blocks_with_candidates(bytes[first..], steps, pattern)
  prove every at in from + 1..=bytes.size {
    if pattern.shows(bytes, at) { is_in_a_block(starts, at - first) }
  } by {
    same_window(pattern, bytes, at, bytes[first..], at - first)
  }

  var done = from
  for k, start in starts {
    invariant from <= done and (done == from or done <= bytes.size)
    invariant every i in 0..k { first + starts[i] + block_size <= done }
    invariant every after: Size {
      if after <= from and pattern.has_candidates(bytes, after, from, old found) {
        pattern.has_candidates(bytes, after, done, found)
      }
    }

    end = first + start + block_size
    if end > done {
      search(bytes, max(first + start, done), end, pattern, edit found)
      done = end
    }
  }
}

// Adds the candidates in `bytes[from..to]` to `found`, a byte at a time.
fn search(bytes: [u8], from: Size, to: Size, pattern: Pattern, edit found: List<Span>) {
  claim every after: Size {
    if after <= from <= to and pattern.has_candidates(bytes, after, from, old found) {
      pattern.has_candidates(bytes, after, to, found)
    }
  }

  lowest = pattern.lowest()
  slack = pattern.slack()
  warm_from = max(from - window, 0)
  var sum: u32 = 0
  for k, byte in bytes[warm_from..from] {
    invariant sum == sum_over(bytes, warm_from, warm_from + k)

    sum = roll(sum, byte)
  }

  var first = from + 1  // Every offset from here to the current one is a candidate.
  for at in from..to {
    invariant sum == sum_over(bytes, warm_from, at)
    invariant from < first <= at + 1 and every offset in first..=at { pattern.shows(bytes, offset) }
    invariant every after: Size {
      if after <= from and pattern.has_candidates(bytes, after, from, old found) {
        pattern.has_candidates(bytes, after, first - 1, found)
      }
    }

    sum = roll(sum, bytes[at])
    proof warm_sum_decides(pattern, bytes, warm_from, at + 1)
    if sum -% lowest > slack {
      if first <= at { add_run(edit found, first, at) }
      first = at + 2
    }
  }

  if first <= to { add_run(edit found, first, to) }
}

// Adds every offset from `first` to `last`.
fn add_run(edit found: List<Span>, first: Int, last: Int) {
  require first <= last
  claim every at: Int {
    covers(found, at) == (covers(old found, at) or first <= at <= last)
  }

  claim every after: Int {
    if after < first and rise_within(old found, after, first - 1) {
      rise_within(found, after, last)
    }
  }

  if found.last() is some(previous) and previous.extended(first, last) is some(longer) {
    found[found.size - 1] = longer
  } else {
    found.push(Span { first, last })
  }
}

// Returns where each block that holds a candidate starts, in rising order. After its first block,
// `bytes` is divided into one stretch for each lane, and the lanes roll through them side by side.
simd fn blocks_with_candidates(bytes: [u8], blocks_per_lane: Size, pattern: Pattern) -> List<Int> {
  require bytes.size == (1 + lanes * blocks_per_lane) * block_size
  claim every at in block_size + 1..=bytes.size {
    if pattern.shows(bytes, at) { is_in_a_block(result, at) }
  }

  claim every start in result { start + block_size <= bytes.size }
  claim every j in 0..result.size {
    every i in 0..j { result[i] <= result[j] }
  }

  simd512.enable()
  lowest = pattern.lowest()
  slack = pattern.slack()
  stride = blocks_per_lane * block_size
  var starts = List<Int>(), sums = [u32(0); lanes], words = [[u32(0); lanes]; block_size / 4]

  // Step 0 is the warm-up, on the block before each lane's stretch.
  for step in 0..blocks_per_lane + 1 {
    // Each lane has the sum of a pass that began with its warm-up.
    invariant are_lane_sums(sums, bytes, stride, step * block_size)
    invariant every start in starts { start + block_size <= bytes.size }
    invariant every lane in 0..lanes {
      every past in 1..step {
        starts.has(lane * stride + past * block_size)
          or pattern.is_absent(bytes, lane * stride + past * block_size, block_size)
      }
    }

    for lane in 0..lanes {
      invariant every done in 0..lane {
        every word in 0..block_size / 4 {
          is_word_at(words[word][done], bytes, done * stride + step * block_size + 4 * word)
        }
      }

      start = lane * stride + step * block_size
      block = bytes[start..start + block_size]
      for word in 0..block_size / 4 { words[word][lane] = block.load_le32(4 * word) }
    }

    spec blocks = Blocks { pattern, bytes, stride, offset: step * block_size }
    var nearest = [u32(0xffff_ffff); lanes]
    for word in 0..block_size / 4 {
      invariant blocks.have_rolled(4 * word, 0, sums, nearest)

      for byte in 0..4 {
        invariant blocks.have_rolled(4 * word + byte, 0, sums, nearest)

        for lane in 0..lanes {
          invariant blocks.have_rolled(4 * word + byte, lane, sums, nearest)

          proof rolls_on(blocks, lane, 4 * word + byte, sums[lane], nearest[lane])
          sums[lane] = roll(sums[lane], (words[word][lane] >> (8 * byte)) & 0xff)
          nearest[lane] = min(nearest[lane], sums[lane] -% lowest)
        }
      }
    }

    var hits: u64 = 0
    for lane in 0..lanes {
      invariant every done in 0..lane { has_bit(hits, done) or nearest[done] > slack }

      hits |= if nearest[lane] <= slack { u64(1) << lane } else { 0 }
    }

    while step > 0 and hits != 0 {
      invariant every lane in 0..lanes {
        has_bit(hits, lane)
          or nearest[lane] > slack
          or starts.has(lane * stride + step * block_size)
      }

      proof clears_lowest_bit(hits)
      starts.push(hits.trailing_zeros() * stride + step * block_size)
      hits &= hits - 1
    }
  }

  prove every at in block_size + 1..=bytes.size {
    if pattern.shows(bytes, at) { is_in_a_block(starts, at) }
  } by {
    lanes_cover(pattern, bytes, blocks_per_lane, starts, at)
  }

  starts.sort()
  starts
}
