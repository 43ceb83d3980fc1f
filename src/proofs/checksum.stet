// Why a search can start anywhere.
part of checksum

spec fn share_low_bits(a: u32, b: u32, count: Int) -> Bool {
  require 0 <= count <= 32

  Int(a) % (1 << count) == Int(b) % (1 << count)
}

// Each equal byte makes two sums agree in one more bit.
proof fn one_more_bit(a: u32, b: u32, byte: u32, count: Int) {
  require 0 <= count < 32 and share_low_bits(a, b, count)

  claim share_low_bits((a +% byte) *% 0x9e37_79b2, (b +% byte) *% 0x9e37_79b2, count + 1) by {
    cases count
  }
}

proof fn sums_agree(a: [u8], a_from: Int, a_to: Int, b: [u8], b_from: Int, b_to: Int, count: Int) {
  require 0 <= count <= window and a_from <= a_to - count and b_from <= b_to - count
  require every at in a_to - count..a_to { a.get(at) == b.get(at - a_to + b_to) }
  decreases count

  claim share_low_bits(sum_over(a, a_from, a_to), sum_over(b, b_from, b_to), count)

  if count > 0 {
    sums_agree(a, a_from, a_to - 1, b, b_from, b_to - 1, count - 1)
    byte = byte_at(a, a_to - 1)
    one_more_bit(sum_over(a, a_from, a_to - 1), sum_over(b, b_from, b_to - 1), byte, count - 1)
  }
}

// A sum that began a window back, or at the start, says whether the pattern shows.
proof fn warm_sum_decides(pattern: Pattern, bytes: [u8], from: Int, at: Int) {
  require from == 0 or 0 <= from <= at - window

  claim (sum_over(bytes, from, at) -% pattern.lowest() <= pattern.slack())
    == pattern.shows(bytes, at)

  if from > 0 { sums_agree(bytes, from, at, bytes, 0, at, window) }
}

// Two places that follow the same bytes both show the pattern, or neither does.
pub proof fn same_window(pattern: Pattern, a: [u8], a_at: Int, b: [u8], b_at: Int) {
  require window <= a_at and window <= b_at
  require every at in a_at - window..a_at { a.get(at) == b.get(at - a_at + b_at) }

  claim pattern.shows(a, a_at) == pattern.shows(b, b_at)

  sums_agree(a, 0, a_at, b, 0, b_at, window)
}

// Later bytes make no difference.
pub proof fn same_prefix(pattern: Pattern, bytes: [u8], end: Int) {
  require 0 <= end <= bytes.size

  claim every at in 0..=end { pattern.shows(bytes[..end], at) == pattern.shows(bytes, at) }
}

spec fn is_in_a_block(starts: [Int], at: Int) -> Bool {
  any start in starts { start < at <= start + block_size }
}

// Whether none of the `count` bytes from `start` on ends a candidate.
spec fn Pattern.is_absent(self, bytes: [u8], start: Int, count: Int) -> Bool {
  every at in start + 1..=start + count { not @shows(bytes, at) }
}

spec fn are_lane_sums(sums: [u32], bytes: [u8], stride: Int, done: Int) -> Bool {
  every lane, sum in sums { sum == sum_over(bytes, lane * stride, lane * stride + done) }
}

spec fn is_word_at(word: u32, bytes: [u8], at: Int) -> Bool {
  word & 0xff == byte_at(bytes, at)
    and (word >> 8) & 0xff == byte_at(bytes, at + 1)
    and (word >> 16) & 0xff == byte_at(bytes, at + 2)
    and (word >> 24) & 0xff == byte_at(bytes, at + 3)
}

// The blocks of one step, each `offset` into its lane's stretch.
spec data Blocks { pattern: Pattern, bytes: List<u8>, stride: Int, offset: Int }

// What's true of a lane after `count` bytes of its block. Once it's warm, `nearest` is within the
// slack if the block has had a candidate.
spec fn Blocks.has_rolled(self, lane: Int, count: Int, sum: u32, nearest: u32) -> Bool {
  start = lane * @stride + @offset
  sum == sum_over(@bytes, lane * @stride, start + count)
    and (@offset < window
      or nearest <= @pattern.slack()
      or @pattern.is_absent(@bytes, start, count))
}

// Whether each lane has rolled through `count` bytes, and the first `ahead` through one more.
spec fn Blocks.have_rolled(self, count: Int, ahead: Int, sums: [u32], nearest: [u32]) -> Bool {
  sums.size == lanes and nearest.size == lanes and every lane in 0..lanes {
    @has_rolled(lane, if lane < ahead { count + 1 } else { count }, sums[lane], nearest[lane])
  }
}

proof fn rolls_on(blocks: Blocks, lane: Int, count: Int, sum: u32, nearest: u32) {
  require 0 <= lane and 0 <= blocks.stride and 0 <= blocks.offset and 0 <= count
  require blocks.has_rolled(lane, count, sum, nearest)

  spec at = lane * blocks.stride + blocks.offset + count
  spec next = roll(sum, byte_at(blocks.bytes, at))
  claim blocks.has_rolled(lane, count + 1, next, min(nearest, next -% blocks.pattern.lowest()))

  if blocks.offset >= window {
    warm_sum_decides(blocks.pattern, blocks.bytes, lane * blocks.stride, at + 1)
  }
}

spec fn has_bit(bits: u64, index: Int) -> Bool { 0 <= index < 64 and (bits >> index) & 1 == 1 }

proof fn clears_lowest_bit(bits: u64) {
  require bits != 0

  claim every index in 0..64 {
    has_bit(bits & (bits - 1), index) == (has_bit(bits, index) and index != bits.trailing_zeros())
  }
}

// Every offset after the first block is in some lane's stretch.
proof fn lanes_cover(pattern: Pattern, bytes: [u8], blocks_per_lane: Int, starts: [Int], at: Int) {
  require block_size < at <= (1 + lanes * blocks_per_lane) * block_size
  require every lane in 0..lanes {
    every step in 1..blocks_per_lane + 1 {
      starts.has(lane * (blocks_per_lane * block_size) + step * block_size)
        or pattern.is_absent(
          bytes,
          lane * (blocks_per_lane * block_size) + step * block_size,
          block_size,
        )
    }
  }

  claim if pattern.shows(bytes, at) { is_in_a_block(starts, at) }

  block = (at - 1) / block_size - 1
  lane = block / blocks_per_lane
  step = block % blocks_per_lane + 1
  prove 0 <= lane < lanes and 1 <= step <= blocks_per_lane
  start = lane * (blocks_per_lane * block_size) + step * block_size
  prove starts.has(start) or pattern.is_absent(bytes, start, block_size)
}
