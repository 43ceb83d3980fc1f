// Why a search can start anywhere.
part of checksum

spec fn share_low_bits(a: u32, b: u32, count: Int) -> Bool {
  require 0 <= count <= 32

  Int(a) % (1 << count) == Int(b) % (1 << count)
}

// Each equal byte makes two sums agree in one more bit.
proof fn one_more_bit(a: u32, b: u32, byte: u32, count: Int) {
  require 0 <= count < 32 and share_low_bits(a, b, count)

  claim share_low_bits((a +% byte) *% 0x9e37_79b2, (b +% byte) *% 0x9e37_79b2, count + 1) by {
    cases count
  }
}

proof fn sums_agree(a: [u8], a_from: Int, a_to: Int, b: [u8], b_from: Int, b_to: Int, count: Int) {
  require 0 <= count <= window and a_from <= a_to - count and b_from <= b_to - count
  require every at in a_to - count..a_to { a.get(at) == b.get(at - a_to + b_to) }
  decreases count

  claim share_low_bits(sum_over(a, a_from, a_to), sum_over(b, b_from, b_to), count)

  if count > 0 {
    sums_agree(a, a_from, a_to - 1, b, b_from, b_to - 1, count - 1)
    byte = u32(a.get(a_to - 1) else 0)
    one_more_bit(sum_over(a, a_from, a_to - 1), sum_over(b, b_from, b_to - 1), byte, count - 1)
  }
}

proof fn is_in_slack(pattern: Pattern, sum: u32) {
  claim (sum -% pattern.lowest() <= pattern.slack())
    == (sum >> (32 - pattern.bits) == pattern.value)
}

// A sum that began a window back, or at the start, says whether the pattern shows.
proof fn warm_sum_decides(pattern: Pattern, bytes: [u8], from: Int, at: Int) {
  require from == 0 or 0 <= from <= at - window

  claim (sum_over(bytes, from, at) -% pattern.lowest() <= pattern.slack())
    == pattern.shows(bytes, at)

  if from > 0 { sums_agree(bytes, from, at, bytes, 0, at, window) }
  is_in_slack(pattern, sum_over(bytes, 0, at))
}
