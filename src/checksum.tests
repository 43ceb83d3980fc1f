import ./fixtures { offsets }
import ./plain

fn expect_plain_candidates(bytes: [u8], from: Size, pattern: Pattern) {
  expected = plain.candidates(bytes, pattern.bits, pattern.value).filter(at => at > from)
  expect offsets(find_candidates(bytes, from, pattern)) == expected

  // A thread has only one window of what comes before its range.
  skipped = max(from - window, 0)
  found = find_candidates(bytes[skipped..], from - skipped, pattern)
  expect offsets(found).map(at => at + skipped) == expected

  // However close together they are, they take less memory than the bytes.
  expect found.size <= (bytes.size - from) / 64 + 1
}

type FewBits = Int where 1 <= it <= 10

test "a search from anywhere finds a single pass's candidates" (
  parts: plain.Parts,
  from: u8,
  bits: FewBits,
  value: u16,
) {
  bytes = plain.contents(parts, scale: 40)
  pattern = Pattern { bits, value: u32(value % (1 << bits)) }
  expect_plain_candidates(bytes, min(from, bytes.size), pattern)
}

test "sizes on both sides of where the lanes take over" {
  size = each(0, 64, 2112, 4160, 8256, 10_304) + each(0, 1, 63) + each(0, 2047, 4095)
  expect_plain_candidates(plain.noise(1, size), 0, Pattern { bits: each(1, 7), value: 1 })
}

test "a lone candidate is found at every place in a block, and at the ends of a lane" {
  bytes = plain.noise(2, 8400)
  at = each(60, 8260) + each(0..140)
  var sum: u32 = 0
  for byte in bytes[..at] { sum = roll(sum, byte) }

  expect offsets(find_candidates(bytes, 0, Pattern { bits: 31, value: sum >> 1 })) == [at]
}

test "in a run of zeros, either every offset is a candidate or none is" {
  bytes = plain.zeros(5000)
  expect find_candidates(bytes, 0, Pattern { bits: 16, value: 0 })
    == [Span { first: 1, last: 5000 }]
  expect find_candidates(bytes, 0, Pattern { bits: 16, value: 1 }) == []
}

test "one odd byte in a run is noticed, wherever it is" {
  var bytes = List.filled(4300, u8(each(0, 7)))
  bytes[each(0, 31, 32, 63, 64, 65, 95, 96, 2000, 4299)] = 1
  expect_plain_candidates(bytes, each(0, 64, 100), Pattern { bits: 2, value: each(0, 1, 2, 3) })
}

// Otherwise the filler in a disk image would be cut into the most chunks possible.
test "no long run of one byte shows the default pattern" {
  bytes = List.filled(200, u8(each(0..256)))
  expect find_candidates(bytes, window, Pattern { bits: 16, value: 1 }) == []
}
