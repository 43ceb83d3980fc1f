// Why what's true of a part in memory is true of its file.
part of ranges

// Whether it's empty, or has the file's bytes from `first` on.
spec fn Part.is_at(self, contents: [u8], first: Int) -> Bool {
  @size <= @buffer.size and (@size == 0 or appears_at(contents, @buffer[..@size], first))
}

// Whether the overlaps have equal bytes, if their offsets count from `first`.
spec fn all_between_at(equal: [Overlap], first: Int, bytes: [u8], earlier: [u8]) -> Bool {
  every overlap in equal {
    every at in first + overlap.start..first + overlap.end {
      0 <= at < bytes.size
        and 0 <= at - overlap.shift < earlier.size
        and bytes[at] == earlier[at - overlap.shift]
    }
  }
}

proof fn part_agrees(
  part: Part,
  contents: [u8],
  first: Int,
  start: Int,
  end: Int,
  pattern: Pattern,
) {
  require part.size > 0 and part.is_at(contents, first)
  require part.is_searched(if first == 0 { 0 } else { lead_in }, pattern)
  require 0 <= start and (first == 0 or first + lead_in <= start)

  claim every at in start + 1..=min(end, first + part.size) {
    covers(part.candidates, at - first) == pattern.shows(contents, at)
  }

  bytes = part.buffer[..part.size]
  if first > 0 {
    prove every at in start + 1..=min(end, first + part.size) {
      pattern.shows(contents, at) == pattern.shows(bytes, at - first)
    } by {
      checksum.same_window(pattern, contents, at, bytes, at - first)
    }
  }
}

proof fn overlaps_agree(
  part: Part,
  earlier: Part,
  equal: [Overlap],
  bytes: [u8],
  earlier_bytes: [u8],
  first: Int,
) {
  require part.is_at(bytes, first) and earlier.is_at(earlier_bytes, first)
  require all_between(equal, part.buffer[..part.size], earlier.buffer[..earlier.size])

  claim all_between_at(equal, first, bytes, earlier_bytes)
}
