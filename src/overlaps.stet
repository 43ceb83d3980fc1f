// Finds where a part of a file has the same bytes as that part had the night before.

// The bytes from `start` to `end` equal those that were `shift` places nearer the file's start.
pub data Overlap { start: Int, end: Int, shift: Int }

// Whether the bytes of `overlap` are all there in both, and are equal.
pub spec fn Overlap.is_between(self, bytes: [u8], earlier: [u8]) -> Bool {
  0 <= @start <= @end <= bytes.size
    and 0 <= @start - @shift
    and @end - @shift <= earlier.size
    and every at in @start..@end { bytes[at] == earlier[at - @shift] }
}

pub spec fn all_between(overlaps: [Overlap], bytes: [u8], earlier: [u8]) -> Bool {
  every overlap in overlaps { overlap.is_between(bytes, earlier) }
}

pub spec fn are_in_order(overlaps: [Overlap]) -> Bool {
  every i in 1..overlaps.size { overlaps[i - 1].end <= overlaps[i].start }
}

// An overlap is found by `probe_size` of its bytes, which may have moved by up to `reach`.
pub data Limits { probe_size: Size, reach: Size } where probe_size >= 1

// Returns overlaps of `bytes` with `earlier`, in order. It may miss some, which only costs time.
// `likely_shift` is tried first.
pub fn find(bytes: [u8], earlier: [u8], likely_shift: Int, limits: Limits) -> List<Overlap> {
  claim all_between(result, bytes, earlier) and are_in_order(result)

  var found = List<Overlap>(), at = 0, step = limits.probe_size
  while at + limits.probe_size <= bytes.size {
    previous = found.last() else Overlap { start: 0, end: 0, shift: likely_shift }
    probe = bytes[at..at + limits.probe_size]
    if locate(probe, earlier, at, previous.shift, limits.reach) is some(source) {
      start = at - bytes[previous.end..at].common_suffix(earlier[..source]).size
      end = at + bytes[at..].common_prefix(earlier[source..]).size
      found.push(Overlap { start, end, shift: at - source })
      at = end
      if end - start >= limits.reach + 8 * limits.probe_size { step = limits.probe_size }
    }

    // The steps grow until a long overlap pays for the probes, so unrelated bytes cost only a few.
    at += step
    step *= 2
  }

  found
}

// Returns a place near `at` where `earlier` has `probe`.
fn locate(probe: [u8], earlier: [u8], at: Size, likely_shift: Int, reach: Size) -> Size? {
  likely = at - likely_shift
  if earlier.slice(likely, likely + probe.size) == probe { return likely }

  first = max(at - reach, 0)
  nearby = try earlier.slice(first, min(at + reach + probe.size, earlier.size))
  first + try nearby.find_bytes(probe)
}

// Adds an overlap to those before it, joined to the last if it carries on from there.
pub fn add(edit overlaps: List<Overlap>, next: Overlap) {
  // Joining takes in no bytes that weren't in one of the two.
  claim every bytes: List<u8> {
    every earlier: List<u8> {
      if all_between(old overlaps, bytes, earlier) and next.is_between(bytes, earlier) {
        all_between(overlaps, bytes, earlier)
      }
    }
  }

  if edit overlaps.last() is some(last) and last.end == next.start and last.shift == next.shift {
    last.end = next.end
  } else {
    overlaps.push(next)
  }
}
