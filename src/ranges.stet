// One thread's share of the search for candidate cuts.
//
// It takes the same range of several versions of a file, and reads a part of each in turn. Where a
// version's bytes equal those of the one before, which are still in the cache, so do its
// candidates, and only the rest has to be searched.
part proofs/ranges

import ./checksum { Pattern, are_rising, covers, lead_in, rise_within }
import ./overlaps { Overlap, all_between }
import ./rules { Layout }
import ./sources { Reader, Source }
import ./spans { Span }

// What's in one version's range, by offsets in the file. The overlaps are with the version before.
pub data Findings { candidates: List<Span> = [], overlaps: List<Overlap> = [] }

// Whether these are right for the range from `start` to `end` of one of the `contents`.
pub spec fn Findings.are_right(
  self,
  contents: [List<u8>],
  version: Int,
  start: Int,
  end: Int,
  pattern: Pattern,
) -> Bool {
  bytes = contents.get(version) else []
  pattern.has_candidates(bytes, start, min(end, bytes.size), @candidates)
    and all_between(@overlaps, bytes, contents.get(version - 1) else [])
}

pub spec fn are_right(
  findings: [Findings],
  contents: [List<u8>],
  start: Int,
  end: Int,
  pattern: Pattern,
) -> Bool {
  every version, found in findings { found.are_right(contents, version, start, end, pattern) }
}

pub spec fn hold(versions: [Frozen<Source>], contents: [List<u8>]) -> Bool {
  contents.size == versions.size and every k, file in versions { file.holds(contents[k]) }
}

// The part of a version that's in memory, which is the first `size` bytes of `buffer`. Its
// candidates are by offsets in the buffer.
data Part { buffer: List<u8> = [], size: Size = 0, candidates: List<Span> = [] }

// Returns each version's findings for its bytes from `start` to `end`, as far as it has them.
pub fn search(
  versions: [Frozen<Source>],
  start: Size,
  end: Size,
  pattern: Pattern,
  layout: Layout,
) -> List<Findings> {
  claim if succeeds { sources.nothing_failed() }

  // Whatever the files hold, the candidates are a single pass's, and the overlaps have equal bytes.
  claim if succeeds { result.size == versions.size }
  claim every contents: List<List<u8>> {
    if succeeds and start <= end and hold(versions, contents) {
      are_right(result, contents, start, end, pattern)
    }
  }

  limits = overlaps.Limits { probe_size: layout.probe_size, reach: reach_for(versions, layout) }
  var readers = List<Reader>()
  for k, file in versions {
    invariant readers.size == k and every i in 0..k { identical(readers[i].source, versions[i]) }

    readers.push(file.open())
  }

  var findings = versions.map(_ => Findings {}), part = Part {}, earlier = Part {}
  var at = start
  while at < end {
    invariant findings.size == versions.size and start <= at and (at <= end or at == start)

    // Every version's findings are right as far as `at`.
    invariant every contents: List<List<u8>> {
      if hold(versions, contents) { are_right(findings, contents, start, at, pattern) }
    }

    // A part has a margin on each side, for the bytes that have moved across its ends.
    part_end = min(at + layout.read_size, end)
    first = max(at - limits.reach - lead_in, 0)
    from = if first == 0 { 0 } else { lead_in }
    earlier.size = 0
    for version, file in versions {
      invariant if version == 0 { earlier.size == 0 } else { part.is_searched(from, pattern) }
      invariant every contents: List<List<u8>> {
        if hold(versions, contents) {
          (version == 0 or part.is_at(contents[version - 1], first))
            and every k, found in findings {
              found.are_right(contents, k, start, if k < version { part_end } else { at }, pattern)
            }
        }
      }

      if version > 0 { swap(edit part, edit earlier) }
      part.size = if at < file.size() {
        min(part_end + limits.reach, file.size()) - first
      } else {
        0
      }

      if part.size == 0 { continue }

      part.buffer.grow_to(part.size, 0)
      readers[version].read(first, edit part.buffer[..part.size])
      likely_shift = findings[version].overlaps.last()?.shift else 0
      equal = overlaps.find(part.bytes(), earlier.bytes(), likely_shift, limits)
      part.candidates = candidates_of(part.bytes(), from, equal, earlier, pattern)
      findings[version].add(part.candidates, equal, first, at, min(part_end, file.size()))
      prove every contents: List<List<u8>> {
        if hold(versions, contents) {
          part.is_at(contents[version], first)
            and findings[version].are_right(contents, version, start, part_end, pattern)
        }
      } by {
        spec bytes = contents[version]
        part_agrees(part, bytes, first, at, part_end, pattern)
        overlaps_agree(part, earlier, equal, bytes, contents.get(version - 1) else [], first)
      }
    }

    at = part_end
  }

  findings
}

fn Part.bytes(self) -> [u8] { @buffer[..@size] }

// Whether it's empty, or its candidates are all of those after `from`.
spec fn Part.is_searched(self, from: Int, pattern: Pattern) -> Bool {
  @size <= @buffer.size
    and (@size == 0 or pattern.has_candidates(@buffer[..@size], from, @size, @candidates))
}

// Guesses from the versions' sizes how far bytes move from one to the next. The margins are read
// twice, so it doesn't try to follow a long move.
fn reach_for(versions: [Frozen<Source>], layout: Layout) -> Size {
  var reach = 0
  for k in 1..versions.size {
    growth = (versions[k].size() - versions[k - 1].size()).abs()
    if 0 < growth <= layout.read_size / 4 { reach = max(reach, growth + layout.read_size / 128) }
  }

  reach.round_up(lead_in)
}

// Returns what `checksum.find_candidates` would. `equal` are overlaps with `earlier`.
fn candidates_of(
  bytes: [u8],
  from: Size,
  equal: [Overlap],
  earlier: Part,
  pattern: Pattern,
) -> List<Span> {
  proved require from <= lead_in and earlier.is_searched(from, pattern)
  proved require all_between(equal, bytes, earlier.buffer[..earlier.size])
  claim pattern.has_candidates(bytes, from, bytes.size, result)

  var found = List<Span>(), done = from
  for overlap in equal {
    invariant from <= done and pattern.has_candidates(bytes, from, done, found)

    // The checksums near an overlap's start depend on bytes that aren't in it.
    after = overlap.start + lead_in
    if after >= overlap.end { continue }

    proof checksum.same_prefix(pattern, bytes, after)
    found.append(checksum.find_candidates(bytes[..after], done, pattern))
    prove every at in after + 1..=overlap.end {
      pattern.shows(bytes, at) == pattern.shows(earlier.buffer[..earlier.size], at - overlap.shift)
    } by {
      checksum.same_window(pattern, bytes, at, earlier.buffer[..earlier.size], at - overlap.shift)
    }

    copy_spans(earlier.candidates, overlap.shift, after, overlap.end, edit found)
    done = overlap.end
  }

  found.append(checksum.find_candidates(bytes, done, pattern))
  found
}

// Moves `spans` by `distance`, and adds what's then over `after` and not over `end` to `into`.
fn copy_spans(spans: [Span], distance: Int, after: Int, end: Int, edit into: List<Span>) {
  proved require are_rising(spans)
  claim every at: Int {
    covers(into, at)
      == (covers(old into, at) or (after < at <= end and covers(spans, at - distance)))
  }

  claim every start: Int {
    if start <= after <= end and rise_within(old into, start, after) {
      rise_within(into, start, end)
    }
  }

  skipped = spans.partition_point(span => span.last + distance <= after)
  for k in skipped..spans.size {
    invariant every at: Int {
      covers(into, at)
        == (covers(old into, at) or (after < at <= end and covers(spans[..k], at - distance)))
    }

    span = spans[k]
    if span.first + distance > end { break }
    into.push(span.moved_within(distance, after, end))
  }
}

// Adds what was found in a part that begins at `first`, but for its margins.
fn Findings.add(
  edit self,
  candidates: [Span],
  equal: [Overlap],
  first: Size,
  start: Size,
  end: Size,
) {
  proved require are_rising(candidates) and start <= end
  claim every at: Int {
    covers(@candidates, at)
      == (covers(old @candidates, at) or (start < at <= end and covers(candidates, at - first)))
  }

  claim every after: Int {
    if after <= start and rise_within(old @candidates, after, start) {
      rise_within(@candidates, after, end)
    }
  }

  claim every bytes: List<u8> {
    every earlier: List<u8> {
      if all_between(old @overlaps, bytes, earlier)
          and all_between_at(equal, first, bytes, earlier) {
        all_between(@overlaps, bytes, earlier)
      }
    }
  }

  copy_spans(candidates, first, start, end, edit @candidates)
  for overlap in equal {
    inside = Overlap {
      start: max(first + overlap.start, start),
      end: min(first + overlap.end, end),
      shift: overlap.shift,
    }

    if inside.start < inside.end { overlaps.add(edit @overlaps, inside) }
  }
}
