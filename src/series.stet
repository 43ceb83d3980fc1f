// Stitches the versions of one file side by side, and follows each chunk from one to the next. A
// chunk that lasts a month is then recorded once, and not thirty times.
part proofs/series

import ./checksum { Pattern }
import ./overlaps { Overlap, all_between }
import ./ranges { Findings, are_right }
import ./stitch { Cutter }

// A chunk at `offset` in the version `first`. Each version from there to `last` has a chunk with
// the same bytes.
pub data Lasting { offset: Size, size: Size, first: Size, last: Size }

spec fn version_of(contents: [List<u8>], version: Int) -> [u8] { contents.get(version) else [] }

// Whether it's said to be in `version`, and has the bytes that are there from `start` to `end`.
spec fn Lasting.stands_for(self, contents: [List<u8>], version: Int, start: Int, end: Int) -> Bool {
  original = version_of(contents, @first)
  bytes = version_of(contents, version)
  @first <= version <= @last
    and 0 <= start
    and end == start + @size
    and end <= bytes.size
    and @offset + @size <= original.size
    and every at in start..end { bytes[at] == original[at - start + @offset] }
}

// Whether each chunk between the `cuts` of a version has one of `lasting` that stands for it, and
// no other is said to be in that version.
spec fn account_for(lasting: [Lasting], contents: [List<u8>], version: Int, cuts: [Int]) -> Bool {
  (every k in 1..cuts.size {
    any chunk in lasting { chunk.stands_for(contents, version, cuts[k - 1], cuts[k]) }
  })
    and every chunk in lasting {
      if chunk.first <= version <= chunk.last {
        any k in 1..cuts.size { chunk.stands_for(contents, version, cuts[k - 1], cuts[k]) }
      }
    }
}

// How far one version has been stitched. Its unfinished chunk may have begun in the last overlap.
type Progress { cutter: Cutter, last_overlap: Overlap? = none }

spec fn Progress.is_right(self, contents: [List<u8>], version: Int, pattern: Pattern) -> Bool {
  bytes = version_of(contents, version)
  @cutter.is_right(bytes, pattern)
    and if @last_overlap is some(overlap) {
      overlap.is_between(bytes, version_of(contents, version - 1))
    }
}

// Whether it has only gone on from `earlier`, as far as `end`.
spec fn Progress.carries_on(self, earlier: Progress, end: Int) -> Bool {
  @cutter.sizes == earlier.cutter.sizes
    and @cutter.reached == min(end, @cutter.file_size)
    and earlier.cutter.cuts.is_prefix_of(@cutter.cuts)
}

// The boundaries of the chunks that it has finished since it was `earlier`.
spec fn Progress.cuts_since(self, earlier: Progress) -> [Int] {
  @cutter.cuts[min(earlier.cutter.cuts.size, @cutter.cuts.size) - 1..]
}

pub type Stitcher { versions: List<Progress> }

// Whether it has so far cut each of these versions as a single pass would.
pub spec fn Stitcher.is_right(self, contents: [List<u8>], pattern: Pattern) -> Bool {
  contents.size == @versions.size
    and every version, progress in @versions { progress.is_right(contents, version, pattern) }
}

pub fn Stitcher.new(sizes: stitch.Sizes, file_sizes: [Size]) -> Stitcher {
  claim every progress in result.versions {
    progress.cutter.sizes == sizes and progress.cutter.cuts == [0]
  }

  claim every contents: List<List<u8>> {
    every pattern: Pattern {
      if contents.map(bytes => bytes.size) == file_sizes { result.is_right(contents, pattern) }
    }
  }

  Stitcher { versions: file_sizes.map(size => Progress { cutter: Cutter.new(sizes, size) }) }
}

pub fn Stitcher.is_finished(self) -> Bool {
  @versions.all(progress => progress.cutter.is_finished())
}

// Takes each version's findings for the next range, and returns the chunks that are complete at its
// `end`.
pub fn Stitcher.add_range(
  edit self,
  findings: [Findings],
  start: Size,
  end: Size,
) -> List<Lasting> {
  require findings.size == @versions.size

  claim @versions.size == findings.size
  claim every chunk in result { chunk.first <= chunk.last < findings.size }
  claim every version, progress in @versions { progress.carries_on((old @versions)[version], end) }

  // No chunk of any version is left out, or is taken for one that has other bytes.
  claim every contents: List<List<u8>> {
    every pattern: Pattern {
      if (old self).is_right(contents, pattern)
          and are_right(findings, contents, start, end, pattern) {
        @is_right(contents, pattern) and every version, progress in @versions {
          account_for(result, contents, version, progress.cuts_since((old @versions)[version]))
        }
      }
    }
  }

  var lasting = List<Lasting>(), earlier = List<Pointer>()
  for version, found in findings {
    invariant every k in version..findings.size { identical(@versions[k], (old @versions)[k]) }
    invariant every contents: List<List<u8>> {
      every pattern: Pattern {
        if (old self).is_right(contents, pattern)
            and are_right(findings, contents, start, end, pattern) {
          point_to_bytes(earlier, lasting, contents, version - 1) and every k in 0..version {
            @versions[k].is_right(contents, k, pattern)
              and account_for(lasting, contents, k, @versions[k].cuts_since((old @versions)[k]))
          }
        }
      }
    }

    (cuts, equal) = @versions[version].advance(found, start, end)
    earlier = follow(edit lasting, version, cuts, equal, earlier)
  }

  lasting
}

// Returns the boundaries of the chunks that are now complete, and the overlaps that they may be in.
fn Progress.advance(
  edit self,
  found: Findings,
  start: Size,
  end: Size,
) -> (List<Int>, List<Overlap>) {
  claim @carries_on(old self, end) and result.0 == @cuts_since(old self) and result.0.size >= 1
  claim every k in 1..result.0.size { 0 <= result.0[k - 1] < result.0[k] <= @cutter.file_size }
  claim every contents: List<List<u8>> {
    every pattern: Pattern {
      every version in 0..contents.size {
        if (old self).is_right(contents, version, pattern)
            and found.are_right(contents, version, start, end, pattern) {
          @is_right(contents, version, pattern)
            and all_between(
              result.1,
              version_of(contents, version),
              version_of(contents, version - 1),
            )
        }
      }
    }
  }

  cuts = @cutter.advance(found.candidates, start, end)
  var equal = List<Overlap>()
  if @last_overlap is some(overlap) { equal.push(overlap) }
  for overlap in found.overlaps { overlaps.add(edit equal, overlap) }
  @last_overlap = equal.last()
  (cuts, equal)
}

// Where one of a version's chunks begins, and the index of the Lasting that stands for it.
data Pointer { offset: Int, index: Size }

// Adds a version's chunks to `lasting`. `earlier` is what this returned for the version before.
fn follow(
  edit lasting: List<Lasting>,
  version: Size,
  cuts: [Int],
  equal: [Overlap],
  earlier: [Pointer],
) -> List<Pointer> {
  proved require cuts.size >= 1 and point_into(earlier, lasting, version - 1)
  proved require every chunk in lasting { chunk.first <= chunk.last < version }
  claim extends(lasting, old lasting, version) and list_chunks(result, lasting, version, cuts)
  claim every contents: List<List<u8>> {
    if can_follow(contents, version, cuts, equal)
        and point_to_bytes(earlier, old lasting, contents, version - 1) {
      point_to_bytes(result, lasting, contents, version)
    }
  }

  var pointers = List<Pointer>()
  for k in 1..cuts.size {
    // Earlier versions' chunks are left as they were, and this one's so far each have a pointer.
    invariant extends(lasting, old lasting, version)
      and list_chunks(pointers, lasting, version, cuts[..k])

    (offset, size) = (cuts[k - 1], cuts[k] - cuts[k - 1])
    if continued(offset, size, equal, earlier) is some(index) and lasting[index].size == size {
      lasting[index].last = version
      pointers.push(Pointer { offset, index })
    } else {
      pointers.push(Pointer { offset, index: lasting.size })
      lasting.push(Lasting { offset, size, first: version, last: version })
    }
  }

  pointers
}

// Returns the index that goes with the earlier chunk that begins with these bytes, if it's known.
fn continued(offset: Size, size: Size, equal: [Overlap], earlier: [Pointer]) -> Size? {
  overlap = try equal.get(equal.partition_point(overlap => overlap.end < offset + size))
  if overlap.start > offset { return none }

  source = offset - overlap.shift
  found = try earlier.get(earlier.partition_point(pointer => pointer.offset < source))
  if found.offset == source { found.index } else { none }
}
