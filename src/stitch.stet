// Selects the real cuts from the candidates. Whether a candidate is real depends on where the cut
// before it fell, so this is the one step of cutting that runs in order.
import ./checksum { Pattern, covers }
import ./spans { Span }

// The limit on --max. A stored chunk's size is kept in 32 bits.
pub const largest_chunk = 1 << 30

pub type ChunkSize = Int where 1 <= it <= largest_chunk
pub data Sizes { min: ChunkSize, max: ChunkSize } where min <= max

// Whether a single pass through `bytes`, in a chunk that began at `start`, cuts on reaching `at`.
spec fn cuts_at(bytes: [u8], pattern: Pattern, sizes: Sizes, start: Int, at: Int) -> Bool {
  at == bytes.size
    or at - start == sizes.max
    or (at - start >= sizes.min and pattern.shows(bytes, at))
}

// Whether each of the `cuts` after the first is the next one that a single pass would make.
pub spec fn follow_single_pass(cuts: [Int], bytes: [u8], pattern: Pattern, sizes: Sizes) -> Bool {
  every k in 1..cuts.size {
    cuts[k - 1] < cuts[k]
      and cuts_at(bytes, pattern, sizes, cuts[k - 1], cuts[k])
      and every at in cuts[k - 1] + 1..cuts[k] {
        not cuts_at(bytes, pattern, sizes, cuts[k - 1], at)
      }
  }
}

// Like `cuts_at`, but it goes by a list of candidates.
spec fn calls_for_cut(
  candidates: [Span],
  sizes: Sizes,
  file_size: Int,
  start: Int,
  at: Int,
) -> Bool {
  at == file_size or at - start == sizes.max or (at - start >= sizes.min and covers(candidates, at))
}

// Whether that pass would go from `start` to `end` without cutting before `end`.
spec fn is_uncut(candidates: [Span], sizes: Sizes, file_size: Int, start: Int, end: Int) -> Bool {
  every at in start + 1..end { not calls_for_cut(candidates, sizes, file_size, start, at) }
}

spec fn is_chunk(candidates: [Span], sizes: Sizes, file_size: Int, start: Int, end: Int) -> Bool {
  start < end
    and is_uncut(candidates, sizes, file_size, start, end)
    and calls_for_cut(candidates, sizes, file_size, start, end)
}

// Returns the boundaries of the chunks that are complete between the offsets `from` and `to` of a
// file, beginning with `from`, which has to be a cut or 0. `candidates` are those of that stretch.
pub fn boundaries(
  candidates: [Span],
  sizes: Sizes,
  from: Size,
  to: Size,
  file_size: Size,
) -> List<Int> {
  require from <= to <= file_size
  require every i in 1..candidates.size { candidates[i - 1].last < candidates[i].first }

  claim result.size >= 1 and result[0] == from and result[result.size - 1] <= to

  // Each cut is at the first place where a single pass would make one, and none is left out.
  claim every k in 1..result.size {
    is_chunk(candidates, sizes, file_size, result[k - 1], result[k])
  }

  claim is_uncut(candidates, sizes, file_size, result[result.size - 1], to + 1)

  // No chunk is empty or too large, and only the file's last can be too small.
  claim every k in 1..result.size {
    0 < result[k] - result[k - 1] <= sizes.max
      and (result[k] - result[k - 1] >= sizes.min or result[k] == file_size)
  }

  // No byte is left over at the end of the file, and less than a chunk is anywhere else.
  claim if to == file_size { result[result.size - 1] == file_size }
  claim to - result[result.size - 1] < sizes.max

  // Those are a single pass's cuts in any file that has these candidates, where they could matter.
  claim every bytes: List<u8> {
    every pattern: Pattern {
      if bytes.size == file_size and every at in from + sizes.min..=to {
        covers(candidates, at) == pattern.shows(bytes, at)
      } {
        follow_single_pass(result, bytes, pattern, sizes)
      }
    }
  }

  var cuts: List<Int> = [from], start: Size = from, next: Size = 0
  while start < to {
    invariant cuts.size >= 1 and cuts[0] == from and cuts[cuts.size - 1] == start and start <= to

    // The spans that it has skipped can't end this chunk or a later one.
    invariant are_passed(candidates, next, start + sizes.min)

    // The chunks so far are those of a single pass.
    invariant every k in 1..cuts.size {
      is_chunk(candidates, sizes, file_size, cuts[k - 1], cuts[k])
    }

    forced = min(start + sizes.max, file_size)
    cut = min(first_candidate(candidates, edit next, start + sizes.min) else forced, forced)
    if cut > to { break }
    cuts.push(cut)
    start = cut
  }

  cuts
}

// Whether the first `count` spans have no candidate from `from` on.
spec fn are_passed(candidates: [Span], count: Int, from: Int) -> Bool {
  count <= candidates.size and every i in 0..count {
    every at: Int {
      if candidates[i].has(at) { at < from }
    }
  }
}

// Returns the first candidate that isn't before `from`, and moves `next` on to its span.
fn first_candidate(candidates: [Span], edit next: Size, from: Int) -> Int? {
  proved require checksum.are_rising(candidates) and are_passed(candidates, next, from)
  claim are_passed(candidates, next, from)
  claim if result is some(found) { found >= from and covers(candidates, found) }
  claim every at: Int {
    if at >= from and covers(candidates, at) { result is some(found) and found <= at }
  }

  while next < candidates.size {
    if candidates[next].first_from(from) is some(found) { return found }
    next += 1
  }

  none
}

// Cuts a file a range at a time. It has taken the candidates up to `reached`, and has made `cuts`.
pub type Cutter {
  pub readonly sizes: Sizes,
  pub readonly file_size: Size,
  pub readonly reached: Size = 0,
  last_cut: Size = 0,
  pub readonly cuts: ProofOnly<List<Int>> = proof_only([0]),
}
  claim @cuts.size >= 1 and @cuts[0] == 0 and @cuts[@cuts.size - 1] == @last_cut
  claim @last_cut <= @reached <= @file_size and @reached - @last_cut < @sizes.max
  claim if @reached == @file_size { @last_cut == @file_size }

// Whether its cuts are a single pass's. Any candidate that it has passed since the last one is too
// close to that to be a cut, which is why it needn't keep them.
pub spec fn Cutter.is_right(self, bytes: [u8], pattern: Pattern) -> Bool {
  bytes.size == @file_size
    and follow_single_pass(@cuts, bytes, pattern, @sizes)
    and every at in @last_cut + @sizes.min..=@reached { not pattern.shows(bytes, at) }
}

pub fn Cutter.new(sizes: Sizes, file_size: Size) -> Cutter {
  claim result.sizes == sizes and result.reached == 0 and result.cuts == [0]
  claim every bytes: List<u8> {
    every pattern: Pattern { result.is_right(bytes, pattern) == (bytes.size == file_size) }
  }

  Cutter { sizes, file_size }
}

pub fn Cutter.is_finished(self) -> Bool {
  claim if result { @cuts[@cuts.size - 1] == @file_size }

  @reached == @file_size
}

// Takes the candidates of the next range, which may go past the file's end. Returns the boundaries
// of the chunks that are now complete, beginning with the last cut before them.
pub fn Cutter.advance(edit self, candidates: [Span], start: Size, end: Size) -> List<Int> {
  require min(start, @file_size) == @reached and start <= end

  claim @sizes == old @sizes and @file_size == old @file_size and @reached == min(end, @file_size)
  claim result.size >= 1
    and @cuts == old @cuts + result[1..]
    and result == @cuts[old @cuts.size - 1..]
  claim every k in 1..result.size { 0 <= result[k - 1] < result[k] <= @file_size }

  // However the file is divided into ranges, its cuts stay those of a single pass.
  claim every bytes: List<u8> {
    every pattern: Pattern {
      if (old self).is_right(bytes, pattern)
          and pattern.has_candidates(bytes, start, @reached, candidates) {
        @is_right(bytes, pattern)
      }
    }
  }

  to = min(end, @file_size)
  cuts = boundaries(candidates, @sizes, @last_cut, to, @file_size)
  @reached = to
  @last_cut = cuts[cuts.size - 1]
  @cuts = proof_only(@cuts + cuts[1..])
  cuts
}
