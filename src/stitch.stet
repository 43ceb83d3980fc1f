// Selects the real cuts from the candidates. Whether a candidate is real depends on where the cut
// before it fell, so this is the one step of cutting that runs in order.
import ./checksum { Span }

// The limit on --max. A stored chunk's size is kept in 32 bits.
pub const largest_chunk = 1 << 30

pub type ChunkSize = Int where 1 <= it <= largest_chunk
pub data Sizes { min: ChunkSize, max: ChunkSize } where min <= max

spec fn is_candidate(candidates: [Span], at: Int) -> Bool {
  any span in candidates { span.first <= at <= span.last }
}

// Whether a single pass, in a chunk that began at `start`, would cut on reaching `at`.
spec fn calls_for_cut(
  candidates: [Span],
  sizes: Sizes,
  file_size: Int,
  start: Int,
  at: Int,
) -> Bool {
  at == file_size
    or at - start == sizes.max
    or (at - start >= sizes.min and is_candidate(candidates, at))
}

// Whether that pass would go from `start` to `end` without cutting before `end`.
spec fn is_uncut(candidates: [Span], sizes: Sizes, file_size: Int, start: Int, end: Int) -> Bool {
  every at in start + 1..end { not calls_for_cut(candidates, sizes, file_size, start, at) }
}

spec fn is_chunk(candidates: [Span], sizes: Sizes, file_size: Int, start: Int, end: Int) -> Bool {
  start < end
    and is_uncut(candidates, sizes, file_size, start, end)
    and calls_for_cut(candidates, sizes, file_size, start, end)
}

// Returns the boundaries of the chunks that are complete between the offsets `from` and `to` of a
// file, beginning with `from`, which has to be a cut or 0. `candidates` are those of that stretch.
pub fn boundaries(
  candidates: [Span],
  sizes: Sizes,
  from: Size,
  to: Size,
  file_size: Size,
) -> List<Int> {
  require from <= to <= file_size
  require every i in 1..candidates.size { candidates[i - 1].first <= candidates[i].first }

  claim result.size >= 1 and result[0] == from and result[result.size - 1] <= to

  // Each cut is at the first place where a single pass would make one, and none is left out.
  claim every k in 1..result.size {
    is_chunk(candidates, sizes, file_size, result[k - 1], result[k])
  }

  claim is_uncut(candidates, sizes, file_size, result[result.size - 1], to + 1)

  // No chunk is empty or too large, and only the file's last can be too small.
  claim every k in 1..result.size {
    0 < result[k] - result[k - 1] <= sizes.max
      and (result[k] - result[k - 1] >= sizes.min or result[k] == file_size)
  }

  // No byte is left over at the end of the file, and less than a chunk is anywhere else.
  claim if to == file_size { result[result.size - 1] == file_size }
  claim to - result[result.size - 1] < sizes.max

  var cuts: List<Int> = [from], start: Size = from, next: Size = 0
  while start < to {
    invariant cuts.size >= 1 and cuts[0] == from and cuts[cuts.size - 1] == start and start <= to
    invariant next <= candidates.size
      and every i in 0..next { candidates[i].last < start + sizes.min }

    // The chunks so far are those of a single pass.
    invariant every k in 1..cuts.size {
      is_chunk(candidates, sizes, file_size, cuts[k - 1], cuts[k])
    }

    while next < candidates.size and candidates[next].last < start + sizes.min { next += 1 }

    forced = min(start + sizes.max, file_size)
    cut = if next < candidates.size {
      min(max(candidates[next].first, start + sizes.min), forced)
    } else {
      forced
    }

    prove is_chunk(candidates, sizes, file_size, start, cut)
    if cut > to { break }
    cuts.push(cut)
    start = cut
  }

  cuts
}
