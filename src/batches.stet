// Cuts files into chunks, one batch at a time. Threads read and search a batch's ranges, and then
// one pass stitches their candidates together.
import cores
import io
import ./checksum { Span }
import ./rules { CutRule, Layout, WorkSize }
import ./sources { Source }
import ./stitch

// Tiny chunks take far more memory to track than to hold, so they get shorter batches.
const chunks_per_batch = 1 << 20

// `file` is an index into the list that's being cut.
pub data Chunk { file: Size, offset: Size, size: Size }

// One thread's share of a file.
data Range { file: Size, start: Size, end: Size }

// `bytes` begins up to one window before the range does. `candidates` are offsets in the file.
data SearchedRange { range: Range, bytes: List<u8>, candidates: List<Span> }

// Consecutive chunks, which may be from several files, and their bytes.
pub type Batch { pub readonly chunks: List<Chunk>, ranges: List<SearchedRange> }

// Where the next chunk starts.
data Position { file: Size, offset: Size }

// Passes all the chunks of `files` to `visit`, in order.
pub fn each_batch<E>(
  files: [Source],
  rule: CutRule,
  layout: Layout,
  visit: fn(Batch) fails E | io.Error,
) {
  // The unfinished chunk at a batch's end is read again by the next one. Adding the maximum size
  // makes up for that, so that every batch gets further.
  budget = min(layout.batch_size, chunks_per_batch * rule.sizes.min) + rule.sizes.max

  var position = Position { file: 0, offset: 0 }
  loop {
    ranges = plan_ranges(files, position, budget, min(layout.range_size, 1 << 20))
    if ranges.is_empty() { return }

    searched = cores.map(ranges, range => search(files[range.file], range, rule.pattern))
    batch = Batch { chunks: stitch_ranges(files, searched, rule.sizes), ranges: searched }
    last = batch.chunks.last() else panic("a batch has room for a whole chunk")
    position = Position { file: last.file, offset: last.offset + last.size }
    visit(batch)
  }
}

// Divides the next `budget` bytes of the files into ranges.
fn plan_ranges(files: [Source], from: Position, budget: Size, range_size: WorkSize) -> List<Range> {
  var ranges = List<Range>(), left = budget
  for file in from.file..files.size {
    start = if file == from.file { from.offset } else { 0 }
    end = min(files[file].size(), start + left)
    for at in start..end by range_size {
      ranges.push(Range { file, start: at, end: min(at + range_size, end) })
    }

    left -= end - start
    if left == 0 { break }
  }

  ranges
}

fn search(source: Source, range: Range, pattern: checksum.Pattern) -> SearchedRange {
  first = max(range.start - checksum.window, 0)
  bytes = source.read(first, range.end - first)
  var candidates = checksum.find_candidates(bytes, range.start - first, pattern)
  for edit span in candidates { span = span.moved(first) }

  SearchedRange { range, bytes, candidates }
}

fn stitch_ranges(files: [Source], searched: [SearchedRange], sizes: stitch.Sizes) -> List<Chunk> {
  var chunks = List<Chunk>()
  for parts in searched.chunks_by(part => part.range.file) {
    first = parts[0].range
    end = parts[parts.size - 1].range.end
    var candidates = List<Span>()
    for part in parts { candidates.extend(part.candidates) }

    // allow(slow-guard): checking that the candidates are in order costs less than finding them.
    cuts = stitch.boundaries(candidates, sizes, first.start, end, files[first.file].size())
    for k in 1..cuts.size {
      chunks.push(Chunk { file: first.file, offset: cuts[k - 1], size: cuts[k] - cuts[k - 1] })
    }
  }

  chunks
}

// Passes a chunk's bytes to `visit` in order, as one piece for each range that it lies in.
pub fn Batch.each_piece(self, chunk: Chunk, visit: fn([u8])) {
  end = chunk.offset + chunk.size
  var at = chunk.offset
  var index = @ranges.partition_point(part => (part.range.file, part.range.end) <= (chunk.file, at))
  while at < end {
    part = @ranges[index]
    first = part.range.end - part.bytes.size
    piece_end = min(end, part.range.end)
    visit(part.bytes[at - first..piece_end - first])
    at = piece_end
    index += 1
  }
}
