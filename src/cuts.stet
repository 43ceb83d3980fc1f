// Cuts one file. Threads search its ranges, and their candidates are stitched as they arrive.
import cores
import io
import ./ranges
import ./rules { CutRule, Layout }
import ./sources { Source }
import ./spans { Span }
import ./stitch { Cutter }

data SearchedRange { start: Size, end: Size, candidates: List<Span> }

// Passes `visit` the boundaries of the file's chunks, in order, some at a time. Each list begins
// where the one before it ended.
pub fn each_stretch<E: Copy>(
  file: Source,
  rule: CutRule,
  layout: Layout,
  visit: concurrent fn([Int]) fails E | io.Error,
) {
  claim if succeeds { sources.nothing_failed() }

  versions = [Frozen.of(file)]
  range_size = layout.range_size_for(file.size(), 1, rule)
  (cutter, _) = cores.fold_stream(
    Size(0),
    (edit next) => {
      if next >= file.size() { return none }
      start = next
      next = min(start + range_size, file.size())
      (start, next)
    },
    :in_order,
    Cutter.new(rule.sizes, file.size()),
    (take range) => SearchedRange {
      start: range.0,
      end: range.1,
      candidates: ranges.search(versions, range.0, range.1, rule.pattern, layout)[0].candidates,
    },
    (edit so_far, take range) => visit(so_far.advance(range.candidates, range.start, range.end)),
  )

  if not cutter.is_finished() { panic("the ranges reach the file's end") }
}
