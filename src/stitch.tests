import sim
import tasks

const sizes = Sizes { min: 4, max: 10 }

fn singles(offsets: [Int]) -> List<Span> { offsets.map(at => Span { first: at, last: at }) }

test "a candidate is passed over if it would leave a chunk under the minimum" {
  expect boundaries(singles([3, 4, 7, 8, 11]), sizes, 0, 13, 13) == [0, 4, 8, 13]
}

test "with no candidates, chunks have the maximum size, counted from the last real cut" {
  expect boundaries(singles([7]), sizes, 0, 40, 40) == [0, 7, 17, 27, 37, 40]
}

test "a forced cut can put the next candidate too close" {
  expect boundaries(singles([12, 15]), sizes, 0, 20, 20) == [0, 10, 15, 20]
}

test "where every offset is a candidate, chunks have the minimum size" {
  expect boundaries([Span { first: 1, last: 14 }], sizes, 0, 14, 14) == [0, 4, 8, 12, 14]
}

test "the end of a stretch isn't a cut unless the file ends there" {
  expect boundaries(singles([105]), sizes, 100, 114, 200) == [100, 105]
  expect boundaries(singles([105]), sizes, 100, 115, 200) == [100, 105, 115]
}

test "an empty file has no chunks" { expect boundaries([], sizes, 0, 0, 0) == [0] }

test "a candidate that an earlier range passed over is never wanted again" {
  var cutter = Cutter.new(sizes, 20)
  expect cutter.advance(singles([5, 7]), 0, 8) == [0, 5]
  expect cutter.advance(singles([9]), 8, 12) == [5, 9]
  expect not cutter.is_finished()

  expect cutter.advance([], 12, 25) == [9, 19, 20]
  expect cutter.advance([], 25, 30) == [20]
  expect cutter.is_finished()
}

test "a range that's skipped or repeated is a bug" {
  start = each(0, 7, 9)
  sim.allow_panics(1)
  expect tasks.isolated(() => {
    var cutter = Cutter.new(sizes, 20)
    _ = cutter.advance([], 0, 8)
    cutter.advance([], start, 12)
  }) fails tasks.StopReport { .. }
}
