const sizes = Sizes { min: 4, max: 10 }

fn singles(offsets: [Int]) -> List<Span> { offsets.map(at => Span { first: at, last: at }) }

test "a candidate is passed over if it would leave a chunk under the minimum" {
  expect boundaries(singles([3, 4, 7, 8, 11]), sizes, 0, 13, 13) == [0, 4, 8, 13]
}

test "with no candidates, chunks have the maximum size, counted from the last real cut" {
  expect boundaries(singles([7]), sizes, 0, 40, 40) == [0, 7, 17, 27, 37, 40]
}

test "a forced cut can put the next candidate too close" {
  expect boundaries(singles([12, 15]), sizes, 0, 20, 20) == [0, 10, 15, 20]
}

test "where every offset is a candidate, chunks have the minimum size" {
  expect boundaries([Span { first: 1, last: 14 }], sizes, 0, 14, 14) == [0, 4, 8, 12, 14]
}

test "the end of a stretch isn't a cut unless the file ends there" {
  expect boundaries(singles([105]), sizes, 100, 114, 200) == [100, 105]
  expect boundaries(singles([105]), sizes, 100, 115, 200) == [100, 105, 115]
}

test "an empty file has no chunks" { expect boundaries([], sizes, 0, 0, 0) == [0] }
