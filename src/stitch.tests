const sizes = Sizes { min: 4, max: 10 }

test "a candidate is passed over if it would leave a chunk under the minimum" {
  expect boundaries([3, 4, 7, 8, 11], sizes, 0, 13, 13) == [0, 4, 8, 13]
}

test "with no candidates, chunks have the maximum size, counted from the last real cut" {
  expect boundaries([7], sizes, 0, 40, 40) == [0, 7, 17, 27, 37, 40]
}

test "a forced cut can put the next candidate too close" {
  expect boundaries([12, 15], sizes, 0, 20, 20) == [0, 10, 15, 20]
}

test "where every offset is a candidate, chunks have the minimum size" {
  expect boundaries(List.filled_by(14, at => at + 1), sizes, 0, 14, 14) == [0, 4, 8, 12, 14]
}

test "the end of a stretch isn't a cut unless the file ends there" {
  expect boundaries([105], sizes, 100, 114, 200) == [100, 105]
  expect boundaries([105], sizes, 100, 115, 200) == [100, 105, 115]
}

test "an empty file has no chunks" { expect boundaries([], sizes, 0, 0, 0) == [0] }
