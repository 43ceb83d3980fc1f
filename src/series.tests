import ./spans { Span }

const sizes = stitch.Sizes { min: 2, max: 10 }

fn found(candidates: [Int], equal: List<Overlap> = []) -> Findings {
  Findings { candidates: candidates.map(at => Span { first: at, last: at }), overlaps: equal }
}

fn rows(lasting: [Lasting]) -> List<(Int, Int, Int, Int)> {
  lasting.map(chunk => (chunk.offset, chunk.size, chunk.first, chunk.last))
}

test "a chunk is followed through each version that has all of it" {
  var stitcher = Stitcher.new(sizes, [12, 13, 13])
  inserted = [Overlap { start: 0, end: 6, shift: 0 }, Overlap { start: 7, end: 13, shift: 1 }]
  versions = [
    found([4, 8]),
    found([4, 9], inserted),
    found([4, 9], [Overlap { start: 1, end: 13, shift: 0 }]),
  ]

  expect rows(stitcher.add_range(versions, 0, 13))
    == [(0, 4, 0, 1), (4, 4, 0, 0), (8, 4, 0, 2), (4, 5, 1, 2), (0, 4, 2, 2)]
}

test "equal bytes that are cut elsewhere are other chunks" {
  var stitcher = Stitcher.new(sizes, [8, 6])
  versions = [found([]), found([], [Overlap { start: 0, end: 6, shift: each(0, -2) }])]
  expect rows(stitcher.add_range(versions, 0, 8)) == [(0, 8, 0, 0), (0, 6, 1, 1)]
}

test "a chunk that spans ranges is followed only if no byte between their overlaps differs" {
  var stitcher = Stitcher.new(sizes, [8, 8])
  end = each(3, 4)
  expect stitcher.add_range([found([]), found([], [Overlap { start: 0, end, shift: 0 }])], 0, 4)
    == []

  rest = stitcher.add_range([found([]), found([], [Overlap { start: 4, end: 8, shift: 0 }])], 4, 8)
  expect rest.size == if end == 4 { 1 } else { 2 }
}
