import ./fixtures { offsets }

const sparse = Span { first: 10, last: 15, gaps: 0b01_0110 }

test "a gap isn't a candidate" {
  expect offsets([sparse]) == [10, 13, 15]
  expect [0, 11, 13, 14, 16].map(from => sparse.first_from(from)) == [10, 13, 13, 15, none]
}

test "a run joins a span if it follows at once, or the gap before it has bits" {
  expect sparse.extended(74, 76) is some(longer) and offsets([longer]) == [10, 13, 15, 74, 75, 76]
  expect sparse.extended(75, 76) is none

  long = Span { first: 0, last: 500 }
  expect long.extended(501, 900) == Span { first: 0, last: 900 }
  expect long.extended(502, 900) is none
}

test "the gaps move with a span, and stay in place when it's trimmed" {
  expect offsets([sparse.moved_within(100, 110, 114)]) == [113]
  expect offsets([Span { ..sparse, last: 90 }.moved_within(0, 73, 76)]) == [74, 75, 76]
}
