fn set_of(nights: [u32]) -> NightSet {
  var set = NightSet.of(nights[0])
  for night in nights[1..] { set.add(NightSet.of(night)) }
  set
}

fn stretch(first: u32, last: u32) -> List<u32> {
  List.filled_by(last - first + 1, k => first + u32(k))
}

fn NightSet.list(self) -> List<u32> { @runs().flat_map(run => stretch(run.first, run.last)) }

test "a union has just the nights of its parts, in whatever order they come" (
  first: u8,
  parts: List<(u8, u8, List<u8>)>,
) {
  var set = NightSet.of(first), expected: List<u32> = [first]
  for (start, length, others) in parts {
    nights = stretch(start, u32(start) + length) + others.map(night => 2 * u32(night))
    set.add(set_of(nights))
    expected += nights
    expect set.list() == Set.of(expected).keys().sorted()
  }
}

test "a gap is kept on either side of a block's edge" {
  nights: List<u32> = [0, 1, 62, 63, 64, 65, 127, 128, 3649]
  (a, b, c) = (each(nights), each(nights), each(nights))
  expect set_of([a, b, c]).list() == Set.of([a, b, c]).keys().sorted()
}

test "ten years take no words without a gap, and few with many" {
  expect set_of(stretch(0, 3649)).words is none
  expect set_of(stretch(0, 3649).filter(night => night % 2 == 0)).words?.size == 58
}
