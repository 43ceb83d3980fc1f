fn used_on(size: u32, nights: [u32]) -> Usage {
  var usage = Usage { size, nights: Nights.of(nights[0]).ends }
  for night in nights[1..] { usage.nights.add(Nights.of(night).ends) }
  usage
}

test "a chunk is stored by its first night, and freed by its last" {
  usages = [used_on(1, [0]), used_on(10, [0, 1]), used_on(100, [1, 2])]
  expect totals(usages, 3) == Totals { stored: [0, 11, 111, 111], freeable: [0, 1, 11, 111] }
}

test "a chunk that comes back isn't freed by the nights that lacked it" {
  nights: List<u32> = each([0, 3], [3, 0], [0, 3, 3, 0])
  expect totals([used_on(5, nights)], 4)
    == Totals { stored: [0, 5, 5, 5, 5], freeable: [0, 0, 0, 0, 5] }
}

test "nights with no chunks take no space" {
  expect totals([], 2) == Totals { stored: [0, 0, 0], freeable: [0, 0, 0] }
}

test "the totals of groups add up to those of all their chunks" (
  groups: List<List<(u16, u8, u8)>>,
) {
  usages = groups.map(group => group.map(((size, a, b)) => used_on(size, [a % 4, b % 4])))
  expect combined(usages.map(group => totals(group, 4)), 4)
    == totals(usages.flat_map(group => group), 4)
}
