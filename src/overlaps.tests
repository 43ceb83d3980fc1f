import ./plain

const near = Limits { probe_size: 16, reach: 100 }

test "an overlap's bytes are always equal, and overlaps are in order" (
  parts: plain.Parts,
  earlier_parts: plain.Parts,
  likely_shift: i8,
  probe_size: plain.SmallSize,
  reach: u8,
) {
  bytes = plain.contents(parts)
  earlier = plain.contents(earlier_parts)
  var end = 0
  for found in find(bytes, earlier, likely_shift, Limits { probe_size, reach }) {
    expect end <= found.start < found.end
    expect bytes[found.start..found.end]
      == earlier[found.start - found.shift..found.end - found.shift]
    end = found.end
  }
}

test "all that's around an overwritten block is found" {
  earlier = plain.noise(1, 5000)
  bytes = earlier[..1000] + plain.noise(2, 300) + earlier[1300..]
  expect find(bytes, earlier, 0, near)
    == [Overlap { start: 0, end: 1000, shift: 0 }, Overlap { start: 1300, end: 5000, shift: 0 }]
}

test "bytes that an insertion or a deletion has moved are found" {
  earlier = plain.noise(1, 5000)
  bytes = earlier[..1000] + plain.noise(2, 40) + earlier[1000..3000] + earlier[3090..]
  expect find(bytes, earlier, 0, near) == [
    Overlap { start: 0, end: 1000, shift: 0 },
    Overlap { start: 1040, end: 3040, shift: 40 },
    Overlap { start: 3040, end: 4950, shift: -50 },
  ]
}

test "overlaps are joined only if they touch and have the same shift" {
  var joined = List<Overlap>()
  for (start, end, shift) in [(0, 5, 0), (5, 9, 0), (9, 12, 1), (13, 20, 1)] {
    add(edit joined, Overlap { start, end, shift })
  }

  expect joined.map(overlap => overlap.end) == [9, 12, 20]
}
