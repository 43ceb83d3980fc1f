const usual = CutRule {
  pattern: checksum.Pattern { bits: 16, value: 1 },
  sizes: stitch.Sizes { min: 16 << 10, max: 256 << 10 },
}

test "a range is whole reads, and shorter for more versions or a smaller file" {
  expect Layout {}.range_size_for(8 << 30, 1, usual) == 32 << 20
  expect Layout {}.range_size_for(8 << 30, 30, usual) == 1280 << 10
  expect Layout {}.range_size_for(1 << 20, 1, usual) == 256 << 10
}

test "tiny chunks in many versions don't make a range that takes gigabytes to track" {
  tiny = CutRule { ..usual, sizes: stitch.Sizes { min: 1, max: 1 } }
  expect Layout {}.range_size_for(8 << 30, 32, tiny) == 8192
}
