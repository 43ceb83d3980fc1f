import system { FakeDisk }
import ./fixtures
import ./plain

with Fs, Disk, FileInfo, FileControl = FakeDisk.new()

fn saved(versions: [List<u8>]) -> List<Frozen<Source>> {
  fixtures.save("night", versions).map(file => Frozen.of(file))
}

test "each version's candidates are a single pass's, and its overlaps have equal bytes" (
  history: plain.History,
  small: plain.SmallRule,
  layout: fixtures.SmallLayout,
  start: u8,
  size: u16,
) {
  versions = history.versions()
  rule = small.rule()
  end = Int(start) + 1 + Int(size) % 2000
  pattern = fixtures.cut_rule(rule).pattern
  for k, found in search(saved(versions), start, end, pattern, layout.layout()) {
    expect fixtures.offsets(found.candidates)
      == plain.candidates(versions[k], rule.bits, rule.pattern).filter(at => start < at <= end)
    for overlap in found.overlaps {
      expect versions[k][overlap.start..overlap.end]
        == versions[k - 1][overlap.start - overlap.shift..overlap.end - overlap.shift]
    }
  }
}

test "an overlap is followed from part to part, though its bytes have moved" {
  before = plain.noise(1, 9000)
  after = before[..100] + plain.noise(2, 70) + before[100..]
  layout = Layout { read_size: 1000, probe_size: 16 }
  found = search(saved([before, after, before]), 500, 8000, Pattern { bits: 4, value: 1 }, layout)
  expect found[1].overlaps == [Overlap { start: 500, end: 8000, shift: 70 }]
  expect found[2].overlaps == [Overlap { start: 500, end: 8000, shift: -70 }]
}

test "a filler that shows the default pattern at every other byte takes little memory" {
  bytes = List.filled_by(20_000, at => u8(if at % 2 == 0 { 180 } else { 42 }))
  found = search(saved([bytes]), 0, bytes.size, Pattern { bits: 16, value: 1 }, Layout {})[0]
  expect fixtures.offsets(found.candidates) == plain.candidates(bytes, 16, 1)
  expect found.candidates.size <= bytes.size / 64 + 1
}

// An overlap's ends can divide spans.
test "whatever the files hold, a range needs at most about one span for 64 bytes" (
  history: plain.History,
  small: plain.SmallRule,
) {
  versions = history.versions()
  pattern = fixtures.cut_rule(small.rule()).pattern
  for k, found in search(saved(versions.first_items(2)), 0, 10_000, pattern, Layout {}) {
    expect found.candidates.size <= versions[k].size / 64 + 3 * found.overlaps.size + 1
  }
}
