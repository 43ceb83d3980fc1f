import system { FakeDisk }
import ./fixtures
import ./plain

with Fs, Disk, FileInfo, FileControl = FakeDisk.new()

locked port Seen = Boundaries

port type Boundaries { offsets: List<Int> = [0] }

pub fn Boundaries.add(edit self, cuts: [Int]) {
  expect cuts[0] == @offsets.last()
  @offsets.extend(cuts[1..])
}

pub fn Boundaries.all(self) -> List<Int> { @offsets }

fn expect_single_pass(bytes: List<u8>, rule: plain.Rule, layout: Layout) {
  file = fixtures.save("night", [bytes])[0]
  var expected: List<Int> = [0]
  for chunk in plain.chunks(bytes, rule) { expected.push(expected[expected.size - 1] + chunk.size) }

  with Seen = Boundaries {} {
    each_stretch(file, fixtures.cut_rule(rule), layout, cuts => Seen.add(cuts))
    expect Seen.all() == expected
  }
}

test "however the work is divided, the cuts are those of a single pass" (
  parts: plain.Parts,
  rule: plain.SmallRule,
  layout: fixtures.SmallLayout,
) {
  expect_single_pass(plain.contents(parts), rule.rule(), layout.layout())
}

// Zeros show pattern 0 everywhere and pattern 1 nowhere. Either way, each cut in the run depends on
// the last one before it, which is many ranges back.
test "a long run of zeros is cut as in a single pass" {
  bytes = plain.noise(1, each(0, 333)) + plain.zeros(20_000) + plain.noise(2, 700)
  rule = plain.Rule { min: 37, max: 301, bits: 6, pattern: each(0, 1) }
  expect_single_pass(bytes, rule, Layout { read_size: each(100, 4500), range_size: 5000 })
}

test "in any order of threads, the cuts are those of a single pass" {
  rule = plain.Rule { min: 5, max: 30, bits: 3, pattern: 1 }
  simulate(only: [], () => expect_single_pass(plain.noise(1, 200), rule, Layout { read_size: 9 }))
}

test "a file that changes between ranges is an error" {
  file = fixtures.save("night", [plain.noise(1, 2000)])[0]
  rule = fixtures.cut_rule(plain.Rule { min: 5, max: 10, bits: 2, pattern: 1 })
  replacement = plain.noise(2, each(20, 2000, 4000))
  expect each_stretch(
    file,
    rule,
    Layout { read_size: 10, range_size: 10 },
    _ => io.save("night/0", replacement),
  ) fails io.Error { reason: :changed, .. }
}
