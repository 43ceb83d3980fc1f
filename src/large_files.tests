import io
import system { FakeDisk }
import ./catalog { Holders }
import ./fixtures
import ./plain
import ./rules { Layout }
import ./shards { Table }

with Fs, Disk, FileInfo, FileControl = FakeDisk.new()
with Table = shards.empty(), Holders = sources.Packed.new()

// Saves the files, as the versions of one.
fn versions(files: [List<u8>]) -> List<Version> {
  saved = fixtures.save("night", files)
  List.filled_by(saved.size, k => Version { file: Frozen.of(saved[k]), nights: Nights.of(u32(k)) })
}

fn expect_plain_totals(files: [List<u8>], rule: plain.Rule, layout: Layout) {
  measure([versions(files)], fixtures.settings(rule, layout))
  expect shards.totals(files.size) == fixtures.plain_totals(files.map(file => [file]), rule)
}

test "however the work is divided, the chunks are those of a single pass" (
  files: plain.Files,
  rule: plain.SmallRule,
  layout: fixtures.SmallLayout,
) {
  expect_plain_totals(files.map(parts => plain.contents(parts)), rule.rule(), layout.layout())
}

test "a file that's edited each night has the totals of a set of every chunk's bytes" (
  history: plain.History,
  rule: plain.SmallRule,
  layout: fixtures.SmallLayout,
) {
  expect_plain_totals(history.versions(), rule.rule(), layout.layout())
}

// Zeros show pattern 0 everywhere and pattern 1 nowhere. Either way, each cut in the run depends on
// the last one before it, which is many ranges back.
test "a long run of zeros is cut as in a single pass" {
  bytes = plain.noise(1, each(0, 333)) + plain.zeros(20_000) + plain.noise(2, 700)
  rule = plain.Rule { min: 37, max: 301, bits: 6, pattern: each(0, 1) }
  moved = bytes[..5000] + plain.noise(3, 20) + bytes[5000..]
  expect_plain_totals([bytes, moved], rule, Layout { read_size: each(100, 2500), range_size: 5000 })
}

test "empty files have no chunks, wherever they come" {
  rule = plain.Rule { min: 2, max: 4, bits: 2, pattern: 1 }
  files = [[], plain.noise(1, 5), [], [], plain.noise(2, 9), []]
  expect_plain_totals(files, rule, Layout { read_size: 1, range_size: 2 })
}

test "a file that has changed since it was listed is an error" {
  listed = versions([plain.noise(1, 100)])
  io.save("night/0", plain.noise(2, each(20, 100, 200)))
  settings = fixtures.settings(plain.Rule { min: 5, max: 10, bits: 2, pattern: 1 }, Layout {})
  expect measure([listed], settings) fails io.Error { reason: :changed, .. }
}
