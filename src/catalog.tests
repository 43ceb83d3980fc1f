import io
import system { FakeDisk }
import ./fixtures
import ./plain

with Fs, Disk, FileInfo, FileControl = FakeDisk.new()

const fixed_size = plain.Rule { min: 4, max: 4, bits: 1, pattern: 0 }

fn new_catalog(rule: plain.Rule, layout: Layout, mask: u64) -> Catalog {
  Catalog.new(fixtures.cut_rule(rule), layout, Fingerprinting { seed: 1, mask })
}

fn measure(nights: [List<List<u8>>], rule: plain.Rule, layout: Layout, mask: u64) -> ledger.Totals {
  var catalog = new_catalog(rule, layout, mask)
  for night, files in nights { catalog.add_night(fixtures.save("night{night}", files)) }
  catalog.totals()
}

fn one_file_a_night(texts: [Str]) -> List<List<List<u8>>> { texts.map(text => [copy text.bytes]) }

table Collisions | mask: u64 {
  rare           | 0xffff_ffff_ffff_ffff
  common         | 0xf
}

test "the totals are those of a set of every chunk's bytes" (
  parts: plain.Nights,
  small: plain.SmallRule,
  range_size: u8,
  batch_size: u8,
  collisions: Collisions,
) {
  nights = parts.map(files => files.map(file => plain.contents(file)))
  rule = small.rule()
  layout = Layout { range_size: 1 + Int(range_size), batch_size: 1 + 4 * Int(batch_size) }
  expect measure(nights, rule, layout, collisions.mask) == ledger.Totals {
    stored: List.filled_by(nights.size + 1, k => plain.stored_size(nights[..k], rule)),
    freed: List.filled_by(nights.size + 1, k => plain.freed_size(nights, k, rule)),
  }
}

test "when every fingerprint is the same, only equal bytes are duplicates" {
  nights = one_file_a_night(["aaaabbbbaaaaccccbbbb", "ccccdddd", "ddddbbbb"])
  layout = Layout { range_size: each(1, 3, 100), batch_size: each(1, 100) }
  expect measure(nights, fixed_size, layout, mask: 0)
    == ledger.Totals { stored: [0, 12, 16, 16], freed: [0, 4, 8, 16] }
}

test "one different byte, anywhere in a chunk that spans ranges, makes it new" {
  changed: Str = each("Xbcd", "aXcd", "abXd", "abcX")
  layout = Layout { range_size: each(1, 2, 3) }
  expect measure(one_file_a_night(["abcd", changed]), fixed_size, layout, mask: 0)
    == ledger.Totals { stored: [0, 4, 8], freed: [0, 4, 8] }
}

test "an insertion costs only the chunks around it" {
  before = plain.noise(1, 20_000)
  after = before[..5000] + plain.noise(2, 7) + before[5000..]
  rule = plain.Rule { min: 32, max: 512, bits: 7, pattern: 1 }
  stored = measure([[before], [after]], rule, Layout {}, Collisions.rare.mask).stored
  expect stored[1] == 20_000 and 7 <= stored[2] - stored[1] <= 1024
}

test "it's an error if an earlier night's file has changed when it's needed" {
  var catalog = new_catalog(fixed_size, Layout {}, Collisions.rare.mask)
  catalog.add_night(fixtures.save("monday", [copy "abcd".bytes]))
  io.save("monday/0", "abcd, and more")
  expect catalog.add_night(fixtures.save("tuesday", [copy "abcd".bytes])) fails io.Error {
    reason: :changed,
    ..,
  }
}

test "whatever the disk does, and in any order of threads, the totals are right or there are none" {
  nights = one_file_a_night(["aaaabbbbaaaacccc", "ccccdddd", "ddddbbbb"])
  saved = List.filled_by(nights.size, night => fixtures.save("night{night}", nights[night]))
  simulate(() => {
    var catalog = new_catalog(fixed_size, Layout { range_size: 3, batch_size: 6 }, mask: 1)
    for files in saved {
      catalog.add_night(files) catch _ { return }
    }

    expect catalog.totals() == ledger.Totals { stored: [0, 12, 16, 16], freed: [0, 4, 8, 16] }
  })
}
