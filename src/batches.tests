import system { FakeDisk }
import ./fixtures
import ./plain

with Fs, Disk, FileInfo, FileControl = FakeDisk.new()

fn expect_single_pass(files: [List<u8>], rule: plain.Rule, layout: Layout) {
  var found = files.map(_ => List<List<u8>>()), ends = files.map(_ => 0)
  each_batch(fixtures.save("night", files), fixtures.cut_rule(rule), layout, batch => {
    for chunk in batch.chunks {
      expect chunk.offset == ends[chunk.file]
      ends[chunk.file] += chunk.size

      var bytes = List<u8>()
      batch.each_piece(chunk, piece => bytes.extend(piece))
      found[chunk.file].push(bytes)
    }
  })

  expect ends == files.map(bytes => bytes.size)
  expect found == files.map(bytes => plain.chunks(bytes, rule))
}

test "however the work is divided, the chunks are those of a single pass" (
  files: plain.Files,
  rule: plain.SmallRule,
  range_size: u8,
  batch_size: u8,
) {
  layout = Layout { range_size: 1 + Int(range_size), batch_size: 1 + 4 * Int(batch_size) }
  expect_single_pass(files.map(parts => plain.contents(parts)), rule.rule(), layout)
}

// Zeros show pattern 0 everywhere and pattern 1 nowhere. Either way, each cut in the run depends on
// the last one before it, which is many ranges and batches back.
test "a long run of zeros is cut as in a single pass" {
  bytes = plain.noise(1, each(0, 333)) + plain.zeros(20_000) + plain.noise(2, 700)
  rule = plain.Rule { min: 37, max: 301, bits: 6, pattern: each(0, 1) }
  expect_single_pass([bytes], rule, Layout { range_size: each(100, 2500), batch_size: 5000 })
}

test "empty files have no chunks, wherever they come" {
  rule = plain.Rule { min: 2, max: 4, bits: 2, pattern: 1 }
  files = [[], plain.noise(1, 5), [], [], plain.noise(2, 9), []]
  expect_single_pass(files, rule, Layout { range_size: 2, batch_size: 1 })
}

test "a file that changes between batches is an error" {
  files = fixtures.save("night", [plain.noise(1, 100)])
  rule = fixtures.cut_rule(plain.Rule { min: 5, max: 10, bits: 2, pattern: 1 })
  replacement = plain.noise(2, each(20, 100, 200))
  expect each_batch(
    files,
    rule,
    Layout { batch_size: 10 },
    _ => io.save("night/0", replacement),
  ) fails io.Error { reason: :changed, .. }
}
