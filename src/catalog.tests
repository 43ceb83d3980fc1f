import io
import system { FakeDisk }
import ./fixtures
import ./ledger
import ./plain
import ./shards { Table }

with Fs, Disk, FileInfo, FileControl = FakeDisk.new()
with Table = shards.empty(), Holders = sources.Packed.new()

fn record_file(folder: Str, night: u32) {
  rule = plain.Rule { min: 4, max: 4, bits: 1, pattern: 0 }
  var recorder = Recorder.new(fixtures.settings(rule, rules.Layout {}))
  file = Frozen.of(fixtures.save(folder, [copy "abcd".bytes])[0])
  recorder.add(Chunk { file, offset: 0, size: 4 }, Nights.of(night))
}

test "it's an error if an earlier night's file has changed when it's needed" {
  record_file("monday", 0)
  io.save("monday/0", "abcd, and more")
  expect record_file("tuesday", 1) fails io.Error { reason: :changed, .. }
}

test "a file is kept only if it has a new chunk" {
  record_file("monday", 0)
  record_file("tuesday", 1)
  expect Holders.add.calls.size == 1
  expect shards.totals(2) == ledger.Totals { stored: [0, 4, 4], freed: [0, 0, 4] }
}
