import io
import system { FakeDisk }
import ./fixtures
import ./plain
import ./shards { Table }

with Fs, Disk, FileInfo, FileControl = FakeDisk.new(), Table = shards.empty()

fn record_file(folder: Str, night: u32) {
  rule = plain.Rule { min: 4, max: 4, bits: 1, pattern: 0 }
  var recorder = Recorder.new(fixtures.settings(rule, rules.Layout {}))
  file = Frozen.of(fixtures.save(folder, [copy "abcd".bytes])[0])
  recorder.add(Place { file, offset: 0 }, 4, Nights { first: night, last: night })
}

test "it's an error if an earlier night's file has changed when it's needed" {
  record_file("monday", 0)
  io.save("monday/0", "abcd, and more")
  expect record_file("tuesday", 1) fails io.Error { reason: :changed, .. }
}
