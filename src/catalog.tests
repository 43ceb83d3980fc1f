import io
import system { FakeDisk }
import ./fixtures
import ./ledger
import ./plain
import ./shards { Table }

with Fs, Disk, FileInfo, FileControl = FakeDisk.new()
with Table = shards.empty(), Holders = sources.Packed.new()

fn record_file(folder: Str, night: u32) {
  rule = plain.Rule { min: 4, max: 4, bits: 1, pattern: 0 }
  var recorder = Recorder.new(fixtures.settings(rule, rules.Layout {}))
  file = Frozen.of(fixtures.save(folder, [copy "abcd".bytes])[0])
  recorder.add(Chunk { file, offset: 0, size: 4 }, Nights.of(night))
}

test "it's an error if an earlier night's file has changed when it's needed" {
  record_file("monday", 0)
  io.save("monday/0", "abcd, and more")
  expect record_file("tuesday", 1) fails io.Error { reason: :changed, .. }
}

test "a file is kept only if it has a new chunk" {
  record_file("monday", 0)
  record_file("tuesday", 1)
  expect Holders.add.calls.size == 1
  expect shards.totals(2) == ledger.Totals { stored: [0, 4, 4], freeable: [0, 0, 4] }
}

// Records a file of `count` chunks that all differ, and returns how many times the table was asked.
fn lookups_for(bytes: List<u8>, count: Size, fingerprinting: rules.Fingerprinting) -> Size {
  size = bytes.size / count
  rule = fixtures.cut_rule(plain.Rule { min: size, max: size, bits: 1, pattern: 0 })
  var recorder = Recorder.new(Settings { rule, layout: rules.Layout {}, fingerprinting })
  file = Frozen.of(fixtures.save("monday", [bytes])[0])
  for k in 0..count {
    recorder.add(Chunk { file, offset: k * size, size }, Nights.of(0))
  }

  expect shards.totals(1).stored == [0, bytes.size]
  Table.find_or_store.calls.size
}

// The fifth word undoes what the first adds to XXH64's state, whatever the seed.
fn colliding_chunk(k: u64) -> List<u8> {
  prime_1: u64 = 0x9e37_79b1_85eb_ca87
  inverse_of_prime_2: u64 = 0x0ba7_9078_168d_4baf
  first = k *% inverse_of_prime_2
  words: List<u64> = [first, 0, 0, 0, 0 -% (first <<% 31) *% prime_1, 0, 0, 0]
  words.flat_map(word => copy word.le_bytes()[..])
}

test "chunks that were made to collide don't each get compared with all the others" {
  bytes = List.filled_by(200, k => colliding_chunk(u64(k))).flat_map(chunk => chunk)
  expect lookups_for(bytes, 200, rules.Fingerprinting { seed: each(1, 0x1234_5678_9abc) }) <= 400
}

test "however many of XXH64's bits collide, a chunk is looked up at most twice" (
  extra_count: u8,
  padding: u8,
  seed: u64,
  quick_mask: u64,
) {
  count = 1 + Int(extra_count)
  bytes = List.filled_by(count, k => plain.zeros(padding) + [u8(k)]).flat_map(chunk => chunk)
  expect lookups_for(bytes, count, rules.Fingerprinting { seed, quick_mask }) <= 2 * count
}
