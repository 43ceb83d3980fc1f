// The settings that the other modules share.
import ./checksum
import ./stitch

// All that decides where the cuts fall.
pub data CutRule { pattern: checksum.Pattern, sizes: stitch.Sizes }

// How the work is divided, which affects only speed and memory.
pub data Layout {
  // What's been read has to stay in the core's cache. A file that takes one read is small.
  read_size: WorkSize = 1 << 18,

  // The most that a thread takes at a time, from all of a file's versions together.
  range_size: WorkSize = 1 << 25,

  // Enough bytes that they seldom come twice in a text by chance.
  probe_size: WorkSize = 128,

  // How many versions of a large file are searched together. Each thread has them all open.
  searched_versions: WorkSize = 32,

  // How many of a folder's files a thread follows through the nights together, holding each.
  group_size: WorkSize = 16,

  // A disk delivers small files faster if it's asked for many at once. So when they aren't in
  // memory, the walk has at least this many threads, which spend most of their time waiting.
  cold_threads: Threads = 16,

  // The walk pauses to measure the large files once it has found this many versions of them.
  large_backlog: WorkSize = 1 << 14,
}

pub type Threads = Int where 1 <= it <= 256
pub type WorkSize = Int where 1 <= it <= 1 << 30

// No result depends on these. The seed has to be random, so that nobody can prepare chunks whose
// keyed fingerprints collide. Tests narrow the masks to cause collisions.
pub data Fingerprinting {
  seed: u64,
  quick_mask: u64 = u64.max_value(),
  keyed_mask: u64 = u64.max_value(),
}

pub data Settings { rule: CutRule, layout: Layout, fingerprinting: Fingerprinting }

// Candidates and chunks take far more memory to track than a byte, so where they'd be close
// together, ranges are shorter.
const cuts_per_range = 1 << 18

// Smaller files get shorter ranges too, so that all threads have work until the end.
const ranges_per_file = 64

// Returns how much of each of a file's versions one thread takes at a time.
pub fn Layout.range_size_for(self, file_size: Size, versions: Size, rule: CutRule) -> Size {
  spacing = min(rule.sizes.min, 1 << rule.pattern.bits)
  share = min(@range_size.ceil_div(versions), file_size / ranges_per_file + 1)
  min(share.round_up(@read_size), (cuts_per_range * spacing).ceil_div(versions))
}
