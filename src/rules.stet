// The settings that the other modules share.
import ./checksum
import ./stitch

// All that decides where the cuts fall.
pub data CutRule { pattern: checksum.Pattern, sizes: stitch.Sizes }

// How the work is divided, which affects only speed and memory.
pub data Layout {
  read_size: WorkSize = 1 << 18,   // What's been read has to stay in the core's cache.
  range_size: WorkSize = 1 << 24,  // The most of a file that a thread takes at a time.
  probe_size: WorkSize = 128,      // Enough bytes that they seldom come twice in a text by chance.
}

pub type WorkSize = Int where 1 <= it <= 1 << 30

// No result depends on these. A random seed keeps prepared files from slowing the run with
// collisions, and tests narrow the mask to cause them.
pub data Fingerprinting { seed: u64, mask: u64 = 0xffff_ffff_ffff_ffff }

pub data Settings { rule: CutRule, layout: Layout, fingerprinting: Fingerprinting }

// Candidates and chunks take far more memory to track than a byte, so where they'd be close
// together, ranges are shorter.
const cuts_per_range = 1 << 14

// Smaller files get shorter ranges too, so that all threads have work until the end.
const ranges_per_file = 64

pub fn Layout.range_size_for(self, file_size: Size, rule: CutRule) -> WorkSize {
  spacing = min(rule.sizes.min, 1 << rule.pattern.bits)
  share = (file_size / ranges_per_file + 1).round_up(@read_size)
  min(min(@range_size, share), cuts_per_range * spacing)
}
