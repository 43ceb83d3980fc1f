// Adds up the chunks that are used by just the same nights. A rotation stores and frees those
// together, so it's replayed on these sums, which are usually far fewer than the chunks.
import ./night_sets { NightSet, Run }

// A stored chunk, and every night that uses it.
pub data History { size: u32, nights: Frozen<NightSet> }

// The total size of some chunks that are each used by just these nights.
pub data Share { size: Int, runs: List<Run> }

pub type Tally { sizes: Map<Frozen<NightSet>, Int> }

pub fn Tally.new() -> Tally { Tally { sizes: Map() } }

pub fn Tally.add(edit self, chunks: [History]) {
  for chunk in chunks { @sizes.get_or_insert(chunk.nights, 0) += chunk.size }
}

pub fn Tally.shares(self) -> List<Share> {
  @sizes.map((nights, size) => Share { size, runs: nights.runs() })
}
