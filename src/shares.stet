// Adds up the chunks that are used by just the same nights. A rotation stores and frees those
// together, so it's replayed on these sums, which are usually far fewer than the chunks.
import ./ledger { Usage, room_to_keep }
import ./night_sets { NightSet, Run, are_in_order, include }

// A stored chunk, and every night that uses it.
pub data History { size: u32, nights: NightSet }

pub spec fn are_histories_of(chunks: [History], usages: [Usage]) -> Bool {
  chunks.size == usages.size and every k, chunk in chunks {
    chunk.size == usages[k].size and chunk.nights.is_of(usages[k].nights.all)
  }
}

// The total size of some chunks that are each used by just these nights.
pub data Share { size: Size, runs: List<Run> }

pub spec fn Share.is_used_by(self, nights: [Int]) -> Bool {
  any night in nights { include(@runs, night) }
}

// The room that the shares need if just these nights are kept.
pub spec fn room(shares: [Share], kept: [Int]) -> Int {
  shares.sum(share => if share.is_used_by(kept) { share.size } else { 0 })
}

// So a drive is never fuller than just before a pruning.
pub proof fn fewer_need_less(shares: [Share], fewer: [Int], nights: [Int]) {
  require every night in fewer { nights.has(night) }
  claim room(shares, fewer) <= room(shares, nights)
}

pub spec fn have_ordered_runs(shares: [Share]) -> Bool {
  every share in shares { are_in_order(share.runs) }
}

pub type Tally { sizes: Map<NightSet, Size> }

spec fn size_if_kept(nights: NightSet, size: Int, kept: [Int]) -> Int {
  if kept.any(night => nights.has(night)) { size } else { 0 }
}

pub spec fn Tally.room(self, kept: [Int]) -> Int {
  @sizes.entry_list().sum(entry => size_if_kept(entry.key, entry.value, kept))
}

pub fn Tally.new() -> Tally {
  claim every kept: List<Int> { result.room(kept) == 0 }

  Tally { sizes: Map() }
}

pub fn Tally.add(edit self, chunks: [History]) {
  claim every usages: List<Usage> {
    every kept: List<Int> {
      if are_histories_of(chunks, usages) {
        @room(kept) == (old self).room(kept) + room_to_keep(usages, kept)
      }
    }
  }

  for at, chunk in chunks {
    invariant every usages: List<Usage> {
      every kept: List<Int> {
        if are_histories_of(chunks, usages) {
          @room(kept) == (old self).room(kept) + room_to_keep(usages[..at], kept)
        }
      }
    }

    @sizes.get_or_insert(chunk.nights, 0) += chunk.size
  }
}

pub fn Tally.shares(self) -> List<Share> {
  claim have_ordered_runs(result)
  claim every kept: List<Int> { room(result, kept) == @room(kept) }

  @sizes.map((nights, size) => Share { size, runs: nights.runs() })
}
