// Decides when a rotation drops each night. Nights are numbered from 0, oldest first.

pub type Positive = Int where it >= 1

// Keeps the newest `count` so far of the nights 0, `step`, 2 * `step` and so on.
pub data Tier { count: Positive, step: Positive }

pub data Policy { tiers: List<Tier>, pins: List<Size> }

// Whether it keeps `night` once the nights up to `newest` have been written.
spec fn Tier.keeps(self, night: Int, newest: Int) -> Bool {
  night % @step == 0 and newest / @step - night / @step < @count
}

pub spec fn Policy.keeps(self, night: Int, newest: Int) -> Bool {
  night == newest
    or (any pin in @pins { pin == night })
    or any tier in @tiers { tier.keeps(night, newest) }
}

// The nights that are on the drive once `newest` has been written, and before it's pruned.
pub spec fn Policy.at_peak(self, newest: Int) -> [Int] {
  range_list(0, newest + 1).filter(night => night == newest or @keeps(night, newest - 1))
}

// Whether it's `other`, but with this count for the first tier.
pub spec fn Policy.is_recount_of(self, other: Policy, count: Int) -> Bool {
  @pins == other.pins and @tiers.size == other.tiers.size > 0 and every k, tier in @tiers {
    tier.step == other.tiers[k].step
      and tier.count == if k == 0 { count } else { other.tiers[k].count }
  }
}

// A lower count keeps no more, and nor does one that's over the number of nights.
pub proof fn lower_keeps_less(lower: Policy, higher: Policy, count: Int, newest: Int) {
  require lower.is_recount_of(higher, count) and min(count, newest) <= higher.tiers[0].count
  claim every night in lower.at_peak(newest) { higher.at_peak(newest).has(night) }

  prove every night in 0..newest {
    if lower.tiers[0].keeps(night, newest - 1) { higher.tiers[0].keeps(night, newest - 1) }
  }
}

pub fn Policy.with_first_count(self, count: Positive) -> Policy {
  claim result.is_recount_of(self, count)

  var changed = self
  changed.tiers[0].count = count
  changed
}

// Whether some tier has yet to let go of a night, once this many have been written.
pub fn Policy.is_filling(self, night_count: Positive) -> Bool {
  claim result == any tier in @tiers { night_count <= tier.count * tier.step }
  claim result == any tier in @tiers { tier.keeps(0, night_count - 1) }

  // The count and the step can be too large to multiply.
  @tiers.any(tier => (night_count - 1) / tier.step < tier.count)
}

// Item n of the result is the night whose pruning drops night n, or `night_count` if none does.
pub fn Policy.drop_nights(self, night_count: Size) -> List<Size> {
  claim result.size == night_count
  claim every night, dropped in result { night < dropped <= night_count }

  // A night stays for exactly as long as something keeps it.
  claim every night, dropped in result {
    every newest in night..night_count { (newest < dropped) == @keeps(night, newest) }
  }

  pinned = Set.of(@pins)
  var drops: List<Size> = List.filled_by(night_count, night => {
    if pinned.has(night) { night_count } else { night + 1 }
  })

  for at, tier in @tiers {
    invariant every night, dropped in drops {
      night < dropped <= night_count and every newest in night + 1..night_count {
        (newest < dropped)
          == (@pins.has(night) or any done in @tiers[..at] { done.keeps(night, newest) })
      }
    }

    tier.postpone(edit drops)
  }

  drops
}

// Puts off the drop of each of its nights until it no longer keeps that night.
fn Tier.postpone(self, edit drops: [Size]) {
  claim every night, dropped in drops {
    (old drops)[night] <= dropped <= max((old drops)[night], drops.size)
      and every newest in night..drops.size {
        (newest < dropped) == (newest < (old drops)[night] or @keeps(night, newest))
      }
  }

  for night in 0..drops.size by @step {
    drops[night] = max(drops[night], @keeps_until(night, drops.size))
  }
}

// Returns the first night on which it doesn't keep `night`, or `night_count` if there's none.
fn Tier.keeps_until(self, night: Size, night_count: Size) -> Size {
  require night < night_count and night % @step == 0
  claim result <= night_count
  claim every newest in night..night_count { (newest < result) == @keeps(night, newest) }

  // The count and the step can be too large to multiply.
  if (night_count - night) / @step < @count { night_count } else { night + @count * @step }
}
