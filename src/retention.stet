// Decides when a rotation drops each night. Nights are numbered from 0, oldest first.

pub type Positive = Int where it >= 1

// Keeps the newest `count` so far of the nights 0, `step`, 2 * `step` and so on.
pub data Tier { count: Positive, step: Positive }

pub data Policy { tiers: List<Tier>, pins: List<Size> }

// Whether it keeps `night` once the nights up to `newest` have been written.
spec fn Tier.keeps(self, night: Int, newest: Int) -> Bool {
  night % @step == 0 and newest / @step - night / @step < @count
}

pub spec fn Policy.keeps(self, night: Int, newest: Int) -> Bool {
  night == newest or @pins.has(night) or any tier in @tiers { tier.keeps(night, newest) }
}

pub fn Policy.with_first_count(self, count: Positive) -> Policy {
  var changed = self
  changed.tiers[0].count = count
  changed
}

// Item n of the result is the night whose pruning drops night n, or `night_count` if none does.
pub fn Policy.drop_nights(self, night_count: Size) -> List<Size> {
  claim result.size == night_count
  claim every night, dropped in result { night < dropped <= night_count }

  // A night stays for exactly as long as something keeps it.
  claim every night, dropped in result {
    every newest in night..night_count { (newest < dropped) == @keeps(night, newest) }
  }

  pinned = Set.of(@pins)
  var drops: List<Size> = List.filled_by(night_count, night => {
    if pinned.has(night) { night_count } else { night + 1 }
  })

  for at, tier in @tiers {
    invariant every night, dropped in drops {
      night < dropped <= night_count and every newest in night + 1..night_count {
        (newest < dropped)
          == (@pins.has(night) or any done in @tiers[..at] { done.keeps(night, newest) })
      }
    }

    tier.postpone(edit drops)
  }

  drops
}

// Puts off the drop of each of its nights until it no longer keeps that night.
fn Tier.postpone(self, edit drops: [Size]) {
  claim every night, dropped in drops {
    (old drops)[night] <= dropped <= max((old drops)[night], drops.size)
      and every newest in night..drops.size {
        (newest < dropped) == (newest < (old drops)[night] or @keeps(night, newest))
      }
  }

  for night in 0..drops.size by @step {
    drops[night] = max(drops[night], @keeps_until(night, drops.size))
  }
}

// Returns the first night on which it doesn't keep `night`, or `night_count` if there's none.
fn Tier.keeps_until(self, night: Size, night_count: Size) -> Size {
  require night < night_count and night % @step == 0
  claim result <= night_count
  claim every newest in night..night_count { (newest < result) == @keeps(night, newest) }

  // The count and the step can be too large to multiply.
  if (night_count - night) / @step < @count { night_count } else { night + @count * @step }
}
