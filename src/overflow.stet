// Decides whether a rotation overflows a drive, and whether a lower first tier would avoid that.
part proofs/overflow

import ./drive { Fit }
import ./retention { Policy, Positive }
import ./rotation { Step, have_peaks_of }
import ./shares { Share, fewer_need_less, have_ordered_runs, room }

// A count for the first tier, and the peak that the rotation would have with it.
pub data Lowered { count: Positive, peak: Int }

// `night` is the first whose peak is too high. `lowered` is none if no count would fit.
pub data Overflow { night: Size, lowered: Lowered? }

// How the highest peak fits. The report and the exit code both come from this.
pub data Assessment { fit: Fit, overflow: Overflow? }

// Whether the drive has room for every night, on top of those that are there when it's written.
pub spec fn has_room(shares: [Share], policy: Policy, night_count: Int, capacity: Int) -> Bool {
  every night in 0..night_count { room(shares, policy.at_peak(night)) <= capacity }
}

// Whether the policy with this count has just this peak, and that fits.
spec fn Lowered.fits(
  self,
  shares: [Share],
  policy: Policy,
  night_count: Int,
  capacity: Int,
) -> Bool {
  @peak <= capacity and any changed: Policy {
    changed.is_recount_of(policy, @count)
      and has_room(shares, changed, night_count, @peak)
      and not has_room(shares, changed, night_count, @peak - 1)
  }
}

spec fn none_fit_from(
  least: Int,
  shares: [Share],
  policy: Policy,
  night_count: Int,
  capacity: Int,
) -> Bool {
  every changed: Policy {
    every count: Positive {
      if count >= least and changed.is_recount_of(policy, count) {
        not has_room(shares, changed, night_count, capacity)
      }
    }
  }
}

pub fn assess(shares: [Share], policy: Policy, steps: [Step], capacity: Int) -> Assessment {
  proved require have_ordered_runs(shares) and have_peaks_of(steps, shares, policy)

  // The margin is that of the highest peak, and it's said to fit exactly when there's always room.
  claim any step in steps {
    result.fit.is_for(step.space.peak, capacity)
      and has_room(shares, policy, steps.size, step.space.peak)
  }

  claim (result.fit.margin is :spare(_)) == has_room(shares, policy, steps.size, capacity)
  claim (result.fit.margin is :spare(_)) == (result.overflow is none)

  // The night is the first that overflows.
  claim if result.overflow is some(found) {
    has_room(shares, policy, found.night, capacity)
      and not has_room(shares, policy, found.night + 1, capacity)
  }

  // What's suggested fits, and no higher count does.
  claim if result.overflow?.lowered is some(lowered) {
    lowered.fits(shares, policy, steps.size, capacity)
  }

  claim if result.overflow is some(found) {
    none_fit_from((found.lowered?.count else 0) + 1, shares, policy, steps.size, capacity)
  }

  fit = Fit.of(steps[rotation.fullest_night(steps)].space.peak, capacity)
  night = steps.find_where(step => step.space.peak > capacity)
    else return Assessment { fit, overflow: none }
  lowered = lower(shares, policy, steps.size, capacity)
  Assessment { fit, overflow: Overflow { night, lowered } }
}

// Returns the largest count that fits. A lower count never needs more room, so this can bisect.
fn lower(shares: [Share], policy: Policy, night_count: Size, capacity: Int) -> Lowered? {
  proved require have_ordered_runs(shares) and not has_room(shares, policy, night_count, capacity)
  claim if result is some(lowered) { lowered.fits(shares, policy, night_count, capacity) }
  claim none_fit_from((result?.count else 0) + 1, shares, policy, night_count, capacity)

  var best: Lowered? = none, low: Positive = 1

  // A count that's over the number of nights keeps no more than that number does.
  var too_high: Int = min(policy.tiers[0].count, night_count)
  proof higher_overflows_too(too_high, policy, shares, policy, night_count, capacity)
  while low < too_high {
    // The count just below `low` fits, and none from `too_high` on does.
    invariant low == (best?.count else 0) + 1
    invariant none_fit_from(too_high, shares, policy, night_count, capacity)

    count = (low + too_high) / 2
    tried = policy.with_first_count(count)
    peak = rotation.peaks(shares, tried, night_count).max() else panic("a night overflows")
    prove has_room(shares, tried, night_count, peak)
      and not has_room(shares, tried, night_count, peak - 1)
    if peak <= capacity {
      best = Lowered { count, peak }
      low = count + 1
    } else {
      proof higher_overflows_too(count, tried, shares, policy, night_count, capacity)
      too_high = count
    }
  }

  best
}
