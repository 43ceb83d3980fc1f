// Decides whether a rotation overflows a drive, and whether a lower first tier would avoid that.
import ./drive { Fit }
import ./retention { Policy, Positive }
import ./rotation { Step }
import ./schedule { Schedule }
import ./shares { Share, have_ordered_runs }

// A count for the first tier, and the peak that the rotation would have with it.
pub data Lowered { count: Positive, peak: Int }

// `night` is the first whose peak is too high. `lowered` is none if no count would fit.
pub data Overflow { night: Size, lowered: Lowered? }

// How the highest peak fits. The report and the exit code both come from this.
pub data Assessment { fit: Fit, overflow: Overflow? }

// `steps` is the replay of these shares under this policy.
pub fn assess(shares: [Share], policy: Policy, steps: [Step], capacity: Int) -> Assessment {
  proved require have_ordered_runs(shares)

  first = steps.find_where(step => step.space.peak > capacity)
  Assessment {
    fit: Fit.of(highest_peak(steps), capacity),
    overflow: first.map(night => Overflow {
      night,
      lowered: lower(shares, policy, steps.size, capacity),
    }),
  }
}

fn highest_peak(steps: [Step]) -> Int { steps[rotation.fullest_night(steps)].space.peak }

// Returns the largest count that fits, for a policy that doesn't. A lower count never needs more
// room, so this can bisect.
fn lower(shares: [Share], policy: Policy, night_count: Size, capacity: Int) -> Lowered? {
  proved require have_ordered_runs(shares)

  var best: Lowered? = none, low: Positive = 1

  // A count that's over the number of nights keeps no more than that number does.
  var too_high: Int = min(policy.tiers[0].count, night_count)
  while low < too_high {
    count = (low + too_high) / 2
    peak = highest_peak(
      rotation.replay(shares, Schedule.of(policy.with_first_count(count), night_count))
    )
    if peak <= capacity {
      best = Lowered { count, peak }
      low = count + 1
    } else {
      too_high = count
    }
  }

  best
}
