// Decides what fits on a drive.
import ./ledger { Totals, Usage, room_for }

pub type Verdict =
  | all_fit
  | drop_oldest(Size)  // The rest fit without this many nights.
  | none_fit           // Not even the newest night fits by itself.

// The bytes that are still stored once the oldest `dropped` nights are gone.
pub fn needed(totals: Totals, dropped: Size) -> Int {
  // That's each chunk that a kept night uses, and no other.
  claim every usages: List<Usage> {
    if totals.describes(usages, totals.night_count()) {
      result == room_for(usages, dropped, totals.night_count())
    }
  }

  totals.stored[totals.night_count()] - totals.freeable[dropped]
}

pub fn verdict(totals: Totals, capacity: Int) -> Verdict {
  require totals.stored.size == totals.freeable.size >= 2

  spec night_count = totals.night_count()
  spec all = totals.stored[night_count]

  // What's said to fit does, the newest night is always kept, and no more are dropped than must be.
  claim match result {
    :all_fit => all <= capacity
    :drop_oldest(count) => 1 <= count < night_count and all - totals.freeable[count] <= capacity
    :none_fit => every count in 1..night_count { all - totals.freeable[count] > capacity }
  }

  claim result is :all_fit or all > capacity
  claim if result is :drop_oldest(count) {
    every fewer in 1..count { all - totals.freeable[fewer] > capacity }
  }

  if totals.stored[totals.night_count()] <= capacity { return :all_fit }

  for count in 1..totals.night_count() {
    if needed(totals, count) <= capacity { return :drop_oldest(count) }
  }

  :none_fit
}

// Guesses the bytes that `planned` nights would take, if each night to come adds the average of the
// measured ones. The first night is left out of that average, since all of it is new. Returns none
// if the answer is too large for an Int.
pub fn forecast(totals: Totals, planned: Int) -> Int? {
  require 2 <= totals.night_count() <= planned

  // It's the exact average, rounded up, and is only refused if it's too large.
  spec night_count = totals.night_count()
  spec first = totals.stored[1]
  spec all = totals.stored[night_count]
  spec exact = all + ((all - first) * (planned - night_count)).ceil_div(night_count - 1)
  claim if result is some(bytes) { bytes == exact }
  claim if 0 <= first <= all { (result is none) == (exact > Int.max_value()) }

  // A plan never comes out smaller than the nights that are already there.
  claim if first <= all and result is some(bytes) { bytes >= all }

  measured = totals.night_count()
  growth = totals.stored[measured] - totals.stored[1]
  to_come = try growth.mul_div(planned - measured, measured - 1, :ceiling)
  totals.stored[measured].checked_add(to_come)
}

// How some bytes compare with a drive's capacity.
pub data Fit { capacity: Int, margin: Margin }
pub type Margin = spare(Int) | over(Int)

pub spec fn Fit.is_for(self, bytes: Int, capacity: Int) -> Bool {
  @capacity == capacity and match @margin {
    :spare(room) => room >= 0 and bytes + room == capacity
    :over(excess) => excess > 0 and bytes - excess == capacity
  }
}

pub fn Fit.of(bytes: Int, capacity: Int) -> Fit {
  claim result.is_for(bytes, capacity)

  margin: Margin = if bytes <= capacity {
    :spare(capacity - bytes)
  } else {
    :over(bytes - capacity)
  }

  Fit { capacity, margin }
}

// How the measured nights fit. `kept` is what they take once the verdict's advice is followed, or
// what the newest takes if none fit.
pub data Measured { fit: Fit, verdict: Verdict, kept: Int }

// `fit` is none if there's no drive.
pub data Plan { nights: Int, needed: Int, fit: Fit? }

// All that's decided about a drive and a plan. The report and the exit code both come from it.
pub data Assessment { measured: Measured?, plan: Plan? }

// Whether nothing is over the drive's capacity.
pub fn Assessment.fits(self) -> Bool {
  @measured?.fit.margin is not some(:over(_)) and @plan?.fit?.margin is not some(:over(_))
}

// Returns none if the plan is too large for an Int.
pub fn assess(totals: Totals, capacity: Int?, planned: Int?) -> Assessment? {
  spec night_count = totals.night_count()
  spec all = totals.stored[night_count]
  claim (result is none) == (planned is some(nights) and forecast(totals, nights) is none)

  // The margin and the advice are about the measured nights, and agree on whether they fit.
  claim if result is some(found) {
    match capacity {
      none => found.measured is none
      some(bytes) => found.measured is some(measured)
        and measured.fit.is_for(all, bytes)
        and measured.verdict == verdict(totals, bytes)
        and (measured.verdict is :all_fit) == (measured.fit.margin is :spare(_))
        and measured.kept == match measured.verdict {
          :all_fit => all
          :drop_oldest(count) => all - totals.freeable[count]
          :none_fit => all - totals.freeable[night_count - 1]
        }
    }
  }

  // A plan's margin is about its forecast.
  claim if result is some(found) {
    match planned {
      none => found.plan is none
      some(nights) => found.plan is some(plan)
        and plan.nights == nights
        and plan.needed == forecast(totals, nights)
        and match capacity {
          none => plan.fit is none
          some(bytes) => plan.fit is some(fit) and fit.is_for(plan.needed, bytes)
        }
    }
  }

  // It all fits exactly when neither the nights nor the plan need more than the drive holds.
  claim if result is some(found) {
    found.fits()
      == if capacity is some(bytes) {
        all <= bytes and if found.plan is some(plan) { plan.needed <= bytes }
      }
  }

  var plan: Plan? = none
  if planned is some(nights) {
    bytes = try forecast(totals, nights)
    plan = Plan { nights, needed: bytes, fit: capacity.map(limit => Fit.of(bytes, limit)) }
  }

  Assessment { measured: capacity.map(limit => Measured.of(totals, limit)), plan }
}

fn Measured.of(totals: Totals, capacity: Int) -> Measured {
  all = totals.stored[totals.night_count()]
  found = verdict(totals, capacity)
  kept = match found {
    :all_fit => all
    :drop_oldest(count) => needed(totals, count)
    :none_fit => needed(totals, totals.night_count() - 1)
  }

  Measured { fit: Fit.of(all, capacity), verdict: found, kept }
}

const three_nights = Totals { stored: [0, 16, 20, 22], freeable: [0, 8, 12, 22] }

test verdict {
  three_nights, 22                               => :all_fit
  three_nights, 21                               => :drop_oldest(1)
  three_nights, 14                               => :drop_oldest(1)
  three_nights, 13                               => :drop_oldest(2)
  three_nights, 10                               => :drop_oldest(2)
  three_nights, 9                                => :none_fit
  Totals { stored: [0, 5], freeable: [0, 5] }, 0 => :none_fit
}

test forecast {
  three_nights, 3               => 22
  three_nights, 30              => 103
  three_nights, Int.max_value() => none
  Totals { stored: [0, 9, 10, 10], freeable: [0, 0, 0, 10] }, 4 => 11
}

test "it all fits only if both the nights and the plan do" {
  (capacity, planned, fits): (Int?, Int?, Bool) = each(
    (none, 30, true),
    (22, none, true),
    (21, none, false),
    (21, 3, false),
    (103, 30, true),
    (102, 30, false),
  )

  expect assess(three_nights, capacity, planned)?.fits() == fits
}
