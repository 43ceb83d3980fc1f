// Decides what fits on a drive.
import ./ledger { Totals, Usage, room_for }

pub type Verdict =
  | all_fit
  | drop_oldest(Size)  // The rest fit without this many nights.
  | none_fit           // Not even the newest night fits by itself.

// The bytes that are still stored once the oldest `dropped` nights are gone.
pub fn needed(totals: Totals, dropped: Size) -> Int {
  // That's each chunk that a kept night uses, and no other.
  claim every usages: List<Usage> {
    if totals.describes(usages, totals.stored.size - 1) {
      result == room_for(usages, dropped, totals.stored.size - 1)
    }
  }

  totals.stored[totals.stored.size - 1] - totals.freed[dropped]
}

pub fn verdict(totals: Totals, capacity: Int) -> Verdict {
  require totals.stored.size == totals.freed.size >= 2

  spec night_count = totals.stored.size - 1
  spec all = totals.stored[night_count]

  // What's said to fit does, the newest night is always kept, and no more are dropped than must be.
  claim match result {
    :all_fit => all <= capacity
    :drop_oldest(count) => 1 <= count < night_count and all - totals.freed[count] <= capacity
    :none_fit => every count in 1..night_count { all - totals.freed[count] > capacity }
  }

  claim result is :all_fit or all > capacity
  claim if result is :drop_oldest(count) {
    every fewer in 1..count { all - totals.freed[fewer] > capacity }
  }

  if totals.stored[totals.stored.size - 1] <= capacity { return :all_fit }

  for count in 1..totals.stored.size - 1 {
    if needed(totals, count) <= capacity { return :drop_oldest(count) }
  }

  :none_fit
}

// Guesses the bytes that `planned` nights would take, if each night to come adds the average of the
// measured ones. The first night is left out of that average, since all of it is new. Returns none
// if the answer is too large for an Int.
pub fn forecast(totals: Totals, planned: Int) -> Int? {
  require 2 <= totals.stored.size - 1 <= planned

  // It's the exact average, rounded up, and is only refused if it's too large.
  spec night_count = totals.stored.size - 1
  spec first = totals.stored[1]
  spec all = totals.stored[night_count]
  spec exact = all + ((all - first) * (planned - night_count)).ceil_div(night_count - 1)
  claim if result is some(bytes) { bytes == exact }
  claim if 0 <= first <= all { (result is none) == (exact > Int.max_value()) }

  // A plan never comes out smaller than the nights that are already there.
  claim if first <= all and result is some(bytes) { bytes >= all }

  measured = totals.stored.size - 1
  growth = totals.stored[measured] - totals.stored[1]
  to_come = try growth.mul_div(planned - measured, measured - 1, :ceiling)
  totals.stored[measured].checked_add(to_come)
}

const three_nights = Totals { stored: [0, 16, 20, 22], freed: [0, 8, 12, 22] }

test verdict {
  three_nights, 22                            => :all_fit
  three_nights, 21                            => :drop_oldest(1)
  three_nights, 14                            => :drop_oldest(1)
  three_nights, 13                            => :drop_oldest(2)
  three_nights, 10                            => :drop_oldest(2)
  three_nights, 9                             => :none_fit
  Totals { stored: [0, 5], freed: [0, 5] }, 0 => :none_fit
}

test forecast {
  three_nights, 3               => 22
  three_nights, 30              => 103
  three_nights, Int.max_value() => none
  Totals { stored: [0, 9, 10, 10], freed: [0, 0, 0, 10] }, 4 => 11
}
