// Decides what fits on a drive.
import ./ledger { Totals }

pub type Verdict =
  | all_fit
  | drop_oldest(Size)  // The rest fit without this many nights.
  | none_fit           // Not even the newest night fits by itself.

// The bytes that are still stored once the oldest `dropped` nights are gone.
pub fn needed(totals: Totals, dropped: Size) -> Int {
  totals.stored[totals.stored.size - 1] - totals.freed[dropped]
}

pub fn verdict(totals: Totals, capacity: Int) -> Verdict {
  require totals.stored.size == totals.freed.size >= 2

  spec night_count = totals.stored.size - 1
  spec all = totals.stored[night_count]

  // What's said to fit does, the newest night is always kept, and no more are dropped than must be.
  claim match result {
    :all_fit => all <= capacity
    :drop_oldest(count) => 1 <= count < night_count and all - totals.freed[count] <= capacity
    :none_fit => every count in 1..night_count { all - totals.freed[count] > capacity }
  }

  claim result is :all_fit or all > capacity
  claim if result is :drop_oldest(count) {
    every fewer in 1..count { all - totals.freed[fewer] > capacity }
  }

  if totals.stored[totals.stored.size - 1] <= capacity { return :all_fit }

  for count in 1..totals.stored.size - 1 {
    if needed(totals, count) <= capacity { return :drop_oldest(count) }
  }

  :none_fit
}

const three_nights = Totals { stored: [0, 16, 20, 22], freed: [0, 8, 12, 22] }

test verdict {
  three_nights, 22                            => :all_fit
  three_nights, 21                            => :drop_oldest(1)
  three_nights, 14                            => :drop_oldest(1)
  three_nights, 13                            => :drop_oldest(2)
  three_nights, 10                            => :drop_oldest(2)
  three_nights, 9                             => :none_fit
  Totals { stored: [0, 5], freed: [0, 5] }, 0 => :none_fit
}
