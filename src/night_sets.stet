// Holds sets of nights that may have gaps. Nights are numbered from 0, oldest first.

// Every night from `first` to `last`.
pub data Run { first: u32, last: u32 }

pub spec fn include(runs: [Run], night: Int) -> Bool {
  any run in runs { run.first <= night <= run.last }
}

pub spec fn are_in_order(runs: [Run]) -> Bool {
  every j, run in runs {
    run.first <= run.last and every i in 0..j { runs[i].last < run.first }
  }
}

// Adds a night that's later than all of those in `runs`.
pub fn add_night(edit runs: List<Run>, night: u32) {
  claim if are_in_order(old runs) and every run in old runs { run.last < night } {
    are_in_order(runs) and every other: u32 {
      include(runs, other) == (include(old runs, other) or other == night)
    }
  }

  if edit runs.last() is some(run) and run.last + 1 == night {
    run.last = night
  } else {
    runs.push(Run { first: night, last: night })
  }
}
