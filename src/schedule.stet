// Says which nights are on the drive at each moment of a rotation.
import ./night_sets { Run }
import ./retention { Policy }

// Item n of `dropped_on` is the night whose pruning drops night n, or the number of nights if it's
// kept to the end. Item n of `outlasted_by` is the latest night before n that stays longer, or -1.
pub type Schedule { pub readonly dropped_on: List<Size>, outlasted_by: List<Int> }

pub fn Schedule.of(policy: Policy, night_count: Size) -> Schedule {
  dropped_on = policy.drop_nights(night_count)
  var outlasted_by = List<Int>()
  for night, dropped in dropped_on {
    var earlier = night - 1
    while earlier >= 0 and dropped_on[earlier] <= dropped { earlier = outlasted_by[earlier] }

    outlasted_by.push(earlier)
  }

  Schedule { dropped_on, outlasted_by }
}

pub fn Schedule.night_count(self) -> Size { @dropped_on.size }

// Returns when the last of the run's nights to go is dropped. A tier drops its nights oldest first,
// so this takes at most a step for each tier and one for the pins, however long the run is.
pub fn Schedule.last_drop(self, run: Run) -> Size {
  var night = Int(run.last)
  while @outlasted_by[night] >= run.first { night = @outlasted_by[night] }

  @dropped_on[night]
}

// Item n of the result lists the nights that night n's pruning drops, oldest first. One more item,
// at the end, lists those that are never dropped.
pub fn Schedule.drops(self) -> List<List<Size>> {
  var drops = List<List<Size>>.filled(@night_count() + 1, [])
  for night, dropped in @dropped_on { drops[dropped].push(night) }

  drops
}
