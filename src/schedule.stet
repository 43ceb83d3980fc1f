// Says which nights are on the drive at each moment of a rotation.
import ./night_sets { Run }
import ./retention { Policy }

// Item n of `dropped_on` is the night whose pruning drops night n, or the number of nights if it's
// kept to the end. Item n of `outlasted_by` is the latest night before n that stays longer, or -1.
pub type Schedule { pub readonly dropped_on: List<Size>, outlasted_by: List<Int> }
  claim every night, dropped in @dropped_on { night < dropped <= @dropped_on.size }
  claim @outlasted_by.size == @dropped_on.size and are_outlasting(@outlasted_by, @dropped_on)

spec fn are_outlasting(outlasted_by: [Int], dropped_on: [Size]) -> Bool {
  outlasted_by.size <= dropped_on.size and every night, earlier in outlasted_by {
    -1 <= earlier < night
      and (earlier < 0 or dropped_on[earlier] > dropped_on[night])
      and every between in earlier + 1..night { dropped_on[between] <= dropped_on[night] }
  }
}

// Whether a night is on the drive after this many nights have been written, and this many prunings.
pub spec fn Schedule.has(self, night: Int, written: Int, pruned: Int) -> Bool {
  0 <= night < min(written, @dropped_on.size) and @dropped_on[night] >= pruned
}

// All the nights that are on the drive then, oldest first.
pub spec fn Schedule.on_drive(self, written: Int, pruned: Int) -> [Int] {
  claim every night in result { @has(night, written, pruned) }
  claim every night in 0..@dropped_on.size { result.has(night) == @has(night, written, pruned) }

  range_list(0, @dropped_on.size).filter(night => @has(night, written, pruned))
}

// Whether each pruning leaves exactly the nights that the policy keeps.
pub spec fn Schedule.is_for(self, policy: Policy, night_count: Int) -> Bool {
  @dropped_on.size == night_count and every night in 0..night_count {
    every newest in night..night_count {
      @has(night, newest + 1, newest + 1) == policy.keeps(night, newest)
    }
  }
}

pub proof fn peaks_agree(schedule: Schedule, policy: Policy, night_count: Int, newest: Int) {
  require schedule.is_for(policy, night_count) and 0 <= newest < night_count
  claim every night in policy.at_peak(newest) { schedule.on_drive(newest + 1, newest).has(night) }
  claim every night in schedule.on_drive(newest + 1, newest) { policy.at_peak(newest).has(night) }

  prove every night in 0..newest {
    schedule.has(night, newest, newest) == policy.keeps(night, newest - 1)
  }
}

pub fn Schedule.of(policy: Policy, night_count: Size) -> Schedule {
  claim result.is_for(policy, night_count)

  // No pinned night is ever dropped, and nor is the night just written.
  claim every night in 0..night_count {
    result.has(night, night + 1, night + 1)
      and if policy.pins.has(night) { result.has(night, night_count, night_count) }
  }

  dropped_on = policy.drop_nights(night_count)
  var outlasted_by = List<Int>()
  for night, dropped in dropped_on {
    invariant outlasted_by.size == night and are_outlasting(outlasted_by, dropped_on)

    var earlier = night - 1
    while earlier >= 0 and dropped_on[earlier] <= dropped { earlier = outlasted_by[earlier] }

    outlasted_by.push(earlier)
  }

  Schedule { dropped_on, outlasted_by }
}

pub fn Schedule.night_count(self) -> Size { @dropped_on.size }

// Returns when the last of the run's nights to go is dropped. A tier drops its nights oldest first,
// so this takes at most a step for each tier and one for the pins, however long the run is.
pub fn Schedule.last_drop(self, run: Run) -> Size {
  require run.first <= run.last < @dropped_on.size
  claim any night in run.first..run.last + 1 { @dropped_on[night] == result }
  claim every night in run.first..run.last + 1 { @dropped_on[night] <= result }

  var night = Int(run.last)
  while @outlasted_by[night] >= run.first { night = @outlasted_by[night] }

  @dropped_on[night]
}

// Item n of the result lists the nights that night n's pruning drops, oldest first. One more item,
// at the end, lists those that are never dropped.
pub fn Schedule.drops(self) -> List<List<Size>> {
  claim result.size == @night_count() + 1
  claim every pruning, nights in result { @are_dropped_on(nights, pruning, @night_count()) }

  var drops = List<List<Size>>.filled(@night_count() + 1, [])
  for night, dropped in @dropped_on { drops[dropped].push(night) }

  drops
}

// Whether these are just the nights before `end` that this pruning drops, in ascending order.
pub spec fn Schedule.are_dropped_on(self, nights: [Size], pruning: Int, end: Int) -> Bool {
  ascend(nights) and every night: Size {
    nights.has(night) == (night < end and @dropped_on.get(night) == pruning)
  }
}

pub spec fn ascend(nights: [Size]) -> Bool {
  every j, night in nights {
    every i in 0..j { nights[i] < night }
  }
}
