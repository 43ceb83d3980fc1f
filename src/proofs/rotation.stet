// Why it's enough to look at a share's nights a run at a time.
part of rotation

// Whether the drive has one of these nights, after this many writes and prunings.
spec fn are_held(runs: [Run], schedule: Schedule, written: Int, pruned: Int) -> Bool {
  any night in 0..schedule.dropped_on.size {
    include(runs, night) and schedule.has(night, written, pruned)
  }
}

// Whether `last` is when the last of these nights is dropped, or -1 if there are none.
spec fn are_held_until(runs: [Run], schedule: Schedule, last: Int) -> Bool {
  (last == -1
      or any night, dropped in schedule.dropped_on { include(runs, night) and dropped == last })
    and every night, dropped in schedule.dropped_on {
      if include(runs, night) { dropped <= last }
    }
}

spec fn arrive_on(runs: [Run], schedule: Schedule, night: Int) -> Bool {
  opaque
  are_held(runs, schedule, night + 1, night) and not are_held(runs, schedule, night, night)
}

spec fn leave_on(runs: [Run], schedule: Schedule, night: Int) -> Bool {
  opaque
  are_held(runs, schedule, night + 1, night) and not are_held(runs, schedule, night + 1, night + 1)
}

// Whether it has `size` more than `before` does wherever these nights' bytes arrive or leave.
spec fn Changes.count(self, runs: [Run], size: Int, schedule: Schedule, before: Changes) -> Bool {
  @new.size == before.new.size
    and @freed.size == before.freed.size
    and @new.size < @freed.size
    and every night in 0..@new.size {
      @new[night] == before.new[night] + (if arrive_on(runs, schedule, night) { size } else { 0 })
        and @freed[night]
          == before.freed[night] + if leave_on(runs, schedule, night) { size } else { 0 }
    }
}

proof fn one_more_run(runs: [Run], at: Int, schedule: Schedule, earlier: Int, last_drop: Int) {
  require 0 <= at < runs.size and are_in_order(runs) and runs[at].last < schedule.dropped_on.size
  require are_held_until(runs[..at], schedule, earlier)

  spec run = runs[at]

  require any night in run.first..run.last + 1 { schedule.dropped_on[night] == last_drop }
  require every night in run.first..run.last + 1 { schedule.dropped_on[night] <= last_drop }

  claim are_held_until(runs[..at + 1], schedule, max(earlier, last_drop))
  claim every night in 0..schedule.dropped_on.size {
    arrive_on(runs[..at + 1], schedule, night)
      == (arrive_on(runs[..at], schedule, night) or earlier < night == run.first)
  }

  claim every night in 0..schedule.dropped_on.size {
    if night < run.first {
      leave_on(runs[..at + 1], schedule, night) == leave_on(runs[..at], schedule, night)
    } else {
      not arrive_on(runs[..at], schedule, night)
        and leave_on(runs[..at], schedule, night) == (night == earlier)
        and leave_on(runs[..at + 1], schedule, night) == (night == max(earlier, last_drop))
    }
  }
}

proof fn held_if_used(share: Share, schedule: Schedule, night: Int) {
  claim every written in night..night + 2 {
    every pruned in night..night + 2 {
      are_held(share.runs, schedule, written, pruned)
        == share.is_used_by(schedule.on_drive(written, pruned))
    }
  }
}

proof fn room_differs_by(shares: [Share], nights: [Int], fewer: [Int]) {
  require every night in fewer { nights.has(night) }
  claim room(shares, nights) == room(shares, fewer) + used_only_by(shares, nights, fewer)
}

proof fn only_user_has_it_alone(shares: [Share], schedule: Schedule, left: [Size], night: Int) {
  spec count = schedule.dropped_on.size
  spec kept = schedule.on_drive(count, count)
  spec others = kept.filter(other => other != night)

  require schedule.are_dropped_on(left, count, count)

  claim if kept.has(night) {
    shares.sum(s => if is_only_user(night, s.runs, left) { s.size } else { 0 })
      == used_only_by(shares, [night], others)
  }

  prove every other in left { kept.has(other) and (other == night or others.has(other)) }
  prove every other in kept { 0 <= other < count and left.has(other) }
  prove if kept.has(night) {
    every s in shares {
      is_only_user(night, s.runs, left) == (s.is_used_by([night]) and not s.is_used_by(others))
    }
  }
}

proof fn peak_rooms_agree(shares: [Share], schedule: Schedule, policy: Policy, count: Int) {
  require schedule.is_for(policy, count)
  claim every night in 0..count {
    room(shares, schedule.on_drive(night + 1, night)) == room(shares, policy.at_peak(night))
  } by {
    peaks_agree(schedule, policy, count, night)
    fewer_need_less(shares, schedule.on_drive(night + 1, night), policy.at_peak(night))
    fewer_need_less(shares, policy.at_peak(night), schedule.on_drive(night + 1, night))
  }
}
