// Replays a rotation from an empty drive. Each night is written, and then the drive is pruned.
part proofs/rotation

import ./night_sets { Run, are_in_order, include }
import ./retention { Policy }
import ./schedule { Schedule, ascend, peaks_agree }
import ./shares { Share, fewer_need_less, have_ordered_runs, room }

// In bytes: what writing a night adds, what's then used, what pruning frees, and what's left.
pub data Space { new: Int, peak: Int, freed: Int, stored: Int }

// The size of the shares that one of `nights` uses, and none of `others` does.
spec fn used_only_by(shares: [Share], nights: [Int], others: [Int]) -> Int {
  shares.sum(s => if s.is_used_by(nights) and not s.is_used_by(others) { s.size } else { 0 })
}

spec fn Space.is_for(self, shares: [Share], schedule: Schedule, night: Int) -> Bool {
  before = schedule.on_drive(night, night)
  written = schedule.on_drive(night + 1, night)
  left = schedule.on_drive(night + 1, night + 1)
  @new == used_only_by(shares, written, before)
    and @peak == room(shares, written)
    and @freed == used_only_by(shares, written, left)
    and @stored == room(shares, left)
}

// `alone` is what dropping just this night would free at the end, or none if it's gone by then.
pub data Step { space: Space, drops: List<Size>, alone: Int? }

// Whether each peak is the room for that night and those that the policy kept the night before.
pub spec fn have_peaks_of(steps: [Step], shares: [Share], policy: Policy) -> Bool {
  every night, step in steps { step.space.peak == room(shares, policy.at_peak(night)) }
}

// Returns a step for each night.
pub fn replay(shares: [Share], schedule: Schedule) -> List<Step> {
  proved require have_ordered_runs(shares)

  spec count = schedule.night_count()
  claim result.size == count
  claim every night, step in result { step.space.is_for(shares, schedule, night) }
  claim every night, step in result { schedule.are_dropped_on(step.drops, night, count) }

  claim every policy: Policy {
    if schedule.is_for(policy, count) { have_peaks_of(result, shares, policy) }
  } by {
    peak_rooms_agree(shares, schedule, policy, count)
  }

  // At the end, a kept night would free just what no other kept night uses.
  spec kept = schedule.on_drive(count, count)
  claim every night, step in result { (step.alone is not none) == kept.has(night) }
  claim every night, step in result {
    if step.alone is some(bytes) {
      bytes == used_only_by(shares, [night], kept.filter(other => other != night))
    }
  }

  night_count = schedule.night_count()
  spaces = spaces_for(shares, schedule)
  drops = schedule.drops()
  alone = unshared_sizes(shares, drops[night_count], night_count)
  prove every night in kept {
    alone[night] == used_only_by(shares, [night], kept.filter(other => other != night))
  } by {
    only_user_has_it_alone(shares, schedule, drops[night_count], night)
  }

  List.filled_by(night_count, night => Step {
    space: spaces[night],
    drops: drops[night],
    alone: if schedule.dropped_on[night] == night_count { alone[night] } else { none },
  })
}

// Returns each night's peak, which is quicker than a whole replay.
pub fn peaks(shares: [Share], policy: Policy, night_count: Size) -> List<Int> {
  proved require have_ordered_runs(shares)
  claim result.size == night_count
  claim every night, peak in result { peak == room(shares, policy.at_peak(night)) }

  schedule = Schedule.of(policy, night_count)
  proof peak_rooms_agree(shares, schedule, policy, night_count)
  spaces_for(shares, schedule).map(space => space.peak)
}

// Returns the earliest of the nights that have the highest peak.
pub fn fullest_night(steps: [Step]) -> Size {
  claim result < steps.size and every night, step in steps {
    step.space.peak < steps[result].space.peak
      or (step.space.peak == steps[result].space.peak and night >= result)
  }

  steps.find_max_by(step => step.space.peak) else panic("there's at least one night")
}

// The bytes that arrive and leave on each night. `freed` has one more item, for what never leaves.
data Changes { new: List<Int>, freed: List<Int> }

fn spaces_for(shares: [Share], schedule: Schedule) -> List<Space> {
  proved require have_ordered_runs(shares)
  claim result.size == schedule.night_count()
  claim every night, space in result { space.is_for(shares, schedule, night) }

  night_count = schedule.night_count()
  var changes = Changes { new: List.filled(night_count, 0), freed: List.filled(night_count + 1, 0) }
  for at, share in shares {
    invariant changes.new.size == night_count and changes.freed.size == night_count + 1
    invariant every night in 0..night_count {
      written = schedule.on_drive(night + 1, night)
      changes.new[night] == used_only_by(shares[..at], written, schedule.on_drive(night, night))
        and changes.freed[night]
          == used_only_by(shares[..at], written, schedule.on_drive(night + 1, night + 1))
    }

    changes.add(share, schedule)
  }

  var spaces = List<Space>(), stored = 0
  for night, new in changes.new {
    invariant spaces.size == night and stored == room(shares, schedule.on_drive(night, night))
    invariant every earlier, space in spaces { space.is_for(shares, schedule, earlier) }

    spec written = schedule.on_drive(night + 1, night)
    proof room_differs_by(shares, written, schedule.on_drive(night, night))
    proof room_differs_by(shares, written, schedule.on_drive(night + 1, night + 1))
    (peak, freed) = (stored + new, changes.freed[night])
    stored = peak - freed
    spaces.push(Space { new, peak, freed, stored })
  }

  spaces
}

// A share arrives with the first night of each run, unless an earlier night is still holding it.
// Then it just leaves later.
fn Changes.add(edit self, share: Share, schedule: Schedule) {
  proved require are_in_order(share.runs)
  require @new.size == schedule.night_count() and @freed.size == @new.size + 1
  claim @new.size == old @new.size and @freed.size == old @freed.size
  claim every night in 0..@new.size {
    written = schedule.on_drive(night + 1, night)
    @new[night]
        == (old @new)[night] + used_only_by([share], written, schedule.on_drive(night, night))
      and @freed[night]
        == (old @freed)[night]
          + used_only_by([share], written, schedule.on_drive(night + 1, night + 1))
  } by {
    held_if_used(share, schedule, night)
  }

  var leaves_on = -1
  for at, run in share.runs {
    invariant are_held_until(share.runs[..at], schedule, leaves_on)
    invariant @count(share.runs[..at], share.size, schedule, old self)

    spec earlier = leaves_on
    if leaves_on < run.first {
      @new[run.first] += share.size
    } else {
      @freed[leaves_on] -= share.size
    }

    last_drop = schedule.last_drop(run)
    leaves_on = max(leaves_on, last_drop)
    @freed[leaves_on] += share.size
    proof one_more_run(share.runs, at, schedule, earlier, last_drop)
  }
}

// Item n of the result is the size of the shares that night n uses and no other kept night does.
fn unshared_sizes(shares: [Share], kept: [Size], night_count: Size) -> List<Int> {
  proved require have_ordered_runs(shares) and ascend(kept)
  claim result.size == night_count and every night, size in result {
    size == shares.sum(s => if is_only_user(night, s.runs, kept) { s.size } else { 0 })
  }

  var sizes = List.filled(night_count, 0)
  for share in shares {
    if only_user(share.runs, kept) is some(night) { sizes[night] += share.size }
  }

  sizes
}

spec fn is_only_user(night: Int, runs: [Run], kept: [Size]) -> Bool {
  kept.has(night) and every other in kept { include(runs, other) == (other == night) }
}

// Returns the kept night that's in `runs`, if there's exactly one.
fn only_user(runs: [Run], kept: [Size]) -> Size? {
  proved require are_in_order(runs) and ascend(kept)
  claim every night: Size { (result == night) == is_only_user(night, runs, kept) }

  var user: Size? = none
  for at, run in runs {
    invariant every night in kept { include(runs[..at], night) == (user == night) }
    invariant if user is some(night) { kept.has(night) }

    start = kept.partition_point(night => night < run.first)
    end = kept.partition_point(night => night <= run.last)
    if start == end { continue }
    if user is not none or end - start > 1 { return none }
    user = kept[start]
  }

  user
}
