// Replays a rotation from an empty drive. Each night is written, and then the drive is pruned.
import ./night_sets { Run }
import ./schedule { Schedule }
import ./shares { Share }

// In bytes: what writing a night adds, what's then used, what pruning frees, and what's left.
pub data Space { new: Int, peak: Int, freed: Int, stored: Int }

// `alone` is what dropping just this night would free at the end, or none if it's gone by then.
pub data Step { space: Space, drops: List<Size>, alone: Int? }

// Returns a step for each night.
pub fn replay(shares: [Share], schedule: Schedule) -> List<Step> {
  night_count = schedule.night_count()
  spaces = spaces_for(shares, schedule)
  drops = schedule.drops()
  alone = unshared_sizes(shares, drops[night_count], night_count)
  List.filled_by(night_count, night => Step {
    space: spaces[night],
    drops: drops[night],
    alone: if schedule.dropped_on[night] == night_count { alone[night] } else { none },
  })
}

// Returns the earliest of the nights that have the highest peak.
pub fn fullest_night(steps: [Step]) -> Size {
  steps.find_max_by(step => step.space.peak) else panic("there's at least one night")
}

// The bytes that arrive and leave on each night. `freed` has one more item, for what never leaves.
data Changes { new: List<Int>, freed: List<Int> }

fn spaces_for(shares: [Share], schedule: Schedule) -> List<Space> {
  night_count = schedule.night_count()
  var changes = Changes { new: List.filled(night_count, 0), freed: List.filled(night_count + 1, 0) }
  for share in shares { changes.add(share, schedule) }

  var spaces = List<Space>(), stored = 0
  for night, new in changes.new {
    (peak, freed) = (stored + new, changes.freed[night])
    stored = peak - freed
    spaces.push(Space { new, peak, freed, stored })
  }

  spaces
}

// A share arrives with the first night of each run, unless an earlier night is still holding it.
fn Changes.add(edit self, share: Share, schedule: Schedule) {
  var leaves_on = -1
  for run in share.runs {
    if leaves_on < run.first {
      if leaves_on >= 0 { @freed[leaves_on] += share.size }
      @new[run.first] += share.size
    }

    leaves_on = max(leaves_on, schedule.last_drop(run))
  }

  if leaves_on >= 0 { @freed[leaves_on] += share.size }
}

// Item n of the result is the size of the shares that night n uses and no other kept night does.
fn unshared_sizes(shares: [Share], kept: [Size], night_count: Size) -> List<Int> {
  var sizes = List.filled(night_count, 0)
  for share in shares {
    if only_user(share.runs, kept) is some(night) { sizes[night] += share.size }
  }

  sizes
}

// Returns the kept night that's in `runs`, if there's exactly one.
fn only_user(runs: [Run], kept: [Size]) -> Size? {
  var user: Size? = none
  for run in runs {
    start = kept.partition_point(night => night < run.first)
    end = kept.partition_point(night => night <= run.last)
    if start == end { continue }
    if user is not none or end - start > 1 { return none }
    user = kept[start]
  }

  user
}
