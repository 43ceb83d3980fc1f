import ./fixtures
import ./plain

test "a replay agrees with a plain drive that holds whole nights" (
  nights: plain.Letters,
  small: plain.SmallPolicy,
) {
  files = plain.letter_files(nights)
  policy = small.policy(nights.size)
  shares = fixtures.shares_of(files, plain.by_byte)
  steps = replay(shares, Schedule.of(fixtures.policy(policy), nights.size))
  expect steps == policy.replay(files, plain.by_byte).map(row => Step {
    space: Space { new: row.new, peak: row.peak, freed: row.freed, stored: row.stored },
    drops: row.drops.map(number => number - 1),
    alone: row.alone,
  })
}

// Replays five nights of a 10-byte chunk that's in just the second and the fifth.
fn with_a_gap(count: Int, pins: List<Int>) -> List<Step> {
  share = Share { size: 10, runs: [Run { first: 1, last: 1 }, Run { first: 4, last: 4 }] }
  replay([share], Schedule.of(fixtures.policy(plain.Policy { tiers: [(count, 1)], pins }), 5))
}

test "a chunk is new again if it was freed before it came back" {
  expect with_a_gap(2, []).map(step => step.space.new) == [0, 10, 0, 0, 10]
  expect with_a_gap(2, []).map(step => step.space.freed) == [0, 0, 0, 10, 0]
  expect with_a_gap(3, []).map(step => step.space.new) == [0, 10, 0, 0, 0]
  expect with_a_gap(3, []).map(step => step.space.freed) == [0, 0, 0, 0, 0]
}

test "a kept night in a chunk's gap doesn't hold it" {
  expect with_a_gap(1, [3]).map(step => step.space.freed) == [0, 0, 10, 0, 0]
  expect with_a_gap(1, [3]).map(step => step.alone) == [none, none, 0, none, 10]
  expect with_a_gap(1, [2]).map(step => step.alone) == [none, 0, none, none, 0]
}
