import ./fixtures
import ./plain

fn drops(tiers: List<(Int, Int)>, pins: List<Int>, night_count: Size) -> List<Size> {
  fixtures.policy(plain.Policy { tiers, pins }).drop_nights(night_count)
}

const huge = Int.max_value()

test drops {
  [(2, 1)], [], 4                => [2, 3, 4, 4]
  [(1, 1), (2, 3)], [], 7        => [6, 2, 3, 7, 5, 6, 7]
  [(2, 2)], [], 6                => [4, 2, 6, 4, 6, 6]
  [(1, 1), (1, 1)], [5, 2, 2], 5 => [1, 5, 3, 4, 5]
  [(huge, huge)], [], 3          => [3, 2, 3]
  [(huge, 1)], [], 3             => [3, 3, 3]
}

test "the nights that are left are those that a plain list keeps" (
  small: plain.SmallPolicy,
  extra_count: u8,
) {
  night_count = 1 + Int(extra_count) % 40
  policy = small.policy(night_count)
  dropped = fixtures.policy(policy).drop_nights(night_count)
  for newest in 1..=night_count {
    expect plain.numbers(newest).filter(number => dropped[number - 1] >= newest)
      == plain.numbers(newest).filter(number => policy.keeps(number, newest))
  }
}
