// What `rotate` reports: its table, then its options, the drive, and tiers that are still filling.
import server/scenarios { CommandResult, run_command, write_file }
import /src/main { with_tool }
import /src/plain
import ./helpers {
  expect_refusal, in_fours, still_filling, with_data, write_nights, write_numbered,
}

fn policy_flags(policy: plain.Policy) -> Text {
  tiers = policy.tiers.map(((count, step)) => "{count}x{step}").join(",")
  pins = policy.pins.map(pin => "{pin}").join(",")
  if pins == "" { "--keep {tiers}" } else { "--keep {tiers} --pin {pins}" }
}

// Item k of the result has each night's peak if the first tier's count is k + 1.
fn peaks_by_count(nights: [List<List<u8>>], policy: plain.Policy) -> List<List<Int>> {
  (given, step) = policy.tiers[0]
  plain.numbers(given).map(count => {
    lowered = plain.Policy { ..policy, tiers: [(count, step)] + policy.tiers[1..] }
    lowered.replay(nights, plain.by_byte).map(row => row.peak)
  })
}

fn highest(peaks: [Int]) -> Int { peaks.max() else panic("there's at least one night") }

fn expect_same_rotation(given: Str, same_as: Str) {
  nights = write_numbered(["a", "bb", "cccc", "dddddddd"])
  outcome = run_command("rotate {nights} {given}")
  expect outcome.exit_code == 0 and outcome == run_command("rotate {nights} {same_as}")
}

test "rotate replays tiers, and chunks that come back" with scenarios {
  expected = """
    night  number  new  peak  drops  freed  stored  alone
    n1          1   12    12      -      0      12      -
    n2          2    4    16      -      0      16      -
    n3          3    4    20      2      0      20      -
    n4          4    4    24      3      8      16      0
    n5          5    8    24      -      0      24      -
    n6          6    0    24      5      4      20      -
    n7          7    4    24    1,6     12      12      4

    "alone" is what dropping just that night would free at the end.
    Keeping 2 nights takes 12 bytes.
    The peak is 24 bytes, on night 4.

    """

  with_tool(() => {
    nights = write_numbered([
      "AAAABBBBGGGG", "AAAACCCC", "AAAACCCCDDDD", "AAAAEEEE", "AAAADDDDFFFF", "AAAABBBBFFFF",
      "AAAAEEEEHHHH",
    ])
    expect run_command("rotate {nights} --keep 1,2x3 {in_fours} --exact")
      == CommandResult { stdout: expected }
  })
}

test "a pinned night stays" with scenarios {
  expected = """
    night   number  new  peak  drops  freed  stored  alone
    mon          1    8     8      -      0       8      -
    tue          2   13    21      1      4      17      9
    wed          3    4    21      -      0      21      -
    thu          4    0    21      3      4      17      -
    friday       5    4    21      4      0      21      4

    "alone" is what dropping just that night would free at the end.
    Keeping 2 nights takes 21 bytes.
    The peak is 21 bytes, on night 2.

    """

  with_tool(() => {
    write_file("mon/db", "AAAABBBB")
    write_file("mon/old/db", "AAAABBBB")
    write_file("tue/db", "AAAACCCC")
    write_file("tue/video", "VVVVWWWWX")
    write_file("wed/db", "AAAADDDD")
    write_file("thu/db", "AAAACCCC")
    write_file("friday/db", "AAAAEEEE")
    write_file("friday/clip", "VVVVVVVV")
    expect run_command("rotate mon tue wed thu friday --keep 1 --pin 5,2 {in_fours} --exact")
      == CommandResult { stdout: expected }
  })
}

test "a repeated tier or pin changes nothing" with scenarios {
  with_tool(() => expect_same_rotation("--keep 1,1 --pin 4,2,2", "--keep 1 --pin 4,2"))
}

test "lists that are given twice are joined" with scenarios {
  with_tool(() => {
    expect_same_rotation("--keep 2 --keep 1x9", "--keep 2,1x9")
    expect_same_rotation("--keep 1 --pin 1 --pin 3", "--keep 1 --pin 1,3")
  })
}

test "no tier or pin is ignored when both options are given twice" with scenarios {
  expected = """
    night  number  new  peak  drops  freed  stored  alone
    n1          1    8     8      -      0       8      -
    n2          2    4    12      -      0      12      4
    n3          3    4    16      -      0      16      4
    n4          4    4    20      1      4      16      4
    n5          5    4    20      -      0      20      4

    "alone" is what dropping just that night would free at the end.
    Keeping 4 nights takes 20 bytes.
    The peak is 20 bytes, on night 4.

    """

  with_tool(() => {
    nights = write_numbered(["AAAABBBB", "AAAACCCC", "AAAADDDD", "AAAAEEEE", "AAAABBBB"])
    expect run_command("rotate {nights} --keep 1 --keep 1x3 --pin 2 --pin 3 --exact {in_fours}")
      == CommandResult { stdout: expected }
  })
}

test "a tier's numbers can have any number of digits" with scenarios {
  with_tool(() => {
    expect_same_rotation("--keep 99999999999999999999999", "--keep 4")
    expect_same_rotation("--keep 9223372036854775807x9223372036854775807", "--keep 1x9")
    expect_same_rotation("--keep 02x01", "--keep 2")
  })
}

// The nights don't exist, so reading them would give another error.
test "a bad rotation is refused before any backup is read" with scenarios {
  with_tool(() => {
    expect_refusal("rotate a b", "--keep is needed")
    for tiers in [
      "", "0", "7,4x0", "0x7", "7,", ",7", "7x", "x7", "1x2x3", "2X7", "-1", "+1", "1.5",
    ] {
      expect_refusal("rotate a b --keep={tiers}", "--keep must be")
    }

    for pins in ["", "0", "1,", "1,,2", "-1", "1x1", "a"] {
      expect_refusal("rotate a b --keep 7 --pin={pins}", "--pin must be")
    }

    for pins in ["1,3", "3 --pin 1", "99999999999999999999999"] {
      expect_refusal("rotate a b --keep 7 --pin {pins}", "--pin is over the number of nights")
    }

    expect_refusal("rotate a b --keep 7 --plan 30", "--plan")
  })
}

test "a rotation fits if its peak does" with scenarios {
  expected = """
    night  number  new  peak  drops  freed  stored  alone
    n1          1    8     8      -      0       8      -
    n2          2    4    12      -      0      12      -
    n3          3    4    16      1      4      12      4
    n4          4    4    16      2      4      12      4

    "alone" is what dropping just that night would free at the end.
    Keeping 2 nights takes 12 bytes.
    The peak is 16 bytes, on night 3.
    That fits in 16 bytes, with 0 bytes to spare.

    """

  with_tool(() => {
    nights = write_numbered(["AAAABBBB", "AAAACCCC", "AAAADDDD", "AAAABBBB"])
    expect run_command("rotate {nights} --keep 2 --drive 16 {in_fours} --exact")
      == CommandResult { stdout: expected }
  })
}

test "a rotation that overflows gets the largest first tier that fits" with scenarios {
  expected = """
    night  number  new  peak  drops  freed  stored  alone
    n1          1    8     8      -      0       8      4
    n2          2    4    12      -      0      12      4
    n3          3    4    16      -      0      16      4
    n4          4    4    20      -      0      20      4
    n5          5    8    28      -      0      28      8
    n6          6    4    32      -      0      32      4

    "alone" is what dropping just that night would free at the end.
    Keeping 6 nights takes 32 bytes.
    The peak is 32 bytes, on night 6.
    That doesn't fit in 20 bytes: it's 12 bytes over.
    The drive first overflows on night 5.
    Lowering the first tier to 2 would make the peak 20 bytes, which fits.
    The tiers are still filling, so later nights may need more space.

    """

  with_tool(() => {
    nights =
      write_numbered(["AAAABBBB", "AAAACCCC", "AAAADDDD", "AAAAEEEE", "AAAAFFFFGGGG", "AAAAHHHH"])
    expect run_command("rotate {nights} --keep 9 --drive 20 {in_fours} --exact")
      == CommandResult { exit_code: 1, stdout: expected }
  })
}

test "lowering the first tier may not be enough" with scenarios {
  expected = """
    night  number   new  peak  drops  freed  stored  alone
    n1          1   8 B   8 B      -    0 B     8 B      -
    n2          2  12 B  20 B      -    0 B    20 B      -
    n3          3   4 B  24 B      2   12 B    12 B    4 B
    n4          4   4 B  16 B      -    0 B    16 B      -
    n5          5   4 B  20 B    1,4    8 B    12 B    4 B
    n6          6   4 B  16 B      -    0 B    16 B    4 B

    "alone" is what dropping just that night would free at the end.
    Keeping 3 nights takes 16 B.
    The peak is 24 B, on night 3.
    That doesn't fit in 19 B: it's 5 B over.
    The drive first overflows on night 2.
    Lowering the first tier wouldn't be enough.

    """

  with_tool(() => {
    nights =
      write_numbered(["AAAABBBB", "CCCCDDDDEEEE", "AAAAFFFF", "AAAAGGGG", "AAAAHHHH", "AAAACCCC"])
    expect run_command("rotate {nights} --keep 2x2 --drive 19 {in_fours}")
      == CommandResult { exit_code: 1, stdout: expected }
  })
}

// The drive has just the room for one of the first tier's counts, or a byte less.
test "whether a rotation fits, and what to lower it to, agree with a plain model" (
  letters: plain.Letters,
  small: plain.SmallPolicy,
  choice: u8,
  is_short: Bool,
) with scenarios {
  nights = with_data(plain.letter_files(letters))
  policy = small.policy(nights.size)
  by_count = peaks_by_count(nights, policy)
  capacity = max(highest(by_count[choice % by_count.size]) - if is_short { 1 } else { 0 }, 0)
  advice = match by_count.find_last_where(peaks => highest(peaks) <= capacity) {
    some(k) => {
      peak = highest(by_count[k]).with_noun("byte", "bytes")
      "Lowering the first tier to {k + 1} would make the peak {peak}, which fits."
    }
    none => "Lowering the first tier wouldn't be enough."
  }

  warning = if policy.is_filling(nights.size) { still_filling } else { "" }
  with_tool(() => {
    command = write_nights(nights, plain.by_byte, "rotate")
    outcome = run_command("{command} {policy_flags(policy)} --drive {capacity} -j 2")
    if by_count[by_count.size - 1].find_where(peak => peak > capacity) is some(night) {
      expect outcome.exit_code == 1 and not outcome.stdout.contains("That fits")
      expect outcome.stdout.ends_with("first overflows on night {night + 1}.\n{advice}\n{warning}")
    } else {
      expect outcome.exit_code == 0 and outcome.stdout.ends_with(" to spare.\n{warning}")
    }
  })
}

test "a rotation that fits so far says that its tiers are still filling" with scenarios {
  expected = """
    night  number  new  peak  drops  freed  stored  alone
    bk/01       1    4     4      -      0       4      4
    bk/02       2    4     8      -      0       8      4

    "alone" is what dropping just that night would free at the end.
    Keeping 2 nights takes 8 bytes.
    The peak is 8 bytes, on night 2.
    That fits in 12 bytes, with 4 bytes to spare.
    The tiers are still filling, so later nights may need more space.

    """

  with_tool(() => {
    write_file("bk/01/db", "AAAA")
    write_file("bk/02/db", "BBBB")
    expect run_command("rotate bk/01 bk/02 --keep 7,4x7,12x28 --drive 12 {in_fours} --exact")
      == CommandResult { stdout: expected }
  })
}

test "a tier is still filling on its last night, even with no drive" with scenarios {
  expected = """
    night  number  new  peak  drops  freed  stored  alone
    n1          1    8     8      -      0       8      4
    n2          2    0     8      -      0       8      -
    n3          3    4    12      2      0      12      -
    n4          4    4    16      3      4      12      4
    n5          5    4    16      -      0      16      -
    n6          6    4    20      5      4      16      4

    "alone" is what dropping just that night would free at the end.
    Keeping 3 nights takes 16 bytes.
    The peak is 20 bytes, on night 6.
    The tiers are still filling, so later nights may need more space.

    """

  with_tool(() => {
    write_file("n1/db", "AAAABBBB")
    write_file("n1/lock", "")
    for k, letter in ["B", "C", "D", "E", "F"] { write_file("n{k + 2}", "AAAA" + letter.repeat(4)) }
    expect run_command("rotate n1 n2 n3 n4 n5 n6 --keep 1,2x3 {in_fours} --exact")
      == CommandResult { stdout: expected }
  })
}
