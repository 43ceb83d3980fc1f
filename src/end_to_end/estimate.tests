// What `estimate` reports: its table, then the drive, then the plan.
import server/scenarios { CommandResult, run_command, write_file }
import /src/main { with_tool }
import /src/plain
import ./helpers { expect_refusal, in_fours, with_data, write_nights, write_three_nights }

// Returns the exit code for the three nights, and the lines that follow the summary.
fn conclusion(extra_flags: Str) -> (Int, List<Text>) {
  outcome = run_command("estimate mon tue wed.tar {in_fours} {extra_flags}")
  (outcome.exit_code, outcome.stdout.lines()[7..].map(line => "{line}"))
}

test "estimate reports each night's new bytes, and what dropping old nights frees" with scenarios {
  expected = """
    night    files  size   new  stored  freeable
    mon          2  20 B  16 B    16 B       8 B
    tue          2   8 B   4 B    20 B      12 B
    wed.tar      1  10 B   2 B    22 B      22 B

    "freeable" is what dropping that night and all older ones would free.
    Storing 3 nights takes 22 B instead of 38 B, since 42.1% is shared.

    """

  with_tool(() => {
    write_three_nights()
    expect run_command("estimate mon tue wed.tar {in_fours}") == CommandResult { stdout: expected }
  })
}

test "nights are taken in the order given, whatever their names" with scenarios {
  expected = """
    night    files  size  new  stored  freeable
    night2       1     4    4       4         0
    night10      1     8    4       8         8
    night1       1    14   10      18        18

    "freeable" is what dropping that night and all older ones would free.
    Storing 3 nights takes 18 bytes instead of 26 bytes, since 30.7% is shared.
    That doesn't fit in 9 bytes: it's 9 bytes over.
    Even the newest night alone takes 10 bytes.

    """

  with_tool(() => {
    write_file("night2", "AAAA")
    write_file("night10", "AAAABBBB")
    write_file("night1", "CCCCDDDDCCCCEE")
    expect run_command("estimate night2 night10 night1 --drive 9 --exact {in_fours}")
      == CommandResult { exit_code: 1, stdout: expected }
  })
}

test "sizes are rounded in powers of 1,000" with scenarios {
  expected = """
    night  files    size     new  stored  freeable
    mon        1  2.0 kB  2.0 kB  2.0 kB    1.0 kB
    tue        1  1.5 kB   500 B  2.5 kB    2.5 kB

    "freeable" is what dropping that night and all older ones would free.
    Storing 2 nights takes 2.5 kB instead of 3.5 kB, since 28.5% is shared.
    That fits in 4.1 kB, with 1.6 kB to spare.

    """

  with_tool(() => {
    write_file("mon", "A".repeat(1000) + "B".repeat(1000))
    write_file("tue", "A".repeat(1000) + "C".repeat(500))
    expect run_command("estimate mon tue --min 1kB --max 1kB --drive 4KiB")
      == CommandResult { stdout: expected }
  })
}

test "each row agrees with a plain model" (parts: plain.FilesByNight, small: plain.SmallRule)
    with scenarios {
  nights = with_data(parts.map(files => files.map(file => plain.contents(file))))
  rule = small.rule()
  with_tool(() => {
    outcome = run_command(write_nights(nights, rule))
    expect outcome.exit_code == 0
    for night, files in nights {
      size = files.sum(bytes => bytes.size)
      stored = plain.stored_size(nights[..night + 1], rule)
      added = stored - plain.stored_size(nights[..night], rule)
      freeable = plain.freeable_size(nights, night + 1, rule)
      expect outcome.stdout.lines()[night + 1].words().list().join(" ")
        == "n{night} {files.size} {size} {added} {stored} {freeable}"
    }
  })
}

test "--drive says whether the nights fit, and what to drop if they don't" with scenarios {
  with_tool(() => {
    write_three_nights()
    expect conclusion("--drive 4TB") == (0, ["That fits in 4.0 TB, with 4.0 TB to spare."])
    expect conclusion("--drive 22") == (0, ["That fits in 22 B, with 0 B to spare."])
    expect conclusion("--drive 21 --exact")
      == (
        1,
        [
          "That doesn't fit in 21 bytes: it's 1 byte over.",
          "Dropping 1 night, oldest first, would leave 14 bytes, which fits.",
        ],
      )

    expect conclusion("--drive 9")
      == (
        1,
        ["That doesn't fit in 9 B: it's 13 B over.", "Even the newest night alone takes 10 B."],
      )
  })
}

test "a chunk that comes back isn't freed by dropping its first night" with scenarios {
  expected = """
    night  files  size  new  stored  freeable
    mon        1    12   12      12         4
    tue        1    12    8      20        12
    wed        1     8    4      24        16
    thu        1    12    4      28        28

    "freeable" is what dropping that night and all older ones would free.
    Storing 4 nights takes 28 bytes instead of 44 bytes, since 36.3% is shared.
    That doesn't fit in 16 bytes: it's 12 bytes over.
    Dropping 2 nights, oldest first, would leave 16 bytes, which fits.

    """

  with_tool(() => {
    write_file("mon", "AAAABBBBCCCC")
    write_file("tue", "AAAADDDDEEEE")
    write_file("wed", "AAAAFFFF")
    write_file("thu", "AAAABBBBGGGG")
    expect run_command("estimate mon tue wed thu --drive 16 --exact {in_fours}")
      == CommandResult { exit_code: 1, stdout: expected }
  })
}

// The drive has just the room for the nights from `kept` on, or a byte less.
test "whether they fit, and what to drop, agree with a plain model" (
  parts: plain.FilesByNight,
  small: plain.SmallRule,
  kept: u8,
  is_short: Bool,
) with scenarios {
  nights = with_data(parts.map(files => files.map(file => plain.contents(file))))
  needs = List.filled_by(nights.size, first => plain.stored_size(nights[first..], small.rule()))
  capacity = max(needs[kept % nights.size] - if is_short { 1 } else { 0 }, 0)
  dropped = needs.find_where(bytes => bytes <= capacity)
  ending = match dropped {
    some(0) => "That fits in {capacity.with_commas()} byte"
    some(count) => {
      oldest = count.with_noun("night", "nights")
      "Dropping {oldest}, oldest first, would leave {needs[count].with_commas()} byte"
    }
    none => "Even the newest night alone takes {needs[nights.size - 1].with_commas()} byte"
  }

  with_tool(() => {
    outcome = run_command("{write_nights(nights, small.rule())} --drive {capacity} -j 2")
    expect outcome.exit_code == if dropped == 0 { 0 } else { 1 }
    expect outcome.stdout.lines().last() is some(line) and line.starts_with(ending)
  })
}

test "a drive's size is never taken for more than its box says" with scenarios {
  (size, bytes): (Text, Text) = each(
    ("4TB", "4,000,000,000,000"),
    ("4T", "4,000,000,000,000"),
    ("4tb", "4,000,000,000,000"),
    ("1.5TB", "1,500,000,000,000"),
    ("4TiB", "4,398,046,511,104"),
  )

  with_tool(() => {
    write_three_nights()
    expect conclusion("--exact --drive {size}").1[0].starts_with("That fits in {bytes} bytes")
  })
}

test "--plan extends the nights to a month, and that has to fit too" with scenarios {
  month = "If they keep growing at that rate, 30 nights would take about 103 B."
  with_tool(() => {
    write_three_nights()
    expect conclusion("--plan 30") == (0, [month])
    expect conclusion("--plan 30 --drive 103")
      == (
        0,
        [
          "That fits in 103 B, with 81 B to spare.",
          month,
          "That fits in 103 B, with 0 B to spare.",
        ],
      )

    expect conclusion("--plan 30 --drive 102")
      == (
        1,
        [
          "That fits in 102 B, with 80 B to spare.",
          month,
          "That doesn't fit in 102 B: it's 1 B over.",
        ],
      )
  })
}

test "a plan is rounded up, even if that takes it over the drive" with scenarios {
  expected = """
    night  files  size  new  stored  freeable
    mon        1     8    8       8         4
    tue        1     8    4      12         4
    wed        1     9    1      13        13

    "freeable" is what dropping that night and all older ones would free.
    Storing 3 nights takes 13 bytes instead of 25 bytes, since 48.0% is shared.
    That fits in 80 bytes, with 67 bytes to spare.
    If they keep growing at that rate, 30 nights would take about 81 bytes.
    That doesn't fit in 80 bytes: it's 1 byte over.

    """

  with_tool(() => {
    write_file("mon", "AAAABBBB")
    write_file("tue", "AAAACCCC")
    write_file("wed", "AAAACCCCD")
    expect run_command("estimate mon tue wed --plan 30 --drive 80 --exact {in_fours}")
      == CommandResult { exit_code: 1, stdout: expected }
  })
}

test "a plan that can't be worked out is refused" with scenarios {
  with_tool(() => {
    write_three_nights()
    expect_refusal("estimate mon --plan 30", "needs at least two nights")
    expect_refusal("estimate mon tue wed.tar --plan 2", "less than the number of nights")
    expect_refusal("estimate mon tue --plan {Int.max_value()}", "can't be counted")
  })
}
