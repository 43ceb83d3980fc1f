// These tests run the real main on a simulated machine.
import file_details
import io
import server/scenarios {
  CommandResult, main_host, read_file, run_command, start_command, write_file,
}
import sim
import ./plain

fn with_tool(scene: fn()) { scenarios.run(main, autostart: false, scene) }

fn flags(rule: plain.Rule) -> Text {
  "--min {rule.min} --max {rule.max} --bits {rule.bits} --pattern {rule.pattern}"
}

fn listing(bytes: [u8], rule: plain.Rule) -> Text {
  var lines = "", offset = 0
  for chunk in plain.chunks(bytes, rule) {
    lines.add("{offset} {chunk.size}\n")
    offset += chunk.size
  }

  lines
}

fn expect_refusal(arguments: Str, message: Str) {
  outcome = run_command(arguments)
  expect outcome.exit_code == 2 and outcome.stdout == ""
  expect outcome.stderr.contains(message)
}

test "cuts lists a single pass's chunks" (parts: plain.Parts, small: plain.SmallRule)
    with scenarios {
  bytes = plain.contents(parts, scale: 4)
  with_tool(() => {
    write_file("disk.img", bytes)
    expect run_command("cuts disk.img {flags(small.rule())}")
      == CommandResult { stdout: listing(bytes, small.rule()) }
  })
}

test "a unit is a power of 1,000 unless it has an i" with scenarios {
  with_tool(() => {
    write_file("zeros", plain.zeros(1500))
    expect run_command("cuts zeros --min 1 --max 1KB").stdout == "0 1000\n1000 500\n"
    expect run_command("cuts zeros --min 1 --max 1KiB -j 1").stdout == "0 1024\n1024 476\n"
  })
}

test "options that make no sense are refused" with scenarios {
  with_tool(() => {
    write_file("a", "text")
    expect_refusal("cuts a --min 0", "--min must be from 1 to --max")
    expect_refusal("cuts a --min 9 --max 8", "--min must be from 1 to --max")
    expect_refusal("cuts a --max 2GiB", "--max must be at most 1GiB")
    expect_refusal("cuts a --max big", "must be a size")
    expect_refusal("cuts a --bits 32", "--bits")
    expect_refusal("cuts a --bits 4 --pattern 16", "--pattern doesn't fit in --bits")
    expect_refusal("cuts a --jobs 0", "--jobs")
  })
}

test "cuts needs a regular file" with scenarios {
  with_tool(() => {
    write_file("folder/a", "text")
    expect_refusal("cuts nothing", "\"./nothing\": no such file or folder")
    expect_refusal("cuts folder", "\"./folder\": it's a folder")
  })
}

test "a reader that goes away ends the command quietly" with scenarios {
  with_tool(() => {
    write_file("a", "text")
    process = start_command("cuts a")
    process.close_output()
    expect process.wait_for_exit(1m) == 3
    expect process.stderr() == ""
  })
}

// With these flags, every four bytes are a chunk.
const in_fours = "--min 4 --max 4"

fn write_three_nights() {
  write_file("mon/donors", "aaaabbbbcccc")
  write_file("mon/old/donors", "aaaaxxxx")
  write_file("tue/donors", "aaaadddd")
  write_file("tue/empty", "")
  write_file("wed.tar", "bbbbddddee")
}

test "estimate reports each night's new bytes, and what dropping old nights frees" with scenarios {
  expected = """
    night    files  size   new  stored  freeable
    mon          2  20 B  16 B    16 B       8 B
    tue          2   8 B   4 B    20 B      12 B
    wed.tar      1  10 B   2 B    22 B      22 B

    "freeable" is what dropping that night and all older ones would free.
    Storing 3 nights takes 22 B instead of 38 B, since 42.1% is shared.

    """

  with_tool(() => {
    write_three_nights()
    expect run_command("estimate mon tue wed.tar {in_fours}") == CommandResult { stdout: expected }
  })
}

// Saves the nights as folders, and returns the command that measures them.
fn write_nights(nights: [List<List<u8>>], rule: plain.Rule, name: Str = "estimate") -> Text {
  var command = "{name} --exact {flags(rule)}"
  for night, files in nights {
    command.add(" n{night}")
    main_host().run_function(() => io.make_folders("./n{night}"))
    for index, bytes in files { write_file("n{night}/{index}", bytes) }
  }

  command
}

// Gives each empty night a file with a byte, so that there's a report.
fn with_data(nights: [List<List<u8>>]) -> List<List<List<u8>>> {
  nights.map(files => if plain.is_empty(files) { files + [plain.zeros(1)] } else { copy files })
}

test "each row agrees with a plain model" (parts: plain.Nights, small: plain.SmallRule)
    with scenarios {
  nights = with_data(parts.map(files => files.map(file => plain.contents(file))))
  rule = small.rule()
  with_tool(() => {
    outcome = run_command(write_nights(nights, rule))
    expect outcome.exit_code == 0
    for night, files in nights {
      size = files.sum(bytes => bytes.size)
      stored = plain.stored_size(nights[..night + 1], rule)
      added = stored - plain.stored_size(nights[..night], rule)
      freed = plain.freed_size(nights, night + 1, rule)
      expect outcome.stdout.lines()[night + 1].words().list().join(" ")
        == "n{night} {files.size} {size} {added} {stored} {freed}"
    }
  })
}

test "a link is followed on the command line, but not inside a backup" with scenarios {
  with_tool(() => {
    write_three_nights()
    main_host().run_function(() => {
      file_details.make_symlink("tue", "latest")
      file_details.make_symlink("../mon", "tue/yesterday")
    })

    printed = run_command("estimate latest --exact").stdout
    expect printed.lines()[1].words().list() == ["latest", "2", "8", "8", "8", "8"]
    expect printed.contains("Not counted: 1 link or special file.")
  })
}

test "there's no estimate if any part of a backup is missing or can't be read" with scenarios {
  with_tool(() => {
    write_three_nights()
    expect_refusal("estimate", "NIGHTS")
    expect_refusal("estimate mon thu", "thu\": no such file or folder")

    denied: Text = each("mon/old", "mon/old/donors", "wed.tar")
    main_host().edit_disk(disk => { disk.denied = [denied] })
    expect_refusal("estimate mon tue wed.tar", "access is denied")
  })
}

// Returns the exit code for the three nights, and the lines that follow the summary.
fn conclusion(extra_flags: Str) -> (Int, List<Text>) {
  outcome = run_command("estimate mon tue wed.tar {in_fours} {extra_flags}")
  (outcome.exit_code, outcome.stdout.lines()[7..].map(line => "{line}"))
}

test "--drive says whether the nights fit, and what to drop if they don't" with scenarios {
  with_tool(() => {
    write_three_nights()
    expect conclusion("--drive 4TB") == (0, ["That fits in 4.0 TB, with 4.0 TB to spare."])
    expect conclusion("--drive 22") == (0, ["That fits in 22 B, with 0 B to spare."])
    expect conclusion("--drive 21 --exact")
      == (
        1,
        [
          "That doesn't fit in 21 bytes: it's 1 byte over.",
          "Dropping 1 night, oldest first, would leave 14 bytes, which fits.",
        ],
      )

    expect conclusion("--drive 9")
      == (
        1,
        ["That doesn't fit in 9 B: it's 13 B over.", "Even the newest night alone takes 10 B."],
      )
  })
}

// The drive has just the room for the nights from `kept` on, or a byte less.
test "whether they fit, and what to drop, agree with a plain model" (
  parts: plain.Nights,
  small: plain.SmallRule,
  kept: u8,
  is_short: Bool,
) with scenarios {
  nights = with_data(parts.map(files => files.map(file => plain.contents(file))))
  needs = List.filled_by(nights.size, first => plain.stored_size(nights[first..], small.rule()))
  capacity = max(needs[kept % nights.size] - if is_short { 1 } else { 0 }, 0)
  dropped = needs.find_where(bytes => bytes <= capacity)
  ending = match dropped {
    some(0) => "That fits in {capacity.with_commas()} byte"
    some(count) => {
      oldest = count.with_noun("night", "nights")
      "Dropping {oldest}, oldest first, would leave {needs[count].with_commas()} byte"
    }
    none => "Even the newest night alone takes {needs[nights.size - 1].with_commas()} byte"
  }

  with_tool(() => {
    outcome = run_command("{write_nights(nights, small.rule())} --drive {capacity} -j 2")
    expect outcome.exit_code == if dropped == 0 { 0 } else { 1 }
    expect outcome.stdout.lines().last() is some(line) and line.starts_with(ending)
  })
}

test "a drive's size is never taken for more than its box says" with scenarios {
  (size, bytes): (Text, Text) = each(
    ("4TB", "4,000,000,000,000"),
    ("4T", "4,000,000,000,000"),
    ("4tb", "4,000,000,000,000"),
    ("1.5TB", "1,500,000,000,000"),
    ("4TiB", "4,398,046,511,104"),
  )

  with_tool(() => {
    write_three_nights()
    expect conclusion("--exact --drive {size}").1[0].starts_with("That fits in {bytes} bytes")
  })
}

test "--plan extends the nights to a month, and that has to fit too" with scenarios {
  month = "If they keep growing at that rate, 30 nights would take about 103 B."
  with_tool(() => {
    write_three_nights()
    expect conclusion("--plan 30") == (0, [month])
    expect conclusion("--plan 30 --drive 103")
      == (
        0,
        [
          "That fits in 103 B, with 81 B to spare.",
          month,
          "That fits in 103 B, with 0 B to spare.",
        ],
      )

    expect conclusion("--plan 30 --drive 102")
      == (
        1,
        [
          "That fits in 102 B, with 80 B to spare.",
          month,
          "That doesn't fit in 102 B: it's 1 B over.",
        ],
      )
  })
}

test "a plan that can't be worked out is refused" with scenarios {
  with_tool(() => {
    write_three_nights()
    expect_refusal("estimate mon --plan 30", "needs at least two nights")
    expect_refusal("estimate mon tue wed.tar --plan 2", "less than the number of nights")
    expect_refusal("estimate mon tue --plan {Int.max_value()}", "can't be counted")
  })
}

// Saves each text as a night, named n1, n2 and so on, and returns the names.
fn write_numbered(texts: [Str]) -> Text {
  for index, text in texts { write_file("n{index + 1}", text) }
  plain.numbers(texts.size).map(number => "n{number}").join(" ")
}

test "rotate replays tiers, and chunks that come back" with scenarios {
  expected = """
    night  number  new  peak  drops  freed  stored  alone
    n1          1   12    12      -      0      12      -
    n2          2    4    16      -      0      16      -
    n3          3    4    20      2      0      20      -
    n4          4    4    24      3      8      16      0
    n5          5    8    24      -      0      24      -
    n6          6    0    24      5      4      20      -
    n7          7    4    24    1,6     12      12      4

    "alone" is what dropping just that night would free at the end.
    Keeping 2 nights takes 12 bytes.
    The peak is 24 bytes, on night 4.

    """

  with_tool(() => {
    nights = write_numbered([
      "AAAABBBBGGGG", "AAAACCCC", "AAAACCCCDDDD", "AAAAEEEE", "AAAADDDDFFFF", "AAAABBBBFFFF",
      "AAAAEEEEHHHH",
    ])
    expect run_command("rotate {nights} --keep 1,2x3 {in_fours} --exact")
      == CommandResult { stdout: expected }
  })
}

test "a pinned night stays, and repeated tiers and pins are harmless" with scenarios {
  expected = """
    night   number  new  peak  drops  freed  stored  alone
    mon          1    8     8      -      0       8      -
    tue          2   13    21      1      4      17      9
    wed          3    4    21      -      0      21      -
    thu          4    0    21      3      4      17      -
    friday       5    4    21      4      0      21      4

    "alone" is what dropping just that night would free at the end.
    Keeping 2 nights takes 21 bytes.
    The peak is 21 bytes, on night 2.

    """

  with_tool(() => {
    write_file("mon/db", "AAAABBBB")
    write_file("mon/old/db", "AAAABBBB")
    write_file("tue/db", "AAAACCCC")
    write_file("tue/video", "VVVVWWWWX")
    write_file("wed/db", "AAAADDDD")
    write_file("thu/db", "AAAACCCC")
    write_file("friday/db", "AAAAEEEE")
    write_file("friday/clip", "VVVVVVVV")
    expect run_command("rotate mon tue wed thu friday --keep 1,1 --pin 5,2,2 {in_fours} --exact")
      == CommandResult { stdout: expected }
  })
}

test "lists that are given twice are joined, and a number can be of any size" with scenarios {
  (given, same_as): (Text, Text) = each(
    ("--keep 2 --keep 1x9", "--keep 2,1x9"),
    ("--keep 1 --pin 1 --pin 3", "--keep 1 --pin 1,3"),
    ("--keep 99999999999999999999999", "--keep 4"),
    ("--keep 9223372036854775807x9223372036854775807", "--keep 1x9"),
    ("--keep 02x01", "--keep 2"),
  )

  with_tool(() => {
    nights = write_numbered(["a", "bb", "cccc", "dddddddd"])
    outcome = run_command("rotate {nights} {given}")
    expect outcome.exit_code == 0 and outcome == run_command("rotate {nights} {same_as}")
  })
}

// The nights don't exist, so reading them would give another error.
test "a bad rotation is refused before any backup is read" with scenarios {
  with_tool(() => {
    expect_refusal("rotate a b", "--keep is needed")
    for tiers in [
      "", "0", "7,4x0", "0x7", "7,", ",7", "7x", "x7", "1x2x3", "2X7", "-1", "+1", "1.5",
    ] {
      expect_refusal("rotate a b --keep={tiers}", "--keep must be")
    }

    for pins in ["", "0", "1,", "1,,2", "-1", "1x1", "a"] {
      expect_refusal("rotate a b --keep 7 --pin={pins}", "--pin must be")
    }

    for pins in ["1,3", "3 --pin 1", "99999999999999999999999"] {
      expect_refusal("rotate a b --keep 7 --pin {pins}", "--pin is over the number of nights")
    }

    expect_refusal("rotate a b --keep 7 --plan 30", "--plan")
    expect_refusal("rotate --keep 7", "NIGHTS")
  })
}

test "there's no rotation if any part of a backup is missing or can't be read" with scenarios {
  with_tool(() => {
    write_three_nights()
    expect_refusal("rotate mon thu --keep 1", "thu\": no such file or folder")

    denied: Text = each("mon/old", "mon/old/donors", "wed.tar")
    main_host().edit_disk(disk => { disk.denied = [denied] })
    expect_refusal("rotate mon tue wed.tar --keep 1", "access is denied")
  })
}

test "rotate says what wasn't counted, even in a night that's dropped" with scenarios {
  with_tool(() => {
    write_three_nights()
    main_host().run_function(() => file_details.make_symlink("donors", "mon/link"))
    expect run_command("rotate mon tue --keep 1 {in_fours}").stdout.lines()[4..] == [
      "\"alone\" is what dropping just that night would free at the end.",
      "Not counted: 1 link or special file.",
      "Keeping 1 night takes 8 B.",
      "The peak is 20 B, on night 2.",
    ]
  })
}

test "a rotation fits if its peak does" with scenarios {
  expected = """
    night  number  new  peak  drops  freed  stored  alone
    n1          1    8     8      -      0       8      -
    n2          2    4    12      -      0      12      -
    n3          3    4    16      1      4      12      4
    n4          4    4    16      2      4      12      4

    "alone" is what dropping just that night would free at the end.
    Keeping 2 nights takes 12 bytes.
    The peak is 16 bytes, on night 3.
    That fits in 16 bytes, with 0 bytes to spare.

    """

  with_tool(() => {
    nights = write_numbered(["AAAABBBB", "AAAACCCC", "AAAADDDD", "AAAABBBB"])
    expect run_command("rotate {nights} --keep 2 --drive 16 {in_fours} --exact")
      == CommandResult { stdout: expected }
  })
}

test "a rotation that overflows gets the largest first tier that fits" with scenarios {
  expected = """
    night  number  new  peak  drops  freed  stored  alone
    n1          1    8     8      -      0       8      4
    n2          2    4    12      -      0      12      4
    n3          3    4    16      -      0      16      4
    n4          4    4    20      -      0      20      4
    n5          5    8    28      -      0      28      8
    n6          6    4    32      -      0      32      4

    "alone" is what dropping just that night would free at the end.
    Keeping 6 nights takes 32 bytes.
    The peak is 32 bytes, on night 6.
    That doesn't fit in 20 bytes: it's 12 bytes over.
    The drive first overflows on night 5.
    Lowering the first tier to 2 would make the peak 20 bytes, which fits.
    The tiers are still filling, so later nights may need more space.

    """

  with_tool(() => {
    nights =
      write_numbered(["AAAABBBB", "AAAACCCC", "AAAADDDD", "AAAAEEEE", "AAAAFFFFGGGG", "AAAAHHHH"])
    expect run_command("rotate {nights} --keep 9 --drive 20 {in_fours} --exact")
      == CommandResult { exit_code: 1, stdout: expected }
  })
}

test "lowering the first tier may not be enough" with scenarios {
  expected = """
    night  number   new  peak  drops  freed  stored  alone
    n1          1   8 B   8 B      -    0 B     8 B      -
    n2          2  12 B  20 B      -    0 B    20 B      -
    n3          3   4 B  24 B      2   12 B    12 B    4 B
    n4          4   4 B  16 B      -    0 B    16 B      -
    n5          5   4 B  20 B    1,4    8 B    12 B    4 B
    n6          6   4 B  16 B      -    0 B    16 B    4 B

    "alone" is what dropping just that night would free at the end.
    Keeping 3 nights takes 16 B.
    The peak is 24 B, on night 3.
    That doesn't fit in 19 B: it's 5 B over.
    The drive first overflows on night 2.
    Lowering the first tier wouldn't be enough.

    """

  with_tool(() => {
    nights =
      write_numbered(["AAAABBBB", "CCCCDDDDEEEE", "AAAAFFFF", "AAAAGGGG", "AAAAHHHH", "AAAACCCC"])
    expect run_command("rotate {nights} --keep 2x2 --drive 19 {in_fours}")
      == CommandResult { exit_code: 1, stdout: expected }
  })
}

test "an empty file is no night, though it can be cut" with scenarios {
  with_tool(() => {
    write_file("empty", "")
    expect_refusal("rotate empty --keep 7,4x7,12x28 --drive 0 --exact", "\"empty\" is empty")
    expect run_command("cuts empty") == CommandResult {}
  })
}

fn policy_flags(policy: plain.Policy) -> Text {
  tiers = policy.tiers.map(((count, step)) => "{count}x{step}").join(",")
  pins = policy.pins.map(pin => "{pin}").join(",")
  if pins == "" { "--keep {tiers}" } else { "--keep {tiers} --pin {pins}" }
}

// Item k of the result has each night's peak if the first tier's count is k + 1.
fn peaks_by_count(nights: [List<List<u8>>], policy: plain.Policy) -> List<List<Int>> {
  (given, step) = policy.tiers[0]
  plain.numbers(given).map(count => {
    lowered = plain.Policy { ..policy, tiers: [(count, step)] + policy.tiers[1..] }
    lowered.replay(nights, plain.by_byte).map(row => row.peak)
  })
}

const still_filling = "The tiers are still filling, so later nights may need more space.\n"

fn highest(peaks: [Int]) -> Int { peaks.max() else panic("there's at least one night") }

// The drive has just the room for one of the first tier's counts, or a byte less.
test "whether a rotation fits, and what to lower it to, agree with a plain model" (
  letters: plain.Letters,
  small: plain.SmallPolicy,
  choice: u8,
  is_short: Bool,
) with scenarios {
  nights = with_data(plain.letter_files(letters))
  policy = small.policy(nights.size)
  by_count = peaks_by_count(nights, policy)
  capacity = max(highest(by_count[choice % by_count.size]) - if is_short { 1 } else { 0 }, 0)
  advice = match by_count.find_last_where(peaks => highest(peaks) <= capacity) {
    some(k) => {
      peak = highest(by_count[k]).with_noun("byte", "bytes")
      "Lowering the first tier to {k + 1} would make the peak {peak}, which fits."
    }
    none => "Lowering the first tier wouldn't be enough."
  }

  warning = if policy.is_filling(nights.size) { still_filling } else { "" }
  with_tool(() => {
    command = write_nights(nights, plain.by_byte, "rotate")
    outcome = run_command("{command} {policy_flags(policy)} --drive {capacity} -j 2")
    if by_count[by_count.size - 1].find_where(peak => peak > capacity) is some(night) {
      expect outcome.exit_code == 1 and not outcome.stdout.contains("That fits")
      expect outcome.stdout.ends_with("first overflows on night {night + 1}.\n{advice}\n{warning}")
    } else {
      expect outcome.exit_code == 0 and outcome.stdout.ends_with(" to spare.\n{warning}")
    }
  })
}

test "--output replaces a longer report, and a run that fails leaves it" with scenarios {
  expected = """
    night  files  size  new  stored  freeable
    mon        1     8    8       8         4
    tue        1     8    4      12        12

    "freeable" is what dropping that night and all older ones would free.
    Storing 2 nights takes 12 bytes instead of 16 bytes, since 25.0% is shared.
    That fits in 12 bytes, with 0 bytes to spare.

    """

  with_tool(() => {
    write_file("mon/db", "AAAABBBB")
    write_file("tue/db", "AAAACCCC")
    write_file("reports/latest.txt", earlier_report.repeat(25))
    expect run_command("estimate mon tue --drive 12 {in_fours} --exact --output reports/latest.txt")
      == CommandResult {}
    expect read_file("reports/latest.txt") == expected

    expect_refusal("estimate mon tue wed --output reports/latest.txt", "wed")
    expect read_file("reports/latest.txt") == expected
  })
}

test "a rotation that doesn't fit is saved too" with scenarios {
  expected = """
    night  number  new  peak  drops  freed  stored  alone
    n1          1    8     8      -      0       8      -
    n2          2    4    12      -      0      12      4
    n3          3    4    16      1      4      12      4

    "alone" is what dropping just that night would free at the end.
    Keeping 2 nights takes 12 bytes.
    The peak is 16 bytes, on night 3.
    That doesn't fit in 15 bytes: it's 1 byte over.
    The drive first overflows on night 3.
    Lowering the first tier to 1 would make the peak 12 bytes, which fits.

    """

  with_tool(() => {
    nights = write_numbered(["AAAABBBB", "AAAACCCC", "AAAADDDD"])
    command = "rotate {nights} --keep 2 --drive 15 {in_fours} --exact --output rotation.txt"
    expect run_command(command) == CommandResult { exit_code: 1 }
    expect read_file("rotation.txt") == expected
  })
}

const reporting_commands: List<Text> = ["estimate", "rotate --keep 1"]
const earlier_report = "night  files  size\n"

test "a saved report and its exit code are those of a printed one" (
  letters: plain.Letters,
  capacity: u8,
) with scenarios {
  with_tool(() => {
    for name in reporting_commands {
      nights = write_nights(with_data(plain.letter_files(letters)), plain.by_byte, name)
      command = "{nights} --drive {capacity % 8} -j 2"
      printed = run_command(command)
      expect run_command("{command} --output report")
        == CommandResult { exit_code: printed.exit_code }
      expect read_file("report") == printed.stdout
    }
  })
}

test "with no report, the file stays as it was or stays missing" with scenarios {
  earlier: Text? = each(none, earlier_report)
  with_tool(() => {
    write_three_nights()
    if earlier is some(text) { write_file("report", text) }
    main_host().edit_disk(disk => { disk.denied = ["mon/old/donors"] })
    for name in reporting_commands {
      expect_refusal("{name} tue --output report --drive big", "must be a size")
      expect_refusal("{name} tue thu --output report", "no such file or folder")
      expect_refusal("{name} mon tue --output report", "access is denied")
    }

    expect_refusal("estimate tue --output report --plan 30", "needs at least two nights")
    expect_refusal("rotate tue --output report --keep 1 --pin 2", "--pin is over")
    expect_refusal("estimate thu --output nowhere/report", "thu\": no such file or folder")
    expect read_file("report") == earlier
  })
}

test "a report that can't be saved gives exit code 3 and the file's name" with scenarios {
  (file, reason): (Text, Text) = each(
    ("nowhere/report.txt", "no such file or folder"),
    ("reports", "it's a folder"),
    ("reports/latest.txt", "full"),
    ("link.txt", "full"),
    ("tue/report.txt", "would change the backup"),
    ("wed.tar", "would change the backup"),
  )

  with_tool(() => {
    write_three_nights()
    write_file("reports/latest.txt", earlier_report)
    main_host().run_function(() => file_details.make_symlink("reports/latest.txt", "link.txt"))
    main_host().edit_disk(disk => { disk.free_bytes = 100 })
    for name in reporting_commands {
      outcome = run_command("{name} mon tue wed.tar --drive 1 --output {file}")
      expect outcome.exit_code == 3 and outcome.stdout == ""
      expect outcome.stderr.contains(file) and outcome.stderr.contains(reason)
    }

    expect read_file("reports/latest.txt") == earlier_report
    main_host().run_function(() => { expect not io.exists("nowhere") })
  })
}

test "the last --output counts" with scenarios {
  name = each(reporting_commands)
  with_tool(() => {
    write_three_nights()
    expect run_command("{name} mon --output first --output=last") == CommandResult {}
    expect read_file("first") is none and read_file("last") == run_command("{name} mon").stdout
  })
}

test "estimate and rotate offer --output, and cuts doesn't take it" with scenarios {
  with_tool(() => {
    expect run_command("--help").stdout.contains("--output FILE")
    for name in reporting_commands {
      expect run_command("{name} --help").stdout.contains("--output FILE")
    }

    write_file("n1", "AAAABBBB")
    expect_refusal("cuts n1 --output cuts.txt", "--output")
    expect read_file("cuts.txt") is none
  })
}

test "a kill, a power cut or a failing disk never leaves part of a report" with scenarios {
  set_time_limit(120s)
  name = each(reporting_commands)
  has_earlier = each(false, true)
  with_tool(() => {
    write_file("night", "text")
    if has_earlier { write_file("report", earlier_report) }
    scenarios.check_all_or_nothing("{name} night -j 1 --output report")
  })
}

test "two runs that save at once leave one of their reports" with scenarios {
  with_tool(() => {
    write_file("night", "text")
    scenarios.check_concurrent(
      "estimate night -j 1 --output report",
      "rotate night -j 1 --keep 1 --output report",
    )
  })
}

test "a backup that's taken for the report's name is left alone" with scenarios {
  with_tool(() => {
    write_file("mon.tar", "night shift AAAA")
    write_file("tue.tar", "night shift BBBB")
    expect run_command("estimate --output mon.tar tue.tar") == CommandResult {
      exit_code: 3,
      stderr: "backup-chunks: can't save mon.tar: that would replace a file that isn't a report\n",
    }

    expect read_file("mon.tar") == "night shift AAAA"
  })
}

// This is more than any run below makes, so that each of its operations is tried.
const last_operation = 120

test "a night whose link is moved during a run isn't said to fit" with scenarios {
  with_tool(() => {
    for file in ["mon/a", "mon/sub/a", "tue/a", "tue/sub/a"] { write_file(file, "A") }
    write_file("mon/sub/db", "BBBB")
    write_file("tue/db", "CCCC")
    for operation in 1..=last_operation {
      main_host().run_function(() => link_latest("mon"))
      (outcome, moved) = sim.pause_at_file_operation(
        operation,
        1m,
        () => run_command("estimate latest --drive 4 --exact -j 1"),
        _ => main_host().run_function(() => link_latest("tue")),
      )

      if operation == last_operation { expect moved is none }
      expect outcome.exit_code != 0 and not outcome.stdout.contains("That fits")
    }
  })
}

fn link_latest(night: Path) {
  io.remove("latest")
  file_details.make_symlink(night, "latest")
}

// Where two of these have a file by one name, it has one size, so only its bytes tell them apart.
type Sample = repeating_file | varied_file | repeating_folder | varied_folder

table files_of(sample: Sample) -> List<(Str, Str)> {
  :repeating_file   => [("", "AAAA")]
  :varied_file      => [("", "BBCC")]
  :repeating_folder => [("/a", "AA"), ("/b", "AA"), ("/sub/db", "BBBB")]
  :varied_folder    => [("/a", "CC"), ("/b", "DD"), ("/db", "EEFF"), ("/sub/log", "G")]
}

fn write_sample(sample: Sample, name: Str) {
  for (below, text) in files_of(sample) { write_file(name + below, text) }
}

fn swap_nights() {
  main_host().run_function(() => { expect io.swap("latest", "other", durable: false) })
}

test "a night that's replaced at any moment is reported whole or refused" with scenarios {
  (first, second) = (each(Sample.all), each(Sample.all))
  command = "{each(reporting_commands)} latest --min 2 --max 2 --exact -j 1"
  are_links = each(false, true)
  with_tool(() => {
    write_sample(first, if are_links { "mon" } else { "latest" })
    write_sample(second, if are_links { "tue" } else { "other" })
    if are_links {
      main_host().run_function(() => {
        file_details.make_symlink("mon", "latest")
        file_details.make_symlink("tue", "other")
      })
    }

    var whole = List<CommandResult>()
    for _ in 0..2 {
      whole.push(run_command(command))
      swap_nights()
    }

    for operation in 1..=last_operation {
      (outcome, swapped) =
        sim.pause_at_file_operation(operation, 1m, () => run_command(command), _ => swap_nights())
      if swapped is none { return }

      expect whole.has(outcome)
        or (outcome.exit_code == 2 and outcome.stdout == "" and outcome.stderr.contains("latest"))
      swap_nights()
    }

    panic("every operation is tried")
  })
}

test "a night that a failed job left empty is no reason to drop the others" with scenarios {
  with_tool(() => {
    write_file("bk/01/db", "AAAA")
    write_file("bk/02/db", "BBBB")
    write_file("bk/03/db", "")
    expect_refusal("estimate bk/01 bk/02 bk/03 --drive 3", "the night \"bk/03\" is empty")
  })
}

test "nights are refused exactly if one of them has no bytes" (parts: plain.Nights) with scenarios {
  nights = parts.map(files => files.map(file => plain.contents(file)))
  with_tool(() => {
    for name in reporting_commands {
      write_file("report", earlier_report)
      command = "{write_nights(nights, plain.by_byte, name)} -j 2 --output report"
      if nights.find_where(files => plain.is_empty(files)) is some(night) {
        expect_refusal(command, "the night \"n{night}\" is empty")
        expect read_file("report") == earlier_report
      } else {
        expect run_command(command) == CommandResult {}
      }
    }
  })
}

test "a night with only folders and links is empty" with scenarios {
  with_tool(() => {
    write_three_nights()
    main_host().run_function(() => {
      io.make_folders("thu/old")
      file_details.make_symlink("../wed.tar", "thu/link")
    })

    expect_refusal("{each(reporting_commands)} mon thu tue", "the night \"thu\" is empty")
  })
}

test "a night that's given twice doesn't make a plan fit" with scenarios {
  again: Text = each("bk/latest", "bk/01/../02")
  with_tool(() => {
    write_file("bk/01/db", "AAAA")
    write_file("bk/02/db", "BBBB")
    main_host().run_function(() => file_details.make_symlink("02", "bk/latest"))
    expect run_command("estimate bk/01 bk/02 --plan 30 --drive 80").exit_code == 1
    expect_refusal(
      "estimate bk/01 bk/02 {again} --plan 30 --drive 80",
      "\"bk/02\" and \"{again}\" are the same night",
    )
  })
}

table Spelling | typed: Str      | leads_to: Str {
  folder       | "mon"           | "mon"
  slashed      | "mon/"          | "mon"
  dotted       | "./mon/."       | "mon"
  absolute     | "/here//mon"    | "mon"
  linked       | "latest"        | "mon"
  above_link   | "archive/.."    | "mon"
  inner        | "mon/./old"     | "mon/old"
  inner_linked | "archive"       | "mon/old"
  file         | "mon/donors"    | "mon/donors"
  below_link   | "latest/donors" | "mon/donors"
  hard_link    | "twin"          | "twin"
  copied       | "tue/../copy"   | "copy"
}

type Spellings = List<Spelling> where 2 <= it.size <= 4

test "nights are refused exactly if two of them have one full path" (given: Spellings)
    with scenarios {
  set_time_limit(120s)
  var errors = List<Text>()
  for later, second in given {
    for first in given[..later] {
      if first.leads_to == second.leads_to {
        errors.push("backup-chunks: \"{first.typed}\" and \"{second.typed}\" are the same night\n")
      }
    }
  }

  with_tool(() => {
    write_three_nights()
    main_host().run_function(() => {
      file_details.make_symlink("mon", "latest")
      file_details.make_symlink("latest/old", "archive")
      file_details.make_hard_link("mon/donors", "twin")
      io.copy_file("mon/donors", "copy")
    })

    for name in reporting_commands {
      write_file("report", earlier_report)
      outcome = run_command("{name} {given.map(night => night.typed).join(" ")} --output report")
      if errors.is_empty() {
        expect outcome == CommandResult {}
      } else {
        expect outcome.exit_code == 2 and outcome.stdout == "" and errors.has(outcome.stderr)
        expect read_file("report") == earlier_report
      }
    }
  })
}

test "a night inside another is a separate night, and an empty file takes the report"
    with scenarios {
  with_tool(() => {
    write_file("bk/01/db", "AAAA")
    write_file("bk/02/db", "BBBB")
    write_file("blank.txt", "")
    expect run_command("estimate bk/01 bk --drive 7 --output blank.txt")
      == CommandResult { exit_code: 1 }
    expect read_file("blank.txt") == run_command("estimate bk/01 bk --drive 7").stdout
  })
}

test "a rotation that fits so far says that its tiers are still filling" with scenarios {
  expected = """
    night  number  new  peak  drops  freed  stored  alone
    bk/01       1    4     4      -      0       4      4
    bk/02       2    4     8      -      0       8      4

    "alone" is what dropping just that night would free at the end.
    Keeping 2 nights takes 8 bytes.
    The peak is 8 bytes, on night 2.
    That fits in 12 bytes, with 4 bytes to spare.
    The tiers are still filling, so later nights may need more space.

    """

  with_tool(() => {
    write_file("bk/01/db", "AAAA")
    write_file("bk/02/db", "BBBB")
    expect run_command("rotate bk/01 bk/02 --keep 7,4x7,12x28 --drive 12 {in_fours} --exact")
      == CommandResult { stdout: expected }
  })
}

test "a tier is still filling on its last night, and a saved report with no drive says so"
    with scenarios {
  expected = """
    night  number  new  peak  drops  freed  stored  alone
    n1          1    8     8      -      0       8      4
    n2          2    0     8      -      0       8      -
    n3          3    4    12      2      0      12      -
    n4          4    4    16      3      4      12      4
    n5          5    4    16      -      0      16      -
    n6          6    4    20      5      4      16      4

    "alone" is what dropping just that night would free at the end.
    Keeping 3 nights takes 16 bytes.
    The peak is 20 bytes, on night 6.
    The tiers are still filling, so later nights may need more space.

    """

  with_tool(() => {
    write_file("n1/db", "AAAABBBB")
    write_file("n1/lock", "")
    for k, letter in ["B", "C", "D", "E", "F"] { write_file("n{k + 2}", "AAAA" + letter.repeat(4)) }
    write_file("report.txt", earlier_report + "old        1     8\n".repeat(40))
    expect run_command(
      "rotate n1 n2 n3 n4 n5 n6 --keep 1,2x3 {in_fours} --exact --output report.txt"
    ) == CommandResult {}
    expect read_file("report.txt") == expected
  })
}
