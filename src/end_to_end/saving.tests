// Saving a report with --output: the option, what's saved, what's left alone, and interruptions.
import file_details
import io
import server/scenarios { CommandResult, main_host, read_file, run_command, write_file }
import /src/main { with_tool }
import /src/plain
import ./helpers {
  earlier_report, expect_refusal, in_fours, reporting_commands, still_filling, with_data,
  write_nights, write_numbered, write_three_nights,
}

test "estimate and rotate offer --output, and cuts doesn't take it" with scenarios {
  with_tool(() => {
    expect run_command("--help").stdout.contains("--output FILE")
    for name in reporting_commands {
      expect run_command("{name} --help").stdout.contains("--output FILE")
    }

    write_file("n1", "AAAABBBB")
    expect_refusal("cuts n1 --output cuts.txt", "--output")
    expect read_file("cuts.txt") is none
  })
}

test "the last --output counts" with scenarios {
  name = each(reporting_commands)
  with_tool(() => {
    write_three_nights()
    expect run_command("{name} mon --output first --output=last") == CommandResult {}
    expect read_file("first") is none and read_file("last") == run_command("{name} mon").stdout
  })
}

test "a saved report and its exit code are those of a printed one" (
  letters: plain.Letters,
  capacity: u8,
) with scenarios {
  with_tool(() => {
    for name in reporting_commands {
      nights = write_nights(with_data(plain.letter_files(letters)), plain.by_byte, name)
      command = "{nights} --drive {capacity % 8} -j 2"
      printed = run_command(command)
      expect run_command("{command} --output report")
        == CommandResult { exit_code: printed.exit_code }
      expect read_file("report") == printed.stdout
    }
  })
}

test "--output replaces a longer report" with scenarios {
  expected = """
    night  files  size  new  stored  freeable
    mon        1     8    8       8         4
    tue        1     8    4      12        12

    "freeable" is what dropping that night and all older ones would free.
    Storing 2 nights takes 12 bytes instead of 16 bytes, since 25.0% is shared.
    That fits in 12 bytes, with 0 bytes to spare.

    """

  with_tool(() => {
    write_file("mon/db", "AAAABBBB")
    write_file("tue/db", "AAAACCCC")
    write_file("reports/latest.txt", earlier_report.repeat(25))
    expect run_command("estimate mon tue --drive 12 {in_fours} --exact --output reports/latest.txt")
      == CommandResult {}
    expect read_file("reports/latest.txt") == expected
  })
}

test "--output replaces an empty file" with scenarios {
  with_tool(() => {
    write_three_nights()
    write_file("blank.txt", "")
    expect run_command("estimate mon tue --drive 7 --output blank.txt")
      == CommandResult { exit_code: 1 }
    expect read_file("blank.txt") == run_command("estimate mon tue --drive 7").stdout
  })
}

test "a rotation that doesn't fit is saved too" with scenarios {
  expected = """
    night  number  new  peak  drops  freed  stored  alone
    n1          1    8     8      -      0       8      -
    n2          2    4    12      -      0      12      4
    n3          3    4    16      1      4      12      4

    "alone" is what dropping just that night would free at the end.
    Keeping 2 nights takes 12 bytes.
    The peak is 16 bytes, on night 3.
    That doesn't fit in 15 bytes: it's 1 byte over.
    The drive first overflows on night 3.
    Lowering the first tier to 1 would make the peak 12 bytes, which fits.

    """

  with_tool(() => {
    nights = write_numbered(["AAAABBBB", "AAAACCCC", "AAAADDDD"])
    command = "rotate {nights} --keep 2 --drive 15 {in_fours} --exact --output rotation.txt"
    expect run_command(command) == CommandResult { exit_code: 1 }
    expect read_file("rotation.txt") == expected
  })
}

test "a saved rotation has the warning about its tiers" with scenarios {
  with_tool(() => {
    command = "rotate {write_numbered(["AAAA", "BBBB"])} --keep 1,2x3"
    write_file("report.txt", earlier_report.repeat(40))
    expect run_command("{command} --output report.txt") == CommandResult {}

    printed = run_command(command).stdout
    expect printed.ends_with(still_filling) and read_file("report.txt") == printed
  })
}

test "a run that fails leaves the report that the last one saved" with scenarios {
  with_tool(() => {
    write_three_nights()
    expect run_command("estimate mon tue --output report") == CommandResult {}
    expect_refusal("estimate mon tue thu --output report", "thu")
    expect read_file("report") == run_command("estimate mon tue").stdout
  })
}

test "with no report, the file stays as it was or stays missing" with scenarios {
  earlier: Text? = each(none, earlier_report)
  with_tool(() => {
    write_three_nights()
    if earlier is some(text) { write_file("report", text) }
    main_host().edit_disk(disk => { disk.denied = ["mon/old/donors"] })
    for name in reporting_commands {
      expect_refusal("{name} tue --output report --drive big", "must be a size")
      expect_refusal("{name} tue thu --output report", "no such file or folder")
      expect_refusal("{name} mon tue --output report", "access is denied")
    }

    expect_refusal("estimate tue --output report --plan 30", "needs at least two nights")
    expect_refusal("rotate tue --output report --keep 1 --pin 2", "--pin is over")
    expect_refusal("estimate thu --output nowhere/report", "thu\": no such file or folder")
    expect read_file("report") == earlier
  })
}

test "a bad night is reported before a file that can't be replaced" with scenarios {
  with_tool(() => {
    write_file("mon/db", "AAAA")
    write_file("tue/db", "")
    write_file("notes.txt", "Buy a drive.\n")
    expect_refusal("rotate mon tue --keep 1 --output notes.txt", "the night \"tue\" is empty")
    expect read_file("notes.txt") == "Buy a drive.\n"
  })
}

test "a report that can't be saved gives exit code 3 and the file's name" with scenarios {
  (file, reason): (Text, Text) = each(
    ("nowhere/report.txt", "no such file or folder"),
    ("reports", "it's a folder"),
    ("reports/latest.txt", "full"),
    ("link.txt", "full"),
    ("tue/report.txt", "would change the backup"),
    ("wed.tar", "would change the backup"),
  )

  with_tool(() => {
    write_three_nights()
    write_file("reports/latest.txt", earlier_report)
    main_host().run_function(() => file_details.make_symlink("reports/latest.txt", "link.txt"))
    main_host().edit_disk(disk => { disk.free_bytes = 100 })
    for name in reporting_commands {
      outcome = run_command("{name} mon tue wed.tar --drive 1 --output {file}")
      expect outcome.exit_code == 3 and outcome.stdout == ""
      expect outcome.stderr.contains(file) and outcome.stderr.contains(reason)
    }

    expect read_file("reports/latest.txt") == earlier_report
    main_host().run_function(() => { expect not io.exists("nowhere") })
  })
}

test "a backup that's taken for the report's name is left alone" with scenarios {
  with_tool(() => {
    write_file("mon.tar", "night shift AAAA")
    write_file("tue.tar", "night shift BBBB")
    expect run_command("estimate --output mon.tar tue.tar") == CommandResult {
      exit_code: 3,
      stderr: "backup-chunks: can't save mon.tar: that would replace a file that isn't a report\n",
    }

    expect read_file("mon.tar") == "night shift AAAA"
  })
}

test "a kill, a power cut or a failing disk never leaves part of a report" with scenarios {
  set_time_limit(120s)
  name = each(reporting_commands)
  has_earlier = each(false, true)
  with_tool(() => {
    write_file("night", "text")
    if has_earlier { write_file("report", earlier_report) }
    scenarios.check_all_or_nothing("{name} night -j 1 --output report")
  })
}

test "two runs that save at once leave one of their reports" with scenarios {
  with_tool(() => {
    write_file("night", "text")
    scenarios.check_concurrent(
      "estimate night -j 1 --output report",
      "rotate night -j 1 --keep 1 --output report",
    )
  })
}
