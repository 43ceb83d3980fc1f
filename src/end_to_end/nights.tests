// What counts as a night: links, then nights that are unreadable, empty or given twice.
import file_details
import io
import server/scenarios { CommandResult, main_host, read_file, run_command, write_file }
import /src/main { with_tool }
import /src/plain
import ./helpers {
  earlier_report, expect_refusal, in_fours, reporting_commands, write_nights, write_three_nights,
}

table Spelling | typed: Str      | leads_to: Str {
  folder       | "mon"           | "mon"
  slashed      | "mon/"          | "mon"
  dotted       | "./mon/."       | "mon"
  absolute     | "/here//mon"    | "mon"
  linked       | "latest"        | "mon"
  above_link   | "archive/.."    | "mon"
  inner        | "mon/./old"     | "mon/old"
  inner_linked | "archive"       | "mon/old"
  file         | "mon/donors"    | "mon/donors"
  below_link   | "latest/donors" | "mon/donors"
  hard_link    | "twin"          | "twin"
  copied       | "tue/../copy"   | "copy"
}

type Spellings = List<Spelling> where 2 <= it.size <= 4

test "a link is followed on the command line, but not inside a backup" with scenarios {
  with_tool(() => {
    write_three_nights()
    main_host().run_function(() => {
      file_details.make_symlink("tue", "latest")
      file_details.make_symlink("../mon", "tue/yesterday")
    })

    printed = run_command("estimate latest --exact").stdout
    expect printed.lines()[1].words().list() == ["latest", "2", "8", "8", "8", "8"]
    expect printed.contains("Not counted: 1 link or special file.")
  })
}

test "rotate says what wasn't counted, even in a night that's dropped" with scenarios {
  with_tool(() => {
    write_three_nights()
    main_host().run_function(() => file_details.make_symlink("donors", "mon/link"))
    expect run_command("rotate mon tue --keep 1 {in_fours}").stdout.lines()[4..] == [
      "\"alone\" is what dropping just that night would free at the end.",
      "Not counted: 1 link or special file.",
      "Keeping 1 night takes 8 B.",
      "The peak is 20 B, on night 2.",
    ]
  })
}

test "there's no report without a night" with scenarios {
  with_tool(() => expect_refusal(each(reporting_commands), "NIGHTS"))
}

test "there's no report if any part of a night is missing or can't be read" with scenarios {
  name = each(reporting_commands)
  with_tool(() => {
    write_three_nights()
    expect_refusal("{name} mon thu", "thu\": no such file or folder")

    denied: Text = each("mon/old", "mon/old/donors", "wed.tar")
    main_host().edit_disk(disk => { disk.denied = [denied] })
    expect_refusal("{name} mon tue wed.tar", "access is denied")
  })
}

test "an empty file is no night" with scenarios {
  with_tool(() => {
    write_file("empty", "")
    expect_refusal("rotate empty --keep 7,4x7,12x28 --drive 0 --exact", "\"empty\" is empty")
  })
}

test "a night with only folders and links is empty" with scenarios {
  with_tool(() => {
    write_three_nights()
    main_host().run_function(() => {
      io.make_folders("thu/old")
      file_details.make_symlink("../wed.tar", "thu/link")
    })

    expect_refusal("{each(reporting_commands)} mon thu tue", "the night \"thu\" is empty")
  })
}

test "a night that a failed job left empty is no reason to drop the others" with scenarios {
  with_tool(() => {
    write_file("bk/01/db", "AAAA")
    write_file("bk/02/db", "BBBB")
    write_file("bk/03/db", "")
    expect_refusal("estimate bk/01 bk/02 bk/03 --drive 3", "the night \"bk/03\" is empty")
  })
}

test "nights are refused exactly if one of them has no bytes" (parts: plain.FilesByNight)
    with scenarios {
  nights = parts.map(files => files.map(file => plain.contents(file)))
  with_tool(() => {
    for name in reporting_commands {
      write_file("report", earlier_report)
      command = "{write_nights(nights, plain.by_byte, name)} -j 2 --output report"
      if nights.find_where(files => plain.is_empty(files)) is some(night) {
        expect_refusal(command, "the night \"n{night}\" is empty")
        expect read_file("report") == earlier_report
      } else {
        expect run_command(command) == CommandResult {}
      }
    }
  })
}

test "a night that's given twice doesn't make a plan fit" with scenarios {
  again: Text = each("bk/latest", "bk/01/../02")
  with_tool(() => {
    write_file("bk/01/db", "AAAA")
    write_file("bk/02/db", "BBBB")
    main_host().run_function(() => file_details.make_symlink("02", "bk/latest"))
    expect run_command("estimate bk/01 bk/02 --plan 30 --drive 80").exit_code == 1
    expect_refusal(
      "estimate bk/01 bk/02 {again} --plan 30 --drive 80",
      "\"bk/02\" and \"{again}\" are the same night",
    )
  })
}

test "nights are refused exactly if two of them have one full path" (given: Spellings)
    with scenarios {
  set_time_limit(120s)
  var errors = List<Text>()
  for later, second in given {
    for first in given[..later] {
      if first.leads_to == second.leads_to {
        errors.push("backup-chunks: \"{first.typed}\" and \"{second.typed}\" are the same night\n")
      }
    }
  }

  with_tool(() => {
    write_three_nights()
    main_host().run_function(() => {
      file_details.make_symlink("mon", "latest")
      file_details.make_symlink("latest/old", "archive")
      file_details.make_hard_link("mon/donors", "twin")
      io.copy_file("mon/donors", "copy")
    })

    for name in reporting_commands {
      write_file("report", earlier_report)
      outcome = run_command("{name} {given.map(night => night.typed).join(" ")} --output report")
      if errors.is_empty() {
        expect outcome == CommandResult {}
      } else {
        expect outcome.exit_code == 2 and outcome.stdout == "" and errors.has(outcome.stderr)
        expect read_file("report") == earlier_report
      }
    }
  })
}

test "a night inside another is a separate night" with scenarios {
  with_tool(() => {
    write_file("bk/01/db", "AAAA")
    write_file("bk/02/db", "BBBB")
    outcome = run_command("estimate bk/01 bk --drive 7")
    expect outcome.exit_code == 1 and outcome.stderr == ""
    expect outcome.stdout.contains("Storing 2 nights takes 8 B instead of 12 B")
  })
}
