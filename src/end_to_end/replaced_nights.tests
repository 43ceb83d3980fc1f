// Nights whose names come to lead elsewhere during a run.
import file_details
import io
import sim
import server/scenarios { CommandResult, main_host, run_command, write_file }
import /src/main { with_tool }
import ./helpers { reporting_commands }

// This is more than any run below makes, so that each of its operations is tried.
const last_operation = 120

// Where two of these have a file by one name, it has one size, so only its bytes tell them apart.
type Sample = repeating_file | varied_file | repeating_folder | varied_folder

table files_of(sample: Sample) -> List<(Str, Str)> {
  :repeating_file   => [("", "AAAA")]
  :varied_file      => [("", "BBCC")]
  :repeating_folder => [("/a", "AA"), ("/b", "AA"), ("/sub/db", "BBBB")]
  :varied_folder    => [("/a", "CC"), ("/b", "DD"), ("/db", "EEFF"), ("/sub/log", "G")]
}

fn write_sample(sample: Sample, name: Str) {
  for (below, text) in files_of(sample) { write_file(name + below, text) }
}

fn link_latest(night: Path) {
  main_host().run_function(() => {
    io.remove("latest")
    file_details.make_symlink(night, "latest")
  })
}

fn swap_nights() {
  main_host().run_function(() => { expect io.swap("latest", "other", durable: false) })
}

// Runs the command with `change` made just before its first file operation, then before its second,
// and so on, until a run ends with no change. Returns how each run ended.
fn outcomes_with_change(command: Str, change: concurrent fn(), undo: fn()) -> List<CommandResult> {
  var outcomes = List<CommandResult>()
  for operation in 1..=last_operation {
    (outcome, changed) =
      sim.pause_at_file_operation(operation, 1m, () => run_command(command), _ => change())
    outcomes.push(outcome)
    if changed is none { return outcomes }

    undo()
  }

  panic("every operation is tried")
}

test "a night whose link is moved during a run isn't said to fit" with scenarios {
  with_tool(() => {
    for file in ["mon/a", "mon/sub/a", "tue/a", "tue/sub/a"] { write_file(file, "A") }
    write_file("mon/sub/db", "BBBB")
    write_file("tue/db", "CCCC")
    link_latest("mon")
    command = "estimate latest --drive 4 --exact -j 1"
    for outcome in outcomes_with_change(
      command,
      () => link_latest("tue"),
      () => link_latest("mon"),
    ) {
      expect outcome.exit_code != 0 and not outcome.stdout.contains("That fits")
    }
  })
}

test "a night that's replaced at any moment is reported whole or refused" with scenarios {
  (first, second) = (each(Sample.all), each(Sample.all))
  command = "{each(reporting_commands)} latest --min 2 --max 2 --exact -j 1"
  are_links = each(false, true)
  with_tool(() => {
    write_sample(first, if are_links { "mon" } else { "latest" })
    write_sample(second, if are_links { "tue" } else { "other" })
    if are_links {
      main_host().run_function(() => {
        file_details.make_symlink("mon", "latest")
        file_details.make_symlink("tue", "other")
      })
    }

    var whole = List<CommandResult>()
    for _ in 0..2 {
      whole.push(run_command(command))
      swap_nights()
    }

    for outcome in outcomes_with_change(command, swap_nights, swap_nights) {
      expect whole.has(outcome)
        or (outcome.exit_code == 2 and outcome.stdout == "" and outcome.stderr.contains("latest"))
    }
  })
}
