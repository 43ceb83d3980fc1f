// What more than one file of tests in this folder uses.
import io
import server/scenarios { main_host, run_command, write_file }
import /src/plain

// With these flags, every four bytes are a chunk.
pub const in_fours = "--min 4 --max 4"

pub const reporting_commands: List<Text> = ["estimate", "rotate --keep 1"]

pub const earlier_report = "night  files  size\n"
pub const still_filling = "The tiers are still filling, so later nights may need more space.\n"

pub fn expect_refusal(arguments: Str, message: Str) {
  outcome = run_command(arguments)
  expect outcome.exit_code == 2 and outcome.stdout == ""
  expect outcome.stderr.contains(message)
}

pub fn flags(rule: plain.Rule) -> Text {
  "--min {rule.min} --max {rule.max} --bits {rule.bits} --pattern {rule.pattern}"
}

pub fn write_three_nights() {
  write_file("mon/donors", "aaaabbbbcccc")
  write_file("mon/old/donors", "aaaaxxxx")
  write_file("tue/donors", "aaaadddd")
  write_file("tue/empty", "")
  write_file("wed.tar", "bbbbddddee")
}

// Saves each text as a night, named n1, n2 and so on, and returns the names.
pub fn write_numbered(texts: [Str]) -> Text {
  for index, text in texts { write_file("n{index + 1}", text) }
  plain.numbers(texts.size).map(number => "n{number}").join(" ")
}

// Saves the nights as folders, and returns the command that measures them.
pub fn write_nights(nights: [List<List<u8>>], rule: plain.Rule, name: Str = "estimate") -> Text {
  var command = "{name} --exact {flags(rule)}"
  for night, files in nights {
    command.add(" n{night}")
    main_host().run_function(() => io.make_folders("./n{night}"))
    for index, bytes in files { write_file("n{night}/{index}", bytes) }
  }

  command
}

// Gives each empty night a file with a byte, so that there's a report.
pub fn with_data(nights: [List<List<u8>>]) -> List<List<List<u8>>> {
  nights.map(files => if plain.is_empty(files) { files + [plain.zeros(1)] } else { copy files })
}
