// What `cuts` prints, and the options that choose the cuts.
import server/scenarios { CommandResult, run_command, start_command, write_file }
import /src/main { with_tool }
import /src/plain
import ./helpers { expect_refusal, flags }

fn listing(bytes: [u8], rule: plain.Rule) -> Text {
  var lines = "", offset = 0
  for chunk in plain.chunks(bytes, rule) {
    lines.add("{offset} {chunk.size}\n")
    offset += chunk.size
  }

  lines
}

test "cuts lists a single pass's chunks" (parts: plain.Parts, small: plain.SmallRule)
    with scenarios {
  bytes = plain.contents(parts, scale: 4)
  with_tool(() => {
    write_file("disk.img", bytes)
    expect run_command("cuts disk.img {flags(small.rule())}")
      == CommandResult { stdout: listing(bytes, small.rule()) }
  })
}

test "a text is cut where the pattern shows, within the sizes" with scenarios {
  letter = "Thank you for your gift. It keeps the food bank open all through the winter.\n"
  expected = "0 10\n10 4\n14 4\n18 4\n22 12\n34 12\n46 9\n55 9\n64 12\n76 1\n"
  with_tool(() => {
    write_file("letter.txt", letter)
    expect run_command("cuts letter.txt --min 4 --max 12 --bits 3 --pattern 1")
      == CommandResult { stdout: expected }
  })
}

test "a run of zeros that shows the pattern is cut at the minimum size" with scenarios {
  with_tool(() => {
    write_file("disk.img", concat(["boot", plain.zeros(70), "the last block"]))
    expect run_command("cuts disk.img --min 7 --max 30 --bits 8 --pattern 0 -j 3")
      == CommandResult { stdout: "0 30\n30 7\n37 7\n44 7\n51 7\n58 7\n65 7\n72 16\n" }
  })
}

test "an empty file has no cuts" with scenarios {
  with_tool(() => {
    write_file("empty", "")
    expect run_command("cuts empty") == CommandResult {}
  })
}

test "a unit is a power of 1,000 unless it has an i" with scenarios {
  with_tool(() => {
    write_file("zeros", plain.zeros(1500))
    expect run_command("cuts zeros --min 1 --max 1KB").stdout == "0 1000\n1000 500\n"
    expect run_command("cuts zeros --min 1 --max 1KiB -j 1").stdout == "0 1024\n1024 476\n"
  })
}

test "options that make no sense are refused" with scenarios {
  with_tool(() => {
    write_file("a", "text")
    expect_refusal("cuts a --min 0", "--min must be from 1 to --max")
    expect_refusal("cuts a --min 9 --max 8", "--min must be from 1 to --max")
    expect_refusal("cuts a --max 2GiB", "--max must be at most 1GiB")
    expect_refusal("cuts a --max big", "must be a size")
    expect_refusal("cuts a --bits 32", "--bits")
    expect_refusal("cuts a --bits 4 --pattern 16", "--pattern doesn't fit in --bits")
    expect_refusal("cuts a --jobs 0", "--jobs")
  })
}

test "cuts needs a regular file" with scenarios {
  with_tool(() => {
    write_file("folder/a", "text")
    expect_refusal("cuts nothing", "\"./nothing\": no such file or folder")
    expect_refusal("cuts folder", "\"./folder\": it's a folder")
  })
}

test "a reader that goes away ends the command quietly" with scenarios {
  with_tool(() => {
    write_file("a", "text")
    process = start_command("cuts a")
    process.close_output()
    expect process.wait_for_exit(1m) == 3
    expect process.stderr() == ""
  })
}
