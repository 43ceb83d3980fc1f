// backup-chunks: cuts backups into chunks by their content, and measures how much they share.
import cli
import cores
import io
import ./batches { CutRule, Layout }
import ./options { Options }
import ./sources { Source }

const exit_bad_input = 2
const exit_output_lost = 3

type OutputLost { cause: io.Error }

fn print(text: Str) {
  io.write_stdout(text) catch cause { fail OutputLost { cause } }
}

fn print_cuts(file: Path, rule: CutRule) {
  batches.each_batch([Source.of(file)], rule, Layout {}, batch => {
    var lines = ""
    for chunk in batch.chunks { lines.add("{chunk.offset} {chunk.size}\n") }
    print(lines)
  })
}

fn run(given: Options) -> u8 {
  if given.jobs is some(jobs) { cores.at_most(jobs) }

  match given.command {
    :cuts(file) => print_cuts(file.path(), given.cut_rule())
  }

  0
}

fn main() -> u8 {
  given = cli.read<Options>("backup-chunks") catch e { return cli.report(e) }
  run(given) catch failure {
    match failure {
      io.Error(e) => io.report(exit_bad_input, "backup-chunks: {e}")
      // A reader such as `head` has all that it wants, so there's nothing to tell the user.
      OutputLost(lost) if lost.cause.reason is :closed => exit_output_lost
      OutputLost(lost) => io.report(exit_output_lost, "backup-chunks: {lost.cause}")
    }
  }
}
