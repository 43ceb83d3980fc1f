// backup-chunks: cuts backups into chunks by their content, and measures how much they share.
import cli
import cores
import io
import ./cuts
import ./drive
import ./ledger
import ./options { BadOption, Estimate, Options, Rotate }
import ./output
import ./overflow
import ./refusals
import ./report { Report }
import ./rotation
import ./rules { CutRule, Layout }
import ./schedule { Schedule }
import ./sources { Source }
import ./survey

// Backups are only read, and the only change to a file is to save a report.
claim never uses files except [files.read, output.save]

const exit_too_large = 1
const exit_bad_input = 2
const exit_output_lost = 3

type OutputLost { cause: io.Error }

fn print(text: Str) {
  io.write_stdout(text) catch cause { fail OutputLost { cause } }
}

fn print_cuts(file: Path, rule: CutRule) {
  cuts.each_stretch(Source.of(file), rule, Layout {}, offsets => {
    var lines = ""
    for k in 1..offsets.size {
      lines.add("{offsets[k - 1]} {offsets[k] - offsets[k - 1]}\n")
    }

    print(lines)
  })
}

fn survey_settings(given: Options) -> rules.Settings {
  fingerprinting = rules.Fingerprinting { seed: u64(Random.below(Int.max_value())) }

  // More threads than were asked for could run on more cores.
  layout = if given.jobs is none { Layout {} } else { Layout { cold_threads: 1 } }
  rules.Settings { rule: given.cut_rule(), layout, fingerprinting }
}

fn estimate(names: [cli.File], given: Options, wanted: Estimate) -> Report {
  if wanted.plan is some(planned) {
    if names.size < 2 { fail BadOption.plan_without_growth }
    if planned < names.size { fail BadOption.plan_too_short }
  }

  measured = survey.measure_totals(refusals.separate_backups(names), survey_settings(given))
  nights = refusals.nights_with_data(names, measured.contents)
  totals = measured.sums
  assessment =
    drive.assess(totals, wanted.drive?.bytes, wanted.plan) else fail BadOption.plan_too_long
  Report { nights, figures: :estimate(totals, assessment) }
}

fn rotate(names: [cli.File], given: Options, wanted: Rotate) -> Report {
  policy = wanted.policy(names.size) else fail BadOption.pin_too_high
  measured = survey.measure_shares(refusals.separate_backups(names), survey_settings(given))
  nights = refusals.nights_with_data(names, measured.contents)
  shares = measured.sums
  steps = rotation.replay(shares, Schedule.of(policy, names.size))
  assessment = wanted.drive.map(capacity => overflow.assess(shares, policy, steps, capacity.bytes))
  Report { nights, figures: :rotation(policy, steps, assessment) }
}

// Prints or saves the report, and returns the exit code.
fn deliver(finished: Report, is_exact: Bool, destination: cli.File?, names: [cli.File]) -> u8 {
  proved require report.all_have_data(finished.nights)

  // The text is the same wherever it goes.
  claim Report.text.calls.size <= 1
  claim before print(printed) { destination is none and Report.text returned printed }
  claim before output.save(_, saved, _) { destination is not none and Report.text returned saved }

  text = finished.text(if is_exact { :exact } else { :rounded })
  match destination {
    some(file) => output.save(file.path(), text, names.map(name => name.path()))
    none => print(text)
  }

  if finished.fits() { 0 } else { exit_too_large }
}

spec fn has_measured() -> Bool {
  survey.measure_totals returned _ or survey.measure_shares returned _
}

fn run(given: Options) -> u8 {
  // No report is printed or saved until all of the backups have been measured.
  claim before print(_) { given.command is :cuts(_) or has_measured() }
  claim before output.save(_, _, _) { has_measured() }

  // An estimate for a drive only exits with 0 if the drive has room for every recorded chunk.
  claim if succeeds and result == 0 and given.command is :estimate(names, wanted) {
    any survey.measure_totals(_, _) returned measured {
      every usages: List<ledger.Usage> {
        if measured.sums.describes(usages, names.size) and wanted.drive is some(capacity) {
          usages.sum(usage => usage.size) <= capacity.bytes
        }
      }
    }
  }

  // The report and the exit code come from one assessment, of the drive and the plan as given.
  claim drive.assess.calls.size <= 1
  claim before report.conclusion(shown, _) { drive.assess returned some(shown) }
  claim if succeeds and given.command is :estimate(_, wanted) {
    any drive.assess(_, capacity, planned) returned some(found) {
      capacity == wanted.drive?.bytes
        and planned == wanted.plan
        and result == if found.fits() { 0 } else { exit_too_large }
    }
  }

  // A rotation for a drive exits with 0 exactly when there's always room for the recorded chunks.
  claim if succeeds and given.command is :rotate(names, wanted) and wanted.drive is some(capacity) {
    any survey.measure_shares(_, _) returned measured {
      wanted.policy(names.size) is some(policy)
        and (result == 0) == overflow.has_room(measured.sums, policy, names.size, capacity.bytes)
    }
  }

  claim overflow.assess.calls.size <= 1
  claim before report.peak_conclusion(shown, _) { overflow.assess returned shown }

  // Its report ends with a warning if there are too few nights to show what some tier will need.
  claim every Report.text returned text {
    if given.command is :rotate(names, wanted) {
      wanted.policy(names.size) is some(asked) and every tier in asked.tiers {
        if names.size <= tier.count * tier.step { text.ends_with("may need more space.\n") }
      }
    }
  }

  // With --output, nothing is printed, and it only succeeds if the report was saved. Without the
  // option, nothing is saved.
  claim before print(_) { given.command.output() is none }
  claim if succeeds and given.command.output() is not none { output.save returned _ }
  claim before output.save(_, _, _) { given.command.output() is not none }

  if given.jobs is some(jobs) { cores.at_most(jobs) }

  match given.command {
    :cuts(file) => {
      print_cuts(file.path(), given.cut_rule())
      0
    }
    :estimate(names, wanted) =>
      deliver(estimate(names, given, wanted), wanted.exact, wanted.output, names)
    :rotate(names, wanted) =>
      deliver(rotate(names, given, wanted), wanted.exact, wanted.output, names)
  }
}

fn main() -> u8 {
  claim every run returned code { result == code }

  given = cli.read<Options>("backup-chunks") catch e { return cli.report(e) }
  run(given) catch failure {
    match failure {
      BadOption(bad) => cli.report(cli.invalid("backup-chunks", bad.message))
      refusals.BadNight(e) => io.report(exit_bad_input, "backup-chunks: {e}")
      io.Error(e) => io.report(exit_bad_input, "backup-chunks: {e}")
      // A reader such as `head` has all that it wants, so there's nothing to tell the user.
      OutputLost(lost) if lost.cause.reason is :closed => exit_output_lost
      OutputLost(lost) => io.report(exit_output_lost, "backup-chunks: {lost.cause}")
      output.NotSaved(e) => io.report(exit_output_lost, "backup-chunks: {e}")
    }
  }
}
