// Words the results for the administrator.
import printf
import unicode
import ./drive
import ./folders { Contents }
import ./ledger { Totals }
import ./overflow
import ./retention { Policy }
import ./rotation { Step }

// A night's name as it was typed, and what was found in it.
pub data Night { name: Text, contents: Contents }

pub spec fn all_have_data(nights: [Night]) -> Bool {
  every night in nights { night.contents.size > 0 }
}

// All that a command has worked out. Its text and its exit code both come from this.
pub data Report { nights: List<Night>, figures: Figures }

// A rotation has an assessment only if there's a drive.
pub type Figures =
  | estimate(totals: Totals, assessment: drive.Assessment)
  | rotation(policy: Policy, steps: List<Step>, assessment: overflow.Assessment?)

// Returns false if there's a drive, and something doesn't fit on it.
pub fn Report.fits(self) -> Bool {
  match @figures {
    :estimate(_, assessment) => assessment.fits()
    :rotation(_, _, assessment) => assessment?.overflow is none
  }
}

pub fn Report.text(self, units: Units) -> Text {
  proved require all_have_data(@nights)

  match @figures {
    :estimate(totals, assessment) => sharing(@nights, totals, units) + conclusion(assessment, units)
    :rotation(policy, steps, assessment) => {
      var text = replayed(@nights, steps, units)
      if assessment is some(found) { text.add(peak_conclusion(found, units)) }
      if policy.is_filling(@nights.size) { text.add(still_filling) }
      text
    }
  }
}

const first_heading = "night"

// Every report begins with its first column's heading, and the gap after that. `output.save` knows
// an earlier report by this, so a change would stop it from replacing those that users have saved.
pub const opening = "{first_heading}  "

pub type Units = exact | rounded

fn Units.cell(self, bytes: Int) -> Text {
  match self {
    :exact => "{bytes}"
    :rounded => printf.format_size(bytes, :decimal)
  }
}

fn Units.amount(self, bytes: Int) -> Text {
  match self {
    :exact => bytes.with_noun("byte", "bytes")
    :rounded => @cell(bytes)
  }
}

// Returns a table with a row for each night, and a summary.
fn sharing(nights: [Night], totals: Totals, units: Units) -> Text {
  proved require all_have_data(nights)

  var rows: List<List<Text>> = [[first_heading, "files", "size", "new", "stored", "freeable"]]
  for index, night in nights {
    stored = totals.stored[index + 1]
    rows.push([
      night.name,
      "{night.contents.file_count}",
      units.cell(night.contents.size),
      units.cell(stored - totals.stored[index]),
      units.cell(stored),
      units.cell(totals.freeable[index + 1]),
    ])
  }

  var text = unicode.format_table(rows, [:left, :right, :right, :right, :right, :right])
  text.add("\n\"freeable\" is what dropping that night and all older ones would free.\n")
  text.add(not_counted(nights))
  text + summary(
    nights.size,
    nights.sum(night => night.contents.size),
    totals.stored[nights.size],
    units,
  )
}

// Returns a table with a row for each night of a rotation, and its end state and peak.
fn replayed(nights: [Night], steps: [Step], units: Units) -> Text {
  proved require all_have_data(nights)

  var rows: List<List<Text>> = [
    [first_heading, "number", "new", "peak", "drops", "freed", "stored", "alone"],
  ]

  for index, step in steps {
    rows.push([
      nights[index].name,
      "{index + 1}",
      units.cell(step.space.new),
      units.cell(step.space.peak),
      if step.drops.is_empty() { "-" } else { step.drops.map(night => "{night + 1}").join(",") },
      units.cell(step.space.freed),
      units.cell(step.space.stored),
      step.alone.map(bytes => units.cell(bytes)) else "-",
    ])
  }

  var text =
    unicode.format_table(rows, [:left, :right, :right, :right, :right, :right, :right, :right])
  text.add("\n\"alone\" is what dropping just that night would free at the end.\n")
  text.add(not_counted(nights))

  kept = steps.count(step => step.alone is not none)
  stored = steps[steps.size - 1].space.stored
  text.add("Keeping {nights_text(kept)} takes {units.amount(stored)}.\n")

  fullest = rotation.fullest_night(steps)
  text + "The peak is {units.amount(steps[fullest].space.peak)}, on night {fullest + 1}.\n"
}

fn not_counted(nights: [Night]) -> Text {
  skipped = nights.sum(night => night.contents.skipped)
  if skipped == 0 { return "" }

  "Not counted: {skipped.with_noun("link or special file", "links or special files")}.\n"
}

fn summary(night_count: Size, size: Int, stored: Int, units: Units) -> Text {
  storing = "Storing {nights_text(night_count)} takes {units.amount(stored)}"
  if stored == size { return "{storing}, and nothing is shared.\n" }

  // This rounds down, so that it never says 100%.
  tenths = (size - stored).mul_div(1000, size, :floor) else panic("a share is at most the whole")
  "{storing} instead of {units.amount(size)}, since {tenths / 10}.{tenths % 10}% is shared.\n"
}

// Returns the lines about the drive and the plan.
fn conclusion(assessment: drive.Assessment, units: Units) -> Text {
  // It opens by saying whether the nights fit, and closes by saying whether the plan does.
  claim if assessment.measured is some(measured) { result.starts_with(margin(measured.fit, units)) }
  claim if assessment.plan?.fit is some(fit) { result.ends_with(margin(fit, units)) }

  var text = ""
  if assessment.measured is some(measured) {
    text.add(margin(measured.fit, units) + advice(measured, units))
  }

  if assessment.plan is some(plan) {
    text.add("If they keep growing at that rate, {nights_text(plan.nights)} would take about ")
    text.add("{units.amount(plan.needed)}.\n")
    if plan.fit is some(fit) { text.add(margin(fit, units)) }
  }

  text
}

// Returns the lines about a rotation's peak and the drive.
fn peak_conclusion(assessment: overflow.Assessment, units: Units) -> Text {
  claim result.starts_with(margin(assessment.fit, units))

  var text = margin(assessment.fit, units)
  if assessment.overflow is some(found) {
    text.add("The drive first overflows on night {found.night + 1}.\n")
    text.add(lowering(found.lowered, units))
  }

  text
}

const still_filling = "The tiers are still filling, so later nights may need more space.\n"

fn lowering(found: overflow.Lowered?, units: Units) -> Text {
  lowered = found else return "Lowering the first tier wouldn't be enough.\n"
  peak = units.amount(lowered.peak)
  "Lowering the first tier to {lowered.count} would make the peak {peak}, which fits.\n"
}

fn advice(measured: drive.Measured, units: Units) -> Text {
  kept = units.amount(measured.kept)
  match measured.verdict {
    :all_fit => ""
    :drop_oldest(count) => {
      "Dropping {nights_text(count)}, oldest first, would leave {kept}, which fits.\n"
    }
    :none_fit => "Even the newest night alone takes {kept}.\n"
  }
}

fn margin(fit: drive.Fit, units: Units) -> Text {
  // The words agree with the decision.
  claim result.starts_with("That fits") == (fit.margin is :spare(_))

  capacity = units.amount(fit.capacity)
  match fit.margin {
    :spare(room) => "That fits in {capacity}, with {units.amount(room)} to spare.\n"
    :over(excess) => "That doesn't fit in {capacity}: it's {units.amount(excess)} over.\n"
  }
}

fn nights_text(count: Int) -> Text { count.with_noun("night", "nights") }

test summary {
  1, 0, 0, :rounded            => "Storing 1 night takes 0 B, and nothing is shared.\n"
  2, 5_000_000, 1500, :rounded => "Storing 2 nights takes 1.5 kB instead of 5.0 MB, since 99.9% is shared.\n"
  2, 2, 1, :exact              => "Storing 2 nights takes 1 byte instead of 2 bytes, since 50.0% is shared.\n"
}
