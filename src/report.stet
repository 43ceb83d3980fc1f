// Words the results for the administrator.
import printf
import unicode
import ./drive
import ./ledger { Totals }

pub data Night { name: Text, file_count: Size, size: Int, skipped: Size }

pub type Units = exact | rounded

fn Units.cell(self, bytes: Int) -> Text {
  match self {
    :exact => "{bytes}"
    :rounded => printf.format_size(bytes, :decimal)
  }
}

fn Units.amount(self, bytes: Int) -> Text {
  match self {
    :exact => bytes.with_noun("byte", "bytes")
    :rounded => @cell(bytes)
  }
}

// Returns a table with a row for each night, and a summary.
pub fn sharing(nights: [Night], totals: Totals, units: Units) -> Text {
  var rows: List<List<Text>> = [["night", "files", "size", "new", "stored", "freeable"]]
  for index, night in nights {
    stored = totals.stored[index + 1]
    rows.push([
      night.name,
      "{night.file_count}",
      units.cell(night.size),
      units.cell(stored - totals.stored[index]),
      units.cell(stored),
      units.cell(totals.freed[index + 1]),
    ])
  }

  var text = unicode.format_table(rows, [:left, :right, :right, :right, :right, :right])
  text.add("\n\"freeable\" is what dropping that night and all older ones would free.\n")

  skipped = nights.sum(night => night.skipped)
  if skipped > 0 {
    text.add(
      "Not counted: {skipped.with_noun("link or special file", "links or special files")}.\n"
    )
  }

  text + summary(nights.size, nights.sum(night => night.size), totals.stored[nights.size], units)
}

fn summary(night_count: Size, size: Int, stored: Int, units: Units) -> Text {
  opening = "Storing {nights_text(night_count)} takes {units.amount(stored)}"
  if stored == size { return "{opening}, and nothing is shared.\n" }

  // This rounds down, so that it never says 100%.
  tenths = (size - stored).mul_div(1000, size, :floor) else panic("a share is at most the whole")
  "{opening} instead of {units.amount(size)}, since {tenths / 10}.{tenths % 10}% is shared.\n"
}

pub fn fit(verdict: drive.Verdict, totals: Totals, capacity: Int, units: Units) -> Text {
  night_count = totals.stored.size - 1
  advice = match verdict {
    :all_fit => ""
    :drop_oldest(count) => {
      kept = units.amount(drive.needed(totals, count))
      "Dropping {nights_text(count)}, oldest first, would leave {kept}, which fits.\n"
    }
    :none_fit => {
      "Even the newest night alone takes {units.amount(drive.needed(totals, night_count - 1))}.\n"
    }
  }

  margin(totals.stored[night_count], capacity, units) + advice
}

pub fn forecast(planned: Int, needed: Int, capacity: Int?, units: Units) -> Text {
  var text = "If they keep growing at that rate, {nights_text(planned)} would take about "
  text.add("{units.amount(needed)}.\n")
  if capacity is some(bytes) { text.add(margin(needed, bytes, units)) }
  text
}

fn margin(needed: Int, capacity: Int, units: Units) -> Text {
  if needed <= capacity {
    "That fits in {units.amount(capacity)}, with {units.amount(capacity - needed)} to spare.\n"
  } else {
    "That doesn't fit in {units.amount(capacity)}: it's {units.amount(needed - capacity)} over.\n"
  }
}

fn nights_text(count: Int) -> Text { count.with_noun("night", "nights") }

test summary {
  1, 0, 0, :rounded            => "Storing 1 night takes 0 B, and nothing is shared.\n"
  2, 5_000_000, 1500, :rounded => "Storing 2 nights takes 1.5 kB instead of 5.0 MB, since 99.9% is shared.\n"
  2, 2, 1, :exact              => "Storing 2 nights takes 1 byte instead of 2 bytes, since 50.0% is shared.\n"
}
