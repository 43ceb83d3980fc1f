// The two reasons to refuse a night that can be read: it's given twice, or it's empty. Either would
// pass for a night with no growth.
import cli
import system { unquoted_line }
import ./folders { Contents }
import ./report { Night }
import ./sources { Backup }

// Nights are named as the user typed them.
pub type BadNight = repeated(first: Text, second: Text) | empty(name: Text)

pub BadNight is Shown {
  fn text(self) -> LogLine {
    unquoted_line(match self {
      :repeated(first, second) => "\"{first}\" and \"{second}\" are the same night"
      :empty(name) => "the night \"{name}\" is empty"
    })
  }
}

// Measuring can take hours, so a mistyped or repeated name is reported before it starts.
pub fn separate_backups(names: [cli.File]) -> List<Backup> {
  claim if succeeds { result.size == names.size and sources.are_separate(result) }

  backups = names.map(name => Backup.find(name.path()))
  var night_at = Map<Text, Size>()
  for night, backup in backups {
    if night_at.get(backup.full_path) is some(earlier) {
      fail BadNight.repeated(names[earlier].text(), names[night].text())
    }

    night_at[backup.full_path] = night
  }

  backups
}

// A night is only known to be empty once it has been measured.
pub fn nights_with_data(names: [cli.File], contents: [Contents]) -> List<Night> {
  claim if succeeds { result.size == names.size and report.all_have_data(result) }

  nights = List.filled_by(names.size, k => Night { name: names[k].text(), contents: contents[k] })
  if nights.first_where(night => night.contents.size == 0) is some(empty) {
    fail BadNight.empty(empty.name)
  }

  nights
}
