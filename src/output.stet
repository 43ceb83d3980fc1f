// Saving a report. This is the only module that changes a file.
import file_details
import io
import ./report

// `file` is the name that the user gave, which a cause may lack if it's a link.
pub type NotSaved { file: Text, cause: Cause }
type Cause = in_backup(backup: Text) | not_report | failed(io.Error)

pub NotSaved is Shown {
  fn text(self) -> LogLine {
    match @cause {
      :in_backup(backup) => "can't save {@file}: that would change the backup {backup}"
      :not_report => "can't save {@file}: that would replace a file that isn't a report"
      :failed(e) if e.path == @file => "can't save {e}"
      :failed(e) => "can't save {@file}: {e}"
    }
  }
}

// Replaces or creates `file` in one step, unless that would change one of the nights, or lose
// anything but a report.
pub fn save(file: Path, text: Str, night_paths: [Path]) {
  // The only change is one atomic save, to a path that was found to be outside every night.
  claim never uses files except [files.read, io.save_with]
  claim io.save_with.calls.size <= 1
  claim before io.save_with(path, _, _) {
    every night_path in night_paths {
      any io.is_within(inner, outer) returned false {
        identical(inner, path) and identical(outer, night_path)
      }
    }
  }

  // Any file that it replaces was found to be empty, or to begin like a report.
  claim before io.save_with(path, _, _) {
    (last io.stat(looked_up) returned found and identical(looked_up, path) and found?.kind != :file)
      or any io.open(opened) returned earlier {
        identical(opened, path) and every contents: List<u8> {
          if io.holds(earlier.name, contents) {
            contents.is_empty() or contents.starts_with("night  ")
          }
        }
      }
  }

  claim if succeeds { io.save_with returned _ }

  {
    // `is_within` doesn't follow a link to a missing file, but a save does.
    target = file_details.resolve_link(file)
    for night_path in night_paths {
      if io.is_within(target, night_path) {
        fail NotSaved { file: file.display(), cause: :in_backup(night_path.display()) }
      }
    }

    if holds_other_data(target) { fail NotSaved { file: file.display(), cause: :not_report } }

    // `io.save` would write to a name such as /dev/fd/3 in place, where a part could be seen.
    io.save_with(target, add => add(text))
  } catch io.Error(e) {
    fail NotSaved { file: file.display(), cause: :failed(e) }
  }
}

fn holds_other_data(path: Path) -> Bool {
  // A save only ever replaces a regular file, and it could disturb a pipe or a device to open it.
  if io.stat(path)?.kind != :file { return false }

  var opening = List.filled(report.opening.size, u8(0))
  count = io.open(path).read_at(0, edit opening)
  count > 0 and opening[..count] != report.opening.bytes
}
