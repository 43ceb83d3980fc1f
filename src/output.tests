import file_details
import io
import system { FakeDisk }

fn disk_with_backups() -> FakeDisk {
  var disk = FakeDisk.new()
  for name in ["mon/db", "mon/old/db", "tue.tar"] { disk.files[name] = copy "backup".bytes }
  disk.files["reports/latest"] = copy "night  files  size".bytes
  disk
}

with Fs, Disk, FileInfo, FileControl = disk_with_backups()

fn save_new_report(file: Path) { save(file, "new", ["mon", "tue.tar"]) }

test "a report is created or replaced, even beside a backup" {
  files: List<Path> = ["reports/latest", "reports/first", "mon.txt", "tue.tar.txt", "mon/../out"]
  for file in files {
    save_new_report(file)
    expect io.read_text(file) == "new"
  }
}

test "a report is never saved over a backup or inside one" {
  file_details.make_symlink("tue.tar", "to_file")
  file_details.make_symlink("mon/old", "to_folder")
  file_details.make_symlink("mon/report", "to_missing")
  file_details.make_symlink("to_missing", "to_link")
  files: List<Path> = [
    "tue.tar", "mon", "mon/db", "mon/report", "mon/old/report", "reports/../tue.tar",
    "/here/mon/db", "to_file", "to_folder/report", "to_folder/../db", "to_missing", "to_link",
  ]

  before = copy Fs.files
  for file in files {
    expect save_new_report(file) fails NotSaved { cause: :in_backup(_), .. }
    expect Fs.files == before
  }
}

test "a backup that was named by a link is protected too" {
  file_details.make_symlink("mon", "newest")
  expect save("mon/db", "new", ["newest"]) fails NotSaved { cause: :in_backup(_), .. }
}

test "a link is followed, and stays" {
  targets: List<Path> = ["reports/latest", "reports/missing"]
  target = targets[each(0..2)]
  file_details.make_symlink(target, "link")
  save_new_report("link")
  expect io.read_text(target) == "new" and io.stat_no_follow("link")?.kind == :link
}

test "saving over a hard link to a backup leaves the backup's bytes" {
  io.save("tue.tar", "night  shift")
  file_details.make_hard_link("tue.tar", "report")
  save_new_report("report")
  expect io.read_text("report") == "new" and io.read_text("tue.tar") == "night  shift"
}

test "a private report stays private" {
  file_details.chmod("reports/latest", 0o600)
  save_new_report("reports/latest")
  expect file_details.metadata("reports/latest", follow: true)?.mode == 0o600
}

test "a disk that fills up is left as it was" {
  files: List<Path> = ["reports/latest", "reports/first"]
  before = copy Fs.files
  Fs.free_bytes = each(0..3)
  for file in files {
    expect save_new_report(file) fails NotSaved {
      cause: :failed(io.Error { reason: :full, .. }),
      ..,
    }

    expect Fs.files == before
  }
}

test "a file is replaced exactly if it's empty or begins like a report" (rest: List<u8>) {
  for lead in ["", " ", "\n"] {
    for length in 0..=7 {
      earlier = concat([lead, "night  "[..length], rest])
      io.save("file", earlier, durable: false)
      if earlier.is_empty() or earlier.starts_with("night  ") {
        save_new_report("file")
        expect io.read_text("file") == "new"
      } else {
        expect save_new_report("file") fails NotSaved { .. }
        expect io.read("file") == earlier
      }
    }
  }
}

test "a file that isn't a report is left alone behind a link too" {
  file_details.make_symlink("tue.tar", "link")
  before = copy Fs.files
  expect save("link", "new", ["mon"]) fails NotSaved { .. }
  expect Fs.files == before
}

test "a file that can be written but not read is left alone, even an empty one" {
  earlier: Str = each("", "night  files  size")
  io.save("file", earlier)
  file_details.chmod("file", 0o200)
  before = copy Fs.files
  expect save_new_report("file") fails NotSaved {
    cause: :failed(io.Error { reason: :denied, .. }),
    ..,
  }

  expect Fs.files == before
}
