// Finds each night's backup, and notices if another takes its place.
part of sources

// A night's name, and the file or folder that it led to when the run began. That isn't kept open,
// since there can be more nights than a process may have open files.
pub type Backup {
  pub readonly path: Path,
  pub readonly full_path: Text,
  pub readonly is_folder: Bool,
  identity: Identity,
}

// Fails if there's no such backup, without taking the time to list it.
pub fn Backup.find(path: Path) -> Backup {
  stat = io.stat(path) else fail io.error(path, :missing)
  is_folder = stat.kind is :folder
  opened = if is_folder { io.open(path) } else { file_details.open_regular_file(path) }
  identity = Identity.of(opened.handle, path)

  // A name such as /dev/stdin can lead to an open file that no longer has a path.
  full_path = io.real_path(path) catch e {
    if file_details.metadata_of(opened).links > 0 { fail e }
    path.display()
  }

  Backup { path, full_path, is_folder, identity }
}

pub spec fn are_separate(backups: [Backup]) -> Bool {
  every later, backup in backups {
    every earlier in 0..later { backups[earlier].full_path != backup.full_path }
  }
}

// Fails if its name has come to lead to another file or folder.
pub fn Backup.check_in_place(self) { @check_identity(io.open(@path).handle) }

fn Backup.check_identity(self, opened: OpenFile) {
  if Identity.of(opened, @path) != @identity { fail io.error(@path, :changed) }
}
