// The files that are being measured. This is the only module that reads them.
part sources/backups, sources/listing, sources/packing, sources/reading, sources/sameness

import file_details
import io
import leb128
import system { Disk, FileTime, OpenFile }
import unix { FileInfo, Metadata }

// A regular file, as it was when it was listed. `name` is its path within the backup, and is empty
// if it's the backup itself.
pub type Source { backup: Frozen<Path>, name: Text, pub readonly stamp: Stamp }

pub fn Source.of(path: Path) -> Source {
  claim if succeeds { Source.open(result) returned _ }

  details = file_details.metadata_of(file_details.open_regular_file(path))
  stamp = Stamp.of(details) else fail io.error(path, :too_large)
  file = Source { backup: Frozen.of(path), name: "", stamp }
  _ = file.open()  // This checks its size. If that's 0, nothing else will open it.
  file
}

pub fn Source.size(self) -> Size { @stamp.size() }

fn path_in(backup: Path, name: Str) -> Path {
  if name == "" { return backup }
  backup.inside(name) else panic("names from a listing make a path")
}

// Returns the path within a backup of an entry in one of its folders.
pub fn joined(folder: Str, name: Str) -> Text {
  if folder == "" { name } else { "{folder}/{name}" }
}

// Whether every file and folder so far could be opened and read, and was as it had been listed.
pub spec fn nothing_failed() -> Bool {
  Folder.open never failed
    and Folder.each_entry never failed
    and Folder.stamp never failed
    and Folder.read_cached never failed
    and Source.of never failed
    and Source.open never failed
    and Reader.read never failed
}
