// The files that are being measured. This is the only module that touches the disk.
import file_details
import io
import system { Disk }

// A regular file, as it was when it was listed.
pub type Source { path: Path, stat: io.Stat }

pub fn Source.of(path: Path) -> Source {
  Source { path, stat: file_details.open_regular_file(path).stat() }
}

pub fn Source.size(self) -> Size { @stat.size }

// An open Source.
pub type Reader { file: io.File, stat: io.Stat }

pub fn Source.open(self) -> Reader { Reader { file: io.open(@path), stat: @stat } }

// Fills `into`. Fails if the file has changed since it was listed, because its parts are read at
// different times and would no longer belong together.
pub fn Reader.read(self, offset: Size, edit into: [u8]) {
  require offset + into.size <= @stat.size

  // `File.read_at` would hand each read from a cold disk to another thread.
  count = match Disk.read_at(@file.handle, offset, edit into) {
    :ok(count) => count
    :failed(reason) => fail @file.error(reason)
  }

  if count < into.size or @file.stat() != @stat { fail @file.error(:changed) }
}

// Fails if the file has changed since it was listed, because its parts are read at different times
// and would no longer belong together.
pub fn Source.read(self, offset: Size, size: Size) -> List<u8> {
  require offset + size <= @size()

  file = io.open(@path)
  bytes = file.read_exact(offset, size) else fail file.error(:changed)
  if file.stat() != @stat { fail file.error(:changed) }
  bytes
}

// One night's backup. `skipped` counts the links, pipes, sockets and devices in it.
pub data Listing { files: List<Source>, skipped: Size }

// Fails if there's no such backup, without taking the time to list it.
pub fn check_exists(backup: Path) {
  if not io.exists(backup) { fail io.error(backup, :missing) }
}

// Lists a backup that's one file, or all that's below a folder.
pub fn list(backup: Path) -> Listing {
  if io.stat(backup)?.kind != :folder { return Listing { files: [Source.of(backup)], skipped: 0 } }

  var listing = Listing { files: [], skipped: 0 }
  for entry in io.walk(backup, enter: _ => true) {
    match entry.stat.kind {
      :file => listing.files.push(Source { path: entry.path, stat: entry.stat })
      :folder => {}
      :link | :pipe | :socket | :char_device | :block_device | :unknown => listing.skipped += 1
    }
  }

  listing
}
