// The files that are being measured. This is the only module that touches the disk.
import file_details
import io
import system { Disk }

// A regular file, as it was when it was listed.
pub type Source { path: Path, stat: io.Stat }

pub fn Source.of(path: Path) -> Source {
  Source { path, stat: file_details.open_regular_file(path).stat() }
}

pub fn Source.size(self) -> Size { @stat.size }

fn Source.is_same(self, other: Source) -> Bool {
  @stat == other.stat and @path.encoded() == other.path.encoded()
}

// An open Source.
pub type Reader { file: io.File, stat: io.Stat }

pub fn Source.open(self) -> Reader { Reader { file: io.open(@path), stat: @stat } }

// Fills `into`. Fails if the file has changed since it was listed, because its parts are read at
// different times and would no longer belong together.
pub fn Reader.read(self, offset: Size, edit into: [u8]) {
  require offset + into.size <= @stat.size

  // `File.read_at` would hand each read from a cold disk to another thread.
  count = match Disk.read_at(@file.handle, offset, edit into) {
    :ok(count) => count
    :failed(reason) => fail @file.error(reason)
  }

  if count < into.size or @file.stat() != @stat { fail @file.error(:changed) }
}

// Keeps the last file that it read open, and the last bytes, since the next that are wanted are
// often the same or just after them.
pub type Window {
  open: (Frozen<Source>, Reader)? = none,
  buffer: List<u8> = [],
  start: Size = 0,  // The buffer begins with the file's bytes from `start` to `end`.
  end: Size = 0,
}

// A shorter read would take about as long.
const least_read = 1 << 13

pub fn Window.new() -> Window { Window {} }

// After a failure, the window is of no further use.
pub fn Window.read(edit self, file: Frozen<Source>, offset: Size, size: Size) -> edit [u8]
    fails io.Error {
  require offset + size <= file.size()

  if not (@open is some((current, _)) and current.is_same(file)) {
    @open = (file, file.open())
    (@start, @end) = (0, 0)
  }

  if offset < @start or offset + size > @end {
    (@start, @end) = (offset, min(offset + max(size, least_read), file.size()))
    @buffer.grow_to(@end - @start, 0)
    (_, reader) = @open else panic("it was opened above")
    reader.read(offset, edit @buffer[..@end - @start])
  }

  @buffer[offset - @start..offset - @start + size]
}

// One night's files, by their paths within it. `skipped` counts its links, pipes, sockets and
// devices.
pub data Listing { files: Map<Text, Source>, skipped: Size }

// Fails if there's no such backup, without taking the time to list it.
pub fn check_exists(backup: Path) {
  if not io.exists(backup) { fail io.error(backup, :missing) }
}

// Lists a backup that's one file, or all that's below a folder.
pub fn list(backup: Path) -> Listing {
  if io.stat(backup)?.kind != :folder {
    return Listing { files: Map.of_pairs([("", Source.of(backup))]), skipped: 0 }
  }

  var listing = Listing { files: Map(), skipped: 0 }
  for entry in io.walk(backup, enter: _ => true) {
    match entry.stat.kind {
      :file => listing.files[entry.name] = Source { path: entry.path, stat: entry.stat }
      :folder => {}
      :link | :pipe | :socket | :char_device | :block_device | :unknown => listing.skipped += 1
    }
  }

  listing
}
