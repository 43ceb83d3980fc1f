// The files that are being measured. This is the only module that touches the disk.
import file_details
import io
import system { Disk, FileTime }
import unix { FileInfo, Metadata }

// A regular file, as it was when it was listed. If it has several names, `linked` is when its
// contents or its details last changed.
pub type Source { path: Path, stat: io.Stat, linked: FileTime? }

pub fn Source.of(path: Path) -> Source {
  Source.described(path, file_details.metadata_of(file_details.open_regular_file(path)))
}

fn Source.described(take path: Path, details: Metadata) -> Source {
  Source {
    path,
    stat: stat_of(details),
    linked: if details.links > 1 { details.changed } else { none },
  }
}

fn stat_of(details: Metadata) -> io.Stat {
  io.Stat {
    kind: details.kind,
    size: details.size,
    modified: details.modified,
    device: details.device,
    inode: details.inode,
  }
}

// Whether these are two names for one file, and so have the same bytes. Equal inodes aren't enough,
// since some disks show a file's snapshots with the same one.
pub fn Source.is_hard_link_to(self, other: Source) -> Bool {
  @linked is not none and @linked == other.linked and @stat == other.stat
}

pub fn Source.size(self) -> Size { @stat.size }

fn Source.is_same(self, other: Source) -> Bool {
  @stat == other.stat and @path.encoded() == other.path.encoded()
}

// An open Source.
pub type Reader { file: io.File, stat: io.Stat }

pub fn Source.open(self) -> Reader { Reader { file: io.open(@path), stat: @stat } }

// Fills `into`. Fails if the file has changed since it was listed, because its parts are read at
// different times and would no longer belong together.
pub fn Reader.read(self, offset: Size, edit into: [u8]) {
  require offset + into.size <= @stat.size

  // `File.read_at` would hand each read from a cold disk to another thread.
  count = match Disk.read_at(@file.handle, offset, edit into) {
    :ok(count) => count
    :failed(reason) => fail @file.error(reason)
  }

  if count < into.size or @file.stat() != @stat { fail @file.error(:changed) }
}

pub fn Source.read_all(self) -> List<u8> {
  var bytes = List.filled(@size(), u8(0))
  @open().read(0, edit bytes)
  bytes
}

// Keeps the last file that it read open, and the last bytes, since the next that are wanted are
// often the same or just after them.
pub type Window {
  file: Frozen<Source>? = none,
  reader: Reader? = none,
  buffer: List<u8> = [],
  start: Size = 0,  // The buffer begins with the file's bytes from `start` to `end`.
  end: Size = 0,
}

// A shorter read would take about as long.
const least_read = 1 << 13

pub fn Window.new() -> Window { Window {} }

// Starts from a whole file that has already been read.
pub fn Window.holding(file: Frozen<Source>, take bytes: List<u8>) -> Window {
  Window { file, end: bytes.size, buffer: bytes }
}

// After a failure, the window is of no further use.
pub fn Window.read(edit self, file: Frozen<Source>, offset: Size, size: Size) -> edit [u8]
    fails io.Error {
  require offset + size <= file.size()

  if not (@file is some(current) and current.is_same(file)) {
    (@file, @reader, @start, @end) = (file, none, 0, 0)
  }

  if offset < @start or offset + size > @end {
    reader = @reader.take() else file.open()
    (@start, @end) = (offset, min(offset + max(size, least_read), file.size()))
    @buffer.grow_to(@end - @start, 0)
    reader.read(offset, edit @buffer[..@end - @start])
    @reader = reader
  }

  @buffer[offset - @start..offset - @start + size]
}

// Fails if there's no such backup, without taking the time to list it.
pub fn check_exists(backup: Path) {
  if not io.exists(backup) { fail io.error(backup, :missing) }
}

pub fn is_folder(backup: Path) -> Bool { io.stat(backup)?.kind == :folder }

// An open folder of a backup.
pub type Folder { path: Path, folder: io.Folder }

// `other` is a link, a pipe, a socket or a device.
pub type Kind = file | folder | other

// `name` is a path within the backup, or is empty for its top.
pub fn Folder.open(backup: Path, name: Str) -> Folder {
  path = if name == "" { backup } else { listed_path(backup, name) }
  Folder { path, folder: io.Folder.open_to_read(path) }
}

fn listed_path(folder: Path, name: Str) -> Path {
  folder.inside(name) else panic("names from a listing make a path")
}

// Passes each entry's name and kind to `visit`, in no particular order. Most disks give the kinds
// with the names, which saves looking each one up.
pub fn Folder.each_entry(self, visit: fn(Str, Kind)) {
  entries = match FileInfo.read_folder(@folder.handle) {
    :ok(entries) => entries
    :failed(reason) => fail io.error(@path, reason)
  }

  for entry in entries {
    name = entry.text()
    kind = if entry.kind is :unknown { @details(name).kind } else { entry.kind }
    visit(name, match kind {
      :file => :file
      :folder => :folder
      :link | :pipe | :socket | :char_device | :block_device | :unknown => :other
    })
  }
}

// Looks up an entry that was listed as a file.
pub fn Folder.file(self, name: Str) -> Source {
  details = @details(name)
  if details.kind != :file { fail @folder.error(name, :changed) }
  Source.described(listed_path(@path, name), details)
}

// Reads all of a file that `Folder.file` returned, and fails if it has changed since. This is
// quicker than `Source.read_all` if the system has the file in memory, and otherwise it's slower.
pub fn Folder.read_cached(self, name: Str, file: Source) -> List<u8> {
  bytes = io.read(file.path, max_bytes: file.size()) catch e {
    // That call gives up on a disk that's silent for 30 s, and a Reader doesn't.
    if e.reason is :busy { return file.read_all() }
    fail if e.reason is :too_large { @folder.error(name, :changed) } else { e }
  }

  if bytes.size != file.size() or @folder.stat(name) != file.stat {
    fail @folder.error(name, :changed)
  }

  bytes
}

fn Folder.details(self, name: Str) -> Metadata {
  file_details.metadata_in(@folder, name) else fail @folder.error(name, :missing)
}
