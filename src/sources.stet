// The files that are being measured. This is the only module that reads them.
import file_details
import io
import leb128
import system { Disk, FileTime, OpenFile }
import unix { FileInfo, Metadata }

// What tells a file from others, and from its own earlier states. If it has several names, `linked`
// is when its contents or its details last changed.
pub type Stamp { stat: io.Stat, linked: FileTime? }
  claim 0 <= @stat.size <= Size.largest()

// Returns none if the file is too large, as a sparse one can be.
fn Stamp.of(details: Metadata) -> Stamp? {
  stat = io.Stat {
    kind: details.kind,
    size: try Size.of(details.size),
    modified: details.modified,
    device: details.device,
    inode: details.inode,
  }

  Stamp { stat, linked: if details.links > 1 { details.changed } else { none } }
}

pub fn Stamp.size(self) -> Size { @stat.size }

// Whether these are of two names for one file, which so have the same bytes. Equal inodes aren't
// enough, since some disks show a file's snapshots with the same one.
pub fn Stamp.is_hard_link_to(self, other: Stamp) -> Bool {
  @linked is not none and @linked == other.linked and @stat == other.stat
}

// A regular file, as it was when it was listed. `name` is its path within the backup, and is empty
// if it's the backup itself.
pub type Source { backup: Frozen<Path>, name: Text, pub readonly stamp: Stamp }

pub fn Source.of(path: Path) -> Source {
  claim if succeeds { Source.open(result) returned _ }

  details = file_details.metadata_of(file_details.open_regular_file(path))
  stamp = Stamp.of(details) else fail io.error(path, :too_large)
  file = Source { backup: Frozen.of(path), name: "", stamp }
  _ = file.open()  // This checks its size. If that's 0, nothing else will open it.
  file
}

pub fn Source.size(self) -> Size { @stamp.size() }

pub fn Source.is_same(self, other: Source) -> Bool {
  @stamp.stat == other.stamp.stat
    and @name == other.name
    and @backup.encoded() == other.backup.encoded()
}

fn path_in(backup: Path, name: Str) -> Path {
  if name == "" { return backup }
  backup.inside(name) else panic("names from a listing make a path")
}

// Returns the path within a backup of an entry in one of its folders.
pub fn joined(folder: Str, name: Str) -> Text {
  if folder == "" { name } else { "{folder}/{name}" }
}

// Sources that are seldom needed again, in about a fifth of the memory.
pub type Packed { backups: Map<Text, Size> = Map(), paths: List<Path> = [], bytes: List<u8> = [] }

pub fn Packed.new() -> Packed { Packed {} }

// Returns the id to get it back by.
pub fn Packed.add(edit self, file: Source) -> Size {
  backup = @backups.get_or_insert(file.backup.encoded(), @paths.size)
  if backup == @paths.size { @paths.push(file.backup) }

  id = @bytes.size
  io.Stat { size, modified, device, inode, .. } = file.stamp.stat
  numbers = [
    size,
    modified.seconds,
    modified.subsecond_nanos,
    device,
    inode,
    backup,
    file.name.size,
  ]
  for number in numbers { leb128.put_signed(edit @bytes, number) }
  @bytes.extend(file.name)
  id
}

// The result is good for reading, but no longer tells its hard links.
pub fn Packed.get(self, id: Size) -> Source {
  var at: Int = id, numbers = [0; 7]
  for edit number in numbers {
    number = leb128.read_signed(@bytes, edit at) else panic("an id is where a source begins")
  }

  [size, seconds, nanos, device, inode, backup, name_size] = numbers
  modified = FileTime.from_seconds(seconds, nanos)
  Source {
    backup: Frozen.of(@paths[backup]),
    name: @bytes[at..at + name_size].utf8() else panic("it was packed from a text"),
    stamp: Stamp {
      stat: io.Stat { kind: :file, size: Size(size), modified, device, inode },
      linked: none,
    },
  }
}

// An open Source.
pub type Reader { file: io.File, stat: io.Stat, pub readonly source: ProofOnly<Source> }

pub fn Source.open(self) -> Reader {
  claim if succeeds { identical(result.source, self) }

  // The file was found to have no bytes beyond its listed size.
  claim if succeeds {
    any Disk.read_at(_, at, room) returned :ok(0) { at == @size() and room.size > 0 }
  }

  file = io.open(path_in(@backup, @name))
  var beyond = [u8(0); 1]
  if read_at(file, @size(), edit beyond) > 0 { fail file.error(:changed) }

  Reader { file, stat: @stamp.stat, source: proof_only(self) }
}

// Returns how many bytes it read. `File.read_at` would hand each read from a cold disk to another
// thread.
fn read_at(file: io.File, offset: Size, edit into: [u8]) -> Size {
  match Disk.read_at(file.handle, offset, edit into) {
    :ok(count) => count
    :failed(reason) => fail file.error(reason)
  }
}

// Whether `contents` has the file's size, and agrees with every read of it so far. A proof can't
// know that a file stays the same, so claims about its bytes have this as their condition.
pub spec fn Source.holds(self, contents: [u8]) -> Bool {
  contents.size == @size()
    and every Reader.read(reader, offset, bytes) returned _ {
      if reader.source.is_same(self) { appears_at(contents, bytes, offset) }
    }
}

// Fills `into`. Fails if the file has changed since it was listed, because its parts are read at
// different times and would no longer belong together.
pub fn Reader.read(self, offset: Size, edit into: [u8]) {
  require offset + into.size <= @stat.size

  // It only succeeds with a full read, and a look at the file that finds it as it was listed.
  claim if succeeds {
    (any Disk.read_at(_, at, _) returned :ok(count) { at == offset and count == into.size })
      and (last io.File.stat returned stat and stat == @stat)
  }

  claim before io.File.stat(_) { Disk.read_at returned _ }

  count = read_at(@file, offset, edit into)
  if count < into.size or @file.stat() != @stat { fail @file.error(:changed) }
}

pub fn Source.read_all(self) -> List<u8> {
  var bytes = List.filled(@size(), u8(0))
  @open().read(0, edit bytes)
  bytes
}

// Keeps the last file that it read open, and the last bytes, since the next that are wanted are
// often the same or just after them.
pub type Window {
  file: Frozen<Source>? = none,
  reader: Reader? = none,
  buffer: List<u8> = [],
  start: Size = 0,  // The buffer begins with the file's bytes from `start` to `end`.
  end: Size = 0,
}

// Whether any bytes of `file` that it has are those of `contents`.
pub spec fn Window.agrees(self, file: Source, contents: [u8]) -> Bool {
  if @file is some(current) and current.is_same(file) {
    @start <= @end
      and @end - @start <= @buffer.size
      and appears_at(contents, @buffer[..@end - @start], @start)
      and if @reader is some(reader) { reader.source.is_same(file) }
  }
}

// A shorter read would take about as long.
const least_read = 1 << 13

pub fn Window.new() -> Window {
  claim every file: Source {
    every contents: List<u8> { result.agrees(file, contents) }
  }

  Window {}
}

// Starts from a whole file that has already been read.
pub fn Window.holding(file: Frozen<Source>, take bytes: List<u8>) -> Window {
  claim result.agrees(file, bytes)

  Window { file, end: bytes.size, buffer: bytes }
}

// After a failure, the window is of no further use.
pub fn Window.read(edit self, file: Frozen<Source>, offset: Size, size: Size) -> edit [u8]
    fails io.Error {
  @load(file, offset, size)
  @buffer[offset - @start..offset - @start + size]
}

fn Window.load(edit self, file: Frozen<Source>, offset: Size, size: Size) {
  require offset + size <= file.size()

  claim if succeeds {
    @file is some(current) and current.is_same(file) and @start <= offset and offset + size <= @end
  }

  // What it keeps is never stale, nor taken for another file's.
  claim every other: Source {
    every contents: List<u8> {
      if succeeds and other.holds(contents) and (old self).agrees(other, contents) {
        @agrees(other, contents)
      }
    }
  }

  if not (@file is some(current) and current.is_same(file)) {
    (@file, @reader, @start, @end) = (file, none, 0, 0)
  }

  if offset < @start or offset + size > @end {
    reader = @reader.take() else file.open()
    (@start, @end) = (offset, min(offset + max(size, least_read), file.size()))
    @buffer.grow_to(@end - @start, 0)
    reader.read(offset, edit @buffer[..@end - @start])
    @reader = reader
  }
}

// What tells a file or a folder from any that later takes its name. That one may get its inode too.
data Identity { device: Int, inode: Int, created: Int? }

fn Identity.of(handle: OpenFile, path: Path) -> Identity {
  details = match FileInfo.stat_of(handle) {
    :ok(details) => details
    :failed(reason) => fail io.error(path, reason)
  }

  created = match FileInfo.id_of(handle) {
    :ok(id) => id.created
    :unsupported => none
    :failed(reason) => fail io.error(path, reason)
  }

  Identity { device: details.device, inode: details.inode, created }
}

// A night's name, and the file or folder that it led to when the run began. That isn't kept open,
// since there can be more nights than a process may have open files.
pub type Backup {
  pub readonly path: Path,
  pub readonly full_path: Text,
  pub readonly is_folder: Bool,
  identity: Identity,
}

// Fails if there's no such backup, without taking the time to list it.
pub fn Backup.find(path: Path) -> Backup {
  stat = io.stat(path) else fail io.error(path, :missing)
  is_folder = stat.kind is :folder
  opened = if is_folder { io.open(path) } else { file_details.open_regular_file(path) }
  identity = Identity.of(opened.handle, path)

  // A name such as /dev/stdin can lead to an open file that no longer has a path.
  full_path = io.real_path(path) catch e {
    if file_details.metadata_of(opened).links > 0 { fail e }
    path.display()
  }

  Backup { path, full_path, is_folder, identity }
}

pub spec fn are_separate(backups: [Backup]) -> Bool {
  every later, backup in backups {
    every earlier in 0..later { backups[earlier].full_path != backup.full_path }
  }
}

// Fails if its name has come to lead to another file or folder.
pub fn Backup.check_in_place(self) { @check_identity(io.open(@path).handle) }

fn Backup.check_identity(self, opened: OpenFile) {
  if Identity.of(opened, @path) != @identity { fail io.error(@path, :changed) }
}

// An open folder of a backup.
pub type Folder { backup: Frozen<Path>, name: Text, folder: io.Folder }

// `other` is a link, a pipe, a socket or a device.
pub type Kind = file | folder | other

// `name` is a path within the backup, or is empty for its top.
pub fn Folder.open(backup: Backup, name: Str) -> Folder {
  top = io.Folder.open_to_read(backup.path)
  backup.check_identity(top.handle)

  // The backup's name may lead elsewhere by now, so this goes on from the folder that was checked.
  folder = if name == "" { top } else { top.subfolder(name) }
  Folder { backup: Frozen.of(backup.path), name, folder }
}

// Passes each entry's name and kind to `visit`, in no particular order. Most disks give the kinds
// with the names, which saves looking each one up.
pub fn Folder.each_entry(self, visit: fn(Str, Kind)) {
  entries = match FileInfo.read_folder(@folder.handle) {
    :ok(entries) => entries
    :failed(reason) => fail @folder.error("", reason)
  }

  for entry in entries {
    name = entry.text()
    kind = if entry.kind is :unknown { @details(name).kind } else { entry.kind }
    visit(name, match kind {
      :file => :file
      :folder => :folder
      :link | :pipe | :socket | :char_device | :block_device | :unknown => :other
    })
  }
}

// Looks up an entry that was listed as a file. Returns none if it turns out to be of the kind
// `other`, as it does if a device is mounted over it.
pub fn Folder.stamp(self, name: Str) -> Stamp? {
  details = @details(name)
  if details.kind is :folder { fail @folder.error(name, :changed) }
  if details.kind is not :file { return none }
  Stamp.of(details) else fail @folder.error(name, :too_large)
}

pub fn Folder.file(self, name: Str, stamp: Stamp) -> Source {
  Source { backup: @backup, name: joined(@name, name), stamp }
}

// Reads all of a file that `Folder.file` returned, and fails if it has changed since. This is
// quicker than `Source.read_all` if the system has the file in memory, and otherwise it's slower.
pub fn Folder.read_cached(self, name: Str, file: Source) -> List<u8> {
  bytes = @folder.read(name, max_bytes: file.size()) catch e {
    // That call gives up on a disk that's silent for 30 s, and a Reader doesn't.
    if e.reason is :busy { return file.read_all() }
    fail if e.reason is :too_large { @folder.error(name, :changed) } else { e }
  }

  if bytes.size != file.size() or @folder.stat(name) != file.stamp.stat {
    fail @folder.error(name, :changed)
  }

  bytes
}

fn Folder.details(self, name: Str) -> Metadata {
  file_details.metadata_in(@folder, name) else fail @folder.error(name, :missing)
}

// Whether every file and folder so far could be opened and read, and was as it had been listed.
pub spec fn nothing_failed() -> Bool {
  Folder.open never failed
    and Folder.each_entry never failed
    and Folder.stamp never failed
    and Folder.read_cached never failed
    and Source.of never failed
    and Source.open never failed
    and Reader.read never failed
}
