// Lists a backup's folders, and looks up the files in them.
part of sources

// An open folder of a backup.
pub type Folder { backup: Frozen<Path>, name: Text, folder: io.Folder }

// `other` is a link, a pipe, a socket or a device.
pub type Kind = file | folder | other

// `name` is a path within the backup, or is empty for its top.
pub fn Folder.open(backup: Backup, name: Str) -> Folder {
  top = io.Folder.open_to_read(backup.path)
  backup.check_identity(top.handle)

  // The backup's name may lead elsewhere by now, so this goes on from the folder that was checked.
  folder = if name == "" { top } else { top.subfolder(name) }
  Folder { backup: Frozen.of(backup.path), name, folder }
}

// Passes each entry's name and kind to `visit`, in no particular order. Most disks give the kinds
// with the names, which saves looking each one up.
pub fn Folder.each_entry(self, visit: fn(Str, Kind)) {
  entries = match FileInfo.read_folder(@folder.handle) {
    :ok(entries) => entries
    :failed(reason) => fail @folder.error("", reason)
  }

  for entry in entries {
    name = entry.text()
    kind = if entry.kind is :unknown { @details(name).kind } else { entry.kind }
    visit(name, match kind {
      :file => :file
      :folder => :folder
      :link | :pipe | :socket | :char_device | :block_device | :unknown => :other
    })
  }
}

// Looks up an entry that was listed as a file. Returns none if it turns out to be of the kind
// `other`, as it does if a device is mounted over it.
pub fn Folder.stamp(self, name: Str) -> Stamp? {
  details = @details(name)
  if details.kind is :folder { fail @folder.error(name, :changed) }
  if details.kind is not :file { return none }
  Stamp.of(details) else fail @folder.error(name, :too_large)
}

pub fn Folder.file(self, name: Str, stamp: Stamp) -> Source {
  Source { backup: @backup, name: joined(@name, name), stamp }
}

// Reads all of a file that `Folder.file` returned, and fails if it has changed since. This is
// quicker than `Source.read_all` if the system has the file in memory, and otherwise it's slower.
pub fn Folder.read_cached(self, name: Str, file: Source) -> List<u8> {
  bytes = @folder.read(name, max_bytes: file.size()) catch e {
    // That call gives up on a disk that's silent for 30 s, and a Reader doesn't.
    if e.reason is :busy { return file.read_all() }
    fail if e.reason is :too_large { @folder.error(name, :changed) } else { e }
  }

  if bytes.size != file.size() or @folder.stat(name) != file.stamp.stat {
    fail @folder.error(name, :changed)
  }

  bytes
}

fn Folder.details(self, name: Str) -> Metadata {
  file_details.metadata_in(@folder, name) else fail @folder.error(name, :missing)
}
