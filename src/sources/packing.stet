// Keeps sources that are seldom needed again, in about a fifth of the memory.
part of sources

pub type Packed { backups: Map<Text, Size> = Map(), paths: List<Path> = [], bytes: List<u8> = [] }

pub fn Packed.new() -> Packed { Packed {} }

// Returns the id to get it back by.
pub fn Packed.add(edit self, file: Source) -> Size {
  backup = @backups.get_or_insert(file.backup.encoded(), @paths.size)
  if backup == @paths.size { @paths.push(file.backup) }

  id = @bytes.size
  io.Stat { size, modified, device, inode, .. } = file.stamp.stat
  numbers = [
    size,
    modified.seconds,
    modified.subsecond_nanos,
    device,
    inode,
    backup,
    file.name.size,
  ]
  for number in numbers { leb128.put_signed(edit @bytes, number) }
  @bytes.extend(file.name)
  id
}

// The result is good for reading, but no longer tells its hard links.
pub fn Packed.get(self, id: Size) -> Source {
  var at: Int = id, numbers = [0; 7]
  for edit number in numbers {
    number = leb128.read_signed(@bytes, edit at) else panic("an id is where a source begins")
  }

  [size, seconds, nanos, device, inode, backup, name_size] = numbers
  modified = FileTime.from_seconds(seconds, nanos)
  Source {
    backup: Frozen.of(@paths[backup]),
    name: @bytes[at..at + name_size].utf8() else panic("it was packed from a text"),
    stamp: Stamp {
      stat: io.Stat { kind: :file, size: Size(size), modified, device, inode },
      linked: none,
    },
  }
}
