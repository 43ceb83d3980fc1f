// Reads a file, and fails if it's no longer as it was listed.
part of sources

// An open Source.
pub type Reader { file: io.File, stat: io.Stat, pub readonly source: ProofOnly<Source> }

pub fn Source.open(self) -> Reader {
  claim if succeeds { identical(result.source, self) }

  // The file was found to have no bytes beyond its listed size.
  claim if succeeds {
    any Disk.read_at(_, at, room) returned :ok(0) { at == @size() and room.size > 0 }
  }

  file = io.open(path_in(@backup, @name))
  var beyond = [u8(0); 1]
  if read_at(file, @size(), edit beyond) > 0 { fail file.error(:changed) }

  Reader { file, stat: @stamp.stat, source: proof_only(self) }
}

// Returns how many bytes it read. `File.read_at` would hand each read from a cold disk to another
// thread.
fn read_at(file: io.File, offset: Size, edit into: [u8]) -> Size {
  match Disk.read_at(file.handle, offset, edit into) {
    :ok(count) => count
    :failed(reason) => fail file.error(reason)
  }
}

// Whether `contents` has the file's size, and agrees with every read of it so far. A proof can't
// know that a file stays the same, so claims about its bytes have this as their condition.
pub spec fn Source.holds(self, contents: [u8]) -> Bool {
  contents.size == @size()
    and every Reader.read(reader, offset, bytes) returned _ {
      if reader.source.is_same(self) { appears_at(contents, bytes, offset) }
    }
}

// Fills `into`. Fails if the file has changed since it was listed, because its parts are read at
// different times and would no longer belong together.
pub fn Reader.read(self, offset: Size, edit into: [u8]) {
  require offset + into.size <= @stat.size

  // It only succeeds with a full read, and a look at the file that finds it as it was listed.
  claim if succeeds {
    (any Disk.read_at(_, at, _) returned :ok(count) { at == offset and count == into.size })
      and (last io.File.stat returned stat and stat == @stat)
  }

  claim before io.File.stat(_) { Disk.read_at returned _ }

  count = read_at(@file, offset, edit into)
  if count < into.size or @file.stat() != @stat { fail @file.error(:changed) }
}

pub fn Source.read_all(self) -> List<u8> {
  var bytes = List.filled(@size(), u8(0))
  @open().read(0, edit bytes)
  bytes
}
