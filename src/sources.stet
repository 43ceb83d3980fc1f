// The files that are being measured. This is the only module that touches the disk.
import file_details
import io

// A regular file, as it was when it was listed.
pub type Source { path: Path, stat: io.Stat }

pub fn Source.of(path: Path) -> Source {
  Source { path, stat: file_details.open_regular_file(path).stat() }
}

pub fn Source.size(self) -> Size { @stat.size }

// Fails if the file has changed since it was listed, because its parts are read at different times
// and would no longer belong together.
pub fn Source.read(self, offset: Size, size: Size) -> List<u8> {
  require offset + size <= @size()

  file = io.open(@path)
  bytes = file.read_exact(offset, size) else fail file.error(:changed)
  if file.stat() != @stat { fail file.error(:changed) }
  bytes
}
