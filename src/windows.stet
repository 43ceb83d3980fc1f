// Saves opening and reading a file again for each of its chunks.
import io
import ./sources { Reader, Source }

// Keeps the last file that it read open, and the last bytes, since the next that are wanted are
// often the same or just after them.
pub type Window {
  file: Frozen<Source>? = none,
  reader: Reader? = none,
  buffer: List<u8> = [],
  start: Size = 0,  // The buffer begins with the file's bytes from `start` to `end`.
  end: Size = 0,
}

// Whether any bytes of `file` that it has are those of `contents`.
pub spec fn Window.agrees(self, file: Source, contents: [u8]) -> Bool {
  if @file is some(current) and current.is_same(file) {
    @start <= @end
      and @end - @start <= @buffer.size
      and appears_at(contents, @buffer[..@end - @start], @start)
      and if @reader is some(reader) { reader.source.is_same(file) }
  }
}

// A shorter read would take about as long.
const least_read = 1 << 13

pub fn Window.new() -> Window {
  claim every file: Source {
    every contents: List<u8> { result.agrees(file, contents) }
  }

  Window {}
}

// Starts from a whole file that has already been read.
pub fn Window.holding(file: Frozen<Source>, take bytes: List<u8>) -> Window {
  claim result.agrees(file, bytes)

  Window { file, end: bytes.size, buffer: bytes }
}

// After a failure, the window is of no further use.
pub fn Window.read(edit self, file: Frozen<Source>, offset: Size, size: Size) -> edit [u8]
    fails io.Error {
  @load(file, offset, size)
  @buffer[offset - @start..offset - @start + size]
}

fn Window.load(edit self, file: Frozen<Source>, offset: Size, size: Size) {
  require offset + size <= file.size()

  claim if succeeds {
    @file is some(current) and current.is_same(file) and @start <= offset and offset + size <= @end
  }

  // What it keeps is never stale, nor taken for another file's.
  claim every other: Source {
    every contents: List<u8> {
      if succeeds and other.holds(contents) and (old self).agrees(other, contents) {
        @agrees(other, contents)
      }
    }
  }

  if not (@file is some(current) and current.is_same(file)) {
    (@file, @reader, @start, @end) = (file, none, 0, 0)
  }

  if offset < @start or offset + size > @end {
    reader = @reader.take() else file.open()
    (@start, @end) = (offset, min(offset + max(size, least_read), file.size()))
    @buffer.grow_to(@end - @start, 0)
    reader.read(offset, edit @buffer[..@end - @start])
    @reader = reader
  }
}
