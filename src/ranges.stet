// One thread's share of the search for candidate cuts.
import ./checksum { Span }
import ./rules { Layout }
import ./sources { Source }

// Returns the candidates that follow the file's bytes from `start` to `end`.
pub fn search(
  file: Source,
  start: Size,
  end: Size,
  pattern: checksum.Pattern,
  layout: Layout,
) -> List<Span> {
  reader = file.open()
  var buffer = List.filled(min(layout.read_size, end - start) + checksum.lead_in, u8(0))
  var candidates = List<Span>()
  for at in start..end by layout.read_size {
    first = max(at - checksum.lead_in, 0)
    edit bytes = buffer[..min(at + layout.read_size, end) - first]
    reader.read(first, edit bytes)
    for span in checksum.find_candidates(bytes, at - first, pattern) {
      candidates.push(span.moved(first))
    }
  }

  candidates
}
