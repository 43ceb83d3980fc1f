// Stitches the versions of one file side by side, and follows each chunk from one to the next. A
// chunk that lasts a month is then recorded once, and not thirty times.
import ./overlaps { Overlap }
import ./ranges { Findings }
import ./stitch { Cutter }

// A chunk at `offset` in the version `first`. Each version from there to `last` has a chunk with
// the same bytes.
pub data Lasting { offset: Size, size: Size, first: Size, last: Size }

// How far one version has been stitched. Its unfinished chunk may have begun in the last overlap.
type Progress { cutter: Cutter, last_overlap: Overlap? = none }

pub type Stitcher { versions: List<Progress> }

pub fn Stitcher.new(sizes: stitch.Sizes, file_sizes: [Size]) -> Stitcher {
  Stitcher { versions: file_sizes.map(size => Progress { cutter: Cutter.new(sizes, size) }) }
}

pub fn Stitcher.is_finished(self) -> Bool {
  @versions.all(progress => progress.cutter.is_finished())
}

// Takes each version's findings for the next range, and returns the chunks that are complete at its
// `end`. Each chunk of each version is in exactly one of those that are ever returned.
pub fn Stitcher.add_range(
  edit self,
  findings: [Findings],
  start: Size,
  end: Size,
) -> List<Lasting> {
  // `earlier` has the offset of each of the previous version's chunks, and its index in `lasting`.
  var lasting = List<Lasting>(), earlier = List<(Int, Size)>()
  for version, found in findings {
    edit progress = @versions[version]
    cuts = progress.cutter.advance(found.candidates, start, end)
    var equal = List<Overlap>(), chunks = List<(Int, Size)>()
    if progress.last_overlap is some(overlap) { equal.push(overlap) }
    for overlap in found.overlaps { overlaps.add(edit equal, overlap) }

    for k in 1..cuts.size {
      (offset, chunk_size) = (cuts[k - 1], cuts[k] - cuts[k - 1])
      if continued(offset, chunk_size, equal, earlier) is some(index)
          and lasting[index].size == chunk_size {
        lasting[index].last = version
        chunks.push((offset, index))
      } else {
        chunks.push((offset, lasting.size))
        lasting.push(Lasting { offset, size: chunk_size, first: version, last: version })
      }
    }

    progress.last_overlap = equal.last()
    earlier = chunks
  }

  lasting
}

// Returns the index that goes with the earlier chunk that begins with these bytes, if it's known.
fn continued(offset: Size, size: Size, equal: [Overlap], earlier: [(Int, Size)]) -> Size? {
  overlap = try equal.get(equal.partition_point(overlap => overlap.end < offset + size))
  if overlap.start > offset { return none }

  source = offset - overlap.shift
  (start, index) = try earlier.get(earlier.partition_point(chunk => chunk.0 < source))
  if start == source { index } else { none }
}
