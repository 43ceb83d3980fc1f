// Measures files on all cores. Threads search their ranges, one pass stitches the candidates as
// they arrive, and the chunks that it finds go back to the threads to be recorded.
import cores
import ./catalog { Recorder }
import ./checksum { Span }
import ./ranges
import ./rules { Settings }
import ./shards { Nights, Place }
import ./sources { Source }
import ./stitch

// A file, and the nights that have it.
pub data Version { file: Frozen<Source>, nights: Nights }

// `file` is an index into the list that's being measured.
data Range { file: Size, start: Size, end: Size }
data Position { file: Size, offset: Size }
data Stitched { file: Size, cuts: List<Int> }

type Job = search(Range) | record(Stitched)
type Outcome = searched(Range, List<Span>) | recorded

// What has been stitched, and is waiting for a thread to record it.
port type Waiting { stitched: Deque<Stitched> = Deque() }
locked port Backlog = Waiting

pub fn Waiting.add(edit self, take stitched: Stitched) { @stitched.push_back(stitched) }
pub fn Waiting.next(edit self) -> Stitched? { @stitched.pop_front() }

// Adds the files' chunks to the table.
pub fn measure(files: [Version], settings: Settings) {
  with Backlog = Waiting {} {
    _ = cores.fold_stream(
      Position { file: 0, offset: 0 },
      // The backlog goes first, while the system still has its bytes in memory.
      (edit position) => {
        if Backlog.next() is some(stitched) { return Job.record(stitched) }
        Job.search(try next_range(files, edit position, settings))
      },
      :in_order,
      Size(0),
      (take job) => run(job, files, settings),
      (edit last_cut, take outcome) => {
        :searched(range, candidates) = outcome else return
        size = files[range.file].file.size()
        from = if range.start == 0 { 0 } else { last_cut }
        cuts = stitch.boundaries(candidates, settings.rule.sizes, from, range.end, size)
        last_cut = cuts[cuts.size - 1]
        Backlog.add(Stitched { file: range.file, cuts })
      },
    )

    var rest = List<Stitched>()
    while Backlog.next() is some(stitched) { rest.push(stitched) }
    _ = cores.map(rest, stitched => record(stitched, files, settings))
  }
}

fn next_range(files: [Version], edit position: Position, settings: Settings) -> Range? {
  while position.offset == (try files.get(position.file)).file.size() {
    position = Position { file: position.file + 1, offset: 0 }
  }

  size = files[position.file].file.size()
  start = position.offset
  position.offset = min(start + settings.layout.range_size_for(size, settings.rule), size)
  Range { file: position.file, start, end: position.offset }
}

fn run(job: Job, files: [Version], settings: Settings) -> Outcome {
  match job {
    :search(range) => {
      file = [files[range.file].file]
      pattern = settings.rule.pattern
      :searched(
        range,
        ranges.search(file, range.start, range.end, pattern, settings.layout)[0].candidates,
      )
    }
    :record(stitched) => {
      record(stitched, files, settings)
      :recorded
    }
  }
}

fn record(stitched: Stitched, files: [Version], settings: Settings) {
  var recorder = Recorder.new(settings)
  version = files[stitched.file]
  for k in 1..stitched.cuts.size {
    offset = stitched.cuts[k - 1]
    recorder.add(Place { file: version.file, offset }, stitched.cuts[k] - offset, version.nights)
  }
}
