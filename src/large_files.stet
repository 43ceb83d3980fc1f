// Measures files on all cores. Threads search their ranges, one pass stitches the candidates as
// they arrive, and the chunks that it finds go back to the threads to be recorded.
import cores
import ./catalog { Chunk, Recorder }
import ./ledger { Nights }
import ./ranges { Findings }
import ./rules { Settings }
import ./series { Lasting, Stitcher }
import ./sources { Source }

// A file, and the nights that have it.
pub data Version { file: Frozen<Source>, nights: Nights }

// The versions of one file, oldest first.
pub type Series = List<Version>

pub fn add_version(edit versions: Series, take file: Source, night: u32) {
  // The night joins the newest version if its file is a hard link to that, and else starts another.
  spec count = old versions.size
  claim if count > 0 and file.stamp.is_hard_link_to((old versions)[count - 1].file.stamp) {
    versions.size == count
      and versions[..count - 1] == (old versions)[..count - 1]
      and versions[count - 1].file == (old versions)[count - 1].file
      and versions[count - 1].nights.all() == (old versions)[count - 1].nights.all() + [night]
  } else {
    versions.size == count + 1
      and versions[..count] == old versions
      and versions[count].file == file
      and versions[count].nights.all() == [night]
  }

  if edit versions.last() is some(previous) and file.stamp.is_hard_link_to(previous.file.stamp) {
    previous.nights.add_night(night)
  } else {
    versions.push(Version { file: Frozen.of(file), nights: Nights.of(night) })
  }
}

// `series` is an index into the list that's being measured.
data Range { series: Size, start: Size, end: Size }
data Position { series: Size, offset: Size }
data Stitched { series: Size, chunks: List<Lasting> }

type Job = search(Range) | record(Stitched)
type Outcome = searched(Range, List<Findings>) | recorded

// What has been stitched, and is waiting for a thread to record it.
port type Waiting { stitched: Deque<Stitched> = Deque() }
locked port Backlog = Waiting

pub fn Waiting.add(edit self, take stitched: Stitched) { @stitched.push_back(stitched) }
pub fn Waiting.next(edit self) -> Stitched? { @stitched.pop_front() }

// Adds all the files' chunks to the table.
pub fn measure(files: [Series], settings: Settings) {
  // No failure is swallowed.
  claim if succeeds { sources.nothing_failed() }

  all = files.flat_map(versions => versions.chunks(settings.layout.searched_versions).list())
  with Backlog = Waiting {} {
    (last, _) = cores.fold_stream(
      Position { series: 0, offset: 0 },
      // The backlog goes first, while the system still has its bytes in memory.
      (edit position) => {
        if Backlog.next() is some(stitched) { return Job.record(stitched) }
        Job.search(try next_range(all, edit position, settings))
      },
      :in_order,
      Stitcher.new(settings.rule.sizes, []),
      (take job) => run(job, all, settings),
      (edit stitcher, take outcome) => {
        :searched(range, findings) = outcome else return
        if range.start == 0 {
          check_finished(stitcher)
          stitcher = Stitcher.new(settings.rule.sizes, all[range.series].map(v => v.file.size()))
        }

        chunks = stitcher.add_range(findings, range.start, range.end)
        Backlog.add(Stitched { series: range.series, chunks })
      },
    )

    check_finished(last)
    var rest = List<Stitched>()
    while Backlog.next() is some(stitched) { rest.push(stitched) }
    _ = cores.map(rest, stitched => record(stitched.chunks, all[stitched.series], settings))
  }
}

fn check_finished(stitcher: Stitcher) {
  if not stitcher.is_finished() { panic("a file's ranges reach its end") }
}

fn next_range(all: [[Version]], edit position: Position, settings: Settings) -> Range? {
  // A range begins where the last one ended, and a file is only left once all of it is taken.
  claim every series in (old position).series..(result?.series else all.size) {
    every version in all[series] {
      version.file.size() <= if series == (old position).series { (old position).offset } else { 0 }
    }
  }

  claim if result is some(range) {
    range.start == (if range.series == (old position).series { (old position).offset } else { 0 })
      and range.start < range.end
      and position == Position { series: range.series, offset: range.end }
  }

  while all.get(position.series) is some(versions) {
    size = versions.map(version => version.file.size()).max() else 0
    start = position.offset
    if start < size {
      length = settings.layout.range_size_for(size, versions.size, settings.rule)
      position.offset = min(start + length, size)
      return Range { series: position.series, start, end: position.offset }
    }

    position = Position { series: position.series + 1, offset: 0 }
  }

  none
}

fn run(job: Job, all: [[Version]], settings: Settings) -> Outcome {
  claim if succeeds { sources.nothing_failed() }

  match job {
    :search(range) => {
      files = all[range.series].map(version => version.file)
      pattern = settings.rule.pattern
      :searched(range, ranges.search(files, range.start, range.end, pattern, settings.layout))
    }
    :record(stitched) => {
      record(stitched.chunks, all[stitched.series], settings)
      :recorded
    }
  }
}

fn record(chunks: [Lasting], versions: [Version], settings: Settings) {
  // Every chunk is added, for all the nights of the versions that it lasted through, and no others.
  claim before Recorder.add(_, added, nights) {
    chunks.get(Recorder.add.calls.size) is some(chunk)
      and chunk.first <= chunk.last < versions.size
      and added.file == versions[chunk.first].file
      and added.offset == chunk.offset
      and added.size == chunk.size
      and nights.all()
        == versions[chunk.first..=chunk.last].flat_map(version => version.nights.all())
  }

  claim if succeeds { Recorder.add.calls.size == chunks.size }

  var recorder = Recorder.new(settings)

  // Many chunks last through the same versions, and joining nights that have gaps is slow.
  var joined = List.filled(versions.size, List<Nights?>.filled(versions.size, none))
  for chunk in chunks {
    invariant every first, row in joined {
      every last, known in row {
        if known is some(nights) {
          first <= last < versions.size
            and nights.all() == versions[first..=last].flat_map(version => version.nights.all())
        }
      }
    }

    edit known = joined[chunk.first][chunk.last]
    nights = known.take() else nights_of(versions[chunk.first..=chunk.last])
    file = versions[chunk.first].file
    recorder.add(Chunk { file, offset: chunk.offset, size: chunk.size }, nights)
    known = nights
  }
}

fn nights_of(versions: [Version]) -> Nights {
  claim result.all() == versions.flat_map(version => version.nights.all())

  var nights = versions[0].nights
  for k in 1..versions.size { nights.add(versions[k].nights) }

  nights
}
