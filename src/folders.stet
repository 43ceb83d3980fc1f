// Walks all the nights side by side, so that each file is met together with its other versions.
import ./large_files { Series, Version }
import ./night_sets { Run, add_night, are_in_order, include }
import ./rules { Settings }
import ./small_files { Held, Measurer, Wanted }
import ./sources { Backup, Folder }

// A file or a folder, and the nights that have it.
pub data Entry { name: Text, runs: List<Run> }

// A folder's name is its path within a backup, which is empty for the top.
pub type Job = list(Entry) | measure(folder: Text, files: List<Entry>)

// What a job leaves for others to do.
pub data Leftovers { jobs: List<Job> = [], large: List<Series> = [] }

// What's in one night's backup. `skipped` counts its links, pipes, sockets and devices. `size`
// stops at the largest Size, which the survey refuses.
pub data Contents { file_count: Size = 0, size: Size = 0, skipped: Size = 0 }

// One thread's tools, and what it has met in each night.
pub type Walker { settings: Settings, measurer: Measurer, pub readonly contents: List<Contents> }

pub fn Walker.new(night_count: Size, settings: Settings) -> Walker {
  Walker {
    settings,
    measurer: Measurer.new(settings),
    contents: List.filled(night_count, Contents {}),
  }
}

pub fn Walker.run(edit self, job: Job, backups: [Backup]) -> Leftovers {
  claim if succeeds { sources.nothing_failed() }

  match job {
    :list(folder) => Leftovers { jobs: @list(folder, backups) }
    :measure(folder, files) => Leftovers { large: @measure(folder, files, backups) }
  }
}

// Whether the last files that it read had to come from the disk.
pub fn Walker.is_cold(self) -> Bool { @measurer.is_cold }

fn Walker.list(edit self, folder: Entry, backups: [Backup]) -> List<Job> {
  var files = Map<Text, List<Run>>(), subfolders = Map<Text, List<Run>>()
  for run in folder.runs {
    for night in run.first..=run.last {
      Folder.open(backups[night], folder.name).each_entry((name, kind) => match kind {
        :file => add_night(edit files.get_or_insert(name, []), night)
        :folder => add_night(edit subfolders.get_or_insert(name, []), night)
        :other => @contents[night].skipped += 1
      })
    }
  }

  // Files with neighboring names tend to be neighbors on the disk.
  var entries = files.map((name, runs) => Entry { name, runs })
  entries.sort_by(entry => entry.name[..])

  var jobs = subfolders.map((name, runs) => Job.list(Entry {
    name: sources.joined(folder.name, name),
    runs,
  }))

  for group in entries.chunks(@settings.layout.group_size) {
    jobs.push(:measure(folder.name, copy group))
  }

  jobs
}

// Measures the small files, and returns the large ones. It goes a night at a time, so that one open
// folder serves them all.
fn Walker.measure(edit self, folder_name: Str, files: [Entry], backups: [Backup]) -> List<Series> {
  var held = List<Held?>.filled(files.size, none), large = List<Series>.filled(files.size, [])
  for index, backup in backups {
    night = u32(index)
    if not files.any(entry => entry.is_in(night)) { continue }

    folder = Folder.open(backup, folder_name)
    var wanted = List<Wanted>()
    for k, entry in files {
      if not entry.is_in(night) { continue }

      stamp = folder.stamp(entry.name) else {
        @contents[night].skipped += 1
        continue
      }

      @contents[night].file_count += 1
      @contents[night].size.add_capped(stamp.size())
      if stamp.size() > @settings.layout.read_size {
        large_files.add_version(edit large[k], folder.file(entry.name, stamp), night)
      } else if not small_files.add_if_linked(edit held[k], stamp, night) {
        wanted.push(Wanted { index: k, name: entry.name, file: folder.file(entry.name, stamp) })
      }
    }

    @measurer.add_night(edit held, folder, wanted, night)
  }

  for last in take held {
    if last is some(file) { @measurer.record(file) }
  }

  large.retain(series => not series.is_empty())
  large
}

fn Entry.is_in(self, night: u32) -> Bool {
  claim if are_in_order(@runs) { result == include(@runs, night) }

  @runs.get(@runs.partition_point(run => run.last < night)) is some(run) and run.first <= night
}
