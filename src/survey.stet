// Measures nights of backups. Threads walk the folders and measure the small files, and then work
// together on the large ones.
import cores
import io
import tasks
import ./catalog { Holders }
import ./folders { Contents, Entry, Job, Leftovers, Walker }
import ./large_files { Series }
import ./ledger { Detail, Totals }
import ./night_sets
import ./rules { Settings }
import ./shards { Table }
import ./shares { Share }
import ./sources { Backup, Source }

// There are shares only if the settings asked for every night.
pub data Survey { contents: List<Contents>, totals: Totals, shares: List<Share>? = none }

// The backups have to be given oldest first.
pub fn measure(backups: [Backup], settings: Settings) -> Survey {
  proved require sources.are_separate(backups)

  // No failure is swallowed here. `walk` has its own claim.
  claim if succeeds {
    Jobs.new never failed
      and large_files.measure never failed
      and Backup.check_in_place never failed
  }

  // All of the nights' sizes can be added up.
  claim if succeeds { result.contents.sum(night => night.size) < Size.largest() }

  claim if succeeds and result.shares is some(found) { shares.have_ordered_runs(found) }

  var table = shards.empty()
  jobs = Jobs.new(backups, settings.layout.large_backlog, settings.detail)
  with Table = edit table, Holders = sources.Packed.new(), Agenda = take jobs {
    var contents = List<Contents>()
    while not Agenda.is_empty() {
      least = if Agenda.begin_round() { settings.layout.cold_threads } else { 1 }
      cores.each(max(cores.count(), least), _ => walk(backups, settings))
      contents = Agenda.contents()
      check_total_size(contents, backups)
      large_files.measure(Agenda.take_large(), settings)
    }

    for backup in backups { backup.check_in_place() }

    Survey {
      contents,
      totals: shards.totals(backups.size),
      shares: if settings.detail is :every_night { shards.all_shares() } else { none },
    }
  }
}

// Fails for the night that takes the total past what can be counted, as sparse files can.
fn check_total_size(contents: [Contents], backups: [Backup]) {
  claim if succeeds { contents.sum(night => night.size) < Size.largest() }

  var total = 0
  for night, counted in contents {
    invariant total == contents[..night].sum(earlier => earlier.size) and total < Size.largest()

    total += counted.size
    if total >= Size.largest() { fail io.error(backups[night].path, :too_large) }
  }
}

fn walk(backups: [Backup], settings: Settings) {
  // No failure is swallowed. `cores.each` passes it on from here, which is only tested.
  claim if succeeds { sources.nothing_failed() }

  var walker = Walker.new(backups.size, settings)

  // The others are canceled when one thread fails.
  while not tasks.is_canceled() and job_ended.wait_for_item(() => Agenda.next()) is :ok(:run(job)) {
    leftovers = walker.run(job, backups)
    Agenda.finish(leftovers, walker.is_cold())
  }

  Agenda.add_contents(walker.contents)
}

const job_ended = tasks.Notify.new()

// A busy machine can make a few jobs slow, but only the disk slows this many in a row.
const cold_jobs_to_add_threads = 16

type Turn = run(Job) | stop

// The newest job goes first, so that few folders are listed and not yet measured.
type Jobs {
  waiting: List<Job>,
  running: Size = 0,
  large: List<Series>,
  large_versions: Size = 0,
  large_backlog: Size,
  cold_jobs: Size = 0,
  is_cold_round: Bool = false,
  counted: List<Contents>,
}

locked port Agenda = Jobs {
  begin_round,
  next,
  finish,
  take_large,
  add_contents,
  is_empty,
  contents,
}

// The nights that are folders begin the walk, and those that are files are versions of one.
fn Jobs.new(backups: [Backup], large_backlog: Size, detail: Detail) -> Jobs {
  claim if succeeds { sources.nothing_failed() }

  var runs = List<night_sets.Run>()
  var single: Series = []
  var counted = List.filled(backups.size, Contents {})
  for night, backup in backups {
    if backup.is_folder {
      night_sets.add_night(edit runs, u32(night))
    } else {
      file = Source.of(backup.path)
      counted[night] = Contents { file_count: 1, size: file.size() }
      large_files.add_version(edit single, file, u32(night), detail)
    }
  }

  Jobs { waiting: [:list(Entry { name: "", runs })], large: [single], large_backlog, counted }
}

// Returns whether the round is to have the threads for a cold disk.
fn Jobs.begin_round(edit self) -> Bool {
  @is_cold_round = @is_cold()
  @is_cold_round
}

fn Jobs.is_cold(self) -> Bool { @cold_jobs >= cold_jobs_to_add_threads }

// Returns none if the thread has to wait for another's job, which may lead to more.
fn Jobs.next(edit self) -> Turn? {
  if @large_versions >= @large_backlog or (@is_cold() and not @is_cold_round) { return :stop }

  job = @waiting.pop() else return if @running == 0 { :stop } else { none }
  @running += 1
  :run(job)
}

fn Jobs.finish(edit self, take leftovers: Leftovers, was_cold: Bool) {
  Leftovers { jobs, large } = take leftovers
  @running -= 1
  if not @is_cold() {
    @cold_jobs = if was_cold { @cold_jobs + 1 } else { 0 }
  }

  @large_versions += large.sum(series => series.size)
  @large.append(large)
  @waiting.append(jobs)
  job_ended.wake_all()
}

fn Jobs.take_large(edit self) -> List<Series> {
  @large_versions = 0
  replace(edit @large, [])
}

fn Jobs.add_contents(edit self, contents: [Contents]) {
  for night, more in contents {
    @counted[night].file_count += more.file_count
    @counted[night].size.add_capped(more.size)
    @counted[night].skipped += more.skipped
  }
}

fn Jobs.is_empty(self) -> Bool { @waiting.is_empty() }
fn Jobs.contents(self) -> List<Contents> { @counted }
