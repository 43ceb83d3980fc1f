// Measures nights of backups. Threads walk the folders and measure the small files, and then work
// together on the large ones.
import cores
import io
import tasks
import ./catalog { Holders }
import ./folders { Contents, Entry, Job, Leftovers, Walker }
import ./large_files { Series }
import ./ledger { Totals }
import ./night_sets
import ./rules { Settings }
import ./shards { Table }
import ./shares { Share }
import ./sources { Backup, Source }

// What's in each night, and the sums of their chunks' sizes.
pub data Survey<Sums> { contents: List<Contents>, sums: Sums }

// Measures for an estimate. The backups have to be given oldest first.
pub fn measure_totals(backups: [Backup], settings: Settings) -> Survey<Totals> {
  proved require sources.are_separate(backups)
  claim if succeeds { record_all returned result.contents }

  // The totals don't need histories, which would take a third more memory or worse.
  claim shards.empty_with_histories never called

  var table = shards.empty()
  with Table = edit table {
    contents = record_all(backups, settings)
    Survey { contents, sums: shards.totals(backups.size) }
  }
}

// Measures for a rotation, which has to know every night that has each chunk.
pub fn measure_shares(backups: [Backup], settings: Settings) -> Survey<List<Share>> {
  proved require sources.are_separate(backups)
  claim if succeeds { record_all returned result.contents }
  claim if succeeds { shares.have_ordered_runs(result.sums) }

  var table = shards.empty_with_histories()
  with Table = edit table {
    contents = record_all(backups, settings)
    Survey { contents, sums: shards.all_shares() }
  }
}

// Adds every night's chunks to the table.
fn record_all(backups: [Backup], settings: Settings) -> List<Contents> {
  // No failure is swallowed here. `walk` has its own claim.
  claim if succeeds {
    Jobs.new never failed
      and large_files.measure never failed
      and Backup.check_in_place never failed
  }

  // All of the nights' sizes can be added up.
  claim if succeeds { result.sum(night => night.size) < Size.largest() }

  jobs = Jobs.new(backups, settings.layout.large_backlog)
  with Holders = sources.Packed.new(), Agenda = take jobs {
    var contents = List<Contents>()
    while not Agenda.is_empty() {
      least = if Agenda.begin_round() { settings.layout.cold_threads } else { 1 }
      cores.each(max(cores.count(), least), _ => walk(backups, settings))
      contents = Agenda.contents()
      check_total_size(contents, backups)
      large_files.measure(Agenda.take_large(), settings)
    }

    for backup in backups { backup.check_in_place() }

    contents
  }
}

// Fails for the night that takes the total past what can be counted, as sparse files can.
fn check_total_size(contents: [Contents], backups: [Backup]) {
  claim if succeeds { contents.sum(night => night.size) < Size.largest() }

  var total = 0
  for night, counted in contents {
    invariant total == contents[..night].sum(earlier => earlier.size) and total < Size.largest()

    total += counted.size
    if total >= Size.largest() { fail io.error(backups[night].path, :too_large) }
  }
}

fn walk(backups: [Backup], settings: Settings) {
  // No failure is swallowed. `cores.each` passes it on from here, which is only tested.
  claim if succeeds { sources.nothing_failed() }

  var walker = Walker.new(backups.size, settings)

  // The others are canceled when one thread fails.
  while not tasks.is_canceled() and job_ended.wait_for_item(() => Agenda.next()) is :ok(:run(job)) {
    leftovers = walker.run(job, backups)
    Agenda.finish(leftovers, walker.is_cold())
  }

  Agenda.add_contents(walker.contents)
}

const job_ended = tasks.Notify.new()

// A busy machine can make a few jobs slow, but only the disk slows this many in a row.
const cold_jobs_to_add_threads = 16

type Turn = run(Job) | stop

// The newest job goes first, so that few folders are listed and not yet measured.
type Jobs {
  waiting: List<Job>,
  running: Size = 0,
  large: List<Series>,
  large_versions: Size = 0,
  large_backlog: Size,
  cold_jobs: Size = 0,
  is_cold_round: Bool = false,
  counted: List<Contents>,
}

locked port Agenda = Jobs {
  begin_round,
  next,
  finish,
  take_large,
  add_contents,
  is_empty,
  contents,
}

// The nights that are folders begin the walk, and those that are files are versions of one.
fn Jobs.new(backups: [Backup], large_backlog: Size) -> Jobs {
  claim if succeeds { sources.nothing_failed() }

  var runs = List<night_sets.Run>()
  var single: Series = []
  var counted = List.filled(backups.size, Contents {})
  for night, backup in backups {
    if backup.is_folder {
      night_sets.add_night(edit runs, u32(night))
    } else {
      file = Source.of(backup.path)
      counted[night] = Contents { file_count: 1, size: file.size() }
      large_files.add_version(edit single, file, u32(night))
    }
  }

  Jobs { waiting: [:list(Entry { name: "", runs })], large: [single], large_backlog, counted }
}

// Returns whether the round is to have the threads for a cold disk.
fn Jobs.begin_round(edit self) -> Bool {
  @is_cold_round = @is_cold()
  @is_cold_round
}

fn Jobs.is_cold(self) -> Bool { @cold_jobs >= cold_jobs_to_add_threads }

// Returns none if the thread has to wait for another's job, which may lead to more.
fn Jobs.next(edit self) -> Turn? {
  if @large_versions >= @large_backlog or (@is_cold() and not @is_cold_round) { return :stop }

  job = @waiting.pop() else return if @running == 0 { :stop } else { none }
  @running += 1
  :run(job)
}

fn Jobs.finish(edit self, take leftovers: Leftovers, was_cold: Bool) {
  Leftovers { jobs, large } = take leftovers
  @running -= 1
  if not @is_cold() {
    @cold_jobs = if was_cold { @cold_jobs + 1 } else { 0 }
  }

  @large_versions += large.sum(series => series.size)
  @large.append(large)
  @waiting.append(jobs)
  job_ended.wake_all()
}

fn Jobs.take_large(edit self) -> List<Series> {
  @large_versions = 0
  replace(edit @large, [])
}

fn Jobs.add_contents(edit self, contents: [Contents]) {
  for night, more in contents {
    @counted[night].file_count += more.file_count
    @counted[night].size.add_capped(more.size)
    @counted[night].skipped += more.skipped
  }
}

fn Jobs.is_empty(self) -> Bool { @waiting.is_empty() }
fn Jobs.contents(self) -> List<Contents> { @counted }
