import file_details
import io
import system { FakeDisk }
import unix
import ./fixtures
import ./plain
import ./rules { Layout }

with Fs, Disk, FileInfo, FileControl = FakeDisk.new()

const fixed_size = plain.Rule { min: 4, max: 4, bits: 1, pattern: 0 }

fn save(nights: [List<List<u8>>]) -> List<Backup> {
  for night, files in nights { _ = fixtures.save("night{night}", files) }
  List.filled_by(nights.size, night => Backup.find("./night{night}"))
}

fn totals_of(nights: [List<List<u8>>], rule: plain.Rule, layout: Layout, mask: u64) -> Totals {
  measure_totals(save(nights), fixtures.settings(rule, layout, mask)).sums
}

fn one_file_a_night(texts: [Str]) -> List<List<List<u8>>> { texts.map(text => [copy text.bytes]) }

table Collisions | mask: u64 {
  rare           | 0xffff_ffff_ffff_ffff
  common         | 0x3_0000_0003
}

test "the totals are those of a set of every chunk's bytes" (
  parts: plain.FilesByNight,
  small: plain.SmallRule,
  layout: fixtures.SmallLayout,
  collisions: Collisions,
) {
  nights = parts.map(files => files.map(file => plain.contents(file)))
  expect totals_of(nights, small.rule(), layout.layout(), collisions.mask)
    == fixtures.plain_totals(nights, small.rule())
}

// A night is one file, or a tree whose names often come in other nights, perhaps as another kind.
type Shape = single(plain.Parts) | tree(Leaves)
type Shapes = List<Shape> where 1 <= it.size <= 5
type Leaves = List<(Leaf, plain.Part)> where it.size <= 5

table Leaf | folder: Str | file: Str {
  a        | ""          | "a"
  b        | ""          | "b"
  a_a      | "a/"        | "a"
  a_b      | "a/"        | "b"
  c_c_a    | "c/c/"      | "a"
}

// Saves a night, and returns its files' bytes.
fn save_backup(backup: Shape, path: Path) -> List<List<u8>> {
  match backup {
    :single(parts) => {
      io.save(path, plain.contents(parts), durable: false)
      [plain.contents(parts)]
    }
    :tree(leaves) => {
      top = io.Folder.open_or_create(path)
      var files = Map.of(leaves, ((leaf, part)) => (leaf, plain.contents([part])))
      if files.has(:a) { files.retain((leaf, _) => leaf.folder != "a/") }
      for leaf, bytes in files {
        if leaf.folder != "" { top.make_folders(leaf.folder.trim_suffix("/")) }
        top.save(leaf.folder + leaf.file, bytes)
      }

      files.values()
    }
  }
}

test "every file of every night is counted once, whatever the nights' shapes" (
  backups: Shapes,
  small: plain.SmallRule,
  layout: fixtures.SmallLayout,
) {
  paths: List<Path> = List.filled_by(backups.size, night => "./night{night}")
  nights = List.filled_by(backups.size, night => save_backup(backups[night], paths[night]))
  expect measure_totals(paths.map(Backup.find), fixtures.settings(small.rule(), layout.layout()))
    == Survey {
      contents: nights.map(files => Contents {
        file_count: files.size,
        size: files.sum(f => f.size),
      }),
      sums: fixtures.plain_totals(nights, small.rule()),
    }
}

test "hard links count as separate files with equal bytes" {
  nights = one_file_a_night(["aaaabbbb", "aaaabbbb", "ccccbbbb", "ccccbbbb", "aaaabbbb"])
  backups = save(nights)
  for (from, to) in [(0, 1), (2, 3), (0, 4)] {
    io.remove("./night{to}/0")
    file_details.make_hard_link("./night{from}/0", "./night{to}/0")
  }

  settings = fixtures.settings(fixed_size, Layout { read_size: each(3, 100) })
  expect measure_totals(backups, settings) == Survey {
    contents: List.filled(5, Contents { file_count: 1, size: 8 }),
    sums: fixtures.plain_totals(nights, fixed_size),
  }
}

test "when every fingerprint is the same, only equal bytes are duplicates" {
  nights = one_file_a_night(["aaaabbbbaaaaccccbbbb", "ccccdddd", "ddddbbbb"])
  layout = Layout { read_size: each(1, 3, 100), range_size: each(1, 100) }
  expect totals_of(nights, fixed_size, layout, mask: 0)
    == Totals { stored: [0, 12, 16, 16], freeable: [0, 4, 8, 16] }
}

test "one different byte, anywhere in a chunk that spans ranges, makes it new" {
  changed: Str = each("Xbcd", "aXcd", "abXd", "abcX")
  layout = Layout { read_size: each(1, 2, 3), range_size: each(1, 2, 3) }
  expect totals_of(one_file_a_night(["abcd", changed]), fixed_size, layout, mask: 0)
    == Totals { stored: [0, 4, 8], freeable: [0, 4, 8] }
}

test "an insertion costs only the chunks around it" {
  before = plain.noise(1, 20_000)
  after = before[..5000] + plain.noise(2, 7) + before[5000..]
  rule = plain.Rule { min: 32, max: 512, bits: 7, pattern: 1 }
  stored = totals_of([[before], [after]], rule, Layout {}, Collisions.rare.mask).stored
  expect stored[1] == 20_000 and 7 <= stored[2] - stored[1] <= 1024
}

test "whatever the disk does, and in any order of threads, the totals are right or there are none" {
  texts: List<List<Text>> = [["aaaabbbbaaaacccc", "cccc"], ["ccccdddd", "cccc"], ["ddddbbbb"]]
  nights = texts.map(files => files.map(text => copy text.bytes))
  backups = save(nights)
  layout = Layout { read_size: each(3, 8), range_size: 6, group_size: 1, large_backlog: 1 }
  settings = fixtures.settings(fixed_size, layout, mask: 1)
  simulate(() => {
    measured = measure_totals(backups, settings) catch _ { return }
    expect measured.sums == Totals { stored: [0, 12, 16, 16], freeable: [0, 4, 8, 16] }
  })
}

test "the walk starts again with more threads once the disk has slowed many jobs in a row" {
  var jobs = Jobs.new([], large_backlog: 100)
  expect not jobs.begin_round()
  for was_cold in [true, true, false] + List.filled(cold_jobs_to_add_threads, true) {
    some(:run(job)) = jobs.next() else panic("there's a job, and no reason to stop yet")
    jobs.finish(Leftovers { jobs: [job] }, was_cold)
  }

  expect jobs.next() is some(:stop)
  expect jobs.begin_round()
  expect jobs.next() is some(:run(_))
}

test "no file is lost or counted twice when the walk starts again for a cold disk" {
  files = List.filled_by(2 * cold_jobs_to_add_threads + 8, k => plain.noise(u64(k % 20), 8))
  nights = [files, files[..30].reversed()]
  backups = save(nights)

  // Each file is timed by two looks at the clock, and seems to take a second.
  start = Clock.monotonic()
  for k in 0..2 * (files.size + 30) { Clock.monotonic.answer_next(start + 1s * k) }

  measured = measure_totals(backups, fixtures.settings(fixed_size, Layout { group_size: 1 }))
  expect Agenda.begin_round returned true
  expect measured.contents.map(night => night.file_count) == [files.size, 30]
  expect measured.sums == fixtures.plain_totals(nights, fixed_size)
}

test "an entry is looked up if the listing gives no kind, and a link is never read as a file" {
  backups = save(one_file_a_night(["aaaabbbb"]))
  file_details.make_symlink("0", "./night0/link")
  FileInfo.read_folder.answer_next(:ok([
    unix.Entry { name: copy "0".bytes, kind: :unknown },
    unix.Entry { name: copy "link".bytes, kind: each(:unknown, :file) },
  ]))

  expect measure_totals(backups, fixtures.settings(fixed_size, Layout {})).contents
    == [Contents { file_count: 1, size: 8, skipped: 1 }]
}

test "no file is measured by its listed size alone" (size: u8, layout: fixtures.SmallLayout) {
  backups = save([[plain.noise(1, size)]])
  Fs.read.answer_next(:failed(:denied))
  Disk.read_at.answer_next(:failed(:denied))
  settings = fixtures.settings(fixed_size, layout.layout())
  expect measure_totals(backups, settings) fails io.Error { reason: :denied, .. }
}

// Returns the shares in the plain version's form.
fn sizes_by_users(backups: [Backup], settings: Settings) -> Map<List<Int>, Int> {
  measured = measure_shares(backups, settings)
  var sizes = Map<List<Int>, Int>()
  for share in measured.sums {
    users = share.runs.flat_map(run => List.filled_by(run.last - run.first + 1, k => run.first + k))
    sizes.get_or_insert(users, 0) += share.size
  }

  sizes
}

test "each chunk is shared by just the nights that have it, whatever the nights' shapes" (
  backups: Shapes,
  small: plain.SmallRule,
  layout: fixtures.SmallLayout,
  collisions: Collisions,
) {
  paths: List<Path> = List.filled_by(backups.size, night => "./night{night}")
  nights = List.filled_by(backups.size, night => save_backup(backups[night], paths[night]))
  expect sizes_by_users(
    paths.map(Backup.find),
    fixtures.settings(small.rule(), layout.layout(), collisions.mask),
  ) == plain.sizes_by_users(nights, small.rule())
}

test "a file that comes back, as a copy or a hard link, isn't shared by the nights in between" {
  file = copy "aaaabbbb".bytes
  backups = save([[file], [], [file], [], [copy "aaaacccc".bytes]])
  if each(false, true) {
    io.remove("./night2/0")
    file_details.make_hard_link("./night0/0", "./night2/0")
  }

  layout = Layout { read_size: each(4, 100), probe_size: 2 }
  expect sizes_by_users(backups, fixtures.settings(fixed_size, layout))
    == Map.of_pairs([([0, 2, 4], 4), ([0, 2], 4), ([4], 4)])
}

test "whatever the disk does, and in any order of threads, the shares are right or there are none" {
  texts: List<List<Text>> = [["aaaabbbbcccc", "dddd"], ["cccc"], ["ddddeeeeeeee", "bbbb", "dddd"]]
  backups = save(texts.map(files => files.map(text => copy text.bytes)))
  layout = Layout { read_size: each(3, 8), range_size: 6, group_size: 1, large_backlog: 1 }
  simulate(() => {
    sizes = sizes_by_users(backups, fixtures.settings(fixed_size, layout, mask: 1)) catch _ {
      return
    }

    expect sizes == Map.of_pairs([([0], 4), ([0, 1], 4), ([0, 2], 8), ([2], 4)])
  })
}
