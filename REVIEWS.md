# Reviews
Each is about the commit that it names. README.md and NOTES.md say what holds today.

## 2027-01-08, at 7d38c0f
One bug, which needs a night to be replaced during a run. No wrong figure on nights that stay put.

### Bug: a night that's replaced during a run can give a false "That fits"
The input is a `latest` link that a backup job moves to the next night while the command runs:

    mkdir -p mon/sub tue/sub
    truncate -s 200K $(seq -f mon/f%g 20000) $(seq -f tue/f%g 20000)
    head -c 5MB /dev/urandom > mon/sub/db
    head -c 5MB /dev/urandom > tue/db
    ln -s mon latest
    (sleep 0.2; ln -sfn tue latest) &
    backup-chunks estimate latest --drive 1MB --exact -j 1 --output report.txt

**The right answer** is an error and exit 2, with the earlier report kept (NOTES.md, rules 5 and 6).
The figures for either night would do too: each has 20,001 files and needs 5,204,800 bytes, so
neither fits, and the exit code is 1.

**The program** counted 20,000 files and 204,800 bytes, said "That fits in 1,000,000 bytes", saved
that over the earlier report, and exited with 0, with no warning. It did so in six runs of six, and
gave the same figures in three of three without `-j` and `--output`.

Renaming folders does it too, as when a job moves `daily.0` to `daily.1` and puts a new night in its
place, with the same file names in each. Five runs of eight gave an error. The other three exited
with 0, and gave `daily.0` about 1.6 MB, though it had 1.2 MB before and 3.2 MB after.

README.md asks that nights stay unchanged, but its limits only name two changes that go unnoticed:
an edit that keeps a file's size and time, and an added file. Here no file is edited or added.

### For the owner to decide
Each of these was seen, and is deliberate or named as a limit, but could hurt.
- **`--output` replaces any file that isn't in a night that was given.** If its name is forgotten,
  as in `estimate --output mon.tar tue.tar`, the backup mon.tar becomes a report, with exit 0. The
  ticket only asks to replace "an earlier report". Should other files be refused?
- **A report that's kept beside the nights can stop the next one.** `estimate backups/* --output
  backups/report.txt` works once. From then on the shell passes the report as a night, and each run
  measures everything, exits with 3 and leaves the first report. This bears on NOTES.md's question.
- **Some changes to a file during a run go unnoticed.** One is an edit that keeps its size and time,
  as README.md says. Another is any change after its last read: a file that grew by 5 MB then was
  still said to fit in 1 MB. Should a run end by looking at the files again?
- **"That fits" leaves no room for overhead,** and only README.md says so. 20,000 tiny files that
  take 79 MB on this disk are said to fit in 1 MB. Should the report say it too?
- **Exit 3 doesn't always mean that the old report is there.** If the disk fails just after the
  rename, the error says "can't save", and the file has the whole new report.

### What was tried, and was right
- About 3,200 random sets of up to 140 nights, against a separate single-pass model: `cuts`, each
  figure in the tables of `estimate` and `rotate`, their advice, their exit codes, and saved against
  printed reports. They had runs of zeros, repeating fillers, shifted bytes, sizes around 256 KiB,
  hard links, files that come back, names that aren't UTF-8, and nights repeated or out of order.
- About 1,600 runs with an error or a kill injected at each kind of file call in turn. The file was
  always the old report or the whole right one, and exit 0 always meant the new one.
- About 50 odd `--output` paths: links, loops, devices, `..`, long names and paths into a night.
- One night inside another, pipes, /proc, and the edges of sizes, `--plan`, `--keep` and `-j`.
- A large file cut short, grown, touched, removed or replaced while it's read. Each gave exit 2.
- 40 GiB of zeros (12 s), 1 GiB chunks, 3,650 nights, 300,000 files in a folder and folders 1,500
  deep (2 s or less each).

Not tried: a cold or spinning disk, a real power cut, a user other than root, and the limits on a
second mount, a disk that ignores case, and FAT, since the review could make no mounts.

## 2027-01-08, second review, at e183496
No new bug. This looked where the review above didn't. The code hasn't changed since, so its bug is
still open.

### For the owner to decide
Each of these was seen, and follows the rules as they're written, but could hurt. The first three
use two nights, bk/01 and bk/02, each with a different 1 MB of random bytes.
- **An empty night counts as a good backup,** as after a failed job or with a disk that isn't
  mounted. With an empty bk/03, `estimate bk/* --drive 900kB` says "Dropping 2 nights, oldest first,
  would leave 0 B, which fits". Following that deletes every real backup. `estimate bk/03 --drive
  900kB` says "That fits", with exit 0. Should an empty night get a warning or an error?
- **A `latest` link among the nights can make a plan fit.** `estimate bk/* --plan 30 --drive 20MB`
  predicts 30.0 MB and exits with 1. After `ln -s 02 bk/latest`, it predicts 15.5 MB, says "That
  fits" and exits with 0, since the link counts as a night with no growth. Should the report say
  when two nights are the same folder?
- **`rotate` says "That fits" before its tiers have filled.** `rotate bk/* --keep 7,4x7,12x28
  --drive 3MB` exits with 0, though at that rate the drive overflows on night 4. Should the report
  say that the rotation will go on growing?
- **The shell's order is taken as oldest first.** For night1 to night11, of 1 MB each, `estimate
  night* --drive 8MB` advises dropping three, "oldest first". In its table those are night1, night10
  and night11, two of which are the newest. Should README.md warn of this?
- **A sparse file's holes are all read.** A disk image of 500 GB that takes 8 KB on disk took 95 s,
  and 345 s of processor time. That keeps up with a fast disk, but should holes be skipped?
- **Hard links are read again unless they have the same path.** Thirty nights of one 250 MB file
  took 0.03 s when each link was named db, and 1.05 s as db-01 to db-30. README.md says that renamed
  files take two or three times as long, which leaves this case out. One night with 200 links to a
  256 MiB file took 8.6 s. Should links be known under any name?

### What was tried, and was right
- 250 runs sent one of ten signals at a random moment, and three paused for 65 s. The file was
  always the old report or the whole right one.
- Files dropped from the page cache, and 70 nights with about 69,000 versions of small and large
  files, against known totals, on one to four cores. 3,000 short runs, twelve at a time, all agreed.
- Permissions, with root's capabilities dropped: unreadable files and folders, even empty ones, gave
  exit 2. A read-only report or folder gave exit 3, and kept the old report.
- A replaced report kept its owner, group, mode, ACL and attributes. An `flock` on it or its folder,
  and a lease on a backup's file, held nothing up.
- The report's folder made, moved, replaced or relinked during a run, and the report turned into a
  link to a night, which was refused. So were paths into a night through /proc/self and /dev/..
- A backup job making and removing hard links to the nights during a run.
- Low limits on open files, file size, stack and memory, and system calls made to fail as on an old
  kernel or in a container. Each gave the right report, or an error and the old report. With no
  memory, threads or random bytes, the exit code is 101 or 102, which README.md doesn't list.
- A read or a sync that takes 35 s, a reader that waits 70 s, standard output closed, full or
  nonblocking, `cuts` appended to its own input, and `cuts` under valgrind, which has no AVX-512.
- 7,684 odd names for files and folders, including each single byte and private-use characters, with
  times before 1970 and far in the future. Nights named like options, and paths with `/./`.
- Speed on padded records and near-equal fillers (512 MiB in under 2 s), and on 730,000 files whose
  names differ each night (under 10 s for 14,600 nights). `--min 1` was about 6 times slower than
  the default, and `--bits 1` about 9 times. 13.8 million chunks took 630 MB, in line with README.md.

Still not tried: a spinning or network disk, a real power cut, another user, a second mount, a disk
that ignores case, FAT, and more than four cores.
