# Reviews

## 2027-01-08, at 7d38c0f
One bug, which needs a night to be replaced during a run. No wrong figure on nights that stay put.

### Bug: a night that's replaced during a run can give a false "That fits"
The input is a `latest` link that a backup job moves to the next night while the command runs:

    mkdir -p mon/sub tue/sub
    truncate -s 200K $(seq -f mon/f%g 20000) $(seq -f tue/f%g 20000)
    head -c 5MB /dev/urandom > mon/sub/db
    head -c 5MB /dev/urandom > tue/db
    ln -s mon latest
    (sleep 0.2; ln -sfn tue latest) &
    backup-chunks estimate latest --drive 1MB --exact -j 1 --output report.txt

**The right answer** is an error and exit 2, with the earlier report kept (NOTES.md, rules 5 and 6).
The figures for either night would do too: each has 20,001 files and needs 5,204,800 bytes, so
neither fits, and the exit code is 1.

**The program** counted 20,000 files and 204,800 bytes, said "That fits in 1,000,000 bytes", saved
that over the earlier report, and exited with 0, with no warning. It did so in six runs of six, and
gave the same figures in three of three without `-j` and `--output`.

Renaming folders does it too, as when a job moves `daily.0` to `daily.1` and puts a new night in its
place, with the same file names in each. Five runs of eight gave an error. The other three exited
with 0, and gave `daily.0` about 1.6 MB, though it had 1.2 MB before and 3.2 MB after.

README.md asks that nights stay unchanged, but its limits only name two changes that go unnoticed:
an edit that keeps a file's size and time, and an added file. Here no file is edited or added.

### For the owner to decide
Each of these was seen, and is deliberate or named as a limit, but could hurt.
- **`--output` replaces any file that isn't in a night that was given.** If its name is forgotten,
  as in `estimate --output mon.tar tue.tar`, the backup mon.tar becomes a report, with exit 0. The
  ticket only asks to replace "an earlier report". Should other files be refused?
- **A report that's kept beside the nights can stop the next one.** `estimate backups/* --output
  backups/report.txt` works once. From then on the shell passes the report as a night, and each run
  measures everything, exits with 3 and leaves the first report. This bears on NOTES.md's question.
- **Some changes to a file during a run go unnoticed.** One is an edit that keeps its size and time,
  as README.md says. Another is any change after its last read: a file that grew by 5 MB then was
  still said to fit in 1 MB. Should a run end by looking at the files again?
- **"That fits" leaves no room for overhead,** and only README.md says so. 20,000 tiny files that
  take 79 MB on this disk are said to fit in 1 MB. Should the report say it too?
- **Exit 3 doesn't always mean that the old report is there.** If the disk fails just after the
  rename, the error says "can't save", and the file has the whole new report.

### What was tried, and was right
- About 3,200 random sets of up to 140 nights, against a separate single-pass model: `cuts`, each
  figure in the tables of `estimate` and `rotate`, their advice, their exit codes, and saved against
  printed reports. They had runs of zeros, repeating fillers, shifted bytes, sizes around 256 KiB,
  hard links, files that come back, names that aren't UTF-8, and nights repeated or out of order.
- About 1,600 runs with an error or a kill injected at each kind of file call in turn. The file was
  always the old report or the whole right one, and exit 0 always meant the new one.
- About 50 odd `--output` paths: links, loops, devices, `..`, long names and paths into a night.
- One night inside another, pipes, /proc, and the edges of sizes, `--plan`, `--keep` and `-j`.
- A large file cut short, grown, touched, removed or replaced while it's read. Each gave exit 2.
- 40 GiB of zeros (12 s), 1 GiB chunks, 3,650 nights, 300,000 files in a folder and folders 1,500
  deep (2 s or less each).

Not tried: a cold or spinning disk, a real power cut, a user other than root, and the limits on a
second mount, a disk that ignores case, and FAT, since the review could make no mounts.
