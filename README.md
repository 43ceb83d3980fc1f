# backup-chunks

Will a month of backups fit on one drive? This command cuts your nightly backups into chunks by
their content, on every core, and works out the space that they would take if each distinct chunk
were stored once. It reports each night's new bytes and what dropping old nights would free. It only
reads your backups.

## Estimating a month
Build the program with `stet release -o out/backup-chunks`. Then give `estimate` the nights, oldest
first. Each night is a file or a folder.

    $ mkdir -p demo/mon demo/tue demo/wed
    $ seq 1 3000000 > demo/mon/donors.db
    $ seq 200000 3300000 > demo/tue/donors.db
    $ seq 500000 3500000 > demo/wed/donors.db
    $ out/backup-chunks estimate demo/mon demo/tue demo/wed --drive 100MB --plan 30
    night     files     size      new   stored  freeable
    demo/mon      1  22.9 MB  22.9 MB  22.9 MB    1.5 MB
    demo/tue      1  24.0 MB   2.7 MB  25.5 MB    3.8 MB
    demo/wed      1  23.5 MB   1.8 MB  27.3 MB   27.3 MB

    "freeable" is what dropping that night and all older ones would free.
    Storing 3 nights takes 27.3 MB instead of 70.4 MB, since 61.1% is shared.
    That fits in 100.0 MB, with 72.7 MB to spare.
    If they keep growing at that rate, 30 nights would take about 87.5 MB.
    That fits in 100.0 MB, with 12.5 MB to spare.

"stored" is the space for that night and all older ones. `--drive` says whether the nights fit, and
how many to drop if they don't. A size such as 4TB is decimal, as on a drive's box, and 4TiB is
binary. `--plan 30` predicts the space for 30 nights in all, from the average growth after the
first. Add `--exact` to see sizes in bytes, or `-j N` to use at most N cores.

## Trying a rotation
`rotate` replays a rotation from an empty drive. Each night is written, and then every night that
nothing keeps is dropped.

    $ out/backup-chunks rotate demo/mon demo/tue demo/wed --keep 2 --drive 26MB
    night     number      new     peak  drops   freed   stored   alone
    demo/mon       1  22.9 MB  22.9 MB      -     0 B  22.9 MB       -
    demo/tue       2   2.7 MB  25.5 MB      -     0 B  25.5 MB  2.3 MB
    demo/wed       3   1.8 MB  27.3 MB      1  1.5 MB  25.8 MB  1.8 MB

    "alone" is what dropping just that night would free at the end.
    Keeping 2 nights takes 25.8 MB.
    The peak is 27.3 MB, on night 3.
    That doesn't fit in 26.0 MB: it's 1.3 MB over.
    The drive first overflows on night 3.
    Lowering the first tier to 1 would make the peak 25.8 MB, which fits.

"new" is what wasn't on the drive, so a freed chunk that returns is new again. "peak" is the space
used before that night's drops, "freed" is what they free together, and "stored" is what's left.

`--keep` takes a list of tiers, such as `7,4x7,12x28` for daily, weekly and monthly backups. The
tier `CxS` keeps the newest C so far of nights 1, 1+S, 1+2S and so on, and `C` means `Cx1`. Tiers
count independently, and the night just written is always kept. `--pin 3,40` keeps nights 3 and 40
for good.

If you gave at most C times S nights for any tier, the report ends with a warning that the tiers are
still filling. The verdict and the exit code are still about just the nights that you gave.

## Saving a report
Both commands take `--output FILE`, which saves the report instead of printing it. The file is
created or replaced in one step when the report is ready, even if the backups don't fit, so you keep
the last report until there's a new one. Its folder has to exist and be writable.

The report isn't saved over a night or inside one. An existing file is only replaced if it can be
read, and is empty or begins as every report does, with `night` and two spaces. /dev/null discards
the report.

## Seeing the cuts
`cuts` prints the offset and size of each chunk of one file.

    $ out/backup-chunks cuts demo/mon/donors.db | head -3
    0 22982
    22982 126051
    149033 87132

A checksum starts at 0 in each file, and each byte makes it `(sum + byte) * 0x9e3779b2` modulo 2^32,
so it depends on at most the last 32 bytes. A chunk ends after the first byte where it has at least
`--min` bytes and the checksum's top `--bits` bits equal `--pattern`. Failing that, it ends at
`--max` bytes or with its file. All three commands take these options, and the defaults are
`--min 16KiB --max 256KiB --bits 16 --pattern 1`.

## Exit codes
The program exits with 0 on success, and with 1 if the nights, the plan or the rotation don't fit.
It exits with 2 for a bad option, a file that can't be read or has changed, or a refused night, and
with 3 if output was lost or the report couldn't be saved. If the system has no memory, threads or
random bytes to give, the exit code can be 101 or 102.

A night is refused if it has no counted bytes, which is only reported once all the nights have been
measured. It's also refused if another has the same full path once symbolic links, `.` and `..` are
followed, as when `backups/*` catches a link to the latest. Copies, hard links and a night inside
another are separate nights. If several files or nights are bad, the error names any one of them.

## Limits
### The nights and the figures
- Nights are taken in the order given, and a shell's `night*` puts night10 before night2. The advice
  to drop the "oldest" can then mean the newest.
- The figures leave out compression, and overhead such as an index, file names and the file system's
  own.
- A backup that failed partway counts as a night, so long as it has a byte.
- A hard link to the file that had its path in an earlier night may be counted without being read.
- A path of over about 4,096 bytes can be an error.

### Changes during a run
Every night has to stay readable and unchanged until the command ends. Some changes can go
unnoticed, and the figures may then mix old and new.
- The program can miss an edit that keeps a file's size and modification time, any change after a
  file's last read, and a file that's added to a folder that has already been listed.
- It tells a night from one that takes its name by device, inode and, where the disk records it,
  time of creation. So it can mix snapshots that share all of those. It can also mix the old and new
  of a folder that's replaced inside a night.

### Saved reports
- A report that's saved beside the nights is caught by the next `backups/*`, and that run exits
  with 3.
- `--output` replaces a file that merely begins like a report. It looks just before it saves, so it
  also replaces whatever another program puts there during the save itself.
- It tells whether its file is in a night by their paths, with links followed. It can miss a night
  that's reached through a second mount, or spelled in another case on a disk that allows it.
- A report is written to a hidden file beside the old one, and then renamed. A crash can leave that
  file until a later save. If the disk fails just after the rename, the exit code is 3 though the
  whole new report is there. On FAT or exFAT, a power cut during the rename can lose both reports.

### What's slow
- A sparse file's holes are read.
- Files that were renamed, or whose bytes moved by over about 64 KiB, take two or three times as
  long. Hard links under other names are read again, which can take far more than that.
- A filler that shows the pattern every few bytes goes at about 0.2 GB/s for each core, and takes up
  to about 50 MB for each.
- The program hasn't been timed on a spinning disk, where going from night to night will cost seeks.

## Speed and memory
This table was measured on 2027-01-08, on four cores and a fast virtual disk. The figures under
"What's slow" are from an earlier version. `bench/load.py FOLDER 10` makes the loads. Each night has
1.8 GB: a disk image, a database dump and 20,000 documents, of which the unchanged ones are copies
or hard links.

| Load | From the page cache | From the disk |
|-|-|-|
| `cuts`, 8 GiB | 0.2 s, 4 MB | 1.5 s, 4 MB |
| `estimate`, 10 nights of copies | 1.0 s, 17 MB | 5.4 s, 46 MB |
| `estimate`, 10 nights of hard links | 0.5 s, 15 MB | 2.6 s, 34 MB |

Reading from the disk takes more memory, because small files are then read on at least 16 threads,
unless you give `-j`. Memory also grows by about 0.6 GB for each TB of distinct data at the default
sizes, by about 50 bytes for each file that has a new chunk, and with the number of names in one
folder. Each core can have about 32 files open.

`rotate` takes about as long as `estimate`, even on 3,650 nights. It needs about a third more memory
for each chunk. One with gaps between its nights takes more again, including a bit for each night
from its first to its last.

## What's proved and what's only tested
The proofs go a stage at a time, and each takes the options, chunks and nights that it's given as
right. They suppose that your backups stay the same during the run, that a read returns what's
there, and that one file isn't taken for another. None of them says that the program finishes or
never panics.

**Cuts.** It's proved that a file's cuts are those of a single pass, however the work is divided,
even through long runs of zeros or where the night before's search is reused. No chunk is empty or
over the maximum, only a file's last is under the minimum, and they reach its end.

**Duplicates.** It's proved that a chunk only counts as a duplicate if every byte is equal, or its
file was judged to be a hard link. It's only stored as new once it has differed from each stored
chunk that its fingerprints lead to. No chunk of a large file is left out, and a chunk that's
carried from night to night is recorded with just those nights. Recognizing hard links and opening
the right file are only tested. So is giving equal chunks the same fingerprints. A slip in that
would store a chunk twice, and could call one copy freeable, but couldn't make different ones equal.

**Estimates.** It's proved that a chunk is freeable exactly when no kept night uses it, and stored
exactly when one of the nights so far does. The nights and the plan are judged to fit exactly when
they do, and the plan uses the average growth, rounded up. The advice drops as few nights as it can,
and never the newest, and gives the size of the chunks that the others use.

**Rotations.** It's proved that a night stays for exactly as long as it's pinned, the newest or kept
by a tier, and that each column's sizes are as described above, whatever gaps lie between a chunk's
nights. A rotation is judged to fit exactly when every peak does, and the night that's named is the
first to overflow. The suggested count is the highest that fits, and has the peak that's given. If
none is suggested, none fits. Tiers that are still filling are proved to get their warning, but it's
only tested that others don't.

**Nights.** It's proved that no night in a report has a size of 0, and that no two were found to
have the same full path. Finding and counting every file once, working out those paths, and
accepting good nights are only tested.

**Errors.** It's proved that no report is printed or saved until the measuring has succeeded, and
that a thread never ends in success once it has noticed that it can't open, list or read something.
With `--drive`, a run that meets no error exits with 0 exactly when everything is judged to fit.
Noticing a missing, unreadable or changed file or a replaced night is only tested, and so are the
errors' messages and exit codes.

**Saving.** It's proved that without `--output` the program changes no file. With it, the finished
report goes to be saved instead of printed, and the run meets an error unless the save succeeds.
Files only change by one call of Stet's all-or-nothing save, once the path has been checked against
each night that the saving code is given, and any file there has been found to be empty or to begin
like a report. It's only tested that this code is given every night, that an earlier report does get
replaced, and that no reader, other run, kill, power cut or full disk meets or leaves a part of one.

**The rest is only tested.** That includes reading the options, showing the right figures and
verdict in the report's text, handing work and failures from thread to thread, and speed and memory
on awkward input. Most tests compare the program with the plain single-pass versions in
src/plain.tests.

Some things are checked on every run. The program can only read what its command line names, and
only change what `--output` names. A file's parts have to be joined in order and reach its end. Each
read checks the file's size, time and identity. A night's name has to lead where it first did
whenever one of its folders is opened, and again when the measuring ends.

## Finding your way in src/
Threads search separate ranges of a file for candidate cuts (checksum, ranges), and one pass selects
the real ones (stitch). Fingerprints suggest repeats (shards), and each is confirmed by reading the
earlier chunk again (catalog). A chunk that turns out to differ is looked up again by a keyed hash,
so files that were made to collide can't stall the command.

Most of a night is the same as the night before, so the nights are walked side by side (survey,
folders), and each file is compared with the one that had its path then. A file of up to 256 KiB is
cut only if its bytes differ (small_files). In a larger one, bytes that are the same aren't searched
again (overlaps), and their chunks aren't looked up again (series, large_files).

`estimate` needs only each chunk's first and last night (ledger, drive). `rotate` adds up the chunks
that have the same nights (night_sets, shares), works out when each night is dropped (retention,
schedule), replays those sums (rotation), and finds a lower first tier by bisection (overflow).

Each module's tests are beside it, and those of the whole command are in src/end_to_end/. The
scripts in test/ run the built program on real threads, on up to ten years of backups and a file of
over 4 GiB. `stet prove` checks the proofs, and `stet test --scripts` runs all the tests.
