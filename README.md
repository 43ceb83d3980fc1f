# backup-chunks

Will a month of backups fit on one drive? This command cuts backups into chunks by their content, on
every core, and reports each night's new bytes and what dropping old nights would free. It can
also replay a rotation of daily, weekly and monthly backups. It only reads your backups.

## Running it
Build it with `stet release -o out/backup-chunks`. Name the nights oldest first, each a file or a
folder:

    $ mkdir -p demo/mon demo/tue demo/wed
    $ seq 1 3000000 > demo/mon/donors.db
    $ seq 200000 3300000 > demo/tue/donors.db
    $ seq 500000 3500000 > demo/wed/donors.db
    $ out/backup-chunks estimate demo/mon demo/tue demo/wed --drive 100MB --plan 30
    night     files     size      new   stored  freeable
    demo/mon      1  22.9 MB  22.9 MB  22.9 MB    1.5 MB
    demo/tue      1  24.0 MB   2.7 MB  25.5 MB    3.8 MB
    demo/wed      1  23.5 MB   1.8 MB  27.3 MB   27.3 MB

    "freeable" is what dropping that night and all older ones would free.
    Storing 3 nights takes 27.3 MB instead of 70.4 MB, since 61.1% is shared.
    That fits in 100.0 MB, with 72.7 MB to spare.
    If they keep growing at that rate, 30 nights would take about 87.5 MB.
    That fits in 100.0 MB, with 12.5 MB to spare.
    $ out/backup-chunks cuts demo/mon/donors.db | head -3
    0 22982
    22982 126051
    149033 87132

`cuts` prints each chunk's offset and size. In `estimate`, "stored" is the space for that night and
all older ones, with each distinct chunk kept once and no compression or overhead.

`rotate` replays a rotation from an empty drive. Each night is written, and then every night that
nothing keeps is dropped. It only reports, and deletes nothing:

    $ out/backup-chunks rotate demo/mon demo/tue demo/wed --keep 2 --drive 26MB
    night     number      new     peak  drops   freed   stored   alone
    demo/mon       1  22.9 MB  22.9 MB      -     0 B  22.9 MB       -
    demo/tue       2   2.7 MB  25.5 MB      -     0 B  25.5 MB  2.3 MB
    demo/wed       3   1.8 MB  27.3 MB      1  1.5 MB  25.8 MB  1.8 MB

    "alone" is what dropping just that night would free at the end.
    Keeping 2 nights takes 25.8 MB.
    The peak is 27.3 MB, on night 3.
    That doesn't fit in 26.0 MB: it's 1.3 MB over.
    The drive first overflows on night 3.
    Lowering the first tier to 1 would make the peak 25.8 MB, which fits.

"new" is what wasn't on the drive, so a freed chunk that returns is new again. "peak" is the space
used before that night's drops, "freed" is what they free together, and "stored" is what's left.

If, for any tier `CxS`, you gave at most C times S nights, the report ends with "The tiers are still
filling, so later nights may need more space." The verdict and the exit code are still about just
the nights that you gave.

| Option | Meaning |
|-|-|
| `--drive SIZE` | Say whether the nights fit, and how many to drop if they don't. For `rotate`, say whether the peak fits, and if not, the largest count for the first tier that would. 4TB is decimal, as on a drive's box, and 4TiB is binary. |
| `--plan N` | For `estimate`: predict the space for N nights in all, from the average growth after the first. |
| `--keep TIERS` | Needed by `rotate`, as in `7,4x7,12x28`. Nights are numbered from 1. The tier `CxS` keeps the newest C so far of nights 1, 1+S, 1+2S and so on, and `C` means `Cx1`. Tiers count independently, and the night just written is always kept. |
| `--pin NUMBERS` | For `rotate`: never drop these nights, as in `3,40`. |
| `--exact` | Print sizes as numbers of bytes. |
| `--output FILE` | For `estimate` and `rotate`: save the report in FILE instead of printing it. |
| `--min SIZE`, `--max SIZE` | The limits on a chunk: 16KiB and 256KiB by default. |
| `--bits N`, `--pattern N` | The pattern to cut at: 16 bits that equal 1 by default. |
| `-j N` | Use at most N cores. |

It exits with 0 on success, 1 if the nights, the plan or the rotation don't fit on the drive, 2 for
a bad option, a refused night or a file that can't be read or has changed, and 3 if output was lost
or the report couldn't be saved.

### Nights that are refused
`estimate` and `rotate` exit with 2, and give no report, for:
- A night whose size is 0: an empty file, or a folder with no counted bytes. That's only reported
  once all the nights have been measured. Empty files in a night that has some bytes are fine.
- Two nights with the same full path once symbolic links, `.` and `..` are followed, as when `bk/*`
  catches a link to the latest. Copies, hard links and a night inside another are separate nights.

### Saving the report
    $ out/backup-chunks estimate demo/mon demo/tue demo/wed --drive 4TB --output report.txt

The file is created or replaced in one step when the report is ready, even one that says that the
backups don't fit. So you can read the last report while the command runs, and you keep it if there's
no new one. The file's folder has to exist and be writable. If the file is one of the nights, or is
inside one, the report isn't saved, since that would change a backup.

An existing file is only replaced if it's empty or begins as every report does, with `night` and two
spaces. Any other file, or one that can't be read, is left alone, with exit code 3. /dev/null
discards the report.

## Limits
- Nights are taken in the order given, and a shell's `night*` puts night10 before night2. The advice
  to drop the "oldest" can then mean the newest.
- A report that's saved beside the nights is caught by the next `backups/*`, and that run exits
  with 3.
- A sparse file's holes are read.
- Hard links under other names are read again, which can take far more than three times as long.
- If the system has no memory, threads or random bytes to give, the exit code can be 101 or 102.
- A month is measured from the nights that you give, or else predicted by `--plan`. The report
  labels a prediction with "If they keep growing at that rate".
- The figures are the bytes of distinct chunks. They leave out compression, and overhead such as an
  index, file names and the file system's own.
- A backup that failed partway counts as a night, so long as it has a byte.
- An edit during a run that keeps a file's size and modification time may go unnoticed, and so may a
  file that's added to a folder that has already been listed. The figures then mix old and new.
- If a night's name comes to lead to another file or folder during a run, that's an error. They're
  told apart by device, inode and, where the disk records it, time of creation. Snapshots that share
  all of those can be mixed, and so can the old and new of a folder that's replaced inside a night.
- A path of over about 4,096 bytes can be an error.
- A hard link to the file that had its path in an earlier night may be counted without being read.
- If several files or nights are bad, the error names any one of them.
- `--output` replaces a file that merely begins like a report. It looks just before it saves, so it
  also replaces whatever another program puts there during the save itself.
- `--output` tells whether its file is in a night by their paths, with links followed. It can miss
  a night that's reached through a second mount, or spelled in another case on a disk that allows it.
- A report is written to a hidden file beside the old one, and then renamed. A crash can leave that
  file until a later save. If the disk fails just after the rename, the exit code is 3 though the
  whole new report is there. On FAT or exFAT, a power cut during the rename can lose both reports.

## How it works
The checksum starts at 0 in each file, and each byte makes it `(sum + byte) * 0x9e3779b2` modulo
2^32, so it depends on at most the last 32 bytes. A chunk ends after the first byte where it has the
minimum size and the checksum's top bits equal the pattern, or at the maximum size, or with its file.

Threads search separate ranges for candidate cuts (src/checksum.stet, src/ranges.stet), and one pass
selects the real ones (src/stitch.stet). Fingerprints in 64 shards suggest repeats
(src/shards.stet), and each is confirmed by reading the earlier chunk again and comparing the bytes
(src/catalog.stet). So every night has to stay readable and unchanged until the command ends.
A chunk that turns out to differ is looked up again by a keyed hash, so files that were made to
collide can't stall the command.

Most of a night is the same as the night before, so the nights are walked side by side
(src/survey.stet, src/folders.stet), and each file is compared with the one that had its path then:
- A hard link to it isn't read at all.
- A file of up to 256 KiB is cut only if its bytes differ (src/small_files.stet).
- A larger one is read 256 KiB at a time, from each night in turn. Bytes that are the same, even up
  to about 64 KiB away, aren't searched again (src/overlaps.stet), and a chunk that lies within them
  isn't looked up again (src/series.stet, src/large_files.stet).

Repeats in files that were renamed, or whose bytes moved further, are all still found, through the
shards. That takes two or three times as long.

`estimate` only keeps each chunk's first and last night. `rotate` keeps every night that has it
(src/night_sets.stet), and adds up the chunks that have the same nights (src/shares.stet). It works
out when each night is dropped (src/retention.stet, src/schedule.stet), and replays those sums a run
of nights at a time (src/rotation.stet). It finds a lower first tier by bisection
(src/overflow.stet), without reading the backups again.

## Speed and memory
bench/load.py makes the loads. Each night has 1.8 GB: a disk image, a database dump and 20,000
documents, with the unchanged documents kept as copies or as hard links. These times are on four
cores, with a disk that `cat` read at 3 GB/s. It hasn't been timed on a spinning disk, where going
from night to night will cost seeks.

| Load | From the page cache | From a cold disk |
|-|-|-|
| `cuts`, 8 GiB | 0.38 s, 4 MB | 2.5 s, 4 MB |
| `estimate`, copies | 10 nights: 1.1 s, 16 MB | 30 nights: 20 s, 48 MB |
| `estimate`, hard links | 10 nights: 0.7 s, 15 MB | 30 nights: 13 s, 35 MB |

A cold disk takes more memory, because small files are then read on at least 16 threads, unless you
give `-j`. Memory also grows by about 0.6 GB for each TB of distinct data at the default sizes, by
about 50 bytes for each file that has a new chunk, and with the number of names in one folder.

`rotate` takes about as long as `estimate`, even on 3,650 nights and with a first tier to lower.
With chunks of only 16 bytes, where there's little to read, it took up to about three times as long.
It needs about twice the memory for each chunk. One with gaps between its nights can also take a bit
for each night from its first to its last.

A filler that shows the pattern every few bytes is much slower. It goes at about 0.2 GB/s for each
core, and takes up to about 50 MB for each. Each core can also have about 32 files open.

## What's proved and what's tested
The proofs go a stage at a time, and each takes the one before as given. They suppose that your
backups stay the same during the run, that a read returns what's there, and that one file isn't
taken for another. None of them says that the program finishes or never panics.

They cover what's worked out from the options, the chunks and the nights that each stage is given.
Reading the options, finding every file and writing the report's text are only tested.

Proved:
- **Cuts.** However the work is divided, a file's cuts are those of a single pass, even through
  long runs of zeros, or where the night before's search is reused. No chunk is empty or over the
  maximum, only a file's last is under the minimum, and they reach its end.
- **Night to night.** When a file is compared with the night before's, a chunk is only carried over
  if the bytes are equal, or the file was judged to be a hard link. No chunk of a large file is left
  out, and a chunk is recorded with all of the nights that it was carried through, and no others.
- **Duplicates.** Any other chunk only counts as a duplicate once every byte has been compared. It's
  only stored as new once it has differed from each stored chunk that its fingerprints lead to.
- **Totals.** A chunk is freeable exactly when no kept night uses it, and stored exactly when one of
  the nights so far does.
- **The drive.** The nights and the plan are judged to fit exactly when they do. The advice drops as
  few nights as it can, and never the newest, and its figure is the size of the chunks that the
  others use. The prediction uses the average growth, rounded up.
- **What a rotation keeps.** A night stays for exactly as long as it's pinned, the newest or kept by
  a tier.
- **A rotation's space.** A chunk counts under "freed" or "alone" exactly when a night that goes
  uses it and none that remains does, whatever gaps lie between its nights. "peak" and "stored" are
  the size of the chunks that the nights on the drive use, and "new" is that of the chunks that
  weren't there.
- **A rotation and the drive.** It's judged to fit exactly when there's room for each night on top
  of those that were kept. The night that's named is the first to overflow. The suggested count has
  the peak that's given and fits, and no higher one does. If none is suggested, none fits.
- **Tiers that are still filling.** If a tier `CxS` was given at most C times S nights, the report
  ends by saying that more space may be needed.
- **The nights.** No night in a report has a size of 0, and no two were found to have the same full
  path. Working out their sizes and paths is only tested.
- **Exit codes.** With `--drive`, a run that meets no error exits with 0 exactly when everything is
  judged to fit.
- **Files.** Without `--output`, the program changes no file. Once a thread has noticed that it
  can't open, list or read something, it never ends in success. No report is printed or saved until
  the measuring has succeeded.
- **Saved reports.** With `--output`, the finished report goes to be saved instead of printed, and
  the run meets an error unless the save succeeds. Saving changes files only by one call of Stet's
  all-or-nothing save, once the path has been checked against each night that the saving code is
  given, and any file there has been found to be empty or to begin like a report.

Only tested, mostly against the plain single-pass versions in src/plain.tests:
- Reading the options, including that a rotation gets just your tiers and pins, in your order.
- The report's text: that it shows the figures and the verdict that were worked out, counts the
  nights that a rotation keeps, and is the same with and without `--output`.
- That a file that's missing, unreadable, not of its listed size or changed while it's read is
  noticed, and gives an error and exit code 2. That a failed save exits with 3 and names the file.
- That a night that's replaced at any moment of a run is refused or reported whole, that nights with
  data and paths of their own aren't refused, and that tiers that have filled get no warning.
- That an empty file or an earlier report is replaced, and an unreadable one isn't.
- That every file is found once, in the right night, and is counted and in the end recorded.
- The code that joins the stages: handing work, chunks and failures from thread to thread, in any
  order, and threads that record chunks at the same time.
- Telling a hard link from a copy and one file from another, and opening the right file, also when a
  stored chunk is read again.
- That equal chunks get the same fingerprints. A slip there would store a chunk twice, and could
  call one copy freeable, but couldn't make different ones equal.
- That the file that `--output` names ends up with exactly the report, and that no reader, other
  run, kill, power cut or full disk meets or leaves a part of it. That it's checked against every
  night, also through links.
- That chunks with the same fingerprint don't take long, that a pattern that shows often doesn't
  take much memory, and that `rotate` takes about as long as `estimate`.
- The built program on real threads, on up to ten years of backups and a file of over 4 GiB (test/).

Checked at run time: the program can only read what its command line names, and only change what
`--output` names. The parts of a file have to be joined in order, with no gap, and reach its end.
Each read checks that the file's size, time and identity are as they were when it was first looked
up. A night's name has to lead where it first did whenever one of its folders is opened, and again
when the measuring ends. That doesn't show that all of a night stayed the same: a file that changes
after its last read goes unnoticed.
