# Notes

## Open questions
- Is it enough for rule 13 to look at the `--output` file just before the save? No system call
  replaces a file only if it's unchanged, so what another program puts there during the save is lost.

## Rules that must always hold
1. The cuts are exactly those of a single pass through the file, however many cores share the work,
   and even through long runs of zeros.
2. Every byte of a file is in exactly one chunk. No chunk is over the maximum size, and only a
   file's last chunk may be under the minimum.
3. Two chunks count as duplicates only when their bytes match, and matching chunks are stored once.
4. Space is called freeable only if no backup that I keep uses it.
5. I'm never told that my backups fit when their chunks need more than the drive holds.
6. If a file can't be read, or its size, modification time or identity changes while it's needed, I
   get an error and no estimate.
7. My backups are only read, never changed.
8. `rotate` counts space under `freed` or `alone` exactly when no night that would remain uses it,
   whatever gaps lie between the nights that have it.
9. I'm told that a rotation fits, mine or the suggested one, only if the drive has room at every
   moment of it.
10. No pinned night, newest night or night that a tier keeps is ever dropped.
11. A saved report is, byte for byte, what the same command would have printed without `--output`.
12. Whenever I look, the `--output` file is either as it was before or holds the whole new report,
    never a part of one.
13. Saving a report never costs me a file that doesn't begin like one, unless it's empty.
14. Every night in a report is one backup that has data, and is given once.

## Other rules
- Each file is cut by itself, so no chunk spans two files, and an empty file has none.
- Repeats within one night are shared too. Hard links count as separate files with equal bytes.
- A hard link to the file that had the same path in an earlier night may be taken as equal without
  being read. Both must have the same device, inode, size and times, and more than one name.
- A link on the command line is followed. Inside a folder, links, pipes, sockets and devices are
  left out, and the report counts them. Other disks that are mounted inside it are included.
- A pipe or a device can't be a night, since earlier chunks have to be read again.
- A file that holds more or fewer bytes than its size says, as those in /proc do, is reported as
  changed. So a file of size 0 has to be readable too.
- A removed file that's still open, as /dev/stdin can be, has no full path. It only counts as given
  twice if it's named the same way.
- Nights are taken in the order given, whatever their names and dates.
- `--max` is at most 1 GiB. A file of over 64 PiB is refused, and so are nights whose sizes add up
  to 64 PiB or more.
- `--plan` needs at least two nights, and can't be less than the number given. It supposes that no
  night is dropped, and rounds up.
- Backups that take exactly the drive's size fit, and so does a rotation whose peak does.
- The numbers in `--keep` and `--pin` are plain digits, of any length, with no sign or spaces. The
  `x` is lowercase. An empty list or item is refused.
- If `--keep` or `--pin` is given twice, its lists are joined, so that no tier or pin is ignored.
- A night's number and a suggested count are printed without commas, as they would be typed.
- If several files can't be read, the error names one of them, which can differ from run to run.
- If `cuts` fails partway, the lines that it has printed stand, and it exits with 2.
- A report can't be saved over one of the nights given, or inside one, even by way of a link. That
  exits with 3, whatever the file there holds.
- `--output` follows a link, even to a missing file, and the link stays. Other hard links to the
  file keep their old bytes. A file that's replaced keeps its permissions.
- A report can't be saved to a pipe, a device or a file in a read-only folder, since those can't be
  replaced whole. `--output -` is a bad option.
- The `--output` file isn't looked at until the report is ready. So a bad night's exit 2 comes
  before a failed save's 3, and that comes before the 1 for backups that don't fit.
