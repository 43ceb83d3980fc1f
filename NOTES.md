# Notes

## Rules that must always hold
1. The cuts are exactly those of a single pass through the file, however many cores share the work,
   and even through long runs of zeros.
2. Every byte of a file is in exactly one chunk. No chunk is over the maximum size, and only a
   file's last chunk may be under the minimum.
3. Two chunks count as duplicates only when their bytes match, and matching chunks are stored once.
4. Space counts under `freeable`, `freed` or `alone` exactly when no night that would remain uses
   it, whatever gaps lie between the nights that have it.
5. I'm told that my backups fit, or that my rotation or the suggested one does, only if the drive
   has room for their chunks at every moment.
6. If a file can't be read, or its size, modification time or identity changes while it's needed, I
   get an error and no report.
7. My backups are only read, never changed.
8. No pinned night, newest night or night that a tier keeps is ever dropped.
9. Whenever I look, the `--output` file is either as it was before or holds, byte for byte, the
   whole report that the same command would have printed without `--output`.
10. Saving a report never costs me a file that, just before the save, is neither empty nor begins
    like a report.
11. Every night in a report is one backup that has data, and is given once.

## Other rules
### Nights and their files
- An empty file has no chunks.
- Repeats within one night are shared too. Hard links count as separate files with equal bytes.
- Two files are only taken for hard links if they have the same device, inode, size and times, and
  more than one name.
- A link on the command line is followed. Inside a folder, links, pipes, sockets and devices are
  left out, and the report counts them. Other disks that are mounted inside it are included.
- A pipe or a device can't be a night, since earlier chunks have to be read again.
- A file that holds more or fewer bytes than its size says, as those in /proc do, is reported as
  changed. So a file of size 0 has to be readable too.
- A removed file that's still open, as /dev/stdin can be, has no full path. It only counts as given
  twice if it's named the same way.
- A file of over 64 PiB is refused, and so are nights whose sizes add up to 64 PiB or more.

### Options
- `--max` is at most 1 GiB.
- `--plan` needs at least two nights, and can't be less than the number given. It supposes that no
  night is dropped.
- Backups that take exactly the drive's size fit, and so does a rotation whose peak does.
- The numbers in `--keep` and `--pin` are plain digits, of any length, with no sign or spaces. The
  `x` is lowercase. An empty list or item is refused.
- If `--keep` or `--pin` is given twice, its lists are joined, so that no tier or pin is ignored.

### Output
- A night's number and a suggested count are printed without commas, as they would be typed.
- If `cuts` fails partway, the lines that it has printed stand.
- `--output` follows a link, even to a missing file, and the link stays. Other hard links to the
  file keep their old bytes. A file that's replaced keeps its permissions.
- A report can't be saved to a pipe or a device, since those can't be replaced whole. `--output -`
  is a bad option.
- The `--output` file isn't looked at until the report is ready. So a bad night's exit 2 comes
  before a failed save's 3, and that comes before the 1 for backups that don't fit.
