# Notes

## Open questions
- **Should "a month of backups" be measured or predicted?** The administrator may have only a few
  nights so far. The command measures the nights that it's given, and can extend them to a month at
  their average growth. That extension is a guess, and the report says so.
- **What does the backup program add or save?** The spec names none. The figures are the bytes of
  distinct chunks, with no compression, index, file names or file system overhead.

## Rules that must always hold
1. The cuts are exactly those of a single pass through the file, however many cores share the work,
   and even through long runs of zeros.
2. Every byte of a file is in exactly one chunk. No chunk is over the maximum size, and only a
   file's last chunk may be under the minimum.
3. Two chunks count as duplicates only when their bytes match, and matching chunks are stored once.
4. Space is called freeable only if no backup that I keep uses it.
5. I'm never told that my backups fit when their chunks need more than the drive holds.
6. If a file can't be read, or changes while it's needed, I get an error and no estimate.
7. My backups are only read, never changed.
