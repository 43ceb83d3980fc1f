// Measures files that one thread can hold whole.
import ./catalog { Chunk, Recorder }
import ./checksum
import ./ledger { Nights }
import ./rules { CutRule, Settings }
import ./sources { Folder, Source, Stamp }
import ./stitch

// A file whose bytes have stayed the same over `nights`, and have yet to be recorded.
pub type Held { file: Source, bytes: List<u8>, nights: Nights }

// One night's version of the file that's at `index` in a group.
pub data Wanted { index: Size, name: Str, file: Source }

// One thread's tools. `is_cold` is whether its last reads had to wait for the disk.
pub type Measurer { rule: CutRule, recorder: Recorder, pub readonly is_cold: Bool = false }

// Measuring files that the system has in memory takes well under this.
fn cached_read_time(files: [Wanted]) -> Duration {
  20us * files.size + 1us * (files.sum(wanted => wanted.file.size()) / 2048)
}

pub fn Measurer.new(settings: Settings) -> Measurer {
  Measurer { rule: settings.rule, recorder: Recorder.new(settings) }
}

// Takes a later night's versions of some of the files that are `held`.
pub fn Measurer.add_night(
  edit self,
  edit held: [Held?],
  folder: Folder,
  files: [Wanted],
  night: u32,
) {
  // Each of the files is added, for this night.
  claim before Measurer.add(file: added, night: given) {
    files.get(Measurer.add.calls.size)?.file == added and given == night
  }

  claim if succeeds { Measurer.add.calls.size == files.size }

  if files.is_empty() { return }

  start = Clock.monotonic()
  for wanted in files {
    bytes = if @is_cold {
      wanted.file.read_all()
    } else {
      folder.read_cached(wanted.name, wanted.file)
    }

    @add(edit held[wanted.index], wanted.file, bytes, night)
  }

  @is_cold = Clock.monotonic() - start > cached_read_time(files)
}

spec fn has(held: Held?, bytes: [u8], nights: [u32]) -> Bool {
  held is some(file) and file.bytes == bytes and file.nights.all() == nights
}

// If `stamp` is of another name for what's held, notes that `night` has it and returns true.
pub fn add_if_linked(edit held: Held?, stamp: Stamp, night: u32) -> Bool {
  claim result == (old held is some(earlier) and stamp.is_hard_link_to(earlier.file.stamp))
  claim if result {
    old held is some(earlier) and has(held, earlier.bytes, earlier.nights.all() + [night])
  } else {
    held == old held
  }

  if edit held is some(earlier) and stamp.is_hard_link_to(earlier.file.stamp) {
    earlier.nights.add_night(night)
    return true
  }

  false
}

fn Measurer.add(edit self, edit held: Held?, take file: Source, take bytes: List<u8>, night: u32) {
  // A night joins those that are held only if it has the same bytes. Otherwise they're recorded.
  claim match old held {
    some(earlier) if earlier.bytes == bytes => has(held, bytes, earlier.nights.all() + [night])
    some(earlier) => has(held, bytes, [night])
      and (fails or any Measurer.record(_, recorded) returned _ { recorded == earlier })
    none => has(held, bytes, [night])
  }

  if edit held is some(earlier) and earlier.bytes == bytes {
    // The nights to come may have links to this copy.
    earlier.file = file
    earlier.nights.add_night(night)
  } else {
    next = Held { file, bytes, nights: Nights.of(night) }
    if replace(edit held, next) is some(earlier) { @record(earlier) }
  }
}

// Adds the file's chunks to the table.
pub fn Measurer.record(edit self, take held: Held) {
  // Each of its chunks is added, for the nights that had these bytes.
  claim before Recorder.add(_, chunk, nights) {
    k = Recorder.add.calls.size
    last cuts_of(bytes, rule) returned cuts
      and bytes == held.bytes
      and rule == old @rule
      and chunk.file == held.file
      and chunk.offset == cuts.get(k)
      and chunk.offset + chunk.size == cuts.get(k + 1)
      and nights == held.nights
  }

  claim if succeeds {
    last cuts_of returned cuts and Recorder.add.calls.size == cuts.size - 1
  }

  // The catalog compares the bytes that were held for this file.
  claim before Recorder.hold(_, file, bytes) { file == held.file and bytes == held.bytes }

  Held { file, bytes, nights } = take held
  cuts = cuts_of(bytes, @rule)
  shared = Frozen.of(file)
  @recorder.hold(shared, bytes)
  for k in 1..cuts.size {
    @recorder.add(Chunk { file: shared, offset: cuts[k - 1], size: cuts[k] - cuts[k - 1] }, nights)
  }
}

fn cuts_of(bytes: [u8], rule: CutRule) -> List<Int> {
  claim result.first() == 0 and result.last() == bytes.size
  claim stitch.follow_single_pass(result, bytes, rule.pattern, rule.sizes)

  // No cut comes before the minimum size, and most files end sooner.
  candidates = checksum.find_candidates(bytes, min(rule.sizes.min - 1, bytes.size), rule.pattern)
  stitch.boundaries(candidates, rule.sizes, 0, bytes.size, bytes.size)
}
