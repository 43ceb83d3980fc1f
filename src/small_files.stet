// Measures files that one thread can hold whole.
import ./catalog { Recorder }
import ./checksum
import ./rules { CutRule, Settings }
import ./shards { Nights, Place }
import ./sources { Source }
import ./stitch

// A file whose bytes have stayed the same over `nights`, and have yet to be recorded.
pub type Held { file: Source, bytes: List<u8>, nights: Nights }

// One thread's tools.
pub type Measurer { rule: CutRule, recorder: Recorder, buffer: List<u8> = [] }

pub fn Measurer.new(settings: Settings) -> Measurer {
  Measurer { rule: settings.rule, recorder: Recorder.new(settings) }
}

// Takes a later night's version of what's `held`. If its bytes differ, it's held in its place.
pub fn Measurer.add(edit self, edit held: Held?, take file: Source, night: u32) {
  if edit held is some(earlier) and file.is_hard_link_to(earlier.file) {
    earlier.nights.last = night
    return
  }

  @buffer.grow_to(file.size(), 0)
  edit bytes = @buffer[..file.size()]
  file.open().read(0, edit bytes)

  if edit held is some(earlier) and earlier.bytes == bytes {
    // The nights to come may have links to this copy.
    earlier.file = file
    earlier.nights.last = night
  } else {
    next = Held { file, bytes: copy bytes, nights: Nights { first: night, last: night } }
    if replace(edit held, next) is some(earlier) { @record(earlier) }
  }
}

// Adds the file's chunks to the table.
pub fn Measurer.record(edit self, take held: Held) {
  Held { file, bytes, nights } = take held
  size = bytes.size

  // No cut comes before the minimum size, and most files end sooner.
  candidates = checksum.find_candidates(bytes, min(@rule.sizes.min - 1, size), @rule.pattern)
  cuts = stitch.boundaries(candidates, @rule.sizes, 0, size, size)
  shared = Frozen.of(file)
  @recorder.hold(shared, bytes)
  for k in 1..cuts.size {
    @recorder.add(Place { file: shared, offset: cuts[k - 1] }, cuts[k] - cuts[k - 1], nights)
  }
}
