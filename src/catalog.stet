// Adds chunks to the table, as a store that keeps each distinct chunk once would hold them.
//
// A fingerprint only suggests a duplicate. The earlier chunk is read again from its file, and the
// two count as one only if their bytes are equal.
import xxh
import ./rules { Settings }
import ./shards { Key, Nights, Place }
import ./sources { Source, Window }

// One thread's way into the table. A chunk can be larger than a thread should hold, so it's hashed
// and compared a piece at a time.
pub type Recorder {
  fingerprinting: rules.Fingerprinting,
  piece_size: rules.WorkSize,
  own: Window = Window.new(),
  original: Window = Window.new(),
}

pub fn Recorder.new(settings: Settings) -> Recorder {
  Recorder { fingerprinting: settings.fingerprinting, piece_size: settings.layout.read_size }
}

// Saves reading the file again, if its chunks are the next to be added.
pub fn Recorder.hold(edit self, file: Frozen<Source>, take bytes: List<u8>) {
  @own = Window.holding(file, bytes)
}

// Records that `nights` use the `size` bytes at `place`.
pub fn Recorder.add(edit self, place: Place, size: Size, nights: Nights) {
  var key = Key { fingerprint: @fingerprint(place, size), size: u32(size), rank: 0 }

  // There's another round only if fingerprints collide.
  while shards.match_or_store(key, place, nights) is some(stored) {
    if @are_equal(place, stored.place, size) { return shards.confirm(stored, nights) }
    key.rank += 1
  }
}

fn Recorder.fingerprint(edit self, place: Place, size: Size) -> u64 {
  var hash = xxh.Xxh64.new(@fingerprinting.seed)
  for at in 0..size by @piece_size {
    hash.add(@own.read(place.file, place.offset + at, min(@piece_size, size - at)))
  }

  hash.digest() & @fingerprinting.mask
}

fn Recorder.are_equal(edit self, place: Place, original: Place, size: Size) -> Bool {
  for at in 0..size by @piece_size {
    length = min(@piece_size, size - at)
    own = @own.read(place.file, place.offset + at, length)
    if own != @original.read(original.file, original.offset + at, length) { return false }
  }

  true
}
