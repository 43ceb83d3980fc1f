// Adds chunks to the table, as a store that keeps each distinct chunk once would hold them.
//
// A fingerprint only suggests a duplicate. The earlier chunk is read again from its file, and the
// two count as one only if their bytes are equal.
import xxh
import ./ledger { Nights }
import ./rules { Settings }
import ./shards { Key, Place }
import ./sources { Source, Window }

// The files that stored chunks were found in. Provide it wherever the table is provided.
pub locked port Holders = sources.Packed { add, get }

type Holder { id: Size, file: Frozen<Source> }

// One thread's way into the table. A chunk can be larger than a thread should hold, so it's hashed
// and compared a piece at a time.
pub type Recorder {
  fingerprinting: rules.Fingerprinting,
  piece_size: rules.WorkSize,
  own: Window = Window.new(),
  original: Window = Window.new(),
  last_added: Holder? = none,
  last_fetched: Holder? = none,
}

pub fn Recorder.new(settings: Settings) -> Recorder {
  Recorder { fingerprinting: settings.fingerprinting, piece_size: settings.layout.read_size }
}

// Saves reading the file again, if its chunks are the next to be added.
pub fn Recorder.hold(edit self, file: Frozen<Source>, take bytes: List<u8>) {
  @own = Window.holding(file, bytes)
}

pub data Chunk { file: Frozen<Source>, offset: Size, size: Size }

// Records that `nights` use the chunk.
pub fn Recorder.add(edit self, chunk: Chunk, nights: Nights) {
  var key = Key { fingerprint: @fingerprint(chunk), size: u32(chunk.size), rank: 0 }

  // There's another round only if fingerprints collide.
  while @match_or_store(key, chunk, nights) is some(stored) {
    if @are_equal(chunk, stored.place) { return shards.confirm(stored, nights) }
    key.rank += 1
  }
}

fn Recorder.match_or_store(edit self, key: Key, chunk: Chunk, nights: Nights) -> shards.Match? {
  if @last_added is some(holder) and holder.file.is_same(chunk.file) {
    return shards.match_or_store(key, Place { holder: holder.id, offset: chunk.offset }, nights)
  }

  // A file that has only duplicates mustn't take any memory.
  if shards.find(key) is some(stored) { return stored }

  @last_added = Holder { id: Holders.add(chunk.file), file: chunk.file }
  @match_or_store(key, chunk, nights)
}

fn Recorder.fingerprint(edit self, chunk: Chunk) -> u64 {
  var hash = xxh.Xxh64.new(@fingerprinting.seed)
  for at in 0..chunk.size by @piece_size {
    hash.add(@own.read(chunk.file, chunk.offset + at, min(@piece_size, chunk.size - at)))
  }

  hash.digest() & @fingerprinting.mask
}

fn Recorder.are_equal(edit self, chunk: Chunk, original: Place) -> Bool {
  holder = @fetch(original.holder)
  for at in 0..chunk.size by @piece_size {
    length = min(@piece_size, chunk.size - at)
    own = @own.read(chunk.file, chunk.offset + at, length)
    if own != @original.read(holder, original.offset + at, length) { return false }
  }

  true
}

fn Recorder.fetch(edit self, id: Size) -> Frozen<Source> {
  if @last_fetched is some(holder) and holder.id == id { return holder.file }

  file = Frozen.of(Holders.get(id))
  @last_fetched = Holder { id, file }
  file
}
