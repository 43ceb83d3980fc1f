// Adds chunks to the table, as a store that keeps each distinct chunk once would hold them.
//
// A fingerprint only suggests a duplicate. The earlier chunk is read again from its file, and the
// two count as one only if their bytes are equal.
import siphash
import xxh
import ./ledger { Nights }
import ./rules { Settings }
import ./shards { Key, Place }
import ./sources { Source }
import ./windows { Window }

// The files that stored chunks were found in. Provide it wherever the table is provided.
pub locked port Holders = sources.Packed { add, get }

type Holder { id: Size, file: Frozen<Source> }

// One thread's way into the table. A chunk can be larger than a thread should hold, so it's hashed
// and compared a piece at a time.
pub type Recorder {
  fingerprinting: rules.Fingerprinting,
  piece_size: rules.WorkSize,
  own: Window = Window.new(),
  original: Window = Window.new(),
  last_added: Holder? = none,
  last_fetched: Holder? = none,
}

pub fn Recorder.new(settings: Settings) -> Recorder {
  Recorder { fingerprinting: settings.fingerprinting, piece_size: settings.layout.read_size }
}

// Saves reading the file again, if its chunks are the next to be added.
pub fn Recorder.hold(edit self, file: Frozen<Source>, take bytes: List<u8>) {
  @own = Window.holding(file, bytes)
}

pub data Chunk { file: Frozen<Source>, offset: Size, size: Size }

// Records that `nights` use the chunk.
pub fn Recorder.add(edit self, chunk: Chunk, nights: Nights) {
  // It counts as a duplicate only of a stored chunk that it has just been found equal to.
  claim before shards.confirm(stored, confirmed) {
    confirmed == nights
      and (last Recorder.stored_chunk(_, place, size) returned original
        and place == stored.place
        and size == chunk.size
        and last Recorder.are_equal(_, chunk, original) returned true)
  }

  // It's only stored once it has been found to differ from each chunk of a lower rank, and
  // from any that had its quick fingerprint.
  claim before shards.find_or_store(key, place, recorded) {
    key.size == chunk.size
      and place.offset == chunk.offset
      and recorded == nights
      and key.rank == max(Recorder.are_equal.calls.size - 1, 0)
      and every Recorder.are_equal returned equal { not equal }
  }

  // Each of those comparisons is with the stored chunk that was just fetched.
  claim before Recorder.are_equal(_, own, original) {
    own == chunk and last Recorder.stored_chunk returned original
  }

  claim if succeeds { sources.nothing_failed() }

  // It's never left out.
  claim if succeeds {
    shards.confirm called or last shards.find_or_store returned none
  }

  var key = Key { fingerprint: @quick_fingerprint(chunk), size: u32(chunk.size), rank: 0 }
  var is_keyed = false

  // There's another round only if fingerprints collide.
  while @find_or_store(key, chunk, nights) is some(stored) {
    invariant key.size == chunk.size and key.rank == max(Recorder.are_equal.calls.size - 1, 0)
    invariant is_keyed == (Recorder.are_equal.calls.size > 0)
    invariant every Recorder.are_equal returned equal { not equal }

    original = @stored_chunk(stored.place, chunk.size)
    if @are_equal(chunk, original) { return shards.confirm(stored, nights) }

    if is_keyed { key.rank += 1 } else { key.fingerprint = @keyed_fingerprint(chunk) }
    is_keyed = true
  }
}

fn Recorder.find_or_store(edit self, key: Key, chunk: Chunk, nights: Nights) -> shards.Match? {
  holder = if @last_added is some(last) and last.file.is_same(chunk.file) {
    last.id
  } else {
    // A file that has only duplicates mustn't take any memory.
    if shards.find(key) is some(stored) { return stored }

    id = Holders.add(chunk.file)
    @last_added = Holder { id, file: chunk.file }
    id
  }

  shards.find_or_store(key, Place { holder, offset: chunk.offset }, nights)
}

// Anyone can make these collide, whatever the seed, so only one chunk is stored under each.
fn Recorder.quick_fingerprint(edit self, chunk: Chunk) -> u64 {
  var hash = xxh.Xxh64.new(@fingerprinting.seed)
  for at in 0..chunk.size by @piece_size {
    hash.add(@own.read(chunk.file, chunk.offset + at, min(@piece_size, chunk.size - at)))
  }

  hash.digest() & @fingerprinting.quick_mask
}

// This is several times slower, but only collides by chance.
fn Recorder.keyed_fingerprint(edit self, chunk: Chunk) -> u64 {
  var secret = [u8(0); 16], hash: u64 = 0
  secret.store_le64(0, @fingerprinting.seed)
  for at in 0..chunk.size by @piece_size {
    piece = @own.read(chunk.file, chunk.offset + at, min(@piece_size, chunk.size - at))
    hash = siphash.siphash13(secret, hash, piece)
  }

  hash & @fingerprinting.keyed_mask
}

fn Recorder.are_equal(edit self, chunk: Chunk, original: Chunk) -> Bool {
  require chunk.size == original.size

  // Every byte is compared, however many pieces that takes.
  claim every own: List<u8> {
    every other: List<u8> {
      if succeeds and (old self).is_ready(chunk, own, original, other) {
        result == have_same_bytes(chunk, own, original, other, chunk.size)
      }
    }
  }

  var at = 0
  while at < chunk.size {
    invariant 0 <= at <= chunk.size
    invariant every own: List<u8> {
      every other: List<u8> {
        if (old self).is_ready(chunk, own, original, other) {
          @is_ready(chunk, own, original, other)
            and have_same_bytes(chunk, own, original, other, at)
        }
      }
    }

    length = min(@piece_size, chunk.size - at)
    piece = @own.read(chunk.file, chunk.offset + at, length)
    if piece != @original.read(original.file, original.offset + at, length) { return false }
    at += length
  }

  true
}

// Whether the chunks' files hold these contents, and its windows have nothing that says otherwise.
spec fn Recorder.is_ready(self, chunk: Chunk, own: [u8], original: Chunk, other: [u8]) -> Bool {
  chunk.file.holds(own)
    and @own.agrees(chunk.file, own)
    and original.file.holds(other)
    and @original.agrees(original.file, other)
}

spec fn have_same_bytes(
  a: Chunk,
  a_contents: [u8],
  b: Chunk,
  b_contents: [u8],
  count: Int,
) -> Bool {
  every at in a.offset..a.offset + count {
    a_contents.get(at) == b_contents.get(at - a.offset + b.offset)
  }
}

fn Recorder.stored_chunk(edit self, place: Place, size: Size) -> Chunk {
  claim result.offset == place.offset and result.size == size

  Chunk { file: @fetch(place.holder), offset: place.offset, size }
}

fn Recorder.fetch(edit self, id: Size) -> Frozen<Source> {
  if @last_fetched is some(holder) and holder.id == id { return holder.file }

  file = Frozen.of(Holders.get(id))
  @last_fetched = Holder { id, file }
  file
}
