// Measures nights of backups, as a store that keeps each distinct chunk once would hold them.
//
// A fingerprint only suggests a duplicate. The earlier chunk is read again from its file, and the
// two count as one only if their bytes are equal.
import cores
import xxh
import ./batches { Batch, Chunk }
import ./ledger
import ./rules { CutRule, Layout }
import ./shards { Key, Match, Place, Query }
import ./sources { Source }

// No result depends on these. A random seed keeps prepared files from slowing the run with
// collisions, and tests narrow the mask to cause them.
pub data Fingerprinting { seed: u64, mask: u64 = 0xffff_ffff_ffff_ffff }

pub type Catalog {
  rule: CutRule,
  layout: Layout,
  fingerprinting: Fingerprinting,
  stored: shards.Table = shards.Table.new(),
  holders: Map<Size, Source> = Map(),  // By id, just the files that a stored chunk was found in.
  first_file_id: Size = 0,             // The id of the current night's first file.
  night: u32 = 0,
}

// A chunk of the current batch, and what to ask the table about it.
data Lookup { chunk: Chunk, query: Query }

// A chunk that's a duplicate of `original` if their bytes turn out to be equal.
data Suspect { lookup: Lookup, original: Match }

pub fn Catalog.new(rule: CutRule, layout: Layout, fingerprinting: Fingerprinting) -> Catalog {
  Catalog { rule, layout, fingerprinting }
}

// Nights have to be added oldest first. After a failure, the catalog is of no further use.
pub fn Catalog.add_night(edit self, files: [Source]) {
  batches.each_batch(files, copy @rule, copy @layout, batch => @add_batch(batch, files))
  @first_file_id += files.size
  @night += 1
}

pub fn Catalog.totals(self) -> ledger.Totals { @stored.totals(@night) }

fn Catalog.add_batch(edit self, batch: Batch, files: [Source]) {
  var lookups = cores.map(batch.chunks, chunk => @first_lookup(batch, chunk))

  // There's another round only for chunks whose fingerprints collided.
  while not lookups.is_empty() {
    var suspects = List<Suspect>()
    for index, found in @stored.match_or_store(lookups.map(lookup => lookup.query), @night) {
      lookup = lookups[index]
      if found is some(original) {
        suspects.push(Suspect { lookup, original })
      } else if not @holders.has(lookup.query.place.file_id) {
        @holders[lookup.query.place.file_id] = files[lookup.chunk.file]
      }
    }

    lookups.clear()
    runs = runs_to_read(suspects, @layout.read_size)
    for index, is_equal in cores.map(runs, run => @compare(batch, run)).flatten() {
      if is_equal {
        @stored.confirm(suspects[index].original, @night)
      } else {
        var retry = suspects[index].lookup
        retry.query.key.rank += 1
        lookups.push(retry)
      }
    }
  }
}

fn Catalog.first_lookup(self, batch: Batch, chunk: Chunk) -> Lookup {
  var hash = xxh.Xxh64.new(@fingerprinting.seed)
  batch.each_piece(chunk, piece => hash.add(piece))

  key = Key { fingerprint: hash.digest() & @fingerprinting.mask, size: u32(chunk.size), rank: 0 }
  place = Place { file_id: @first_file_id + chunk.file, offset: chunk.offset }
  Lookup { chunk, query: Query { key, place } }
}

// Divides the suspects into runs whose originals lie end to end in one file, as those of an
// unchanged file do, so that one read of about `read_size` bytes serves each run.
fn runs_to_read(suspects: [Suspect], read_size: Size) -> List<[Suspect]> {
  var runs = List<[Suspect]>(), start: Size = 0, size = 0
  for index, suspect in suspects {
    size += suspect.lookup.chunk.size
    first = suspects[start].original.place
    following = Place { file_id: first.file_id, offset: first.offset + size }
    if size >= read_size or suspects.get(index + 1)?.original.place != following {
      runs.push(suspects[start..index + 1])
      (start, size) = (index + 1, 0)
    }
  }

  runs
}

// Returns whether each suspect of a run has the same bytes as its original.
fn Catalog.compare(self, batch: Batch, run: [Suspect]) -> List<Bool> {
  first = run[0].original.place
  holder = @holders.get(first.file_id) else panic("a stored chunk's file is kept")
  originals = holder.read(first.offset, run.sum(suspect => suspect.lookup.chunk.size))

  run.map(suspect => {
    var at = suspect.original.place.offset - first.offset, is_equal = true
    batch.each_piece(suspect.lookup.chunk, piece => {
      is_equal = is_equal and piece == originals[at..at + piece.size]
      at += piece.size
    })

    is_equal
  })
}
