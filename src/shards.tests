import cores

with Table = empty()

// These fall in two shards, and crowd into few buckets.
fn key(number: u8, size: u32 = 10, rank: u32 = 0) -> Key {
  Key { fingerprint: (u64(number) << 34) | (number % 2), size, rank }
}

fn night(number: u32) -> Nights { Nights.of(number) }

fn two_nights(first: u32, last: u32) -> Nights {
  var nights = night(first)
  nights.add(night(last))
  nights
}

test "each query matches the first one that had its key" (fingerprints: List<u8>) {
  for offset, fingerprint in fingerprints {
    expect find(key(fingerprint))?.place.offset == fingerprints[..offset].find(fingerprint)
    found = find_or_store(key(fingerprint), Place { holder: 0, offset }, night(0))
    expect found?.place.offset == fingerprints[..offset].find(fingerprint)
  }

  expect totals(1).stored == [0, 10 * Set.of(fingerprints).size]
}

test "another size or rank is another chunk" {
  var offsets = List<Size?>()
  for offset, asked in [key(7), key(7, size: 11), key(7, rank: 1), key(7, rank: 1)] {
    offsets.push(find_or_store(asked, Place { holder: 0, offset }, night(0))?.place.offset)
  }

  expect offsets == [none, none, none, 2]
}

test "ranks stay in order as a shard grows" {
  first = each(0, 250)
  for offset in 0..200 {
    asked = key(u8(first + 2 * (offset % 2)), rank: u32(offset / 2))
    expect find_or_store(asked, Place { holder: 0, offset }, night(0)) is none
    expect find(Key { ..asked, rank: asked.rank / 2 })?.place.offset == offset / 4 * 2 + offset % 2
  }
}

test "a night uses a matched chunk only once the match is confirmed" {
  place = Place { holder: 0, offset: 0 }
  _ = find_or_store(key(7), place, night(0))
  found = find_or_store(key(7), place, night(1)) else panic("it was just stored")
  expect totals(2).freeable == [0, 10, 10]

  confirm(found, night(1))
  expect totals(2).freeable == [0, 0, 10]
}

test "threads that bring the same chunk at once store it once, for all of their nights" {
  place = Place { holder: 0, offset: 0 }
  visits = [night(2), two_nights(1, 2), two_nights(2, 3)]
  simulate(only: [], () => {
    _ = cores.map(visits, nights => {
      if find_or_store(key(7), place, nights) is some(found) { confirm(found, nights) }
    })

    expect totals(5) == Totals { stored: [0, 0, 10, 10, 10, 10], freeable: [0, 0, 0, 0, 10, 10] }
  })
}
