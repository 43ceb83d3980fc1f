fn query(fingerprint: u64, offset: Size, size: u32 = 10, rank: u32 = 0) -> Query {
  Query { key: Key { fingerprint, size, rank }, place: Place { file_id: 0, offset } }
}

fn offsets(matches: [Match?]) -> List<Size?> { matches.map(stored => stored?.place.offset) }

test "each query matches the first one that had its key" (calls: List<List<u8>>) {
  var stored = Table.new(), seen = List<u8>()
  for fingerprints in calls {
    var queries = List<Query>(), expected = List<Size?>()
    for fingerprint in fingerprints {
      queries.push(query(fingerprint, offset: seen.size))
      expected.push(seen.find(fingerprint))
      seen.push(fingerprint)
    }

    expect offsets(stored.match_or_store(queries, night: 0)) == expected
  }

  expect stored.totals(1).stored == [0, 10 * Set.of(seen).size]
}

test "another size or rank is another chunk" {
  var stored = Table.new()
  queries = [query(7, 0), query(7, 1, size: 11), query(7, 2, rank: 1), query(7, 3, rank: 1)]
  expect offsets(stored.match_or_store(queries, night: 0)) == [none, none, none, 2]
}

test "a night uses a matched chunk only once the match is confirmed" {
  var stored = Table.new()
  _ = stored.match_or_store([query(7, 0)], night: 0)
  found = stored.match_or_store([query(7, 1)], night: 1)[0] else panic("it was just stored")
  expect stored.totals(2).freed == [0, 10, 10]

  stored.confirm(found, night: 1)
  expect stored.totals(2).freed == [0, 0, 10]
}
