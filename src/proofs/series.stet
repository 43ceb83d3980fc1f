// What holds from one version to the next, as chunks are followed.
part of series

// Whether `version` has only added chunks of its own, and made some of the last version's last on.
spec fn extends(lasting: [Lasting], before: [Lasting], version: Int) -> Bool {
  lasting.size >= before.size
    and (every i, was in before {
      now = lasting[i]
      now.offset == was.offset
        and now.size == was.size
        and now.first == was.first
        and (now.last == was.last or (was.last == version - 1 and now.last == version))
    })
    and every i in before.size..lasting.size {
      lasting[i].first == version and lasting[i].last == version
    }
}

spec fn point_into(pointers: [Pointer], lasting: [Lasting], version: Int) -> Bool {
  every pointer in pointers {
    pointer.index < lasting.size and lasting[pointer.index].last == version
  }
}

// Whether there's a pointer for each chunk between the `cuts`, and one to all that's in `version`.
spec fn list_chunks(pointers: [Pointer], lasting: [Lasting], version: Int, cuts: [Int]) -> Bool {
  pointers.size == cuts.size - 1
    and point_into(pointers, lasting, version)
    and (every k, pointer in pointers {
      pointer.offset == cuts[k] and cuts[k] + lasting[pointer.index].size == cuts[k + 1]
    })
    and every index, chunk in lasting {
      if chunk.last == version {
        any pointer in pointers { pointer.index == index }
      }
    }
}

spec fn point_to_bytes(
  pointers: [Pointer],
  lasting: [Lasting],
  contents: [List<u8>],
  version: Int,
) -> Bool {
  every pointer in pointers {
    lasting.get(pointer.index) is some(chunk)
      and chunk.stands_for(contents, version, pointer.offset, pointer.offset + chunk.size)
  }
}

spec fn can_follow(contents: [List<u8>], version: Int, cuts: [Int], equal: [Overlap]) -> Bool {
  bytes = version_of(contents, version)
  all_between(equal, bytes, version_of(contents, version - 1))
    and every k in 1..cuts.size { cuts[k] <= bytes.size }
}
