// What makes a shard's buckets a hash table of its slots.
part of shards

spec fn home_of(tag: u32, bucket_count: Int) -> Int { Int(tag) & (bucket_count - 1) }

// Whether a probe that starts at `from` comes to `bucket` before it comes to `to`.
spec fn is_between(from: Int, bucket: Int, to: Int) -> Bool {
  if from <= to { from <= bucket < to } else { from <= bucket or bucket < to }
}

// Whether a probe for `tag` meets no vacant bucket before `end`.
spec fn Buckets.are_full(self, tag: u32, end: Int) -> Bool {
  every bucket, slot in @slots {
    if is_between(home_of(tag, @slots.size), bucket, end) { slot != vacant }
  }
}

// Whether each tag's slot is in exactly one bucket, and a probe for it meets only earlier slots on
// the way there.
spec fn Buckets.are_for(self, tags: [u32]) -> Bool {
  @positions.size == tags.size
    and tags.size <= vacant
    and @slots.count(slot => slot != vacant) == tags.size
    and (every slot, bucket in @positions { 0 <= bucket < @slots.size and @slots[bucket] == slot })
    and (every bucket, slot in @slots {
      slot == vacant or (slot < tags.size and @positions[slot] == bucket)
    })
    and every slot, tag in tags {
      every bucket, met in @slots {
        if is_between(home_of(tag, @slots.size), bucket, @positions[slot]) { met < slot }
      }
    }
}
