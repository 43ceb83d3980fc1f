// Why the search for a lower count can bisect.
part of overflow

proof fn higher_overflows_too(
  least: Int,
  tried: Policy,
  shares: [Share],
  policy: Policy,
  night_count: Int,
  capacity: Int,
) {
  require tried.tiers.size > 0 and tried.is_recount_of(policy, tried.tiers[0].count)
  require least >= min(tried.tiers[0].count, night_count)
  require not has_room(shares, tried, night_count, capacity)
  claim none_fit_from(least, shares, policy, night_count, capacity)

  prove every changed: Policy {
    every count: Positive {
      if count >= least and changed.is_recount_of(policy, count) {
        not has_room(shares, changed, night_count, capacity)
      }
    }
  } by {
    prove every night in 0..night_count {
      room(shares, tried.at_peak(night)) <= room(shares, changed.at_peak(night))
    } by {
      retention.lower_keeps_less(tried, changed, tried.tiers[0].count, night)
      fewer_need_less(shares, tried.at_peak(night), changed.at_peak(night))
    }
  }
}
