part of expected

// Ages and policy years only go up, so the first slice that lacks a rate lacks the policy's lowest.
pub proof fn first_missing_is_lowest(study: Study, policy: Policy, pieces: [Slice], at: Int) {
  require pieces == study.slices(policy), 0 <= at < pieces.size
  require every earlier in pieces[..at] { not lacks_rate(study, earlier.group) }

  spec group = pieces[at].group
  spec named = MissingRate { age: group.age, policy_year: group.policy_year }
  claim if lacks_rate(study, group) {
    misses(study, policy, named) and misses_none_below(study, policy, named)
  }

  first = pieces[at].period.first
  prove study.is_at_risk(policy, first)
    and groups.group_on(policy.origins, first, study.conventions) == group
  slices_rise(pieces, at)

  // No later day is in a lower group.
  prove every day: Day {
    if first <= day {
      is_not_below(groups.group_on(policy.origins, day, study.conventions), named)
    }
  }
}

proof fn slices_rise(pieces: [Slice], at: Int) {
  require slices.is_in_order_with_no_needless_cut(pieces), 0 <= at < pieces.size
  claim every later in at..pieces.size { pieces[at].period.first <= pieces[later].period.first }
  decreases pieces.size - at

  if at + 1 < pieces.size { slices_rise(pieces, at + 1) }
}
