part of totals

// The terms that the claims in totals.stet use. They go a day at a time, and none of them runs.

// Each row has what you'd get by going through the days and the claims one at a time.
spec fn is_tally_of(
  totals: Totals,
  study: Study,
  policies: [Policy],
  dimensions: [Dimension],
) -> Bool {
  every key: RowKey {
    totals.row(key).days == policies.sum(policy => days_in_row(study, policy, dimensions, key))
      and totals.row(key).claims
        == policies.sum(policy => claims_in_row(study, policy, dimensions, key))
      and totals.row(key).rate_days
        == policies.sum(policy => rate_days_in_row(study, policy, dimensions, key))
  }
}

spec fn Totals.has_exposure_in_every_row(self) -> Bool {
  every _, row in @rows { row.days > 0 }
}

spec fn Totals.days_in_all_rows(self) -> Int { @rows.values().sum(row => row.days) }
spec fn Totals.claims_in_all_rows(self) -> Int { @rows.values().sum(row => row.claims) }
spec fn Totals.rate_days_in_all_rows(self) -> Int { @rows.values().sum(row => row.rate_days) }

spec fn Totals.claims_seen(self) -> Int {
  @claims_in_all_rows() + @claims_outside_study + @claims_not_covered
}

spec fn Totals.row(self, key: RowKey) -> Tally { @rows.get(key) else Tally {} }

// The policy is at risk on this day, in a group that belongs to this row.
spec fn is_in_row(
  study: Study,
  policy: Policy,
  day: Day,
  dimensions: [Dimension],
  key: RowKey,
) -> Bool {
  study.is_at_risk(policy, day)
    and row_key(groups.group_on(policy.origins, day, study.conventions), dimensions) == key
}

spec fn days_in_row(study: Study, policy: Policy, dimensions: [Dimension], key: RowKey) -> Int {
  slices.days_of(study.window).count(day => is_in_row(study, policy, day, dimensions, key))
}

spec fn claims_in_row(study: Study, policy: Policy, dimensions: [Dimension], key: RowKey) -> Int {
  policy.claims.days().count(day => is_in_row(study, policy, day, dimensions, key))
}

spec fn days_at_risk(study: Study, policy: Policy) -> Int {
  slices.days_of(study.window).count(day => study.is_at_risk(policy, day))
}

spec fn claims_at_risk(study: Study, policy: Policy) -> Int {
  policy.claims.days().count(day => study.is_at_risk(policy, day))
}

spec fn claims_outside(study: Study, policy: Policy) -> Int {
  policy.claims.days().count(day => not study.window.has(day))
}

spec fn claims_without_cover(study: Study, policy: Policy) -> Int {
  policy.claims.days().count(day => study.window.has(day) and not policy.covers(day, study.grace))
}

spec fn rate_days_in_row(
  study: Study,
  policy: Policy,
  dimensions: [Dimension],
  key: RowKey,
) -> Int {
  slices.days_of(study.window).sum(day => if is_in_row(study, policy, day, dimensions, key) {
    expected.rate_in(study, groups.group_on(policy.origins, day, study.conventions))
  } else {
    0
  })
}

spec fn rate_days_at_risk(study: Study, policy: Policy) -> Int {
  slices.days_of(study.window).sum(day => if study.is_at_risk(policy, day) {
    expected.rate_in(study, groups.group_on(policy.origins, day, study.conventions))
  } else {
    0
  })
}
