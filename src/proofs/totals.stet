part of totals

// What each step of adding up does to the totals, for the proof of add_up's claims.

// Each of add_up's claims about its result holds of these policies.
spec fn Totals.is_sum_of(self, study: Study, policies: [Policy], dimensions: [Dimension]) -> Bool {
  is_tally_of(self, study, policies, dimensions)
    and @claims_outside_study == policies.sum(policy => claims_outside(study, policy))
    and @claims_not_covered == policies.sum(policy => claims_without_cover(study, policy))
    and @days_in_all_rows() == policies.sum(policy => days_at_risk(study, policy))
    and @claims_in_all_rows() == policies.sum(policy => claims_at_risk(study, policy))
    and @rate_days_in_all_rows() == policies.sum(policy => rate_days_at_risk(study, policy))
    and @claims_seen() == policies.sum(policy => policy.claims.days().size)
    and @has_exposure_in_every_row()
}

// These totals are `before` with the policy's days at risk and their rates, taken a day at a time.
spec fn Totals.adds_exposure_to(
  self,
  before: Totals,
  study: Study,
  policy: Policy,
  dimensions: [Dimension],
) -> Bool {
  @has_same_claims_as(before)
    and @has_exposure_in_every_row()
    and @days_in_all_rows() == before.days_in_all_rows() + days_at_risk(study, policy)
    and @rate_days_in_all_rows()
      == before.rate_days_in_all_rows() + rate_days_at_risk(study, policy)
    and every key: RowKey {
      @row(key).days == before.row(key).days + days_in_row(study, policy, dimensions, key)
        and @row(key).rate_days
          == before.row(key).rate_days + rate_days_in_row(study, policy, dimensions, key)
    }
}

// The same, but taken a slice at a time.
spec fn Totals.adds_slices_to(
  self,
  before: Totals,
  study: Study,
  pieces: [Slice],
  dimensions: [Dimension],
) -> Bool {
  @has_same_claims_as(before)
    and @has_exposure_in_every_row()
    and @days_in_all_rows() == before.days_in_all_rows() + pieces.sum(slice => slice.period.days())
    and @rate_days_in_all_rows()
      == before.rate_days_in_all_rows()
        + slices.weigh(pieces, group => expected.rate_in(study, group))
    and every key: RowKey {
      @row(key).days
          == before.row(key).days + pieces.sum(slice => if row_key(slice.group, dimensions) == key {
            slice.period.days()
          } else {
            0
          })
        and @row(key).rate_days
          == before.row(key).rate_days
            + slices.weigh(pieces, group => if row_key(group, dimensions) == key {
              expected.rate_in(study, group)
            } else {
              0
            })
    }
}

proof fn slices_are_the_exposure(
  after: Totals,
  before: Totals,
  study: Study,
  policy: Policy,
  pieces: [Slice],
  dimensions: [Dimension],
) {
  require pieces == study.slices(policy)
  require after.adds_slices_to(before, study, pieces, dimensions)
  claim after.adds_exposure_to(before, study, policy, dimensions)

  prove every key: RowKey {
    after.row(key).days == before.row(key).days + days_in_row(study, policy, dimensions, key)
  } by {
    slices.slices_add_up(study, policy, pieces, group => row_key(group, dimensions) == key)
  }

  slices.weights_add_up(study, policy, pieces, group => expected.rate_in(study, group))
  prove every key: RowKey {
    after.row(key).rate_days
      == before.row(key).rate_days + rate_days_in_row(study, policy, dimensions, key)
  } by {
    slices.weights_add_up(study, policy, pieces, group => if row_key(group, dimensions) == key {
      expected.rate_in(study, group)
    } else {
      0
    })
  }
}

// These totals are `before` with the policy's claims on these days.
spec fn Totals.adds_claims_to(
  self,
  before: Totals,
  study: Study,
  policy: Policy,
  days: [Day],
  dimensions: [Dimension],
) -> Bool {
  @has_same_exposure_as(before)
    and @has_exposure_in_every_row()
    and @claims_seen() == before.claims_seen() + days.size
    and @claims_in_all_rows()
      == before.claims_in_all_rows() + days.count(day => study.is_at_risk(policy, day))
    and @claims_outside_study
      == before.claims_outside_study + days.count(day => not study.window.has(day))
    and @claims_not_covered
      == before.claims_not_covered
        + days.count(day => study.window.has(day) and not policy.covers(day, study.grace))
    and every key: RowKey {
      @row(key).claims
        == before.row(key).claims
          + days.count(day => is_in_row(study, policy, day, dimensions, key))
    }
}

spec fn Totals.has_same_claims_as(self, other: Totals) -> Bool {
  @claims_in_all_rows() == other.claims_in_all_rows()
    and @claims_outside_study == other.claims_outside_study
    and @claims_not_covered == other.claims_not_covered
    and every key: RowKey { @row(key).claims == other.row(key).claims }
}

spec fn Totals.has_same_exposure_as(self, other: Totals) -> Bool {
  @days_in_all_rows() == other.days_in_all_rows()
    and @rate_days_in_all_rows() == other.rate_days_in_all_rows()
    and every key: RowKey {
      @row(key).days == other.row(key).days and @row(key).rate_days == other.row(key).rate_days
    }
}
