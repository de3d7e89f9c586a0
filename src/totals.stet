// Adds up the exposure and claims of many policies, in a row for each group.
part specs/totals

import ./calendar { Day }
import ./groups { Group }
import ./policies { Policy }
import ./rates { MissingRate, RateDays }
import ./slices { Slice, Study }

// Something that the rows can be split by.
pub type Dimension = age | policy_year | calendar_year

// Identifies a row, by its value for each of the chosen dimensions.
pub type RowKey = List<Int>

pub data Tally { days: Size = 0, claims: Size = 0, rate_days: RateDays = 0 }

pub data Totals {
  rows: Map<RowKey, Tally> = Map(),
  claims_outside_study: Int = 0,
  claims_not_covered: Int = 0,
  lowest_missing: MissingRate? = none,  // add_up fails with this, once it has seen every policy.
}

fn row_key(group: Group, dimensions: [Dimension]) -> RowKey {
  // The claims about rows call this too, so they wouldn't notice a value under the wrong heading.
  claim result.size == dimensions.size
  claim every column, dimension in dimensions {
    match dimension {
      :age => result[column] == group.age
      :policy_year => result[column] == group.policy_year
      :calendar_year => result[column] == group.calendar_year
    }
  }

  dimensions.map(dimension => match dimension {
    :age => group.age
    :policy_year => group.policy_year
    :calendar_year => group.calendar_year
  })
}

pub fn add_up(study: Study, policies: [Policy], dimensions: [Dimension]) -> Totals {
  // A missing rate is never taken as zero, and nothing else stops a study.
  claim succeeds == every policy in policies { has_every_rate(study, policy) }
  claim if fails MissingRate(named) {
    (any policy in policies { misses(study, policy, named) })
      and every policy in policies { misses_none_below(study, policy, named) }
  }

  claim if succeeds {
    is_tally_of(result, study, policies, dimensions)
      and result.claims_outside_study == policies.sum(policy => claims_outside(study, policy))
      and result.claims_not_covered == policies.sum(policy => claims_without_cover(study, policy))
  }

  // The total line has every day at risk, with its rate and its claims, however the rows are split.
  claim if succeeds and result.grand_total() returns total {
    total.days == policies.sum(policy => days_at_risk(study, policy))
      and total.claims == policies.sum(policy => claims_at_risk(study, policy))
      and total.rate_days == policies.sum(policy => rate_days_at_risk(study, policy))
  }

  // No rate divides by zero, and no claim goes missing.
  claim if succeeds { result.has_exposure_in_every_row() }
  claim if succeeds {
    result.claims_seen() == policies.sum(policy => policy.claims.size)
  }

  var totals = Totals {}
  for at, policy in policies {
    // Each claim above holds of the policies so far.
    invariant is_tally_of(totals, study, policies[..at], dimensions)
    invariant totals.claims_outside_study == policies[..at].sum(done => claims_outside(study, done))
    invariant totals.claims_not_covered
      == policies[..at].sum(done => claims_without_cover(study, done))
    invariant totals.days_in_all_rows() == policies[..at].sum(done => days_at_risk(study, done))
    invariant totals.claims_in_all_rows() == policies[..at].sum(done => claims_at_risk(study, done))
    invariant totals.rate_days_in_all_rows()
      == policies[..at].sum(done => rate_days_at_risk(study, done))
    invariant every done in policies[..at] { misses_none_below(study, done, totals.lowest_missing) }
    invariant if totals.lowest_missing is some(lowest) {
      any done in policies[..at] { misses(study, done, lowest) }
    }

    invariant totals.claims_seen() == policies[..at].sum(done => done.claims.size)

    totals.add_exposure(study, policy, dimensions)
    totals.add_claims(study, policy, dimensions)
  }

  if totals.lowest_missing is some(missing) { fail missing }
  totals
}

pub fn Totals.grand_total(self) -> Tally {
  rows = @rows.values()
  Tally {
    days: rows.sum(row => row.days),
    claims: rows.sum(row => row.claims),
    rate_days: rows.sum(row => row.rate_days),
  }
}

fn Totals.add_exposure(edit self, study: Study, policy: Policy, dimensions: [Dimension]) {
  proved require @has_exposure_in_every_row()
  claim every key: RowKey {
    @row(key).days == (old self).row(key).days + days_in_row(study, policy, dimensions, key)
  }

  claim every key: RowKey { @row(key).claims == (old self).row(key).claims }
  claim @has_exposure_in_every_row() and @claims_seen() == (old self).claims_seen()
  claim @days_in_all_rows() == (old self).days_in_all_rows() + days_at_risk(study, policy)
  claim every key: RowKey {
    @row(key).rate_days
      == (old self).row(key).rate_days + rate_days_in_row(study, policy, dimensions, key)
  }

  claim @rate_days_in_all_rows()
    == (old self).rate_days_in_all_rows() + rate_days_at_risk(study, policy)
  claim if old @lowest_missing is some(before) {
    @lowest_missing is some(lowest) and lowest <= before
  }

  claim misses_none_below(study, policy, @lowest_missing)
  claim if @lowest_missing is some(lowest) {
    old @lowest_missing == lowest or misses(study, policy, lowest)
  }

  pieces = study.slices(policy)
  for at, slice in pieces {
    invariant every key: RowKey {
      @row(key).days
        == (old self).row(key).days
          + pieces[..at].sum(done => if row_key(done.group, dimensions) == key {
            done.period.days()
          } else {
            0
          })
    }

    invariant every key: RowKey { @row(key).claims == (old self).row(key).claims }
    invariant @has_exposure_in_every_row() and @claims_seen() == (old self).claims_seen()
    invariant @days_in_all_rows()
      == (old self).days_in_all_rows() + pieces[..at].sum(done => done.period.days())
    invariant every key: RowKey {
      @row(key).rate_days
        == (old self).row(key).rate_days
          + slices.weigh(pieces[..at], group => if row_key(group, dimensions) == key {
            rate_in(study, group)
          } else {
            0
          })
    }

    invariant @rate_days_in_all_rows()
      == (old self).rate_days_in_all_rows()
        + slices.weigh(pieces[..at], group => rate_in(study, group))
    invariant if old @lowest_missing is some(before) {
      @lowest_missing is some(lowest) and lowest <= before
    }

    invariant every done in pieces[..at] {
      if lacks_rate(study, done.group) { is_not_below(done.group, @lowest_missing) }
    }

    invariant if @lowest_missing is some(lowest) {
      old @lowest_missing == lowest or misses(study, policy, lowest)
    }

    Slice { period, group } = slice
    prove slices.times_counted(pieces, period.first) > 0
    prove study.is_at_risk(policy, period.first)
      and groups.group_on(policy.origins, period.first, study.conventions) == group
    edit row = @rows.get_or_insert(row_key(group, dimensions), Tally {})
    row.days += period.days()
    if study.rate_table is some(rate_table) {
      match rate_table.rate_days(group, period.days()) {
        some(rate_days) => row.rate_days += rate_days
        none => @lowest_missing = lower(@lowest_missing, group)
      }
    }
  }

  prove every key: RowKey {
    @row(key).days == (old self).row(key).days + days_in_row(study, policy, dimensions, key)
  } by {
    slices.slices_add_up(study, policy, pieces, group => row_key(group, dimensions) == key)
  }

  proof slices.weights_add_up(study, policy, pieces, group => rate_in(study, group))
  prove every key: RowKey {
    @row(key).rate_days
      == (old self).row(key).rate_days + rate_days_in_row(study, policy, dimensions, key)
  } by {
    slices.weights_add_up(study, policy, pieces, group => if row_key(group, dimensions) == key {
      rate_in(study, group)
    } else {
      0
    })
  }
}

fn lower(so_far: MissingRate?, group: Group) -> MissingRate {
  missing = MissingRate { age: group.age, policy_year: group.policy_year }
  if so_far is some(lowest) and lowest < missing { lowest } else { missing }
}

fn Totals.add_claims(edit self, study: Study, policy: Policy, dimensions: [Dimension]) {
  proved require @has_exposure_in_every_row()
  proved require every key: RowKey {
    @row(key).days >= days_in_row(study, policy, dimensions, key)
  }

  claim every key: RowKey {
    @row(key).claims == (old self).row(key).claims + claims_in_row(study, policy, dimensions, key)
  }

  claim every key: RowKey { @row(key).days == (old self).row(key).days }
  claim every key: RowKey { @row(key).rate_days == (old self).row(key).rate_days }
  claim @rate_days_in_all_rows() == (old self).rate_days_in_all_rows()
  claim @has_exposure_in_every_row()
  claim @claims_seen() == (old self).claims_seen() + policy.claims.size
  claim @days_in_all_rows() == (old self).days_in_all_rows()
  claim @claims_in_all_rows() == (old self).claims_in_all_rows() + claims_at_risk(study, policy)
  claim @claims_outside_study == old @claims_outside_study + claims_outside(study, policy)
  claim @claims_not_covered == old @claims_not_covered + claims_without_cover(study, policy)

  for at, day in policy.claims {
    invariant every key: RowKey {
      @row(key).claims
        == (old self).row(key).claims
          + policy.claims[..at].count(done => is_in_row(study, policy, done, dimensions, key))
    }

    invariant every key: RowKey { @row(key).days == (old self).row(key).days }
    invariant every key: RowKey { @row(key).rate_days == (old self).row(key).rate_days }
    invariant @rate_days_in_all_rows() == (old self).rate_days_in_all_rows()
    invariant @has_exposure_in_every_row() and @claims_seen() == (old self).claims_seen() + at
    invariant @claims_in_all_rows()
      == (old self).claims_in_all_rows()
        + policy.claims[..at].count(done => study.is_at_risk(policy, done))

    match study.verdict(policy, day) {
      :counted(group) => {
        key = row_key(group, dimensions)

        // The claim's own day is exposure in its row.
        prove slices.days_of(study.window)[day - study.window.first] == day
        prove days_in_row(study, policy, dimensions, key) > 0
        @rows.get_or_insert(key, Tally {}).claims += 1
      }
      :outside_study => @claims_outside_study += 1
      :not_covered => @claims_not_covered += 1
    }
  }
}
