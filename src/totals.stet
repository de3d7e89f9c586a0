// Adds up the exposure and claims of many policies, in a row for each group.
part specs/totals, proofs/totals

import ./calendar { Day }
import ./expected { MissingRate, RateDays }
import ./groups { Group }
import ./policies { Policy }
import ./slices { Slice, Study }

// Something that the rows can be split by.
pub type Dimension = age | policy_year | calendar_year

// Identifies a row, by its value for each of the chosen dimensions.
pub type RowKey = List<Int>

pub data Tally { days: Size = 0, claims: Size = 0, rate_days: RateDays = 0 }

pub data Totals {
  rows: Map<RowKey, Tally> = Map(),
  claims_outside_study: Int = 0,
  claims_not_covered: Int = 0,
}

fn row_key(group: Group, dimensions: [Dimension]) -> RowKey {
  // The claims about rows call this too, so they wouldn't notice a value under the wrong heading.
  claim result.size == dimensions.size
  claim every column, dimension in dimensions {
    match dimension {
      :age => result[column] == group.age
      :policy_year => result[column] == group.policy_year
      :calendar_year => result[column] == group.calendar_year
    }
  }

  dimensions.map(dimension => match dimension {
    :age => group.age
    :policy_year => group.policy_year
    :calendar_year => group.calendar_year
  })
}

pub fn add_up(study: Study, policies: [Policy], dimensions: [Dimension]) -> Totals {
  // A missing rate is never taken as zero, and nothing else stops a study.
  claim succeeds == every policy in policies { expected.has_every_rate(study, policy) }
  claim if fails MissingRate(named) {
    (any policy in policies { expected.misses(study, policy, named) })
      and every policy in policies { expected.misses_none_below(study, policy, named) }
  }

  claim if succeeds {
    is_tally_of(result, study, policies, dimensions)
      and result.claims_outside_study == policies.sum(policy => claims_outside(study, policy))
      and result.claims_not_covered == policies.sum(policy => claims_without_cover(study, policy))
  }

  // The total line has every day at risk, with its rate and its claims, however the rows are split.
  claim if succeeds and result.grand_total() returns total {
    total.days == policies.sum(policy => days_at_risk(study, policy))
      and total.claims == policies.sum(policy => claims_at_risk(study, policy))
      and total.rate_days == policies.sum(policy => rate_days_at_risk(study, policy))
  }

  // No rate divides by zero, and no claim goes missing.
  claim if succeeds { result.has_exposure_in_every_row() }
  claim if succeeds {
    result.claims_seen() == policies.sum(policy => policy.claims.days().size)
  }

  var totals = Totals {}
  for at, policy in policies {
    invariant totals.is_sum_of(study, policies[..at], dimensions)
    invariant every done in policies[..at] { expected.has_every_rate(study, done) }

    totals.add_exposure(study, policy, dimensions) catch found {
      fail expected.lowest_missing(study, policies[at..], found)
    }

    totals.add_claims(study, policy, dimensions)
  }

  totals
}

pub fn Totals.grand_total(self) -> Tally {
  rows = @rows.values()
  Tally {
    days: rows.sum(row => row.days),
    claims: rows.sum(row => row.claims),
    rate_days: rows.sum(row => row.rate_days),
  }
}

// Fails at the first slice that has no rate.
fn Totals.add_exposure(edit self, study: Study, policy: Policy, dimensions: [Dimension]) {
  proved require @has_exposure_in_every_row()
  claim succeeds == expected.has_every_rate(study, policy)
  claim if fails MissingRate(named) { expected.misses(study, policy, named) }
  claim if succeeds { @adds_exposure_to(old self, study, policy, dimensions) }

  pieces = study.slices(policy)
  for at, slice in pieces {
    invariant @adds_slices_to(old self, study, pieces[..at], dimensions)
    invariant every done in pieces[..at] { not expected.lacks_rate(study, done.group) }

    proof expected.first_missing_is_lowest(study, policy, pieces, at)
    edit row = @rows.get_or_insert(row_key(slice.group, dimensions), Tally {})
    row.days += slice.period.days()
    if study.rate_table is not none { row.rate_days += expected.rate_days(study, slice) }
  }

  proof slices_are_the_exposure(self, old self, study, policy, pieces, dimensions)
}

fn Totals.add_claims(edit self, study: Study, policy: Policy, dimensions: [Dimension]) {
  proved require @has_exposure_in_every_row()
  proved require every key: RowKey {
    @row(key).days >= days_in_row(study, policy, dimensions, key)
  }

  claim @adds_claims_to(old self, study, policy, policy.claims.days(), dimensions)

  for at, day in policy.claims.days() {
    invariant @adds_claims_to(old self, study, policy, policy.claims.days()[..at], dimensions)

    match study.verdict(policy, day) {
      :counted(group) => {
        key = row_key(group, dimensions)

        // The claim's own day is exposure in its row.
        prove slices.days_of(study.window)[day - study.window.first] == day
        prove days_in_row(study, policy, dimensions, key) > 0
        @rows.get_or_insert(key, Tally {}).claims += 1
      }
      :outside_study => @claims_outside_study += 1
      :not_covered => @claims_not_covered += 1
    }
  }
}
