// What a study's table of rates expects of each slice, and which rate to name if it lacks some.
part specs/expected, proofs/expected

import ./calendar { Day }
import ./groups { Group }
import ./policies { Policy }
import ./slices { Slice, Study }

// Expected claims before they're divided by the days in a year: the sum of each day's rate, counted
// in a rate's last digit. A million policies at the highest rate are too much for an Int.
pub type RateDays = i128 where it >= 0

pub data MissingRate { age: Int, policy_year: Int }

MissingRate is Ordered

// Fails if the table has no rate for this slice. A study with no table expects nothing.
pub fn rate_days(study: Study, slice: Slice) -> RateDays {
  Slice { period, group } = slice
  rate_table = study.rate_table else return 0
  rate = rate_table.rate_for(group)
    else fail MissingRate { age: group.age, policy_year: group.policy_year }
  i128(rate.units) * period.days()
}

// Returns the lowest rate that these policies lack, or the one that was `found` if that's lower.
pub fn lowest_missing(study: Study, policies: [Policy], found: MissingRate) -> MissingRate {
  claim result == found or any policy in policies { misses(study, policy, result) }
  claim every policy in policies { misses_none_below(study, policy, result) }

  var lowest = found
  for at, policy in policies {
    invariant every done in policies[..at] { misses_none_below(study, done, lowest) }

    check_rates(study, policy) catch missing { lowest = min(lowest, missing) }
  }

  lowest
}

// Fails with the lowest rate that the policy lacks.
fn check_rates(study: Study, policy: Policy) {
  claim succeeds == has_every_rate(study, policy)
  claim if fails MissingRate(named) {
    misses(study, policy, named) and misses_none_below(study, policy, named)
  }

  pieces = study.slices(policy)
  for at, slice in pieces {
    proof first_missing_is_lowest(study, policy, pieces, at)
    _ = rate_days(study, slice)
  }
}
