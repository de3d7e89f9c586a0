part of expected

// The terms for claims about a study's rates. None of them runs.

// The rate in hundred-millionths. A study with no table expects nothing, and one whose table lacks
// a rate has no totals.
pub spec fn rate_in(study: Study, group: Group) -> Int {
  if study.rate_table?.rate_for(group) is some(rate) { rate.units } else { 0 }
}

pub spec fn lacks_rate(study: Study, group: Group) -> Bool {
  study.rate_table is some(rate_table) and rate_table.rate_for(group) is none
}

pub spec fn has_every_rate(study: Study, policy: Policy) -> Bool {
  every day: Day {
    if study.is_at_risk(policy, day) {
      not lacks_rate(study, groups.group_on(policy.origins, day, study.conventions))
    }
  }
}

// The policy has a day at risk at this age and policy year, and the table has no rate for it.
pub spec fn misses(study: Study, policy: Policy, missing: MissingRate) -> Bool {
  any day: Day {
    group = groups.group_on(policy.origins, day, study.conventions)
    study.is_at_risk(policy, day)
      and lacks_rate(study, group)
      and group.age == missing.age
      and group.policy_year == missing.policy_year
  }
}

pub spec fn misses_none_below(study: Study, policy: Policy, lowest: MissingRate) -> Bool {
  every day: Day {
    group = groups.group_on(policy.origins, day, study.conventions)
    if study.is_at_risk(policy, day) and lacks_rate(study, group) { is_not_below(group, lowest) }
  }
}

spec fn is_not_below(group: Group, lowest: MissingRate) -> Bool {
  group.age > lowest.age or group.age == lowest.age and group.policy_year >= lowest.policy_year
}
