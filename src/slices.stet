// Cuts a policy's cover wherever its age, policy year or calendar year changes.
part proofs/slices

import ./calendar { Day, Period }
import ./groups { Conventions, Group, Origins }
import ./policies { Grace, Policy }
import ./rates { RateTable }

pub data Study {
  window: Period,
  conventions: Conventions,
  grace: Grace = 0,
  rate_table: RateTable? = none,
}

// A run of covered days that are all in one group.
pub data Slice { period: Period, group: Group }

// Says whether the study counts `day` as time at risk.
pub fn Study.is_at_risk(self, policy: Policy, day: Day) -> Bool {
  @window.has(day) and policy.covers(day, @grace)
}

// What the study does with a claim.
pub type Verdict = counted(Group) | outside_study | not_covered

pub fn Study.verdict(self, policy: Policy, day: Day) -> Verdict {
  claim match result {
    :counted(group) =>
      @is_at_risk(policy, day) and group == groups.group_on(policy.origins, day, @conventions)
    :outside_study => day < @window.first or day > @window.last
    :not_covered => @window.first <= day <= @window.last and not policy.covers(day, @grace)
  }

  if not @window.has(day) { return :outside_study }
  if not policy.covers_by_search(day, @grace) { return :not_covered }
  :counted(groups.group_on(policy.origins, day, @conventions))
}

// Returns the policy's slices, in order of date.
pub fn Study.slices(self, policy: Policy) -> List<Slice> {
  // A day at risk is in exactly one slice, and any other day is in none.
  claim every day: Day { times_counted(result, day) == Int(@is_at_risk(policy, day)) }
  claim every slice in result { is_labeled_right(slice, policy.origins, @conventions) }
  claim result.sum(slice => slice.period.days())
    == days_of(@window).count(day => @is_at_risk(policy, day))

  claim is_in_order_with_no_needless_cut(result)

  // Nobody is exposed after dying.
  claim if policy.death() is some(died) {
    every slice in result { slice.period.last <= died }
  }

  // A trace never contradicts itself: a claim is counted just when a slice has its date, and then
  // under that slice's group.
  claim every day: Day {
    match @verdict(policy, day) {
      :counted(group) => result.any(slice => slice.period.has(day) and slice.group == group)
      :outside_study | :not_covered => not result.any(slice => slice.period.has(day))
    }
  }

  var slices = List<Slice>()
  cover = policy.cover_within(@window, @grace)
  for at, period in cover {
    invariant every day: Day {
      times_counted(slices, day) == cover[..at].count(done => done.has(day))
    }

    invariant is_in_order_with_no_needless_cut(slices)
    invariant if slices.last() is some(latest) {
      at > 0 and latest.period.last == cover[at - 1].last
    }

    slices.append(cut(period, policy.origins, @conventions))
  }

  proof slices_add_up(self, policy, slices, _ => true)
  slices
}

fn cut(period: Period, origins: Origins, conventions: Conventions) -> List<Slice> {
  claim every day: Day { times_counted(result, day) == Int(period.has(day)) }
  claim every slice in result { is_labeled_right(slice, origins, conventions) }
  claim is_in_order_with_no_needless_cut(result)
  claim result.first() is some(earliest) and earliest.period.first == period.first
  claim result.last() is some(latest) and latest.period.last == period.last
  claim terminates

  var slices = List<Slice>(), first: Int = period.first
  while first <= period.last {
    // The slices so far have each day before `first` once.
    invariant every day: Day {
      times_counted(slices, day) == Int(period.first <= day < first)
    }

    // They run from the start of the period up to `first`, where a new group begins.
    invariant match slices.last() {
      none => first == period.first
      some(latest) => slices[0].period.first == period.first
        and latest.period.last + 1 == first
        and (first > period.last or groups.group_on(origins, first, conventions) != latest.group)
    }

    last = min(groups.last_day_in_group(origins, first, conventions), period.last)
    group = groups.group_on(origins, first, conventions)
    slices.push(Slice { period: Period { first, last }, group })
    first = last + 1
  }

  slices
}

pub spec fn days_of(period: Period) -> [Day] {
  claim every day in result { period.first <= day <= period.last }

  range_list(period.first, period.last + 1)
}

pub spec fn times_counted(slices: [Slice], day: Int) -> Int {
  slices.count(slice => slice.period.has(day))
}

// Every day of the slice is in the group that it names.
pub spec fn is_labeled_right(slice: Slice, origins: Origins, conventions: Conventions) -> Bool {
  every day in slice.period.first..=slice.period.last {
    groups.group_on(origins, day, conventions) == slice.group
  }
}

// Each slice begins after the one before it ends. If that's on the very next day, it has a new
// group.
pub spec fn is_in_order_with_no_needless_cut(slices: [Slice]) -> Bool {
  every i in 1..slices.size {
    (before, after) = (slices[i - 1], slices[i])
    before.period.last < after.period.first
      and (before.period.last + 1 < after.period.first or before.group != after.group)
  }
}
