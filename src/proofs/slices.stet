part of slices

// Adding up the slices of some groups is the same as counting those groups' days at risk one by
// one.
pub proof fn slices_add_up(
  study: Study,
  policy: Policy,
  slices: [Slice],
  is_wanted: fn(Group) -> Bool,
) {
  require every day: Day {
    times_counted(slices, day) == Int(study.is_at_risk(policy, day))
  }

  require every slice in slices { is_labeled_right(slice, policy.origins, study.conventions) }
  claim slices.sum(slice => if is_wanted(slice.group) { slice.period.days() } else { 0 })
    == days_of(study.window).count(
      day => study.is_at_risk(policy, day)
        and is_wanted(groups.group_on(policy.origins, day, study.conventions))
    )

  prove every slice in slices {
    study.window.has(slice.period.first) and study.window.has(slice.period.last)
  } by {
    prove times_counted(slices, slice.period.first) > 0
    prove times_counted(slices, slice.period.last) > 0
  }

  sum_day_by_day(slices, study.window, is_wanted)
  prove every day in study.window.first..=study.window.last {
    slices.count(slice => is_wanted(slice.group) and slice.period.has(day)) == Int(
      study.is_at_risk(policy, day)
        and is_wanted(groups.group_on(policy.origins, day, study.conventions))
    )
  }
}

proof fn sum_day_by_day(slices: [Slice], window: Period, is_wanted: fn(Group) -> Bool) {
  require every slice in slices {
    window.has(slice.period.first) and window.has(slice.period.last)
  }

  claim slices.sum(slice => if is_wanted(slice.group) { slice.period.days() } else { 0 })
    == days_of(window)
      .sum(day => slices.count(slice => is_wanted(slice.group) and slice.period.has(day)))

  if slices.last() is some(last) {
    sum_day_by_day(slices[..slices.size - 1], window, is_wanted)
    count_period(last.period, window.first, window.last + 1)
  }
}

proof fn count_period(period: Period, from: Int, to: Int) {
  claim range_list(from, to).count(day => period.first <= day <= period.last)
    == max(min(period.last + 1, to) - max(period.first, from), 0)
}
