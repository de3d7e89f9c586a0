part of slices

// Adding up the slices of some groups is the same as counting those groups' days at risk one by
// one.
pub proof fn slices_add_up(
  study: Study,
  policy: Policy,
  slices: [Slice],
  is_wanted: fn(Group) -> Bool,
) {
  require every day: Day {
    times_counted(slices, day) == Int(study.is_at_risk(policy, day))
  }

  require every slice in slices { is_labeled_right(slice, policy.origins, study.conventions) }
  claim slices.sum(slice => if is_wanted(slice.group) { slice.period.days() } else { 0 })
    == days_of(study.window).count(
      day => study.is_at_risk(policy, day)
        and is_wanted(groups.group_on(policy.origins, day, study.conventions))
    )

  weights_add_up(study, policy, slices, group => Int(is_wanted(group)))
}

// Counts each day of a slice as its group's weight.
pub spec fn weigh(slices: [Slice], weight: fn(Group) -> Int) -> Int {
  slices.sum(slice => weight(slice.group) * slice.period.days())
}

// Weighing the slices is the same as weighing the days at risk one by one.
pub proof fn weights_add_up(
  study: Study,
  policy: Policy,
  slices: [Slice],
  weight: fn(Group) -> Int,
) {
  require every day: Day {
    times_counted(slices, day) == Int(study.is_at_risk(policy, day))
  }

  require every slice in slices { is_labeled_right(slice, policy.origins, study.conventions) }
  claim weigh(slices, weight) == days_of(study.window).sum(day => if study.is_at_risk(policy, day) {
    weight(groups.group_on(policy.origins, day, study.conventions))
  } else {
    0
  })

  weigh_day_by_day(slices, study.window, weight)
  prove every day in study.window.first..=study.window.last {
    weight_on(slices, day, weight)
      == if study.is_at_risk(policy, day) {
        weight(groups.group_on(policy.origins, day, study.conventions))
      } else {
        0
      }
  } by {
    weigh_one_day(slices, day, groups.group_on(policy.origins, day, study.conventions), weight)
  }
}

spec fn weight_on(slices: [Slice], day: Int, weight: fn(Group) -> Int) -> Int {
  slices.sum(slice => if slice.period.has(day) { weight(slice.group) } else { 0 })
}

proof fn weigh_one_day(slices: [Slice], day: Day, group: Group, weight: fn(Group) -> Int) {
  require every slice in slices {
    if slice.period.has(day) { slice.group == group }
  }

  claim weight_on(slices, day, weight) == weight(group) * times_counted(slices, day)

  if not slices.is_empty() { weigh_one_day(slices[..slices.size - 1], day, group, weight) }
}

proof fn weigh_day_by_day(slices: [Slice], window: Period, weight: fn(Group) -> Int) {
  require every slice in slices {
    window.has(slice.period.first) and window.has(slice.period.last)
  }

  claim weigh(slices, weight) == days_of(window).sum(day => weight_on(slices, day, weight))

  if slices.last() is some(last) {
    weigh_day_by_day(slices[..slices.size - 1], window, weight)
    weigh_last_slice(slices, weight, window.first, window.last + 1)
  }
}

// The last slice adds its weight once for each of its days in the range.
proof fn weigh_last_slice(slices: [Slice], weight: fn(Group) -> Int, from: Int, to: Int) {
  require not slices.is_empty()

  spec last = slices[slices.size - 1]
  claim range_list(from, to).sum(day => weight_on(slices, day, weight))
    == range_list(from, to).sum(day => weight_on(slices[..slices.size - 1], day, weight))
      + weight(last.group) * max(min(last.period.last + 1, to) - max(last.period.first, from), 0)

  decreases to - from

  if from < to { weigh_last_slice(slices, weight, from, to - 1) }
}
