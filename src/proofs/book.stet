part of book

// A policy has had more lapses than reinstatements on just the days that are inside a lapse.
proof fn counts_differ_in_a_lapse(lapse_days: [Day], reinstatements: [Day], day: Day) {
  require reinstatements.size <= lapse_days.size
  require every i in 0..reinstatements.size { lapse_days[i] <= reinstatements[i] }
  claim count_by(lapse_days, day) >= count_by(reinstatements, day)
  claim (count_by(lapse_days, day) > count_by(reinstatements, day)) == any i in 0..lapse_days.size {
    lapse_days[i] <= day and (i >= reinstatements.size or day < reinstatements[i])
  }

  if not lapse_days.is_empty() {
    last = lapse_days.size - 1
    counts_differ_in_a_lapse(
      lapse_days[..last],
      reinstatements[..min(last, reinstatements.size)],
      day,
    )
  }
}
