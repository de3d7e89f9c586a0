import ./helpers { day, period, policy }

// Also checks that the three ways to ask about cover agree on every day of the year.
fn checked_cover(history: Policy, grace: Grace) -> List<Period> {
  year = period("2021-01-01", "2021-12-31")
  cover = history.cover_within(year, grace)
  for today in year.first..=year.last {
    expect history.covers(today, grace) == cover.any(covered => covered.has(today))
    expect history.covers_by_search(today, grace) == history.covers(today, grace)
  }

  cover
}

fn cover_in_2021(start: Str, lapses: [(Str, Str)] = [], grace: Grace = 0) -> List<Period> {
  checked_cover(policy("1980-06-15", start, lapses), grace)
}

test "the start and a reinstatement are covered, and the day of a lapse isn't" {
  lapsed = policy("1980-06-15", "2020-03-10", [("2021-04-01", "2021-05-01")])
  expect not lapsed.covers(day("2020-03-09"), grace: 0)
  expect lapsed.covers(day("2020-03-10"), grace: 0)
  expect lapsed.covers(day("2021-03-31"), grace: 0)
  expect not lapsed.covers(day("2021-04-01"), grace: 0)
  expect not lapsed.covers(day("2021-04-30"), grace: 0)
  expect lapsed.covers(day("2021-05-01"), grace: 0)
}

test "cover is cut to the window" {
  expect cover_in_2021("2020-03-10") == [period("2021-01-01", "2021-12-31")]
  expect cover_in_2021("2021-12-31") == [period("2021-12-31", "2021-12-31")]
  expect cover_in_2021("2022-01-01").is_empty()
  expect cover_in_2021("2020-03-10", [("2021-01-01", "")]).is_empty()
  expect cover_in_2021("2020-03-10", [("2020-12-01", "2022-02-01")]).is_empty()
}

test "a policy can lapse more than once" {
  lapses = [("2020-05-01", "2020-06-01"), ("2021-04-01", "2021-05-01"), ("2021-10-01", "")]
  expect cover_in_2021("2020-03-10", lapses)
    == [period("2021-01-01", "2021-03-31"), period("2021-05-01", "2021-09-30")]
}

test "changes on the same day take effect in turn" {
  expect cover_in_2021("2021-03-10", [("2021-03-10", "")]).is_empty()
  expect cover_in_2021("2020-03-10", [("2021-04-01", "2021-04-01")])
    == [period("2021-01-01", "2021-12-31")]
  expect cover_in_2021("2020-03-10", [("2021-04-01", "2021-05-01"), ("2021-05-01", "")])
    == [period("2021-01-01", "2021-03-31")]
}

fn cover_until_death(
  death: Str,
  start: Str,
  lapses: [(Str, Str)] = [],
  grace: Grace = 0,
) -> List<Period> {
  ended = Policy { ..policy("1950-06-15", start, lapses), claims: :death([day(death)]) }
  checked_cover(ended, grace)
}

test "no day after a death is covered" {
  to_april = [period("2021-01-01", "2021-04-01")]
  expect cover_until_death("2021-04-01", "2020-03-10") == to_april
  expect cover_until_death("2021-04-01", "2020-03-10", [("2021-09-01", "")]) == to_april
  expect cover_until_death("2020-12-31", "2020-03-10").is_empty()
  expect cover_until_death("2022-04-01", "2020-03-10") == [period("2021-01-01", "2021-12-31")]
}

test "a lapse on the day of death leaves that day covered" {
  at_death = ("2021-04-01", "")
  one_day = period("2021-04-01", "2021-04-01")
  expect cover_until_death("2021-04-01", "2020-03-10", [at_death])
    == [period("2021-01-01", "2021-04-01")]
  expect cover_until_death("2021-04-01", "2021-04-01", [at_death]) == [one_day]
  expect cover_until_death("2021-04-01", "2020-03-10", [("2021-02-01", "2021-04-01"), at_death])
    == [period("2021-01-01", "2021-01-31"), one_day]
}

test "a death doesn't undo an earlier lapse" {
  expect cover_until_death("2021-04-01", "2020-03-10", [("2021-03-31", "")])
    == [period("2021-01-01", "2021-03-30")]
}

test "days of grace begin on the lapse's own date" {
  expect cover_in_2021("2020-03-10", [("2021-04-01", "")], grace: 30)
    == [period("2021-01-01", "2021-04-30")]
  expect cover_in_2021("2021-03-10", [("2021-03-10", "")], grace: 1)
    == [period("2021-03-10", "2021-03-10")]
  expect cover_in_2021("2019-03-10", [("2020-01-03", "")], grace: 365)
    == [period("2021-01-01", "2021-01-01")]
}

test "a reinstatement by the day after the grace leaves no gap" {
  in_time = each("2021-04-01", "2021-04-15", "2021-04-30", "2021-05-01")
  expect cover_in_2021("2020-03-10", [("2021-04-01", in_time)], grace: 30)
    == [period("2021-01-01", "2021-12-31")]
  expect cover_in_2021("2020-03-10", [("2021-04-01", "2021-05-02")], grace: 30)
    == [period("2021-01-01", "2021-04-30"), period("2021-05-02", "2021-12-31")]
}

test "each lapse gets its own days of grace, and none are carried over" {
  expect cover_in_2021("2020-03-10", [("2021-04-01", "2021-04-05"), ("2021-04-11", "")], grace: 30)
    == [period("2021-01-01", "2021-05-10")]
  expect cover_in_2021("2020-03-10", [("2021-04-01", "2021-09-01"), ("2021-09-01", "")], grace: 30)
    == [period("2021-01-01", "2021-04-30"), period("2021-09-01", "2021-09-30")]
}

test "a death ends the days of grace, and never adds one" {
  lapses = [("2021-04-01", "")]
  died = each("2021-03-31", "2021-04-01", "2021-04-15", "2021-04-30")
  expect cover_until_death(died, "2020-03-10", lapses, grace: 30) == [period("2021-01-01", died)]
  expect cover_until_death("2021-05-01", "2020-03-10", lapses, grace: 30)
    == [period("2021-01-01", "2021-04-30")]
}

test "days of grace can run past the end of the calendar" {
  lapsed = policy("1980-06-15", "2020-03-10", [("9999-12-31", "")])
  december = period("9999-12-01", "9999-12-31")
  expect lapsed.cover_within(december, grace: 365) == [december]
  expect lapsed.covers_by_search(december.last, grace: 365)
}
