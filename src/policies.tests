import ./helpers { day, period, policy }

fn cover_in_2021(start: Str, lapses: [(Str, Str)] = []) -> List<Period> {
  policy("1980-06-15", start, lapses).cover_within(period("2021-01-01", "2021-12-31"))
}

test "the start and a reinstatement are covered, and the day of a lapse isn't" {
  lapsed = policy("1980-06-15", "2020-03-10", [("2021-04-01", "2021-05-01")])
  expect not lapsed.covers(day("2020-03-09"))
  expect lapsed.covers(day("2020-03-10"))
  expect lapsed.covers(day("2021-03-31"))
  expect not lapsed.covers(day("2021-04-01"))
  expect not lapsed.covers(day("2021-04-30"))
  expect lapsed.covers(day("2021-05-01"))
}

test "cover is cut to the window" {
  expect cover_in_2021("2020-03-10") == [period("2021-01-01", "2021-12-31")]
  expect cover_in_2021("2021-12-31") == [period("2021-12-31", "2021-12-31")]
  expect cover_in_2021("2022-01-01").is_empty()
  expect cover_in_2021("2020-03-10", [("2021-01-01", "")]).is_empty()
  expect cover_in_2021("2020-03-10", [("2020-12-01", "2022-02-01")]).is_empty()
}

test "a policy can lapse more than once" {
  lapses = [("2020-05-01", "2020-06-01"), ("2021-04-01", "2021-05-01"), ("2021-10-01", "")]
  expect cover_in_2021("2020-03-10", lapses)
    == [period("2021-01-01", "2021-03-31"), period("2021-05-01", "2021-09-30")]
}

test "changes on the same day take effect in turn" {
  expect cover_in_2021("2021-03-10", [("2021-03-10", "")]).is_empty()
  expect cover_in_2021("2020-03-10", [("2021-04-01", "2021-04-01")])
    == [period("2021-01-01", "2021-12-31")]
  expect cover_in_2021("2020-03-10", [("2021-04-01", "2021-05-01"), ("2021-05-01", "")])
    == [period("2021-01-01", "2021-03-31")]
}

// Also checks that the three ways to ask about cover agree on every day of the year.
fn cover_until_death(death: Str, start: Str, lapses: [(Str, Str)] = []) -> List<Period> {
  died = Policy { ..policy("1950-06-15", start, lapses), death: day(death) }
  year = period("2021-01-01", "2021-12-31")
  cover = died.cover_within(year)
  for today in year.first..=year.last {
    expect died.covers(today) == cover.any(covered => covered.has(today))
    expect died.covers_by_search(today) == died.covers(today)
  }

  cover
}

test "no day after a death is covered" {
  to_april = [period("2021-01-01", "2021-04-01")]
  expect cover_until_death("2021-04-01", "2020-03-10") == to_april
  expect cover_until_death("2021-04-01", "2020-03-10", [("2021-09-01", "")]) == to_april
  expect cover_until_death("2020-12-31", "2020-03-10").is_empty()
  expect cover_until_death("2022-04-01", "2020-03-10") == [period("2021-01-01", "2021-12-31")]
}

test "a lapse on the day of death leaves that day covered" {
  at_death = ("2021-04-01", "")
  one_day = period("2021-04-01", "2021-04-01")
  expect cover_until_death("2021-04-01", "2020-03-10", [at_death])
    == [period("2021-01-01", "2021-04-01")]
  expect cover_until_death("2021-04-01", "2021-04-01", [at_death]) == [one_day]
  expect cover_until_death("2021-04-01", "2020-03-10", [("2021-02-01", "2021-04-01"), at_death])
    == [period("2021-01-01", "2021-01-31"), one_day]
}

test "a death doesn't undo an earlier lapse" {
  expect cover_until_death("2021-04-01", "2020-03-10", [("2021-03-31", "")])
    == [period("2021-01-01", "2021-03-30")]
}
