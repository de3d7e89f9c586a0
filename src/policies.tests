import ./helpers { day, period, policy }

fn cover_in_2021(start: Str, lapses: [(Str, Str)] = []) -> List<Period> {
  policy("1980-06-15", start, lapses).cover_within(period("2021-01-01", "2021-12-31"))
}

test "the start and a reinstatement are covered, and the day of a lapse isn't" {
  lapsed = policy("1980-06-15", "2020-03-10", [("2021-04-01", "2021-05-01")])
  expect not lapsed.covers(day("2020-03-09"))
  expect lapsed.covers(day("2020-03-10"))
  expect lapsed.covers(day("2021-03-31"))
  expect not lapsed.covers(day("2021-04-01"))
  expect not lapsed.covers(day("2021-04-30"))
  expect lapsed.covers(day("2021-05-01"))
}

test "cover is cut to the window" {
  expect cover_in_2021("2020-03-10") == [period("2021-01-01", "2021-12-31")]
  expect cover_in_2021("2021-12-31") == [period("2021-12-31", "2021-12-31")]
  expect cover_in_2021("2022-01-01").is_empty()
  expect cover_in_2021("2020-03-10", [("2021-01-01", "")]).is_empty()
  expect cover_in_2021("2020-03-10", [("2020-12-01", "2022-02-01")]).is_empty()
}

test "a policy can lapse more than once" {
  lapses = [("2020-05-01", "2020-06-01"), ("2021-04-01", "2021-05-01"), ("2021-10-01", "")]
  expect cover_in_2021("2020-03-10", lapses)
    == [period("2021-01-01", "2021-03-31"), period("2021-05-01", "2021-09-30")]
}

test "changes on the same day take effect in turn" {
  expect cover_in_2021("2021-03-10", [("2021-03-10", "")]).is_empty()
  expect cover_in_2021("2020-03-10", [("2021-04-01", "2021-04-01")])
    == [period("2021-01-01", "2021-12-31")]
  expect cover_in_2021("2020-03-10", [("2021-04-01", "2021-05-01"), ("2021-05-01", "")])
    == [period("2021-01-01", "2021-03-31")]
}
