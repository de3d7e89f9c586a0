import ./helpers { period, policy, study }

fn slice(first: Str, last: Str, age: Int, policy_year: Int, calendar_year: Int) -> Slice {
  Slice { period: period(first, last), group: Group { age, policy_year, calendar_year } }
}

test "a history is cut at birthdays, anniversaries, year ends and lapses" {
  lapsed = policy("1980-06-15", "2020-03-10", [("2021-04-01", "2021-07-01")])
  expect study("2020-01-01", "2021-09-30").slices(lapsed) == [
    slice("2020-03-10", "2020-06-14", 39, 1, 2020),
    slice("2020-06-15", "2020-12-31", 40, 1, 2020),
    slice("2021-01-01", "2021-03-09", 40, 1, 2021),
    slice("2021-03-10", "2021-03-31", 40, 2, 2021),
    slice("2021-07-01", "2021-09-30", 41, 2, 2021),
  ]
}

test "changes that fall on one day make one cut" {
  expect study("2020-01-01", "2021-12-31").slices(policy("1980-01-01", "2020-01-01")) == [
    slice("2020-01-01", "2020-12-31", 40, 1, 2020),
    slice("2021-01-01", "2021-12-31", 41, 2, 2021),
  ]
}

test "a lapse that's reinstated on the same day makes no cut" {
  unbroken = policy("1980-01-01", "2020-01-01", [("2021-04-01", "2021-04-01")])
  expect study("2021-01-01", "2021-12-31").slices(unbroken)
    == [slice("2021-01-01", "2021-12-31", 41, 2, 2021)]
}

test "a study can span the whole calendar" {
  slices = study("0000-01-01", "9999-12-31").slices(policy("0000-01-01", "0000-01-01"))
  expect slices.size == 10_000
  expect slices.sum(each_slice => each_slice.period.days()) == 3_652_425
}
