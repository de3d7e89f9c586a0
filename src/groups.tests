import ./helpers { date, day }

fn age(birth: Str, today: Str, age_basis: AgeBasis, leap_day: LeapDay = :feb28) -> Int {
  origins = Origins { birth: date(birth), start: date(birth) }
  group_on(origins, day(today), Conventions { age_basis, leap_day }).age
}

test "age last and age next change on the birthday" {
  expect age("1980-06-15", "2020-06-14", :last) == 39
  expect age("1980-06-15", "2020-06-15", :last) == 40
  expect age("1980-06-15", "2020-06-14", :next) == 40
  expect age("1980-06-15", "2020-06-15", :next) == 41
}

test "age nearest changes six months after the birthday" {
  expect age("1980-06-15", "2020-06-14", :nearest) == 40
  expect age("1980-06-15", "2020-12-14", :nearest) == 40
  expect age("1980-06-15", "2020-12-15", :nearest) == 41
}

test "a leap-day birthday follows the convention in a common year" {
  expect age("1980-02-29", "2021-02-27", :last, :feb28) == 40
  expect age("1980-02-29", "2021-02-28", :last, :feb28) == 41
  expect age("1980-02-29", "2021-02-28", :last, :mar1) == 40
  expect age("1980-02-29", "2021-03-01", :last, :mar1) == 41
}

test "the convention doesn't move a date that exists" {
  leap_day = each(LeapDay.all)
  expect age("1980-02-29", "2020-02-28", :last, leap_day) == 39
  expect age("1980-02-29", "2020-02-29", :last, leap_day) == 40
  expect age("1980-02-29", "2021-08-28", :nearest, leap_day) == 41
  expect age("1980-02-29", "2021-08-29", :nearest, leap_day) == 42
}

test "a group ends before a birthday, an anniversary or a new year" {
  origins = Origins { birth: date("1980-06-15"), start: date("2020-03-10") }
  conventions = Conventions { age_basis: :last, leap_day: :feb28 }
  expect group_on(origins, day("2020-03-10"), conventions)
    == Group { age: 39, policy_year: 1, calendar_year: 2020 }
  expect last_day_in_group(origins, day("2020-03-10"), conventions) == day("2020-06-14")
  expect last_day_in_group(origins, day("2020-06-15"), conventions) == day("2020-12-31")
  expect last_day_in_group(origins, day("2021-01-01"), conventions) == day("2021-03-09")
  expect last_day_in_group(origins, day("9999-12-31"), conventions) == day("9999-12-31")
}
