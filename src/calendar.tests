import ./helpers { date, day }

test "a month is complete on the same day of the next month" {
  leap_day = each(LeapDay.all)
  origin = date("2020-01-15")
  expect months_since(origin, day("2020-01-14"), leap_day) == -1
  expect months_since(origin, day("2020-01-15"), leap_day) == 0
  expect months_since(origin, day("2021-01-14"), leap_day) == 11
  expect months_since(origin, day("2021-01-15"), leap_day) == 12
  expect months_after(origin, 12, leap_day) == day("2021-01-15")
}

test "29 February moves only in a common year" {
  origin = date("2096-02-29")
  expect months_after(origin, 12, :feb28) == day("2097-02-28")
  expect months_after(origin, 12, :mar1) == day("2097-03-01")
  expect months_after(origin, 48, :feb28) == day("2100-02-28")
  expect months_after(origin, 48, :mar1) == day("2100-03-01")
  expect months_after(origin, 96, each(LeapDay.all)) == day("2104-02-29")
}

test "the end of a long month moves in the same way" {
  expect months_after(date("2020-08-31"), 6, :feb28) == day("2021-02-28")
  expect months_after(date("2020-08-31"), 6, :mar1) == day("2021-03-01")
  expect months_after(date("2020-10-31"), 6, :feb28) == day("2021-04-30")
  expect months_after(date("2020-10-31"), 6, :mar1) == day("2021-05-01")
}

test "the calendar ends with the year 9999" {
  expect months_after(date("9999-01-31"), 11, :mar1) == day("9999-12-31")
  expect months_after(date("9999-01-31"), 12, :mar1) is none
  expect year_end(day("9998-12-31")) == day("9998-12-31")
  expect year_end(day("9999-01-01")) == day("9999-12-31")
}
