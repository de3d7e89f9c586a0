// Counts whole months from a date. Birthdays, half-birthdays and policy anniversaries all come from
// that one count, so they can't disagree about a leap day.
import time { Date }

// A date as a count of days, for arithmetic.
pub type Day = time.DayNumber

// Where a date falls when its month is too short for it, as 29 February is in a common year.
pub type LeapDay =
  | feb28  // on the last day of that month
  | mar1   // on the first day of the next month

// Numbers the months in order, across years.
fn month_number(date: Date) -> Int { date.year * 12 + date.month - 1 }

// Returns how many whole months have passed from `origin` to `day`. It's negative before `origin`.
pub fn months_since(origin: Date, day: Day, leap_day: LeapDay) -> Int {
  date = Date.from_day_number(day)
  due = match leap_day {
    :feb28 => min(origin.day, time.days_in_month(date.year, date.month))
    :mar1 => origin.day
  }

  month_number(date) - month_number(origin) - if date.day < due { 1 } else { 0 }
}

// Returns the day on which `months` whole months have passed since `origin`, or none if that's
// after the year 9999.
pub fn months_after(origin: Date, months: Size, leap_day: LeapDay) -> Day? {
  claim every day: Day {
    (months_since(origin, day, leap_day) >= months) == (result is some(due) and due <= day)
  }

  date = try origin.plus_months(months)
  is_month_too_short = date.day < origin.day
  if is_month_too_short and leap_day == :mar1 { date.day_number() + 1 } else { date.day_number() }
}

pub fn year_of(day: Day) -> time.Year { Date.from_day_number(day).year }

// Returns 31 December of the year that `day` is in.
pub fn year_end(day: Day) -> Day {
  claim every other: Day { (year_of(other) <= year_of(day)) == (other <= result) }

  Date { year: year_of(day), month: 12, day: 31 }.day_number()
}

// A run of days that includes both of its ends.
pub data Period { first: Day, last: Day } where first <= last

pub fn Period.has(self, day: Int) -> Bool { @first <= day <= @last }
pub fn Period.days(self) -> Int { @last - @first + 1 }
