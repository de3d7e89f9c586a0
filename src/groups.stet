// Says which age, policy year and calendar year apply on a day, and when one of them next changes.
import time { Date }
import ./calendar { Day, LeapDay }

// Which birthday gives a customer's age. Each basis is age last birthday, some months early.
pub table AgeBasis | months_early: Int {
  last             | 0
  nearest          | 6
  next             | 12
}

// The conventions that a study declares once, and applies to every policy.
pub data Conventions { age_basis: AgeBasis, leap_day: LeapDay }

// The dates from which a policy's ages and policy years are counted.
pub data Origins { birth: Date, start: Date } where birth <= start

pub data Group { age: Int, policy_year: Int, calendar_year: Int }

// Whole years since a date, as a person would count them: by whether it has come round this year.
// The date needn't exist, since a half-birthday may not.
spec fn whole_years(year: Int, month: Int, day: Int, today: Date, leap_day: LeapDay) -> Int {
  month_length = time.month_length(today.year, month)
  (due_month, due_day) = match leap_day {
    :feb28 if day > month_length => (month, month_length)
    :mar1 if day > month_length => (month + 1, 1)
    else => (month, day)
  }

  has_come = today.month > due_month or today.month == due_month and today.day >= due_day
  today.year - year - if has_come { 0 } else { 1 }
}

spec fn age_on(birth: Date, today: Date, conventions: Conventions) -> Int {
  Date { year, month, day } = birth
  leap_day = conventions.leap_day
  match conventions.age_basis {
    :last => whole_years(year, month, day, today, leap_day)
    :next => whole_years(year, month, day, today, leap_day) + 1
    // This counts half-birthdays, as whole years since six months before the birth.
    :nearest if month > 6 => whole_years(year, month - 6, day, today, leap_day)
    :nearest => whole_years(year - 1, month + 6, day, today, leap_day)
  }
}

pub fn group_on(origins: Origins, day: Day, conventions: Conventions) -> Group {
  spec today = time.date_of_epoch_day(day)
  spec start = origins.start
  claim result.age == age_on(origins.birth, today, conventions)
  claim result.policy_year
    == whole_years(start.year, start.month, start.day, today, conventions.leap_day) + 1
  claim result.calendar_year == today.year

  months_lived = calendar.months_since(origins.birth, day, conventions.leap_day)
  months_held = calendar.months_since(origins.start, day, conventions.leap_day)
  Group {
    age: (months_lived + conventions.age_basis.months_early).floor_div(12),
    policy_year: months_held.floor_div(12) + 1,
    calendar_year: calendar.year_of(day),
  }
}

// Returns the last day that's in the same group as `day`.
pub fn last_day_in_group(origins: Origins, day: Day, conventions: Conventions) -> Day {
  require origins.start.day_number() <= day
  claim day <= result
  claim every later: Day {
    if day <= later {
      (group_on(origins, later, conventions) == group_on(origins, day, conventions))
        == (later <= result)
    }
  }

  group = group_on(origins, day, conventions)
  months_to_next_age = 12 * (group.age + 1) - conventions.age_basis.months_early
  next_age = calendar.months_after(origins.birth, months_to_next_age, conventions.leap_day)
  anniversary = calendar.months_after(origins.start, 12 * group.policy_year, conventions.leap_day)
  year_end = calendar.year_end(day)
  until(until(year_end, next_age), anniversary)
}

// Returns `last`, or the day before `change` if that's earlier.
fn until(last: Day, change: Day?) -> Day {
  if change is some(due) and due <= last { due - 1 } else { last }
}
