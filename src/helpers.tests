// Lets tests write dates and policies as text.
import time { Date }
import ./calendar { Day, Period }
import ./groups { Conventions, Origins }
import ./policies { Lapse, Policy }
import ./slices { Study }

pub fn date(text: Str) -> Date { Date.parse(text) else panic("a test's dates are valid") }
pub fn day(text: Str) -> Day { date(text).day_number() }
pub fn period(first: Str, last: Str) -> Period { Period { first: day(first), last: day(last) } }

// Each lapse is its date and the date of its reinstatement, which is "" if there's none.
pub fn policy(birth: Str, start: Str, lapses: [(Str, Str)] = [], claims: [Str] = []) -> Policy {
  Policy {
    origins: Origins { birth: date(birth), start: date(start) },
    lapses: lapses.map(((lapsed, back)) => Lapse {
      date: day(lapsed),
      reinstated: if back.is_empty() { none } else { day(back) },
    }),
    claims: :ordinary(claims.map(text => day(text))),
  }
}

pub fn study(first: Str, last: Str) -> Study {
  conventions = Conventions { age_basis: :last, leap_day: :feb28 }
  Study { window: period(first, last), conventions }
}
