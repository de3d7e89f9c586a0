// Reads the book of business from CSV, and refuses any history that makes no sense.
part proofs/book

import csv
import time { Date }
import unicode
import ./calendar { Day }
import ./groups { Origins }
import ./policies { Lapse, Policy }
import ./input { Problem, cell, each_row }

pub type Book {
  pub readonly policies: List<Policy> = [],
  pub readonly claims_are_deaths: Bool,
  positions: Map<Text, Size> = Map(),  // Where each id's policy is in the list.
}
  // Each id leads to a policy, and no two lead to the same one.
  claim every id: Text {
    if @positions.get(id) is some(position) { position < @policies.size }
  }

  claim every a: Text, b: Text {
    if a != b and @positions.has(a) { @positions.get(a) != @positions.get(b) }
  }

  // No two ids differ only by characters that can't be seen, since none has any.
  claim every id: Text {
    if @positions.has(id) { is_all_visible(id) }
  }

  // Nobody has a claim from before they were born.
  claim every policy in @policies {
    every day in policy.claims.days() { policy.origins.birth.day_number() <= day }
  }

  // In a study of deaths, a policy's only claim is its death. In any other, nobody dies.
  claim every policy in @policies {
    match policy.claims {
      :death(_) => @claims_are_deaths
      :ordinary(days) => not @claims_are_deaths or days.is_empty()
    }
  }

pub fn read_policies(policies_csv: [u8], claims_are_deaths: Bool = false) -> Book {
  var book = Book { claims_are_deaths }
  each_row(policies_csv, ["policy", "birth", "start", "lapse", "reinstatement"], row => {
    book.add_policy(row)
  })

  book
}

fn Book.add_policy(edit self, row: csv.Reader) {
  id = read_id(row)
  if id.is_empty() { fail Problem.blank_id }
  if @positions.has(id) { fail Problem.repeated_id(id) }
  policy = read_dates(row).to_policy()
  @positions[id] = @policies.size
  @policies.push(policy)
}

pub fn Book.read_claims(edit self, claims_csv: [u8]) {
  each_row(claims_csv, ["policy", "date"], row => {
    @add_claim(read_id(row), parse_date(cell(row, "date"), "date").day_number())
  })
}

fn read_id(row: csv.Reader) -> Str {
  claim succeeds == is_all_visible(cell(row, "policy"))
  claim if succeeds { result == cell(row, "policy") }

  // No ASCII character is invisible, and skipping the lookup for those is much quicker.
  id = cell(row, "policy")
  if id.chars.first_where(c => c > '~' and unicode.is_default_ignorable(c)) is some(invisible) {
    fail Problem.invisible_in_id(invisible)
  }

  id
}

fn Book.add_claim(edit self, id: Str, day: Day) {
  claim succeeds
    == ((old self).find(id) is some(policy)
      and policy.origins.birth.day_number() <= day
      and (not @claims_are_deaths or can_die_on(policy, day)))

  // The claim goes to the policy with this id, and nothing else changes.
  claim if succeeds and (old self).find(id) is some(before) {
    @find(id) is some(after)
      and after == Policy { ..before, claims: after.claims }
      and after.claims.days() == before.claims.days() + [day]
      and after.death() == if @claims_are_deaths { day } else { none }
  }

  claim every other: Text { other == id or @find(other) == (old self).find(other) }
  claim @policies.size == old @policies.size

  position = @positions.get(id) else fail Problem.unknown_id(id)
  birth = @policies[position].origins.birth
  if day < birth.day_number() { fail Problem.claim_before_birth(birth) }
  if @claims_are_deaths {
    check_death(@policies[position], day)
    @policies[position].claims = :death([day])
  } else {
    :ordinary(days) = edit @policies[position].claims else never
    days.push(day)
  }
}

fn check_death(policy: Policy, day: Day) {
  proved require policy.death() is not none or policy.claims.days().is_empty()
  claim succeeds == can_die_on(policy, day)

  if policy.death() is some(died) { fail Problem.second_death(Date.from_day_number(died)) }
  start = policy.origins.start
  if day < start.day_number() { fail Problem.death_before_start(start) }
  for lapse in policy.lapses {
    if lapse.reinstated is some(back) and day < back {
      fail Problem.death_before_reinstatement(Date.from_day_number(back))
    }
  }
}

pub fn Book.find(self, id: Str) -> read Policy? { @policies[try @positions.get(id)] }

// A policy's dates as the file lists them, before they're checked.
data ListedDates { birth: Date, start: Date, lapse_days: List<Day>, reinstatements: List<Day> }

fn read_dates(row: csv.Reader) -> ListedDates {
  claim if succeeds {
    cell(row, "birth") == "{result.birth}"
      and cell(row, "start") == "{result.start}"
      and lists_days(cell(row, "lapse"), result.lapse_days)
      and lists_days(cell(row, "reinstatement"), result.reinstatements)
  }

  ListedDates {
    birth: parse_date(cell(row, "birth"), "birth"),
    start: parse_date(cell(row, "start"), "start"),
    lapse_days: read_days(row, "lapse"),
    reinstatements: read_days(row, "reinstatement"),
  }
}

fn ListedDates.to_policy(self) -> Policy {
  claim succeeds == @make_sense()
  claim if succeeds {
    result.origins.birth == @birth
      and result.origins.start == @start
      and result.claims == :ordinary([])
  }

  claim if succeeds {
    every day: Day { result.covers(day, grace: 0) == @are_in_force_on(day) }
  }

  ListedDates { birth, start, lapse_days, reinstatements } = self
  if start < birth { fail Problem.starts_before_birth }
  if lapse_days.any(day => day < start.day_number()) { fail Problem.lapses_before_start }
  lapses = List.filled_by(lapse_days.size, i => Lapse {
    date: lapse_days[i],
    reinstated: reinstatements.get(i),
  })

  if reinstatements.size > lapses.size or not policies.is_in_order(lapses) {
    fail Problem.lapses_out_of_order
  }

  policy = Policy { origins: Origins { birth, start }, lapses }
  prove every day: Day { policy.covers(day, grace: 0) == @are_in_force_on(day) } by {
    counts_differ_in_a_lapse(lapse_days, reinstatements, day)
  }

  policy
}

// Reads a cell that has any number of dates, with semicolons between them.
fn read_days(row: csv.Reader, column: Str) -> List<Day> {
  dates = cell(row, column)
  if dates.is_empty() { return [] }
  dates.split(';').map(text => parse_date(unicode.trim(text), column).day_number())
}

fn parse_date(text: Str, column: Str) -> Date {
  Date.parse(text) else fail Problem.bad_date(column, text)
}

spec fn is_all_visible(text: Str) -> Bool {
  every c in text.char_list() { not unicode.is_default_ignorable(c) }
}

// The text is just these days, written in this order with semicolons between them.
spec fn lists_days(text: Str, days: [Day]) -> Bool {
  if text.is_empty() { return days.is_empty() }
  parts = text.parts(';')
  parts.size == days.size and every i, day in days {
    unicode.trim(parts[i]) == time.date_text(time.date_of_epoch_day(day))
  }
}

// This is the policy's first claim, and nobody takes out or reinstates a policy after dying.
spec fn can_die_on(policy: Policy, day: Day) -> Bool {
  policy.claims.days().is_empty()
    and policy.origins.start.day_number() <= day
    and every lapse in policy.lapses {
      if lapse.reinstated is some(back) { back <= day }
    }
}

spec fn ListedDates.make_sense(self) -> Bool {
  @birth <= @start
    and (every day in @lapse_days { @start.day_number() <= day })
    and take_turns(@lapse_days, @reinstatements)
}

// Each reinstatement is between its lapse and the next, and only the last lapse may have none.
spec fn take_turns(lapse_days: [Day], reinstatements: [Day]) -> Bool {
  reinstatements.size <= lapse_days.size <= reinstatements.size + 1
    and (every i in 0..reinstatements.size { lapse_days[i] <= reinstatements[i] })
    and (every i in 1..lapse_days.size { reinstatements[i - 1] <= lapse_days[i] })
}

// By this day the policy has started, and has been reinstated as often as it has lapsed.
spec fn ListedDates.are_in_force_on(self, day: Day) -> Bool {
  @start.day_number() <= day and count_by(@lapse_days, day) == count_by(@reinstatements, day)
}

spec fn count_by(events: [Day], day: Day) -> Int { events.count(event => event <= day) }
