// Compares the command's output with a plain model, which lives through each history a day at a
// time. The model calls none of the program's code.
import time { Date }
import server/scenarios { run_command, write_file }
import ./main

// A few awkward days in a few years, so that dates often coincide. 2096 is a leap year, and 2100
// isn't.
table DayOfYear | month: Int | day: Int {
  feb29         | 2          | 29
  jan1          | 1          | 1
  feb28         | 2          | 28
  mar1          | 3          | 1
  mar31         | 3          | 31
  jun15         | 6          | 15
  aug29         | 8          | 29
  aug31         | 8          | 31
  sep30         | 9          | 30
  oct1          | 10         | 1
  dec31         | 12         | 31
}

type Year = Int where 2096 <= it <= 2101
data Pick { year: Year, day_of_year: DayOfYear }

fn Pick.date(self) -> Date {
  first = Date.of(@year, @day_of_year.month, 1) else panic("every month has a first day")
  first.with_day(@day_of_year.day)
}

// In order of date, the events are the birth, the start, and then lapses and reinstatements in
// turn.
type Events = List<Pick> where 2 <= it.size <= 8
data History { events: Events, claims: List<Pick>, held_longer: Cycles, joined_older: Cycles }
type Histories = List<History> where 1 <= it.size <= 4

// The start and the birth are moved back by cycles of four years, so that ages go past 100 and a
// leap day stays one. They stop short of 1900, which has none.
type Cycles = Int where 0 <= it <= 24

fn cycles_before(date: Date, cycles: Int) -> Date { Date { ..date, year: date.year - 4 * cycles } }

fn History.dates(self) -> List<Date> {
  var dates = @events.map(pick => pick.date()).sorted()
  dates[0] = cycles_before(dates[0], @held_longer + @joined_older)
  dates[1] = cycles_before(dates[1], @held_longer)
  dates
}

// The claims that make sense. The others are refused, which has tests of its own.
fn History.claim_dates(self, setup: Setup) -> List<Date> {
  dates = @claims.map(pick => pick.date())
  if setup.deaths {
    return copy dates.filter(date => @can_die_on(date)).first_items(1)
  }

  birth = @dates()[0]
  dates.filter(date => birth <= date)
}

// The start and the reinstatements are every other event.
fn History.can_die_on(self, date: Date) -> Bool {
  @dates()[1..].chunks(2).all(pair => pair[0] <= date)
}

type Basis = last | next | nearest
type Leap = feb28 | mar1
type GraceDays = Int where 0 <= it <= 365

data Setup {
  one_end: Pick,
  other_end: Pick,
  basis: Basis,
  leap: Leap,
  deaths: Bool,
  grace: GraceDays?,
  standard: Standard?,
}

fn Setup.from(self) -> Date { min(@one_end.date(), @other_end.date()) }
fn Setup.to(self) -> Date { max(@one_end.date(), @other_end.date()) }

// A made-up table of rates. One with gaps has no fallback for every third age.
data Standard { seed: u16, has_gaps: Bool }

// Returns the rate in this row, in hundred-millionths, if there is one. Year 0 stands for a blank.
fn Standard.row(self, age: Int, year: Int) -> Int? {
  is_listed = if year == 0 {
    not @has_gaps or age % 3 != 0
  } else {
    year <= 12 and (age + year) % 4 == 0
  }

  if not is_listed { return none }
  Int(@seed) * (age * 13 + year) * 7_654_321 % 10_000_000_001
}

fn write_table(standard: Standard) {
  var text = "rate,policy_year,age\n"
  for age in reverse 0..200 {
    for year in 0..=12 {
      rate = standard.row(age, year) else continue
      policy_year: Text = if year == 0 { "" } else { "{year}" }
      text.add("{rate / 100_000_000}.{(rate % 100_000_000).zero_pad(8)},{policy_year},{age}\n")
    }
  }

  write_file("r", text)
}

data DayAtRisk { date: Date, age: Int, policy_year: Int }

fn DayAtRisk.rate(self, standard: Standard) -> Int? {
  standard.row(@age, @policy_year) else standard.row(@age, 0)
}

fn DayAtRisk.group(self) -> List<Int> { [@age, @policy_year, @date.year] }

table Column    | option: Str {
  age           | "--by age"
  policy_year   | "--by policy-year"
  calendar_year | "--by calendar-year"
}

// What the command line asks for, which may be nothing, or a column twice.
type Columns = List<Column> where it.size <= 4

fn shown_columns(asked: [Column]) -> List<Column> {
  if asked.is_empty() { return [:age, :policy_year] }
  var shown = List<Column>()
  for column in asked { shown.push_unique(column) }
  shown
}

fn DayAtRisk.row(self, columns: [Column]) -> List<Int> {
  columns.map(column => @group()[Int(column)])
}

fn is_celebrated(today: Date, month: Int, day: Int, leap: Leap) -> Bool {
  length = time.days_in_month(today.year, month)
  if day <= length { return today.month == month and today.day == day }
  match leap {
    :feb28 => today.month == month and today.day == length
    :mar1 => today.month == month + 1 and today.day == 1
  }
}

fn days_at_risk(history: History, setup: Setup) -> List<DayAtRisk> {
  dates = history.dates()
  (birth, start) = (dates[0], dates[1])
  age_month = if setup.basis == :nearest { (birth.month + 5) % 12 + 1 } else { birth.month }
  var days = List<DayAtRisk>(), age = if setup.basis == :next { 1 } else { 0 }, policy_year = 1
  death: Date? = if setup.deaths { history.claim_dates(setup).first() } else { none }
  var is_in_force = false, grace_left = 0
  for today in birth.through(setup.to()) {
    if today > birth and is_celebrated(today, age_month, birth.day, setup.leap) { age += 1 }
    if today > start and is_celebrated(today, start.month, start.day, setup.leap) {
      policy_year += 1
    }

    for event in dates[1..] {
      only_records_death = is_in_force and today == death
      if event == today and not only_records_death {
        if is_in_force { grace_left = setup.grace else 0 }
        is_in_force = not is_in_force
      }
    }

    if (is_in_force or grace_left > 0) and today >= setup.from() {
      days.push(DayAtRisk { date: today, age, policy_year })
    }

    if grace_left > 0 { grace_left -= 1 }
    if today == death { break }
  }

  days
}

fn figures(days: Int, claims: Int) -> Text {
  years = F64(days) / 365.25
  rate: Text = if days == 0 { "-" } else { rounded(claims * 36_525, days * 100) }
  "{days} {years.to_fixed(4)} {claims} {rate}"
}

// Divides to six places. A float could round an exact half the wrong way.
fn rounded(a: Int, b: Int) -> Text {
  millionths = (a * 10_000_000 / b + 5) / 10
  "{millionths / 1_000_000}.{(millionths % 1_000_000).zero_pad(6)}"
}

// Returns the columns that a table adds for these days. A trace has no claims, and so no a/e.
fn comparison(setup: Setup, days: [DayAtRisk], claims: Int? = none) -> Text {
  standard = setup.standard else return ""
  sum = days.sum(day => day.rate(standard) else panic("check_output has looked for a missing rate"))
  expected = to_four_places(i128(sum) * 100, 36_525 * 100_000_000)
  actual = claims else return " {expected}"
  if sum == 0 { return " {expected} -" }
  " {expected} {to_four_places(i128(actual) * 36_525 * 100_000_000, i128(sum) * 100)}"
}

fn to_four_places(a: i128, b: i128) -> Text {
  digits = "{(a * 100_000 / b + 5) / 10}".pad_start(5, '0')
  "{digits[..digits.size - 4]}.{digits[digits.size - 4..]}"
}

fn expected_heading(setup: Setup) -> List<Text> {
  leap_day = if setup.leap == :feb28 { "28 February" } else { "1 March" }
  var lines: List<Text> = [
    "Study from {setup.from()} to {setup.to()}, by age {setup.basis.name} birthday.",
    "In a common year, 29 February falls on {leap_day}.",
  ]

  if setup.deaths { lines.push("Each claim is a death, which ends the cover.") }
  if setup.grace is some(days) and days > 0 { lines.push("Days of grace for each lapse: {days}.") }
  lines
}

fn expected_report(histories: [History], setup: Setup, columns: [Column]) -> List<Text> {
  var days = Map<List<Int>, List<DayAtRisk>>()
  var claims = List<List<Int>>()
  var outside = 0
  var not_covered = 0
  for history in histories {
    at_risk = days_at_risk(history, setup)
    for day in at_risk { days.get_or_insert(day.row(columns), []).push(day) }
    for date in history.claim_dates(setup) {
      if at_risk.first_where(day => day.date == date) is some(day) {
        claims.push(day.row(columns))
      } else if setup.from() <= date <= setup.to() {
        not_covered += 1
      } else {
        outside += 1
      }
    }
  }

  var lines = expected_heading(setup)
  lines.push("A year is 365.25 days, and a rate is claims per year.")
  added = if setup.standard is none { "" } else { " expected a/e" }
  lines.push("{columns.map(column => column.name).join(" ")} days years claims rate{added}")
  for row in days.keys().sorted() {
    labels = row.map(value => "{value}").join(" ")
    actual = claims.count(other => other == row)
    lines.push("{labels} {figures(days[row].size, actual)}{comparison(setup, days[row], actual)}")
  }

  all = days.values().flat_map(in_row => in_row)
  lines.push("total {figures(all.size, claims.size)}{comparison(setup, all, claims.size)}")
  lines.push(
    "Claims: {claims.size} counted, {not_covered} not covered, {outside} outside the study"
  )
  lines
}

fn expected_trace(id: Int, history: History, setup: Setup) -> List<Text> {
  days = days_at_risk(history, setup)
  claim_dates = history.claim_dates(setup).sorted()
  expected_heading(setup)
    + expected_history(id, history.dates())
    + expected_slices(days, setup)
    + claim_dates.map(date => "Claim on {date}: {expected_verdict(date, days, setup)}")
}

fn expected_history(id: Int, dates: [Date]) -> List<Text> {
  var lines: List<Text> = ["Policy {id}: born {dates[0]}, started {dates[1]}"]
  for pair in dates[2..].chunks(2) {
    lines.push("Lapsed " + pair.map(date => "{date}").join(", reinstated "))
  }

  lines
}

fn expected_verdict(date: Date, days: [DayAtRisk], setup: Setup) -> Text {
  if date < setup.from() or date > setup.to() { return "outside the study" }
  day = days.first_where(each_day => each_day.date == date) else return "not covered"
  "counted at age {day.age}, policy year {day.policy_year}"
}

fn expected_slices(days: [DayAtRisk], setup: Setup) -> List<Text> {
  added = if setup.standard is none { "" } else { " expected" }
  var lines: List<Text> = ["from to age policy_year calendar_year days{added}"], first = 0
  for at, day in days {
    if days.get(at + 1) is some(next)
        and next.group() == day.group()
        and next.date.day_number() == day.date.day_number() + 1 {
      continue
    }

    lines.push(
      "{days[first].date} {day.date} {day.age} {day.policy_year} {day.date.year} {at + 1 - first}"
        + comparison(setup, days[first..at + 1])
    )
    first = at + 1
  }

  lines.push("total {days.size}{comparison(setup, days)}")
  lines
}

fn write_book(histories: [History], setup: Setup) {
  var policies = "policy,birth,start,lapse,reinstatement\n", claims = List<(Int, Text)>()
  for id, history in histories {
    dates = history.dates()
    var lapses = List<Text>(), reinstatements = List<Text>()
    for at in 2..dates.size {
      if at % 2 == 0 { lapses.push("{dates[at]}") } else { reinstatements.push("{dates[at]}") }
    }

    policies.add("{id},{dates[0]},{dates[1]},{lapses.join(";")},{reinstatements.join(";")}\n")
    for at, date in history.claim_dates(setup) { claims.push((at, "{id},{date}\n")) }
  }

  write_file("p", policies)
  if setup.standard is some(standard) { write_table(standard) }

  // The policies take turns, so that one's claims aren't all together.
  write_file("c", "policy,date\n" + claims.sorted().map(((_, line)) => line).join(""))
}

// Runs a study of these histories, and compares its lines, without their padding or the blank ones.
fn check_output(histories: [History], setup: Setup, options: Str, expected: fn() -> List<Text>) {
  conventions = "--age {setup.basis.name} --leap-day {setup.leap.name}"
  deaths = if setup.deaths { "--deaths" } else { "" }
  grace: Text = if setup.grace is some(days) { "--grace {days}" } else { "" }
  rates = if setup.standard is none { "" } else { "--expected r" }
  window = "--from {setup.from()} --to {setup.to()}"
  result = run_command("p c {window} {conventions} {deaths} {grace} {rates} {options}")
  if lowest_without_rate(histories, setup) is some((age, policy_year)) {
    stderr = "exposure: r: no rate for age {age}, policy year {policy_year}\n"
    expect result == scenarios.CommandResult { exit_code: 1, stderr }
    return
  }

  expect result.exit_code == 0 and result.stderr == ""
  lines = result.stdout.lines().filter(line => not line.is_empty())
  expect lines.map(line => line.words().list().join(" ")) == expected()
}

fn lowest_without_rate(histories: [History], setup: Setup) -> (Int, Int)? {
  standard = try setup.standard
  histories
    .flat_map(history => days_at_risk(history, setup))
    .filter(day => day.rate(standard) is none)
    .map(day => (day.age, day.policy_year))
    .min()
}

fn check_report(histories: [History], setup: Setup, asked: [Column]) {
  options = asked.map(column => column.option).join(" ")
  check_output(
    histories,
    setup,
    options,
    () => expected_report(histories, setup, shown_columns(asked)),
  )
}

fn check_traces(histories: [History], setup: Setup) {
  for id, history in histories {
    check_output([history], setup, "--trace {id}", () => expected_trace(id, history, setup))
  }
}

test "the report matches the model" (histories: Histories, setup: Setup, asked: Columns)
    with scenarios {
  scenarios.run(main.main, autostart: false, () => {
    write_book(histories, setup)
    check_report(histories, setup, asked)
  })
}

test "each policy's trace matches the model" (histories: Histories, setup: Setup) with scenarios {
  scenarios.run(main.main, autostart: false, () => {
    write_book(histories, setup)
    check_traces(histories, setup)
  })
}

test "a claim is refused just when it's from before the birth" (events: Events, claimed: Pick)
    with scenarios {
  history = History { events, claims: [], held_longer: 0, joined_older: 0 }
  birth = history.dates()[0]
  scenarios.run(main.main, autostart: false, () => {
    write_book([history], from_2097_to_2100(:last, :feb28))
    write_file("c", "policy,date\n0,{claimed.date()}\n")
    result = run_command("p c --from 2097-01-01 --to 2100-12-31")
    if claimed.date() < birth {
      stderr = "exposure: c:2: the claim is from before the birth, on {birth}\n"
      expect result == scenarios.CommandResult { exit_code: 1, stderr }
    } else {
      expect result.exit_code == 0
    }
  })
}

test "a death is refused just when it's before the start or a reinstatement" (
  events: Events,
  died: Pick,
) with scenarios {
  history = History { events, claims: [died], held_longer: 0, joined_older: 0 }
  setup = from_2097_to_2100(:last, :feb28, deaths: true)
  scenarios.run(main.main, autostart: false, () => {
    write_book([history], setup)
    if history.can_die_on(died.date()) {
      check_report([history], setup, [])
    } else {
      write_file("c", "policy,date\n0,{died.date()}\n")
      result = run_command("p c --from 2097-01-01 --to 2100-12-31 --deaths")
      expect result.exit_code == 1 and result.stdout == ""
      expect result.stderr.starts_with("exposure: c:2: ")
    }
  })
}

test "a death on the day of the last event matches the model" (events: Events, drawn: Setup)
    with scenarios {
  died = events.max_by(event => event.date()) else panic("every history has a birth")
  history = History { events, claims: [died], held_longer: 0, joined_older: 0 }
  setup = Setup { ..drawn, other_end: died, deaths: true }
  scenarios.run(main.main, autostart: false, () => {
    write_book([history], setup)
    check_report([history], setup, [])
    check_traces([history], setup)
  })
}

// A drawn number of days seldom ends next to another event. Here each of these dates is the last
// day of grace in some runs, and the day after it in others.
test "grace that ends around a reinstatement, a claim or a death matches the model" with scenarios {
  dates = [DayOfYear.feb28, :feb29, :mar1].map(day_of_year => Pick { year: 2096, day_of_year })
  var events: List<Pick> = [dates[0], dates[0], dates[0]]
  events.append(List.filled(each(0..=2), dates[2]))
  history = History { events, claims: [dates[each(0..3)]], held_longer: 0, joined_older: 0 }
  setup = Setup {
    ..from_2097_to_2100(:last, :feb28, deaths: each(false, true)),
    other_end: dates[0],
    grace: each(0..=3),
  }

  scenarios.run(main.main, autostart: false, () => {
    write_book([history], setup)
    check_report([history], setup, [])
    check_traces([history], setup)
  })
}

// Born on 2000-02-29 and insured from 2088-08-31, so the ages pass 100 and the policy years
// pass 10.
fn centenarian() -> History {
  lapse = Pick { year: 2098, day_of_year: :mar31 }
  reinstatement = Pick { year: 2098, day_of_year: :oct1 }
  History {
    events: [
      Pick { year: 2096, day_of_year: :feb29 },
      Pick { year: 2096, day_of_year: :aug31 },
      lapse,
      reinstatement,
    ],
    claims: [
      Pick { year: 2101, day_of_year: :jan1 },
      Pick { year: 2100, day_of_year: :feb28 },
      reinstatement,
      lapse,
      reinstatement,
    ],
    held_longer: 2,
    joined_older: 22,
  }
}

fn from_2097_to_2100(
  basis: Basis,
  leap: Leap,
  deaths: Bool = false,
  standard: Standard? = none,
) -> Setup {
  one_end = Pick { year: 2097, day_of_year: :jan1 }
  Setup {
    one_end,
    other_end: Pick { year: 2100, day_of_year: :dec31 },
    basis,
    leap,
    deaths,
    grace: none,
    standard,
  }
}

fn with_and_without_table() -> Standard? {
  if each(false, true) { Standard { seed: 1, has_gaps: false } } else { none }
}

test "a centenarian matches the model under every convention" with scenarios {
  var setup =
    from_2097_to_2100(each(Basis.all), each(Leap.all), each(false, true), with_and_without_table())

  // These days of grace pass a half-birthday and an anniversary, and still leave a gap.
  if each(false, true) { setup.grace = 170 }
  scenarios.run(main.main, autostart: false, () => {
    write_book([centenarian()], setup)
    check_report([centenarian()], setup, Column.all)
    check_traces([centenarian()], setup)
  })
}

test "every choice and order of columns matches the model" with scenarios {
  var asked = List<Column>()
  for _ in 0..each(0..=3) { asked.push(each(Column.all)) }
  setup = from_2097_to_2100(:last, :feb28, standard: with_and_without_table())
  scenarios.run(main.main, autostart: false, () => {
    write_book([centenarian()], setup)
    check_report([centenarian()], setup, asked)
  })
}
