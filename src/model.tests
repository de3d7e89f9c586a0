// Compares the command's output with a plain model, which lives through each history a day at a
// time. The model calls none of the program's code.
import time { Date }
import server/scenarios { run_command, write_file }
import ./main

// A few awkward days in a few years, so that dates often coincide. 2096 is a leap year, and 2100
// isn't.
table DayOfYear | month: Int | day: Int {
  feb29         | 2          | 29
  jan1          | 1          | 1
  feb28         | 2          | 28
  mar1          | 3          | 1
  mar31         | 3          | 31
  jun15         | 6          | 15
  aug29         | 8          | 29
  aug31         | 8          | 31
  sep30         | 9          | 30
  oct1          | 10         | 1
  dec31         | 12         | 31
}

type Year = Int where 2096 <= it <= 2101
data Pick { year: Year, day_of_year: DayOfYear }

fn Pick.date(self) -> Date {
  first = Date.of(@year, @day_of_year.month, 1) else panic("every month has a first day")
  first.with_day(@day_of_year.day)
}

// In order of date, the events are the birth, the start, and then lapses and reinstatements in
// turn.
type Events = List<Pick> where 2 <= it.size <= 8
data History { events: Events, claims: List<Pick> }
type Histories = List<History> where 1 <= it.size <= 4

fn History.dates(self) -> List<Date> { @events.map(pick => pick.date()).sorted() }

type Basis = last | next | nearest
type Leap = feb28 | mar1
data Setup { one_end: Pick, other_end: Pick, basis: Basis, leap: Leap }

fn Setup.from(self) -> Date { min(@one_end.date(), @other_end.date()) }
fn Setup.to(self) -> Date { max(@one_end.date(), @other_end.date()) }

data DayAtRisk { date: Date, age: Int, policy_year: Int }

fn DayAtRisk.group(self) -> List<Int> { [@age, @policy_year, @date.year] }

fn is_celebrated(today: Date, month: Int, day: Int, leap: Leap) -> Bool {
  length = time.days_in_month(today.year, month)
  if day <= length { return today.month == month and today.day == day }
  match leap {
    :feb28 => today.month == month and today.day == length
    :mar1 => today.month == month + 1 and today.day == 1
  }
}

fn days_at_risk(history: History, setup: Setup) -> List<DayAtRisk> {
  dates = history.dates()
  (birth, start) = (dates[0], dates[1])
  age_month = if setup.basis == :nearest { (birth.month + 5) % 12 + 1 } else { birth.month }
  var days = List<DayAtRisk>(), age = if setup.basis == :next { 1 } else { 0 }, policy_year = 1
  var is_in_force = false
  for today in birth.through(setup.to()) {
    if today > birth and is_celebrated(today, age_month, birth.day, setup.leap) { age += 1 }
    if today > start and is_celebrated(today, start.month, start.day, setup.leap) {
      policy_year += 1
    }

    for event in dates[1..] {
      if event == today { is_in_force = not is_in_force }
    }

    if is_in_force and today >= setup.from() {
      days.push(DayAtRisk { date: today, age, policy_year })
    }
  }

  days
}

fn figures(days: Int, claims: Int) -> Text {
  years = F64(days) / 365.25
  rate: Text = if days == 0 { "-" } else { rounded(claims * 36_525, days * 100) }
  "{days} {years.to_fixed(4)} {claims} {rate}"
}

// Divides to six places. A float could round an exact half the wrong way.
fn rounded(a: Int, b: Int) -> Text {
  millionths = (a * 10_000_000 / b + 5) / 10
  "{millionths / 1_000_000}.{(millionths % 1_000_000).zero_pad(6)}"
}

fn expected_report(histories: [History], setup: Setup) -> List<Text> {
  var days = Map<List<Int>, Int>(), claims = List<List<Int>>(), outside = 0, not_covered = 0
  for history in histories {
    at_risk = days_at_risk(history, setup)
    for day in at_risk { days.increment(day.group()) }
    for date in history.claims.map(pick => pick.date()) {
      if at_risk.first_where(day => day.date == date) is some(day) {
        claims.push(day.group())
      } else if setup.from() <= date <= setup.to() {
        not_covered += 1
      } else {
        outside += 1
      }
    }
  }

  var lines: List<Text> = ["age policy_year calendar_year days years claims rate"]
  for group in days.keys().sorted() {
    count = claims.count(other => other == group)
    lines.push("{group[0]} {group[1]} {group[2]} {figures(days[group], count)}")
  }

  lines.push("total {figures(days.values().sum(), claims.size)}")
  lines.push(
    "Claims: {claims.size} counted, {not_covered} not covered, {outside} outside the study"
  )
  lines
}

fn expected_slices(history: History, setup: Setup) -> List<Text> {
  days = days_at_risk(history, setup)
  var lines: List<Text> = ["from to age policy_year calendar_year days"], first = 0
  for at, day in days {
    if days.get(at + 1) is some(next)
        and next.group() == day.group()
        and next.date.day_number() == day.date.day_number() + 1 {
      continue
    }

    lines.push(
      "{days[first].date} {day.date} {day.age} {day.policy_year} {day.date.year} {at + 1 - first}"
    )
    first = at + 1
  }

  lines.push("total {days.size}")
  lines
}

fn write_book(histories: [History]) {
  var policies = "policy,birth,start,lapse,reinstatement\n", claims = "policy,date\n"
  for id, history in histories {
    dates = history.dates()
    var lapses = List<Text>(), reinstatements = List<Text>()
    for at in 2..dates.size {
      if at % 2 == 0 { lapses.push("{dates[at]}") } else { reinstatements.push("{dates[at]}") }
    }

    policies.add("{id},{dates[0]},{dates[1]},{lapses.join(";")},{reinstatements.join(";")}\n")
    for pick in history.claims { claims.add("{id},{pick.date()}\n") }
  }

  write_file("p", policies)
  write_file("c", claims)
}

// Returns the output's paragraphs, as lines with their padding removed.
fn run_study(setup: Setup, options: Str) -> List<List<Text>> {
  conventions = "--age {setup.basis.name} --leap-day {setup.leap.name}"
  result = run_command("p c --from {setup.from()} --to {setup.to()} {conventions} {options}")
  expect result.exit_code == 0 and result.stderr == ""
  result.stdout.split_text("\n\n")
    .map(paragraph => paragraph.lines().map(line => line.words().list().join(" ")))
}

test "the report matches the model" (histories: Histories, setup: Setup) with scenarios {
  scenarios.run(main.main, autostart: false, () => {
    write_book(histories)
    paragraphs = run_study(setup, "--by age --by policy-year --by calendar-year")
    expect paragraphs[1] + paragraphs[2] == expected_report(histories, setup)
  })
}

test "a trace matches the model" (history: History, setup: Setup) with scenarios {
  scenarios.run(main.main, autostart: false, () => {
    write_book([history])
    expect run_study(setup, "--trace 0")[2] == expected_slices(history, setup)
  })
}
