// Lays out a study's results as text.
import printf
import time { Date }
import unicode
import ./calendar { Day }
import ./expected { MissingRate, RateDays }
import ./groups
import ./policies { Policy }
import ./rates
import ./slices { Slice, Study }
import ./totals { Dimension, Tally, Totals }

type Years = Decimal(4)
type ObservedRate = Decimal(6)

// A year of exposure is 365.25 days. Counting in quarters keeps the figures exact until they're
// rounded.
const quarter_days_in_year = 1461

// A year at a rate of 1, which expects one claim.
const rate_days_in_claim = rates.units_in_one * quarter_days_in_year / 4

pub fn of_totals(
  study: Study,
  claims_are_deaths: Bool,
  dimensions: [Dimension],
  totals: Totals,
) -> Text {
  var headings =
    dimensions.map(dimension => "{dimension.name}") + ["days", "years", "claims", "rate"]
  if study.rate_table is not none { headings.append(["expected", "a/e"]) }
  var rows: List<List<Text>> = [headings]
  for key in totals.rows.keys().sorted() {
    tally = totals.rows[key]
    rows.push(key.map(value => "{value}") + figures(tally) + comparison(study, tally))
  }

  all = totals.grand_total()
  var labels: List<Text> = List.filled(dimensions.size, "")
  labels[0] = "total"
  rows.push(labels + figures(all) + comparison(study, all))

  """
    {declaration(study, claims_are_deaths)}
    A year is 365.25 days, and a rate is claims per year.

    {aligned(rows)}
    Claims: {all.claims} counted, {totals.claims_not_covered} not covered, {totals.claims_outside_study} outside the study

    """
}

// Shows one policy's history, its slices, and what became of each of its claims.
pub fn of_policy(study: Study, claims_are_deaths: Bool, id: Str, policy: Policy) -> Text {
  heading = declaration(study, claims_are_deaths)
  var text = "{heading}\n\n{history(id, policy)}\n{slice_table(study, policy)}"
  if not policy.claims.days().is_empty() { text.add("\n") }
  for day in policy.claims.days().sorted() {
    text.add("Claim on {date(day)}: {describe_claim(study, policy, day)}\n")
  }

  text
}

fn history(id: Str, policy: Policy) -> Text {
  name = printf.replace_control_chars(id)
  var text = "Policy {name}: born {policy.origins.birth}, started {policy.origins.start}\n"
  for lapse in policy.lapses {
    text.add("Lapsed {date(lapse.date)}")
    if lapse.reinstated is some(day) { text.add(", reinstated {date(day)}") }
    text.add("\n")
  }

  text
}

fn slice_table(study: Study, policy: Policy) -> Text {
  // As in a report, a missing rate is never taken as zero, and the lowest is named.
  claim succeeds == expected.has_every_rate(study, policy)
  claim if fails MissingRate(named) {
    expected.misses(study, policy, named) and expected.misses_none_below(study, policy, named)
  }

  var headings: List<Text> = ["from", "to", "age", "policy_year", "calendar_year", "days"]
  if study.rate_table is not none { headings.push("expected") }
  var rows: List<List<Text>> = [headings], all = Tally {}
  slices = study.slices(policy)
  for at, slice in slices {
    invariant every done in slices[..at] { not expected.lacks_rate(study, done.group) }

    proof expected.first_missing_is_lowest(study, policy, slices, at)
    rate_days = expected.rate_days(study, slice)
    rows.push(slice_cells(slice) + expectation(study, rate_days))
    all.days += slice.period.days()
    all.rate_days += rate_days
  }

  rows.push(["total", "", "", "", "", "{all.days}"] + expectation(study, all.rate_days))
  aligned(rows)
}

fn slice_cells(slice: Slice) -> List<Text> {
  Slice { period, group } = slice
  [
    "{date(period.first)}",
    "{date(period.last)}",
    "{group.age}",
    "{group.policy_year}",
    "{group.calendar_year}",
    "{period.days()}",
  ]
}

// The column that a table of rates adds to a trace.
fn expectation(study: Study, rate_days: RateDays) -> List<Text> {
  if study.rate_table is none { return [] }
  [four_places(expected_claims(rate_days))]
}

fn describe_claim(study: Study, policy: Policy, day: Day) -> Text {
  spec applied = groups.group_on(policy.origins, day, study.conventions)
  claim if study.is_at_risk(policy, day) {
    result == "counted at age {applied.age}, policy year {applied.policy_year}"
  } else if study.window.has(day) {
    result == "not covered"
  } else {
    result == "outside the study"
  }

  match study.verdict(policy, day) {
    :counted(group) => "counted at age {group.age}, policy year {group.policy_year}"
    :not_covered => "not covered"
    :outside_study => "outside the study"
  }
}

// Lines the rows up under the first, which has the headings.
fn aligned(rows: [List<Text>]) -> Text {
  unicode.format_table(rows, List.filled(rows[0].size, unicode.Align.right))
}

// Every output begins with this, so that no figure is read without its conventions.
fn declaration(study: Study, claims_are_deaths: Bool) -> Text {
  leap_day = match study.conventions.leap_day {
    :feb28 => "28 February"
    :mar1 => "1 March"
  }

  var text = """
    Study from {date(study.window.first)} to {date(study.window.last)}, by age {study.conventions.age_basis.name} birthday.
    In a common year, 29 February falls on {leap_day}.
    """

  if claims_are_deaths { text.add("\nEach claim is a death, which ends the cover.") }
  if study.grace > 0 { text.add("\nDays of grace for each lapse: {study.grace}.") }
  text
}

fn figures(tally: Tally) -> List<Text> {
  rate_text = if observed_rate(tally) is some(per_year) { "{per_year}" } else { "-" }
  ["{tally.days}", "{years(tally.days)}", "{tally.claims}", rate_text]
}

fn years(days: Size) -> Years {
  // It's within half of its last digit of days / 365.25.
  claim (result.units * 36_525 - days * 1_000_000).abs() * 2 <= 36_525

  Years.from_ratio(4 * days, quarter_days_in_year, :half_up)
    else panic("no book that fits in memory has that many days")
}

// Returns claims per year, or none if there's no exposure.
fn observed_rate(tally: Tally) -> ObservedRate? {
  // It's within half of its last digit of claims * 365.25 / days, and an exact half goes up.
  claim match result {
    some(shown) =>
      -tally.days < (shown.units * tally.days - tally.claims * 365_250_000) * 2 <= tally.days
    none => tally.days == 0
  }

  if tally.days == 0 { return none }
  ObservedRate.from_ratio(tally.claims * quarter_days_in_year, 4 * tally.days, :half_up)
    else panic("no book that fits in memory has that many claims")
}

// The columns that a table of rates adds to a report.
fn comparison(study: Study, tally: Tally) -> List<Text> {
  if study.rate_table is none { return [] }
  ratio = if actual_to_expected(tally) is some(shown) { four_places(shown) } else { "-" }
  [four_places(expected_claims(tally.rate_days)), ratio]
}

// Returns a count of ten-thousandths.
fn expected_claims(rate_days: RateDays) -> i128 {
  // It's within half of its last digit of rate_days / 10^8 / 365.25, and an exact half goes up.
  claim -3_652_500 < (result * 3_652_500 - rate_days) * 2 <= 3_652_500

  (rate_days * 10_000).div_round(rate_days_in_claim, :half_up) else never
}

// Returns a count of ten-thousandths, or none if nothing is expected. A Decimal is too small for
// many claims against a tiny rate.
fn actual_to_expected(tally: Tally) -> i128? {
  // It's within half of its last digit of claims / expected, and an exact half goes up.
  claim match result {
    some(shown) => -tally.rate_days
      < (shown * tally.rate_days - tally.claims * 365_250_000_000_000) * 2
      <= tally.rate_days
    none => tally.rate_days == 0
  }

  if tally.rate_days == 0 { return none }
  (i128(tally.claims) * rate_days_in_claim * 10_000).div_round(tally.rate_days, :half_up) else never
}

fn four_places(ten_thousandths: i128) -> Text {
  "{ten_thousandths / 10_000}.{Int(ten_thousandths % 10_000).zero_pad(4)}"
}

fn date(day: Day) -> Date { Date.from_day_number(day) }
