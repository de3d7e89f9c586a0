// Lays out a study's results as text.
import time { Date }
import unicode
import ./calendar { Day }
import ./slices { Study }
import ./totals { Dimension, Tally, Totals }

type Years = Decimal(4)
type Rate = Decimal(6)

// A year of exposure is 365.25 days. Counting in quarters keeps the figures exact until they're
// rounded.
const quarter_days_in_year = 1461

pub fn of_totals(study: Study, dimensions: [Dimension], totals: Totals) -> Text {
  var rows: List<List<Text>> = [
    dimensions.map(dimension => "{dimension.name}") + ["days", "years", "claims", "rate"],
  ]
  for key in totals.rows.keys().sorted() {
    rows.push(key.map(value => "{value}") + figures(totals.rows[key]))
  }

  all = totals.grand_total()
  var labels: List<Text> = List.filled(dimensions.size, "")
  labels[0] = "total"
  rows.push(labels + figures(all))

  """
    {declaration(study)}
    A year is 365.25 days, and a rate is claims per year.

    {unicode.format_table(rows, List.filled(rows[0].size, unicode.Align.right))}
    Claims: {all.claims} counted, {totals.claims_not_covered} not covered, {totals.claims_outside_study} outside the study

    """
}

// Every output begins with this, so that no figure is read without its conventions.
fn declaration(study: Study) -> Text {
  leap_day = match study.conventions.leap_day {
    :feb28 => "28 February"
    :mar1 => "1 March"
  }

  """
    Study from {date(study.window.first)} to {date(study.window.last)}, by age {study.conventions.age_basis.name} birthday.
    In a common year, 29 February falls on {leap_day}.
    """
}

fn figures(tally: Tally) -> List<Text> {
  rate_text = if rate(tally) is some(per_year) { "{per_year}" } else { "-" }
  ["{tally.days}", "{years(tally.days)}", "{tally.claims}", rate_text]
}

fn years(days: Size) -> Years {
  // It's within half of its last digit of days / 365.25.
  claim (result.units * 36_525 - days * 1_000_000).abs() * 2 <= 36_525

  Years.from_ratio(4 * days, quarter_days_in_year, :half_up)
    else panic("no book that fits in memory has that many days")
}

// Returns claims per year, or none if there's no exposure.
fn rate(tally: Tally) -> Rate? {
  // It's within half of its last digit of claims * 365.25 / days.
  claim match result {
    some(shown) => (shown.units * tally.days - tally.claims * 365_250_000).abs() * 2 <= tally.days
    none => tally.days == 0
  }

  if tally.days == 0 { return none }
  Rate.from_ratio(tally.claims * quarter_days_in_year, 4 * tally.days, :half_up)
    else panic("no book that fits in memory has that many claims")
}

fn date(day: Day) -> Date { Date.from_day_number(day) }
