// A standard table of claim rates, by age and policy year.
import ./groups { Group }
import ./input { Problem, cell, each_row, optional_cell }

type Number = Decimal(8)

// Claims per year.
pub type Rate = Number where 0 <= it <= 100

// A rate of 1, counted in its last digit.
pub const units_in_one = 10.pow(Number.places)

// Each key is an age and a policy year, which is none in the row for all of that age's other years.
pub type RateTable { rates: Map<(Int, Int?), Rate> = Map() }

pub fn RateTable.rate_for(self, group: Group) -> Rate? {
  @rates.get((group.age, group.policy_year)) else @rates.get((group.age, none))
}

// An age or a policy year in the file, where it may have any number of digits.
type Whole = fits(Int) | too_large(digits: Text)

pub fn read_table(table_csv: [u8]) -> RateTable {
  var rates = Map<(Int, Int?), Rate>(), oversized = Set<(Whole, Whole?)>()
  each_row(table_csv, ["age", "rate"], optional: ["policy_year"], row => {
    age = parse_age(cell(row, "age"))
    policy_year = parse_policy_year(optional_cell(row, "policy_year"))
    rate = parse_rate(cell(row, "rate"))

    // No day can need a row whose key is too large for an Int, so that's kept only to catch a
    // repeat. Keying the table itself by Whole would slow down every slice's lookup.
    is_new = match (age, policy_year) {
      (:fits(years), none) => rates.put((years, none), rate) is none
      (:fits(years), some(:fits(year))) => rates.put((years, year), rate) is none
      else => oversized.add((age, policy_year))
    }

    if not is_new {
      fail Problem.repeated_rate(age.digits(), policy_year?.digits())
    }
  })

  RateTable { rates }
}

fn parse_age(text: Str) -> Whole { parse_whole(text) else fail Problem.bad_age(text) }

// Returns none for a blank.
fn parse_policy_year(text: Str) -> Whole? {
  if text.is_empty() { return none }
  year = parse_whole(text) else fail Problem.bad_policy_year(text)
  if year == :fits(0) { fail Problem.bad_policy_year(text) }
  year
}

fn parse_whole(text: Str) -> Whole? {
  if not is_digits(text) { return none }
  if text.to_int() is some(number) { :fits(number) } else { :too_large(text.trim_start_chars("0")) }
}

fn Whole.digits(self) -> Text {
  match self {
    :fits(number) => "{number}"
    :too_large(digits) => digits
  }
}

fn parse_rate(text: Str) -> Rate {
  // Decimal's own reader also takes signs, exponents and a bare point.
  (whole, fraction) = text.cut('.')
  has_bad_fraction =
    fraction is some(places) and (not is_digits(places) or places.size > Number.places)
  if not is_digits(whole) or has_bad_fraction { fail Problem.bad_rate(text) }
  number = Number.read(text) else fail Problem.bad_rate(text)
  Rate.of(number) else fail Problem.bad_rate(text)
}

fn is_digits(text: Str) -> Bool {
  not text.is_empty() and text.bytes.all(byte => byte.is_digit())
}
