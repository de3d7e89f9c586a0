// A standard table of claim rates, by age and policy year.
import ./groups { Group }
import ./input { Problem, cell, each_row }

type Number = Decimal(8)

// Claims per year.
pub type Rate = Number where 0 <= it <= 100

// A rate of 1, counted in its last digit.
pub const units_in_one = 10.pow(Number.places)

// Each key is an age and a policy year, which is none in the row for all of that age's other years.
pub type RateTable { rates: Map<(Int, Int?), Rate> = Map() }

pub fn RateTable.rate_for(self, group: Group) -> Rate? {
  @rates.get((group.age, group.policy_year)) else @rates.get((group.age, none))
}

pub fn read_table(table_csv: [u8]) -> RateTable {
  var rate_table = RateTable {}, seen = Set<(Text, Text)>()
  each_row(table_csv, ["age", "rate"], optional: ["policy_year"], row => {
    age = parse_age(cell(row, "age"))
    policy_year =
      parse_policy_year(if row.names.has("policy_year") { cell(row, "policy_year") } else { "" })
    rate = parse_rate(cell(row, "rate"))
    if seen.has((age, policy_year)) { fail Problem.repeated_rate(age, policy_year) }
    seen.add((age, policy_year))
    if key_of(age, policy_year) is some(key) { rate_table.rates[key] = rate }
  })

  rate_table
}

// Returns none if a number is too large for an Int. Its row is valid, but no day can need it.
fn key_of(age: Str, policy_year: Str) -> (Int, Int?)? {
  year: Int? = if policy_year.is_empty() { none } else { try policy_year.to_int() }
  (try age.to_int(), year)
}

fn parse_age(text: Str) -> Text {
  if not is_digits(text) { fail Problem.bad_age(text) }
  without_leading_zeros(text)
}

// A blank stays blank.
fn parse_policy_year(text: Str) -> Text {
  if text.is_empty() { return "" }
  year = without_leading_zeros(text)
  if not is_digits(text) or year == "0" { fail Problem.bad_policy_year(text) }
  year
}

fn parse_rate(text: Str) -> Rate {
  // Decimal's own reader also takes signs, exponents and a bare point.
  (whole, fraction) = text.cut('.')
  has_bad_fraction =
    fraction is some(places) and (not is_digits(places) or places.size > Number.places)
  if not is_digits(whole) or has_bad_fraction { fail Problem.bad_rate(text) }
  number = Number.read(text) else fail Problem.bad_rate(text)
  Rate.of(number) else fail Problem.bad_rate(text)
}

fn is_digits(text: Str) -> Bool {
  not text.is_empty() and text.bytes.all(byte => byte.is_digit())
}

fn without_leading_zeros(digits: Str) -> Text {
  rest = digits.trim_start_chars("0")
  if rest.is_empty() { "0" } else { rest }
}
