const header = "age,policy_year,rate\n"

// Returns why the table is refused, or "" if it isn't.
fn refusal(table_csv: [u8]) -> Text {
  _ = read_table(table_csv) catch e { return "{e.line}: {e.problem.message()}" }
  ""
}

fn rate_in(table_csv: [u8], age: Int, policy_year: Int) -> Rate? {
  read_table(table_csv).rate_for(Group { age, policy_year, calendar_year: 2023 })
}

test "a row for the policy year comes before the age's row without one, in either order" {
  rates = header + each("40,,0.2\n40,2,0\n41,1,0.3\n", "41,1,0.3\n40,2,0\n40,,0.2\n")
  expect rate_in(rates, 40, 1) == 0.2
  expect rate_in(rates, 40, 2) == 0
  expect rate_in(rates, 40, 3) == 0.2
  expect rate_in(rates, 41, 1) == 0.3
  expect rate_in(rates, 41, 2) is none
  expect rate_in(rates, 39, 1) is none
}

test "a table is read like the other files, and needs no policy years" {
  expect rate_in("\u{feff}rate,note, age\r\n\u{a0}0.5 ,\"a, b\", 0\r\n", 0, 7) == 0.5
  expect rate_in("age, policy_year ,rate\n40, 2 ,0.5\n40,\u{a0},0.1\n", 40, 2) == 0.5
  expect refusal("age,policy_year\n") == "1: the header has no column called rate"
  expect refusal("rate\n") == "1: the header has no column called age"
  expect refusal(header) == ""
}

test "an age is a whole number from 0" {
  bad = each("", "-1", "-0", "+40", "40.0", "4e1", "4 0", "1_0", "forty", "٤٠")
  expect refusal("{header}{bad},,0.1") == "2: age needs a whole number from 0, but has \"{bad}\""
}

test "a policy year is a whole number from 1, or blank" {
  bad = each("0", "000", "-1", "+1", "1.0", "1+", "ultimate")
  expect refusal("{header}40,{bad},0.1")
    == "2: policy_year needs a whole number from 1, or a blank, but has \"{bad}\""
}

test "a rate is from 0 to 100, with up to eight places" {
  expect rate_in(header + "40,,100.00000000", 40, 1) == 100
  expect rate_in(header + "40,,0.00000001", 40, 1) == 0.00000001
  expect rate_in(header + "040,01,{"0".repeat(2000)}7.50", 40, 1) == 7.5
}

test "any other rate is refused" {
  bad = each(
    "",
    ".5",
    "1.",
    ".",
    "1.2.3",
    "-0",
    "+1",
    "1e-3",
    "1.5e1",
    "5%",
    "0. 5",
    "NaN",
    "0.000000001",
    "0.100000000",
    "100.00000001",
    "101",
    "99999999999999999999",
  )

  expect refusal("{header}40,,{bad}")
    == "2: rate needs a number from 0 to 100, with up to eight places, but has \"{bad}\""
}

type Hundredmillionths = Int where 0 <= it <= 10_000_000_000

test "every rate is read exactly" (units: Hundredmillionths) {
  text = "{units / 100_000_000}.{(units % 100_000_000).zero_pad(8)}"
  expect rate_in("{header}40,,{text}", 40, 1)?.units == units
}

test "a second row for one age and policy year is refused, however it's written" {
  rates = header + "40,,0.1\n40,1,0.1\n4,1,0.1\n"
  expect refusal(rates) == ""
  expect refusal(rates + "040,01,0.1") == "5: age 40, policy year 1 is on an earlier line too"
  expect refusal(rates + "40, ,0.2") == "5: age 40 with no policy year is on an earlier line too"
  expect refusal("age,rate\n0,0.1\n00,0.1")
    == "3: age 0 with no policy year is on an earlier line too"
}

test "a number that's too large for any day is checked like the others, and gives no day a rate" {
  huge = "18446744073709551617"  // 2^64 + 1
  rates = "{header}{huge},,0.1\n{huge}0,,0.1\n1,{huge},0.1\n"
  expect rate_in(rates, 1, 1) is none
  expect refusal("{rates}0{huge},,0.1")
    == "5: age {huge} with no policy year is on an earlier line too"
  expect refusal("{rates}1,0{huge},0.1") == "5: age 1, policy year {huge} is on an earlier line too"
  expect refusal("{rates}2,{huge},x").starts_with("5: ")
}
