import ./helpers { policy, study }
import ./rates

fn in_2021(policies: [Policy], dimensions: [Dimension]) -> Totals {
  add_up(study("2021-01-01", "2021-12-31"), policies, dimensions)
}

test "a claim on a birthday or an anniversary is in the new group" {
  claims = ["2021-03-09", "2021-03-10", "2021-06-14", "2021-06-15"]
  totals = in_2021([policy("1980-06-15", "2020-03-10", claims: claims)], [:age, :policy_year])
  expect totals.rows.size == 3
  expect totals.rows[[40, 1]] == Tally { days: 68, claims: 1 }
  expect totals.rows[[40, 2]] == Tally { days: 97, claims: 2 }
  expect totals.rows[[41, 2]] == Tally { days: 200, claims: 1 }
}

test "policies in one group share a row" {
  totals = in_2021(
    [
      policy("1980-06-15", "2020-03-10", claims: ["2021-02-01", "2021-02-01"]),
      policy("1955-01-01", "2021-12-01", claims: ["2021-12-31"]),
    ],
    [:calendar_year],
  )

  expect totals.rows.size == 1
  expect totals.rows[[2021]] == Tally { days: 396, claims: 3 }
}

test "a claim without cover, or outside the study, is set aside" {
  claims = ["2020-12-31", "2021-03-09", "2021-04-01", "2021-04-30", "2021-05-01", "2022-01-01"]
  lapsed = policy("1980-06-15", "2021-03-10", [("2021-04-01", "2021-05-01")], claims)
  totals = in_2021([lapsed], [:policy_year])
  expect totals.rows[[1]] == Tally { days: 267, claims: 1 }
  expect totals.claims_not_covered == 3
  expect totals.claims_outside_study == 2
}

fn against(rows: Str, policies: [Policy], dimensions: [Dimension]) -> Totals {
  rate_table = rates.read_table("age,policy_year,rate\n{rows}")
  add_up(Study { ..study("2021-01-01", "2021-12-31"), rate_table }, policies, dimensions)
}

test "each day adds its own rate, however the rows are split" {
  rows = "40,1,0.00000001\n40,,0.000001\n41,,100"
  policies = [policy("1980-06-15", "2020-03-10")]
  by_age = against(rows, policies, [:age])
  expect by_age.rows[[40]].rate_days == 68 + 97 * 100
  expect by_age.rows[[41]].rate_days == 200 * 10_000_000_000
  expect against(rows, policies, [each(Dimension.all)]).grand_total() == by_age.grand_total()
}

test "the missing rate that's named has the lowest age, and then the lowest policy year" {
  var policies: List<Policy> = [
    policy("1970-01-01", "2021-01-01"),
    policy("1981-01-01", "2012-01-01"),
    policy("1981-01-01", "2013-01-01"),
    policy("1981-01-01", "2021-01-01"),
  ]

  if each(false, true) { policies.reverse() }
  expect against("40,1,0.1", policies, [each(Dimension.all)]) fails MissingRate {
    age: 40,
    policy_year: 9,
  }
}

test "a group with no exposure needs no rate" {
  lapsed = policy("1980-06-15", "2020-03-10", [("2021-03-10", "")], ["2021-07-01"])
  expect against("40,1,0.00000001", [lapsed], [:age]).grand_total()
    == Tally { days: 68, rate_days: 68 }
}
