import ./helpers
import ./rates

test "a rate that ends in an exact half is rounded up" {
  // 365.25 / 32 is 11.4140625.
  expect figures(Tally { days: 32, claims: 1 }) == ["32", "0.0876", "1", "11.414063"]
}

fn compared(claims: Size, rate_days: RateDays) -> List<Text> {
  study = Study {
    ..helpers.study("2021-01-01", "2021-12-31"),
    rate_table: rates.read_table("age,rate"),
  }

  comparison(study, Tally { days: 1, claims, rate_days })
}

test "expected claims and a/e round an exact half up" {
  // These expect 0.00005 claims and just under, and then 32 and just over.
  expect compared(0, 1_826_250) == ["0.0001", "0.0000"]
  expect compared(0, 1_826_249) == ["0.0000", "0.0000"]
  expect compared(1, 32 * 36_525_000_000) == ["32.0000", "0.0313"]
  expect compared(1, 32 * 36_525_000_000 + 1) == ["32.0000", "0.0312"]
}

test "a/e is left out only when exactly nothing is expected" {
  expect compared(1, 0) == ["0.0000", "-"]
  expect compared(1, 1) == ["0.0000", "36525000000.0000"]
  expect compared(1_000_000_000, 1) == ["0.0000", "36525000000000000000.0000"]
}
