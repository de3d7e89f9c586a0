test "a rate that ends in an exact half is rounded up" {
  // 365.25 / 32 is 11.4140625.
  expect figures(Tally { days: 32, claims: 1 }) == ["32", "0.0876", "1", "11.414063"]
}
