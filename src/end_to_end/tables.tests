// The report with --expected, and the rates that its table needs.
import server/scenarios
import ./runs { Files, policy_a, printed, refused, sample, study_of_2023, study_of_two_years }

test "with --expected, each row is compared with the table" with scenarios {
  policies = """
    policy,birth,start,lapse,reinstatement
    A,1983-01-01,2022-07-01,,
    B,1963-01-01,2020-01-01,2023-04-01,
    """

  claims = """
    policy,date
    A,2023-02-01
    A,2023-02-01
    A,2024-06-30
    B,2023-03-31
    B,2023-04-01
    """

  rates = """
    age,policy_year,rate
    40,,0.2
    40,1,0.1
    41,,0.36525
    41,3,2
    60,,0
    99,,0.5
    """

  expected = """
    Study from 2023-01-01 to 2024-12-31, by age last birthday.
    In a common year, 29 February falls on 28 February.
    A year is 365.25 days, and a rate is claims per year.

      age  policy_year  days   years  claims      rate  expected      a/e
       40            1   181  0.4956       2  4.035912    0.0496  40.3591
       40            2   184  0.5038       0  0.000000    0.1008   0.0000
       41            2   182  0.4983       1  2.006868    0.1820   5.4945
       41            3   184  0.5038       0  0.000000    1.0075   0.0000
       60            4    90  0.2464       1  4.058333    0.0000        -
    total                821  2.2478       4  1.779537    1.3398   2.9854

    Claims: 4 counted, 1 not covered, 0 outside the study

    """

  files = Files { policies, claims, rates }
  expect files.run("{study_of_two_years} --expected rates.csv") == printed(expected)
}

test "a table's age is the age on each day, and not the age at entry" with scenarios {
  rates = """
    age,policy_year,rate
    39,3,0.001
    39,4,0.002
    42,3,0.01
    42,4,0.02
    43,4,0.03
    """

  expected = """
    Study from 2023-01-01 to 2023-12-31, by age last birthday.
    In a common year, 29 February falls on 28 February.
    A year is 365.25 days, and a rate is claims per year.

      age  policy_year  days   years  claims      rate  expected     a/e
       42            3    68  0.1862       0  0.000000    0.0019  0.0000
       42            4    97  0.2656       0  0.000000    0.0053  0.0000
       43            4   200  0.5476       0  0.000000    0.0164  0.0000
    total                365  0.9993       0  0.000000    0.0236  0.0000

    Claims: 0 counted, 0 not covered, 0 outside the study

    """

  files = Files { policies: policy_a, rates }
  expect files.run("{study_of_2023} --expected rates.csv") == printed(expected)
}

test "a table that's restated as the README says needs the next age at entry too" with scenarios {
  entry_at_39 = "age,policy_year,rate\n41,3,0.001\n42,4,0.002\n"
  entry_at_40 = "42,3,0.001\n43,4,0.002\n"
  command = "{study_of_2023} --expected rates.csv"
  expect Files { policies: policy_a, rates: entry_at_39 }.run(command)
    == refused(1, "rates.csv: no rate for age 42, policy year 3")
  result = Files { policies: policy_a, rates: entry_at_39 + entry_at_40 }.run(command)
  expect result.stdout.contains("365  0.9993       0  0.000000    0.0018  0.0000\n")
}

test "a table's numbers may have leading zeros, and huge ones don't wrap around" with scenarios {
  // The second claim has no line ending, and the first has a note that's only a line break.
  claims = "policy,date,note\nA,2023-02-01,\"\n\"\nA,2023-07-01,x"

  // The huge numbers are 2^64 + 4 and 2^64 + 42.
  rates = """
    age,policy_year,rate
    042,03,0.5
    42,,0
    43,,100
    43,18446744073709551620,1
    18446744073709551658,4,1
    """

  expected = """
    Study from 2023-01-01 to 2023-12-31, by age last birthday.
    In a common year, 29 February falls on 28 February.
    A year is 365.25 days, and a rate is claims per year.

      age  policy_year  days   years  claims      rate  expected      a/e
       42            3    68  0.1862       1  5.371324    0.0931  10.7426
       42            4    97  0.2656       0  0.000000    0.0000        -
       43            4   200  0.5476       1  1.826250   54.7570   0.0183
    total                365  0.9993       2  2.001370   54.8501   0.0365

    Claims: 2 counted, 0 not covered, 0 outside the study

    """

  files = Files { policies: policy_a, claims, rates }
  expect files.run("{study_of_2023} --expected rates.csv") == printed(expected)
}

test "a missing rate is refused, with the lowest age and policy year" with scenarios {
  policies = """
    policy,birth,start,lapse,reinstatement
    A,1970-01-01,2020-01-01,,
    B,1983-01-01,2022-07-01,,
    """

  rates = "age,policy_year,rate\n40,1,0.001\n41,,0.002\n"
  expect Files { policies, rates }.run("{study_of_2023} --expected rates.csv --by calendar-year")
    == refused(1, "rates.csv: no rate for age 40, policy year 2")
}

test "a study with no exposure needs no rates, but its table has to be there" with scenarios {
  command = "policies.csv claims.csv --from 2000-01-01 --to 2000-01-01 --expected rates.csv"
  expect sample().run(command) == refused(2, `"rates.csv": no such file or folder`)
  result = Files { ..sample(), rates: "age,rate\n" }.run(command)
  expect result.stdout.contains("  0  0.0000       0     -    0.0000    -\n")
}
