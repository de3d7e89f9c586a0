// The report with --grace, and the values that the option takes.
import server/scenarios
import ./runs { Files, printed, refused, study_of_2023 }

fn april_lapse() -> Files {
  Files {
    policies: "policy,birth,start,lapse,reinstatement\nA,1983-04-20,2020-01-01,2023-04-01,\n",
    claims: "policy,date\nA,2023-04-01\nA,2023-04-30\nA,2023-05-01\n",
  }
}

test "a day of grace, and a claim on it, count in that date's group" with scenarios {
  expected = """
    Study from 2023-01-01 to 2023-12-31, by age last birthday.
    In a common year, 29 February falls on 28 February.
    Days of grace for each lapse: 30.
    A year is 365.25 days, and a rate is claims per year.

      age  days   years  claims       rate
       39   109  0.2984       1   3.350917
       40    11  0.0301       1  33.204545
    total   120  0.3285       2   6.087500

    Claims: 2 counted, 1 not covered, 0 outside the study

    """

  expect april_lapse().run("{study_of_2023} --grace 30 --by age") == printed(expected)
}

test "--grace 0 gives no days of grace, and no line about them" with scenarios {
  expected = """
    Study from 2023-01-01 to 2023-12-31, by age last birthday.
    In a common year, 29 February falls on 28 February.
    A year is 365.25 days, and a rate is claims per year.

      age  days   years  claims      rate
       39    90  0.2464       0  0.000000
    total    90  0.2464       0  0.000000

    Claims: 0 counted, 3 not covered, 0 outside the study

    """

  expect april_lapse().run("{study_of_2023} --grace 0 --by age") == printed(expected)
}

test "just the days of grace inside the study count, wherever the lapse is" with scenarios {
  policies = """
    policy,birth,start,lapse,reinstatement
    B,1970-01-01,2020-01-01,2022-12-20,
    C,1960-01-01,2023-06-01,2023-06-01,
    D,1950-01-01,2020-01-01,2023-12-20,
    E,1940-01-01,2020-01-01,2022-12-02,
    """

  claims = """
    policy,date
    B,2022-12-31
    B,2023-01-18
    C,2023-06-01
    D,2024-01-01
    E,2023-01-01
    """

  expected = """
    Study from 2023-01-01 to 2023-12-31, by age last birthday.
    In a common year, 29 February falls on 28 February.
    Days of grace for each lapse: 30.
    A year is 365.25 days, and a rate is claims per year.

      age  policy_year  days   years  claims       rate
       53            4    18  0.0493       1  20.291667
       63            1    30  0.0821       1  12.175000
       73            4   365  0.9993       0   0.000000
    total                413  1.1307       2   1.768765

    Claims: 2 counted, 1 not covered, 2 outside the study

    """

  expect Files { policies, claims }.run("{study_of_2023} --grace 30") == printed(expected)
}

test "a death on the last day of grace counts, and one on the next day doesn't" with scenarios {
  policies = """
    policy,birth,start,lapse,reinstatement
    F,1952-04-16,2015-01-01,2023-04-01,
    G,1950-01-01,2015-01-01,2023-04-01,
    """

  claims = """
    policy,date
    F,2023-04-30
    G,2023-05-01
    """

  rates = """
    age,rate
    70,0.02
    71,0.03
    73,0.04
    """

  expected = """
    Study from 2023-01-01 to 2023-12-31, by age last birthday.
    In a common year, 29 February falls on 28 February.
    Each claim is a death, which ends the cover.
    Days of grace for each lapse: 30.
    A year is 365.25 days, and a rate is claims per year.

      age  days   years  claims       rate  expected       a/e
       70   105  0.2875       0   0.000000    0.0057    0.0000
       71    15  0.0411       1  24.350000    0.0012  811.6667
       73   120  0.3285       0   0.000000    0.0131    0.0000
    total   240  0.6571       1   1.521875    0.0201   49.6939

    Claims: 1 counted, 1 not covered, 0 outside the study

    """

  options = "--deaths --expected rates.csv --grace 30 --by age"
  expect Files { policies, claims, rates }.run("{study_of_2023} {options}") == printed(expected)
}

test "a day of grace needs a rate" with scenarios {
  files = Files { ..april_lapse(), rates: "age,rate\n39,0.001\n" }
  expect files.run("{study_of_2023} --expected rates.csv --grace 30 {each("", "--trace A")}")
    == refused(1, "rates.csv: no rate for age 40, policy year 4")
}

test "--grace takes only a whole number from 0 to 365" with scenarios {
  days = each("366", "-1", "1.5", "30d", "1e2", "0x1e", "99999999999999999999", "", "1 --grace 1")
  result = april_lapse().run("{study_of_2023} --grace {days}")
  expect result.exit_code == 2 and result.stdout == ""
  expect result.stderr.starts_with("exposure: --grace ")
}

test "the days of grace may have a leading zero or a plus sign" with scenarios {
  expect april_lapse().run("{study_of_2023} --grace {each("030", "+30")}")
    == april_lapse().run("{study_of_2023} --grace 30")
}
