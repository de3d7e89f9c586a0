// The report of a plain study.
import server/scenarios
import ./runs { Files, printed, sample, study_of_two_years }

test "the report has a row for each age and policy year" with scenarios {
  expected = """
    Study from 2023-01-01 to 2024-12-31, by age last birthday.
    In a common year, 29 February falls on 28 February.
    A year is 365.25 days, and a rate is claims per year.

      age  policy_year  days   years  claims      rate
       41            1   302  0.8268       0  0.000000
       42            1    63  0.1725       1  5.797619
       42            2    58  0.1588       0  0.000000
       42            3    68  0.1862       0  0.000000
       42            4    97  0.2656       0  0.000000
       43            2    94  0.2574       1  3.885638
       43            3   181  0.4956       0  0.000000
       43            4   269  0.7365       1  1.357807
       43            5    97  0.2656       0  0.000000
       44            3   185  0.5065       0  0.000000
       44            4    30  0.0821       0  0.000000
       44            5   200  0.5476       0  0.000000
    total               1644  4.5010       3  0.666515

    Claims: 3 counted, 1 not covered, 1 outside the study

    """

  expect sample().run(study_of_two_years) == printed(expected)
}

test "the options choose the conventions and the columns" with scenarios {
  expected = """
    Study from 2023-01-01 to 2024-12-31, by age next birthday.
    In a common year, 29 February falls on 1 March.
    A year is 365.25 days, and a rate is claims per year.

    calendar_year  age  days   years  claims      rate
             2023   42   302  0.8268       0  0.000000
             2023   43   256  0.7009       2  2.853516
             2023   44   415  1.1362       1  0.880120
             2024   43    31  0.0849       0  0.000000
             2024   44   225  0.6160       0  0.000000
             2024   45   415  1.1362       0  0.000000
            total       1644  4.5010       3  0.666515

    Claims: 3 counted, 1 not covered, 1 outside the study

    """

  options = "--age next --leap-day mar1 --by calendar-year --by age --by age"
  expect sample().run("{study_of_two_years} {options}") == printed(expected)
}

test "a report by all three columns has each claim on its own side of a change" with scenarios {
  policies = """
    policy,birth,start,lapse,reinstatement
    A,1980-02-29,2020-02-29,,
    B,1979-12-31,2023-06-01,2023-10-01,2024-02-01
    """

  claims = """
    policy,date
    A,2023-02-28
    A,2023-03-01
    A,2024-03-01
    B,2023-05-31
    B,2023-10-01
    B,2024-02-01
    """

  expected = """
    Study from 2023-01-01 to 2024-02-29, by age next birthday.
    In a common year, 29 February falls on 1 March.
    A year is 365.25 days, and a rate is claims per year.

    calendar_year  policy_year  age  days   years  claims       rate
             2023            1   44   122  0.3340       0   0.000000
             2023            3   43    59  0.1615       1   6.190678
             2023            4   44   306  0.8378       1   1.193627
             2024            1   45    29  0.0794       1  12.594828
             2024            4   44    59  0.1615       0   0.000000
             2024            5   45     1  0.0027       0   0.000000
            total                     576  1.5770       3   1.902344

    Claims: 3 counted, 2 not covered, 1 outside the study

    """

  study = "policies.csv claims.csv --from 2023-01-01 --to 2024-02-29 --age next --leap-day mar1"
  columns = "--by calendar-year --by policy-year --by age --by calendar-year"
  expect Files { policies, claims }.run("{study} {columns}") == printed(expected)
}

test "a study with no exposure has no rate" with scenarios {
  result = sample().run("policies.csv claims.csv --from 2000-01-01 --to 2000-01-01")
  expect result.exit_code == 0
  expect result.stdout.contains("\ntotal                  0  0.0000       0     -\n")
}
