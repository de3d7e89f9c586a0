// The report of a plain study.
import server/scenarios
import ./runs { printed, sample, study_of_two_years }

test "the report has a row for each age and policy year" with scenarios {
  expected = """
    Study from 2023-01-01 to 2024-12-31, by age last birthday.
    In a common year, 29 February falls on 28 February.
    A year is 365.25 days, and a rate is claims per year.

      age  policy_year  days   years  claims      rate
       41            1   302  0.8268       0  0.000000
       42            1    63  0.1725       1  5.797619
       42            2    58  0.1588       0  0.000000
       42            3    68  0.1862       0  0.000000
       42            4    97  0.2656       0  0.000000
       43            2    94  0.2574       1  3.885638
       43            3   181  0.4956       0  0.000000
       43            4   269  0.7365       1  1.357807
       43            5    97  0.2656       0  0.000000
       44            3   185  0.5065       0  0.000000
       44            4    30  0.0821       0  0.000000
       44            5   200  0.5476       0  0.000000
    total               1644  4.5010       3  0.666515

    Claims: 3 counted, 1 not covered, 1 outside the study

    """

  expect sample().run(study_of_two_years) == printed(expected)
}

test "the options choose the conventions and the columns" with scenarios {
  expected = """
    Study from 2023-01-01 to 2024-12-31, by age next birthday.
    In a common year, 29 February falls on 1 March.
    A year is 365.25 days, and a rate is claims per year.

    calendar_year  age  days   years  claims      rate
             2023   42   302  0.8268       0  0.000000
             2023   43   256  0.7009       2  2.853516
             2023   44   415  1.1362       1  0.880120
             2024   43    31  0.0849       0  0.000000
             2024   44   225  0.6160       0  0.000000
             2024   45   415  1.1362       0  0.000000
            total       1644  4.5010       3  0.666515

    Claims: 3 counted, 1 not covered, 1 outside the study

    """

  options = "--age next --leap-day mar1 --by calendar-year --by age --by age"
  expect sample().run("{study_of_two_years} {options}") == printed(expected)
}

test "a study with no exposure has no rate" with scenarios {
  result = sample().run("policies.csv claims.csv --from 2000-01-01 --to 2000-01-01")
  expect result.exit_code == 0
  expect result.stdout.contains("\ntotal                  0  0.0000       0     -\n")
}
