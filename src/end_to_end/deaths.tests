// The report with --deaths, alone and against a table.
import server/scenarios
import ./runs { Files, printed, sample, study_of_2023, study_of_two_years }

const sample_deaths: [u8] = embed "../../sample/deaths.csv"
const sample_rates: [u8] = embed "../../sample/rates.csv"

test "with --deaths, each claim ends its policy's cover" with scenarios {
  policies = """
    policy,birth,start,lapse,reinstatement
    A,1952-07-01,2015-01-01,2023-03-31,
    B,1952-07-01,2015-01-01,,
    C,1950-01-01,2015-01-01,2023-02-01,
    D,1940-01-01,2015-01-01,,
    E,1948-01-01,2023-05-05,2023-05-05,
    F,1947-01-01,2015-01-01,,
    """

  claims = """
    policy,date
    A,2023-03-31
    B,2023-07-01
    C,2023-02-02
    D,2022-12-31
    E,2023-05-05
    F,2024-01-01
    """

  expected = """
    Study from 2023-01-01 to 2023-12-31, by age last birthday.
    In a common year, 29 February falls on 28 February.
    Each claim is a death, which ends the cover.
    A year is 365.25 days, and a rate is claims per year.

      age  days   years  claims        rate
       70   271  0.7420       1    1.347786
       71     1  0.0027       1  365.250000
       73    31  0.0849       0    0.000000
       75     1  0.0027       1  365.250000
       76   365  0.9993       0    0.000000
    total   669  1.8316       3    1.637892

    Claims: 3 counted, 1 not covered, 2 outside the study

    """

  expect Files { policies, claims }.run("{study_of_2023} --deaths --by age") == printed(expected)
}

test "deaths are compared with a table that has no policy years" with scenarios {
  policies = """
    policy,birth,start,lapse,reinstatement
    A,1950-01-10,2010-04-01,2024-03-15,
    B,1951-10-20,2012-06-01,2023-03-01,2023-05-01
    """

  rates = """
    age,rate
    71,0.01834567
    72,0.0205
    73,0.023
    74,0.02575
    """

  expected = """
    Study from 2023-01-01 to 2024-12-31, by age nearest birthday.
    In a common year, 29 February falls on 28 February.
    Each claim is a death, which ends the cover.
    A year is 365.25 days, and a rate is claims per year.

    calendar_year  days   years  claims      rate  expected      a/e
             2023   669  1.8316       0  0.000000    0.0410   0.0000
             2024   441  1.2074       1  0.828231    0.0276  36.2558
            total  1110  3.0390       1  0.329054    0.0686  14.5777

    Claims: 1 counted, 0 not covered, 0 outside the study

    """

  files = Files { policies, claims: "policy,date\nA,2024-03-15\n", rates }
  options = "--age nearest --deaths --expected rates.csv --by calendar-year"
  expect files.run("{study_of_two_years} {options}") == printed(expected)
}

test "the sample study of deaths prints what the README shows" with scenarios {
  expected = """
    Study from 2023-01-01 to 2024-12-31, by age last birthday.
    In a common year, 29 February falls on 28 February.
    Each claim is a death, which ends the cover.
    A year is 365.25 days, and a rate is claims per year.

      age  days   years  claims      rate  expected       a/e
       41   302  0.8268       0  0.000000    0.0007    0.0000
       42   287  0.7858       1  1.272648    0.0012  823.0059
       43   641  1.7550       0  0.000000    0.0033    0.0000
       44   281  0.7693       1  1.299822    0.0016  618.9629
    total  1511  4.1369       2  0.483455    0.0069  289.4674

    Claims: 2 counted, 0 not covered, 0 outside the study

    """

  files = Files { ..sample(), claims: sample_deaths, rates: sample_rates }
  options = "--by age --deaths --expected rates.csv"
  expect files.run("{study_of_two_years} {options}") == printed(expected)
}
