// What --trace prints, alone and with the other options.
import server/scenarios
import ./runs { Files, policy_a, printed, refused, sample, study_of_2023, study_of_two_years }

test "a trace shows one policy's slices and claims" with scenarios {
  expected = """
    Study from 2023-01-01 to 2024-12-31, by age last birthday.
    In a common year, 29 February falls on 28 February.

    Policy P2: born 1980-02-29, started 2021-09-01
    Lapsed 2023-04-01, reinstated 2023-07-01
    Lapsed 2024-10-01

          from          to  age  policy_year  calendar_year  days
    2023-01-01  2023-02-27   42            2           2023    58
    2023-02-28  2023-03-31   43            2           2023    32
    2023-07-01  2023-08-31   43            2           2023    62
    2023-09-01  2023-12-31   43            3           2023   122
    2024-01-01  2024-02-28   43            3           2024    59
    2024-02-29  2024-08-31   44            3           2024   185
    2024-09-01  2024-09-30   44            4           2024    30
         total                                                548

    Claim on 2023-02-28: counted at age 43, policy year 2
    Claim on 2023-05-20: not covered

    """

  expect sample().run("{study_of_two_years} --trace P2") == printed(expected)
  expect sample()
    .run("{study_of_two_years} --trace P2 --leap-day mar1").stdout
    .contains("Claim on 2023-02-28: counted at age 42, policy year 2\n")
  expect sample()
    .run("{study_of_two_years} --trace P1").stdout
    .contains("Claim on 2022-08-19: outside the study\n")
}

test "a trace shows an id as it's written, but for control characters" with scenarios {
  policies = concat([sample().policies, "é\u{1b}c,2000-01-01,2020-01-01,,\n"])
  expect Files { ..sample(), policies }.run("{study_of_two_years} --trace é\u{1b}c").stdout
    .contains("\nPolicy é\u{fffd}c: born 2000-01-01, started 2020-01-01\n")
}

test "a trace needs a policy that exists, and no --by" with scenarios {
  expect sample().run("{study_of_two_years} --trace P9")
    == refused(2, `there's no policy "P9" in policies.csv`)
  expect sample().run("{study_of_two_years} --trace P1 --by age")
    == refused(2, "--trace shows every slice, so it doesn't take --by (see --help)")
}

test "a trace's id has to be in the same case as the policy's" with scenarios {
  expect Files { policies: policy_a }.run("{study_of_2023} --trace a")
    == refused(2, `there's no policy "a" in policies.csv`)
}

test "a trace has the days of grace in its slices, and the history as it's listed" with scenarios {
  policies = """
    policy,birth,start,lapse,reinstatement
    L,1980-02-29,2021-09-01,2023-02-15;2023-12-20,2023-07-01
    """

  claims = """
    policy,date
    L,2023-03-01
    L,2023-03-18
    L,2024-01-19
    L,2024-01-20
    """

  expected = """
    Study from 2023-01-01 to 2024-12-31, by age last birthday.
    In a common year, 29 February falls on 1 March.
    Days of grace for each lapse: 31.

    Policy L: born 1980-02-29, started 2021-09-01
    Lapsed 2023-02-15, reinstated 2023-07-01
    Lapsed 2023-12-20

          from          to  age  policy_year  calendar_year  days
    2023-01-01  2023-02-28   42            2           2023    59
    2023-03-01  2023-03-17   43            2           2023    17
    2023-07-01  2023-08-31   43            2           2023    62
    2023-09-01  2023-12-31   43            3           2023   122
    2024-01-01  2024-01-19   43            3           2024    19
         total                                                279

    Claim on 2023-03-01: counted at age 43, policy year 2
    Claim on 2023-03-18: not covered
    Claim on 2024-01-19: counted at age 43, policy year 3
    Claim on 2024-01-20: not covered

    """

  options = "--leap-day mar1 --grace 31 --trace L"
  expect Files { policies, claims }.run("{study_of_two_years} {options}") == printed(expected)
}

test "a trace shows what each slice expects, and the history as it's listed" with scenarios {
  policies = """
    policy,birth,start,lapse,reinstatement
    L,1944-02-29,2022-09-01,2023-04-01;2024-05-01,2023-07-01
    Z,1990-01-01,2020-01-01,,
    """

  rates = """
    age,policy_year,rate
    78,1,0.02
    79,1,0.025
    79,,0.05
    80,,0.06
    """

  expected = """
    Study from 2023-01-01 to 2024-12-31, by age last birthday.
    In a common year, 29 February falls on 1 March.
    Each claim is a death, which ends the cover.

    Policy L: born 1944-02-29, started 2022-09-01
    Lapsed 2023-04-01, reinstated 2023-07-01
    Lapsed 2024-05-01

          from          to  age  policy_year  calendar_year  days  expected
    2023-01-01  2023-02-28   78            1           2023    59    0.0032
    2023-03-01  2023-03-31   79            1           2023    31    0.0021
    2023-07-01  2023-08-31   79            1           2023    62    0.0042
    2023-09-01  2023-12-31   79            2           2023   122    0.0167
    2024-01-01  2024-02-28   79            2           2024    59    0.0081
    2024-02-29  2024-02-29   80            2           2024     1    0.0002
         total                                                334    0.0345

    Claim on 2024-02-29: counted at age 80, policy year 2

    """

  files = Files { policies, claims: "policy,date\nL,2024-02-29\n", rates }
  expect files.run("{study_of_two_years} --leap-day mar1 --deaths --expected rates.csv --trace L")
    == printed(expected)
}

test "a trace takes deaths, grace and a table together" with scenarios {
  policies = """
    policy,birth,start,lapse,reinstatement
    G,1950-05-10,2015-01-01,2023-04-01;2023-09-01,2023-04-20
    """

  expected = """
    Study from 2023-01-01 to 2023-12-31, by age last birthday.
    In a common year, 29 February falls on 28 February.
    Each claim is a death, which ends the cover.
    Days of grace for each lapse: 30.

    Policy G: born 1950-05-10, started 2015-01-01
    Lapsed 2023-04-01, reinstated 2023-04-20
    Lapsed 2023-09-01

          from          to  age  policy_year  calendar_year  days  expected
    2023-01-01  2023-05-09   72            9           2023   129    0.0071
    2023-05-10  2023-09-10   73            9           2023   124    0.0102
         total                                                253    0.0172

    Claim on 2023-09-10: counted at age 73, policy year 9

    """

  rates = "age,policy_year,rate\n72,,0.02\n73,9,0.03\n"
  files = Files { policies, claims: "policy,date\nG,2023-09-10\n", rates }
  expect files.run("{study_of_2023} --deaths --expected rates.csv --grace 30 --trace G")
    == printed(expected)
}

test "a trace with no slices expects nothing, and needs no rates" with scenarios {
  policies = """
    policy,birth,start,lapse,reinstatement
    D,1940-01-01,2015-01-01,,
    A,1980-06-15,2020-03-10,,
    """

  expected = """
    Study from 2023-01-01 to 2023-12-31, by age last birthday.
    In a common year, 29 February falls on 28 February.
    Each claim is a death, which ends the cover.

    Policy D: born 1940-01-01, started 2015-01-01

     from  to  age  policy_year  calendar_year  days  expected
    total                                          0    0.0000

    Claim on 2022-12-31: outside the study

    """

  files = Files { policies, claims: "policy,date\nD,2022-12-31\n", rates: "age,rate\n" }
  expect files.run("{study_of_2023} --deaths --expected rates.csv --trace D") == printed(expected)
}

test "a trace needs every rate for its own policy, and checks the whole table" with scenarios {
  command = "{study_of_two_years} --trace P2 --expected rates.csv"
  expect Files { ..sample(), rates: "age,policy_year,rate\n42,,0.1\n43,2,0.1\n" }.run(command)
    == refused(1, "rates.csv: no rate for age 43, policy year 3")
  rates = "age,rate\n42,0.1\n43,0.1\n44,0.1\n"
  expect Files { ..sample(), rates }.run(command).exit_code == 0
  expect Files { ..sample(), rates: rates + "old,0.1\n" }.run(command)
    == refused(1, `rates.csv:5: age needs a whole number from 0, but has "old"`)
}

test "a trace names its own lowest missing rate, and not another policy's" with scenarios {
  policies = """
    policy,birth,start,lapse,reinstatement
    Y,2000-01-01,2020-01-01,,
    A,1980-06-15,2020-03-10,,
    """

  files = Files { policies, rates: "age,policy_year,rate\n42,3,0.01\n" }
  expect files.run("{study_of_2023} --expected rates.csv --trace A")
    == refused(1, "rates.csv: no rate for age 42, policy year 4")
}
