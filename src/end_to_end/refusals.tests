// What a user sees of bad data. The tests beside book.stet and rates.stet have each reason for it,
// and input.tests has the files that are oddly written.
import server/scenarios
import ./runs {
  Files, policies_header, policy_a, refused, sample, study_of_2023, study_of_two_years,
}

test "bad data is refused with its file and line, and prints no figures" with scenarios {
  claims = "policy,date\nP1,2023-01-01\nP9,2023-01-01\n"
  expect Files { ..sample(), claims }.run(study_of_two_years)
    == refused(1, `claims.csv:3: policy "P9" isn't in the file of policies`)
  expect Files { policies: "policy,birth,start\n", claims }.run(study_of_two_years)
    == refused(1, "policies.csv:1: the header has no column called lapse")
}

test "a trace is refused for bad data about any other policy" with scenarios {
  command = "{study_of_two_years} --trace P1"
  claims = concat([sample().claims, "P3,2023-02-29\n"])
  expect Files { ..sample(), claims }.run(command)
    == refused(1, `claims.csv:7: date needs a real date, as YYYY-MM-DD, but has "2023-02-29"`)
  policies = concat([sample().policies, "P4,2001-01-01,2000-01-01,,\n"])
  expect Files { policies, claims }.run(command)
    == refused(1, "policies.csv:5: the policy starts before the birth")
}

test "a second death is refused with its line" with scenarios {
  policies = policies_header + "A,1950-01-01,2015-01-01,,\n"
  claims = "policy,date\nA,2023-03-01\nA,2023-03-01\n"
  expect Files { policies, claims }.run("{study_of_2023} --deaths")
    == refused(1, "claims.csv:3: the policy already has a death, on 2023-03-01")
}

test "a death before the start is refused with its line" with scenarios {
  files = Files { policies: policy_a, claims: "policy,date\nA,2020-03-09\n" }
  expect files.run("{study_of_2023} --deaths")
    == refused(1, "claims.csv:2: the death is before the policy's start, on 2020-03-10")
}

test "a death before a reinstatement is refused, even outside the study" with scenarios {
  policies = """
    policy,birth,start,lapse,reinstatement
    A,1950-01-01,2015-01-01,,
    B,1950-01-01,2015-01-01,2020-01-01,2020-06-01
    """

  claims = "policy,date\nA,2023-03-01\nB,2020-05-31\n"
  expect Files { policies, claims }.run("{study_of_2023} --deaths")
    == refused(1, "claims.csv:3: the death is before a reinstatement, on 2020-06-01")
}

test "a death on a day of grace is still refused if it's before a reinstatement" with scenarios {
  files = Files { ..sample(), claims: "policy,date\nP2,2023-04-10\n" }
  expect files.run("{study_of_two_years} --deaths --grace {each(30, 365)}")
    == refused(1, "claims.csv:2: the death is before a reinstatement, on 2023-07-01")
}

test "a repeated rate is refused, even if the study doesn't need it" with scenarios {
  rates = """
    age,policy_year,rate
    40,,0.001
    90,1,0.1
    90,,0.2
    90,1,0.1
    """

  policies = policies_header + "A,1983-01-01,2022-07-01,,\n"
  expect Files { policies, rates }.run("{study_of_2023} --expected rates.csv")
    == refused(1, "rates.csv:5: age 90, policy year 1 is on an earlier line too")
}
