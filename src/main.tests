// These tests run the real main on a simulated machine.
import server/scenarios { CommandResult, run_command, start_command, write_file }
import ./end_to_end/runs { refused }

const sample_policies: [u8] = embed "../sample/policies.csv"
const sample_claims: [u8] = embed "../sample/claims.csv"
const sample_study = "policies.csv claims.csv --from 2023-01-01 --to 2024-12-31"
const study_of_2023 = "policies.csv claims.csv --from 2023-01-01 --to 2023-12-31"

fn with_sample(scene: fn()) {
  scenarios.run(main, autostart: false, () => {
    write_file("policies.csv", sample_policies)
    write_file("claims.csv", sample_claims)
    scene()
  })
}

test "a file that isn't UTF-8 is bad data, and is refused with its line" with scenarios {
  with_sample(() => {
    write_file("claims.csv", concat([sample_claims, [0xe9], ",2023-01-01\n"]))
    expect run_command(sample_study) == refused(1, "claims.csv:7: the line isn't UTF-8")
  })
}

test "a file with one wrong byte is read, or refused as bad data with a line" (
  is_in_claims: Bool,
  position: u16,
  new_byte: u8,
) with scenarios {
  name = if is_in_claims { "claims.csv" } else { "policies.csv" }
  var damaged = copy if is_in_claims { sample_claims } else { sample_policies }
  index = Int(position) % damaged.size
  line = damaged[..index].count(byte => byte == '\n') + 1
  damaged[index] = new_byte
  with_sample(() => {
    write_file(name, damaged)
    result = run_command(sample_study)
    if new_byte >= 0x80 {
      expect result.stderr.starts_with("exposure: {name}:{line}: ")
    }

    if result.stderr != "" {
      expect result.exit_code == 1 and result.stdout == ""
      expect result.stderr.split(':').get(2)?.to_int() is not none
    }
  })
}

test "a wrong command line or a missing file exits with 2" with scenarios {
  with_sample(() => {
    expect run_command("policies.csv claims.csv --from 2023-01-02 --to 2023-01-01")
      == refused(2, "--from is after --to (see --help)")
    expect run_command("{sample_study} --leap-day feb28 --leap-day mar1")
      == refused(2, "--leap-day was given twice (see --help)")
    expect run_command("x claims.csv --from 2023-01-01 --to 2023-01-01")
      == refused(2, `"x": no such file or folder`)
  })
}

test "a reader that goes away ends the tool with 141" with scenarios {
  with_sample(() => {
    process = start_command(sample_study)
    process.close_output()
    expect process.wait_for_exit(1m) == 141
  })
}

fn with_april_lapse(scene: fn()) {
  scenarios.run(main, autostart: false, () => {
    write_file(
      "policies.csv",
      "policy,birth,start,lapse,reinstatement\nA,1983-04-20,2020-01-01,2023-04-01,\n",
    )
    write_file("claims.csv", "policy,date\nA,2023-04-01\nA,2023-04-30\nA,2023-05-01\n")
    scene()
  })
}

test "a day of grace, and a claim on it, count in that date's group" with scenarios {
  expected = """
    Study from 2023-01-01 to 2023-12-31, by age last birthday.
    In a common year, 29 February falls on 28 February.
    Days of grace for each lapse: 30.
    A year is 365.25 days, and a rate is claims per year.

      age  days   years  claims       rate
       39   109  0.2984       1   3.350917
       40    11  0.0301       1  33.204545
    total   120  0.3285       2   6.087500

    Claims: 2 counted, 1 not covered, 0 outside the study

    """

  with_april_lapse(() => {
    expect run_command("{study_of_2023} --grace 30 --by age") == CommandResult { stdout: expected }
  })
}

test "--grace 0 gives no days of grace, and no line about them" with scenarios {
  expected = """
    Study from 2023-01-01 to 2023-12-31, by age last birthday.
    In a common year, 29 February falls on 28 February.
    A year is 365.25 days, and a rate is claims per year.

      age  days   years  claims      rate
       39    90  0.2464       0  0.000000
    total    90  0.2464       0  0.000000

    Claims: 0 counted, 3 not covered, 0 outside the study

    """

  with_april_lapse(() => {
    expect run_command("{study_of_2023} --grace 0 --by age") == CommandResult { stdout: expected }
  })
}

test "just the days of grace inside the study count, wherever the lapse is" with scenarios {
  policies = """
    policy,birth,start,lapse,reinstatement
    B,1970-01-01,2020-01-01,2022-12-20,
    C,1960-01-01,2023-06-01,2023-06-01,
    D,1950-01-01,2020-01-01,2023-12-20,
    E,1940-01-01,2020-01-01,2022-12-02,
    """

  claims = """
    policy,date
    B,2022-12-31
    B,2023-01-18
    C,2023-06-01
    D,2024-01-01
    E,2023-01-01
    """

  expected = """
    Study from 2023-01-01 to 2023-12-31, by age last birthday.
    In a common year, 29 February falls on 28 February.
    Days of grace for each lapse: 30.
    A year is 365.25 days, and a rate is claims per year.

      age  policy_year  days   years  claims       rate
       53            4    18  0.0493       1  20.291667
       63            1    30  0.0821       1  12.175000
       73            4   365  0.9993       0   0.000000
    total                413  1.1307       2   1.768765

    Claims: 2 counted, 1 not covered, 2 outside the study

    """

  scenarios.run(main, autostart: false, () => {
    write_file("policies.csv", policies)
    write_file("claims.csv", claims)
    expect run_command("{study_of_2023} --grace 30") == CommandResult { stdout: expected }
  })
}

test "a death on the last day of grace counts, and one on the next day doesn't" with scenarios {
  policies = """
    policy,birth,start,lapse,reinstatement
    F,1952-04-16,2015-01-01,2023-04-01,
    G,1950-01-01,2015-01-01,2023-04-01,
    """

  claims = """
    policy,date
    F,2023-04-30
    G,2023-05-01
    """

  rates = """
    age,rate
    70,0.02
    71,0.03
    73,0.04
    """

  expected = """
    Study from 2023-01-01 to 2023-12-31, by age last birthday.
    In a common year, 29 February falls on 28 February.
    Each claim is a death, which ends the cover.
    Days of grace for each lapse: 30.
    A year is 365.25 days, and a rate is claims per year.

      age  days   years  claims       rate  expected       a/e
       70   105  0.2875       0   0.000000    0.0057    0.0000
       71    15  0.0411       1  24.350000    0.0012  811.6667
       73   120  0.3285       0   0.000000    0.0131    0.0000
    total   240  0.6571       1   1.521875    0.0201   49.6939

    Claims: 1 counted, 1 not covered, 0 outside the study

    """

  scenarios.run(main, autostart: false, () => {
    write_file("policies.csv", policies)
    write_file("claims.csv", claims)
    write_file("rates.csv", rates)
    expect run_command("{study_of_2023} --deaths --expected rates.csv --grace 30 --by age")
      == CommandResult { stdout: expected }
  })
}

test "a day of grace needs a rate" with scenarios {
  with_april_lapse(() => {
    write_file("rates.csv", "age,rate\n39,0.001\n")
    expect run_command("{study_of_2023} --expected rates.csv --grace 30 {each("", "--trace A")}")
      == refused(1, "rates.csv: no rate for age 40, policy year 4")
  })
}

test "--grace takes only a whole number from 0 to 365" with scenarios {
  days = each("366", "-1", "1.5", "30d", "1e2", "0x1e", "99999999999999999999", "", "1 --grace 1")
  with_april_lapse(() => {
    result = run_command("{study_of_2023} --grace {days}")
    expect result.exit_code == 2 and result.stdout == ""
    expect result.stderr.starts_with("exposure: --grace ")
  })
}

test "the days of grace may have a leading zero or a plus sign" with scenarios {
  with_april_lapse(() => {
    expect run_command("{study_of_2023} --grace {each("030", "+30")}")
      == run_command("{study_of_2023} --grace 30")
  })
}

// Policy A began at 39, and has no claims.
fn with_policy_a(scene: fn()) {
  scenarios.run(main, autostart: false, () => {
    write_file(
      "policies.csv",
      "policy,birth,start,lapse,reinstatement\nA,1980-06-15,2020-03-10,,\n",
    )
    write_file("claims.csv", "policy,date\n")
    scene()
  })
}

const ditto_refusal = "a quote looks like a ditto mark, and would hide rows inside one cell"

test "ditto marks can't hide a claim" with scenarios {
  with_policy_a(() => {
    write_file("claims.csv", "policy,date,note\nA,2023-02-01,\"\nA,2023-02-02,\"\nA,2023-02-03,y\n")
    expect run_command(study_of_2023) == refused(1, "claims.csv:2: {ditto_refusal}")
  })
}

test "ditto marks can't hide policies, even from a trace of another" with scenarios {
  policies = """
    policy,branch,birth,start,lapse,reinstatement
    A,Leeds,1980-06-15,2020-03-10,,
    B,",1970-01-01,2020-01-01,,
    C,York,1965-01-01,2020-01-01,,
    D,",1960-01-01,2020-01-01,,

    """

  with_policy_a(() => {
    write_file("policies.csv", policies.replace("\n", "\r\n"))
    expect run_command("{study_of_2023} --trace A") == refused(1, "policies.csv:3: {ditto_refusal}")
  })
}

test "an invisible character can't hide a repeated policy" with scenarios {
  (id, code) = each(("\u{feff}A", "U+FEFF"), ("A\u{200b}", "U+200B"))
  dates = ",1980-06-15,2020-03-10,,\n"
  with_policy_a(() => {
    write_file(
      "policies.csv",
      "\u{feff}policy,birth,start,lapse,reinstatement\nA{dates}{id}{dates}",
    )
    expect run_command(study_of_2023)
      == refused(1, "policies.csv:3: the id has an invisible character, {code}")
  })
}

fn near_miss(heading: Str, column: Str) -> Text {
  "the heading \"{heading}\" has to be just {column}, in lower case with no invisible characters"
}

test "a heading that's nearly policy_year can't give one year's rate to others" with scenarios {
  with_policy_a(() => {
    command = "{study_of_2023} --expected rates.csv"
    write_file("rates.csv", "age,Policy_Year,rate\n42,1,0.01\n43,1,0.03\n")
    expect run_command(command)
      == refused(1, "rates.csv:1: {near_miss("Policy_Year", "policy_year")}")
    write_file("rates.csv", "\u{feff}\u{feff}policy_year,age,rate\n1,42,0.01\n1,43,0.03\n")
    expect run_command(command)
      == refused(1, "rates.csv:1: {near_miss("\u{feff}policy_year", "policy_year")}")
  })
}

test "a heading that's nearly lapse can't leave a policy in force" with scenarios {
  with_policy_a(() => {
    write_file(
      "policies.csv",
      "policy,birth,start,lapse,reinstatement,Lapse\nA,1980-06-15,2020-03-10,,,2023-04-01\n",
    )
    expect run_command(study_of_2023) == refused(1, "policies.csv:1: {near_miss("Lapse", "lapse")}")
  })
}

test "a mainframe's line endings can't leave a file with no rows" with scenarios {
  with_policy_a(() => {
    write_file("claims.csv", "policy,date,note\u{85}A,2023-02-01,x\u{85}A,2023-03-01,y\u{85}")
    expect run_command(study_of_2023) == refused(
      1,
      "claims.csv:1: the header has U+0085, a control character or an unknown line ending",
    )
  })
}

test "odd headings, ids and notes that hide nothing are still read" with scenarios {
  policies = [
    "\u{feff}policy,birth,start, lapse ,reinstatement,\"sum\nassured\",Policy_Year,Date",
    "Zoë 1,1980-06-15,2020-03-10,,,5000,3,x\n",
  ]

  claims = [
    "policy,date,note,Note",
    "Zoë 1,2023-02-01,\"1 High St,\nLeeds\",\"\"\"\"",
    "Zoë 1,2023-03-01,\"\nsee file\",\", and\"",
    "Zoë 1,2023-07-01,a\u{200b}b,c\u{85}d",
    "Zoë 1,2023-08-01,\"\"\"\",",
  ]

  expected = """
    Study from 2023-01-01 to 2023-12-31, by age last birthday.
    In a common year, 29 February falls on 28 February.
    A year is 365.25 days, and a rate is claims per year.

      age  days   years  claims      rate
       42   165  0.4517       2  4.427273
       43   200  0.5476       2  3.652500
    total   365  0.9993       4  4.002740

    Claims: 4 counted, 0 not covered, 0 outside the study

    """

  scenarios.run(main, autostart: false, () => {
    write_file("policies.csv", policies.join("\n"))
    write_file("claims.csv", claims.join("\n"))
    expect run_command("{study_of_2023} --by age") == CommandResult { stdout: expected }
  })
}
