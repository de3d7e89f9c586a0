// These tests run the real main on a simulated machine.
import server/scenarios { CommandResult, run_command, start_command, write_file }
import ./end_to_end/runs { refused }

const sample_policies: [u8] = embed "../sample/policies.csv"
const sample_claims: [u8] = embed "../sample/claims.csv"
const sample_deaths: [u8] = embed "../sample/deaths.csv"
const sample_rates: [u8] = embed "../sample/rates.csv"
const sample_study = "policies.csv claims.csv --from 2023-01-01 --to 2024-12-31"
const study_of_2023 = "policies.csv claims.csv --from 2023-01-01 --to 2023-12-31"

fn with_sample(scene: fn()) {
  scenarios.run(main, autostart: false, () => {
    write_file("policies.csv", sample_policies)
    write_file("claims.csv", sample_claims)
    scene()
  })
}

test "a file that isn't UTF-8 is bad data, and is refused with its line" with scenarios {
  with_sample(() => {
    write_file("claims.csv", concat([sample_claims, [0xe9], ",2023-01-01\n"]))
    expect run_command(sample_study) == refused(1, "claims.csv:7: the line isn't UTF-8")
  })
}

test "a file with one wrong byte is read, or refused as bad data with a line" (
  is_in_claims: Bool,
  position: u16,
  new_byte: u8,
) with scenarios {
  name = if is_in_claims { "claims.csv" } else { "policies.csv" }
  var damaged = copy if is_in_claims { sample_claims } else { sample_policies }
  index = Int(position) % damaged.size
  line = damaged[..index].count(byte => byte == '\n') + 1
  damaged[index] = new_byte
  with_sample(() => {
    write_file(name, damaged)
    result = run_command(sample_study)
    if new_byte >= 0x80 {
      expect result.stderr.starts_with("exposure: {name}:{line}: ")
    }

    if result.stderr != "" {
      expect result.exit_code == 1 and result.stdout == ""
      expect result.stderr.split(':').get(2)?.to_int() is not none
    }
  })
}

test "a wrong command line or a missing file exits with 2" with scenarios {
  with_sample(() => {
    expect run_command("policies.csv claims.csv --from 2023-01-02 --to 2023-01-01")
      == refused(2, "--from is after --to (see --help)")
    expect run_command("{sample_study} --leap-day feb28 --leap-day mar1")
      == refused(2, "--leap-day was given twice (see --help)")
    expect run_command("x claims.csv --from 2023-01-01 --to 2023-01-01")
      == refused(2, `"x": no such file or folder`)
  })
}

test "a reader that goes away ends the tool with 141" with scenarios {
  with_sample(() => {
    process = start_command(sample_study)
    process.close_output()
    expect process.wait_for_exit(1m) == 141
  })
}

test "with --deaths, each claim ends its policy's cover" with scenarios {
  policies = """
    policy,birth,start,lapse,reinstatement
    A,1952-07-01,2015-01-01,2023-03-31,
    B,1952-07-01,2015-01-01,,
    C,1950-01-01,2015-01-01,2023-02-01,
    D,1940-01-01,2015-01-01,,
    E,1948-01-01,2023-05-05,2023-05-05,
    F,1947-01-01,2015-01-01,,
    """

  claims = """
    policy,date
    A,2023-03-31
    B,2023-07-01
    C,2023-02-02
    D,2022-12-31
    E,2023-05-05
    F,2024-01-01
    """

  expected = """
    Study from 2023-01-01 to 2023-12-31, by age last birthday.
    In a common year, 29 February falls on 28 February.
    Each claim is a death, which ends the cover.
    A year is 365.25 days, and a rate is claims per year.

      age  days   years  claims        rate
       70   271  0.7420       1    1.347786
       71     1  0.0027       1  365.250000
       73    31  0.0849       0    0.000000
       75     1  0.0027       1  365.250000
       76   365  0.9993       0    0.000000
    total   669  1.8316       3    1.637892

    Claims: 3 counted, 1 not covered, 2 outside the study

    """

  scenarios.run(main, autostart: false, () => {
    write_file("policies.csv", policies)
    write_file("claims.csv", claims)
    expect run_command("{study_of_2023} --deaths --by age") == CommandResult { stdout: expected }
  })
}

test "with --expected, each row is compared with the table" with scenarios {
  policies = """
    policy,birth,start,lapse,reinstatement
    A,1983-01-01,2022-07-01,,
    B,1963-01-01,2020-01-01,2023-04-01,
    """

  claims = """
    policy,date
    A,2023-02-01
    A,2023-02-01
    A,2024-06-30
    B,2023-03-31
    B,2023-04-01
    """

  rates = """
    age,policy_year,rate
    40,,0.2
    40,1,0.1
    41,,0.36525
    41,3,2
    60,,0
    99,,0.5
    """

  expected = """
    Study from 2023-01-01 to 2024-12-31, by age last birthday.
    In a common year, 29 February falls on 28 February.
    A year is 365.25 days, and a rate is claims per year.

      age  policy_year  days   years  claims      rate  expected      a/e
       40            1   181  0.4956       2  4.035912    0.0496  40.3591
       40            2   184  0.5038       0  0.000000    0.1008   0.0000
       41            2   182  0.4983       1  2.006868    0.1820   5.4945
       41            3   184  0.5038       0  0.000000    1.0075   0.0000
       60            4    90  0.2464       1  4.058333    0.0000        -
    total                821  2.2478       4  1.779537    1.3398   2.9854

    Claims: 4 counted, 1 not covered, 0 outside the study

    """

  scenarios.run(main, autostart: false, () => {
    write_file("policies.csv", policies)
    write_file("claims.csv", claims)
    write_file("rates.csv", rates)
    expect run_command("{sample_study} --expected rates.csv") == CommandResult { stdout: expected }
  })
}

test "deaths are compared with a table that has no policy years" with scenarios {
  policies = """
    policy,birth,start,lapse,reinstatement
    A,1950-01-10,2010-04-01,2024-03-15,
    B,1951-10-20,2012-06-01,2023-03-01,2023-05-01
    """

  rates = """
    age,rate
    71,0.01834567
    72,0.0205
    73,0.023
    74,0.02575
    """

  expected = """
    Study from 2023-01-01 to 2024-12-31, by age nearest birthday.
    In a common year, 29 February falls on 28 February.
    Each claim is a death, which ends the cover.
    A year is 365.25 days, and a rate is claims per year.

    calendar_year  days   years  claims      rate  expected      a/e
             2023   669  1.8316       0  0.000000    0.0410   0.0000
             2024   441  1.2074       1  0.828231    0.0276  36.2558
            total  1110  3.0390       1  0.329054    0.0686  14.5777

    Claims: 1 counted, 0 not covered, 0 outside the study

    """

  scenarios.run(main, autostart: false, () => {
    write_file("policies.csv", policies)
    write_file("claims.csv", "policy,date\nA,2024-03-15\n")
    write_file("rates.csv", rates)
    expect run_command(
      "{sample_study} --age nearest --deaths --expected rates.csv --by calendar-year"
    ) == CommandResult { stdout: expected }
  })
}

test "a missing rate is refused, with the lowest age and policy year" with scenarios {
  policies = """
    policy,birth,start,lapse,reinstatement
    A,1970-01-01,2020-01-01,,
    B,1983-01-01,2022-07-01,,
    """

  scenarios.run(main, autostart: false, () => {
    write_file("policies.csv", policies)
    write_file("claims.csv", "policy,date\n")
    write_file("rates.csv", "age,policy_year,rate\n40,1,0.001\n41,,0.002\n")
    expect run_command("{study_of_2023} --expected rates.csv --by calendar-year")
      == refused(1, "rates.csv: no rate for age 40, policy year 2")
  })
}

test "a study with no exposure needs no rates, but its table has to be there" with scenarios {
  with_sample(() => {
    command = "policies.csv claims.csv --from 2000-01-01 --to 2000-01-01 --expected rates.csv"
    expect run_command(command) == refused(2, `"rates.csv": no such file or folder`)
    write_file("rates.csv", "age,rate\n")
    expect run_command(command).stdout.contains("  0  0.0000       0     -    0.0000    -\n")
  })
}

test "the sample study of deaths prints what the README shows" with scenarios {
  expected = """
    Study from 2023-01-01 to 2024-12-31, by age last birthday.
    In a common year, 29 February falls on 28 February.
    Each claim is a death, which ends the cover.
    A year is 365.25 days, and a rate is claims per year.

      age  days   years  claims      rate  expected       a/e
       41   302  0.8268       0  0.000000    0.0007    0.0000
       42   287  0.7858       1  1.272648    0.0012  823.0059
       43   641  1.7550       0  0.000000    0.0033    0.0000
       44   281  0.7693       1  1.299822    0.0016  618.9629
    total  1511  4.1369       2  0.483455    0.0069  289.4674

    Claims: 2 counted, 0 not covered, 0 outside the study

    """

  with_sample(() => {
    write_file("claims.csv", sample_deaths)
    write_file("rates.csv", sample_rates)
    expect run_command("{sample_study} --by age --deaths --expected rates.csv")
      == CommandResult { stdout: expected }
  })
}

fn with_april_lapse(scene: fn()) {
  scenarios.run(main, autostart: false, () => {
    write_file(
      "policies.csv",
      "policy,birth,start,lapse,reinstatement\nA,1983-04-20,2020-01-01,2023-04-01,\n",
    )
    write_file("claims.csv", "policy,date\nA,2023-04-01\nA,2023-04-30\nA,2023-05-01\n")
    scene()
  })
}

test "a day of grace, and a claim on it, count in that date's group" with scenarios {
  expected = """
    Study from 2023-01-01 to 2023-12-31, by age last birthday.
    In a common year, 29 February falls on 28 February.
    Days of grace for each lapse: 30.
    A year is 365.25 days, and a rate is claims per year.

      age  days   years  claims       rate
       39   109  0.2984       1   3.350917
       40    11  0.0301       1  33.204545
    total   120  0.3285       2   6.087500

    Claims: 2 counted, 1 not covered, 0 outside the study

    """

  with_april_lapse(() => {
    expect run_command("{study_of_2023} --grace 30 --by age") == CommandResult { stdout: expected }
  })
}

test "--grace 0 gives no days of grace, and no line about them" with scenarios {
  expected = """
    Study from 2023-01-01 to 2023-12-31, by age last birthday.
    In a common year, 29 February falls on 28 February.
    A year is 365.25 days, and a rate is claims per year.

      age  days   years  claims      rate
       39    90  0.2464       0  0.000000
    total    90  0.2464       0  0.000000

    Claims: 0 counted, 3 not covered, 0 outside the study

    """

  with_april_lapse(() => {
    expect run_command("{study_of_2023} --grace 0 --by age") == CommandResult { stdout: expected }
  })
}

test "just the days of grace inside the study count, wherever the lapse is" with scenarios {
  policies = """
    policy,birth,start,lapse,reinstatement
    B,1970-01-01,2020-01-01,2022-12-20,
    C,1960-01-01,2023-06-01,2023-06-01,
    D,1950-01-01,2020-01-01,2023-12-20,
    E,1940-01-01,2020-01-01,2022-12-02,
    """

  claims = """
    policy,date
    B,2022-12-31
    B,2023-01-18
    C,2023-06-01
    D,2024-01-01
    E,2023-01-01
    """

  expected = """
    Study from 2023-01-01 to 2023-12-31, by age last birthday.
    In a common year, 29 February falls on 28 February.
    Days of grace for each lapse: 30.
    A year is 365.25 days, and a rate is claims per year.

      age  policy_year  days   years  claims       rate
       53            4    18  0.0493       1  20.291667
       63            1    30  0.0821       1  12.175000
       73            4   365  0.9993       0   0.000000
    total                413  1.1307       2   1.768765

    Claims: 2 counted, 1 not covered, 2 outside the study

    """

  scenarios.run(main, autostart: false, () => {
    write_file("policies.csv", policies)
    write_file("claims.csv", claims)
    expect run_command("{study_of_2023} --grace 30") == CommandResult { stdout: expected }
  })
}

test "a death on the last day of grace counts, and one on the next day doesn't" with scenarios {
  policies = """
    policy,birth,start,lapse,reinstatement
    F,1952-04-16,2015-01-01,2023-04-01,
    G,1950-01-01,2015-01-01,2023-04-01,
    """

  claims = """
    policy,date
    F,2023-04-30
    G,2023-05-01
    """

  rates = """
    age,rate
    70,0.02
    71,0.03
    73,0.04
    """

  expected = """
    Study from 2023-01-01 to 2023-12-31, by age last birthday.
    In a common year, 29 February falls on 28 February.
    Each claim is a death, which ends the cover.
    Days of grace for each lapse: 30.
    A year is 365.25 days, and a rate is claims per year.

      age  days   years  claims       rate  expected       a/e
       70   105  0.2875       0   0.000000    0.0057    0.0000
       71    15  0.0411       1  24.350000    0.0012  811.6667
       73   120  0.3285       0   0.000000    0.0131    0.0000
    total   240  0.6571       1   1.521875    0.0201   49.6939

    Claims: 1 counted, 1 not covered, 0 outside the study

    """

  scenarios.run(main, autostart: false, () => {
    write_file("policies.csv", policies)
    write_file("claims.csv", claims)
    write_file("rates.csv", rates)
    expect run_command("{study_of_2023} --deaths --expected rates.csv --grace 30 --by age")
      == CommandResult { stdout: expected }
  })
}

test "a day of grace needs a rate" with scenarios {
  with_april_lapse(() => {
    write_file("rates.csv", "age,rate\n39,0.001\n")
    expect run_command("{study_of_2023} --expected rates.csv --grace 30 {each("", "--trace A")}")
      == refused(1, "rates.csv: no rate for age 40, policy year 4")
  })
}

test "--grace takes only a whole number from 0 to 365" with scenarios {
  days = each("366", "-1", "1.5", "30d", "1e2", "0x1e", "99999999999999999999", "", "1 --grace 1")
  with_april_lapse(() => {
    result = run_command("{study_of_2023} --grace {days}")
    expect result.exit_code == 2 and result.stdout == ""
    expect result.stderr.starts_with("exposure: --grace ")
  })
}

test "the days of grace may have a leading zero or a plus sign" with scenarios {
  with_april_lapse(() => {
    expect run_command("{study_of_2023} --grace {each("030", "+30")}")
      == run_command("{study_of_2023} --grace 30")
  })
}

// Policy A began at 39, and has no claims.
fn with_policy_a(scene: fn()) {
  scenarios.run(main, autostart: false, () => {
    write_file(
      "policies.csv",
      "policy,birth,start,lapse,reinstatement\nA,1980-06-15,2020-03-10,,\n",
    )
    write_file("claims.csv", "policy,date\n")
    scene()
  })
}

test "a table's age is the age on each day, and not the age at entry" with scenarios {
  rates = """
    age,policy_year,rate
    39,3,0.001
    39,4,0.002
    42,3,0.01
    42,4,0.02
    43,4,0.03
    """

  expected = """
    Study from 2023-01-01 to 2023-12-31, by age last birthday.
    In a common year, 29 February falls on 28 February.
    A year is 365.25 days, and a rate is claims per year.

      age  policy_year  days   years  claims      rate  expected     a/e
       42            3    68  0.1862       0  0.000000    0.0019  0.0000
       42            4    97  0.2656       0  0.000000    0.0053  0.0000
       43            4   200  0.5476       0  0.000000    0.0164  0.0000
    total                365  0.9993       0  0.000000    0.0236  0.0000

    Claims: 0 counted, 0 not covered, 0 outside the study

    """

  with_policy_a(() => {
    write_file("rates.csv", rates)
    expect run_command("{study_of_2023} --expected rates.csv") == CommandResult { stdout: expected }
  })
}

test "a table that's restated as the README says needs the next age at entry too" with scenarios {
  entry_at_39 = "age,policy_year,rate\n41,3,0.001\n42,4,0.002\n"
  entry_at_40 = "42,3,0.001\n43,4,0.002\n"
  with_policy_a(() => {
    command = "{study_of_2023} --expected rates.csv"
    write_file("rates.csv", entry_at_39)
    expect run_command(command) == refused(1, "rates.csv: no rate for age 42, policy year 3")
    write_file("rates.csv", entry_at_39 + entry_at_40)
    expect run_command(command).stdout.contains("365  0.9993       0  0.000000    0.0018  0.0000\n")
  })
}

const ditto_refusal = "a quote looks like a ditto mark, and would hide rows inside one cell"

test "ditto marks can't hide a claim" with scenarios {
  with_policy_a(() => {
    write_file("claims.csv", "policy,date,note\nA,2023-02-01,\"\nA,2023-02-02,\"\nA,2023-02-03,y\n")
    expect run_command(study_of_2023) == refused(1, "claims.csv:2: {ditto_refusal}")
  })
}

test "ditto marks can't hide policies, even from a trace of another" with scenarios {
  policies = """
    policy,branch,birth,start,lapse,reinstatement
    A,Leeds,1980-06-15,2020-03-10,,
    B,",1970-01-01,2020-01-01,,
    C,York,1965-01-01,2020-01-01,,
    D,",1960-01-01,2020-01-01,,

    """

  with_policy_a(() => {
    write_file("policies.csv", policies.replace("\n", "\r\n"))
    expect run_command("{study_of_2023} --trace A") == refused(1, "policies.csv:3: {ditto_refusal}")
  })
}

test "an invisible character can't hide a repeated policy" with scenarios {
  (id, code) = each(("\u{feff}A", "U+FEFF"), ("A\u{200b}", "U+200B"))
  dates = ",1980-06-15,2020-03-10,,\n"
  with_policy_a(() => {
    write_file(
      "policies.csv",
      "\u{feff}policy,birth,start,lapse,reinstatement\nA{dates}{id}{dates}",
    )
    expect run_command(study_of_2023)
      == refused(1, "policies.csv:3: the id has an invisible character, {code}")
  })
}

fn near_miss(heading: Str, column: Str) -> Text {
  "the heading \"{heading}\" has to be just {column}, in lower case with no invisible characters"
}

test "a heading that's nearly policy_year can't give one year's rate to others" with scenarios {
  with_policy_a(() => {
    command = "{study_of_2023} --expected rates.csv"
    write_file("rates.csv", "age,Policy_Year,rate\n42,1,0.01\n43,1,0.03\n")
    expect run_command(command)
      == refused(1, "rates.csv:1: {near_miss("Policy_Year", "policy_year")}")
    write_file("rates.csv", "\u{feff}\u{feff}policy_year,age,rate\n1,42,0.01\n1,43,0.03\n")
    expect run_command(command)
      == refused(1, "rates.csv:1: {near_miss("\u{feff}policy_year", "policy_year")}")
  })
}

test "a heading that's nearly lapse can't leave a policy in force" with scenarios {
  with_policy_a(() => {
    write_file(
      "policies.csv",
      "policy,birth,start,lapse,reinstatement,Lapse\nA,1980-06-15,2020-03-10,,,2023-04-01\n",
    )
    expect run_command(study_of_2023) == refused(1, "policies.csv:1: {near_miss("Lapse", "lapse")}")
  })
}

test "a mainframe's line endings can't leave a file with no rows" with scenarios {
  with_policy_a(() => {
    write_file("claims.csv", "policy,date,note\u{85}A,2023-02-01,x\u{85}A,2023-03-01,y\u{85}")
    expect run_command(study_of_2023) == refused(
      1,
      "claims.csv:1: the header has U+0085, a control character or an unknown line ending",
    )
  })
}

test "odd headings, ids and notes that hide nothing are still read" with scenarios {
  policies = [
    "\u{feff}policy,birth,start, lapse ,reinstatement,\"sum\nassured\",Policy_Year,Date",
    "Zoë 1,1980-06-15,2020-03-10,,,5000,3,x\n",
  ]

  claims = [
    "policy,date,note,Note",
    "Zoë 1,2023-02-01,\"1 High St,\nLeeds\",\"\"\"\"",
    "Zoë 1,2023-03-01,\"\nsee file\",\", and\"",
    "Zoë 1,2023-07-01,a\u{200b}b,c\u{85}d",
    "Zoë 1,2023-08-01,\"\"\"\",",
  ]

  expected = """
    Study from 2023-01-01 to 2023-12-31, by age last birthday.
    In a common year, 29 February falls on 28 February.
    A year is 365.25 days, and a rate is claims per year.

      age  days   years  claims      rate
       42   165  0.4517       2  4.427273
       43   200  0.5476       2  3.652500
    total   365  0.9993       4  4.002740

    Claims: 4 counted, 0 not covered, 0 outside the study

    """

  scenarios.run(main, autostart: false, () => {
    write_file("policies.csv", policies.join("\n"))
    write_file("claims.csv", claims.join("\n"))
    expect run_command("{study_of_2023} --by age") == CommandResult { stdout: expected }
  })
}
