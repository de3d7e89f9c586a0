// These tests run the real main on a simulated machine.
import server/scenarios { CommandResult, run_command, start_command, write_file }
import ./end_to_end/runs { refused }

const sample_policies: [u8] = embed "../sample/policies.csv"
const sample_claims: [u8] = embed "../sample/claims.csv"
const sample_study = "policies.csv claims.csv --from 2023-01-01 --to 2024-12-31"
const study_of_2023 = "policies.csv claims.csv --from 2023-01-01 --to 2023-12-31"

fn with_sample(scene: fn()) {
  scenarios.run(main, autostart: false, () => {
    write_file("policies.csv", sample_policies)
    write_file("claims.csv", sample_claims)
    scene()
  })
}

test "a file that isn't UTF-8 is bad data, and is refused with its line" with scenarios {
  with_sample(() => {
    write_file("claims.csv", concat([sample_claims, [0xe9], ",2023-01-01\n"]))
    expect run_command(sample_study) == refused(1, "claims.csv:7: the line isn't UTF-8")
  })
}

test "a file with one wrong byte is read, or refused as bad data with a line" (
  is_in_claims: Bool,
  position: u16,
  new_byte: u8,
) with scenarios {
  name = if is_in_claims { "claims.csv" } else { "policies.csv" }
  var damaged = copy if is_in_claims { sample_claims } else { sample_policies }
  index = Int(position) % damaged.size
  line = damaged[..index].count(byte => byte == '\n') + 1
  damaged[index] = new_byte
  with_sample(() => {
    write_file(name, damaged)
    result = run_command(sample_study)
    if new_byte >= 0x80 {
      expect result.stderr.starts_with("exposure: {name}:{line}: ")
    }

    if result.stderr != "" {
      expect result.exit_code == 1 and result.stdout == ""
      expect result.stderr.split(':').get(2)?.to_int() is not none
    }
  })
}

test "a wrong command line or a missing file exits with 2" with scenarios {
  with_sample(() => {
    expect run_command("policies.csv claims.csv --from 2023-01-02 --to 2023-01-01")
      == refused(2, "--from is after --to (see --help)")
    expect run_command("{sample_study} --leap-day feb28 --leap-day mar1")
      == refused(2, "--leap-day was given twice (see --help)")
    expect run_command("x claims.csv --from 2023-01-01 --to 2023-01-01")
      == refused(2, `"x": no such file or folder`)
  })
}

test "a reader that goes away ends the tool with 141" with scenarios {
  with_sample(() => {
    process = start_command(sample_study)
    process.close_output()
    expect process.wait_for_exit(1m) == 141
  })
}

// Policy A began at 39, and has no claims.
fn with_policy_a(scene: fn()) {
  scenarios.run(main, autostart: false, () => {
    write_file(
      "policies.csv",
      "policy,birth,start,lapse,reinstatement\nA,1980-06-15,2020-03-10,,\n",
    )
    write_file("claims.csv", "policy,date\n")
    scene()
  })
}

const ditto_refusal = "a quote looks like a ditto mark, and would hide rows inside one cell"

test "ditto marks can't hide a claim" with scenarios {
  with_policy_a(() => {
    write_file("claims.csv", "policy,date,note\nA,2023-02-01,\"\nA,2023-02-02,\"\nA,2023-02-03,y\n")
    expect run_command(study_of_2023) == refused(1, "claims.csv:2: {ditto_refusal}")
  })
}

test "ditto marks can't hide policies, even from a trace of another" with scenarios {
  policies = """
    policy,branch,birth,start,lapse,reinstatement
    A,Leeds,1980-06-15,2020-03-10,,
    B,",1970-01-01,2020-01-01,,
    C,York,1965-01-01,2020-01-01,,
    D,",1960-01-01,2020-01-01,,

    """

  with_policy_a(() => {
    write_file("policies.csv", policies.replace("\n", "\r\n"))
    expect run_command("{study_of_2023} --trace A") == refused(1, "policies.csv:3: {ditto_refusal}")
  })
}

test "an invisible character can't hide a repeated policy" with scenarios {
  (id, code) = each(("\u{feff}A", "U+FEFF"), ("A\u{200b}", "U+200B"))
  dates = ",1980-06-15,2020-03-10,,\n"
  with_policy_a(() => {
    write_file(
      "policies.csv",
      "\u{feff}policy,birth,start,lapse,reinstatement\nA{dates}{id}{dates}",
    )
    expect run_command(study_of_2023)
      == refused(1, "policies.csv:3: the id has an invisible character, {code}")
  })
}

fn near_miss(heading: Str, column: Str) -> Text {
  "the heading \"{heading}\" has to be just {column}, in lower case with no invisible characters"
}

test "a heading that's nearly policy_year can't give one year's rate to others" with scenarios {
  with_policy_a(() => {
    command = "{study_of_2023} --expected rates.csv"
    write_file("rates.csv", "age,Policy_Year,rate\n42,1,0.01\n43,1,0.03\n")
    expect run_command(command)
      == refused(1, "rates.csv:1: {near_miss("Policy_Year", "policy_year")}")
    write_file("rates.csv", "\u{feff}\u{feff}policy_year,age,rate\n1,42,0.01\n1,43,0.03\n")
    expect run_command(command)
      == refused(1, "rates.csv:1: {near_miss("\u{feff}policy_year", "policy_year")}")
  })
}

test "a heading that's nearly lapse can't leave a policy in force" with scenarios {
  with_policy_a(() => {
    write_file(
      "policies.csv",
      "policy,birth,start,lapse,reinstatement,Lapse\nA,1980-06-15,2020-03-10,,,2023-04-01\n",
    )
    expect run_command(study_of_2023) == refused(1, "policies.csv:1: {near_miss("Lapse", "lapse")}")
  })
}

test "a mainframe's line endings can't leave a file with no rows" with scenarios {
  with_policy_a(() => {
    write_file("claims.csv", "policy,date,note\u{85}A,2023-02-01,x\u{85}A,2023-03-01,y\u{85}")
    expect run_command(study_of_2023) == refused(
      1,
      "claims.csv:1: the header has U+0085, a control character or an unknown line ending",
    )
  })
}

test "odd headings, ids and notes that hide nothing are still read" with scenarios {
  policies = [
    "\u{feff}policy,birth,start, lapse ,reinstatement,\"sum\nassured\",Policy_Year,Date",
    "Zoë 1,1980-06-15,2020-03-10,,,5000,3,x\n",
  ]

  claims = [
    "policy,date,note,Note",
    "Zoë 1,2023-02-01,\"1 High St,\nLeeds\",\"\"\"\"",
    "Zoë 1,2023-03-01,\"\nsee file\",\", and\"",
    "Zoë 1,2023-07-01,a\u{200b}b,c\u{85}d",
    "Zoë 1,2023-08-01,\"\"\"\",",
  ]

  expected = """
    Study from 2023-01-01 to 2023-12-31, by age last birthday.
    In a common year, 29 February falls on 28 February.
    A year is 365.25 days, and a rate is claims per year.

      age  days   years  claims      rate
       42   165  0.4517       2  4.427273
       43   200  0.5476       2  3.652500
    total   365  0.9993       4  4.002740

    Claims: 4 counted, 0 not covered, 0 outside the study

    """

  scenarios.run(main, autostart: false, () => {
    write_file("policies.csv", policies.join("\n"))
    write_file("claims.csv", claims.join("\n"))
    expect run_command("{study_of_2023} --by age") == CommandResult { stdout: expected }
  })
}
