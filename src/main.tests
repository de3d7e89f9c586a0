// The command line and its exit codes. end_to_end/ has the command's other tests, by topic.
import server/scenarios { start_command }
import ./end_to_end/runs { refused, sample, study_of_two_years }

test "a wrong command line or a missing file exits with 2" with scenarios {
  expect sample().run("policies.csv claims.csv --from 2023-01-02 --to 2023-01-01")
    == refused(2, "--from is after --to (see --help)")
  expect sample().run("{study_of_two_years} --leap-day feb28 --leap-day mar1")
    == refused(2, "--leap-day was given twice (see --help)")
  expect sample().run("x claims.csv --from 2023-01-01 --to 2023-01-01")
    == refused(2, `"x": no such file or folder`)
}

test "a reader that goes away ends the tool with 141" with scenarios {
  sample().on_machine(() => {
    process = start_command(study_of_two_years)
    process.close_output()
    expect process.wait_for_exit(1m) == 141
  })
}
