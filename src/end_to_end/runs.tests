// Runs the real main on a simulated machine, for the tests of the whole command.
import server/scenarios { CommandResult, run_command, write_file }
import /src/main

pub const study_of_2023 = "policies.csv claims.csv --from 2023-01-01 --to 2023-12-31"
pub const study_of_two_years = "policies.csv claims.csv --from 2023-01-01 --to 2024-12-31"

pub const policies_header = "policy,birth,start,lapse,reinstatement\n"

// This policy began at 39, and turns 43 in 2023.
pub const policy_a = "policy,birth,start,lapse,reinstatement\nA,1980-06-15,2020-03-10,,\n"

// What's in policies.csv, claims.csv and rates.csv.
pub data Files { policies: [u8], claims: [u8] = "policy,date\n", rates: [u8]? = none }

const sample_policies: [u8] = embed "../../sample/policies.csv"
const sample_claims: [u8] = embed "../../sample/claims.csv"

pub fn sample() -> Files { Files { policies: sample_policies, claims: sample_claims } }

// Plays the scene on a new machine that has just these files.
pub fn Files.on_machine(self, scene: fn()) {
  scenarios.run(main.main, autostart: false, () => {
    write_file("policies.csv", @policies)
    write_file("claims.csv", @claims)
    if @rates is some(rates) { write_file("rates.csv", rates) }
    scene()
  })
}

pub fn Files.run(self, arguments: Str) -> CommandResult {
  var result: CommandResult? = none
  @on_machine(() => { result = run_command(arguments) })
  result else panic("the scene has run")
}

pub fn printed(stdout: Str) -> CommandResult { CommandResult { stdout } }

pub fn refused(exit_code: Int, message: Str) -> CommandResult {
  CommandResult { exit_code, stderr: "exposure: {message}\n" }
}
