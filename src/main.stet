// The command line. This is the only module that reads files or prints.
import cli
import io
import system
import time { Date }
import ./book { Book }
import ./calendar { LeapDay, Period }
import ./expected { MissingRate }
import ./groups { AgeBasis, Conventions }
import ./input
import ./policies { Grace }
import ./rates { RateTable }
import ./report
import ./slices { Study }
import ./totals { Dimension }

// Prints exposure and claim rates for a book of insurance policies.
data Options {
  policies: cli.File,          // CSV with the columns policy, birth, start, lapse and reinstatement
  claims: cli.File,            // CSV with the columns policy and date
  from: Date,                  // the study's first day, as YYYY-MM-DD
  to: Date,                    // the study's last day, which is included
  age: AgeBasis = :last,       // which birthday gives the age
  leap_day: LeapDay = :feb28,  // where 29 February falls in a common year
  by: List<Dimension>,         // what to split the rows by; without this, age and policy year
  deaths: Bool,                // treat each claim as the customer's death, which ends the cover
  grace: Grace = 0,            // days of cover for each lapse, from its own date
  expected: cli.File?,         // CSV of the rates to expect, by age and optionally policy_year
  trace: Text?,                // print this policy's slices and claims, in place of the totals
}
  where from <= to, "--from is after --to",
    trace is none or by.is_empty(), "--trace shows every slice, so it doesn't take --by"

Options is cli.Cli {
  policies as "POLICIES",
  claims as "CLAIMS",
  from as "--from DATE",
  to as "--to DATE",
  age as "--age",
  leap_day as "--leap-day",
  by as "--by",
  grace as "--grace DAYS",
  expected as "--expected TABLE"
}

// The ways that a run can fail. Each one holds the message for the user.
type Failure = bad_data(Text) | unknown_policy(Text) | read_failed(Text) | write_failed(Text)

fn Options.study(self, take rate_table: RateTable?) -> Study {
  Study {
    window: Period { first: @from.day_number(), last: @to.day_number() },
    conventions: Conventions { age_basis: @age, leap_day: @leap_day },
    grace: @grace,
    rate_table,
  }
}

fn Options.dimensions(self) -> List<Dimension> {
  if @by.is_empty() { [:age, :policy_year] } else { Set.of(@by).keys() }
}

fn read_file(file: cli.File) -> List<u8> {
  io.read(file.path()) catch e { fail Failure.read_failed("{e}") }
}

fn bad_line(file: cli.File, bad: input.BadLine) -> Failure {
  :bad_data("{file.text()}:{bad.line}: {bad.problem.message()}")
}

fn read_book(policies: cli.File, claims: cli.File, claims_are_deaths: Bool) -> Book {
  var business = book.read_policies(
    read_file(policies),
    claims_are_deaths,
  ) catch input.BadLine(bad) {
    fail bad_line(policies, bad)
  }

  business.read_claims(read_file(claims)) catch input.BadLine(bad) { fail bad_line(claims, bad) }
  business
}

fn read_table(file: cli.File) -> RateTable {
  rates.read_table(read_file(file)) catch input.BadLine(bad) { fail bad_line(file, bad) }
}

fn answer(options: Options, study: Study, business: Book) -> Text {
  if options.trace is some(id) {
    policy = business.find(id)
      else fail Failure.unknown_policy("there's no policy \"{id}\" in {options.policies.text()}")
    return report.of_policy(study, business.claims_are_deaths, id, policy)
  }

  dimensions = options.dimensions()
  sums = totals.add_up(study, business.policies, dimensions)
  report.of_totals(study, business.claims_are_deaths, dimensions, sums)
}

fn run(options: Options) {
  business = read_book(options.policies, options.claims, options.deaths)
  study = options.study(if options.expected is some(file) { read_table(file) } else { none })
  output = answer(options, study, business) catch MissingRate { age, policy_year } {
    file = options.expected else panic("only a table can lack a rate")
    fail Failure.bad_data("{file.text()}: no rate for age {age}, policy year {policy_year}")
  }

  io.with_stdout(printer => printer(output)) catch e {
    fail Failure.write_failed("the output is incomplete: {e.text()}")
  }
}

// Prints the message on standard error, with any control characters escaped, and returns the code.
fn report_error(exit_code: u8, message: Str) -> u8 {
  io.report(exit_code, "exposure: {system.unquoted_line(message)}")
}

fn main() -> u8 {
  options = cli.read<Options>("exposure", reject_repeats: true) catch e { return cli.report(e) }
  run(options) catch failure {
    return match failure {
      :bad_data(message) => report_error(1, message)
      :unknown_policy(message) | :read_failed(message) => report_error(2, message)
      :write_failed(message) => report_error(3, message)
    }
  }

  0
}
