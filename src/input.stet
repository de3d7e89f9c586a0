// What all the files share: reading their rows and cells, and the reasons to refuse a line.
import csv
import time { Date }
import unicode

pub data BadLine { line: Int, problem: Problem }

pub type Problem =
  | not_utf8
  | not_csv(csv.ErrorKind)
  | ditto_mark
  | control_in_header(Char)
  | missing_column(Text)
  | near_miss(heading: Text, column: Text)
  | bad_date(column: Text, cell: Text)
  | blank_id
  | invisible_in_id(Char)
  | repeated_id(Text)
  | unknown_id(Text)
  | starts_before_birth
  | lapses_before_start
  | lapses_out_of_order
  | claim_before_birth(Date)
  | second_death(Date)
  | death_before_start(Date)
  | death_before_reinstatement(Date)
  | bad_age(Text)
  | bad_policy_year(Text)
  | bad_rate(Text)
  | repeated_rate(age: Text, policy_year: Text?)

pub fn Problem.message(self) -> Text {
  match self {
    :not_utf8 => "the line isn't UTF-8"
    :not_csv(kind) => "{kind.message()}"
    :ditto_mark => "a quote looks like a ditto mark, and would hide rows inside one cell"
    :control_in_header(c) =>
      "the header has {code_point(c)}, a control character or an unknown line ending"
    :missing_column(name) => "the header has no column called {name}"
    :near_miss(heading, column) => "the heading \"{heading}\" has to be just {column}, in lower case with no invisible characters"
    :bad_date(column, cell) => "{column} needs a real date, as YYYY-MM-DD, but has \"{cell}\""
    :blank_id => "the policy has no id"
    :invisible_in_id(c) => "the id has an invisible character, {code_point(c)}"
    :repeated_id(id) => "policy \"{id}\" is on an earlier line too"
    :unknown_id(id) => "policy \"{id}\" isn't in the file of policies"
    :starts_before_birth => "the policy starts before the birth"
    :lapses_before_start => "the policy lapses before it starts"
    :lapses_out_of_order => "lapses and reinstatements have to take turns, in order of date"
    :claim_before_birth(birth) => "the claim is from before the birth, on {birth}"
    :second_death(first) => "the policy already has a death, on {first}"
    :death_before_start(start) => "the death is before the policy's start, on {start}"
    :death_before_reinstatement(back) => "the death is before a reinstatement, on {back}"
    :bad_age(cell) => "age needs a whole number from 0, but has \"{cell}\""
    :bad_policy_year(cell) =>
      "policy_year needs a whole number from 1, or a blank, but has \"{cell}\""
    :bad_rate(cell) =>
      "rate needs a number from 0 to 100, with up to eight places, but has \"{cell}\""
    :repeated_rate(age, none) => "age {age} with no policy year is on an earlier line too"
    :repeated_rate(age, some(year)) => "age {age}, policy year {year} is on an earlier line too"
  }
}

fn code_point(c: Char) -> Text { "U+{Int(c).hex(4).upper_ascii()}" }

pub fn cell(row: csv.Reader, column: Str) -> Str {
  text = row.get(column) else panic("each_row has checked the header for this column")
  unicode.trim(text)
}

// A file that leaves this column out reads as if all its cells were blank.
pub fn optional_cell(row: csv.Reader, column: Str) -> Str { unicode.trim(row.get(column) else "") }

// Each of `columns` is required, even if its cells may be blank. Otherwise a misspelled "lapse"
// would leave every policy in force. `handle` reads those with `cell`, and the ones in `optional`
// with `optional_cell`. A heading that's nearly one of either kind is refused.
pub fn each_row(
  file: [u8],
  columns: [Str],
  optional: [Str] = [],
  handle: fn(csv.Reader) fails Problem,
) {
  var rows = read_header(decode(file), columns, optional)
  while (rows.next() catch e { fail not_csv(e) }) {
    on_line(rows.line, () => {
      check_ditto_marks(rows.row)
      handle(rows)
    })
  }
}

// Runs the checks, and gives any problem that they find this line. It's inline since every row uses
// it.
inline fn on_line(line: Int, checks: fn() fails Problem) {
  checks() catch problem { fail BadLine { line, problem } }
}

// Returns a reader whose headings are trimmed. Every check on a header is here, and the user sees
// the first that fails, so their order matters.
fn read_header(text: Str, required: [Str], optional: [Str]) -> csv.Reader {
  // A file with unknown line endings is all one line. The CSV reader would often refuse that for a
  // repeated heading or a stray quote, which doesn't tell the user what's wrong.
  (line, line_text) = first_line(text)
  on_line(line, () => check_controls(line_text))

  // This refuses a stray quote, a lone CR or a repeated heading.
  var rows = csv.named_reader(text, ',') catch e { fail not_csv(e) }

  // A quoted heading can go on past the first line. These come before trimming, which takes away
  // line breaks and some control characters.
  on_line(rows.line, () => {
    for heading in rows.names { check_controls(heading) }
    check_ditto_marks(rows.names)
  })

  // This refuses headings that differ only by the spaces around them.
  rows.rename_columns(name => unicode.trim(name)) catch e { fail not_csv(e) }
  on_line(rows.line, () => {
    check_required(rows.names, required)
    check_near_misses(rows.names, required, optional)
  })

  rows
}

// Returns the number and the text of the first line that isn't empty.
fn first_line(text: Str) -> (Int, Str) {
  (blank_lines, rest) = unicode.split_prefix_where(text.trim_prefix("\u{feff}"), is_line_break)
  (line_text, _) = unicode.split_prefix_where(rest, c => not is_line_break(c))
  (blank_lines.count("\n") + 1, line_text)
}

fn check_controls(header_text: Str) {
  for c in header_text.chars {
    is_control = unicode.category(c) is :control | :line_separator | :paragraph_separator
    if is_control and c != '\t' and not is_line_break(c) { fail Problem.control_in_header(c) }
  }
}

fn is_line_break(c: Char) -> Bool { c is '\r' | '\n' }

fn check_required(headings: [Text], required: [Str]) {
  for column in required {
    if not headings.has(column) { fail Problem.missing_column(column) }
  }
}

fn check_near_misses(headings: [Text], required: [Str], optional: [Str]) {
  for heading in headings {
    meant = plain_form(heading)
    if meant != heading and (required.has(meant) or optional.has(meant)) {
      fail Problem.near_miss(heading, meant)
    }
  }
}

// Trimming comes after the invisible characters are gone, since one can stand outside a space.
fn plain_form(heading: Str) -> Text {
  visible = unicode.split_where(heading, unicode.is_default_ignorable).join("")
  unicode.lower(unicode.trim(visible))
}

fn check_ditto_marks(cells: [Text]) {
  if cells.any(text => hides_rows(text)) { fail Problem.ditto_mark }
}

// CSV reads everything between two lone quotes as one cell. That begins with whatever ended the
// first quote's own cell, which is a comma or a line break.
fn hides_rows(text: Str) -> Bool {
  // This runs on every cell, and most are settled by their first byte. Each byte from '-' to '~' is
  // a whole character that comes after the comma, the line breaks and the spaces in ASCII. So a
  // cell that begins with one has no spaces to skip, and begins with neither a comma nor a line
  // break.
  if text.get(0) is none | some('-'..='~') { return false }
  first = text.chars.first_where(c => is_line_break(c) or not c.is_space())
  first is some(c)
    and (c == ',' or is_line_break(c))
    and text.has(',')
    and text.chars.any(is_line_break)
}

fn decode(file: [u8]) -> Str {
  if file.utf8() is some(text) { return text }
  at = file.find_invalid_utf8() else panic("bytes that aren't UTF-8 go wrong somewhere")
  fail BadLine { line: file[..at].count(byte => byte == '\n') + 1, problem: :not_utf8 }
}

fn not_csv(error: csv.ParseError) -> BadLine {
  BadLine { line: error.line, problem: :not_csv(error.kind) }
}
