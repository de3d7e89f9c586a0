// Files that are oddly written. The command has to print the same figures or refuse the file. Each
// topic begins with plain examples, and then draws changes to all three files.
import system
import server/scenarios { run_command, write_file }
import ./end_to_end/runs {
  Files, policy_a, printed, refused, sample, study_of_2023, study_of_two_years,
}
import ./main

// Every row and column makes a difference to the figures.
type File = policies | claims | rates

fn File.lines(self) -> List<Text> {
  match self {
    :policies => [
      "policy,birth,start,lapse,reinstatement",
      "A,1980-06-15,2020-03-10,,",
      "B,1980-07-01,2020-01-01,2023-04-01,2023-05-01",
      "C,1980-08-01,2020-01-01,,",
    ]
    :claims => ["policy,date", "A,2023-02-01", "A,2023-02-02", "A,2023-02-03"]
    :rates => ["age,policy_year,rate", "42,,0.1", "43,,0.2", "43,4,0.3"]
  }
}

// Returns the file's lines with one more column, at any position.
fn File.with_column(self, position: u8, cell_on: fn(Int) -> Text) -> List<Text> {
  var lines = List<Text>()
  for index, line in @lines() {
    var cells: List<Text> = line.split(',').map(text => "{text}")
    cells.insert(Int(position) % (cells.size + 1), cell_on(index))
    lines.push(cells.join(","))
  }

  lines
}

// Runs a report and a trace with `text` in place of the file. They have to be refused as `refusal`
// says, which is a line number and a message, or else print what they did before.
fn check(file: File, text: Str, refusal: Str?) {
  study = "policies claims --from 2023-01-01 --to 2023-12-31 --expected rates"
  scenarios.run(main.main, autostart: false, () => {
    for command in [study, "{study} --trace A"] {
      for plain in File.all { write_file(plain.name, plain.lines().join("\n")) }
      before = run_command(command)
      expect before.exit_code == 0
      write_file(file.name, text)
      expect run_command(command) == match refusal {
        some(reason) => refused(1, "{file.name}:{reason}")
        none => before
      }
    }
  })
}

test "odd headings, ids and notes that hide nothing are still read" with scenarios {
  policies = [
    "\u{feff}policy,birth,start, lapse ,reinstatement,\"sum\nassured\",Policy_Year,Date",
    "Zoë 1,1980-06-15,2020-03-10,,,5000,3,x\n",
  ]

  claims = [
    "policy,date,note,Note",
    "Zoë 1,2023-02-01,\"1 High St,\nLeeds\",\"\"\"\"",
    "Zoë 1,2023-03-01,\"\nsee file\",\", and\"",
    "Zoë 1,2023-07-01,a\u{200b}b,c\u{85}d",
    "Zoë 1,2023-08-01,\"\"\"\",",
  ]

  expected = """
    Study from 2023-01-01 to 2023-12-31, by age last birthday.
    In a common year, 29 February falls on 28 February.
    A year is 365.25 days, and a rate is claims per year.

      age  days   years  claims      rate
       42   165  0.4517       2  4.427273
       43   200  0.5476       2  3.652500
    total   365  0.9993       4  4.002740

    Claims: 4 counted, 0 not covered, 0 outside the study

    """

  files = Files { policies: policies.join("\n"), claims: claims.join("\n") }
  expect files.run("{study_of_2023} --by age") == printed(expected)
}

// Bytes that are wrong.

test "a file that isn't UTF-8 is bad data, and is refused with its line" with scenarios {
  claims = concat([sample().claims, [0xe9], ",2023-01-01\n"])
  expect Files { ..sample(), claims }.run(study_of_two_years)
    == refused(1, "claims.csv:7: the line isn't UTF-8")
}

test "a file with one wrong byte is read, or refused as bad data with a line" (
  is_in_claims: Bool,
  position: u16,
  new_byte: u8,
) with scenarios {
  name = if is_in_claims { "claims.csv" } else { "policies.csv" }
  var damaged = copy if is_in_claims { sample().claims } else { sample().policies }
  index = Int(position) % damaged.size
  line = damaged[..index].count(byte => byte == '\n') + 1
  damaged[index] = new_byte
  files = if is_in_claims {
    Files { ..sample(), claims: damaged }
  } else {
    Files { ..sample(), policies: damaged }
  }

  result = files.run(study_of_two_years)
  if new_byte >= 0x80 {
    expect result.stderr.starts_with("exposure: {name}:{line}: ")
  }

  if result.stderr != "" {
    expect result.exit_code == 1 and result.stdout == ""
    expect result.stderr.split(':').get(2)?.to_int() is not none
  }
}

// Ditto marks.

const ditto_refusal = "a quote looks like a ditto mark, and would hide rows inside one cell"

test "ditto marks can't hide a claim" with scenarios {
  claims = "policy,date,note\nA,2023-02-01,\"\nA,2023-02-02,\"\nA,2023-02-03,y\n"
  expect Files { policies: policy_a, claims }.run(study_of_2023)
    == refused(1, "claims.csv:2: {ditto_refusal}")
}

test "ditto marks can't hide policies, even from a trace of another" with scenarios {
  policies = """
    policy,branch,birth,start,lapse,reinstatement
    A,Leeds,1980-06-15,2020-03-10,,
    B,",1970-01-01,2020-01-01,,
    C,York,1965-01-01,2020-01-01,,
    D,",1960-01-01,2020-01-01,,

    """

  expect Files { policies: policies.replace("\n", "\r\n") }.run("{study_of_2023} --trace A")
    == refused(1, "policies.csv:3: {ditto_refusal}")
}

table Ending | text: Str {
  lf         | "\n"
  cr_lf      | "\r\n"
  blank_line | "\n\n"
}

test "no row is lost to ditto marks, in any column, on any lines" (
  file: File,
  position: u8,
  is_marked: [Bool; 4],
  ending: Ending,
) with scenarios {
  lines = file.with_column(position, index => if is_marked[index] { "\"" } else { "note" })
  text = lines.join(ending.text)
  first = is_marked.find(true) else return check(file, text, none)
  line = first * ending.text.count("\n") + 1
  is_alone = is_marked.count(marked => marked) == 1
  check(file, text, "{line}: {if is_alone { "a quote isn't closed" } else { ditto_refusal }}")
}

table Piece      | text: Str | is_space: Bool | is_break: Bool {
  comma          | ","       | false          | false
  lf             | "\n"      | false          | true
  cr_lf          | "\r\n"    | false          | true
  cr             | "\r"      | false          | true
  space          | " "       | true           | false
  tab            | "\t"      | true           | false
  no_break_space | "\u{a0}"  | true           | false
  letter         | "x"       | false          | false
  accented       | "é"       | false          | false
  quote          | "\"\""    | false          | false
}

type Pieces = List<Piece> where it.size <= 5

test "a cell is refused just when it has a comma and a line break, and begins with one" (
  file: File,
  position: u8,
  marked: u8,
  pieces: Pieces,
) with scenarios {
  row = Int(marked) % 4
  quoted = "\"" + pieces.map(piece => piece.text).join("") + "\""
  lines = file.with_column(position, index => if index == row { quoted } else { "note" })
  is_refused = pieces.has(:comma)
    and pieces.any(piece => piece.is_break)
    and pieces.first_where(piece => not piece.is_space) is some(:comma | :lf | :cr_lf | :cr)
  check(file, lines.join("\n"), if is_refused { "{row + 1}: {ditto_refusal}" } else { none })
}

// Invisible characters.

test "an invisible character can't hide a repeated policy" with scenarios {
  (id, code) = each(("\u{feff}A", "U+FEFF"), ("A\u{200b}", "U+200B"))
  dates = ",1980-06-15,2020-03-10,,\n"
  policies = "\u{feff}policy,birth,start,lapse,reinstatement\nA{dates}{id}{dates}"
  expect Files { policies }.run(study_of_2023)
    == refused(1, "policies.csv:3: the id has an invisible character, {code}")
}

// The first and last of each run of Default_Ignorable_Code_Point, in Unicode's own list.
const invisible_runs: List<(u32, u32)> = [
  (0xad, 0xad),
  (0x34f, 0x34f),
  (0x61c, 0x61c),
  (0x115f, 0x1160),
  (0x17b4, 0x17b5),
  (0x180b, 0x180f),
  (0x200b, 0x200f),
  (0x202a, 0x202e),
  (0x2060, 0x206f),
  (0x3164, 0x3164),
  (0xfe00, 0xfe0f),
  (0xfeff, 0xfeff),
  (0xffa0, 0xffa0),
  (0xfff0, 0xfff8),
  (0x1bca0, 0x1bca3),
  (0x1d173, 0x1d17a),
  (0xe0000, 0xe0fff),
]

data Invisible { run: u8, offset: u16 }

fn Invisible.char(self) -> Char {
  (first, last) = invisible_runs[Int(@run) % invisible_runs.size]
  Char.of(first + u32(@offset) % (last - first + 1)) else panic("the runs hold only characters")
}

fn code_of(c: Char) -> Text { "U+" + Int(c).to_radix(16, 4).upper_ascii() }

test "an id with invisible characters is refused, and the first is named" (
  is_in_claims: Bool,
  first: Invisible,
  later: Invisible?,
  layout: u8,
) with scenarios {
  file = if is_in_claims { File.claims } else { File.policies }
  layouts = ["1A2", "A12", " 1 A 2 ", "A1B2", "12"]
  id = layouts[Int(layout) % layouts.size]
    .replace("1", "{first.char()}")
    .replace("2", if later is some(other) { "{other.char()}" } else { "" })
  var lines = file.lines()
  lines.push(lines[1].replace("A", id))
  check(file, lines.join("\n"), "5: the id has an invisible character, {code_of(first.char())}")
}

test "a file may begin with a byte-order mark, and ignored cells may be invisible" (
  file: File,
  position: u8,
  invisible: Invisible,
) with scenarios {
  lines = file.with_column(position, _ => "{invisible.char()}")
  check(file, "\u{feff}" + lines.join("\n"), none)
}

test "an id may have the characters on each side of the invisible ones" with scenarios {
  var id = "C"
  for (first, last) in invisible_runs {
    for code in [first - 1, last + 1] { id.push_char(Char.of(code) else panic("it's a character")) }
  }

  check(:policies, File.policies.lines().join("\n").replace("C", id), none)
}

// Headings that are nearly right.

fn near_miss(heading: Str, column: Str) -> Text {
  "the heading \"{heading}\" has to be just {column}, in lower case with no invisible characters"
}

test "a heading that's nearly policy_year can't give one year's rate to others" with scenarios {
  command = "{study_of_2023} --expected rates.csv"
  capitals = "age,Policy_Year,rate\n42,1,0.01\n43,1,0.03\n"
  expect Files { policies: policy_a, rates: capitals }.run(command)
    == refused(1, "rates.csv:1: {near_miss("Policy_Year", "policy_year")}")
  two_marks = "\u{feff}\u{feff}policy_year,age,rate\n1,42,0.01\n1,43,0.03\n"
  expect Files { policies: policy_a, rates: two_marks }.run(command)
    == refused(1, "rates.csv:1: {near_miss("\u{feff}policy_year", "policy_year")}")
}

test "a heading that's nearly lapse can't leave a policy in force" with scenarios {
  policies = "policy,birth,start,lapse,reinstatement,Lapse\nA,1980-06-15,2020-03-10,,,2023-04-01\n"
  expect Files { policies }.run(study_of_2023)
    == refused(1, "policies.csv:1: {near_miss("Lapse", "lapse")}")
}

fn File.columns(self) -> List<Text> { @lines()[0].split(',').map(name => "{name}") }

// A way to write a heading. Each bit of `capitals` is for one letter. A stray character is always
// invisible, and the one in front may have a space after it.
data Spelling { capitals: u16, stray: (u8, Invisible)?, in_front: Invisible?, is_spaced: Bool }

fn Spelling.of(self, column: Str) -> Text {
  var heading = ""
  for at, c in column.char_list() {
    heading.push_char(if ((@capitals >> at) & 1) == 1 { c.upper_ascii() } else { c })
  }

  if @stray is some((position, invisible)) {
    heading.insert(Int(position) % (heading.size + 1), "{invisible.char()}")
  }

  front = @in_front else return heading
  "{front.char()}{if @is_spaced { " " } else { "" }}{heading}"
}

test "no column is passed over for its heading's capitals or invisible characters" (
  file: File,
  choice: u8,
  spelling: Spelling,
  position: u8,
  is_alone: Bool,
) with scenarios {
  columns = file.columns()
  column = columns[Int(choice) % columns.size]
  heading = spelling.of(column)
  var lines = file.lines()
  if is_alone {
    lines[0] = columns.map(name => if name == column { " {heading} " } else { name }).join(",")
  } else {
    lines = file.with_column(position, index => if index == 0 { " {heading} " } else { "1" })
  }

  // The blank line moves the header to line 2.
  text = "\n" + lines.join("\n")
  if heading == column {
    return check(file, text, if is_alone { none } else { "2: two columns have the same name" })
  }

  problem = if is_alone and column != "policy_year" {
    "the header has no column called {column}"
  } else {
    near_miss("{system.unquoted_line(heading)}", column)
  }

  check(file, text, "2: {problem}")
}

test "any other column is ignored, even a misspelled one or another file's" (
  file: File,
  choice: u8,
  spelling: Spelling,
  position: u8,
) with scenarios {
  var others =
    File.all.flat_map(other => other.columns()).filter(name => not file.columns().has(name))
  others.append(["policy year", "policyyear", "lapsed", "dat", "rates"])
  heading = spelling.of(others[Int(choice) % others.size])
  lines = file.with_column(position, index => if index == 0 { heading } else { "1" })
  check(file, lines.join("\n"), none)
}

// Control characters and line endings.

test "a mainframe's line endings can't leave a file with no rows" with scenarios {
  claims = "policy,date,note\u{85}A,2023-02-01,x\u{85}A,2023-03-01,y\u{85}"
  expect Files { policies: policy_a, claims }.run(study_of_2023)
    == refused(1, "claims.csv:{control_refusal(1, '\u{85}')}")
}

test "a control character on a header's second line is named ahead of a missing column"
    with scenarios {
  claims = "\nPolicy,date,\"long\nnote\u{1f}\"\nA,2023-02-01,x\n"
  expect Files { policies: policy_a, claims }.run(study_of_2023)
    == refused(1, "claims.csv:{control_refusal(2, '\u{1f}')}")
}

// Any control character but a tab, CR or LF, or one of Unicode's line and paragraph separators.
type ControlCode = u32 where it is 0..=8 | 0xb | 0xc | 0xe..=0x1f | 0x7f..=0x9f | 0x2028 | 0x2029

fn control(code: ControlCode) -> Char { Char.of(code) else panic("it's a character") }

fn control_refusal(line: Int, c: Char) -> Text {
  "{line}: the header has {code_of(c)}, a control character or an unknown line ending"
}

// Read as a header, such a file may also lack a column, repeat one or have a quote out of place.
test "no row is lost to lines that end in a control character, which is named" (
  file: File,
  ending: ControlCode,
  position: u8,
  is_quoted: Bool,
  notes_repeat: Bool,
  is_on_line_2: Bool,
) with scenarios {
  lines = file.with_column(position, index => {
    note: Text = if notes_repeat { "note" } else { "note {index}" }
    if is_quoted { "\"{note}\"" } else { note }
  })

  start = if is_on_line_2 { "\u{feff}\r\n" } else { "" }
  text = start + lines.map(line => "{line}{control(ending)}").join("")
  check(file, text, control_refusal(if is_on_line_2 { 2 } else { 1 }, control(ending)))
}

test "the first control character in a header is named, even at the edge of a heading" (
  file: File,
  first: ControlCode,
  last: ControlCode,
  position: u8,
) with scenarios {
  var lines = file.lines()
  lines[0].insert(Int(position) % (lines[0].size + 1), "{control(first)}")
  lines[0].push_char(control(last))
  check(file, lines.join("\n"), control_refusal(1, control(first)))
}

test "a control character is refused on any line of the header, and ignored in a later note" (
  file: File,
  code: ControlCode,
  position: u8,
  marked: u8,
) with scenarios {
  row = Int(marked) % 4
  lines = file.with_column(position, index => {
    if index == row { "\"a\t\r\nb{control(code)}\"" } else { "\"a\t\r\nb\"" }
  })

  check(file, lines.join("\n"), if row == 0 { control_refusal(1, control(code)) } else { none })
}

test "every such character is refused in a header" with scenarios {
  code = each(List.filled_by(0x3000, n => u32(n)).filter_map(n => ControlCode.of(n)))
  lines = File.claims.with_column(2, _ => "{control(code)}")
  check(:claims, lines.join("\n"), control_refusal(1, control(code)))
}

test "a file whose lines end in CR is refused for that, whatever its rows hold" with scenarios {
  check(:claims, "policy,date,note\rA,2023-02-01,\u{85}\r", "1: a CR isn't followed by an LF")
}

// Several faults at once.

test "a header with several faults is refused for the one that's checked first" with scenarios {
  repeated = "1: two columns have the same name"

  // Each has the headings for one fault, and its refusal. The header also lacks the column date.
  faults: List<(Text, Text)> = [
    (",\u{1}", control_refusal(1, '\u{1}')),
    (",note,note", repeated),
    (",\"a\nb\u{2}\"", control_refusal(1, '\u{2}')),
    (",\",\n\"", "1: {ditto_refusal}"),
    (", policy", repeated),
    (",Policy", "1: the header has no column called date"),
  ]

  left = faults[each(0..faults.size)..]
  check(:claims, "policy" + left.map(((headings, _)) => headings).join(""), left[0].1)
}
