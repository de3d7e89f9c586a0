import tasks
import ./helpers { policy }

const header = "policy,birth,start,lapse,reinstatement\n"

// Returns why the files are refused, or "" if they aren't.
fn refusal(policies_csv: [u8], claims_csv: [u8] = "policy,date\n", deaths: Bool = false) -> Text {
  {
    var book = read_policies(policies_csv, deaths)
    book.read_claims(claims_csv)
  } catch e {
    return "{e.line}: {e.problem.message()}"
  }

  ""
}

test "policies are read with their lapses and claims" {
  var book = read_policies(
    header
      + "A,1980-06-15,2020-03-10,,\nB,1990-01-01,2020-01-01,2020-05-01; 2021-01-01,2020-06-01\n"
  )

  book.read_claims("policy,date\nB,2021-02-01\nB,2020-02-01\n")
  lapses = [("2020-05-01", "2020-06-01"), ("2021-01-01", "")]
  expect book.find("A") == policy("1980-06-15", "2020-03-10")
  expect book.find("B") == policy("1990-01-01", "2020-01-01", lapses, ["2021-02-01", "2020-02-01"])
  expect book.find("a") is none
}

test "a spreadsheet's export is read, with its columns in any order" {
  book = read_policies(
    "\u{feff}start,name,policy,reinstatement,lapse,birth\r\n2020-03-10,\"Lee, Ann\", A ,, ,1980-06-15\r\n"
  )

  expect book.find("A") == policy("1980-06-15", "2020-03-10")
}

test "a header has to have every column" {
  expect refusal("policy,birth,start,lapsed,reinstatement\n")
    == "1: the header has no column called lapse"
  expect refusal(header, "") == "1: the header has no column called policy"
  expect refusal(header) == ""
}

test "spaces around a heading are ignored, and can't hide a second column of that name" {
  expect refusal("policy, birth, start, lapse , reinstatement\n", " policy, date\n") == ""
  expect refusal(
    "policy,birth,start,lapse,reinstatement, lapse\nA,1980-06-15,2020-03-10,,,2021-04-01"
  ) == "1: {csv.ErrorKind.duplicate_column.message()}"
}

test "any kind of space is ignored, around every heading, cell and listed date" {
  space = each(" ", "\t", "\u{a0}", "\u{2007}", "\u{202f}", "\u{3000}")

  // Each _ is a place for the space.
  policies_csv = """
    _policy_,_birth_,_start_,_lapse_,_reinstatement_
    _A_,_1980-06-15_,_2020-03-10_,_,_
    B,1990-01-01,2020-01-01,_2020-05-01_;_2021-01-01_,_2020-06-01_
    """

  var book = read_policies(policies_csv.replace("_", space))
  book.read_claims("_policy_,_date_\n_B_,_2021-02-01_".replace("_", space))
  lapses = [("2020-05-01", "2020-06-01"), ("2021-01-01", "")]
  expect book.find("A") == policy("1980-06-15", "2020-03-10")
  expect book.find("B") == policy("1990-01-01", "2020-01-01", lapses, ["2021-02-01"])
  expect refusal("{header}{space},1980-06-15,2020-03-10,,") == "2: the policy has no id"
}

test "a no-break space can't hide a repeated policy or column" {
  dates = ",1980-06-15,2020-03-10,,\n"
  expect refusal("{header}A{dates}A\u{a0}{dates}") == `3: policy "A" is on an earlier line too`
  expect refusal("policy,birth,start,lapse,reinstatement,lapse\u{a0}\n")
    == "1: {csv.ErrorKind.duplicate_column.message()}"
}

test "a bad date is refused" {
  expect refusal(header + "A,1981-02-29,2020-03-10,,")
    == `2: birth needs a real date, as YYYY-MM-DD, but has "1981-02-29"`
  expect refusal(header + "\nA,1980-06-15,,,")
    == `3: start needs a real date, as YYYY-MM-DD, but has ""`
  expect refusal(header + "A,1980-06-15,2020-03-10,2021-01-01;,")
    == `2: lapse needs a real date, as YYYY-MM-DD, but has ""`
  expect refusal(header + "A,1980-06-15,2020-03-10,,", "policy,date\nA,1/2/2021")
    == `2: date needs a real date, as YYYY-MM-DD, but has "1/2/2021"`
}

test "an id names exactly one policy" {
  row = "A,1980-06-15,2020-03-10,,\n"
  expect refusal(header + " ,1980-06-15,2020-03-10,,") == "2: the policy has no id"
  expect refusal(header + row + row) == `3: policy "A" is on an earlier line too`
  expect refusal(header + row, "policy,date\nB,2021-01-01")
    == `2: policy "B" isn't in the file of policies`
}

// Each id gets a policy and a claim of its own, dated by its place in the list.
fn check_ids(ids: [Text]) {
  var policies_csv = "{header}", claims_csv = "policy,date\n"
  for at, id in ids {
    quoted = "\"" + id.replace("\"", "\"\"") + "\""
    policies_csv.add("{quoted},{2000 + at}-01-01,{2000 + at}-02-01,,\n")
    claims_csv.add("{quoted},{2000 + at}-03-01\n")
  }

  var book = read_policies(policies_csv)
  book.read_claims(claims_csv)
  expect book.policies.size == ids.size
  for at, id in ids {
    year = 2000 + at
    expect book.find(id) == policy("{year}-01-01", "{year}-02-01", claims: ["{year}-03-01"])
  }
}

test "ids that look alike are different policies" {
  long = "7".repeat(300)
  check_ids(["7", "007", "7.0", "#7", "a7", "A7", "A 7", "A,7", "policy", long + "1", long + "2"])
}

type DrawnIds = List<Text> where it.size <= 20

test "any id without invisible characters is kept as it's written" (drawn: DrawnIds) {
  visible = drawn.map(text => unicode.split_where(text, unicode.is_default_ignorable).join(""))
  check_ids(Set.of(visible.map(text => "<{text}>")).keys())
}

test "a history can't begin before the birth or lapse before the start" {
  expect refusal(header + "A,2020-03-11,2020-03-10,,") == "2: the policy starts before the birth"
  expect refusal(header + "A,1980-06-15,2020-03-10,2020-03-09,")
    == "2: the policy lapses before it starts"
  expect refusal(header + "A,2020-03-10,2020-03-10,2020-03-10;2020-03-10,2020-03-10") == ""
}

test "a claim can't be from before the birth" {
  row = "A,1980-06-15,2020-03-10,,\n"
  expect refusal(header + row, "policy,date\nA,2021-05-01\nA,1921-05-01")
    == "3: the claim is from before the birth, on 1980-06-15"
  expect refusal(header + row, "policy,date\nA,1980-06-14").starts_with("2: ")
  expect refusal(header + row, "policy,date\nA,1980-06-15") == ""
}

test "nobody dies twice" {
  rows = header + "A,1950-01-01,2015-01-01,,\nB,1950-01-01,2015-01-01,,\n"
  claims =
    "policy,date\nA,2023-03-01\nB,2023-03-01\nA,{each("2022-01-01", "2023-03-01", "2024-01-01")}"
  expect refusal(rows, claims, deaths: true) == "4: the policy already has a death, on 2023-03-01"
  expect refusal(rows, claims) == ""
}

test "a death can't be before the start or any reinstatement" {
  unbroken = header + "A,1950-01-01,2015-01-01,,\n"
  expect refusal(unbroken, "policy,date\nA,2014-12-31", deaths: true)
    == "2: the death is before the policy's start, on 2015-01-01"
  expect refusal(unbroken, "policy,date\nA,2015-01-01", deaths: true) == ""

  lapsed = header + "A,1950-01-01,2015-01-01,2016-01-01;2020-01-01;2022-01-01,2016-02-01;2020-06-01"
  died = each("2016-02-01", "2019-12-31", "2020-01-01", "2020-05-31")
  expect refusal(lapsed, "policy,date\nA,{died}", deaths: true)
    == "2: the death is before a reinstatement, on 2020-06-01"
  expect refusal(lapsed, "policy,date\nA,{died}") == ""
  expect refusal(lapsed, "policy,date\nA,2020-06-01", deaths: true) == ""
}

test "lapses and reinstatements have to take turns" {
  cells = each(
    ",2021-01-01",
    "2021-01-02,2021-01-01",
    "2021-01-01;2021-02-01,",
    "2021-01-01,2021-02-01;2021-03-01",
    "2021-01-01;2021-02-01,2021-02-02",
    "2021-03-01;2021-01-01,2021-04-01;2021-02-01",
  )

  expect refusal(header + "A,1980-06-15,2020-03-10,{cells}")
    == "2: lapses and reinstatements have to take turns, in order of date"
}

test "a row that's cut short is refused" {
  expect refusal(header + "A,1980-06-15,2020-03-10")
    == "2: a row has a different number of cells than the header"
}

test "a row with a cell too many is refused, as when commas separate its lapses" {
  expect refusal(header + "A,1980-06-15,2020-03-10,2021-01-01,2022-01-01,2021-02-01")
    == "2: a row has a different number of cells than the header"
}

test "a bad row among good ones is refused with its line in the file" {
  bad = each(
    ",1980-06-15,2020-03-10,,,",
    " A ,1980-06-15,2020-03-10,,,",
    "B,1980-06-15,2020-03-10,2021-01-01,2021-02-30,",
    "B,2020-03-11,2020-03-10,,,",
    "B,1980-06-15,2020-03-10,,2021-01-01,",
    "B,1980-06-15,2020-03-10,,",
    `B,1980-06-15,2020-03-10,,,"never closed`,
  )

  // These are four lines, since a note takes two and one is blank.
  before = "policy,birth,start,lapse,reinstatement,note\nA,1980-06-15,2020-03-10,,,\"x\ny\"\n\n"
  after = "C,1980-06-15,2020-03-10,,,\n"
  expect refusal(before + after) == ""
  expect refusal("{before}{bad}\n{after}").starts_with("5: ")
}

test "a damaged file is read or refused, and never panics or hangs" (position: u16, new_byte: u8?) {
  var input = concat([header, "\"A\",1980-02-29,2020-03-10,2021-01-01;2022-01-01,2021-02-01\n"])
  index = Int(position) % input.size
  if new_byte is some(byte) { input[index] = byte } else { input.truncate(index) }
  _ = tasks.isolated(
    limits: tasks.Limits { cpu: :total(1s), memory: 1 << 28 },
    () => refusal(input, "policy,date\nA,2021-03-01\n").size,
  )
}
