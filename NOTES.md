# Notes

## Open questions
1. Should a cell that's only a line break be refused too? Ditto marks can still hide a row if they end
   one row and begin the next, and other marks on both rows pair up to give the right number of cells.
   No cell then has both a comma and a line break, so this file is valid, and has 1 claim and not 2.

   ```text
   a,b,policy,date,c,d,e
   x,x,A,2023-02-01,",","
   ",",A,2023-02-02,x,x,"
   ```

## Rules that must always hold
1. A policy's slices add up to exactly its covered days inside the study. No day is lost, no day is
   counted twice, and no day of a lapse is counted after its days of grace. With `--deaths`, a lapse
   on the day of death only records the death, so it isn't a lapse here.
2. Every day of a slice has the age, policy year and calendar year that the slice is counted under.
3. Each covered claim inside the study is counted once, in the group that applied on its date. No
   other claim is counted.
4. A group never has a claim without exposure.
5. Leap-day birthdays follow one declared convention throughout the study.
6. Data that makes no sense is refused, with its file and line. It never turns into a quietly wrong
   rate.
7. The total line has every covered day and counted claim, whatever the rows are split by.
8. A policy's slices are in order of date, and are cut only where its group or its cover changes.
9. With `--deaths`, nobody is exposed after dying, nobody dies twice, and a counted death's own day
   is exposure in its group.
10. Each covered day in the study adds its own rate to the expected claims exactly once, so the total
    is the same however the rows are split.
11. A missing rate is never taken as zero.
12. A day of grace, and a claim on it, count in the group that applied on that date.
13. No row is lost or counted twice, and no column is passed over, without a refusal, because of ditto
    marks, an invisible character, a heading's capitals or unknown line endings. Open question 1 has
    the one known exception.

## Other rules
### Settled by the owner
These were open questions. Only the first three change with `--deaths`.
- A claim doesn't end the cover. A policy can have many claims, and only a lapse ends its cover.
- With no days of grace, the day of a lapse isn't covered, so a claim on it isn't counted. The start
  date and the day of a reinstatement are covered.
- Two claims on one policy and one date are two claims, even if a row was just exported twice.
- Age nearest birthday changes six calendar months after each birthday. The months count from the
  date of birth, so for someone born on 29 February it's always 29 August.
- The leap-day convention moves every date that doesn't exist, such as the anniversary of a policy
  that started on 29 February, or a half-birthday on 31 April. The heading names only 29 February.
- A claim from before the birth is bad data.
- No age is too old. A birth in 0080, mistyped for 1980, gives rows at age 1940.
- A year of exposure is 365.25 days. The days are exact, and are always printed.
- A death ends only its own policy. Each policy is one life, and needs its own claim.
- A study may end in the future, and a file's last line needs no line ending. A death that's listed
  only as a lapse gets days of grace. The command warns about none of these.
- A table's unknown columns are ignored, including a misspelled `policy_year`, such as `policy year`.
  Each rate then applies to every policy year, and two rows for one age are refused.

### Every study
- A reinstatement doesn't restart the policy years. They always count from the start date.
- A lapse can be on the start date or on the day of a reinstatement, and a reinstatement can be on
  the day of its lapse, which leaves no gap and doesn't cut a slice.
- A claim outside the study is reported as that, whether or not the policy covered it. One inside
  the study but before the policy's start is reported as not covered.
- A group with no exposure has no row. A study with none has a total of 0, and `-` for its rate.
- Years are shown to four places and rates to six, with halves rounded up. Each comes from the exact
  days, so the rows' years may differ from the total's in the last places.
- Ids are compared exactly, including their case. Spaces around a cell or a heading are ignored,
  including no-break spaces and Unicode's other kinds.
- An id, of a policy or a claim, is bad data if it has an invisible character, meaning one that
  Unicode calls default ignorable. The first is named, as in `U+200B`. One byte-order mark at the
  start of a file is skipped.
- A header that names a column twice is refused, even if the study doesn't use that column. Headings
  are compared with their case, so "Note" beside "note" is no repeat. Any number of them may be
  empty, but two that hold just the same spaces count as a repeat.
- A heading that isn't a column read from its file, but would be in lower case and without invisible
  characters or the spaces then around it, is bad data, and the message names that column. A missing
  required column is reported first, so "Lapse" with no "lapse" beside it is reported as that.
- A header that holds U+0085, U+2028, U+2029 or any control character but a tab, CR or LF is bad data,
  even at the edge of a heading. The first is named, ahead of any column that's missing. Later rows
  may hold them.
- A cell or a heading that holds both a comma and a line break, and begins with one of them, is bad
  data, on the line where its row begins. Spaces before it don't count. A line break is CR or LF, even
  a CR alone, while U+0085, U+2028 and U+2029 are spaces here.
- A file that isn't UTF-8 is bad data, even if the wrong byte is in a column that's ignored.
- A trace checks every file in full, as a report does.

### With `--deaths`
- Each claim is the customer's death. No day after it is covered, whatever lapse the row lists, so a
  death before the study leaves no exposure.
- A lapse on the day of death leaves that day covered, even if it's also the start date or the day of
  a reinstatement. A death while the policy is still lapsed from an earlier date is not covered,
  unless it's on a day of grace.
- A second death on one policy is bad data, and so is one before the policy's start or before any of
  its reinstatements. It's refused with that claim's line, inside the study or not.
- The heading says that each claim is a death. A trace shows the history as the file lists it.

### With `--expected`
- A table's age is the age on each day, on the study's own basis, and never the age at entry. It's a
  whole number from 0, and the policy year is one from 1, or blank. Both are just digits, of any
  length, and 040 is the same as 40.
- A rate is claims per year, from 0 to 100: digits, optionally with a point and one to eight more.
- Anything else in those cells is bad data, and so is a second row for one age and policy year (or
  both blank), even if the study doesn't need that row. The order of the rows doesn't matter.
- A day takes the rate for its age and policy year, or else its age's row with no policy year. It
  expects that rate divided by 365.25.
- If a covered day in the study has no rate, nothing is printed and the exit code is 1. The message
  names the table, the lowest such age, and that age's lowest such policy year. A group with no
  exposure needs no rate, and a trace needs rates only for its own policy.
- A report ends with the columns `expected` and `a/e`, and a trace with `expected`. They're shown to
  four places, with halves rounded up, and come from exact figures. `a/e` is `-` only when exactly
  nothing is expected.

### With `--grace`
- DAYS is a whole number from 0 to 365, and 030 and +30 are the same as 30. Anything else names the
  option and exits with 2.
- Each lapse gets that many days of cover, beginning on its own date, even if that's the start date,
  the day of a reinstatement or before the study. They're ordinary covered days, for exposure, claims
  and expected claims, so a table needs rates for them.
- A reinstatement during the days of grace, or on the day after them, leaves no gap and doesn't cut a
  slice. Unused days aren't carried over to the next lapse.
- With `--deaths`, a death on a day of grace counts, and no day of grace after it does (rule 9). One
  on the day after the grace is not covered, since only a lapse's listed date can record a death.
- Bad data is judged by the listed dates, so a death on a day of grace is still refused if it's before
  a reinstatement.
- If DAYS is above 0, the heading gives it, after the lines about 29 February and deaths. A trace
  shows the history as the file lists it.
