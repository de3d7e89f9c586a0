# Notes

## Open questions
There are none.

## Rules that must always hold
1. A policy's slices add up to exactly its covered days inside the study. No day is lost, no day is
   counted twice, and no day of a lapse is counted after its days of grace. With `--deaths`, a lapse
   on the day of death only records the death, so it isn't a lapse here.
2. A policy's slices are in order of date, and are cut only where its group or its cover changes.
3. Each covered day inside the study, even a day of grace, counts in the age, policy year and calendar
   year that applied on that date. So does each claim on such a day, once, and no other claim is
   counted. A group therefore never has a claim without exposure, even if the claim is a death.
4. The total line has every covered day, that day's own rate and every counted claim exactly once,
   whatever the rows are split by.
5. Leap-day birthdays follow one declared convention throughout the study.
6. With `--deaths`, nobody is exposed after dying, and nobody dies twice.
7. A missing rate is never taken as zero.
8. Data that makes no sense is refused, with its file and line, and never turns into a quietly wrong
   rate. That includes ditto marks, invisible characters, a heading's capitals and unknown line
   endings, wherever they would lose a row, count one twice or pass over a column. The one known
   exception is the pattern of ditto marks that README.md gives.

## Other rules
### Ages and dates
- Age nearest birthday changes six calendar months after each birthday. The months count from the
  date of birth, so for someone born on 29 February it's always 29 August.
- The leap-day convention moves every date that doesn't exist, such as the anniversary of a policy
  that started on 29 February, or a half-birthday on 31 April. The heading names only 29 February.
- Policy years always count from the start date, and a reinstatement doesn't restart them.
- No age is too old, and a study may end in the future. There's no warning about either, so a birth
  in 0080, mistyped for 1980, gives rows at age 1940.

### Lapses and grace
- A lapse can be on the start date or on the day of a reinstatement. It gets its days of grace even
  then, or if it's before the study. Unused days aren't carried over to the next lapse.
- A reinstatement on the day of its lapse, during the days of grace or on the day after them leaves
  no gap, and doesn't cut a slice.
- `--grace 030` and `--grace +30` are the same as `--grace 30`. Anything but a whole number from 0 to
  365 is refused with the option's name.

### Claims and deaths
- Two claims on one policy and one date are two claims, even if a row was just exported twice.
- A death ends only its own policy. Each policy is one life, and needs its own claim.
- Only a lapse's listed date can record a death, so a death on the day after the grace is not covered.
- A death that makes no sense is refused with that claim's line, inside the study or not. That goes by
  the listed dates, so one on a day of grace is refused if it's before a reinstatement.

### Tables of rates
- An age is a whole number from 0, and a policy year is one from 1, or blank. Both are just digits, of
  any length, and 040 is the same as 40. A rate is digits, optionally with a point and one to eight
  more.
- Anything else in those cells is bad data, and so is a second row for one age and policy year (or
  both blank), even if the study doesn't need that row. The order of the rows doesn't matter.
- If `policy_year` is misspelled, each rate applies to every policy year, and two rows for one age are
  refused.
- The message for a missing rate names the table, and nothing else is printed. A trace needs rates
  only for its own policy.

### Reading the files
- A trace checks every file in full, as a report does.
- A file that isn't UTF-8 is bad data, even if the wrong byte is in a column that's ignored.
- The last line needs no line ending, and there's no warning if it has none.
- Spaces around a cell or a heading are ignored, including no-break spaces and Unicode's other kinds.
- Ids are compared exactly, including their case. If a policy's or a claim's id has invisible
  characters, the first is named, as in `U+200B`.
- A header that names a column twice is refused, even if the study doesn't use that column. Headings
  are compared with their case, so "Note" beside "note" is no repeat. Any number of them may be
  empty, but two that hold just the same spaces count as a repeat.
- A heading is nearly right even if an invisible character stands outside its spaces, and the message
  names the column that it resembles. A missing required column is reported first, so "Lapse" with no
  "lapse" beside it is reported as that.
- A control character in a header is refused even at the edge of a heading. The first is named, ahead
  of any column that's missing.
- Ditto marks are refused on the line where their row begins. For that check, a line break is CR or
  LF, even a CR alone, while U+0085, U+2028 and U+2029 are spaces. A cell that's only a line break is
  valid.

### What's printed
- After the line about 29 February, the heading says that each claim is a death if it is, and then
  gives the days of grace if there are any.
- A group with no exposure has no row. A study with none has a total of 0, and `-` for its rate.
- Rates are shown to six places, and years, expected claims and a/e to four. Each comes from the exact
  figures, so the rows may not add up to the total in the last places. A missing a/e is shown as `-`.
- With a table, a trace ends with the column `expected`, and has no a/e.
