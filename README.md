# Policy Exposure by Age

`exposure` slices insurance policies at birthdays, anniversaries and year ends, and prints the exact
time at risk and the claim rate for each age and policy year. It can also study deaths, allow days of
grace after a lapse, and compare the claims with what a standard table expects.

## Running it
Build it with `stet build -o tmp/exposure`, and then try the made-up book in sample/:

    tmp/exposure sample/policies.csv sample/claims.csv --from 2023-01-01 --to 2024-12-31 --by age

```text
Study from 2023-01-01 to 2024-12-31, by age last birthday.
In a common year, 29 February falls on 28 February.
A year is 365.25 days, and a rate is claims per year.

  age  days   years  claims      rate
   41   302  0.8268       0  0.000000
   42   286  0.7830       1  1.277098
   43   641  1.7550       2  1.139626
   44   415  1.1362       0  0.000000
total  1644  4.5010       3  0.666515

Claims: 3 counted, 1 not covered, 1 outside the study
```

To see one policy's slices, and what became of each of its claims:

    tmp/exposure sample/policies.csv sample/claims.csv --from 2023-01-01 --to 2024-12-31 --trace P2

| Option | Meaning |
|-|-|
| `--from DATE`, `--to DATE` | The study's first and last days. Both are required, and both are included. |
| `--age last`, `next` or `nearest` | Which birthday gives the age. The default is `last`. |
| `--leap-day feb28` or `mar1` | Where 29 February falls in a common year. The default is `feb28`. |
| `--by age`, `policy-year` or `calendar-year` | What to split the rows by. Repeat it for more columns. The default is age and policy year. |
| `--deaths` | Treat each claim as the customer's death, which ends the cover. |
| `--grace DAYS` | Give each lapse this many days of cover, from 0 to 365. The default is 0. |
| `--expected TABLE` | Add the claims that this table of rates expects, and the ratio of actual to expected. |
| `--trace ID` | Print that policy's slices in place of the totals. |

It exits with 1 for bad data or a missing rate, with 2 for a wrong option or a file that it can't
read, and with 3 if the report or trace couldn't be written. As usual, a closed pipe gives 141. A
million policies over ten years take 2 to 4 seconds and about 250 MB, with any of the options.

## Deaths, actual against expected
`--deaths` and `--expected` work alone or together, in reports and traces.

    tmp/exposure sample/policies.csv sample/deaths.csv --from 2023-01-01 --to 2024-12-31 --by age \
      --deaths --expected sample/rates.csv

```text
Study from 2023-01-01 to 2024-12-31, by age last birthday.
In a common year, 29 February falls on 28 February.
Each claim is a death, which ends the cover.
A year is 365.25 days, and a rate is claims per year.

  age  days   years  claims      rate  expected       a/e
   41   302  0.8268       0  0.000000    0.0007    0.0000
   42   287  0.7858       1  1.272648    0.0012  823.0059
   43   641  1.7550       0  0.000000    0.0033    0.0000
   44   281  0.7693       1  1.299822    0.0016  618.9629
total  1511  4.1369       2  0.483455    0.0069  289.4674

Claims: 2 counted, 0 not covered, 0 outside the study
```

The day of death is the last day of cover. A lapse on that day, like P3's, only records the death,
so the death counts. Each covered day expects its rate divided by 365.25, and `a/e` is the claims
divided by the sum of those.

**A table of yearly probabilities needs converting to rates first.** Most mortality tables give q,
the probability of dying within the year, and this command takes claims per year of exposure. If the
risk is constant through the year, the rate is −ln(1 − q), so a q of 0.3 is a rate of 0.35667494.
The command can't tell them apart, and an unconverted table expects too few deaths, most of all at
old ages. The table's ages also have to be on the same basis as `--age`.

**A table's age is the age on each day, so one by age at entry needs restating first.** Most select
tables give the age at which the policy began. The command can't tell, and would use the rates of
people who joined years older. Change each row's age to the age at entry plus the policy year, minus
1, so that `39,4,0.002` becomes `42,4,0.002`. Ultimate rates go under the age reached, with a blank
policy year.

This is approximate. The age goes up partway through a policy year, and the rest of that year takes
the rate for the next age at entry, so the table needs those rows too. Someone who began at 39 gets
the rate for entry at 39 while they're 42 in year 4, and the one for entry at 40 once they're 43.

## Days of grace
Many books date a lapse at the missed premium, though claims are paid for about a month more.
`--grace DAYS` gives each lapse that many days of cover, beginning on its own date. With `--grace 30`,
a policy that lapses on 1 April is covered through 30 April, and a claim on 1 May is "not covered".

It works in reports and traces, with any of the other options. Days of grace are ordinary covered
days, so a table needs rates for them, and with `--deaths` a death ends them. A trace still shows the
history as the file lists it.

**A surrender or a death that's listed only as a lapse gets days of grace too,** since the file can't
tell them apart. That adds exposure for days on which the customer had no cover. A death ends the
grace only with `--deaths`, and a claim on that policy.

## The files
All are CSV in UTF-8, with a header, and dates are YYYY-MM-DD. Other columns are ignored.

```text
policy,birth,start,lapse,reinstatement
P1,1980-06-15,2020-03-10,,
P2,1980-02-29,2021-09-01,2023-04-01;2024-10-01,2023-07-01
```

A policy is covered from its start. A lapse is the first day without cover, or the first day of grace
if there are any, and a reinstatement is the first day back. If there are several, list them in
order, with semicolons between. The first policy year is 1.

The file of claims has the columns `policy` and `date`. **Without `--deaths`, a claim doesn't end
the cover, and one on the day of a lapse isn't covered unless there are days of grace.**

A table of rates has the columns `age`, `rate` and, optionally, `policy_year`:

```text
age,policy_year,rate
41,1,0.0009
41,,0.0015
```

A day takes the rate for its age and policy year, or else its age's row with no policy year. If it
has neither, the study is refused. A rate is from 0 to 100, with up to eight places.

These would give a wrong figure in silence, so they're refused as bad data:
- **Ditto marks.** CSV reads all the rows between two lone `"` marks as one cell. So no cell or
  heading may hold both a comma and a line break and, spaces aside, begin with one of them. Other
  cells of several lines are fine. As a known limit, this misses marks that end one row and begin the
  next, if other marks on both rows pair up to give the right number of cells.
- **An invisible character in an id,** which could hide a repeated policy. That's any that Unicode
  calls default ignorable, such as a zero-width space, or a byte-order mark where two exports were
  joined. One byte-order mark at the start of a file is fine.
- **A heading that's nearly right,** such as `Policy_Year` in a table. That's one that differs from a
  column of that file only by capitals or invisible characters. A misspelled one, such as
  `policy year`, is still ignored.
- **Other line endings.** Lines end in LF or CR LF. A header can't hold U+0085, which a mainframe
  uses, U+2028, U+2029 or any control character but a tab, CR or LF.

NOTES.md has the other conventions.

## How it's checked
Proved, for every history, study window, convention, number of days of grace and choice of `--by`:
- **Dates.** The dates that are read from a policy's cells are the ones written there. They're
  accepted exactly when the birth, the start, and then lapses and reinstatements in turn are in order.
- **Cover.** With no death and no grace, a policy covers a day exactly when, by that day, it has
  started and has been reinstated as often as it has lapsed, going by the dates in the file.
- **Grace.** It takes no cover away. It adds just the days of grace, which begin on each lapse's own
  date and stop at a death. Everything below treats them as covered days.
- **Cover with a death.** The days before it are covered as they would have been, and no later day is
  covered or in a slice. Its own day is covered unless the policy is still lapsed from an earlier date,
  and has run out of grace.
- **Ids.** No policy in a study has an id with an invisible character, going by the list in Stet's
  Unicode library. The check on an id refuses just those that have one.
- **A claim's policy.** Given an id and a date, the claim goes to the policy with that id and to no
  other. It's refused if there's no such policy, or if the date is before the birth. With `--deaths`,
  it's also refused if the policy already has a death, or if the date is before the start or a
  reinstatement. It's never refused otherwise. A claim is its policy's death only with `--deaths`,
  and then always.
- **Slices.** Each covered day inside the study is in exactly one of a policy's slices, and no other
  day is in any. So the slices add up to exactly those days. They're in order of date, and are cut
  only at a gap in cover or a change of group.
- **Groups.** Every day of a slice has that slice's age, policy year and calendar year. Ages on all
  three bases, and policy years, are what you'd count on a calendar under the declared leap-day
  convention.
- **Rows.** Each row's days and claims are what you'd get by going through the covered days and
  claims one at a time, and putting each in the group that applied on its date. Every row has
  exposure. Its expected claims have each of those days' own rate, once.
- **The total.** Each covered day inside the study is counted once, and so are its rate and each
  claim on it.
- **Missing rates.** Adding up a study fails exactly when its table has no rate for a covered day
  inside it. It names the lowest such age, and then that age's lowest such policy year.
- **Claims that aren't counted.** Each is "outside the study" if its date is, and otherwise "not
  covered". The report's count of each kind is exact.
- **A claim in a trace.** Its verdict is worded by those same rules. It's counted exactly when one of
  the slices has its date, and then at that slice's age and policy year.
- **Rounding.** Years, rates, expected claims and a/e are the exact figures, rounded to the nearest
  last digit, with halves going up. There's no a/e exactly when nothing is expected.

Where the proofs stop: they begin at a policy's cells, each claim's id and date, the study's
settings and the rate that the table gives each group. They end at the figures, slices and verdicts.
They're about runs that finish, so they don't rule out a crash, as when memory runs out.

There's one gap in between. The rules about grace and deaths are proved for the lapses and
reinstatements that the program keeps after reading a row. That it keeps every one that's listed, even
a lapse on the day of a reinstatement, is only tested.

Also only tested:
- Reading the options, and passing them on to the study.
- Splitting the CSV, and finding and trimming each cell.
- Refusing ditto marks, headings that are nearly right and control characters in a header.
- That a claim's id is checked for invisible characters too, and that the first one is named.
- That a well-written date is never refused, and that every row becomes one policy under its id or
  one claim on its date.
- Reading and checking a table of rates, and choosing its row for an age and policy year.
- Each refusal's file, line and exit code.
- Sorting the figures, and laying them out as text under their heading.
- A trace's history, its totals, its expected claims for each slice and its one line for each claim.

The tests compare every line of the report and of a trace with a day-by-day model, for every choice
and order of `--by`, under all the conventions, with and without deaths, grace and a table, and at
ages past 100. They also check the total and the claim counts of a million policies against a separate
calculation: in a plain study, with grace, and with deaths and a table. And they check that a policy
with very many lapses and claims finishes in time. Others write each file with drawn quotes, headings,
invisible characters and line endings, and expect either the same figures or an exact refusal.
