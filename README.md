# Policy Exposure by Age

Actuaries compare the number of claims with exposure, which is the total time that customers were
covered. The command `exposure` works that out to the day. It reads a file of insurance policies and
a file of claims, and cuts each policy's cover into slices at birthdays, anniversaries and year ends.
Then it prints the exposure, the claims and the claim rate for each age and policy year.

## Running a study
You need two files. Both are CSV in UTF-8 with a header, and their dates are written YYYY-MM-DD. Any
other columns are ignored. The first file has a row for each policy, as sample/policies.csv does:

```text
policy,birth,start,lapse,reinstatement
P1,1980-06-15,2020-03-10,,
P2,1980-02-29,2021-09-01,2023-04-01;2024-10-01,2023-07-01
P3,1981-11-30,2023-02-01,2024-02-01,
```

A policy is covered from its start, which begins policy year 1. A lapse is the first day without
cover, and a reinstatement is the first day back. If there are several, list them in order, with
semicolons between them.

The second file has a row for each claim, as sample/claims.csv does:

```text
policy,date
P1,2022-08-19
P1,2023-06-15
P2,2023-02-28
P2,2023-05-20
P3,2023-12-24
```

From the top of this project, build the command and study those made-up policies over two years:

    stet build -o tmp/exposure
    tmp/exposure sample/policies.csv sample/claims.csv --from 2023-01-01 --to 2024-12-31 --by age

```text
Study from 2023-01-01 to 2024-12-31, by age last birthday.
In a common year, 29 February falls on 28 February.
A year is 365.25 days, and a rate is claims per year.

  age  days   years  claims      rate
   41   302  0.8268       0  0.000000
   42   286  0.7830       1  1.277098
   43   641  1.7550       2  1.139626
   44   415  1.1362       0  0.000000
total  1644  4.5010       3  0.666515

Claims: 3 counted, 1 not covered, 1 outside the study
```

Each row gives the time that the customers were covered at that age, and the claims that they made in
it. Two claims aren't counted, since one came while P2 was lapsed and one came before the study.
**Without `--deaths`, a claim doesn't end the cover, and one on the day of a lapse isn't covered unless
there are days of grace.**

To see one policy's slices, and what became of each of its claims, ask for a trace. It also shows the
policy's history, always as the file lists it.

    tmp/exposure sample/policies.csv sample/claims.csv --from 2023-01-01 --to 2024-12-31 --trace P2

## Options
| Option | Meaning |
|-|-|
| `--from DATE`, `--to DATE` | These are the study's first and last days. Both are required, and both are included. |
| `--age last`, `next` or `nearest` | This says which birthday gives the age. The default is `last`. |
| `--leap-day feb28` or `mar1` | This says where 29 February falls in a common year. The default is `feb28`. |
| `--by age`, `policy-year` or `calendar-year` | Split the rows by this, and repeat it for more columns. The default is age and policy year. |
| `--trace ID` | Print that policy's slices in place of the totals. It takes any option but `--by`. |
| `--deaths` | Treat each claim as the customer's death, which ends the cover. |
| `--grace DAYS` | Give each lapse this many days of cover, from 0 to 365. The default is 0. |
| `--expected TABLE` | Add the claims that this table of rates expects, and the ratio of actual to expected. |

The command exits with 1 for bad data or a missing rate, with 2 for a wrong option or a file that it
can't read, and with 3 if its output couldn't be written. A closed pipe gives 141, as usual.

A million policies over ten years take 2 to 4 seconds and about 250 MB, with any of the options. That
memory is for a file with just the five columns. Each file is read whole, so a wider one needs more.

### Deaths
With `--deaths`, the day of death is the last day of cover. A lapse on that day only records the
death, so the death counts.

### Days of grace
Many books date a lapse at the missed premium, though claims are paid for about a month more. With
`--grace 30`, a policy that lapses on 1 April is covered through 30 April. Those are ordinary covered
days, so a table needs rates for them.

**A surrender or a death that's listed only as a lapse gets days of grace too,** since the file can't
tell them apart. That adds exposure for days on which the customer had no cover. A death ends the
grace only with `--deaths`, and a claim on that policy.

### Expected claims
A table of rates is a third CSV file, with the columns `age`, `rate` and, optionally, `policy_year`.
A rate is claims per year, from 0 to 100, with up to eight places. sample/rates.csv begins like this:

```text
age,policy_year,rate
41,1,0.0009
41,,0.0015
```

A covered day takes the rate for its age and policy year, or else its age's row with no policy year.
If it has neither, the study is refused. Each day expects its rate divided by 365.25, and `a/e` is the
actual claims divided by the expected ones.

    tmp/exposure sample/policies.csv sample/deaths.csv --from 2023-01-01 --to 2024-12-31 --by age \
      --deaths --expected sample/rates.csv

```text
Study from 2023-01-01 to 2024-12-31, by age last birthday.
In a common year, 29 February falls on 28 February.
Each claim is a death, which ends the cover.
A year is 365.25 days, and a rate is claims per year.

  age  days   years  claims      rate  expected       a/e
   41   302  0.8268       0  0.000000    0.0007    0.0000
   42   287  0.7858       1  1.272648    0.0012  823.0059
   43   641  1.7550       0  0.000000    0.0033    0.0000
   44   281  0.7693       1  1.299822    0.0016  618.9629
total  1511  4.1369       2  0.483455    0.0069  289.4674

Claims: 2 counted, 0 not covered, 0 outside the study
```

The a/e of 289 is no mistake. It comes from two deaths among three made-up policies, where the table
expects 0.0069.

The command can't tell what a table means, so check these three things:
- **Yearly probabilities need converting to rates.** Most mortality tables give q, the probability of
  dying within the year, and as it stands that expects too few deaths, most of all at old ages. If the
  risk is constant through the year, the rate is −ln(1 − q), so a q of 0.3 becomes 0.35667494.
- **The ages have to be on the same basis as `--age`.**
- **Ages at entry need restating as the age on each day.** Most select tables give the age at which
  the policy began, and the command would use the rates of people who joined years older. Add the
  policy year to each age and subtract 1, so that `39,4,0.002` becomes `42,4,0.002`. Put ultimate rates
  under the age reached, with a blank policy year. This is approximate, since after a birthday the
  rest of the policy year takes the rate for the next age at entry. The table needs those rows too.

## Files that are refused
Bad data is refused with its file and line, and no figures are printed. Besides dates and ids that
make no sense, that covers four things that would give a wrong figure in silence:
- **Ditto marks can hide rows,** since CSV reads everything between two lone `"` marks as one cell. So
  no cell or heading may hold both a comma and a line break and, spaces aside, begin with one of them.
  Other cells of several lines are fine. As a known limit, this misses marks that end one row and
  begin the next, if other marks on both rows pair up to give the right number of cells.
- **An invisible character in an id can hide a repeated policy.** That's any that Unicode calls default
  ignorable, such as a zero-width space, or a byte-order mark where two exports were joined. One
  byte-order mark at the start of a file is fine.
- **A heading that's nearly right would lose its column.** That's one such as `Policy_Year` in a
  table, which differs from a column of that file only by capitals or invisible characters. A
  misspelled one, such as `policy year`, is just ignored.
- **Unknown line endings would leave a file with no rows.** Lines end in LF or CR LF. A header can't
  hold U+0085, which a mainframe uses, U+2028, U+2029 or any control character but a tab, CR or LF.

NOTES.md has the finer rules.

## What's proved
These hold for every history, study window, convention, number of days of grace and choice of `--by`:
- **Dates.** The dates that are read from a policy's cells are the ones written there. They're
  accepted exactly when the birth, the start, and then lapses and reinstatements in turn are in order.
- **Ids.** The check on an id refuses just those with an invisible character, going by the list in
  Stet's Unicode library, and no policy in a study has one.
- **A claim's policy.** A claim goes to the policy with its id and to no other, and is its death just
  with `--deaths`. It's refused exactly when there's no such policy, it's from before the birth, or
  it's a death that's the policy's second or comes before the start or a reinstatement.
- **Cover.** With no death and no grace, a policy covers a day exactly when, by that day, it has
  started and has been reinstated as often as it has lapsed. Grace adds just each lapse's first days,
  up to any death. A death changes no earlier day, and leaves no later one covered. Its own day is
  covered unless the policy is still lapsed from an earlier date, and has run out of grace.
- **Slices.** Each covered day inside the study is in exactly one of a policy's slices, and no other
  day is in any. They're in order of date, and are cut only at a gap in cover or a change of group.
- **Groups.** Every day of a slice has that slice's age, policy year and calendar year, as you'd count
  them on a calendar under the declared conventions.
- **Rows and the total.** Each row has the days, claims and rates that you'd get by going through the
  covered days and claims one at a time, and putting each in the group that applied on its date. Every
  row has exposure, and the total has each of those days, rates and claims once.
- **Missing rates.** Adding up a study, or listing a trace's slices, fails exactly when one of its
  covered days has no rate. It names the lowest such age, and then that age's lowest such policy year.
- **Claims that aren't counted.** Each is "outside the study" if its date is, and otherwise "not
  covered", and the report's count of each kind is exact. A trace words its verdicts by the same rules.
  It counts a claim exactly when a slice has its date, and then at that slice's age and policy year.
- **Rounding.** Years, rates, expected claims and a/e are the exact figures, rounded to the nearest
  last digit, with halves going up. There's no a/e exactly when nothing is expected.

The proofs begin at a policy's cells, each claim's id and date, the study's settings and the rate that
the table gives each group. They end at the figures, slices and verdicts. They're about runs that
finish, so they don't rule out a crash, as when memory runs out.

## What's only tested
- The rules about grace and deaths are proved for the lapses and reinstatements that the program keeps
  after reading a row. That it keeps every one that's listed, even a lapse on the day of a
  reinstatement, is only tested.
- Reading the files is only tested. That means splitting the CSV, finding and trimming each cell,
  accepting every well-written date, and turning every row into one policy under its id or one claim
  on its date. It includes checking a table of rates, and choosing its row for an age and policy year.
- So is refusing ditto marks, headings that are nearly right, control characters in a header and
  invisible characters in a claim's id. So are each refusal's words, file, line and exit code.
- So is reading the options and passing them on, and sorting the figures and laying them out as text.
- So are a trace's history, its totals, its expected claims and its one line for each claim.

The tests compare every line of reports and traces with a day-by-day model, under all the options and
at ages past 100. They check the totals of a million policies against a separate calculation, and that
a policy with very many lapses and claims finishes in time. Others write each file with drawn quotes,
headings, invisible characters and line endings, and expect the same figures or an exact refusal.
