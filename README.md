# Policy Exposure by Age

`exposure` slices insurance policies at birthdays, anniversaries and year ends, and prints the exact
time at risk and the claim rate for each age and policy year.

## Running it
Build it with `stet build -o tmp/exposure`, and then try the made-up book in sample/:

    tmp/exposure sample/policies.csv sample/claims.csv --from 2023-01-01 --to 2024-12-31 --by age

```text
Study from 2023-01-01 to 2024-12-31, by age last birthday.
In a common year, 29 February falls on 28 February.
A year is 365.25 days, and a rate is claims per year.

  age  days   years  claims      rate
   41   302  0.8268       0  0.000000
   42   286  0.7830       1  1.277098
   43   641  1.7550       2  1.139626
   44   415  1.1362       0  0.000000
total  1644  4.5010       3  0.666515

Claims: 3 counted, 1 not covered, 1 outside the study
```

To see one policy's slices, and what became of each of its claims:

    tmp/exposure sample/policies.csv sample/claims.csv --from 2023-01-01 --to 2024-12-31 --trace P2

| Option | Meaning |
|-|-|
| `--from DATE`, `--to DATE` | The study's first and last days. Both are required, and both are included. |
| `--age last`, `next` or `nearest` | Which birthday gives the age. The default is `last`. |
| `--leap-day feb28` or `mar1` | Where 29 February falls in a common year. The default is `feb28`. |
| `--by age`, `policy-year` or `calendar-year` | What to split the rows by. Repeat it for more columns. The default is age and policy year. |
| `--trace ID` | Print that policy's slices in place of the totals. |

It exits with 1 for bad data, with 2 for a wrong option or a file that it can't read, and with 3 if
the report or trace couldn't be written. As usual, a closed pipe gives 141. A million policies over
ten years take about 2 seconds and 250 MB.

## The files
Both are CSV in UTF-8, with a header, and dates are YYYY-MM-DD. Other columns are ignored.

```text
policy,birth,start,lapse,reinstatement
P1,1980-06-15,2020-03-10,,
P2,1980-02-29,2021-09-01,2023-04-01;2024-10-01,2023-07-01
```

A policy is covered from its start. A lapse is the first day without cover, and a reinstatement is
the first day back. If there are several, list them in order, with semicolons between. The first
policy year is 1.

The file of claims has the columns `policy` and `date`. **A claim doesn't end the cover, and one on
the day of a lapse isn't covered.** So for a study of deaths, lapse each policy on the day after the
death. NOTES.md has the other conventions.

## How it's checked
Proved, for every history, study window, convention and choice of `--by`:
- **Dates.** The dates that are read from a policy's cells are the ones written there. They're
  accepted exactly when the birth, the start, and then lapses and reinstatements in turn are in order.
- **Cover.** A policy covers a day exactly when, by that day, it has started and those dates have as
  many reinstatements as lapses.
- **A claim's policy.** Given an id and a date, the claim goes to the policy with that id and to no
  other. It's refused exactly when there's no such policy or the date is before the birth.
- **Slices.** Each covered day inside the study is in exactly one of a policy's slices, and no other
  day is in any. So the slices add up to exactly those days. They're in order of date, and are cut
  only at a gap in cover or a change of group.
- **Groups.** Every day of a slice has that slice's age, policy year and calendar year. Ages on all
  three bases, and policy years, are what you'd count on a calendar under the declared leap-day
  convention.
- **Rows.** Each row's days and claims are what you'd get by going through the covered days and
  claims one at a time, and putting each in the group that applied on its date. Every row has
  exposure.
- **The total.** It has every covered day inside the study, and every claim on such a day, once.
- **Other claims.** One is "outside the study" if its date is, and otherwise "not covered". The
  report's two counts are each exact.
- **A claim in a trace.** Its verdict is worded by those same rules. It's counted exactly when one of
  the slices has its date, and then at that slice's age and policy year.
- **Rounding.** Years and rates are the exact figures, rounded to the nearest last digit, with halves
  going up.

Where the proofs stop: they begin at a policy's cells, each claim's id and date, and the study's
settings, and end at the figures, slices and verdicts. They're about runs that finish, so they don't
rule out a crash, as when memory runs out.

Only tested:
- Before that: reading the options, splitting the CSV, finding and trimming each cell, that a
  well-written date is never refused, that every row becomes one policy under its id or one claim on
  its date, and each refusal's file, line and exit code.
- After it: sorting and laying out the figures as text, and a trace's total and its one line for
  each claim.

The tests compare every line of the report and of a trace with a day-by-day model, for every choice
and order of `--by`, under all the conventions, and at ages past 100. They also check the total and
the claim counts of a million policies against a separate calculation, and that a
policy with very many lapses and claims finishes in time.
