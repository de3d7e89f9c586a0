# Notes

## Open questions
SPEC.md leaves these open. Each has the answer that the program gives today.

- **Does a claim end the cover?** No, as in health or accident insurance. A policy can have many
  claims, and only a lapse ends its cover. For a study of deaths, the data has to lapse the policy
  on the day after the death.
- **Is the day of a lapse covered?** No. It's the first day without cover, so a claim on that day
  isn't counted. The start date and the day of a reinstatement are covered.
- **When does age nearest birthday change?** Six calendar months after each birthday, and not at
  the midpoint in days, which can be a day or two away. The months count from the date of birth, so
  for someone born on 29 February it's always 29 August. The alternative is to count from that
  year's birthday, which would give 28 August or 1 September in a common year.
- **What about other dates that don't exist?** The leap-day convention moves them too. That covers
  the anniversary of a policy that started on 29 February, and a half-birthday such as 31 April.
  So `--leap-day` also changes the age nearest of some people who weren't born on a leap day, though
  the output's heading names only 29 February. The alternative is a fixed rule for those dates.
- **Is a claim from before the birth bad data?** Yes, under rule 6, so it's refused. The
  alternative is to set it aside, like a claim between the birth and the policy's start.
- **Is any age too old?** No. A birth in 0080, mistyped for 1980, gives rows at age 1940, and shows
  nowhere if the rows aren't split by age. The alternative is to refuse ages past a stated limit.
- **Is a repeated claim a mistake?** No. Two claims on one policy and one date are two claims, so a
  row that was exported twice counts twice. The alternative is to refuse it, or give claims ids.
- **How long is a year of exposure?** 365.25 days. The days are exact, and are always printed.

## Rules that must always hold
1. A policy's slices add up to exactly its covered days inside the study. No day is lost, no day is
   counted twice, and no day of a lapse is counted.
2. Every day of a slice has the age, policy year and calendar year that the slice is counted under.
3. Each covered claim inside the study is counted once, in the group that applied on its date. No
   other claim is counted.
4. A group never has a claim without exposure.
5. Leap-day birthdays follow one declared convention throughout the study.
6. Data that makes no sense is refused, with its file and line. It never turns into a quietly wrong
   rate.
7. The total line has every covered day and counted claim, whatever the rows are split by.
8. A policy's slices are in order of date, and are cut only where its group or its cover changes.

## Other rules
- A reinstatement doesn't restart the policy years. They always count from the start date.
- A lapse can be on the start date or on the day of a reinstatement, and a reinstatement can be on
  the day of its lapse, which leaves no gap and doesn't cut a slice.
- A claim outside the study is reported as that, whether or not the policy covered it. One inside
  the study but before the policy's start is reported as not covered.
- A group with no exposure has no row. A study with none has a total of 0, and `-` for its rate.
- Years are shown to four places and rates to six, with halves rounded up. Each comes from the exact
  days, so the rows' years may differ from the total's in the last places.
- Ids are compared exactly, including their case. Spaces around a cell or a heading are ignored,
  including no-break spaces and Unicode's other kinds.
- A header that names a column twice is refused, even if the study doesn't use that column. Headings
  are compared with their case, so a column "Lapse" beside "lapse" is ignored. Any number of them
  may be empty, but two that hold just the same spaces count as a repeat.
- A file that isn't UTF-8 is bad data, even if the wrong byte is in a column that's ignored.
- A trace checks both files in full, as a report does.
