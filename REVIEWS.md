# Reviews

## 2027-01-07, after days of grace (b13f6d7)
**No bug found.**

### What was tried, on the built program
- 10,000 random studies against a new day-by-day model, comparing every figure, slice and verdict in
  reports and traces. They mixed all the options, month ends, the years 1900, 2000 and 2100, events
  on the same day, missing rates, and claims, deaths and reinstatements on each side of the grace's
  last day.
- Odd values of `--grace`, odd dates and rates, the years 0000 and 9999, byte-order marks, CR and
  CR LF, UTF-16, stray quotes, repeated headings and a file's contents twice.
- Links, slow pipes, a file replaced during a run, the program's own output as input, and a full or
  closed output.
- A million policies over ten years (2.3 s and 254 MB, with or without the options), 100,000 columns,
  and a trace of some 450,000 lapses and 730,000 claims (1 s).

### For the owner to decide
None of these breaks a rule, but each can give a misleading figure with no warning. The study is of
2023, and policy A is `A,1980-06-15,2020-03-10,2023-04-01,` unless it's said otherwise.

1. **A death that's listed as a lapse can get days of grace.** If A dies on 2023-04-01,
   `--deaths --grace 30` gives 91 days. It gives 120 if `--deaths` is left off, and so does the same
   customer's second policy if it has that lapse and no claim of its own. Both follow from settled
   rules, but the README warns only about surrenders. Should it name deaths too?
2. **A file that's cut off in its last cell can still be valid.** If A is reinstated on 2023-07-01 it
   has 274 days, but if the file ends just before that date it has 90. A last rate of `0.0125` that's
   cut to `0.01` expects 0.0025 claims in place of 0.0031. Should a last line with no line ending be
   warned about? That wouldn't catch a cut between rows.
3. **Ditto marks in an ignored column can hide a row.** CSV reads two lone quotes as one cell with a
   line break in it, so this file has 2 claims and not 3. Should such a cell be warned about?

   ```text
   policy,date,note
   A,2023-02-01,"
   A,2023-02-02,"
   A,2023-02-03,y
   ```

The gaps that the owner has already settled or warned about are unchanged. For example, a claim
that's exported twice counts twice, and a table headed `Policy_Year` gives its rate for year 1 to
years 3 and 4.

### What's called proved
One thing was overstated. The claims tie a policy to its listed dates only through its cover with no
grace and no death, so they don't say that every listed lapse is kept. In a scratch copy that dropped
a lapse on the day of a reinstatement, all 74 claims were still proved, though with `--grace 30` a
policy lost 30 days and a claim. One test caught it, and the committed program gets that case right.
A claim that the policy's lapses and reinstatements are the listed ones would close the gap.
