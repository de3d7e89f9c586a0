# Reviews

## 2027-01-07, after days of grace (b13f6d7)
**No bug found.**

### What was tried, on the built program
- 10,000 random studies against a new day-by-day model, comparing every figure, slice and verdict in
  reports and traces. They mixed all the options, month ends, the years 1900, 2000 and 2100, events
  on the same day, missing rates, and claims, deaths and reinstatements on each side of the grace's
  last day.
- Odd values of `--grace`, odd dates and rates, the years 0000 and 9999, byte-order marks, CR and
  CR LF, UTF-16, stray quotes, repeated headings and a file's contents twice.
- Links, slow pipes, a file replaced during a run, the program's own output as input, and a full or
  closed output.
- A million policies over ten years (2.3 s and 254 MB, with or without the options), 100,000 columns,
  and a trace of some 450,000 lapses and 730,000 claims (1 s).

### For the owner to decide
None of these breaks a rule, but each can give a misleading figure with no warning. The study is of
2023, and policy A is `A,1980-06-15,2020-03-10,2023-04-01,` unless it's said otherwise.

1. **A death that's listed as a lapse can get days of grace.** If A dies on 2023-04-01,
   `--deaths --grace 30` gives 91 days. It gives 120 if `--deaths` is left off, and so does the same
   customer's second policy if it has that lapse and no claim of its own. Both follow from settled
   rules, but the README warns only about surrenders. Should it name deaths too?
2. **A file that's cut off in its last cell can still be valid.** If A is reinstated on 2023-07-01 it
   has 274 days, but if the file ends just before that date it has 90. A last rate of `0.0125` that's
   cut to `0.01` expects 0.0025 claims in place of 0.0031. Should a last line with no line ending be
   warned about? That wouldn't catch a cut between rows.
3. **Ditto marks in an ignored column can hide a row.** CSV reads two lone quotes as one cell with a
   line break in it, so this file has 2 claims and not 3. Should such a cell be warned about?

   ```text
   policy,date,note
   A,2023-02-01,"
   A,2023-02-02,"
   A,2023-02-03,y
   ```

The gaps that the owner has already settled or warned about are unchanged. For example, a claim
that's exported twice counts twice, and a table headed `Policy_Year` gives its rate for year 1 to
years 3 and 4.

### What's called proved
One thing was overstated. The claims tie a policy to its listed dates only through its cover with no
grace and no death, so they don't say that every listed lapse is kept. In a scratch copy that dropped
a lapse on the day of a reinstatement, all 74 claims were still proved, though with `--grace 30` a
policy lost 30 days and a claim. One test caught it, and the committed program gets that case right.
A claim that the policy's lapses and reinstatements are the listed ones would close the gap.

## 2027-01-07, a second look at the same program (b13608a)
**No bug found.** This review looked where the one above didn't, and didn't check again what's called
proved.

### What was tried, on the built program
- 3,000 random studies, each compared with itself in six ways. The days and claims of every group
  were the same with the window cut in two, the book cut in two, the rows shuffled, every date moved
  400 years, grace and deaths edited into the lapse dates by hand, and the traces added up.
- The command line: repeated, empty, shortened and misplaced options, `--deaths=false`, swapped files,
  `-` for a file, ids that begin with a dash, and file names that aren't UTF-8.
- Line numbers after blank lines and cells of several lines, empty files, stray semicolons,
  9999-12-31 for "never", NUL bytes, invisible characters, and ages and rates past 32, 64 and 128 bits.
- Signals while reading and while working, input that stalls for over five minutes, a reader that
  stalls for two, pipes that don't block, a limit on the output's size, and another time zone.
- A million policies with ten million claims (12 s), with a table of a million rates (3 s), and with
  420 other columns in a file of 4.4 GB (33 s). That last run took 4.4 GB of memory, so the README's
  250 MB is for a file with just the five columns.

### For the owner to decide
None of these is clearly against a rule, but each can give a misleading figure with no warning. The
first is the likeliest. The study is of 2023, and policy A is `A,1980-06-15,2020-03-10,,`.

1. **A select table by age at entry is read as one by current age.** Published select tables usually
   give the age at which the policy began. A began at 39, so this table means it to expect 0.0018
   claims. The program takes the rows for 42 and 43, as the rules say, and expects 0.0236. The README
   warns about probabilities and the age basis. Should it warn about this too?

   ```text
   age,policy_year,rate
   39,3,0.001
   39,4,0.002
   42,3,0.01
   42,4,0.02
   43,4,0.03
   ```

2. **A study can run past today.** On 2027-01-07, the sample with `--from 2023-01-01 --to 2042-12-31`,
   mistyped for 2024, gives a rate of 0.133335 in place of 0.666515, since it counts days that haven't
   happened. `--to 9999-12-31` for "no end" is also slow: 21 s for 10,000 policies. Should a window
   that ends in the future be warned about?
3. **An invisible character can hide a repeated policy.** A's row twice is refused. If the second
   copy begins with a byte-order mark, as it can when exports are joined, or its id ends in a
   zero-width space, there are 730 days and not 365. In the same way, a table that begins with two
   byte-order marks loses a first column of `policy_year`. Should such ids and headings be refused?
4. **A small file with a mainframe's line endings can be read as having no rows.** `iconv` turns
   EBCDIC's new line into U+0085, so the whole file is one header. With that ending, the lines
   `policy,date,note`, `A,2023-02-01,x` and `A,2023-03-01,y` give 0 claims and not 2. U+2028 does the
   same. It's refused if a date repeats or the last column is a required one, so a large file is
   unlikely to pass. Should a heading with such a character be refused, as one with a lone CR is?
