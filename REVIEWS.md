# Reviews

## 2027-01-06, after `--places` (9b90752)

**No bug found.**

### What I tried

- About 290,000 random sheets against a model written for this review, with up to 8 lines, 9
  periods, nested totals, blanks, locks, ties, exact halves and figures near the size limit, with
  and without `--places`. Every figure and warning matched. For each of some 61,000 sheets that
  exited with 1, an exact solver confirmed that the lines in each report can't all be kept.
- Odd values of `--places`, byte-order marks, CR and CRLF, mixed indentation, names that look like
  comments, headers or formulas, the same sheet twice, a sheet cut short, a link, the rows piped back
  in, and full or closed streams.
- A million tied lines, 500,000 warnings, 300,000 conflicts, 100,000 periods and a figure of ten
  million digits took about a second or less each. 20,000 levels took 14 s.

### For the owner to decide

I saw each of these. README.md or NOTES.md names most of them, so they look deliberate. In the
sheets below, ⏎ is a line break.

1. **A line can be lost or made up, with exit code 0 and no warning.** With the header left off,
   `Nuts / Bolts | 100⏎Cars | 5` gives no row for Nuts / Bolts, and `Bikes | 1,200⏎Cars | 5` none
   for Bikes. And if a sheet that begins `Family / Product | 2027` has another pasted after it that
   begins `family / product | 2028`, that header becomes a product with a figure of 2028, and the
   second sheet's figures come out as 2027's.
2. **`--places 0` hides a thousands point.** North `1.200` and South `800` under a blank Road give
   1, 800 and 801, with no warning. Without the option, the three decimals in every row show the slip.
3. **A stray space can go unnoticed.** Under a blank Bikes, with `Gravel | 58` indented one space
   more than `Road | 60`, Gravel becomes a region of Road, and Bikes is 60 and not 118. There's no
   warning, since 58 is within a tenth of 60.
4. **A locked total can be refused over one unit of rounding.** Road has 33 in Jan and 34 in Feb.
   North and South each have 17 and 17, with Q1 at `33!` and `34!`. That exits with 2, though 16 and
   17 for North would keep everything. It's README.md's limit of one spread. Of the random sheets
   that were refused this way, about six in seven had an answer, if fractions are allowed.
5. **A name can get a `'` in its middle.** `Voucher 10,-` comes out as `Voucher 10,'-`, and
   `Sizes S,M,L,+XL` as `Sizes S,M,L,'+XL`, so a lookup by name would miss them. That guards a
   spreadsheet that's set to another separator from a formula, but NOTES.md only tells of a `'`
   before a name.
6. **A pasted figure that's locked gets the sheet refused.** `0.30000000000000004!` exits with 2
   under `--places 2`, and no N can hold it, though the message offers "choose more places". This is
   the open question in NOTES.md.
7. **Reporting many clashes is slow if a total holds hundreds of periods.** With 10,500 lines and a
   clash in every period, 52 periods take 0.3 s, 365 take 7 s and 1,095 take 66 s. Without the
   clashes they take 0.3 s, 2 s and 6 s. I doubt that a planner keeps such a sheet.
