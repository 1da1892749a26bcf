# Reviews

## 2027-01-06, after `--places` (9b90752)

**No bug found.**

### What I tried

- About 290,000 random sheets against a model written for this review, with up to 8 lines, 9
  periods, nested totals, blanks, locks, ties, exact halves and figures near the size limit, with
  and without `--places`. Every figure and warning matched. For each of some 61,000 sheets that
  exited with 1, an exact solver confirmed that the lines in each report can't all be kept.
- Odd values of `--places`, byte-order marks, CR and CRLF, mixed indentation, names that look like
  comments, headers or formulas, the same sheet twice, a sheet cut short, a link, the rows piped back
  in, and full or closed streams.
- A million tied lines, 500,000 warnings, 300,000 conflicts, 100,000 periods and a figure of ten
  million digits took about a second or less each. 20,000 levels took 14 s.

### For the owner to decide

I saw each of these. README.md or NOTES.md names most of them, so they look deliberate. In the
sheets below, ⏎ is a line break.

1. **A line can be lost or made up, with exit code 0 and no warning.** With the header left off,
   `Nuts / Bolts | 100⏎Cars | 5` gives no row for Nuts / Bolts, and `Bikes | 1,200⏎Cars | 5` none
   for Bikes. And if a sheet that begins `Family / Product | 2027` has another pasted after it that
   begins `family / product | 2028`, that header becomes a product with a figure of 2028, and the
   second sheet's figures come out as 2027's.
2. **`--places 0` hides a thousands point.** North `1.200` and South `800` under a blank Road give
   1, 800 and 801, with no warning. Without the option, the three decimals in every row show the slip.
3. **A stray space can go unnoticed.** Under a blank Bikes, with `Gravel | 58` indented one space
   more than `Road | 60`, Gravel becomes a region of Road, and Bikes is 60 and not 118. There's no
   warning, since 58 is within a tenth of 60.
4. **A locked total can be refused over one unit of rounding.** Road has 33 in Jan and 34 in Feb.
   North and South each have 17 and 17, with Q1 at `33!` and `34!`. That exits with 2, though 16 and
   17 for North would keep everything. It's README.md's limit of one spread. Of the random sheets
   that were refused this way, about six in seven had an answer, if fractions are allowed.
5. **A name can get a `'` in its middle.** `Voucher 10,-` comes out as `Voucher 10,'-`, and
   `Sizes S,M,L,+XL` as `Sizes S,M,L,'+XL`, so a lookup by name would miss them. That guards a
   spreadsheet that's set to another separator from a formula, but NOTES.md only tells of a `'`
   before a name.
6. **A pasted figure that's locked gets the sheet refused.** `0.30000000000000004!` exits with 2
   under `--places 2`, and no N can hold it, though the message offers "choose more places". This is
   the open question in NOTES.md.
7. **Reporting many clashes is slow if a total holds hundreds of periods.** With 10,500 lines and a
   clash in every period, 52 periods take 0.3 s, 365 take 7 s and 1,095 take 66 s. Without the
   clashes they take 0.3 s, 2 s and 6 s. I doubt that a planner keeps such a sheet.

## 2027-01-06, a second look (cdabfa8)

**No bug found.**

### What I tried

- 90,000 sheets built from a known answer, with 9 to 41 lines, up to 8 levels and up to 14 plain
  periods, in nested totals and shuffled columns. Those that added up came out unchanged, and those
  whose locks could be kept never exited with 1. With one wrong lock planted, every report on a sheet
  that exited with 1 named it. Reconciling an answer again, with more of it locked, changed nothing.
- 8,000 years of months and quarters, with each figure rounded separately and months of 20 or more.
  None was warned of, and no figure moved by more than 9. Small or tied figures do worse, as below.
- Named pipes, a terminal, streams that don't block, a writer or reader that stalls for 35 s,
  standard input that's partly read already, odd file names, and appending the rows to the sheet.
- Five years for 55,000 lines took 3 s and 310 MB. With clashes in every product and year, they
  took up to 8 s and 1.4 GB.

### For the owner to decide

I saw each of these, and each follows README.md's rules. The first five exit with 0 and **no
warning**. In the first two, the header has twelve months and a Year that's their total.

1. **Ties pile up, so a line can lose its whole year.** Road has 1 a month and a Year of 12. Its
   three regions each have a Year of 4, and months that rounded to 0. Their years come out as 12, 0
   and 0, though 4, 4 and 4 added up. Put a closed region first, with 0 in every cell, and it gets 8
   of the 12. Larger ties drift too: under 210 a month, twenty regions with 11 a month and a Year of
   126 come out as 132 for the first ten, and 120 for the rest.
2. **Ties can also make up a season.** Road has 30 a month and a Year of 360. Its twenty regions each
   have a Year of `18!`, and months that rounded to 2. Road comes out as 40 a month from Jan to Jun,
   and 20 from Jul to Dec, though 30 a month would keep every lock. It does the same with no locks,
   if Road is left blank.
3. **One override can wipe out its sibling, or revive a closed one.** Road `1000` over North `1000!`
   and South `90` gives South 0. Road `100` over North `92!` and Closed `0` gives Closed 8. Warnings
   go by the parent's gap, and not by how far a child moves.
4. **Commenting out a parent gives its lines to the one before it.** Under a blank Bikes, a blank
   Road has North `60`, and Gravel has South `40`. With `//` before Gravel, South becomes a region of
   Road, and Road is 100.
5. **A spreadsheet's own sums are counted again.** Under a blank Road, North `60`, South `40` and a
   line `Total | 100` make Road 200. A `Q1` column with no `=` gets `detail` rows beside its months.
6. **"Another spread might fit" is said even where there's only one spread.** Road has `5!` in Jan,
   and its only region has Q1 locked at `0!`. That exits with 2, as you settled, but the advice to
   lock those periods can't help.
7. **`--places` doesn't take all that a spreadsheet may paste.** `5.55E-17`, a near-zero left over
   from a subtraction, is refused as not a figure, with exit code 2 and its line named.
