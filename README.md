# reconcile

This command is for a sales planner who keeps a forecast in a text sheet, where indentation shows
which products and regions belong to what. Figures that were rounded separately often fail to add
up. The command makes them add up, leaves those that you locked with a `!` untouched, and writes
flat CSV rows.

Before you rely on it, see its [limits](#limits) and
[what's proved](#whats-proved-and-whats-only-tested).

## Running it

Build it with `stet build`, which writes tmp/main. Then give it a sheet, as a file or on standard
input:

```sh
cat > plan.txt <<'END'
Family / Product / Region | Jan
Bikes                     | 100
  Road                    | 66
    North                 | 33!
    South                 | 32
  Gravel                  | 33
END
tmp/main plan.txt
```
```
Family,Product,Region,period,kind,figure,original,locked
Bikes,,,Jan,total,100,100,no
Bikes,Road,,Jan,total,67,66,no
Bikes,Road,North,Jan,detail,33,33,yes
Bikes,Road,South,Jan,detail,34,32,no
Bikes,Gravel,,Jan,detail,33,33,no
```

There's a row for each line and period, in the sheet's order. `figure` is the reconciled figure, and
`original` is what the sheet had. A row is a `total` if its line has others under it, or if its
period is a [total](#totals) such as a quarter. So sum only the `detail` rows.

A parent that's far from its children gets a warning on standard error, since a slip such as a stray
space may be the cause. The rows are still written, as the total may have been changed on purpose:

```sh
sed 's/100/150/' plan.txt | tmp/main > rows.csv
```
```
reconcile: warning: line 2: Jan: Bikes is 150, but the lines under it come to 99
```

A figure that [moves far](#when-it-warns) is warned of too, as when a lock beside it wipes it out.

If the locks can't all be kept, there are no rows, and each conflict is named on standard error:

```sh
sed 's/33!/133!/' plan.txt | tmp/main
```
```
reconcile: the locks can't all be kept, so there are no rows
line 2: Jan: Bikes has a top-level figure of 100, but the locks under it already come to 133
  line 4: North is locked at 133
```

Add `--places 0` for whole numbers, or any other number of [decimal places](#decimal-places) up to
9.

It exits with 0 if it wrote the rows, with or without warnings, 1 if locks conflict, and 3 if the
rows couldn't be written. It exits with 2 if an option is wrong, or if the sheet can't be read, has
a mistake in it, is too large, has a lock that `--places` would change or has a locked total whose
spread doesn't fit. A closed pipe, as with `| head`, ends it with 141.

## The sheet

- The header names the levels, separated by `/`, and then each period after a `|`. There can be any
  number of each, as in `Product / Region | Jan | Feb | Mar`. It has to come first, and only once.
- A header with just one level can't have a period that reads as a figure, so `Bikes | 100` and
  `Product | 2027` are refused as a missing header. `Product | FY2027` and `Product / Region | 2027`
  are fine.
- A line that repeats the header's levels is refused as a second header, whatever the case of its
  letters. Case matters in all other names.
- Every other line is a name, and then a cell for each period after a `|`.
- Top-level lines aren't indented. Indent the others with spaces or tabs, in the same way for each
  level all through the sheet. Lines under the same parent need different names.
- A cell is a figure such as `1200` or `12.5`, a locked figure such as `1200!`, or blank. Negative
  figures and thousands separators are refused.
- Blank lines and lines that begin with `//` are passed over. The text is UTF-8.

## How figures are reconciled

Each plain period is reconciled by itself, from the top down, to the most decimal places that any of
its figures has, unless you [choose them](#decimal-places). Its unlocked figures are all written
with that many. If it's in a total, that's spread first, as the next section says.

- Locked figures and top-level figures are kept. Leave a top-level cell blank to have it added up.
- Each unlocked child first gets the locks under it, however deep they are. What's then left of the
  parent, after its locked children too, is shared in proportion to the children's free parts, or
  equally if those are all 0.
- A line's free part is its figure less the locks under it, or 0 if those come to more.
- Each child's exact share is rounded down. The spare units go to those that lost the most by that,
  and on a tie to the earlier line.
- No line goes below zero, or below the sum of the locks under it. If everything under an unlocked
  line is locked, it becomes that sum and takes no share.
- A blank is unlocked. It counts as the sum of the lines under it, or as 0 if there are none.

## Totals

A period in the header may name its parts, which makes it a total:

```sh
cat > quarter.txt <<'END'
Product / Region | Jan | Feb | Q1 = Jan + Feb
Road             | 100 | 100 | 214
  North          | 60  | 60! |
  South          | 40  | 40  |
END
tmp/main quarter.txt
```
```
Product,Region,period,kind,figure,original,locked
Road,,Jan,total,110,100,no
Road,,Feb,total,104,100,no
Road,,Q1,total,214,214,no
Road,North,Jan,detail,66,60,no
Road,North,Feb,detail,60,60,yes
Road,North,Q1,total,126,,no
Road,South,Jan,detail,44,40,no
Road,South,Feb,detail,44,40,no
Road,South,Q1,total,88,,no
```

Its parts are one or more other periods, anywhere in the header, and may be totals, as in
`Year = Q1 + Q2 + Q3 + Q4`. An empty or unknown name is refused, as is a period that's named as a
part twice, or a total that's inside itself. Periods that are joined by totals all use the most
decimal places that any of them has, or else those you chose. They're reconciled in three steps:

1. Each line's totals are spread, deepest lines first. A total's figure is shared among its parts
   just as a parent's is among its children, and so on down to the plain periods. The shares replace
   that line's figures.
   - A part's locks include those on the lines under it. One that holds only locks takes no share.
   - A blank total counts as the sum of its parts, and a blank plain period as the lines under it.
   - If parts tie for a spare unit on a line with nothing under it, it goes to the one that has had
     the fewest spare units, tied or not, on earlier such lines under the same top-level line.
   - On a parent, it goes to the one with the largest shortfall, which may be negative. That's what
     the lines under it come to in that part's plain periods, once spread and counted as for a
     blank, less the part's rounded-down share, locks included.
   - If they still tie, the earlier column gets it.
   - The shares of a locked total are held like locks from then on.
2. Each plain period is reconciled as above.
3. On every line, each total becomes the sum of its parts.

A top-level figure is kept, unless a total that it's inside has a figure on that line. So a yearly
target moves the months. Any other unlocked total gives way to the locks in it.

If the locks in a total can't meet its locked or kept figure, that's a conflict. The report gives
each lock's line and period, and names a locked total in place of its shares. Only one spread of a
locked total is tried, which is one of the [limits](#limits).

## Decimal places

`--places N` reconciles every period to N decimal places, where N is a whole number from 0 to 9:

```sh
tmp/main --places 0 <<'END'
Product / Region | Jan
Road             | 100.4
  North          | 33.33
  South          | 33.33
  West           | 33.34
END
```
```
Product,Region,period,kind,figure,original,locked
Road,,Jan,total,100,100.4,no
Road,North,Jan,detail,34,33.33,no
Road,South,Jan,detail,33,33.33,no
Road,West,Jan,detail,33,33.34,no
```

- Each figure is rounded once, before any adding up or sharing, with halves going up. So here 2.5
  would count as 3, and 1.49 as 1. A top-level figure that's kept is kept as rounded. `original`
  shows what you typed.
- N may be more than the sheet has. With `--places 1`, 100 over three 33s gives 33.4, 33.3 and 33.3.
- Warnings and the size limit go by the rounded figures, and by units of N places. A warning still
  quotes its line's own figure as typed.
- **A lock is never rounded.** If rounding would change one, such as `33.33!` here, there are no
  rows, the exit code is 2, and each such lock is named. Retype or unlock it, or choose more places.
  If any of them needs more than 9, not counting zeros at its end, you're told that `--places` can't
  go above 9 instead. `33.00!` is fine, and comes out as `33.00`.

## When it warns

In each plain period, each parent that has a figure is compared with the sum of its children as
typed. A blank child counts as the sum of the lines under it as typed, or as 0 if it has none.

In a total, each figure is compared with its parts as typed instead, and they count as its children.
A blank part counts as its own parts, or else as the lines under it.

- There's a warning if they differ by more than a tenth of the parent's figure, and also by more
  than one of the period's smallest units for each child. So 100 over 60 and 30 gets none, and nor
  does 4 over 1 and 1.

Then each typed figure, totals included, is compared with what it comes out as. Road `1000` over
North `1000!` and South `90` gives:

```
reconcile: warning: line 4: Jan: South is 90, but comes out as 0
```

- There's a warning if it moves by more than a quarter of itself, and also by more than two of the
  period's smallest units. So 100 may become 75, and 0 may become 2, with none.
- It's left out if that line, or one that it's under, gets the first kind of warning in that period
  or in one that's joined to it by totals.

All of the first kind come first. Each kind comes period by period, in the sheet's order. Warnings
never change a row, and a sheet that conflicts or is refused gets none.

## Limits

**Some slips in a sheet go unnoticed,** and give wrong rows that may come with no warning:

- A spreadsheet's own sums are counted again. Under a blank Road, North `60`, South `40` and a line
  `Total | 100` make Road 200. A `Q1` column with no `=` gets `detail` rows beside its months.
- Commenting out a parent gives its lines to the one before it, so comment those out too.
- A stray space can put a line under its sibling. That's only warned of if it makes a
  [large enough difference](#when-it-warns).
- If the header is missing, a first line such as `Nuts / Bolts | 100` or `Bikes | 1,200` passes for
  it, and gets no rows. A second header with other levels can pass for a line, if its periods read
  as figures, as in `Brand / Model | 2028`.
- A point is always a decimal point, so `1.200` is 1.2, and `--places 0` makes it 1.

**There's a size limit,** and a sheet that goes over it is refused. A period's figures, parents
included, may add up to about 9.2 × 10¹⁸ in whole numbers, and ten times less for each decimal place
that the period uses. So that's about 9.2 billion with `--places 9`, and only 92 if a pasted
`0.30000000000000004` sets the places. Periods that are joined by totals count as one for this. If
you didn't choose the places, the message names the first line that has the most decimals.

**A name can gain a `'`.** One goes before anything that a spreadsheet might run as a formula, even
in the middle of a name. So `=A1` comes out as `'=A1`, and `S,M,+XL` as `S,M,'+XL`.

**Very small figures can drift in a total.** Which month gets a unit is a guess, and each month is
then reconciled by itself, so an unlocked total may gain or lose units though the totals added up.

**Only one spread of a locked total is tried.** If a clash counts just some of its shares, another
spread might have fitted, so that isn't called a conflict. There are no rows, the exit code is 2,
and you're asked to lock those periods yourself:

```sh
tmp/main <<'END'
Product / Region | Jan | Feb | Q1 = Jan + Feb
Road             | 40! | 100 |
  North          | 50  | 50  | 100!
  South          | 0   | 40  |
END
```
```
reconcile: a locked total's spread doesn't fit, so there are no rows
line 2: Jan: Road is locked at 40, but the locks under it already come to 50
  line 3: Q1: North is locked at 100, and its spread holds 50 in Jan
another spread might fit, so lock those periods yourself
```

Here, locking North's Jan at `40!` or less mends it. You get the same advice if there was only one
spread, though it can't help then.

## What's proved, and what's only tested

The compiler proves these rules for every sheet that gets rows. With `--places`, they go by the
rounded figures.

- After the header, each line that isn't blank or a comment gets a row for each period, in order,
  with the full path that its indentation gives it and the right `kind`.
- A locked figure comes out as you typed it. A top-level figure is kept too, unless it's inside a
  total that has a figure on that line.
- Every parent is exactly the sum of its children, every total is exactly the sum of its parts, and
  no figure is negative.
- Each period uses the right number of decimal places, and figures are rounded with halves going up.
- Just the figures that [call for a warning](#when-it-warns) are found, with the right sums.
- In a period that's neither a total nor in one, each child gets the share that
  [the rules](#how-figures-are-reconciled) give it, and nothing changes if the period already adds
  up.

It also proves that nothing is written as a row or a warning until the whole sheet is reconciled,
and that a sheet is refused over rounding exactly if `--places` would change a lock. If a sheet has
no totals, its locks are only called impossible when they are, and each report names real locks that
are enough to show it. Once such a sheet is parsed, it can only fail to be reconciled over its locks
or the size limit.

The rest is only tested:

- With totals, tests check that the shares are fair, who wins a tie, that a sheet which adds up both
  ways is unchanged, and each conflict, spread that doesn't fit and refusal over size.
- Tests check how the header and the options are read, and which sheets are refused as mistaken,
  including those with invisible characters.
- Tests check that every conflict is reported, which lines the messages name, how they and the
  warnings are worded and printed, the writing of the CSV and the exit codes.
- Tests check that the work finishes, without overflowing or running out of stack. They run the
  built program on 300,000 lines, on 2,000 levels and on 2,000 nested totals.

Many of the tests compare the program with slow, plain models on generated sheets. src/rules.stet
states the rules for figures, warnings and conflicts, and the proofs rely on the claims of Stet's
own libraries. `stet prove` checks the proofs, and `stet test --scripts` runs the tests.
