# reconcile

Turns an indented product and region forecast into flat CSV rows. It makes rounded figures add up,
and leaves locked overrides untouched.

Build it with `stet build`, which writes tmp/main. Then give it a sheet, as a file or on standard
input:

```sh
cat > plan.txt <<'END'
Family / Product / Region | Jan
Bikes                     | 100
  Road                    | 66
    North                 | 33!
    South                 | 32
  Gravel                  | 33
END
tmp/main plan.txt
```
```
Family,Product,Region,period,kind,figure,original,locked
Bikes,,,Jan,total,100,100,no
Bikes,Road,,Jan,total,67,66,no
Bikes,Road,North,Jan,detail,33,33,yes
Bikes,Road,South,Jan,detail,34,32,no
Bikes,Gravel,,Jan,detail,33,33,no
```

There's a row for each line and period, in the sheet's order. `figure` is the reconciled figure, and
`original` is what the sheet had. A row is a `total` if its line has others under it, or if its
period is a [total](#totals) such as a quarter. So sum only the `detail` rows.

A parent that's far from its children gets a warning on standard error, since a slip such as a stray
space may be the cause. The rows are still written, as the total may have been changed on purpose:

```sh
sed 's/100/150/' plan.txt | tmp/main > rows.csv
```
```
reconcile: warning: line 2: Jan: Bikes is 150, but the lines under it come to 99
```

A figure that [moves far](#when-it-warns) is warned of too, as when a lock beside it wipes it out.

If the locks can't all be kept, there are no rows, and each conflict is named on standard error:

```sh
sed 's/33!/133!/' plan.txt | tmp/main
```
```
reconcile: the locks can't all be kept, so there are no rows
line 2: Jan: Bikes has a top-level figure of 100, but the locks under it already come to 133
  line 4: North is locked at 133
```

Add `--places 0` for whole numbers, or any other number of [decimal places](#decimal-places) up to 9.

It exits with 0 if it wrote the rows, with or without warnings, 1 if locks conflict, and 3 if the
rows couldn't be written. It exits with 2 if an option is wrong, or if the sheet can't be read, has
a mistake in it, has a lock that `--places` would change or has a locked total whose spread doesn't
fit. A closed pipe, as with `| head`, ends it with 141.

## The sheet

- The header names the levels, separated by `/`, and then each period after a `|`. There can be any
  number of each, as in `Product / Region | Jan | Feb | Mar`. It has to come first, and only once.
- A header with just one level can't have a period that reads as a figure, so `Bikes | 100` and
  `Product | 2027` are refused as a missing header. `Product | FY2027` and `Product / Region | 2027`
  are fine. That has a limit: a first line such as `Nuts / Bolts | 100` still passes for a header,
  and gets no rows. So does one such as `Bikes | 1,200`, where no cell is a valid figure.
- A line that repeats the header's levels is refused as a second header, whatever the case of its
  letters. Case matters in all other names. A second header with other levels can pass for a line,
  if its periods read as figures, as in `Brand / Model | 2028`.
- Every other line is a name, and then a cell for each period after a `|`.
- Top-level lines aren't indented. Indent the others with spaces or tabs, in the same way for each
  level all through the sheet. Lines under the same parent need different names.
- A cell is a figure such as `1200` or `12.5`, a locked figure such as `1200!`, or blank. Negative
  figures and thousands separators are refused, but a point is always a decimal point, so `1.200`
  is 1.2.
- Blank lines and lines that begin with `//` are passed over. The text is UTF-8.

## How figures are reconciled

Each plain period is reconciled by itself, from the top down, to the most decimal places that any of
its figures has, unless you [choose them](#decimal-places). If it's in a total, that's spread first,
as the next section says.

- Locked figures and top-level figures are kept. Leave a top-level cell blank to have it added up.
- Each unlocked child first gets the locks under it, however deep they are. What's then left of the
  parent, after its locked children too, is shared in proportion to the children's free parts, or
  equally if those are all 0.
- A line's free part is its figure less the locks under it, or 0 if those come to more.
- Each child's exact share is rounded down. The spare units go to those that lost the most by that,
  and on a tie to the earlier line.
- No line goes below zero, or below the sum of the locks under it. If everything under an unlocked
  line is locked, it becomes that sum and takes no share.
- A blank is unlocked. It counts as the sum of the lines under it, or as 0 if there are none.

## Totals

A period in the header may name its parts, which makes it a total:

```sh
cat > quarter.txt <<'END'
Product / Region | Jan | Feb | Q1 = Jan + Feb
Road             | 100 | 100 | 214
  North          | 60  | 60! |
  South          | 40  | 40  |
END
tmp/main quarter.txt
```
```
Product,Region,period,kind,figure,original,locked
Road,,Jan,total,110,100,no
Road,,Feb,total,104,100,no
Road,,Q1,total,214,214,no
Road,North,Jan,detail,66,60,no
Road,North,Feb,detail,60,60,yes
Road,North,Q1,total,126,,no
Road,South,Jan,detail,44,40,no
Road,South,Feb,detail,44,40,no
Road,South,Q1,total,88,,no
```

Its parts are one or more other periods, anywhere in the header, and may be totals, as in
`Year = Q1 + Q2 + Q3 + Q4`. An empty or unknown name is refused, as is a period that's named as a
part twice, or a total that's inside itself. Periods that are joined by totals all use the most
decimal places that any of them has, or else those you chose. They're reconciled in three steps:

1. Each line's totals are spread, deepest lines first. A total's figure is shared among its parts
   just as a parent's is among its children, and so on down to the plain periods. The shares replace
   that line's figures.
   - A part's locks include those on the lines under it. One that holds only locks takes no share.
   - A blank total counts as the sum of its parts, and a blank plain period as the lines under it.
   - If parts tie for a spare unit on a line with nothing under it, it goes to the one that has had
     the fewest spare units, tied or not, on earlier such lines under the same top-level line.
   - On a parent, it goes to the one with the largest shortfall, which may be negative. That's what
     the lines under it come to in that part's plain periods, once spread and counted as for a
     blank, less the part's rounded-down share, locks included.
   - If they still tie, the earlier column gets it.
   - The shares of a locked total are held like locks from then on.
2. Each plain period is reconciled as above.
3. On every line, each total becomes the sum of its parts.

A top-level figure is kept, unless a total that it's inside has a figure on that line. So a yearly
target moves the months. Any other unlocked total gives way to the locks in it.

Very small figures can still drift. Which month gets a unit is a guess, and the second step takes
each month by itself, so an unlocked total may gain or lose units though the totals added up.

If the locks in a total can't meet its locked or kept figure, that's a conflict. The report gives
each lock's line and period, and names a locked total in place of its shares.

**A limit.** Only one spread of a locked total is tried. If a clash counts just some of its shares,
another spread might have fitted, so that isn't called a conflict. There are no rows, the exit code
is 2, and you're asked to lock those periods yourself:

```sh
tmp/main <<'END'
Product / Region | Jan | Feb | Q1 = Jan + Feb
Road             | 40! | 100 |
  North          | 50  | 50  | 100!
  South          | 0   | 40  |
END
```
```
reconcile: a locked total's spread doesn't fit, so there are no rows
line 2: Jan: Road is locked at 40, but the locks under it already come to 50
  line 3: Q1: North is locked at 100, and its spread holds 50 in Jan
another spread might fit, so lock those periods yourself
```

Here, locking North's Jan at `40!` or less mends it.

## Decimal places

`--places N` reconciles every period to N decimal places, where N is a whole number from 0 to 9:

```sh
tmp/main --places 0 <<'END'
Product / Region | Jan
Road             | 100.4
  North          | 33.33
  South          | 33.33
  West           | 33.34
END
```
```
Product,Region,period,kind,figure,original,locked
Road,,Jan,total,100,100.4,no
Road,North,Jan,detail,34,33.33,no
Road,South,Jan,detail,33,33.33,no
Road,West,Jan,detail,33,33.34,no
```

- Figures are rounded before any sharing, with halves going up, so here 2.5 would count as 3, and
  1.49 as 1. A top-level figure that's kept is kept as rounded. `original` shows what you typed.
- N may be more than the sheet has. With `--places 1`, 100 over three 33s gives 33.4, 33.3 and 33.3.
- Warnings and the size limit go by the rounded figures, and by units of N places. A warning still
  quotes its line's own figure as typed.
- **A lock is never rounded.** If rounding would change one, such as `33.33!` here, there are no
  rows, the exit code is 2, and each such lock is named. Retype or unlock it, or choose more places.
  If any of them needs more than 9, not counting zeros at its end, you're told that `--places` can't
  go above 9 instead. `33.00!` is fine, and comes out as `33.00`.

## When it warns

In each plain period, each parent that has a figure is compared with the sum of its children as
typed. A blank child counts as the sum of the lines under it as typed, or as 0 if it has none.

In a total, each figure is compared with its parts as typed instead, and they count as its children.
A blank part counts as its own parts, or else as the lines under it.

- There's a warning if they differ by more than a tenth of the parent's figure, and also by more
  than one of the period's smallest units for each child. So 100 over 60 and 30 gets none, and nor
  does 4 over 1 and 1.

Then each typed figure, totals included, is compared with what it comes out as. Road `1000` over
North `1000!` and South `90` gives:

```
reconcile: warning: line 4: Jan: South is 90, but comes out as 0
```

- There's a warning if it moves by more than a quarter of itself, and also by more than two of the
  period's smallest units. So 100 may become 75, and 0 may become 2, with none.
- It's left out if that line, or one that it's under, gets the first kind of warning in that period
  or in one that's joined to it by totals.

All of the first kind come first. Each kind comes period by period, in the sheet's order. Warnings
never change a row, and a sheet that conflicts or is refused gets none.

## What's proved, and what's only tested

With `--places`, these rules go by the unlocked figures once they're rounded.

Proved for every sheet that gets rows, with or without totals:

- **Reading.** After the header, each line that isn't blank or a comment becomes one line of the
  sheet, with its own name and cells. It's deeper than another exactly if it's indented further.
- **Rows.** A row is made for each line and period, in order, with the names of the lines that it's
  under. It's a `total` exactly if there are lines under it or its period is a total. None is
  printed until the whole sheet has been reconciled.
- **Places.** Each period uses the decimal places that you chose, or else the most that it or a
  period joined to it has. Figures are rounded to those, with halves going up, and each unlocked one
  is written with just that many.
- **Locks.** A locked figure comes out as it was typed, in a total too. A sheet is refused over
  rounding exactly if `--places` would change a lock's value.
- **Top-level figures.** Each keeps its value, unless it's inside a total that has a figure on that
  line.
- **Sums.** In the rows, every parent is exactly the sum of its children, in totals too. On every
  line, each total is exactly the sum of its parts. No figure is negative.
- **Warnings.** Every parent or total that [calls for a warning](#when-it-warns) is found, and no
  other. Each is found once, in the sheet's order, and with the right sum. Every figure that moves
  far is found too, unless one of those warnings covers it, and no other. That goes by the figures
  that the rows are written from. No warning is printed until the whole sheet has been reconciled.

Proved for each period that's neither a total nor in one:

- **Shares.** Each child gets its exact share, rounded, by the rules above. That covers blanks,
  zeros, buried locks, who gets a spare unit, ties, and what a blank top-level line comes to. So
  beyond its locks, and give or take a unit each, no line gets more for its free part than a
  sibling does.
- **No needless change.** A period that already adds up keeps its values, even if it has blanks.

Proved for every sheet that has no totals:

- **Conflicts.** The locks are only called impossible if some period has no figures at all that add
  up and keep the locked and top-level ones. There's then at least one report. Each names a locked
  or top-level line, and real locks under it, each once. Those locks are enough by themselves to
  make that line's figure impossible.
- **No other refusal.** Once the sheet is read, it's reconciled unless its locks conflict,
  `--places` would change a lock, or its figures are too large.

src/rules.stet states the rules for figures, warnings and conflicts. The proofs rely on the claims
of Stet's own libraries.

The proofs begin at the input's bytes, and stop where a row's cells are handed to the CSV library,
or where the reports and the figures to warn of are handed to `main`. These are only tested:

- The header, both read and written, including which parts a total names.
- Writing the cells as CSV. That can change a name: a `'` goes before anything that a spreadsheet
  might run as a formula, so `=A1` comes out as `'=A1`, and `S,M,+XL` as `S,M,'+XL`.
- Sending the rows and reports to the right stream, with the right exit code.
- Reading `--places` from the command line, and which locks are named and what's advised when it
  would change some.
- With totals: that the shares are the fair ones, which part gets a tied unit, and that a sheet that
  adds up both ways comes out unchanged.
- With totals: every reason for giving no rows, apart from a lock that `--places` would change. That
  covers whether the locks really conflict, which of them a report names, whether it exits with 1 or
  2, and whether the figures are really too large. On generated sheets, a search of all possible
  figures checks that the locks which a conflict names can't be kept.
- That each parent, total or figure that was found gets its warning printed, and what the warning
  says.
- Which sheets are refused as mistaken, such as those with two lines of the same path or with a
  missing or second header, and that the others are accepted. The proofs take the first line that
  isn't blank or a comment to be the header, whatever it says.
- That a sheet is read as it looks, or else refused, if it has invisible characters or odd spaces.
- That every conflict is reported, that a report names just the first lock on each way down, and the
  figures and the reason in its first line.
- That the work finishes, without overflowing or running out of stack.

The rows, the warnings and the reports are compared with a plain model's, on generated sheets of up
to three periods with mixed decimal places. With totals, nested up to two deep, so are the rows, the
warnings and whether there's a clash. Both are done with `--places` too, and totals also on
sheets that are full of ties, or where locks squeeze small figures. The built program is run on
a sheet of 300,000 lines and one of 2,000 levels, each with and without a conflict. With totals, it's
run on 41,000 lines of a year, with and without `--places`, on 2,000 levels and on 2,000 nested
totals.

**The size limit** is checked on every run, and a sheet that goes over it is refused. A period's
figures, parents included, may add up to about 9.2 × 10¹⁸ in whole numbers, and ten times less for
each decimal place that the period uses. So that's about 9.2 billion with `--places 9`, and only 92
if a pasted `0.30000000000000004` sets the places. Periods that are joined by totals count as one
for this. If you didn't choose the places, the message names the first line that has the most
decimals. Which lines it names is only tested.
