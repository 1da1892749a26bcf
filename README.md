# reconcile

Turns an indented product and region forecast into flat CSV rows. It makes rounded figures add up,
and leaves locked overrides untouched.

Build it with `stet build`, which writes tmp/main. Then give it a sheet, as a file or on standard
input:

```sh
cat > plan.txt <<'END'
Family / Product / Region | Jan
Bikes                     | 100
  Road                    | 66
    North                 | 33!
    South                 | 32
  Gravel                  | 33
END
tmp/main plan.txt
```
```
Family,Product,Region,period,kind,figure,original,locked
Bikes,,,Jan,total,100,100,no
Bikes,Road,,Jan,total,67,66,no
Bikes,Road,North,Jan,detail,33,33,yes
Bikes,Road,South,Jan,detail,34,32,no
Bikes,Gravel,,Jan,detail,33,33,no
```

There's a row for each line and period, in the sheet's order. `figure` is the reconciled figure, and
`original` is what the sheet had. A line with others under it is a `total`, so sum only the `detail`
rows.

If the locks can't all be kept, there are no rows, and each conflict is named on standard error:

```sh
sed 's/33!/133!/' plan.txt | tmp/main
```
```
reconcile: the locks can't all be kept, so there are no rows
line 2: Jan: Bikes has a top-level figure of 100, but the locks under it already come to 133
  line 4: North is locked at 133
```

It exits with 0 if it wrote the rows, 1 if locks conflict, 2 if the sheet can't be read or has a
mistake in it, and 3 if the rows couldn't be written.

## The sheet

- The header names the levels, separated by `/`, and then each period after a `|`. There can be any
  number of each, as in `Product / Region | Jan | Feb | Mar`.
- Every other line is a name, and then a cell for each period after a `|`.
- Top-level lines aren't indented. Indent the others with spaces or tabs, in the same way for each
  level all through the sheet. Lines under the same parent need different names.
- A cell is a figure such as `1200` or `12.5`, a locked figure such as `1200!`, or blank. Negative
  figures and thousands separators are refused.
- Blank lines and lines that begin with `//` are passed over. The text is UTF-8.

## How figures are reconciled

Each period is reconciled by itself, from the top down, to the most decimal places that any of its
figures has.

- Locked figures and top-level figures are kept. Leave a top-level cell blank to have it added up.
- The difference between a parent and its children is shared among the unlocked children, in
  proportion to their figures. If those are all 0, they share equally.
- Each child's exact share is rounded down. The spare units go to those that lost the most by that,
  and on a tie to the earlier line.
- No line goes below zero, or below the sum of the locks under it. If everything under an unlocked
  line is locked, it becomes that sum. Either way its siblings make up the difference.
- A blank is unlocked. It counts as the sum of the lines under it, or as 0 if there are none.

## What's proved, and what's only tested

Proved, for the figures of any one period under any top-level line, whenever reconciling them
finishes:

- Every locked figure, and the top-level figure, keeps its value.
- Every parent is exactly the sum of its children, and no figure is negative.
- The locks are only called impossible if no figures at all could meet those two rules.
- Among siblings with written figures, none gets more for its size than one that's free to move,
  give or take a unit of rounding each, unless locks force it.
- Figures with no blanks that already add up keep their values.

It's also proved that converting a sheet prints no row until reconciling it has succeeded.

Only tested: reading the sheet, turning its lines into trees and back into rows, printing a locked
figure as it was typed, which lines a conflict names, how blanks and zeros share, and who gets a
spare unit. The whole command is compared with a plain model on generated sheets, and is run on one
of 300,000 lines and one of 2,000 levels.

Checked at run time: a period's figures, with their decimal points left out, must add up to no more
than about 9.2 × 10¹⁸. A sheet that goes over is refused.
