# reconcile

Turns an indented product and region forecast into flat CSV rows. It makes rounded figures add up,
and leaves locked overrides untouched.

Build it with `stet build`, which writes tmp/main. Then give it a sheet, as a file or on standard
input:

```sh
cat > plan.txt <<'END'
Family / Product / Region | Jan
Bikes                     | 100
  Road                    | 66
    North                 | 33!
    South                 | 32
  Gravel                  | 33
END
tmp/main plan.txt
```
```
Family,Product,Region,period,kind,figure,original,locked
Bikes,,,Jan,total,100,100,no
Bikes,Road,,Jan,total,67,66,no
Bikes,Road,North,Jan,detail,33,33,yes
Bikes,Road,South,Jan,detail,34,32,no
Bikes,Gravel,,Jan,detail,33,33,no
```

There's a row for each line and period, in the sheet's order. `figure` is the reconciled figure, and
`original` is what the sheet had. A line with others under it is a `total`, so sum only the `detail`
rows.

A parent that's far from its children gets a warning on standard error, since a slip such as a stray
space may be the cause. The rows are still written, as the total may have been changed on purpose:

```sh
sed 's/100/150/' plan.txt | tmp/main > rows.csv
```
```
reconcile: warning: line 2: Jan: Bikes is 150, but the lines under it come to 99
```

If the locks can't all be kept, there are no rows, and each conflict is named on standard error:

```sh
sed 's/33!/133!/' plan.txt | tmp/main
```
```
reconcile: the locks can't all be kept, so there are no rows
line 2: Jan: Bikes has a top-level figure of 100, but the locks under it already come to 133
  line 4: North is locked at 133
```

It exits with 0 if it wrote the rows, with or without warnings, 1 if locks conflict, 2 if the sheet
can't be read or has a mistake in it, and 3 if the rows couldn't be written. A closed pipe, as with
`| head`, ends it with 141.

## The sheet

- The header names the levels, separated by `/`, and then each period after a `|`. There can be any
  number of each, as in `Product / Region | Jan | Feb | Mar`. It has to come first, and only once.
- A header with just one level can't have a period that reads as a figure, so `Bikes | 100` and
  `Product | 2027` are refused as a missing header. `Product | FY2027` and `Product / Region | 2027`
  are fine. That has a limit: a first line such as `Nuts / Bolts | 100` still passes for a header,
  and gets no rows. So does one such as `Bikes | 1,200`, where no cell is a valid figure.
- Every other line is a name, and then a cell for each period after a `|`.
- Top-level lines aren't indented. Indent the others with spaces or tabs, in the same way for each
  level all through the sheet. Lines under the same parent need different names.
- A cell is a figure such as `1200` or `12.5`, a locked figure such as `1200!`, or blank. Negative
  figures and thousands separators are refused, but a point is always a decimal point, so `1.200`
  is 1.2.
- Blank lines and lines that begin with `//` are passed over. The text is UTF-8.

## How figures are reconciled

Each period is reconciled by itself, from the top down, to the most decimal places that any of its
figures has.

- Locked figures and top-level figures are kept. Leave a top-level cell blank to have it added up.
- Each unlocked child first gets the locks under it, however deep they are. What's then left of the
  parent, after its locked children too, is shared in proportion to the children's free parts, or
  equally if those are all 0.
- A line's free part is its figure less the locks under it, or 0 if those come to more.
- Each child's exact share is rounded down. The spare units go to those that lost the most by that,
  and on a tie to the earlier line.
- No line goes below zero, or below the sum of the locks under it. If everything under an unlocked
  line is locked, it becomes that sum and takes no share.
- A blank is unlocked. It counts as the sum of the lines under it, or as 0 if there are none.

## When it warns

In each period, each parent that has a figure is compared with the sum of its children as typed. A
blank child counts as the sum of the lines under it as typed, or as 0 if it has none.

- There's a warning if they differ by more than a tenth of the parent's figure, and also by more
  than one of the period's smallest units for each child. So 100 over 60 and 30 gets none, and nor
  does 4 over 1 and 1.
- Warnings come period by period, in the sheet's order. They never change a row.
- A sheet that conflicts or is refused gets no warnings.

## What's proved, and what's only tested

Proved, for every sheet and each of its periods, whenever the work finishes:

- **Reading.** After the header, each line that isn't blank or a comment becomes one line of the
  sheet, with its own name and cells. It's deeper than another exactly if it's indented further.
- **Rows.** A row is made for each line and period, in order, with the names of the lines that it's
  under. It's a `total` exactly if there are lines under it. None is printed until the whole sheet
  has been reconciled.
- **Locks.** A locked figure is spelled as it was typed, and a top-level figure keeps its value.
- **Sums.** As the rows spell them, every parent is exactly the sum of its children, and no figure
  is negative.
- **Shares.** Each child gets its exact share, rounded, by the rules above. That covers blanks,
  zeros, buried locks, who gets a spare unit, ties, and what a blank top-level line comes to. So
  beyond its locks, and give or take a unit each, no line gets more for its free part than a
  sibling does.
- **No needless change.** A period that already adds up keeps its values, even if it has blanks.
- **Warnings.** The parents that are found for a warning are exactly those that are that far from
  their children, each once, in the sheet's order, and with the right sum. No warning is printed
  until the whole sheet has been reconciled.
- **Conflicts.** The locks are only called impossible if some period has no figures at all that add
  up and keep the locked and top-level ones. There's then at least one report. Each names a locked
  or top-level line, and real locks under it, each once. Those locks are enough by themselves to
  make that line's figure impossible.
- **Size.** Reconciling only fails in one other way, when a period's figures are too large.

src/rules.stet states the rules for figures, warnings and conflicts. The proofs rely on the claims
of Stet's own libraries.

The proofs begin at the input's bytes, and stop where a row's cells are handed to the CSV library,
or where the reports and the parents to warn of are handed to `main`. These are only tested:

- The header, both read and written. Quoting cells, and sending the rows and reports to the right
  stream with the right exit code.
- That each parent that was found gets its warning printed, and what the warning says.
- Which sheets are refused as mistaken, such as those with two lines of the same path or with a
  missing or second header, and that the others are accepted. The proofs take the first line that
  isn't blank or a comment to be the header, whatever it says.
- That a sheet is read as it looks, or else refused, if it has invisible characters or odd spaces.
- That every conflict is reported, and that it names just the first lock on each way down. Both are
  proved of one top-level line in one period, but gathering them all is only tested. So are the
  figures and the reason in a report's first line.
- That the work finishes, without overflowing or running out of stack.

The rows, the warnings and the reports are compared with a plain model's, on generated sheets of up
to three periods with mixed decimal places. The built program is run on a sheet of 300,000 lines and
one of 2,000 levels, each with and without a conflict.

Checked at run time: a period's figures, with their decimal points left out, must add up to no more
than about 9.2 × 10¹⁸, counting the totals as well as the lines under them. A sheet that goes over is
refused. If the period has decimals, the message also names the first line that has the most decimal
places, such as a pasted `0.30000000000000004`. Which lines it names is only tested.
