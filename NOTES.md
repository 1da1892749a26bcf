# Notes

## Open questions about the spec

None.

## Rules that must always hold

1. A figure that I locked comes out exactly as I typed it, in a total too. `--places` never rounds
   one: if it would change a lock, the sheet is refused.
2. In every period, totals included, the lines under a parent add up to that parent exactly. On
   every line, each total is exactly the sum of its parts.
3. A difference is shared in proportion to what's free to move, however deep the locks are, and
   never drives a line below zero.
4. A sheet that already adds up both ways comes out unchanged. With `--places`, if it adds up both
   ways once it's rounded, nothing but the rounding changes its figures.
5. The same sheet always gives the same rows. Of two lines that tie for a spare unit, the earlier
   one gets it. A total's parts that tie take turns on the lowest lines, and on a parent they follow
   the lines under it, as README.md sets out.
6. If my locks can't all be kept, however deep they are, I'm told which lines clash and get no rows.
   If they can be kept, the sheet is never called impossible.
7. Every line of my sheet comes out under its own full path. None is dropped or given to the wrong
   parent.
8. I'm warned of every parent that's far from its children in a plain period, of every total that's
   far from its parts, and of every figure that moves far unless one of those warnings covers it,
   all as README.md measures them. I'm warned of nothing else, and a warning never changes a row.

## Other rules that a user would notice

- Names that look the same are the same, whatever invisible characters they have and however their
  spaces and accents were typed. Each is still written as it was typed.
- Two levels or two periods can't share a name, and a level can't take the name of one of the
  output's own columns, such as `kind`.
- Any period with an `=` in it is a total, and one with a `+` in its name can't be a part. A total
  may be called `2027` even in a header of one level, since no cell looks like `2027 = H1 + H2`.
- A second header is known by its levels alone, so under `Product | Jan`, a line called `product` is
  refused. Capitals are paired as Unicode does by default, so Turkish `İ` isn't the capital of `i`.
- A sheet is refused if it's empty, or has a control character, a locked blank (`!` alone) or a
  locked figure for a period. One with just a header gives just a header.
- A line is refused if it isn't what it looks like: if it's indented with a no-break space or
  another blank character, or if an invisible character hides its indentation, breaks its `//` or is
  its whole name.
- A sheet may have a byte-order mark and CR LF line endings, but the rows have neither.
- When a blank is added up, each line under it counts as no less than the locks in that line, and as
  exactly those if it holds nothing else.
- In a tie, a part that's a total counts the spare units that it got itself. Those that it handed
  to its own parts count for them.
- Only the first of these kinds of trouble that a sheet has is reported: its first mistake in
  syntax, all the locks that `--places` would change, in the sheet's order, the size limit, all its
  conflicts, period by period, and all the clashes that another spread might mend.
- If several periods are too large, one that's joined by totals is named before any other. Of the
  others, it's the earliest.
- A locked total that can't be met is taken as unlocked while other conflicts are looked for.
- A conflict names the line that can't be met, and the first lock on each way down from it. When the
  locks come to too much, locks of 0 and a locked total's shares of 0 are left out.
- A clash that counts all of a locked total names that total, and not the locks inside it. A report
  that involves no total doesn't repeat the period for each lock.
- A part that holds only locks isn't one of a locked total's shares. So with Jan and Feb locked, a
  clash with Mar counts all of Q1's shares. It's a conflict, and names the locks in Jan and Feb too.
- A message quotes a figure as typed, without its `!`, even if it's the rounded one that can't be
  met.
- A locked parent is warned of like any other.
- The warnings are printed before the rows, so they're given even if the rows are cut short. If they
  can't be printed, the rows are still written.
