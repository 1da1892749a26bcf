// Terms and facts that the proofs in reading.stet use.
part of reading

// If those are the most places among the periods that share its outermost one, it works in them.
proof fn finest_is_used(sheet: Sheet, period: Size, places: Size) {
  spec outermost = sheet.totals.outermost

  require period < sheet.periods.size
  require every other in 0..sheet.periods.size {
    if outermost[other] == outermost[period] {
      every row in sheet.rows { cells.places_in(row.cells[other].text) <= places }
    }
  }

  require places == 0 or any other in 0..sheet.periods.size {
    outermost[other] == outermost[period] and rules.is_finest(sheet, other, places)
  }

  claim rules.works_in(sheet, none, period, places)

  prove every other in 0..sheet.periods.size {
    if outermost[other] == outermost[period] and other != period {
      sheet.totals.ranks[other] is not none and sheet.totals.ranks[period] is not none
    }
  } by {
    outermost_is_joined(sheet.totals, other)
    outermost_is_joined(sheet.totals, period)
  }
}

proof fn outermost_is_joined(totals: Totals, period: Size) {
  require period < totals.parts.size
  decreases rank_of(totals, period)
  claim (totals.ranks[totals.outermost[period]] is none) == (totals.ranks[period] is none)
  claim totals.ranks[period] is not none or totals.outermost[period] == period

  if totals.part_of[period] is some(total) { outermost_is_joined(totals, total) }
}

// The period has the figures of the lines before `end`.
spec fn is_read_to(sheet: Sheet, typed: Typed, period: Int, end: Int) -> Bool {
  some(places) = typed.places.get(period) else return false
  some(figures) = typed.figures.get(period) else return false
  lines = rules.lines_of(sheet, period, places)
  figures.size == end <= lines.size
    and every row, figure in figures { rules.has_figure(lines[row], figure) }
}

// Only those periods' figures have changed, and only the sums of periods that are joined or read.
spec fn leaves_the_rest(
  sheet: Sheet,
  periods: [Size],
  was: Typed,
  typed: Typed,
  old_sums: [Int],
  sums: [Int],
) -> Bool {
  typed.places == was.places
    and typed.figures.size == was.figures.size == sums.size == old_sums.size == sheet.periods.size
    and every other in 0..sheet.periods.size {
      periods.has(other)
        or (typed.figures[other] == was.figures[other]
          and (sheet.totals.ranks[other] is not none or sums[other] == old_sums[other]))
    }
}

spec fn units_before(sheet: Sheet, typed: Typed, period: Int, end: Int) -> Int {
  lines = rules.lines_of(sheet, period, typed.places.get(period) else 0)
  if 0 <= end <= lines.size { lines[..end].sum(line => line.units) } else { 0 }
}

proof fn units_only_grow(sheet: Sheet, typed: Typed, period: Size, row: Size) {
  require period < typed.places.size, row < sheet.rows.size

  spec lines = rules.lines_of(sheet, period, typed.places[period])
  claim units_before(sheet, typed, period, row) >= 0
  claim units_before(sheet, typed, period, row + 1)
    == units_before(sheet, typed, period, row) + lines[row].units
  claim units_before(sheet, typed, period, row + 1)
    <= units_before(sheet, typed, period, sheet.rows.size)
}
