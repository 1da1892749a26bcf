// Finds the typed figures that come out far from what they were. Those that a gap's warning already
// accounts for are left out.
import ./cells { Cell }
import ./forecast { Column }
import ./rules { Line }
import ./shares { Amount }
import ./sheets { Sheet }

// It moves by more than a quarter of itself, and by more than two units.
spec fn moves_far(line: Line, amount: Int) -> Bool {
  distance = (amount - line.units).abs()
  not line.is_blank and distance * 4 > line.units and distance > 2
}

// The line has a gap in this period, or in one that's joined to it.
spec fn has_gap(sheet: Sheet, columns: [Column], period: Int, row: Int) -> Bool {
  opaque
  any other, column in columns {
    sheet.totals.outermost.get(other) == sheet.totals.outermost.get(period)
      and any gap in column.gaps { gap.row == row }
  }
}

spec fn is_at_or_under(lines: [Line], top: Int, row: Int) -> Bool {
  top == row or rules.is_under(lines, top, row)
}

spec fn needs_warning(sheet: Sheet, columns: [Column], period: Int, row: Int) -> Bool {
  some(column) = columns.get(period) else return false
  lines = rules.lines_of(sheet, period, column.places)
  lines.get(row) is some(line)
    and column.amounts.get(row) is some(amount)
    and moves_far(line, amount)
    and not any top in 0..row + 1 {
      is_at_or_under(lines, top, row) and has_gap(sheet, columns, period, top)
    }
}

spec fn moves_before(sheet: Sheet, columns: [Column], period: Int, end: Int) -> [Int] {
  range_list(0, end).filter(row => needs_warning(sheet, columns, period, row))
}

// Returns the rows to warn of in each period.
pub fn find(sheet: Sheet, columns: [Column]) -> List<List<Size>> {
  proved require columns.size == sheet.periods.size
  claim result.size == columns.size and every period, rows in result {
    rows == moves_before(sheet, columns, period, sheet.rows.size)
  }

  gap_rows = gap_rows_by_outermost(sheet, columns)
  var found = List<List<Size>>()
  for period, outermost in sheet.totals.outermost {
    found.push(find_in_period(sheet, columns, period, gap_rows[outermost]))
  }

  found
}

// Gathers the gaps of periods that are joined, under their outermost total.
fn gap_rows_by_outermost(sheet: Sheet, columns: [Column]) -> List<Set<Size>> {
  proved require columns.size == sheet.periods.size
  claim result.size == columns.size and every period, outermost in sheet.totals.outermost {
    every row: Size {
      result[outermost].has(row) == has_gap(sheet, columns, period, row)
    }
  }

  var rows = List.filled(columns.size, Set<Size>())
  for done, column in columns {
    invariant rows.size == columns.size and every period, outermost in sheet.totals.outermost {
      every row: Size {
        rows[outermost].has(row) == has_gap(sheet, columns[..done], period, row)
      }
    }

    rows[sheet.totals.outermost[done]].extend(column.gaps.map(gap => gap.row))
  }

  rows
}

fn find_in_period(
  sheet: Sheet,
  columns: [Column],
  period: Size,
  gap_rows: Set<Size>,
) -> List<Size> {
  proved require period < columns.size and columns.size == sheet.periods.size
  proved require every row: Size { gap_rows.has(row) == has_gap(sheet, columns, period, row) }
  claim result == moves_before(sheet, columns, period, sheet.rows.size)

  column = columns[period]
  spec lines = rules.lines_of(sheet, period, column.places)
  var found = List<Size>()

  // The highest line with a gap that the last row is, or is under.
  var gap_above: Size? = none
  for index, row in sheet.rows {
    invariant found == moves_before(sheet, columns, period, index)
    invariant if gap_above is some(top) {
      gap_rows.has(top) and is_at_or_under(lines, top, index - 1)
    }

    invariant every other in 0..index {
      if gap_rows.has(other) and is_at_or_under(lines, other, index - 1) {
        gap_above is some(top) and top <= other
      }
    }

    is_under_gap = gap_above is some(top) and row.depth > sheet.rows[top].depth
    if not is_under_gap {
      gap_above = if gap_rows.has(index) { index } else { none }
    }

    is_move =
      gap_above is none and is_far_from(row.cells[period], column.places, column.amounts[index])
    prove is_move == needs_warning(sheet, columns, period, index)
    if is_move { found.push(index) }
  }

  found
}

fn is_far_from(cell: Cell, places: Size, amount: Amount) -> Bool {
  proved require cells.is_valid(cell)
  claim result == moves_far(rules.line_of(0, cell, places), amount)

  figure = cell.figure(places) else panic("it was read when the sheet was reconciled")
  typed = figure.amount() else return false
  (amount - typed).abs() > max(typed / 4, 2)
}

pub fn describe(sheet: Sheet, period: Size, column: Column, index: Size) -> Text {
  row = sheet.rows[index]
  "line {row.line}: {sheet.periods[period]}: {row.name} is {row.cells[period].text}, "
    + "but comes out as {cells.format(column.amounts[index], column.places)}"
}
