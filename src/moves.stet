// Finds the typed figures that come out far from what they were. Those that a gap's warning already
// accounts for are left out.
import ./cells { Cell }
import ./forecast { Column }
import ./rules { Line }
import ./shares { Amount }
import ./sheets { Sheet }
import ./warnings { Gap }

// One period's rows to warn of so far, and the highest line with a gap that the last row is at or
// under.
data Search { found: List<Size> = [], gap_above: Size? = none }

// It moves by more than a quarter of itself, and by more than two units.
spec fn moves_far(line: Line, amount: Int) -> Bool {
  distance = (amount - line.units).abs()
  not line.is_blank and distance * 4 > line.units and distance > 2
}

// The line has a gap in this period, or in one that's joined to it.
spec fn has_gap(sheet: Sheet, columns: [Column], period: Int, row: Int) -> Bool {
  opaque
  any other, column in columns {
    sheet.totals.outermost.get(other) == sheet.totals.outermost.get(period)
      and rules.is_gap(sheet, other, column.places, row)
  }
}

spec fn is_at_or_under(lines: [Line], top: Int, row: Int) -> Bool {
  top == row or rules.is_under(lines, top, row)
}

spec fn needs_warning(sheet: Sheet, columns: [Column], period: Int, row: Int) -> Bool {
  some(column) = columns.get(period) else return false
  lines = rules.lines_of(sheet, period, column.places)
  lines.get(row) is some(line)
    and column.amounts.get(row) is some(amount)
    and moves_far(line, amount)
    and not any top in 0..row + 1 {
      is_at_or_under(lines, top, row) and has_gap(sheet, columns, period, top)
    }
}

spec fn moves_before(sheet: Sheet, columns: [Column], period: Int, end: Int) -> [Int] {
  range_list(0, end).filter(row => needs_warning(sheet, columns, period, row))
}

spec fn has_reached(
  sheet: Sheet,
  columns: [Column],
  period: Int,
  end: Int,
  search: Search,
) -> Bool {
  opaque
  some(column) = columns.get(period) else return false
  lines = rules.lines_of(sheet, period, column.places)
  search.found == moves_before(sheet, columns, period, end)
    and (if search.gap_above is some(top) {
      has_gap(sheet, columns, period, top) and is_at_or_under(lines, top, end - 1)
    })
    and every other in 0..end {
      if has_gap(sheet, columns, period, other) and is_at_or_under(lines, other, end - 1) {
        search.gap_above is some(top) and top <= other
      }
    }
}

// Returns the rows to warn of in each period.
pub fn find(sheet: Sheet, columns: [Column], gaps: [List<Gap>]) -> List<List<Size>> {
  proved require columns.size == sheet.periods.size
  claim result.size == columns.size and every period, rows in result {
    rows == moves_before(sheet, columns, period, sheet.rows.size)
  }

  gap_rows = gap_rows_by_outermost(sheet, columns, gaps)
  var searches = List.filled(columns.size, Search {})

  // A line's cells are together in memory, so this is faster than taking a period at a time.
  for index in 0..sheet.rows.size {
    invariant searches.size == columns.size
      and every period, search in searches { has_reached(sheet, columns, period, index, search) }

    for period, outermost in sheet.totals.outermost {
      invariant searches.size == columns.size and every each, search in searches {
        has_reached(sheet, columns, each, if each < period { index + 1 } else { index }, search)
      }

      searches[period].visit(sheet, columns, period, index, is_gap: gap_rows[outermost].has(index))
    }
  }

  searches.map(search => copy search.found)
}

// Gathers the gaps of periods that are joined, under their outermost total.
fn gap_rows_by_outermost(sheet: Sheet, columns: [Column], gaps: [List<Gap>]) -> List<Set<Size>> {
  proved require columns.size == sheet.periods.size
  claim result.size == columns.size and every period, outermost in sheet.totals.outermost {
    every row: Size {
      result[outermost].has(row) == has_gap(sheet, columns, period, row)
    }
  }

  var rows = List.filled(columns.size, Set<Size>())
  for done, found in gaps {
    invariant rows.size == columns.size and every period, outermost in sheet.totals.outermost {
      every row: Size {
        rows[outermost].has(row) == has_gap(sheet, columns[..done], period, row)
      }
    }

    rows[sheet.totals.outermost[done]].extend(found.map(gap => gap.row))
  }

  rows
}

fn Search.visit(
  edit self,
  sheet: Sheet,
  columns: [Column],
  period: Size,
  index: Size,
  is_gap: Bool,
) {
  proved require period < columns.size
    and columns.size == sheet.periods.size
    and index < sheet.rows.size
  proved require is_gap == has_gap(sheet, columns, period, index)
  proved require has_reached(sheet, columns, period, index, self)
  claim has_reached(sheet, columns, period, index + 1, self)

  row = sheet.rows[index]
  column = columns[period]
  is_under_gap = @gap_above is some(top) and row.depth > sheet.rows[top].depth
  if not is_under_gap {
    @gap_above = if is_gap { index } else { none }
  }

  is_move =
    @gap_above is none and is_far_from(row.cells[period], column.places, column.amounts[index])
  prove is_move == needs_warning(sheet, columns, period, index)
  if is_move { @found.push(index) }
}

fn is_far_from(cell: Cell, places: Size, amount: Amount) -> Bool {
  proved require cells.is_valid(cell)
  claim result == moves_far(rules.line_of(0, cell, places), amount)

  figure = cell.figure(places) else panic("it was read when the sheet was reconciled")
  typed = figure.amount() else return false
  (amount - typed).abs() > max(typed / 4, 2)
}

pub fn describe(sheet: Sheet, period: Size, column: Column, index: Size) -> Text {
  row = sheet.rows[index]
  "line {row.line}: {sheet.periods[period]}: {row.name} is {row.cells[period].text}, "
    + "but comes out as {cells.format(column.amounts[index], column.places)}"
}
