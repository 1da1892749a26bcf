// Writes a reconciled sheet as CSV, with a row for each line and period.
import csv
import ./cells
import ./forecast { Column }
import ./looks
import ./rules
import ./sheets { BadSheet, Sheet }

// These follow the path, which has a column for each level.
const figure_columns: List<Text> = ["period", "kind", "figure", "original", "locked"]

// Whatever reads the rows by column name would lose one of two columns that shared a name.
pub fn check_levels(sheet: Sheet) fails BadSheet {
  if sheet.levels.first_where(level => figure_columns.has(looks.name_key(level))) is some(level) {
    fail BadSheet {
      line: sheet.header_line,
      message: "a level can't be called \"{level}\", since the output has a column of that name",
    }
  }
}

// One line of the sheet, in one period.
data FlatRow { path: [Str], period: Str, is_total: Bool, figure: Str, cell: cells.Cell }

// The path has the line's own name and that of each line that it's under, at their levels.
spec fn is_path_of(sheet: Sheet, lines: [rules.Line], index: Int, path: [Str]) -> Bool {
  sheet.rows.get(index) is some(row)
    and path.size == row.depth + 1
    and every top, above in sheet.rows {
      if top == index or rules.is_under(lines, top, index) { path.get(above.depth) == above.name }
    }
}

// The figure is worth the line's reconciled amount. A locked one is spelled as it was typed.
spec fn is_row_of(sheet: Sheet, columns: [Column], index: Int, period: Int, flat: FlatRow) -> Bool {
  sheet.rows.get(index) is some(row)
    and columns.get(period) is some(column)
    and is_path_of(sheet, rules.lines_of(sheet, period, column.places), index, flat.path)
    and flat.path.size <= sheet.levels.size
    and sheet.periods.get(period) == flat.period
    and row.cells.get(period) == flat.cell
    and flat.is_total
      == (rules.children(rules.lines_of(sheet, period, column.places), index).size > 0
        or sheet.totals.parts[period].size > 0)
    and cells.is_figure(flat.figure)
    and column.amounts.get(index) == cells.units_in(flat.figure, column.places)
    and cells.is_exact_in(flat.figure, column.places)
    and if flat.cell.is_locked {
      flat.figure == flat.cell.text
    } else {
      cells.places_in(flat.figure) == column.places
    }
}

pub fn write<E>(sheet: Sheet, columns: [Column], add: fn([u8]) fails E) {
  spec periods = sheet.periods.size
  spec is_reconciled = forecast.are_columns_of(sheet, columns)

  // Each line has one row for each period, in the sheet's order.
  claim if succeeds { write_row.calls.size == sheet.rows.size * periods } except [add]
  claim before write_row(_, level_count, flat) {
    done = write_row.calls.size
    if is_reconciled {
      level_count == sheet.levels.size
        and periods > 0
        and is_row_of(sheet, columns, done / periods, done % periods, flat)
    }
  } except [add]

  // The rows will be opened in a spreadsheet, which mustn't run a name as a formula.
  var writer = csv.Writer.for_people(',', line_ending: :lf)
  for level in sheet.levels { writer.write_cell(level) }
  for name in figure_columns { writer.write_cell(name) }
  add(writer.take_text())

  var path = List<Str>()
  for index, row in sheet.rows {
    invariant write_row.calls.size == index * periods
    invariant path.size == if index == 0 { 0 } else { sheet.rows[index - 1].depth + 1 }
    invariant every top in 0..index {
      if every below in top + 1..index { sheet.rows[below].depth > sheet.rows[top].depth } {
        path.get(sheet.rows[top].depth) == sheet.rows[top].name
      }
    }

    path.truncate(row.depth)
    path.push(row.name)
    is_parent = sheet.is_parent(index)
    for period, cell in row.cells {
      invariant write_row.calls.size == index * periods + period

      column = columns[period]
      formatted = cells.format(column.amounts[index], column.places)

      // A locked figure keeps its spelling as well as its value.
      figure = if cell.is_locked { cell.text } else { formatted[..] }
      is_total = is_parent or sheet.totals.is_total(period)
      flat = FlatRow { path, period: sheet.periods[period], is_total, figure, cell }
      spec lines = rules.lines_of(sheet, period, column.places)
      prove is_path_of(sheet, lines, index, path)
      prove is_parent == rules.is_child(lines, index, index + 1)
      proof first_child_comes_next(lines, index)
      prove if is_reconciled { is_row_of(sheet, columns, index, period, flat) } by {
        forecast.locks_are_kept(sheet, columns, period, index)
      }

      add(write_row(edit writer, sheet.levels.size, flat))
    }
  }
}

// The path is padded with empty cells, so that the others are always in the same columns.
spec fn cell_at(flat: FlatRow, level_count: Int, position: Int) -> [u8] {
  if position < level_count { return flat.path.get(position) else "" }
  match position - level_count {
    0 => flat.period
    1 => if flat.is_total { "total" } else { "detail" }
    2 => flat.figure
    3 => flat.cell.text
    else => if flat.cell.is_locked { "yes" } else { "no" }
  }
}

// Returns the row's line of CSV.
fn write_row(edit writer: csv.Writer, level_count: Size, flat: FlatRow) -> Text {
  proved require flat.path.size <= level_count
  claim before csv.Writer.write_cell(_, text) {
    text == cell_at(flat, level_count, csv.Writer.write_cell.calls.size)
  }

  claim csv.Writer.write_cell.calls.size == level_count + figure_columns.size

  for name in flat.path { writer.write_cell(name) }
  for _ in flat.path.size..level_count { writer.write_cell("") }
  writer.write_cell(flat.period)
  writer.write_cell(if flat.is_total { "total" } else { "detail" })
  writer.write_cell(flat.figure)
  writer.write_cell(flat.cell.text)
  writer.write_cell(if flat.cell.is_locked { "yes" } else { "no" })
  writer.take_text()
}

proof fn first_child_comes_next(lines: [rules.Line], parent: Int) {
  require rules.is_child(lines, parent, parent + 1) or not rules.is_under(lines, parent, parent + 1)
  claim (rules.children(lines, parent).size > 0) == rules.is_child(lines, parent, parent + 1)

  if rules.is_child(lines, parent, parent + 1) {
    prove range_list(0, lines.size)[parent + 1] == parent + 1
  }
}
