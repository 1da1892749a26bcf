// Writes a reconciled sheet as CSV, with a row for each line and period.
import csv
import ./cells
import ./forecast { Column }
import ./sheets { BadSheet, Sheet }

// These follow the path, which has a column for each level.
const figure_columns: List<Text> = ["period", "kind", "figure", "original", "locked"]

// Whatever reads the rows by column name would lose one of two columns that shared a name.
pub fn check_levels(sheet: Sheet) fails BadSheet {
  if sheet.levels.first_where(level => figure_columns.has(level)) is some(level) {
    fail BadSheet {
      line: sheet.header_line,
      message: "a level can't be called \"{level}\", since the output has a column of that name",
    }
  }
}

pub fn write<E>(sheet: Sheet, columns: [Column], add: fn([u8]) fails E) {
  // The rows will be opened in a spreadsheet, which mustn't run a name as a formula.
  var writer = csv.Writer.for_people(',', line_ending: :lf)
  for level in sheet.levels { writer.write_cell(level) }
  for name in figure_columns { writer.write_cell(name) }
  add(writer.take_text())

  var path = List<Str>()
  for index, row in sheet.rows {
    path.truncate(row.depth)
    path.push(row.name)
    is_total = sheet.rows.get(index + 1) is some(next) and next.depth > row.depth
    for period, cell in row.cells {
      column = columns[period]
      figure = cells.format(column.amounts[index], column.places)
      for name in path { writer.write_cell(name) }
      for _ in path.size..sheet.levels.size { writer.write_cell("") }
      writer.write_cell(sheet.periods[period])
      writer.write_cell(if is_total { "total" } else { "detail" })

      // A locked figure keeps its spelling as well as its value.
      writer.write_cell(if cell.is_locked { cell.text } else { figure[..] })
      writer.write_cell(cell.text)
      writer.write_cell(if cell.is_locked { "yes" } else { "no" })
      add(writer.take_text())
    }
  }
}
