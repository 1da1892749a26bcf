// Reconciles a whole sheet, a period at a time.
import ./cells
import ./hierarchy { Conflict, Figure, Node, Settled }
import ./shares { Amount }
import ./sheets { BadSheet, Sheet }

// One period's reconciled figures, by row, in units of that many decimal places.
pub data Column { places: Size, amounts: List<Amount> }

// Holds a report on each conflict in the sheet.
pub data Irreconcilable { reports: List<Text> }

pub fn reconcile(sheet: Sheet) -> List<Column> fails BadSheet | Irreconcilable {
  var columns = List<Column>(), reports = List<Text>()
  for period in 0..sheet.periods.size {
    places = sheet.rows.map(row => row.cells[period].places()).max() else 0
    figures = read_figures(sheet, period, places)
    var amounts = List.filled(sheet.rows.size, Amount(0)), next_row: Size = 0
    while next_row < sheet.rows.size {
      root = build_tree(sheet, figures, edit next_row)
      settled = hierarchy.reconcile(root) catch e {
        for conflict in e.conflicts { reports.push(describe(sheet, period, places, conflict)) }
        continue
      }

      store_amounts(settled, edit amounts)
    }

    columns.push(Column { places, amounts })
  }

  if not reports.is_empty() { fail Irreconcilable { reports } }
  columns
}

// Checks that all of the period's figures add up within an Int, so that no later sum can overflow.
fn read_figures(sheet: Sheet, period: Size, places: Size) -> List<Figure> {
  var figures = List<Figure>(), total = 0
  for row in sheet.rows {
    figure = row.cells[period].figure(places) else fail too_large(sheet, period, places, row.line)
    if figure is :locked(amount) | :unlocked(amount) {
      total = total.checked_add(amount) else fail too_large(sheet, period, places, row.line)
    }

    figures.push(figure)
  }

  figures
}

fn too_large(sheet: Sheet, period: Size, places: Size, line: Size) -> BadSheet {
  limit = cells.format(Int.max_value(), places)
  BadSheet {
    line,
    message: "{sheet.periods[period]}: the figures down to here come to more than {limit}, the most "
      + "that a period with {places.with_noun("decimal place", "decimal places")} can hold",
  }
}

// Takes the row at `next_row` and all that's under it.
fn build_tree(sheet: Sheet, figures: [Figure], edit next_row: Size) -> Node {
  row = next_row
  next_row += 1
  var children = List<Node>()
  while next_row < sheet.rows.size and sheet.rows[next_row].depth > sheet.rows[row].depth {
    children.push(build_tree(sheet, figures, edit next_row))
  }

  Node { row, figure: figures[row], children }
}

fn store_amounts(settled: Settled, edit amounts: List<Amount>) {
  amounts[settled.row] = settled.amount
  for child in settled.children { store_amounts(child, edit amounts) }
}

fn describe(sheet: Sheet, period: Size, places: Size, conflict: Conflict) -> Text {
  parent = sheet.rows[conflict.row]
  cell = parent.cells[period]
  kept = if cell.is_locked { "is locked at" } else { "has a top-level figure of" }
  total = cells.format(conflict.locked_total, places)
  reason = if conflict.locked_total > conflict.amount {
    "the locks under it already come to {total}"
  } else {
    "everything under it is locked and comes to only {total}"
  }

  var report = "line {parent.line}: {sheet.periods[period]}: {parent.name} {kept} {cell.text}"
  report.add(", but {reason}")
  for row in conflict.lock_rows {
    lock = sheet.rows[row]
    report.add("\n  line {lock.line}: {lock.name} is locked at {lock.cells[period].text}")
  }

  report
}
