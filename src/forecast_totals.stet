// Reconciles the periods that are joined by totals.
part of forecast

// The first step. It returns no lines if the sheet has no totals.
fn spread_totals(sheet: Sheet, typed: Typed) -> List<Spread> {
  proved require reading.is_read_from(sheet, typed)
  claim are_spreads_of(sheet, typed, result)

  if sheet.totals.joined.is_empty() { return [] }

  by_line = List.filled_by(sheet.rows.size, row => typed.figures.map(figures => figures[row]))
  lines = spreading.spread(sheet, by_line)
  prove every index, line in lines { keeps_row(sheet, typed.places, sheet.rows[index], line) } by {
    spread_keeps_row(sheet, typed.places, sheet.rows[index], by_line[index], line)
  }

  lines
}

// The second step. A total is left without amounts, for `add_up_totals` to fill in.
fn reconcile_joined(sheet: Sheet, typed: Typed, lines: [Spread], period: Size) -> Column
    fails Impossible {
  proved require are_spreads_of(sheet, typed, lines)
    and sheet.totals.ranks.get(period) is some(some(_))
  claim if succeeds { is_ready(sheet, typed, lines, period, result) }
  claim if fails Impossible { conflicts: found } { found.size > 0 }

  places = typed.places[period]
  if sheet.totals.is_total(period) {
    conflicts = lines.filter_map(line => copy line.conflicts.get(period))
    if not conflicts.is_empty() { fail Impossible { conflicts } }
    return Column { places, typed: typed.figures[period], amounts: [] }
  }

  figures = lines.map(line => line.figures[period])
  amounts = trees.reconcile(sheet.rows, figures)
  proof same_outline(
    trees.lines_with(sheet.rows, figures),
    rules.lines_of(sheet, period, places),
    amounts,
  )
  Column { places, typed: typed.figures[period], amounts }
}

// The third step: on every line, each total becomes the sum of its parts.
fn add_up_totals(sheet: Sheet, edit columns: List<Column>) {
  proved require columns.size == sheet.periods.size
  claim differ_only_in_totals(sheet, old columns, columns)
  claim every period in sheet.totals.joined { is_added_up(sheet, columns, period) }

  for at, period in reverse sheet.totals.joined {
    invariant differ_only_in_totals(sheet, old columns, columns)
    invariant every done in sheet.totals.joined[at..] { is_added_up(sheet, columns, done) }

    if not sheet.totals.is_total(period) { continue }
    parts = sheet.totals.parts[period]
    amounts =
      List.filled_by(sheet.rows.size, row => Amount(parts.sum(part => columns[part].amounts[row])))
    columns[period].amounts = amounts
  }
}
