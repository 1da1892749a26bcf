// Reconciles the periods that are joined by totals.
part of forecast

// The places are by period, and the rest by line. Periods that aren't joined are left blank.
data Joined { places: List<Size>, typed: List<List<Figure>>, lines: List<Spread> }

// The first step: reads the periods that are joined, and spreads each line's totals.
fn spread_totals(sheet: Sheet, chosen: Size?) -> Joined {
  claim if succeeds { is_joined_of(sheet, result) }
  claim if succeeds { are_joined_places(sheet, chosen, result.places) }
  claim if fails { sheet.totals.joined.size > 0 }

  if sheet.totals.joined.is_empty() { return Joined { places: [], typed: [], lines: [] } }

  places = joined_places(sheet, chosen)
  typed = read_joined(sheet, chosen, places)
  lines = spreading.spread(sheet, typed)
  prove every index, line in lines { keeps_row(sheet, places, sheet.rows[index], line) } by {
    spread_keeps_row(sheet, places, sheet.rows[index], typed[index], line)
  }

  Joined { places, typed, lines }
}

fn joined_places(sheet: Sheet, chosen: Size?) -> List<Size> {
  claim are_places_of(sheet, result) and are_joined_places(sheet, chosen, result)

  if chosen is some(places) { return List.filled(sheet.periods.size, places) }

  var finest = List.filled(sheet.periods.size, Size(0))
  for at, period in sheet.totals.joined {
    invariant every done in sheet.totals.joined[..at] {
      every row in sheet.rows {
        cells.places_in(row.cells[done].text) <= finest[sheet.totals.outermost[done]]
      }
    }

    invariant every total, places in finest {
      places == 0 or any other in sheet.totals.joined {
        sheet.totals.outermost[other] == total and rules.is_finest(sheet, other, places)
      }
    }

    outermost = sheet.totals.outermost[period]
    finest[outermost] = max(finest[outermost], finest_places(sheet, period))
  }

  sheet.totals.outermost.map(outermost => finest[outermost])
}

// Checks that the figures of periods that are joined add up within an Int, so that no later sum can
// overflow.
fn read_joined(sheet: Sheet, chosen: Size?, places: [Size]) -> List<List<Figure>> {
  proved require places.size == sheet.periods.size
  claim if succeeds { is_read_from(sheet, places, result) }

  var typed = List<List<Figure>>(), sums = List.filled(sheet.periods.size, 0)
  for row in sheet.rows {
    var figures = List.filled(sheet.periods.size, Figure.blank)
    for at, period in sheet.totals.joined {
      invariant figures.size == sheet.periods.size
        and every each in sheet.totals.joined[..at] { is_figure_of(places, row, figures, each) }

      outermost = sheet.totals.outermost[period]
      figure = row.cells[period].figure(places[period])
        else fail messages.too_large(sheet, chosen, outermost, places[period], row.line)
      if figure is :locked(amount) | :unlocked(amount) {
        sums[outermost] = sums[outermost].checked_add(amount)
          else fail messages.too_large(sheet, chosen, outermost, places[period], row.line)
      }

      figures[period] = figure
    }

    typed.push(figures)
  }

  typed
}

// The second step. A total is left without amounts, for `add_up_totals` to fill in.
fn reconcile_joined(sheet: Sheet, joined: Joined, period: Size) -> Column fails Impossible {
  proved require is_joined_of(sheet, joined) and sheet.totals.ranks.get(period) is some(some(_))
  claim if succeeds { is_ready(sheet, joined, period, result) }
  claim if fails Impossible { conflicts: found } { found.size > 0 }

  places = joined.places[period]
  typed = joined.typed.map(line => line[period])
  if sheet.totals.is_total(period) {
    conflicts = joined.lines.filter_map(line => copy line.conflicts.get(period))
    if not conflicts.is_empty() { fail Impossible { conflicts } }
    return Column { places, typed, amounts: [] }
  }

  figures = joined.lines.map(line => line.figures[period])
  amounts = trees.reconcile(sheet.rows, figures)
  proof same_outline(
    trees.lines_with(sheet.rows, figures),
    rules.lines_of(sheet, period, places),
    amounts,
  )
  Column { places, typed, amounts }
}

// The third step: on every line, each total becomes the sum of its parts.
fn add_up_totals(sheet: Sheet, edit columns: List<Column>) {
  proved require columns.size == sheet.periods.size
  claim differ_only_in_totals(sheet, old columns, columns)
  claim every period in sheet.totals.joined { is_added_up(sheet, columns, period) }

  for at, period in reverse sheet.totals.joined {
    invariant differ_only_in_totals(sheet, old columns, columns)
    invariant every done in sheet.totals.joined[at..] { is_added_up(sheet, columns, done) }

    if not sheet.totals.is_total(period) { continue }
    parts = sheet.totals.parts[period]
    amounts =
      List.filled_by(sheet.rows.size, row => Amount(parts.sum(part => columns[part].amounts[row])))
    columns[period].amounts = amounts
  }
}
