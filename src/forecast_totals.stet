// Reconciles the periods that are joined by totals.
part of forecast

// The places and the gaps are by period. Periods that aren't joined to any other are left blank.
data Joined { places: List<Size>, gaps: List<List<Gap>>, lines: List<Spread> }

data Clashing { clashes: List<Clash> }

// The first step: reads the periods that are joined, and spreads each line's totals.
fn spread_totals(sheet: Sheet) -> Joined {
  if sheet.totals.joined.is_empty() { return Joined { places: [], gaps: [], lines: [] } }

  places = joined_places(sheet)
  typed = read_joined(sheet, places)
  Joined { places, gaps: find_joined_gaps(sheet, typed), lines: spreading.spread(sheet, typed) }
}

fn joined_places(sheet: Sheet) -> List<Size> {
  var finest = List.filled(sheet.periods.size, Size(0))
  for period in sheet.totals.joined {
    outermost = sheet.totals.outermost[period]
    finest[outermost] = max(finest[outermost], finest_places(sheet, period))
  }

  sheet.totals.outermost.map(outermost => finest[outermost])
}

// Checks that the figures of periods that are joined add up within an Int, so that no later sum can
// overflow.
fn read_joined(sheet: Sheet, places: [Size]) -> List<List<Figure>> {
  var typed = List<List<Figure>>(), sums = List.filled(sheet.periods.size, 0)
  for row in sheet.rows {
    var figures = List.filled(sheet.periods.size, Figure.blank)
    for period in sheet.totals.joined {
      outermost = sheet.totals.outermost[period]
      figure = row.cells[period].figure(places[period])
        else fail too_large(sheet, outermost, places[period], row.line)
      if figure is :locked(amount) | :unlocked(amount) {
        sums[outermost] = sums[outermost].checked_add(amount)
          else fail too_large(sheet, outermost, places[period], row.line)
      }

      figures[period] = figure
    }

    typed.push(figures)
  }

  typed
}

fn find_joined_gaps(sheet: Sheet, typed: [List<Figure>]) -> List<List<Gap>> {
  var found = List.filled(sheet.periods.size, List<Gap>())

  // What each period counts as on each line, when its total is compared with its parts.
  var counted = List.filled(sheet.periods.size, List<Amount>())
  for period in reverse sheet.totals.joined {
    figures = typed.map(line => line[period])
    parts = sheet.totals.parts[period]
    if parts.is_empty() {
      var next_row: Size = 0
      while next_row < sheet.rows.size {
        root = build_tree(sheet.rows, figures, edit next_row)
        gaps.find(root, edit found[period])
        gaps.list_typed(root, edit counted[period])
      }
    } else {
      sums = List.filled_by(figures.size, row => Amount(parts.sum(part => counted[part][row])))
      found[period] = gaps.find_in_total(figures, sums, parts.size)
      counted[period] = List.filled_by(figures.size, row => figures[row].amount() else sums[row])
    }
  }

  found
}

// The second step. A total is left without amounts, for `add_up_totals` to fill in.
fn reconcile_joined(sheet: Sheet, joined: Joined, period: Size) -> Column fails Clashing {
  places = joined.places[period]
  if sheet.totals.is_total(period) {
    clashes = joined.lines.filter_map(
      line => copy line.clashes.first_where(clash => clash.period == period)
    )
    if not clashes.is_empty() { fail Clashing { clashes } }
    return Column { places, amounts: [], gaps: joined.gaps[period] }
  }

  // The gaps that count are those between the figures as typed, and not between these.
  figures = joined.lines.map(line => line.figures[period])
  (amounts, _) = reconcile_period(sheet.rows, figures) catch e {
    fail Clashing { clashes: e.conflicts.map(conflict => clash_of(conflict, period)) }
  }

  Column { places, amounts, gaps: joined.gaps[period] }
}

// The third step: on every line, each total becomes the sum of its parts.
fn add_up_totals(sheet: Sheet, edit columns: List<Column>) {
  for period in reverse sheet.totals.joined {
    if not sheet.totals.is_total(period) { continue }
    parts = sheet.totals.parts[period]
    amounts =
      List.filled_by(sheet.rows.size, row => Amount(parts.sum(part => columns[part].amounts[row])))
    columns[period].amounts = amounts
  }
}

fn describe_clash(sheet: Sheet, joined: Joined, clash: Clash, locks: [Lock]) -> Text {
  places = joined.places[clash.period]
  var report = describe_figure(sheet, places, clash)
  names_periods =
    sheet.totals.is_total(clash.period) or locks.any(lock => lock.period != clash.period)
  for lock in locks {
    row = sheet.rows[lock.row]
    period = if names_periods { "{sheet.periods[lock.period]}: " } else { "" }
    report.add("\n  line {row.line}: {period}{row.name} is locked at {row.cells[lock.period].text}")
    held = lock.some_shares.map(share => {
      "{cells.format(joined.lines[lock.row].amount(share), places)} in {sheet.periods[share]}"
    })

    if not held.is_empty() { report.add(", and its spread holds {held.join(", ")}") }
  }

  report
}
