// Reconciles the periods that are joined by totals.
part of forecast

// The places and the gaps are by period. Periods that aren't joined to any other are left blank.
data Joined { places: List<Size>, gaps: List<List<Gap>>, lines: List<Spread> }

// The first step: reads the periods that are joined, and spreads each line's totals.
fn spread_totals(sheet: Sheet, chosen: Size?) -> Joined {
  claim if succeeds { is_joined_of(sheet, result) }
  claim if succeeds { are_joined_places(sheet, chosen, result.places) }
  claim if fails { sheet.totals.joined.size > 0 }

  if sheet.totals.joined.is_empty() { return Joined { places: [], gaps: [], lines: [] } }

  places = joined_places(sheet, chosen)
  typed = read_joined(sheet, chosen, places)
  lines = spreading.spread(sheet, typed)
  prove every index, line in lines { keeps_row(sheet, places, sheet.rows[index], line) } by {
    spread_keeps_row(sheet, places, sheet.rows[index], typed[index], line)
  }

  Joined { places, gaps: find_joined_gaps(sheet, proof_only(places), typed), lines }
}

fn joined_places(sheet: Sheet, chosen: Size?) -> List<Size> {
  claim are_places_of(sheet, result) and are_joined_places(sheet, chosen, result)

  if chosen is some(places) { return List.filled(sheet.periods.size, places) }

  var finest = List.filled(sheet.periods.size, Size(0))
  for at, period in sheet.totals.joined {
    invariant every done in sheet.totals.joined[..at] {
      every row in sheet.rows {
        cells.places_in(row.cells[done].text) <= finest[sheet.totals.outermost[done]]
      }
    }

    invariant every total, places in finest {
      places == 0 or any other in sheet.totals.joined {
        sheet.totals.outermost[other] == total and rules.is_finest(sheet, other, places)
      }
    }

    outermost = sheet.totals.outermost[period]
    finest[outermost] = max(finest[outermost], finest_places(sheet, period))
  }

  sheet.totals.outermost.map(outermost => finest[outermost])
}

// Checks that the figures of periods that are joined add up within an Int, so that no later sum can
// overflow.
fn read_joined(sheet: Sheet, chosen: Size?, places: [Size]) -> List<List<Figure>> {
  proved require places.size == sheet.periods.size
  claim if succeeds { is_read_from(sheet, places, result) }

  var typed = List<List<Figure>>(), sums = List.filled(sheet.periods.size, 0)
  for row in sheet.rows {
    var figures = List.filled(sheet.periods.size, Figure.blank)
    for at, period in sheet.totals.joined {
      invariant figures.size == sheet.periods.size
        and every each in sheet.totals.joined[..at] { is_figure_of(places, row, figures, each) }

      outermost = sheet.totals.outermost[period]
      figure = row.cells[period].figure(places[period])
        else fail messages.too_large(sheet, chosen, outermost, places[period], row.line)
      if figure is :locked(amount) | :unlocked(amount) {
        sums[outermost] = sums[outermost].checked_add(amount)
          else fail messages.too_large(sheet, chosen, outermost, places[period], row.line)
      }

      figures[period] = figure
    }

    typed.push(figures)
  }

  typed
}

// `places` is only there for the claim.
fn find_joined_gaps(
  sheet: Sheet,
  places: ProofOnly<List<Size>>,
  typed: [List<Figure>],
) -> List<List<Gap>> {
  proved require are_places_of(sheet, places) and is_read_from(sheet, places, typed)
  claim result.size == sheet.periods.size and every period in sheet.totals.joined {
    are_joined_gaps_of(sheet, period, places[period], result[period])
  }

  var found = List.filled(sheet.periods.size, List<Gap>())

  // What each period counts as on each line, when its total is compared with its parts.
  var counted = List.filled(sheet.periods.size, List<Amount>())
  for at, period in reverse sheet.totals.joined {
    invariant found.size == sheet.periods.size and counted.size == found.size
    invariant every rank, done in sheet.totals.joined {
      rank < at or is_compared(sheet, done, places[done], found[done], counted[done])
    }

    figures = typed.map(line => line[period])
    parts = sheet.totals.parts[period]
    prove lines_with(sheet.rows, figures) == rules.lines_of(sheet, period, places[period])
    if parts.is_empty() {
      (period_gaps, amounts) = compare_with_lines(sheet.rows, figures)
      proof plain_is_compared(sheet, period, places[period], period_gaps, amounts)
      found[period] = period_gaps
      counted[period] = amounts
    } else {
      sums = List.filled_by(figures.size, row => Amount(parts.sum(part => counted[part][row])))
      period_gaps = gaps.find_in_total(figures, sums, parts.size)
      amounts = List.filled_by(figures.size, row => figures[row].amount() else sums[row])
      prove every part in parts {
        is_compared(sheet, part, places[period], found[part], counted[part])
      }

      proof total_is_compared(
        sheet,
        period,
        places[period],
        figures,
        counted,
        found,
        sums,
        period_gaps,
        amounts,
      )
      found[period] = period_gaps
      counted[period] = amounts
    }
  }

  found
}

// Returns a plain period's gaps, and what each line counts as.
fn compare_with_lines(rows: [Row], figures: [Figure]) -> (List<Gap>, List<Amount>) {
  proved require figures.size == rows.size and sheets.is_outline(rows)

  spec lines = lines_with(rows, figures)
  claim are_gaps_of(lines, result.0)
  claim result.1 == range_list(0, rows.size).map(row => typed_at(lines, row))

  var found = List<Gap>(), amounts = List<Amount>(), next_row: Size = 0
  while next_row < rows.size {
    invariant next_row <= rows.size
    invariant gaps.listed(found) == rules.gaps_among(lines, range_list(0, next_row))
    invariant amounts == range_list(0, next_row).map(row => typed_at(lines, row))

    root = build_tree(rows, figures, edit next_row)
    gaps.find(root, edit found)
    gaps.list_typed(root, edit amounts)
    proof gaps_are_real(lines, root, root.children.size)
    proof written_is_typed(lines, root, root.children.size)
    prove range_list(0, next_row) == range_list(0, root.row) + rows_in(root)
  }

  (found, amounts)
}

// The second step. A total is left without amounts, for `add_up_totals` to fill in.
fn reconcile_joined(sheet: Sheet, joined: Joined, period: Size) -> Column fails Impossible {
  proved require is_joined_of(sheet, joined) and sheet.totals.ranks.get(period) is some(some(_))
  claim if succeeds { is_ready(sheet, joined, period, result) }
  claim if fails Impossible { conflicts: found } { found.size > 0 }

  places = joined.places[period]
  if sheet.totals.is_total(period) {
    conflicts = joined.lines.filter_map(line => copy line.conflicts.get(period))
    if not conflicts.is_empty() { fail Impossible { conflicts } }
    return Column { places, amounts: [], gaps: joined.gaps[period] }
  }

  // The gaps that count are those between the figures as typed, and not between these.
  figures = joined.lines.map(line => line.figures[period])
  (amounts, _) = reconcile_period(sheet.rows, figures)
  proof same_outline(
    lines_with(sheet.rows, figures),
    rules.lines_of(sheet, period, places),
    amounts,
  )
  Column { places, amounts, gaps: joined.gaps[period] }
}

// The third step: on every line, each total becomes the sum of its parts.
fn add_up_totals(sheet: Sheet, edit columns: List<Column>) {
  proved require columns.size == sheet.periods.size
  claim differ_only_in_totals(sheet, old columns, columns)
  claim every period in sheet.totals.joined { is_added_up(sheet, columns, period) }

  for at, period in reverse sheet.totals.joined {
    invariant differ_only_in_totals(sheet, old columns, columns)
    invariant every done in sheet.totals.joined[at..] { is_added_up(sheet, columns, done) }

    if not sheet.totals.is_total(period) { continue }
    parts = sheet.totals.parts[period]
    amounts =
      List.filled_by(sheet.rows.size, row => Amount(parts.sum(part => columns[part].amounts[row])))
    columns[period].amounts = amounts
  }
}
