// Reconciles a whole sheet, a period at a time.
part forecast_totals, forecast_specs, total_lemmas

import ./blame
import ./cells
import ./hierarchy { Conflict, Figure, Impossible, Node, Settled }
import ./messages
import ./rules { Line }
import ./shares { Amount }
import ./sheets { BadSheet, Row, Sheet }
import ./spreading { Spread }
import ./totals
import ./trees

// The most decimal places that can be chosen.
pub const max_places = 9

// One period's figures by row, as they were typed and as they come out. Both are in units of that
// many decimal places.
pub data Column { places: Size, typed: List<Figure>, amounts: List<Amount> }

// Holds a report on each conflict in the sheet.
pub data Irreconcilable { reports: List<Text> }

// Each conflict counts only some of a locked total's shares, so another spread might have fitted.
// Holds a report on each.
pub data Misfit { reports: List<Text> }

// Rounding to the chosen places would change a locked figure. Holds a report on each such lock, and
// whether `max_places` would keep them all.
pub data Unroundable { reports: List<Text>, fits_max_places: Bool }

// Every period works in the chosen number of decimal places, or else in the most that it has.
pub fn reconcile(sheet: Sheet, chosen: Size? = none) -> List<Column>
    fails BadSheet | Irreconcilable | Misfit | Unroundable uses nothing {
  claim if succeeds {
    are_columns_of(sheet, result) and have_places(sheet, chosen, result)
  }

  claim (fails Unroundable { .. }) == rules.rounds_a_lock(sheet, chosen)

  // Why a sheet that has totals fails is only tested.
  spec has_totals = sheet.totals.joined.size > 0
  claim if fails Irreconcilable { reports: told } {
    told.size > 0
      and (has_totals
        or (is_impossible(sheet, chosen)
          and every report in told { is_true_report(sheet, chosen, report) }))
  }

  claim if fails Misfit { reports: told } { has_totals and told.size > 0 }
  claim if fails BadSheet { .. } { has_totals or is_too_large(sheet, chosen) }

  if chosen is some(places) { check_locks(sheet, places) }
  joined = spread_totals(sheet, chosen)
  var columns = List<Column>(), reports = List<Text>(), misfits = List<Text>()
  for period in 0..sheet.periods.size {
    invariant has_totals
      or (misfits.is_empty() and every report in reports { is_true_report(sheet, chosen, report) })

    // A period that conflicts gets no column, so they only line up while there are no reports.
    invariant if reports.is_empty() and misfits.is_empty() {
      columns.size == period
        and have_places(sheet, chosen, columns)
        and every done, column in columns { is_ready(sheet, joined, done, column) }
    }

    if sheet.totals.is_joined(period) {
      column = reconcile_joined(sheet, joined, period) catch e {
        for done, conflict in e.conflicts {
          invariant done == 0 or reports.size + misfits.size > 0

          locks = blame.locks_behind(sheet, joined.lines, period, conflict)
          report = messages.describe_conflict(sheet, period, joined.places[period], conflict, locks)
          if locks.all(lock => lock.some_shares.is_empty()) {
            reports.push(report)
          } else {
            misfits.push(report)
          }
        }

        continue
      }

      columns.push(column)
      continue
    }

    places = chosen else finest_places(sheet, period)
    figures = read_figures(sheet, chosen, period, places)
    amounts = trees.reconcile(sheet.rows, figures) catch e {
      proof conflict_is_fatal(sheet, chosen, period, places, e.conflicts[0])
      for conflict in e.conflicts {
        locks = blame.locks_behind(sheet, joined.lines, period, conflict)
        reports.push(messages.describe_conflict(sheet, period, places, conflict, locks))
      }

      continue
    }

    columns.push(Column { places, typed: figures, amounts })
  }

  if not reports.is_empty() { fail Irreconcilable { reports } }
  if not misfits.is_empty() { fail Misfit { reports: misfits } }
  spec ready = columns
  add_up_totals(sheet, edit columns)
  proof all_added_up(sheet, joined, ready, columns)
  columns
}

// A locked figure has to come out as it was typed, so it can't be rounded like the others.
fn check_locks(sheet: Sheet, places: Size) fails Unroundable {
  claim fails == rules.rounds_a_lock(sheet, places)

  var reports = List<Text>(), fits_max_places = true
  for row in sheet.rows {
    for period, cell in row.cells {
      if cell.is_locked and not cell.fits(places) {
        if not cell.fits(max_places) { fits_max_places = false }
        reports.push(messages.describe_lock(sheet, row, period))
      }
    }
  }

  if not reports.is_empty() { fail Unroundable { reports, fits_max_places } }
}

fn finest_places(sheet: Sheet, period: Size) -> Size {
  proved require period < sheet.periods.size
  claim rules.is_finest(sheet, period, result)

  sheet.rows.map(row => row.cells[period].places()).max() else 0
}

// Checks that all of the period's figures add up within an Int, so that no later sum can overflow.
fn read_figures(sheet: Sheet, chosen: Size?, period: Size, places: Size) -> List<Figure> {
  proved require period < sheet.periods.size
  claim if succeeds {
    result.size == sheet.rows.size
      and trees.lines_with(sheet.rows, result) == rules.lines_of(sheet, period, places)
  }

  claim if fails {
    rules.lines_of(sheet, period, places).sum(line => line.units) > Int.max_value()
  }

  spec lines = rules.lines_of(sheet, period, places)
  prove every line in lines { line.units >= 0 }
  var figures = List<Figure>(), total = 0
  for done, row in sheet.rows {
    invariant total == lines[..done].sum(line => line.units)
    invariant figures.size == done and every i, figure in figures {
      trees.line_with(sheet.rows[i].depth, figure)
        == rules.line_of(sheet.rows[i].depth, sheet.rows[i].cells[period], places)
    }

    figure = row.cells[period].figure(places)
      else fail messages.too_large(sheet, chosen, period, places, row.line)
    if figure is :locked(amount) | :unlocked(amount) {
      total = total.checked_add(amount)
        else fail messages.too_large(sheet, chosen, period, places, row.line)
    }

    figures.push(figure)
  }

  figures
}
