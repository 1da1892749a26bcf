// Reconciles a whole sheet, a period at a time.
part forecast_totals, forecast_specs, total_lemmas

import ./blame
import ./cells
import ./hierarchy { Conflict, Figure, Impossible, Node, Settled }
import ./messages
import ./reading { Typed, Unroundable }
import ./rules { Line }
import ./shares { Amount }
import ./sheets { BadSheet, Row, Sheet }
import ./spreading { Spread }
import ./totals
import ./trees

// One period's figures by row, as they were typed and as they come out. Both are in units of that
// many decimal places.
pub data Column { places: Size, typed: List<Figure>, amounts: List<Amount> }

// Holds a report on each conflict in the sheet.
pub data Irreconcilable { reports: List<Text> }

// Each conflict counts only some of a locked total's shares, so another spread might have fitted.
// Holds a report on each.
pub data Misfit { reports: List<Text> }

// Every period works in the chosen number of decimal places, or else in the most that it has.
pub fn reconcile(sheet: Sheet, chosen: Size? = none) -> List<Column>
    fails BadSheet | Irreconcilable | Misfit | Unroundable uses nothing {
  claim if succeeds {
    are_columns_of(sheet, result) and have_places(sheet, chosen, result)
  }

  claim (fails Unroundable { .. }) == rules.rounds_a_lock(sheet, chosen)

  // Why a sheet that has totals fails is only tested.
  spec has_totals = sheet.totals.joined.size > 0
  claim if fails Irreconcilable { reports: told } {
    told.size > 0
      and (has_totals
        or (is_impossible(sheet, chosen)
          and every report in told { is_true_report(sheet, chosen, report) }))
  }

  claim if fails Misfit { reports: told } { has_totals and told.size > 0 }
  claim if fails BadSheet { .. } { has_totals or reading.is_too_large(sheet, chosen) }

  typed = reading.read(sheet, chosen)
  lines = spread_totals(sheet, typed)
  var columns = List<Column>(), reports = List<Text>(), misfits = List<Text>()
  for period in 0..sheet.periods.size {
    invariant has_totals
      or (misfits.is_empty() and every report in reports { is_true_report(sheet, chosen, report) })

    // A period that conflicts gets no column, so they only line up while there are no reports.
    invariant if reports.is_empty() and misfits.is_empty() {
      columns.size == period
        and have_places(sheet, chosen, columns)
        and every done, column in columns { is_ready(sheet, typed, lines, done, column) }
    }

    if sheet.totals.is_joined(period) {
      column = reconcile_joined(sheet, typed, lines, period) catch e {
        for done, conflict in e.conflicts {
          invariant done == 0 or reports.size + misfits.size > 0

          locks = blame.locks_behind(sheet, lines, period, conflict)
          report = messages.describe_conflict(sheet, period, typed.places[period], conflict, locks)
          if locks.all(lock => lock.some_shares.is_empty()) {
            reports.push(report)
          } else {
            misfits.push(report)
          }
        }

        continue
      }

      columns.push(column)
      continue
    }

    places = typed.places[period]
    figures = typed.figures[period]
    amounts = trees.reconcile(sheet.rows, figures) catch e {
      proof conflict_is_fatal(sheet, chosen, period, places, e.conflicts[0])
      for conflict in e.conflicts {
        locks = blame.locks_behind(sheet, lines, period, conflict)
        reports.push(messages.describe_conflict(sheet, period, places, conflict, locks))
      }

      continue
    }

    columns.push(Column { places, typed: figures, amounts })
  }

  if not reports.is_empty() { fail Irreconcilable { reports } }
  if not misfits.is_empty() { fail Misfit { reports: misfits } }
  spec ready = columns
  add_up_totals(sheet, edit columns)
  proof all_added_up(sheet, typed, lines, ready, columns)
  columns
}
