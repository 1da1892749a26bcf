// Reconciles a whole sheet, in README.md's three steps: it spreads each line's totals, reconciles
// each plain period, and adds the totals up again.
part forecast_specs, forecast_lemmas

import ./blame
import ./cells
import ./hierarchy { Conflict, Figure, Impossible }
import ./messages
import ./reading { Typed, Unroundable }
import ./rules { Line }
import ./shares { Amount }
import ./sheets { BadSheet, Row, Sheet }
import ./spreading { Spread }
import ./totals
import ./trees

// One period's figures by row, as they were typed and as they come out. Both are in units of that
// many decimal places.
pub data Column { places: Size, typed: List<Figure>, amounts: List<Amount> }

// Holds a report on each conflict in the sheet.
pub data Irreconcilable { reports: List<Text> }

// Each conflict counts only some of a locked total's shares, so another spread might have fitted.
// Holds a report on each.
pub data Misfit { reports: List<Text> }

// Every period works in the chosen number of decimal places, or else in the most that it has.
pub fn reconcile(sheet: Sheet, chosen: Size? = none) -> List<Column>
    fails BadSheet | Irreconcilable | Misfit | Unroundable uses nothing {
  claim if succeeds {
    are_columns_of(sheet, result) and have_places(sheet, chosen, result)
  }

  claim (fails Unroundable { .. }) == rules.rounds_a_lock(sheet, chosen)

  // Why a sheet that has totals fails is only tested.
  spec has_totals = sheet.totals.joined.size > 0
  claim if fails Irreconcilable { reports: told } {
    told.size > 0
      and (has_totals
        or (is_impossible(sheet, chosen)
          and every report in told { is_true_report(sheet, chosen, report) }))
  }

  claim if fails Misfit { reports: told } { has_totals and told.size > 0 }
  claim if fails BadSheet { .. } { has_totals or reading.is_too_large(sheet, chosen) }

  typed = reading.read(sheet, chosen)
  lines = spread_totals(sheet, typed)
  var amounts = List<List<Amount>?>(), reports = List<Text>(), misfits = List<Text>()
  for period, places in typed.places {
    invariant has_totals
      or (misfits.is_empty() and every report in reports { is_true_report(sheet, chosen, report) })
    invariant has_totals or reports.is_empty() or is_impossible(sheet, chosen)

    // A period that conflicts is left out, so they only line up while there are no reports.
    invariant if reports.is_empty() and misfits.is_empty() {
      amounts.size == period
        and every done, found in amounts { is_ready(sheet, typed, lines, done, found) }
    }

    settled = reconcile_period(sheet, typed, lines, period) catch e {
      prove has_totals or is_impossible(sheet, chosen) by {
        if not has_totals {
          conflict_is_fatal(sheet, chosen, period, places, e.conflicts[0])
        }
      }

      for done, conflict in e.conflicts {
        invariant done == 0 or reports.size + misfits.size > 0

        locks = blame.locks_behind(sheet, lines, period, conflict)
        report = messages.describe_conflict(sheet, period, places, conflict, locks)
        is_misfit = locks.any(lock => not lock.some_shares.is_empty())
        if is_misfit { misfits.push(report) } else { reports.push(report) }
      }

      continue
    }

    amounts.push(settled)
  }

  if not reports.is_empty() { fail Irreconcilable { reports } }
  if not misfits.is_empty() { fail Misfit { reports: misfits } }
  spec ready = amounts
  add_up_totals(sheet, edit amounts)
  spec was_typed = typed
  spec added_up = amounts
  columns = into_columns(typed, amounts)
  proof all_added_up(sheet, was_typed, lines, ready, added_up, columns)
  columns
}

// The first step. It returns no lines if the sheet has no totals.
fn spread_totals(sheet: Sheet, typed: Typed) -> List<Spread> {
  proved require reading.is_read_from(sheet, typed)
  claim are_spreads_of(sheet, typed, result)

  if sheet.totals.joined.is_empty() { return [] }

  by_line = List.filled_by(sheet.rows.size, row => typed.figures.map(figures => figures[row]))
  lines = spreading.spread(sheet, by_line)
  prove every index, line in lines { keeps_row(sheet, typed.places, sheet.rows[index], line) } by {
    spread_keeps_row(sheet, typed.places, sheet.rows[index], by_line[index], line)
  }

  lines
}

// The second step. It returns none for a total, whose amounts come from its parts'.
fn reconcile_period(sheet: Sheet, typed: Typed, lines: [Spread], period: Size) -> List<Amount>?
    fails Impossible {
  proved require period < sheet.periods.size and reading.is_read_from(sheet, typed)
  proved require are_spreads_of(sheet, typed, lines)
  claim if succeeds { is_ready(sheet, typed, lines, period, result) }

  spec as_typed = rules.lines_of(sheet, period, typed.places[period])
  claim if fails Impossible { conflicts: found } {
    found.size > 0
      and (sheet.totals.is_joined(period)
        or every conflict in found { rules.is_real_conflict(as_typed, conflict) })
  }

  if sheet.totals.is_total(period) {
    conflicts = lines.filter_map(line => copy line.conflicts.get(period))
    if not conflicts.is_empty() { fail Impossible { conflicts } }
    return none
  }

  figures = if sheet.totals.is_joined(period) {
    lines.map(line => line.figures[period])
  } else {
    typed.figures[period]
  }

  amounts = trees.reconcile(sheet.rows, figures)
  proof same_outline(trees.lines_with(sheet.rows, figures), as_typed, amounts)
  amounts
}

// The third step: on every line, each total becomes the sum of its parts.
fn add_up_totals(sheet: Sheet, edit amounts: List<List<Amount>?>) {
  proved require amounts.size == sheet.periods.size
  claim differ_only_in_totals(sheet, old amounts, amounts)
  claim every period in sheet.totals.joined { has_sums(sheet, amounts, period) }

  for at, period in reverse sheet.totals.joined {
    invariant differ_only_in_totals(sheet, old amounts, amounts)
    invariant every done in sheet.totals.joined[at..] { has_sums(sheet, amounts, done) }

    if not sheet.totals.is_total(period) { continue }
    parts = sheet.totals.parts[period]
    sums = List.filled_by(sheet.rows.size, row => Amount(parts.sum(part => {
      own = amounts[part] else panic("a total's parts are added up before it")
      own[row]
    })))

    amounts[period] = sums
  }
}

fn into_columns(take typed: Typed, take amounts: List<List<Amount>?>) -> List<Column> {
  proved require typed.figures.size == typed.places.size and amounts.size == typed.places.size
  claim are_made_of(result, old typed, old amounts)

  var columns = List<Column>()
  for period, figures in take typed.figures {
    settled = amounts[period].take() else panic("every period has its amounts by now")
    columns.push(Column { places: typed.places[period], typed: figures, amounts: settled })
  }

  columns
}
