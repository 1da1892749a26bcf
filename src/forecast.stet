// Reconciles a whole sheet, a period at a time.
part forecast_totals, forecast_lemmas, conflict_lemmas, total_lemmas

import ./blame
import ./cells
import ./hierarchy { Conflict, Figure, Impossible, Node, Settled }
import ./messages
import ./rules { Line }
import ./shares { Amount }
import ./sheets { BadSheet, Row, Sheet }
import ./spreading { Spread }
import ./totals

// The most decimal places that can be chosen.
pub const max_places = 9

// One period's figures by row, as they were typed and as they come out. Both are in units of that
// many decimal places.
pub data Column { places: Size, typed: List<Figure>, amounts: List<Amount> }

// Holds a report on each conflict in the sheet.
pub data Irreconcilable { reports: List<Text> }

// Each conflict counts only some of a locked total's shares, so another spread might have fitted.
// Holds a report on each.
pub data Misfit { reports: List<Text> }

// Rounding to the chosen places would change a locked figure. Holds a report on each such lock, and
// whether `max_places` would keep them all.
pub data Unroundable { reports: List<Text>, fits_max_places: Bool }

spec fn is_column_of(sheet: Sheet, period: Int, column: Column) -> Bool {
  rules.are_locks_exact(sheet, period, column.places)
    and rules.is_reconciled(rules.lines_of(sheet, period, column.places), column.amounts)
    and rules.are_figures_of(sheet, period, column.places, column.typed)
}

// The lines add up, and keep the figures that they have to.
spec fn is_joined_column_of(sheet: Sheet, period: Int, column: Column) -> Bool {
  lines = rules.lines_of(sheet, period, column.places)
  rules.are_locks_exact(sheet, period, column.places)
    and rules.adds_up(lines, column.amounts)
    and rules.are_figures_of(sheet, period, column.places, column.typed)
    and every index, row in sheet.rows {
      if rules.must_keep_joined(sheet, row, period) { column.amounts[index] == lines[index].units }
    }
}

spec fn amount_at(columns: [Column], period: Int, row: Int) -> Int {
  if columns.get(period) is some(column) { column.amounts.get(row) else 0 } else { 0 }
}

// If the period is a total, it's the sum of its parts on every line, and in the same units.
spec fn is_sum_of_parts(sheet: Sheet, columns: [Column], period: Int) -> Bool {
  some(parts) = sheet.totals.parts.get(period) else return false
  some(column) = columns.get(period) else return false
  parts.size == 0
    or (column.amounts.size == sheet.rows.size
      and (every part in parts { columns.get(part)?.places == column.places })
      and every row, amount in column.amounts {
        amount == parts.sum(part => amount_at(columns, part, row))
      })
}

pub spec fn are_columns_of(sheet: Sheet, columns: [Column]) -> Bool {
  columns.size == sheet.periods.size and every period, column in columns {
    if sheet.totals.ranks[period] is none {
      is_column_of(sheet, period, column)
    } else {
      is_joined_column_of(sheet, period, column) and is_sum_of_parts(sheet, columns, period)
    }
  }
}

pub spec fn have_places(sheet: Sheet, chosen: Size?, columns: [Column]) -> Bool {
  every period, column in columns { rules.works_in(sheet, chosen, period, column.places) }
}

pub spec fn is_true_report(sheet: Sheet, chosen: Size?, report: [u8]) -> Bool {
  opaque
  any period in 0..sheet.periods.size {
    any places: Size {
      rules.works_in(sheet, chosen, period, places) and any conflict: Conflict {
        rules.is_real_conflict(rules.lines_of(sheet, period, places), conflict)
          and messages.names_lines(report, sheet, period, conflict)
      }
    }
  }
}

// Some period has no figures at all that add up and keep the locks.
pub spec fn is_impossible(sheet: Sheet, chosen: Size?) -> Bool {
  opaque
  any period in 0..sheet.periods.size {
    any places: Size {
      rules.works_in(sheet, chosen, period, places) and every amounts: List<Amount> {
        not rules.is_answer(rules.lines_of(sheet, period, places), amounts)
      }
    }
  }
}

pub spec fn is_too_large(sheet: Sheet, chosen: Size?) -> Bool {
  any period in 0..sheet.periods.size {
    any places: Size {
      rules.works_in(sheet, chosen, period, places)
        and rules.lines_of(sheet, period, places).sum(line => line.units) > Int.max_value()
    }
  }
}

// Every period works in the chosen number of decimal places, or else in the most that it has.
pub fn reconcile(sheet: Sheet, chosen: Size? = none) -> List<Column>
    fails BadSheet | Irreconcilable | Misfit | Unroundable uses nothing {
  claim if succeeds {
    are_columns_of(sheet, result) and have_places(sheet, chosen, result)
  }

  claim (fails Unroundable { .. }) == rules.rounds_a_lock(sheet, chosen)

  // Why a sheet that has totals fails is only tested.
  spec has_totals = sheet.totals.joined.size > 0
  claim if fails Irreconcilable { reports: told } {
    told.size > 0
      and (has_totals
        or (is_impossible(sheet, chosen)
          and every report in told { is_true_report(sheet, chosen, report) }))
  }

  claim if fails Misfit { reports: told } { has_totals and told.size > 0 }
  claim if fails BadSheet { .. } { has_totals or is_too_large(sheet, chosen) }

  if chosen is some(places) { check_locks(sheet, places) }
  joined = spread_totals(sheet, chosen)
  var columns = List<Column>(), reports = List<Text>(), misfits = List<Text>()
  for period in 0..sheet.periods.size {
    invariant has_totals
      or (misfits.is_empty() and every report in reports { is_true_report(sheet, chosen, report) })

    // A period that conflicts gets no column, so they only line up while there are no reports.
    invariant if reports.is_empty() and misfits.is_empty() {
      columns.size == period
        and have_places(sheet, chosen, columns)
        and every done, column in columns { is_ready(sheet, joined, done, column) }
    }

    if sheet.totals.is_joined(period) {
      column = reconcile_joined(sheet, joined, period) catch e {
        for done, conflict in e.conflicts {
          invariant done == 0 or reports.size + misfits.size > 0

          locks = blame.locks_behind(sheet, joined.lines, period, conflict)
          report = messages.describe_conflict(sheet, period, joined.places[period], conflict, locks)
          if locks.all(lock => lock.some_shares.is_empty()) {
            reports.push(report)
          } else {
            misfits.push(report)
          }
        }

        continue
      }

      columns.push(column)
      continue
    }

    places = chosen else finest_places(sheet, period)
    figures = read_figures(sheet, chosen, period, places)
    amounts = reconcile_period(sheet.rows, figures) catch e {
      proof conflict_is_fatal(sheet, chosen, period, places, e.conflicts[0])
      for conflict in e.conflicts {
        locks = blame.locks_behind(sheet, joined.lines, period, conflict)
        reports.push(messages.describe_conflict(sheet, period, places, conflict, locks))
      }

      continue
    }

    columns.push(Column { places, typed: figures, amounts })
  }

  if not reports.is_empty() { fail Irreconcilable { reports } }
  if not misfits.is_empty() { fail Misfit { reports: misfits } }
  spec ready = columns
  add_up_totals(sheet, edit columns)
  proof all_added_up(sheet, joined, ready, columns)
  columns
}

// A locked figure has to come out as it was typed, so it can't be rounded like the others.
fn check_locks(sheet: Sheet, places: Size) fails Unroundable {
  claim fails == rules.rounds_a_lock(sheet, places)

  var reports = List<Text>(), fits_max_places = true
  for row in sheet.rows {
    for period, cell in row.cells {
      if cell.is_locked and not cell.fits(places) {
        if not cell.fits(max_places) { fits_max_places = false }
        reports.push(messages.describe_lock(sheet, row, period))
      }
    }
  }

  if not reports.is_empty() { fail Unroundable { reports, fits_max_places } }
}

fn finest_places(sheet: Sheet, period: Size) -> Size {
  proved require period < sheet.periods.size
  claim rules.is_finest(sheet, period, result)

  sheet.rows.map(row => row.cells[period].places()).max() else 0
}

fn reconcile_period(rows: [Row], figures: [Figure]) -> List<Amount> fails Impossible {
  proved require figures.size == rows.size and sheets.is_outline(rows)
  claim if succeeds { rules.is_reconciled(lines_with(rows, figures), result) }
  claim if fails Impossible { conflicts: reported } {
    reported.size > 0
      and every conflict in reported { rules.is_real_conflict(lines_with(rows, figures), conflict) }
  }

  spec lines = lines_with(rows, figures)
  var amounts = List<Amount>()
  var conflicts = List<Conflict>()
  var next_row: Size = 0
  while next_row < rows.size {
    invariant next_row <= rows.size and (next_row == rows.size or rows[next_row].depth == 0)
    invariant if conflicts.is_empty() {
      amounts.size == next_row and is_settled_so_far(lines, amounts)
    }

    root = build_tree(rows, figures, edit next_row)
    settled = hierarchy.reconcile(root) catch e {
      prove every conflict in e.conflicts { rules.is_real_conflict(lines, conflict) } by {
        conflict_is_real(lines, root, conflict)
      }

      conflicts.append(e.conflicts)
      continue
    }

    prove if conflicts.is_empty() { is_settled_so_far(lines, amounts + amounts_in(settled)) } by {
      one_more_tree(lines, amounts, root, settled, next_row)
    }

    store_amounts(settled, edit amounts)
  }

  if not conflicts.is_empty() { fail Impossible { conflicts } }
  proof all_settled(lines, amounts)
  amounts
}

// Checks that all of the period's figures add up within an Int, so that no later sum can overflow.
fn read_figures(sheet: Sheet, chosen: Size?, period: Size, places: Size) -> List<Figure> {
  proved require period < sheet.periods.size
  claim if succeeds {
    result.size == sheet.rows.size
      and lines_with(sheet.rows, result) == rules.lines_of(sheet, period, places)
  }

  claim if fails {
    rules.lines_of(sheet, period, places).sum(line => line.units) > Int.max_value()
  }

  spec lines = rules.lines_of(sheet, period, places)
  prove every line in lines { line.units >= 0 }
  var figures = List<Figure>(), total = 0
  for done, row in sheet.rows {
    invariant total == lines[..done].sum(line => line.units)
    invariant figures.size == done and every i, figure in figures {
      line_with(sheet.rows[i].depth, figure)
        == rules.line_of(sheet.rows[i].depth, sheet.rows[i].cells[period], places)
    }

    figure = row.cells[period].figure(places)
      else fail messages.too_large(sheet, chosen, period, places, row.line)
    if figure is :locked(amount) | :unlocked(amount) {
      total = total.checked_add(amount)
        else fail messages.too_large(sheet, chosen, period, places, row.line)
    }

    figures.push(figure)
  }

  figures
}

// Takes the row at `next_row` and all that's under it.
fn build_tree(rows: [Row], figures: [Figure], edit next_row: Size) -> Node {
  proved require next_row < rows.size and figures.size == rows.size and sheets.is_outline(rows)
  claim result.row == old next_row and result.row < next_row <= rows.size
  claim every below in result.row + 1..next_row { rows[below].depth > rows[result.row].depth }
  claim next_row == rows.size or rows[next_row].depth <= rows[result.row].depth
  claim rules.is_tree_of(lines_with(rows, figures), result)
  claim rows_in(result) == range_list(result.row, next_row)

  spec lines = lines_with(rows, figures)
  row = next_row
  next_row += 1
  var children = List<Node>()
  while next_row < rows.size and rows[next_row].depth > rows[row].depth {
    invariant row < next_row <= rows.size
    invariant next_row == rows.size or rows[next_row].depth <= rows[row].depth + 1
    invariant every below in row + 1..next_row { rows[below].depth > rows[row].depth }
    invariant every child in children { rules.is_tree_of(lines, child) }
    invariant children.map(child => child.row) == rules.children_before(lines, row, next_row)
    invariant children.flat_map(child => rows_in(child)) == range_list(row + 1, next_row)

    spec first = next_row
    prove rules.is_child(lines, row, first)
    children.push(build_tree(rows, figures, edit next_row))
    proof no_children_between(lines, row, first + 1, next_row)
  }

  proof no_children_between(lines, row, next_row, rows.size)
  Node { row, figure: figures[row], children }
}

// Adds the tree's amounts from the top down, which is the order of the sheet's rows.
fn store_amounts(settled: Settled, edit amounts: List<Amount>) {
  claim amounts == old amounts + amounts_in(settled)

  amounts.push(settled.amount)
  for child in settled.children { store_amounts(child, edit amounts) }
}
