// Words the reasons why a sheet that was parsed gets no rows.
import ./blame { Lock }
import ./cells
import ./hierarchy { Conflict }
import ./sheets { BadSheet, Row, Sheet }

// The report begins with the line that can't be met, and ends with the locks that are to blame.
pub spec fn names_lines(report: [u8], sheet: Sheet, period: Int, conflict: Conflict) -> Bool {
  sheet.rows.get(conflict.row) is some(row)
    and sheet.periods.get(period) is some(name)
    and report.starts_with("line {row.line}: {name}: {row.name} ")
    and report.ends_with(conflict.lock_rows.flat_map(lock => lock_line(sheet, period, lock)))
}

spec fn lock_line(sheet: Sheet, period: Int, lock: Int) -> [u8] {
  if sheet.rows.get(lock) is some(row) and row.cells.get(period) is some(cell) {
    "\n  line {row.line}: {row.name} is locked at {cell.text}"
  } else {
    []
  }
}

pub fn describe_conflict(
  sheet: Sheet,
  period: Size,
  places: Size,
  conflict: Conflict,
  locks: [Lock],
) -> Text {
  claim if not sheet.totals.is_total(period) and blame.are_own_locks(period, conflict, locks) {
    names_lines(result, sheet, period, conflict)
  }

  var report = describe_unmet(sheet, period, places, conflict)
  names_periods = sheet.totals.is_total(period) or locks.any(lock => lock.period != period)
  for lock in locks {
    report.add("\n  ")
    report.add(describe_lock(sheet, sheet.rows[lock.row], lock.period, names_periods))
    if not lock.some_shares.is_empty() {
      held = lock.some_shares.map(share => {
        "{cells.format(share.amount, places)} in {sheet.periods[share.period]}"
      })

      report.add(", and its spread holds {held.join(", ")}")
    }
  }

  report
}

// Returns a report's first line, on the figure that can't be met.
fn describe_unmet(sheet: Sheet, period: Size, places: Size, conflict: Conflict) -> Text {
  claim sheet.rows.get(conflict.row) is some(row)
    and sheet.periods.get(period) is some(name)
    and result.starts_with("line {row.line}: {name}: {row.name} ")

  unmet = sheet.rows[conflict.row]
  cell = unmet.cells[period]
  var text = if cell.is_locked {
    describe_lock(sheet, unmet, period)
  } else {
    "line {unmet.line}: {sheet.periods[period]}: {unmet.name} has a top-level figure of {cell.text}"
  }

  total = cells.format(conflict.locked_total, places)
  inside = if sheet.totals.is_total(period) { "in it" } else { "under it" }
  if conflict.locked_total > conflict.amount {
    text.add(", but the locks {inside} already come to {total}")
  } else {
    text.add(", but everything {inside} is locked and comes to only {total}")
  }

  text
}

pub fn describe_lock(sheet: Sheet, row: Row, period: Size, names_period: Bool = true) -> Text {
  (name, colon): (Str, Str) = if names_period { (sheet.periods[period], ": ") } else { ("", "") }
  "line {row.line}: {name}{colon}{row.name} is locked at {row.cells[period].text}"
}

// The period is a plain one that's in no total, or else an outermost total.
pub fn too_large(sheet: Sheet, chosen: Size?, period: Size, places: Size, line: Size) -> BadSheet {
  limit = cells.format(Int.max_value(), places)
  is_total = sheet.totals.is_total(period)
  holder = if is_total { "a total and its periods" } else { "a period" }
  var message =
    "{sheet.periods[period]}: the figures down to here come to more than {limit}, the most "
      + "that {holder} with {places.with_noun("decimal place", "decimal places")} can hold"

  // Unless the places were chosen, one figure's lower the limit for all, so it may be the one to
  // mend.
  if chosen is none and places > 0 {
    periods = sheet.totals.with_all_inside(period).sorted()
    for row in sheet.rows {
      finest = periods.first_where(each => row.cells[each].places() == places) else continue
      message.add("; the first figure with that many is on line {row.line}, {row.name}")
      if is_total { message.add(", in {sheet.periods[finest]}") }
      break
    }
  }

  BadSheet { line, message }
}
