// What `reconcile` promises of its columns and its reports, in the terms of rules.stet.
part of forecast

spec fn is_column_of(sheet: Sheet, period: Int, column: Column) -> Bool {
  rules.are_locks_exact(sheet, period, column.places)
    and rules.is_reconciled(rules.lines_of(sheet, period, column.places), column.amounts)
    and rules.are_figures_of(sheet, period, column.places, column.typed)
}

// The lines add up, and keep the figures that they have to.
spec fn is_joined_column_of(sheet: Sheet, period: Int, column: Column) -> Bool {
  lines = rules.lines_of(sheet, period, column.places)
  rules.are_locks_exact(sheet, period, column.places)
    and rules.adds_up(lines, column.amounts)
    and rules.are_figures_of(sheet, period, column.places, column.typed)
    and every index, row in sheet.rows {
      if rules.must_keep_joined(sheet, row, period) { column.amounts[index] == lines[index].units }
    }
}

spec fn amount_at(columns: [Column], period: Int, row: Int) -> Int {
  if columns.get(period) is some(column) { column.amounts.get(row) else 0 } else { 0 }
}

// If the period is a total, it's the sum of its parts on every line, and in the same units.
spec fn is_sum_of_parts(sheet: Sheet, columns: [Column], period: Int) -> Bool {
  some(parts) = sheet.totals.parts.get(period) else return false
  some(column) = columns.get(period) else return false
  parts.size == 0
    or (column.amounts.size == sheet.rows.size
      and (every part in parts { columns.get(part)?.places == column.places })
      and every row, amount in column.amounts {
        amount == parts.sum(part => amount_at(columns, part, row))
      })
}

pub spec fn are_columns_of(sheet: Sheet, columns: [Column]) -> Bool {
  columns.size == sheet.periods.size and every period, column in columns {
    if sheet.totals.ranks[period] is none {
      is_column_of(sheet, period, column)
    } else {
      is_joined_column_of(sheet, period, column) and is_sum_of_parts(sheet, columns, period)
    }
  }
}

pub spec fn have_places(sheet: Sheet, chosen: Size?, columns: [Column]) -> Bool {
  every period, column in columns { rules.works_in(sheet, chosen, period, column.places) }
}

pub spec fn is_true_report(sheet: Sheet, chosen: Size?, report: [u8]) -> Bool {
  opaque
  any period in 0..sheet.periods.size {
    any places: Size {
      rules.works_in(sheet, chosen, period, places) and any conflict: Conflict {
        rules.is_real_conflict(rules.lines_of(sheet, period, places), conflict)
          and messages.names_lines(report, sheet, period, conflict)
      }
    }
  }
}

// Some period has no figures at all that add up and keep the locks.
pub spec fn is_impossible(sheet: Sheet, chosen: Size?) -> Bool {
  opaque
  any period in 0..sheet.periods.size {
    any places: Size {
      rules.works_in(sheet, chosen, period, places) and every amounts: List<Amount> {
        not rules.is_answer(rules.lines_of(sheet, period, places), amounts)
      }
    }
  }
}
