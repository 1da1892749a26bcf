// Carries what's proved of each line's spread, and of each plain period, over to the totals.
part of forecast

spec fn is_figure_of(places: [Size], row: Row, figures: [Figure], period: Int) -> Bool {
  row.cells.get(period) is some(cell)
    and places.get(period) is some(count)
    and figures.get(period) is some(figure)
    and rules.has_figure(rules.line_of(row.depth, cell, count), figure)
}

spec fn are_figures_on(sheet: Sheet, places: [Size], row: Row, figures: [Figure]) -> Bool {
  figures.size == sheet.periods.size
    and every period in sheet.totals.joined { is_figure_of(places, row, figures, period) }
}

// Each total is shared out, and each figure that has to be kept is there, unless it's a total that
// conflicts.
spec fn keeps_row(sheet: Sheet, places: [Size], row: Row, line: Spread) -> Bool {
  line.figures.size == sheet.periods.size and every period in sheet.totals.joined {
    spreading.is_shared_out(sheet.totals, line.figures, period)
      and if rules.must_keep_joined(sheet, row, period) {
        is_figure_of(places, row, line.figures, period)
          or (sheet.totals.parts[period].size > 0 and not spreading.is_met(line, period))
      }
  }
}

proof fn spread_keeps_row(sheet: Sheet, places: [Size], row: Row, typed: [Figure], line: Spread) {
  require are_figures_on(sheet, places, row, typed)
  require spreading.is_spread_of(sheet.totals, typed, row.depth == 0, line)
  claim keeps_row(sheet, places, row, line)

  prove every period in sheet.totals.joined {
    spreading.is_inside_figure(sheet.totals, typed, period)
      == rules.is_inside_figure(sheet, row, period)
  }
}

spec fn are_spreads_of(sheet: Sheet, typed: Typed, lines: [Spread]) -> Bool {
  opaque
  sheet.totals.joined.size == 0
    or (lines.size == sheet.rows.size
      and every index, line in lines { keeps_row(sheet, typed.places, sheet.rows[index], line) })
}

// The amounts add up, and keep the locked and top-level figures that the spreads have left.
spec fn follows_spread(
  sheet: Sheet,
  lines: [Spread],
  period: Int,
  places: Int,
  amounts: [Int],
) -> Bool {
  rules.adds_up(rules.lines_of(sheet, period, places), amounts)
    and lines.size == sheet.rows.size
    and every index, line in lines {
      if is_fixed(sheet.rows[index], line, period) {
        amounts[index] == spreading.units(line.figures, period)
      }
    }
}

spec fn is_fixed(row: Row, line: Spread, period: Int) -> Bool {
  line.figures.get(period) is some(figure)
    and (figure is :locked(_) or (figure is :unlocked(_) and row.depth == 0))
}

// A plain period is reconciled, and a total has no conflict.
spec fn is_ready(
  sheet: Sheet,
  typed: Typed,
  lines: [Spread],
  period: Int,
  found: List<Amount>?,
) -> Bool {
  opaque
  if not 0 <= period < sheet.periods.size { return false }
  if sheet.totals.parts[period].size > 0 {
    return every line in lines { spreading.is_met(line, period) }
  }

  some(places) = typed.places.get(period) else return false
  some(amounts) = found else return false
  if sheet.totals.ranks[period] is none {
    rules.is_reconciled(rules.lines_of(sheet, period, places), amounts)
  } else {
    follows_spread(sheet, lines, period, places, amounts)
  }
}

spec fn differ_only_in_totals(
  sheet: Sheet,
  ready: [List<Amount>?],
  amounts: [List<Amount>?],
) -> Bool {
  ready.size == sheet.periods.size
    and amounts.size == ready.size
    and every period, found in amounts {
      sheet.totals.parts[period].size > 0 or found == ready[period]
    }
}

spec fn found_at(amounts: [List<Amount>?], period: Int, row: Int) -> Int {
  if amounts.get(period) is some(some(found)) { found.get(row) else 0 } else { 0 }
}

// If the period is a total, it has the sum of its parts on every line.
spec fn has_sums(sheet: Sheet, amounts: [List<Amount>?], period: Int) -> Bool {
  some(parts) = sheet.totals.parts.get(period) else return false
  parts.size == 0
    or (amounts.get(period) is some(some(sums))
      and sums.size == sheet.rows.size
      and every row, sum in sums { sum == parts.sum(part => found_at(amounts, part, row)) })
}

spec fn are_made_of(columns: [Column], typed: Typed, amounts: [List<Amount>?]) -> Bool {
  columns.size == typed.places.size == typed.figures.size == amounts.size
    and every period, column in columns {
      column.places == typed.places[period]
        and column.typed == typed.figures[period]
        and amounts[period] == column.amounts
    }
}

spec fn is_added_up(sheet: Sheet, columns: [Column], period: Int) -> Bool {
  some(parts) = sheet.totals.parts.get(period) else return false
  some(column) = columns.get(period) else return false
  parts.size == 0
    or (column.amounts.size == sheet.rows.size and every row, amount in column.amounts {
      amount == parts.sum(part => amount_at(columns, part, row))
    })
}

// Whether amounts add up goes only by the lines' depths.
proof fn same_outline(lines: [Line], others: [Line], amounts: [Int]) {
  require lines.size == others.size, every i, line in lines { line.depth == others[i].depth }
  claim rules.adds_up(lines, amounts) == rules.adds_up(others, amounts)

  prove every row in 0..lines.size {
    rules.children(lines, row) == rules.children(others, row)
  } by {
    filter_same(
      range_list(0, lines.size),
      child => rules.is_child(lines, row, child),
      child => rules.is_child(others, row, child),
    )
  }
}

// If each part's lines add up, so do their sums.
proof fn sums_add_up(lines: [Line], columns: [Column], parts: [Size], amounts: [Int], parent: Int) {
  require amounts.size == lines.size, 0 <= parent < lines.size
  require every row, amount in amounts {
    amount == parts.sum(part => amount_at(columns, part, row))
  }

  require every part in parts {
    part < columns.size and rules.adds_up(lines, columns[part].amounts)
  }

  claim rules.adds_up_at(lines, amounts, parent)

  children = rules.children(lines, parent)
  if children.size > 0 {
    prove every part in parts {
      amount_at(columns, part, parent) == children.sum(row => amount_at(columns, part, row))
    } by {
      prove rules.adds_up_at(lines, columns[part].amounts, parent)
    }

    sum_by_rows_or_columns(
      parts,
      children,
      (part, row) => amount_at(columns, part, row),
      part => amount_at(columns, part, parent),
      row => amounts.get(row) else 0,
    )
  }
}

proof fn total_follows_spread(sheet: Sheet, spreads: [Spread], columns: [Column], period: Size) {
  require columns.size == sheet.periods.size,
    period < columns.size,
    sheet.totals.ranks[period] is not none
  require spreads.size == sheet.rows.size
  require every each in sheet.totals.joined {
    is_added_up(sheet, columns, each)
      and (sheet.totals.parts[each].size > 0
        or follows_spread(sheet, spreads, each, columns[each].places, columns[each].amounts))
      and every line in spreads { spreading.is_shared_out(sheet.totals, line.figures, each) }
  }

  decreases sheet.totals.joined.size - totals.rank_of(sheet.totals, period)
  claim follows_spread(sheet, spreads, period, columns[period].places, columns[period].amounts)

  parts = sheet.totals.parts[period]
  amounts = columns[period].amounts
  lines = rules.lines_of(sheet, period, columns[period].places)
  if parts.size > 0 {
    prove every part in parts {
      follows_spread(sheet, spreads, part, columns[part].places, columns[part].amounts)
    } by {
      total_follows_spread(sheet, spreads, columns, part)
    }

    prove every part in parts { rules.adds_up(lines, columns[part].amounts) } by {
      same_outline(rules.lines_of(sheet, part, columns[part].places), lines, columns[part].amounts)
    }

    prove every row in 0..lines.size { rules.adds_up_at(lines, amounts, row) } by {
      sums_add_up(lines, columns, parts, amounts, row)
    }

    prove every index, line in spreads {
      if is_fixed(sheet.rows[index], line, period) {
        amounts[index] == spreading.units(line.figures, period)
      }
    } by {
      prove spreading.is_shared_out(sheet.totals, line.figures, period)
      if is_fixed(sheet.rows[index], line, period) {
        sum_same(
          parts,
          part => amount_at(columns, part, index),
          part => spreading.units(line.figures, part),
        )
      }
    }
  }
}

proof fn all_added_up(
  sheet: Sheet,
  typed: Typed,
  spreads: [Spread],
  ready: [List<Amount>?],
  amounts: [List<Amount>?],
  columns: [Column],
) {
  require reading.is_read_from(sheet, typed), are_spreads_of(sheet, typed, spreads)
  require every period, places in typed.places { rules.are_locks_exact(sheet, period, places) }
  require every period, found in ready { is_ready(sheet, typed, spreads, period, found) }
  require differ_only_in_totals(sheet, ready, amounts), are_made_of(columns, typed, amounts)
  require every period in sheet.totals.joined { has_sums(sheet, amounts, period) }
  claim are_columns_of(sheet, columns)

  prove every period in sheet.totals.joined { is_added_up(sheet, columns, period) }
  prove every period in sheet.totals.joined {
    follows_spread(sheet, spreads, period, columns[period].places, columns[period].amounts)
  } by {
    total_follows_spread(sheet, spreads, columns, period)
  }

  prove every period in sheet.totals.joined { is_joined_column_of(sheet, period, columns[period]) }
  prove every period in sheet.totals.joined { is_sum_of_parts(sheet, columns, period) }
}

pub proof fn locks_are_kept(sheet: Sheet, columns: [Column], period: Size, index: Size) {
  require are_columns_of(sheet, columns), period < columns.size, index < sheet.rows.size

  spec cell = sheet.rows[index].cells[period]
  spec column = columns[period]
  claim column.amounts.size == sheet.rows.size
  claim if cell.is_locked {
    cells.is_exact_in(cell.text, column.places)
      and column.amounts[index] == cells.units_in(cell.text, column.places)
  }
}

proof fn conflict_is_fatal(
  sheet: Sheet,
  chosen: Size?,
  period: Size,
  places: Size,
  conflict: Conflict,
) {
  spec lines = rules.lines_of(sheet, period, places)

  require period < sheet.periods.size, rules.works_in(sheet, chosen, period, places)
  require rules.is_real_conflict(lines, conflict)

  claim is_impossible(sheet, chosen)
}
