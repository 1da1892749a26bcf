// Finds and words the warnings on a reconciled sheet. rules.stet says which ones are called for.
part warning_lemmas

import ./cells
import ./forecast { Column }
import ./hierarchy { Figure }
import ./rules { Line }
import ./shares { Amount }
import ./sheets { Sheet }
import ./totals

// A parent or a total that's further from its children or its parts than rounding would explain,
// and what those come to as typed. A slip may be the cause, such as a stray space.
pub data Gap { row: Size, typed_sum: Amount }

// Each list is by period, and then in the sheet's order.
pub data Warnings {
  gaps: List<List<Gap>>,
  // The rows whose figures come out far from what was typed, unless a gap accounts for that.
  moves: List<List<Size>>,
}

pub fn find(sheet: Sheet, columns: [Column]) -> Warnings {
  proved require are_typed_in(sheet, columns)
  claim are_gaps_of(sheet, columns, result.gaps)
  claim result.moves.size == columns.size and every period, rows in result.moves {
    rows == rules.moves_before(
      sheet,
      places_of(columns),
      period,
      columns[period].amounts,
      sheet.rows.size,
    )
  }

  gaps = find_gaps(sheet, columns)
  gap_rows = gap_rows_by_outermost(sheet, gaps)
  var moves = List<List<Size>>()
  for period, outermost in sheet.totals.outermost {
    prove every row: Size {
      gap_rows[outermost].has(row) == rules.has_gap(sheet, places_of(columns), period, row)
    } by {
      gap_is_found(sheet, columns, gaps, period, row)
    }

    moves.push(moves_in_period(sheet, columns, period, gap_rows[outermost]))
  }

  Warnings { gaps, moves }
}

// Words all the gaps, and then all the moves.
pub fn Warnings.describe_each(self, sheet: Sheet, columns: [Column], tell: fn(Str)) {
  for period, gaps in @gaps {
    children = if sheet.totals.is_total(period) { "its periods" } else { "the lines under it" }
    for gap in gaps {
      sum = cells.format(gap.typed_sum, columns[period].places)
      tell("{describe_typed(sheet, period, gap.row)}, but {children} come to {sum}")
    }
  }

  for period, rows in @moves {
    for row in rows {
      amount = cells.format(columns[period].amounts[row], columns[period].places)
      tell("{describe_typed(sheet, period, row)}, but comes out as {amount}")
    }
  }
}

fn describe_typed(sheet: Sheet, period: Size, index: Size) -> Text {
  row = sheet.rows[index]
  "line {row.line}: {sheet.periods[period]}: {row.name} is {row.cells[period].text}"
}

fn find_gaps(sheet: Sheet, columns: [Column]) -> List<List<Gap>> {
  proved require are_typed_in(sheet, columns)
  claim are_gaps_of(sheet, columns, result)

  children = list_children(sheet)
  var found = List<List<Gap>>()
  for period, sums in add_up_typed(sheet, columns, children) {
    found.push(gaps_in_period(sheet, period, columns[period], children, sums))
  }

  found
}

fn gaps_in_period(
  sheet: Sheet,
  period: Size,
  column: Column,
  children: [List<Size>],
  sums: [Amount],
) -> List<Gap> {
  proved require period < sheet.periods.size and are_children_in(sheet, children)
  proved require rules.are_figures_of(sheet, period, column.places, column.typed)
  proved require are_typed_sums(sheet, period, column.places, sums)
  claim listed(result) == rules.gaps_before(sheet, period, column.places, sheet.rows.size)

  part_count = sheet.totals.parts[period].size
  var gaps = List<Gap>()
  for row, figure in column.typed {
    count = if part_count > 0 { part_count } else { children[row].size }
    is_gap =
      count > 0 and figure.amount() is some(typed) and is_beyond_rounding(typed, sums[row], count)
    proof same_children(sheet, period, column.places, row)
    prove is_gap == rules.is_gap(sheet, period, column.places, row)
    if is_gap { gaps.push(Gap { row, typed_sum: sums[row] }) }
  }

  gaps
}

fn is_beyond_rounding(typed: Amount, typed_sum: Amount, child_count: Size) -> Bool {
  (typed - typed_sum).abs() > max(typed / 10, child_count)
}

// Returns the rows of each line's children.
fn list_children(sheet: Sheet) -> List<List<Size>> {
  claim are_children_in(sheet, result)

  var children = List.filled(sheet.rows.size, List<Size>()), path = List<Size>()
  for index, row in sheet.rows {
    invariant is_path_before(sheet, index, path)
    invariant children.size == sheet.rows.size and every parent, rows in children {
      rows == rules.children_before(outline_of(sheet), parent, index)
    }

    path.truncate(row.depth)
    if path.last() is some(parent) { children[parent].push(index) }
    path.push(index)
  }

  children
}

// By period and then by row, what each figure's children or parts come to as typed. A blank one
// counts as its own.
fn add_up_typed(sheet: Sheet, columns: [Column], children: [List<Size>]) -> List<List<Amount>> {
  proved require are_typed_in(sheet, columns) and are_children_in(sheet, children)
  claim result.size == columns.size
    and every period, sums in result { are_typed_sums(sheet, period, columns[period].places, sums) }

  var sums = List.filled(columns.size, List<Amount>())
  for period, column in columns {
    invariant sums.size == columns.size and every done in 0..period {
      sheet.totals.parts[done].size > 0
        or are_typed_sums(sheet, done, columns[done].places, sums[done])
    }

    if sheet.totals.is_total(period) { continue }
    sums[period] = add_up_children(column.typed, children)
    prove are_typed_sums(sheet, period, column.places, sums[period]) by {
      children_are_added_up(sheet, period, column, children, sums[period], 0)
    }
  }

  for at, period in reverse sheet.totals.joined {
    invariant sums.size == columns.size and every done, column in columns {
      if sheet.totals.parts[done].size == 0 or totals.rank_of(sheet.totals, done) >= at {
        are_typed_sums(sheet, done, column.places, sums[done])
      }
    }

    if not sheet.totals.is_total(period) { continue }
    parts = sheet.totals.parts[period]
    part_sums = List.filled_by(
      sheet.rows.size,
      row => Amount(parts.sum(part => columns[part].typed[row].amount() else sums[part][row])),
    )
    proof parts_are_added_up(sheet, columns, sums, period, part_sums)
    sums[period] = part_sums
  }

  sums
}

fn add_up_children(typed: [Figure], children: [List<Size>]) -> List<Amount> {
  proved require typed.size == children.size and every row, under in children {
    every child in under { row < child < typed.size }
  }

  claim result.size == typed.size and every row, sum in result {
    sum == children[row].sum(child => counted(typed, result, child))
  }

  var sums = List.filled(typed.size, Amount(0))
  for row, under in reverse children {
    sums[row] = under.sum(child => typed[child].amount() else sums[child])
  }

  sums
}

// Gathers the gaps of periods that are joined, under their outermost total.
fn gap_rows_by_outermost(sheet: Sheet, gaps: [List<Gap>]) -> List<Set<Size>> {
  proved require gaps.size == sheet.periods.size
  claim result.size == gaps.size and every period, outermost in sheet.totals.outermost {
    every row: Size {
      result[outermost].has(row) == is_among_joined(sheet, gaps, period, row)
    }
  }

  var rows = List.filled(gaps.size, Set<Size>())
  for done, found in gaps {
    invariant rows.size == gaps.size and every period, outermost in sheet.totals.outermost {
      every row: Size {
        rows[outermost].has(row) == is_among_joined(sheet, gaps[..done], period, row)
      }
    }

    rows[sheet.totals.outermost[done]].extend(found.map(gap => gap.row))
  }

  rows
}

fn moves_in_period(
  sheet: Sheet,
  columns: [Column],
  period: Size,
  gap_rows: Set<Size>,
) -> List<Size> {
  proved require are_typed_in(sheet, columns) and period < columns.size

  spec places = places_of(columns)
  proved require every row: Size {
    gap_rows.has(row) == rules.has_gap(sheet, places, period, row)
  }

  claim result
    == rules.moves_before(sheet, places, period, columns[period].amounts, sheet.rows.size)

  column = columns[period]
  spec lines = rules.lines_of(sheet, period, column.places)
  var moves = List<Size>()

  // The highest line with a gap that the last row is at or under.
  var gap_above: Size? = none
  for index, row in sheet.rows {
    invariant moves == rules.moves_before(sheet, places, period, column.amounts, index)
    invariant if gap_above is some(top) {
      gap_rows.has(top) and rules.is_at_or_under(lines, top, index - 1)
    }

    invariant every other in 0..index {
      if gap_rows.has(other) and rules.is_at_or_under(lines, other, index - 1) {
        gap_above is some(top) and top <= other
      }
    }

    is_under_gap = gap_above is some(top) and row.depth > sheet.rows[top].depth
    if not is_under_gap {
      gap_above = if gap_rows.has(index) { index } else { none }
    }

    is_move = gap_above is none and is_far_from(column.typed[index], column.amounts[index])
    prove is_move == rules.is_move(sheet, places, period, column.amounts, index)
    if is_move { moves.push(index) }
  }

  moves
}

fn is_far_from(figure: Figure, amount: Amount) -> Bool {
  typed = figure.amount() else return false
  (amount - typed).abs() > max(typed / 4, 2)
}
