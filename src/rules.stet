// The rules of NOTES.md, stated on the lines of a sheet. Only claims use these.
import ./cells
import ./hierarchy { Conflict, Node }
import ./shares { Amount }
import ./sheets { Row, Sheet }
import ./totals

// A row of the sheet, in one period. Its figure is counted in the period's smallest unit.
pub spec data Line { depth: Int, is_blank: Bool, is_locked: Bool, units: Int }

pub spec fn line_of(depth: Int, cell: cells.Cell, places: Int) -> Line {
  Line {
    depth,
    is_blank: cell.text.size == 0,
    is_locked: cell.is_locked,
    units: if cell.text.size == 0 { 0 } else { cells.units_in(cell.text, places) },
  }
}

pub spec fn lines_of(sheet: Sheet, period: Int, places: Int) -> [Line] {
  sheet.rows.map(row => if row.cells.get(period) is some(cell) {
    line_of(row.depth, cell, places)
  } else {
    Line { depth: row.depth, is_blank: true, is_locked: false, units: 0 }
  })
}

// The most decimal places that any of the period's figures has.
pub spec fn is_finest(sheet: Sheet, period: Int, places: Int) -> Bool {
  (every row in sheet.rows {
    row.cells.get(period) is some(cell) and cells.places_in(cell.text) <= places
  })
    and (places == 0 or any row in sheet.rows {
      row.cells.get(period) is some(cell) and cells.places_in(cell.text) == places
    })
}

// The most decimal places that any figure has, in all the periods that are joined to this one.
pub spec fn is_finest_joined(sheet: Sheet, period: Int, places: Int) -> Bool {
  outermost = sheet.totals.outermost
  (every other in sheet.totals.joined {
    if outermost.get(other) == outermost.get(period) {
      every row in sheet.rows {
        row.cells.get(other) is some(cell) and cells.places_in(cell.text) <= places
      }
    }
  })
    and (places == 0 or any other in sheet.totals.joined {
      outermost.get(other) == outermost.get(period) and is_finest(sheet, other, places)
    })
}

// A period works in the places that were chosen, or else in those of its finest figure.
pub spec fn works_in(sheet: Sheet, chosen: Size?, period: Int, places: Int) -> Bool {
  if chosen is some(count) { return places == count }
  if sheet.totals.ranks.get(period) is some(some(_)) {
    is_finest_joined(sheet, period, places)
  } else {
    is_finest(sheet, period, places)
  }
}

// Counting the period in that many places doesn't change any of its locks.
pub spec fn are_locks_exact(sheet: Sheet, period: Int, places: Int) -> Bool {
  every row in sheet.rows {
    row.cells.get(period) is some(cell)
      and (not cell.is_locked or cells.is_exact_in(cell.text, places))
  }
}

pub spec fn rounds_a_lock(sheet: Sheet, chosen: Size?) -> Bool {
  chosen is some(places)
    and any period in 0..sheet.periods.size { not are_locks_exact(sheet, period, places) }
}

// A line holds those that follow it, for as long as they're indented further.
pub spec fn is_under(lines: [Line], top: Int, row: Int) -> Bool {
  0 <= top < row < lines.size
    and every below in top + 1..row + 1 { lines[below].depth > lines[top].depth }
}

pub spec fn is_child(lines: [Line], parent: Int, row: Int) -> Bool {
  is_under(lines, parent, row) and lines[row].depth == lines[parent].depth + 1
}

pub spec fn children(lines: [Line], parent: Int) -> [Int] {
  range_list(0, lines.size).filter(row => is_child(lines, parent, row))
}

pub spec fn children_before(lines: [Line], parent: Int, end: Int) -> [Int] {
  range_list(0, end).filter(row => is_child(lines, parent, row))
}

pub spec fn child_amounts(lines: [Line], amounts: [Int], parent: Int) -> [Int] {
  children(lines, parent).map(row => amounts.get(row) else 0)
}

// Every parent is the sum of its children.
pub spec fn adds_up(lines: [Line], amounts: [Int]) -> Bool {
  amounts.size == lines.size and every row in 0..lines.size { adds_up_at(lines, amounts, row) }
}

pub spec fn adds_up_at(lines: [Line], amounts: [Int], row: Int) -> Bool {
  children(lines, row).size == 0 or amounts.get(row) == child_amounts(lines, amounts, row).sum()
}

pub spec fn must_keep(line: Line) -> Bool {
  line.is_locked or (line.depth == 0 and not line.is_blank)
}

// Some total that the period is inside has a figure on this line.
pub spec fn is_inside_figure(sheet: Sheet, row: Row, period: Int) -> Bool {
  decreases totals.rank_of(sheet.totals, period)

  some(some(total)) = sheet.totals.part_of.get(period) else return false
  (row.cells.get(total) is some(cell) and cell.text.size > 0) or is_inside_figure(sheet, row, total)
}

// Where there are totals, only the outermost figures of a top-level line are kept, and any locks.
pub spec fn must_keep_joined(sheet: Sheet, row: Row, period: Int) -> Bool {
  row.cells.get(period) is some(cell)
    and (cell.is_locked
      or (row.depth == 0 and cell.text.size > 0 and not is_inside_figure(sheet, row, period)))
}

// The amounts add up, and keep every locked or top-level figure.
pub spec fn is_answer(lines: [Line], amounts: [Int]) -> Bool {
  adds_up(lines, amounts) and every row, line in lines {
    if must_keep(line) { amounts[row] == line.units }
  }
}

// The amounts add up, and are just what the sheet says. A blank with nothing under it says 0.
pub spec fn is_as_written(lines: [Line], amounts: [Int]) -> Bool {
  adds_up(lines, amounts) and every row, line in lines {
    if not line.is_blank or children(lines, row).size == 0 { amounts[row] == line.units }
  }
}

pub spec fn has_figure(line: Line, figure: hierarchy.Figure) -> Bool {
  match figure {
    :blank => line.is_blank and not line.is_locked and line.units == 0
    :unlocked(amount) => not line.is_blank and not line.is_locked and line.units == amount
    :locked(amount) => not line.is_blank and line.is_locked and line.units == amount
  }
}

// They're the period's figures, line by line.
pub spec fn are_figures_of(
  sheet: Sheet,
  period: Int,
  places: Int,
  figures: [hierarchy.Figure],
) -> Bool {
  figures.size == sheet.rows.size
    and every row, line in lines_of(sheet, period, places) { has_figure(line, figures[row]) }
}

// The node has its line's figure and just its line's children, and so on down.
pub spec fn is_tree_of(lines: [Line], node: Node) -> Bool {
  node.row < lines.size
    and has_figure(lines[node.row], node.figure)
    and node.children.map(child => child.row) == children(lines, node.row)
    and every child in node.children { is_tree_of(lines, child) }
}

// A line's amount is fairly split among its children, and a top-level line comes to its figure.
pub spec fn is_fair_at(lines: [Line], amounts: [Int], row: Int) -> Bool {
  0 <= row < amounts.size and any node: Node {
    node.row == row
      and is_tree_of(lines, node)
      and hierarchy.is_fair_split(node, amounts[row], child_amounts(lines, amounts, row))
      and (lines[row].depth > 0 or amounts[row] == hierarchy.figure_of(node))
  }
}

pub spec fn is_reconciled(lines: [Line], amounts: [Int]) -> Bool {
  is_answer(lines, amounts)
    and (every row in 0..lines.size { is_fair_at(lines, amounts, row) })
    and every written: List<Amount> {
      if is_as_written(lines, written) { amounts == written }
    }
}

// The sum of a line's children as they were typed.
pub spec fn typed_under(lines: [Line], parent: Int) -> Int {
  typed_before(lines, parent, lines.size)
}

// Adds up the children that come before `end`. A blank one counts as the lines under it.
pub spec fn typed_before(lines: [Line], parent: Int, end: Int) -> Int {
  decreases (lines.size - parent, end)

  if not 0 <= parent < end <= lines.size { return 0 }
  last = end - 1
  earlier = typed_before(lines, parent, last)
  if not is_child(lines, parent, last) { return earlier }
  earlier
    + if lines[last].is_blank { typed_before(lines, last, lines.size) } else { lines[last].units }
}

// Adds up a total's first `count` parts on one line, as they were typed. A blank one counts as its
// own parts, or else as the lines under it.
pub spec fn typed_parts(sheet: Sheet, total: Int, places: Int, row: Int, count: Int) -> Int {
  decreases (sheet.totals.joined.size - totals.rank_of(sheet.totals, total), count)

  some(parts) = sheet.totals.parts.get(total) else return 0
  if not 0 < count <= parts.size { return 0 }
  last = parts[count - 1]
  earlier = typed_parts(sheet, total, places, row, count - 1)
  lines = lines_of(sheet, last, places)
  some(line) = lines.get(row) else return 0
  if not line.is_blank { return earlier + line.units }
  own_count = sheet.totals.parts[last].size
  earlier
    + if own_count > 0 {
      typed_parts(sheet, last, places, row, own_count)
    } else {
      typed_under(lines, row)
    }
}

// What a figure's children come to as typed. In a total, its parts count as its children.
pub spec fn typed_within(sheet: Sheet, period: Int, places: Int, row: Int) -> Int {
  part_count = sheet.totals.parts.get(period)?.size else 0
  if part_count > 0 {
    typed_parts(sheet, period, places, row, part_count)
  } else {
    typed_under(lines_of(sheet, period, places), row)
  }
}

// A parent or a total differs from that sum by more than a tenth of its own figure, and by more
// than a unit for each child.
pub spec fn is_gap(sheet: Sheet, period: Int, places: Int, row: Int) -> Bool {
  lines = lines_of(sheet, period, places)
  some(line) = lines.get(row) else return false
  part_count = sheet.totals.parts.get(period)?.size else 0
  count = if part_count > 0 { part_count } else { children(lines, row).size }
  difference = (line.units - typed_within(sheet, period, places, row)).abs()
  not line.is_blank and count > 0 and difference * 10 > line.units and difference > count
}

// A period's gaps on the lines before `end`, each with its sum.
pub spec fn gaps_before(sheet: Sheet, period: Int, places: Int, end: Int) -> [(Int, Int)] {
  range_list(0, end)
    .filter(row => is_gap(sheet, period, places, row))
    .map(row => (row, typed_within(sheet, period, places, row)))
}

// A typed figure moves by more than a quarter of itself, and by more than two units.
pub spec fn moves_far(line: Line, amount: Int) -> Bool {
  distance = (amount - line.units).abs()
  not line.is_blank and distance * 4 > line.units and distance > 2
}

// The line has a gap in this period, or in one that's joined to it. `places` is by period.
pub spec fn has_gap(sheet: Sheet, places: [Int], period: Int, row: Int) -> Bool {
  opaque
  any other, count in places {
    sheet.totals.outermost.get(other) == sheet.totals.outermost.get(period)
      and is_gap(sheet, other, count, row)
  }
}

pub spec fn is_at_or_under(lines: [Line], top: Int, row: Int) -> Bool {
  top == row or is_under(lines, top, row)
}

// The figure moves far, and no gap on its line or above it accounts for that.
pub spec fn is_move(sheet: Sheet, places: [Int], period: Int, amounts: [Int], row: Int) -> Bool {
  some(count) = places.get(period) else return false
  lines = lines_of(sheet, period, count)
  lines.get(row) is some(line)
    and amounts.get(row) is some(amount)
    and moves_far(line, amount)
    and not any top in 0..row + 1 {
      is_at_or_under(lines, top, row) and has_gap(sheet, places, period, top)
    }
}

// A period's moves on the lines before `end`.
pub spec fn moves_before(
  sheet: Sheet,
  places: [Int],
  period: Int,
  amounts: [Int],
  end: Int,
) -> [Int] {
  range_list(0, end).filter(row => is_move(sheet, places, period, amounts, row))
}

// The conflict is at a line that has to keep its figure, and names locks under it, each once.
// Those locks are enough by themselves to make that figure impossible.
pub spec fn is_real_conflict(lines: [Line], conflict: Conflict) -> Bool {
  conflict.row < lines.size
    and must_keep(lines[conflict.row])
    and conflict.amount == lines[conflict.row].units
    and are_locks_under(lines, conflict.row, conflict.lock_rows)
    and is_ascending(conflict.lock_rows)
    and conflict.locked_total == total_of(lines, conflict.lock_rows)
    and conflict.locked_total != conflict.amount
    and every amounts: List<Amount> {
      if adds_up(lines, amounts) and keeps(lines, amounts, conflict.lock_rows) {
        amounts[conflict.row] == conflict.locked_total
          or amounts[conflict.row] > conflict.locked_total > conflict.amount
      }
    }
}

pub spec fn are_locks_under(lines: [Line], top: Int, rows: [Int]) -> Bool {
  every row in rows { is_under(lines, top, row) and lines[row].is_locked }
}

pub spec fn is_ascending(rows: [Int]) -> Bool {
  every later in 0..rows.size {
    every earlier in 0..later { rows[earlier] < rows[later] }
  }
}

pub spec fn total_of(lines: [Line], rows: [Int]) -> Int {
  rows.sum(row => lines.get(row)?.units else 0)
}

pub spec fn keeps(lines: [Line], amounts: [Int], rows: [Int]) -> Bool {
  every row in rows {
    lines.get(row) is some(line) and amounts.get(row) == line.units
  }
}
