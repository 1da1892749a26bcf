// Terms and facts that the proofs in warnings.stet use.
part of warnings

spec fn listed(gaps: [Gap]) -> [(Int, Int)] { gaps.map(gap => (gap.row, gap.typed_sum)) }

spec fn places_of(columns: [Column]) -> [Int] { columns.map(column => column.places) }

spec fn are_gaps_of(sheet: Sheet, columns: [Column], gaps: [List<Gap>]) -> Bool {
  gaps.size == columns.size and every period, found in gaps {
    listed(found) == rules.gaps_before(sheet, period, columns[period].places, sheet.rows.size)
  }
}

// Each column has its period's typed figures, in the same units as any total that it's a part of.
pub spec fn are_typed_in(sheet: Sheet, columns: [Column]) -> Bool {
  columns.size == sheet.periods.size and every period, column in columns {
    rules.are_figures_of(sheet, period, column.places, column.typed)
      and every part in sheet.totals.parts[period] { columns.get(part)?.places == column.places }
  }
}

// The sheet's lines, with just their depths.
spec fn outline_of(sheet: Sheet) -> [Line] {
  sheet.rows.map(row => Line { depth: row.depth, is_blank: true, is_locked: false, units: 0 })
}

spec fn are_children_in(sheet: Sheet, children: [List<Size>]) -> Bool {
  children.size == sheet.rows.size
    and every parent, rows in children { rows == rules.children(outline_of(sheet), parent) }
}

// The path has the line before `end`, and just the lines that it's under, each at its depth.
spec fn is_path_before(sheet: Sheet, end: Int, path: [Size]) -> Bool {
  0 <= end <= sheet.rows.size
    and path.size == (if end == 0 { 0 } else { sheet.rows[end - 1].depth + 1 })
    and every depth, top in path {
      top < end
        and sheet.rows[top].depth == depth
        and every below in top + 1..end { sheet.rows[below].depth > depth }
    }
}

proof fn same_children(sheet: Sheet, period: Int, places: Int, parent: Int) {
  spec lines = rules.lines_of(sheet, period, places)
  claim rules.children(lines, parent) == rules.children(outline_of(sheet), parent)

  filter_same(
    range_list(0, lines.size),
    row => rules.is_child(lines, parent, row),
    row => rules.is_child(outline_of(sheet), parent, row),
  )
}

spec fn are_typed_sums(sheet: Sheet, period: Int, places: Int, sums: [Int]) -> Bool {
  sums.size == sheet.rows.size
    and every row, sum in sums { sum == rules.typed_within(sheet, period, places, row) }
}

proof fn typed_is_a_sum(lines: [Line], parent: Int, end: Int) {
  require 0 <= end <= lines.size
  decreases end
  claim rules.typed_before(lines, parent, end)
    == rules.children_before(lines, parent, end).sum(row => typed_at(lines, row))

  if end > 0 { typed_is_a_sum(lines, parent, end - 1) }
}

spec fn typed_at(lines: [Line], row: Int) -> Int {
  some(line) = lines.get(row) else return 0
  if line.is_blank { rules.typed_under(lines, row) } else { line.units }
}

// What a line counts as in the sum that it's a part of.
spec fn counted(typed: [Figure], sums: [Int], row: Int) -> Int {
  if typed.get(row) is some(:locked(amount)) | some(:unlocked(amount)) { return amount }
  sums.get(row) else 0
}

proof fn children_are_added_up(
  sheet: Sheet,
  period: Int,
  column: Column,
  children: [List<Size>],
  sums: [Int],
  start: Int,
) {
  require rules.are_figures_of(sheet, period, column.places, column.typed)
  require are_children_in(sheet, children), sums.size == sheet.rows.size, 0 <= start <= sums.size
  require every row, sum in sums {
    sum == children[row].sum(child => counted(column.typed, sums, child))
  }

  decreases sums.size - start

  spec lines = rules.lines_of(sheet, period, column.places)
  claim every row in start..sums.size { sums[row] == rules.typed_under(lines, row) }

  if start < sums.size {
    children_are_added_up(sheet, period, column, children, sums, start + 1)
    same_children(sheet, period, column.places, start)
    typed_is_a_sum(lines, start, lines.size)
    prove every child in children[start] {
      counted(column.typed, sums, child) == typed_at(lines, child)
    }
  }
}

spec fn counted_in(columns: [Column], sums: [List<Amount>], period: Int, row: Int) -> Int {
  some(column) = columns.get(period) else return 0
  if sums.get(period) is some(own) { counted(column.typed, own, row) } else { 0 }
}

proof fn typed_parts_is_a_sum(
  sheet: Sheet,
  columns: [Column],
  sums: [List<Amount>],
  total: Size,
  row: Int,
  count: Int,
) {
  require are_typed_in(sheet, columns), total < columns.size, sums.size == columns.size

  spec parts = sheet.totals.parts[total]

  require 0 <= row < sheet.rows.size, 0 <= count <= parts.size
  require every part in parts {
    are_typed_sums(sheet, part, columns[part].places, sums[part])
  }

  decreases count

  claim rules.typed_parts(sheet, total, columns[total].places, row, count)
    == parts[..count].sum(part => counted_in(columns, sums, part, row))

  if count > 0 {
    typed_parts_is_a_sum(sheet, columns, sums, total, row, count - 1)
  }
}

proof fn parts_are_added_up(
  sheet: Sheet,
  columns: [Column],
  sums: [List<Amount>],
  total: Size,
  part_sums: [Int],
) {
  require are_typed_in(sheet, columns), total < columns.size, sums.size == columns.size

  spec parts = sheet.totals.parts[total]

  require parts.size > 0, part_sums.size == sheet.rows.size
  require every part in parts {
    are_typed_sums(sheet, part, columns[part].places, sums[part])
  }

  require every row, sum in part_sums {
    sum == parts.sum(part => counted_in(columns, sums, part, row))
  }

  claim are_typed_sums(sheet, total, columns[total].places, part_sums)

  prove every row, sum in part_sums {
    sum == rules.typed_parts(sheet, total, columns[total].places, row, parts.size)
  } by {
    typed_parts_is_a_sum(sheet, columns, sums, total, row, parts.size)
  }
}

// One of these gaps is on that line, in this period or in one that's joined to it.
spec fn is_among_joined(sheet: Sheet, gaps: [List<Gap>], period: Int, row: Int) -> Bool {
  opaque
  any other, found in gaps {
    sheet.totals.outermost.get(other) == sheet.totals.outermost.get(period)
      and any gap in found { gap.row == row }
  }
}

proof fn gap_is_found(sheet: Sheet, columns: [Column], gaps: [List<Gap>], period: Int, row: Size) {
  require are_gaps_of(sheet, columns, gaps)
  claim is_among_joined(sheet, gaps, period, row)
    == rules.has_gap(sheet, places_of(columns), period, row)

  prove every other, found in gaps {
    (any gap in found { gap.row == row }) == rules.is_gap(sheet, other, columns[other].places, row)
  } by {
    gap_is_listed(sheet, other, columns[other].places, found, row)
  }
}

proof fn gap_is_listed(sheet: Sheet, period: Int, places: Int, gaps: [Gap], row: Size) {
  require listed(gaps) == rules.gaps_before(sheet, period, places, sheet.rows.size)
  claim (any gap in gaps { gap.row == row }) == rules.is_gap(sheet, period, places, row)

  if rules.is_gap(sheet, period, places, row) { prove range_list(0, sheet.rows.size)[row] == row }
}
