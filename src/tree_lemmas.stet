// Carries what's proved of a tree over to the lines that it was built from.
part of trees

pub spec fn line_with(depth: Int, figure: Figure) -> Line {
  match figure {
    :blank => Line { depth, is_blank: true, is_locked: false, units: 0 }
    :unlocked(units) => Line { depth, is_blank: false, is_locked: false, units }
    :locked(units) => Line { depth, is_blank: false, is_locked: true, units }
  }
}

pub spec fn lines_with(rows: [Row], figures: [Figure]) -> [Line] {
  claim result.size == rows.size
  claim every i, row in rows { result[i].depth == row.depth }
  claim every i, figure in figures {
    if i < rows.size { result[i] == line_with(rows[i].depth, figure) }
  }

  range_list(0, rows.size)
    .map(i => line_with(rows.get(i)?.depth else 0, figures.get(i) else :blank))
}

proof fn no_children_between(lines: [Line], parent: Int, start: Int, end: Int) {
  require 0 <= start <= end, every row in start..end { not rules.is_child(lines, parent, row) }
  decreases end - start
  claim rules.children_before(lines, parent, end) == rules.children_before(lines, parent, start)

  if start < end { no_children_between(lines, parent, start, end - 1) }
}

// These three list a tree from the top down.
spec fn rows_in(node: Node) -> [Int] {
  [node.row] + node.children.flat_map(child => rows_in(child))
}

spec fn settled_rows(settled: Settled) -> [Int] {
  [settled.row] + settled.children.flat_map(child => settled_rows(child))
}

spec fn amounts_in(settled: Settled) -> [Int] {
  [settled.amount] + settled.children.flat_map(child => amounts_in(child))
}

proof fn same_rows(node: Node, settled: Settled) {
  require hierarchy.is_reconciled(node, settled)
  claim settled_rows(settled) == rows_in(node)

  prove every i, child in node.children { settled_rows(settled.children[i]) == rows_in(child) } by {
    same_rows(child, settled.children[i])
  }

  flat_map_same(
    settled.children,
    child => settled_rows(child),
    node.children,
    child => rows_in(child),
  )
}

// Each of the tree's amounts is at its own row of the list.
spec fn is_stored(settled: Settled, amounts: [Int]) -> Bool {
  amounts.get(settled.row) == settled.amount
    and every child in settled.children { is_stored(child, amounts) }
}

spec fn are_at(amounts: [Int], rows: [Int], values: [Int]) -> Bool {
  rows.size == values.size and every i, row in rows { amounts.get(row) == values[i] }
}

proof fn stored_in_order(settled: Settled, count: Int, amounts: [Int]) {
  require 0 <= count <= settled.children.size

  spec rows = [settled.row] + settled.children[..count].flat_map(child => settled_rows(child))
  spec values = [settled.amount] + settled.children[..count].flat_map(child => amounts_in(child))
  claim rows.size == values.size
  claim are_at(amounts, rows, values)
    == (amounts.get(settled.row) == settled.amount
      and every i in 0..count { is_stored(settled.children[i], amounts) })

  if count > 0 {
    last = settled.children[count - 1]
    stored_in_order(settled, count - 1, amounts)
    stored_in_order(last, last.children.size, amounts)
  }
}

spec fn follows_rules_at(lines: [Line], amounts: [Int], row: Int) -> Bool {
  opaque
  0 <= row < lines.size
    and rules.adds_up_at(lines, amounts, row)
    and (not rules.must_keep(lines[row]) or amounts.get(row) == lines[row].units)
    and rules.is_fair_at(lines, amounts, row)
}

proof fn tree_follows_rules(lines: [Line], node: Node, settled: Settled, amounts: [Int]) {
  require rules.is_tree_of(lines, node), is_stored(settled, amounts)
  require hierarchy.is_reconciled(node, settled), hierarchy.is_fair(node, settled)
  require lines[node.row].depth > 0
    or (lines[node.row].depth == 0 and settled.amount == hierarchy.figure_of(node))
  claim every row in rows_in(node) { follows_rules_at(lines, amounts, row) }

  prove rules.child_amounts(lines, amounts, node.row) == settled.children.map(child => child.amount)
  prove follows_rules_at(lines, amounts, node.row)
  prove every i, child in node.children {
    every row in rows_in(child) { follows_rules_at(lines, amounts, row) }
  } by {
    tree_follows_rules(lines, child, settled.children[i], amounts)
  }
}

proof fn tree_is_as_written(lines: [Line], node: Node, written: [Int]) {
  require rules.is_tree_of(lines, node), rules.is_as_written(lines, written)
  claim hierarchy.adds_up(node) and written[node.row] == hierarchy.written(node)

  prove every child in node.children {
    hierarchy.adds_up(child) and written[child.row] == hierarchy.written(child)
  } by {
    tree_is_as_written(lines, child, written)
  }

  prove rules.child_amounts(lines, written, node.row)
    == node.children.map(child => hierarchy.written(child))
}

proof fn unchanged_is_stored(lines: [Line], node: Node, settled: Settled, written: [Int]) {
  require rules.is_tree_of(lines, node), rules.is_as_written(lines, written)
  require hierarchy.is_reconciled(node, settled), hierarchy.is_unchanged(node, settled)
  claim is_stored(settled, written)

  tree_is_as_written(lines, node, written)
  prove every i, child in settled.children { is_stored(child, written) } by {
    unchanged_is_stored(lines, node.children[i], child, written)
  }
}

// The rows that have amounts follow the rules, whatever the later rows are given.
spec fn is_settled_so_far(lines: [Line], amounts: [Int]) -> Bool {
  opaque
  (every whole: List<Amount> {
    if amounts.is_prefix_of(whole) {
      every row in 0..amounts.size { follows_rules_at(lines, whole, row) }
    }
  })
    and every written: List<Amount> {
      if rules.is_as_written(lines, written) { amounts.is_prefix_of(written) }
    }
}

proof fn one_more_tree(lines: [Line], amounts: [Int], root: Node, settled: Settled, end: Int) {
  require is_settled_so_far(lines, amounts), rules.is_tree_of(lines, root)
  require lines[root.row].depth == 0,
    amounts.size < end,
    rows_in(root) == range_list(amounts.size, end)
  require hierarchy.is_reconciled(root, settled), hierarchy.is_fair(root, settled)
  require settled.amount == hierarchy.figure_of(root)
  require not hierarchy.adds_up(root) or hierarchy.is_unchanged(root, settled)
  claim amounts.size + amounts_in(settled).size == end
  claim is_settled_so_far(lines, amounts + amounts_in(settled))

  after = amounts + amounts_in(settled)
  same_rows(root, settled)
  prove every whole: List<Amount> {
    if after.is_prefix_of(whole) {
      every row in 0..end { follows_rules_at(lines, whole, row) }
    }
  } by {
    stored_in_order(settled, settled.children.size, whole)
    tree_follows_rules(lines, root, settled, whole)
    prove every row in amounts.size..end {
      rows_in(root)[row - amounts.size] == row and follows_rules_at(lines, whole, row)
    }
  }

  prove every written: List<Amount> {
    if rules.is_as_written(lines, written) { after.is_prefix_of(written) }
  } by {
    tree_is_as_written(lines, root, written)
    unchanged_is_stored(lines, root, settled, written)
    stored_in_order(settled, settled.children.size, written)
  }
}

proof fn all_settled(lines: [Line], amounts: List<Amount>) {
  require is_settled_so_far(lines, amounts), amounts.size == lines.size
  claim rules.is_reconciled(lines, amounts)

  prove every row in 0..lines.size { follows_rules_at(lines, amounts, row) }
}
