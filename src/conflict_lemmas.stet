// Shows that the locks which a tree's conflict names are to blame in the sheet.
part of trees

// What the locks that are named under a line say about the amounts, if they're kept.
spec fn is_bound_by(node: Node, amounts: [Int], at_least: Int) -> Bool {
  amounts.get(node.row) is some(amount)
    and amount >= hierarchy.least(node)
    and (at_least > 0 or not hierarchy.is_pinned(node) or amount == hierarchy.least(node))
}

proof fn locks_bind_line(lines: [Line], node: Node, amounts: List<Amount>, at_least: Int) {
  require rules.is_tree_of(lines, node), rules.adds_up(lines, amounts), 0 <= at_least <= 1
  require rules.keeps(lines, amounts, hierarchy.locks_from(node, at_least))
  claim is_bound_by(node, amounts, at_least)

  if node.figure is not :locked(_) {
    prove every child in node.children { is_bound_by(child, amounts, at_least) } by {
      locks_bind_line(lines, child, amounts, at_least)
    }

    children_bind_parent(lines, node, amounts, at_least)
  }
}

proof fn children_bind_parent(lines: [Line], node: Node, amounts: List<Amount>, at_least: Int) {
  require rules.is_tree_of(lines, node), rules.adds_up(lines, amounts)
  require every child in node.children { is_bound_by(child, amounts, at_least) }
  claim amounts[node.row] >= node.children.sum(child => hierarchy.least(child))
  claim if at_least == 0
      and node.children.size > 0
      and every child in node.children { hierarchy.is_pinned(child) } {
    amounts[node.row] == node.children.sum(child => hierarchy.least(child))
  }

  prove rules.adds_up_at(lines, amounts, node.row)
  prove rules.child_amounts(lines, amounts, node.row)
    == node.children.map(child => amounts.get(child.row) else 0)
  prove node.children.size == 0
    or amounts[node.row] == node.children.sum(child => amounts.get(child.row) else 0)
}

proof fn named_locks_are_real(lines: [Line], node: Node, count: Int, at_least: Int) {
  require rules.is_tree_of(lines, node), 0 <= count <= node.children.size, 0 <= at_least <= 1

  spec locks = node.children[..count].flat_map(child => hierarchy.locks_from(child, at_least))
  claim rules.are_locks_under(lines, node.row, locks)
  claim rules.total_of(lines, locks) == node.children[..count].sum(child => hierarchy.least(child))
  claim rules.is_ascending(locks)
  claim every later in count..node.children.size {
    every lock in locks { lock < node.children[later].row }
  }

  if count > 0 {
    last = node.children[count - 1]
    named_locks_are_real(lines, node, count - 1, at_least)
    named_locks_are_real(lines, last, last.children.size, at_least)
    earlier = node.children[..count - 1].flat_map(child => hierarchy.locks_from(child, at_least))
    added = hierarchy.locks_from(last, at_least)
    children_are_in_order(lines, node)
    prove locks == earlier + added
    prove every lock in added {
      (lock == last.row or rules.is_under(lines, last.row, lock)) and lines[lock].is_locked
    }

    prove rules.total_of(lines, added) == hierarchy.least(last)
  }
}

proof fn children_are_in_order(lines: [Line], node: Node) {
  require rules.is_tree_of(lines, node)
  claim every child in node.children { rules.is_child(lines, node.row, child.row) }
  claim every later in 0..node.children.size {
    every earlier in 0..later { node.children[earlier].row < node.children[later].row }
  }
}

proof fn conflict_at_is_real(lines: [Line], node: Node, conflict: Conflict) {
  require rules.is_tree_of(lines, node), hierarchy.is_conflict_at(node, conflict)
  require rules.must_keep(lines[node.row])
  claim rules.is_real_conflict(lines, conflict)

  at_least = if conflict.locked_total > conflict.amount { 1 } else { 0 }
  named_locks_are_real(lines, node, node.children.size, at_least)
  prove every amounts: List<Amount> {
    if rules.adds_up(lines, amounts) and rules.keeps(lines, amounts, conflict.lock_rows) {
      amounts[conflict.row] == conflict.locked_total
        or amounts[conflict.row] > conflict.locked_total > conflict.amount
    }
  } by {
    prove every child in node.children { is_bound_by(child, amounts, at_least) } by {
      prove rules.keeps(lines, amounts, hierarchy.locks_from(child, at_least))
      locks_bind_line(lines, child, amounts, at_least)
    }

    children_bind_parent(lines, node, amounts, at_least)
  }
}

proof fn conflict_is_real(lines: [Line], node: Node, conflict: Conflict) {
  require rules.is_tree_of(lines, node)
  require hierarchy.is_conflict_in(node, conflict)
    or (lines[node.row].depth == 0 and hierarchy.is_conflict_at(node, conflict))
  claim rules.is_real_conflict(lines, conflict)

  if node.children.find_where(child => hierarchy.is_conflict_in(child, conflict)) is some(i) {
    conflict_is_real(lines, node.children[i], conflict)
  } else {
    conflict_at_is_real(lines, node, conflict)
  }
}
