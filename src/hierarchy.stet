// Reconciles one period's figures for one top-level line and all that's under it.
part hierarchy_lemmas

import ./shares { Amount, ExactMeasure, Measure }

pub type Figure = blank | unlocked(Amount) | locked(Amount)

pub fn Figure.amount(self) -> Amount? {
  if self is :locked(amount) | :unlocked(amount) { amount } else { none }
}

// A line of the sheet, in one period. The figures in a tree must add up to no more than an Int
// holds, since any of them may be summed.
pub data Node { row: Size, figure: Figure, children: List<Node> }

// The same line, with its reconciled figure.
pub data Settled { row: Size, amount: Amount, children: List<Settled> }

// A figure that has to be kept, and what the locks in it come to instead. `lock_rows` are the lines
// whose figures in the same period were counted, so a total, which counts its parts, has none.
pub data Conflict { row: Size, amount: Amount, lock_rows: List<Size>, locked_total: Amount }
pub data Impossible { conflicts: List<Conflict> }

// The answer has the same lines, every lock is kept, and every parent is the sum of its children.
pub spec fn is_reconciled(node: Node, settled: Settled) -> Bool {
  settled.row == node.row
    and settled.children.size == node.children.size
    and (if node.figure is :locked(amount) { settled.amount == amount } else { true })
    and (node.children.size == 0 or settled.children.sum(child => child.amount) == settled.amount)
    and every i, child in node.children { is_reconciled(child, settled.children[i]) }
}

// A top-level figure is kept too, even if it isn't locked.
pub spec fn is_answer(root: Node, settled: Settled) -> Bool {
  is_reconciled(root, settled)
    and if root.figure is :unlocked(amount) { settled.amount == amount } else { true }
}

// A blank adds up the lines under it, each of which counts as no less than its locks, and as
// exactly those if it holds nothing else.
pub spec fn figure_of(node: Node) -> Int {
  if node.figure is :locked(amount) | :unlocked(amount) { return amount }
  node.children.sum(child => if is_pinned(child) {
    least(child)
  } else {
    max(figure_of(child), least(child))
  })
}

// What's free to move in a line: its figure less the locks in it, however deep they are.
spec fn free_part(node: Node) -> Int {
  if is_pinned(node) { 0 } else { max(figure_of(node) - least(node), 0) }
}

spec fn measure_of(node: Node) -> ExactMeasure {
  ExactMeasure { free_part: free_part(node), least: least(node), is_pinned: is_pinned(node) }
}

// These are the fair shares of a total among a line's children, to the unit.
pub spec fn is_fair_split(node: Node, total: Int, amounts: [Int]) -> Bool {
  node.children.size == 0
    or shares.is_fair(total, node.children.map(child => measure_of(child)), amounts)
}

pub spec fn is_fair(node: Node, settled: Settled) -> Bool {
  settled.children.size == node.children.size
    and is_fair_split(node, settled.amount, settled.children.map(child => child.amount))
    and every i, child in node.children { is_fair(child, settled.children[i]) }
}

// Each line gets the locks in it. Beyond those, and give or take a unit of rounding each, none gets
// more for its free part than a sibling does. So no line pays for the locks that are beside it.
spec fn is_proportional(node: Node, settled: Settled) -> Bool {
  settled.children.size == node.children.size and every i, child in node.children {
    is_proportional(child, settled.children[i])
      and settled.children[i].amount >= least(child)
      and every j, other in node.children {
        (settled.children[i].amount - least(child) - 1) * free_part(other)
          <= (settled.children[j].amount - least(other) + 1) * free_part(child)
      }
  }
}

// A blank stands for the sum of what's written under it.
pub spec fn written(node: Node) -> Int {
  claim result >= 0

  if node.figure is :locked(amount) | :unlocked(amount) { return amount }
  node.children.sum(child => written(child))
}

// Every parent is the sum of its children as written.
pub spec fn adds_up(node: Node) -> Bool {
  (node.children.size == 0 or node.children.sum(child => written(child)) == written(node))
    and every child in node.children { adds_up(child) }
}

pub spec fn is_unchanged(node: Node, settled: Settled) -> Bool {
  settled.amount == written(node)
    and settled.children.size == node.children.size
    and every i, child in node.children { is_unchanged(child, settled.children[i]) }
}

// The rows of the first locks on each way down from a line, if they're at least that large.
pub spec fn first_locks(node: Node, at_least: Int) -> [Int] {
  node.children.flat_map(child => locks_from(child, at_least))
}

pub spec fn locks_from(node: Node, at_least: Int) -> [Int] {
  if node.figure is :locked(amount) {
    return if amount >= at_least { [node.row] } else { [] }
  }

  node.children.flat_map(child => locks_from(child, at_least))
}

// The line's children can't come to its figure, and the conflict names the locks that stop them.
pub spec fn is_conflict_at(node: Node, conflict: Conflict) -> Bool {
  conflict.row == node.row
    and node.figure is :locked(amount) | :unlocked(amount)
    and conflict.amount == amount
    and not children_can_total(node, amount)
    and conflict.locked_total == node.children.sum(child => least(child))
    and conflict.lock_rows == first_locks(node, if conflict.locked_total > amount { 1 } else { 0 })
}

// The conflict is at one of the tree's locked lines.
pub spec fn is_conflict_in(node: Node, conflict: Conflict) -> Bool {
  (node.figure is :locked(_) and is_conflict_at(node, conflict))
    or any child in node.children { is_conflict_in(child, conflict) }
}

// The rows of all the tree's locked lines that their children can't come to, from the top down.
spec fn unmet_locks(node: Node) -> [Int] {
  is_unmet = node.figure is :locked(amount) and not children_can_total(node, amount)
  (if is_unmet { [node.row] } else { [] }) + node.children.flat_map(child => unmet_locks(child))
}

spec fn unmet_lines(root: Node) -> [Int] {
  is_unmet = root.figure is :unlocked(amount) and not children_can_total(root, amount)
  (if is_unmet { [root.row] } else { [] }) + unmet_locks(root)
}

pub fn reconcile(root: Node) -> Settled fails Impossible {
  claim if succeeds { is_answer(root, result) and is_proportional(root, result) }
  claim if succeeds { result.amount == figure_of(root) and is_fair(root, result) }
  claim if succeeds and adds_up(root) { is_unchanged(root, result) }

  // It only gives up if there's no answer at all, however the figures might be shared.
  claim if fails {
    every settled: Settled { not is_answer(root, settled) }
  }

  // It then reports each line that can't be met, once, and nothing else.
  claim if fails Impossible { conflicts: reported } {
    reported.size > 0
      and reported.map(conflict => conflict.row) == unmet_lines(root)
      and every conflict in reported {
        is_conflict_at(root, conflict) or is_conflict_in(root, conflict)
      }
  }

  var conflicts = List<Conflict>()
  if root.figure is :unlocked(amount) { check_line(root, amount, edit conflicts) }
  check_locks(root, edit conflicts)
  if not conflicts.is_empty() {
    prove every settled: Settled { not is_answer(root, settled) } by {
      answer_respects_locks(root, settled)
    }

    fail Impossible { conflicts }
  }

  proof written_covers_locks(root)
  measured = measure(root)
  settle(root, measured.least + measured.free_part)
}

// The least that a line can come to, given the locks on and under it.
pub spec fn least(node: Node) -> Int {
  claim result >= 0

  if node.figure is :locked(amount) { amount } else { node.children.sum(child => least(child)) }
}

// Whether those locks leave the line no freedom at all.
pub spec fn is_pinned(node: Node) -> Bool {
  node.figure is :locked(_)
    or (node.children.size > 0 and every child in node.children { is_pinned(child) })
}

pub spec fn children_can_total(node: Node, amount: Int) -> Bool {
  needed = node.children.sum(child => least(child))
  node.children.size == 0
    or amount == needed
    or (amount > needed and any child in node.children { not is_pinned(child) })
}

// No lock in the tree clashes with those under it.
spec fn locks_agree(node: Node) -> Bool {
  (if node.figure is :locked(amount) { children_can_total(node, amount) } else { true })
    and every child in node.children { locks_agree(child) }
}

fn measure(node: Node) -> Measure {
  claim result.least == least(node) and result.is_pinned == is_pinned(node)
  claim result.free_part == free_part(node)
  claim if node.figure is :blank { result.least + result.free_part == figure_of(node) }

  // What's under a lock has no bearing, so it isn't worth measuring.
  below = if node.figure is :locked(_) { shares.nothing } else { measure_children(node) }
  measure_figure(node.figure, below)
}

// Measures a figure, given all that it's shared among.
pub fn measure_figure(figure: Figure, below: Measure) -> Measure {
  match figure {
    :locked(amount) => shares.locked_at(amount)
    :unlocked(amount) => Measure {
      ..below,
      free_part: if below.is_pinned { 0 } else { max(amount - below.least, 0) },
    }
    :blank => below
  }
}

// Measures a line's children taken together.
fn measure_children(node: Node) -> Measure {
  claim result.least == node.children.sum(child => least(child))
  claim result.is_pinned
    == (node.children.size > 0 and every child in node.children { is_pinned(child) })
  claim if node.figure is :blank { result.least + result.free_part == figure_of(node) }
  claim not result.is_pinned or result.free_part == 0

  var together = if node.children.is_empty() { shares.nothing } else { shares.locked_at(0) }
  for child in node.children { together.add(measure(child)) }
  together
}

// Adds a conflict for each locked line in the tree that its children can't add up to.
fn check_locks(node: Node, edit conflicts: List<Conflict>) {
  claim conflicts.size >= (old conflicts).size
  claim (conflicts.size == (old conflicts).size) == locks_agree(node)
  claim conflicts.map(conflict => conflict.row)
    == (old conflicts).map(conflict => conflict.row) + unmet_locks(node)
  claim every i, conflict in conflicts {
    if i < (old conflicts).size {
      conflict == (old conflicts)[i]
    } else {
      is_conflict_in(node, conflict)
    }
  }

  if node.figure is :locked(amount) { check_line(node, amount, edit conflicts) }
  for child in node.children { check_locks(child, edit conflicts) }
}

fn check_line(node: Node, amount: Amount, edit conflicts: List<Conflict>) {
  proved require node.figure == :locked(amount) or node.figure == :unlocked(amount)
  claim if children_can_total(node, amount) {
    conflicts == old conflicts
  } else {
    conflicts.last() is some(added)
      and conflicts == old conflicts + [added]
      and is_conflict_at(node, added)
  }

  below = measure_children(node)
  if not below.allows(amount) {
    // A lock of 0 can't help to overshoot a figure, though it can help to fall short of one.
    lock_rows = nearest_locks(node, at_least: if below.least > amount { 1 } else { 0 })
    conflicts.push(Conflict { row: node.row, amount, lock_rows, locked_total: below.least })
  }
}

// The rows of the first locks on each way down from a line. Those further down don't bear on it.
fn nearest_locks(node: Node, at_least: Amount) -> List<Size> {
  claim result == first_locks(node, at_least)

  var rows = List<Size>()
  for child in node.children {
    match child.figure {
      :locked(amount) => if amount >= at_least { rows.push(child.row) }
      :unlocked(_) | :blank => rows.append(nearest_locks(child, at_least))
    }
  }

  rows
}

// Gives a line this amount, and shares it out all the way down.
fn settle(node: Node, amount: Amount) -> Settled {
  proved require locks_agree(node) and children_can_total(node, amount)
  proved require if node.figure is :locked(locked) { amount == locked }
  claim result.amount == amount and is_reconciled(node, result) and is_proportional(node, result)
  claim is_fair(node, result)
  claim if adds_up(node) and amount == written(node) { is_unchanged(node, result) }

  var children = List<Settled>()
  if not node.children.is_empty() {
    measures = node.children.map(child => measure(child))
    prove every child in node.children {
      if adds_up(child) {
        figure_of(child) == written(child)
          and written(child) >= least(child)
          and (not is_pinned(child) or written(child) == least(child))
      }
    } by {
      written_covers_locks(child)
    }

    prove if adds_up(node) and amount == written(node) { shares.already_adds_up(amount, measures) }
    amounts = shares.share(amount, measures)
    for i, child in node.children { children.push(settle(child, amounts[i])) }
    prove measures.map(measured => shares.exact(measured))
      == node.children.map(child => measure_of(child))
    prove children.map(child => child.amount) == amounts
  }

  Settled { row: node.row, amount, children }
}
