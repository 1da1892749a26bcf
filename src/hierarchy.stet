// Reconciles one period's figures for one top-level line and all that's under it.
import ./shares { Amount, Part }

pub type Figure = blank | unlocked(Amount) | locked(Amount)

// A line of the sheet, in one period. The figures in a tree must add up to no more than an Int
// holds, since any of them may be summed.
pub data Node { row: Size, figure: Figure, children: List<Node> }

// The same line, with its reconciled figure.
pub data Settled { row: Size, amount: Amount, children: List<Settled> }

// The answer has the same lines, every lock is kept, and every parent is the sum of its children.
pub spec fn is_reconciled(node: Node, settled: Settled) -> Bool {
  settled.row == node.row
    and settled.children.size == node.children.size
    and (if node.figure is :locked(amount) { settled.amount == amount } else { true })
    and (node.children.size == 0 or settled.children.sum(child => child.amount) == settled.amount)
    and every i, child in node.children { is_reconciled(child, settled.children[i]) }
}

// The least that a line can come to, given the locks on and under it.
spec fn least(node: Node) -> Int {
  claim result >= 0

  if node.figure is :locked(amount) { amount } else { node.children.sum(child => least(child)) }
}

// Whether those locks leave the line no freedom at all.
spec fn is_pinned(node: Node) -> Bool {
  node.figure is :locked(_)
    or (node.children.size > 0 and every child in node.children { is_pinned(child) })
}

spec fn children_can_total(node: Node, amount: Int) -> Bool {
  needed = node.children.sum(child => least(child))
  node.children.size == 0
    or amount == needed
    or (amount > needed and any child in node.children { not is_pinned(child) })
}

// No lock in the tree clashes with those under it.
spec fn locks_agree(node: Node) -> Bool {
  (if node.figure is :locked(amount) { children_can_total(node, amount) } else { true })
    and every child in node.children { locks_agree(child) }
}

fn measure(node: Node) -> Part {
  claim result.least == least(node) and result.is_pinned == is_pinned(node)
  claim if node.figure is :unlocked(amount) { result.size == amount }

  match node.figure {
    :locked(amount) => Part { size: amount, least: amount, is_pinned: true }
    :unlocked(amount) => Part { ..measure_children(node), size: amount }
    :blank => measure_children(node)
  }
}

// Measures a line's children taken together.
fn measure_children(node: Node) -> Part {
  claim result.least == node.children.sum(child => least(child))
  claim result.is_pinned
    == (node.children.size > 0 and every child in node.children { is_pinned(child) })
  claim result.size >= result.least and (not result.is_pinned or result.size == result.least)

  var together = Part { size: 0, least: 0, is_pinned: not node.children.is_empty() }
  for child in node.children {
    part = measure(child)
    together.size += if part.is_pinned { part.least } else { max(part.size, part.least) }
    together.least += part.least
    together.is_pinned = together.is_pinned and part.is_pinned
  }

  together
}

// Gives a line this amount, and shares it out all the way down.
fn settle(node: Node, amount: Amount) -> Settled {
  proved require locks_agree(node) and children_can_total(node, amount)
  proved require if node.figure is :locked(locked) { amount == locked }
  claim result.amount == amount and is_reconciled(node, result)

  var children = List<Settled>()
  if not node.children.is_empty() {
    amounts = shares.share(amount, node.children.map(child => measure(child)))
    for i, child in node.children { children.push(settle(child, amounts[i])) }
  }

  Settled { row: node.row, amount, children }
}
