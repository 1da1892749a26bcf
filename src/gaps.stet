// Finds the parents that are further from their children than rounding would explain. That may come
// from a slip, such as a stray space, or from a total that was changed on purpose. In a period
// that's a total, its parts stand for the children.
import ./hierarchy { Figure, Node }
import ./shares { Amount }

// A parent, and what its children come to as they were typed.
pub data Gap { row: Size, typed_total: Amount }

pub spec fn listed(gaps: [Gap]) -> [(Int, Int)] { gaps.map(gap => (gap.row, gap.typed_total)) }

pub spec fn gaps_in(node: Node) -> [(Int, Int)] {
  total = node.children.sum(child => hierarchy.written(child))
  is_gap = node.figure is :locked(amount) | :unlocked(amount)
    and node.children.size > 0
    and is_far(amount, total, node.children.size)
  (if is_gap { [(node.row, total)] } else { [] }) + node.children.flat_map(child => gaps_in(child))
}

pub spec fn is_far(amount: Int, total: Int, child_count: Int) -> Bool {
  (amount - total).abs() * 10 > amount and (amount - total).abs() > child_count
}

pub spec fn is_far_at(figures: [Figure], totals: [Int], count: Int, row: Int) -> Bool {
  figures.get(row) is some(:locked(amount)) | some(:unlocked(amount))
    and is_far(amount, totals.get(row) else 0, count)
}

pub spec fn far_among(figures: [Figure], totals: [Int], count: Int, end: Int) -> [(Int, Int)] {
  range_list(0, end)
    .filter(row => is_far_at(figures, totals, count, row))
    .map(row => (row, totals.get(row) else 0))
}

pub spec fn written_in(node: Node) -> [Int] {
  [hierarchy.written(node)] + node.children.flat_map(child => written_in(child))
}

// Adds the tree's gaps from the top down, which is the order of the sheet's rows.
pub fn find(node: Node, edit gaps: List<Gap>) {
  claim listed(gaps) == listed(old gaps) + gaps_in(node)

  if node.figure is :locked(amount) | :unlocked(amount) and not node.children.is_empty() {
    typed_total = typed_under(node)
    if is_beyond_rounding(amount, typed_total, node.children.size) {
      gaps.push(Gap { row: node.row, typed_total })
    }
  }

  for child in node.children { find(child, edit gaps) }
}

// Takes a total's figure on each line, and what its parts come to there.
pub fn find_in_total(figures: [Figure], typed_totals: [Amount], part_count: Size) -> List<Gap> {
  claim listed(result) == far_among(figures, typed_totals, part_count, figures.size)

  var gaps = List<Gap>()
  for row, figure in figures {
    invariant listed(gaps) == far_among(figures, typed_totals, part_count, row)

    amount = figure.amount() else continue
    if is_beyond_rounding(amount, typed_totals[row], part_count) {
      gaps.push(Gap { row, typed_total: typed_totals[row] })
    }
  }

  gaps
}

fn is_beyond_rounding(amount: Amount, typed_total: Amount, child_count: Size) -> Bool {
  difference = (amount - typed_total).abs()
  difference > amount / 10 and difference > child_count
}

// Adds each line's figure as it was typed, from the top down. A blank counts as the lines under it.
pub fn list_typed(node: Node, edit amounts: List<Amount>) {
  claim amounts == old amounts + written_in(node)

  amounts.push(node.figure.amount() else typed_under(node))
  for child in node.children { list_typed(child, edit amounts) }
}

fn typed_under(node: Node) -> Amount {
  claim result == node.children.sum(child => hierarchy.written(child))

  var total: Amount = 0
  for child in node.children {
    total += match child.figure {
      :locked(amount) | :unlocked(amount) => amount
      :blank => typed_under(child)
    }
  }

  total
}
