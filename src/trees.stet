// Reconciles one plain period, by building a tree for each top-level line.
part tree_lemmas, conflict_lemmas

import ./hierarchy { Conflict, Figure, Impossible, Node, Settled }
import ./rules { Line }
import ./shares { Amount }
import ./sheets { Row }

// Returns an amount for each row.
pub fn reconcile(rows: [Row], figures: [Figure]) -> List<Amount> fails Impossible {
  proved require figures.size == rows.size and sheets.is_outline(rows)
  claim if succeeds { rules.is_reconciled(lines_with(rows, figures), result) }
  claim if fails Impossible { conflicts: reported } {
    reported.size > 0
      and every conflict in reported { rules.is_real_conflict(lines_with(rows, figures), conflict) }
  }

  spec lines = lines_with(rows, figures)
  var amounts = List<Amount>()
  var conflicts = List<Conflict>()
  var next_row: Size = 0
  while next_row < rows.size {
    invariant next_row <= rows.size and (next_row == rows.size or rows[next_row].depth == 0)
    invariant if conflicts.is_empty() {
      amounts.size == next_row and is_settled_so_far(lines, amounts)
    }

    root = build_tree(rows, figures, edit next_row)
    settled = hierarchy.reconcile(root) catch e {
      prove every conflict in e.conflicts { rules.is_real_conflict(lines, conflict) } by {
        conflict_is_real(lines, root, conflict)
      }

      conflicts.append(e.conflicts)
      continue
    }

    prove if conflicts.is_empty() { is_settled_so_far(lines, amounts + amounts_in(settled)) } by {
      one_more_tree(lines, amounts, root, settled, next_row)
    }

    store_amounts(settled, edit amounts)
  }

  if not conflicts.is_empty() { fail Impossible { conflicts } }
  proof all_settled(lines, amounts)
  amounts
}

// Takes the row at `next_row` and all that's under it.
fn build_tree(rows: [Row], figures: [Figure], edit next_row: Size) -> Node {
  proved require next_row < rows.size and figures.size == rows.size and sheets.is_outline(rows)
  claim result.row == old next_row and result.row < next_row <= rows.size
  claim every below in result.row + 1..next_row { rows[below].depth > rows[result.row].depth }
  claim next_row == rows.size or rows[next_row].depth <= rows[result.row].depth
  claim rules.is_tree_of(lines_with(rows, figures), result)
  claim rows_in(result) == range_list(result.row, next_row)

  spec lines = lines_with(rows, figures)
  row = next_row
  next_row += 1
  var children = List<Node>()
  while next_row < rows.size and rows[next_row].depth > rows[row].depth {
    invariant row < next_row <= rows.size
    invariant next_row == rows.size or rows[next_row].depth <= rows[row].depth + 1
    invariant every below in row + 1..next_row { rows[below].depth > rows[row].depth }
    invariant every child in children { rules.is_tree_of(lines, child) }
    invariant children.map(child => child.row) == rules.children_before(lines, row, next_row)
    invariant children.flat_map(child => rows_in(child)) == range_list(row + 1, next_row)

    spec first = next_row
    prove rules.is_child(lines, row, first)
    children.push(build_tree(rows, figures, edit next_row))
    proof no_children_between(lines, row, first + 1, next_row)
  }

  proof no_children_between(lines, row, next_row, rows.size)
  Node { row, figure: figures[row], children }
}

// Adds the tree's amounts from the top down, which is the order of the sheet's rows.
fn store_amounts(settled: Settled, edit amounts: List<Amount>) {
  claim amounts == old amounts + amounts_in(settled)

  amounts.push(settled.amount)
  for child in settled.children { store_amounts(child, edit amounts) }
}
