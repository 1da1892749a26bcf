// Facts about whole trees, which the proofs in hierarchy.stet use.
part of hierarchy

// Any answer at all stays within the bounds that the locks set.
proof fn answer_respects_locks(node: Node, settled: Settled) {
  claim if is_reconciled(node, settled) {
    locks_agree(node)
      and children_can_total(node, settled.amount)
      and settled.amount >= least(node)
      and (not is_pinned(node) or settled.amount == least(node))
  }

  if is_reconciled(node, settled) {
    prove every i, child in node.children {
      locks_agree(child)
        and settled.children[i].amount >= least(child)
        and (not is_pinned(child) or settled.children[i].amount == least(child))
    } by {
      answer_respects_locks(child, settled.children[i])
    }
  }
}

// So do the written figures, if they already add up.
proof fn written_covers_locks(node: Node) {
  claim if adds_up(node) {
    figure_of(node) == written(node)
      and written(node) >= least(node)
      and (not is_pinned(node) or written(node) == least(node))
  }

  prove every child in node.children {
    if adds_up(child) {
      figure_of(child) == written(child)
        and written(child) >= least(child)
        and (not is_pinned(child) or written(child) == least(child))
    }
  } by {
    written_covers_locks(child)
  }
}
