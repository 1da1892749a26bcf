fn free(amount: Amount, take children: List<Node> = []) -> Node {
  Node { row: 0, figure: :unlocked(amount), children }
}

fn locked(amount: Amount, take children: List<Node> = []) -> Node {
  Node { row: 0, figure: :locked(amount), children }
}

fn blank(take children: List<Node> = []) -> Node { Node { row: 0, figure: :blank, children } }

// Writes a tree as 10(6 4).
fn outline(settled: Settled) -> Text {
  if settled.children.is_empty() { return "{settled.amount}" }
  "{settled.amount}({settled.children.map(child => outline(child)).join(" ")})"
}

test "a change is passed down through every level" {
  root = free(100, [free(49, [free(24), free(24)]), free(49, [free(40), free(10)])])
  expect outline(settle(root, 100)) == "100(50(25 25) 50(40 10))"
}

test "a locked parent is kept, and its children are made to fit it" {
  root = free(100, [locked(60, [free(10), free(20)]), free(30)])
  expect outline(settle(root, 100)) == "100(60(20 40) 40)"
}

test "an unlocked line that holds only locks becomes their sum, and its siblings give way" {
  root = free(100, [free(50, [free(50, [locked(20), locked(27)])]), free(50)])
  expect outline(settle(root, 100)) == "100(47(47(20 27)) 53)"
}

test "a line is never given less than the locks buried in it" {
  root = free(80, [free(50, [free(50, [locked(48), free(2)])]), free(50)])
  expect outline(settle(root, 80)) == "80(48(48(48 0)) 32)"
}

test "a blank line's size is the sum of what's under it" {
  root = free(120, [blank([free(10), free(30)]), free(20), blank()])
  expect outline(settle(root, 120)) == "120(80(20 60) 40 0)"
}
