fn free(amount: Amount, take children: List<Node> = []) -> Node {
  Node { row: 0, figure: :unlocked(amount), children }
}

fn locked(amount: Amount, take children: List<Node> = []) -> Node {
  Node { row: 0, figure: :locked(amount), children }
}

fn blank(take children: List<Node> = []) -> Node { Node { row: 0, figure: :blank, children } }

// Writes a tree as 10(6 4).
fn outline(settled: Settled) -> Text {
  if settled.children.is_empty() { return "{settled.amount}" }
  "{settled.amount}({settled.children.map(child => outline(child)).join(" ")})"
}

test "a change is passed down through every level" {
  root = free(100, [free(49, [free(24), free(24)]), free(49, [free(40), free(10)])])
  expect outline(reconcile(root)) == "100(50(25 25) 50(40 10))"
}

test "a locked parent is kept, and its children are made to fit it" {
  root = free(100, [locked(60, [free(10), free(20)]), free(30)])
  expect outline(reconcile(root)) == "100(60(20 40) 40)"
}

test "an unlocked line that holds only locks becomes their sum, and its siblings give way" {
  root = free(100, [free(50, [free(50, [locked(20), locked(27)])]), free(50)])
  expect outline(reconcile(root)) == "100(47(47(20 27)) 53)"
}

test "a line is never given less than the locks buried in it" {
  root = free(80, [free(50, [free(50, [locked(48), free(2)])]), free(50)])
  expect outline(reconcile(root)) == "80(49(49(48 1)) 31)"
  expect outline(reconcile(Node { ..root, figure: :unlocked(48) })) == "48(48(48(48 0)) 0)"
}

test "a blank line's figure is the sum of what's under it" {
  root = free(120, [blank([free(10), free(30)]), free(20), blank()])
  expect outline(reconcile(root)) == "120(80(20 60) 40 0)"
}

test "a blank top-level line becomes the sum of what's under it" {
  root = blank([free(50, [locked(20), locked(27)]), free(5, [locked(8), free(1)]), free(3)])
  expect outline(reconcile(root)) == "58(47(20 27) 8(8 0) 3)"
}

// The lines that a lock is buried in, from the bottom up. Each has an unlocked line beside it.
data Layer { figure: u8?, beside: u8 }
type Layers = List<Layer> where 1 <= it.size <= 5

// The amounts of those unlocked lines, if every figure above the lock is raised by as much as it.
fn amounts_beside(lock: Amount, layers: Layers) -> List<Amount> {
  var root = locked(lock)
  for layer in layers {
    children: List<Node> = [root, free(layer.beside)]
    root = if layer.figure is some(figure) {
      free(lock + figure, children)
    } else {
      blank(children)
    }
  }

  var amounts = List<Amount>(), settled = reconcile(root)
  while settled.children.size == 2 {
    amounts.push(settled.children[1].amount)
    settled = copy settled.children[0]
  }

  amounts
}

test "how much is locked has no bearing on the lines that are free" (lock: u32, layers: Layers) {
  expect amounts_beside(lock, layers) == amounts_beside(0, layers)
}

// Numbers the rows from the top down, as a sheet does.
fn number_rows(edit node: Node, edit next: Size) {
  node.row = next
  next += 1
  for edit child in node.children { number_rows(edit child, edit next) }
}

fn conflicts_in(take root: Node) -> List<Conflict> {
  var next: Size = 0
  number_rows(edit root, edit next)
  _ = reconcile(root) catch e { return e.conflicts }
  []
}

test "buried locks that come to too much are named, apart from those of 0" {
  root =
    free(100, [free(50, [free(50, [locked(70), locked(0), free(1)])]), locked(40, [locked(40)])])
  expect conflicts_in(root)
    == [Conflict { row: 0, amount: 100, lock_rows: [3, 6], locked_total: 110 }]
}

test "buried locks that fall short and leave nothing free are all named" {
  root = free(100, [free(50, [blank([locked(70), locked(0)])]), locked(29, [free(29)])])
  expect conflicts_in(root)
    == [Conflict { row: 0, amount: 100, lock_rows: [3, 4, 5], locked_total: 99 }]
}

test "each conflict is reported at the lock that it's under" {
  root = free(100, [locked(10, [locked(11)]), locked(20, [locked(19)]), free(70)])
  expect conflicts_in(root) == [
    Conflict { row: 1, amount: 10, lock_rows: [2], locked_total: 11 },
    Conflict { row: 3, amount: 20, lock_rows: [4], locked_total: 19 },
  ]
}
