// A slow, plain model of the README's rules, for one period of whole figures. It shares no code
// with the program, and finds what's possible by trying every total.

pub type Depth = Int where 0 <= it <= 3
pub type Units = Int where 0 <= it <= 12
pub type Entry = blank | open(Units) | locked(Units)
pub data Line { depth: Depth, entry: Entry }

pub data Model { depths: List<Int>, figures: List<Int?>, locks: List<Bool> }

// Makes any lines into a sheet's, by pulling in those that have no parent. A figure is scaled up by
// its height, so that a parent is often near the sum of its children.
pub fn Model.new(lines: [Line]) -> Model {
  var model = Model { depths: [], figures: [], locks: [] }
  for line in lines {
    depth = min(line.depth, (model.depths.last() else -1) + 1)
    model.depths.push(depth)
    model.figures.push(if line.entry is :open(n) | :locked(n) { n * (4 - depth) } else { none })
    model.locks.push(line.entry is :locked(_))
  }

  model
}

fn Model.parent(self, row: Int) -> Int? {
  @depths[..row].find_last_where(depth => depth < @depths[row])
}

pub fn Model.children(self, row: Int) -> List<Int> {
  List.filled_by(@depths.size, i => Int(i)).filter(i => @parent(i) == row)
}

fn Model.written(self, row: Int) -> Text {
  if @figures[row] is some(n) { "{n}" } else { "" }
}

pub fn Model.sheet(self) -> Text {
  var text = "A / B / C / D | Jan\n"
  for row, depth in @depths {
    text.add("{"  ".repeat(depth)}r{row} | {@written(row)}{if @locks[row] { "!" } else { "" }}\n")
  }

  text
}

// The totals that a line's children could come to. A free line is tried with up to 60, which is
// more than any figure here.
fn Model.totals_under(self, row: Int) -> List<Int> {
  if @children(row).is_empty() { return List.filled_by(61, i => Int(i)) }

  var totals: List<Int> = [0]
  for child in @children(row) {
    options = @options(child)
    totals = totals.flat_map(total => options.map(option => total + option)).sorted()
    totals.dedup()
    totals.truncate(61)
  }

  totals
}

fn Model.options(self, row: Int) -> List<Int> {
  if @locks[row] and @figures[row] is some(n) { [n] } else { @totals_under(row) }
}

fn Model.size(self, row: Int) -> Int {
  @figures[row] else @children(row).sum(child => {
    options = @options(child)
    if options.size == 1 { options[0] } else { max(options[0], @size(child)) }
  })
}

// The lines that a report should name, in order. The header is line 1.
pub fn Model.blamed_lines(self) -> List<Int> {
  var lines = List<Int>()
  for row, figure in @figures {
    some(amount) = figure else continue
    if not @locks[row] and @depths[row] > 0 { continue }
    totals = @totals_under(row)
    if totals.has(amount) { continue }

    lines.push(row + 2)
    for lock in row + 1..@depths.size {
      var above = @parent(lock)
      while above is some(at) and at != row and not @locks[at] { above = @parent(at) }
      if @locks[lock] and above == row and (@figures[lock] != 0 or totals[0] < amount) {
        lines.push(lock + 2)
      }
    }
  }

  lines
}

fn Model.share_out(self, row: Int, edit amounts: List<Int>) {
  children = @children(row)
  for child in children { amounts[child] = @options(child)[0] }
  var free = children.filter(child => @options(child).size > 1)
  are_all_zero = free.all(child => @size(child) == 0)
  weights = List.filled_by(@depths.size, i => if are_all_zero { 1 } else { @size(i) })

  while not free.is_empty() {
    rest = amounts[row] - children.filter(child => not free.has(child)).sum(child => amounts[child])
    whole = free.sum(child => weights[child])
    if free.find_where(child => rest * weights[child] < amounts[child] * whole) is some(short) {
      _ = free.remove(short)
      continue
    }

    // Hands out a unit at a time, to the first of those that are furthest below their exact share.
    for child in free { amounts[child] = 0 }
    for _ in 0..rest {
      var best = free[0]
      for child in free {
        owed = rest * weights[child] - amounts[child] * whole
        if owed > rest * weights[best] - amounts[best] * whole { best = child }
      }

      amounts[best] += 1
    }

    return
  }
}

pub fn Model.amounts(self) -> List<Int> {
  var amounts = List.filled(@depths.size, 0)
  for row, depth in @depths {
    if depth == 0 { amounts[row] = @size(row) }
    @share_out(row, edit amounts)
  }

  amounts
}

pub fn Model.rows(self) -> Text {
  var text = "A,B,C,D,period,kind,figure,original,locked\n"
  for row, amount in @amounts() {
    var path = "r{row},", above = @parent(row)
    while above is some(at) {
      path = "r{at},{path}"
      above = @parent(at)
    }

    kind = if @children(row).is_empty() { "detail" } else { "total" }
    locked = if @locks[row] { "yes" } else { "no" }
    text.add("{path}{",".repeat(3 - @depths[row])}Jan,{kind},{amount},{@written(row)},{locked}\n")
  }

  text
}
