// A slow, plain model of the README's rules. It shares no code with the program, and finds what's
// possible by trying every total.

pub type Depth = Int where 0 <= it <= 3
pub type Units = Int where 0 <= it <= 12
pub type Places = Int where 0 <= it <= 3
pub type Entry = blank | open(Units) | locked(Units)

// A rounded figure is typed with one decimal place fewer than the others in its period.
pub type Spelling = plain | rounded | leading_zero
pub data Typed { entry: Entry, spelling: Spelling }
pub data Line { depth: Depth, cells: [Typed; 3] }
pub type Lines = List<Line> where it.size <= 16

// How many decimal places each period is typed with.
pub type Periods = List<Places> where 1 <= it.size <= 3

// One period. Its figures are counted in units of `places` decimal places.
pub data Model {
  name: Text,
  places: Int,
  depths: List<Int>,
  texts: List<Text>,
  figures: List<Int?>,
  locks: List<Bool>,
}

pub data Plan { periods: List<Model> }

pub fn Plan.new(lines: [Line], periods: Periods) -> Plan {
  Plan { periods: List.filled_by(periods.size, period => Model(lines, period, periods[period])) }
}

// The period as --places sees it. The figures are rounded, but the texts stay as they were typed.
pub fn Model.rounded(self, places: Int) -> Model {
  (old_unit, new_unit) = (10.pow(@places), 10.pow(places))
  figures = @figures.map(figure => figure.map(n => (n * new_unit + old_unit / 2) / old_unit))
  Model { ..self, places, figures }
}

// What should be said of the locks whose values would be changed by that.
pub fn Model.rounded_locks(self, places: Int) -> Text {
  var text = ""
  for row, figure in @rounded(places).rounded(@places).figures {
    if @locks[row] and figure != @figures[row] {
      text.add("line {row + 2}: {@name}: r{row} is locked at {@texts[row]}\n")
    }
  }

  text
}

// Makes any lines into a sheet's, by pulling in those that have no parent. A figure is scaled up by
// its height, so that a parent is often near the sum of its children.
fn Model.new(lines: [Line], period: Int, places: Int) -> Model {
  name = ["Jan", "Feb", "Mar"][period]
  var model = Model { name, places: 0, depths: [], texts: [], figures: [], locks: [] }
  for line in lines {
    depth = min(line.depth, (model.depths.last() else -1) + 1)
    Typed { entry, spelling } = line.cells[period]
    model.depths.push(depth)
    model.locks.push(entry is :locked(_))
    model.texts.push(
      if entry is :open(n) | :locked(n) { spell(n * (4 - depth), places, spelling) } else { "" }
    )
  }

  model.places = model.texts.map(text => (text.cut('.').1 else "").size).max() else 0
  unit = F64(10.pow(model.places))
  model.figures = model.texts.map(text => ((try text.to_float()) * unit).round().to_int())
  model
}

fn spell(units: Int, places: Int, spelling: Spelling) -> Text {
  match spelling {
    :rounded if places > 0 => with_point((units + 5) / 10, places - 1)
    :leading_zero => "0{with_point(units, places)}"
    :plain | :rounded => with_point(units, places)
  }
}

pub fn with_point(units: Int, places: Int) -> Text {
  (F64(units) / F64(10.pow(places))).to_fixed(places)
}

pub fn Plan.sheet(self) -> Text {
  var text = "A / B / C / D | {@periods.map(model => model.name).join(" | ")}\n"
  for row, depth in @periods[0].depths {
    text.add("{"  ".repeat(depth)}r{row}")
    for model in @periods {
      text.add(" | {model.texts[row]}{if model.locks[row] { "!" } else { "" }}")
    }

    text.add("\n")
  }

  text
}

fn Model.parent(self, row: Int) -> Int? {
  @depths[..row].find_last_where(depth => depth < @depths[row])
}

pub fn Model.children(self, row: Int) -> List<Int> {
  List.filled_by(@depths.size, i => Int(i)).filter(i => @parent(i) == row)
}

// The totals that a line's children could come to. A free line is tried with up to 60, which is
// more than any figure here.
fn Model.totals_under(self, row: Int) -> List<Int> {
  if @children(row).is_empty() { return List.filled_by(61, i => Int(i)) }

  var totals: List<Int> = [0]
  for child in @children(row) {
    options = @options(child)
    totals = totals.flat_map(total => options.map(option => total + option)).sorted()
    totals.dedup()
    totals.truncate(61)
  }

  totals
}

fn Model.options(self, row: Int) -> List<Int> {
  if @locks[row] and @figures[row] is some(n) { [n] } else { @totals_under(row) }
}

fn Model.figure(self, row: Int) -> Int {
  @figures[row] else @children(row).sum(child => {
    options = @options(child)
    if options.size == 1 { options[0] } else { max(options[0], @figure(child)) }
  })
}

// What should be said of this period's conflicts. The header is line 1.
fn Model.report(self) -> Text {
  var text = ""
  for row, figure in @figures {
    some(amount) = figure else continue
    if not @locks[row] and @depths[row] > 0 { continue }
    totals = @totals_under(row)
    if totals.has(amount) { continue }

    kept = if @locks[row] { "is locked at" } else { "has a top-level figure of" }
    reason = if totals[0] < amount {
      "everything under it is locked and comes to only"
    } else {
      "the locks under it already come to"
    }

    text.add("line {row + 2}: {@name}: r{row} {kept} {@texts[row]}, ")
    text.add("but {reason} {with_point(totals[0], @places)}\n")
    for lock in row + 1..@depths.size {
      var above = @parent(lock)
      while above is some(at) and at != row and not @locks[at] { above = @parent(at) }
      if @locks[lock] and above == row and (@figures[lock] != 0 or totals[0] < amount) {
        text.add("  line {lock + 2}: r{lock} is locked at {@texts[lock]}\n")
      }
    }
  }

  text
}

pub fn Plan.report(self) -> Text { @periods.map(model => model.report()).join("") }

fn Model.typed_under(self, row: Int) -> Int {
  @children(row).sum(child => @figures[child] else @typed_under(child))
}

fn Model.warnings(self) -> Text {
  var text = ""
  for row, figure in @figures {
    some(amount) = figure else continue
    count = @children(row).size
    difference = (amount - @typed_under(row)).abs()
    if count > 0 and difference * 10 > amount and difference > count {
      text.add("reconcile: warning: line {row + 2}: {@name}: r{row} is {@texts[row]}, ")
      text.add("but the lines under it come to {with_point(@typed_under(row), @places)}\n")
    }
  }

  text
}

fn Model.is_at_or_under_gap(self, row: Int) -> Bool {
  @warnings().contains("line {row + 2}:")
    or (@parent(row) is some(parent) and @is_at_or_under_gap(parent))
}

fn Model.move_warnings(self) -> Text {
  var text = ""
  for row, amount in @amounts() {
    figure = @figures[row] else continue
    if moves_far(figure, amount) and not @is_at_or_under_gap(row) {
      text.add("reconcile: warning: line {row + 2}: {@name}: r{row} is {@texts[row]}, ")
      text.add("but comes out as {with_point(amount, @places)}\n")
    }
  }

  text
}

pub fn moves_far(figure: Int, amount: Int) -> Bool {
  not (3 * figure <= 4 * amount <= 5 * figure or figure - 2 <= amount <= figure + 2)
}

pub fn Plan.warnings(self) -> Text {
  (@periods.map(model => model.warnings()) + @periods.map(model => model.move_warnings())).join("")
}

fn Model.free_part(self, row: Int) -> Int { max(@figure(row) - @options(row)[0], 0) }

fn Model.share_out(self, row: Int, edit amounts: List<Int>) {
  children = @children(row)
  for child in children { amounts[child] = @options(child)[0] }
  free = children.filter(child => @options(child).size > 1)
  rest = amounts[row] - children.sum(child => amounts[child])
  for i, extra in hand_out(rest, free.map(child => @free_part(child))) { amounts[free[i]] += extra }
}

fn weights_of(free_parts: [Int]) -> List<Int> {
  are_all_zero = free_parts.all(size => size == 0)
  free_parts.map(size => if are_all_zero { 1 } else { size })
}

pub fn rounded_down(rest: Int, free_parts: [Int]) -> List<Int> {
  weights = weights_of(free_parts)
  weights.map(weight => rest * weight / weights.sum())
}

// Hands out a unit at a time, to the first of those that are furthest below their exact share.
pub fn hand_out(rest: Int, free_parts: [Int]) -> List<Int> {
  if free_parts.is_empty() { return [] }

  weights = weights_of(free_parts)
  var given = List.filled(weights.size, 0), owed = weights.map(weight => rest * weight)
  for _ in 0..rest {
    var best = 0
    for i in 0..weights.size {
      if owed[i] > owed[best] { best = i }
    }

    given[best] += 1
    owed[best] -= weights.sum()
  }

  given
}

fn Model.amounts(self) -> List<Int> {
  var amounts = List.filled(@depths.size, 0)
  for row, depth in @depths {
    if depth == 0 { amounts[row] = @figure(row) }
    @share_out(row, edit amounts)
  }

  amounts
}

fn Model.row(self, row: Int, amount: Int) -> Text {
  var path = "r{row},", above = @parent(row)
  while above is some(at) {
    path = "r{at},{path}"
    above = @parent(at)
  }

  kind = if @children(row).is_empty() { "detail" } else { "total" }
  (figure, locked) = if @locks[row] {
    (@texts[row], "yes")
  } else {
    (with_point(amount, @places), "no")
  }

  "{path}{",".repeat(3 - @depths[row])}{@name},{kind},{figure},{@texts[row]},{locked}\n"
}

pub fn Plan.rows(self) -> Text {
  amounts = @periods.map(model => model.amounts())
  var text = "A,B,C,D,period,kind,figure,original,locked\n"
  for row in 0..amounts[0].size {
    for period, model in @periods { text.add(model.row(row, amounts[period][row])) }
  }

  text
}
