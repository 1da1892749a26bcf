// A slow, plain model of the README's rules for totals. It shares no code with the program.
import random
import ./model { hand_out, moves_far, rounded_down, with_point }

// For each period of a header, the total that it's a part of.
const layouts: List<List<Int?>> = [
  [2, 2, none],
  [none, 0, 0, 0],
  [2, 2, 4, 4, none],
  [none, 3, 0, 0, 3],
  [1, none, 4, 4, none],
  [3, 3, none, 4, none],
  [6, 0, 0, 5, 5, 6, none],
]

pub type Layout = Int where 0 <= it < layouts.size
pub type Depth = Int where 0 <= it <= 2
pub type Units = Int where 0 <= it <= 3

// Most sheets would clash if a third of their cells were locked.
pub type Die = Int where 0 <= it <= 7
pub data Entry { units: Units, die: Die }
pub data GridLine { depth: Depth, entries: [Entry; 7] }
pub type GridLines = List<GridLine> where it.size <= 6

// A figure is counted in the smallest unit of the periods that are joined to it.
pub data Cell {
  text: Text,
  figure: Int?,
  is_locked: Bool,
  holder: Int? = none,
  has_spare: Bool = false,
}

pub data Grid { part_of: List<Int?>, places: List<Int>, depths: List<Int>, cells: List<List<Cell>> }

// Scales a figure by how much it holds, so that it's often near their sum. The period at `tenths`,
// if there is one, is typed with a decimal place.
pub fn Grid.new(layout: Layout, lines: [GridLine], tenths: Int? = none) -> Grid {
  var grid = Grid { part_of: layouts[layout], places: [], depths: [], cells: [] }
  for line in lines {
    grid.depths.push(min(line.depth, (grid.depths.last() else -1) + 1))
  }

  for period in grid.periods() {
    has_tenths = tenths is some(finest)
      and finest < grid.part_of.size
      and grid.outermost(finest) == grid.outermost(period)
      and lines.any(line => line.entries[finest].die < 6)
    grid.places.push(if has_tenths { 1 } else { 0 })
  }

  for row, line in lines {
    cells = grid.periods().map(period => {
      Entry { units, die } = line.entries[period]
      typed = units * grid.leaves(row).size * grid.plain_periods(period).size
      figure = typed * 10.pow(grid.places[period])
      if die >= 6 { return Cell { text: "", figure: none, is_locked: false } }
      Cell {
        text: if tenths == period { "{typed}.0" } else { "{typed}" },
        figure,
        is_locked: die == 5,
      }
    })

    grid.cells.push(cells)
  }

  grid
}

fn up_to(end: Int) -> List<Int> { List.filled_by(end, index => Int(index)) }

pub fn Grid.periods(self) -> List<Int> { up_to(@part_of.size) }

pub fn Grid.parts(self, total: Int) -> List<Int> {
  @periods().filter(part => @part_of[part] == total)
}

fn Grid.outermost(self, period: Int) -> Int {
  if @part_of[period] is some(total) { @outermost(total) } else { period }
}

pub fn Grid.plain_periods(self, period: Int) -> List<Int> {
  if @parts(period).is_empty() { return [period] }
  @parts(period).flat_map(part => @plain_periods(part))
}

fn Grid.parent(self, row: Int) -> Int? {
  @depths[..row].find_last_where(depth => depth < @depths[row])
}

pub fn Grid.children(self, row: Int) -> List<Int> {
  up_to(@depths.size).filter(child => @parent(child) == row)
}

pub fn Grid.leaves(self, row: Int) -> List<Int> {
  if @children(row).is_empty() { return [row] }
  @children(row).flat_map(child => @leaves(child))
}

pub fn Grid.sheet(self) -> Text {
  var text = "A / B / C"
  for period in @periods() {
    sum = @parts(period).reversed().map(part => "P{part}").join(" + ")
    text.add(if sum.is_empty() { " | P{period}" } else { " | P{period} = {sum}" })
  }

  for row, cells in @cells {
    text.add("\n{"  ".repeat(@depths[row])}r{row}")
    for cell in cells {
      text.add(" | {cell.text}{if cell.is_locked { "!" } else { "" }}")
    }
  }

  text
}

pub data Spot { row: Int, period: Int }

// What a figure is shared among: a total's parts, or the lines under a plain period.
fn Grid.within(self, spot: Spot) -> List<Spot> {
  if @parts(spot.period).is_empty() { return @children(spot.row).map(row => Spot { ..spot, row }) }
  @parts(spot.period).map(period => Spot { ..spot, period })
}

pub fn Grid.at(self, spot: Spot) -> Cell { copy @cells[spot.row][spot.period] }

// Period by period, in the sheet's order.
pub fn Grid.spots(self) -> List<Spot> {
  @periods().flat_map(period => up_to(@depths.size).map(row => Spot { row, period }))
}

fn Grid.typed_within(self, spot: Spot) -> Int {
  @within(spot).sum(each => @at(each).figure else @typed_within(each))
}

pub fn Grid.warnings(self) -> Text {
  var text = ""
  for spot in @spots() {
    amount = @at(spot).figure else continue
    count = @within(spot).size
    difference = (amount - @typed_within(spot)).abs()
    if count > 0 and difference * 10 > amount and difference > count {
      others = if @parts(spot.period).is_empty() { "the lines under it" } else { "its periods" }
      text.add("reconcile: warning: line {spot.row + 2}: P{spot.period}: r{spot.row} is ")
      text.add("{@at(spot).text}, but {others} come to ")
      text.add("{with_point(@typed_within(spot), @places[spot.period])}\n")
    }
  }

  text
}

fn Grid.is_at_or_under_gap(self, spot: Spot) -> Bool {
  warnings = @warnings()
  joined = @periods().filter(period => @outermost(period) == @outermost(spot.period))
  joined.any(period => warnings.contains("line {spot.row + 2}: P{period}:"))
    or (@parent(spot.row) is some(row) and @is_at_or_under_gap(Spot { ..spot, row }))
}

pub fn Grid.move_warnings(self, reconciled: Grid) -> Text {
  var text = ""
  for spot in @spots() {
    figure = @at(spot).figure else continue
    if moves_far(figure, reconciled.amount(spot)) and not @is_at_or_under_gap(spot) {
      text.add("reconcile: warning: line {spot.row + 2}: P{spot.period}: r{spot.row} is ")
      text.add("{@at(spot).text}, but comes out as ")
      text.add("{with_point(reconciled.amount(spot), @places[spot.period])}\n")
    }
  }

  text
}

fn Grid.is_held(self, spot: Spot) -> Bool { @at(spot).is_locked or @at(spot).holder is not none }

fn Grid.locks(self, spot: Spot) -> Int {
  if @is_held(spot) and @at(spot).figure is some(figure) { figure } else { @locks_within(spot) }
}

fn Grid.locks_within(self, spot: Spot) -> Int { @within(spot).sum(each => @locks(each)) }

fn Grid.is_pinned(self, spot: Spot) -> Bool { @is_held(spot) or @holds_only_locks(spot) }

fn Grid.holds_only_locks(self, spot: Spot) -> Bool {
  not @within(spot).is_empty() and @within(spot).all(each => @is_pinned(each))
}

fn Grid.free_part(self, spot: Spot) -> Int {
  if @is_pinned(spot) { return 0 }
  figure = @at(spot).figure else return @within(spot).sum(each => @free_part(each))
  max(figure - @locks(spot), 0)
}

fn Grid.is_inside_figure(self, spot: Spot) -> Bool {
  period = @part_of[spot.period] else return false
  @at(Spot { ..spot, period }).text != "" or @is_inside_figure(Spot { ..spot, period })
}

pub fn Grid.must_keep(self, spot: Spot) -> Bool {
  @at(spot).is_locked
    or (@depths[spot.row] == 0 and @at(spot).text != "" and not @is_inside_figure(spot))
}

fn Grid.clashes(self, spot: Spot) -> Bool {
  figure = @at(spot).figure else return false
  needed = @locks_within(spot)
  @must_keep(spot) and (needed > figure or (needed < figure and @holds_only_locks(spot)))
}

fn Grid.top_level_line(self, row: Int) -> Int {
  if @parent(row) is some(parent) { @top_level_line(parent) } else { row }
}

// Of a total's parts that tie for a spare unit, the one for which this is lowest gets it.
fn Grid.place_in_tie(self, part: Spot, floor: Int) -> Int {
  if @children(part.row).is_empty() {
    earlier = @leaves(@top_level_line(part.row)).filter(row => row < part.row)
    return earlier.count(row => @cells[row][part.period].has_spare)
  }

  under = @plain_periods(part.period).flat_map(period => @within(Spot { ..part, period }))
  floor - under.sum(each => @locks(each) + @free_part(each))
}

fn Grid.locks_and_extra(self, spot: Spot, free: [Spot], extra: [Int]) -> Int {
  @locks(spot) + (free.find(spot).map(i => extra[i]) else 0)
}

// Gives a spot this amount, and shares it out: across to the plain periods, or else all the way
// down.
fn Grid.give(edit self, spot: Spot, amount: Int, holder: Int?) {
  within = @within(spot)
  is_across = not @parts(spot.period).is_empty()
  rest = amount - @locks_within(spot)
  var free = within.filter(each => not @is_pinned(each))
  least = rounded_down(rest, free.map(each => @free_part(each)))
  floors = within.map(each => @locks_and_extra(each, free, least))
  if is_across {
    free = free.sorted_by(each => @place_in_tie(each, @locks_and_extra(each, free, least)))
  }

  extra = hand_out(rest, free.map(each => @free_part(each)))
  amounts = within.map(each => @locks_and_extra(each, free, extra))
  for i, each in within {
    if is_across {
      @cells[each.row][each.period].has_spare = amounts[i] > floors[i]
    }

    if is_across and @parts(each.period).is_empty() {
      @cells[each.row][each.period].figure = amounts[i]
      if free.has(each) { @cells[each.row][each.period].holder = holder }
    } else {
      @give(each, amounts[i], if @at(each).is_locked { each.period } else { holder })
    }
  }

  if not is_across { @cells[spot.row][spot.period].figure = amount }
}

fn Grid.give_own(edit self, spot: Spot) {
  holder: Int? = if @at(spot).is_locked { spot.period } else { none }
  @give(spot, @locks(spot) + @free_part(spot), holder)
}

// Takes the first two steps, unless there's a clash. Then it returns those of the first line that
// it finds any on. It takes the lowest lines in the sheet's order, and then the deepest parents.
pub fn Grid.reconcile(edit self) -> List<Spot> {
  lowest = up_to(@depths.size).filter(row => @children(row).is_empty())
  parents = up_to(@depths.size).filter(row => not lowest.has(row))
  for row in lowest + parents.sorted_by(each => -@depths[each]) {
    spots = @periods().map(period => Spot { row, period })
    if spots.any(each => @clashes(each)) { return spots.filter(each => @clashes(each)) }
    for each in spots {
      is_total = not @parts(each.period).is_empty()
      if is_total and @at(each).text != "" and not @is_inside_figure(each) { @give_own(each) }
    }
  }

  for spot in @spots() {
    if @depths[spot.row] == 0 and @parts(spot.period).is_empty() { @give_own(spot) }
  }

  []
}

// Whether the clash has to be a conflict, since it counts no locked total but in full.
pub fn Grid.counts_whole_totals(self, clash: Spot) -> Bool {
  open = @plain_periods(clash.period).filter(period => not @is_under_lock(clash, period))
  @children(clash.row).all(child => @are_whole(child, open))
}

// Whether the plain period is locked on the total's line, or is in a lock that's inside the total.
fn Grid.is_under_lock(self, total: Spot, period: Int) -> Bool {
  period != total.period
    and (@cells[total.row][period].is_locked
      or (@part_of[period] is some(next) and @is_under_lock(total, next)))
}

fn Grid.are_whole(self, row: Int, open: [Int]) -> Bool {
  locks = @periods().filter(period => @cells[row][period].is_locked)
  whole = locks.map(lock => @plain_periods(lock)).filter(plain => plain.all(each => open.has(each)))
  left = open.filter(period => not whole.any(plain => plain.has(period)))
  left.all(period => @cells[row][period].holder is none)
    and @children(row).all(child => @are_whole(child, left))
}

// The third step.
pub fn Grid.amount(self, spot: Spot) -> Int {
  @plain_periods(spot.period).sum(period => @cells[spot.row][period].figure else 0)
}

fn Grid.path(self, row: Int) -> Text {
  if @parent(row) is some(parent) { "{@path(parent)}r{row}," } else { "r{row}," }
}

pub fn Grid.rows(self) -> Text {
  var text = "A,B,C,period,kind,figure,original,locked\n"
  for spot in @spots().sorted_by(each => each.row) {
    cell = @at(spot)
    kind = if @within(spot).is_empty() { "detail" } else { "total" }
    figure = if cell.is_locked {
      copy cell.text
    } else {
      with_point(@amount(spot), @places[spot.period])
    }

    text.add("{@path(spot.row)}{",".repeat(2 - @depths[spot.row])}P{spot.period},{kind},")
    text.add("{figure},{cell.text},{if cell.is_locked { "yes" } else { "no" }}\n")
  }

  text
}

// Generated sheets tend to be small and sparse. These are full of locks, blanks and ties.
pub fn busy_grids(seed: u64) -> List<Grid> {
  var rng = random.new(seed), grids = List<Grid>()
  for _ in 0..20 {
    var lines = List<GridLine>()
    for row in 0..2 + rng.below(4) {
      var line = GridLine {
        depth: if row == 0 { 0 } else { 1 + rng.below(2) },
        entries: [Entry { units: 0, die: 0 }; 7],
      }

      for edit entry in line.entries {
        entry = Entry { units: rng.below(4), die: 3 + rng.below(4) }
      }

      lines.push(line)
    }

    grids.push(Grid(rng.below(layouts.size), lines))
  }

  grids
}

// Several top-level lines of uneven depth, whose plain figures are so alike that most spreads tie.
pub fn tied_grid(seed: u64) -> Grid {
  var rng = random.new(seed)
  part_of = layouts[rng.below(layouts.size)]
  var grid = Grid { part_of, places: part_of.map(_ => 0), depths: [], cells: [] }
  for _ in 0..10 {
    grid.depths.push(min([0, 1, 1, 2, 2, 2][rng.below(6)], (grid.depths.last() else -1) + 1))
  }

  for row in 0..grid.depths.size {
    var cells = List<Cell>()
    for period in grid.periods() {
      count = grid.plain_periods(period).size
      figure = if count > 1 {
        count * grid.leaves(row).size + rng.below(2 * count)
      } else {
        grid.leaves(row).size * if rng.below(6) == 0 { 3 } else { 1 }
      }

      cells.push(match rng.below(12) {
        0 => Cell { text: "", figure: none, is_locked: false }
        die => Cell { text: "{figure}", figure, is_locked: die == 1 }
      })
    }

    grid.cells.push(cells)
  }

  grid
}

// Small free figures beside large locks, in a sheet that nearly adds up. So figures often move far,
// though few parents or totals are far from their sums.
pub fn squeezed_grid(seed: u64) -> Grid {
  var rng = random.new(seed)
  part_of = layouts[rng.below(layouts.size)]
  depths: List<Int> = [0, 1, 2, 2, 1, 2, 2, 0, 1, 1]
  var grid = Grid { part_of, places: part_of.map(_ => 0), depths, cells: [] }
  for row in 0..depths.size {
    is_large = row is 2 | 5 | 8
    grid.cells.push(grid.periods().map(period => {
      figure = if is_large { 100 } else { rng.below(20) }
      Cell { text: "{figure}", figure, is_locked: is_large and grid.parts(period).is_empty() }
    }))
  }

  grid = grid.added_up(_ => true)
  for spot in grid.spots() {
    if grid.at(spot).is_locked or rng.below(3) > 0 { continue }
    exact = grid.at(spot).figure else panic("none is blank")
    percent = if rng.below(20) == 0 { 150 } else { 97 + rng.below(10) }
    figure = exact * percent / 100
    grid.cells[spot.row][spot.period] = Cell { text: "{figure}", figure, is_locked: false }
  }

  grid
}

// Makes the figures that are chosen into the sums of the plain figures on the lowest lines.
pub fn Grid.added_up(self, is_chosen: fn(Spot) -> Bool) -> Grid {
  var grid = copy self
  for spot in @spots() {
    if @at(spot).text == "" or not is_chosen(spot) { continue }
    figure = @leaves(spot.row).sum(row => @amount(Spot { ..spot, row }))
    grid.cells[spot.row][spot.period] = Cell { ..@at(spot), text: "{figure}", figure }
  }

  grid
}

// Takes the figures to be in units of that many places, and retypes each with up to two more, as
// anything from half a unit below it to just under half a unit above. A lock only gains zeros.
pub fn Grid.blurred(self, places: Int, seed: u64) -> Grid {
  var rng = random.new(seed), grid = Grid { ..self, places: @places.map(_ => places) }
  for spot in @spots() {
    edit cell = grid.cells[spot.row][spot.period]
    figure = cell.figure else continue
    extra = rng.below(3)
    unit = 10.pow(extra)
    error = if cell.is_locked { 0 } else { rng.below(unit) - unit / 2 }
    cell.text = with_point(max(figure * unit + error, 0), places + extra)
  }

  grid
}

// The plain cells on the lowest lines that a figure is the sum of, and what they have yet to reach.
data Demand { cells: List<Spot>, left: Int }

// Whether any figures at all add up both ways and keep those at these spots. It tries them all.
pub fn Grid.can_keep(self, spots: [Spot]) -> Bool {
  demands = spots.map(spot => Demand {
    cells: @leaves(spot.row)
      .flat_map(row => @plain_periods(spot.period).map(period => Spot { row, period })),
    left: @at(spot).figure else panic("a blank isn't kept"),
  })

  // Cells that count toward the same figures may as well be one.
  var kinds = List<List<Bool>>()
  for cell in @spots() {
    kinds.push_unique(demands.map(demand => demand.cells.has(cell)))
  }

  can_meet(kinds, demands.map(demand => demand.left))
}

fn can_meet(kinds: [List<Bool>], left: [Int]) -> Bool {
  if up_to(left.size).any(i => left[i] > 0 and not kinds.any(kind => kind[i])) { return false }
  kind = kinds.first() else return true
  most = up_to(left.size).filter(i => kind[i]).map(i => left[i]).min() else 0
  up_to(most + 1).any(amount => {
    can_meet(kinds[1..], up_to(left.size)
      .map(i => if kind[i] { left[i] - amount } else { left[i] }))
  })
}
