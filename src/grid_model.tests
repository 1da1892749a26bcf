// A slow, plain model of the README's rules for totals. It shares no code with the program.
import ./model { hand_out, moves_far, rounded_down, with_point }

// A figure is counted in the smallest unit of the periods that are joined to it.
pub data Cell {
  text: Text,
  figure: Int?,
  is_locked: Bool,
  holder: Int? = none,
  has_spare: Bool = false,
}

pub data Grid { part_of: List<Int?>, places: List<Int>, depths: List<Int>, cells: List<List<Cell>> }

pub fn up_to(end: Int) -> List<Int> { List.filled_by(end, index => Int(index)) }

pub fn Grid.periods(self) -> List<Int> { up_to(@part_of.size) }

pub fn Grid.parts(self, total: Int) -> List<Int> {
  @periods().filter(part => @part_of[part] == total)
}

pub fn Grid.outermost(self, period: Int) -> Int {
  if @part_of[period] is some(total) { @outermost(total) } else { period }
}

pub fn Grid.plain_periods(self, period: Int) -> List<Int> {
  if @parts(period).is_empty() { return [period] }
  @parts(period).flat_map(part => @plain_periods(part))
}

fn Grid.parent(self, row: Int) -> Int? {
  @depths[..row].find_last_where(depth => depth < @depths[row])
}

pub fn Grid.children(self, row: Int) -> List<Int> {
  up_to(@depths.size).filter(child => @parent(child) == row)
}

pub fn Grid.leaves(self, row: Int) -> List<Int> {
  if @children(row).is_empty() { return [row] }
  @children(row).flat_map(child => @leaves(child))
}

pub fn Grid.sheet(self) -> Text {
  var text = "A / B / C"
  for period in @periods() {
    sum = @parts(period).reversed().map(part => "P{part}").join(" + ")
    text.add(if sum.is_empty() { " | P{period}" } else { " | P{period} = {sum}" })
  }

  for row, cells in @cells {
    text.add("\n{"  ".repeat(@depths[row])}r{row}")
    for cell in cells {
      text.add(" | {cell.text}{if cell.is_locked { "!" } else { "" }}")
    }
  }

  text
}

pub data Spot { row: Int, period: Int }

// What a figure is shared among: a total's parts, or the lines under a plain period.
fn Grid.within(self, spot: Spot) -> List<Spot> {
  if @parts(spot.period).is_empty() { return @children(spot.row).map(row => Spot { ..spot, row }) }
  @parts(spot.period).map(period => Spot { ..spot, period })
}

pub fn Grid.at(self, spot: Spot) -> Cell { copy @cells[spot.row][spot.period] }

// Period by period, in the sheet's order.
pub fn Grid.spots(self) -> List<Spot> {
  @periods().flat_map(period => up_to(@depths.size).map(row => Spot { row, period }))
}

fn Grid.typed_within(self, spot: Spot) -> Int {
  @within(spot).sum(each => @at(each).figure else @typed_within(each))
}

pub fn Grid.warnings(self) -> Text {
  var text = ""
  for spot in @spots() {
    amount = @at(spot).figure else continue
    count = @within(spot).size
    difference = (amount - @typed_within(spot)).abs()
    if count > 0 and difference * 10 > amount and difference > count {
      others = if @parts(spot.period).is_empty() { "the lines under it" } else { "its periods" }
      text.add("reconcile: warning: line {spot.row + 2}: P{spot.period}: r{spot.row} is ")
      text.add("{@at(spot).text}, but {others} come to ")
      text.add("{with_point(@typed_within(spot), @places[spot.period])}\n")
    }
  }

  text
}

fn Grid.is_at_or_under_gap(self, spot: Spot) -> Bool {
  warnings = @warnings()
  joined = @periods().filter(period => @outermost(period) == @outermost(spot.period))
  joined.any(period => warnings.contains("line {spot.row + 2}: P{period}:"))
    or (@parent(spot.row) is some(row) and @is_at_or_under_gap(Spot { ..spot, row }))
}

pub fn Grid.move_warnings(self, reconciled: Grid) -> Text {
  var text = ""
  for spot in @spots() {
    figure = @at(spot).figure else continue
    if moves_far(figure, reconciled.amount(spot)) and not @is_at_or_under_gap(spot) {
      text.add("reconcile: warning: line {spot.row + 2}: P{spot.period}: r{spot.row} is ")
      text.add("{@at(spot).text}, but comes out as ")
      text.add("{with_point(reconciled.amount(spot), @places[spot.period])}\n")
    }
  }

  text
}

fn Grid.is_held(self, spot: Spot) -> Bool { @at(spot).is_locked or @at(spot).holder is not none }

fn Grid.locks(self, spot: Spot) -> Int {
  if @is_held(spot) and @at(spot).figure is some(figure) { figure } else { @locks_within(spot) }
}

fn Grid.locks_within(self, spot: Spot) -> Int { @within(spot).sum(each => @locks(each)) }

fn Grid.is_pinned(self, spot: Spot) -> Bool { @is_held(spot) or @holds_only_locks(spot) }

fn Grid.holds_only_locks(self, spot: Spot) -> Bool {
  not @within(spot).is_empty() and @within(spot).all(each => @is_pinned(each))
}

fn Grid.free_part(self, spot: Spot) -> Int {
  if @is_pinned(spot) { return 0 }
  figure = @at(spot).figure else return @within(spot).sum(each => @free_part(each))
  max(figure - @locks(spot), 0)
}

fn Grid.is_inside_figure(self, spot: Spot) -> Bool {
  period = @part_of[spot.period] else return false
  @at(Spot { ..spot, period }).text != "" or @is_inside_figure(Spot { ..spot, period })
}

pub fn Grid.must_keep(self, spot: Spot) -> Bool {
  @at(spot).is_locked
    or (@depths[spot.row] == 0 and @at(spot).text != "" and not @is_inside_figure(spot))
}

fn Grid.clashes(self, spot: Spot) -> Bool {
  figure = @at(spot).figure else return false
  needed = @locks_within(spot)
  @must_keep(spot) and (needed > figure or (needed < figure and @holds_only_locks(spot)))
}

fn Grid.top_level_line(self, row: Int) -> Int {
  if @parent(row) is some(parent) { @top_level_line(parent) } else { row }
}

// Of a total's parts that tie for a spare unit, the one for which this is lowest gets it.
fn Grid.place_in_tie(self, part: Spot, floor: Int) -> Int {
  if @children(part.row).is_empty() {
    earlier = @leaves(@top_level_line(part.row)).filter(row => row < part.row)
    return earlier.count(row => @cells[row][part.period].has_spare)
  }

  under = @plain_periods(part.period).flat_map(period => @within(Spot { ..part, period }))
  floor - under.sum(each => @locks(each) + @free_part(each))
}

fn Grid.locks_and_extra(self, spot: Spot, free: [Spot], extra: [Int]) -> Int {
  @locks(spot) + (free.find(spot).map(i => extra[i]) else 0)
}

// Gives a spot this amount, and shares it out: across to the plain periods, or else all the way
// down.
fn Grid.give(edit self, spot: Spot, amount: Int, holder: Int?) {
  within = @within(spot)
  is_across = not @parts(spot.period).is_empty()
  rest = amount - @locks_within(spot)
  var free = within.filter(each => not @is_pinned(each))
  least = rounded_down(rest, free.map(each => @free_part(each)))
  floors = within.map(each => @locks_and_extra(each, free, least))
  if is_across {
    free = free.sorted_by(each => @place_in_tie(each, @locks_and_extra(each, free, least)))
  }

  extra = hand_out(rest, free.map(each => @free_part(each)))
  amounts = within.map(each => @locks_and_extra(each, free, extra))
  for i, each in within {
    if is_across {
      @cells[each.row][each.period].has_spare = amounts[i] > floors[i]
    }

    if is_across and @parts(each.period).is_empty() {
      @cells[each.row][each.period].figure = amounts[i]
      if free.has(each) { @cells[each.row][each.period].holder = holder }
    } else {
      @give(each, amounts[i], if @at(each).is_locked { each.period } else { holder })
    }
  }

  if not is_across { @cells[spot.row][spot.period].figure = amount }
}

fn Grid.give_own(edit self, spot: Spot) {
  holder: Int? = if @at(spot).is_locked { spot.period } else { none }
  @give(spot, @locks(spot) + @free_part(spot), holder)
}

// Takes the first two steps, unless there's a clash. Then it returns those of the first line that
// it finds any on. It takes the lowest lines in the sheet's order, and then the deepest parents.
pub fn Grid.reconcile(edit self) -> List<Spot> {
  lowest = up_to(@depths.size).filter(row => @children(row).is_empty())
  parents = up_to(@depths.size).filter(row => not lowest.has(row))
  for row in lowest + parents.sorted_by(each => -@depths[each]) {
    spots = @periods().map(period => Spot { row, period })
    if spots.any(each => @clashes(each)) { return spots.filter(each => @clashes(each)) }
    for each in spots {
      is_total = not @parts(each.period).is_empty()
      if is_total and @at(each).text != "" and not @is_inside_figure(each) { @give_own(each) }
    }
  }

  for spot in @spots() {
    if @depths[spot.row] == 0 and @parts(spot.period).is_empty() { @give_own(spot) }
  }

  []
}

// Whether the clash has to be a conflict, since it counts no locked total but in full.
pub fn Grid.counts_whole_totals(self, clash: Spot) -> Bool {
  open = @plain_periods(clash.period).filter(period => not @is_under_lock(clash, period))
  @children(clash.row).all(child => @are_whole(child, open))
}

// Whether the plain period is locked on the total's line, or is in a lock that's inside the total.
fn Grid.is_under_lock(self, total: Spot, period: Int) -> Bool {
  period != total.period
    and (@cells[total.row][period].is_locked
      or (@part_of[period] is some(next) and @is_under_lock(total, next)))
}

fn Grid.are_whole(self, row: Int, open: [Int]) -> Bool {
  locks = @periods().filter(period => @cells[row][period].is_locked)
  whole = locks.map(lock => @plain_periods(lock)).filter(plain => plain.all(each => open.has(each)))
  left = open.filter(period => not whole.any(plain => plain.has(period)))
  left.all(period => @cells[row][period].holder is none)
    and @children(row).all(child => @are_whole(child, left))
}

// The third step.
pub fn Grid.amount(self, spot: Spot) -> Int {
  @plain_periods(spot.period).sum(period => @cells[spot.row][period].figure else 0)
}

fn Grid.path(self, row: Int) -> Text {
  if @parent(row) is some(parent) { "{@path(parent)}r{row}," } else { "r{row}," }
}

pub fn Grid.rows(self) -> Text {
  var text = "A,B,C,period,kind,figure,original,locked\n"
  for spot in @spots().sorted_by(each => each.row) {
    cell = @at(spot)
    kind = if @within(spot).is_empty() { "detail" } else { "total" }
    figure = if cell.is_locked {
      copy cell.text
    } else {
      with_point(@amount(spot), @places[spot.period])
    }

    text.add("{@path(spot.row)}{",".repeat(2 - @depths[spot.row])}P{spot.period},{kind},")
    text.add("{figure},{cell.text},{if cell.is_locked { "yes" } else { "no" }}\n")
  }

  text
}
