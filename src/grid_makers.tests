// Makes sheets with totals, for the tests to compare with grid_model.tests.
import random
import ./grid_model { Cell, Grid, Spot }
import ./model { with_point }

// For each period of a header, the total that it's a part of.
const layouts: List<List<Int?>> = [
  [2, 2, none],
  [none, 0, 0, 0],
  [2, 2, 4, 4, none],
  [none, 3, 0, 0, 3],
  [1, none, 4, 4, none],
  [3, 3, none, 4, none],
  [6, 0, 0, 5, 5, 6, none],
]

pub type Layout = Int where 0 <= it < layouts.size
pub type Depth = Int where 0 <= it <= 2
pub type Units = Int where 0 <= it <= 3

// A period's position in a header. Only the widest layout has all of them.
pub type Position = Int where 0 <= it <= 6

// A throw that decides a cell's kind: below 5 it's unlocked, 5 is a lock, and 6 or more is a blank.
// Most sheets would clash if a third of their cells were locked.
pub type Die = Int where 0 <= it <= 7
const lock_throw = 5
const first_blank_throw = 6

pub data Entry { units: Units, die: Die }
pub data GridLine { depth: Depth, entries: [Entry; 7] }
pub type GridLines = List<GridLine> where it.size <= 6

// Scales a figure by how much it holds, so that it's often near their sum. The period at `tenths`,
// if there is one, is typed with a decimal place.
pub fn from_lines(layout: Layout, lines: [GridLine], tenths: Position? = none) -> Grid {
  var grid = Grid { part_of: layouts[layout], places: [], depths: [], cells: [] }
  for line in lines {
    grid.depths.push(min(line.depth, (grid.depths.last() else -1) + 1))
  }

  for period in grid.periods() {
    has_tenths = tenths is some(finest)
      and finest < grid.part_of.size
      and grid.outermost(finest) == grid.outermost(period)
      and lines.any(line => line.entries[finest].die < first_blank_throw)
    grid.places.push(if has_tenths { 1 } else { 0 })
  }

  for row, line in lines {
    cells = grid.periods().map(period => {
      Entry { units, die } = line.entries[period]
      typed = units * grid.leaves(row).size * grid.plain_periods(period).size
      figure = typed * 10.pow(grid.places[period])
      if die >= first_blank_throw { return Cell { text: "", figure: none, is_locked: false } }
      Cell {
        text: if tenths == period { "{typed}.0" } else { "{typed}" },
        figure,
        is_locked: die == lock_throw,
      }
    })

    grid.cells.push(cells)
  }

  grid
}

// Generated sheets tend to be small and sparse. These are full of locks, blanks and ties.
pub fn busy_grids(seed: u64) -> List<Grid> {
  var rng = random.new(seed), grids = List<Grid>()
  for _ in 0..20 {
    var lines = List<GridLine>()
    for row in 0..2 + rng.below(4) {
      var line = GridLine {
        depth: if row == 0 { 0 } else { 1 + rng.below(2) },
        entries: [Entry { units: 0, die: 0 }; 7],
      }

      // Half of the cells are unlocked, a quarter are locked and a quarter are blank.
      for edit entry in line.entries {
        entry = Entry { units: rng.below(4), die: lock_throw - 2 + rng.below(4) }
      }

      lines.push(line)
    }

    grids.push(from_lines(rng.below(layouts.size), lines))
  }

  grids
}

// Several top-level lines of uneven depth, whose plain figures are so alike that most spreads tie.
pub fn tied_grid(seed: u64) -> Grid {
  var rng = random.new(seed)
  part_of = layouts[rng.below(layouts.size)]
  var grid = Grid { part_of, places: part_of.map(_ => 0), depths: [], cells: [] }
  for _ in 0..10 {
    grid.depths.push(min([0, 1, 1, 2, 2, 2][rng.below(6)], (grid.depths.last() else -1) + 1))
  }

  for row in 0..grid.depths.size {
    var cells = List<Cell>()
    for period in grid.periods() {
      count = grid.plain_periods(period).size
      figure = if count > 1 {
        count * grid.leaves(row).size + rng.below(2 * count)
      } else {
        grid.leaves(row).size * if rng.below(6) == 0 { 3 } else { 1 }
      }

      cells.push(match rng.below(12) {
        0 => Cell { text: "", figure: none, is_locked: false }
        1 => Cell { text: "{figure}", figure, is_locked: true }
        else => Cell { text: "{figure}", figure, is_locked: false }
      })
    }

    grid.cells.push(cells)
  }

  grid
}

// Small free figures beside large locks, in a sheet that nearly adds up. So figures often move far,
// though few parents or totals are far from their sums.
pub fn squeezed_grid(seed: u64) -> Grid {
  var rng = random.new(seed)
  part_of = layouts[rng.below(layouts.size)]
  depths: List<Int> = [0, 1, 2, 2, 1, 2, 2, 0, 1, 1]
  var grid = Grid { part_of, places: part_of.map(_ => 0), depths, cells: [] }
  for row in 0..depths.size {
    is_large = row is 2 | 5 | 8
    grid.cells.push(grid.periods().map(period => {
      figure = if is_large { 100 } else { rng.below(20) }
      Cell { text: "{figure}", figure, is_locked: is_large and grid.parts(period).is_empty() }
    }))
  }

  grid = added_up(grid, _ => true)
  for spot in grid.spots() {
    if grid.at(spot).is_locked or rng.below(3) > 0 { continue }
    exact = grid.at(spot).figure else panic("none is blank")
    percent = if rng.below(20) == 0 { 150 } else { 97 + rng.below(10) }
    figure = exact * percent / 100
    grid.cells[spot.row][spot.period] = Cell { text: "{figure}", figure, is_locked: false }
  }

  grid
}

// Makes the figures that are chosen into the sums of the plain figures on the lowest lines.
pub fn added_up(original: Grid, is_chosen: fn(Spot) -> Bool) -> Grid {
  var grid = copy original
  for spot in original.spots() {
    if original.at(spot).text == "" or not is_chosen(spot) { continue }
    figure = original.leaves(spot.row).sum(row => original.amount(Spot { ..spot, row }))
    grid.cells[spot.row][spot.period] = Cell { ..original.at(spot), text: "{figure}", figure }
  }

  grid
}

// Takes the figures to be in units of that many places, and retypes each with up to two more, as
// anything from half a unit below it to just under half a unit above. A lock only gains zeros.
pub fn blurred(original: Grid, places: Int, seed: u64) -> Grid {
  var rng = random.new(seed), grid = Grid { ..original, places: original.places.map(_ => places) }
  for spot in original.spots() {
    edit cell = grid.cells[spot.row][spot.period]
    figure = cell.figure else continue
    extra = rng.below(3)
    unit = 10.pow(extra)
    error = if cell.is_locked { 0 } else { rng.below(unit) - unit / 2 }
    cell.text = with_point(max(figure * unit + error, 0), places + extra)
  }

  grid
}
