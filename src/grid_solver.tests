// Decides by a search of all possible figures whether a sheet's locks can be kept.
import ./grid_model { Grid, Spot, up_to }

// The plain cells on the lowest lines that a figure is the sum of, and what they have yet to reach.
data Demand { cells: List<Spot>, left: Int }

// Whether any figures at all add up both ways and keep those at these spots. It tries them all.
pub fn can_keep(grid: Grid, spots: [Spot]) -> Bool {
  demands = spots.map(spot => Demand {
    cells: grid.leaves(spot.row)
      .flat_map(row => grid.plain_periods(spot.period).map(period => Spot { row, period })),
    left: grid.at(spot).figure else panic("a blank isn't kept"),
  })

  // Cells that count toward the same figures may as well be one.
  var kinds = List<List<Bool>>()
  for cell in grid.spots() {
    kinds.push_unique(demands.map(demand => demand.cells.has(cell)))
  }

  can_meet(kinds, demands.map(demand => demand.left))
}

fn can_meet(kinds: [List<Bool>], left: [Int]) -> Bool {
  if up_to(left.size).any(i => left[i] > 0 and not kinds.any(kind => kind[i])) { return false }
  kind = kinds.first() else return true
  most = up_to(left.size).filter(i => kind[i]).map(i => left[i]).min() else 0
  up_to(most + 1).any(amount => {
    can_meet(kinds[1..], up_to(left.size)
      .map(i => if kind[i] { left[i] - amount } else { left[i] }))
  })
}
