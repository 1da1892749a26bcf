// Settles which of a total's parts gets a spare unit that they tie for. If it were always the same
// part, the units would pile up there over many lines.
import ./shares { Amount, Measure, RoundedDown }
import ./totals { Totals }

// Each list is by period.
pub type Ties =
  // For a line with nothing under it: the spare units that earlier such lines have had.
  | fewest_spares(List<Int>)
  // For a parent: what the lines under it come to.
  | largest_shortfall(List<Amount>)

// All the lowest lines under one top-level line use the same one, in the sheet's order.
pub fn for_lowest_lines(totals: Totals) -> Ties {
  :fewest_spares(List.filled(totals.parts.size, 0))
}

// `under` has the lines under the parent, taken together in each plain period.
pub fn for_parent(totals: Totals, under: [Measure]) -> Ties {
  var amounts = List.filled(totals.parts.size, Amount(0))
  for period in reverse totals.joined {
    amounts[period] = if totals.is_total(period) {
      totals.parts[period].sum(part => amounts[part])
    } else {
      under[period].least + under[period].free_part
    }
  }

  :largest_shortfall(amounts)
}

// Returns the shares of a total's parts, with the spare units added.
pub fn Ties.settle(edit self, parts: [Size], rounded: RoundedDown) -> List<Amount> {
  proved require shares.has_room(rounded)

  priorities = List.filled_by(parts.size, at => @priority(parts[at], rounded.amounts[at]))
  amounts = shares.add_spare_units(rounded, priorities)
  if edit self is :fewest_spares(counts) {
    for at, part in parts { counts[part] += amounts[at] - rounded.amounts[at] }
  }

  amounts
}

fn Ties.priority(self, part: Size, rounded_down: Amount) -> Int {
  match self {
    :fewest_spares(counts) => -counts[part]
    :largest_shortfall(under) => under[part] - rounded_down
  }
}
