// Shares one parent's figure among its children.
part shares_lemmas

// A figure, counted in its period's smallest unit, so 12.5 is 1250 in a period of two places.
pub type Amount = Int where it >= 0

// What sharing needs to know about one child.
pub data Part {
  size: Amount,     // Its free part, which leaves out its locks. Its share goes by this.
  least: Amount,    // The locks in it add up to this, so it can't be given less.
  is_pinned: Bool,  // Nothing in it is free to move, so it can't be given more either.
}

// What's under a line that has no children.
pub const nothing = Part { size: 0, least: 0, is_pinned: false }

pub fn locked_at(amount: Amount) -> Part { Part { size: 0, least: amount, is_pinned: true } }

// Takes two parts together. To add up several, begin with `locked_at(0)`.
pub fn Part.add(edit self, other: Part) {
  @size += other.size
  @least += other.least
  @is_pinned = @is_pinned and other.is_pinned
}

// Whether its locks let it come to that amount.
pub fn Part.allows(self, amount: Amount) -> Bool {
  amount == @least or (amount > @least and not @is_pinned)
}

// A part while it's being shared out. It gets what its locks need, and a share by weight.
data Stake { weight: Amount, least: Amount }

// A Part, as claims see it.
pub spec data ExactPart { size: Int, least: Int, is_pinned: Bool }

pub spec fn exact(part: Part) -> ExactPart {
  ExactPart { size: part.size, least: part.least, is_pinned: part.is_pinned }
}

// A fraction: what each unit of weight earns.
spec data Rate { amount: Int, per: Int }

// The amounts are the parts' exact shares of the total, rounded.
pub spec fn is_fair(total: Int, parts: [ExactPart], amounts: [Int]) -> Bool {
  amounts.sum() == total and any rate: Rate { is_fair_at(rate, total, parts, amounts) }
}

spec fn is_fair_at(rate: Rate, total: Int, parts: [ExactPart], amounts: [Int]) -> Bool {
  rate.per > 0
    and exact_shares(rate, parts).sum() == total * rate.per
    and is_rounded(exact_shares(rate, parts), rate.per, amounts)
}

// Every part gets its locks, and earns at the same rate on top of them. These are fractions over
// `rate.per`.
spec fn exact_shares(rate: Rate, parts: [ExactPart]) -> [Int] {
  parts.map(part => part.least * rate.per + rate.amount * weight_among(parts, part))
}

// A part that isn't pinned weighs its size, but if all such sizes are 0, they weigh the same.
spec fn weight_among(parts: [ExactPart], part: ExactPart) -> Int {
  if part.is_pinned { return 0 }
  if any other in parts { not other.is_pinned and other.size > 0 } { part.size } else { 1 }
}

// Each fraction is rounded down or up. Those that go up have the largest remainders, and of two
// that tie, it's the earlier.
spec fn is_rounded(fractions: [Int], per: Int, amounts: [Int]) -> Bool {
  per > 0 and amounts.size == fractions.size and every i, fraction in fractions {
    amounts[i] == fraction / per
      or (amounts[i] == fraction / per + 1 and fraction % per > 0 and every j, other in fractions {
        if amounts[j] == other / per { goes_first(fraction % per, i, other % per, j) }
      })
  }
}

spec fn goes_first(remainder: Int, index: Int, other_remainder: Int, other_index: Int) -> Bool {
  remainder > other_remainder or (remainder == other_remainder and index < other_index)
}

pub spec fn is_shareable(total: Int, parts: [Part]) -> Bool {
  least = parts.sum(part => part.least)
  total == least or (total > least and any part in parts { not part.is_pinned })
}

pub spec fn already_adds_up(total: Int, parts: [Part]) -> Bool {
  total == parts.sum(part => part.least) + parts.sum(part => part.size)
}

// Returns an amount for each part: its locks, and a share by size of what's left of the total.
// Units that are left after rounding down go to the parts that lost the most by it, and on a tie to
// the earlier one.
pub fn share(total: Amount, parts: [Part]) -> List<Amount> {
  proved require is_shareable(total, parts)
  proved require every part in parts { not part.is_pinned or part.size == 0 }
  claim result.size == parts.size and result.sum() == total
  claim is_fair(total, parts.map(part => exact(part)), result)
  claim every i, part in parts {
    result[i] >= part.least and (not part.is_pinned or result[i] == part.least)
  }

  // Beyond its locks, and give or take a unit of rounding each, no part gets more for its size than
  // another does.
  claim every i, part in parts {
    every j, other in parts {
      (result[i] - part.least - 1) * other.size <= (result[j] - other.least + 1) * part.size
    }
  }

  claim if already_adds_up(total, parts) {
    every i, part in parts { result[i] == part.least + part.size }
  }

  spec exact_parts = parts.map(part => exact(part))
  if parts.all(part => part.is_pinned) {
    amounts = parts.map(part => part.least)
    prove exact_shares(Rate { amount: 0, per: 1 }, exact_parts) == amounts
    prove is_fair_at(Rate { amount: 0, per: 1 }, total, exact_parts, amounts)
    return amounts
  }

  stakes = stakes_of(parts)
  rest = total - parts.sum(part => part.least)
  amounts = split(rest, stakes)
  prove total_locked(stakes) == parts.sum(part => part.least)
  prove every i, part in parts { amounts[i] >= part.least }
  spec is_exact = already_adds_up(total, parts) and any part in parts { part.size > 0 }
  prove if is_exact { rest == total_weight(stakes) }
  prove if is_exact {
    every i, part in parts { amounts[i] == part.least + part.size }
  }

  prove if already_adds_up(total, parts) and not is_exact { rest == 0 }
  spec rate = Rate { amount: rest, per: total_weight(stakes) }
  prove every i, part in exact_parts { stakes[i].weight == weight_among(exact_parts, part) }
  prove exact_shares(rate, exact_parts) == fractions_of(rest, stakes)
  prove is_fair_at(rate, total, exact_parts, amounts)

  amounts
}

// If every size is 0, there's no proportion to go by, so they weigh the same.
fn stakes_of(parts: [Part]) -> List<Stake> {
  has_sizes = parts.any(part => not part.is_pinned and part.size > 0)
  parts.map(part => Stake {
    weight: if part.is_pinned { 0 } else if has_sizes { part.size } else { 1 },
    least: part.least,
  })
}

spec fn total_weight(stakes: [Stake]) -> Int { stakes.sum(stake => stake.weight) }

spec fn total_locked(stakes: [Stake]) -> Int { stakes.sum(stake => stake.least) }

spec fn fraction_of(stake: Stake, rest: Int, whole: Int) -> Int {
  stake.least * whole + rest * stake.weight
}

spec fn fractions_of(rest: Int, stakes: [Stake]) -> [Int] {
  stakes.map(stake => fraction_of(stake, rest, total_weight(stakes)))
}

// Gives each stake what its locks need, and splits the rest among them by weight.
fn split(rest: Amount, stakes: [Stake]) -> List<Amount> {
  proved require total_weight(stakes) > 0
  claim result.size == stakes.size and result.sum() == rest + total_locked(stakes)
  claim fractions_of(rest, stakes).sum() == (rest + total_locked(stakes)) * total_weight(stakes)
  claim is_rounded(fractions_of(rest, stakes), total_weight(stakes), result)
  claim every i, stake in stakes {
    (result[i] - stake.least - 1) * total_weight(stakes)
      < rest * stake.weight
      < (result[i] - stake.least + 1) * total_weight(stakes)
  }

  whole = stakes.sum(stake => stake.weight)
  spec fractions = fractions_of(rest, stakes)
  var amounts = List<Amount>(), remainders = List<Amount>(), spare: Int = rest
  for i, stake in stakes {
    invariant amounts.size == i and remainders.size == i
    invariant amounts.sum() + spare == rest + total_locked(stakes[..i])
    invariant remainders.sum() + (rest - spare) * whole == rest * total_weight(stakes[..i])
    invariant fractions[..i].sum() == amounts.sum() * whole + remainders.sum()
    invariant every k in 0..i {
      amounts[k] == fractions[k] / whole and remainders[k] == fractions[k] % whole
    }

    earned = i128(rest) * stake.weight
    amounts.push(stake.least + Int(earned / whole))
    remainders.push(Int(earned % whole))
    spare -= Int(earned / whole)
  }

  prove remainders.sum() == spare * whole
  proof enough_remainders(remainders, whole)
  add_spare_units(edit amounts, remainders, spare)
  amounts
}

// Adds a unit to each of the `spare` amounts that have the largest remainders.
fn add_spare_units(edit amounts: List<Amount>, remainders: [Amount], spare: Int) {
  proved require amounts.size == remainders.size
  proved require 0 <= spare <= remainders.count(remainder => remainder > 0)
  claim amounts.size == remainders.size and amounts.sum() == (old amounts).sum() + spare
  claim every i, was in old amounts {
    amounts[i] == was
      or (amounts[i] == was + 1 and remainders[i] > 0 and every j, other in old amounts {
        if amounts[j] == other { goes_first(remainders[i], i, remainders[j], j) }
      })
  }

  order = by_remainder(remainders)
  prove every place in 0..spare { remainders[order[place]] > 0 } by {
    zeros_come_last(remainders, order, place)
  }

  for place in 0..spare {
    invariant every k, index in order {
      amounts[index] == (old amounts)[index] + if k < place { 1 } else { 0 }
    }

    amounts[order[place]] += 1
  }
}

// Lists the indexes, with the largest remainder first. The sort is stable, which settles ties.
fn by_remainder(remainders: [Amount]) -> List<Int> {
  claim is_permutation(result, range_list(0, remainders.size))
  claim result.size == remainders.size and every index in result { 0 <= index < remainders.size }
  claim every index in 0..remainders.size { result.has(index) }
  claim every a in 0..result.size {
    every b in a + 1..result.size {
      goes_first(remainders[result[a]], result[a], remainders[result[b]], result[b])
    }
  }

  var order = List.filled_by(remainders.size, index => Int(index))
  prove order == range_list(0, remainders.size)
  order.sort_by_int(index => -remainders[index])
  order
}
