// Shares one parent's figure among its children.
part shares_lemmas

// A figure, counted in its period's smallest unit, so 12.5 is 1250 in a period of two places.
pub type Amount = Int where it >= 0

// What sharing needs to know about one child.
pub data Part {
  size: Amount,     // Its free part, which leaves out its locks. Its share goes by this.
  least: Amount,    // The locks in it add up to this, so it can't be given less.
  is_pinned: Bool,  // Nothing in it is free to move, so it can't be given more either.
}

// What's under a line that has no children.
pub const nothing = Part { size: 0, least: 0, is_pinned: false }

pub fn locked_at(amount: Amount) -> Part { Part { size: 0, least: amount, is_pinned: true } }

// Takes two parts together. To add up several, begin with `locked_at(0)`.
pub fn Part.add(edit self, other: Part) {
  @size += other.size
  @least += other.least
  @is_pinned = @is_pinned and other.is_pinned
}

// Whether its locks let it come to that amount.
pub fn Part.allows(self, amount: Amount) -> Bool {
  amount == @least or (amount > @least and not @is_pinned)
}

// A part while it's being shared out. It gets what its locks need, and a share by weight.
data Stake { weight: Amount, least: Amount }

// Each part's exact share rounded down, what it lost by that, and the units that are left over.
pub data RoundedDown { amounts: List<Amount>, remainders: List<Amount>, spare: Int }

// A Part, as claims see it.
pub spec data ExactPart { size: Int, least: Int, is_pinned: Bool }

pub spec fn exact(part: Part) -> ExactPart {
  ExactPart { size: part.size, least: part.least, is_pinned: part.is_pinned }
}

// A fraction: what each unit of weight earns.
spec data Rate { amount: Int, per: Int }

// The amounts are the parts' exact shares of the total, rounded.
pub spec fn is_fair(total: Int, parts: [ExactPart], amounts: [Int]) -> Bool {
  amounts.sum() == total and any rate: Rate { is_fair_at(rate, total, parts, amounts) }
}

spec fn is_fair_at(rate: Rate, total: Int, parts: [ExactPart], amounts: [Int]) -> Bool {
  rate.per > 0
    and exact_shares(rate, parts).sum() == total * rate.per
    and is_rounded(exact_shares(rate, parts), rate.per, amounts)
}

// Every part gets its locks, and earns at the same rate on top of them. These are fractions over
// `rate.per`.
spec fn exact_shares(rate: Rate, parts: [ExactPart]) -> [Int] {
  parts.map(part => part.least * rate.per + rate.amount * weight_among(parts, part))
}

// A part that isn't pinned weighs its size, but if all such sizes are 0, they weigh the same.
spec fn weight_among(parts: [ExactPart], part: ExactPart) -> Int {
  if part.is_pinned { return 0 }
  if any other in parts { not other.is_pinned and other.size > 0 } { part.size } else { 1 }
}

// Each fraction is rounded down or up. Those that go up have the largest remainders, and of two
// that tie, it's the earlier.
spec fn is_rounded(fractions: [Int], per: Int, amounts: [Int]) -> Bool {
  per > 0 and amounts.size == fractions.size and every i, fraction in fractions {
    amounts[i] == fraction / per
      or (amounts[i] == fraction / per + 1 and fraction % per > 0 and every j, other in fractions {
        if amounts[j] == other / per { goes_first(fraction % per, i, other % per, j) }
      })
  }
}

spec fn is_rounded_down(fractions: [Int], per: Int, rounded: RoundedDown) -> Bool {
  per > 0
    and rounded.amounts.size == rounded.remainders.size == fractions.size
    and every i, fraction in fractions {
      rounded.amounts[i] == fraction / per and rounded.remainders[i] == fraction % per
    }
}

spec fn goes_first(remainder: Int, index: Int, other_remainder: Int, other_index: Int) -> Bool {
  remainder > other_remainder or (remainder == other_remainder and index < other_index)
}

pub spec fn is_shareable(total: Int, parts: [Part]) -> Bool {
  least = parts.sum(part => part.least)
  total == least or (total > least and any part in parts { not part.is_pinned })
}

pub spec fn already_adds_up(total: Int, parts: [Part]) -> Bool {
  total == parts.sum(part => part.least) + parts.sum(part => part.size)
}

// Returns an amount for each part: its locks, and a share by size of what's left of the total.
// Units that are left after rounding down go to the parts that lost the most by it, and on a tie to
// the earlier one.
pub fn share(total: Amount, parts: [Part]) -> List<Amount> {
  proved require is_shareable(total, parts)
  proved require every part in parts { not part.is_pinned or part.size == 0 }
  claim result.size == parts.size and result.sum() == total
  claim is_fair(total, parts.map(part => exact(part)), result)
  claim every i, part in parts {
    result[i] >= part.least and (not part.is_pinned or result[i] == part.least)
  }

  // Beyond its locks, and give or take a unit of rounding each, no part gets more for its size than
  // another does.
  claim every i, part in parts {
    every j, other in parts {
      (result[i] - part.least - 1) * other.size <= (result[j] - other.least + 1) * part.size
    }
  }

  claim if already_adds_up(total, parts) {
    every i, part in parts { result[i] == part.least + part.size }
  }

  rounded = round_down(total, parts)
  amounts = add_spare_units(rounded, priorities: none)
  proof fair_is_proportional(total, parts, amounts)
  amounts
}

spec fn rate_of(total: Int, parts: [Part]) -> Rate {
  exact_parts = parts.map(part => exact(part))
  Rate {
    amount: total - parts.sum(part => part.least),
    per: max(exact_parts.sum(part => weight_among(exact_parts, part)), 1),
  }
}

// Enough parts lost something by rounding for each spare unit to go to another.
pub spec fn has_room(rounded: RoundedDown) -> Bool {
  rounded.amounts.size == rounded.remainders.size
    and 0 <= rounded.spare <= rounded.remainders.count(remainder => remainder > 0)
}

// The first half of sharing. `add_spare_units` is the second.
pub fn round_down(total: Amount, parts: [Part]) -> RoundedDown {
  proved require is_shareable(total, parts)
  claim has_room(result) and result.amounts.size == parts.size
  claim result.amounts.sum() + result.spare == total
  claim every i, part in parts {
    result.amounts[i] >= part.least
      and (not part.is_pinned or (result.amounts[i] == part.least and result.remainders[i] == 0))
  }

  spec exact_parts = parts.map(part => exact(part))
  spec rate = rate_of(total, parts)
  claim exact_shares(rate, exact_parts).sum() == total * rate.per
  claim is_rounded_down(exact_shares(rate, exact_parts), rate.per, result)

  if parts.all(part => part.is_pinned) {
    amounts = parts.map(part => part.least)
    prove exact_shares(rate, exact_parts) == amounts
    return RoundedDown { amounts, remainders: List.filled(parts.size, Amount(0)), spare: 0 }
  }

  stakes = stakes_of(parts)
  rest = total - parts.sum(part => part.least)
  prove total_locked(stakes) == parts.sum(part => part.least)
  prove every i, part in exact_parts { stakes[i].weight == weight_among(exact_parts, part) }
  prove total_weight(stakes) == rate.per
  prove exact_shares(rate, exact_parts) == fractions_of(rest, stakes)
  split(rest, stakes)
}

// If every size is 0, there's no proportion to go by, so they weigh the same.
fn stakes_of(parts: [Part]) -> List<Stake> {
  has_sizes = parts.any(part => not part.is_pinned and part.size > 0)
  parts.map(part => Stake {
    weight: if part.is_pinned { 0 } else if has_sizes { part.size } else { 1 },
    least: part.least,
  })
}

spec fn total_weight(stakes: [Stake]) -> Int { stakes.sum(stake => stake.weight) }

spec fn total_locked(stakes: [Stake]) -> Int { stakes.sum(stake => stake.least) }

spec fn fraction_of(stake: Stake, rest: Int, whole: Int) -> Int {
  stake.least * whole + rest * stake.weight
}

spec fn fractions_of(rest: Int, stakes: [Stake]) -> [Int] {
  stakes.map(stake => fraction_of(stake, rest, total_weight(stakes)))
}

// Gives each stake what its locks need, and splits the rest among them by weight.
fn split(rest: Amount, stakes: [Stake]) -> RoundedDown {
  proved require total_weight(stakes) > 0
  claim has_room(result) and result.amounts.sum() + result.spare == rest + total_locked(stakes)
  claim fractions_of(rest, stakes).sum() == (rest + total_locked(stakes)) * total_weight(stakes)
  claim is_rounded_down(fractions_of(rest, stakes), total_weight(stakes), result)

  whole = stakes.sum(stake => stake.weight)
  spec fractions = fractions_of(rest, stakes)
  var amounts = List<Amount>(), remainders = List<Amount>(), spare: Int = rest
  for i, stake in stakes {
    invariant amounts.size == i and remainders.size == i
    invariant amounts.sum() + spare == rest + total_locked(stakes[..i])
    invariant remainders.sum() + (rest - spare) * whole == rest * total_weight(stakes[..i])
    invariant fractions[..i].sum() == amounts.sum() * whole + remainders.sum()
    invariant every k in 0..i {
      amounts[k] == fractions[k] / whole and remainders[k] == fractions[k] % whole
    }

    earned = i128(rest) * stake.weight
    amounts.push(stake.least + Int(earned / whole))
    remainders.push(Int(earned % whole))
    spare -= Int(earned / whole)
  }

  prove remainders.sum() == spare * whole
  proof enough_remainders(remainders, whole)
  RoundedDown { amounts, remainders, spare }
}

// Gives the spare units to the parts that have the largest remainders. Of two that tie, the one
// with the higher priority comes first, and then the earlier.
pub fn add_spare_units(take rounded: RoundedDown, priorities: [Int]?) -> List<Amount> {
  proved require has_room(rounded)

  spec was = old rounded
  claim result.size == was.amounts.size and result.sum() == was.amounts.sum() + was.spare
  claim every i, amount in was.amounts {
    result[i] == amount
      or (result[i] == amount + 1 and was.remainders[i] > 0 and every j, other in was.amounts {
        if priorities is none and result[j] == other {
          goes_first(was.remainders[i], i, was.remainders[j], j)
        }
      })
  }

  var amounts = take rounded.amounts
  order = by_remainder(rounded.remainders, priorities)

  for place in 0..rounded.spare {
    invariant every k, index in order {
      amounts[index] == was.amounts[index] + if k < place { 1 } else { 0 }
    }

    amounts[order[place]] += 1
  }

  amounts
}

// Lists the indexes, with the largest remainder first. The sorts are stable, which settles ties.
fn by_remainder(remainders: [Amount], priorities: [Int]?) -> List<Int> {
  claim is_permutation(result, range_list(0, remainders.size))
  claim result.size == remainders.size and every index in result { 0 <= index < remainders.size }
  claim every index in 0..remainders.size { result.has(index) }
  claim every a in 0..result.size {
    every b in a + 1..result.size {
      remainders[result[a]] >= remainders[result[b]]
        and if priorities is none {
          goes_first(remainders[result[a]], result[a], remainders[result[b]], result[b])
        }
    }
  }

  var order = List.filled_by(remainders.size, index => Int(index))
  prove order == range_list(0, remainders.size)
  if priorities is some(given) { order.sort_by_int(index => -given[index]) }
  order.sort_by_int(index => -remainders[index])
  order
}
