// Shares one parent's figure among its children.
part shares_lemmas

// A figure, counted in its period's smallest unit, so 12.5 is 1250 in a period of two places.
pub type Amount = Int where it >= 0

// What sharing needs to know about one child.
pub data Part {
  size: Amount,     // Its share is in proportion to this.
  least: Amount,    // The locks in it add up to this, so it can't be given less.
  is_pinned: Bool,  // Nothing in it is free to move, so it can't be given more either.
}

// A part while it's being shared out. One with no weight gets just what its locks need.
data Stake { weight: Amount, least: Amount }

// A Part, as claims see it.
pub spec data ExactPart { size: Int, least: Int, is_pinned: Bool }

pub spec fn exact(part: Part) -> ExactPart {
  ExactPart { size: part.size, least: part.least, is_pinned: part.is_pinned }
}

// A fraction: what each unit of weight earns.
spec data Rate { amount: Int, per: Int }

// The amounts are the parts' exact shares of the total, rounded.
pub spec fn is_fair(total: Int, parts: [ExactPart], amounts: [Int]) -> Bool {
  amounts.sum() == total and any rate: Rate { is_fair_at(rate, total, parts, amounts) }
}

spec fn is_fair_at(rate: Rate, total: Int, parts: [ExactPart], amounts: [Int]) -> Bool {
  rate.per > 0
    and exact_shares(rate, parts).sum() == total * rate.per
    and is_rounded(exact_shares(rate, parts), rate.per, amounts)
}

// Every part earns at the same rate, unless its locks need more. These are fractions over
// `rate.per`.
spec fn exact_shares(rate: Rate, parts: [ExactPart]) -> [Int] {
  parts.map(part => max(rate.amount * weight_among(parts, part), part.least * rate.per))
}

// A free part weighs its size, but if the free parts are all 0, they weigh the same.
spec fn weight_among(parts: [ExactPart], part: ExactPart) -> Int {
  if part.is_pinned { return 0 }
  if any other in parts { not other.is_pinned and other.size > 0 } { part.size } else { 1 }
}

// Each fraction is rounded down or up. Those that go up have the largest remainders, and of two
// that tie, it's the earlier.
spec fn is_rounded(fractions: [Int], per: Int, amounts: [Int]) -> Bool {
  per > 0 and amounts.size == fractions.size and every i, fraction in fractions {
    amounts[i] == fraction / per
      or (amounts[i] == fraction / per + 1 and fraction % per > 0 and every j, other in fractions {
        if amounts[j] == other / per { goes_first(fraction % per, i, other % per, j) }
      })
  }
}

spec fn goes_first(remainder: Int, index: Int, other_remainder: Int, other_index: Int) -> Bool {
  remainder > other_remainder or (remainder == other_remainder and index < other_index)
}

pub spec fn is_shareable(total: Int, parts: [Part]) -> Bool {
  least = parts.sum(part => part.least)
  total == least or (total > least and any part in parts { not part.is_pinned })
}

pub spec fn already_adds_up(total: Int, parts: [Part]) -> Bool {
  total == parts.sum(part => part.size) and every part in parts {
    part.size == part.least or (part.size > part.least and not part.is_pinned)
  }
}

// Returns an amount for each part. Scaling the free parts to fit the total is the same as sharing
// the difference among them by size. Units that are left after rounding down go to the parts that
// lost the most by it, and on a tie to the earlier one.
pub fn share(total: Amount, parts: [Part]) -> List<Amount> {
  proved require is_shareable(total, parts)
  claim result.size == parts.size and result.sum() == total
  claim is_fair(total, parts.map(part => exact(part)), result)
  claim every i, part in parts {
    result[i] >= part.least and (not part.is_pinned or result[i] == part.least)
  }

  // Give or take a unit of rounding each, no part gets more for its size than a free part does,
  // unless its locks force that.
  claim every i, part in parts {
    every j, other in parts {
      if result[i] > part.least and not other.is_pinned {
        (result[i] - 1) * other.size <= (result[j] + 1) * part.size
      }
    }
  }

  claim if already_adds_up(total, parts) {
    every i, part in parts { result[i] == part.size }
  }

  spec exact_parts = parts.map(part => exact(part))
  if parts.all(part => part.is_pinned) {
    amounts = parts.map(part => part.least)
    prove exact_shares(Rate { amount: 0, per: 1 }, exact_parts) == amounts
    prove is_fair_at(Rate { amount: 0, per: 1 }, total, exact_parts, amounts)
    return amounts
  }

  var stakes = starting_stakes(parts)
  spec is_exact = already_adds_up(total, parts)
    and any part in parts { not part.is_pinned and part.size > 0 }
  spec start = stakes

  prove if is_exact { total == total_held(stakes) + total_weight(stakes) }

  rest = hold_back(total, edit stakes)
  prove if is_exact { stakes == start and rest == total_weight(stakes) }
  amounts = split(rest, stakes)
  prove if is_exact {
    every i, part in parts { amounts[i] == part.size }
  }

  prove every i, part in parts { amounts[i] >= part.least }
  spec rate = Rate { amount: rest, per: total_weight(stakes) }
  prove every i, part in exact_parts { start[i].weight == weight_among(exact_parts, part) }
  prove exact_shares(rate, exact_parts) == fractions_of(rest, stakes)
  prove is_fair_at(rate, total, exact_parts, amounts)

  amounts
}

// If every free part is 0, there's no proportion to go by, so they weigh the same.
fn starting_stakes(parts: [Part]) -> List<Stake> {
  has_sizes = parts.any(part => not part.is_pinned and part.size > 0)
  parts.map(part => Stake {
    weight: if part.is_pinned { 0 } else if has_sizes { part.size } else { 1 },
    least: part.least,
  })
}

spec fn total_weight(stakes: [Stake]) -> Int { stakes.sum(stake => stake.weight) }

spec fn total_held(stakes: [Stake]) -> Int {
  stakes.sum(stake => if stake.weight == 0 { stake.least } else { 0 })
}

spec fn total_needed(stakes: [Stake]) -> Int {
  stakes.sum(stake => if stake.weight == 0 { 0 } else { stake.least })
}

// Each stake is as it was, or has lost its weight because that wouldn't earn it more than its
// locks.
spec fn is_held_fairly(was: [Stake], now: [Stake], rest: Int, whole: Int) -> Bool {
  now.size == was.size and every i, stake in was {
    now[i].least == stake.least
      and (now[i].weight == stake.weight
        or (now[i].weight == 0 and rest * stake.weight <= stake.least * whole))
  }
}

// Takes the weight off each stake whose share wouldn't cover its locks, and returns what's left for
// the others. That lowers their shares, so it goes round until none falls short.
fn hold_back(total: Amount, edit stakes: List<Stake>) -> Amount {
  proved require total >= stakes.sum(stake => stake.least) and total_weight(stakes) > 0
  claim result == total - total_held(stakes) and total_weight(stakes) > 0
  claim is_held_fairly(old stakes, stakes, result, total_weight(stakes))
  claim every stake in stakes {
    stake.weight == 0 or result * stake.weight >= stake.least * total_weight(stakes)
  }

  claim if total == total_held(old stakes) + total_weight(old stakes)
      and every stake in old stakes { stake.weight == 0 or stake.weight >= stake.least } {
    stakes == old stakes
  }

  var rest = total - stakes.sum(stake => if stake.weight == 0 { stake.least } else { 0 })
  var whole = stakes.sum(stake => stake.weight)
  loop {
    invariant whole == total_weight(stakes) and whole > 0
    invariant rest == total - total_held(stakes) and rest >= total_needed(stakes)
    invariant is_held_fairly(old stakes, stakes, rest, whole)

    whole_before = whole
    for i in 0..stakes.size {
      invariant whole == total_weight(stakes) and 0 < whole <= whole_before
      invariant rest == total - total_held(stakes) and rest >= total_needed(stakes)
      invariant is_held_fairly(old stakes, stakes, rest, whole)
      invariant if whole == whole_before {
        every k in 0..i {
          stakes[k].weight == 0 or rest * stakes[k].weight >= stakes[k].least * whole
        }
      }

      Stake { weight, least } = stakes[i]
      if weight > 0 and i128(rest) * weight < i128(least) * whole {
        prove rest >= least
        prove weight < whole
        prove every stake in old stakes {
          if rest * stake.weight <= stake.least * whole {
            (rest - least) * stake.weight <= stake.least * (whole - weight)
          }
        } by {
          rate_falls(rest, whole, least, weight, stake.least, stake.weight)
        }

        rest -= least
        whole -= weight
        stakes[i].weight = 0
      }
    }

    if whole == whole_before { return rest }
  }
}

spec fn fraction_of(stake: Stake, rest: Int, whole: Int) -> Int {
  if stake.weight == 0 { stake.least * whole } else { rest * stake.weight }
}

spec fn fractions_of(rest: Int, stakes: [Stake]) -> [Int] {
  stakes.map(stake => fraction_of(stake, rest, total_weight(stakes)))
}

// Gives each held stake what its locks need, and splits the rest among the others by weight.
fn split(rest: Amount, stakes: [Stake]) -> List<Amount> {
  proved require total_weight(stakes) > 0
  claim result.size == stakes.size and result.sum() == rest + total_held(stakes)
  claim fractions_of(rest, stakes).sum() == (rest + total_held(stakes)) * total_weight(stakes)
  claim is_rounded(fractions_of(rest, stakes), total_weight(stakes), result)
  claim every i, stake in stakes {
    if stake.weight == 0 {
      result[i] == stake.least
    } else {
      (result[i] - 1) * total_weight(stakes)
        < rest * stake.weight
        < (result[i] + 1) * total_weight(stakes)
    }
  }

  whole = stakes.sum(stake => stake.weight)
  spec fractions = fractions_of(rest, stakes)
  var amounts = List<Amount>(), remainders = List<Amount>(), spare: Int = rest
  for i, stake in stakes {
    invariant amounts.size == i and remainders.size == i
    invariant amounts.sum() + spare == rest + total_held(stakes[..i])
    invariant remainders.sum() + (rest - spare) * whole == rest * total_weight(stakes[..i])
    invariant fractions[..i].sum() == amounts.sum() * whole + remainders.sum()
    invariant every k in 0..i {
      amounts[k] == fractions[k] / whole and remainders[k] == fractions[k] % whole
    }

    earned = i128(rest) * stake.weight
    amounts.push(if stake.weight == 0 { stake.least } else { Int(earned / whole) })
    remainders.push(Int(earned % whole))
    spare -= Int(earned / whole)
  }

  prove remainders.sum() == spare * whole
  proof enough_remainders(remainders, whole)
  add_spare_units(edit amounts, remainders, spare)
  amounts
}

// Adds a unit to each of the `spare` amounts that have the largest remainders.
fn add_spare_units(edit amounts: List<Amount>, remainders: [Amount], spare: Int) {
  proved require amounts.size == remainders.size
  proved require 0 <= spare <= remainders.count(remainder => remainder > 0)
  claim amounts.size == remainders.size and amounts.sum() == (old amounts).sum() + spare
  claim every i, was in old amounts {
    amounts[i] == was
      or (amounts[i] == was + 1 and remainders[i] > 0 and every j, other in old amounts {
        if amounts[j] == other { goes_first(remainders[i], i, remainders[j], j) }
      })
  }

  order = by_remainder(remainders)
  prove every place in 0..spare { remainders[order[place]] > 0 } by {
    zeros_come_last(remainders, order, place)
  }

  for place in 0..spare {
    invariant every k, index in order {
      amounts[index] == (old amounts)[index] + if k < place { 1 } else { 0 }
    }

    amounts[order[place]] += 1
  }
}

// Lists the indexes, with the largest remainder first. The sort is stable, which settles ties.
fn by_remainder(remainders: [Amount]) -> List<Int> {
  claim is_permutation(result, range_list(0, remainders.size))
  claim result.size == remainders.size and every index in result { 0 <= index < remainders.size }
  claim every index in 0..remainders.size { result.has(index) }
  claim every a in 0..result.size {
    every b in a + 1..result.size {
      goes_first(remainders[result[a]], result[a], remainders[result[b]], result[b])
    }
  }

  var order = List.filled_by(remainders.size, index => Int(index))
  prove order == range_list(0, remainders.size)
  order.sort_by_int(index => -remainders[index])
  order
}
