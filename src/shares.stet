// Shares one parent's figure among its children.

// A figure, counted in its period's smallest unit, so 12.5 is 1250 in a period of two places.
pub type Amount = Int where it >= 0

// What sharing needs to know about one child.
pub data Part {
  size: Amount,     // Its share is in proportion to this.
  least: Amount,    // The locks in it add up to this, so it can't be given less.
  is_pinned: Bool,  // Nothing in it is free to move, so it can't be given more either.
}

// A part while it's being shared out. One with no weight gets just what its locks need.
data Stake { weight: Amount, least: Amount }

// The library only splits Decimals.
type Whole = Decimal(0)

pub spec fn is_shareable(total: Int, parts: [Part]) -> Bool {
  least = parts.sum(part => part.least)
  total == least or (total > least and any part in parts { not part.is_pinned })
}

pub spec fn already_adds_up(total: Int, parts: [Part]) -> Bool {
  total == parts.sum(part => part.size) and every part in parts {
    part.size == part.least or (part.size > part.least and not part.is_pinned)
  }
}

// Returns an amount for each part. Scaling the free parts to fit the total is the same as sharing
// the difference among them by size. Units that are left after rounding down go to the parts that
// lost the most by it, and on a tie to the earlier one.
pub fn share(total: Amount, parts: [Part]) -> List<Amount> {
  proved require is_shareable(total, parts)
  claim result.size == parts.size and result.sum() == total
  claim every i, part in parts {
    result[i] >= part.least and (not part.is_pinned or result[i] == part.least)
  }

  // Give or take a unit of rounding each, no part gets more for its size than a free part does,
  // unless its locks force that.
  claim every i, part in parts {
    every j, other in parts {
      if result[i] > part.least and not other.is_pinned {
        (result[i] - 1) * other.size <= (result[j] + 1) * part.size
      }
    }
  }

  claim if already_adds_up(total, parts) {
    every i, part in parts { result[i] == part.size }
  }

  if parts.all(part => part.is_pinned) { return parts.map(part => part.least) }

  var stakes = starting_stakes(parts)
  spec is_exact = already_adds_up(total, parts)
    and any part in parts { not part.is_pinned and part.size > 0 }
  spec start = stakes

  prove if is_exact { total == total_held(stakes) + total_weight(stakes) }

  rest = hold_back(total, edit stakes)
  prove if is_exact { stakes == start and rest == total_weight(stakes) }
  amounts = split(rest, stakes)
  prove if is_exact {
    every i, part in parts { amounts[i] == part.size }
  }

  prove every i, part in parts { amounts[i] >= part.least }

  amounts
}

// If every free part is 0, there's no proportion to go by, so they weigh the same.
fn starting_stakes(parts: [Part]) -> List<Stake> {
  has_sizes = parts.any(part => not part.is_pinned and part.size > 0)
  parts.map(part => Stake {
    weight: if part.is_pinned { 0 } else if has_sizes { part.size } else { 1 },
    least: part.least,
  })
}

spec fn total_weight(stakes: [Stake]) -> Int { stakes.sum(stake => stake.weight) }

spec fn total_held(stakes: [Stake]) -> Int {
  stakes.sum(stake => if stake.weight == 0 { stake.least } else { 0 })
}

spec fn total_needed(stakes: [Stake]) -> Int {
  stakes.sum(stake => if stake.weight == 0 { 0 } else { stake.least })
}

// Each stake is as it was, or has lost its weight because that wouldn't earn it more than its
// locks.
spec fn is_held_fairly(was: [Stake], now: [Stake], rest: Int, whole: Int) -> Bool {
  now.size == was.size and every i, stake in was {
    now[i].least == stake.least
      and (now[i].weight == stake.weight
        or (now[i].weight == 0 and rest * stake.weight <= stake.least * whole))
  }
}

// Takes the weight off each stake whose share wouldn't cover its locks, and returns what's left for
// the others. That lowers their shares, so it goes round until none falls short.
fn hold_back(total: Amount, edit stakes: List<Stake>) -> Amount {
  proved require total >= stakes.sum(stake => stake.least) and total_weight(stakes) > 0
  claim result == total - total_held(stakes) and total_weight(stakes) > 0
  claim is_held_fairly(old stakes, stakes, result, total_weight(stakes))
  claim every stake in stakes {
    stake.weight == 0 or result * stake.weight >= stake.least * total_weight(stakes)
  }

  claim if total == total_held(old stakes) + total_weight(old stakes)
      and every stake in old stakes { stake.weight == 0 or stake.weight >= stake.least } {
    stakes == old stakes
  }

  var rest = total - stakes.sum(stake => if stake.weight == 0 { stake.least } else { 0 })
  var whole = stakes.sum(stake => stake.weight)
  loop {
    invariant whole == total_weight(stakes) and whole > 0
    invariant rest == total - total_held(stakes) and rest >= total_needed(stakes)
    invariant is_held_fairly(old stakes, stakes, rest, whole)

    whole_before = whole
    for i in 0..stakes.size {
      invariant whole == total_weight(stakes) and 0 < whole <= whole_before
      invariant rest == total - total_held(stakes) and rest >= total_needed(stakes)
      invariant is_held_fairly(old stakes, stakes, rest, whole)
      invariant if whole == whole_before {
        every k in 0..i {
          stakes[k].weight == 0 or rest * stakes[k].weight >= stakes[k].least * whole
        }
      }

      Stake { weight, least } = stakes[i]
      if weight > 0 and i128(rest) * weight < i128(least) * whole {
        prove rest >= least
        prove weight < whole
        prove every stake in old stakes {
          if rest * stake.weight <= stake.least * whole {
            (rest - least) * stake.weight <= stake.least * (whole - weight)
          }
        } by {
          rate_falls(rest, whole, least, weight, stake.least, stake.weight)
        }

        rest -= least
        whole -= weight
        stakes[i].weight = 0
      }
    }

    if whole == whole_before { return rest }
  }
}

// Holding a stake back lowers what a unit of weight earns, so those held earlier still fall short.
proof fn rate_falls(
  rest: Int,
  whole: Int,
  least: Int,
  weight: Int,
  other_least: Int,
  other_weight: Int,
) {
  require 0 < weight < whole, other_weight >= 0, rest * weight < least * whole
  claim if rest * other_weight <= other_least * whole {
    (rest - least) * other_weight <= other_least * (whole - weight)
  }
}

// Gives each held stake what its locks need, and splits the rest among the others by weight.
fn split(rest: Amount, stakes: [Stake]) -> List<Amount> {
  proved require total_weight(stakes) > 0
  claim result.size == stakes.size and result.sum() == rest + total_held(stakes)
  claim every i, stake in stakes {
    if stake.weight == 0 {
      result[i] == stake.least
    } else {
      (result[i] - 1) * total_weight(stakes)
        < rest * stake.weight
        < (result[i] + 1) * total_weight(stakes)
    }
  }

  weights: List<Int> = stakes.map(stake => Int(stake.weight))
  shares = Whole.units(rest).split_by_weights(weights) else panic("some stake has a weight")
  var amounts = List<Amount>()
  for i, stake in stakes {
    invariant amounts.size == i
      and amounts.sum() == shares[..i].sum(each => each.units) + total_held(stakes[..i])
    invariant every k in 0..i {
      amounts[k] == if stakes[k].weight == 0 { stakes[k].least } else { shares[k].units }
    }

    amounts.push(if stake.weight == 0 { stake.least } else { shares[i].units })
  }

  amounts
}
