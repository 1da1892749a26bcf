// Shares one parent's figure among its children. A total's parts count as its children here.
part shares_lemmas

// A figure, counted in its period's smallest unit, so 12.5 is 1250 in a period of two places.
pub type Amount = Int where it >= 0

// What sharing needs to know about one child.
pub data Measure {
  free_part: Amount,  // Its figure less its locks. Its share goes by this.
  least: Amount,      // The locks in it add up to this, so it can't be given less.
  is_pinned: Bool,    // Nothing in it is free to move, so it can't be given more either.
}

// What's under a line that has no children.
pub const nothing = Measure { free_part: 0, least: 0, is_pinned: false }

pub fn locked_at(amount: Amount) -> Measure {
  Measure { free_part: 0, least: amount, is_pinned: true }
}

// Takes two children together. To add up several, begin with `locked_at(0)`.
pub fn Measure.add(edit self, other: Measure) {
  @free_part += other.free_part
  @least += other.least
  @is_pinned = @is_pinned and other.is_pinned
}

// Whether its locks let it come to that amount.
pub fn Measure.allows(self, amount: Amount) -> Bool {
  amount == @least or (amount > @least and not @is_pinned)
}

// A child while its parent is being shared out. It gets what its locks need, and a share by weight.
data Stake { weight: Amount, least: Amount }

// Each child's exact share rounded down, what it lost by that, and the units that are left over.
pub data RoundedDown { amounts: List<Amount>, remainders: List<Amount>, spare: Int }

// A Measure, as claims see it.
pub spec data ExactMeasure { free_part: Int, least: Int, is_pinned: Bool }

pub spec fn exact(measure: Measure) -> ExactMeasure {
  ExactMeasure { free_part: measure.free_part, least: measure.least, is_pinned: measure.is_pinned }
}

// A fraction: what each unit of weight earns.
spec data Rate { amount: Int, per: Int }

// The amounts are the children's exact shares of the total, rounded.
pub spec fn is_fair(total: Int, measures: [ExactMeasure], amounts: [Int]) -> Bool {
  amounts.sum() == total and any rate: Rate { is_fair_at(rate, total, measures, amounts) }
}

spec fn is_fair_at(rate: Rate, total: Int, measures: [ExactMeasure], amounts: [Int]) -> Bool {
  rate.per > 0
    and exact_shares(rate, measures).sum() == total * rate.per
    and is_rounded(exact_shares(rate, measures), rate.per, amounts)
}

// Every child gets its locks, and earns at the same rate on top of them. These are fractions over
// `rate.per`.
spec fn exact_shares(rate: Rate, measures: [ExactMeasure]) -> [Int] {
  measures.map(measure => measure.least * rate.per + rate.amount * weight_among(measures, measure))
}

// A child that isn't pinned weighs its free part, but if those are all 0, they weigh the same.
spec fn weight_among(measures: [ExactMeasure], measure: ExactMeasure) -> Int {
  if measure.is_pinned { return 0 }
  if any other in measures { not other.is_pinned and other.free_part > 0 } {
    measure.free_part
  } else {
    1
  }
}

// Each fraction is rounded down or up. Those that go up have the largest remainders, and of two
// that tie, it's the earlier.
spec fn is_rounded(fractions: [Int], per: Int, amounts: [Int]) -> Bool {
  per > 0 and amounts.size == fractions.size and every i, fraction in fractions {
    amounts[i] == fraction / per
      or (amounts[i] == fraction / per + 1 and fraction % per > 0 and every j, other in fractions {
        if amounts[j] == other / per { goes_first(fraction % per, i, other % per, j) }
      })
  }
}

spec fn is_rounded_down(fractions: [Int], per: Int, rounded: RoundedDown) -> Bool {
  per > 0
    and rounded.amounts.size == rounded.remainders.size == fractions.size
    and every i, fraction in fractions {
      rounded.amounts[i] == fraction / per and rounded.remainders[i] == fraction % per
    }
}

spec fn goes_first(remainder: Int, index: Int, other_remainder: Int, other_index: Int) -> Bool {
  remainder > other_remainder or (remainder == other_remainder and index < other_index)
}

pub spec fn is_shareable(total: Int, measures: [Measure]) -> Bool {
  least = measures.sum(measure => measure.least)
  total == least or (total > least and any measure in measures { not measure.is_pinned })
}

pub spec fn already_adds_up(total: Int, measures: [Measure]) -> Bool {
  total == measures.sum(measure => measure.least) + measures.sum(measure => measure.free_part)
}

// Returns an amount for each child: its locks, and a share by free part of what's left of the
// total. Units that are left after rounding down go to those that lost the most by it, and on a tie
// to the earlier one.
pub fn share(total: Amount, measures: [Measure]) -> List<Amount> {
  proved require is_shareable(total, measures)
  proved require every measure in measures { not measure.is_pinned or measure.free_part == 0 }
  claim result.size == measures.size and result.sum() == total
  claim is_fair(total, measures.map(measure => exact(measure)), result)
  claim every i, measure in measures {
    result[i] >= measure.least and (not measure.is_pinned or result[i] == measure.least)
  }

  // Beyond its locks, and give or take a unit of rounding each, no child gets more for its free
  // part than another does.
  claim every i, measure in measures {
    every j, other in measures {
      (result[i] - measure.least - 1) * other.free_part
        <= (result[j] - other.least + 1) * measure.free_part
    }
  }

  claim if already_adds_up(total, measures) {
    every i, measure in measures { result[i] == measure.least + measure.free_part }
  }

  rounded = round_down(total, measures)
  amounts = add_spare_units(rounded, priorities: none)
  proof fair_is_proportional(total, measures, amounts)
  amounts
}

spec fn rate_of(total: Int, measures: [Measure]) -> Rate {
  exact_measures = measures.map(measure => exact(measure))
  Rate {
    amount: total - measures.sum(measure => measure.least),
    per: max(exact_measures.sum(measure => weight_among(exact_measures, measure)), 1),
  }
}

// Enough children lost something by rounding for each spare unit to go to another.
pub spec fn has_room(rounded: RoundedDown) -> Bool {
  rounded.amounts.size == rounded.remainders.size
    and 0 <= rounded.spare <= rounded.remainders.count(remainder => remainder > 0)
}

// The first half of sharing. `add_spare_units` is the second.
pub fn round_down(total: Amount, measures: [Measure]) -> RoundedDown {
  proved require is_shareable(total, measures)
  claim has_room(result) and result.amounts.size == measures.size
  claim result.amounts.sum() + result.spare == total
  claim every i, measure in measures {
    result.amounts[i] >= measure.least
      and (not measure.is_pinned
        or (result.amounts[i] == measure.least and result.remainders[i] == 0))
  }

  spec exact_measures = measures.map(measure => exact(measure))
  spec rate = rate_of(total, measures)
  claim exact_shares(rate, exact_measures).sum() == total * rate.per
  claim is_rounded_down(exact_shares(rate, exact_measures), rate.per, result)

  if measures.all(measure => measure.is_pinned) {
    amounts = measures.map(measure => measure.least)
    prove exact_shares(rate, exact_measures) == amounts
    return RoundedDown { amounts, remainders: List.filled(measures.size, Amount(0)), spare: 0 }
  }

  stakes = stakes_of(measures)
  rest = total - measures.sum(measure => measure.least)
  prove total_locked(stakes) == measures.sum(measure => measure.least)
  prove every i, measure in exact_measures {
    stakes[i].weight == weight_among(exact_measures, measure)
  }

  prove total_weight(stakes) == rate.per
  prove exact_shares(rate, exact_measures) == fractions_of(rest, stakes)
  round_down_stakes(rest, stakes)
}

// If every free part is 0, there's no proportion to go by, so they weigh the same.
fn stakes_of(measures: [Measure]) -> List<Stake> {
  has_free_parts = measures.any(measure => not measure.is_pinned and measure.free_part > 0)
  measures.map(measure => Stake {
    weight: if measure.is_pinned { 0 } else if has_free_parts { measure.free_part } else { 1 },
    least: measure.least,
  })
}

spec fn total_weight(stakes: [Stake]) -> Int { stakes.sum(stake => stake.weight) }

spec fn total_locked(stakes: [Stake]) -> Int { stakes.sum(stake => stake.least) }

spec fn fraction_of(stake: Stake, rest: Int, whole: Int) -> Int {
  stake.least * whole + rest * stake.weight
}

spec fn fractions_of(rest: Int, stakes: [Stake]) -> [Int] {
  stakes.map(stake => fraction_of(stake, rest, total_weight(stakes)))
}

// Gives each stake what its locks need, and its share of the rest by weight, rounded down. The
// spare units are only counted.
fn round_down_stakes(rest: Amount, stakes: [Stake]) -> RoundedDown {
  proved require total_weight(stakes) > 0
  claim has_room(result) and result.amounts.sum() + result.spare == rest + total_locked(stakes)
  claim fractions_of(rest, stakes).sum() == (rest + total_locked(stakes)) * total_weight(stakes)
  claim is_rounded_down(fractions_of(rest, stakes), total_weight(stakes), result)

  whole = stakes.sum(stake => stake.weight)
  spec fractions = fractions_of(rest, stakes)
  var amounts = List<Amount>(), remainders = List<Amount>(), spare: Int = rest
  for i, stake in stakes {
    invariant amounts.size == i and remainders.size == i
    invariant amounts.sum() + spare == rest + total_locked(stakes[..i])
    invariant remainders.sum() + (rest - spare) * whole == rest * total_weight(stakes[..i])
    invariant fractions[..i].sum() == amounts.sum() * whole + remainders.sum()
    invariant every k in 0..i {
      amounts[k] == fractions[k] / whole and remainders[k] == fractions[k] % whole
    }

    earned = i128(rest) * stake.weight
    amounts.push(stake.least + Int(earned / whole))
    remainders.push(Int(earned % whole))
    spare -= Int(earned / whole)
  }

  prove remainders.sum() == spare * whole
  proof enough_remainders(remainders, whole)
  RoundedDown { amounts, remainders, spare }
}

// Gives the spare units to the children that have the largest remainders. Of two that tie, the one
// with the higher priority comes first, and then the earlier.
pub fn add_spare_units(take rounded: RoundedDown, priorities: [Int]?) -> List<Amount> {
  proved require has_room(rounded)

  spec was = old rounded
  claim result.size == was.amounts.size and result.sum() == was.amounts.sum() + was.spare
  claim every i, amount in was.amounts {
    result[i] == amount
      or (result[i] == amount + 1 and was.remainders[i] > 0 and every j, other in was.amounts {
        if priorities is none and result[j] == other {
          goes_first(was.remainders[i], i, was.remainders[j], j)
        }
      })
  }

  var amounts = take rounded.amounts
  order = by_remainder(rounded.remainders, priorities)

  for place in 0..rounded.spare {
    invariant every k, index in order {
      amounts[index] == was.amounts[index] + if k < place { 1 } else { 0 }
    }

    amounts[order[place]] += 1
  }

  amounts
}

// Lists the indexes, with the largest remainder first. The sorts are stable, which settles ties.
fn by_remainder(remainders: [Amount], priorities: [Int]?) -> List<Int> {
  claim is_permutation(result, range_list(0, remainders.size))
  claim result.size == remainders.size and every index in result { 0 <= index < remainders.size }
  claim every index in 0..remainders.size { result.has(index) }
  claim every a in 0..result.size {
    every b in a + 1..result.size {
      remainders[result[a]] >= remainders[result[b]]
        and if priorities is none {
          goes_first(remainders[result[a]], result[a], remainders[result[b]], result[b])
        }
    }
  }

  var order = List.filled_by(remainders.size, index => Int(index))
  prove order == range_list(0, remainders.size)
  if priorities is some(given) { order.sort_by_int(index => -given[index]) }
  order.sort_by_int(index => -remainders[index])
  order
}
