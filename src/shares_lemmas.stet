// Facts that the proofs in shares.stet use.
part of shares

// Each remainder is less than a unit, so there are at least as many as there are spare units.
proof fn enough_remainders(remainders: [Int], whole: Int) {
  require whole > 0, every remainder in remainders { 0 <= remainder < whole }
  claim remainders.sum() <= remainders.count(remainder => remainder > 0) * whole

  if remainders.size > 0 { enough_remainders(remainders[..remainders.size - 1], whole) }
}

proof fn zeros_come_last(remainders: [Int], order: [Int], place: Int) {
  require is_permutation(order, range_list(0, remainders.size)), order.size == remainders.size
  require every index in order { 0 <= index < remainders.size }
  require 0 <= place < remainders.count(remainder => remainder > 0)
  require every later in place + 1..order.size {
    remainders[order[later]] <= remainders[order[place]]
  }

  claim remainders[order[place]] > 0

  sorted = order.map(index => remainders.get(index) else 0)
  permutation_map(order, range_list(0, remainders.size), index => remainders.get(index) else 0)
  prove if sorted[place] <= 0 { sorted[place..].count(remainder => remainder > 0) == 0 }
}

spec fn is_within_a_unit(extra: Int, weight: Int, rate: Rate) -> Bool {
  (extra - 1) * rate.per < rate.amount * weight < (extra + 1) * rate.per
}

proof fn rounded_is_near(least: Int, weight: Int, rate: Rate, amount: Int) {
  spec fraction = least * rate.per + rate.amount * weight

  require rate.per > 0
  require amount == fraction / rate.per
    or (amount == fraction / rate.per + 1 and fraction % rate.per > 0)

  claim is_within_a_unit(amount - least, weight, rate)
}

proof fn near_is_proportional(extra: Int, weight: Int, other: Int, other_weight: Int, rate: Rate) {
  require rate.per > 0, weight >= 0, other_weight >= 0
  require is_within_a_unit(extra, weight, rate), is_within_a_unit(other, other_weight, rate)
  claim (extra - 1) * other_weight <= (other + 1) * weight
}

proof fn fair_is_proportional(total: Int, parts: [Part], amounts: [Int]) {
  spec exact_parts = parts.map(part => exact(part))
  spec rate = rate_of(total, parts)

  require is_fair_at(rate, total, exact_parts, amounts), amounts.size == parts.size
  require every part in parts { not part.is_pinned or part.size == 0 }

  claim every i, part in parts {
    every j, other in parts {
      (amounts[i] - part.least - 1) * other.size <= (amounts[j] - other.least + 1) * part.size
    }
  }

  claim if already_adds_up(total, parts) {
    every i, part in parts { amounts[i] == part.least + part.size }
  }

  prove every i, part in exact_parts {
    is_within_a_unit(amounts[i] - part.least, weight_among(exact_parts, part), rate)
  } by {
    rounded_is_near(part.least, weight_among(exact_parts, part), rate, amounts[i])
  }

  if any part in parts { part.size > 0 } {
    prove every part in exact_parts { weight_among(exact_parts, part) == part.size }
    prove rate.per == parts.sum(part => part.size)
    prove every i, part in parts {
      every j, other in parts {
        (amounts[i] - part.least - 1) * other.size <= (amounts[j] - other.least + 1) * part.size
      }
    } by {
      near_is_proportional(
        amounts[i] - part.least,
        part.size,
        amounts[j] - other.least,
        other.size,
        rate,
      )
    }
  } else {
    prove parts.sum(part => part.size) == 0
  }
}
