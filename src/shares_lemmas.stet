// Facts that the proofs in shares.stet use.
part of shares

// Each remainder is less than a unit, so there are at least as many as there are spare units.
proof fn enough_remainders(remainders: [Int], whole: Int) {
  require whole > 0, every remainder in remainders { 0 <= remainder < whole }
  claim remainders.sum() <= remainders.count(remainder => remainder > 0) * whole

  if remainders.size > 0 { enough_remainders(remainders[..remainders.size - 1], whole) }
}

spec fn is_within_a_unit(extra: Int, weight: Int, rate: Rate) -> Bool {
  (extra - 1) * rate.per < rate.amount * weight < (extra + 1) * rate.per
}

proof fn fair_is_proportional(total: Int, parts: [Part], amounts: [Int]) {
  spec exact_parts = parts.map(part => exact(part))
  spec rate = rate_of(total, parts)

  require is_fair_at(rate, total, exact_parts, amounts), amounts.size == parts.size
  require every part in parts { not part.is_pinned or part.size == 0 }

  claim every i, part in parts {
    every j, other in parts {
      (amounts[i] - part.least - 1) * other.size <= (amounts[j] - other.least + 1) * part.size
    }
  }

  claim if already_adds_up(total, parts) {
    every i, part in parts { amounts[i] == part.least + part.size }
  }

  prove every i, part in exact_parts {
    is_within_a_unit(amounts[i] - part.least, weight_among(exact_parts, part), rate)
  }

  if any part in parts { part.size > 0 } {
    prove every part in exact_parts { weight_among(exact_parts, part) == part.size }
    prove rate.per == parts.sum(part => part.size)
  }
}
