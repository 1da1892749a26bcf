// Facts that the proofs in shares.stet use.
part of shares

// Each remainder is less than a unit, so there are at least as many as there are spare units.
proof fn enough_remainders(remainders: [Int], whole: Int) {
  require whole > 0, every remainder in remainders { 0 <= remainder < whole }
  claim remainders.sum() <= remainders.count(remainder => remainder > 0) * whole

  if remainders.size > 0 { enough_remainders(remainders[..remainders.size - 1], whole) }
}

spec fn is_within_a_unit(extra: Int, weight: Int, rate: Rate) -> Bool {
  (extra - 1) * rate.per < rate.amount * weight < (extra + 1) * rate.per
}

proof fn fair_is_proportional(total: Int, measures: [Measure], amounts: [Int]) {
  spec exact_measures = measures.map(measure => exact(measure))
  spec rate = rate_of(total, measures)

  require is_fair_at(rate, total, exact_measures, amounts), amounts.size == measures.size
  require every measure in measures { not measure.is_pinned or measure.free_part == 0 }

  claim every i, measure in measures {
    every j, other in measures {
      (amounts[i] - measure.least - 1) * other.free_part
        <= (amounts[j] - other.least + 1) * measure.free_part
    }
  }

  claim if already_adds_up(total, measures) {
    every i, measure in measures { amounts[i] == measure.least + measure.free_part }
  }

  prove every i, measure in exact_measures {
    is_within_a_unit(amounts[i] - measure.least, weight_among(exact_measures, measure), rate)
  }

  if any measure in measures { measure.free_part > 0 } {
    prove every measure in exact_measures {
      weight_among(exact_measures, measure) == measure.free_part
    }

    prove rate.per == measures.sum(measure => measure.free_part)
  }
}
