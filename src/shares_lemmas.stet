// Facts that the proofs in shares.stet use.
part of shares

// Each remainder is less than a unit, so there are at least as many as there are spare units.
proof fn enough_remainders(remainders: [Int], whole: Int) {
  require whole > 0, every remainder in remainders { 0 <= remainder < whole }
  claim remainders.sum() <= remainders.count(remainder => remainder > 0) * whole

  if remainders.size > 0 { enough_remainders(remainders[..remainders.size - 1], whole) }
}

proof fn zeros_come_last(remainders: [Int], order: [Int], place: Int) {
  require is_permutation(order, range_list(0, remainders.size)), order.size == remainders.size
  require every index in order { 0 <= index < remainders.size }
  require 0 <= place < remainders.count(remainder => remainder > 0)
  require every later in place + 1..order.size {
    remainders[order[later]] <= remainders[order[place]]
  }

  claim remainders[order[place]] > 0

  sorted = order.map(index => remainders.get(index) else 0)
  permutation_map(order, range_list(0, remainders.size), index => remainders.get(index) else 0)
  prove if sorted[place] <= 0 { sorted[place..].count(remainder => remainder > 0) == 0 }
}
