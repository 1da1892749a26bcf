// Facts about digits, which the proofs in cells.stet use.
part of cells

proof fn zeros_after(digits: [u8], count: Int) {
  require count >= 0
  decreases count
  claim value_of_digits(digits + "0".repeat(count), 10)
    == value_of_digits(digits, 10) * 10.power(count)
  claim every byte in "0".repeat(count) { byte == '0' }

  if count > 0 { zeros_after(digits, count - 1) }
}

// The tail is worth less than one unit of the head, and its first digit says which half it's in.
proof fn head_and_tail(head: [u8], tail: [u8]) {
  require every byte in tail { '0' <= byte <= '9' }
  decreases tail.size

  spec unit = 10.power(tail.size)
  spec rest = value_of_digits(tail, 10)
  claim value_of_digits(head + tail, 10) == value_of_digits(head, 10) * unit + rest and rest < unit
  claim (rest == 0) == every byte in tail { byte == '0' }
  claim tail.size == 0 or (unit % 2 == 0 and (2 * rest >= unit) == (tail[0] >= '5'))

  if tail.size > 0 { head_and_tail(head, tail[..tail.size - 1]) }
}

proof fn rounds_by_rest(units: Int, unit: Int, rest: Int) {
  require units >= 0, 0 <= rest < unit
  claim (units * unit + rest) % unit == rest
  claim (2 * (units * unit + rest) + unit) / (2 * unit)
    == units + if 2 * rest >= unit { 1 } else { 0 }
}

// Rounding can go by the digits alone.
proof fn digits_dropped(text: [u8], places: Int) {
  require places >= 0, text.size == 0 or is_figure(text)

  spec whole = text.cut('.').0
  spec fraction = text.cut('.').1 else []
  claim if places < fraction.size {
    units_in(text, places)
      == value_of_digits(whole + fraction[..places], 10)
        + if fraction[places] >= '5' { 1 } else { 0 }
  }

  claim if places < fraction.size {
    is_exact_in(text, places) == every byte in fraction[places..] { byte == '0' }
  }

  if places < fraction.size {
    head = whole + fraction[..places]
    tail = fraction[places..]
    head_and_tail(head, tail)
    rounds_by_rest(value_of_digits(head, 10), 10.power(tail.size), value_of_digits(tail, 10))
  }
}
