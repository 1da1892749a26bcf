// Facts about digits, which the proofs in cells.stet use.
part of cells

proof fn zeros_after(digits: [u8], count: Int) {
  require count >= 0
  decreases count
  claim value_of_digits(digits + "0".repeat(count), 10)
    == value_of_digits(digits, 10) * 10.power(count)
  claim every byte in "0".repeat(count) { byte == '0' }

  if count > 0 { zeros_after(digits, count - 1) }
}
