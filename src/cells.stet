// Reads and writes one figure. Figures are exact decimals, and never floats.
part cells_lemmas

import unicode
import ./hierarchy { Figure }
import ./shares { Amount }

// `text` is the figure as it was typed, without its lock. It's empty if the cell is blank.
pub data Cell { text: Str, is_locked: Bool }

pub table BadCell | message: Str {
  negative        | "is negative, and a forecast can't be"
  locked_blank    | "locks a blank; write 0! to lock it at zero"
  not_a_figure    | "isn't a figure such as 1200, 12.5 or, if it's locked, 1200!"
}

// Digits, and perhaps a point and more digits.
pub spec fn is_figure(text: [u8]) -> Bool {
  (whole, fraction) = text.cut('.')
  are_digits(whole) and (fraction is not some(digits) or are_digits(digits))
}

spec fn are_digits(text: [u8]) -> Bool {
  text.size > 0 and every byte in text { '0' <= byte <= '9' }
}

pub spec fn places_in(text: [u8]) -> Int {
  if text.cut('.').1 is some(digits) { digits.size } else { 0 }
}

// What a figure is worth in its own smallest unit, so 12.5 is 125.
spec fn without_point(text: [u8]) -> Int {
  (whole, fraction) = text.cut('.')
  value_of_digits(whole + (fraction else []), 10)
}

// What a figure is worth in units of that many decimal places, to the nearest, with halves going
// up. So 12.5 is 1250 in two, and 13 in none.
pub spec fn units_in(text: [u8], places: Int) -> Int {
  if places >= places_in(text) {
    return without_point(text) * 10.power(places - places_in(text))
  }

  unit = 10.power(places_in(text) - places)
  (2 * without_point(text) + unit) / (2 * unit)
}

// The figure is a whole number of those units, so nothing is lost by counting it in them.
pub spec fn is_exact_in(text: [u8], places: Int) -> Bool {
  places >= places_in(text) or without_point(text) % 10.power(places_in(text) - places) == 0
}

pub spec fn is_valid(cell: Cell) -> Bool {
  is_figure(cell.text) or (cell.text.size == 0 and not cell.is_locked)
}

// A cell is locked if it ends with a !, and its text is the rest, without the spaces around it.
pub spec fn is_typed_as(cell: Cell, typed: Str) -> Bool {
  trimmed = unicode.trim(typed)
  cell.is_locked == trimmed.ends_with("!") and cell.text == unicode.trim(trimmed.trim_suffix("!"))
}

pub fn parse(typed: Str) -> Cell fails BadCell {
  claim if succeeds { is_typed_as(result, typed) and is_valid(result) }

  trimmed = unicode.trim(typed)
  is_locked = trimmed.ends_with("!")
  text = unicode.trim(trimmed.trim_suffix("!"))
  if text.is_empty() {
    if is_locked { fail BadCell.locked_blank }
  } else if not is_decimal(text) {
    fail if is_decimal(text.trim_prefix("-")) { BadCell.negative } else { BadCell.not_a_figure }
  }

  Cell { text, is_locked }
}

fn is_decimal(text: Str) -> Bool {
  (whole, fraction) = text.cut('.')
  is_digits(whole) and is_digits(fraction else "0")
}

fn is_digits(text: Str) -> Bool {
  not text.is_empty() and text.bytes.all(byte => byte.is_digit())
}

pub fn Cell.places(self) -> Size {
  claim result == places_in(@text)

  (@text.cut('.').1 else "").size
}

// Whether rounding to that many decimal places would leave the figure's value as it is.
pub fn Cell.fits(self, places: Size) -> Bool {
  proved require is_valid(self)
  claim result == is_exact_in(@text, places)

  fraction = (@text.cut('.').1 else "").bytes
  proof digits_dropped(@text, places)
  places >= fraction.size or fraction[places..].all(digit => digit == '0')
}

// Counts the figure in units of that many decimal places, rounding halves up. Returns none if that
// overflows an Int.
pub fn Cell.figure(self, places: Size) -> Figure? {
  proved require is_valid(self)
  claim match result {
    some(:blank) => @text.size == 0
    some(:locked(amount)) => @text.size > 0 and @is_locked and amount == units_in(@text, places)
    some(:unlocked(amount)) =>
      @text.size > 0 and not @is_locked and amount == units_in(@text, places)
    none => @text.size > 0 and units_in(@text, places) > Int.max_value()
  }

  if @text.is_empty() { return :blank }
  (whole, fraction) = @text.cut('.')
  typed = fraction else ""

  // The digits that are dropped are never parsed, so there can be any number of them.
  digits = if places < typed.size {
    whole + typed[..places]
  } else {
    whole + typed + "0".repeat(places - typed.size)
  }

  proof zeros_after(whole + typed, max(places - typed.size, 0))
  proof digits_dropped(@text, places)
  var amount = try digits.parse_digits(10)
  if typed.get(places) is some('5'..='9') { amount = try amount.checked_add(1) }
  if @is_locked { :locked(amount) } else { :unlocked(amount) }
}

pub fn format(amount: Amount, places: Size) -> Text {
  claim is_figure(result) and places_in(result) == places and units_in(result, places) == amount

  var text = "{amount}".pad_start(places + 1, '0')
  spec digits = text
  proof number_reads_back(amount, places + 1)
  prove digits == zero_padded(amount, places + 1)
  if places > 0 { text.insert(text.size - places, ".") }

  text
}
