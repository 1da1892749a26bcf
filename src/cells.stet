// Reads and writes one figure. Figures are exact decimals, and never floats.
import unicode
import ./hierarchy { Figure }
import ./shares { Amount }

// `text` is the figure as it was typed, without its lock. It's empty if the cell is blank.
pub data Cell { text: Str, is_locked: Bool }

pub table BadCell | message: Str {
  negative        | "is negative, and a forecast can't be"
  locked_blank    | "locks a blank; write 0! to lock it at zero"
  not_a_figure    | "isn't a figure such as 1200, 12.5 or, if it's locked, 1200!"
}

pub fn parse(typed: Str) -> Cell fails BadCell {
  trimmed = unicode.trim(typed)
  is_locked = trimmed.ends_with("!")
  text = unicode.trim(trimmed.trim_suffix("!"))
  if text.is_empty() {
    if is_locked { fail BadCell.locked_blank }
  } else if not is_decimal(text) {
    fail if is_decimal(text.trim_prefix("-")) { BadCell.negative } else { BadCell.not_a_figure }
  }

  Cell { text, is_locked }
}

fn is_decimal(text: Str) -> Bool {
  (whole, fraction) = text.cut('.')
  is_digits(whole) and is_digits(fraction else "0")
}

fn is_digits(text: Str) -> Bool {
  not text.is_empty() and text.bytes.all(byte => byte.is_digit())
}

pub fn Cell.places(self) -> Size { (@text.cut('.').1 else "").size }

// Counts the figure in units of that many decimal places. Returns none if that overflows an Int.
pub fn Cell.figure(self, places: Size) -> Figure? {
  require places >= @places()

  if @text.is_empty() { return :blank }
  digits = @text.replace(".", "") + "0".repeat(places - @places())
  amount = try digits.parse_digits(10)
  if @is_locked { :locked(amount) } else { :unlocked(amount) }
}

pub fn format(amount: Amount, places: Size) -> Text {
  var text = "{amount}".pad_start(places + 1, '0')
  if places > 0 { text.insert(text.size - places, ".") }
  text
}
