test "a cell is blank, a figure or a locked figure" {
  expect parse("  ") == Cell { text: "", is_locked: false }
  expect parse(" 12.50 ") == Cell { text: "12.50", is_locked: false }
  expect parse(each("007!", " 007 ! ")) == Cell { text: "007", is_locked: true }
}

test "anything else is refused" {
  expect parse(each("-5", "-0.5!")) fails :negative
  expect parse("!") fails :locked_blank
  expect parse(
    each("1,200", "1 200", "1e3", "+5", ".5", "5.", "1.2.3", "5!!", "!5", "-", "n/a")
  ) fails :not_a_figure
}

test "a figure is counted in its period's smallest unit" {
  expect parse("12.5").figure(2) == :unlocked(1250)
  expect parse("12!").figure(1) == :locked(120)
  expect parse("").figure(3) == :blank
  expect parse("9223372036854775807").figure(0) == :unlocked(Int.max_value())
  expect parse("9223372036854775808").figure(0) is none
  expect parse("9223372036854775807").figure(1) is none
}

test "a figure with more places is rounded once, with halves going up" {
  expect parse(each("2.5", "2.50", "3.49", "3.4999999999999999999999")).figure(0) == :unlocked(3)
  expect parse("0.499").figure(0) == :unlocked(0)
  expect parse("9.995").figure(2) == :unlocked(1000)
  expect parse("0.30000000000000004").figure(2) == :unlocked(30)
  expect parse("9223372036854775806.5").figure(0) == :unlocked(Int.max_value())
  expect parse("9223372036854775807.4").figure(0) == :unlocked(Int.max_value())
  expect parse("9223372036854775807.5").figure(0) is none
}

test "a figure fits if rounding would only drop zeros" {
  expect parse(each("", "60", "60.5", "60.50!", "60.5000000000000000000000")).fits(1)
  expect not parse(each("60.55", "60.501!", "0.30000000000000004")).fits(1)
}

test "rounding agrees with arithmetic" (amount: u32) {
  for typed_places in 0..=6 {
    text = format(amount, typed_places)
    for places in 0..=typed_places {
      unit = 10.pow(typed_places - places)
      expect parse(text).figure(places) == :unlocked((amount + unit / 2) / unit)
      expect parse(text).fits(places) == (amount % unit == 0)
    }
  }
}

test "an amount is written with all of its period's places" {
  expect format(1250, 2) == "12.50"
  expect format(5, 3) == "0.005"
  expect format(0, 0) == "0"
}

test "what's written reads back the same" (amount: Amount, places: u8) {
  text = format(amount, places)
  expect parse(text).places() == places
  expect parse(text).figure(places) == :unlocked(amount)
}
