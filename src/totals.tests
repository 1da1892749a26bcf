import ./sheets

fn totals_in(periods: Str) -> Totals {
  header = "Product / Region | {periods}"
  copy sheets.parse(header).totals
}

fn problem(periods: Str) -> Text {
  _ = totals_in(periods) catch e { return "{e.line}: {e.message}" }
  "none"
}

test "a total is called by what's before its =" {
  expect sheets.parse("L | Jan | Feb | Q1 = Jan + Feb | A+B").periods == ["Jan", "Feb", "Q1", "A+B"]
  expect sheets.parse("L | H1 | H2 | 2027=H1+H2").periods == ["H1", "H2", "2027"]
}

test "parts may be anywhere in the header, and may be totals" {
  totals = totals_in("Year = H2 + H1 | Q1 | Q2 | H1 = Q2 + Q1 | Q3 | H2 = Q3 | Next")
  expect "{totals.parts}" == "[[3, 5], [], [], [1, 2], [], [4], []]"
  expect totals.outermost == [0, 0, 0, 0, 0, 0, 6]
  expect totals.joined == [0, 3, 5, 1, 2, 4]
}

test "a part is found by how its name looks" {
  expect totals_in("Ao\u{fb}t 27 | Q = \u{200b}Aou\u{302}t\u{a0}27").parts[1] == [0]
  expect problem("Jan | Q = jan") == "1: Q: there's no period called \"jan\""
}

test "an empty or unknown name is refused" {
  formula = each("", "Jan +", "+ Jan", "Jan + + Feb", "Jan + \u{200b}")
  expect problem("Jan | Feb | Q1 = {formula}") == "1: Q1: a part has no name"
  expect problem("Jan | = Jan") == "1: a period in the header has no name"
  expect problem("Jan | Mar | Q1 = Jan + March") == "1: Q1: there's no period called \"March\""
  expect problem("Jan | Feb | Q1 = Jan = Feb") == "1: Q1: there's no period called \"Jan = Feb\""
}

test "a total can't share a name with another period" {
  expect problem("Jan | Q1 | Q1 = Jan") == "1: there are two periods called \"Q1\""
}

test "a period can only be a part once" {
  expect problem("Jan | Q1 = Jan + Jan") == "1: Q1: \"Jan\" is already a part of Q1"
  expect problem("Jan | Q1 = Jan | Year = Q1 + Jan") == "1: Year: \"Jan\" is already a part of Q1"
}

test "a total that's inside itself is refused, and is named" {
  expect problem("Q1 = Q1") == "1: the total \"Q1\" is inside itself"
  expect problem("Jan | Q1 = Jan | Year = Q1 + Year") == "1: the total \"Year\" is inside itself"
  expect problem("Jan | Q1 = Jan | A = B | B = C | C = A") == "1: the total \"B\" is inside itself"
}
