import ./sheets

const header = "Family / Product / Region | Jan | Feb\n"

fn reconcile_rows(rows: Str) -> List<Column> {
  text = header + rows
  reconcile(sheets.parse(text))
}

fn reports_on(rows: Str) -> Text {
  _ = reconcile_rows(rows) catch Irreconcilable(e) { return e.reports.join("\n") }
  "none"
}

test "each period and each top-level line is reconciled alone, to the period's finest place" {
  rows = """
    Bikes    | 10 | 10
      Road   | 3  | 3.25!
      Gravel | 6  | 6.5
    Helmets  | 5  |
      Kids   | 4  | 4
    """
  expect reconcile_rows(rows) == [
    Column { places: 0, amounts: [10, 3, 7, 5, 5], gaps: [] },
    Column { places: 2, amounts: [1000, 325, 675, 400, 400], gaps: [] },
  ]
}

test "every conflict in every period is reported, by line" {
  rows = """
    Bikes     | 10  | 10
      Road    | 9   | 9
        North | 11! | 4.5!
        South | 1   | 5!

    Helmets   | 5!  | 5
      Kids    | 4!  | 4
    """
  expect reports_on(rows) == """
    line 2: Jan: Bikes has a top-level figure of 10, but the locks under it already come to 11
      line 4: North is locked at 11
    line 7: Jan: Helmets is locked at 5, but everything under it is locked and comes to only 4
      line 8: Kids is locked at 4
    line 2: Feb: Bikes has a top-level figure of 10, but everything under it is locked and comes to only 9.5
      line 4: North is locked at 4.5
      line 5: South is locked at 5
    """
}

test "a period's figures may come to the largest Int, and no more" {
  half = Int.max_value() / 2
  expect reconcile_rows("A | | \n B | {half}! | \n C | {half + 1} | ")[0].amounts
    == [Int.max_value(), half, half + 1]
  expect reconcile_rows("A | 1 | \n B | {half}! | \n C | {half + 1} | ") fails BadSheet {
    line: 4,
    ..,
  }

  expect reconcile_rows("A | 1 | 10 \n B | 1 | 0.000000000000000001") fails BadSheet {
    line: 2,
    message: "Feb: the figures down to here come to more than 9.223372036854775807, the most that a period with 18 decimal places can hold; the first figure with that many is on line 3, B",
  }
}

// A line's decimal places in each period. With few to choose from, lines often tie for the most.
table Precision | places: Int {
  whole         | 0
  tenths        | 1
  pasted        | 17
  endless       | 40
}

test "a period that's too large is refused with the first line that has its most decimal places" (
  precisions: List<(Precision, Precision)>,
  position: u8,
) {
  var rows = List<Text>()
  for index, (jan, feb) in precisions {
    jan_cell = if jan is :whole { "" } else { "0.{"0".repeat(jan.places)}" }
    feb_cell = if feb is :whole { "1" } else { "0.{"3".repeat(feb.places)}!" }
    rows.push("r{index} | {jan_cell} | {feb_cell}")
  }

  // Wherever this is, Feb overflows: by its sum, or by one figure alone.
  rows.insert(Int(position) % (rows.size + 1), "Big | | {Int.max_value()}\n// a comment\nOne | | 1")
  text = rows.join("\n")
  message = {
    _ = reconcile_rows(text)
    "none"
  } catch BadSheet(e) {
    copy e.message
  }

  expect message.starts_with("Feb: the figures down to here")

  most = precisions.map(each => each.1.places).max() else 0
  if most > 0 and precisions.find_where(each => each.1.places == most) is some(first) {
    line =
      text.lines().find_where(typed => typed.starts_with("r{first} ")) else panic("it was added")
    expect message.ends_with("is on line {line + 2}, r{first}")
  } else {
    expect message.ends_with("0 decimal places can hold")
  }
}
