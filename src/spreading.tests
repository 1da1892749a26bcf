import ./sheets

const quarter = "Jan | Feb | Q1 = Jan + Feb"
const half = "Jan | Feb | Q1 = Jan + Feb | Apr | H1 = Apr + Q1"

pub fn spread_sheet(sheet: Sheet) -> List<Spread> {
  typed = sheet.rows.map(row => row.cells.map(cell => cell.figure(0) else panic("it's small")))
  spread(sheet, typed)
}

fn spread_text(periods: Str, rows: Str) -> List<Spread> {
  text = "A / B / C | {periods}\n{rows}"
  spread_sheet(sheets.parse(text))
}

// Writes the lines as "1 2! 3, _ 4 _".
fn figures(periods: Str, rows: Str) -> Text {
  lines =
    spread_text(periods, rows).map(line => line.figures.map(figure => spell(figure)).join(" "))
  lines.join(", ")
}

fn spell(figure: Figure) -> Text {
  match figure {
    :blank => "_"
    :unlocked(amount) => "{amount}"
    :locked(amount) => "{amount}!"
  }
}

// Writes each one as "row 0, period 2: 5, but locks of 9".
fn conflicts(periods: Str, rows: Str) -> List<Text> {
  spread_text(periods, rows).flat_map(line => line.conflicts.map((period, conflict) => {
    "row {conflict.row}, period {period}: {conflict.amount}, but locks of {conflict.locked_total}"
  }))
}

test "a total is shared by its parts' free parts, and so on down" {
  expect figures(quarter, "A | 10 | 30 | 80") == "20 60 80"
  expect figures(quarter, "A | 10! | 30 | 80") == "10! 70 80"
  expect figures(half, "A | 1 | 3 | 20 | 30 | 100") == "10 30 40 60 100"
}

test "a tie goes to the earlier column, however the parts were named" {
  expect figures(half, "A | | | | | 5") == "2 1 3 2 5"
}

test "the lowest lines count every spare unit, tied or not, under their top-level line" {
  expect figures(quarter, "A | | |\n B | | |\n  C | 3 | 1 | 5\n D | | | 1\n E | | | 1\nF | | | 1")
    == "_ _ _, _ _ _, 4 1 5, 0 1 1, 1 0 1, 1 0 1"
}

test "a larger remainder still comes before a turn or a shortfall" {
  expect figures(quarter, "A | 1 | 3 | 9\n B | 3 | 1 | 5\n C | 3 | 1 | 5") == "2 7 9, 4 1 5, 4 1 5"
}

test "a total's own spare units are counted apart from those of its parts" {
  expect figures(half, "A | | | | |\n B | | | 1 | |\n C | | | | | 1\n D | | | | | 1")
    == "_ _ _ _ _, 1 0 1 _ _, 0 1 1 0 1, 0 0 0 1 1"
}

test "a parent's tie goes to the largest shortfall, which may be negative and includes locks" {
  expect figures(quarter, "A | 5 | 5 | 11\n B | 1 | 2 |").starts_with("5 6 11,")
  expect figures(quarter, "A | 3 | 1 | 6\n B | 4 | 2 |").starts_with("4 2 6,")
  expect figures(quarter, "A | 9 | 1 | 11\n B | 8! | 1 |\n C | 1 | 1 |").starts_with("9 2 11,")
}

test "a total's shortfall goes by the lines under it, even in a period that the parent locks" {
  expect figures(half, "A | 4! | 1 | | 1 | 7\n B | 3 | 1 | | 1 |").starts_with("4! 1 5 2 7,")
}

test "a blank total moves nothing, and counts as its parts" {
  expect figures(half, "A | 1 | | | 4 |") == "1 _ _ 4 _"
  expect figures(half, "A | 1 | 3 | 8 | 4 |") == "2 6 8 4 _"
  expect figures(half, "A | 1 | 3 | | 4 | 16") == "2 6 8 8 16"
}

test "a blank plain period counts as the lines under it, once those are spread" {
  expect figures(quarter, "A | | | 80\n B | 1 | 0 | 30\n C | 0 | 10 |")
    == "60 20 80, 30 0 30, 0 10 _"
}

test "a part gets the locks under it first, and takes no share if it holds nothing else" {
  expect figures(quarter, "A | 50 | 10 | 80\n B | 40! | 5 |\n C | 1 | 5 |").starts_with("60 20 80,")
  expect figures(quarter, "A | 50 | 10 | 80\n B | 40! | 5 |").starts_with("40 40 80,")
}

test "a locked total's shares are held, and count as locks for the lines above" {
  expect figures(quarter, "A | 50 | 10 | 80\n B | 4 | 0 | 40!\n C | 1 | 1 |")
    == "60 20 80, 40! 0! 40!, 1 1 _"
  expect figures(half, "A | 1 | 1 | 10! | 1 | 30") == "5! 5! 10! 20 30"
}

test "a share is held by the nearest locked total, and a part that holds only locks has none" {
  expect spread_text(half, "A | 1! | 1 | 10! | 1 | 30!")[0].holders == [0, 2, 2, 4, 4]
  expect spread_text(half, "A | | | | | 30!\n B | 1! | | | |")[0].holders == [none, 4, 4, 4, 4]
}

test "an unlocked total gives way to its locks, unless it's the outermost on a top-level line" {
  expect figures(quarter, "A | | |\n B | 9! | 1 | 5\n C | 1! | 1! | 5") == "_ _ _, 9! 0 9, 1! 1! 2"
  expect conflicts(quarter, "A | | |\n B | 9! | 1 | 5").is_empty()
  expect conflicts(half, "A | 9! | 1 | 5 | 1 | 20").is_empty()
  expect conflicts(half, "A | 9! | 1 | 5 | 1 |") == ["row 0, period 2: 5, but locks of 9"]
}

test "a locked total that can't be met is one conflict, and then gives way" {
  expect conflicts(quarter, "A | 1! | 1! | 5!") == ["row 0, period 2: 5, but locks of 2"]
  expect conflicts(quarter, "A | | | 9\n B | 9! | 1 | 5!") == ["row 1, period 2: 5, but locks of 9"]
}
