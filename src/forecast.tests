import ./grid_makers { added_up, blurred, busy_grids, tied_grid }
import ./grid_model { Spot }
import ./grid_solver { can_keep }
import ./model { Lines, Periods, Plan, with_point }
import ./sheets
import ./warnings

const months = "Family / Product / Region | Jan | Feb\n"
const quarter = "A / B / C | Jan | Feb | Q1 = Jan + Feb | Next\n"

fn reconcile_text(text: Str, chosen: Size? = none) -> List<Column> {
  reconcile(sheets.parse(text), chosen)
}

// Says why the sheet gets no rows.
fn refusal_of(text: Str) -> Text {
  _ = reconcile_text(text) catch failure {
    return match failure {
      Irreconcilable(e) => e.reports.join("\n")
      Misfit(e) => "misfit: {e.reports.join("\n")}"
      BadSheet(e) => "{e.line}: {e.message}"
      Unroundable(_) => panic("no places were chosen")
    }
  }

  "none"
}

fn has_no_warnings(text: Str, columns: [Column]) -> Bool {
  found = warnings.find(sheets.parse(text), columns)
  found.gaps.all(gaps => gaps.is_empty()) and found.moves.all(rows => rows.is_empty())
}

test "each period and each top-level line is reconciled alone, to the period's finest place" {
  rows = """
    Bikes    | 10 | 10
      Road   | 3  | 3.25!
      Gravel | 6  | 6.5
    Helmets  | 5  |
      Kids   | 4  | 4
    """
  columns = reconcile_text(months + rows)
  expect columns.map(column => column.places) == [0, 2]
  expect columns[0].amounts == [10, 3, 7, 5, 5] and columns[1].amounts == [1000, 325, 675, 400, 400]
  expect has_no_warnings(months + rows, columns)
}

test "every conflict in every period is reported, by line" {
  rows = """
    Bikes     | 10  | 10
      Road    | 9   | 9
        North | 11! | 4.5!
        South | 1   | 5!

    Helmets   | 5!  | 5
      Kids    | 4!  | 4
    """
  expect refusal_of(months + rows) == """
    line 2: Jan: Bikes has a top-level figure of 10, but the locks under it already come to 11
      line 4: North is locked at 11
    line 7: Jan: Helmets is locked at 5, but everything under it is locked and comes to only 4
      line 8: Kids is locked at 4
    line 2: Feb: Bikes has a top-level figure of 10, but everything under it is locked and comes to only 9.5
      line 4: North is locked at 4.5
      line 5: South is locked at 5
    """
}

test "a period's figures may come to the largest Int, and no more" {
  half = Int.max_value() / 2
  expect reconcile_text("{months}A | | \n B | {half}! | \n C | {half + 1} | ")[0].amounts
    == [Int.max_value(), half, half + 1]
  expect reconcile_text("{months}A | 1 | \n B | {half}! | \n C | {half + 1} | ") fails BadSheet {
    line: 4,
    ..,
  }

  expect reconcile_text("{months}A | 1 | 10 \n B | 1 | 0.000000000000000001") fails BadSheet {
    line: 2,
    message: "Feb: the figures down to here come to more than 9.223372036854775807, the most that a period with 18 decimal places can hold; the first figure with that many is on line 3, B",
  }
}

// A line's decimal places in each period. With few to choose from, lines often tie for the most.
table Precision | places: Int {
  whole         | 0
  tenths        | 1
  pasted        | 17
  endless       | 40
}

test "a period that's too large is refused with the first line that has its most decimal places" (
  precisions: List<(Precision, Precision)>,
  position: u8,
) {
  var rows = List<Text>()
  for index, (jan, feb) in precisions {
    jan_cell = if jan is :whole { "" } else { "0.{"0".repeat(jan.places)}" }
    feb_cell = if feb is :whole { "1" } else { "0.{"3".repeat(feb.places)}!" }
    rows.push("r{index} | {jan_cell} | {feb_cell}")
  }

  // Wherever this is, Feb overflows: by its sum, or by one figure alone.
  rows.insert(Int(position) % (rows.size + 1), "Big | | {Int.max_value()}\n// a comment\nOne | | 1")
  text = rows.join("\n")
  message = {
    _ = reconcile_text(months + text)
    "none"
  } catch BadSheet(e) {
    copy e.message
  }

  expect message.starts_with("Feb: the figures down to here")

  most = precisions.map(each => each.1.places).max() else 0
  if most > 0 and precisions.find_where(each => each.1.places == most) is some(first) {
    line =
      text.lines().find_where(typed => typed.starts_with("r{first} ")) else panic("it was added")
    expect message.ends_with("is on line {line + 2}, r{first}")
  } else {
    expect message.ends_with("0 decimal places can hold")
  }
}

test "a top-level month is kept unless a total that it's in has a figure" {
  expect reconcile_text("{quarter}A | 5 | 5 | 20 |\n B | 6! | | |")[0].amounts == [6, 6]
  expect refusal_of("{quarter}A | 5 | 5 | |\n B | 6! | | |") == """
    line 2: Jan: A has a top-level figure of 5, but the locks under it already come to 6
      line 3: B is locked at 6
    """
}

test "a clash with a total's only share is a conflict" {
  expect refusal_of("{quarter}A | | 40! | |\n B | 30! | | 130! |") == """
    line 2: Feb: A is locked at 40, but the locks under it already come to 100
      line 3: Jan: B is locked at 30
      line 3: Q1: B is locked at 130
    """
}

test "conflicts come period by period, and a spread that doesn't fit waits for them" {
  rows = "A | 1! | | | 1\n B | | | 10! | 2!\nC | 1! | 1! | 3! |\nD | | 1 | |\n E | | 2! | |"
  expect refusal_of(quarter + rows) == """
    line 5: Feb: D has a top-level figure of 1, but the locks under it already come to 2
      line 6: E is locked at 2
    line 4: Q1: C is locked at 3, but everything in it is locked and comes to only 2
      line 4: Jan: C is locked at 1
      line 4: Feb: C is locked at 1
    line 2: Next: A has a top-level figure of 1, but the locks under it already come to 2
      line 3: B is locked at 2
    """
}

test "a total and its periods may come to the largest Int, and no more" {
  half = Int.max_value() / 2
  expect reconcile_text(
    "{quarter}A | | | | 9\n B | {half}! | | |\n C | | {half + 1} | |"
  )[2].amounts == [Int.max_value(), half, half + 1]
  expect refusal_of("{quarter}A | {half + 1} | {half + 1} | |")
    .starts_with("2: Q1: the figures down to")
  expect refusal_of("{quarter}A | 1 | | |\nB | 10 | 0.000000000000000001 | |")
    == "3: Q1: the figures down to here come to more than 9.223372036854775807, the most that a total "
      + "and its periods with 18 decimal places can hold; the first figure with that many is on line 3, "
      + "B, in Feb"
}

// A line that has the same figure in every month. Its name includes its indentation.
data FlatLine { name: Text, month: Text, year: Text }

// Returns each line's months, and then its Year.
fn reconcile_year(lines: [FlatLine], month_count: Size = 12) -> List<List<Amount>> {
  names = List.filled_by(month_count, month => "M{month}")
  var text = "A / B / C | {names.join(" | ")} | Year = {names.join(" + ")}"
  for line in lines {
    text.add("\n{line.name}{" | {line.month}".repeat(month_count)} | {line.year}")
  }

  columns = reconcile_text(text)
  List.filled_by(lines.size, row => columns.map(column => column.amounts[row]))
}

test "regions whose months rounded to 0 keep their years, and a closed one gets nothing" {
  lines = [
    FlatLine { name: "Road", month: "1", year: "12" },
    FlatLine { name: "  Closed", month: "0", year: "0" },
    FlatLine { name: "  North", month: "0", year: "4" },
    FlatLine { name: "  South", month: "0", year: "4" },
    FlatLine { name: "  West", month: "0", year: "4" },
  ]
  expect reconcile_year(lines) == [
    [1, 1, 1, 1, 1, 1, 1, 1, 1, 1, 1, 1, 12],
    [0, 0, 0, 0, 0, 0, 0, 0, 0, 0, 0, 0, 0],
    [1, 1, 1, 1, 0, 0, 0, 0, 0, 0, 0, 0, 4],
    [0, 0, 0, 0, 1, 1, 1, 1, 0, 0, 0, 0, 4],
    [0, 0, 0, 0, 0, 0, 0, 0, 1, 1, 1, 1, 4],
  ]
}

test "regions with locked years don't make up a season" {
  var lines: List<FlatLine> = [FlatLine { name: "Road", month: "30", year: "360" }]
  for region in 0..20 {
    lines.push(FlatLine { name: "  R{region}", month: "2", year: "18!" })
  }

  expect reconcile_year(lines)[0] == [30, 30, 30, 30, 30, 30, 30, 30, 30, 30, 30, 30, 360]
}

type MonthCount = Int where 1 <= it <= 12
type RegionYears = List<u8> where it.size <= 5
data Product { year_if_alone: u8, regions: RegionYears, is_locked: Bool }
type Products = List<Product> where 1 <= it.size <= 5

fn Product.year(self) -> Int {
  if @regions.is_empty() { Int(@year_if_alone) } else { @regions.sum(year => Int(year)) }
}

test "if the years add up and the months are flat, no line loses its year or gets a season" (
  products: Products,
  month_count: MonthCount,
  typed_month: u8,
) {
  month = "{typed_month}"
  var lines = List<FlatLine>()
  for family in ["Bikes", "Cars"] {
    lines.push(FlatLine { name: family, month, year: "{products.sum(product => product.year())}" })
    for i, product in products {
      lock = if product.is_locked { "!" } else { "" }
      own_lock = if product.regions.is_empty() { lock } else { "" }
      lines.push(FlatLine { name: " P{i}", month, year: "{product.year()}{own_lock}" })
      for j, year in product.regions {
        lines.push(FlatLine { name: "  R{j}", month, year: "{year}{lock}" })
      }
    }
  }

  // Unlocked lines may drift beside locked ones, as the next test shows.
  is_mixed = products.any(product => product.is_locked != products[0].is_locked)
  for row, amounts in reconcile_year(lines, month_count) {
    if is_mixed and not lines[row].year.ends_with("!") { continue }
    ascending = amounts[..month_count].sorted()
    expect "{amounts[month_count]}" == lines[row].year.trim_suffix("!")
    expect ascending[month_count - 1] - ascending[0] <= 1
  }
}

// Road's second month gets South's lock first, and the other 2 are then shared with no tie.
test "a very small figure can still drift beside a lock" {
  lines = [
    FlatLine { name: "Road", month: "0", year: "3" },
    FlatLine { name: "  North", month: "0", year: "1" },
    FlatLine { name: "  South", month: "0", year: "1!" },
    FlatLine { name: "  West", month: "0", year: "1" },
  ]
  expect reconcile_year(lines, month_count: 2) == [[1, 2, 3], [1, 1, 2], [0, 1, 1], [0, 0, 0]]
}

test "a sheet that's full of ties gets the model's figures" (seed: u64) {
  grid = tied_grid(seed)
  var model = copy grid
  clashes = model.reconcile()
  columns = reconcile_text(grid.sheet()) catch _ {
    expect not clashes.is_empty()
    return
  }

  expect clashes.is_empty()
  for spot in grid.spots() {
    expect columns[spot.period].amounts[spot.row] == model.amount(spot)
  }
}

test "locks that can all be kept are never called impossible, and any rows add up both ways" (
  seed: u64,
) {
  for busy in busy_grids(seed) {
    grid = added_up(busy, spot => busy.must_keep(spot))
    columns = reconcile_text(grid.sheet()) catch Misfit(_) { continue }
    for spot in grid.spots() {
      Spot { row, period } = spot
      amount = columns[period].amounts[row]
      (parts, children) = (grid.parts(period), grid.children(row))
      expect parts.is_empty() or amount == parts.sum(part => columns[part].amounts[row])
      expect children.is_empty() or amount == children.sum(child => columns[period].amounts[child])
      expect not grid.must_keep(spot) or grid.at(spot).figure == amount
    }
  }
}

test "a sheet that already adds up comes out unchanged" (
  lines: Lines,
  periods: Periods,
  fills_blanks: Bool,
) {
  var model = Plan(lines, periods)

  // Working upward, each parent is given the sum of its children.
  for edit period in model.periods {
    for row in reverse 0..lines.size {
      children = period.children(row)
      total = if children.is_empty() {
        period.figures[row] else 0
      } else {
        children.sum(child => period.figures[child] else panic("later rows are filled in"))
      }

      period.figures[row] = total
      if fills_blanks or not period.texts[row].is_empty() {
        period.texts[row] = with_point(total, period.places)
      }
    }
  }

  for period, column in reconcile_text(model.sheet()) {
    for row, amount in column.amounts { expect model.periods[period].figures[row] == amount }
  }
}

test "a sheet that adds up both ways, as typed or once rounded, is unchanged and gets no warnings" (
  seed: u64,
) {
  for i, busy in busy_grids(seed) {
    exact = added_up(busy, _ => true)
    choices: [Size?; 2] = [none, i % 10]
    for chosen in choices {
      text = if chosen is some(places) {
        blurred(exact, places, seed).sheet()
      } else {
        exact.sheet()
      }

      columns = reconcile_text(text, chosen)
      expect columns.all(column => column.places == (chosen else 0))
      expect has_no_warnings(text, columns)
      for spot in busy.spots() {
        expect columns[spot.period].amounts[spot.row]
          == busy.leaves(spot.row).sum(row => busy.amount(Spot { ..spot, row }))
      }
    }
  }
}

// Reads back the figures that a report names. A lock's period is the first line's, if it has none.
fn spots_in(report: Str) -> List<Spot> {
  var spots = List<Spot>()
  for line in report.lines() {
    fields = line.split(':').list()
    number = fields[0].trim().trim_prefix("line ").to_int() else panic("it begins with its line")
    spots.push(Spot {
      row: number - 2,
      period: fields[1].trim_prefix(" P").to_int() else spots[0].period,
    })
  }

  spots
}

test "a conflict names typed locks that are enough by themselves to make it impossible" (
  seed: u64,
) {
  for grid in busy_grids(seed) {
    _ = reconcile_text(grid.sheet()) catch failure {
      Irreconcilable(e) = failure else continue
      for report in e.reports {
        named = spots_in(report)
        expect grid.must_keep(named[0]) and named[1..].all(lock => grid.at(lock).is_locked)
        expect can_keep(grid, named[..1]) and not can_keep(grid, named)
      }
    }
  }
}

test "a spread is only said not to fit if the clash counts part of a locked total" (seed: u64) {
  for busy in busy_grids(seed) {
    // The lower lines can be kept, so that a clash is often higher up.
    grid = added_up(busy, spot => spot.row > 0 and busy.must_keep(spot))
    var model = copy grid
    clashes = model.reconcile()
    columns = reconcile_text(grid.sheet()) catch failure {
      expect not clashes.is_empty()
      expect failure is Irreconcilable(_)
        or clashes.size > 1
        or not model.counts_whole_totals(clashes[0])
      continue
    }

    expect clashes.is_empty()
    expect grid.spots().all(spot => columns[spot.period].amounts[spot.row] == model.amount(spot))
  }
}
