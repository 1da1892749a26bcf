const header = "Family / Product / Region | Jan\n"

fn shape(text: Str) -> Text {
  parse(text).rows.map(row => "{row.line}:{row.depth}:{row.name}").join(" ")
}

fn problem(text: [u8]) -> Text {
  _ = parse(text) catch e { return "{e.line}: {e.message}" }
  "none"
}

test "the header names the levels and the periods, and a row has a cell for each period" {
  sheet = parse("Product / Region | 2027/01 | Feb\nModel 3 / #2 | 1.5! |\n")
  expect sheet.levels == ["Product", "Region"]
  expect sheet.periods == ["2027/01", "Feb"]
  expect sheet.rows[0].name == "Model 3 / #2"
  expect sheet.rows[0].cells
    == [Cell { text: "1.5", is_locked: true }, Cell { text: "", is_locked: false }]
}

test "indentation gives each row its depth" {
  step = each(" ", "    ", "\t")
  expect shape("{header}A|1\n{step}B|1\n{step}{step}C|1\n{step}C|1\nD|1\n{step}B|1")
    == "2:0:A 3:1:B 4:2:C 5:1:C 6:0:D 7:1:B"
}

test "comments, blank lines, CR LF and a byte-order mark are passed over, but lines still count" {
  expect shape("\u{feff}// plan\r\nL / M | Jan\r\n\r\nA | 1\r\n  // B | 1\r\n \t\r\n  C | 1\r\n")
    == "4:0:A 7:1:C"
}

test "indentation that could mean two things is refused" {
  unlike = "isn't indented like any level above it; check its spaces and tabs"
  expect problem("{header}A|1\n  B|1\n\tC|1") == "4: \"C\" {unlike}"
  expect problem("{header}A|1\n  B|1\n    C|1\n  D|1\n   E|1") == "6: \"E\" {unlike}"
  expect problem("{header}  A|1") == "2: \"A\" is indented too far, so it has no parent"
  expect problem("{header}A|1\n B|1\n  C|1\nD|1\n  E|1")
    == "6: \"E\" is indented too far, so it has no parent"
  expect problem("{header}A|1\n B|1\n  C|1\n   D|1")
    == "5: \"D\" is indented below Region, the header's last level"
  expect problem("{header}A|1\n\u{a0}\u{a0}B|1") == "3: indent with plain spaces or tabs only"
}

test "an invisible character can't hide a line's indentation" {
  hidden = each("\u{200b}", "\u{feff}", "\u{200e}\u{2060}")
  indent = each("{hidden}  ", "  {hidden}  ", "{hidden}\t", "{hidden}\u{a0}")
  expect problem("{header}A|1\n  B|1\n{indent}C|1") == "4: indent with plain spaces or tabs only"

  // One that's right before the name hides nothing.
  expect parse("{header}A|1\n  {hidden}B|1").rows[1].depth == 1
}

test "a comment behind an invisible character isn't counted as a line" {
  expect problem("{header}A|10\n  B|10\n  \u{200b}// C|10")
    == "4: there's an invisible character in or before the //; retype it to make this a comment"
}

test "a blank character that isn't a space can't pass for indentation" {
  blank = each("\u{3164}", "\u{2800}\u{2800}")
  expect problem("{header}A|10\n  B|5\n{blank}C|5!") == "4: indent with plain spaces or tabs only"
}

test "an invisible character isn't a name" {
  expect problem("{header}A|10\n  \u{200b}|10") == "3: this line has no name"
  expect problem("Product / \u{200b} | Jan") == "1: a level in the header has no name"
}

// These come along with text that's pasted from web pages, documents and other files.
const invisible_chars = "\u{ad}\u{34f}\u{61c}\u{180e}\u{200b}\u{200c}\u{200d}\u{200e}\u{200f}"
  + "\u{202a}\u{202c}\u{2060}\u{2066}\u{fe0f}\u{feff}\u{fff9}\u{e0001}"

const blank_chars = "\u{a0}\u{115f}\u{1160}\u{2003}\u{202f}\u{2800}\u{3000}\u{3164}\u{ffa0}"

// The first sheet is sound, and each of the others has one mistake.
const samples: List<Text> = [
  "// a | 1\nL / M | 2027\nA b | 10\n  C | 6!\n  // D | 1\n\n  E | \n// F | 2\nG | 1.5",
  "L / M | Jan\nA | 1\n  | 1",
  "L / | Jan",
  "L | Jan |",
  "A b | 1.5\nC | 5",
  "L / M | 10!\nC | 5",
]

// All that the figures depend on, or none if the sheet is refused.
fn reading(text: Str) -> Text? {
  sheet = parse(text) catch _ { return none }
  rows = sheet.rows.map(row => "{row.line}:{row.depth}:{row.cells}")
  "{sheet.header_line} {sheet.levels.size} {sheet.periods.size} {rows}"
}

test "a sheet is read as it looks or is refused, wherever an invisible character is" {
  sample = samples[each(0..samples.size)]
  char = each(invisible_chars.char_list())
  for at in 0..=sample.size {
    if reading("{sample[..at]}{char}{sample[at..]}") is some(found) {
      expect reading(sample) == found
    }
  }
}

test "a sheet is read as it looks or is refused, whatever stands in for its spaces" {
  sample = samples[each(0..samples.size)]
  char = each(blank_chars.char_list())
  for at in 0..=sample.size {
    (before, after) = (sample[..at], sample[at..])
    for count in 1..=2 {
      if reading("{before}{"{char}".repeat(count)}{after}") is some(found) {
        expect reading("{before}{" ".repeat(count)}{after}") == found
      }
    }
  }
}

test "a bad row is refused" {
  expect problem("{header}A|1\n B|1\n  C|1\n B|1") == "5: \"B\" has the same path as line 3"
  expect problem("{header} |1") == "2: this line has no name"
  expect problem("{header}A 1")
    == "2: expected 1 cell after the name, each following a |, but found 0"
  expect problem("{header}A|1|")
    == "2: expected 1 cell after the name, each following a |, but found 2"
  expect problem("{header}A| -1") == "2: Jan: \"-1\" is negative, and a forecast can't be"
}

test "a second header isn't read as a line, though its periods are years" {
  expect problem("L / M | 2027\nRoad | 10\n  North | 9\nL / M | 2028\nKids | 5")
    == "4: this repeats the header on line 1, and a sheet can only have one"
}

const period_names: List<Text> = ["Jan | Feb", "2027 | 2028", "1 | 2", "2027.1 | 2027.2", "2029"]

test "a sheet that's pasted into another is refused at its header" {
  levels = each("Product", "Product / Region", "Family/Product/Region")
  outer = "{levels} | {period_names[each(0..period_names.size)]}"
  is_header = levels != "Product" or outer.contains("Jan")
  cells_typed = "| 1".repeat(outer.count("|"))
  lines: List<Text> = [outer, "A {cells_typed}", "B {cells_typed}"]
  for periods in period_names {
    for respelled in [copy levels, levels.replace("/", " /  "), "\u{feff}{levels}", "  {levels}"] {
      for at in 1..=lines.size {
        var joined = copy lines
        joined.insert(at, "{respelled} | {periods}")
        expect problem(joined.join("\n")).starts_with("{if is_header { at + 1 } else { 1 }}: ")
      }
    }
  }
}

test "a second header is refused, whichever of its letters are capitals" (capitals: u64) {
  levels = each(
    "Product",
    "Family / Product / Region",
    "Cat\u{e9}gorie / Gr\u{f6}\u{df}e",
    "Είδος / Регион",
  )
  var respelled = ""
  for at, char in unicode.nfd(levels).char_list() {
    is_capital = ((capitals >> at) & 1) == 1
    respelled.add(if is_capital { unicode.upper("{char}") } else { unicode.lower("{char}") })
  }

  refusal = "3: this repeats the header on line 1, and a sheet can only have one"
  expect problem("{levels} | Jan\nA | 1\n\u{feff}{respelled} | 2028") == refusal
  expect problem("{respelled} | Jan\nA | 1\n  {levels} | 2028") == refusal
}

test "case still tells other names apart" {
  expect shape("L / l | Jan | jan\nA | 1 | 1\n  B | 1 | 1\n  b | 1 | 1\na | 1 | 1")
    == "2:0:A 3:1:B 4:1:b 5:0:a"
  expect problem("L | Jan | Q1 = jan") == "1: Q1: there's no period called \"jan\""
}

test "a line may share part of the header" {
  expect shape("L / M | 1 | 2\nL | 1 | 2\n  M | 1 | 2\nL / N | 1 | 2\nL / M / N | 1 | 2")
    == "2:0:L 3:1:M 4:0:L / N 5:0:L / M / N"
}

test "a first line that has a lock isn't taken for the header" {
  expect problem("Bikes | 90 | 100!\nHelmets | 50 | 60")
    .starts_with("1: the header seems to be missing")
  expect problem("Nuts / Bolts | 90 | 100!\nHelmets | 50 | 60")
    == "1: \"100!\" is a locked figure, but the sheet should begin with a header that names the periods"
}

test "a header of one level is refused if any period reads as a figure" {
  figure = each("100", "0", "007", "12.5", "100!", "1 !", "9".repeat(30))
  periods =
    each("{figure}", "Jan | {figure}", "{figure} | Feb", "| {figure}", "{figure} | {figure}")
  expect problem("// plan\nBikes | {periods}").starts_with("2: the header seems to be missing")
}

test "a header is accepted if it has more levels, or if no period reads as a figure" {
  expect problem(each("Product / Region | 2027", "Nuts / Bolts | 100 | 12.5")) == "none"
  expect problem("Product | {each("FY2027", "2027-01", "2027/01", "1.1.2027", "Q1 | Q2")}")
    == "none"
}

test "a bad header is refused" {
  expect problem("// nothing\n").starts_with("1: the sheet is empty")
  expect problem("\nProduct Jan")
    .starts_with("2: the header should name the levels and the periods")
  expect problem("Product / | Jan") == "1: a level in the header has no name"
  expect problem("Product | Jan |") == "1: a period in the header has no name"
  expect problem("Product | Jan | Jan") == "1: there are two periods called \"Jan\""
}

test "what isn't plain text is refused" {
  expect problem("{header}// old\rA|1") == "2: there's a control character, U+000d"
  expect problem(concat([header, "A|1\n", [0xe9], "|1"])) == "3: this isn't UTF-8 text"
}
