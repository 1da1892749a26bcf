// Parses the text of a sheet: a header, and then an indented line for each row.
import unicode
import ./cells { Cell }
import ./looks
import ./totals { Totals }

pub type Sheet {
  pub readonly header_line: Size,
  pub readonly levels: List<Str>,
  pub readonly periods: List<Str>,
  pub readonly totals: Totals,
  pub readonly rows: List<Row>,
}
  claim is_outline(@rows) and @totals.parts.size == @periods.size
  claim every row in @rows { row.depth < @levels.size and has_cells(row, @periods.size) }

// Rows are in the sheet's order, so a row's children follow it, one level deeper.
pub data Row { line: Size, depth: Size, name: Str, cells: List<Cell> }

pub data BadSheet { line: Size, message: Text }

const indent_bytes = ascii_set(" \t")

pub fn Sheet.is_parent(self, row: Size) -> Bool {
  @rows.get(row + 1) is some(next) and next.depth > @rows[row].depth
}

// No row skips a level.
pub spec fn is_outline(rows: [Row]) -> Bool {
  every i, row in rows {
    row.depth <= if i == 0 { 0 } else { rows[i - 1].depth + 1 }
  }
}

pub spec fn has_cells(row: Row, count: Int) -> Bool {
  row.cells.size == count and every cell in row.cells { cells.is_valid(cell) }
}

spec fn has_content(line: Str) -> Bool {
  unicode.trim(line).size > 0 and not unicode.trim(line).starts_with("//")
}

spec fn content_numbers(lines: [Str]) -> [Int] {
  range_list(1, lines.size + 1)
    .filter(number => lines.get(number - 1) is some(line) and has_content(line))
}

spec fn indent_of(line: [u8]) -> Int { line.skip(0, indent_bytes) }

// These are the text's fields between the bars.
spec fn are_fields_of(text: Str, name: Str, row_cells: [Cell]) -> Bool {
  fields = text.parts('|')
  fields.size == row_cells.size + 1
    and name == unicode.trim(fields[0])
    and every i, cell in row_cells {
      is_utf8(fields[i + 1]) and cells.is_typed_as(cell, fields[i + 1])
    }
}

// After the header, each line that isn't blank or a comment is one row, with its name and cells.
// One row is deeper than another exactly if it's indented further.
spec fn is_read_from(lines: [Str], sheet: Sheet) -> Bool {
  [sheet.header_line] + sheet.rows.map(row => row.line) == content_numbers(lines)
    and (every row in sheet.rows { 1 <= row.line <= lines.size })
    and every row in sheet.rows {
      line = lines[row.line - 1]
      are_fields_of(line[indent_of(line)..], row.name, row.cells) and every other in sheet.rows {
        (row.depth > other.depth) == (indent_of(line) > indent_of(lines[other.line - 1]))
      }
    }
}

pub fn parse(bytes: [u8]) -> Sheet fails BadSheet {
  claim if succeeds {
    bytes.utf8() is some(whole) and is_read_from(whole.lines(), result)
  }

  lines = content_lines(bytes)
  (header_line, header) = lines.first() else fail BadSheet {
    line: 1,
    message: "the sheet is empty; it should begin with a header such as Product / Region | Jan | Feb",
  }

  (levels, periods, period_totals) = parse_header(header_line, header)
  var rows = List<Row>(), outline = Outline {}
  for done, (line, text) in lines[1..] {
    invariant rows.size == done and is_outline(rows)
    invariant outline.siblings.size == if done == 0 { 0 } else { rows[done - 1].depth + 1 }
    invariant every i, row in rows {
      (number, typed) = lines[i + 1]
      row.line == number
        and are_fields_of(typed[indent_of(typed)..], row.name, row.cells)
        and row.depth < outline.indents.size
        and outline.indents[row.depth].size == indent_of(typed)
    }

    if names_levels(text.cut('|').0, levels) {
      fail BadSheet {
        line,
        message: "this repeats the header on line {header_line}, and a sheet can only have one",
      }
    }

    indent_size = text.bytes.skip(0, indent_bytes)
    (name, row_cells) = parse_fields(line, text[indent_size..], periods)
    depth = outline.place(line, text[..indent_size], name)
    if depth >= levels.size {
      fail BadSheet {
        line,
        message: "\"{name}\" is indented below {levels[depth - 1]}, the header's last level",
      }
    }

    rows.push(Row { line, depth, name, cells: row_cells })
  }

  prove [header_line] + rows.map(row => row.line) == lines.map(line => line.0)
  Sheet { header_line, levels, periods, totals: period_totals, rows }
}

// Returns each line that isn't blank or a comment, with its number.
fn content_lines(bytes: [u8]) -> List<(Size, Str)> {
  claim if succeeds {
    bytes.utf8() is some(whole)
      and result.map(line => line.0) == content_numbers(whole.lines())
      and every line in result { whole.lines().get(line.0 - 1) == line.1 }
  }

  text = bytes.utf8() else {
    lines_before = bytes.split('\n').list().find_where(line => line.utf8() is none)
      else panic("a line break is never part of another character")
    fail BadSheet { line: lines_before + 1, message: "this isn't UTF-8 text" }
  }

  var lines = List<(Size, Str)>()
  for index, line in text.lines() {
    invariant lines.map(each => each.0) == range_list(1, index + 1)
      .filter(number => text.lines().get(number - 1) is some(each) and has_content(each))
    invariant every each in lines { text.lines().get(each.0 - 1) == each.1 }

    // An editor may show some of these as line breaks, which would hide the rows after them.
    for char in line.chars {
      if Int(char) is 0..=8 | 10..=31 | 0x7f..=0x9f | 0x2028 | 0x2029 {
        fail BadSheet {
          line: index + 1,
          message: "there's a control character, U+{Int(char).hex(4)}",
        }
      }
    }

    trimmed = unicode.trim(line)
    if not trimmed.is_empty() and not trimmed.starts_with("//") { lines.push((index + 1, line)) }
  }

  lines
}

// Returns the names of the levels and of the periods, and which periods are totals.
fn parse_header(line: Size, text: Str) -> (List<Str>, List<Str>, Totals) {
  claim if succeeds { result.2.parts.size == result.1.size }

  (levels, some(periods)) = text.cut('|') else fail BadSheet {
    line,
    message: "the header should name the levels and the periods, as in Product / Region | Jan | Feb",
  }

  // A plain figure may be a period, such as 2027, but only after several levels, since one level
  // looks just like a line's name. A locked figure never may.
  has_one_level = not levels.contains("/")
  for period in looks.as_seen(periods).split('|') {
    cell = cells.parse(period) catch _ { continue }
    if has_one_level and not cell.text.is_empty() {
      fail BadSheet {
        line,
        message: "the header seems to be missing, since \"{cell.text}\" reads as a figure; begin with "
          + "one such as Product | Jan, or Product / Region | 2027",
      }
    }

    if cell.is_locked {
      fail BadSheet {
        line,
        message: "\"{cell.text}!\" is a locked figure, but the sheet should begin with a header that "
          + "names the periods",
      }
    }
  }

  level_names = parse_names(line, levels.split('/').list(), "level")
  fields = periods.split('|').list()
  period_names = parse_names(line, fields.map(field => field.cut('=').0), "period")
  formulas = fields.map(field => field.cut('=').1)
  period_totals = totals.parse(period_names, formulas) catch e {
    fail BadSheet { line, message: e.message }
  }

  (level_names, period_names, period_totals)
}

fn parse_names(line: Size, fields: [Str], kind: Str) -> List<Str> {
  from fields

  var names = List<Str>(), seen = Set<Text>()
  for field in fields {
    name = unicode.trim(field)
    key = looks.name_key(name)
    if key.is_empty() {
      fail BadSheet { line, message: "a {kind} in the header has no name" }
    }

    if seen.has(key) {
      fail BadSheet { line, message: "there are two {kind}s called \"{name}\"" }
    }

    seen.add(key)
    names.push(name)
  }

  names
}

// Periods such as 2027 look like figures, so it's only by its levels that a second header shows.
fn names_levels(text: Str, levels: [Str]) -> Bool {
  text.count("/") + 1 == levels.size
    and text.split('/').map(name => looks.caseless_key(name))
      == levels.map(level => looks.caseless_key(level))
}

// Parses what follows a line's indentation into its name and its cells.
fn parse_fields(line: Size, text: Str, periods: [Str]) -> (Str, List<Cell>) {
  from text
  claim if succeeds { are_fields_of(text, result.0, result.1) }
  claim if succeeds {
    result.1.size == periods.size and every cell in result.1 { cells.is_valid(cell) }
  }

  fields = text.split('|').list()
  check_name(line, fields[0])
  if fields.size - 1 != periods.size {
    expected = periods.size.with_noun("cell", "cells")
    fail BadSheet {
      line,
      message: "expected {expected} after the name, each following a |, but found {fields.size - 1}",
    }
  }

  var row_cells = List<Cell>()
  for i, field in fields[1..] {
    cell = cells.parse(field) catch problem {
      fail BadSheet { line, message: "{periods[i]}: \"{unicode.trim(field)}\" {problem.message}" }
    }

    row_cells.push(cell)
  }

  (unicode.trim(fields[0]), row_cells)
}

// Refuses a name that a person would take for nothing at all, for more indentation or for a
// comment.
fn check_name(line: Size, typed: Str) {
  seen = looks.as_seen(typed)
  if seen.is_blank() { fail BadSheet { line, message: "this line has no name" } }
  if seen.starts_with(" ") {
    fail BadSheet { line, message: "indent with plain spaces or tabs only" }
  }

  if seen.starts_with("//") {
    fail BadSheet {
      line,
      message: "there's an invisible character in or before the //; retype it to make this a comment",
    }
  }
}

// Works out each line's depth from the lines above it.
type Outline {
  // How each level is indented. That's the same all through a sheet, so a stray space is noticed.
  indents: List<Text> = [""],
  // For each level down to the last line's, the line of each name's key under the current parent.
  siblings: List<Map<Text, Size>> = [],
}
  claim every deeper in 0..@indents.size {
    every level in 0..deeper { @indents[level].size < @indents[deeper].size }
  }

fn Outline.place(edit self, line: Size, indent: Str, name: Str) -> Size {
  claim (old @indents).is_prefix_of(@indents)
  claim if succeeds { result < @indents.size and @indents[result] == indent }
  claim if succeeds {
    result <= (old @siblings).size and @siblings.size == result + 1
  }

  if indent.starts_with(@indents[@indents.size - 1]) { @indents.push_unique(indent) }
  depth = @indents.find(indent) else fail BadSheet {
    line,
    message: "\"{name}\" isn't indented like any level above it; check its spaces and tabs",
  }

  if depth > @siblings.size {
    fail BadSheet { line, message: "\"{name}\" is indented too far, so it has no parent" }
  }

  @siblings.truncate(depth + 1)
  if depth == @siblings.size { @siblings.push(Map()) }
  key = looks.name_key(name)
  if @siblings[depth].get(key) is some(earlier) {
    fail BadSheet { line, message: "\"{name}\" has the same path as line {earlier}" }
  }

  @siblings[depth][key] = line
  depth
}
