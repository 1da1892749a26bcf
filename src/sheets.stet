// Parses the text of a sheet: a header, and then an indented line for each row.
import unicode
import ./cells { Cell }

pub data Sheet { header_line: Size, levels: List<Str>, periods: List<Str>, rows: List<Row> }

// Rows are in the sheet's order, so a row's children follow it, one level deeper.
pub data Row { line: Size, depth: Size, name: Str, cells: List<Cell> }

pub data BadSheet { line: Size, message: Text }

const indent_bytes = ascii_set(" \t")

pub fn parse(bytes: [u8]) -> Sheet fails BadSheet {
  lines = content_lines(bytes)
  (header_line, header) = lines.first() else fail BadSheet {
    line: 1,
    message: "the sheet is empty; it should begin with a header such as Product / Region | Jan | Feb",
  }

  var sheet = parse_header(header_line, header), outline = Outline {}
  for (line, text) in lines[1..] {
    indent_size = text.bytes.skip(0, indent_bytes)
    (name, row_cells) = parse_fields(line, text[indent_size..], sheet.periods)
    depth = outline.place(line, text[..indent_size], name)
    if depth >= sheet.levels.size {
      fail BadSheet {
        line,
        message: "\"{name}\" is indented below {sheet.levels[depth - 1]}, the header's last level",
      }
    }

    sheet.rows.push(Row { line, depth, name, cells: row_cells })
  }

  sheet
}

// Returns each line that isn't blank or a comment, with its number.
fn content_lines(bytes: [u8]) -> List<(Size, Str)> {
  text = bytes.utf8() else {
    lines_before = bytes.split('\n').list().find_where(line => line.utf8() is none)
      else panic("a line break is never part of another character")
    fail BadSheet { line: lines_before + 1, message: "this isn't UTF-8 text" }
  }

  var lines = List<(Size, Str)>()
  for index, line in text.lines() {
    // An editor may show some of these as line breaks, which would hide the rows after them.
    for char in line.chars {
      if Int(char) is 0..=8 | 10..=31 | 0x7f..=0x9f | 0x2028 | 0x2029 {
        fail BadSheet {
          line: index + 1,
          message: "there's a control character, U+{Int(char).hex(4)}",
        }
      }
    }

    trimmed = unicode.trim(line)
    if not trimmed.is_empty() and not trimmed.starts_with("//") { lines.push((index + 1, line)) }
  }

  lines
}

fn parse_header(line: Size, text: Str) -> Sheet {
  (levels, some(periods)) = text.cut('|') else fail BadSheet {
    line,
    message: "the header should name the levels and the periods, as in Product / Region | Jan | Feb",
  }

  Sheet {
    header_line: line,
    levels: parse_names(line, levels, '/', "level"),
    periods: parse_names(line, periods, '|', "period"),
    rows: [],
  }
}

fn parse_names(line: Size, text: Str, separator: u8, kind: Str) -> List<Str> {
  from text

  var names = List<Str>(), seen = Set<Text>()
  for field in text.split(separator) {
    name = unicode.trim(field)
    if name.is_empty() {
      fail BadSheet { line, message: "a {kind} in the header has no name" }
    }

    if seen.has(name) {
      fail BadSheet { line, message: "there are two {kind}s called \"{name}\"" }
    }

    seen.add(name)
    names.push(name)
  }

  names
}

// Parses what follows a line's indentation into its name and its cells.
fn parse_fields(line: Size, text: Str, periods: [Str]) -> (Str, List<Cell>) {
  from text

  fields = text.split('|').list()
  name = unicode.trim(fields[0])
  if name.is_empty() { fail BadSheet { line, message: "this line has no name" } }

  if looks_indented(text) {
    fail BadSheet { line, message: "indent with plain spaces or tabs only" }
  }

  if fields.size - 1 != periods.size {
    expected = periods.size.with_noun("cell", "cells")
    fail BadSheet {
      line,
      message: "expected {expected} after the name, each following a |, but found {fields.size - 1}",
    }
  }

  var row_cells = List<Cell>()
  for i, field in fields[1..] {
    cell = cells.parse(field) catch problem {
      fail BadSheet { line, message: "{periods[i]}: \"{unicode.trim(field)}\" {problem.message}" }
    }

    row_cells.push(cell)
  }

  (name, row_cells)
}

// A no-break space looks like indentation, and so does a space after an invisible character.
// Ignoring either would put the line under the wrong parent.
fn looks_indented(text: Str) -> Bool {
  for char in text.chars {
    if not unicode.is_default_ignorable(char) { return char.is_space() }
  }

  false
}

// Works out each line's depth from the lines above it.
type Outline {
  // How each level is indented. That's the same all through a sheet, so a stray space is noticed.
  indents: List<Text> = [""],
  // For each level down to the last line's, the names under the current parent and their lines.
  siblings: List<Map<Text, Size>> = [],
}

fn Outline.place(edit self, line: Size, indent: Str, name: Str) -> Size {
  if indent.starts_with(@indents[@indents.size - 1]) { @indents.push_unique(indent) }
  depth = @indents.find(indent) else fail BadSheet {
    line,
    message: "\"{name}\" isn't indented like any level above it; check its spaces and tabs",
  }

  if depth > @siblings.size {
    fail BadSheet { line, message: "\"{name}\" is indented too far, so it has no parent" }
  }

  @siblings.truncate(depth + 1)
  if depth == @siblings.size { @siblings.push(Map()) }
  if @siblings[depth].get(name) is some(earlier) {
    fail BadSheet { line, message: "\"{name}\" has the same path as line {earlier}" }
  }

  @siblings[depth][name] = line
  depth
}
