// Names are told apart by how they look, wherever in a sheet they are.
import ./flat_rows
import ./sheets

// A sheet for each place where two names have to differ.
fn sheets_naming(first: Str, second: Str) -> List<Text> {
  [
    "L | Jan\n{first} | 1\n{second} | 1",
    "L / M | Jan\nA | 2\n  {first} | 1\n  {second} | 1",
    "{first} / {second} | Jan",
    "L | {first} | {second}",
  ]
}

fn is_accepted(text: Str) -> Bool {
  flat_rows.check_levels(sheets.parse(text)) catch _ { return false }
  true
}

test "names that look the same never pass for different ones" {
  accents = ["\u{1ec7}", "e\u{323}\u{302}", "e\u{302}\u{323}", "\u{ea}\u{200b}\u{323}"]
  space = each(" ", "\t", "\u{a0}", "\u{202f}", "\u{2800}")
  hidden = each("", "\u{ad}", "\u{200b}", "\u{200e}", "\u{feff}")
  for accent in accents {
    respelled = "{hidden}Vi{accent}t{space}N{hidden}am{space}{hidden}"
    for text in sheets_naming("Vi\u{1ec7}t Nam", respelled) { expect not is_accepted(text) }
    for text in sheets_naming(respelled, "Vi\u{1ec7}t Nam") { expect not is_accepted(text) }
  }

  expect not is_accepted("{hidden}per{hidden}iod{space} | Jan")
}

test "names that look different are accepted" {
  other = each("Quebec 2", "qu\u{e9}bec 2", "Qu\u{e9}bec2", "Qu\u{e9}bec \u{b2}")
  for text in sheets_naming("Qu\u{e9}bec 2", other) { expect is_accepted(text) }
}
