import ./sheets
import ./spreading

const header = "A / B / C | Jan | Feb | Q1 = Jan + Feb | Apr | H1 = Q1 + Apr\n"

// Lists the locks behind the first line's conflict in a total, as "B Q1, C H1 in Jan Feb".
fn blamed(rows: Str) -> Text {
  text = header + rows
  sheet = sheets.parse(text)
  lines = spreading.spread_sheet(sheet)
  first = lines[0].conflicts.entry_list()[0]
  named = locks_behind(sheet, lines, first.key, first.value).map(lock => {
    shared = lock.some_shares.map(share => " {sheet.periods[share.period]}").join("")
    name = "{sheet.rows[lock.row].name} {sheet.periods[lock.period]}"
    if shared.is_empty() { name } else { "{name} in{shared}" }
  })

  named.join(", ")
}

test "the locks in a total are named, on its own line and under it" {
  expect blamed("A | 6! | | 10 | |\n B | 6! | | | 1! |\n  C | | 5! | | |") == "A Jan, C Feb"
}

test "locks of 0 are only named if the locks fall short" {
  expect blamed("A | 0! | 6! | 5! | |") == "A Feb"
  expect blamed("A | 0! | 4! | 5! | |") == "A Jan, A Feb"
}

test "a locked total is named in place of its shares, and of the locks in it" {
  expect blamed("A | | | | | 9\n B | 2! | | 5! | | 10!\n  C | | 1! | | |\n  D | | | | |") == "B H1"
  expect blamed("A | | | 4 | |\n B | 2! | | 5! | | 10!") == "B Q1"
}

test "a conflict may count only some of a locked total's shares" {
  expect blamed("A | | | 4 | |\n B | 1 | 1 | | 1 | 9!") == "B H1 in Jan Feb"

  // The share that it doesn't count is 0, but another spread could have given it more.
  expect blamed("A | | | 4 | |\n B | 1 | 1 | | 0 | 9!") == "B H1 in Jan Feb"
}

test "a lock on a line between hides one of the shares" {
  expect blamed("A | | | 105 | |\n B | 60! | | | |\n  C | 1 | 1 | 100! | |\n  D | | | | |")
    == "B Jan, C Q1 in Feb"
}

test "a share of 0 doesn't help to overshoot" {
  expect blamed("A | | | 4 | |\n B | 0 | 0 | | 1 | 9!\n C | 5! | | | |") == "C Jan"
}

test "all of a total's shares are the total less the locks beside them" {
  expect blamed("A | | | 4 | |\n B | | | | 0! | 9!") == "B Apr, B H1"
  expect blamed("A | | | 4 | |\n B | | | | | 9!\n  C | | | | 3! |") == "B H1, C Apr"
}

test "those locks may be only some of another total's shares" {
  rows = "A | | | 4 | |\n B | | | | | 9!\n  C | 1 | 1 | | 1 | 3!\n  D | | | | 0! |"
  expect blamed(rows) == "B H1, C H1 in Apr, D Apr"
}
