// Gives sheets that were cut short or damaged straight to the parser, and to what follows it.
import tasks
import ./flat_rows
import ./forecast
import ./main { plan }
import ./model { Lines, Periods, Plan }
import ./sheets

test "any excerpt of a sheet is refused, or is read with all of its lines and locks" (
  lines: Lines,
  periods: Periods,
) {
  whole = Plan(lines, periods).sheet()
  typed = whole.lines()
  for start in 0..typed.size {
    for end in start + 1..=typed.size {
      text = typed[start..end].join("\n")
      sheet = sheets.parse(text) catch _ { continue }
      expect sheet.rows.size == end - max(start, 1)
      expect sheet.rows.sum(row => row.cells.count(cell => cell.is_locked)) == text.count("!")
    }
  }
}

// Changes one byte of a valid input, or truncates the input there.
test "damaged input doesn't hang or crash the program" (position: u16, new_byte: u8?) {
  var input = copy plan.bytes
  index = Int(position) % input.size
  if new_byte is some(byte) { input[index] = byte } else { input.truncate(index) }
  _ = tasks.isolated(limits: tasks.Limits { cpu: :total(1s), memory: 1 << 28 }, () => {
    sheet = sheets.parse(input) catch _ { return }
    columns = forecast.reconcile(sheet) catch _ { return }
    flat_rows.write(sheet, columns, _ => {})
  })
}
