// reconcile [--places N] [SHEET]
//
// Exits with 1 if the locks conflict, 2 if an option is wrong, the sheet can't be read, a lock
// would be rounded or a locked total's spread doesn't fit, and 3 if output was lost.
import cli
import io
import ./flat_rows
import ./forecast
import ./reading
import ./sheets
import ./warnings

// Turns an indented forecast sheet into flat CSV rows that add up. The sheet begins with a header
// such as "Product / Region | Jan | Feb". Each later line is a name and a figure for each period,
// such as "North | 33 | 50!", indented under the line that it belongs to. A ! locks a figure.
// A period such as "Q1 = Jan + Feb + Mar" is a total, and is made to add up to its parts.
data Options {
  sheet: cli.FileOrDash?,  // the sheet to read; standard input if it's left out or is -
  places: Places?,  // round all but the locks, and reconcile every period to N decimal places
}

Options is cli.Cli { sheet as "SHEET", places as "--places N" }

type Places = Int where 0 <= it <= reading.max_places

fn convert(input: [u8], places: Size?) {
  // No row is printed unless the whole sheet was reconciled.
  claim before io.with_stdout(_) { forecast.reconcile returned _ }
  claim never uses Stdout except [io.with_stdout]

  // Nor is a warning.
  claim before io.print_error(_) { forecast.reconcile returned _ }

  // The rows are those of the sheet that was read, and its figures follow the rules.
  claim before flat_rows.write(written, figures, _) {
    forecast.are_columns_of(written, figures) and forecast.have_places(written, places, figures)
  }

  claim before flat_rows.write(written, _, _) {
    any sheets.parse(bytes) returned parsed { bytes == input and written == parsed }
  }

  // Those same figures have been searched for warnings.
  claim before flat_rows.write(written, figures, _) {
    any warnings.find(searched, found_in) returned _ { searched == written and found_in == figures }
  }

  claim if succeeds {
    flat_rows.write.calls.size == 1 and flat_rows.write returned _
  }

  sheet = sheets.parse(input)
  flat_rows.check_levels(sheet)
  columns = forecast.reconcile(sheet, places)

  // The warnings come first, so that they're still given if the rows' reader stops early.
  found = warnings.find(sheet, columns)
  found.describe_each(sheet, columns, warning => io.print_error("reconcile: warning: {warning}"))
  io.with_stdout(add => flat_rows.write(sheet, columns, add))
}

fn report_error(exit_code: u8, message: Str) -> u8 {
  io.print_error("reconcile: {message}")
  exit_code
}

fn main() -> u8 {
  options = cli.read<Options>("reconcile") catch e { return cli.report(e) }
  input = io.reader_or_stdin(options.sheet?.path()).read_all() catch e {
    return report_error(2, "{e}")
  }

  convert(input, options.places) catch failure {
    return match failure {
      forecast.Irreconcilable(e) => {
        report_error(1, "the locks can't all be kept, so there are no rows\n{e.reports.join("\n")}")
      }
      forecast.Misfit(e) => {
        report_error(
          2,
          "a locked total's spread doesn't fit, so there are no rows\n{e.reports.join("\n")}\n"
            + "another spread might fit, so lock those periods yourself",
        )
      }
      reading.Unroundable(e) => {
        advice = if e.fits_max_places {
          "retype or unlock each of those, or choose more places"
        } else {
          "retype or unlock each of those; --places can't go above {reading.max_places}"
        }

        report_error(
          2,
          "--places would change a locked figure, so there are no rows\n{e.reports.join("\n")}\n"
            + advice,
        )
      }
      sheets.BadSheet(e) => report_error(2, "line {e.line}: {e.message}")
      io.Error(e) => report_error(3, "the output is incomplete: {e}")
    }
  }

  0
}
