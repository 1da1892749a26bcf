// Compares all that the program prints for generated sheets with what the plain models say.
import server/scenarios { CommandResult, run_command }
import ../grid_makers { GridLines, Layout, Position, blurred, from_lines, squeezed_grid }
import ../grid_model { Grid }
import ../main { with_tool }
import ../model { Lines, Periods, Plan }

// Any value of --places.
type Places = Int where 0 <= it <= 9

fn expect_as_modeled(model: Plan, args: Str = "") {
  run = run_command(args, input: model.sheet())
  report = model.report()
  if report.is_empty() {
    expect run == CommandResult { stdout: model.rows(), stderr: model.warnings() }
  } else {
    stderr = "reconcile: the locks can't all be kept, so there are no rows\n{report}"
    expect run == CommandResult { exit_code: 1, stderr }
  }
}

test "the rows and warnings, or the conflicts, match a plain model's" (
  lines: Lines,
  periods: Periods,
) with scenarios {
  with_tool(() => {
    expect_as_modeled(Plan(lines, periods))

    // One conflict hides every period's rows, so each period is tried alone too.
    for period in Plan(lines, periods).periods { expect_as_modeled(Plan { periods: [period] }) }
  })
}

test "with --places, they match the model's for the rounded figures, unless a lock would change" (
  lines: Lines,
  periods: Periods,
) with scenarios {
  with_tool(
    () => for i, typed in Plan(lines, periods).periods {
      // With more places than these, the figures would outgrow the model's search.
      for places in 0..=periods[i] {
        plan_of_one = Plan { periods: [typed.rounded(places)] }
        locks = typed.rounded_locks(places)
        if locks.is_empty() {
          expect_as_modeled(plan_of_one, args: "--places {places}")
        } else {
          expect run_command("--places {places}", input: plan_of_one.sheet()) == CommandResult {
            exit_code: 2,
            stderr: "reconcile: --places would change a locked figure, so there are no rows\n{locks}"
              + "retype or unlock each of those, or choose more places\n",
          }
        }
      }
    }
  )
}

fn expect_grid_as_modeled(typed: Grid, args: Str = "") {
  var model = copy typed
  clashes = model.reconcile()
  with_tool(() => {
    run = run_command(args, input: typed.sheet())
    some(clash) = clashes.first() else {
      stderr = typed.warnings() + typed.move_warnings(model)
      expect run == CommandResult { stdout: model.rows(), stderr }
      return
    }

    // A clash that counts part of a locked total may exit with either. forecast.tests checks those.
    expect run.stdout == "" and run.exit_code is 1 | 2
    if clashes.size == 1 and model.counts_whole_totals(clash) {
      expect run.exit_code == 1
      expect run.stderr.contains("\nline {clash.row + 2}: P{clash.period}: r{clash.row} ")
    }
  })
}

test "with totals, the rows and warnings match a plain model's, and so does the first clash" (
  layout: Layout,
  lines: GridLines,
  tenths: Position?,
) with scenarios {
  expect_grid_as_modeled(from_lines(layout, lines, tenths))
}

test "with totals and --places, they match the model's for the rounded figures" (
  layout: Layout,
  lines: GridLines,
  places: Places,
  seed: u64,
) with scenarios {
  expect_grid_as_modeled(
    blurred(from_lines(layout, lines), places, seed),
    args: "--places {places}",
  )
}

test "where locks squeeze small figures, just those that the model names are warned of" (
  places: Places,
  seed: u64,
) with scenarios {
  expect_grid_as_modeled(blurred(squeezed_grid(seed), places, seed), args: "--places {places}")
}
