// Locks that can't all be kept, and spreads that don't fit.
import server/scenarios { CommandResult, run_command }
import ../main { expect_run, plan, with_tool }

test "a conflict in a later period names its lines, and no period gets rows" with scenarios {
  stderr = """
    reconcile: the locks can't all be kept, so there are no rows
    line 2: Feb: Bikes has a top-level figure of 12.0, but the locks under it already come to 13.0
      line 5: South is locked at 13

    """
  with_tool(() => {
    expect run_command("", input: plan.replace("4!", "13!"))
      == CommandResult { exit_code: 1, stderr }
  })
}

test "a conflict names buried locks, but not one of 0" with scenarios {
  input = """
    Family / Product / Region | Jan
    Bikes | 100
      Road | 60
        North | 70!
        South | 0!
        West | 5
      Gravel | 40!
    """
  stderr = """
    reconcile: the locks can't all be kept, so there are no rows
    line 2: Jan: Bikes has a top-level figure of 100, but the locks under it already come to 110
      line 4: North is locked at 70
      line 7: Gravel is locked at 40

    """
  expect_run(input, CommandResult { exit_code: 1, stderr })
}

test "a total that its locks can't meet is a conflict, which names their lines and periods"
    with scenarios {
  input = """
    Product / Region | Jan | Feb | Q1 = Jan + Feb
    Road | 50 | 50 | 100
      North | 60! | 10 |
      South | 0 | 45! |
    """
  stderr = """
    reconcile: the locks can't all be kept, so there are no rows
    line 2: Q1: Road has a top-level figure of 100, but the locks in it already come to 105
      line 3: Jan: North is locked at 60
      line 4: Feb: South is locked at 45

    """
  expect_run(input, CommandResult { exit_code: 1, stderr })
}

test "a conflict names the locked total, and not its shares" with scenarios {
  input = """
    Product / Region | Jan | Feb | Q1 = Jan + Feb
    Road | 45 | 45 | 90
      North | 50 | 50 | 100!
      South | 5 | 5 |
    """
  stderr = """
    reconcile: the locks can't all be kept, so there are no rows
    line 2: Q1: Road has a top-level figure of 90, but the locks in it already come to 100
      line 3: Q1: North is locked at 100

    """
  expect_run(input, CommandResult { exit_code: 1, stderr })
}

test "a clash with all of a locked total's shares names the locks beside them too" with scenarios {
  input = """
    Product / Region | Jan | Feb | Q1 = Jan + Feb
    Road | | 40! |
      North | 30! | | 130!
    """
  stderr = """
    reconcile: the locks can't all be kept, so there are no rows
    line 2: Feb: Road is locked at 40, but the locks under it already come to 100
      line 3: Jan: North is locked at 30
      line 3: Q1: North is locked at 130

    """
  expect_run(input, CommandResult { exit_code: 1, stderr })
}

test "a clash with only some of a locked total's shares isn't called impossible" with scenarios {
  input = """
    Product / Region | Jan | Feb | Q1 = Jan + Feb
    Road | 40! | 100 |
      North | 50 | 50 | 100!
      South | 0 | 40 |
    """
  stderr = """
    reconcile: a locked total's spread doesn't fit, so there are no rows
    line 2: Jan: Road is locked at 40, but the locks under it already come to 50
      line 3: Q1: North is locked at 100, and its spread holds 50 in Jan
    another spread might fit, so lock those periods yourself

    """
  expect_run(input, CommandResult { exit_code: 2, stderr })
}
