// Decimal places, with and without --places.
import server/scenarios { CommandResult, run_command, write_file }
import ../main { expect_run, with_tool }

test "without --places, one fraction puts its whole period in fractions" with scenarios {
  input = """
    Product / Region | Jan
    Road | 100.4
      North | 33.33
      South | 33.33
      West | 33.34
    """
  stdout = """
    Product,Region,period,kind,figure,original,locked
    Road,,Jan,total,100.40,100.4,no
    Road,North,Jan,detail,33.46,33.33,no
    Road,South,Jan,detail,33.46,33.33,no
    Road,West,Jan,detail,33.48,33.34,no

    """
  expect_run(input, CommandResult { stdout })
}

test "with --places, a top-level figure is kept as rounded, and shared in those units"
    with scenarios {
  input = """
    Product / Region | Jan
    Road | 100.4
      North | 33.33
      South | 33.33
      West | 33.34
    """
  stdout = """
    Product,Region,period,kind,figure,original,locked
    Road,,Jan,total,100,100.4,no
    Road,North,Jan,detail,34,33.33,no
    Road,South,Jan,detail,33,33.33,no
    Road,West,Jan,detail,33,33.34,no

    """
  expect_run(input, CommandResult { stdout }, args: "--places 0")
}

test "figures are rounded before they're added up, with halves going up" with scenarios {
  input = """
    Product / Region | Jan | Feb
    Road | | 19.5
      North | 2.5 | 9.5
      South | 1.49 | 9.99
      West | 0.499 | 0.4
    """
  stdout = """
    Product,Region,period,kind,figure,original,locked
    Road,,Jan,total,4,,no
    Road,,Feb,total,20,19.5,no
    Road,North,Jan,detail,3,2.5,no
    Road,North,Feb,detail,10,9.5,no
    Road,South,Jan,detail,1,1.49,no
    Road,South,Feb,detail,10,9.99,no
    Road,West,Jan,detail,0,0.499,no
    Road,West,Feb,detail,0,0.4,no

    """
  with_tool(() => {
    write_file("plan.txt", input)
    expect run_command("--places 0 plan.txt") == CommandResult { stdout }
  })
}

test "--places may be more than the sheet has" with scenarios {
  input = """
    Product / Region | Jan
    Road | 100
      North | 33
      South | 33
      West | 33
    """
  stdout = """
    Product,Region,period,kind,figure,original,locked
    Road,,Jan,total,100.0,100,no
    Road,North,Jan,detail,33.4,33,no
    Road,South,Jan,detail,33.3,33,no
    Road,West,Jan,detail,33.3,33,no

    """
  expect_run(input, CommandResult { stdout }, args: "--places 1")
}

test "totals are spread in the chosen places" with scenarios {
  input = """
    Product / Region | Jan | Feb | Q1 = Jan + Feb
    Road | 100.2 | 99.7 | 213.6
      North | 60.4 | 60! |
      South | 39.8 | 39.7 |
    """
  stdout = """
    Product,Region,period,kind,figure,original,locked
    Road,,Jan,total,110,100.2,no
    Road,,Feb,total,104,99.7,no
    Road,,Q1,total,214,213.6,no
    Road,North,Jan,detail,66,60.4,no
    Road,North,Feb,detail,60,60,yes
    Road,North,Q1,total,126,,no
    Road,South,Jan,detail,44,39.8,no
    Road,South,Feb,detail,44,39.7,no
    Road,South,Q1,total,88,,no

    """
  expect_run(input, CommandResult { stdout }, args: "--places 0")
}

test "--places takes a whole number from 0 to 9, and nothing else" with scenarios {
  with_tool(() => {
    for places in ["10", "-1", "1.5", "2.0", "two", "99999999999999999999", ""] {
      run = run_command("plan --places {places}")
      expect run.exit_code == 2 and run.stdout == "" and run.stderr.contains("--places")
    }

    expect run_command("plan --places 9").stdout.contains("Bikes,,,Jan,total,100.000000000,100,no")
    expect run_command("--help").stdout.contains("--places N")
  })
}

test "a lock is never rounded: each one that would be is named, and there are no rows"
    with scenarios {
  input = """
    Product / Region | Jan | Feb | Q1 = Jan + Feb
    Road | 100 | 1 |
      North | 33.33! | 5! | 80.5!
      South | 60.0! | 0.001! |
    """
  stderr = """
    reconcile: --places would change a locked figure, so there are no rows
    line 3: Jan: North is locked at 33.33
    line 3: Q1: North is locked at 80.5
    line 4: Feb: South is locked at 0.001
    retype or unlock each of those, or choose more places

    """
  expect_run(input, CommandResult { exit_code: 2, stderr }, args: "--places 0")
}

test "a lock that no --places can hold isn't told to choose more" with scenarios {
  input = "Product / Region | Jan\nRoad | 1200.3\n  North | 1200\n  South | 0.30000000000000004!\n"
  stderr = """
    reconcile: --places would change a locked figure, so there are no rows
    line 4: Jan: South is locked at 0.30000000000000004
    retype or unlock each of those; --places can't go above 9

    """
  expect_run(input, CommandResult { exit_code: 2, stderr }, args: "--places 2")
}

// A lock's decimals are some zeros, a 1, and some more zeros.
type Zeros = Int where 0 <= it <= 11
type LockZeros = List<(Zeros, Zeros)> where 1 <= it.size <= 3

test "more places are advised exactly if some --places gets rows" (locks: LockZeros)
    with scenarios {
  var input = "L | Jan"
  for row, (before, after) in locks {
    input.add("\nr{row} | 0.{"0".repeat(before)}1{"0".repeat(after)}!")
  }

  with_tool(() => {
    runs = List.filled_by(13, places => run_command("--places {places}", input: input))
    advice = if runs.any(run => run.exit_code == 0) {
      "retype or unlock each of those, or choose more places"
    } else {
      "retype or unlock each of those; --places can't go above 9"
    }

    expect runs[0].exit_code == 2
    for run in runs[..10] {
      expect run.exit_code == 0 or run.stderr.ends_with("\n{advice}\n")
    }
  })
}

test "a lock that rounding wouldn't change is spelled as it was typed" with scenarios {
  input = "L / M | Jan\nA | 100.04\n  B | 60.500!\n  C | 7!\n  D | 32.44"
  stdout = """
    L,M,period,kind,figure,original,locked
    A,,Jan,total,100.0,100.04,no
    A,B,Jan,detail,60.500,60.500,yes
    A,C,Jan,detail,7,7,yes
    A,D,Jan,detail,32.5,32.44,no

    """
  expect_run(input, CommandResult { stdout }, args: "--places 1")
}

test "a lock's zeros are kept with --places 0, but any other decimal refuses it" with scenarios {
  input = "Product / Region | Jan\nRoad | 100.4\n  North | 33.00!\n  South | 65.5\n"
  stdout = """
    Product,Region,period,kind,figure,original,locked
    Road,,Jan,total,100,100.4,no
    Road,North,Jan,detail,33.00,33.00,yes
    Road,South,Jan,detail,67,65.5,no

    """
  rounded = "Product / Region | Jan\nRoad | 100\n  North | 33.33!\n  South | 66.67\n"
  stderr = """
    reconcile: --places would change a locked figure, so there are no rows
    line 3: Jan: North is locked at 33.33
    retype or unlock each of those, or choose more places

    """
  with_tool(() => {
    expect run_command("--places 0", input: input) == CommandResult { stdout }
    expect run_command("--places 0", input: rounded) == CommandResult { exit_code: 2, stderr }
  })
}

test "it's the rounded top-level figure that the locks have to meet" with scenarios {
  with_tool(() => {
    expect run_command("--places 0", input: "L / M | Jan\nA | 9.5\n  B | 10!").exit_code == 0
    run = run_command("--places 0", input: "L / M | Jan\nA | 9.49\n  B | 10!")
    expect run.exit_code == 1
      and run.stderr.lines()[1..] == [
        "line 2: Jan: A has a top-level figure of 9.49, but the locks under it already come to 10",
        "  line 3: B is locked at 10",
      ]
  })
}
