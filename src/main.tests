// These tests run the real main on a simulated machine.
import server/scenarios { CommandResult, run_command, start_command, write_file }
import ./grid_makers { GridLines, Layout, Position, blurred, from_lines, squeezed_grid }
import ./grid_model { Grid }
import ./model { Lines, Periods, Plan }

pub const plan = """
  Family / Product / Region | Jan  | Feb
  Bikes                     | 100  | 12.0
    Road                    | 66   |
      North                 | 033! | 4.1
      South                 | 32   | 4!
    Gravel                  | 33   | 3.8
  """

const plan_rows = """
  Family,Product,Region,period,kind,figure,original,locked
  Bikes,,,Jan,total,100,100,no
  Bikes,,,Feb,total,12.0,12.0,no
  Bikes,Road,,Jan,total,67,66,no
  Bikes,Road,,Feb,total,8.2,,no
  Bikes,Road,North,Jan,detail,033,033,yes
  Bikes,Road,North,Feb,detail,4.2,4.1,no
  Bikes,Road,South,Jan,detail,34,32,no
  Bikes,Road,South,Feb,detail,4,4,yes
  Bikes,Gravel,,Jan,detail,33,33,no
  Bikes,Gravel,,Feb,detail,3.8,3.8,no

  """

fn with_tool(scene: fn()) {
  scenarios.run(main, autostart: false, files: [("plan", plan)], scene)
}

fn expect_run(input: Str, expected: CommandResult, args: Str = "") {
  with_tool(() => { expect run_command(args, input: input) == expected })
}

test "a sheet is read from a file or from standard input" with scenarios {
  with_tool(() => {
    expect run_command("plan") == CommandResult { stdout: plan_rows }
    expect run_command("", input: plan) == CommandResult { stdout: plan_rows }
    expect run_command("-", input: plan) == CommandResult { stdout: plan_rows }
  })
}

test "a byte-order mark, CR LF, comments and tabs are all read" with scenarios {
  input = "\u{feff}// plan\r\nProduct / Region | Jan\r\n\r\nRoad | 10\r\n\t// East | 9\r\n"
    + "\tNorth | 003!\r\n\tSouth | 6\r\n"
  stdout = """
    Product,Region,period,kind,figure,original,locked
    Road,,Jan,total,10,10,no
    Road,North,Jan,detail,003,003,yes
    Road,South,Jan,detail,7,6,no

    """
  expect_run(input, CommandResult { stdout }, args: "-")
}

test "a small cut doesn't wipe out a region that's beside a lock" with scenarios {
  input = """
    Family / Product / Region | Jan | Feb
    Bikes | 1970 | 2100
      Road | 1000 | 1000
        North | 990! | 990!
        South | 10 | 10
      Gravel | 1000 | 1000
        North | 500 | 500
        South | 500 | 500
    """
  stdout = """
    Family,Product,Region,period,kind,figure,original,locked
    Bikes,,,Jan,total,1970,1970,no
    Bikes,,,Feb,total,2100,2100,no
    Bikes,Road,,Jan,total,1000,1000,no
    Bikes,Road,,Feb,total,1001,1000,no
    Bikes,Road,North,Jan,detail,990,990,yes
    Bikes,Road,North,Feb,detail,990,990,yes
    Bikes,Road,South,Jan,detail,10,10,no
    Bikes,Road,South,Feb,detail,11,10,no
    Bikes,Gravel,,Jan,total,970,1000,no
    Bikes,Gravel,,Feb,total,1099,1000,no
    Bikes,Gravel,North,Jan,detail,485,500,no
    Bikes,Gravel,North,Feb,detail,550,500,no
    Bikes,Gravel,South,Jan,detail,485,500,no
    Bikes,Gravel,South,Feb,detail,549,500,no

    """
  expect_run(input, CommandResult { stdout })
}

test "a line whose locks use up its figure only shares if no sibling has a free part"
    with scenarios {
  input = """
    Family / Product / Region | Jan | Feb
    Bikes | 103 | 103
      Road | 48 | 48
        North | 50! | 50!
        South | 1 | 1
      Gravel | 50 | 50
        North | 50! | 40!
        South | 0 | 10
    """
  stdout = """
    Family,Product,Region,period,kind,figure,original,locked
    Bikes,,,Jan,total,103,103,no
    Bikes,,,Feb,total,103,103,no
    Bikes,Road,,Jan,total,52,48,no
    Bikes,Road,,Feb,total,50,48,no
    Bikes,Road,North,Jan,detail,50,50,yes
    Bikes,Road,North,Feb,detail,50,50,yes
    Bikes,Road,South,Jan,detail,2,1,no
    Bikes,Road,South,Feb,detail,0,1,no
    Bikes,Gravel,,Jan,total,51,50,no
    Bikes,Gravel,,Feb,total,53,50,no
    Bikes,Gravel,North,Jan,detail,50,50,yes
    Bikes,Gravel,North,Feb,detail,40,40,yes
    Bikes,Gravel,South,Jan,detail,1,0,no
    Bikes,Gravel,South,Feb,detail,13,10,no

    """
  stderr = "reconcile: warning: line 8: Feb: South is 10, but comes out as 13\n"
  expect_run(input, CommandResult { stdout, stderr })
}

test "a blank has a free part, and a line that holds only locks has none" with scenarios {
  input = """
    Family / Product / Region | Jan
    Bikes | 12.1
      Road |
        North | 7.0!
        South | 2
      Gravel | 2
      Kids | 1.1
        North | 1!
    """
  stdout = """
    Family,Product,Region,period,kind,figure,original,locked
    Bikes,,,Jan,total,12.1,12.1,no
    Bikes,Road,,Jan,total,9.1,,no
    Bikes,Road,North,Jan,detail,7.0,7.0,yes
    Bikes,Road,South,Jan,detail,2.1,2,no
    Bikes,Gravel,,Jan,detail,2.0,2,no
    Bikes,Kids,,Jan,total,1.0,1.1,no
    Bikes,Kids,North,Jan,detail,1,1,yes

    """
  expect_run(input, CommandResult { stdout })
}

test "a stray space is warned of, and the rows are still written" with scenarios {
  input = """
    Family / Product / Region | Jan
    Bikes | 100
      Road | 60
       Gravel | 40
    """
  stdout = """
    Family,Product,Region,period,kind,figure,original,locked
    Bikes,,,Jan,total,100,100,no
    Bikes,Road,,Jan,total,100,60,no
    Bikes,Road,Gravel,Jan,detail,100,40,no

    """
  stderr = """
    reconcile: warning: line 2: Jan: Bikes is 100, but the lines under it come to 60
    reconcile: warning: line 3: Jan: Road is 60, but the lines under it come to 40

    """
  expect_run(input, CommandResult { stdout, stderr })
}

test "a difference of just a tenth, or of just a unit for each child, isn't warned of"
    with scenarios {
  input = """
    Product / Region | 2027 | 2028 | 2029
    Road | 100 | 100 | 4
      North | 60 | 60 | 1
      South | 30 | 29 | 1
    """
  stdout = """
    Product,Region,period,kind,figure,original,locked
    Road,,2027,total,100,100,no
    Road,,2028,total,100,100,no
    Road,,2029,total,4,4,no
    Road,North,2027,detail,67,60,no
    Road,North,2028,detail,67,60,no
    Road,North,2029,detail,2,1,no
    Road,South,2027,detail,33,30,no
    Road,South,2028,detail,33,29,no
    Road,South,2029,detail,2,1,no

    """
  stderr = "reconcile: warning: line 2: 2028: Road is 100, but the lines under it come to 89\n"
  expect_run(input, CommandResult { stdout, stderr })
}

test "a warning spells the parent as typed, and the sum to its period's places" with scenarios {
  input =
    "L / M / N | Jan | Feb\nA | 010! | 9\n B | | 1\n  C | 2.50 | 1\n  D | 3 |\nE | 7.5 |\n F | 1 |"
  with_tool(() => {
    expect run_command("", input: input).stderr.lines() == [
      "reconcile: warning: line 2: Jan: A is 010, but the lines under it come to 5.50",
      "reconcile: warning: line 6: Jan: E is 7.5, but the lines under it come to 1.00",
      "reconcile: warning: line 2: Feb: A is 9, but the lines under it come to 1",
    ]
  })
}

test "a figure that a lock wipes out or revives is warned of" with scenarios {
  input = """
    Product / Region | Jan | Feb | Mar
    Road | 1000 | 100 | 100
      North | 1000! | 98! | 92!
      South | 90 | 0 | 0
    """
  stdout = """
    Product,Region,period,kind,figure,original,locked
    Road,,Jan,total,1000,1000,no
    Road,,Feb,total,100,100,no
    Road,,Mar,total,100,100,no
    Road,North,Jan,detail,1000,1000,yes
    Road,North,Feb,detail,98,98,yes
    Road,North,Mar,detail,92,92,yes
    Road,South,Jan,detail,0,90,no
    Road,South,Feb,detail,2,0,no
    Road,South,Mar,detail,8,0,no

    """
  stderr = """
    reconcile: warning: line 4: Jan: South is 90, but comes out as 0
    reconcile: warning: line 4: Mar: South is 0, but comes out as 8

    """
  expect_run(input, CommandResult { stdout, stderr })
}

test "a move is quoted as typed, after the gaps, and isn't warned of under one" with scenarios {
  input = """
    Family / Product / Region | Jan
    Bikes |
      Road | 1000
        North | 1000!
        South | 90.4
      Gravel | 150
        North | 60
        South | 40
      Kids | 100
        North | 97!
        South | 0
    """
  stdout = """
    Family,Product,Region,period,kind,figure,original,locked
    Bikes,,,Jan,total,1250,,no
    Bikes,Road,,Jan,total,1000,1000,no
    Bikes,Road,North,Jan,detail,1000,1000,yes
    Bikes,Road,South,Jan,detail,0,90.4,no
    Bikes,Gravel,,Jan,total,150,150,no
    Bikes,Gravel,North,Jan,detail,90,60,no
    Bikes,Gravel,South,Jan,detail,60,40,no
    Bikes,Kids,,Jan,total,100,100,no
    Bikes,Kids,North,Jan,detail,97,97,yes
    Bikes,Kids,South,Jan,detail,3,0,no

    """
  stderr = """
    reconcile: warning: line 6: Jan: Gravel is 150, but the lines under it come to 100
    reconcile: warning: line 5: Jan: South is 90.4, but comes out as 0
    reconcile: warning: line 11: Jan: South is 0, but comes out as 3

    """
  expect_run(input, CommandResult { stdout, stderr }, args: "--places 0")
}

test "a sheet that conflicts or is refused in a later period gets no warnings" with scenarios {
  (cell, exit_code) = each(("11!", 1), ("-1", 2), ("{Int.max_value()}", 2))
  with_tool(() => {
    run = run_command("", input: "L / M | Jan | Feb\nA | 100 | 10\n  B | 5 | {cell}")
    expect run.exit_code == exit_code and run.stdout == "" and not run.stderr.contains("warning")
  })
}

test "a conflict in a later period names its lines, and no period gets rows" with scenarios {
  stderr = """
    reconcile: the locks can't all be kept, so there are no rows
    line 2: Feb: Bikes has a top-level figure of 12.0, but the locks under it already come to 13.0
      line 5: South is locked at 13

    """
  with_tool(() => {
    expect run_command("", input: plan.replace("4!", "13!"))
      == CommandResult { exit_code: 1, stderr }
  })
}

test "a conflict names buried locks, but not one of 0" with scenarios {
  input = """
    Family / Product / Region | Jan
    Bikes | 100
      Road | 60
        North | 70!
        South | 0!
        West | 5
      Gravel | 40!
    """
  stderr = """
    reconcile: the locks can't all be kept, so there are no rows
    line 2: Jan: Bikes has a top-level figure of 100, but the locks under it already come to 110
      line 4: North is locked at 70
      line 7: Gravel is locked at 40

    """
  expect_run(input, CommandResult { exit_code: 1, stderr })
}

test "a sheet that can't be read exits with 2" with scenarios {
  with_tool(() => {
    expect run_command("x")
      == CommandResult { exit_code: 2, stderr: "reconcile: \"x\": no such file or folder\n" }
    expect run_command("", input: "L | Jan\nA | -1") == CommandResult {
      exit_code: 2,
      stderr: "reconcile: line 2: Jan: \"-1\" is negative, and a forecast can't be\n",
    }

    expect run_command("", input: "\nkind | Jan") == CommandResult {
      exit_code: 2,
      stderr: "reconcile: line 2: a level can't be called \"kind\", since the output has a column of that name\n",
    }

    expect run_command("--help").stdout.contains("usage")
  })
}

test "a sheet with no header is refused, and doesn't lose its first line" with scenarios {
  stderr = "reconcile: line 1: the header seems to be missing, since \"100\" reads as a figure; "
    + "begin with one such as Product | Jan, or Product / Region | 2027\n"
  expect_run("Bikes | 100\nCars | 5\n", CommandResult { exit_code: 2, stderr })
}

test "a second header in lower case is refused, and doesn't become a product" with scenarios {
  input = "Family / Product | 2027\nBikes | 10\n  Road | 10\nfamily / product | 2028\nCars | 5\n"
  stderr = "reconcile: line 4: this repeats the header on line 1, and a sheet can only have one\n"
  expect_run(input, CommandResult { exit_code: 2, stderr })
}

test "a period that a pasted figure makes too large is refused with that line" with scenarios {
  input = "Product / Region | Jan\nRoad | 100\n  North | 0.30000000000000004\n  South | 99.7\n"
  stderr = "reconcile: line 2: Jan: the figures down to here come to more than "
    + "92.23372036854775807, the most that a period with 17 decimal places can hold; "
    + "the first figure with that many is on line 3, North\n"
  expect_run(input, CommandResult { exit_code: 2, stderr })
}

test "of periods that are too large, joined ones are refused first, and then the earliest"
    with scenarios {
  most = Int.max_value()
  lines = "\nA | 1 | 1 | 1 |\nB | 0 | {most} | 0 |\nC | {most} | 0 | 0 |\nD | 0 | 0 | {most} |"
  with_tool(() => {
    expect run_command("", input: "L | Jan | Feb | Mar | Q1 = Mar{lines}").stderr
      .starts_with("reconcile: line 5: Q1: the figures down to here")
    expect run_command("", input: "L | Jan | Feb | Mar | Apr{lines}").stderr
      .starts_with("reconcile: line 4: Jan: the figures down to here")
  })
}

test "a line that's there twice is refused" with scenarios {
  input = "Product / Region | Jan\nRoad | 10\n  North | 4\n  South | 3\n  North | 3\n"
  stderr = "reconcile: line 5: \"North\" has the same path as line 3\n"
  expect_run(input, CommandResult { exit_code: 2, stderr })
}

test "a line that's there twice is refused, though its accent is typed in two ways" with scenarios {
  input = "L / M | Jan\nRoad | 10\n  Qu\u{e9}bec | 10\n  Que\u{301}bec | 10"
  with_tool(() => {
    expect run_command("", input: input) == CommandResult {
      exit_code: 2,
      stderr: "reconcile: line 4: \"Que\u{301}bec\" has the same path as line 3\n",
    }
  })
}

test "a name can't break out of its cell, or run as a formula" with scenarios {
  input = "Product | Jan\n26\" wheel, red | 1\n=A1 | 2\nVoucher 10,- | 3\n"
  with_tool(() => {
    expect run_command("", input: input).stdout.lines() == [
      "Product,period,kind,figure,original,locked",
      `"26"" wheel, red",Jan,detail,1,1,no`,
      `"'=A1","Jan","detail","2","2","no"`,
      `"Voucher 10,'-","Jan","detail","3","3","no"`,
    ]
  })
}

test "a header alone gives a header alone" with scenarios {
  with_tool(() => {
    expect run_command("", input: "L | Jan")
      == CommandResult { stdout: "L,period,kind,figure,original,locked\n" }
  })
}

test "a top-level total moves the months, and the other totals become their sums" with scenarios {
  input = """
    Product / Region | Jan | Feb | Mar | Q1 = Jan + Feb + Mar
    Road | 100 | 100 | 100 | 400
      North | 60 | 60! | 50 |
      South | 40 | 40 | 50 | 130
    """
  stdout = """
    Product,Region,period,kind,figure,original,locked
    Road,,Jan,total,142,100,no
    Road,,Feb,total,117,100,no
    Road,,Mar,total,141,100,no
    Road,,Q1,total,400,400,no
    Road,North,Jan,detail,85,60,no
    Road,North,Feb,detail,60,60,yes
    Road,North,Mar,detail,71,50,no
    Road,North,Q1,total,216,,no
    Road,South,Jan,detail,57,40,no
    Road,South,Feb,detail,57,40,no
    Road,South,Mar,detail,70,50,no
    Road,South,Q1,total,184,130,no

    """
  stderr = "reconcile: warning: line 2: Q1: Road is 400, but its periods come to 300\n"
  expect_run(input, CommandResult { stdout, stderr })
}

test "a locked total is kept, and the lines beside it give way" with scenarios {
  input = """
    Product / Region | Jan | Feb | Mar | Q1 = Jan + Feb + Mar
    Road | 100 | 110 | 120 |
      North | 30! | 40 | 50 | 130!
      South | 70 | 70 | 70 | 210
    """
  stdout = """
    Product,Region,period,kind,figure,original,locked
    Road,,Jan,total,100,100,no
    Road,,Feb,total,110,110,no
    Road,,Mar,total,120,120,no
    Road,,Q1,total,330,,no
    Road,North,Jan,detail,30,30,yes
    Road,North,Feb,detail,44,40,no
    Road,North,Mar,detail,56,50,no
    Road,North,Q1,total,130,130,yes
    Road,South,Jan,detail,70,70,no
    Road,South,Feb,detail,66,70,no
    Road,South,Mar,detail,64,70,no
    Road,South,Q1,total,200,210,no

    """
  expect_run(input, CommandResult { stdout })
}

test "totals may be nested and in any order, and share their decimal places" with scenarios {
  input = """
    Product / Region | Year = H2 + H1 | Q1 | Q2 | H1 = Q2 + Q1 | Q3 | Q4 | H2 = Q3 + Q4 | Next
    Road | 10.1 | | | | | | | 7
      North | | 1 | 1 | | 1 | 1 | | 3
      South | | 1 | 1 | 3! | | | 2 | 3
    """
  stdout = """
    Product,Region,period,kind,figure,original,locked
    Road,,Year,total,10.1,10.1,no
    Road,,Q1,total,2.7,,no
    Road,,Q2,total,2.7,,no
    Road,,H1,total,5.4,,no
    Road,,Q3,total,2.4,,no
    Road,,Q4,total,2.3,,no
    Road,,H2,total,4.7,,no
    Road,,Next,total,7,7,no
    Road,North,Year,total,4.8,,no
    Road,North,Q1,detail,1.2,1,no
    Road,North,Q2,detail,1.2,1,no
    Road,North,H1,total,2.4,,no
    Road,North,Q3,detail,1.2,1,no
    Road,North,Q4,detail,1.2,1,no
    Road,North,H2,total,2.4,,no
    Road,North,Next,detail,4,3,no
    Road,South,Year,total,5.3,,no
    Road,South,Q1,detail,1.5,1,no
    Road,South,Q2,detail,1.5,1,no
    Road,South,H1,total,3,3,yes
    Road,South,Q3,detail,1.2,,no
    Road,South,Q4,detail,1.1,,no
    Road,South,H2,total,2.3,2,no
    Road,South,Next,detail,3,3,no

    """
  stderr = """
    reconcile: warning: line 2: Year: Road is 10.1, but its periods come to 6.0
    reconcile: warning: line 4: H1: South is 3, but its periods come to 2.0
    reconcile: warning: line 4: H2: South is 2, but its periods come to 0.0

    """
  expect_run(input, CommandResult { stdout, stderr })
}

test "a month that holds only locks takes no share of a total" with scenarios {
  input = """
    Family / Product / Region | Jan | Feb | Mar | Q1 = Jan + Feb + Mar
    Bikes | 100 | 100 | 100 | 320
      Road | 59 | 60 | 60 |
        North | 35! | 30 | 30 |
        South | 26! | 30 | 30 | 90!
      Gravel | 41! | 40 | 40 |
    """
  stdout = """
    Family,Product,Region,period,kind,figure,original,locked
    Bikes,,,Jan,total,102,100,no
    Bikes,,,Feb,total,109,100,no
    Bikes,,,Mar,total,109,100,no
    Bikes,,,Q1,total,320,320,no
    Bikes,Road,,Jan,total,61,59,no
    Bikes,Road,,Feb,total,64,60,no
    Bikes,Road,,Mar,total,64,60,no
    Bikes,Road,,Q1,total,189,,no
    Bikes,Road,North,Jan,detail,35,35,yes
    Bikes,Road,North,Feb,detail,32,30,no
    Bikes,Road,North,Mar,detail,32,30,no
    Bikes,Road,North,Q1,total,99,,no
    Bikes,Road,South,Jan,detail,26,26,yes
    Bikes,Road,South,Feb,detail,32,30,no
    Bikes,Road,South,Mar,detail,32,30,no
    Bikes,Road,South,Q1,total,90,90,yes
    Bikes,Gravel,,Jan,detail,41,41,yes
    Bikes,Gravel,,Feb,detail,45,40,no
    Bikes,Gravel,,Mar,detail,45,40,no
    Bikes,Gravel,,Q1,total,131,,no

    """
  expect_run(input, CommandResult { stdout })
}

test "tied months take turns at a spare unit, afresh under each top-level line" with scenarios {
  input = """
    Product / Region | Jan | Feb | Q1 = Jan + Feb
    Gravel | | |
      North | 2 | 2 | 3
    Road | 6 | 6 | 12
      North | 2 | 2 | 3!
      South | 2 | 2 | 3!
      East | 2 | 2 | 3!
      West | 2 | 2 | 3!
    """
  stdout = """
    Product,Region,period,kind,figure,original,locked
    Gravel,,Jan,total,2,,no
    Gravel,,Feb,total,1,,no
    Gravel,,Q1,total,3,,no
    Gravel,North,Jan,detail,2,2,no
    Gravel,North,Feb,detail,1,2,no
    Gravel,North,Q1,total,3,3,no
    Road,,Jan,total,6,6,no
    Road,,Feb,total,6,6,no
    Road,,Q1,total,12,12,no
    Road,North,Jan,detail,2,2,no
    Road,North,Feb,detail,1,2,no
    Road,North,Q1,total,3,3,yes
    Road,South,Jan,detail,1,2,no
    Road,South,Feb,detail,2,2,no
    Road,South,Q1,total,3,3,yes
    Road,East,Jan,detail,2,2,no
    Road,East,Feb,detail,1,2,no
    Road,East,Q1,total,3,3,yes
    Road,West,Jan,detail,1,2,no
    Road,West,Feb,detail,2,2,no
    Road,West,Q1,total,3,3,yes

    """
  expect_run(input, CommandResult { stdout })
}

test "a parent's spare unit goes to the month where the lines under it have theirs" with scenarios {
  input = """
    Family / Product / Region | Jan | Feb | Mar | Q1 = Jan + Feb + Mar
    Bikes | 1 | 1 | 1 | 2
      Road | 0 | 0 | 0 | 1
        North | 0 | 0 | 0 | 1
      Gravel | 0 | 0 | 0 | 1
        Closed | 0 | 0 | 0 | 0
        South | 0 | 0 | 0 | 1
    """
  stdout = """
    Family,Product,Region,period,kind,figure,original,locked
    Bikes,,,Jan,total,1,1,no
    Bikes,,,Feb,total,1,1,no
    Bikes,,,Mar,total,0,1,no
    Bikes,,,Q1,total,2,2,no
    Bikes,Road,,Jan,total,1,0,no
    Bikes,Road,,Feb,total,0,0,no
    Bikes,Road,,Mar,total,0,0,no
    Bikes,Road,,Q1,total,1,1,no
    Bikes,Road,North,Jan,detail,1,0,no
    Bikes,Road,North,Feb,detail,0,0,no
    Bikes,Road,North,Mar,detail,0,0,no
    Bikes,Road,North,Q1,total,1,1,no
    Bikes,Gravel,,Jan,total,0,0,no
    Bikes,Gravel,,Feb,total,1,0,no
    Bikes,Gravel,,Mar,total,0,0,no
    Bikes,Gravel,,Q1,total,1,1,no
    Bikes,Gravel,Closed,Jan,detail,0,0,no
    Bikes,Gravel,Closed,Feb,detail,0,0,no
    Bikes,Gravel,Closed,Mar,detail,0,0,no
    Bikes,Gravel,Closed,Q1,total,0,0,no
    Bikes,Gravel,South,Jan,detail,0,0,no
    Bikes,Gravel,South,Feb,detail,1,0,no
    Bikes,Gravel,South,Mar,detail,0,0,no
    Bikes,Gravel,South,Q1,total,1,1,no

    """
  expect_run(input, CommandResult { stdout })
}

test "a total that its locks can't meet is a conflict, which names their lines and periods"
    with scenarios {
  input = """
    Product / Region | Jan | Feb | Q1 = Jan + Feb
    Road | 50 | 50 | 100
      North | 60! | 10 |
      South | 0 | 45! |
    """
  stderr = """
    reconcile: the locks can't all be kept, so there are no rows
    line 2: Q1: Road has a top-level figure of 100, but the locks in it already come to 105
      line 3: Jan: North is locked at 60
      line 4: Feb: South is locked at 45

    """
  expect_run(input, CommandResult { exit_code: 1, stderr })
}

test "a conflict names the locked total, and not its shares" with scenarios {
  input = """
    Product / Region | Jan | Feb | Q1 = Jan + Feb
    Road | 45 | 45 | 90
      North | 50 | 50 | 100!
      South | 5 | 5 |
    """
  stderr = """
    reconcile: the locks can't all be kept, so there are no rows
    line 2: Q1: Road has a top-level figure of 90, but the locks in it already come to 100
      line 3: Q1: North is locked at 100

    """
  expect_run(input, CommandResult { exit_code: 1, stderr })
}

test "a clash with all of a locked total's shares names the locks beside them too" with scenarios {
  input = """
    Product / Region | Jan | Feb | Q1 = Jan + Feb
    Road | | 40! |
      North | 30! | | 130!
    """
  stderr = """
    reconcile: the locks can't all be kept, so there are no rows
    line 2: Feb: Road is locked at 40, but the locks under it already come to 100
      line 3: Jan: North is locked at 30
      line 3: Q1: North is locked at 130

    """
  expect_run(input, CommandResult { exit_code: 1, stderr })
}

test "a clash with only some of a locked total's shares isn't called impossible" with scenarios {
  input = """
    Product / Region | Jan | Feb | Q1 = Jan + Feb
    Road | 40! | 100 |
      North | 50 | 50 | 100!
      South | 0 | 40 |
    """
  stderr = """
    reconcile: a locked total's spread doesn't fit, so there are no rows
    line 2: Jan: Road is locked at 40, but the locks under it already come to 50
      line 3: Q1: North is locked at 100, and its spread holds 50 in Jan
    another spread might fit, so lock those periods yourself

    """
  expect_run(input, CommandResult { exit_code: 2, stderr })
}

test "a total with an unknown part exits with 2" with scenarios {
  input = """
    Product / Region | Jan | Feb | Mar | Q1 = Jan + Feb + March
    Road | 1 | 1 | 1 | 3
    """
  stderr = """
    reconcile: line 1: Q1: there's no period called "March"

    """
  expect_run(input, CommandResult { exit_code: 2, stderr })
}

test "a total is compared with its parts, and a month with the lines under it, all as typed"
    with scenarios {
  input = """
    L / M | Q1 = Jan + Feb | Jan | Feb
    A | 100 | 50 | 50
      B | 900 | 50 | 20
    C | 4 | | 1
      D | 4 | 1 | 1
    """
  with_tool(() => {
    expect run_command("", input: input).stderr.lines() == [
      "reconcile: warning: line 3: Q1: B is 900, but its periods come to 70",
      "reconcile: warning: line 2: Feb: A is 50, but the lines under it come to 20",
    ]
  })
}

test "a gap in one period leaves out the moves in those joined to it, and in no others"
    with scenarios {
  input = """
    L / M | Jan | Feb | Q1 = Jan + Feb | Apr | Q2 = Apr | Next
    A | 100 | 50 | | 100 | | 100
      B | 100! | 10 | | 100! | | 100!
      C | 9 | 10 | | 9 | 9 | 9.0
    """
  with_tool(() => {
    expect run_command("", input: input).stderr.lines() == [
      "reconcile: warning: line 2: Feb: A is 50, but the lines under it come to 20",
      "reconcile: warning: line 4: Apr: C is 9, but comes out as 0",
      "reconcile: warning: line 4: Q2: C is 9, but comes out as 0",
      "reconcile: warning: line 4: Next: C is 9.0, but comes out as 0.0",
    ]
  })
}

test "a move is warned of in a period that's in no total, beside one that has a gap"
    with scenarios {
  input = """
    Product / Region | Jan | Feb | Q1 = Jan + Feb | Next
    Road | 100 | 50 | | 100
      North | 100! | 10 | | 100!
      South | 9 | 10 | | 9
    """
  stdout = """
    Product,Region,period,kind,figure,original,locked
    Road,,Jan,total,100,100,no
    Road,,Feb,total,50,50,no
    Road,,Q1,total,150,,no
    Road,,Next,total,100,100,no
    Road,North,Jan,detail,100,100,yes
    Road,North,Feb,detail,25,10,no
    Road,North,Q1,total,125,,no
    Road,North,Next,detail,100,100,yes
    Road,South,Jan,detail,0,9,no
    Road,South,Feb,detail,25,10,no
    Road,South,Q1,total,25,,no
    Road,South,Next,detail,0,9,no

    """
  stderr = """
    reconcile: warning: line 2: Feb: Road is 50, but the lines under it come to 20
    reconcile: warning: line 4: Next: South is 9, but comes out as 0

    """
  expect_run(input, CommandResult { stdout, stderr })
}

test "without --places, one fraction puts its whole period in fractions" with scenarios {
  input = """
    Product / Region | Jan
    Road | 100.4
      North | 33.33
      South | 33.33
      West | 33.34
    """
  stdout = """
    Product,Region,period,kind,figure,original,locked
    Road,,Jan,total,100.40,100.4,no
    Road,North,Jan,detail,33.46,33.33,no
    Road,South,Jan,detail,33.46,33.33,no
    Road,West,Jan,detail,33.48,33.34,no

    """
  expect_run(input, CommandResult { stdout })
}

test "with --places, a top-level figure is kept as rounded, and shared in those units"
    with scenarios {
  input = """
    Product / Region | Jan
    Road | 100.4
      North | 33.33
      South | 33.33
      West | 33.34
    """
  stdout = """
    Product,Region,period,kind,figure,original,locked
    Road,,Jan,total,100,100.4,no
    Road,North,Jan,detail,34,33.33,no
    Road,South,Jan,detail,33,33.33,no
    Road,West,Jan,detail,33,33.34,no

    """
  expect_run(input, CommandResult { stdout }, args: "--places 0")
}

test "figures are rounded before they're added up, with halves going up" with scenarios {
  input = """
    Product / Region | Jan | Feb
    Road | | 19.5
      North | 2.5 | 9.5
      South | 1.49 | 9.99
      West | 0.499 | 0.4
    """
  stdout = """
    Product,Region,period,kind,figure,original,locked
    Road,,Jan,total,4,,no
    Road,,Feb,total,20,19.5,no
    Road,North,Jan,detail,3,2.5,no
    Road,North,Feb,detail,10,9.5,no
    Road,South,Jan,detail,1,1.49,no
    Road,South,Feb,detail,10,9.99,no
    Road,West,Jan,detail,0,0.499,no
    Road,West,Feb,detail,0,0.4,no

    """
  with_tool(() => {
    write_file("plan.txt", input)
    expect run_command("--places 0 plan.txt") == CommandResult { stdout }
  })
}

test "--places may be more than the sheet has" with scenarios {
  input = """
    Product / Region | Jan
    Road | 100
      North | 33
      South | 33
      West | 33
    """
  stdout = """
    Product,Region,period,kind,figure,original,locked
    Road,,Jan,total,100.0,100,no
    Road,North,Jan,detail,33.4,33,no
    Road,South,Jan,detail,33.3,33,no
    Road,West,Jan,detail,33.3,33,no

    """
  expect_run(input, CommandResult { stdout }, args: "--places 1")
}

test "totals are spread in the chosen places" with scenarios {
  input = """
    Product / Region | Jan | Feb | Q1 = Jan + Feb
    Road | 100.2 | 99.7 | 213.6
      North | 60.4 | 60! |
      South | 39.8 | 39.7 |
    """
  stdout = """
    Product,Region,period,kind,figure,original,locked
    Road,,Jan,total,110,100.2,no
    Road,,Feb,total,104,99.7,no
    Road,,Q1,total,214,213.6,no
    Road,North,Jan,detail,66,60.4,no
    Road,North,Feb,detail,60,60,yes
    Road,North,Q1,total,126,,no
    Road,South,Jan,detail,44,39.8,no
    Road,South,Feb,detail,44,39.7,no
    Road,South,Q1,total,88,,no

    """
  expect_run(input, CommandResult { stdout }, args: "--places 0")
}

test "a pasted figure doesn't make a period too large once it's rounded" with scenarios {
  input = """
    Product / Region | Jan
    Road | 1200.3
      North | 1200
      South | 0.30000000000000004
    """
  stdout = """
    Product,Region,period,kind,figure,original,locked
    Road,,Jan,total,1200.30,1200.3,no
    Road,North,Jan,detail,1200.00,1200,no
    Road,South,Jan,detail,0.30,0.30000000000000004,no

    """
  expect_run(input, CommandResult { stdout }, args: "--places 2")
}

test "a warning goes by the rounded figures, but quotes its line's as typed" with scenarios {
  input = """
    Product / Region | Jan
    Road | 150.25
      North | 66.4
      South | 33.4
    """
  stdout = """
    Product,Region,period,kind,figure,original,locked
    Road,,Jan,total,150,150.25,no
    Road,North,Jan,detail,100,66.4,no
    Road,South,Jan,detail,50,33.4,no

    """
  stderr = "reconcile: warning: line 2: Jan: Road is 150.25, but the lines under it come to 99\n"
  expect_run(input, CommandResult { stdout, stderr }, args: "--places 0")
}

test "--places takes a whole number from 0 to 9, and nothing else" with scenarios {
  with_tool(() => {
    for places in ["10", "-1", "1.5", "2.0", "two", "99999999999999999999", ""] {
      run = run_command("plan --places {places}")
      expect run.exit_code == 2 and run.stdout == "" and run.stderr.contains("--places")
    }

    expect run_command("plan --places 9").stdout.contains("Bikes,,,Jan,total,100.000000000,100,no")
    expect run_command("--help").stdout.contains("--places N")
  })
}

test "a lock is never rounded: each one that would be is named, and there are no rows"
    with scenarios {
  input = """
    Product / Region | Jan | Feb | Q1 = Jan + Feb
    Road | 100 | 1 |
      North | 33.33! | 5! | 80.5!
      South | 60.0! | 0.001! |
    """
  stderr = """
    reconcile: --places would change a locked figure, so there are no rows
    line 3: Jan: North is locked at 33.33
    line 3: Q1: North is locked at 80.5
    line 4: Feb: South is locked at 0.001
    retype or unlock each of those, or choose more places

    """
  expect_run(input, CommandResult { exit_code: 2, stderr }, args: "--places 0")
}

test "a lock that no --places can hold isn't told to choose more" with scenarios {
  input = "Product / Region | Jan\nRoad | 1200.3\n  North | 1200\n  South | 0.30000000000000004!\n"
  stderr = """
    reconcile: --places would change a locked figure, so there are no rows
    line 4: Jan: South is locked at 0.30000000000000004
    retype or unlock each of those; --places can't go above 9

    """
  expect_run(input, CommandResult { exit_code: 2, stderr }, args: "--places 2")
}

// A lock's decimals are some zeros, a 1, and some more zeros.
type Zeros = Int where 0 <= it <= 11
type LockZeros = List<(Zeros, Zeros)> where 1 <= it.size <= 3

test "more places are advised exactly if some --places gets rows" (locks: LockZeros)
    with scenarios {
  var input = "L | Jan"
  for row, (before, after) in locks {
    input.add("\nr{row} | 0.{"0".repeat(before)}1{"0".repeat(after)}!")
  }

  with_tool(() => {
    runs = List.filled_by(13, places => run_command("--places {places}", input: input))
    advice = if runs.any(run => run.exit_code == 0) {
      "retype or unlock each of those, or choose more places"
    } else {
      "retype or unlock each of those; --places can't go above 9"
    }

    expect runs[0].exit_code == 2
    for run in runs[..10] {
      expect run.exit_code == 0 or run.stderr.ends_with("\n{advice}\n")
    }
  })
}

test "a lock that rounding wouldn't change is spelled as it was typed" with scenarios {
  input = "L / M | Jan\nA | 100.04\n  B | 60.500!\n  C | 7!\n  D | 32.44"
  stdout = """
    L,M,period,kind,figure,original,locked
    A,,Jan,total,100.0,100.04,no
    A,B,Jan,detail,60.500,60.500,yes
    A,C,Jan,detail,7,7,yes
    A,D,Jan,detail,32.5,32.44,no

    """
  expect_run(input, CommandResult { stdout }, args: "--places 1")
}

test "a lock's zeros are kept with --places 0, but any other decimal refuses it" with scenarios {
  input = "Product / Region | Jan\nRoad | 100.4\n  North | 33.00!\n  South | 65.5\n"
  stdout = """
    Product,Region,period,kind,figure,original,locked
    Road,,Jan,total,100,100.4,no
    Road,North,Jan,detail,33.00,33.00,yes
    Road,South,Jan,detail,67,65.5,no

    """
  rounded = "Product / Region | Jan\nRoad | 100\n  North | 33.33!\n  South | 66.67\n"
  stderr = """
    reconcile: --places would change a locked figure, so there are no rows
    line 3: Jan: North is locked at 33.33
    retype or unlock each of those, or choose more places

    """
  with_tool(() => {
    expect run_command("--places 0", input: input) == CommandResult { stdout }
    expect run_command("--places 0", input: rounded) == CommandResult { exit_code: 2, stderr }
  })
}

test "it's the rounded top-level figure that the locks have to meet" with scenarios {
  with_tool(() => {
    expect run_command("--places 0", input: "L / M | Jan\nA | 9.5\n  B | 10!").exit_code == 0
    run = run_command("--places 0", input: "L / M | Jan\nA | 9.49\n  B | 10!")
    expect run.exit_code == 1
      and run.stderr.lines()[1..] == [
        "line 2: Jan: A has a top-level figure of 9.49, but the locks under it already come to 10",
        "  line 3: B is locked at 10",
      ]
  })
}

test "the size limit goes by the chosen places, and then no figure is blamed for them"
    with scenarios {
  (header, blanks, period, holder) = each(
    ("L | Jan", "", "Jan", "a period"),
    ("L | Jan | Q1 = Jan", "|", "Q1", "a total and its periods"),
  )
  input = "{header}\nA | 0.000000001 {blanks}\nB | 9223372036.854775806"
  with_tool(() => {
    expect run_command("--places 9", input: "{input}4 {blanks}").exit_code == 0
    expect run_command("--places 9", input: "{input}5 {blanks}") == CommandResult {
      exit_code: 2,
      stderr: "reconcile: line 3: {period}: the figures down to here come to more than "
        + "9223372036.854775807, the most that {holder} with 9 decimal places can hold\n",
    }
  })
}

fn expect_as_modeled(model: Plan, args: Str = "") {
  run = run_command(args, input: model.sheet())
  report = model.report()
  if report.is_empty() {
    expect run == CommandResult { stdout: model.rows(), stderr: model.warnings() }
  } else {
    stderr = "reconcile: the locks can't all be kept, so there are no rows\n{report}"
    expect run == CommandResult { exit_code: 1, stderr }
  }
}

test "the rows and warnings, or the conflicts, match a plain model's" (
  lines: Lines,
  periods: Periods,
) with scenarios {
  with_tool(() => {
    expect_as_modeled(Plan(lines, periods))

    // One conflict hides every period's rows, so each period is tried alone too.
    for period in Plan(lines, periods).periods { expect_as_modeled(Plan { periods: [period] }) }
  })
}

test "with --places, they match the model's for the rounded figures, unless a lock would change" (
  lines: Lines,
  periods: Periods,
) with scenarios {
  with_tool(
    () => for i, typed in Plan(lines, periods).periods {
      // With more places than these, the figures would outgrow the model's search.
      for places in 0..=periods[i] {
        plan_of_one = Plan { periods: [typed.rounded(places)] }
        locks = typed.rounded_locks(places)
        if locks.is_empty() {
          expect_as_modeled(plan_of_one, args: "--places {places}")
        } else {
          expect run_command("--places {places}", input: plan_of_one.sheet()) == CommandResult {
            exit_code: 2,
            stderr: "reconcile: --places would change a locked figure, so there are no rows\n{locks}"
              + "retype or unlock each of those, or choose more places\n",
          }
        }
      }
    }
  )
}

fn expect_grid_as_modeled(typed: Grid, args: Str = "") {
  var model = copy typed
  clashes = model.reconcile()
  with_tool(() => {
    run = run_command(args, input: typed.sheet())
    some(clash) = clashes.first() else {
      stderr = typed.warnings() + typed.move_warnings(model)
      expect run == CommandResult { stdout: model.rows(), stderr }
      return
    }

    // A clash that counts part of a locked total may exit with either. forecast.tests checks those.
    expect run.stdout == "" and run.exit_code is 1 | 2
    if clashes.size == 1 and model.counts_whole_totals(clash) {
      expect run.exit_code == 1
      expect run.stderr.contains("\nline {clash.row + 2}: P{clash.period}: r{clash.row} ")
    }
  })
}

test "with totals, the rows and warnings match a plain model's, and so does the first clash" (
  layout: Layout,
  lines: GridLines,
  tenths: Position?,
) with scenarios {
  expect_grid_as_modeled(from_lines(layout, lines, tenths))
}

test "with totals and --places, they match the model's for the rounded figures" (
  layout: Layout,
  lines: GridLines,
  places: Places,
  seed: u64,
) with scenarios {
  expect_grid_as_modeled(
    blurred(from_lines(layout, lines), places, seed),
    args: "--places {places}",
  )
}

test "where locks squeeze small figures, just those that the model names are warned of" (
  places: Places,
  seed: u64,
) with scenarios {
  expect_grid_as_modeled(blurred(squeezed_grid(seed), places, seed), args: "--places {places}")
}

// Whichever limit is the larger, this is the most that a parent may be from its children.
data Leeway { parent: Int, children: Int, units: Int }

const leeways: List<Leeway> = [
  Leeway { parent: 0, children: 1, units: 1 },
  Leeway { parent: 4, children: 2, units: 2 },
  Leeway { parent: 29, children: 3, units: 3 },
  Leeway { parent: 39, children: 2, units: 3 },
  Leeway { parent: 40, children: 2, units: 4 },
  Leeway { parent: 4_000_000_000_000_000_009, children: 2, units: 400_000_000_000_000_000 },
]

test "a warning begins one unit past the limit, above or below it" with scenarios {
  Leeway { parent, children, units } = leeways[each(0..leeways.size)]
  lock = each("", "!")
  with_tool(
    () => for difference in [-units - 1, -units, units, units + 1] {
      total = parent + difference
      if total < 0 { continue }

      // A blank with nothing under it is a child too.
      var input = "L / M | Jan\nA | {parent}{lock}\n  B | {total}\n"
      for child in 1..children { input.add("  C{child} |\n") }
      run = run_command("", input: input)
      expect run.exit_code == 0
      expect run.stderr
        == if difference.abs() > units {
          "reconcile: warning: line 2: Jan: A is {parent}, but the lines under it come to {total}\n"
        } else {
          ""
        }
    }
  )
}

test "a move is warned of from one unit past its limit, up or down" with scenarios {
  (figure, limit) =
    each((0, 2), (11, 2), (12, 3), (103, 25), (3_000_000_000_000_003, 750_000_000_000_000))
  lock = 10 * figure + 100
  with_tool(
    () => for difference in [-limit - 1, -limit, limit, limit + 1] {
      amount = figure + difference
      if amount < 0 { continue }

      run = run_command(
        "",
        input: "L / M | Jan\nA | {lock + amount}\n  B | {lock}!\n  C | {figure}",
      )
      expect run.exit_code == 0
      expect run.stderr
        == if difference.abs() > limit {
          "reconcile: warning: line 4: Jan: C is {figure}, but comes out as {amount}\n"
        } else {
          ""
        }
    }
  )
}

test "a reader that goes away ends the tool with 141" with scenarios {
  with_tool(() => {
    process = start_command("plan")
    process.close_output()
    expect process.wait_for_exit(1m) == 141
  })
}
