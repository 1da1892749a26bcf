// These tests run the real main on a simulated machine, to try its input, its output and the sheets
// that it refuses. Those in end_to_end/ do so too, with a file for each subject.
import server/scenarios { CommandResult, run_command, start_command }

pub const plan = """
  Family / Product / Region | Jan  | Feb
  Bikes                     | 100  | 12.0
    Road                    | 66   |
      North                 | 033! | 4.1
      South                 | 32   | 4!
    Gravel                  | 33   | 3.8
  """

const plan_rows = """
  Family,Product,Region,period,kind,figure,original,locked
  Bikes,,,Jan,total,100,100,no
  Bikes,,,Feb,total,12.0,12.0,no
  Bikes,Road,,Jan,total,67,66,no
  Bikes,Road,,Feb,total,8.2,,no
  Bikes,Road,North,Jan,detail,033,033,yes
  Bikes,Road,North,Feb,detail,4.2,4.1,no
  Bikes,Road,South,Jan,detail,34,32,no
  Bikes,Road,South,Feb,detail,4,4,yes
  Bikes,Gravel,,Jan,detail,33,33,no
  Bikes,Gravel,,Feb,detail,3.8,3.8,no

  """

pub fn with_tool(scene: fn()) {
  scenarios.run(main, autostart: false, files: [("plan", plan)], scene)
}

pub fn expect_run(input: Str, expected: CommandResult, args: Str = "") {
  with_tool(() => { expect run_command(args, input: input) == expected })
}

test "a sheet is read from a file or from standard input" with scenarios {
  with_tool(() => {
    expect run_command("plan") == CommandResult { stdout: plan_rows }
    expect run_command("", input: plan) == CommandResult { stdout: plan_rows }
    expect run_command("-", input: plan) == CommandResult { stdout: plan_rows }
  })
}

test "a byte-order mark, CR LF, comments and tabs are all read" with scenarios {
  input = "\u{feff}// plan\r\nProduct / Region | Jan\r\n\r\nRoad | 10\r\n\t// East | 9\r\n"
    + "\tNorth | 003!\r\n\tSouth | 6\r\n"
  stdout = """
    Product,Region,period,kind,figure,original,locked
    Road,,Jan,total,10,10,no
    Road,North,Jan,detail,003,003,yes
    Road,South,Jan,detail,7,6,no

    """
  expect_run(input, CommandResult { stdout }, args: "-")
}

test "a sheet that can't be read exits with 2" with scenarios {
  with_tool(() => {
    expect run_command("x")
      == CommandResult { exit_code: 2, stderr: "reconcile: \"x\": no such file or folder\n" }
    expect run_command("", input: "L | Jan\nA | -1") == CommandResult {
      exit_code: 2,
      stderr: "reconcile: line 2: Jan: \"-1\" is negative, and a forecast can't be\n",
    }

    expect run_command("", input: "\nkind | Jan") == CommandResult {
      exit_code: 2,
      stderr: "reconcile: line 2: a level can't be called \"kind\", since the output has a column of that name\n",
    }

    expect run_command("--help").stdout.contains("usage")
  })
}

test "a sheet with no header is refused, and doesn't lose its first line" with scenarios {
  stderr = "reconcile: line 1: the header seems to be missing, since \"100\" reads as a figure; "
    + "begin with one such as Product | Jan, or Product / Region | 2027\n"
  expect_run("Bikes | 100\nCars | 5\n", CommandResult { exit_code: 2, stderr })
}

test "a second header in lower case is refused, and doesn't become a product" with scenarios {
  input = "Family / Product | 2027\nBikes | 10\n  Road | 10\nfamily / product | 2028\nCars | 5\n"
  stderr = "reconcile: line 4: this repeats the header on line 1, and a sheet can only have one\n"
  expect_run(input, CommandResult { exit_code: 2, stderr })
}

test "a line that's there twice is refused" with scenarios {
  input = "Product / Region | Jan\nRoad | 10\n  North | 4\n  South | 3\n  North | 3\n"
  stderr = "reconcile: line 5: \"North\" has the same path as line 3\n"
  expect_run(input, CommandResult { exit_code: 2, stderr })
}

test "a line that's there twice is refused, though its accent is typed in two ways" with scenarios {
  input = "L / M | Jan\nRoad | 10\n  Qu\u{e9}bec | 10\n  Que\u{301}bec | 10"
  with_tool(() => {
    expect run_command("", input: input) == CommandResult {
      exit_code: 2,
      stderr: "reconcile: line 4: \"Que\u{301}bec\" has the same path as line 3\n",
    }
  })
}

test "a name can't break out of its cell, or run as a formula" with scenarios {
  input = "Product | Jan\n26\" wheel, red | 1\n=A1 | 2\nVoucher 10,- | 3\n"
  with_tool(() => {
    expect run_command("", input: input).stdout.lines() == [
      "Product,period,kind,figure,original,locked",
      `"26"" wheel, red",Jan,detail,1,1,no`,
      `"'=A1","Jan","detail","2","2","no"`,
      `"Voucher 10,'-","Jan","detail","3","3","no"`,
    ]
  })
}

test "a header alone gives a header alone" with scenarios {
  with_tool(() => {
    expect run_command("", input: "L | Jan")
      == CommandResult { stdout: "L,period,kind,figure,original,locked\n" }
  })
}

test "a reader that goes away ends the tool with 141" with scenarios {
  with_tool(() => {
    process = start_command("plan")
    process.close_output()
    expect process.wait_for_exit(1m) == 141
  })
}
