// Sheets whose figures come to too much.
import server/scenarios { CommandResult, run_command }
import ../main { expect_run, with_tool }

test "a period that a pasted figure makes too large is refused with that line" with scenarios {
  input = "Product / Region | Jan\nRoad | 100\n  North | 0.30000000000000004\n  South | 99.7\n"
  stderr = "reconcile: line 2: Jan: the figures down to here come to more than "
    + "92.23372036854775807, the most that a period with 17 decimal places can hold; "
    + "the first figure with that many is on line 3, North\n"
  expect_run(input, CommandResult { exit_code: 2, stderr })
}

test "a pasted figure doesn't make a period too large once it's rounded" with scenarios {
  input = """
    Product / Region | Jan
    Road | 1200.3
      North | 1200
      South | 0.30000000000000004
    """
  stdout = """
    Product,Region,period,kind,figure,original,locked
    Road,,Jan,total,1200.30,1200.3,no
    Road,North,Jan,detail,1200.00,1200,no
    Road,South,Jan,detail,0.30,0.30000000000000004,no

    """
  expect_run(input, CommandResult { stdout }, args: "--places 2")
}

test "the size limit goes by the chosen places, and then no figure is blamed for them"
    with scenarios {
  (header, blanks, period, holder) = each(
    ("L | Jan", "", "Jan", "a period"),
    ("L | Jan | Q1 = Jan", "|", "Q1", "a total and its periods"),
  )
  input = "{header}\nA | 0.000000001 {blanks}\nB | 9223372036.854775806"
  with_tool(() => {
    expect run_command("--places 9", input: "{input}4 {blanks}").exit_code == 0
    expect run_command("--places 9", input: "{input}5 {blanks}") == CommandResult {
      exit_code: 2,
      stderr: "reconcile: line 3: {period}: the figures down to here come to more than "
        + "9223372036.854775807, the most that {holder} with 9 decimal places can hold\n",
    }
  })
}

test "of periods that are too large, joined ones are refused first, and then the earliest"
    with scenarios {
  most = Int.max_value()
  lines = "\nA | 1 | 1 | 1 |\nB | 0 | {most} | 0 |\nC | {most} | 0 | 0 |\nD | 0 | 0 | {most} |"
  with_tool(() => {
    expect run_command("", input: "L | Jan | Feb | Mar | Q1 = Mar{lines}").stderr
      .starts_with("reconcile: line 5: Q1: the figures down to here")
    expect run_command("", input: "L | Jan | Feb | Mar | Apr{lines}").stderr
      .starts_with("reconcile: line 4: Jan: the figures down to here")
  })
}
