// What's warned of, in what words and order, and where each limit lies.
import server/scenarios { CommandResult, run_command }
import ../main { expect_run, with_tool }

test "a stray space is warned of, and the rows are still written" with scenarios {
  input = """
    Family / Product / Region | Jan
    Bikes | 100
      Road | 60
       Gravel | 40
    """
  stdout = """
    Family,Product,Region,period,kind,figure,original,locked
    Bikes,,,Jan,total,100,100,no
    Bikes,Road,,Jan,total,100,60,no
    Bikes,Road,Gravel,Jan,detail,100,40,no

    """
  stderr = """
    reconcile: warning: line 2: Jan: Bikes is 100, but the lines under it come to 60
    reconcile: warning: line 3: Jan: Road is 60, but the lines under it come to 40

    """
  expect_run(input, CommandResult { stdout, stderr })
}

test "a difference of just a tenth, or of just a unit for each child, isn't warned of"
    with scenarios {
  input = """
    Product / Region | 2027 | 2028 | 2029
    Road | 100 | 100 | 4
      North | 60 | 60 | 1
      South | 30 | 29 | 1
    """
  stdout = """
    Product,Region,period,kind,figure,original,locked
    Road,,2027,total,100,100,no
    Road,,2028,total,100,100,no
    Road,,2029,total,4,4,no
    Road,North,2027,detail,67,60,no
    Road,North,2028,detail,67,60,no
    Road,North,2029,detail,2,1,no
    Road,South,2027,detail,33,30,no
    Road,South,2028,detail,33,29,no
    Road,South,2029,detail,2,1,no

    """
  stderr = "reconcile: warning: line 2: 2028: Road is 100, but the lines under it come to 89\n"
  expect_run(input, CommandResult { stdout, stderr })
}

test "a warning spells the parent as typed, and the sum to its period's places" with scenarios {
  input =
    "L / M / N | Jan | Feb\nA | 010! | 9\n B | | 1\n  C | 2.50 | 1\n  D | 3 |\nE | 7.5 |\n F | 1 |"
  with_tool(() => {
    expect run_command("", input: input).stderr.lines() == [
      "reconcile: warning: line 2: Jan: A is 010, but the lines under it come to 5.50",
      "reconcile: warning: line 6: Jan: E is 7.5, but the lines under it come to 1.00",
      "reconcile: warning: line 2: Feb: A is 9, but the lines under it come to 1",
    ]
  })
}

test "a total is compared with its parts, and a month with the lines under it, all as typed"
    with scenarios {
  input = """
    L / M | Q1 = Jan + Feb | Jan | Feb
    A | 100 | 50 | 50
      B | 900 | 50 | 20
    C | 4 | | 1
      D | 4 | 1 | 1
    """
  with_tool(() => {
    expect run_command("", input: input).stderr.lines() == [
      "reconcile: warning: line 3: Q1: B is 900, but its periods come to 70",
      "reconcile: warning: line 2: Feb: A is 50, but the lines under it come to 20",
    ]
  })
}

// Whichever limit is the larger, this is the most that a parent may be from its children.
data Leeway { parent: Int, children: Int, units: Int }

const leeways: List<Leeway> = [
  Leeway { parent: 0, children: 1, units: 1 },
  Leeway { parent: 4, children: 2, units: 2 },
  Leeway { parent: 29, children: 3, units: 3 },
  Leeway { parent: 39, children: 2, units: 3 },
  Leeway { parent: 40, children: 2, units: 4 },
  Leeway { parent: 4_000_000_000_000_000_009, children: 2, units: 400_000_000_000_000_000 },
]

test "a warning begins one unit past the limit, above or below it" with scenarios {
  Leeway { parent, children, units } = leeways[each(0..leeways.size)]
  lock = each("", "!")
  with_tool(
    () => for difference in [-units - 1, -units, units, units + 1] {
      total = parent + difference
      if total < 0 { continue }

      // A blank with nothing under it is a child too.
      var input = "L / M | Jan\nA | {parent}{lock}\n  B | {total}\n"
      for child in 1..children { input.add("  C{child} |\n") }
      run = run_command("", input: input)
      expect run.exit_code == 0
      expect run.stderr
        == if difference.abs() > units {
          "reconcile: warning: line 2: Jan: A is {parent}, but the lines under it come to {total}\n"
        } else {
          ""
        }
    }
  )
}

test "a figure that a lock wipes out or revives is warned of" with scenarios {
  input = """
    Product / Region | Jan | Feb | Mar
    Road | 1000 | 100 | 100
      North | 1000! | 98! | 92!
      South | 90 | 0 | 0
    """
  stdout = """
    Product,Region,period,kind,figure,original,locked
    Road,,Jan,total,1000,1000,no
    Road,,Feb,total,100,100,no
    Road,,Mar,total,100,100,no
    Road,North,Jan,detail,1000,1000,yes
    Road,North,Feb,detail,98,98,yes
    Road,North,Mar,detail,92,92,yes
    Road,South,Jan,detail,0,90,no
    Road,South,Feb,detail,2,0,no
    Road,South,Mar,detail,8,0,no

    """
  stderr = """
    reconcile: warning: line 4: Jan: South is 90, but comes out as 0
    reconcile: warning: line 4: Mar: South is 0, but comes out as 8

    """
  expect_run(input, CommandResult { stdout, stderr })
}

test "a move is quoted as typed, after the gaps, and isn't warned of under one" with scenarios {
  input = """
    Family / Product / Region | Jan
    Bikes |
      Road | 1000
        North | 1000!
        South | 90.4
      Gravel | 150
        North | 60
        South | 40
      Kids | 100
        North | 97!
        South | 0
    """
  stdout = """
    Family,Product,Region,period,kind,figure,original,locked
    Bikes,,,Jan,total,1250,,no
    Bikes,Road,,Jan,total,1000,1000,no
    Bikes,Road,North,Jan,detail,1000,1000,yes
    Bikes,Road,South,Jan,detail,0,90.4,no
    Bikes,Gravel,,Jan,total,150,150,no
    Bikes,Gravel,North,Jan,detail,90,60,no
    Bikes,Gravel,South,Jan,detail,60,40,no
    Bikes,Kids,,Jan,total,100,100,no
    Bikes,Kids,North,Jan,detail,97,97,yes
    Bikes,Kids,South,Jan,detail,3,0,no

    """
  stderr = """
    reconcile: warning: line 6: Jan: Gravel is 150, but the lines under it come to 100
    reconcile: warning: line 5: Jan: South is 90.4, but comes out as 0
    reconcile: warning: line 11: Jan: South is 0, but comes out as 3

    """
  expect_run(input, CommandResult { stdout, stderr }, args: "--places 0")
}

test "a gap in one period leaves out the moves in those joined to it, and in no others"
    with scenarios {
  input = """
    L / M | Jan | Feb | Q1 = Jan + Feb | Apr | Q2 = Apr | Next
    A | 100 | 50 | | 100 | | 100
      B | 100! | 10 | | 100! | | 100!
      C | 9 | 10 | | 9 | 9 | 9.0
    """
  with_tool(() => {
    expect run_command("", input: input).stderr.lines() == [
      "reconcile: warning: line 2: Feb: A is 50, but the lines under it come to 20",
      "reconcile: warning: line 4: Apr: C is 9, but comes out as 0",
      "reconcile: warning: line 4: Q2: C is 9, but comes out as 0",
      "reconcile: warning: line 4: Next: C is 9.0, but comes out as 0.0",
    ]
  })
}

test "a move is warned of in a period that's in no total, beside one that has a gap"
    with scenarios {
  input = """
    Product / Region | Jan | Feb | Q1 = Jan + Feb | Next
    Road | 100 | 50 | | 100
      North | 100! | 10 | | 100!
      South | 9 | 10 | | 9
    """
  stdout = """
    Product,Region,period,kind,figure,original,locked
    Road,,Jan,total,100,100,no
    Road,,Feb,total,50,50,no
    Road,,Q1,total,150,,no
    Road,,Next,total,100,100,no
    Road,North,Jan,detail,100,100,yes
    Road,North,Feb,detail,25,10,no
    Road,North,Q1,total,125,,no
    Road,North,Next,detail,100,100,yes
    Road,South,Jan,detail,0,9,no
    Road,South,Feb,detail,25,10,no
    Road,South,Q1,total,25,,no
    Road,South,Next,detail,0,9,no

    """
  stderr = """
    reconcile: warning: line 2: Feb: Road is 50, but the lines under it come to 20
    reconcile: warning: line 4: Next: South is 9, but comes out as 0

    """
  expect_run(input, CommandResult { stdout, stderr })
}

test "a move is warned of from one unit past its limit, up or down" with scenarios {
  (figure, limit) =
    each((0, 2), (11, 2), (12, 3), (103, 25), (3_000_000_000_000_003, 750_000_000_000_000))
  lock = 10 * figure + 100
  with_tool(
    () => for difference in [-limit - 1, -limit, limit, limit + 1] {
      amount = figure + difference
      if amount < 0 { continue }

      run = run_command(
        "",
        input: "L / M | Jan\nA | {lock + amount}\n  B | {lock}!\n  C | {figure}",
      )
      expect run.exit_code == 0
      expect run.stderr
        == if difference.abs() > limit {
          "reconcile: warning: line 4: Jan: C is {figure}, but comes out as {amount}\n"
        } else {
          ""
        }
    }
  )
}

test "a warning goes by the rounded figures, but quotes its line's as typed" with scenarios {
  input = """
    Product / Region | Jan
    Road | 150.25
      North | 66.4
      South | 33.4
    """
  stdout = """
    Product,Region,period,kind,figure,original,locked
    Road,,Jan,total,150,150.25,no
    Road,North,Jan,detail,100,66.4,no
    Road,South,Jan,detail,50,33.4,no

    """
  stderr = "reconcile: warning: line 2: Jan: Road is 150.25, but the lines under it come to 99\n"
  expect_run(input, CommandResult { stdout, stderr }, args: "--places 0")
}

test "a sheet that conflicts or is refused in a later period gets no warnings" with scenarios {
  (cell, exit_code) = each(("11!", 1), ("-1", 2), ("{Int.max_value()}", 2))
  with_tool(() => {
    run = run_command("", input: "L / M | Jan | Feb\nA | 100 | 10\n  B | 5 | {cell}")
    expect run.exit_code == exit_code and run.stdout == "" and not run.stderr.contains("warning")
  })
}
