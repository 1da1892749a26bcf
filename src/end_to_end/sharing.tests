// Examples of how a parent is shared among the lines under it.
import server/scenarios { CommandResult }
import ../main { expect_run }

test "a small cut doesn't wipe out a region that's beside a lock" with scenarios {
  input = """
    Family / Product / Region | Jan | Feb
    Bikes | 1970 | 2100
      Road | 1000 | 1000
        North | 990! | 990!
        South | 10 | 10
      Gravel | 1000 | 1000
        North | 500 | 500
        South | 500 | 500
    """
  stdout = """
    Family,Product,Region,period,kind,figure,original,locked
    Bikes,,,Jan,total,1970,1970,no
    Bikes,,,Feb,total,2100,2100,no
    Bikes,Road,,Jan,total,1000,1000,no
    Bikes,Road,,Feb,total,1001,1000,no
    Bikes,Road,North,Jan,detail,990,990,yes
    Bikes,Road,North,Feb,detail,990,990,yes
    Bikes,Road,South,Jan,detail,10,10,no
    Bikes,Road,South,Feb,detail,11,10,no
    Bikes,Gravel,,Jan,total,970,1000,no
    Bikes,Gravel,,Feb,total,1099,1000,no
    Bikes,Gravel,North,Jan,detail,485,500,no
    Bikes,Gravel,North,Feb,detail,550,500,no
    Bikes,Gravel,South,Jan,detail,485,500,no
    Bikes,Gravel,South,Feb,detail,549,500,no

    """
  expect_run(input, CommandResult { stdout })
}

test "a line whose locks use up its figure only shares if no sibling has a free part"
    with scenarios {
  input = """
    Family / Product / Region | Jan | Feb
    Bikes | 103 | 103
      Road | 48 | 48
        North | 50! | 50!
        South | 1 | 1
      Gravel | 50 | 50
        North | 50! | 40!
        South | 0 | 10
    """
  stdout = """
    Family,Product,Region,period,kind,figure,original,locked
    Bikes,,,Jan,total,103,103,no
    Bikes,,,Feb,total,103,103,no
    Bikes,Road,,Jan,total,52,48,no
    Bikes,Road,,Feb,total,50,48,no
    Bikes,Road,North,Jan,detail,50,50,yes
    Bikes,Road,North,Feb,detail,50,50,yes
    Bikes,Road,South,Jan,detail,2,1,no
    Bikes,Road,South,Feb,detail,0,1,no
    Bikes,Gravel,,Jan,total,51,50,no
    Bikes,Gravel,,Feb,total,53,50,no
    Bikes,Gravel,North,Jan,detail,50,50,yes
    Bikes,Gravel,North,Feb,detail,40,40,yes
    Bikes,Gravel,South,Jan,detail,1,0,no
    Bikes,Gravel,South,Feb,detail,13,10,no

    """
  stderr = "reconcile: warning: line 8: Feb: South is 10, but comes out as 13\n"
  expect_run(input, CommandResult { stdout, stderr })
}

test "a blank has a free part, and a line that holds only locks has none" with scenarios {
  input = """
    Family / Product / Region | Jan
    Bikes | 12.1
      Road |
        North | 7.0!
        South | 2
      Gravel | 2
      Kids | 1.1
        North | 1!
    """
  stdout = """
    Family,Product,Region,period,kind,figure,original,locked
    Bikes,,,Jan,total,12.1,12.1,no
    Bikes,Road,,Jan,total,9.1,,no
    Bikes,Road,North,Jan,detail,7.0,7.0,yes
    Bikes,Road,South,Jan,detail,2.1,2,no
    Bikes,Gravel,,Jan,detail,2.0,2,no
    Bikes,Kids,,Jan,total,1.0,1.1,no
    Bikes,Kids,North,Jan,detail,1,1,yes

    """
  expect_run(input, CommandResult { stdout })
}
