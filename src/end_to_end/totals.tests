// Examples of how totals are spread and added up.
import server/scenarios { CommandResult }
import ../main { expect_run }

test "a top-level total moves the months, and the other totals become their sums" with scenarios {
  input = """
    Product / Region | Jan | Feb | Mar | Q1 = Jan + Feb + Mar
    Road | 100 | 100 | 100 | 400
      North | 60 | 60! | 50 |
      South | 40 | 40 | 50 | 130
    """
  stdout = """
    Product,Region,period,kind,figure,original,locked
    Road,,Jan,total,142,100,no
    Road,,Feb,total,117,100,no
    Road,,Mar,total,141,100,no
    Road,,Q1,total,400,400,no
    Road,North,Jan,detail,85,60,no
    Road,North,Feb,detail,60,60,yes
    Road,North,Mar,detail,71,50,no
    Road,North,Q1,total,216,,no
    Road,South,Jan,detail,57,40,no
    Road,South,Feb,detail,57,40,no
    Road,South,Mar,detail,70,50,no
    Road,South,Q1,total,184,130,no

    """
  stderr = "reconcile: warning: line 2: Q1: Road is 400, but its periods come to 300\n"
  expect_run(input, CommandResult { stdout, stderr })
}

test "a locked total is kept, and the lines beside it give way" with scenarios {
  input = """
    Product / Region | Jan | Feb | Mar | Q1 = Jan + Feb + Mar
    Road | 100 | 110 | 120 |
      North | 30! | 40 | 50 | 130!
      South | 70 | 70 | 70 | 210
    """
  stdout = """
    Product,Region,period,kind,figure,original,locked
    Road,,Jan,total,100,100,no
    Road,,Feb,total,110,110,no
    Road,,Mar,total,120,120,no
    Road,,Q1,total,330,,no
    Road,North,Jan,detail,30,30,yes
    Road,North,Feb,detail,44,40,no
    Road,North,Mar,detail,56,50,no
    Road,North,Q1,total,130,130,yes
    Road,South,Jan,detail,70,70,no
    Road,South,Feb,detail,66,70,no
    Road,South,Mar,detail,64,70,no
    Road,South,Q1,total,200,210,no

    """
  expect_run(input, CommandResult { stdout })
}

test "totals may be nested and in any order, and share their decimal places" with scenarios {
  input = """
    Product / Region | Year = H2 + H1 | Q1 | Q2 | H1 = Q2 + Q1 | Q3 | Q4 | H2 = Q3 + Q4 | Next
    Road | 10.1 | | | | | | | 7
      North | | 1 | 1 | | 1 | 1 | | 3
      South | | 1 | 1 | 3! | | | 2 | 3
    """
  stdout = """
    Product,Region,period,kind,figure,original,locked
    Road,,Year,total,10.1,10.1,no
    Road,,Q1,total,2.7,,no
    Road,,Q2,total,2.7,,no
    Road,,H1,total,5.4,,no
    Road,,Q3,total,2.4,,no
    Road,,Q4,total,2.3,,no
    Road,,H2,total,4.7,,no
    Road,,Next,total,7,7,no
    Road,North,Year,total,4.8,,no
    Road,North,Q1,detail,1.2,1,no
    Road,North,Q2,detail,1.2,1,no
    Road,North,H1,total,2.4,,no
    Road,North,Q3,detail,1.2,1,no
    Road,North,Q4,detail,1.2,1,no
    Road,North,H2,total,2.4,,no
    Road,North,Next,detail,4,3,no
    Road,South,Year,total,5.3,,no
    Road,South,Q1,detail,1.5,1,no
    Road,South,Q2,detail,1.5,1,no
    Road,South,H1,total,3,3,yes
    Road,South,Q3,detail,1.2,,no
    Road,South,Q4,detail,1.1,,no
    Road,South,H2,total,2.3,2,no
    Road,South,Next,detail,3,3,no

    """
  stderr = """
    reconcile: warning: line 2: Year: Road is 10.1, but its periods come to 6.0
    reconcile: warning: line 4: H1: South is 3, but its periods come to 2.0
    reconcile: warning: line 4: H2: South is 2, but its periods come to 0.0

    """
  expect_run(input, CommandResult { stdout, stderr })
}

test "a month that holds only locks takes no share of a total" with scenarios {
  input = """
    Family / Product / Region | Jan | Feb | Mar | Q1 = Jan + Feb + Mar
    Bikes | 100 | 100 | 100 | 320
      Road | 59 | 60 | 60 |
        North | 35! | 30 | 30 |
        South | 26! | 30 | 30 | 90!
      Gravel | 41! | 40 | 40 |
    """
  stdout = """
    Family,Product,Region,period,kind,figure,original,locked
    Bikes,,,Jan,total,102,100,no
    Bikes,,,Feb,total,109,100,no
    Bikes,,,Mar,total,109,100,no
    Bikes,,,Q1,total,320,320,no
    Bikes,Road,,Jan,total,61,59,no
    Bikes,Road,,Feb,total,64,60,no
    Bikes,Road,,Mar,total,64,60,no
    Bikes,Road,,Q1,total,189,,no
    Bikes,Road,North,Jan,detail,35,35,yes
    Bikes,Road,North,Feb,detail,32,30,no
    Bikes,Road,North,Mar,detail,32,30,no
    Bikes,Road,North,Q1,total,99,,no
    Bikes,Road,South,Jan,detail,26,26,yes
    Bikes,Road,South,Feb,detail,32,30,no
    Bikes,Road,South,Mar,detail,32,30,no
    Bikes,Road,South,Q1,total,90,90,yes
    Bikes,Gravel,,Jan,detail,41,41,yes
    Bikes,Gravel,,Feb,detail,45,40,no
    Bikes,Gravel,,Mar,detail,45,40,no
    Bikes,Gravel,,Q1,total,131,,no

    """
  expect_run(input, CommandResult { stdout })
}

test "tied months take turns at a spare unit, afresh under each top-level line" with scenarios {
  input = """
    Product / Region | Jan | Feb | Q1 = Jan + Feb
    Gravel | | |
      North | 2 | 2 | 3
    Road | 6 | 6 | 12
      North | 2 | 2 | 3!
      South | 2 | 2 | 3!
      East | 2 | 2 | 3!
      West | 2 | 2 | 3!
    """
  stdout = """
    Product,Region,period,kind,figure,original,locked
    Gravel,,Jan,total,2,,no
    Gravel,,Feb,total,1,,no
    Gravel,,Q1,total,3,,no
    Gravel,North,Jan,detail,2,2,no
    Gravel,North,Feb,detail,1,2,no
    Gravel,North,Q1,total,3,3,no
    Road,,Jan,total,6,6,no
    Road,,Feb,total,6,6,no
    Road,,Q1,total,12,12,no
    Road,North,Jan,detail,2,2,no
    Road,North,Feb,detail,1,2,no
    Road,North,Q1,total,3,3,yes
    Road,South,Jan,detail,1,2,no
    Road,South,Feb,detail,2,2,no
    Road,South,Q1,total,3,3,yes
    Road,East,Jan,detail,2,2,no
    Road,East,Feb,detail,1,2,no
    Road,East,Q1,total,3,3,yes
    Road,West,Jan,detail,1,2,no
    Road,West,Feb,detail,2,2,no
    Road,West,Q1,total,3,3,yes

    """
  expect_run(input, CommandResult { stdout })
}

test "a parent's spare unit goes to the month where the lines under it have theirs" with scenarios {
  input = """
    Family / Product / Region | Jan | Feb | Mar | Q1 = Jan + Feb + Mar
    Bikes | 1 | 1 | 1 | 2
      Road | 0 | 0 | 0 | 1
        North | 0 | 0 | 0 | 1
      Gravel | 0 | 0 | 0 | 1
        Closed | 0 | 0 | 0 | 0
        South | 0 | 0 | 0 | 1
    """
  stdout = """
    Family,Product,Region,period,kind,figure,original,locked
    Bikes,,,Jan,total,1,1,no
    Bikes,,,Feb,total,1,1,no
    Bikes,,,Mar,total,0,1,no
    Bikes,,,Q1,total,2,2,no
    Bikes,Road,,Jan,total,1,0,no
    Bikes,Road,,Feb,total,0,0,no
    Bikes,Road,,Mar,total,0,0,no
    Bikes,Road,,Q1,total,1,1,no
    Bikes,Road,North,Jan,detail,1,0,no
    Bikes,Road,North,Feb,detail,0,0,no
    Bikes,Road,North,Mar,detail,0,0,no
    Bikes,Road,North,Q1,total,1,1,no
    Bikes,Gravel,,Jan,total,0,0,no
    Bikes,Gravel,,Feb,total,1,0,no
    Bikes,Gravel,,Mar,total,0,0,no
    Bikes,Gravel,,Q1,total,1,1,no
    Bikes,Gravel,Closed,Jan,detail,0,0,no
    Bikes,Gravel,Closed,Feb,detail,0,0,no
    Bikes,Gravel,Closed,Mar,detail,0,0,no
    Bikes,Gravel,Closed,Q1,total,0,0,no
    Bikes,Gravel,South,Jan,detail,0,0,no
    Bikes,Gravel,South,Feb,detail,1,0,no
    Bikes,Gravel,South,Mar,detail,0,0,no
    Bikes,Gravel,South,Q1,total,1,1,no

    """
  expect_run(input, CommandResult { stdout })
}

test "a total with an unknown part exits with 2" with scenarios {
  input = """
    Product / Region | Jan | Feb | Mar | Q1 = Jan + Feb + March
    Road | 1 | 1 | 1 | 3
    """
  stderr = """
    reconcile: line 1: Q1: there's no period called "March"

    """
  expect_run(input, CommandResult { exit_code: 2, stderr })
}
