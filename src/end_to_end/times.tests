// The ways that a session may write its times.
import server/scenarios { CommandResult }
import /src/main { one_pair, refusal, run_on }

test "a morning's session is read after a spreadsheet has dropped a leading zero" with scenarios {
  morning = """
    time,position,10uA,1mA
    9:59:00,REF,0.541200,0.660960
    09:59:30,A1,0.541900,0.661700
    10:00:30,A2,0.542110,0.661925
    10:01,REF,0.541600,0.661360
    """

  expected = """
    PICKING SHEET
    2 parts: 2 in sets, 0 spare, 0 held back

    No shortages.

    BUILD LIST
    Circuit  Kind  Wanted  Made  Tolerance  Worst
    VCO      pair       1     1      50 uV  25 uV

    SETS
    Set  Circuit  Worst  Parts
     #1  VCO      25 uV  A1, A2

    PICK BY TRAY POSITION
         Position  Set  Circuit
    [ ]  A1         #1  VCO
    [ ]  A2         #1  VCO

    """

  expect run_on(morning, one_pair(50)) == CommandResult { stdout: expected }
}

test "after a date, an hour may have one digit, but a minute may not" with scenarios {
  dated = """
    time,position,10uA,1mA
    2027-01-07 9:04,REF,0.541200,0.660960
    2027-01-07 9:5,A1,0.541800,0.661600
    2027-01-07 9:06,A2,0.541810,0.661620
    2027-01-07 9:07,REF,0.541200,0.660960
    """

  message =
    "\"2027-01-07 9:5\" isn't a time such as 09:30:15, 2027-01-07 09:30 or a number of seconds"
  expect run_on(dated, one_pair(50)) == refusal("session", 3, message)
}

test "clock times can't pass midnight without dates" with scenarios {
  measured = """
    time,position,10uA,1mA
    23:58,REF,0.541200,0.660960
    23:59,A1,0.541300,0.661060
    00:01,A2,0.541522,0.661270
    00:02,REF,0.541600,0.661360
    """

  message = "the time goes backward (add dates if the session spans days)"
  expect run_on(measured, one_pair(50)) == refusal("session", 4, message)
}

fn too_large(time: Str) -> Text {
  "\"{time}\" is too large to be a number of seconds (write a date as 2027-01-07 09:30:15)"
}

test "a date without separators is refused, and not taken for seconds" with scenarios {
  measured = """
    time,position,1mA
    20270107095800,REF,0.660000
    20270107095900,A1,0.661100
    20270107100100,A2,0.661482
    20270107100200,REF,0.660400
    """

  expect run_on(measured, one_pair(50)) == refusal("session", 2, too_large("20270107095800"))
}

test "seconds stop just short of ten billion" with scenarios {
  measured = """
    time,position,1mA
    9999999997,REF,0.660000
    9999999998,A1,0.660100
    9999999999.5,A2,0.660110
    1E+10,REF,0.660000
    """

  expect run_on(measured, one_pair(50)) == refusal("session", 5, too_large("1E+10"))
}
