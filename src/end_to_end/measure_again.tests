// The parts that are held back, and the spare ones that are worth measuring again.
import server/scenarios { CommandResult }
import /src/main { one_pair, pair_and_quartets, readings, run_on }

test "each reason to hold a part back reaches the sheet, though the parts would match"
    with scenarios {
  doubtful = """
    time,position,1mA
    0,A1,0.600000
    1,REF,0.600000
    2,A2,
    3,A3,0.600011
    4,a-03,0.600000
    5,A4,0.000000
    6,A5,0.000000
    7,REF,0.600000
    7,A6,0.600000
    8,REF,0.600501
    9,A7,0.600501
    """

  expected = """
    A1        held back: the reference wasn't read before it
    A2        held back: a voltage is missing
    a-03      held back: two readings of it differ by 11 uV
    A4        held back: it's 600,000 uV from the reference, so may be dead
    A5        held back: it's 600,000 uV from the reference, so may be dead
    A6        held back: the reference moved 501 uV around it
    A7        held back: the reference wasn't read after it

    """

  result = run_on(doubtful, pair_and_quartets)
  expect result.exit_code == 1 and result.stdout.ends_with(expected)
  expect result.stdout.contains("7 parts: 0 in sets, 0 spare, 7 held back")
}

test "the options move the limits of trust" with scenarios {
  expect run_on(readings, one_pair(10), "--max-drift 499").stdout
    .contains("B2        held back: the reference moved 500 uV around it")
  expect run_on(readings, one_pair(10), "--max-offset 599700").stdout
    .contains("A1        held back: it reads flat")
  expect run_on(readings, one_pair(10), "--max-offset 599700 --bridge").stdout
    .contains("2 spare, 1 held back")
}

test "the reference may move by just --max-drift around a part" with scenarios {
  measured = """
    time,position,10uA,1mA
    0,A1,0.541200,0.660960
    10,REF,0.541200,0.660960
    20,A2,0.541400,0.661160
    40,A3,0.541620,0.661390
    60,REF,0.541700,0.661460
    70,A4,0.541900,0.661660
    80,REF,0.542200,0.661961
    90,A5,0.542300,0.662061
    """

  expected = """
    PICKING SHEET
    5 parts: 2 in sets, 0 spare, 3 held back

    No shortages.

    BUILD LIST
    Circuit  Kind  Wanted  Made  Tolerance  Worst
    VCO      pair       1     1      50 uV  30 uV

    SETS
    Set  Circuit  Worst  Parts
     #1  VCO      30 uV  A2, A3

    PICK BY TRAY POSITION
         Position  Set  Circuit
    [ ]  A2         #1  VCO
    [ ]  A3         #1  VCO

    MEASURE AGAIN
    Position  Why
    A1        held back: the reference wasn't read before it
    A4        held back: the reference moved 501 uV around it
    A5        held back: the reference wasn't read after it

    """

  stricter = """
    PICKING SHEET
    5 parts: 0 in sets, 0 spare, 5 held back

    SHORTAGES
    VCO  short by 1 pair

    BUILD LIST
    Circuit  Kind  Wanted  Made  Tolerance  Worst
    VCO      pair       1     0      50 uV      -

    MEASURE AGAIN
    Position  Why
    A1        held back: the reference wasn't read before it
    A2        held back: the reference moved 500 uV around it
    A3        held back: the reference moved 500 uV around it
    A4        held back: the reference moved 501 uV around it
    A5        held back: the reference wasn't read after it

    """

  expect run_on(measured, one_pair(50)) == CommandResult { stdout: expected }
  expect run_on(measured, one_pair(50), "--max-drift 499")
    == CommandResult { exit_code: 1, stdout: stricter }
}

test "a pasted row doesn't release a doubtful part, though a later reading does" with scenarios {
  measured = """
    time,position,1mA
    1799315880,REF,0.660000
    1799315881,A1,0.664000
    1799315882,1-11,0.660020
    1799315883,11-1,0.665000
    1799315884,111,0.669000
    1799315885,A1,0.660010
    1799315885,11-1,0.660050
    1799315885,a-01,0.66001
    1799315886,11-1,0.660050
    1799315887,REF,0.660000
    """

  expected = """
    PICKING SHEET
    4 parts: 2 in sets, 1 spare, 1 held back

    No shortages.

    BUILD LIST
    Circuit  Kind  Wanted  Made  Tolerance  Worst
    VCO      pair       1     1      50 uV  30 uV

    SETS
    Set  Circuit  Worst  Parts
     #1  VCO      30 uV  1-11, 11-1

    PICK BY TRAY POSITION
         Position  Set  Circuit
    [ ]  1-11       #1  VCO
    [ ]  11-1       #1  VCO

    MEASURE AGAIN
    Position  Why
    A1        held back: two readings of it differ by 3,990 uV

    """

  expect run_on(measured, one_pair(50)) == CommandResult { stdout: expected }
}

test "a near miss is listed in tray order among the parts to measure again" with scenarios {
  expected = """
    A1        held back: it's 599,700 uV from the reference, so may be dead
    A10       spare: with B2, it misses VCO by 1 uV
    B2        spare: with A10, it misses VCO by 1 uV
    C1        held back: the reference wasn't read after it

    """

  expect run_on(readings, one_pair(9)).stdout.ends_with(expected)
}

test "a spare part with a kink is listed, and those that are only far off aren't" with scenarios {
  measured = """
    time,position,10uA,100uA,1mA
    09:00,REF,0.541200,0.600870,0.660960
    09:01,A1,0.541200,0.600870,0.660960
    09:02,A2,0.541210,0.600882,0.660971
    09:03,A3,0.543200,0.602871,0.662963
    09:04,A4,0.540300,0.599969,0.660060
    09:05,A5,0.541600,0.601770,0.661360
    09:06,REF,0.541200,0.600870,0.660960
    """

  expected = """
    PICKING SHEET
    5 parts: 2 in sets, 3 spare, 0 held back

    No shortages.

    BUILD LIST
    Circuit  Kind  Wanted  Made  Tolerance  Worst
    VCO      pair       1     1      50 uV  12 uV

    SETS
    Set  Circuit  Worst  Parts
     #1  VCO      12 uV  A1, A2

    PICK BY TRAY POSITION
         Position  Set  Circuit
    [ ]  A1         #1  VCO
    [ ]  A2         #1  VCO

    MEASURE AGAIN
    Position  Why
    A5        spare: its curve has a kink of 500 uV, so check its contacts

    """

  expect run_on(measured, one_pair(50)) == CommandResult { stdout: expected }
}
