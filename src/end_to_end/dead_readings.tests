// A dead tester and dead parts, which stray or read flat, and what --bridge lets through.
import server/scenarios { CommandResult, run_command }
import /src/main { one_pair, readings, refusal, run_on, with_files }

test "parts that were read with a lead off don't become the best pair" with scenarios {
  lead_falls_off = """
    time,position,10uA,1mA
    0,REF,0.540000,0.660000
    1,A1,0.541000,0.661000
    2,A2,0.541008,0.661008
    3,REF,0.540000,0.660000
    4,REF,0.000001,0.000002
    5,A3,0.000002,0.000001
    6,A4,0.000000,0.000001
    7,REF,0.000001,0.000000
    """

  expect run_on(lead_falls_off, one_pair(10)) == CommandResult {
    exit_code: 2,
    stderr: "matchsets: session:6: the reference is 659,998 uV from its first reading, which is "
      + "more than room drift (remove the rows that were taken with a bad connection)\n",
  }
}

test "a reference is refused a microvolt past 0.1 V from its first reading" with scenarios {
  measured = """
    time,position,10uA,1mA
    0,REF,0.541200,0.660960
    10,A1,0.541210,0.660970
    20,REF,0.541200,0.760960
    30,A2,0.541220,0.760980
    40,REF,0.541200,0.760961
    """

  message = "the reference is 100,001 uV from its first reading, which is more than room drift "
    + "(remove the rows that were taken with a bad connection)"
  expect run_on(measured, one_pair(50)) == refusal("session", 6, message)
}

const flat = "the reference reads flat, as it does when the tester is dead, so check the leads "
  + "(use --bridge for a bridge tester)"

test "a tester that's dead all session is refused" with scenarios {
  shorted = """
    time,position,10uA,1mA
    0,REF,0.000001,0.000002
    10,A1,0.000002,0.000001
    20,A2,0.000000,0.000003
    30,REF,0.000001,0.000000
    """

  open = """
    time,position,10uA,1mA
    0,REF,4.999000,5.000000
    10,A1,4.999002,5.000001
    20,A2,4.999001,5.000003
    30,REF,4.999000,5.000000
    """

  expect run_on(each(shorted, open), one_pair(50)) == refusal("session", 2, flat)
}

test "with one test current, a reference within 1,000 uV of zero is refused" with scenarios {
  fading = """
    time,position,100uA
    0,REF,-0.001001
    10,A1,-0.000700
    20,A2,-0.000690
    30,REF,-0.001000
    """

  expect run_on(fading, one_pair(50)) == refusal("session", 5, flat)
}

test "--bridge accepts a flat reference, and a dead part is still held back" with scenarios {
  bridged = """
    time,position,10uA,1mA
    0,REF,0.000000,0.000000
    10,A1,0.000310,0.000330
    20,A2,0.000340,0.000350
    30,A3,0.400030,0.500030
    40,REF,0.000040,0.000040
    """

  expected = """
    PICKING SHEET
    3 parts: 2 in sets, 0 spare, 1 held back

    No shortages.

    BUILD LIST
    Circuit  Kind  Wanted  Made  Tolerance  Worst
    VCO      pair       1     1      50 uV  20 uV

    SETS
    Set  Circuit  Worst  Parts
     #1  VCO      20 uV  A1, A2

    PICK BY TRAY POSITION
         Position  Set  Circuit
    [ ]  A1         #1  VCO
    [ ]  A2         #1  VCO

    MEASURE AGAIN
    Position  Why
    A3        held back: it's 500,000 uV from the reference, so may be dead

    """

  expect run_on(bridged, one_pair(50), "--bridge") == CommandResult { stdout: expected }
}

test "--bridge changes nothing for a live reference, or for one that goes dead" with scenarios {
  with_files(readings + each("", "\n70,REF,0,0", "\n70,REF,0,"), one_pair(10), () => {
    expect run_command("--bridge session build") == run_command("session build")
  })
}

test "shorted JFETs are neither the best pair nor its standby" with scenarios {
  measured = """
    time,position,10uA,100uA,1mA
    0,REF,-0.900000,-0.800000,-0.500000
    1,A1,-1.700000,-1.600000,-1.250000
    2,A2,-1.700400,-1.600300,-1.250200
    3,A3,0.000001,0.000002,0.000004
    4,A4,0.000002,0.000001,0.000003
    5,A5,0.000000,0.000000,0.000000
    6,A6,-1.200000,-1.100000,-0.780000
    7,A7,-0.700000,-0.600000,-0.320000
    8,REF,-0.900000,-0.800000,-0.500000
    """

  expected = """
    PICKING SHEET
    7 parts: 2 in sets, 0 on standby, 2 spare, 3 held back

    No shortages.

    BUILD LIST
    Circuit  Kind  Wanted  Made  Tolerance   Worst
    Input    pair       1     1   1,000 uV  400 uV

    SETS
    Set  Circuit   Worst  Parts   Standby
     #1  Input    400 uV  A1, A2  -

    PICK BY TRAY POSITION
         Position  Set  Circuit
    [ ]  A1         #1  Input
    [ ]  A2         #1  Input

    MEASURE AGAIN
    Position  Why
    A3        held back: it reads flat, so may be dead
    A4        held back: it reads flat, so may be dead
    A5        held back: it reads flat, so may be dead

    """

  list = "circuit,kind,sets,tolerance_uv\nInput,pair,1,1000"
  expect run_on(measured, list, "--max-offset 1000000 --standby")
    == CommandResult { stdout: expected }
}

test "shorted germanium parts are held back, until they're read live" with scenarios {
  measured = """
    time,position,10uA,100uA
    0,REF,0.035000,0.092000
    1,A1,0.000000,0.000000
    2,A2,0.036200,0.093300
    3,A3,0.000000,0.000000
    4,A4,0.050000,0.051000
    5,A5,0.036100,0.093100
    6,A6,0.500000,0.500000
    7,A1,0.036000,0.093000
    8,A5,0.000000,0.000000
    9,REF,0.035000,0.092000
    """

  expected = """
    PICKING SHEET
    6 parts: 2 in sets, 0 spare, 4 held back

    No shortages.

    BUILD LIST
    Circuit  Kind  Wanted  Made  Tolerance   Worst
    Input    pair       1     1   1,000 uV  300 uV

    SETS
    Set  Circuit   Worst  Parts
     #1  Input    300 uV  A1, A2

    PICK BY TRAY POSITION
         Position  Set  Circuit
    [ ]  A1         #1  Input
    [ ]  A2         #1  Input

    MEASURE AGAIN
    Position  Why
    A3        held back: it reads flat, so may be dead
    A4        held back: it reads flat, so may be dead
    A5        held back: it reads flat, so may be dead
    A6        held back: it's 465,000 uV from the reference, so may be dead

    """

  list = "circuit,kind,sets,tolerance_uv\nInput,pair,1,1000"
  expect run_on(measured, list) == CommandResult { stdout: expected }
}
