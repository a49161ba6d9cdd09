// Sheets with --standby.
import server/scenarios { CommandResult }
import /src/main { run_on }

test "--standby adds a count, a column and a row for each standby" with scenarios {
  measured = """
    time,position,10uA,1mA
    09:00,REF,0.541200,0.660960
    09:01,A1,0.541300,0.661060
    09:02,A2,0.543200,0.662960
    09:03,A3,0.541335,0.661095
    09:04,A4,0.541310,0.661070
    09:05,A5,0.543220,0.662980
    09:06,A6,0.543250,0.663010
    09:07,A7,0.543380,0.663140
    09:08,A8,0.543260,0.663020
    09:09,A9,0.538200,0.657960
    09:10,REF,0.541200,0.660960
    """

  list = """
    circuit,kind,sets,tolerance_uv
    VCO,pair,1,50
    Ladder filter,quartet,1,250
    """

  expected = """
    PICKING SHEET
    9 parts: 6 in sets, 2 on standby, 1 spare, 0 held back

    No shortages.

    BUILD LIST
    Circuit        Kind     Wanted  Made  Tolerance  Worst
    VCO            pair          1     1      50 uV  10 uV
    Ladder filter  quartet       1     1     250 uV  60 uV

    SETS
    Set  Circuit        Worst  Parts           Standby
     #1  VCO            10 uV  A1, A4          A3
     #2  Ladder filter  60 uV  A2, A5, A6, A8  A7

    PICK BY TRAY POSITION
         Position  Set  Circuit
    [ ]  A1         #1  VCO
    [ ]  A2         #2  Ladder filter
    [ ]  A3         #1  VCO (standby)
    [ ]  A4         #1  VCO
    [ ]  A5         #2  Ladder filter
    [ ]  A6         #2  Ladder filter
    [ ]  A7         #2  Ladder filter (standby)
    [ ]  A8         #2  Ladder filter

    """

  without = """
    PICKING SHEET
    9 parts: 6 in sets, 3 spare, 0 held back

    No shortages.

    BUILD LIST
    Circuit        Kind     Wanted  Made  Tolerance  Worst
    VCO            pair          1     1      50 uV  10 uV
    Ladder filter  quartet       1     1     250 uV  60 uV

    SETS
    Set  Circuit        Worst  Parts
     #1  VCO            10 uV  A1, A4
     #2  Ladder filter  60 uV  A2, A5, A6, A8

    PICK BY TRAY POSITION
         Position  Set  Circuit
    [ ]  A1         #1  VCO
    [ ]  A2         #2  Ladder filter
    [ ]  A4         #1  VCO
    [ ]  A5         #2  Ladder filter
    [ ]  A6         #2  Ladder filter
    [ ]  A8         #2  Ladder filter

    """

  expect run_on(measured, list, "--standby") == CommandResult { stdout: expected }
  expect run_on(measured, list) == CommandResult { stdout: without }
}

test "a standby in a kit is picked with its set's unit" with scenarios {
  measured = """
    time,position,10uA,1mA
    09:00,REF,0.541200,0.660960
    09:01,A1,0.542230,0.661990
    09:02,A2,0.541300,0.661060
    09:03,A3,0.541305,0.661065
    09:04,A4,0.542200,0.661960
    09:05,A5,0.542212,0.661972
    09:06,A6,0.541280,0.661040
    09:07,B1,0.546200,0.665960
    09:08,B2,0.546300,0.666060
    09:09,B3,0.546600,0.666360
    09:10,REF,0.541200,0.660960
    """

  list = """
    instrument,units,circuit,kind,sets,tolerance_uv
    Voice,2,VCO,pair,1,50
    """

  expected = """
    PICKING SHEET
    9 parts: 4 in sets, 2 on standby, 3 spare, 0 held back

    No shortages.

    INSTRUMENTS
    Instrument  Wanted  Made
    Voice            2     2

    BUILD LIST
    Instrument  Circuit  Kind  Wanted  Made  Tolerance  Worst
    Voice       VCO      pair       2     2      50 uV  12 uV

    SETS
    Set  Unit     Circuit  Worst  Parts   Standby
     #1  Voice 1  VCO       5 uV  A2, A3  A6
     #2  Voice 2  VCO      12 uV  A4, A5  A1

    PICK BY TRAY POSITION
         Position  Set  Unit     Circuit
    [ ]  A1         #2  Voice 2  VCO (standby)
    [ ]  A2         #1  Voice 1  VCO
    [ ]  A3         #1  Voice 1  VCO
    [ ]  A4         #2  Voice 2  VCO
    [ ]  A5         #2  Voice 2  VCO
    [ ]  A6         #1  Voice 1  VCO (standby)

    """

  expect run_on(measured, list, "--standby") == CommandResult { stdout: expected }
}

test "a sheet with no sets still counts its standbys" with scenarios {
  measured = """
    time,position,10uA,1mA
    09:00,REF,0.541200,0.660960
    09:01,A1,0.541200,0.660960
    09:02,A2,0.542100,0.661860
    09:03,REF,0.541200,0.660960
    """

  list = """
    circuit,kind,sets,tolerance_uv
    VCO,pair,1,50
    """

  expected = """
    PICKING SHEET
    2 parts: 0 in sets, 0 on standby, 2 spare, 0 held back

    SHORTAGES
    VCO  short by 1 pair

    BUILD LIST
    Circuit  Kind  Wanted  Made  Tolerance  Worst
    VCO      pair       1     0      50 uV      -

    """

  expect run_on(measured, list, "--standby") == CommandResult { exit_code: 1, stdout: expected }
}

test "a standby is judged against each of the set's parts, at each current" with scenarios {
  measured = """
    time,position,10uA,1mA
    09:00,REF,0.541200,0.660960
    09:01,A1,0.541300,0.661060
    09:02,A2,0.541310,0.661060
    09:03,A3,0.541288,0.661060
    09:04,A4,0.541305,0.661090
    09:05,A5,0.541305,0.661042
    09:06,REF,0.541200,0.660960
    """

  list = """
    circuit,kind,sets,tolerance_uv
    VCO,pair,1,50
    """

  expected = """
    PICKING SHEET
    5 parts: 2 in sets, 1 on standby, 2 spare, 0 held back

    No shortages.

    BUILD LIST
    Circuit  Kind  Wanted  Made  Tolerance  Worst
    VCO      pair       1     1      50 uV  10 uV

    SETS
    Set  Circuit  Worst  Parts   Standby
     #1  VCO      10 uV  A1, A2  A5

    PICK BY TRAY POSITION
         Position  Set  Circuit
    [ ]  A1         #1  VCO
    [ ]  A2         #1  VCO
    [ ]  A5         #1  VCO (standby)

    """

  expect run_on(measured, list, "--standby") == CommandResult { stdout: expected }
}

test "of two equally close parts, A9 stands by before A10" with scenarios {
  measured = """
    time,position,10uA,1mA
    09:00,REF,0.541200,0.660960
    09:01,A1,0.541300,0.661060
    09:02,A2,0.541310,0.661070
    09:03,A10,0.541280,0.661040
    09:04,A9,0.541330,0.661090
    09:05,REF,0.541200,0.660960
    """

  list = """
    circuit,kind,sets,tolerance_uv
    VCO,pair,1,50
    """

  expected = """
    PICKING SHEET
    4 parts: 2 in sets, 1 on standby, 1 spare, 0 held back

    No shortages.

    BUILD LIST
    Circuit  Kind  Wanted  Made  Tolerance  Worst
    VCO      pair       1     1      50 uV  10 uV

    SETS
    Set  Circuit  Worst  Parts   Standby
     #1  VCO      10 uV  A1, A2  A9

    PICK BY TRAY POSITION
         Position  Set  Circuit
    [ ]  A1         #1  VCO
    [ ]  A2         #1  VCO
    [ ]  A9         #1  VCO (standby)

    """

  expect run_on(measured, list, "--standby") == CommandResult { stdout: expected }
}

test "the tightest circuit chooses first, and a standby's name can widen its column"
    with scenarios {
  measured = """
    time,position,1mA
    0,REF,0.660000
    1,A1,0.660000
    2,A2,0.660001
    3,A3,0.660020
    4,A4,0.660022
    5,A5,0.660010
    6,Drawer 2-A10,0.660200
    7,B1,0.665000
    8,B2,0.665005
    9,B3,0.666001
    10,REF,0.660000
    """

  list = """
    circuit,kind,sets,tolerance_uv
    Rückkopplung,pair,1,250
    VCO,pair,1,50
    Input,pair,1,1000
    """

  expected = """
    PICKING SHEET
    9 parts: 6 in sets, 2 on standby, 1 spare, 0 held back

    No shortages.

    BUILD LIST
    Circuit       Kind  Wanted  Made  Tolerance  Worst
    Rückkopplung  pair       1     1     250 uV   2 uV
    VCO           pair       1     1      50 uV   1 uV
    Input         pair       1     1   1,000 uV   5 uV

    SETS
    Set  Circuit       Worst  Parts   Standby
     #1  Rückkopplung   2 uV  A3, A4  Drawer 2-A10
     #2  VCO            1 uV  A1, A2  A5
     #3  Input          5 uV  B1, B2  -

    PICK BY TRAY POSITION
         Position      Set  Circuit
    [ ]  A1             #2  VCO
    [ ]  A2             #2  VCO
    [ ]  A3             #1  Rückkopplung
    [ ]  A4             #1  Rückkopplung
    [ ]  A5             #2  VCO (standby)
    [ ]  B1             #3  Input
    [ ]  B2             #3  Input
    [ ]  Drawer 2-A10   #1  Rückkopplung (standby)

    """

  expect run_on(measured, list, "--standby") == CommandResult { stdout: expected }
}

test "the one spare part goes to the tightest circuit of the first instrument" with scenarios {
  measured = """
    time,position,1mA
    0,REF,0.600000
    0,A1,0.600000
    0,A2,0.600001
    0,A3,0.600020
    0,A4,0.600022
    0,A5,0.600040
    0,A6,0.600043
    0,A7,0.600010
    0,REF,0.600000
    """

  list = """
    instrument,units,circuit,kind,sets,tolerance_uv
    Fuzz,1,Input,pair,1,1000
    Voice,1,VCO,pair,1,50
    Fuzz,1,Octave,pair,1,250
    """

  expected = """
    Set  Unit     Circuit  Worst  Parts   Standby
     #1  Fuzz 1   Input     3 uV  A5, A6  -
     #2  Fuzz 1   Octave    2 uV  A3, A4  A7
     #3  Voice 1  VCO       1 uV  A1, A2  -

    """

  result = run_on(measured, list, "--standby")
  expect result.exit_code == 0 and result.stdout.contains(expected)
}

test "a part that's held back is no standby, and that's no shortage" with scenarios {
  measured = """
    time,position,10uA,1mA
    09:00,REF,0.541200,0.660960
    09:01,A1,0.541300,0.661060
    09:02,A2,0.541310,0.661070
    09:03,A3,0.541305,
    09:04,REF,0.541200,0.660960
    """

  list = """
    circuit,kind,sets,tolerance_uv
    VCO,pair,1,50
    """

  expected = """
    PICKING SHEET
    3 parts: 2 in sets, 0 on standby, 0 spare, 1 held back

    No shortages.

    BUILD LIST
    Circuit  Kind  Wanted  Made  Tolerance  Worst
    VCO      pair       1     1      50 uV  10 uV

    SETS
    Set  Circuit  Worst  Parts   Standby
     #1  VCO      10 uV  A1, A2  -

    PICK BY TRAY POSITION
         Position  Set  Circuit
    [ ]  A1         #1  VCO
    [ ]  A2         #1  VCO

    MEASURE AGAIN
    Position  Why
    A3        held back: a voltage is missing

    """

  expect run_on(measured, list, "--standby") == CommandResult { stdout: expected }
}

test "a near miss stays in its tray, though it's the closest spare part" with scenarios {
  measured = """
    time,position,10uA,1mA
    09:00,REF,0.541200,0.660960
    09:01,A1,0.541200,0.660960
    09:02,A2,0.541252,0.661012
    09:03,A3,0.541400,0.661160
    09:04,A4,0.541458,0.661218
    09:05,A5,0.540800,0.660560
    09:06,REF,0.541200,0.660960
    """

  list = """
    circuit,kind,sets,tolerance_uv
    VCO,pair,1,50
    Mirror,pair,1,1000
    """

  expected = """
    PICKING SHEET
    5 parts: 2 in sets, 1 on standby, 2 spare, 0 held back

    SHORTAGES
    VCO  short by 1 pair

    BUILD LIST
    Circuit  Kind  Wanted  Made  Tolerance  Worst
    VCO      pair       1     0      50 uV      -
    Mirror   pair       1     1   1,000 uV  52 uV

    SETS
    Set  Circuit  Worst  Parts   Standby
     #1  Mirror   52 uV  A1, A2  A5

    PICK BY TRAY POSITION
         Position  Set  Circuit
    [ ]  A1         #1  Mirror
    [ ]  A2         #1  Mirror
    [ ]  A5         #1  Mirror (standby)

    MEASURE AGAIN
    Position  Why
    A3        spare: with A4, it misses VCO by 8 uV
    A4        spare: with A3, it misses VCO by 8 uV

    """

  expect run_on(measured, list, "--standby") == CommandResult { exit_code: 1, stdout: expected }
}
