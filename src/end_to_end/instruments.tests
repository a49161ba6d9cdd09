// Sheets for an order of whole instruments.
import server/scenarios { CommandResult }
import /src/main { run_on }

test "sets are dealt round the units, and numbered by unit and then by row" with scenarios {
  measured = """
    time,position,10uA,1mA
    0,REF,0.541200,0.660960
    10,A1,0.541203,0.660963
    20,A2,0.541236,0.661006
    30,A3,0.542209,0.661969
    40,A4,0.544212,0.663972
    50,A5,0.544235,0.663995
    60,A6,0.543218,0.662978
    70,A7,0.543231,0.662986
    80,A8,0.545224,0.664984
    90,A9,0.545327,0.665087
    100,A10,0.542250,0.662010
    110,A11,0.545393,0.665153
    120,A12,0.545456,0.665216
    130,A13,0.546239,0.665999
    140,A14,0.546302,0.666062
    150,A15,0.546365,0.666125
    160,A16,0.546428,0.666188
    170,REF,0.541251,0.661011
    """

  list = """
    instrument,units,circuit,kind,sets,tolerance_uv
    Voice,2,Filter,quartet,1,250
    Voice,2,VCO,pair,2,50
    """

  expected = """
    PICKING SHEET
    16 parts: 16 in sets, 0 spare, 0 held back

    No shortages.

    INSTRUMENTS
    Instrument  Wanted  Made
    Voice            2     2

    BUILD LIST
    Instrument  Circuit  Kind     Wanted  Made  Tolerance   Worst
    Voice       Filter   quartet       2     2     250 uV  220 uV
    Voice       VCO      pair          4     4      50 uV   40 uV

    SETS
    Set  Unit     Circuit   Worst  Parts
     #1  Voice 1  Filter   180 uV  A13, A14, A15, A16
     #2  Voice 1  VCO       10 uV  A6, A7
     #3  Voice 1  VCO       20 uV  A4, A5
     #4  Voice 2  Filter   220 uV  A8, A9, A11, A12
     #5  Voice 2  VCO       20 uV  A3, A10
     #6  Voice 2  VCO       40 uV  A1, A2

    PICK BY TRAY POSITION
         Position  Set  Unit     Circuit
    [ ]  A1         #6  Voice 2  VCO
    [ ]  A2         #6  Voice 2  VCO
    [ ]  A3         #5  Voice 2  VCO
    [ ]  A4         #3  Voice 1  VCO
    [ ]  A5         #3  Voice 1  VCO
    [ ]  A6         #2  Voice 1  VCO
    [ ]  A7         #2  Voice 1  VCO
    [ ]  A8         #4  Voice 2  Filter
    [ ]  A9         #4  Voice 2  Filter
    [ ]  A10        #5  Voice 2  VCO
    [ ]  A11        #4  Voice 2  Filter
    [ ]  A12        #4  Voice 2  Filter
    [ ]  A13        #1  Voice 1  Filter
    [ ]  A14        #1  Voice 1  Filter
    [ ]  A15        #1  Voice 1  Filter
    [ ]  A16        #1  Voice 1  Filter

    """

  expect run_on(measured, list) == CommandResult { stdout: expected }
}

test "equally close sets are dealt to the units in tray order" with scenarios {
  measured = """
    time,position,1mA
    0,REF,0.660000
    1,AA1,0.660000
    2,Z1,0.660010
    3,A10,0.660011
    4,A9,0.660021
    5,REF,0.660000
    """

  list = """
    instrument,units,circuit,kind,sets,tolerance_uv
    Flöte,2,VCO,pair,1,10
    """

  expected = """
    PICKING SHEET
    4 parts: 4 in sets, 0 spare, 0 held back

    No shortages.

    INSTRUMENTS
    Instrument  Wanted  Made
    Flöte            2     2

    BUILD LIST
    Instrument  Circuit  Kind  Wanted  Made  Tolerance  Worst
    Flöte       VCO      pair       2     2      10 uV  10 uV

    SETS
    Set  Unit     Circuit  Worst  Parts
     #1  Flöte 1  VCO      10 uV  A9, A10
     #2  Flöte 2  VCO      10 uV  Z1, AA1

    PICK BY TRAY POSITION
         Position  Set  Unit     Circuit
    [ ]  A9         #1  Flöte 1  VCO
    [ ]  A10        #1  Flöte 1  VCO
    [ ]  Z1         #2  Flöte 2  VCO
    [ ]  AA1        #2  Flöte 2  VCO

    """

  expect run_on(measured, list) == CommandResult { stdout: expected }
}

test "a tight circuit takes no more sets than there are whole units for" with scenarios {
  measured = """
    time,position,10uA,1mA
    0,REF,0.541200,0.660960
    10,A1,0.541200,0.660960
    20,A2,0.541230,0.660990
    30,A3,0.542200,0.661960
    40,A4,0.542220,0.661980
    50,A5,0.542400,0.662160
    60,A6,0.542410,0.662170
    70,REF,0.541200,0.660960
    """

  list = """
    instrument,units,circuit,kind,sets,tolerance_uv
    Voice,3,VCO,pair,1,50
    Voice,3,Filter,quartet,1,250
    """

  expected = """
    PICKING SHEET
    6 parts: 6 in sets, 0 spare, 0 held back

    SHORTAGES
    Voice  short by 2 units: the next lacks 1 pair for VCO, 1 quartet for Filter

    INSTRUMENTS
    Instrument  Wanted  Made
    Voice            3     1

    BUILD LIST
    Instrument  Circuit  Kind     Wanted  Made  Tolerance   Worst
    Voice       VCO      pair          3     1      50 uV   30 uV
    Voice       Filter   quartet       3     1     250 uV  210 uV

    SETS
    Set  Unit     Circuit   Worst  Parts
     #1  Voice 1  VCO       30 uV  A1, A2
     #2  Voice 1  Filter   210 uV  A3, A4, A5, A6

    PICK BY TRAY POSITION
         Position  Set  Unit     Circuit
    [ ]  A1         #1  Voice 1  VCO
    [ ]  A2         #1  Voice 1  VCO
    [ ]  A3         #2  Voice 1  Filter
    [ ]  A4         #2  Voice 1  Filter
    [ ]  A5         #2  Voice 1  Filter
    [ ]  A6         #2  Voice 1  Filter

    """

  expect run_on(measured, list) == CommandResult { exit_code: 1, stdout: expected }
}

test "instruments are served in the list's order, even after one is short" with scenarios {
  measured = """
    time,position,10uA,1mA
    0,REF,0.541200,0.660960
    10,A1,0.541200,0.660960
    20,A2,0.541210,0.660970
    30,A3,0.541400,0.661160
    40,A4,0.541600,0.661360
    50,A5,0.544200,0.663960
    60,A6,0.544230,0.663990
    70,A7,0.546200,0.665960
    80,A8,0.547000,0.666760
    90,REF,0.541200,0.660960
    """

  list = """
    instrument,units,circuit,kind,sets,tolerance_uv
    Drone,1,Ring,quartet,1,500
    Lead,2,VCO,pair,1,50
    Fuzz,1,Input,pair,1,1000
    """

  expected = """
    PICKING SHEET
    8 parts: 8 in sets, 0 spare, 0 held back

    SHORTAGES
    Lead  short by 1 unit: the next lacks 1 pair for VCO

    INSTRUMENTS
    Instrument  Wanted  Made
    Drone            1     1
    Lead             2     1
    Fuzz             1     1

    BUILD LIST
    Instrument  Circuit  Kind     Wanted  Made  Tolerance   Worst
    Drone       Ring     quartet       1     1     500 uV  400 uV
    Lead        VCO      pair          2     1      50 uV   30 uV
    Fuzz        Input    pair          1     1   1,000 uV  800 uV

    SETS
    Set  Unit     Circuit   Worst  Parts
     #1  Drone 1  Ring     400 uV  A1, A2, A3, A4
     #2  Lead 1   VCO       30 uV  A5, A6
     #3  Fuzz 1   Input    800 uV  A7, A8

    PICK BY TRAY POSITION
         Position  Set  Unit     Circuit
    [ ]  A1         #1  Drone 1  Ring
    [ ]  A2         #1  Drone 1  Ring
    [ ]  A3         #1  Drone 1  Ring
    [ ]  A4         #1  Drone 1  Ring
    [ ]  A5         #2  Lead 1   VCO
    [ ]  A6         #2  Lead 1   VCO
    [ ]  A7         #3  Fuzz 1   Input
    [ ]  A8         #3  Fuzz 1   Input

    """

  expect run_on(measured, list) == CommandResult { exit_code: 1, stdout: expected }
}

test "an instrument gives up parts that a later one needs, and one of no units affects nothing"
    with scenarios {
  measured = """
    time,position,10uA,1mA
    0,REF,0.541200,0.660960
    10,A1,0.541200,0.660960
    20,A2,0.541210,0.660970
    30,A3,0.543200,0.662960
    40,A4,0.543600,0.663360
    50,A5,0.547200,0.666960
    60,A6,0.548100,0.667860
    70,A1,0.541220,0.660980
    80,REF,0.541200,0.660960
    """

  list = """
    instrument,units,circuit,kind,sets,tolerance_uv
    Mixer,1,Core,pair,1,500
    Prototype,0,Core,quartet,1,5
    Lead,1,Core,pair,1,50
    MIXER,1,Mirror,pair,1,1000
    """

  expected = """
    PICKING SHEET
    6 parts: 6 in sets, 0 spare, 0 held back

    No shortages.

    INSTRUMENTS
    Instrument  Wanted  Made
    Mixer            1     1
    Prototype        0     0
    Lead             1     1

    BUILD LIST
    Instrument  Circuit  Kind     Wanted  Made  Tolerance   Worst
    Mixer       Core     pair          1     1     500 uV  400 uV
    Prototype   Core     quartet       0     0       5 uV       -
    Lead        Core     pair          1     1      50 uV   10 uV
    Mixer       Mirror   pair          1     1   1,000 uV  900 uV

    SETS
    Set  Unit     Circuit   Worst  Parts
     #1  Mixer 1  Core     400 uV  A3, A4
     #2  Mixer 1  Mirror   900 uV  A5, A6
     #3  Lead 1   Core      10 uV  A1, A2

    PICK BY TRAY POSITION
         Position  Set  Unit     Circuit
    [ ]  A1         #3  Lead 1   Core
    [ ]  A2         #3  Lead 1   Core
    [ ]  A3         #1  Mixer 1  Core
    [ ]  A4         #1  Mixer 1  Core
    [ ]  A5         #2  Mixer 1  Mirror
    [ ]  A6         #2  Mixer 1  Mirror

    """

  expect run_on(measured, list) == CommandResult { stdout: expected }
}

test "an instrument that can't be made leaves its parts for the next" with scenarios {
  measured = """
    time,position,10uA,1mA
    0,REF,0.541200,0.660960
    10,A1,0.541200,0.660960
    20,A2,0.541220,0.660980
    30,A3,0.542200,0.661960
    40,A4,0.542210,0.661970
    50,A5,0.545200,0.664960
    60,REF,0.541200,0.660960
    """

  list = """
    instrument,units,circuit,kind,sets,tolerance_uv
    Voice,1,VCO,pair,2,50
    Voice,1,Filter,quartet,1,250
    Fuzz,2,Input,pair,1,500
    """

  expected = """
    PICKING SHEET
    5 parts: 4 in sets, 1 spare, 0 held back

    SHORTAGES
    Voice  short by 1 unit: the next lacks 2 pairs for VCO, 1 quartet for Filter

    INSTRUMENTS
    Instrument  Wanted  Made
    Voice            1     0
    Fuzz             2     2

    BUILD LIST
    Instrument  Circuit  Kind     Wanted  Made  Tolerance  Worst
    Voice       VCO      pair          2     0      50 uV      -
    Voice       Filter   quartet       1     0     250 uV      -
    Fuzz        Input    pair          2     2     500 uV  20 uV

    SETS
    Set  Unit    Circuit  Worst  Parts
     #1  Fuzz 1  Input    10 uV  A3, A4
     #2  Fuzz 2  Input    20 uV  A1, A2

    PICK BY TRAY POSITION
         Position  Set  Unit    Circuit
    [ ]  A1         #2  Fuzz 2  Input
    [ ]  A2         #2  Fuzz 2  Input
    [ ]  A3         #1  Fuzz 1  Input
    [ ]  A4         #1  Fuzz 1  Input

    """

  expect run_on(measured, list) == CommandResult { exit_code: 1, stdout: expected }
}

test "a shortage says what the next unit lacks, and only the first one's near misses are listed"
    with scenarios {
  measured = """
    time,position,10uA,1mA
    0,REF,0.541200,0.660960
    10,A1,0.541200,0.660960
    20,A2,0.541255,0.661015
    30,A3,0.542200,0.661960
    40,A4,0.542220,0.661980
    50,A5,0.544200,0.663960
    60,A6,0.544200,0.663960
    70,A7,0.547200,0.666960
    80,A8,0.547500,0.667260
    90,A9,0.547800,0.667560
    100,A10,0.548300,0.668060
    110,A6,0.544230,0.663990
    120,REF,0.541200,0.660960
    """

  list = """
    instrument,units,circuit,kind,sets,tolerance_uv
    Voice,1000000,Expo,pair,1,25
    Voice,1000000,VCO,pair,2,50
    Drone,1,Ring,quartet,1,1000
    """

  expected = """
    PICKING SHEET
    10 parts: 0 in sets, 9 spare, 1 held back

    SHORTAGES
    Voice  short by 1,000,000 units: the next lacks 2 pairs for VCO
    Drone  short by 1 unit: the next lacks 1 quartet for Ring

    INSTRUMENTS
    Instrument     Wanted  Made
    Voice       1,000,000     0
    Drone               1     0

    BUILD LIST
    Instrument  Circuit  Kind        Wanted  Made  Tolerance  Worst
    Voice       Expo     pair     1,000,000     0      25 uV      -
    Voice       VCO      pair     2,000,000     0      50 uV      -
    Drone       Ring     quartet          1     0   1,000 uV      -

    MEASURE AGAIN
    Position  Why
    A1        spare: with A2, it misses VCO by 5 uV
    A2        spare: with A1, it misses VCO by 5 uV
    A6        held back: two readings of it differ by 30 uV

    """

  expect run_on(measured, list) == CommandResult { exit_code: 1, stdout: expected }
}
