// These tests run the real main on a simulated machine.
import server/scenarios { CommandResult, run_command, start_command }

// The room warms until the second reference. A10 and B2 read 310 uV apart, but differ by only 10.
const readings = """
  time,position,10uA,1mA
  0,REF,0.500000,0.600000
  10,B2,0.500900,0.600900
  20,A1,0.000001,0.000100
  30,A9,0.502000,0.602000
  40,A10,0.500600,0.600590
  50,REF,0.499500,0.599500
  60,C1,0.500000,0.600000
  """

const sample_session: [u8] = embed "../samples/session.csv"
const sample_build: [u8] = embed "../samples/build.csv"
const sample_instruments: [u8] = embed "../samples/instruments.csv"

fn one_pair(tolerance: Int) -> Text { "circuit,kind,sets,tolerance_uv\nVCO,pair,1,{tolerance}\n" }

const pair_and_quartets = "{one_pair(10)}VCA,quartet,2,900\n"

// The files are named session and build.
fn with_files(measured: [u8], list: [u8], scene: fn()) {
  scenarios.run(main, autostart: false, files: [("session", measured), ("build", list)], scene)
}

fn run_on(measured: [u8], list: [u8], options: Str = "") -> CommandResult {
  var result: CommandResult? = none
  with_files(measured, list, () => { result = run_command("session build {options}") })
  result else panic("the scene was run")
}

fn refusal(file: Str, line: Int, message: Str) -> CommandResult {
  CommandResult { exit_code: 2, stderr: "matchsets: {file}:{line}: {message}\n" }
}

test "prints the whole sheet" with scenarios {
  expected = """
    PICKING SHEET
    5 parts: 2 in sets, 1 spare, 2 held back

    No shortages.

    BUILD LIST
    Circuit  Kind  Wanted  Made  Tolerance  Worst
    VCO      pair       1     1      10 uV  10 uV

    SETS
    Set  Circuit  Worst  Parts
     #1  VCO      10 uV  A10, B2

    PICK BY TRAY POSITION
         Position  Set  Circuit
    [ ]  A10        #1  VCO
    [ ]  B2         #1  VCO

    MEASURE AGAIN
    Position  Why
    A1        held back: it's 599,700 uV from the reference, so may be dead
    C1        held back: the reference wasn't read after it

    """

  expect run_on(readings, one_pair(10)) == CommandResult { stdout: expected }
}

test "a shortage is stated, and exits with 1" with scenarios {
  result = run_on(readings, pair_and_quartets)
  expect result.exit_code == 1 and result.stderr == ""
  expect result.stdout.contains("\nSHORTAGES\nVCA  short by 2 quartets\n\n")
}

test "a near miss is listed in tray order among the parts to measure again" with scenarios {
  expected = """
    A1        held back: it's 599,700 uV from the reference, so may be dead
    A10       spare: with B2, it misses VCO by 1 uV
    B2        spare: with A10, it misses VCO by 1 uV
    C1        held back: the reference wasn't read after it

    """

  expect run_on(readings, one_pair(9)).stdout.ends_with(expected)
}

test "the samples need a swap to fill the list, and have a kinked curve" with scenarios {
  result = run_on(sample_session, sample_build)
  expect result.exit_code == 0
  expect result.stdout.contains(" #4  Ladder filter  160 uV  A2, A6, A8, A10\n")
  expect result.stdout.contains("B3        spare: its curve has a kink of 8,070 uV")
}

test "the options move the limits of trust" with scenarios {
  expect run_on(readings, one_pair(10), "--max-drift 499").stdout
    .contains("B2        held back: the reference moved 500 uV around it")
  expect run_on(readings, one_pair(10), "--max-offset 599700").stdout
    .contains("A1        held back: it reads flat")
  expect run_on(readings, one_pair(10), "--max-offset 599700 --bridge").stdout
    .contains("2 spare, 1 held back")
}

test "each reason to hold a part back reaches the sheet, though the parts would match"
    with scenarios {
  doubtful = """
    time,position,1mA
    0,A1,0.600000
    1,REF,0.600000
    2,A2,
    3,A3,0.600011
    4,a-03,0.600000
    5,A4,0.000000
    6,A5,0.000000
    7,REF,0.600000
    7,A6,0.600000
    8,REF,0.600501
    9,A7,0.600501
    """

  expected = """
    A1        held back: the reference wasn't read before it
    A2        held back: a voltage is missing
    a-03      held back: two readings of it differ by 11 uV
    A4        held back: it's 600,000 uV from the reference, so may be dead
    A5        held back: it's 600,000 uV from the reference, so may be dead
    A6        held back: the reference moved 501 uV around it
    A7        held back: the reference wasn't read after it

    """

  result = run_on(doubtful, pair_and_quartets)
  expect result.exit_code == 1 and result.stdout.ends_with(expected)
  expect result.stdout.contains("7 parts: 0 in sets, 0 spare, 7 held back")
}

test "parts that were read with a lead off don't become the best pair" with scenarios {
  lead_falls_off = """
    time,position,10uA,1mA
    0,REF,0.540000,0.660000
    1,A1,0.541000,0.661000
    2,A2,0.541008,0.661008
    3,REF,0.540000,0.660000
    4,REF,0.000001,0.000002
    5,A3,0.000002,0.000001
    6,A4,0.000000,0.000001
    7,REF,0.000001,0.000000
    """

  expect run_on(lead_falls_off, one_pair(10)) == CommandResult {
    exit_code: 2,
    stderr: "matchsets: session:6: the reference is 659,998 uV from its first reading, which is "
      + "more than room drift (remove the rows that were taken with a bad connection)\n",
  }
}

const flat = "the reference reads flat, as it does when the tester is dead, so check the leads "
  + "(use --bridge for a bridge tester)"

test "a tester that's dead all session is refused" with scenarios {
  shorted = """
    time,position,10uA,1mA
    0,REF,0.000001,0.000002
    10,A1,0.000002,0.000001
    20,A2,0.000000,0.000003
    30,REF,0.000001,0.000000
    """

  open = """
    time,position,10uA,1mA
    0,REF,4.999000,5.000000
    10,A1,4.999002,5.000001
    20,A2,4.999001,5.000003
    30,REF,4.999000,5.000000
    """

  expect run_on(each(shorted, open), one_pair(50)) == refusal("session", 2, flat)
}

test "with one test current, a reference within 1,000 uV of zero is refused" with scenarios {
  fading = """
    time,position,100uA
    0,REF,-0.001001
    10,A1,-0.000700
    20,A2,-0.000690
    30,REF,-0.001000
    """

  expect run_on(fading, one_pair(50)) == refusal("session", 5, flat)
}

test "--bridge accepts a flat reference, and a dead part is still held back" with scenarios {
  bridged = """
    time,position,10uA,1mA
    0,REF,0.000000,0.000000
    10,A1,0.000310,0.000330
    20,A2,0.000340,0.000350
    30,A3,0.400030,0.500030
    40,REF,0.000040,0.000040
    """

  expected = """
    PICKING SHEET
    3 parts: 2 in sets, 0 spare, 1 held back

    No shortages.

    BUILD LIST
    Circuit  Kind  Wanted  Made  Tolerance  Worst
    VCO      pair       1     1      50 uV  20 uV

    SETS
    Set  Circuit  Worst  Parts
     #1  VCO      20 uV  A1, A2

    PICK BY TRAY POSITION
         Position  Set  Circuit
    [ ]  A1         #1  VCO
    [ ]  A2         #1  VCO

    MEASURE AGAIN
    Position  Why
    A3        held back: it's 500,000 uV from the reference, so may be dead

    """

  expect run_on(bridged, one_pair(50), "--bridge") == CommandResult { stdout: expected }
}

test "--bridge changes nothing for a live reference, or for one that goes dead" with scenarios {
  with_files(readings + each("", "\n70,REF,0,0", "\n70,REF,0,"), one_pair(10), () => {
    expect run_command("--bridge session build") == run_command("session build")
  })
}

test "the reference isn't picked for a circuit when one of its rows is misnamed" with scenarios {
  misnamed = """
    time,position,10uA,1mA
    0,REF,0.541200,0.660960
    10,A1,0.541210,0.660970
    20,REF2,0.541200,0.660960
    30,REF,0.541200,0.660960
    """

  message = "\"REF2\" can't be a part's position (the reference is written REF)"
  expect run_on(misnamed, one_pair(50)) == refusal("session", 4, message)
}

test "a position that only has the letters REF in it is a part" with scenarios {
  lookalikes = """
    time,position,10uA,1mA
    0,REF,0.600000,0.601001
    10,REFILL1,0.600200,0.601211
    20,T1-REF,0.600230,0.601221
    30,ref,0.600000,0.601001
    """

  expected = """
    PICKING SHEET
    2 parts: 2 in sets, 0 spare, 0 held back

    No shortages.

    BUILD LIST
    Circuit  Kind  Wanted  Made  Tolerance  Worst
    VCO      pair       1     1      50 uV  30 uV

    SETS
    Set  Circuit  Worst  Parts
     #1  VCO      30 uV  T1-REF, REFILL1

    PICK BY TRAY POSITION
         Position  Set  Circuit
    [ ]  T1-REF     #1  VCO
    [ ]  REFILL1    #1  VCO

    """

  // T1-REF rises by only 991 uV, which is flat.
  without_bridge = """
    PICKING SHEET
    2 parts: 0 in sets, 1 spare, 1 held back

    SHORTAGES
    VCO  short by 1 pair

    BUILD LIST
    Circuit  Kind  Wanted  Made  Tolerance  Worst
    VCO      pair       1     0      50 uV      -

    MEASURE AGAIN
    Position  Why
    T1-REF    held back: it reads flat, so may be dead

    """

  expect run_on(lookalikes, one_pair(50), "--bridge") == CommandResult { stdout: expected }
  expect run_on(lookalikes, one_pair(50)) == CommandResult { exit_code: 1, stdout: without_bridge }
}

test "a morning's session is read after a spreadsheet has dropped a leading zero" with scenarios {
  morning = """
    time,position,10uA,1mA
    9:59:00,REF,0.541200,0.660960
    09:59:30,A1,0.541900,0.661700
    10:00:30,A2,0.542110,0.661925
    10:01,REF,0.541600,0.661360
    """

  expected = """
    PICKING SHEET
    2 parts: 2 in sets, 0 spare, 0 held back

    No shortages.

    BUILD LIST
    Circuit  Kind  Wanted  Made  Tolerance  Worst
    VCO      pair       1     1      50 uV  25 uV

    SETS
    Set  Circuit  Worst  Parts
     #1  VCO      25 uV  A1, A2

    PICK BY TRAY POSITION
         Position  Set  Circuit
    [ ]  A1         #1  VCO
    [ ]  A2         #1  VCO

    """

  expect run_on(morning, one_pair(50)) == CommandResult { stdout: expected }
}

test "after a date, an hour may have one digit, but a minute may not" with scenarios {
  dated = """
    time,position,10uA,1mA
    2027-01-07 9:04,REF,0.541200,0.660960
    2027-01-07 9:5,A1,0.541800,0.661600
    2027-01-07 9:06,A2,0.541810,0.661620
    2027-01-07 9:07,REF,0.541200,0.660960
    """

  message =
    "\"2027-01-07 9:5\" isn't a time such as 09:30:15, 2027-01-07 09:30 or a number of seconds"
  expect run_on(dated, one_pair(50)) == refusal("session", 3, message)
}

test "bad input is named, and exits with 2" with scenarios {
  with_files(readings, one_pair(10), () => {
    expect run_command("x build")
      == CommandResult { exit_code: 2, stderr: "matchsets: \"x\": no such file or folder\n" }
    expect run_command("session session") == CommandResult {
      exit_code: 2,
      stderr: "matchsets: session:1: expected the header circuit,kind,sets,tolerance_uv\n",
    }

    expect run_command("session build --max-drift -1").exit_code == 2
    expect run_command("--help").stdout.contains("usage")
  })
}

test "a mistake in either header is reported with its own line" with scenarios {
  (file, blank_lines) = (each("session", "build"), each(0..3))
  header = each("x", "time,position,temp", "a,a", "\"time\",position")
  text = "{each("\n", "\r\n").repeat(blank_lines)}{header}\n"
  result = if file == "session" { run_on(text, one_pair(10)) } else { run_on(readings, text) }
  expect result.stderr.starts_with("matchsets: {file}:{blank_lines + 1}: ")
}

// Changes one byte, or with no new one, cuts the file off there.
fn damaged(file: [u8], position: u16, new_byte: u8?) -> List<u8> {
  var bytes = copy file
  index = Int(position) % bytes.size
  if new_byte is some(byte) { bytes[index] = byte } else { bytes.truncate(index) }
  bytes
}

test "a damaged file gives a sheet or a message, and never a crash" (position: u16, new_byte: u8?)
    with scenarios {
  result = match each(0..3) {
    0 => run_on(damaged(readings, position, new_byte), one_pair(10))
    1 => run_on(readings, damaged(one_pair(10), position, new_byte))
    else => run_on(sample_session, damaged(sample_instruments, position, new_byte))
  }

  if result.exit_code == 2 {
    expect result.stdout == "" and result.stderr.starts_with("matchsets: ")
  } else {
    expect result.stdout.starts_with("PICKING SHEET") and result.stderr == ""
    expect result.exit_code == if result.stdout.contains("SHORTAGES") { 1 } else { 0 }
  }
}

test "a reader that goes away ends the tool with 141" with scenarios {
  with_files(readings, one_pair(10), () => {
    process = start_command("session build")
    process.close_output()
    expect process.wait_for_exit(1m) == 141
  })
}

test "sets are dealt round the units, and numbered by unit and then by row" with scenarios {
  measured = """
    time,position,10uA,1mA
    0,REF,0.541200,0.660960
    10,A1,0.541203,0.660963
    20,A2,0.541236,0.661006
    30,A3,0.542209,0.661969
    40,A4,0.544212,0.663972
    50,A5,0.544235,0.663995
    60,A6,0.543218,0.662978
    70,A7,0.543231,0.662986
    80,A8,0.545224,0.664984
    90,A9,0.545327,0.665087
    100,A10,0.542250,0.662010
    110,A11,0.545393,0.665153
    120,A12,0.545456,0.665216
    130,A13,0.546239,0.665999
    140,A14,0.546302,0.666062
    150,A15,0.546365,0.666125
    160,A16,0.546428,0.666188
    170,REF,0.541251,0.661011
    """

  list = """
    instrument,units,circuit,kind,sets,tolerance_uv
    Voice,2,Filter,quartet,1,250
    Voice,2,VCO,pair,2,50
    """

  expected = """
    PICKING SHEET
    16 parts: 16 in sets, 0 spare, 0 held back

    No shortages.

    INSTRUMENTS
    Instrument  Wanted  Made
    Voice            2     2

    BUILD LIST
    Instrument  Circuit  Kind     Wanted  Made  Tolerance   Worst
    Voice       Filter   quartet       2     2     250 uV  220 uV
    Voice       VCO      pair          4     4      50 uV   40 uV

    SETS
    Set  Unit     Circuit   Worst  Parts
     #1  Voice 1  Filter   180 uV  A13, A14, A15, A16
     #2  Voice 1  VCO       10 uV  A6, A7
     #3  Voice 1  VCO       20 uV  A4, A5
     #4  Voice 2  Filter   220 uV  A8, A9, A11, A12
     #5  Voice 2  VCO       20 uV  A3, A10
     #6  Voice 2  VCO       40 uV  A1, A2

    PICK BY TRAY POSITION
         Position  Set  Unit     Circuit
    [ ]  A1         #6  Voice 2  VCO
    [ ]  A2         #6  Voice 2  VCO
    [ ]  A3         #5  Voice 2  VCO
    [ ]  A4         #3  Voice 1  VCO
    [ ]  A5         #3  Voice 1  VCO
    [ ]  A6         #2  Voice 1  VCO
    [ ]  A7         #2  Voice 1  VCO
    [ ]  A8         #4  Voice 2  Filter
    [ ]  A9         #4  Voice 2  Filter
    [ ]  A10        #5  Voice 2  VCO
    [ ]  A11        #4  Voice 2  Filter
    [ ]  A12        #4  Voice 2  Filter
    [ ]  A13        #1  Voice 1  Filter
    [ ]  A14        #1  Voice 1  Filter
    [ ]  A15        #1  Voice 1  Filter
    [ ]  A16        #1  Voice 1  Filter

    """

  expect run_on(measured, list) == CommandResult { stdout: expected }
}

test "a tight circuit takes no more sets than there are whole units for" with scenarios {
  measured = """
    time,position,10uA,1mA
    0,REF,0.541200,0.660960
    10,A1,0.541200,0.660960
    20,A2,0.541230,0.660990
    30,A3,0.542200,0.661960
    40,A4,0.542220,0.661980
    50,A5,0.542400,0.662160
    60,A6,0.542410,0.662170
    70,REF,0.541200,0.660960
    """

  list = """
    instrument,units,circuit,kind,sets,tolerance_uv
    Voice,3,VCO,pair,1,50
    Voice,3,Filter,quartet,1,250
    """

  expected = """
    PICKING SHEET
    6 parts: 6 in sets, 0 spare, 0 held back

    SHORTAGES
    Voice  short by 2 units: the next lacks 1 pair for VCO, 1 quartet for Filter

    INSTRUMENTS
    Instrument  Wanted  Made
    Voice            3     1

    BUILD LIST
    Instrument  Circuit  Kind     Wanted  Made  Tolerance   Worst
    Voice       VCO      pair          3     1      50 uV   30 uV
    Voice       Filter   quartet       3     1     250 uV  210 uV

    SETS
    Set  Unit     Circuit   Worst  Parts
     #1  Voice 1  VCO       30 uV  A1, A2
     #2  Voice 1  Filter   210 uV  A3, A4, A5, A6

    PICK BY TRAY POSITION
         Position  Set  Unit     Circuit
    [ ]  A1         #1  Voice 1  VCO
    [ ]  A2         #1  Voice 1  VCO
    [ ]  A3         #2  Voice 1  Filter
    [ ]  A4         #2  Voice 1  Filter
    [ ]  A5         #2  Voice 1  Filter
    [ ]  A6         #2  Voice 1  Filter

    """

  expect run_on(measured, list) == CommandResult { exit_code: 1, stdout: expected }
}

test "instruments are served in the list's order, even after one is short" with scenarios {
  measured = """
    time,position,10uA,1mA
    0,REF,0.541200,0.660960
    10,A1,0.541200,0.660960
    20,A2,0.541210,0.660970
    30,A3,0.541400,0.661160
    40,A4,0.541600,0.661360
    50,A5,0.544200,0.663960
    60,A6,0.544230,0.663990
    70,A7,0.546200,0.665960
    80,A8,0.547000,0.666760
    90,REF,0.541200,0.660960
    """

  list = """
    instrument,units,circuit,kind,sets,tolerance_uv
    Drone,1,Ring,quartet,1,500
    Lead,2,VCO,pair,1,50
    Fuzz,1,Input,pair,1,1000
    """

  expected = """
    PICKING SHEET
    8 parts: 8 in sets, 0 spare, 0 held back

    SHORTAGES
    Lead  short by 1 unit: the next lacks 1 pair for VCO

    INSTRUMENTS
    Instrument  Wanted  Made
    Drone            1     1
    Lead             2     1
    Fuzz             1     1

    BUILD LIST
    Instrument  Circuit  Kind     Wanted  Made  Tolerance   Worst
    Drone       Ring     quartet       1     1     500 uV  400 uV
    Lead        VCO      pair          2     1      50 uV   30 uV
    Fuzz        Input    pair          1     1   1,000 uV  800 uV

    SETS
    Set  Unit     Circuit   Worst  Parts
     #1  Drone 1  Ring     400 uV  A1, A2, A3, A4
     #2  Lead 1   VCO       30 uV  A5, A6
     #3  Fuzz 1   Input    800 uV  A7, A8

    PICK BY TRAY POSITION
         Position  Set  Unit     Circuit
    [ ]  A1         #1  Drone 1  Ring
    [ ]  A2         #1  Drone 1  Ring
    [ ]  A3         #1  Drone 1  Ring
    [ ]  A4         #1  Drone 1  Ring
    [ ]  A5         #2  Lead 1   VCO
    [ ]  A6         #2  Lead 1   VCO
    [ ]  A7         #3  Fuzz 1   Input
    [ ]  A8         #3  Fuzz 1   Input

    """

  expect run_on(measured, list) == CommandResult { exit_code: 1, stdout: expected }
}

test "an instrument gives up parts that a later one needs, and one of no units affects nothing"
    with scenarios {
  measured = """
    time,position,10uA,1mA
    0,REF,0.541200,0.660960
    10,A1,0.541200,0.660960
    20,A2,0.541210,0.660970
    30,A3,0.543200,0.662960
    40,A4,0.543600,0.663360
    50,A5,0.547200,0.666960
    60,A6,0.548100,0.667860
    70,A1,0.541220,0.660980
    80,REF,0.541200,0.660960
    """

  list = """
    instrument,units,circuit,kind,sets,tolerance_uv
    Mixer,1,Core,pair,1,500
    Prototype,0,Core,quartet,1,5
    Lead,1,Core,pair,1,50
    MIXER,1,Mirror,pair,1,1000
    """

  expected = """
    PICKING SHEET
    6 parts: 6 in sets, 0 spare, 0 held back

    No shortages.

    INSTRUMENTS
    Instrument  Wanted  Made
    Mixer            1     1
    Prototype        0     0
    Lead             1     1

    BUILD LIST
    Instrument  Circuit  Kind     Wanted  Made  Tolerance   Worst
    Mixer       Core     pair          1     1     500 uV  400 uV
    Prototype   Core     quartet       0     0       5 uV       -
    Lead        Core     pair          1     1      50 uV   10 uV
    Mixer       Mirror   pair          1     1   1,000 uV  900 uV

    SETS
    Set  Unit     Circuit   Worst  Parts
     #1  Mixer 1  Core     400 uV  A3, A4
     #2  Mixer 1  Mirror   900 uV  A5, A6
     #3  Lead 1   Core      10 uV  A1, A2

    PICK BY TRAY POSITION
         Position  Set  Unit     Circuit
    [ ]  A1         #3  Lead 1   Core
    [ ]  A2         #3  Lead 1   Core
    [ ]  A3         #1  Mixer 1  Core
    [ ]  A4         #1  Mixer 1  Core
    [ ]  A5         #2  Mixer 1  Mirror
    [ ]  A6         #2  Mixer 1  Mirror

    """

  expect run_on(measured, list) == CommandResult { stdout: expected }
}

test "a shortage says what the next unit lacks, and only the first one's near misses are listed"
    with scenarios {
  measured = """
    time,position,10uA,1mA
    0,REF,0.541200,0.660960
    10,A1,0.541200,0.660960
    20,A2,0.541255,0.661015
    30,A3,0.542200,0.661960
    40,A4,0.542220,0.661980
    50,A5,0.544200,0.663960
    60,A6,0.544200,0.663960
    70,A7,0.547200,0.666960
    80,A8,0.547500,0.667260
    90,A9,0.547800,0.667560
    100,A10,0.548300,0.668060
    110,A6,0.544230,0.663990
    120,REF,0.541200,0.660960
    """

  list = """
    instrument,units,circuit,kind,sets,tolerance_uv
    Voice,1000000,Expo,pair,1,25
    Voice,1000000,VCO,pair,2,50
    Drone,1,Ring,quartet,1,1000
    """

  expected = """
    PICKING SHEET
    10 parts: 0 in sets, 9 spare, 1 held back

    SHORTAGES
    Voice  short by 1,000,000 units: the next lacks 2 pairs for VCO
    Drone  short by 1 unit: the next lacks 1 quartet for Ring

    INSTRUMENTS
    Instrument     Wanted  Made
    Voice       1,000,000     0
    Drone               1     0

    BUILD LIST
    Instrument  Circuit  Kind        Wanted  Made  Tolerance  Worst
    Voice       Expo     pair     1,000,000     0      25 uV      -
    Voice       VCO      pair     2,000,000     0      50 uV      -
    Drone       Ring     quartet          1     0   1,000 uV      -

    MEASURE AGAIN
    Position  Why
    A1        spare: with A2, it misses VCO by 5 uV
    A2        spare: with A1, it misses VCO by 5 uV
    A6        held back: two readings of it differ by 30 uV

    """

  expect run_on(measured, list) == CommandResult { exit_code: 1, stdout: expected }
}

test "an instrument that can't be made leaves its parts for the next" with scenarios {
  measured = """
    time,position,10uA,1mA
    0,REF,0.541200,0.660960
    10,A1,0.541200,0.660960
    20,A2,0.541220,0.660980
    30,A3,0.542200,0.661960
    40,A4,0.542210,0.661970
    50,A5,0.545200,0.664960
    60,REF,0.541200,0.660960
    """

  list = """
    instrument,units,circuit,kind,sets,tolerance_uv
    Voice,1,VCO,pair,2,50
    Voice,1,Filter,quartet,1,250
    Fuzz,2,Input,pair,1,500
    """

  expected = """
    PICKING SHEET
    5 parts: 4 in sets, 1 spare, 0 held back

    SHORTAGES
    Voice  short by 1 unit: the next lacks 2 pairs for VCO, 1 quartet for Filter

    INSTRUMENTS
    Instrument  Wanted  Made
    Voice            1     0
    Fuzz             2     2

    BUILD LIST
    Instrument  Circuit  Kind     Wanted  Made  Tolerance  Worst
    Voice       VCO      pair          2     0      50 uV      -
    Voice       Filter   quartet       1     0     250 uV      -
    Fuzz        Input    pair          2     2     500 uV  20 uV

    SETS
    Set  Unit    Circuit  Worst  Parts
     #1  Fuzz 1  Input    10 uV  A3, A4
     #2  Fuzz 2  Input    20 uV  A1, A2

    PICK BY TRAY POSITION
         Position  Set  Unit    Circuit
    [ ]  A1         #2  Fuzz 2  Input
    [ ]  A2         #2  Fuzz 2  Input
    [ ]  A3         #1  Fuzz 1  Input
    [ ]  A4         #1  Fuzz 1  Input

    """

  expect run_on(measured, list) == CommandResult { exit_code: 1, stdout: expected }
}

test "units unlike the instrument's first row are refused" with scenarios {
  measured = """
    time,position,10uA,1mA
    0,REF,0.541200,0.660960
    10,A1,0.541200,0.660960
    20,A2,0.541210,0.660970
    30,REF,0.541200,0.660960
    """

  list = """
    instrument,units,circuit,kind,sets,tolerance_uv
    Voice,2,VCO,pair,1,50
    Fuzz,3,Input,pair,1,500
    voice,3,Filter,quartet,1,250
    """

  message = "\"voice\" has 3 units here, but 2 in its first row"
  expect run_on(measured, list) == refusal("build", 4, message)
}

test "a circuit that's named twice in one instrument is refused" with scenarios {
  measured = """
    time,position,10uA,1mA
    0,REF,0.541200,0.660960
    10,A1,0.541200,0.660960
    20,A2,0.541210,0.660970
    30,REF,0.541200,0.660960
    """

  list = """
    instrument,units,circuit,kind,sets,tolerance_uv
    Voice,2,VCO,pair,1,50
    Lead,1,VCO,pair,1,50
    Voice,2,Filter,quartet,1,250
    Voice,2,vco,pair,1,100
    """

  message = "\"Voice\" already has a circuit named \"vco\""
  expect run_on(measured, list) == refusal("build", 5, message)
}

test "the sample's second voice can't be made, and the fuzz still is" with scenarios {
  result = run_on(sample_session, sample_instruments)
  expect result.exit_code == 1 and result.stdout.contains("Voice  short by 1 unit: ")
  expect result.stdout.contains(" #4  Fuzz 1   Input     35 uV  A7, A9\n")
}

test "--standby adds a count, a column and a row for each standby" with scenarios {
  measured = """
    time,position,10uA,1mA
    09:00,REF,0.541200,0.660960
    09:01,A1,0.541300,0.661060
    09:02,A2,0.543200,0.662960
    09:03,A3,0.541335,0.661095
    09:04,A4,0.541310,0.661070
    09:05,A5,0.543220,0.662980
    09:06,A6,0.543250,0.663010
    09:07,A7,0.543380,0.663140
    09:08,A8,0.543260,0.663020
    09:09,A9,0.538200,0.657960
    09:10,REF,0.541200,0.660960
    """

  list = """
    circuit,kind,sets,tolerance_uv
    VCO,pair,1,50
    Ladder filter,quartet,1,250
    """

  expected = """
    PICKING SHEET
    9 parts: 6 in sets, 2 on standby, 1 spare, 0 held back

    No shortages.

    BUILD LIST
    Circuit        Kind     Wanted  Made  Tolerance  Worst
    VCO            pair          1     1      50 uV  10 uV
    Ladder filter  quartet       1     1     250 uV  60 uV

    SETS
    Set  Circuit        Worst  Parts           Standby
     #1  VCO            10 uV  A1, A4          A3
     #2  Ladder filter  60 uV  A2, A5, A6, A8  A7

    PICK BY TRAY POSITION
         Position  Set  Circuit
    [ ]  A1         #1  VCO
    [ ]  A2         #2  Ladder filter
    [ ]  A3         #1  VCO (standby)
    [ ]  A4         #1  VCO
    [ ]  A5         #2  Ladder filter
    [ ]  A6         #2  Ladder filter
    [ ]  A7         #2  Ladder filter (standby)
    [ ]  A8         #2  Ladder filter

    """

  without = """
    PICKING SHEET
    9 parts: 6 in sets, 3 spare, 0 held back

    No shortages.

    BUILD LIST
    Circuit        Kind     Wanted  Made  Tolerance  Worst
    VCO            pair          1     1      50 uV  10 uV
    Ladder filter  quartet       1     1     250 uV  60 uV

    SETS
    Set  Circuit        Worst  Parts
     #1  VCO            10 uV  A1, A4
     #2  Ladder filter  60 uV  A2, A5, A6, A8

    PICK BY TRAY POSITION
         Position  Set  Circuit
    [ ]  A1         #1  VCO
    [ ]  A2         #2  Ladder filter
    [ ]  A4         #1  VCO
    [ ]  A5         #2  Ladder filter
    [ ]  A6         #2  Ladder filter
    [ ]  A8         #2  Ladder filter

    """

  expect run_on(measured, list, "--standby") == CommandResult { stdout: expected }
  expect run_on(measured, list) == CommandResult { stdout: without }
}

test "a standby in a kit is picked with its set's unit" with scenarios {
  measured = """
    time,position,10uA,1mA
    09:00,REF,0.541200,0.660960
    09:01,A1,0.542230,0.661990
    09:02,A2,0.541300,0.661060
    09:03,A3,0.541305,0.661065
    09:04,A4,0.542200,0.661960
    09:05,A5,0.542212,0.661972
    09:06,A6,0.541280,0.661040
    09:07,B1,0.546200,0.665960
    09:08,B2,0.546300,0.666060
    09:09,B3,0.546600,0.666360
    09:10,REF,0.541200,0.660960
    """

  list = """
    instrument,units,circuit,kind,sets,tolerance_uv
    Voice,2,VCO,pair,1,50
    """

  expected = """
    PICKING SHEET
    9 parts: 4 in sets, 2 on standby, 3 spare, 0 held back

    No shortages.

    INSTRUMENTS
    Instrument  Wanted  Made
    Voice            2     2

    BUILD LIST
    Instrument  Circuit  Kind  Wanted  Made  Tolerance  Worst
    Voice       VCO      pair       2     2      50 uV  12 uV

    SETS
    Set  Unit     Circuit  Worst  Parts   Standby
     #1  Voice 1  VCO       5 uV  A2, A3  A6
     #2  Voice 2  VCO      12 uV  A4, A5  A1

    PICK BY TRAY POSITION
         Position  Set  Unit     Circuit
    [ ]  A1         #2  Voice 2  VCO (standby)
    [ ]  A2         #1  Voice 1  VCO
    [ ]  A3         #1  Voice 1  VCO
    [ ]  A4         #2  Voice 2  VCO
    [ ]  A5         #2  Voice 2  VCO
    [ ]  A6         #1  Voice 1  VCO (standby)

    """

  expect run_on(measured, list, "--standby") == CommandResult { stdout: expected }
}

test "the one spare part goes to the tightest circuit of the first instrument" with scenarios {
  measured = """
    time,position,1mA
    0,REF,0.600000
    0,A1,0.600000
    0,A2,0.600001
    0,A3,0.600020
    0,A4,0.600022
    0,A5,0.600040
    0,A6,0.600043
    0,A7,0.600010
    0,REF,0.600000
    """

  list = """
    instrument,units,circuit,kind,sets,tolerance_uv
    Fuzz,1,Input,pair,1,1000
    Voice,1,VCO,pair,1,50
    Fuzz,1,Octave,pair,1,250
    """

  expected = """
    Set  Unit     Circuit  Worst  Parts   Standby
     #1  Fuzz 1   Input     3 uV  A5, A6  -
     #2  Fuzz 1   Octave    2 uV  A3, A4  A7
     #3  Voice 1  VCO       1 uV  A1, A2  -

    """

  result = run_on(measured, list, "--standby")
  expect result.exit_code == 0 and result.stdout.contains(expected)
}

test "a standby is judged against each of the set's parts, at each current" with scenarios {
  measured = """
    time,position,10uA,1mA
    09:00,REF,0.541200,0.660960
    09:01,A1,0.541300,0.661060
    09:02,A2,0.541310,0.661060
    09:03,A3,0.541288,0.661060
    09:04,A4,0.541305,0.661090
    09:05,A5,0.541305,0.661042
    09:06,REF,0.541200,0.660960
    """

  list = """
    circuit,kind,sets,tolerance_uv
    VCO,pair,1,50
    """

  expected = """
    PICKING SHEET
    5 parts: 2 in sets, 1 on standby, 2 spare, 0 held back

    No shortages.

    BUILD LIST
    Circuit  Kind  Wanted  Made  Tolerance  Worst
    VCO      pair       1     1      50 uV  10 uV

    SETS
    Set  Circuit  Worst  Parts   Standby
     #1  VCO      10 uV  A1, A2  A5

    PICK BY TRAY POSITION
         Position  Set  Circuit
    [ ]  A1         #1  VCO
    [ ]  A2         #1  VCO
    [ ]  A5         #1  VCO (standby)

    """

  expect run_on(measured, list, "--standby") == CommandResult { stdout: expected }
}

test "of two equally close parts, A9 stands by before A10" with scenarios {
  measured = """
    time,position,10uA,1mA
    09:00,REF,0.541200,0.660960
    09:01,A1,0.541300,0.661060
    09:02,A2,0.541310,0.661070
    09:03,A10,0.541280,0.661040
    09:04,A9,0.541330,0.661090
    09:05,REF,0.541200,0.660960
    """

  list = """
    circuit,kind,sets,tolerance_uv
    VCO,pair,1,50
    """

  expected = """
    PICKING SHEET
    4 parts: 2 in sets, 1 on standby, 1 spare, 0 held back

    No shortages.

    BUILD LIST
    Circuit  Kind  Wanted  Made  Tolerance  Worst
    VCO      pair       1     1      50 uV  10 uV

    SETS
    Set  Circuit  Worst  Parts   Standby
     #1  VCO      10 uV  A1, A2  A9

    PICK BY TRAY POSITION
         Position  Set  Circuit
    [ ]  A1         #1  VCO
    [ ]  A2         #1  VCO
    [ ]  A9         #1  VCO (standby)

    """

  expect run_on(measured, list, "--standby") == CommandResult { stdout: expected }
}

test "a part that's held back is no standby, and that's no shortage" with scenarios {
  measured = """
    time,position,10uA,1mA
    09:00,REF,0.541200,0.660960
    09:01,A1,0.541300,0.661060
    09:02,A2,0.541310,0.661070
    09:03,A3,0.541305,
    09:04,REF,0.541200,0.660960
    """

  list = """
    circuit,kind,sets,tolerance_uv
    VCO,pair,1,50
    """

  expected = """
    PICKING SHEET
    3 parts: 2 in sets, 0 on standby, 0 spare, 1 held back

    No shortages.

    BUILD LIST
    Circuit  Kind  Wanted  Made  Tolerance  Worst
    VCO      pair       1     1      50 uV  10 uV

    SETS
    Set  Circuit  Worst  Parts   Standby
     #1  VCO      10 uV  A1, A2  -

    PICK BY TRAY POSITION
         Position  Set  Circuit
    [ ]  A1         #1  VCO
    [ ]  A2         #1  VCO

    MEASURE AGAIN
    Position  Why
    A3        held back: a voltage is missing

    """

  expect run_on(measured, list, "--standby") == CommandResult { stdout: expected }
}

test "a near miss stays in its tray, though it's the closest spare part" with scenarios {
  measured = """
    time,position,10uA,1mA
    09:00,REF,0.541200,0.660960
    09:01,A1,0.541200,0.660960
    09:02,A2,0.541252,0.661012
    09:03,A3,0.541400,0.661160
    09:04,A4,0.541458,0.661218
    09:05,A5,0.540800,0.660560
    09:06,REF,0.541200,0.660960
    """

  list = """
    circuit,kind,sets,tolerance_uv
    VCO,pair,1,50
    Mirror,pair,1,1000
    """

  expected = """
    PICKING SHEET
    5 parts: 2 in sets, 1 on standby, 2 spare, 0 held back

    SHORTAGES
    VCO  short by 1 pair

    BUILD LIST
    Circuit  Kind  Wanted  Made  Tolerance  Worst
    VCO      pair       1     0      50 uV      -
    Mirror   pair       1     1   1,000 uV  52 uV

    SETS
    Set  Circuit  Worst  Parts   Standby
     #1  Mirror   52 uV  A1, A2  A5

    PICK BY TRAY POSITION
         Position  Set  Circuit
    [ ]  A1         #1  Mirror
    [ ]  A2         #1  Mirror
    [ ]  A5         #1  Mirror (standby)

    MEASURE AGAIN
    Position  Why
    A3        spare: with A4, it misses VCO by 8 uV
    A4        spare: with A3, it misses VCO by 8 uV

    """

  expect run_on(measured, list, "--standby") == CommandResult { exit_code: 1, stdout: expected }
}

test "a sheet with no sets still counts its standbys" with scenarios {
  measured = """
    time,position,10uA,1mA
    09:00,REF,0.541200,0.660960
    09:01,A1,0.541200,0.660960
    09:02,A2,0.542100,0.661860
    09:03,REF,0.541200,0.660960
    """

  list = """
    circuit,kind,sets,tolerance_uv
    VCO,pair,1,50
    """

  expected = """
    PICKING SHEET
    2 parts: 0 in sets, 0 on standby, 2 spare, 0 held back

    SHORTAGES
    VCO  short by 1 pair

    BUILD LIST
    Circuit  Kind  Wanted  Made  Tolerance  Worst
    VCO      pair       1     0      50 uV      -

    """

  expect run_on(measured, list, "--standby") == CommandResult { exit_code: 1, stdout: expected }
}

test "shorted JFETs are neither the best pair nor its standby" with scenarios {
  measured = """
    time,position,10uA,100uA,1mA
    0,REF,-0.900000,-0.800000,-0.500000
    1,A1,-1.700000,-1.600000,-1.250000
    2,A2,-1.700400,-1.600300,-1.250200
    3,A3,0.000001,0.000002,0.000004
    4,A4,0.000002,0.000001,0.000003
    5,A5,0.000000,0.000000,0.000000
    6,A6,-1.200000,-1.100000,-0.780000
    7,A7,-0.700000,-0.600000,-0.320000
    8,REF,-0.900000,-0.800000,-0.500000
    """

  expected = """
    PICKING SHEET
    7 parts: 2 in sets, 0 on standby, 2 spare, 3 held back

    No shortages.

    BUILD LIST
    Circuit  Kind  Wanted  Made  Tolerance   Worst
    Input    pair       1     1   1,000 uV  400 uV

    SETS
    Set  Circuit   Worst  Parts   Standby
     #1  Input    400 uV  A1, A2  -

    PICK BY TRAY POSITION
         Position  Set  Circuit
    [ ]  A1         #1  Input
    [ ]  A2         #1  Input

    MEASURE AGAIN
    Position  Why
    A3        held back: it reads flat, so may be dead
    A4        held back: it reads flat, so may be dead
    A5        held back: it reads flat, so may be dead

    """

  list = "circuit,kind,sets,tolerance_uv\nInput,pair,1,1000"
  expect run_on(measured, list, "--max-offset 1000000 --standby")
    == CommandResult { stdout: expected }
}

test "shorted germanium parts are held back, until they're read live" with scenarios {
  measured = """
    time,position,10uA,100uA
    0,REF,0.035000,0.092000
    1,A1,0.000000,0.000000
    2,A2,0.036200,0.093300
    3,A3,0.000000,0.000000
    4,A4,0.050000,0.051000
    5,A5,0.036100,0.093100
    6,A6,0.500000,0.500000
    7,A1,0.036000,0.093000
    8,A5,0.000000,0.000000
    9,REF,0.035000,0.092000
    """

  expected = """
    PICKING SHEET
    6 parts: 2 in sets, 0 spare, 4 held back

    No shortages.

    BUILD LIST
    Circuit  Kind  Wanted  Made  Tolerance   Worst
    Input    pair       1     1   1,000 uV  300 uV

    SETS
    Set  Circuit   Worst  Parts
     #1  Input    300 uV  A1, A2

    PICK BY TRAY POSITION
         Position  Set  Circuit
    [ ]  A1         #1  Input
    [ ]  A2         #1  Input

    MEASURE AGAIN
    Position  Why
    A3        held back: it reads flat, so may be dead
    A4        held back: it reads flat, so may be dead
    A5        held back: it reads flat, so may be dead
    A6        held back: it's 465,000 uV from the reference, so may be dead

    """

  list = "circuit,kind,sets,tolerance_uv\nInput,pair,1,1000"
  expect run_on(measured, list) == CommandResult { stdout: expected }
}

fn too_large(time: Str) -> Text {
  "\"{time}\" is too large to be a number of seconds (write a date as 2027-01-07 09:30:15)"
}

test "a date without separators is refused, and not taken for seconds" with scenarios {
  measured = """
    time,position,1mA
    20270107095800,REF,0.660000
    20270107095900,A1,0.661100
    20270107100100,A2,0.661482
    20270107100200,REF,0.660400
    """

  expect run_on(measured, one_pair(50)) == refusal("session", 2, too_large("20270107095800"))
}

test "seconds stop just short of ten billion" with scenarios {
  measured = """
    time,position,1mA
    9999999997,REF,0.660000
    9999999998,A1,0.660100
    9999999999.5,A2,0.660110
    1E+10,REF,0.660000
    """

  expect run_on(measured, one_pair(50)) == refusal("session", 5, too_large("1E+10"))
}

test "a circuit that's named twice in a plain list is refused" with scenarios {
  measured = """
    time,position,1mA
    0,REF,0.660000
    1,A1,0.660000
    2,A2,0.660010
    3,A3,0.660500
    4,A4,0.660900
    5,REF,0.660000
    """

  list = """
    circuit,kind,sets,tolerance_uv
    VCO,pair,2,50
    Filter,quartet,0,250
    vco,pair,1,500
    """

  message = "the list already has a circuit named \"vco\""
  expect run_on(measured, list) == refusal("build", 4, message)
}

test "a part isn't paired with itself when a separator between letters is left out" with scenarios {
  measured = """
    time,position,1mA
    0,REF,0.660000
    1,B-C07,0.660100
    2,b c 7,0.660101
    3,A1,0.661000
    4,BC07,0.660102
    5,REF,0.660000
    """

  message = "\"BC07\" and \"B-C07\" may be one part, as only separators between letters tell them "
    + "apart (spell them alike, or rename one)"
  expect run_on(measured, one_pair(50)) == refusal("session", 6, message)
}

test "the reference isn't picked when its name has separators in it" with scenarios {
  measured = """
    time,position,1mA
    0,R.E.F.,0.660000
    1,REF,0.660000
    2,A1,0.660002
    3,REF,0.660000
    """

  message = "\"R.E.F.\" can't be a part's position (the reference is written REF)"
  expect run_on(measured, one_pair(50)) == refusal("session", 2, message)
}

test "a pasted row doesn't release a doubtful part, though a later reading does" with scenarios {
  measured = """
    time,position,1mA
    1799315880,REF,0.660000
    1799315881,A1,0.664000
    1799315882,1-11,0.660020
    1799315883,11-1,0.665000
    1799315884,111,0.669000
    1799315885,A1,0.660010
    1799315885,11-1,0.660050
    1799315885,a-01,0.66001
    1799315886,11-1,0.660050
    1799315887,REF,0.660000
    """

  expected = """
    PICKING SHEET
    4 parts: 2 in sets, 1 spare, 1 held back

    No shortages.

    BUILD LIST
    Circuit  Kind  Wanted  Made  Tolerance  Worst
    VCO      pair       1     1      50 uV  30 uV

    SETS
    Set  Circuit  Worst  Parts
     #1  VCO      30 uV  1-11, 11-1

    PICK BY TRAY POSITION
         Position  Set  Circuit
    [ ]  1-11       #1  VCO
    [ ]  11-1       #1  VCO

    MEASURE AGAIN
    Position  Why
    A1        held back: two readings of it differ by 3,990 uV

    """

  expect run_on(measured, one_pair(50)) == CommandResult { stdout: expected }
}

test "the reference may move by just --max-drift around a part" with scenarios {
  measured = """
    time,position,10uA,1mA
    0,A1,0.541200,0.660960
    10,REF,0.541200,0.660960
    20,A2,0.541400,0.661160
    40,A3,0.541620,0.661390
    60,REF,0.541700,0.661460
    70,A4,0.541900,0.661660
    80,REF,0.542200,0.661961
    90,A5,0.542300,0.662061
    """

  expected = """
    PICKING SHEET
    5 parts: 2 in sets, 0 spare, 3 held back

    No shortages.

    BUILD LIST
    Circuit  Kind  Wanted  Made  Tolerance  Worst
    VCO      pair       1     1      50 uV  30 uV

    SETS
    Set  Circuit  Worst  Parts
     #1  VCO      30 uV  A2, A3

    PICK BY TRAY POSITION
         Position  Set  Circuit
    [ ]  A2         #1  VCO
    [ ]  A3         #1  VCO

    MEASURE AGAIN
    Position  Why
    A1        held back: the reference wasn't read before it
    A4        held back: the reference moved 501 uV around it
    A5        held back: the reference wasn't read after it

    """

  stricter = """
    PICKING SHEET
    5 parts: 0 in sets, 0 spare, 5 held back

    SHORTAGES
    VCO  short by 1 pair

    BUILD LIST
    Circuit  Kind  Wanted  Made  Tolerance  Worst
    VCO      pair       1     0      50 uV      -

    MEASURE AGAIN
    Position  Why
    A1        held back: the reference wasn't read before it
    A2        held back: the reference moved 500 uV around it
    A3        held back: the reference moved 500 uV around it
    A4        held back: the reference moved 501 uV around it
    A5        held back: the reference wasn't read after it

    """

  expect run_on(measured, one_pair(50)) == CommandResult { stdout: expected }
  expect run_on(measured, one_pair(50), "--max-drift 499")
    == CommandResult { exit_code: 1, stdout: stricter }
}

test "a spare part with a kink is listed, and those that are only far off aren't" with scenarios {
  measured = """
    time,position,10uA,100uA,1mA
    09:00,REF,0.541200,0.600870,0.660960
    09:01,A1,0.541200,0.600870,0.660960
    09:02,A2,0.541210,0.600882,0.660971
    09:03,A3,0.543200,0.602871,0.662963
    09:04,A4,0.540300,0.599969,0.660060
    09:05,A5,0.541600,0.601770,0.661360
    09:06,REF,0.541200,0.600870,0.660960
    """

  expected = """
    PICKING SHEET
    5 parts: 2 in sets, 3 spare, 0 held back

    No shortages.

    BUILD LIST
    Circuit  Kind  Wanted  Made  Tolerance  Worst
    VCO      pair       1     1      50 uV  12 uV

    SETS
    Set  Circuit  Worst  Parts
     #1  VCO      12 uV  A1, A2

    PICK BY TRAY POSITION
         Position  Set  Circuit
    [ ]  A1         #1  VCO
    [ ]  A2         #1  VCO

    MEASURE AGAIN
    Position  Why
    A5        spare: its curve has a kink of 500 uV, so check its contacts

    """

  expect run_on(measured, one_pair(50)) == CommandResult { stdout: expected }
}

test "a reference is refused a microvolt past 0.1 V from its first reading" with scenarios {
  measured = """
    time,position,10uA,1mA
    0,REF,0.541200,0.660960
    10,A1,0.541210,0.660970
    20,REF,0.541200,0.760960
    30,A2,0.541220,0.760980
    40,REF,0.541200,0.760961
    """

  message = "the reference is 100,001 uV from its first reading, which is more than room drift "
    + "(remove the rows that were taken with a bad connection)"
  expect run_on(measured, one_pair(50)) == refusal("session", 6, message)
}

test "both files are read as a spreadsheet saves them" with scenarios {
  measured = "\u{feff}Time,Position,10µA,1 mA\r\n"
    + "2027-01-07 23:58,ref,0.5412,0.66096\r\n"
    + "2027-01-07 23:59,\"A1\",5.413005E-01,0.66106\r\n"
    + ",,,\r\n"
    + "2027-01-08 0:01, A2 ,0.5415215,0.66127\r\n"
    + "2027-01-08 0:02,REF,0.5416,0.66136"
  list = "\u{feff}Circuit,Kind,Sets,Tolerance_uV\r\n\"VCO, left\",Pair,1,22\r\n"

  expected = """
    PICKING SHEET
    2 parts: 2 in sets, 0 spare, 0 held back

    No shortages.

    BUILD LIST
    Circuit    Kind  Wanted  Made  Tolerance  Worst
    VCO, left  pair       1     1      22 uV  22 uV

    SETS
    Set  Circuit    Worst  Parts
     #1  VCO, left  22 uV  A1, A2

    PICK BY TRAY POSITION
         Position  Set  Circuit
    [ ]  A1         #1  VCO, left
    [ ]  A2         #1  VCO, left

    """

  expect run_on(measured, list) == CommandResult { stdout: expected }
}

test "clock times can't pass midnight without dates" with scenarios {
  measured = """
    time,position,10uA,1mA
    23:58,REF,0.541200,0.660960
    23:59,A1,0.541300,0.661060
    00:01,A2,0.541522,0.661270
    00:02,REF,0.541600,0.661360
    """

  message = "the time goes backward (add dates if the session spans days)"
  expect run_on(measured, one_pair(50)) == refusal("session", 4, message)
}

test "the tightest circuit chooses first, and a standby's name can widen its column"
    with scenarios {
  measured = """
    time,position,1mA
    0,REF,0.660000
    1,A1,0.660000
    2,A2,0.660001
    3,A3,0.660020
    4,A4,0.660022
    5,A5,0.660010
    6,Drawer 2-A10,0.660200
    7,B1,0.665000
    8,B2,0.665005
    9,B3,0.666001
    10,REF,0.660000
    """

  list = """
    circuit,kind,sets,tolerance_uv
    Rückkopplung,pair,1,250
    VCO,pair,1,50
    Input,pair,1,1000
    """

  expected = """
    PICKING SHEET
    9 parts: 6 in sets, 2 on standby, 1 spare, 0 held back

    No shortages.

    BUILD LIST
    Circuit       Kind  Wanted  Made  Tolerance  Worst
    Rückkopplung  pair       1     1     250 uV   2 uV
    VCO           pair       1     1      50 uV   1 uV
    Input         pair       1     1   1,000 uV   5 uV

    SETS
    Set  Circuit       Worst  Parts   Standby
     #1  Rückkopplung   2 uV  A3, A4  Drawer 2-A10
     #2  VCO            1 uV  A1, A2  A5
     #3  Input          5 uV  B1, B2  -

    PICK BY TRAY POSITION
         Position      Set  Circuit
    [ ]  A1             #2  VCO
    [ ]  A2             #2  VCO
    [ ]  A3             #1  Rückkopplung
    [ ]  A4             #1  Rückkopplung
    [ ]  A5             #2  VCO (standby)
    [ ]  B1             #3  Input
    [ ]  B2             #3  Input
    [ ]  Drawer 2-A10   #1  Rückkopplung (standby)

    """

  expect run_on(measured, list, "--standby") == CommandResult { stdout: expected }
}

test "equally close sets are dealt to the units in tray order" with scenarios {
  measured = """
    time,position,1mA
    0,REF,0.660000
    1,AA1,0.660000
    2,Z1,0.660010
    3,A10,0.660011
    4,A9,0.660021
    5,REF,0.660000
    """

  list = """
    instrument,units,circuit,kind,sets,tolerance_uv
    Flöte,2,VCO,pair,1,10
    """

  expected = """
    PICKING SHEET
    4 parts: 4 in sets, 0 spare, 0 held back

    No shortages.

    INSTRUMENTS
    Instrument  Wanted  Made
    Flöte            2     2

    BUILD LIST
    Instrument  Circuit  Kind  Wanted  Made  Tolerance  Worst
    Flöte       VCO      pair       2     2      10 uV  10 uV

    SETS
    Set  Unit     Circuit  Worst  Parts
     #1  Flöte 1  VCO      10 uV  A9, A10
     #2  Flöte 2  VCO      10 uV  Z1, AA1

    PICK BY TRAY POSITION
         Position  Set  Unit     Circuit
    [ ]  A9         #1  Flöte 1  VCO
    [ ]  A10        #1  Flöte 1  VCO
    [ ]  Z1         #2  Flöte 2  VCO
    [ ]  AA1        #2  Flöte 2  VCO

    """

  expect run_on(measured, list) == CommandResult { stdout: expected }
}
