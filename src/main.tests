// These tests run the real main on a simulated machine. They're about the command as a whole, and
// end_to_end/ has a file for each other subject, which uses the helpers here.
import server/scenarios { CommandResult, run_command, start_command }

// The room warms until the second reference. A10 and B2 read 310 uV apart, but differ by only 10.
pub const readings = """
  time,position,10uA,1mA
  0,REF,0.500000,0.600000
  10,B2,0.500900,0.600900
  20,A1,0.000001,0.000100
  30,A9,0.502000,0.602000
  40,A10,0.500600,0.600590
  50,REF,0.499500,0.599500
  60,C1,0.500000,0.600000
  """

const sample_session: [u8] = embed "../samples/session.csv"
const sample_build: [u8] = embed "../samples/build.csv"
const sample_instruments: [u8] = embed "../samples/instruments.csv"
const sample_two_pairs: [u8] = embed "../samples/two_pairs.csv"

pub fn one_pair(tolerance: Int) -> Text {
  "circuit,kind,sets,tolerance_uv\nVCO,pair,1,{tolerance}\n"
}

pub const pair_and_quartets = "{one_pair(10)}VCA,quartet,2,900\n"

// The files are named session and build.
pub fn with_files(measured: [u8], list: [u8], scene: fn()) {
  scenarios.run(main, autostart: false, files: [("session", measured), ("build", list)], scene)
}

pub fn run_on(measured: [u8], list: [u8], options: Str = "") -> CommandResult {
  var result: CommandResult? = none
  with_files(measured, list, () => { result = run_command("session build {options}") })
  result else panic("the scene was run")
}

pub fn refusal(file: Str, line: Int, message: Str) -> CommandResult {
  CommandResult { exit_code: 2, stderr: "matchsets: {file}:{line}: {message}\n" }
}

test "prints the whole sheet" with scenarios {
  expected = """
    PICKING SHEET
    5 parts: 2 in sets, 1 spare, 2 held back

    No shortages.

    BUILD LIST
    Circuit  Kind  Wanted  Made  Tolerance  Worst
    VCO      pair       1     1      10 uV  10 uV

    SETS
    Set  Circuit  Worst  Parts
     #1  VCO      10 uV  A10, B2

    PICK BY TRAY POSITION
         Position  Set  Circuit
    [ ]  A10        #1  VCO
    [ ]  B2         #1  VCO

    MEASURE AGAIN
    Position  Why
    A1        held back: it's 599,700 uV from the reference, so may be dead
    C1        held back: the reference wasn't read after it

    """

  expect run_on(readings, one_pair(10)) == CommandResult { stdout: expected }
}

test "a shortage is stated, and exits with 1" with scenarios {
  result = run_on(readings, pair_and_quartets)
  expect result.exit_code == 1 and result.stderr == ""
  expect result.stdout.contains("\nSHORTAGES\nVCA  short by 2 quartets\n\n")
}

test "the samples need a swap to fill the list, and have a kinked curve" with scenarios {
  result = run_on(sample_session, sample_build)
  expect result.exit_code == 0
  expect result.stdout.contains(" #4  Ladder filter  160 uV  A2, A6, A8, A10\n")
  expect result.stdout.contains("B3        spare: its curve has a kink of 8,070 uV")
}

test "the sample's second voice can't be made, and the fuzz still is" with scenarios {
  result = run_on(sample_session, sample_instruments)
  expect result.exit_code == 1 and result.stdout.contains("Voice  short by 1 unit: ")
  expect result.stdout.contains(" #4  Fuzz 1   Input     35 uV  A7, A9\n")
}

test "of the sample's two pairs, only the loose one gets a standby" with scenarios {
  result = run_on(sample_session, sample_two_pairs, "--standby")
  expect result.exit_code == 0
  expect result.stdout.contains(" #1  VCO converter   15 uV  A1, A3   -\n")
  expect result.stdout.contains(" #2  Current mirror  30 uV  A6, A10  A2\n")
}

test "both files are read as a spreadsheet saves them" with scenarios {
  measured = "\u{feff}Time,Position,10µA,1 mA\r\n"
    + "2027-01-07 23:58,ref,0.5412,0.66096\r\n"
    + "2027-01-07 23:59,\"A1\",5.413005E-01,0.66106\r\n"
    + ",,,\r\n"
    + "2027-01-08 0:01, A2 ,0.5415215,0.66127\r\n"
    + "2027-01-08 0:02,REF,0.5416,0.66136"
  list = "\u{feff}Circuit,Kind,Sets,Tolerance_uV\r\n\"VCO, left\",Pair,1,22\r\n"

  expected = """
    PICKING SHEET
    2 parts: 2 in sets, 0 spare, 0 held back

    No shortages.

    BUILD LIST
    Circuit    Kind  Wanted  Made  Tolerance  Worst
    VCO, left  pair       1     1      22 uV  22 uV

    SETS
    Set  Circuit    Worst  Parts
     #1  VCO, left  22 uV  A1, A2

    PICK BY TRAY POSITION
         Position  Set  Circuit
    [ ]  A1         #1  VCO, left
    [ ]  A2         #1  VCO, left

    """

  expect run_on(measured, list) == CommandResult { stdout: expected }
}

test "bad input is named, and exits with 2" with scenarios {
  with_files(readings, one_pair(10), () => {
    expect run_command("x build")
      == CommandResult { exit_code: 2, stderr: "matchsets: \"x\": no such file or folder\n" }
    expect run_command("session session") == CommandResult {
      exit_code: 2,
      stderr: "matchsets: session:1: expected the header circuit,kind,sets,tolerance_uv\n",
    }

    expect run_command("session build --max-drift -1").exit_code == 2
    expect run_command("--help").stdout.contains("usage")
  })
}

test "a mistake in either header is reported with its own line" with scenarios {
  (file, blank_lines) = (each("session", "build"), each(0..3))
  header = each("x", "time,position,temp", "a,a", "\"time\",position")
  text = "{each("\n", "\r\n").repeat(blank_lines)}{header}\n"
  result = if file == "session" { run_on(text, one_pair(10)) } else { run_on(readings, text) }
  expect result.stderr.starts_with("matchsets: {file}:{blank_lines + 1}: ")
}

// Changes one byte, or with no new one, cuts the file off there.
fn damaged(file: [u8], position: u16, new_byte: u8?) -> List<u8> {
  var bytes = copy file
  index = Int(position) % bytes.size
  if new_byte is some(byte) { bytes[index] = byte } else { bytes.truncate(index) }
  bytes
}

test "a damaged file gives a sheet or a message, and never a crash" (position: u16, new_byte: u8?)
    with scenarios {
  result = match each(0..3) {
    0 => run_on(damaged(readings, position, new_byte), one_pair(10))
    1 => run_on(readings, damaged(one_pair(10), position, new_byte))
    else => run_on(sample_session, damaged(sample_instruments, position, new_byte))
  }

  if result.exit_code == 2 {
    expect result.stdout == "" and result.stderr.starts_with("matchsets: ")
  } else {
    expect result.stdout.starts_with("PICKING SHEET") and result.stderr == ""
    expect result.exit_code == if result.stdout.contains("SHORTAGES") { 1 } else { 0 }
  }
}

test "a reader that goes away ends the tool with 141" with scenarios {
  with_files(readings, one_pair(10), () => {
    process = start_command("session build")
    process.close_output()
    expect process.wait_for_exit(1m) == 141
  })
}
