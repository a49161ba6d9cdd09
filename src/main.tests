// These tests run the real main on a simulated machine.
import server/scenarios { CommandResult, run_command, start_command }

const readings = """
  time,position,10uA,1mA
  0,REF,0.500000,0.600000
  10,A1,0.500100,0.600100
  20,REF,0.500000,0.600000
  """

fn with_tool(scene: fn()) {
  scenarios.run(main, autostart: false, files: [("session", readings), ("bad", "a,b\n")], scene)
}

test "counts the readings" with scenarios {
  with_tool(() => {
    expect run_command("session") == CommandResult { stdout: "1 reading\n" }
  })
}

test "bad input is named, and exits with 2" with scenarios {
  with_tool(() => {
    expect run_command("x")
      == CommandResult { exit_code: 2, stderr: "matchsets: \"x\": no such file or folder\n" }
    expect run_command("bad") == CommandResult {
      exit_code: 2,
      stderr: "matchsets: bad:1: expected a header such as time,position,10uA,100uA,1mA\n",
    }

    expect run_command("--help").stdout.contains("usage")
  })
}

test "a reader that goes away ends the tool with 141" with scenarios {
  with_tool(() => {
    process = start_command("session")
    process.close_output()
    expect process.wait_for_exit(1m) == 141
  })
}
