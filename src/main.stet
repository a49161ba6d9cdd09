// matchsets SESSION
import cli
import io
import system
import ./input { Mistake }
import ./session

// Divides a batch of measured transistors into matched pairs and quartets.
data Options {
  session: cli.File,  // the readings, as CSV: time,position,10uA,100uA,...
}

Options is cli.Cli { session as "SESSION" }

const exit_bad_input = 2
const exit_output_lost = 3

data Failure { exit_code: u8, message: Text }

fn load<T: Owned>(file: cli.File, parse: fn(Str) -> T fails Mistake) -> T {
  text = io.read_text(file.path()) catch e {
    fail Failure { exit_code: exit_bad_input, message: "{e}" }
  }

  parse(text) catch e {
    fail Failure { exit_code: exit_bad_input, message: "{file.text()}:{e.line}: {e.message}" }
  }
}

fn print(text: Str) {
  io.with_stdout(add => add(text)) catch e {
    fail Failure { exit_code: exit_output_lost, message: "the sheet is incomplete: {e}" }
  }
}

fn run(options: Options) -> u8 {
  measured = load(options.session, session.parse)
  print("{measured.readings.size.with_noun("reading")}\n")
  0
}

fn main() -> u8 {
  options = cli.read<Options>("matchsets") catch e { return cli.report(e) }
  run(options) catch e {
    io.report(e.exit_code, "matchsets: {system.unquoted_line(e.message)}")
  }
}
