// matchsets SESSION BUILD_LIST
import cli
import io
import system
import ./advice
import ./batch { Limits }
import ./build_list
import ./circuit { is_tightest, tolerance_range }
import ./division
import ./input { Mistake }
import ./lineup { Lineup }
import ./part_names { suggests_reference }
import ./session_file
import ./sheet
import ./standby { Standbys }
import ./volts

// Divides a batch of measured transistors into matched pairs and quartets.
data Options {
  session: cli.File,           // the readings in volts, as CSV: time,position,10uA,100uA,...
  build_list: cli.File,        // what's wanted: [instrument,units,]circuit,kind,sets,tolerance_uv
  max_drift: Size = 500,       // hold a part back if the reference moved more microvolts around it
  max_offset: Size = 100_000,  // hold a part back if it's more microvolts from the reference
  bridge: Bool,                // accept readings that are flat, as a bridge tester's are
  standby: Bool,               // add to each set's bag the closest spare part within tolerance
}

Options is cli.Cli {
  session as "SESSION",
  build_list as "BUILD_LIST",
  max_drift as "--max-drift UV",
  max_offset as "--max-offset UV"
}

const exit_short = 1
const exit_bad_input = 2
const exit_output_lost = 3

data Failure { exit_code: u8, message: Text }

fn load<T: Owned>(file: cli.File, parse: fn(Str) -> T fails Mistake) -> T {
  text = io.read_text(file.path()) catch e {
    fail Failure { exit_code: exit_bad_input, message: "{e}" }
  }

  parse(text) catch e {
    fail Failure { exit_code: exit_bad_input, message: "{file.text()}:{e.line}: {e.message}" }
  }
}

fn print(sections: [Text]) {
  io.with_stdout(add => {
    for index, section in sections {
      if index > 0 { add("\n") }
      add(section)
    }
  }) catch e {
    fail Failure { exit_code: exit_output_lost, message: "the sheet is incomplete: {e}" }
  }
}

fn run(options: Options) -> u8 {
  // The parts are screened by the user's limits, and the exit code agrees with the sheet.
  claim before batch.screen(_, limits) {
    limits.max_drift == options.max_drift
      and limits.max_offset == options.max_offset
      and any build_list.parse(_) returned list {
        is_tightest(limits.max_disagreement, list.circuits())
      }
  }

  // Without --bridge, no part is judged against a flat reference.
  claim before batch.screen(screened, _) {
    options.bridge or every reference in screened.references { volts.is_live(reference.voltages) }
  }

  // Nothing but --bridge lets a flat part through the screen.
  claim before batch.screen(screened, _) { screened.is_bridge == options.bridge }

  // The sheet never picks the reference.
  claim before sheet.sections(picked_from, _, _, _) {
    every position in picked_from.positions { not suggests_reference(position) }
  }

  claim if succeeds {
    any sheet.sections(division: printed) returned _ {
      is_filled = match printed {
        :by_circuit(_, plan) => plan.missing.all(count => count == 0)
        :by_instrument(_, allotted) => allotted.kits.missing.all(count => count == 0)
      }

      result == if is_filled { 0 } else { 1 }
    }
  }

  measured = load(options.session, text => session_file.parse(text, is_bridge: options.bridge))
  wanted = load(options.build_list, build_list.parse)
  (tightest, _) = tolerance_range(wanted.circuits())

  limits = Limits {
    max_drift: options.max_drift,
    max_offset: options.max_offset,
    max_disagreement: tightest,
  }

  currents = measured.currents
  parts = batch.screen(measured, limits)
  lineup = Lineup(parts.curves, currents)
  made = division.divide(parts.curves, wanted, lineup)
  suggestions = advice.suggest(made, parts.curves, lineup)

  var standbys: Standbys? = none
  if options.standby {
    standbys =
      standby.choose(made.plan().sets, made.circuits(), made.serving_order(), suggestions, lineup)
  }

  print(sheet.sections(parts, made, suggestions, standbys))
  if made.is_short() { exit_short } else { 0 }
}

fn main() -> u8 {
  options = cli.read<Options>("matchsets") catch e { return cli.report(e) }
  run(options) catch e {
    io.report(e.exit_code, "matchsets: {system.unquoted_line(e.message)}")
  }
}
