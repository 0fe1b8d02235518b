// The command: it reads the three files, and prints a verdict for each program.
import cli
import csv
import io
import json
import scan
import system
import ./checks { Targets }
import ./log { Program }
import ./report
import ./verdicts { Status }
import ./waivers { Waiver }

// Applies saved waivers to a loudness measurement log, and prints a verdict for each program. Exits
// with 1 if a program has a failure to fix, and with 2 if a file can't be used.
data Options {
  log: cli.File,      // the measurements, as CSV
  waivers: cli.File,  // the waivers, as JSON
  targets: cli.File,  // the house targets, as JSON
}

Options is cli.Cli {
  log as "LOG", waivers as "WAIVERS", targets as "--targets FILE"
}

data Inputs { programs: List<Program>, waivers: List<Waiver>, targets: Targets }
data BadInput { message: Text }

fn load<T: Owned>(
  file: cli.File,
  parse: fn(Str) -> T fails json.Error | csv.ParseError | log.InvalidLog | waivers.InvalidWaiver,
) -> T {
  text = io.read_text(file.path()) catch e { fail BadInput { message: e.unquoted() } }
  parse(text) catch e {
    reason = match e {
      json.Error(mistake) => locate(mistake, text)
      else => "{e}"
    }

    fail BadInput { message: "{file.text()}: {reason}" }
  }
}

// People edit the JSON files by hand, so a mistake's place is given as a line.
fn locate(mistake: json.Error, text: Str) -> Text {
  offset = mistake.offset else return "{mistake}"
  "line {scan.position(text, offset).line}: {mistake}"
}

fn read_inputs(options: Options) -> Inputs {
  Inputs {
    targets: load(options.targets, checks.read_targets),
    waivers: load(options.waivers, waivers.read),
    programs: load(options.log, log.read),
  }
}

fn print_verdicts(inputs: Inputs) -> List<Status> {
  var statuses = List<Status>()
  io.with_stdout(add => {
    for program in inputs.programs {
      verdict = verdicts.judge(program, inputs.targets, inputs.waivers)
      add(report.describe(verdict))
      statuses.push(verdict.status())
    }

    add(report.summarize(statuses))
  })

  statuses
}

fn report_error(exit_code: u8, message: Str) -> u8 {
  io.report(exit_code, "loudness-waivers: {system.unquoted_line(message)}")
}

fn main() -> u8 {
  options = cli.read<Options>("loudness-waivers") catch e { return cli.report(e) }

  // All of the input is read first, so that a mistake in it never leaves a partial report.
  inputs = read_inputs(options) catch e { return report_error(2, e.message) }
  statuses = print_verdicts(inputs) catch e {
    return report_error(3, "the report is incomplete: {e.unquoted()}")
  }

  if statuses.has(:fix) { 1 } else { 0 }
}
