// The command: it reads the files, and prints a verdict for each program.
import cli
import csv { ParseError }
import io
import json
import scan
import system
import ./aliases
import ./checks
import ./entries { InvalidEntry }
import ./log { InvalidLog, Program }
import ./profiles
import ./report
import ./standards { Standards }
import ./verdicts { Status, Verdict }
import ./waivers { Waiver }

// Applies saved waivers to a loudness measurement log, and prints a verdict for each program. Exits
// with 1 if a program has a failure to fix, and with 2 if an argument or a file can't be used.
data Options {
  log: cli.File,                // the measurements, as CSV
  waivers: cli.File,            // the waivers, as JSON
  targets: cli.File,            // the house targets, as JSON
  profiles: cli.File?,          // other targets for some programs, as JSON
  aliases: List<(Text, Text)>,  // give the log's column headed HEADING a second name
}

Options is cli.Cli {
  log as "LOG",
  waivers as "WAIVERS",
  targets as "--targets FILE",
  profiles as "--profiles FILE",
  aliases as "--column NAME=HEADING"
}

data Inputs { programs: List<Program>, waivers: List<Waiver>, standards: Standards }
data BadInput { message: Text }

fn load<T: Owned>(
  file: cli.File,
  parse: fn(Str) -> T fails json.Error | ParseError | InvalidLog | InvalidEntry,
) -> T {
  text = io.read_text(file.path()) catch e { fail BadInput { message: e.unquoted() } }
  parse(text) catch e {
    reason = match e {
      json.Error(mistake) => locate(mistake, text)
      else => "{e}"
    }

    fail BadInput { message: "{file.text()}: {reason}" }
  }
}

// People edit the JSON files by hand, so a mistake's place is given as a line.
fn locate(mistake: json.Error, text: Str) -> Text {
  message = mistake.public_message()
  offset = mistake.offset else return message
  place = "line {scan.position(text, offset).line}: "

  // The message for an unknown name already has its line, after the path.
  place + message.replace(place, "")
}

fn read_inputs(options: Options) -> Inputs {
  claim if succeeds { waivers.has_unique_ids(result.waivers) }
  claim if succeeds {
    any waivers.read(text) returned saved {
      identical(result.waivers, saved) and any io.read_text(path, _) returned contents {
        path.display() == options.waivers.path().display() and contents == text
      }
    }
  }

  claim if succeeds {
    any checks.read_targets(text) returned house {
      result.standards.house == house and any io.read_text(path, _) returned contents {
        path.display() == options.targets.path().display() and contents == text
      }
    }
  }

  claim if succeeds { profiles.has_unique_ids(result.standards.profiles) }
  claim if succeeds and options.profiles is none { result.standards.profiles.is_empty() }
  claim if succeeds and options.profiles is some(file) {
    any profiles.read(text, used) returned saved {
      used.are_from(options.aliases)
        and identical(result.standards.profiles, saved)
        and any io.read_text(path, _) returned contents {
          path.display() == file.path().display() and contents == text
        }
    }
  }

  claim if succeeds {
    any io.read_text(path, _) returned text {
      path.display() == options.log.path().display() and any aliases.read(_) returned used {
        used.are_from(options.aliases) and log.lists(text, used, result.programs)
      }
    }
  }

  log_aliases = aliases.read(options.aliases) catch e { fail BadInput { message: "{e}" } }
  Inputs {
    standards: Standards {
      house: load(options.targets, checks.read_targets),
      profiles: if options.profiles is some(file) {
        load(file, text => profiles.read(text, log_aliases))
      } else {
        []
      },
    },
    waivers: load(options.waivers, waivers.read),
    programs: load(options.log, text => log.read(text, log_aliases)),
  }
}

// This is here for the proof of what `print_verdicts` prints, which isn't found if that function
// and its claims call `judge` directly.
fn verdict_on(program: Program, inputs: Inputs) -> Verdict {
  // It's the whole verdict that's printed, with none of its failures, citations or notes changed.
  claim result == verdicts.judge(program, inputs.standards, inputs.waivers)

  verdicts.judge(program, inputs.standards, inputs.waivers)
}

fn print_verdicts(inputs: Inputs) -> List<Status> {
  // It prints each program's verdict once, in order, then a summary of those, and nothing else.
  claim if succeeds {
    io.printed()
      == inputs.programs.flat_map(program => report.describe(verdict_on(program, inputs)).bytes)
        + report.summarize(result).bytes
  }

  claim if succeeds {
    result == inputs.programs.map(program => verdict_on(program, inputs).status())
  }

  claim if succeeds { result.has(:fix) != has_nothing_to_fix(inputs) }

  var statuses = List<Status>()
  io.with_stdout(add => {
    for program in inputs.programs {
      verdict = verdict_on(program, inputs)
      add(report.describe(verdict))
      statuses.push(verdict.status())
    }

    add(report.summarize(statuses))
  })

  statuses
}

spec fn has_nothing_to_fix(inputs: Inputs) -> Bool {
  every program in inputs.programs {
    verdicts.is_cleared(program, inputs.standards, inputs.waivers)
  }
}

fn report_error(exit_code: u8, message: Str) -> u8 {
  io.report(exit_code, "loudness-waivers: {system.unquoted_line(message)}")
}

// Returns the exit code.
fn check_log(options: Options) -> u8 {
  claim result <= 3
  claim if result <= 1 {
    any read_inputs(given) returned inputs {
      identical(given, options)
        and (any print_verdicts(judged) returned _ { identical(judged, inputs) })
        and (result == 0) == has_nothing_to_fix(inputs)
    }
  }

  claim (result == 2) == (read_inputs failed _)
  claim if result == 2 { print_verdicts never called }
  claim (result == 3) == (print_verdicts failed _)
  claim print_verdicts.calls.size <= 1

  // All of the input is read first, so that a mistake in it never leaves a partial report.
  inputs = read_inputs(options) catch e { return report_error(2, e.message) }
  statuses = print_verdicts(inputs) catch e {
    return report_error(3, "the report is incomplete: {e.unquoted()}")
  }

  if statuses.has(:fix) { 1 } else { 0 }
}

pub fn main() -> u8 {
  claim after cli.read<Options>(_, _, _, _, _) returned accepted {
    any check_log(given) returned exit_code { identical(given, accepted) and result == exit_code }
  }

  // No log is cleared unread. The only other way out is cli's, for --help or a wrong argument.
  claim cli.read<Options> returned _ or any cli.report(given) returned exit_code {
    result == exit_code
      and any cli.read<Options>(_, _, _, _, _) failed refusal { identical(given, refusal) }
  }

  claim check_log.calls.size <= 1
  claim never uses print_verdicts except [check_log]
  claim never uses Stdout except [print_verdicts, cli.read, cli.report]  // Those two print --help.

  // By default, a second --profiles or --targets would silently replace the first.
  options = cli.read<Options>("loudness-waivers", reject_repeats: true) catch e {
    return cli.report(e)
  }

  check_log(options)
}
