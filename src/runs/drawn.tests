// Draws rows, waivers and profiles, and checks what the program makes of them.
import server/scenarios { CommandResult, run_command, write_file }
import ../aliases { no_aliases }
import ../checks
import ../formulas { Column }
import ../log
import ../main
import ../profiles
import ../standards { Standards }
import ../verdicts { Failure }
import ../waivers
import ./harness { arguments }
import ./model {
  DrawnProfile, DrawnWaiver, Row, expected_run, log_file, model_targets, profiles_file,
  waivers_file,
}

// ## Whole runs against the model

const with_profiles = " --profiles profiles.json"

// Expects the command, given this log and these further options, to do as the model does on `rows`.
fn expect_as_modeled(
  rows: [Row],
  waivers: [DrawnWaiver],
  profiles: [DrawnProfile],
  log_text: Str,
  options: Str,
) {
  scenarios.run(main.main, autostart: false, () => {
    write_file("log.csv", log_text)
    write_file("waivers.json", waivers_file(waivers))
    write_file("targets.json", model_targets)
    write_file("profiles.json", profiles_file(profiles))
    expect run_command("{arguments}{options}") == expected_run(rows, waivers, profiles)
  })
}

test "a run with no profiles matches the model" (drawn: List<Row>, waivers: List<DrawnWaiver>)
    with scenarios {
  // Most drawn rows have a fault, and a log with one never exits with 0.
  rows = each(drawn, drawn.map(row => row.measured()))
  expect_as_modeled(rows, waivers, [], log_file(rows), "")
}

test "a run with profiles matches the model" (
  drawn: List<Row>,
  waivers: List<DrawnWaiver>,
  profiles: List<DrawnProfile>,
) with scenarios {
  rows = each(drawn, drawn.map(row => row.measured()))
  expect_as_modeled(rows, waivers, profiles, log_file(rows), with_profiles)
}

// How a column of the model's log is headed, and the option that it needs to keep its usual name.
type Heading = usual | meters | own_name | with_spare

test "a run matches the model under a meter's headings, with its options in any order" (
  rows: List<Row>,
  waivers: List<DrawnWaiver>,
  profiles: List<DrawnProfile>,
  headings: [Heading; 10],
  turn: u8,
) with scenarios {
  (header, some(body)) = log_file(rows).cut('\n') else panic("a log has a header")
  var cells = List<Text>(), options = List<Text>()
  for at, name in header.split(',').list() {
    meters = "{name.upper_ascii()} (x=1)"
    cells.push(if headings[at] is :meters { meters } else { name })
    option = match headings[at] {
      :usual => continue
      :meters => "{name}={meters}"
      :own_name => "{name}={name}"
      :with_spare => "spare {at}={name}"
    }

    options.insert(Int(turn) % (options.size + 1), " --column '{option}'")
  }

  log_text = "{cells.join(",")}\n{body}"
  expect_as_modeled(rows, waivers, profiles, log_text, "{with_profiles}{options.join("")}")
}

// ## Gaps in a row

// Returns each row's failures, as the program judges them.
fn failures_of(
  rows: [Row],
  drawn_waivers: [DrawnWaiver],
  drawn_profiles: [DrawnProfile],
) -> List<List<Failure>> {
  standards = Standards {
    house: checks.read_targets(model_targets),
    profiles: profiles.read(profiles_file(drawn_profiles), no_aliases),
  }

  in_force = waivers.read(waivers_file(drawn_waivers))
  programs = log.read(log_file(rows), no_aliases)
  programs.map(program => verdicts.judge(program, standards, in_force).failures)
}

test "leaving a field blank never earns a waiver" (drawn: Row, waivers: List<DrawnWaiver>) {
  row = each(drawn, drawn.measured())
  blanked = each(
    Row { ..row, genre: :blank },
    Row { ..row, year: :blank },
    row.without(:title),
    row.without(:minutes),
    row.without(:aired),
    row.without(:live),
  )

  by_row = failures_of([row, blanked], waivers, [])
  known = by_row[0]
  for at, failure in by_row[1] {
    :waived(ids) = failure.outcome else continue
    expect known[at].outcome is :waived(earned) and ids.all(id => earned.has(id))
  }
}

test "a blank or garbled field never gets a check passed or waived under the wrong target" (
  drawn: Row,
  waivers: List<DrawnWaiver>,
  profiles: List<DrawnProfile>,
) {
  row = drawn.measured()
  damaged = [
    Row { ..row, genre: :blank },
    Row { ..row, year: :blank },
    Row { ..row, year: :garbled },
  ] + Column.all.map(column => row.without(column))

  by_row = failures_of([row] + damaged, waivers, profiles)
  known = by_row[0]
  for failures in by_row[1..] {
    expect known.all(real => failures.any(failure => failure.check == real.check))
    for failure in failures {
      if failure.outcome is :to_fix(_) | :no_waiver_allowed { continue }
      expect known.any(real => real.check == failure.check and real.choice == failure.choice)
    }
  }
}
