// Runs the real main on a simulated machine, for main.tests and the tests in this folder.
import shlex
import server/scenarios { CommandResult, run_command, write_file }
import ../main
import ../samples { json_list, profile_json }

pub const example_log: Str = embed "../../example/log.csv"
pub const example_waivers: Str = embed "../../example/waivers.json"
pub const example_targets: Str = embed "../../example/targets.json"
pub const example_deliveries: Str = embed "../../example/deliveries.csv"
pub const example_profiles: Str = embed "../../example/profiles.json"
pub const example_meter: Str = embed "../../example/meter.csv"
pub const arguments = "log.csv waivers.json --targets targets.json"

// Runs the scene on a machine that has the example's log, waivers and targets.
pub fn with_example(scene: fn()) {
  scenarios.run(main.main, autostart: false, () => {
    write_file("log.csv", example_log)
    write_file("waivers.json", example_waivers)
    write_file("targets.json", example_targets)
    scene()
  })
}

pub fn refused(message: Str) -> CommandResult {
  CommandResult { exit_code: 2, stderr: "loudness-waivers: {message}\n" }
}

pub const example_report = """
  evening-news: PASS
  symphony-no-5: WAIVED
    loudness_range 21.7 LU (target 10.0 +/- 8.0): waived by MUSIC-1
  harbor-story: WAIVED
    integrated_loudness -25.2 LUFS (target -23.0 +/- 0.5): waived by ARCHIVE-7
  cup-final: FIX
    integrated_loudness -21.8 LUFS (target -23.0 +/- 0.5): waived by SPORT-2
    true_peak -0.3 dBTP (ceiling -1.0 + 0.0): to fix
  lost-episode: FIX
    integrated_loudness -26.0 LUFS (target -23.0 +/- 0.5): to fix
      note: waiver ARCHIVE-7 can't decide `source starts_with 'archive'`: source is missing
  5 programs: 1 passed, 2 waived, 2 to fix

  """

pub const check_names: List<Text> = ["integrated_loudness", "true_peak", "loudness_range"]
pub const measured_columns = "program,integrated_loudness,true_peak,loudness_range"

// Runs the command on a log of these lines. It's given `--profiles` only if there are any, and a
// `--column` for each of the aliases.
pub fn run_on(
  lines: [Str],
  waivers: [Text] = [],
  profiles: [Text] = [],
  aliases: [Str] = [],
) -> CommandResult {
  write_file("log.csv", lines.join("\n") + "\n")
  write_file("waivers.json", json_list(waivers))
  write_file("profiles.json", json_list(profiles))
  var command = Text(arguments)
  if not profiles.is_empty() { command += " --profiles profiles.json" }
  for alias in aliases { command += " --column {shlex.join([alias])}" }
  run_command(command)
}

// ## What several files of tests share

pub const too_quiet = "integrated_loudness -25.0 LUFS (target -23.0 +/- 0.5)"

// Two profiles. The second allows no waiver.
pub const stream = profile_json(
  "STREAM",
  ["delivery = 'streaming'"],
  [`"integrated_loudness": {"target": -16.0, "tolerance": 1.0}`],
)

pub const us = profile_json(
  "US",
  ["delivery = 'us'"],
  [
    `"integrated_loudness": {"target": -24.0, "tolerance": 2.0}`,
    `"true_peak": {"target": -2.0, "tolerance": 0.0, "is_ceiling": true}`,
  ],
  is_waivable: false,
)
