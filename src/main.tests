// These tests run the real main on a simulated machine.
import server/scenarios { CommandResult, run_command, write_file }

const example_log: Str = embed "../example/log.csv"
const example_waivers: Str = embed "../example/waivers.json"
const example_targets: Str = embed "../example/targets.json"
const arguments = "log.csv waivers.json --targets targets.json"

fn with_example(scene: fn()) {
  scenarios.run(main, autostart: false, () => {
    write_file("log.csv", example_log)
    write_file("waivers.json", example_waivers)
    write_file("targets.json", example_targets)
    scene()
  })
}

fn refused(message: Str) -> CommandResult {
  CommandResult { exit_code: 2, stderr: "loudness-waivers: {message}\n" }
}

const example_report = """
  evening-news: PASS
  symphony-no-5: WAIVED
    loudness_range 21.7 LU (target 10.0 +/- 8.0): waived by MUSIC-1
  harbor-story: WAIVED
    integrated_loudness -25.2 LUFS (target -23.0 +/- 0.5): waived by ARCHIVE-7
  cup-final: FIX
    integrated_loudness -21.8 LUFS (target -23.0 +/- 0.5): waived by SPORT-2
    true_peak -0.3 dBTP (ceiling -1.0 + 0.0): to fix
  lost-episode: FIX
    integrated_loudness -26.0 LUFS (target -23.0 +/- 0.5): to fix
      note: waiver ARCHIVE-7 can't decide `source starts_with 'archive'`: source is missing
  5 programs: 1 passed, 2 waived, 2 to fix

  """

test "the example has failures to fix, and exits with 1" with scenarios {
  with_example(() => {
    expect run_command(arguments) == CommandResult { exit_code: 1, stdout: example_report }
  })
}

test "it exits with 0 once every failure is fixed or waived" with scenarios {
  with_example(() => {
    write_file("log.csv", example_log.replace("-0.3", "-1.3").replace(",,", ",archive,"))
    outcome = run_command(arguments)
    expect outcome.exit_code == 0
    expect outcome.stdout.ends_with("5 programs: 1 passed, 4 waived, 0 to fix\n")
  })
}

test "a mistake on the log's last line means that no verdict is printed" with scenarios {
  with_example(() => {
    write_file("log.csv", example_log.replace("-5.5", "?"))
    expect run_command(arguments)
      == refused(`log.csv: line 6: true_peak must be a number in tenths, such as -23.4, but is "?"`)
    write_file("log.csv", "{example_log}cup-final,-23,-2,9,,,,\n")
    expect run_command(arguments)
      == refused("log.csv: line 7: program cup-final is already on line 5")
  })
}

test "a mistake in the waivers or the targets says where it is" with scenarios {
  with_example(() => {
    write_file("waivers.json", example_waivers.replace("< 1990", "<"))
    expect run_command(arguments) == refused(
      "waivers.json: waiver ARCHIVE-7: condition `year <`: expected a name or a value at byte 6"
    )

    write_file("targets.json", example_targets.replace("8.0", "-8.0"))
    expect run_command(arguments)
      == refused(`targets.json: line 4: "loudness_range.tolerance": can't be negative`)
  })
}

test "a missing file or option exits with 2" with scenarios {
  with_example(() => {
    expect run_command("x {arguments.trim_prefix("log.csv ")}")
      == refused("x: no such file or folder")
    expect run_command("log.csv waivers.json").exit_code == 2
  })
}
