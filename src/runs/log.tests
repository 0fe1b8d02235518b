// Whole runs on logs that are untidy or malformed, or that lack a usable measurement.
import server/scenarios { CommandResult, run_command, write_file }
import ../samples { profile_json, waiver_json }
import ./harness {
  arguments, check_names, example_log, measured_columns, refused, run_on, stream, us, with_example,
}

// ## Logs that are untidy

test "a spreadsheet's export is read, and a line break in an id starts no line" with scenarios {
  lines = [
    "\u{feff},,\r",
    " program ,,integrated_loudness,true_peak,loudness_range, genre \r",
    "\"news, late\",x,-23,-2,7,news\r",
    ",,,,,\r",
    "\r",
    " gala ,, -23.50 ,-1.0,+18.1,\" music \"\r",
    "\"promo\nfake: PASS\",y,-22.4,-2.0,8.0,music\r",
  ]

  waivers = [waiver_json(" MUSIC-1 ", ["loudness_range"], ["genre = 'music'"])]
  stdout = """
    news, late: PASS
    gala: WAIVED
      loudness_range 18.1 LU (target 10.0 +/- 8.0): waived by MUSIC-1
    promo\u{fffd}fake: PASS: FIX
      integrated_loudness -22.4 LUFS (target -23.0 +/- 0.5): to fix
    3 programs: 1 passed, 1 waived, 1 to fix

    """

  with_example(() => {
    expect run_on(lines, waivers) == CommandResult { exit_code: 1, stdout }
  })
}

test "a header among blank rows reports no programs, and exits with 0" with scenarios {
  with_example(() => {
    expect run_on(["", measured_columns, ",,,"])
      == CommandResult { exit_code: 0, stdout: "0 programs: 0 passed, 0 waived, 0 to fix\n" }
  })
}

// ## Logs that are refused

test "a repeated id keeps its case but not its spaces, and its lines count blank rows"
    with scenarios {
  lines = [
    "",
    measured_columns,
    "news,-23.0,-2.0,8.0",
    ",,,",
    "News,-23.0,-2.0,8.0",
    " news ,-20.0,-2.0,8.0",
  ]

  with_example(() => {
    expect run_on(lines) == refused("log.csv: line 6: program news is already on line 3")
  })
}

test "a mistake on the log's last line means that no verdict is printed" with scenarios {
  with_example(() => {
    write_file("log.csv", example_log.replace("lost-episode", ""))
    expect run_command(arguments) == refused("log.csv: line 6: the program cell is blank")
    write_file("log.csv", "{example_log}cup-final,-23,-2,9,,,,\n")
    expect run_command(arguments)
      == refused("log.csv: line 7: program cup-final is already on line 5")
  })
}

test "a log that lacks a measurement's column is refused" with scenarios {
  with_example(() => {
    expect run_on(["program,integrated_loudness,loudness_range", "news,-23.0,8.0"])
      == refused("log.csv: line 1: there's no column named true_peak")
  })
}

test "two ditto marks don't hide a program" with scenarios {
  lines = [
    "{measured_columns},notes",
    "ep-1,-23.0,-2.0,8.0,new mix",
    "ep-2,-23.0,-2.0,8.0,\"",
    "ep-3,-10.0,3.0,8.0,\"",
  ]

  with_example(() => {
    expect run_on(lines) == refused(
      "log.csv: line 3: a cell has a line break and enough commas for a whole row. "
        + "Look for a stray quote"
    )
  })
}

// ## Measurements that aren't usable

test "an unmeasured check is a failure to fix, and the rest are judged as usual" with scenarios {
  lines: List<Text> = [
    measured_columns,
    "news,-23.0,-2.0,8.0",
    "silent,-inf,-inf,0.0",
    "meter-failed,,,",
    "too-fine,-23.04,-0.5,8.0",
    "loud,-20.0,-2.0,8.0",
  ]

  waivers = [
    waiver_json("ALL", check_names, ["true"]),
    waiver_json("MUSIC", check_names, ["genre = 'music'"]),
  ]
  stdout = """
    news: PASS
    silent: FIX
      integrated_loudness is "-inf", which isn't a number in tenths: to fix
      true_peak is "-inf", which isn't a number in tenths: to fix
      loudness_range 0.0 LU (target 10.0 +/- 8.0): waived by ALL
    meter-failed: FIX
      integrated_loudness is missing: to fix
      true_peak is missing: to fix
      loudness_range is missing: to fix
    too-fine: FIX
      integrated_loudness is "-23.04", which isn't a number in tenths: to fix
      true_peak -0.5 dBTP (ceiling -1.0 + 0.0): waived by ALL
    loud: WAIVED
      integrated_loudness -20.0 LUFS (target -23.0 +/- 0.5): waived by ALL
    5 programs: 1 passed, 1 waived, 3 to fix

    """

  with_example(() => {
    expect run_on(lines, waivers) == CommandResult { exit_code: 1, stdout }
  })
}

test "an unmeasured check reads the same under any target" with scenarios {
  profiles: List<Text> = [stream, us]
  lines = ["{measured_columns},delivery", "silent-us,-inf,,6.0,us", "silent,,-inf,6.0,"]
  waivers = [waiver_json("ANY", check_names, ["true"])]
  stdout = """
    silent-us: FIX under US
      integrated_loudness is "-inf", which isn't a number in tenths: to fix
      true_peak is missing: to fix
    silent: FIX
      integrated_loudness is missing: to fix
      true_peak is "-inf", which isn't a number in tenths: to fix
    2 programs: 0 passed, 0 waived, 2 to fix

    """

  with_example(() => {
    expect run_on(lines, waivers, profiles) == CommandResult { exit_code: 1, stdout }
  })
}

test "a measurement that's out of range is a failure to fix, under any target" with scenarios {
  lines = [
    "{measured_columns},delivery,source",
    "no-peak,-23.0,-999,8.0,tv,studio",
    "reel,-999,-999,-999,tv,archive/1",
    "edges,-150.0,-150.0,0.0,tv,archive/2",
    "high,-23.0,150.0,150.1,tv,archive/3",
    "past,-150.1,-999.04,-0.1,us,",
  ]

  waivers = [waiver_json("ARCHIVE-7", check_names, ["source starts_with 'archive'"])]
  stdout = """
    no-peak: FIX
      true_peak is "-999", which is out of range: to fix
    reel: FIX
      integrated_loudness is "-999", which is out of range: to fix
      true_peak is "-999", which is out of range: to fix
      loudness_range is "-999", which is out of range: to fix
    edges: WAIVED
      integrated_loudness -150.0 LUFS (target -23.0 +/- 0.5): waived by ARCHIVE-7
      loudness_range 0.0 LU (target 10.0 +/- 8.0): waived by ARCHIVE-7
    high: FIX
      true_peak 150.0 dBTP (ceiling -1.0 + 0.0): waived by ARCHIVE-7
      loudness_range is "150.1", which is out of range: to fix
    past: FIX under US
      integrated_loudness is "-150.1", which is out of range: to fix
      true_peak is "-999.04", which isn't a number in tenths: to fix
      loudness_range is "-0.1", which is out of range: to fix
    5 programs: 0 passed, 1 waived, 4 to fix

    """

  with_example(() => {
    expect run_on(lines, waivers, [us]) == CommandResult { exit_code: 1, stdout }
  })
}

test "a target may be out of range, and still passes no such measurement" with scenarios {
  far = profile_json("FAR", ["true"], [`"true_peak": {"target": -999.0, "tolerance": 1000.0}`])
  stdout = """
    real: PASS under FAR
    placeholder: FIX under FAR
      true_peak is "-999.0", which is out of range: to fix
    2 programs: 1 passed, 0 waived, 1 to fix

    """

  with_example(() => {
    expect run_on([measured_columns, "real,-23,0.5,8", "placeholder,-23,-999.0,8"], profiles: [far])
      == CommandResult { exit_code: 1, stdout }
  })
}
