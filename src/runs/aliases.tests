// Whole runs with `--column`, which gives a column an alias.
import server/scenarios { CommandResult, run_command, write_file }
import ../samples { profile_json, waiver_json }
import ./harness { arguments, measured_columns, refused, run_on, stream, with_example }

// ## Reading by either name

test "a meter's log is read by its own headings, and reported by the checks' names" with scenarios {
  aliases: List<Str> = [
    "program=Clip Name",
    "integrated_loudness=I (LUFS)",
    "true_peak=Max TP",
    "loudness_range=LRA",
  ]
  lines = [
    "LRA,Clip Name,Max TP,I (LUFS)",
    "6.2,news,-1.0,-23.5",
    "18.1,gala,-0.9,-23.0",
    "7.0,silent,-inf,",
  ]

  stdout = """
    news: PASS
    gala: FIX
      true_peak -0.9 dBTP (ceiling -1.0 + 0.0): to fix
      loudness_range 18.1 LU (target 10.0 +/- 8.0): to fix
    silent: FIX
      integrated_loudness is missing: to fix
      true_peak is "-inf", which isn't a number in tenths: to fix
    3 programs: 1 passed, 0 waived, 2 to fix

    """

  with_example(() => {
    expect run_on(lines, aliases: aliases) == CommandResult { exit_code: 1, stdout }
    expect run_on(lines, aliases: aliases.reversed()) == CommandResult { exit_code: 1, stdout }
  })
}

test "a waiver may use either of a column's names, and its note uses the same one" with scenarios {
  lines = [
    "program,integrated_loudness,Max TP,loudness_range,Category",
    "final,-23.0,-0.5,9.0,sport",
    "derby,-23.0,-0.4,9.0,sport",
    "unlabeled,-23.0,-0.6,9.0,",
  ]

  waivers = [
    waiver_json("HOUSE", ["true_peak"], ["genre = 'sport'", "true_peak <= -0.5"]),
    waiver_json("METER", ["true_peak"], ["`Category` = 'sport'", "`Max TP` <= -0.5"]),
  ]

  stdout = """
    final: WAIVED
      true_peak -0.5 dBTP (ceiling -1.0 + 0.0): waived by HOUSE, METER
    derby: FIX
      true_peak -0.4 dBTP (ceiling -1.0 + 0.0): to fix
    unlabeled: FIX
      true_peak -0.6 dBTP (ceiling -1.0 + 0.0): to fix
        note: waiver HOUSE can't decide `genre = 'sport'`: genre is missing
        note: waiver METER can't decide ``Category` = 'sport'`: Category is missing
    3 programs: 0 passed, 1 waived, 2 to fix

    """

  with_example(() => {
    expect run_on(lines, waivers, aliases: ["genre=Category", "true_peak=Max TP"])
      == CommandResult { exit_code: 1, stdout }
  })
}

test "a note has both of a column's names if its condition does" with scenarios {
  both = "year < 1990 or Made > 2020"
  with_example(() => {
    outcome = run_on(
      ["{measured_columns},Made", "old,-25.0,-2.0,9.0,"],
      [waiver_json("W", ["integrated_loudness"], [both])],
      aliases: ["year=Made"],
    )

    expect outcome.stdout.lines()[2]
      == "    note: waiver W can't decide `{both}`: year is missing; Made is missing"
  })
}

test "a profile may use either of a column's names" with scenarios {
  loudness = `"integrated_loudness": {"target": -24.0, "tolerance": 2.0}`
  profiles: List<Text> = [
    stream,
    profile_json("US", ["outlet = 'us'"], [loudness], is_waivable: false),
  ]
  lines = [
    "{measured_columns},outlet",
    "web,-16.0,-2.0,9.0,streaming",
    "abroad,-26.1,-2.0,9.0,us",
    "unlabeled,-23.0,-2.0,9.0,",
  ]

  stdout = """
    web: PASS under STREAM
    abroad: FIX under US
      integrated_loudness -26.1 LUFS (US target -24.0 +/- 2.0): to fix, no waiver allowed
    unlabeled: FIX
      integrated_loudness -23.0 LUFS (target unknown): to fix
        note: profile STREAM can't decide `delivery = 'streaming'`: delivery is missing
        note: profile US can't decide `outlet = 'us'`: outlet is missing
    3 programs: 1 passed, 0 waived, 2 to fix

    """

  with_example(() => {
    expect run_on(lines, profiles: profiles, aliases: ["delivery=outlet"])
      == CommandResult { exit_code: 1, stdout }
  })
}

test "a measurement can't choose a target by its other name" with scenarios {
  (option, heading) = each(("true_peak=Max TP", "Max TP"), ("Max TP=true_peak", "true_peak"))
  lines = [measured_columns.replace("true_peak", heading), "hot,-23.0,0.5,9.0"]
  condition = each("`Max TP` > 0", "true or `Max TP` > 0")
  hot = profile_json("HOT", [condition], [`"true_peak": {"target": 0.5, "tolerance": 0.5}`])
  with_example(() => {
    expect run_on(lines, profiles: [hot], aliases: [option]) == refused(
      "profiles.json: profile HOT: condition `{condition}`: "
        + "it reads true_peak, and a measurement can't choose a target"
    )
  })
}

// ## The option

const one_pass = CommandResult {
  exit_code: 0,
  stdout: "news: PASS\n1 program: 1 passed, 0 waived, 0 to fix\n",
}

test "a --column's name ends at the first =, loses its spaces, and may be its own heading"
    with scenarios {
  lines = [
    "program, I (gate=-10) ,I (gate=-8),true_peak,loudness_range",
    "news,-22.5,-22.1,-2.0,9.0",
  ]
  with_example(() => {
    expect run_on(lines, aliases: [" integrated_loudness = I (gate=-10) ", "program=program"])
      == one_pass
  })
}

test "a --column's name may start with a dash, if it's joined to the option" with scenarios {
  with_example(() => {
    write_file("log.csv", "{measured_columns}\nnews,-23.0,-2.0,9.0\n")
    expect run_command("{arguments} --column=-x=program") == one_pass
  })
}

test "one column can't be given to two checks" with scenarios {
  lines = ["program,integrated_loudness,TP,loudness_range", "a,-23.0,3.0,8.0"]
  with_example(() => {
    expect run_on(lines, aliases: ["true_peak=integrated_loudness"]) == refused(
      "--column true_peak=integrated_loudness: each of those two names needs a column of its own"
    )
  })
}

test "a --column that's malformed or repeats another is refused" with scenarios {
  lines = ["{measured_columns},Category", "news,-23.0,-2.0,9.0,news"]
  with_example(() => {
    for option in ["Category", "", "=Category", "="] {
      expect run_on(lines, aliases: [option]) == refused("--column takes NAME=VALUE (see --help)")
    }

    for option in [" =Category", "genre=", "genre= "] {
      expect run_on(lines, aliases: [option])
        == refused("--column takes NAME=HEADING, and neither side can be blank")
    }

    expect run_on(lines, aliases: ["genre=Category", "kind=Category"])
      == refused("--column has the heading Category twice")
    expect run_on(lines, aliases: ["genre=Category", "genre =program"])
      == refused("--column has the name genre twice")
  })
}

test "a --column that doesn't suit the header is refused" with scenarios {
  with_example(() => {
    expect run_on(["{measured_columns},Category", "news,-23.0,-2.0,9.0,news"], aliases: [
      "genre=CATEGORY",
    ]) == refused("log.csv: line 1: --column genre=CATEGORY: there's no column headed CATEGORY")
    expect run_on(["{measured_columns},Max TP", "news,-23.0,-2.0,9.0,0.4"], aliases: [
      "true_peak=Max TP",
    ])
      == refused(
        "log.csv: line 1: --column true_peak=Max TP: another column is already headed true_peak"
      )
  })
}
