// These tests run the real main on a simulated machine.
import server/scenarios { CommandResult, run_command, write_file }
import ./runs/harness {
  arguments, check_names, example_deliveries, example_log, example_meter, example_profiles,
  example_report, example_targets, example_waivers, measured_columns, refused, run_on, with_example,
}
import ./samples { profile_json, waiver_json }

test "the example has failures to fix, and exits with 1" with scenarios {
  with_example(() => {
    expect run_command(arguments) == CommandResult { exit_code: 1, stdout: example_report }
  })
}

test "it exits with 0 once every failure is fixed or waived" with scenarios {
  with_example(() => {
    write_file("log.csv", example_log.replace("-0.3", "-1.3").replace(",,", ",archive,"))
    outcome = run_command(arguments)
    expect outcome.exit_code == 0
    expect outcome.stdout.ends_with("5 programs: 1 passed, 4 waived, 0 to fix\n")
  })
}

test "a mistake on the log's last line means that no verdict is printed" with scenarios {
  with_example(() => {
    write_file("log.csv", example_log.replace("lost-episode", ""))
    expect run_command(arguments) == refused("log.csv: line 6: the program cell is blank")
    write_file("log.csv", "{example_log}cup-final,-23,-2,9,,,,\n")
    expect run_command(arguments)
      == refused("log.csv: line 7: program cup-final is already on line 5")
  })
}

test "a mistake in the waivers or the targets says where it is" with scenarios {
  with_example(() => {
    write_file("waivers.json", example_waivers.replace("< 1990", "<"))
    expect run_command(arguments) == refused(
      "waivers.json: waiver ARCHIVE-7: condition `year <`: expected a name or a value at byte 6"
    )

    write_file("targets.json", example_targets.replace("8.0", "-8.0"))
    expect run_command(arguments)
      == refused(`targets.json: line 4: "loudness_range.tolerance": can't be negative`)
  })
}

test "an unknown name in a JSON file is named, and its line is given once" with scenarios {
  with_example(() => {
    write_file("waivers.json", example_waivers.replace(`"MUSIC-1",`, `"MUSIC-1", "expires": 2020,`))
    expect run_command(arguments)
      == refused(`waivers.json: line 3: "[0].expires": the name at column 22 isn't allowed here`)
  })
}

test "a condition is refused if it has spaces that the log would drop" with scenarios {
  with_example(() => {
    write_file("log.csv", example_log.replace("music", "music "))
    write_file("waivers.json", example_waivers.replace(`= \"music\"`, "!= 'music '"))
    expect run_command(arguments) == refused(
      "waivers.json: waiver MUSIC-1: condition `genre != 'music '`: "
        + "remove the spaces around the text, since a cell's are dropped"
    )

    write_file("waivers.json", example_waivers.replace("year", "` year`"))
    expect run_command(arguments) == refused(
      "waivers.json: waiver ARCHIVE-7: condition `` year` < 1990`: "
        + "remove the spaces around the field's name, since a column's are dropped"
    )
  })
}

test "a number or a date in quotes can't be put in order" with scenarios {
  advice = "text can't be used with <, <=, > or >=. Write a number or a date without quotes"
  with_example(() => {
    expect run_on(
      [measured_columns, "quiet-peak,-25.0,-2.0,8.0"],
      [waiver_json("PEAK-1", ["integrated_loudness"], [`true_peak > "-1.0"`])],
    ) == refused("waivers.json: waiver PEAK-1: condition `true_peak > \"-1.0\"`: {advice}")

    june = "live or not ('2027-06-30' >= aired)"
    expect run_on(
      ["{measured_columns},live,aired", "match,-23.0,-2.0,8.0,true,2027-06-30"],
      [
        waiver_json("OK-1", ["integrated_loudness"], ["live"]),
        waiver_json("JUNE-2", ["loudness_range"], [june]),
      ],
    ) == refused("waivers.json: waiver JUNE-2: condition `{june}`: {advice}")
  })
}

const too_quiet = "integrated_loudness -25.0 LUFS (target -23.0 +/- 0.5)"

test "a date means the whole day that's written in the cell" with scenarios {
  lines = [
    "{measured_columns},aired",
    "day-only,-25.0,-2.0,8.0,2027-06-30",
    "evening,-25.0,-2.0,8.0,2027-06-30T18:00:00Z",
    "late-west,-25.0,-2.0,8.0,2027-06-30T23:30:00-05:00",
    "early-east,-25.0,-2.0,8.0,2027-07-01T00:30:00+02:00",
    "eve,-25.0,-2.0,8.0,2027-06-29T23:59:59Z",
  ]

  waivers = [
    waiver_json("UNTIL", ["integrated_loudness"], ["aired <= 2027-06-30"]),
    waiver_json("AFTER", ["integrated_loudness"], ["aired > 2027-06-30"]),
    waiver_json("ON", ["integrated_loudness"], ["aired = 2027-06-30"]),
    waiver_json("BEFORE", ["integrated_loudness"], ["2027-06-30 > aired"]),
    waiver_json("LISTED", ["integrated_loudness"], ["aired in (2027-06-29, 2027-07-01)"]),
  ]

  stdout = """
    day-only: WAIVED
      {too_quiet}: waived by UNTIL, ON
    evening: WAIVED
      {too_quiet}: waived by UNTIL, ON
    late-west: WAIVED
      {too_quiet}: waived by UNTIL, ON
    early-east: WAIVED
      {too_quiet}: waived by AFTER, LISTED
    eve: WAIVED
      {too_quiet}: waived by UNTIL, BEFORE, LISTED
    5 programs: 0 passed, 5 waived, 0 to fix

    """

  with_example(() => {
    expect run_on(lines, waivers) == CommandResult { exit_code: 0, stdout }
  })
}

test "a time in a condition needs a time in the cell" with scenarios {
  lines = [
    "{measured_columns},aired",
    "no-hour,-25.0,-2.0,8.0,2027-06-30",
    "east,-25.0,-2.0,8.0,2027-06-30T19:00:00+02:00",
    "on-the-hour,-25.0,-2.0,8.0,2027-06-30T18:00:00Z",
    "bad-hour,-25.0,-2.0,25.0,2027-06-30T27:00:00Z",
  ]

  waivers = [
    waiver_json("DAYTIME", ["integrated_loudness"], ["aired < 2027-06-30T18:00:00Z"]),
    waiver_json("JUNE", ["loudness_range"], ["aired <= 2027-06-30"]),
  ]

  daytime = "waiver DAYTIME can't decide `aired < 2027-06-30T18:00:00Z`"
  june = "waiver JUNE can't decide `aired <= 2027-06-30`"
  stdout = """
    no-hour: FIX
      {too_quiet}: to fix
        note: {daytime}: aired is "2027-06-30", which isn't a time
    east: WAIVED
      {too_quiet}: waived by DAYTIME
    on-the-hour: FIX
      {too_quiet}: to fix
    bad-hour: FIX
      {too_quiet}: to fix
        note: {daytime}: aired is "2027-06-30T27:00:00Z", which isn't a time
      loudness_range 25.0 LU (target 10.0 +/- 8.0): to fix
        note: {june}: aired is "2027-06-30T27:00:00Z", which isn't a date or a time
    4 programs: 0 passed, 1 waived, 3 to fix

    """

  with_example(() => {
    expect run_on(lines, waivers) == CommandResult { exit_code: 1, stdout }
  })
}

test "an unmeasured check is a failure to fix, and the rest are judged as usual" with scenarios {
  lines: List<Text> = [
    measured_columns,
    "news,-23.0,-2.0,8.0",
    "silent,-inf,-inf,0.0",
    "meter-failed,,,",
    "too-fine,-23.04,-0.5,8.0",
    "loud,-20.0,-2.0,8.0",
  ]

  waivers = [
    waiver_json("ALL", check_names, ["true"]),
    waiver_json("MUSIC", check_names, ["genre = 'music'"]),
  ]
  stdout = """
    news: PASS
    silent: FIX
      integrated_loudness is "-inf", which isn't a number in tenths: to fix
      true_peak is "-inf", which isn't a number in tenths: to fix
      loudness_range 0.0 LU (target 10.0 +/- 8.0): waived by ALL
    meter-failed: FIX
      integrated_loudness is missing: to fix
      true_peak is missing: to fix
      loudness_range is missing: to fix
    too-fine: FIX
      integrated_loudness is "-23.04", which isn't a number in tenths: to fix
      true_peak -0.5 dBTP (ceiling -1.0 + 0.0): waived by ALL
    loud: WAIVED
      integrated_loudness -20.0 LUFS (target -23.0 +/- 0.5): waived by ALL
    5 programs: 1 passed, 1 waived, 3 to fix

    """

  with_example(() => {
    expect run_on(lines, waivers) == CommandResult { exit_code: 1, stdout }
  })
}

test "a condition reads an unmeasured cell as it would any other" with scenarios {
  lines = [
    "{measured_columns},genre",
    "no-peak,-25.0, ,8.0,drama",
    "low-peak,-25.0,-6.0,8.0,News",
    "bulletin,-25.0,-6.0,8.0,news",
  ]

  waivers = [
    waiver_json("HEADROOM", ["integrated_loudness"], ["true_peak < -3.0", "genre != 'news'"]),
  ]
  stdout = """
    no-peak: FIX
      {too_quiet}: to fix
        note: waiver HEADROOM can't decide `true_peak < -3.0`: true_peak is missing
      true_peak is missing: to fix
    low-peak: WAIVED
      {too_quiet}: waived by HEADROOM
    bulletin: FIX
      {too_quiet}: to fix
    3 programs: 0 passed, 1 waived, 2 to fix

    """

  with_example(() => {
    expect run_on(lines, waivers) == CommandResult { exit_code: 1, stdout }
  })
}

test "a log that lacks a measurement's column is refused" with scenarios {
  with_example(() => {
    expect run_on(["program,integrated_loudness,loudness_range", "news,-23.0,8.0"])
      == refused("log.csv: line 1: there's no column named true_peak")
  })
}

test "two ditto marks don't hide a program" with scenarios {
  lines = [
    "{measured_columns},notes",
    "ep-1,-23.0,-2.0,8.0,new mix",
    "ep-2,-23.0,-2.0,8.0,\"",
    "ep-3,-10.0,3.0,8.0,\"",
  ]

  with_example(() => {
    expect run_on(lines) == refused(
      "log.csv: line 3: a cell has a line break and enough commas for a whole row. "
        + "Look for a stray quote"
    )
  })
}

test "a waiver's id can't have a comma" with scenarios {
  with_example(() => {
    expect run_on(
      [measured_columns, "news,-25.0,-2.0,8.0"],
      [waiver_json("A, B", ["integrated_loudness"], ["true"])],
    )
      == refused(
        "waivers.json: waiver A, B: its id has a comma, so it would be cited like two waivers"
      )
  })
}

test "a missing file or option exits with 2" with scenarios {
  with_example(() => {
    expect run_command("x {arguments.trim_prefix("log.csv ")}")
      == refused("x: no such file or folder")
    expect run_command("log.csv waivers.json").exit_code == 2
  })
}

// ## Profiles

const stream = profile_json(
  "STREAM",
  ["delivery = 'streaming'"],
  [`"integrated_loudness": {"target": -16.0, "tolerance": 1.0}`],
)

const us = profile_json(
  "US",
  ["delivery = 'us'"],
  [
    `"integrated_loudness": {"target": -24.0, "tolerance": 2.0}`,
    `"true_peak": {"target": -2.0, "tolerance": 0.0, "is_ceiling": true}`,
  ],
  is_waivable: false,
)

test "each delivery is held to its own profile's targets" with scenarios {
  profiles: List<Text> = [stream, us]
  lines = [
    "{measured_columns},delivery",
    "news,-23.5,-1.0,6.0,broadcast",
    "web-low,-17.0,-1.0,6.0,streaming",
    "web-over,-14.9,-0.9,6.0,streaming",
    "wrong-master,-23.0,-3.0,6.0,streaming",
    "us-edge,-26.0,-2.0,6.0,us",
    "us-peak,-22.0,-1.9,6.0,us",
    "capital,-16.0,-3.0,6.0,Streaming",
  ]
  stdout = """
    news: PASS
    web-low: PASS under STREAM
    web-over: FIX under STREAM
      integrated_loudness -14.9 LUFS (STREAM target -16.0 +/- 1.0): to fix
      true_peak -0.9 dBTP (ceiling -1.0 + 0.0): to fix
    wrong-master: FIX under STREAM
      integrated_loudness -23.0 LUFS (STREAM target -16.0 +/- 1.0): to fix
    us-edge: PASS under US
    us-peak: FIX under US
      true_peak -1.9 dBTP (US ceiling -2.0 + 0.0): to fix, no waiver allowed
    capital: FIX
      integrated_loudness -16.0 LUFS (target -23.0 +/- 0.5): to fix
    7 programs: 3 passed, 0 waived, 4 to fix

    """

  with_example(() => {
    expect run_on(lines, profiles: profiles) == CommandResult { exit_code: 1, stdout }
  })
}

test "each check takes the first profile that gives it a target, and the program's line names them"
    with scenarios {
  profiles: List<Text> = [
    profile_json(
      "ADVERT",
      ["genre = 'advert'", "seconds <= 120"],
      [`"loudness_range": {"target": 8.0, "tolerance": 0.0, "is_ceiling": true}`],
    ),
    profile_json(
      "PODCAST",
      ["delivery = 'streaming'", "genre = 'talk'"],
      [`"integrated_loudness": {"target": -19.0, "tolerance": 1.0}`],
    ),
    stream,
    profile_json("REST", ["true"], [`"loudness_range": {"target": 10.0, "tolerance": 10.0}`]),
  ]
  lines = [
    "{measured_columns},delivery,genre,seconds",
    "trailer,-16.0,-2.0,0.5,streaming,advert,30",
    "chat,-19.0,-2.0,20.0,streaming,talk,1800",
    "long-advert,-23.0,-2.0,19.0,broadcast,advert,121",
    "concert,-15.0,-2.0,20.1,streaming,music,",
  ]
  waivers = [waiver_json("STREAM", ["loudness_range"], ["genre = 'music'"])]
  stdout = """
    trailer: PASS under ADVERT, STREAM
    chat: PASS under PODCAST, REST
    long-advert: PASS under REST
    concert: WAIVED under STREAM, REST
      loudness_range 20.1 LU (REST target 10.0 +/- 10.0): waived by STREAM
    4 programs: 3 passed, 1 waived, 0 to fix

    """

  with_example(() => {
    expect run_on(lines, waivers, profiles) == CommandResult { exit_code: 0, stdout }
  })
}

test "a profile's failure is waived as usual, unless it allows no waiver" with scenarios {
  profiles: List<Text> = [
    stream,
    us,
    profile_json(
      "CINEMA",
      ["delivery = 'cinema'"],
      [`"true_peak": {"target": -3.0, "tolerance": 1.0}`],
      is_waivable: true,
    ),
  ]
  lines = [
    "{measured_columns},delivery,source",
    "old-web,-18.0,-3.0,6.0,streaming,archive/1",
    "old-us,-26.1,-1.5,19.0,us,archive/2",
    "lost-web,-18.0,-3.0,6.0,streaming,",
    "lost-us,-27.0,-3.0,19.0,us,",
    "old-film,-23.0,-4.1,6.0,cinema,archive/3",
  ]
  waivers = [waiver_json("ARCHIVE-7", check_names, ["source starts_with 'archive'"])]
  stdout = """
    old-web: WAIVED under STREAM
      integrated_loudness -18.0 LUFS (STREAM target -16.0 +/- 1.0): waived by ARCHIVE-7
    old-us: FIX under US
      integrated_loudness -26.1 LUFS (US target -24.0 +/- 2.0): to fix, no waiver allowed
      true_peak -1.5 dBTP (US ceiling -2.0 + 0.0): to fix, no waiver allowed
      loudness_range 19.0 LU (target 10.0 +/- 8.0): waived by ARCHIVE-7
    lost-web: FIX under STREAM
      integrated_loudness -18.0 LUFS (STREAM target -16.0 +/- 1.0): to fix
        note: waiver ARCHIVE-7 can't decide `source starts_with 'archive'`: source is missing
    lost-us: FIX under US
      integrated_loudness -27.0 LUFS (US target -24.0 +/- 2.0): to fix, no waiver allowed
      loudness_range 19.0 LU (target 10.0 +/- 8.0): to fix
        note: waiver ARCHIVE-7 can't decide `source starts_with 'archive'`: source is missing
    old-film: WAIVED under CINEMA
      true_peak -4.1 dBTP (CINEMA target -3.0 +/- 1.0): waived by ARCHIVE-7
    5 programs: 0 passed, 2 waived, 3 to fix

    """

  with_example(() => {
    expect run_on(lines, waivers, profiles) == CommandResult { exit_code: 1, stdout }
  })
}

test "a check with an unknown target has to meet every possible one, and can't be waived"
    with scenarios {
  profiles: List<Text> = [
    stream,
    us,
    profile_json(
      "ADVERT",
      ["genre = 'advert'", "seconds <= 120"],
      [`"loudness_range": {"target": 8.0, "tolerance": 0.0, "is_ceiling": true}`],
    ),
  ]
  lines = [
    "{measured_columns},delivery,genre,seconds",
    "no-delivery,-23.0,-2.0,6.0,,drama,",
    "hot,-16.0,-1.5,19.0,,drama,",
    "safe-advert,-23.0,-2.0,8.0,broadcast,advert,",
    "flat-advert,-23.0,-2.0,1.9,broadcast,advert,",
    "unlabelled,-16.0,-2.0,8.1,streaming,,0:30",
  ]
  waivers = [waiver_json("ANY", check_names, ["true"])]
  stdout = """
    no-delivery: FIX
      integrated_loudness -23.0 LUFS (target unknown): to fix
        note: profile STREAM can't decide `delivery = 'streaming'`: delivery is missing
        note: profile US can't decide `delivery = 'us'`: delivery is missing
    hot: FIX
      integrated_loudness -16.0 LUFS (target unknown): to fix
        note: profile STREAM can't decide `delivery = 'streaming'`: delivery is missing
        note: profile US can't decide `delivery = 'us'`: delivery is missing
      true_peak -1.5 dBTP (target unknown): to fix
        note: profile US can't decide `delivery = 'us'`: delivery is missing
      loudness_range 19.0 LU (target 10.0 +/- 8.0): waived by ANY
    safe-advert: PASS
    flat-advert: FIX
      loudness_range 1.9 LU (target unknown): to fix
        note: profile ADVERT can't decide `seconds <= 120`: seconds is missing
    unlabelled: FIX under STREAM
      loudness_range 8.1 LU (target unknown): to fix
        note: profile ADVERT can't decide `genre = 'advert'`: genre is missing
        note: profile ADVERT can't decide `seconds <= 120`: seconds is "0:30", which isn't a number
    5 programs: 1 passed, 0 waived, 4 to fix

    """

  with_example(() => {
    expect run_on(lines, waivers, profiles) == CommandResult { exit_code: 1, stdout }
  })
}

test "a profile that applies after an open one takes the house's place" with scenarios {
  profiles: List<Text> = [
    profile_json(
      "STREAM-NEW",
      ["delivery = 'streaming'", "aired >= 2027-07-01T06:00:00Z"],
      [`"integrated_loudness": {"target": -15.0, "tolerance": 1.0}`],
    ),
    stream,
    profile_json("LIVE", ["live"], [`"integrated_loudness": {"target": -23.0, "tolerance": 1.0}`]),
  ]
  lines = [
    "{measured_columns},delivery,aired,live",
    "after,-14.0,-2.0,6.0,streaming,2027-07-01T08:00:00+02:00,",
    "before,-17.0,-2.0,6.0,streaming,2027-07-01T07:59:59+02:00,",
    "either,-15.5,-2.0,6.0,streaming,2027-07-01,",
    "old-only,-17.0,-2.0,6.0,streaming,2027-07-01,",
    "match,-24.0,-2.0,6.0,broadcast,,true",
    "maybe-live,-24.0,-2.0,6.0,broadcast,,",
  ]
  stdout = """
    after: PASS under STREAM-NEW
    before: PASS under STREAM
    either: PASS
    old-only: FIX
      integrated_loudness -17.0 LUFS (target unknown): to fix
        note: profile STREAM-NEW can't decide `aired >= 2027-07-01T06:00:00Z`: aired is "2027-07-01", which isn't a time
    match: PASS under LIVE
    maybe-live: FIX
      integrated_loudness -24.0 LUFS (target unknown): to fix
        note: profile LIVE can't decide `live`: live is missing
    6 programs: 4 passed, 0 waived, 2 to fix

    """

  with_example(() => {
    expect run_on(lines, profiles: profiles) == CommandResult { exit_code: 1, stdout }
  })
}

test "an unmeasured check reads the same under any target" with scenarios {
  profiles: List<Text> = [stream, us]
  lines = ["{measured_columns},delivery", "silent-us,-inf,,6.0,us", "silent,,-inf,6.0,"]
  waivers = [waiver_json("ANY", check_names, ["true"])]
  stdout = """
    silent-us: FIX under US
      integrated_loudness is "-inf", which isn't a number in tenths: to fix
      true_peak is missing: to fix
    silent: FIX
      integrated_loudness is missing: to fix
      true_peak is "-inf", which isn't a number in tenths: to fix
    2 programs: 0 passed, 0 waived, 2 to fix

    """

  with_example(() => {
    expect run_on(lines, waivers, profiles) == CommandResult { exit_code: 1, stdout }
  })
}

test "a measurement that's out of range is a failure to fix, under any target" with scenarios {
  lines = [
    "{measured_columns},delivery,source",
    "no-peak,-23.0,-999,8.0,tv,studio",
    "reel,-999,-999,-999,tv,archive/1",
    "edges,-150.0,-150.0,0.0,tv,archive/2",
    "high,-23.0,150.0,150.1,tv,archive/3",
    "past,-150.1,-999.04,-0.1,us,",
  ]

  waivers = [waiver_json("ARCHIVE-7", check_names, ["source starts_with 'archive'"])]
  stdout = """
    no-peak: FIX
      true_peak is "-999", which is out of range: to fix
    reel: FIX
      integrated_loudness is "-999", which is out of range: to fix
      true_peak is "-999", which is out of range: to fix
      loudness_range is "-999", which is out of range: to fix
    edges: WAIVED
      integrated_loudness -150.0 LUFS (target -23.0 +/- 0.5): waived by ARCHIVE-7
      loudness_range 0.0 LU (target 10.0 +/- 8.0): waived by ARCHIVE-7
    high: FIX
      true_peak 150.0 dBTP (ceiling -1.0 + 0.0): waived by ARCHIVE-7
      loudness_range is "150.1", which is out of range: to fix
    past: FIX under US
      integrated_loudness is "-150.1", which is out of range: to fix
      true_peak is "-999.04", which isn't a number in tenths: to fix
      loudness_range is "-0.1", which is out of range: to fix
    5 programs: 0 passed, 1 waived, 4 to fix

    """

  with_example(() => {
    expect run_on(lines, waivers, [us]) == CommandResult { exit_code: 1, stdout }
  })
}

test "a target may be out of range, and still passes no such measurement" with scenarios {
  far = profile_json("FAR", ["true"], [`"true_peak": {"target": -999.0, "tolerance": 1000.0}`])
  stdout = """
    real: PASS under FAR
    placeholder: FIX under FAR
      true_peak is "-999.0", which is out of range: to fix
    2 programs: 1 passed, 0 waived, 1 to fix

    """

  with_example(() => {
    expect run_on([measured_columns, "real,-23,0.5,8", "placeholder,-23,-999.0,8"], profiles: [far])
      == CommandResult { exit_code: 1, stdout }
  })
}

test "a profile that reads a measurement or has no targets is refused by name" with scenarios {
  lines = ["{measured_columns},delivery", "web,-16.0,-2.0,6.0,streaming"]
  loud = "(delivery = 'streaming') or (not (integrated_loudness < -18))"
  sounds_loud = profile_json(
    "SOUNDS-LOUD",
    [loud],
    [`"integrated_loudness": {"target": -16.0, "tolerance": 1.0}`],
  )
  with_example(() => {
    expect run_on(lines, profiles: [us, sounds_loud]) == refused(
      "profiles.json: profile SOUNDS-LOUD: condition `{loud}`: "
        + "it reads integrated_loudness, and a measurement can't choose a target"
    )

    expect run_on(lines, profiles: [stream, profile_json("HOLLOW", ["delivery = 'us'"], [])])
      == refused("profiles.json: profile HOLLOW: it has no targets")
  })
}

test "a quoted date or an empty text is refused, in a waiver or a profile" with scenarios {
  lines = ["{measured_columns},aired,source", "morning,-30.0,-2.0,8.0,2027-06-30T10:00:00Z,studio"]
  (condition, reason) = each(
    ("aired != '2027-06-30'", "2027-06-30 would be compared as text. Write it without quotes"),
    ("source starts_with ''", "the text after starts_with is empty"),
  )

  lax = profile_json(
    "P",
    [condition],
    [`"integrated_loudness": {"target": -30.0, "tolerance": 1.0}`],
  )
  with_example(() => {
    expect run_on(lines, [waiver_json("W", ["integrated_loudness"], [condition])])
      == refused("waivers.json: waiver W: condition `{condition}`: {reason}")
    expect run_on(lines, profiles: [lax])
      == refused("profiles.json: profile P: condition `{condition}`: {reason}")
  })
}

test "an empty list of profiles changes nothing, and a missing file is refused" with scenarios {
  with_example(() => {
    command = "{arguments} --profiles profiles.json"
    expect run_command(command) == refused("profiles.json: no such file or folder")
    write_file("profiles.json", "[]")
    expect run_command(command) == CommandResult { exit_code: 1, stdout: example_report }
  })
}

test "a second file of profiles or targets is refused, even if it's the same one" with scenarios {
  lines = ["{measured_columns},delivery,source", "harbor-us,-27.0,-3.0,9.1,us,archive/114"]
  (more, option) = each(
    ("--profiles us.json --profiles stream.json", "--profiles"),
    ("--profiles=us.json --profiles us.json", "--profiles"),
    ("--targets=targets.json", "--targets"),
  )

  with_example(() => {
    write_file("log.csv", lines.join("\n"))
    write_file(
      "waivers.json",
      "[{waiver_json("A-7", check_names, ["source starts_with 'archive'"])}]",
    )
    write_file("us.json", "[{us}]")
    write_file("stream.json", "[{stream}]")
    expect run_command("{arguments} {more}") == refused("{option} was given twice (see --help)")
  })
}

test "the example of profiles gives the report that README.md shows" with scenarios {
  stdout = """
    evening-news: PASS
    trailer: PASS under ADVERT, STREAM
    harbor-web: WAIVED under STREAM
      integrated_loudness -18.0 LUFS (STREAM target -16.0 +/- 1.0): waived by ARCHIVE-7
    harbor-us: FIX under US
      integrated_loudness -27.0 LUFS (US target -24.0 +/- 2.0): to fix, no waiver allowed
    unlabeled: FIX
      integrated_loudness -23.0 LUFS (target unknown): to fix
        note: profile STREAM can't decide `delivery = 'streaming'`: delivery is missing
        note: profile US can't decide `delivery = 'us'`: delivery is missing
    5 programs: 2 passed, 1 waived, 2 to fix

    """

  with_example(() => {
    write_file("log.csv", example_deliveries)
    write_file("profiles.json", example_profiles)
    expect run_command("{arguments} --profiles profiles.json")
      == CommandResult { exit_code: 1, stdout }
  })
}

// ## A meter's own headings

test "a meter's log is read by its own headings, and reported by the checks' names" with scenarios {
  aliases: List<Str> = [
    "program=Clip Name",
    "integrated_loudness=I (LUFS)",
    "true_peak=Max TP",
    "loudness_range=LRA",
  ]
  lines = [
    "LRA,Clip Name,Max TP,I (LUFS)",
    "6.2,news,-1.0,-23.5",
    "18.1,gala,-0.9,-23.0",
    "7.0,silent,-inf,",
  ]

  stdout = """
    news: PASS
    gala: FIX
      true_peak -0.9 dBTP (ceiling -1.0 + 0.0): to fix
      loudness_range 18.1 LU (target 10.0 +/- 8.0): to fix
    silent: FIX
      integrated_loudness is missing: to fix
      true_peak is "-inf", which isn't a number in tenths: to fix
    3 programs: 1 passed, 0 waived, 2 to fix

    """

  with_example(() => {
    expect run_on(lines, aliases: aliases) == CommandResult { exit_code: 1, stdout }
    expect run_on(lines, aliases: aliases.reversed()) == CommandResult { exit_code: 1, stdout }
  })
}

test "a waiver may use either name, and its note uses the same one" with scenarios {
  lines = [
    "program,integrated_loudness,Max TP,loudness_range,Category",
    "final,-23.0,-0.5,9.0,sport",
    "derby,-23.0,-0.4,9.0,sport",
    "unlabeled,-23.0,-0.6,9.0,",
  ]

  waivers = [
    waiver_json("HOUSE", ["true_peak"], ["genre = 'sport'", "true_peak <= -0.5"]),
    waiver_json("METER", ["true_peak"], ["`Category` = 'sport'", "`Max TP` <= -0.5"]),
  ]

  stdout = """
    final: WAIVED
      true_peak -0.5 dBTP (ceiling -1.0 + 0.0): waived by HOUSE, METER
    derby: FIX
      true_peak -0.4 dBTP (ceiling -1.0 + 0.0): to fix
    unlabeled: FIX
      true_peak -0.6 dBTP (ceiling -1.0 + 0.0): to fix
        note: waiver HOUSE can't decide `genre = 'sport'`: genre is missing
        note: waiver METER can't decide ``Category` = 'sport'`: Category is missing
    3 programs: 0 passed, 1 waived, 2 to fix

    """

  with_example(() => {
    expect run_on(lines, waivers, aliases: ["genre=Category", "true_peak=Max TP"])
      == CommandResult { exit_code: 1, stdout }
  })
}

test "a note has both names if its condition does" with scenarios {
  both = "year < 1990 or Made > 2020"
  with_example(() => {
    outcome = run_on(
      ["{measured_columns},Made", "old,-25.0,-2.0,9.0,"],
      [waiver_json("W", ["integrated_loudness"], [both])],
      aliases: ["year=Made"],
    )

    expect outcome.stdout.lines()[2]
      == "    note: waiver W can't decide `{both}`: year is missing; Made is missing"
  })
}

test "a profile may use either name" with scenarios {
  loudness = `"integrated_loudness": {"target": -24.0, "tolerance": 2.0}`
  profiles: List<Text> = [
    stream,
    profile_json("US", ["outlet = 'us'"], [loudness], is_waivable: false),
  ]
  lines = [
    "{measured_columns},outlet",
    "web,-16.0,-2.0,9.0,streaming",
    "abroad,-26.1,-2.0,9.0,us",
    "unlabeled,-23.0,-2.0,9.0,",
  ]

  stdout = """
    web: PASS under STREAM
    abroad: FIX under US
      integrated_loudness -26.1 LUFS (US target -24.0 +/- 2.0): to fix, no waiver allowed
    unlabeled: FIX
      integrated_loudness -23.0 LUFS (target unknown): to fix
        note: profile STREAM can't decide `delivery = 'streaming'`: delivery is missing
        note: profile US can't decide `outlet = 'us'`: outlet is missing
    3 programs: 1 passed, 0 waived, 2 to fix

    """

  with_example(() => {
    expect run_on(lines, profiles: profiles, aliases: ["delivery=outlet"])
      == CommandResult { exit_code: 1, stdout }
  })
}

test "what only resembles a slip is read as usual" with scenarios {
  lines = [
    "{measured_columns},aired,reel,source,notes",
    "morning,-30.0,-2.0,8.0,2027-06-30T10:00:00Z,2027-02-30,studio,\"1,2,3,4\n5,6,7,8\"",
    "later,-30.0,-999,8.0,2027-07-01,7,tape,\"1,2,3,4,5,6,7,8\"",
  ]

  waivers = [
    waiver_json("DAY", ["integrated_loudness"], ["aired starts_with '2027-06-30'"]),
    waiver_json("REEL", ["integrated_loudness"], ["reel = '2027-02-30'"]),
    waiver_json("LOW", ["integrated_loudness"], ["source != ''", "peak < -500"]),
  ]

  stdout = """
    morning: WAIVED
      integrated_loudness -30.0 LUFS (target -23.0 +/- 0.5): waived by DAY, REEL
    later: FIX
      integrated_loudness -30.0 LUFS (target -23.0 +/- 0.5): waived by LOW
      true_peak is "-999", which is out of range: to fix
    2 programs: 0 passed, 1 waived, 1 to fix

    """

  with_example(() => {
    expect run_on(lines, waivers, aliases: ["peak=true_peak", "program=program"])
      == CommandResult { exit_code: 1, stdout }
  })
}

test "a measurement can't choose a target by its other name" with scenarios {
  (option, heading) = each(("true_peak=Max TP", "Max TP"), ("Max TP=true_peak", "true_peak"))
  lines = [measured_columns.replace("true_peak", heading), "hot,-23.0,0.5,9.0"]
  hot = profile_json("HOT", ["`Max TP` > 0"], [`"true_peak": {"target": 0.5, "tolerance": 0.5}`])
  with_example(() => {
    expect run_on(lines, profiles: [hot], aliases: [option]) == refused(
      "profiles.json: profile HOT: condition ``Max TP` > 0`: "
        + "it reads true_peak, and a measurement can't choose a target"
    )
  })
}

const one_pass = CommandResult {
  exit_code: 0,
  stdout: "news: PASS\n1 program: 1 passed, 0 waived, 0 to fix\n",
}

test "a name ends at the first =, loses its spaces, and may be its own heading" with scenarios {
  lines = [
    "program, I (gate=-10) ,I (gate=-8),true_peak,loudness_range",
    "news,-22.5,-22.1,-2.0,9.0",
  ]
  with_example(() => {
    expect run_on(lines, aliases: [" integrated_loudness = I (gate=-10) ", "program=program"])
      == one_pass
  })
}

test "a name may start with a dash, if it's joined to the option" with scenarios {
  with_example(() => {
    write_file("log.csv", "{measured_columns}\nnews,-23.0,-2.0,9.0\n")
    expect run_command("{arguments} --column=-x=program") == one_pass
  })
}

test "one column can't be given to two checks" with scenarios {
  lines = ["program,integrated_loudness,TP,loudness_range", "a,-23.0,3.0,8.0"]
  with_example(() => {
    expect run_on(lines, aliases: ["true_peak=integrated_loudness"]) == refused(
      "--column true_peak=integrated_loudness: each of those two names needs a column of its own"
    )
  })
}

test "a --column that's malformed or repeats another is refused" with scenarios {
  lines = ["{measured_columns},Category", "news,-23.0,-2.0,9.0,news"]
  with_example(() => {
    for option in ["Category", "", "=Category", "="] {
      expect run_on(lines, aliases: [option]) == refused("--column takes NAME=VALUE (see --help)")
    }

    for option in [" =Category", "genre=", "genre= "] {
      expect run_on(lines, aliases: [option])
        == refused("--column takes NAME=HEADING, and neither side can be blank")
    }

    expect run_on(lines, aliases: ["genre=Category", "kind=Category"])
      == refused("--column has the heading Category twice")
    expect run_on(lines, aliases: ["genre=Category", "genre =program"])
      == refused("--column has the name genre twice")
  })
}

test "a --column that doesn't suit the header is refused" with scenarios {
  with_example(() => {
    expect run_on(["{measured_columns},Category", "news,-23.0,-2.0,9.0,news"], aliases: [
      "genre=CATEGORY",
    ]) == refused("log.csv: line 1: --column genre=CATEGORY: there's no column headed CATEGORY")
    expect run_on(["{measured_columns},Max TP", "news,-23.0,-2.0,9.0,0.4"], aliases: [
      "true_peak=Max TP",
    ])
      == refused(
        "log.csv: line 1: --column true_peak=Max TP: another column is already headed true_peak"
      )
  })
}

test "the example of a meter's log gives the report that README.md shows" with scenarios {
  columns = `--column "program=Clip Name" --column "integrated_loudness=I (LUFS)" `
    + `--column "true_peak=Max TP" --column loudness_range=LRA --column genre=Category`
  stdout = """
    evening-news: PASS
    symphony-no-5: WAIVED
      loudness_range 21.7 LU (target 10.0 +/- 8.0): waived by MUSIC-1
    cup-final: FIX
      integrated_loudness -21.8 LUFS (target -23.0 +/- 0.5): waived by SPORT-2
      true_peak -0.3 dBTP (ceiling -1.0 + 0.0): to fix
    3 programs: 1 passed, 1 waived, 1 to fix

    """

  with_example(() => {
    write_file("log.csv", example_meter)
    expect run_command("{arguments} {columns}") == CommandResult { exit_code: 1, stdout }
    expect run_command(arguments) == refused("log.csv: line 1: there's no column named program")
  })
}

// ## Citations

table IdPiece | text: Str {
  letter      | "B"
  space       | " "
  comma       | ","
  semicolon   | ";"
  colon       | ":"
}

test "a citation reads back as just the waivers that it cites" (
  first: List<IdPiece>,
  second: List<IdPiece>,
) with scenarios {
  ids = [("1", first), ("2", second)].map(
    ((number, pieces)) => "{pieces.map(piece => piece.text).join("")}{number}"
  )

  with_example(() => {
    outcome = run_on(
      [measured_columns, "news,-25.0,-2.0,8.0"],
      ids.map(id => waiver_json(id, ["integrated_loudness"], ["true"])),
    )

    if outcome.exit_code == 2 {
      expect ids.any(id => id.has(','))
    } else {
      citation = outcome.stdout.lines()[1].trim_prefix("  {too_quiet}: waived by ")
      expect citation.split(',').map(id => id.trim()) == ids.map(id => id.trim())
    }
  })
}

// ## Damaged files

type InputFile = log | waivers | targets | profiles

// Changes one byte of an example file, or cuts the file off there.
test "a damaged file gets a whole report or none" (file: InputFile, position: u16, new_byte: u8?)
    with scenarios {
  (name, text) = match file {
    :log => ("log.csv", example_log)
    :waivers => ("waivers.json", example_waivers)
    :targets => ("targets.json", example_targets)
    :profiles => ("profiles.json", example_profiles)
  }

  option = if file is :profiles { " --profiles {name}" } else { "" }
  var contents = copy text.bytes
  at = Int(position) % contents.size
  if new_byte is some(byte) { contents[at] = byte } else { contents.truncate(at) }
  with_example(() => {
    write_file(name, contents)
    outcome = run_command("{arguments}{option}")
    if outcome.exit_code == 2 {
      expect outcome.stdout == "" and outcome.stderr.starts_with("loudness-waivers: {name}: ")
    } else {
      expect outcome.stderr == "" and outcome.stdout.ends_with(" to fix\n")
      has_fix = outcome.stdout.contains(": FIX\n") or outcome.stdout.contains(": FIX under ")
      expect outcome.exit_code == if has_fix { 1 } else { 0 }
    }
  })
}

// ## Files that are named

type FileOption = targets | profiles

data Mention { option: FileOption, is_joined: Bool, is_first: Bool }

// A file that's used can't go unnoticed when it's spoiled.
test "every file that's named is used, or the run is refused" (drawn: [Mention?; 3])
    with scenarios {
  mentions = drawn.filter_map(mention => mention)
  with_example(() => {
    var command = "log.csv waivers.json"
    var files: List<(Text, Text)> = [("log.csv", example_log), ("waivers.json", example_waivers)]
    for number, mention in mentions {
      name = "{number}.json"
      words = "--{mention.option.name}{if mention.is_joined { "=" } else { " " }}{name}"
      command = if mention.is_first { "{words} {command}" } else { "{command} {words}" }
      files.push((name, if mention.option is :targets { example_targets } else { "[]" }))
    }

    for (name, contents) in files { write_file(name, contents) }
    for (name, contents) in files {
      write_file(name, "spoiled")
      expect run_command(command) is CommandResult { exit_code: 2, stdout: "", .. }
      write_file(name, contents)
    }

    is_valid = mentions.count(mention => mention.option is :targets) == 1 and mentions.size <= 2
    expect run_command(command).stdout == if is_valid { example_report } else { "" }
  })
}
