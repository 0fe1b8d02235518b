// Whole runs on waivers: their conditions, and their ids in a citation.
import server/scenarios { CommandResult, run_command, write_file }
import ../samples { profile_json, waiver_json }
import ./harness {
  arguments, example_log, example_waivers, measured_columns, refused, run_on, too_quiet,
  with_example,
}

// ## Conditions that are decided

test "a date means the whole day that's written in the cell" with scenarios {
  lines = [
    "{measured_columns},aired",
    "day-only,-25.0,-2.0,8.0,2027-06-30",
    "evening,-25.0,-2.0,8.0,2027-06-30T18:00:00Z",
    "late-west,-25.0,-2.0,8.0,2027-06-30T23:30:00-05:00",
    "early-east,-25.0,-2.0,8.0,2027-07-01T00:30:00+02:00",
    "eve,-25.0,-2.0,8.0,2027-06-29T23:59:59Z",
  ]

  waivers = [
    waiver_json("UNTIL", ["integrated_loudness"], ["aired <= 2027-06-30"]),
    waiver_json("AFTER", ["integrated_loudness"], ["aired > 2027-06-30"]),
    waiver_json("ON", ["integrated_loudness"], ["aired = 2027-06-30"]),
    waiver_json("BEFORE", ["integrated_loudness"], ["2027-06-30 > aired"]),
    waiver_json("LISTED", ["integrated_loudness"], ["aired in (2027-06-29, 2027-07-01)"]),
  ]

  stdout = """
    day-only: WAIVED
      {too_quiet}: waived by UNTIL, ON
    evening: WAIVED
      {too_quiet}: waived by UNTIL, ON
    late-west: WAIVED
      {too_quiet}: waived by UNTIL, ON
    early-east: WAIVED
      {too_quiet}: waived by AFTER, LISTED
    eve: WAIVED
      {too_quiet}: waived by UNTIL, BEFORE, LISTED
    5 programs: 0 passed, 5 waived, 0 to fix

    """

  with_example(() => {
    expect run_on(lines, waivers) == CommandResult { exit_code: 0, stdout }
  })
}

test "a time in a condition needs a time in the cell" with scenarios {
  lines = [
    "{measured_columns},aired",
    "no-hour,-25.0,-2.0,8.0,2027-06-30",
    "east,-25.0,-2.0,8.0,2027-06-30T19:00:00+02:00",
    "on-the-hour,-25.0,-2.0,8.0,2027-06-30T18:00:00Z",
    "bad-hour,-25.0,-2.0,25.0,2027-06-30T27:00:00Z",
  ]

  waivers = [
    waiver_json("DAYTIME", ["integrated_loudness"], ["aired < 2027-06-30T18:00:00Z"]),
    waiver_json("JUNE", ["loudness_range"], ["aired <= 2027-06-30"]),
  ]

  daytime = "waiver DAYTIME can't decide `aired < 2027-06-30T18:00:00Z`"
  june = "waiver JUNE can't decide `aired <= 2027-06-30`"
  stdout = """
    no-hour: FIX
      {too_quiet}: to fix
        note: {daytime}: aired is "2027-06-30", which isn't a time
    east: WAIVED
      {too_quiet}: waived by DAYTIME
    on-the-hour: FIX
      {too_quiet}: to fix
    bad-hour: FIX
      {too_quiet}: to fix
        note: {daytime}: aired is "2027-06-30T27:00:00Z", which isn't a time
      loudness_range 25.0 LU (target 10.0 +/- 8.0): to fix
        note: {june}: aired is "2027-06-30T27:00:00Z", which isn't a date or a time
    4 programs: 0 passed, 1 waived, 3 to fix

    """

  with_example(() => {
    expect run_on(lines, waivers) == CommandResult { exit_code: 1, stdout }
  })
}

test "a condition reads an unmeasured cell as it would any other" with scenarios {
  lines = [
    "{measured_columns},genre",
    "no-peak,-25.0, ,8.0,drama",
    "low-peak,-25.0,-6.0,8.0,News",
    "bulletin,-25.0,-6.0,8.0,news",
  ]

  waivers = [
    waiver_json("HEADROOM", ["integrated_loudness"], ["true_peak < -3.0", "genre != 'news'"]),
  ]
  stdout = """
    no-peak: FIX
      {too_quiet}: to fix
        note: waiver HEADROOM can't decide `true_peak < -3.0`: true_peak is missing
      true_peak is missing: to fix
    low-peak: WAIVED
      {too_quiet}: waived by HEADROOM
    bulletin: FIX
      {too_quiet}: to fix
    3 programs: 0 passed, 1 waived, 2 to fix

    """

  with_example(() => {
    expect run_on(lines, waivers) == CommandResult { exit_code: 1, stdout }
  })
}

test "searches, patterns, flags and a quoted time with a space decide their waivers"
    with scenarios {
  lines = [
    "{measured_columns},title,live,reel,year,aired",
    "taped,-23.0,-2.0,18.1,New Year GALA,FALSE,,,",
    "on-air,-23.0,-2.0,18.1,gala,true,,,",
    "unsure,-23.0,-2.0,18.1,quiz,yes,,,",
    "by-reel,-25.0,-0.9,8.0,,,a1-07,,2027-06-30T10:00:00Z",
    "by-year,-25.0,-2.0,8.0,,,,1989,",
    "neither,-25.0,-0.9,8.0,,,A12-7,1990,2027-06-30 10:00:00Z",
    "unknown,-25.0,-2.0,8.0,,,,70s,",
  ]

  is_old = "(reel like 'A_-%') or (year < 1990)"
  waivers = [
    waiver_json("GALA", ["loudness_range"], ["title contains 'gala'", "not (live)"]),
    waiver_json("OLD", ["integrated_loudness"], [is_old]),
    waiver_json("ANY-REEL", ["true_peak"], ["reel like '%'", "aired != '2027-06-30 10:00:00Z'"]),
  ]

  stdout = """
    taped: WAIVED
      loudness_range 18.1 LU (target 10.0 +/- 8.0): waived by GALA
    on-air: FIX
      loudness_range 18.1 LU (target 10.0 +/- 8.0): to fix
    unsure: FIX
      loudness_range 18.1 LU (target 10.0 +/- 8.0): to fix
        note: waiver GALA can't decide `not (live)`: live is "yes", which isn't true or false
    by-reel: WAIVED
      {too_quiet}: waived by OLD
      true_peak -0.9 dBTP (ceiling -1.0 + 0.0): waived by ANY-REEL
    by-year: WAIVED
      {too_quiet}: waived by OLD
    neither: FIX
      {too_quiet}: to fix
      true_peak -0.9 dBTP (ceiling -1.0 + 0.0): to fix
    unknown: FIX
      {too_quiet}: to fix
        note: waiver OLD can't decide `{is_old}`: reel is missing; year is "70s", which isn't a number
    7 programs: 0 passed, 3 waived, 4 to fix

    """

  with_example(() => {
    expect run_on(lines, waivers) == CommandResult { exit_code: 1, stdout }
  })
}

// ## Conditions that are refused

test "a condition is refused if it has spaces that the log would drop" with scenarios {
  with_example(() => {
    write_file("log.csv", example_log.replace("music", "music "))
    write_file("waivers.json", example_waivers.replace(`= \"music\"`, "!= 'music '"))
    expect run_command(arguments) == refused(
      "waivers.json: waiver MUSIC-1: condition `genre != 'music '`: "
        + "remove the spaces around the text, since a cell's are dropped"
    )

    write_file("waivers.json", example_waivers.replace("year", "` year`"))
    expect run_command(arguments) == refused(
      "waivers.json: waiver ARCHIVE-7: condition `` year` < 1990`: "
        + "remove the spaces around the field's name, since a column's are dropped"
    )
  })
}

test "a number or a date in quotes can't be put in order" with scenarios {
  advice = "text can't be used with <, <=, > or >=. Write a number or a date without quotes"
  with_example(() => {
    expect run_on(
      [measured_columns, "quiet-peak,-25.0,-2.0,8.0"],
      [waiver_json("PEAK-1", ["integrated_loudness"], [`true_peak > "-1.0"`])],
    ) == refused("waivers.json: waiver PEAK-1: condition `true_peak > \"-1.0\"`: {advice}")

    june = "live or not ('2027-06-30' >= aired)"
    expect run_on(
      ["{measured_columns},live,aired", "match,-23.0,-2.0,8.0,true,2027-06-30"],
      [
        waiver_json("OK-1", ["integrated_loudness"], ["live"]),
        waiver_json("JUNE-2", ["loudness_range"], [june]),
      ],
    ) == refused("waivers.json: waiver JUNE-2: condition `{june}`: {advice}")
  })
}

test "a quoted date or an empty text is refused, in a waiver or a profile" with scenarios {
  lines = ["{measured_columns},aired,source", "morning,-30.0,-2.0,8.0,2027-06-30T10:00:00Z,studio"]
  (condition, reason) = each(
    ("aired != '2027-06-30'", "2027-06-30 would be compared as text. Write it without quotes"),
    ("source starts_with ''", "the text after starts_with is empty"),
  )

  lax = profile_json(
    "P",
    [condition],
    [`"integrated_loudness": {"target": -30.0, "tolerance": 1.0}`],
  )
  with_example(() => {
    expect run_on(lines, [waiver_json("W", ["integrated_loudness"], [condition])])
      == refused("waivers.json: waiver W: condition `{condition}`: {reason}")
    expect run_on(lines, profiles: [lax])
      == refused("profiles.json: profile P: condition `{condition}`: {reason}")
  })
}

test "spaces around a field's name are reported before a quoted date" with scenarios {
  condition = "` aired` = '2027-06-30'"
  waivers = [waiver_json("JUNE", ["integrated_loudness"], [condition])]
  with_example(() => {
    expect run_on([measured_columns, "news,-23.0,-2.0,8.0"], waivers) == refused(
      "waivers.json: waiver JUNE: condition `{condition}`: "
        + "remove the spaces around the field's name, since a column's are dropped"
    )
  })
}

test "a search for a date, a quoted non-date and a cell of two lines aren't taken for slips"
    with scenarios {
  lines = [
    "{measured_columns},aired,reel,source,notes",
    "morning,-30.0,-2.0,8.0,2027-06-30T10:00:00Z,2027-02-30,studio,\"1,2,3,4\n5,6,7,8\"",
    "later,-30.0,-999,8.0,2027-07-01,7,tape,\"1,2,3,4,5,6,7,8\"",
  ]

  waivers = [
    waiver_json("DAY", ["integrated_loudness"], ["aired starts_with '2027-06-30'"]),
    waiver_json("REEL", ["integrated_loudness"], ["reel = '2027-02-30'"]),
    waiver_json("LOW", ["integrated_loudness"], ["source != ''", "peak < -500"]),
  ]

  stdout = """
    morning: WAIVED
      integrated_loudness -30.0 LUFS (target -23.0 +/- 0.5): waived by DAY, REEL
    later: FIX
      integrated_loudness -30.0 LUFS (target -23.0 +/- 0.5): waived by LOW
      true_peak is "-999", which is out of range: to fix
    2 programs: 0 passed, 1 waived, 1 to fix

    """

  with_example(() => {
    expect run_on(lines, waivers, aliases: ["peak=true_peak", "program=program"])
      == CommandResult { exit_code: 1, stdout }
  })
}

// ## Ids

test "a waiver's id can't have a comma" with scenarios {
  with_example(() => {
    expect run_on(
      [measured_columns, "news,-25.0,-2.0,8.0"],
      [waiver_json("A, B", ["integrated_loudness"], ["true"])],
    )
      == refused(
        "waivers.json: waiver A, B: its id has a comma, so it would be cited like two waivers"
      )
  })
}

table IdPiece | text: Str {
  letter      | "B"
  space       | " "
  comma       | ","
  semicolon   | ";"
  colon       | ":"
}

test "a citation reads back as just the waivers that it cites" (
  first: List<IdPiece>,
  second: List<IdPiece>,
) with scenarios {
  ids = [("1", first), ("2", second)].map(
    ((number, pieces)) => "{pieces.map(piece => piece.text).join("")}{number}"
  )

  with_example(() => {
    outcome = run_on(
      [measured_columns, "news,-25.0,-2.0,8.0"],
      ids.map(id => waiver_json(id, ["integrated_loudness"], ["true"])),
    )

    if outcome.exit_code == 2 {
      expect ids.any(id => id.has(','))
    } else {
      citation = outcome.stdout.lines()[1].trim_prefix("  {too_quiet}: waived by ")
      expect citation.split(',').map(id => id.trim()) == ids.map(id => id.trim())
    }
  })
}

test "a waiver's repeated id is reported before its bad condition" with scenarios {
  waivers = [
    waiver_json("OLD", ["integrated_loudness"], ["year < 1990"]),
    waiver_json(" OLD", ["true_peak"], ["year <"]),
  ]

  with_example(() => {
    expect run_on([measured_columns, "news,-23.0,-2.0,8.0"], waivers)
      == refused("waivers.json: waiver OLD: an earlier waiver has the same id")
  })
}
