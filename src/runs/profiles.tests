// Whole runs with `--profiles`.
import server/scenarios { CommandResult, run_command, write_file }
import ../samples { profile_json, waiver_json }
import ./harness {
  arguments, check_names, example_report, measured_columns, refused, run_on, stream, us,
  with_example,
}

test "each delivery is held to its own profile's targets" with scenarios {
  profiles: List<Text> = [stream, us]
  lines = [
    "{measured_columns},delivery",
    "news,-23.5,-1.0,6.0,broadcast",
    "web-low,-17.0,-1.0,6.0,streaming",
    "web-over,-14.9,-0.9,6.0,streaming",
    "wrong-master,-23.0,-3.0,6.0,streaming",
    "us-edge,-26.0,-2.0,6.0,us",
    "us-peak,-22.0,-1.9,6.0,us",
    "capital,-16.0,-3.0,6.0,Streaming",
  ]
  stdout = """
    news: PASS
    web-low: PASS under STREAM
    web-over: FIX under STREAM
      integrated_loudness -14.9 LUFS (STREAM target -16.0 +/- 1.0): to fix
      true_peak -0.9 dBTP (ceiling -1.0 + 0.0): to fix
    wrong-master: FIX under STREAM
      integrated_loudness -23.0 LUFS (STREAM target -16.0 +/- 1.0): to fix
    us-edge: PASS under US
    us-peak: FIX under US
      true_peak -1.9 dBTP (US ceiling -2.0 + 0.0): to fix, no waiver allowed
    capital: FIX
      integrated_loudness -16.0 LUFS (target -23.0 +/- 0.5): to fix
    7 programs: 3 passed, 0 waived, 4 to fix

    """

  with_example(() => {
    expect run_on(lines, profiles: profiles) == CommandResult { exit_code: 1, stdout }
  })
}

test "each check takes the first profile that gives it a target, and the program's line names them"
    with scenarios {
  profiles: List<Text> = [
    profile_json(
      "ADVERT",
      ["genre = 'advert'", "seconds <= 120"],
      [`"loudness_range": {"target": 8.0, "tolerance": 0.0, "is_ceiling": true}`],
    ),
    profile_json(
      "PODCAST",
      ["delivery = 'streaming'", "genre = 'talk'"],
      [`"integrated_loudness": {"target": -19.0, "tolerance": 1.0}`],
    ),
    stream,
    profile_json("REST", ["true"], [`"loudness_range": {"target": 10.0, "tolerance": 10.0}`]),
  ]
  lines = [
    "{measured_columns},delivery,genre,seconds",
    "trailer,-16.0,-2.0,0.5,streaming,advert,30",
    "chat,-19.0,-2.0,20.0,streaming,talk,1800",
    "long-advert,-23.0,-2.0,19.0,broadcast,advert,121",
    "concert,-15.0,-2.0,20.1,streaming,music,",
  ]
  waivers = [waiver_json("STREAM", ["loudness_range"], ["genre = 'music'"])]
  stdout = """
    trailer: PASS under ADVERT, STREAM
    chat: PASS under PODCAST, REST
    long-advert: PASS under REST
    concert: WAIVED under STREAM, REST
      loudness_range 20.1 LU (REST target 10.0 +/- 10.0): waived by STREAM
    4 programs: 3 passed, 1 waived, 0 to fix

    """

  with_example(() => {
    expect run_on(lines, waivers, profiles) == CommandResult { exit_code: 0, stdout }
  })
}

test "a profile's failure is waived as usual, unless it allows no waiver" with scenarios {
  profiles: List<Text> = [
    stream,
    us,
    profile_json(
      "CINEMA",
      ["delivery = 'cinema'"],
      [`"true_peak": {"target": -3.0, "tolerance": 1.0}`],
      is_waivable: true,
    ),
  ]
  lines = [
    "{measured_columns},delivery,source",
    "old-web,-18.0,-3.0,6.0,streaming,archive/1",
    "old-us,-26.1,-1.5,19.0,us,archive/2",
    "lost-web,-18.0,-3.0,6.0,streaming,",
    "lost-us,-27.0,-3.0,19.0,us,",
    "old-film,-23.0,-4.1,6.0,cinema,archive/3",
  ]
  waivers = [waiver_json("ARCHIVE-7", check_names, ["source starts_with 'archive'"])]
  stdout = """
    old-web: WAIVED under STREAM
      integrated_loudness -18.0 LUFS (STREAM target -16.0 +/- 1.0): waived by ARCHIVE-7
    old-us: FIX under US
      integrated_loudness -26.1 LUFS (US target -24.0 +/- 2.0): to fix, no waiver allowed
      true_peak -1.5 dBTP (US ceiling -2.0 + 0.0): to fix, no waiver allowed
      loudness_range 19.0 LU (target 10.0 +/- 8.0): waived by ARCHIVE-7
    lost-web: FIX under STREAM
      integrated_loudness -18.0 LUFS (STREAM target -16.0 +/- 1.0): to fix
        note: waiver ARCHIVE-7 can't decide `source starts_with 'archive'`: source is missing
    lost-us: FIX under US
      integrated_loudness -27.0 LUFS (US target -24.0 +/- 2.0): to fix, no waiver allowed
      loudness_range 19.0 LU (target 10.0 +/- 8.0): to fix
        note: waiver ARCHIVE-7 can't decide `source starts_with 'archive'`: source is missing
    old-film: WAIVED under CINEMA
      true_peak -4.1 dBTP (CINEMA target -3.0 +/- 1.0): waived by ARCHIVE-7
    5 programs: 0 passed, 2 waived, 3 to fix

    """

  with_example(() => {
    expect run_on(lines, waivers, profiles) == CommandResult { exit_code: 1, stdout }
  })
}

test "a check with an unknown target has to meet every possible one, and can't be waived"
    with scenarios {
  profiles: List<Text> = [
    stream,
    us,
    profile_json(
      "ADVERT",
      ["genre = 'advert'", "seconds <= 120"],
      [`"loudness_range": {"target": 8.0, "tolerance": 0.0, "is_ceiling": true}`],
    ),
  ]
  lines = [
    "{measured_columns},delivery,genre,seconds",
    "no-delivery,-23.0,-2.0,6.0,,drama,",
    "hot,-16.0,-1.5,19.0,,drama,",
    "safe-advert,-23.0,-2.0,8.0,broadcast,advert,",
    "flat-advert,-23.0,-2.0,1.9,broadcast,advert,",
    "unlabelled,-16.0,-2.0,8.1,streaming,,0:30",
  ]
  waivers = [waiver_json("ANY", check_names, ["true"])]
  stdout = """
    no-delivery: FIX
      integrated_loudness -23.0 LUFS (target unknown): to fix
        note: profile STREAM can't decide `delivery = 'streaming'`: delivery is missing
        note: profile US can't decide `delivery = 'us'`: delivery is missing
    hot: FIX
      integrated_loudness -16.0 LUFS (target unknown): to fix
        note: profile STREAM can't decide `delivery = 'streaming'`: delivery is missing
        note: profile US can't decide `delivery = 'us'`: delivery is missing
      true_peak -1.5 dBTP (target unknown): to fix
        note: profile US can't decide `delivery = 'us'`: delivery is missing
      loudness_range 19.0 LU (target 10.0 +/- 8.0): waived by ANY
    safe-advert: PASS
    flat-advert: FIX
      loudness_range 1.9 LU (target unknown): to fix
        note: profile ADVERT can't decide `seconds <= 120`: seconds is missing
    unlabelled: FIX under STREAM
      loudness_range 8.1 LU (target unknown): to fix
        note: profile ADVERT can't decide `genre = 'advert'`: genre is missing
        note: profile ADVERT can't decide `seconds <= 120`: seconds is "0:30", which isn't a number
    5 programs: 1 passed, 0 waived, 4 to fix

    """

  with_example(() => {
    expect run_on(lines, waivers, profiles) == CommandResult { exit_code: 1, stdout }
  })
}

test "a profile that applies after an open one takes the house's place" with scenarios {
  profiles: List<Text> = [
    profile_json(
      "STREAM-NEW",
      ["delivery = 'streaming'", "aired >= 2027-07-01T06:00:00Z"],
      [`"integrated_loudness": {"target": -15.0, "tolerance": 1.0}`],
    ),
    stream,
    profile_json("LIVE", ["live"], [`"integrated_loudness": {"target": -23.0, "tolerance": 1.0}`]),
  ]
  lines = [
    "{measured_columns},delivery,aired,live",
    "after,-14.0,-2.0,6.0,streaming,2027-07-01T08:00:00+02:00,",
    "before,-17.0,-2.0,6.0,streaming,2027-07-01T07:59:59+02:00,",
    "either,-15.5,-2.0,6.0,streaming,2027-07-01,",
    "old-only,-17.0,-2.0,6.0,streaming,2027-07-01,",
    "match,-24.0,-2.0,6.0,broadcast,,true",
    "maybe-live,-24.0,-2.0,6.0,broadcast,,",
  ]
  stdout = """
    after: PASS under STREAM-NEW
    before: PASS under STREAM
    either: PASS
    old-only: FIX
      integrated_loudness -17.0 LUFS (target unknown): to fix
        note: profile STREAM-NEW can't decide `aired >= 2027-07-01T06:00:00Z`: aired is "2027-07-01", which isn't a time
    match: PASS under LIVE
    maybe-live: FIX
      integrated_loudness -24.0 LUFS (target unknown): to fix
        note: profile LIVE can't decide `live`: live is missing
    6 programs: 4 passed, 0 waived, 2 to fix

    """

  with_example(() => {
    expect run_on(lines, profiles: profiles) == CommandResult { exit_code: 1, stdout }
  })
}

test "an empty list of profiles changes nothing, and a missing file is refused" with scenarios {
  with_example(() => {
    command = "{arguments} --profiles profiles.json"
    expect run_command(command) == refused("profiles.json: no such file or folder")
    write_file("profiles.json", "[]")
    expect run_command(command) == CommandResult { exit_code: 1, stdout: example_report }
  })
}

test "a profile that reads a measurement or has no targets is refused by name" with scenarios {
  lines = ["{measured_columns},delivery", "web,-16.0,-2.0,6.0,streaming"]
  loud = "(delivery = 'streaming') or (not (integrated_loudness < -18))"
  sounds_loud = profile_json(
    "SOUNDS-LOUD",
    [loud],
    [`"integrated_loudness": {"target": -16.0, "tolerance": 1.0}`],
  )
  with_example(() => {
    expect run_on(lines, profiles: [us, sounds_loud]) == refused(
      "profiles.json: profile SOUNDS-LOUD: condition `{loud}`: "
        + "it reads integrated_loudness, and a measurement can't choose a target"
    )

    expect run_on(lines, profiles: [stream, profile_json("HOLLOW", ["delivery = 'us'"], [])])
      == refused("profiles.json: profile HOLLOW: it has no targets")
  })
}

test "a profile's bad condition is reported before its repeated id" with scenarios {
  peak = `"true_peak": {"target": -2.0, "tolerance": 0.0, "is_ceiling": true}`
  profiles = [
    profile_json("US", ["delivery = 'us'"], [peak]),
    profile_json(" US", ["delivery ="], [peak]),
  ]
  with_example(() => {
    expect run_on([measured_columns, "news,-23.0,-2.0,8.0"], profiles: profiles) == refused(
      "profiles.json: profile US: condition `delivery =`: expected a name or a value at byte 10"
    )
  })
}
