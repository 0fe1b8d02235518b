// These tests run the real main on a simulated machine.
import server/scenarios { CommandResult, run_command, write_file }
import ./samples { profile_json, waiver_json }
import ./runs/harness {
  arguments, check_names, example_deliveries, example_log, example_meter, example_profiles,
  example_report, example_targets, example_waivers, measured_columns, refused, run_on, stream, us,
  with_example,
}

test "the example has failures to fix, and exits with 1" with scenarios {
  with_example(() => {
    expect run_command(arguments) == CommandResult { exit_code: 1, stdout: example_report }
  })
}

test "it exits with 0 once every failure is fixed or waived" with scenarios {
  with_example(() => {
    write_file("log.csv", example_log.replace("-0.3", "-1.3").replace(",,", ",archive,"))
    outcome = run_command(arguments)
    expect outcome.exit_code == 0
    expect outcome.stdout.ends_with("5 programs: 1 passed, 4 waived, 0 to fix\n")
  })
}

test "a mistake in the waivers or the targets says where it is" with scenarios {
  with_example(() => {
    write_file("waivers.json", example_waivers.replace("< 1990", "<"))
    expect run_command(arguments) == refused(
      "waivers.json: waiver ARCHIVE-7: condition `year <`: expected a name or a value at byte 6"
    )

    write_file("targets.json", example_targets.replace("8.0", "-8.0"))
    expect run_command(arguments)
      == refused(`targets.json: line 4: "loudness_range.tolerance": can't be negative`)
  })
}

test "an unknown name in a JSON file is named, and its line is given once" with scenarios {
  with_example(() => {
    write_file("waivers.json", example_waivers.replace(`"MUSIC-1",`, `"MUSIC-1", "expires": 2020,`))
    expect run_command(arguments)
      == refused(`waivers.json: line 3: "[0].expires": the name at column 22 isn't allowed here`)
  })
}

test "a missing file or option exits with 2" with scenarios {
  with_example(() => {
    expect run_command("x {arguments.trim_prefix("log.csv ")}")
      == refused("x: no such file or folder")
    expect run_command("log.csv waivers.json").exit_code == 2
  })
}

test "each delivery is held to its own profile's targets" with scenarios {
  profiles: List<Text> = [stream, us]
  lines = [
    "{measured_columns},delivery",
    "news,-23.5,-1.0,6.0,broadcast",
    "web-low,-17.0,-1.0,6.0,streaming",
    "web-over,-14.9,-0.9,6.0,streaming",
    "wrong-master,-23.0,-3.0,6.0,streaming",
    "us-edge,-26.0,-2.0,6.0,us",
    "us-peak,-22.0,-1.9,6.0,us",
    "capital,-16.0,-3.0,6.0,Streaming",
  ]
  stdout = """
    news: PASS
    web-low: PASS under STREAM
    web-over: FIX under STREAM
      integrated_loudness -14.9 LUFS (STREAM target -16.0 +/- 1.0): to fix
      true_peak -0.9 dBTP (ceiling -1.0 + 0.0): to fix
    wrong-master: FIX under STREAM
      integrated_loudness -23.0 LUFS (STREAM target -16.0 +/- 1.0): to fix
    us-edge: PASS under US
    us-peak: FIX under US
      true_peak -1.9 dBTP (US ceiling -2.0 + 0.0): to fix, no waiver allowed
    capital: FIX
      integrated_loudness -16.0 LUFS (target -23.0 +/- 0.5): to fix
    7 programs: 3 passed, 0 waived, 4 to fix

    """

  with_example(() => {
    expect run_on(lines, profiles: profiles) == CommandResult { exit_code: 1, stdout }
  })
}

test "each check takes the first profile that gives it a target, and the program's line names them"
    with scenarios {
  profiles: List<Text> = [
    profile_json(
      "ADVERT",
      ["genre = 'advert'", "seconds <= 120"],
      [`"loudness_range": {"target": 8.0, "tolerance": 0.0, "is_ceiling": true}`],
    ),
    profile_json(
      "PODCAST",
      ["delivery = 'streaming'", "genre = 'talk'"],
      [`"integrated_loudness": {"target": -19.0, "tolerance": 1.0}`],
    ),
    stream,
    profile_json("REST", ["true"], [`"loudness_range": {"target": 10.0, "tolerance": 10.0}`]),
  ]
  lines = [
    "{measured_columns},delivery,genre,seconds",
    "trailer,-16.0,-2.0,0.5,streaming,advert,30",
    "chat,-19.0,-2.0,20.0,streaming,talk,1800",
    "long-advert,-23.0,-2.0,19.0,broadcast,advert,121",
    "concert,-15.0,-2.0,20.1,streaming,music,",
  ]
  waivers = [waiver_json("STREAM", ["loudness_range"], ["genre = 'music'"])]
  stdout = """
    trailer: PASS under ADVERT, STREAM
    chat: PASS under PODCAST, REST
    long-advert: PASS under REST
    concert: WAIVED under STREAM, REST
      loudness_range 20.1 LU (REST target 10.0 +/- 10.0): waived by STREAM
    4 programs: 3 passed, 1 waived, 0 to fix

    """

  with_example(() => {
    expect run_on(lines, waivers, profiles) == CommandResult { exit_code: 0, stdout }
  })
}

test "a profile's failure is waived as usual, unless it allows no waiver" with scenarios {
  profiles: List<Text> = [
    stream,
    us,
    profile_json(
      "CINEMA",
      ["delivery = 'cinema'"],
      [`"true_peak": {"target": -3.0, "tolerance": 1.0}`],
      is_waivable: true,
    ),
  ]
  lines = [
    "{measured_columns},delivery,source",
    "old-web,-18.0,-3.0,6.0,streaming,archive/1",
    "old-us,-26.1,-1.5,19.0,us,archive/2",
    "lost-web,-18.0,-3.0,6.0,streaming,",
    "lost-us,-27.0,-3.0,19.0,us,",
    "old-film,-23.0,-4.1,6.0,cinema,archive/3",
  ]
  waivers = [waiver_json("ARCHIVE-7", check_names, ["source starts_with 'archive'"])]
  stdout = """
    old-web: WAIVED under STREAM
      integrated_loudness -18.0 LUFS (STREAM target -16.0 +/- 1.0): waived by ARCHIVE-7
    old-us: FIX under US
      integrated_loudness -26.1 LUFS (US target -24.0 +/- 2.0): to fix, no waiver allowed
      true_peak -1.5 dBTP (US ceiling -2.0 + 0.0): to fix, no waiver allowed
      loudness_range 19.0 LU (target 10.0 +/- 8.0): waived by ARCHIVE-7
    lost-web: FIX under STREAM
      integrated_loudness -18.0 LUFS (STREAM target -16.0 +/- 1.0): to fix
        note: waiver ARCHIVE-7 can't decide `source starts_with 'archive'`: source is missing
    lost-us: FIX under US
      integrated_loudness -27.0 LUFS (US target -24.0 +/- 2.0): to fix, no waiver allowed
      loudness_range 19.0 LU (target 10.0 +/- 8.0): to fix
        note: waiver ARCHIVE-7 can't decide `source starts_with 'archive'`: source is missing
    old-film: WAIVED under CINEMA
      true_peak -4.1 dBTP (CINEMA target -3.0 +/- 1.0): waived by ARCHIVE-7
    5 programs: 0 passed, 2 waived, 3 to fix

    """

  with_example(() => {
    expect run_on(lines, waivers, profiles) == CommandResult { exit_code: 1, stdout }
  })
}

test "a check with an unknown target has to meet every possible one, and can't be waived"
    with scenarios {
  profiles: List<Text> = [
    stream,
    us,
    profile_json(
      "ADVERT",
      ["genre = 'advert'", "seconds <= 120"],
      [`"loudness_range": {"target": 8.0, "tolerance": 0.0, "is_ceiling": true}`],
    ),
  ]
  lines = [
    "{measured_columns},delivery,genre,seconds",
    "no-delivery,-23.0,-2.0,6.0,,drama,",
    "hot,-16.0,-1.5,19.0,,drama,",
    "safe-advert,-23.0,-2.0,8.0,broadcast,advert,",
    "flat-advert,-23.0,-2.0,1.9,broadcast,advert,",
    "unlabelled,-16.0,-2.0,8.1,streaming,,0:30",
  ]
  waivers = [waiver_json("ANY", check_names, ["true"])]
  stdout = """
    no-delivery: FIX
      integrated_loudness -23.0 LUFS (target unknown): to fix
        note: profile STREAM can't decide `delivery = 'streaming'`: delivery is missing
        note: profile US can't decide `delivery = 'us'`: delivery is missing
    hot: FIX
      integrated_loudness -16.0 LUFS (target unknown): to fix
        note: profile STREAM can't decide `delivery = 'streaming'`: delivery is missing
        note: profile US can't decide `delivery = 'us'`: delivery is missing
      true_peak -1.5 dBTP (target unknown): to fix
        note: profile US can't decide `delivery = 'us'`: delivery is missing
      loudness_range 19.0 LU (target 10.0 +/- 8.0): waived by ANY
    safe-advert: PASS
    flat-advert: FIX
      loudness_range 1.9 LU (target unknown): to fix
        note: profile ADVERT can't decide `seconds <= 120`: seconds is missing
    unlabelled: FIX under STREAM
      loudness_range 8.1 LU (target unknown): to fix
        note: profile ADVERT can't decide `genre = 'advert'`: genre is missing
        note: profile ADVERT can't decide `seconds <= 120`: seconds is "0:30", which isn't a number
    5 programs: 1 passed, 0 waived, 4 to fix

    """

  with_example(() => {
    expect run_on(lines, waivers, profiles) == CommandResult { exit_code: 1, stdout }
  })
}

test "a profile that applies after an open one takes the house's place" with scenarios {
  profiles: List<Text> = [
    profile_json(
      "STREAM-NEW",
      ["delivery = 'streaming'", "aired >= 2027-07-01T06:00:00Z"],
      [`"integrated_loudness": {"target": -15.0, "tolerance": 1.0}`],
    ),
    stream,
    profile_json("LIVE", ["live"], [`"integrated_loudness": {"target": -23.0, "tolerance": 1.0}`]),
  ]
  lines = [
    "{measured_columns},delivery,aired,live",
    "after,-14.0,-2.0,6.0,streaming,2027-07-01T08:00:00+02:00,",
    "before,-17.0,-2.0,6.0,streaming,2027-07-01T07:59:59+02:00,",
    "either,-15.5,-2.0,6.0,streaming,2027-07-01,",
    "old-only,-17.0,-2.0,6.0,streaming,2027-07-01,",
    "match,-24.0,-2.0,6.0,broadcast,,true",
    "maybe-live,-24.0,-2.0,6.0,broadcast,,",
  ]
  stdout = """
    after: PASS under STREAM-NEW
    before: PASS under STREAM
    either: PASS
    old-only: FIX
      integrated_loudness -17.0 LUFS (target unknown): to fix
        note: profile STREAM-NEW can't decide `aired >= 2027-07-01T06:00:00Z`: aired is "2027-07-01", which isn't a time
    match: PASS under LIVE
    maybe-live: FIX
      integrated_loudness -24.0 LUFS (target unknown): to fix
        note: profile LIVE can't decide `live`: live is missing
    6 programs: 4 passed, 0 waived, 2 to fix

    """

  with_example(() => {
    expect run_on(lines, profiles: profiles) == CommandResult { exit_code: 1, stdout }
  })
}

test "a profile that reads a measurement or has no targets is refused by name" with scenarios {
  lines = ["{measured_columns},delivery", "web,-16.0,-2.0,6.0,streaming"]
  loud = "(delivery = 'streaming') or (not (integrated_loudness < -18))"
  sounds_loud = profile_json(
    "SOUNDS-LOUD",
    [loud],
    [`"integrated_loudness": {"target": -16.0, "tolerance": 1.0}`],
  )
  with_example(() => {
    expect run_on(lines, profiles: [us, sounds_loud]) == refused(
      "profiles.json: profile SOUNDS-LOUD: condition `{loud}`: "
        + "it reads integrated_loudness, and a measurement can't choose a target"
    )

    expect run_on(lines, profiles: [stream, profile_json("HOLLOW", ["delivery = 'us'"], [])])
      == refused("profiles.json: profile HOLLOW: it has no targets")
  })
}

test "an empty list of profiles changes nothing, and a missing file is refused" with scenarios {
  with_example(() => {
    command = "{arguments} --profiles profiles.json"
    expect run_command(command) == refused("profiles.json: no such file or folder")
    write_file("profiles.json", "[]")
    expect run_command(command) == CommandResult { exit_code: 1, stdout: example_report }
  })
}

test "a second file of profiles or targets is refused, even if it's the same one" with scenarios {
  lines = ["{measured_columns},delivery,source", "harbor-us,-27.0,-3.0,9.1,us,archive/114"]
  (more, option) = each(
    ("--profiles us.json --profiles stream.json", "--profiles"),
    ("--profiles=us.json --profiles us.json", "--profiles"),
    ("--targets=targets.json", "--targets"),
  )

  with_example(() => {
    write_file("log.csv", lines.join("\n"))
    write_file(
      "waivers.json",
      "[{waiver_json("A-7", check_names, ["source starts_with 'archive'"])}]",
    )
    write_file("us.json", "[{us}]")
    write_file("stream.json", "[{stream}]")
    expect run_command("{arguments} {more}") == refused("{option} was given twice (see --help)")
  })
}

test "the example of profiles gives the report that README.md shows" with scenarios {
  stdout = """
    evening-news: PASS
    trailer: PASS under ADVERT, STREAM
    harbor-web: WAIVED under STREAM
      integrated_loudness -18.0 LUFS (STREAM target -16.0 +/- 1.0): waived by ARCHIVE-7
    harbor-us: FIX under US
      integrated_loudness -27.0 LUFS (US target -24.0 +/- 2.0): to fix, no waiver allowed
    unlabeled: FIX
      integrated_loudness -23.0 LUFS (target unknown): to fix
        note: profile STREAM can't decide `delivery = 'streaming'`: delivery is missing
        note: profile US can't decide `delivery = 'us'`: delivery is missing
    5 programs: 2 passed, 1 waived, 2 to fix

    """

  with_example(() => {
    write_file("log.csv", example_deliveries)
    write_file("profiles.json", example_profiles)
    expect run_command("{arguments} --profiles profiles.json")
      == CommandResult { exit_code: 1, stdout }
  })
}

test "a meter's log is read by its own headings, and reported by the checks' names" with scenarios {
  aliases: List<Str> = [
    "program=Clip Name",
    "integrated_loudness=I (LUFS)",
    "true_peak=Max TP",
    "loudness_range=LRA",
  ]
  lines = [
    "LRA,Clip Name,Max TP,I (LUFS)",
    "6.2,news,-1.0,-23.5",
    "18.1,gala,-0.9,-23.0",
    "7.0,silent,-inf,",
  ]

  stdout = """
    news: PASS
    gala: FIX
      true_peak -0.9 dBTP (ceiling -1.0 + 0.0): to fix
      loudness_range 18.1 LU (target 10.0 +/- 8.0): to fix
    silent: FIX
      integrated_loudness is missing: to fix
      true_peak is "-inf", which isn't a number in tenths: to fix
    3 programs: 1 passed, 0 waived, 2 to fix

    """

  with_example(() => {
    expect run_on(lines, aliases: aliases) == CommandResult { exit_code: 1, stdout }
    expect run_on(lines, aliases: aliases.reversed()) == CommandResult { exit_code: 1, stdout }
  })
}

test "a waiver may use either name, and its note uses the same one" with scenarios {
  lines = [
    "program,integrated_loudness,Max TP,loudness_range,Category",
    "final,-23.0,-0.5,9.0,sport",
    "derby,-23.0,-0.4,9.0,sport",
    "unlabeled,-23.0,-0.6,9.0,",
  ]

  waivers = [
    waiver_json("HOUSE", ["true_peak"], ["genre = 'sport'", "true_peak <= -0.5"]),
    waiver_json("METER", ["true_peak"], ["`Category` = 'sport'", "`Max TP` <= -0.5"]),
  ]

  stdout = """
    final: WAIVED
      true_peak -0.5 dBTP (ceiling -1.0 + 0.0): waived by HOUSE, METER
    derby: FIX
      true_peak -0.4 dBTP (ceiling -1.0 + 0.0): to fix
    unlabeled: FIX
      true_peak -0.6 dBTP (ceiling -1.0 + 0.0): to fix
        note: waiver HOUSE can't decide `genre = 'sport'`: genre is missing
        note: waiver METER can't decide ``Category` = 'sport'`: Category is missing
    3 programs: 0 passed, 1 waived, 2 to fix

    """

  with_example(() => {
    expect run_on(lines, waivers, aliases: ["genre=Category", "true_peak=Max TP"])
      == CommandResult { exit_code: 1, stdout }
  })
}

test "a note has both names if its condition does" with scenarios {
  both = "year < 1990 or Made > 2020"
  with_example(() => {
    outcome = run_on(
      ["{measured_columns},Made", "old,-25.0,-2.0,9.0,"],
      [waiver_json("W", ["integrated_loudness"], [both])],
      aliases: ["year=Made"],
    )

    expect outcome.stdout.lines()[2]
      == "    note: waiver W can't decide `{both}`: year is missing; Made is missing"
  })
}

test "a profile may use either name" with scenarios {
  loudness = `"integrated_loudness": {"target": -24.0, "tolerance": 2.0}`
  profiles: List<Text> = [
    stream,
    profile_json("US", ["outlet = 'us'"], [loudness], is_waivable: false),
  ]
  lines = [
    "{measured_columns},outlet",
    "web,-16.0,-2.0,9.0,streaming",
    "abroad,-26.1,-2.0,9.0,us",
    "unlabeled,-23.0,-2.0,9.0,",
  ]

  stdout = """
    web: PASS under STREAM
    abroad: FIX under US
      integrated_loudness -26.1 LUFS (US target -24.0 +/- 2.0): to fix, no waiver allowed
    unlabeled: FIX
      integrated_loudness -23.0 LUFS (target unknown): to fix
        note: profile STREAM can't decide `delivery = 'streaming'`: delivery is missing
        note: profile US can't decide `outlet = 'us'`: outlet is missing
    3 programs: 1 passed, 0 waived, 2 to fix

    """

  with_example(() => {
    expect run_on(lines, profiles: profiles, aliases: ["delivery=outlet"])
      == CommandResult { exit_code: 1, stdout }
  })
}

test "a measurement can't choose a target by its other name" with scenarios {
  (option, heading) = each(("true_peak=Max TP", "Max TP"), ("Max TP=true_peak", "true_peak"))
  lines = [measured_columns.replace("true_peak", heading), "hot,-23.0,0.5,9.0"]
  hot = profile_json("HOT", ["`Max TP` > 0"], [`"true_peak": {"target": 0.5, "tolerance": 0.5}`])
  with_example(() => {
    expect run_on(lines, profiles: [hot], aliases: [option]) == refused(
      "profiles.json: profile HOT: condition ``Max TP` > 0`: "
        + "it reads true_peak, and a measurement can't choose a target"
    )
  })
}

const one_pass = CommandResult {
  exit_code: 0,
  stdout: "news: PASS\n1 program: 1 passed, 0 waived, 0 to fix\n",
}

test "a name ends at the first =, loses its spaces, and may be its own heading" with scenarios {
  lines = [
    "program, I (gate=-10) ,I (gate=-8),true_peak,loudness_range",
    "news,-22.5,-22.1,-2.0,9.0",
  ]
  with_example(() => {
    expect run_on(lines, aliases: [" integrated_loudness = I (gate=-10) ", "program=program"])
      == one_pass
  })
}

test "a name may start with a dash, if it's joined to the option" with scenarios {
  with_example(() => {
    write_file("log.csv", "{measured_columns}\nnews,-23.0,-2.0,9.0\n")
    expect run_command("{arguments} --column=-x=program") == one_pass
  })
}

test "one column can't be given to two checks" with scenarios {
  lines = ["program,integrated_loudness,TP,loudness_range", "a,-23.0,3.0,8.0"]
  with_example(() => {
    expect run_on(lines, aliases: ["true_peak=integrated_loudness"]) == refused(
      "--column true_peak=integrated_loudness: each of those two names needs a column of its own"
    )
  })
}

test "a --column that's malformed or repeats another is refused" with scenarios {
  lines = ["{measured_columns},Category", "news,-23.0,-2.0,9.0,news"]
  with_example(() => {
    for option in ["Category", "", "=Category", "="] {
      expect run_on(lines, aliases: [option]) == refused("--column takes NAME=VALUE (see --help)")
    }

    for option in [" =Category", "genre=", "genre= "] {
      expect run_on(lines, aliases: [option])
        == refused("--column takes NAME=HEADING, and neither side can be blank")
    }

    expect run_on(lines, aliases: ["genre=Category", "kind=Category"])
      == refused("--column has the heading Category twice")
    expect run_on(lines, aliases: ["genre=Category", "genre =program"])
      == refused("--column has the name genre twice")
  })
}

test "a --column that doesn't suit the header is refused" with scenarios {
  with_example(() => {
    expect run_on(["{measured_columns},Category", "news,-23.0,-2.0,9.0,news"], aliases: [
      "genre=CATEGORY",
    ]) == refused("log.csv: line 1: --column genre=CATEGORY: there's no column headed CATEGORY")
    expect run_on(["{measured_columns},Max TP", "news,-23.0,-2.0,9.0,0.4"], aliases: [
      "true_peak=Max TP",
    ])
      == refused(
        "log.csv: line 1: --column true_peak=Max TP: another column is already headed true_peak"
      )
  })
}

test "the example of a meter's log gives the report that README.md shows" with scenarios {
  columns = `--column "program=Clip Name" --column "integrated_loudness=I (LUFS)" `
    + `--column "true_peak=Max TP" --column loudness_range=LRA --column genre=Category`
  stdout = """
    evening-news: PASS
    symphony-no-5: WAIVED
      loudness_range 21.7 LU (target 10.0 +/- 8.0): waived by MUSIC-1
    cup-final: FIX
      integrated_loudness -21.8 LUFS (target -23.0 +/- 0.5): waived by SPORT-2
      true_peak -0.3 dBTP (ceiling -1.0 + 0.0): to fix
    3 programs: 1 passed, 1 waived, 1 to fix

    """

  with_example(() => {
    write_file("log.csv", example_meter)
    expect run_command("{arguments} {columns}") == CommandResult { exit_code: 1, stdout }
    expect run_command(arguments) == refused("log.csv: line 1: there's no column named program")
  })
}

// ## Damaged files

type InputFile = log | waivers | targets | profiles

// Changes one byte of an example file, or cuts the file off there.
test "a damaged file gets a whole report or none" (file: InputFile, position: u16, new_byte: u8?)
    with scenarios {
  (name, text) = match file {
    :log => ("log.csv", example_log)
    :waivers => ("waivers.json", example_waivers)
    :targets => ("targets.json", example_targets)
    :profiles => ("profiles.json", example_profiles)
  }

  option = if file is :profiles { " --profiles {name}" } else { "" }
  var contents = copy text.bytes
  at = Int(position) % contents.size
  if new_byte is some(byte) { contents[at] = byte } else { contents.truncate(at) }
  with_example(() => {
    write_file(name, contents)
    outcome = run_command("{arguments}{option}")
    if outcome.exit_code == 2 {
      expect outcome.stdout == "" and outcome.stderr.starts_with("loudness-waivers: {name}: ")
    } else {
      expect outcome.stderr == "" and outcome.stdout.ends_with(" to fix\n")
      has_fix = outcome.stdout.contains(": FIX\n") or outcome.stdout.contains(": FIX under ")
      expect outcome.exit_code == if has_fix { 1 } else { 0 }
    }
  })
}

// ## Files that are named

type FileOption = targets | profiles

data Mention { option: FileOption, is_joined: Bool, is_first: Bool }

// A file that's used can't go unnoticed when it's spoiled.
test "every file that's named is used, or the run is refused" (drawn: [Mention?; 3])
    with scenarios {
  mentions = drawn.filter_map(mention => mention)
  with_example(() => {
    var command = "log.csv waivers.json"
    var files: List<(Text, Text)> = [("log.csv", example_log), ("waivers.json", example_waivers)]
    for number, mention in mentions {
      name = "{number}.json"
      words = "--{mention.option.name}{if mention.is_joined { "=" } else { " " }}{name}"
      command = if mention.is_first { "{words} {command}" } else { "{command} {words}" }
      files.push((name, if mention.option is :targets { example_targets } else { "[]" }))
    }

    for (name, contents) in files { write_file(name, contents) }
    for (name, contents) in files {
      write_file(name, "spoiled")
      expect run_command(command) is CommandResult { exit_code: 2, stdout: "", .. }
      write_file(name, contents)
    }

    is_valid = mentions.count(mention => mention.option is :targets) == 1 and mentions.size <= 2
    expect run_command(command).stdout == if is_valid { example_report } else { "" }
  })
}
