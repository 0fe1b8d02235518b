// Whole runs on the example's files, and on mistakes in naming or writing a file. The other whole
// runs are in runs/, by topic.
import server/scenarios { CommandResult, run_command, write_file }
import ./samples { waiver_json }
import ./runs/harness {
  arguments, check_names, example_deliveries, example_log, example_meter, example_profiles,
  example_report, example_targets, example_waivers, measured_columns, refused, stream, us,
  with_example,
}

// ## README.md's examples

test "the example has failures to fix, and exits with 1" with scenarios {
  with_example(() => {
    expect run_command(arguments) == CommandResult { exit_code: 1, stdout: example_report }
  })
}

test "the example exits with 0 once every failure is fixed or waived" with scenarios {
  with_example(() => {
    write_file("log.csv", example_log.replace("-0.3", "-1.3").replace(",,", ",archive,"))
    outcome = run_command(arguments)
    expect outcome.exit_code == 0
    expect outcome.stdout.ends_with("5 programs: 1 passed, 4 waived, 0 to fix\n")
  })
}

test "the example of profiles gives the report that README.md shows" with scenarios {
  stdout = """
    evening-news: PASS
    trailer: PASS under ADVERT, STREAM
    harbor-web: WAIVED under STREAM
      integrated_loudness -18.0 LUFS (STREAM target -16.0 +/- 1.0): waived by ARCHIVE-7
    harbor-us: FIX under US
      integrated_loudness -27.0 LUFS (US target -24.0 +/- 2.0): to fix, no waiver allowed
    unlabeled: FIX
      integrated_loudness -23.0 LUFS (target unknown): to fix
        note: profile STREAM can't decide `delivery = 'streaming'`: delivery is missing
        note: profile US can't decide `delivery = 'us'`: delivery is missing
    5 programs: 2 passed, 1 waived, 2 to fix

    """

  with_example(() => {
    write_file("log.csv", example_deliveries)
    write_file("profiles.json", example_profiles)
    expect run_command("{arguments} --profiles profiles.json")
      == CommandResult { exit_code: 1, stdout }
  })
}

test "the example of a meter's log gives the report that README.md shows" with scenarios {
  columns = `--column "program=Clip Name" --column "integrated_loudness=I (LUFS)" `
    + `--column "true_peak=Max TP" --column loudness_range=LRA --column genre=Category`
  stdout = """
    evening-news: PASS
    symphony-no-5: WAIVED
      loudness_range 21.7 LU (target 10.0 +/- 8.0): waived by MUSIC-1
    cup-final: FIX
      integrated_loudness -21.8 LUFS (target -23.0 +/- 0.5): waived by SPORT-2
      true_peak -0.3 dBTP (ceiling -1.0 + 0.0): to fix
    3 programs: 1 passed, 1 waived, 1 to fix

    """

  with_example(() => {
    write_file("log.csv", example_meter)
    expect run_command("{arguments} {columns}") == CommandResult { exit_code: 1, stdout }
    expect run_command(arguments) == refused("log.csv: line 1: there's no column named program")
  })
}

// ## Mistakes in a file

test "a mistake in the waivers or the targets says where it is" with scenarios {
  with_example(() => {
    write_file("waivers.json", example_waivers.replace("< 1990", "<"))
    expect run_command(arguments) == refused(
      "waivers.json: waiver ARCHIVE-7: condition `year <`: expected a name or a value at byte 6"
    )

    write_file("targets.json", example_targets.replace("8.0", "-8.0"))
    expect run_command(arguments)
      == refused(`targets.json: line 4: "loudness_range.tolerance": can't be negative`)
  })
}

test "an unknown name in a JSON file is named, and its line is given once" with scenarios {
  with_example(() => {
    write_file("waivers.json", example_waivers.replace(`"MUSIC-1",`, `"MUSIC-1", "expires": 2020,`))
    expect run_command(arguments)
      == refused(`waivers.json: line 3: "[0].expires": the name at column 22 isn't allowed here`)
  })
}

type InputFile = log | waivers | targets | profiles

// Changes one byte of an example file, or cuts the file off there.
test "a damaged file gets a whole report or none" (file: InputFile, position: u16, new_byte: u8?)
    with scenarios {
  (name, text) = match file {
    :log => ("log.csv", example_log)
    :waivers => ("waivers.json", example_waivers)
    :targets => ("targets.json", example_targets)
    :profiles => ("profiles.json", example_profiles)
  }

  option = if file is :profiles { " --profiles {name}" } else { "" }
  var contents = copy text.bytes
  at = Int(position) % contents.size
  if new_byte is some(byte) { contents[at] = byte } else { contents.truncate(at) }
  with_example(() => {
    write_file(name, contents)
    outcome = run_command("{arguments}{option}")
    if outcome.exit_code == 2 {
      expect outcome.stdout == "" and outcome.stderr.starts_with("loudness-waivers: {name}: ")
    } else {
      expect outcome.stderr == "" and outcome.stdout.ends_with(" to fix\n")
      has_fix = outcome.stdout.contains(": FIX\n") or outcome.stdout.contains(": FIX under ")
      expect outcome.exit_code == if has_fix { 1 } else { 0 }
    }
  })
}

// ## The files that are named

test "a missing file or option exits with 2" with scenarios {
  with_example(() => {
    expect run_command("x {arguments.trim_prefix("log.csv ")}")
      == refused("x: no such file or folder")
    expect run_command("log.csv waivers.json").exit_code == 2
  })
}

test "a second file of profiles or targets is refused, even if it's the same one" with scenarios {
  lines = ["{measured_columns},delivery,source", "harbor-us,-27.0,-3.0,9.1,us,archive/114"]
  (more, option) = each(
    ("--profiles us.json --profiles stream.json", "--profiles"),
    ("--profiles=us.json --profiles us.json", "--profiles"),
    ("--targets=targets.json", "--targets"),
  )

  with_example(() => {
    write_file("log.csv", lines.join("\n"))
    write_file(
      "waivers.json",
      "[{waiver_json("A-7", check_names, ["source starts_with 'archive'"])}]",
    )
    write_file("us.json", "[{us}]")
    write_file("stream.json", "[{stream}]")
    expect run_command("{arguments} {more}") == refused("{option} was given twice (see --help)")
  })
}

type FileOption = targets | profiles

data Mention { option: FileOption, is_joined: Bool, is_first: Bool }

// A file that's used can't go unnoticed when it's spoiled.
test "every file that's named is used, or the run is refused" (drawn: [Mention?; 3])
    with scenarios {
  mentions = drawn.filter_map(mention => mention)
  with_example(() => {
    var command = "log.csv waivers.json"
    var files: List<(Text, Text)> = [("log.csv", example_log), ("waivers.json", example_waivers)]
    for number, mention in mentions {
      name = "{number}.json"
      words = "--{mention.option.name}{if mention.is_joined { "=" } else { " " }}{name}"
      command = if mention.is_first { "{words} {command}" } else { "{command} {words}" }
      files.push((name, if mention.option is :targets { example_targets } else { "[]" }))
    }

    for (name, contents) in files { write_file(name, contents) }
    for (name, contents) in files {
      write_file(name, "spoiled")
      expect run_command(command) is CommandResult { exit_code: 2, stdout: "", .. }
      write_file(name, contents)
    }

    is_valid = mentions.count(mention => mention.option is :targets) == 1 and mentions.size <= 2
    expect run_command(command).stdout == if is_valid { example_report } else { "" }
  })
}
