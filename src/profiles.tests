import ./samples { json_list, profile_json }

const peak = `"true_peak": {"target": -2.0, "tolerance": 0.5}`

fn read_entries(entries: [Text], options: [(Text, Text)] = []) -> List<Profile> {
  read(json_list(entries), aliases.read(options))
}

fn with_member(object: Str, member: Str) -> Text { "{object.trim_suffix("}")}, {member}}" }

test "profiles keep their order and every condition, and are waivable unless they say not" {
  strict = profile_json("US", ["a", "b"], [peak], is_waivable: false)
  profiles = read_entries([strict, profile_json(" EU ", ["true"], [peak])])
  expect profiles.map(profile => profile.id) == ["US", "EU"]
  expect profiles.map(profile => profile.is_waivable) == [false, true]
  expect profiles[0].conditions.map(condition => condition.text) == ["a", "b"]
}

test "there may be no profiles" { expect read_entries([]).is_empty() }

test "a profile has a target for just the checks that it names" {
  named = each(Check.all)
  targets =
    read_entries([profile_json("P", ["true"], [peak.replace("true_peak", named.name)])])[0].targets
  for check in Check.all {
    expect targets.of(check)
      == if check == named { some(Target { target: -2.0, tolerance: 0.5 }) } else { none }
  }
}

test "each profile needs an id of its own, with no comma" {
  twin = profile_json(each("P", " P "), ["b"], [peak])
  expect read_entries([profile_json("P", ["a"], [peak]), twin]) fails InvalidEntry {
    label: Label { kind: :profile, id: "P" },
    problem: :repeated_id,
  }

  expect read_entries([profile_json("A, B", ["a"], [peak])]) fails InvalidEntry {
    label: Label { kind: :profile, id: "A, B" },
    problem: :comma_in_id,
  }

  expect read_entries([profile_json(" ", ["a"], [peak])]) fails json.Error { path: "[0].id", .. }
}

test "a profile with no targets is refused by its id" {
  hollow = each(
    profile_json("P", ["a"], []),
    `{"id":"P","conditions":["a"],"targets":null}`,
    `{"id":"P","conditions":["a"]}`,
  )
  expect read_entries([hollow]) fails InvalidEntry {
    label: Label { kind: :profile, id: "P" },
    problem: :no_targets,
  }
}

test "a profile with no conditions or a bad one is refused by its id" {
  expect read_entries([profile_json("P", [], [peak])]) fails InvalidEntry {
    label: Label { kind: :profile, id: "P" },
    problem: :no_conditions,
  }

  bad = each("b =", "genre = music", "year < '1990'", "genre != 'news '")
  expect read_entries([profile_json("P", ["a", bad], [peak])]) fails InvalidEntry {
    label: Label { kind: :profile, id: "P" },
    problem: :bad_condition(_, _),
  }
}

test "no part of a profile's condition can read a measurement" {
  check = each(Check.all)
  comparison = each("X < -18", "-18 = `X`", "X not in (1, 2)", "X contains 'inf'", "X")
  frame = each("IT", "not IT", "true or IT", "false and (a or not (IT))")
  condition = frame.replace("IT", comparison.replace("X", check.name))
  expect read_entries([profile_json("P", ["a", condition], [peak])]) fails InvalidEntry {
    label: Label { kind: :profile, id: "P" },
    problem: :reads_measurement(_, _),
  }
}

test "a condition can't read a measurement by its column's other name" {
  check = each(Check.all)
  measured: (Text, Text) = each((check.name, "Meter 1"), ("Meter 1", check.name))
  options: List<(Text, Text)> = [("genre", "Category"), measured]
  condition = each("`Meter 1` < 0", "true or not (`Meter 1` in (1, 2))", "{check.name} < 0")
  expect read_entries([profile_json("P", ["a", condition], [peak])], options) fails InvalidEntry {
    label: Label { kind: :profile, id: "P" },
    problem: :reads_measurement(_, _),
  }

  harmless = profile_json("P", ["genre = 'a'", "Category = 'Meter 1'"], [peak])
  expect read_entries([harmless], options).size == 1
}

test "a text or another column that only resembles a measurement is accepted" {
  condition = each("fault = 'true_peak'", "true_peak_limit < 0", "True_Peak < 0", "program = 'a'")
  expect read_entries([profile_json("P", [condition], [peak])]).size == 1
}

test "a target is refused as it is in the targets file" {
  mistake = each(
    `{"target": -2.0, "tolerance": -0.1}`,
    `{"target": -2.05, "tolerance": 0}`,
    `{"target": -2.0}`,
    `{"tolerance": 0}`,
    `{"target": -2.0, "tolerance": 0, "ceiling": true}`,
    `{"target": -2.0, "tolerance": 0, "is_ceiling": null}`,
    `{"target": -2.0, "tolerance": 0, "target": 0}`,
    "null",
  )

  targets = [peak, "\"loudness_range\": {mistake}"]
  expect read_entries([profile_json("P", ["a"], targets)]) fails json.Error { .. }
}

test "an unknown name, a repeated name or a null is refused" {
  extra = each(`"waivable": false`, `"conditions": ["true"]`, `"is_waivable": null`)
  entry = with_member(profile_json("P", ["a"], [peak]), extra)
  expect read_entries([entry]) fails json.Error { .. }
  for name in ["peak", "true_peak"] {
    targets = [peak, "\"{name}\": \{\"target\": 0, \"tolerance\": 0}"]
    expect read_entries([profile_json("P", ["a"], targets)]) fails json.Error { .. }
  }
}

test "of two mistakes in a profile, the same one is always reported, and a repeated id comes last" {
  first = profile_json("P", ["a"], [peak])
  expect read_entries([profile_json("A, B", [], [])]) fails InvalidEntry {
    problem: :comma_in_id,
    ..,
  }

  expect read_entries([first, profile_json("P", [], [])]) fails InvalidEntry {
    problem: :no_conditions,
    ..,
  }

  expect read_entries([first, profile_json("P", ["b ="], [])]) fails InvalidEntry {
    problem: :no_targets,
    ..,
  }

  two_bad = profile_json("P", ["true_peak < 0", "b ="], [peak])
  expect read_entries([first, two_bad]) fails InvalidEntry { problem: :reads_measurement(_, _), .. }
}
