const peak = `{"true_peak": {"target": -2.0, "tolerance": 0.5}}`

fn entry(id: Str, texts: List<Text>, targets: Str = peak) -> Text {
  "\{\"id\": {json.quote(id)}, \"conditions\": {json.encode(texts)}, \"targets\": {targets}}"
}

fn with_member(object: Str, member: Str) -> Text { "{object.trim_suffix("}")}, {member}}" }

test "profiles keep their order and every condition, and are waivable unless they say not" {
  strict = with_member(entry("US", ["a", "b"]), `"is_waivable": false`)
  profiles = read("[{strict}, {entry(" EU ", ["true"])}]")
  expect profiles.map(profile => profile.id) == ["US", "EU"]
  expect profiles.map(profile => profile.is_waivable) == [false, true]
  expect profiles[0].conditions.map(condition => condition.text) == ["a", "b"]
}

test "there may be no profiles" { expect read("[]").is_empty() }

test "a profile has a target for just the checks that it names" {
  named = each(Check.all)
  targets = read("[{entry("P", ["true"], peak.replace("true_peak", named.name))}]")[0].targets
  for check in Check.all {
    expect targets.of(check)
      == if check == named { some(Target { target: -2.0, tolerance: 0.5 }) } else { none }
  }
}

test "each profile needs an id of its own, with no comma" {
  expect read("[{entry("P", ["a"])}, {entry(each("P", " P "), ["b"])}]") fails InvalidProfile {
    id: "P",
    problem: :repeated_id,
  }

  expect read("[{entry("A, B", ["a"])}]") fails InvalidProfile { id: "A, B", problem: :comma_in_id }
  expect read("[{entry(" ", ["a"])}]") fails json.Error { path: "[0].id", .. }
}

test "a profile with no targets is refused by its id" {
  hollow =
    each(entry("P", ["a"], "\{}"), entry("P", ["a"], "null"), `{"id":"P","conditions":["a"]}`)
  expect read("[{hollow}]") fails InvalidProfile { id: "P", problem: :no_targets }
}

test "conditions are refused as a waiver's are" {
  expect read("[{entry("P", [])}]") fails InvalidProfile { id: "P", problem: :no_conditions }
  bad = each("b =", "genre = music", "year < '1990'", "genre != 'news '")
  expect read("[{entry("P", ["a", bad])}]") fails InvalidProfile {
    id: "P",
    problem: :bad_condition(_, _),
  }
}

test "a measurement is refused wherever a condition reads it" {
  check = each(Check.all)
  comparison = each("X < -18", "-18 = `X`", "X not in (1, 2)", "X contains 'inf'", "X")
  frame = each("IT", "not IT", "true or IT", "false and (a or not (IT))")
  condition = frame.replace("IT", comparison.replace("X", check.name))
  expect read("[{entry("P", ["a", condition])}]") fails InvalidProfile {
    id: "P",
    problem: :reads_measurement(_, _),
  }
}

test "a measurement is refused under its column's other name too" {
  check = each(Check.all)
  measured: (Text, Text) = each((check.name, "Meter 1"), ("Meter 1", check.name))
  in_force = aliases.read([("genre", "Category"), measured])
  condition = each("`Meter 1` < 0", "true or not (`Meter 1` in (1, 2))", "{check.name} < 0")
  expect read("[{entry("P", ["a", condition])}]", in_force) fails InvalidProfile {
    id: "P",
    problem: :reads_measurement(_, _),
  }

  expect read("[{entry("P", ["genre = 'a'", "Category = 'Meter 1'"])}]", in_force).size == 1
}

test "a text or another column that only resembles a measurement is accepted" {
  condition = each("fault = 'true_peak'", "true_peak_limit < 0", "True_Peak < 0", "program = 'a'")
  expect read("[{entry("P", [condition])}]").size == 1
}

test "a target is refused as it is in the targets file" {
  mistake = each(
    `{"target": -2.0, "tolerance": -0.1}`,
    `{"target": -2.05, "tolerance": 0}`,
    `{"target": -2.0}`,
    `{"tolerance": 0}`,
    `{"target": -2.0, "tolerance": 0, "ceiling": true}`,
    `{"target": -2.0, "tolerance": 0, "is_ceiling": null}`,
    `{"target": -2.0, "tolerance": 0, "target": 0}`,
    "null",
  )

  targets = with_member(peak, "\"loudness_range\": {mistake}")
  expect read("[{entry("P", ["a"], targets)}]") fails json.Error { .. }
}

test "an unknown name, a repeated name or a null is refused" {
  extra = each(`"waivable": false`, `"conditions": ["true"]`, `"is_waivable": null`)
  expect read("[{with_member(entry("P", ["a"]), extra)}]") fails json.Error { .. }
  for name in ["peak", "true_peak"] {
    targets = with_member(peak, "\"{name}\": \{\"target\": 0, \"tolerance\": 0}")
    expect read("[{entry("P", ["a"], targets)}]") fails json.Error { .. }
  }
}
