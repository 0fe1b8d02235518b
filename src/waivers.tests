import ./entries { Label }
import ./samples { waiver_json }

const music = `{"id": "M", "checks": ["loudness_range"], "conditions": ["genre = \"music\""]}`
const archive = `{"id": "A", "checks": ["true_peak", "loudness_range"], "conditions": ["a", "b"]}`

test "waivers keep their order, their checks and every condition" {
  waivers = read("[{music}, {archive}]")
  expect waivers.map(waiver => waiver.id) == ["M", "A"]
  expect waivers[0].conditions[0].text == `genre = "music"`
  expect waivers[1].checks == [:true_peak, :loudness_range]
  expect waivers[1].conditions.map(condition => condition.text) == ["a", "b"]
}

test "there may be no waivers" { expect read("[]").is_empty() }

test "each waiver needs an id of its own, so that a citation is clear" {
  twin = music.replace(`"M"`, each(`"M"`, `" M "`))
  expect read("[{music}, {archive}, {twin}]") fails InvalidEntry {
    label: Label { kind: :waiver, id: "M" },
    problem: :repeated_id,
  }

  expect read("[{music.replace(`"M"`, `" "`)}]") fails json.Error { path: "[0].id", .. }
}

test "an empty list of checks or conditions is refused" {
  expect read(`[{"id": "X", "checks": [], "conditions": ["true"]}]`) fails InvalidEntry {
    label: Label { kind: :waiver, id: "X" },
    problem: :no_checks,
  }

  expect read(`[{"id": "X", "checks": ["true_peak"], "conditions": []}]`) fails InvalidEntry {
    label: Label { kind: :waiver, id: "X" },
    problem: :no_conditions,
  }
}

test "a bad condition is refused with its waiver's id" {
  expect read("[{music}, {archive.replace(`"b"`, `"b ="`)}]") fails InvalidEntry {
    label: Label { kind: :waiver, id: "A" },
    problem: :bad_condition("b =", _),
  }
}

test "an unknown check, an unknown name or a repeated name is refused" {
  expect read("[{music.replace("loudness_range", "range")}]") fails json.Error { .. }
  extra = each(`"expires": "2020-01-01"`, `"conditions": ["true"]`)
  expect read("[{music.trim_suffix("}")}, {extra}}]") fails json.Error { .. }
}

test "a waiver's id is reported before its checks, and those before its conditions" {
  expect read("[{waiver_json("A, B", [], [])}]") fails InvalidEntry { problem: :comma_in_id, .. }
  expect read("[{music}, {waiver_json("M", [], [])}]") fails InvalidEntry {
    problem: :repeated_id,
    ..,
  }

  expect read("[{waiver_json("X", [], each([], ["b ="]))}]") fails InvalidEntry {
    problem: :no_checks,
    ..,
  }
}
