import ./aliases { no_aliases }
import ./checks { Target, Targets }

const house = Targets {
  integrated_loudness: Target { target: -23.0, tolerance: 0.5 },
  true_peak: Target { target: -1.0, tolerance: 0.0, is_ceiling: true },
  loudness_range: Target { target: 10.0, tolerance: 8.0 },
}

fn waiver(id: Str, covered: [Check], texts: [Str]) -> Waiver {
  Waiver { id, checks: covered, conditions: texts.map(text => conditions.parse(text)) }
}

// Judges a row that has the three measurements, a genre and a source.
fn verdict(row: Str, waivers: [Waiver]) -> Verdict {
  header = "program,integrated_loudness,true_peak,loudness_range,genre,source"
  judge(log.read("{header}\nP,{row}", no_aliases)[0], Standards { house, profiles: [] }, waivers)
}

fn outcomes(row: Str, waivers: [Waiver]) -> List<(Check, Outcome)> {
  verdict(row, waivers).failures.map(failure => (failure.check, failure.outcome))
}

const is_music = `genre = "music"`
const is_archive = `source starts_with "archive"`

test "each check is held to its own target" {
  expect outcomes("-23.5,-1.0,18.0,,", []).is_empty()
  expect outcomes("-23.6,-1.0,18.0,,", []) == [(:integrated_loudness, :to_fix([]))]
  expect outcomes("-23.5,-0.9,18.0,,", []) == [(:true_peak, :to_fix([]))]
  expect outcomes("-23.5,-1.0,18.1,,", []) == [(:loudness_range, :to_fix([]))]
}

test "a waiver waives only the checks that it covers" {
  waivers = [waiver("M", [:loudness_range], [is_music])]
  expect outcomes("-23,0,20,music,", waivers)
    == [(:true_peak, :to_fix([])), (:loudness_range, :waived(["M"]))]
  expect verdict("-23,0,20,music,", waivers).status() == :fix
  expect verdict("-23,-2,20,music,", waivers).status() == :waived
  expect verdict("-23,-2,10,music,", waivers).status() == :pass
}

test "every condition has to match, and in one waiver" {
  waivers = [
    waiver("A", [:true_peak], [is_music, is_archive]),
    waiver("B", [:true_peak], [`genre = "sport"`, `source = "live"`]),
  ]

  expect outcomes("-23,0,10,music,archive", waivers) == [(:true_peak, :waived(["A"]))]
  expect outcomes(each("-23,0,10,music,live", "-23,0,10,sport,archive"), waivers)
    == [(:true_peak, :to_fix([]))]
}

test "a failure that two waivers match is listed once, and cites each once" {
  waivers = [waiver("Z", [:true_peak, :true_peak], [is_music]), waiver("A", [:true_peak], ["true"])]
  expect outcomes("-23,0,10,music,", waivers) == [(:true_peak, :waived(["Z", "A"]))]
}

test "an undecided condition leaves a note on the failures that its waiver covers" {
  waivers = [waiver("A", [:true_peak], [is_music, is_archive])]
  note = Note {
    owner: Label { kind: :waiver, id: "A" },
    condition: is_archive,
    gaps: [:missing("source")],
  }

  expect outcomes("-23,0,20,{each("music", "news")},", waivers)
    == [(:true_peak, :to_fix([note])), (:loudness_range, :to_fix([]))]
}

test "an undecided waiver doesn't block one that matches" {
  waivers = [waiver("A", [:true_peak], [is_archive]), waiver("M", [:true_peak], [is_music])]
  expect outcomes("-23,0,10,music,", waivers) == [(:true_peak, :waived(["M"]))]
}
