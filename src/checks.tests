import json

test "both bounds pass, and a tenth beyond either fails" {
  house = Target { target: -23.0, tolerance: 0.5 }
  expect house.allows(-23.5) and house.allows(-22.5)
  expect not house.allows(-23.6) and not house.allows(-22.4)
}

test "with no tolerance, only the target passes" {
  house = Target { target: 0.3, tolerance: 0.0 }
  expect house.allows(0.3)
  expect not house.allows(0.2) and not house.allows(0.4)
}

test "a ceiling has only an upper bound" {
  house = Target { target: -1.0, tolerance: 0.2, is_ceiling: true }
  expect house.allows(-0.8) and house.allows(-90.0)
  expect not house.allows(-0.7)
}

test "the most distant levels don't overflow" {
  house = Target { target: Level.units(Int.min_value()), tolerance: Level.units(Int.max_value()) }
  expect house.allows(-0.1)
  expect not house.allows(0.0) and not house.allows(Level.units(Int.max_value()))
}

const targets_file = `
  {
    "integrated_loudness": {"target": -23, "tolerance": 0.5},
    "true_peak": {"target": -1.0, "tolerance": 0, "is_ceiling": true},
    "loudness_range": {"target": 10.0, "tolerance": 8.0}
  }
  `

test "each check gets its own target from the file" {
  targets = read_targets(targets_file)
  expect targets.of(:integrated_loudness) == Target { target: -23.0, tolerance: 0.5 }
  expect targets.of(:true_peak) == Target { target: -1.0, tolerance: 0.0, is_ceiling: true }
  expect targets.of(:loudness_range) == Target { target: 10.0, tolerance: 8.0 }
}

test "a tolerance can't be negative, finer than a tenth or text" {
  expect read_targets(
    targets_file.replace("0.5", each("-0.1", "0.55", `"half"`))
  ) fails json.Error { path: "integrated_loudness.tolerance", .. }
}

test "a missing check or a misspelled name is refused" {
  expect read_targets("\{}") fails json.Error { .. }
  expect read_targets(targets_file.replace("is_ceiling", "ceiling")) fails json.Error { .. }
}
