const house_target = Target { target: -23.0, tolerance: 0.5 }

const house = Targets {
  integrated_loudness: house_target,
  true_peak: house_target,
  loudness_range: house_target,
}

fn around(target: Level) -> Target { Target { target, tolerance: 1.0 } }

// A profile that gives a target to the integrated loudness alone.
fn profile(id: Str, texts: [Str], target: Level) -> Profile {
  Profile {
    id,
    conditions: texts.map(text => conditions.parse(text)),
    is_waivable: true,
    targets: profiles.Overrides {
      integrated_loudness: around(target),
      true_peak: none,
      loudness_range: none,
    },
  }
}

const loudness = Check.integrated_loudness

// So `yes` is met, `no` is unmet, and `blank` is undecided.
const fields: Fields = Map.of_pairs([("yes", "true"), ("no", "false")])

test "the first profile that isn't ruled out decides, if it applies" {
  standards = Standards {
    house,
    profiles: [
      profile("OUT", each(["yes", "no"], ["blank", "no"], ["no", "blank"]), -10.0),
      profile("FIRST", ["yes", "yes"], -16.0),
      profile("LATER", [each("yes", "blank")], -19.0),
    ],
  }

  expect standards.choose(loudness, fields) == :profile("FIRST", around(-16.0), true)
  expect standards.allows(-17.0, loudness, fields) and not standards.allows(-17.1, loudness, fields)
  expect standards.open_profiles(loudness, fields).is_empty()
}

test "a check that no profile gives a target has the house's" {
  standards = Standards { house, profiles: [profile("P", [each("yes", "blank")], -16.0)] }
  expect standards.choose(:true_peak, fields) == :house(house_target)
  expect standards.allows(-23.0, :true_peak, fields)
  expect not standards.allows(-16.0, :true_peak, fields)
}

test "if no profile applies, a level has to suit each open profile and the house" {
  standards = Standards {
    house,
    profiles: [
      profile("A", ["yes", "blank"], -22.0),
      profile("OUT", ["no"], -10.0),
      profile("B", ["blank"], -23.5),
    ],
  }

  expect standards.choose(loudness, fields) == :unknown
  expect standards.open_profiles(loudness, fields).map(open => open.id) == ["A", "B"]
  tenths = each(-240..=-220)
  expect standards.allows(Level.units(tenths), loudness, fields) == (-230 <= tenths <= -225)
}

test "a profile that applies shuts out the house and the open profiles after it" {
  standards = Standards {
    house,
    profiles: [
      profile("OPEN", ["blank"], -15.0),
      profile("SURE", ["yes"], -16.0),
      profile("LATER", ["blank"], -30.0),
    ],
  }

  expect standards.choose(loudness, fields) == :unknown
  expect standards.open_profiles(loudness, fields).map(open => open.id) == ["OPEN"]
  tenths = each(-175..=-135)
  expect standards.allows(Level.units(tenths), loudness, fields) == (-160 <= tenths <= -150)
}
