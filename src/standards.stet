// Chooses the target for each of a program's checks, from the house's and the profiles'.
import ./checks { Check, Level, Target, Targets, is_within }
import ./conditions
import ./log { Fields }
import ./profiles { Profile }

// Everything that can give a check its target.
pub data Standards { house: Targets, profiles: List<Profile> }

// Whose target a check is held to.
pub type Choice = house(Target) | profile(id: Text, target: Target, is_waivable: Bool) | unknown

// A profile that gives the check no target is as good as ruled out.
type Standing = applies(Target) | open(Target) | ruled_out

fn standing(profile: Profile, check: Check, fields: Fields) -> Standing {
  claim match result {
    :applies(target) => target_in(profile, check) == target and settles(profile, check, fields)
    :open(target) => target_in(profile, check) == target and is_open(profile, check, fields)
    :ruled_out => not is_candidate(profile, check, fields)
  }

  target = profile.targets.of(check) else return :ruled_out
  var has_undecided = false
  for condition in profile.conditions {
    match condition.answer(fields) {
      :met => {}
      :unmet => return :ruled_out
      :undecided(_) => has_undecided = true
    }
  }

  if has_undecided { :open(target) } else { :applies(target) }
}

pub fn Standards.choose(self, check: Check, fields: Fields) -> Choice {
  claim result == @choice(check, fields)

  for profile in @profiles {
    match standing(profile, check, fields) {
      :applies(target) => return :profile(profile.id, target, profile.is_waivable)
      :open(_) => return :unknown
      :ruled_out => {}
    }
  }

  :house(@house.of(check))
}

// Whether the level is within every target that the check could have. If it's known, that's one.
pub fn Standards.allows(self, level: Level, check: Check, fields: Fields) -> Bool {
  claim result == @is_within_all(level, check, fields)

  for profile in @profiles {
    match standing(profile, check, fields) {
      :applies(target) => return target.allows(level)
      :open(target) => if not target.allows(level) { return false }
      :ruled_out => {}
    }
  }

  @house.of(check).allows(level)
}

// Returns the open profiles that leave the check's target unknown, in the order of the file.
pub fn Standards.open_profiles(self, check: Check, fields: Fields) -> List<read Profile> {
  claim identical(result.map(profile => copy profile), @in_question(check, fields))

  var open = List<read Profile>()
  for profile in @profiles {
    match standing(profile, check, fields) {
      :applies(_) => break
      :open(_) => open.push(profile)
      :ruled_out => {}
    }
  }

  open
}

// Returns the profiles' ids that are among these, each once.
pub fn Standards.in_file_order(self, ids: [Text]) -> List<Text> {
  claim result == @profiles.filter(profile => ids.has(profile.id)).map(profile => profile.id)

  @profiles.filter_map(profile => if ids.has(profile.id) { copy profile.id } else { none })
}

// ## What it means to choose a target

// These two don't call `of`, so that a check that's given another's target would fail a proof.
spec fn Standards.house_target(self, check: Check) -> Target {
  match check {
    :integrated_loudness => @house.integrated_loudness
    :true_peak => @house.true_peak
    :loudness_range => @house.loudness_range
  }
}

spec fn target_in(profile: Profile, check: Check) -> Target? {
  match check {
    :integrated_loudness => profile.targets.integrated_loudness
    :true_peak => profile.targets.true_peak
    :loudness_range => profile.targets.loudness_range
  }
}

// Whether the profile gives the check a target, and isn't ruled out.
spec fn is_candidate(profile: Profile, check: Check, fields: Fields) -> Bool {
  target_in(profile, check) is not none
    and every condition in profile.conditions { not condition.is_known(false, fields) }
}

// Whether it gives the check a target and applies, so that no later profile matters.
spec fn settles(profile: Profile, check: Check, fields: Fields) -> Bool {
  is_candidate(profile, check, fields)
    and every condition in profile.conditions { condition.is_known(true, fields) }
}

spec fn is_open(profile: Profile, check: Check, fields: Fields) -> Bool {
  is_candidate(profile, check, fields) and not settles(profile, check, fields)
}

pub spec fn Standards.choice(self, check: Check, fields: Fields) -> Choice {
  at = @profiles.find_where(profile => is_candidate(profile, check, fields))
    else return :house(@house_target(check))
  first = @profiles[at]
  if settles(first, check, fields) and target_in(first, check) is some(target) {
    :profile(first.id, target, first.is_waivable)
  } else {
    :unknown
  }
}

// The open profiles that give the check a target, ahead of the first that settles it.
pub spec fn Standards.in_question(self, check: Check, fields: Fields) -> List<Profile> {
  end = @profiles.find_where(profile => settles(profile, check, fields)) else @profiles.size
  @profiles[..end].filter(profile => is_open(profile, check, fields))
}

// Whether no profile ahead of this position settles the check. The house comes after them all.
spec fn Standards.reaches(self, position: Int, check: Check, fields: Fields) -> Bool {
  every at, profile in @profiles { at >= position or not settles(profile, check, fields) }
}

// Whether the profile at this position could be the one that gives the check its target.
pub spec fn Standards.is_possible(self, at: Int, check: Check, fields: Fields) -> Bool {
  @profiles.get(at) is some(profile)
    and is_candidate(profile, check, fields)
    and @reaches(at, check, fields)
}

pub spec fn Standards.is_within_all(self, level: Level, check: Check, fields: Fields) -> Bool {
  (every at, profile in @profiles {
    if @is_possible(at, check, fields) {
      target_in(profile, check) is some(target) and is_within(level, target)
    }
  }) and if @reaches(@profiles.size, check, fields) { is_within(level, @house_target(check)) }
}

// A known target is the only one that counts.
pub proof fn a_known_target_decides(
  standards: Standards,
  level: Level,
  check: Check,
  fields: Fields,
) {
  claim if standards.choice(check, fields) is :house(target) | :profile(_, target, _) {
    standards.is_within_all(level, check, fields) == is_within(level, target)
  }
}

// Whether `other` has each cell of `fields` that a profile can read.
pub spec fn Standards.only_gaps_differ(self, fields: Fields, other: Fields) -> Bool {
  every profile in @profiles {
    every condition in profile.conditions { condition.only_gaps_differ(fields, other) }
  }
}

// Filling a row's gaps can only narrow the possible targets, and never changes a known one.
pub proof fn gaps_choose_nothing(
  standards: Standards,
  check: Check,
  fields: Fields,
  other: Fields,
) {
  require standards.only_gaps_differ(fields, other)

  claim standards.choice(check, fields) is :unknown
    or standards.choice(check, other) == standards.choice(check, fields)
  claim every level: Level {
    if standards.is_within_all(level, check, fields) {
      standards.is_within_all(level, check, other)
    }
  }

  prove every profile in standards.profiles {
    (if settles(profile, check, fields) { settles(profile, check, other) })
      and (if is_candidate(profile, check, other) { is_candidate(profile, check, fields) })
  } by {
    prove every condition in profile.conditions {
      (if condition.is_known(true, fields) {
        condition.is_known(true, other) and not condition.is_known(false, other)
      }) and (if condition.is_known(false, fields) { condition.is_known(false, other) })
    } by {
      conditions.gaps_decide_nothing(condition, true, fields, other)

      // A profile that's ruled out stays so, just as one that applies does.
      conditions.gaps_decide_nothing(condition, false, fields, other)
      conditions.is_never_both(condition, other)
    }
  }
}
