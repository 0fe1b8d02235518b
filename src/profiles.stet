// Reads the profiles, which are a JSON list. Each gives some programs targets of their own.
import json { Json }
import unicode
import ./aliases { Aliases, no_aliases }
import ./checks { Check, Target }
import ./conditions { Condition }
import ./waivers { Id }

pub data Profile { id: Text, conditions: List<Condition>, is_waivable: Bool, targets: Overrides }

// A null is refused as it is in the targets file, and isn't taken for a check that's left out.
pub data Overrides { integrated_loudness: Target?, true_peak: Target?, loudness_range: Target? }
Overrides is Json { null_is_none = false }

pub fn Overrides.of(self, check: Check) -> Target? {
  match check {
    :integrated_loudness => @integrated_loudness
    :true_peak => @true_peak
    :loudness_range => @loudness_range
  }
}

// A profile as the file has it. `targets` is optional so that its absence is refused by the id.
data Entry { id: Id, conditions: List<Text>, is_waivable: Bool = true, targets: Overrides? }
Entry is Json

pub data InvalidProfile { id: Text, problem: Problem }

pub type Problem =
  | repeated_id
  | comma_in_id
  | no_targets
  | no_conditions
  | bad_condition(text: Text, reason: Text)
  | reads_measurement(text: Text, check: Check)

pub InvalidProfile is Shown {
  fn text(self) -> Text {
    reason = match @problem {
      :repeated_id => "an earlier profile has the same id"
      :comma_in_id => "its id has a comma, so it would be named like two profiles"
      :no_targets => "it has no targets"
      :no_conditions =>
        "it has no conditions. To apply it to every program, give it the condition true"
      :bad_condition(text, why) => "condition `{text}`: {why}"
      :reads_measurement(text, check) =>
        "condition `{text}`: it reads {check.name}, and a measurement can't choose a target"
    }

    "profile {@id}: {reason}"
  }
}

// Returns every profile in the order of the file, or fails at the first mistake.
pub fn read(text: Str, aliases: Aliases = no_aliases) -> List<Profile> {
  claim if succeeds { has_unique_ids(result) }
  claim if succeeds {
    every profile in result { ignores_measurements(profile, aliases) }
  }

  // No profile loses a condition, a target or its ban on waivers, and none is left out.
  claim if succeeds {
    any json.decode_strict<List<Entry>>(given) returned entries {
      given == text
        and result.size == entries.size
        and every at, profile in result { is_entry(profile, entries[at]) }
    }
  }

  entries = json.decode_strict<List<Entry>>(text)
  var profiles = List<Profile>(), ids = Set<Text>()
  for entry in entries {
    profile = read_entry(entry, aliases)
    if ids.has(profile.id) {
      fail InvalidProfile { id: profile.id, problem: :repeated_id }
    }

    ids.add(profile.id)
    profiles.push(profile)
  }

  profiles
}

fn read_entry(entry: Entry, aliases: Aliases) -> Profile {
  claim if succeeds {
    is_entry(result, entry) and ignores_measurements(result, aliases)
  }

  id = unicode.trim(entry.id)
  if id.has(',') { fail InvalidProfile { id, problem: :comma_in_id } }
  if entry.conditions.is_empty() { fail InvalidProfile { id, problem: :no_conditions } }
  targets = entry.targets else fail InvalidProfile { id, problem: :no_targets }
  if Check.all.all(check => targets.of(check) is none) {
    fail InvalidProfile { id, problem: :no_targets }
  }

  parsed = entry.conditions.map(condition => read_condition(condition, id, aliases))
  Profile { id, conditions: parsed, is_waivable: entry.is_waivable, targets }
}

fn read_condition(text: Str, id: Str, aliases: Aliases) -> Condition {
  claim if succeeds {
    result.text == text and names_no_measurement(result, aliases)
  }

  condition = conditions.parse(text) catch e {
    fail InvalidProfile { id, problem: :bad_condition(text, e.reason) }
  }

  for check in Check.all {
    if aliases.synonyms(check.name).any(name => condition.reads(name)) {
      fail InvalidProfile { id, problem: :reads_measurement(text, check) }
    }
  }

  condition
}

spec fn is_entry(profile: Profile, entry: Entry) -> Bool {
  profile.id == unicode.trim(entry.id)
    and profile.is_waivable == entry.is_waivable
    and profile.targets == entry.targets
    and (any check: Check { profile.targets.of(check) is not none })
    and profile.conditions.size > 0
    and profile.conditions.map(condition => condition.text) == entry.conditions
}

pub spec fn has_unique_ids(profiles: [Profile]) -> Bool {
  every id: Text { profiles.count(profile => profile.id == id) <= 1 }
}

pub spec fn ignores_measurements(profile: Profile, aliases: Aliases) -> Bool {
  every condition in profile.conditions { names_no_measurement(condition, aliases) }
}

// Whatever the log's headings are, no field of the condition shares a column with a check.
spec fn names_no_measurement(condition: Condition, aliases: Aliases) -> Bool {
  every check: Check, field: Text, heading: Text {
    if aliases.fits(check.name, heading) and aliases.fits(field, heading) {
      not condition.mentions(field)
    }
  }
}
