// Reads the profiles, which are a JSON list. Each gives some programs targets of their own.
import json { Json }
import unicode
import ./aliases { Aliases }
import ./checks { Check, Target }
import ./conditions { Condition }
import ./entries { Id, InvalidEntry, Label }

pub data Profile { id: Text, conditions: List<Condition>, is_waivable: Bool, targets: Overrides }

// A null is refused as it is in the targets file, and isn't taken for a check that's left out.
pub data Overrides { integrated_loudness: Target?, true_peak: Target?, loudness_range: Target? }
Overrides is Json { null_is_none = false }

pub fn Overrides.of(self, check: Check) -> Target? {
  match check {
    :integrated_loudness => @integrated_loudness
    :true_peak => @true_peak
    :loudness_range => @loudness_range
  }
}

// A profile as the file has it. `targets` is optional so that its absence is refused by the id.
data Entry { id: Id, conditions: List<Text>, is_waivable: Bool = true, targets: Overrides? }
Entry is Json

// Returns every profile in the order of the file, or fails at the first mistake.
pub fn read(text: Str, aliases: Aliases) -> List<Profile> {
  claim if succeeds { has_unique_ids(result) }
  claim if succeeds {
    every profile in result { ignores_measurements(profile, aliases) }
  }

  // No profile loses a condition, a target or its ban on waivers, and none is left out.
  claim if succeeds {
    any json.decode_strict<List<Entry>>(given) returned written {
      given == text
        and result.size == written.size
        and every at, profile in result { is_entry(profile, written[at]) }
    }
  }

  written = json.decode_strict<List<Entry>>(text)
  var profiles = List<Profile>(), ids = Set<Text>()
  for entry in written {
    // This isn't needed, but without it the proof takes a long search.
    invariant every id: Text {
      profiles.count(profile => profile.id == id) == Int(ids.has(id))
    }

    label = entries.read_label(:profile, entry.id)
    profiles.push(read_entry(label, entry, aliases))
    entries.add_id(label, edit ids)
  }

  profiles
}

fn read_entry(label: Label, entry: Entry, aliases: Aliases) -> Profile {
  proved require label.id == unicode.trim(entry.id)
  claim if succeeds {
    is_entry(result, entry) and ignores_measurements(result, aliases)
  }

  entries.require_conditions(label, entry.conditions)
  targets = entry.targets else fail InvalidEntry { label, problem: :no_targets }
  if Check.all.all(check => targets.of(check) is none) {
    fail InvalidEntry { label, problem: :no_targets }
  }

  parsed = entry.conditions.map(condition => read_target_condition(label, condition, aliases))
  Profile { id: label.id, conditions: parsed, is_waivable: entry.is_waivable, targets }
}

// A condition that chooses a target has one more rule than a waiver's: it can't read a measurement.
fn read_target_condition(label: Label, text: Str, aliases: Aliases) -> Condition {
  claim if succeeds {
    result.text == text and names_no_measurement(result, aliases)
  }

  condition = entries.read_condition(label, text)
  for check in Check.all {
    if aliases.names_for(check.name).any(name => condition.reads(name)) {
      fail InvalidEntry { label, problem: :reads_measurement(text, check) }
    }
  }

  condition
}

spec fn is_entry(profile: Profile, entry: Entry) -> Bool {
  profile.id == unicode.trim(entry.id)
    and profile.is_waivable == entry.is_waivable
    and profile.targets == entry.targets
    and (any check: Check { profile.targets.of(check) is not none })
    and profile.conditions.size > 0
    and profile.conditions.map(condition => condition.text) == entry.conditions
}

pub spec fn has_unique_ids(profiles: [Profile]) -> Bool {
  every id: Text { profiles.count(profile => profile.id == id) <= 1 }
}

pub spec fn ignores_measurements(profile: Profile, aliases: Aliases) -> Bool {
  every condition in profile.conditions { names_no_measurement(condition, aliases) }
}

// Whatever the log's headings are, no field of the condition shares a column with a check.
spec fn names_no_measurement(condition: Condition, aliases: Aliases) -> Bool {
  every check: Check, field: Text, heading: Text {
    if aliases.fits(check.name, heading) and aliases.fits(field, heading) {
      not condition.mentions(field)
    }
  }
}
