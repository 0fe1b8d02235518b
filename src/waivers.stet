// Reads the supervisors' waivers, which are a JSON list.
import json { Json }
import unicode
import ./checks { Check }
import ./conditions { Condition }

pub data Waiver { id: Text, checks: List<Check>, conditions: List<Condition> }

// A waiver as the file has it.
data Entry { id: Id, checks: List<Check>, conditions: List<Text> }
Entry is Json

pub type Id = Text where not unicode.trim(it).is_empty(), "can't be blank"

pub data InvalidWaiver { id: Text, problem: Problem }

pub type Problem =
  | repeated_id
  | comma_in_id
  | no_checks
  | no_conditions
  | bad_condition(text: Text, reason: Text)

pub InvalidWaiver is Shown {
  fn text(self) -> Text {
    reason = match @problem {
      :repeated_id => "an earlier waiver has the same id"
      :comma_in_id => "its id has a comma, so it would be cited like two waivers"
      :no_checks => "it covers no checks"
      :no_conditions => "it has no conditions. To waive every program, give it the condition true"
      :bad_condition(text, why) => "condition `{text}`: {why}"
    }

    "waiver {@id}: {reason}"
  }
}

// Returns every waiver in the order of the file, or fails at the first mistake. Unknown names are
// refused, since one may be a restriction that its author expects to apply.
pub fn read(text: Str) -> List<Waiver> {
  claim if succeeds { has_unique_ids(result) }

  // No waiver loses a condition or gains a check on its way in, and none is left out.
  claim if succeeds {
    any json.decode_strict<List<Entry>>(given) returned entries {
      given == text
        and result.size == entries.size
        and every at, waiver in result { is_entry(waiver, entries[at]) }
    }
  }

  entries = json.decode_strict<List<Entry>>(text)
  var waivers = List<Waiver>(), ids = Set<Text>()
  for at, entry in entries {
    invariant waivers.size == at
      and every done, waiver in waivers { is_entry(waiver, entries[done]) }
    invariant every id: Text { waivers.count(waiver => waiver.id == id) == Int(ids.has(id)) }

    id = unicode.trim(entry.id)
    if ids.has(id) { fail InvalidWaiver { id, problem: :repeated_id } }
    if id.has(',') { fail InvalidWaiver { id, problem: :comma_in_id } }
    if entry.checks.is_empty() { fail InvalidWaiver { id, problem: :no_checks } }

    // Every program would meet all of an empty list, which is too much to grant by accident.
    if entry.conditions.is_empty() { fail InvalidWaiver { id, problem: :no_conditions } }

    ids.add(id)
    parsed = entry.conditions.map(condition => read_condition(condition, id))
    waivers.push(Waiver { id, checks: entry.checks, conditions: parsed })
  }

  waivers
}

spec fn is_entry(waiver: Waiver, entry: Entry) -> Bool {
  waiver.id == unicode.trim(entry.id)
    and waiver.checks == entry.checks
    and waiver.conditions.size > 0
    and waiver.conditions.map(condition => condition.text) == entry.conditions
}

pub spec fn has_unique_ids(waivers: [Waiver]) -> Bool {
  every id: Text { waivers.count(waiver => waiver.id == id) <= 1 }
}

fn read_condition(text: Str, id: Str) -> Condition {
  claim if succeeds { result.text == text }

  conditions.parse(text) catch e {
    fail InvalidWaiver { id, problem: :bad_condition(text, e.reason) }
  }
}
