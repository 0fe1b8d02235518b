// Reads the supervisors' waivers, which are a JSON list.
import json { Json }
import unicode
import ./checks { Check }
import ./conditions { Condition }
import ./entries { Id, InvalidEntry }

pub data Waiver { id: Text, checks: List<Check>, conditions: List<Condition> }

// A waiver as the file has it.
data Entry { id: Id, checks: List<Check>, conditions: List<Text> }
Entry is Json

// Returns every waiver in the order of the file, or fails at the first mistake. Unknown names are
// refused, since one may be a restriction that its author expects to apply.
pub fn read(text: Str) -> List<Waiver> {
  claim if succeeds { has_unique_ids(result) }

  // No waiver loses a condition or gains a check on its way in, and none is left out.
  claim if succeeds {
    any json.decode_strict<List<Entry>>(given) returned written {
      given == text
        and result.size == written.size
        and every at, waiver in result { is_entry(waiver, written[at]) }
    }
  }

  written = json.decode_strict<List<Entry>>(text)
  var waivers = List<Waiver>(), ids = Set<Text>()
  for at, entry in written {
    invariant waivers.size == at
      and every done, waiver in waivers { is_entry(waiver, written[done]) }
    invariant every id: Text { waivers.count(waiver => waiver.id == id) == Int(ids.has(id)) }

    label = entries.read_label(:waiver, entry.id)
    entries.add_id(label, edit ids)
    if entry.checks.is_empty() { fail InvalidEntry { label, problem: :no_checks } }
    entries.require_conditions(label, entry.conditions)
    parsed = entry.conditions.map(condition => entries.read_condition(label, condition))
    waivers.push(Waiver { id: label.id, checks: entry.checks, conditions: parsed })
  }

  waivers
}

spec fn is_entry(waiver: Waiver, entry: Entry) -> Bool {
  waiver.id == unicode.trim(entry.id)
    and waiver.checks == entry.checks
    and waiver.conditions.size > 0
    and waiver.conditions.map(condition => condition.text) == entry.conditions
}

pub spec fn has_unique_ids(waivers: [Waiver]) -> Bool {
  every id: Text { waivers.count(waiver => waiver.id == id) <= 1 }
}
