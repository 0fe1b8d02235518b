// Writes waivers and profiles as their files have them, for the tests of several modules.
import json

pub fn json_list(entries: [Text]) -> Text { "[{entries.join(",")}]" }

pub fn waiver_json(id: Str, checks: List<Text>, conditions: List<Text>) -> Text {
  covered = "\"checks\":{json.encode(checks)}"
  "\{\"id\":{json.quote(id)},{covered},\"conditions\":{json.encode(conditions)}}"
}

// Each of `targets` is a check's name and its target, as in `"true_peak": {…}`.
pub fn profile_json(
  id: Str,
  conditions: List<Text>,
  targets: [Str],
  is_waivable: Bool? = none,
) -> Text {
  ban = if is_waivable is some(flag) { "\"is_waivable\":{flag}," } else { "" }
  rest = "{ban}\"targets\":\{{targets.join(",")}}"
  "\{\"id\":{json.quote(id)},\"conditions\":{json.encode(conditions)},{rest}}"
}
