// The rules on an id and its conditions, which are the same for a waiver and a profile.
//
// Each rule is a step of its own, since the two readers take them in different orders, among rules
// of their own. That order decides which of two mistakes is reported.
import unicode
import ./checks { Check }
import ./conditions { Condition }

pub type EntryKind = waiver | profile

// An id as the file has it.
pub type Id = Text where not unicode.trim(it).is_empty(), "can't be blank"

// Which waiver or profile is meant. One of each may have the same id.
pub data Label { kind: EntryKind, id: Text }

pub data InvalidEntry { label: Label, problem: Problem }

pub type Problem =
  | repeated_id
  | comma_in_id
  | no_conditions
  | bad_condition(text: Text, reason: Text)
  | no_checks   // Only a waiver has this problem.
  | no_targets  // Only a profile has these two.
  | reads_measurement(text: Text, check: Check)

pub InvalidEntry is Shown {
  fn text(self) -> Text {
    kind = @label.kind.name
    (listed, use_on) = match @label.kind {
      :waiver => ("cited", "waive")
      :profile => ("named", "apply it to")
    }

    reason = match @problem {
      :repeated_id => "an earlier {kind} has the same id"
      :comma_in_id => "its id has a comma, so it would be {listed} like two {kind}s"
      :no_conditions =>
        "it has no conditions. To {use_on} every program, give it the condition true"
      :bad_condition(text, why) => "condition `{text}`: {why}"
      :no_checks => "it covers no checks"
      :no_targets => "it has no targets"
      :reads_measurement(text, check) =>
        "condition `{text}`: it reads {check.name}, and a measurement can't choose a target"
    }

    "{kind} {@label.id}: {reason}"
  }
}

// Drops the spaces around the id. It can't have a comma, since commas separate ids in the report.
pub fn read_label(kind: EntryKind, id: Id) -> Label {
  label = Label { kind, id: unicode.trim(id) }
  if label.id.has(',') { fail InvalidEntry { label, problem: :comma_in_id } }
  label
}

// Adds the id to those of the file's earlier entries, unless it's one of them.
pub fn add_id(label: Label, edit ids: Set<Text>) {
  if not ids.add(label.id) { fail InvalidEntry { label, problem: :repeated_id } }
}

// Every program would meet all of an empty list, which is too much to grant by accident.
pub fn require_conditions(label: Label, texts: [Text]) {
  if texts.is_empty() { fail InvalidEntry { label, problem: :no_conditions } }
}

pub fn read_condition(label: Label, text: Str) -> Condition {
  claim if succeeds { result.text == text }

  conditions.parse(text) catch e {
    fail InvalidEntry { label, problem: :bad_condition(text, e.reason) }
  }
}
