// Words the verdicts for the people who read them.
import printf
import ./checks { Target }
import ./conditions { Gap }
import ./standards { Choice }
import ./verdicts { Failure, Note, Status, Verdict }

table status_word(status: Status) -> Str {
  :pass   => "PASS"
  :waived => "WAIVED"
  :fix    => "FIX"
}

// One line for the program, one below it for each failure, and one below that for each note.
pub fn describe(verdict: Verdict) -> Text {
  under = if verdict.profiles.is_empty() { "" } else { " under {verdict.profiles.join(", ")}" }
  var text = line("{verdict.program}: {status_word(verdict.status())}{under}")
  for failure in verdict.failures {
    text += line("  {describe_failure(failure)}")
    if failure.outcome is :to_fix(notes) {
      for note in notes { text += line("    note: {describe_note(note)}") }
    }
  }

  text
}

// A line break in an id or a cell mustn't start a line that could pass for a verdict.
fn line(text: Str) -> Text { "{printf.replace_control_chars(text)}\n" }

fn describe_failure(failure: Failure) -> Text {
  outcome = match failure.outcome {
    :waived(ids) => "waived by {ids.join(", ")}"
    :to_fix(_) => "to fix"
    :no_waiver_allowed => "to fix, no waiver allowed"
  }

  measured = match failure.measured {
    :level(level) => "{level} {failure.check.unit} ({describe_choice(failure.choice)})"
    :missing => "is missing"
    :unreadable(cell) => "is \"{cell}\", which isn't a number in tenths"
    :out_of_range(cell) => "is \"{cell}\", which is out of range"
  }

  "{failure.check.name} {measured}: {outcome}"
}

fn describe_choice(choice: Choice) -> Text {
  match choice {
    :house(target) => describe_target(target)
    :profile(id, target, _) => "{id} {describe_target(target)}"
    :unknown => "target unknown"
  }
}

fn describe_target(chosen: Target) -> Text {
  if chosen.is_ceiling {
    "ceiling {chosen.target} + {chosen.tolerance}"
  } else {
    "target {chosen.target} +/- {chosen.tolerance}"
  }
}

fn describe_note(note: Note) -> Text {
  gaps = note.gaps.map(describe_gap).join("; ")
  "{note.owner.kind.name} {note.owner.id} can't decide `{note.condition}`: {gaps}"
}

fn describe_gap(gap: Gap) -> Text {
  match gap {
    :missing(field) => "{field} is missing"
    :unreadable(field, cell, expected) =>
      "{field} is \"{cell}\", which isn't {expected.description}"
  }
}

pub fn summarize(statuses: [Status]) -> Text {
  passed = statuses.count(status => status is :pass).with_commas()
  waived = statuses.count(status => status is :waived).with_commas()
  to_fix = statuses.count(status => status is :fix).with_commas()
  programs = statuses.size.with_noun("program", "programs")
  "{programs}: {passed} passed, {waived} waived, {to_fix} to fix\n"
}
