// Decides each program's verdict: which checks fail, and which of those failures are waived.
import ./checks { Check, Measurement, Target, Targets, is_within }
import ./conditions { Gap }
import ./log { Fields, Program }
import ./waivers { Waiver, has_unique_ids }

// A condition that couldn't be decided, in a waiver that covers the failing check.
pub data Note { waiver: Text, condition: Text, gaps: List<Gap> }

pub type Outcome = waived(by: List<Text>) | to_fix(notes: List<Note>)

pub data Failure { check: Check, measured: Measurement, target: Target, outcome: Outcome }

pub data Verdict { program: Text, failures: List<Failure> }

pub type Status = pass | waived | fix

pub fn judge(program: Program, targets: Targets, waivers: [Waiver]) -> Verdict {
  claim result.program == program.id

  // Every failing check is listed exactly once, and no passing check is.
  claim every check: Check {
    result.failures.count(failure => failure.check == check)
      == if passes(check, program, targets) { 0 } else { 1 }
  }

  claim every failure in result.failures {
    failure.measured == program.measurements.of(failure.check)
      and failure.target == targets.of(failure.check)
      and if is_measured(failure.check, program) {
        is_fair(failure.outcome, failure.check, program.fields, waivers)
      } else {
        failure.outcome is :to_fix([])
      }
  }

  // Only a program with nothing left to fix escapes the mark FIX, and each of those does.
  claim (result.status() is not :fix) == is_cleared(program, targets, waivers)

  var failures = List<Failure>()
  for check in Check.all {
    measured = program.measurements.of(check)
    target = targets.of(check)
    outcome: Outcome = match measured {
      :level(level) if target.allows(level) => continue
      :level(_) => decide(check, program.fields, waivers)
      :missing | :unreadable(_) => :to_fix([])
    }

    failures.push(Failure { check, measured, target, outcome })
  }

  Verdict { program: program.id, failures }
}

spec fn passes(check: Check, program: Program, targets: Targets) -> Bool {
  measured = program.measurements
  (measurement, house) = match check {
    :integrated_loudness => (measured.integrated_loudness, targets.integrated_loudness)
    :true_peak => (measured.true_peak, targets.true_peak)
    :loudness_range => (measured.loudness_range, targets.loudness_range)
  }

  measurement is :level(level) and is_within(level, house)
}

spec fn is_measured(check: Check, program: Program) -> Bool {
  program.measurements.of(check) is :level(_)
}

// Whether the program has nothing left to fix.
pub spec fn is_cleared(program: Program, targets: Targets, waivers: [Waiver]) -> Bool {
  every check: Check {
    passes(check, program, targets)
      or (is_measured(check, program)
        and any waiver in waivers { entitles(waiver, check, program.fields) })
  }
}

spec fn entitles(waiver: Waiver, check: Check, fields: Fields) -> Bool {
  waiver.checks.has(check)
    and every condition in waiver.conditions { condition.is_known(true, fields) }
}

// A waived failure cites just the waivers that entitle it, in their order, and there's at least
// one. A failure to fix has no such waiver, and one note for each open question, in order.
spec fn is_fair(outcome: Outcome, check: Check, fields: Fields, waivers: [Waiver]) -> Bool {
  match outcome {
    :waived(ids) => ids.size > 0 and ids == earned(check, fields, waivers)
    :to_fix(notes) => earned(check, fields, waivers).size == 0
      and notes.map(note => (note.waiver, note.condition))
        == waivers.flat_map(waiver => open_questions(waiver, check, fields))
      and every note in notes {
        any waiver in waivers { names_gaps(note, waiver, fields) }
      }
  }
}

spec fn earned(check: Check, fields: Fields, waivers: [Waiver]) -> List<Text> {
  waivers.filter(waiver => entitles(waiver, check, fields)).map(waiver => waiver.id)
}

// The waiver's id with the text of each of its undecided conditions, if it covers the check.
spec fn open_questions(waiver: Waiver, check: Check, fields: Fields) -> List<(Text, Text)> {
  if not waiver.checks.has(check) { return [] }
  waiver.conditions
    .filter(
      condition => not condition.is_known(true, fields) and not condition.is_known(false, fields)
    )
    .map(condition => (waiver.id, condition.text))
}

spec fn names_gaps(note: Note, waiver: Waiver, fields: Fields) -> Bool {
  note.waiver == waiver.id and any condition in waiver.conditions {
    note.condition == condition.text and condition.lacks(note.gaps, fields)
  }
}

fn decide(check: Check, fields: Fields, waivers: [Waiver]) -> Outcome {
  claim is_fair(result, check, fields, waivers)

  ids = waivers.filter_map(waiver => if applies(waiver, check, fields) {
    copy waiver.id
  } else {
    none
  })

  if not ids.is_empty() { return :waived(ids) }
  var notes = List<Note>()
  for waiver in waivers { notes += notes_on(waiver, check, fields) }
  :to_fix(notes)
}

fn applies(waiver: Waiver, check: Check, fields: Fields) -> Bool {
  claim result == entitles(waiver, check, fields)

  waiver.checks.has(check) and waiver.conditions.all(condition => condition.answer(fields) is :met)
}

fn notes_on(waiver: Waiver, check: Check, fields: Fields) -> List<Note> {
  claim result.map(note => (note.waiver, note.condition)) == open_questions(waiver, check, fields)
  claim every note in result { names_gaps(note, waiver, fields) }

  if not waiver.checks.has(check) { return [] }
  waiver.conditions.filter_map(condition => {
    :undecided(gaps) = condition.answer(fields) else return none
    Note { waiver: waiver.id, condition: condition.text, gaps }
  })
}

pub fn Verdict.status(self) -> Status {
  claim (result is :pass) == @failures.is_empty()
  claim (result is :fix) == any failure in @failures { failure.outcome is not :waived(_) }

  if @failures.is_empty() { return :pass }
  if @failures.any(failure => failure.outcome is :to_fix(_)) { :fix } else { :waived }
}

// The harm to avoid: a program that's too loud, too quiet or clipped is cleared to air, though no
// supervisor agreed to that.
pub proof fn nothing_airs_unapproved(
  program: Program,
  targets: Targets,
  waivers: [Waiver],
  check: Check,
) {
  claim if judge(program, targets, waivers) returns verdict {
    verdict.status() is :fix
      or passes(check, program, targets)
      or any waiver in waivers { entitles(waiver, check, program.fields) }
  }
}

// The opposite harm: a program that meets every target is held up, whatever the waivers say.
pub proof fn good_programs_pass(program: Program, targets: Targets, waivers: [Waiver]) {
  claim if judge(program, targets, waivers) returns verdict {
    if every check: Check { passes(check, program, targets) } { verdict.status() is :pass }
  }
}

// The harm to avoid: a program airs though nobody knows how loud it is.
pub proof fn nothing_airs_unmeasured(
  program: Program,
  targets: Targets,
  waivers: [Waiver],
  check: Check,
) {
  claim if judge(program, targets, waivers) returns verdict {
    if not is_measured(check, program) {
      verdict.status() is :fix and any failure in verdict.failures {
        failure.check == check and failure.outcome is :to_fix([])
      }
    }
  }
}

// The harm to avoid: a program is let off because its row is blank or garbled. So whatever those
// cells should have held, each waiver that's cited would still be earned.
pub proof fn gaps_earn_no_waiver(
  program: Program,
  targets: Targets,
  waivers: [Waiver],
  corrected: Fields,
) {
  claim if judge(program, targets, waivers) returns verdict {
    every failure in verdict.failures {
      if failure.outcome is :waived(ids) {
        every id in ids {
          any waiver in waivers {
            waiver.id == id
              and entitles(waiver, failure.check, program.fields)
              and if only_gaps_differ(waiver, program.fields, corrected) {
                entitles(waiver, failure.check, corrected)
              }
          }
        }
      }
    }
  }

  prove every waiver in waivers {
    every condition in waiver.conditions {
      if condition.is_known(true, program.fields)
          and condition.only_gaps_differ(program.fields, corrected) {
        condition.is_known(true, corrected)
      }
    }
  } by {
    conditions.gaps_decide_nothing(condition, true, program.fields, corrected)
  }
}

// Whether `other` has each cell of `fields` that this waiver can read.
spec fn only_gaps_differ(waiver: Waiver, fields: Fields, other: Fields) -> Bool {
  every condition in waiver.conditions { condition.only_gaps_differ(fields, other) }
}

// A citation leads to one waiver, and is made once, since `waivers.read` refuses a repeated id.
pub proof fn no_waiver_is_cited_twice(program: Program, targets: Targets, waivers: [Waiver]) {
  require has_unique_ids(waivers)

  claim if judge(program, targets, waivers) returns verdict {
    every failure in verdict.failures {
      if failure.outcome is :waived(ids) {
        every id in ids { ids.count_of(id) == 1 }
      }
    }
  }

  prove every check: Check, id: Text { earned(check, program.fields, waivers).count_of(id) <= 1 }
}
