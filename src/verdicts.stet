// Decides each program's verdict: which checks fail, and which of those failures are waived.
import ./checks { Check, Level, Measurement, is_in_range }
import ./conditions { Condition, Gap }
import ./entries { EntryKind, Label }
import ./log { Fields, Program }
import ./profiles { Profile }
import ./standards { Choice, Standards, a_known_target_decides, gaps_choose_nothing }
import ./waivers { Waiver, has_unique_ids }

// A condition that couldn't be decided, and the waiver or the profile that has it.
pub data Note { owner: Label, condition: Text, gaps: List<Gap> }

pub type Outcome = waived(by: List<Text>) | to_fix(notes: List<Note>) | no_waiver_allowed

pub data Failure { check: Check, measured: Measurement, choice: Choice, outcome: Outcome }

// `profiles` has the id of each one that gave a check its target.
pub data Verdict { program: Text, profiles: List<Text>, failures: List<Failure> }

pub type Status = pass | waived | fix

pub fn judge(program: Program, standards: Standards, waivers: [Waiver]) -> Verdict {
  claim result.program == program.id

  // Every failing check is listed exactly once, and no passing check is.
  claim every check: Check {
    result.failures.count(failure => failure.check == check)
      == if passes(check, program, standards) { 0 } else { 1 }
  }

  claim every failure in result.failures {
    failure.measured == program.measurements.of(failure.check)
      and failure.choice == standards.choice(failure.check, program.fields)
      and is_due(failure.outcome, failure.check, program, standards, waivers)
  }

  claim result.profiles
    == standards.profiles
      .filter(profile => is_under(profile.id, program, standards))
      .map(profile => profile.id)

  // The harm to avoid: a program that's too loud, too quiet or clipped is cleared to air, though no
  // supervisor agreed to that. So just the programs with nothing left to fix escape the mark FIX.
  claim (result.status() is not :fix) == is_cleared(program, standards, waivers)

  var failures = List<Failure>(), profile_ids = List<Text>()
  for check in Check.all {
    measured = program.measurements.of(check)
    choice = standards.choose(check, program.fields)
    if choice is :profile(id, _, _) { profile_ids.push(id) }
    outcome = judge_check(check, choice, program, standards, waivers) else continue
    failures.push(Failure { check, measured, choice, outcome })
  }

  Verdict { program: program.id, profiles: standards.in_file_order(profile_ids), failures }
}

// Returns none if the check passes.
fn judge_check(
  check: Check,
  choice: Choice,
  program: Program,
  standards: Standards,
  waivers: [Waiver],
) -> Outcome? {
  proved require choice == standards.choice(check, program.fields)
  claim (result is none) == passes(check, program, standards)
  claim if result is some(outcome) { is_due(outcome, check, program, standards, waivers) }

  :level(level) = program.measurements.of(check) else return :to_fix([])
  match choice {
    :house(target) | :profile(_, target, _) if target.allows(level) => none
    :house(_) | :profile(_, _, true) => apply_waivers(check, program.fields, waivers)
    :profile(_, _, false) => :no_waiver_allowed
    :unknown if standards.allows(level, check, program.fields) => none
    :unknown => :to_fix(notes_on_profiles(check, program.fields, standards))
  }
}

spec fn is_due(
  outcome: Outcome,
  check: Check,
  program: Program,
  standards: Standards,
  waivers: [Waiver],
) -> Bool {
  if not is_measured(check, program) { return outcome is :to_fix([]) }
  match standards.choice(check, program.fields) {
    :house(_) | :profile(_, _, true) => is_fair(outcome, check, program.fields, waivers)
    :profile(_, _, false) => outcome is :no_waiver_allowed
    :unknown => outcome is :to_fix(notes)
      and are_notes_on(notes, standards.in_question(check, program.fields), program.fields)
  }
}

spec fn passes(check: Check, program: Program, standards: Standards) -> Bool {
  measured = program.measurements
  measurement = match check {
    :integrated_loudness => measured.integrated_loudness
    :true_peak => measured.true_peak
    :loudness_range => measured.loudness_range
  }

  measurement is :level(level) and standards.is_within_all(level, check, program.fields)
}

spec fn is_measured(check: Check, program: Program) -> Bool {
  program.measurements.of(check) is :level(_)
}

spec fn is_under(id: Text, program: Program, standards: Standards) -> Bool {
  any check: Check {
    standards.choice(check, program.fields) is :profile(chosen, _, _) and chosen == id
  }
}

spec fn may_be_waived(check: Check, program: Program, standards: Standards) -> Bool {
  is_measured(check, program)
    and standards.choice(check, program.fields) is :house(_) | :profile(_, _, true)
}

// Whether the program has nothing left to fix.
pub spec fn is_cleared(program: Program, standards: Standards, waivers: [Waiver]) -> Bool {
  every check: Check {
    passes(check, program, standards)
      or (may_be_waived(check, program, standards)
        and any waiver in waivers { entitles(waiver, check, program.fields) })
  }
}

spec fn entitles(waiver: Waiver, check: Check, fields: Fields) -> Bool {
  waiver.checks.has(check)
    and every condition in waiver.conditions { condition.is_known(true, fields) }
}

// A waived failure cites just the waivers that entitle it, in their order, and there's at least
// one. A failure to fix has no such waiver, and one note for each open question, in order.
spec fn is_fair(outcome: Outcome, check: Check, fields: Fields, waivers: [Waiver]) -> Bool {
  match outcome {
    :waived(ids) => ids.size > 0 and ids == earned(check, fields, waivers)
    :to_fix(notes) => earned(check, fields, waivers).size == 0
      and notes.map(note => (note.owner.id, note.condition))
        == waivers.flat_map(waiver => open_questions(waiver, check, fields))
      and every note in notes {
        any waiver in waivers {
          names_gaps(note, :waiver, waiver.id, waiver.conditions, fields)
        }
      }
    :no_waiver_allowed => false
  }
}

// One note for each undecided condition of these profiles, in order, and no others.
spec fn are_notes_on(notes: [Note], open: [Profile], fields: Fields) -> Bool {
  notes.map(note => (note.owner.id, note.condition))
      == open.flat_map(profile => undecided(profile.id, profile.conditions, fields))
    and every note in notes {
      any profile in open {
        names_gaps(note, :profile, profile.id, profile.conditions, fields)
      }
    }
}

spec fn earned(check: Check, fields: Fields, waivers: [Waiver]) -> List<Text> {
  waivers.filter(waiver => entitles(waiver, check, fields)).map(waiver => waiver.id)
}

spec fn open_questions(waiver: Waiver, check: Check, fields: Fields) -> List<(Text, Text)> {
  if waiver.checks.has(check) { undecided(waiver.id, waiver.conditions, fields) } else { [] }
}

// The id with the text of each undecided condition.
spec fn undecided(id: Text, conditions: [Condition], fields: Fields) -> List<(Text, Text)> {
  conditions
    .filter(
      condition => not condition.is_known(true, fields) and not condition.is_known(false, fields)
    )
    .map(condition => (id, condition.text))
}

spec fn names_gaps(
  note: Note,
  kind: EntryKind,
  id: Text,
  conditions: [Condition],
  fields: Fields,
) -> Bool {
  note.owner.kind == kind and note.owner.id == id and any condition in conditions {
    note.condition == condition.text and condition.lacks(note.gaps, fields)
  }
}

fn apply_waivers(check: Check, fields: Fields, waivers: [Waiver]) -> Outcome {
  claim is_fair(result, check, fields, waivers)

  ids = waivers.filter_map(waiver => if applies(waiver, check, fields) {
    copy waiver.id
  } else {
    none
  })

  if not ids.is_empty() { return :waived(ids) }
  var notes = List<Note>()
  for waiver in waivers {
    if waiver.checks.has(check) {
      notes += notes_on(:waiver, waiver.id, waiver.conditions, fields)
    }
  }

  :to_fix(notes)
}

fn applies(waiver: Waiver, check: Check, fields: Fields) -> Bool {
  claim result == entitles(waiver, check, fields)

  waiver.checks.has(check) and waiver.conditions.all(condition => condition.answer(fields) is :met)
}

fn notes_on_profiles(check: Check, fields: Fields, standards: Standards) -> List<Note> {
  claim are_notes_on(result, standards.in_question(check, fields), fields)

  var notes = List<Note>()
  for profile in standards.open_profiles(check, fields) {
    notes += notes_on(:profile, profile.id, profile.conditions, fields)
  }

  notes
}

fn notes_on(kind: EntryKind, id: Str, conditions: [Condition], fields: Fields) -> List<Note> {
  claim result.map(note => (note.owner.id, note.condition)) == undecided(id, conditions, fields)
  claim every note in result { names_gaps(note, kind, id, conditions, fields) }

  conditions.filter_map(condition => {
    :undecided(gaps) = condition.answer(fields) else return none
    Note { owner: Label { kind, id }, condition: condition.text, gaps }
  })
}

pub fn Verdict.status(self) -> Status {
  claim (result is :pass) == @failures.is_empty()
  claim (result is :fix) == any failure in @failures { failure.outcome is not :waived(_) }

  if @failures.is_empty() { return :pass }
  if @failures.any(failure => failure.outcome is not :waived(_)) { :fix } else { :waived }
}

// The harm to avoid: a program that meets every target is held up, whatever the waivers say.
pub proof fn good_programs_pass(program: Program, standards: Standards, waivers: [Waiver]) {
  claim if judge(program, standards, waivers) returns verdict {
    if every check: Check { passes(check, program, standards) } { verdict.status() is :pass }
  }
}

// The harm to avoid: a program airs though nobody knows how loud it is, because its measurement is
// absent or is a meter's placeholder, such as -999. `log.read` claims `agrees_with_fields`.
pub proof fn nothing_airs_unmeasured(
  program: Program,
  standards: Standards,
  waivers: [Waiver],
  check: Check,
) {
  claim if judge(program, standards, waivers) returns verdict {
    if not is_measured(check, program)
        or (log.agrees_with_fields(program) and not has_level_in_range(check, program.fields)) {
      verdict.status() is :fix and any failure in verdict.failures {
        failure.check == check and failure.outcome is :to_fix([])
      }
    }
  }
}

spec fn has_level_in_range(check: Check, fields: Fields) -> Bool {
  fields.get(check.name) is some(cell)
    and Level.read(cell) is some(level)
    and is_in_range(level, check)
}

// The harm to avoid: a program is let off because its row is blank or garbled. So whatever those
// cells should have held, each waiver that's cited would still be earned.
pub proof fn gaps_earn_no_waiver(
  program: Program,
  standards: Standards,
  waivers: [Waiver],
  corrected: Fields,
) {
  claim if judge(program, standards, waivers) returns verdict {
    every failure in verdict.failures {
      if failure.outcome is :waived(ids) {
        every id in ids {
          any waiver in waivers {
            waiver.id == id
              and entitles(waiver, failure.check, program.fields)
              and if only_gaps_differ(waiver, program.fields, corrected) {
                entitles(waiver, failure.check, corrected)
              }
          }
        }
      }
    }
  }

  prove every waiver in waivers {
    every condition in waiver.conditions {
      if condition.is_known(true, program.fields)
          and condition.only_gaps_differ(program.fields, corrected) {
        condition.is_known(true, corrected)
      }
    }
  } by {
    conditions.gaps_decide_nothing(condition, true, program.fields, corrected)
  }
}

// Whether `other` has each cell of `fields` that this waiver can read.
spec fn only_gaps_differ(waiver: Waiver, fields: Fields, other: Fields) -> Bool {
  every condition in waiver.conditions { condition.only_gaps_differ(fields, other) }
}

// The harm to avoid: a program gets through under the wrong target because its row is blank or
// garbled. So with those cells corrected, a check that passed still does, and a waived one has the
// same target.
pub proof fn gaps_earn_no_target(
  program: Program,
  standards: Standards,
  waivers: [Waiver],
  corrected: Program,
  check: Check,
) {
  require corrected.measurements.of(check) == program.measurements.of(check)
  require standards.only_gaps_differ(program.fields, corrected.fields)

  claim if judge(program, standards, waivers) returns given
      and judge(corrected, standards, waivers) returns real {
    (if real.failures.any(failure => failure.check == check) {
      given.failures.any(failure => failure.check == check)
    })
      and every failure in given.failures {
        if failure.check == check and failure.outcome is :waived(_) {
          any same in real.failures { same.check == check and same.choice == failure.choice }
        }
      }
  }

  gaps_choose_nothing(standards, check, program.fields, corrected.fields)
  if program.measurements.of(check) is :level(level) {
    a_known_target_decides(standards, level, check, program.fields)
    a_known_target_decides(standards, level, check, corrected.fields)
  }
}

// The harm to avoid: a delivery that allows no exceptions gets one, whether it's known to be that
// delivery or only may be.
pub proof fn no_ban_is_waived(program: Program, standards: Standards, waivers: [Waiver], at: Size) {
  require at < standards.profiles.size and not standards.profiles[at].is_waivable

  claim if judge(program, standards, waivers) returns verdict {
    every failure in verdict.failures {
      if standards.is_possible(at, failure.check, program.fields) {
        failure.outcome is not :waived(_) and verdict.status() is :fix
      }
    }
  }
}

// A citation leads to one waiver, and is made once, since `waivers.read` refuses a repeated id.
pub proof fn no_waiver_is_cited_twice(program: Program, standards: Standards, waivers: [Waiver]) {
  require has_unique_ids(waivers)

  claim if judge(program, standards, waivers) returns verdict {
    every failure in verdict.failures {
      if failure.outcome is :waived(ids) {
        every id in ids { ids.count_of(id) == 1 }
      }
    }
  }

  prove every check: Check, id: Text { earned(check, program.fields, waivers).count_of(id) <= 1 }
}
