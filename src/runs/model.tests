// A model of a whole run, and the files for the rows, waivers and profiles that a test draws. It's
// written from the spec, and calls none of the program's code.
import server/scenarios { CommandResult }
import ../formulas { Cells, Column, Formula }
import ../samples { json_list, profile_json, waiver_json }
import ./harness { check_names }

pub type Genre = music | sport | blank
pub type Year = old | recent | garbled | blank

// How far a measurement is from its target in tenths. The tolerance is 2.
type Offset = Int where -3 <= it <= 3

// What the meter may write in place of a measurement.
table Fault | cell: Str {
  blank     | ""
  silent    | "-inf"
  too_fine  | "-0.95"
  too_low   | "-999"
  too_high  | "150.1"
}

pub data Row { offsets: [Offset; 3], faults: [Fault?; 3], genre: Genre, year: Year, cells: Cells }

pub fn Row.measured(self) -> Row { Row { ..self, faults: [none; 3] } }

pub fn Row.without(self, column: Column) -> Row {
  var row = self
  row.cells.by_column[Int(column)] = :blank
  row
}

table Preset   | text: Str {
  music        | "genre = 'music'"
  not_sport    | "genre != 'sport'"
  old          | "year < 1990"
  music_or_old | "genre starts_with 'mus' or not year >= 1990"
  hot          | "true_peak > -1.0"
}

type Rule = preset(Preset) | drawn(Formula)

pub data DrawnWaiver { covers: [Bool; 3], first: Rule, second: Rule? }

const target_tenths = [-230, -10, 100]
const units: List<Text> = ["LUFS", "dBTP", "LU"]

fn tenths(n: Int) -> Text {
  "{if n < 0 { "-" } else { "" }}{n.abs() / 10}.{n.abs() % 10}"
}

fn DrawnWaiver.rules(self) -> List<Rule> {
  if @second is some(second) { [@first, second] } else { [@first] }
}

fn Rule.text(self) -> Text {
  match self {
    :preset(preset) => preset.text
    :drawn(formula) => formula.source()
  }
}

// Returns whether the row meets the rule, or none and what's lacking.
fn Rule.test(self, row: Row) -> (Bool?, Text) {
  match self {
    :preset(preset) => preset.test(row)
    :drawn(formula) => match formula.truth(row.cells) {
      :yes => (true, "")
      :no => (false, "")
      :unknown => (none, formula.lacking(row.cells).map(describe_lack).join("; "))
    }
  }
}

fn describe_lack(lack: formulas.Lack) -> Text {
  match lack {
    :missing(column) => "{column.name} is missing"
    :unreadable(column, cell, expected) => "{column.name} is \"{cell}\", which isn't {expected}"
  }
}

fn Preset.test(self, row: Row) -> (Bool?, Text) {
  no_year = if row.year is :blank {
    "year is missing"
  } else {
    `year is "70s", which isn't a number`
  }

  match self {
    :music | :not_sport if row.genre is :blank => (none, "genre is missing")
    :music | :not_sport => (row.genre is :music, "")
    :old if row.year is :blank | :garbled => (none, no_year)
    :old => (row.year is :old, "")
    :hot => match row.faults[1] {
      none => (row.offsets[1] > 0, "")
      some(:blank) => (none, "true_peak is missing")
      some(:silent) => (none, `true_peak is "-inf", which isn't a number`)
      some(:too_fine | :too_high) => (true, "")
      some(:too_low) => (false, "")
    }
    :music_or_old => match (row.genre, row.year) {
      (:music, _) | (_, :old) => (true, "")
      (:sport, :recent) => (false, "")
      (:sport, _) => (none, no_year)
      (:blank, :recent) => (none, "genre is missing")
      (:blank, _) => (none, "genre is missing; {no_year}")
    }
  }
}

// A target, by its distance in tenths from the house's, which is `Aim {}`.
data Aim { shift: Offset = 0, tolerance: Slack = 2, is_ceiling: Bool = false }
type Slack = Int where 0 <= it <= 4

fn Aim.accepts(self, offset: Int) -> Bool {
  (offset - @shift).abs() <= @tolerance or (@is_ceiling and offset < @shift)
}

fn Aim.text(self, check: Int) -> Text {
  (word, sign) = if @is_ceiling { ("ceiling", "+") } else { ("target", "+/-") }
  "{word} {tenths(target_tenths[check] + @shift)} {sign} {tenths(@tolerance)}"
}

pub data DrawnProfile { aims: [Aim?; 3], first: Rule, second: Rule?, is_waivable: Bool }

// A profile can't read a measurement, so it has another rule in place of that one.
fn DrawnProfile.rules(self) -> List<Rule> {
  drawn: List<Rule> = if @second is some(second) { [@first, second] } else { [@first] }
  drawn.map(rule => if rule is :preset(:hot) { Rule.preset(:old) } else { rule })
}

fn DrawnProfile.applies(self, row: Row) -> Bool { @rules().all(rule => rule.test(row).0 == true) }

// ## The report

// Returns what's said of a failing check, after its measurement.
fn model_outcome(row: Row, check: Int, waivers: [DrawnWaiver]) -> Text {
  var cited = List<Text>(), notes = ""
  for number, waiver in waivers {
    if not waiver.covers[check] { continue }
    if waiver.rules().all(rule => rule.test(row).0 == true) { cited.push("W{number}") }
    for rule in waiver.rules() {
      (none, lacking) = rule.test(row) else continue
      notes += "    note: waiver W{number} can't decide `{rule.text()}`: {lacking}\n"
    }
  }

  if cited.is_empty() { "to fix\n{notes}" } else { "waived by {cited.join(", ")}\n" }
}

// The numbers of the profiles that give the check a target, and aren't ruled out.
fn candidates(row: Row, check: Int, profiles: [DrawnProfile]) -> List<Int> {
  var numbers = List<Int>()
  for number, profile in profiles {
    is_ruled_out = profile.rules().any(rule => rule.test(row).0 == false)
    if profile.aims[check] is not none and not is_ruled_out { numbers.push(number) }
  }

  numbers
}

// Returns what's said of a measured check after its unit, or none if it passes.
fn model_failure(row: Row, check: Int, waivers: [DrawnWaiver], profiles: [DrawnProfile]) -> Text? {
  offset = row.offsets[check]
  numbers = candidates(row, check, profiles)
  sure = numbers.find_where(number => profiles[number].applies(row))
  possible = if sure is some(at) { numbers[..at + 1] } else { numbers[..] }
  var aims = possible.filter_map(number => profiles[number].aims[check])
  if sure is none { aims.push(Aim {}) }
  if aims.all(aim => aim.accepts(offset)) { return none }

  if numbers.is_empty() {
    return "({aims[0].text(check)}): {model_outcome(row, check, waivers)}"
  }

  if sure == 0 {
    return "(D{numbers[0]} {aims[0].text(check)}): "
      + if profiles[numbers[0]].is_waivable {
        model_outcome(row, check, waivers)
      } else {
        "to fix, no waiver allowed\n"
      }
  }

  var text = "(target unknown): to fix\n"
  for number in possible {
    for rule in profiles[number].rules() {
      (none, lacking) = rule.test(row) else continue
      text += "    note: profile D{number} can't decide `{rule.text()}`: {lacking}\n"
    }
  }

  text
}

// Returns what follows the status on the program's line.
fn model_under(row: Row, profiles: [DrawnProfile]) -> Text {
  var named = List<Text>()
  for number, profile in profiles {
    is_first = [0, 1, 2].any(check => candidates(row, check, profiles).first() == number)
    if is_first and profile.applies(row) { named.push("D{number}") }
  }

  if named.is_empty() { "" } else { " under {named.join(", ")}" }
}

pub fn expected_run(
  rows: [Row],
  waivers: [DrawnWaiver],
  profiles: [DrawnProfile],
) -> CommandResult {
  var stdout = "", passed = 0, waived = 0, to_fix = 0
  for number, row in rows {
    var lines = ""
    for check, offset in row.offsets {
      if row.faults[check] is some(fault) {
        lines += "  {check_names[check]} is " + match fault {
          :blank => "missing: to fix\n"
          :silent | :too_fine => "\"{fault.cell}\", which isn't a number in tenths: to fix\n"
          :too_low | :too_high => "\"{fault.cell}\", which is out of range: to fix\n"
        }

        continue
      }

      failure = model_failure(row, check, waivers, profiles) else continue
      level = tenths(target_tenths[check] + offset)
      lines += "  {check_names[check]} {level} {units[check]} {failure}"
    }

    under = model_under(row, profiles)
    if lines.is_empty() {
      passed += 1
      stdout += "P{number}: PASS{under}\n"
    } else if lines.contains("to fix") {
      to_fix += 1
      stdout += "P{number}: FIX{under}\n{lines}"
    } else {
      waived += 1
      stdout += "P{number}: WAIVED{under}\n{lines}"
    }
  }

  stdout += "{rows.size} program{if rows.size == 1 { "" } else { "s" }}: "
  stdout += "{passed} passed, {waived} waived, {to_fix} to fix\n"
  CommandResult { exit_code: if to_fix > 0 { 1 } else { 0 }, stdout }
}

// ## The files

pub fn log_file(rows: [Row]) -> Text {
  var text = "genre,program,{check_names.join(",")},title,minutes,aired,live,year\n"
  for number, row in rows {
    text += "{if row.genre is :blank { "" } else { row.genre.name }},P{number},"
    for check, offset in row.offsets {
      text += match row.faults[check] {
        some(fault) => "{fault.cell},"
        none => "{tenths(target_tenths[check] + offset)},"
      }
    }

    for column in Column.all { text += "{row.cells.text(column)}," }
    text += match row.year {
      :old => "1989\n"
      :recent => "1990\n"
      :garbled => "70s\n"
      :blank => "\n"
    }
  }

  text
}

pub fn waivers_file(waivers: [DrawnWaiver]) -> Text {
  var entries = List<Text>()
  for number, waiver in waivers {
    var covered = List<Text>()
    for check, name in check_names {
      if waiver.covers[check] { covered.push(name) }
    }

    if covered.is_empty() { continue }
    entries.push(waiver_json("W{number}", covered, waiver.rules().map(rule => rule.text())))
  }

  json_list(entries)
}

pub fn profiles_file(profiles: [DrawnProfile]) -> Text {
  var entries = List<Text>()
  for number, profile in profiles {
    var targets = List<Text>()
    for check, name in check_names {
      aim = profile.aims[check] else continue
      members = [
        "\"target\":{tenths(target_tenths[check] + aim.shift)}",
        "\"tolerance\":{tenths(aim.tolerance)}",
        "\"is_ceiling\":{aim.is_ceiling}",
      ]

      targets.push("\"{name}\":\{{members.join(",")}}")
    }

    if targets.is_empty() { continue }
    conditions = profile.rules().map(rule => rule.text())
    entries.push(profile_json("D{number}", conditions, targets, profile.is_waivable))
  }

  json_list(entries)
}

pub const model_targets = `
  {
    "integrated_loudness": {"target": -23.0, "tolerance": 0.2},
    "true_peak": {"target": -1.0, "tolerance": 0.2},
    "loudness_range": {"target": 10.0, "tolerance": 0.2}
  }
  `
