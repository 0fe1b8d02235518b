import csv
import ./aliases { no_aliases }
import ./checks
import ./formulas { Cells, Column, Formula }

fn answer(condition: Str, cells: [(Str, Str)]) -> Answer {
  var fields = Fields()
  for (field, cell) in cells { fields[field] = cell }
  parse(condition).answer(fields)
}

fn refusal(condition: Str) -> Text {
  _ = parse(condition) catch e { return e.reason }
  "accepted"
}

test "= matches a whole text, and starts_with its beginning" {
  expect answer(`genre = "music"`, [("genre", "music")]) == :met
  expect answer(`genre = "music"`, [("genre", "music quiz")]) == :unmet
  expect answer(`source starts_with "archive"`, [("source", "archive/1974")]) == :met
  expect answer(`source starts_with "archive"`, [("source", "not archive")]) == :unmet
}

test "= minds the case of letters, and starts_with doesn't" {
  expect answer(`genre = "music"`, [("genre", "Music")]) == :unmet
  expect answer(`source starts_with "archive"`, [("source", "ARCHIVE-3")]) == :met
}

test "!= is met by another case or a placeholder, which a list of the wanted values keeps out" {
  genre = each("News", "n/a", "-")
  expect answer(`genre != "news"`, [("genre", genre)]) == :met
  expect answer(`genre in ("news", "drama")`, [("genre", genre)]) == :unmet
}

test "a cell is read as the kind of value that it's compared with" {
  expect answer(`episode = "007"`, [("episode", "7")]) == :unmet
  expect answer(`episode = 7`, [("episode", "007")]) == :met
  expect answer(`title starts_with "19"`, [("title", "1917")]) == :met
  expect answer(`minutes < 10`, [("minutes", "9.5")]) == :met
  expect answer(`10 < minutes`, [("minutes", "9.5")]) == :unmet
  expect answer(`true_peak <= -0.3`, [("true_peak", "-0.3")]) == :met
  expect answer(`true_peak <= -0.3`, [("true_peak", "-0.2")]) == :unmet
  expect answer(`live`, [("live", "TRUE")]) == :met
  expect answer(`live`, [("live", "false")]) == :unmet
  expect answer(`aired <= 2026-12-31`, [("aired", "2026-12-31")]) == :met
  expect answer(`aired <= 2026-12-31`, [("aired", "9999-01-01")]) == :unmet
  expect answer(`aired <= 2026-12-31`, [("aired", "2026-12-31T00:00:01Z")]) == :met
}

test "one field may be read as two kinds" {
  condition = each(`year = "unknown" or year = 1974`, `year in ("unknown", 1974)`)
  expect answer(condition, [("year", each("unknown", "1974"))]) == :met
  expect answer(condition, [("year", "2001")]) == :unmet
  expect answer(condition, []) == :undecided([:missing("year")])
}

test "a missing field decides nothing, even under a negation" {
  condition = each(`genre = "music"`, `genre != "news"`, `not genre = "news"`, `genre not in ("a")`)
  expect answer(condition, [("source", "live")]) == :undecided([:missing("genre")])
}

test "a cell of the wrong kind decides nothing" {
  expect answer(`not year > 1990`, [("year", "70s")])
    == :undecided([:unreadable("year", "70s", :number)])
  expect answer(`not live`, [("live", "no")]) == :undecided([:unreadable("live", "no", :flag)])
  expect answer(`aired < 2027-01-01`, [("aired", "2026-02-30")])
    == :undecided([:unreadable("aired", "2026-02-30", :date)])
}

test "a cell that only resembles a number, a date or a flag decides nothing" {
  number = each("1,995", "19 95", "1995a", "1995-06-30", "1_995", "0x10", "NaN", "-inf", "-", ".")
  expect answer("x < 1990", [("x", number)]) == :undecided([:unreadable("x", number, :number)])
  for date in ["1985", "1985-6-30", "30/06/1985", "0000-00-00", "1985-06-30T18:00:00"] {
    expect answer("x < 1990-01-01", [("x", date)]) == :undecided([:unreadable("x", date, :date)])
  }

  for flag in ["0", "1", "yes", "f", "false?"] {
    expect answer("not x", [("x", flag)]) == :undecided([:unreadable("x", flag, :flag)])
  }
}

test "a condition's other parts can settle it despite a missing field" {
  expect answer(`a = 1 or b = 1`, [("b", "1")]) == :met
  expect answer(`a = 1 and b = 1`, [("b", "2")]) == :unmet
  expect answer(`a = 1 and b = 1`, [("b", "1")]) == :undecided([:missing("a")])
  expect answer(`a = 1 or b = 1`, []) == :undecided([:missing("a"), :missing("b")])
}

test "a column's name may be anything, in backticks" {
  expect answer("`tx.slot name` = 1", [("tx.slot name", "1")]) == :met
}

test "a condition that no program could decide is refused" {
  expect refusal("genre =") == "expected a name or a value at byte 7"
  expect refusal(" ").contains("blank")
  expect refusal(each("genre = music", "1 = 1")).contains("put text in quotes")
  expect refusal("genre != null").contains("null can't be used")
  expect refusal("genre not in ()").contains("is empty")
  expect refusal("source starts_with 19") == "starts_with needs text in quotes"
  expect refusal("series.genre = 1").contains("backticks")
  expect refusal("^genre = 1").contains("^")
  expect refusal(each("`` = 1", "` ` in (1)")) == "a field's name can't be blank"
}

test "of two mistakes in a comparison, the same one is always reported" {
  (condition, reason) = each(
    ("'a' < 'b'", "text can't be used with <"),
    ("` x` < ' a'", "text can't be used with <"),
    ("^x = y", "compare a field with a value"),
    ("^` x` contains 7", "a field can't begin with ^"),
    ("` ` = ' a'", "a field's name can't be blank"),
    ("` x` starts_with ''", "remove the spaces around the field's name"),
    ("` x` like 7", "remove the spaces around the field's name"),
    ("` x` in (null)", "null can only come after = or !="),
    ("x = '2027-06-30 '", "remove the spaces around the text"),
  )

  expect refusal(condition).starts_with(reason)
}

// Places in a condition for a comparison, even where it can't matter.
const frames: List<Text> = ["IT", "not IT", "true or IT", "false and (a or not (IT))"]

test "text is refused on either side of <, <=, > and >=, wherever that is in a condition" {
  (left, right) = each(("x", "'a'"), ("' 7'", "x"), ("x", "''"), (`"x"`, "7"), ("'a'", "'b'"))
  comparison = "{left} {each("<", "<=", ">", ">=")} {right}"
  for frame in frames {
    expect refusal(frame.replace("IT", comparison)).ends_with("a number or a date without quotes")
  }
}

test "an empty text is refused only after starts_with or contains" {
  expect refusal("x not {each("starts_with", "contains")} ''").ends_with("is empty")
  expect answer("x != ''", [("x", "a")]) == :met
  for condition in ["x = ''", "x in ('')", "x like ''", "'' starts_with x", "'' contains x"] {
    expect answer(condition, [("x", "a")]) == :unmet
  }
}

test "a deep condition is either refused or decided" {
  depth = each(0..=101)
  condition = "a = 2 or a = 1 and (".repeat(depth) + "a not in (3, 4)" + ")".repeat(depth)
  if refusal(condition) == "accepted" {
    expect answer(condition, [("a", "1")]) == :met
  } else {
    expect depth > 30 and refusal(condition).contains("nested")
  }
}

table Literal | source: Str            | cell: Str {
  word        | `"a%"`                 | "abc"
  whole       | "7"                    | "7"
  fraction    | "-0.5"                 | "1e999999999999"
  huge        | "99999999999999999999" | "-0.5"
  flag        | "true"                 | "False"
  day         | "0001-01-01"           | "9999-12-31"
  moment      | "2027-01-07T09:00:00Z" | "2027-01-07T10:00:00+01:00"
}

test "whatever is compared, an undecided condition has a field to name" {
  operator = each("=", "!=", "<", ">=", "contains", "starts_with", "not like")
  literal = each(Literal.all)
  condition = "x {operator} {literal.source}"
  if refusal(condition) != "accepted" { return }
  expect answer(condition, [("x", literal.cell)]) is :met | :unmet
  for other in Literal.all {
    expect answer(condition, [("x", other.cell)]) is :met
      | :unmet
      | :undecided([:unreadable("x", _, _)])
  }
}

test "numbers are put in order by their size, or else refused for their quotes" (
  logged: i16,
  written: i16,
) {
  operator = each(formulas.Operator.all)
  quote = each("", "'", `"`)
  (cell, literal) = ("{checks.Level.units(logged)}", "{quote}{checks.Level.units(written)}{quote}")
  (condition, order) = each(
    ("x {operator.symbol} {literal}", Int(logged) - written),
    ("{literal} {operator.symbol} x", Int(written) - logged),
  )

  if refusal(condition) == "accepted" {
    expect answer(condition, [("x", cell)]) == if operator.accepts(order) { :met } else { :unmet }
  } else {
    expect quote != "" and operator is not :equal | :unequal
  }
}

// ## Dates and times

// In order. A zone can move the first and the last out of the years 0 to 9999.
const days: List<Text> = ["0000-01-01", "2027-06-29", "2027-06-30", "2027-07-01", "9999-12-31"]

type Minute = Int where 0 <= it < 1440

data TimeAndZone { minute: Minute, minutes_east: time.Offset }

fn hours_and_minutes(minutes: Int) -> Text {
  "{(minutes / 60).zero_pad(2)}:{(minutes % 60).zero_pad(2)}"
}

fn TimeAndZone.suffix(self) -> Text {
  sign = if @minutes_east < 0 { "-" } else { "+" }
  "T{hours_and_minutes(@minute)}:00{sign}{hours_and_minutes(@minutes_east.abs())}"
}

// Expects each comparison of the two, either way round, to find the cell later by `order`.
fn expect_order(cell: Str, literal: Str, order: Int) {
  for operator in formulas.Operator.all {
    expect answer("x {operator.symbol} {literal}", [("x", cell)])
      == if operator.accepts(order) { :met } else { :unmet }
    expect answer("{literal} {operator.symbol} x", [("x", cell)])
      == if operator.accepts(-order) { :met } else { :unmet }
  }
}

test "a date is compared with the cell's day, whatever time and zone follow" (at: TimeAndZone?) {
  for logged, day in days {
    cell = day + (at.map(known => known.suffix()) else "")
    for written, literal in days { expect_order(cell, literal, logged - written) }
  }
}

test "two times are compared as instants" (logged: TimeAndZone, written: TimeAndZone) {
  order = (logged.minute - logged.minutes_east) - (written.minute - written.minutes_east)
  for day in 1..=3 {
    expect_order(days[day] + logged.suffix(), days[2] + written.suffix(), (day - 2) * 1440 + order)
  }
}

test "a cell with only a date decides no comparison with a time" (written: TimeAndZone) {
  for day in days {
    for operator in formulas.Operator.all {
      expect answer("x {operator.symbol} {days[2]}{written.suffix()}", [("x", day)])
        == :undecided([:unreadable("x", day, :time)])
    }
  }
}

test "a time has its written day in every spelling, and even in a leap second" {
  rest = each("t18:00:00z", " 23:00:00-0500", "T00:00:00.5+14", "T23:59:60Z", "T18:59:60-05:00")
  expect answer("x = 2027-06-30", [("x", "2027-06-30{rest}")]) == :met
}

test "a time that isn't valid, or has no zone, is neither a day nor a time" {
  rest = each("T", "T18:00:00", "T24:00:00Z", "T18:00:60Z", "T18:00:00+24:00", " evening", "0", "é")
  cell = "2027-06-30{rest}"
  expect answer("x = 2027-06-30", [("x", cell)]) == :undecided([:unreadable("x", cell, :date)])
  expect answer("x != 2027-06-30T09:00:00Z", [("x", cell)])
    == :undecided([:unreadable("x", cell, :time)])
}

test "a cell with only a date can still settle a condition by its day" {
  condition = "x < 2027-06-30 or x < 2027-06-30T18:00:00Z"
  expect answer(condition, [("x", "2027-06-29")]) == :met
  expect answer(condition, [("x", "2027-06-30")])
    == :undecided([:unreadable("x", "2027-06-30", :time)])
}

// ## Texts that would waive too much

// Expects `=`, `!=` and `in` to refuse the text if it's a date or a time without its quotes, and
// otherwise to compare it as it is.
fn expect_no_date_as_text(text: Str) {
  bare = answer("x = {text}", [("x", "?")]) catch _ { Answer.unmet }
  for form in ["x = IT", "IT = x", "not x != IT", "not IT != x", "x in ('a', IT, 7)"] {
    comparison = form.replace("IT", "'{text}'")
    if bare is :undecided([:unreadable(_, _, :date | :time)]) {
      for frame in frames {
        expect refusal(frame.replace("IT", comparison)).ends_with("Write it without quotes")
      }
    } else {
      expect answer(comparison, [("x", text)]) == :met
    }
  }

  for operator in ["starts_with", "contains", "like"] {
    expect answer("x {operator} '{text}'", [("x", text)]) == :met
  }
}

test "no date or time is compared as text" (at: TimeAndZone?) {
  for day in days + ["2027-02-29", "2028-02-29", "2027-6-30", "20270630"] {
    expect_no_date_as_text(day + (at.map(known => known.suffix()) else ""))
  }
}

test "no spelling of a time is compared as text, and what only resembles one is still text" {
  day = each("2027-06-30", "2027-02-30", "9999-12-31")
  hour = each("T18:00:00", "t18:00:00.5", " 18:00:00", "T18:00", "T24:00:00", "T23:59:60", "-b")
  expect_no_date_as_text(day + hour + each("", "Z", "z", "-05:00", "+0530", "+14", "+24:00"))
}

// ## Conditions that are copied from a log

type Piece = letter | digit | space | tab | no_break_space

fn spell(pieces: [Piece]) -> Text {
  pieces.map(piece => ["a", "7", " ", "\t", "\u{a0}"][Int(piece)]).join("")
}

// Answers the condition for a log that has this one cell in the column `name`.
fn answer_in_log(condition: Str, name: Str, cell: Str) -> Answer {
  var writer = csv.Writer.for_programs(',')
  writer.write_row(["program", "integrated_loudness", "true_peak", "loudness_range", name])
  writer.write_row(["P", "0", "0", "0", cell])
  parse(condition).answer(log.read(writer.take_text(), no_aliases)[0].fields)
}

// Each is true of a cell that has the text, with `before` and `after` around it.
table Echo | source: Str             | before: Str | after: Str {
  equal    | "NAME = TEXT"           | ""          | ""
  reversed | "TEXT = NAME"           | ""          | ""
  among    | "NAME in (TEXT)"        | ""          | ""
  pattern  | "NAME like TEXT"        | ""          | ""
  prefix   | "NAME starts_with TEXT" | ""          | "z"
  inside   | "NAME contains TEXT"    | "z"         | "z"
}

test "a condition that's copied from a row is met by it, or is refused for a stray space" (
  before: List<Piece>,
  after: List<Piece>,
) {
  echo = each(Echo.all)
  word = "{spell(before)}x{spell(after)}"
  (name, text) = each((word, "x"), ("x", word))
  condition = echo.source.replace("NAME", "`{name}`").replace("TEXT", "'{text}'")
  cell = "{echo.before}{text}{echo.after}"
  if refusal(condition) == "accepted" {
    expect answer_in_log(condition, name, cell) == :met
    expect answer_in_log("not {condition}", name, cell) == :unmet
  } else {
    expect unicode.trim(name) != name or unicode.trim(cell) != cell
  }
}

test "no search for part of a text finds it in every cell" (pieces: List<Piece>) {
  (operator, quote) = (each("starts_with", "contains"), each("'", `"`))
  search = "x {operator} {quote}{spell(pieces)}{quote}"
  if refusal(search) == "accepted" {
    expect answer(search, [("x", "z")]) == :unmet
  } else if pieces.is_empty() {
    for frame in frames {
      expect refusal(frame.replace("IT", search)) == "the text after {operator} is empty"
    }
  } else {
    expect operator == "starts_with" and pieces[0] is :space | :tab | :no_break_space
  }
}

// ## Drawn conditions

fn answer_formula(formula: Formula, cells: Cells) -> Answer {
  var fields = Fields()
  for column in Column.all {
    if cells.text(column) != "" { fields[column.name] = cells.text(column) }
  }

  parse(formula.source()).answer(fields)
}

fn gap_of(lack: formulas.Lack) -> Gap {
  match lack {
    :missing(column) => :missing(column.name)
    :unreadable(column, cell, expected) => {
      kind = Kind.all.first_where(kind => kind.description == expected) else panic("no such kind")
      :unreadable(column.name, cell, kind)
    }
  }
}

fn model_answer(formula: Formula, cells: Cells) -> Answer {
  match formula.truth(cells) {
    :yes => :met
    :no => :unmet
    :unknown => :undecided(formula.lacking(cells).map(gap_of))
  }
}

// The rows in which every column has the same rank, or is blank, or is garbled.
fn uniform_rows() -> List<Cells> {
  cells: List<formulas.Cell> = [:value(0), :value(1), :value(2), :blank, :garbled]
  cells.map(cell => Cells { by_column: [cell; 4] })
}

test "every comparison of every kind matches the model" {
  (column, operator, rank) = (each(Column.all), each(formulas.Operator.all), each(0..3))
  formula = each(Formula.compare(column, operator, rank), :compare_reversed(rank, operator, column))
  for cells in uniform_rows() {
    expect answer_formula(formula, cells) == model_answer(formula, cells)
  }
}

test "a condition's answer and its gaps match the model" (formula: Formula, rows: List<Cells>) {
  for cells in rows + uniform_rows() {
    expect answer_formula(formula, cells) == model_answer(formula, cells)
  }
}

test "a condition gets the same answer by either of a column's names" (
  formula: Formula,
  cells: Cells,
  is_respelled: [Bool; 4],
) {
  var text = "program,integrated_loudness,true_peak,loudness_range", row = "P,0,0,0"
  var options = List<(Text, Text)>(), source = formula.source()
  for at, column in Column.all {
    heading = column.name.upper_ascii()
    text += ",{heading}"
    row += ",{cells.text(column)}"
    options.push((column.name, heading))
    if is_respelled[at] { source = source.replace(column.name, heading) }
  }

  fields = log.read("{text}\n{row}", aliases.read(options))[0].fields
  expect match (parse(source).answer(fields), formula.truth(cells)) {
    (:met, :yes) | (:unmet, :no) | (:undecided(_), :unknown) => true
    else => false
  }
}

test "an answer stands whatever the missing or unreadable cells held" (
  formula: Formula,
  cells: Cells,
  fillers: List<Cells>,
) {
  given = answer_formula(formula, cells)
  if given is :undecided(_) { return }

  // A garbled cell isn't a gap to a condition that reads it as text.
  if formula.source().contains("n/a") and cells.by_column.has(:garbled) { return }
  for filler in fillers + uniform_rows() {
    expect answer_formula(formula, cells.filled_from(filler)) == given
  }
}

// A drawn condition has only two parts to a group, and parentheses around each.
test "every part of a long group counts" {
  place = each(0..6)
  is_there = each(true, false)
  cell = "{if is_there { place } else { 6 }}"
  numbers = ["0", "1", "2", "3", "4", "5"]
  any_is = numbers.map(number => "x = {number}").join(" or ")
  none_is = numbers.map(number => "x != {number}").join(" and ")
  for condition in [any_is, "x in ({numbers.join(", ")})", "not ({none_is})"] {
    expect answer(condition, [("x", cell)]) == if is_there { :met } else { :unmet }
  }

  for condition in [none_is, "x not in ({numbers.join(", ")})", "not ({any_is})"] {
    expect answer(condition, [("x", cell)]) == if is_there { :unmet } else { :met }
  }
}

test "not binds tighter than and, and that tighter than or" {
  (a, b, c) = (each(true, false), each(true, false), each(true, false))
  expect answer("a or not b and c", [("a", "{a}"), ("b", "{b}"), ("c", "{c}")])
    == if a or ((not b) and c) { :met } else { :unmet }
}
