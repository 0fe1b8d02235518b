// The conditions of waivers and profiles, such as `genre = "music"`, and whether a program meets
// one.
//
// The log's cells have no types, so each is read as the kind of value that it's compared with. The
// cell 1917 is then text in `title = "1917"`, and a number in `year < 1990`.
import decimal
import filters { Comparison, Filter, Name, Operand, Value }
import time
import unicode
import ./aliases { Aliases }
import ./log { Fields }

const date_size = "YYYY-MM-DD".size

pub table Kind | description: Str {
  text         | "text"
  number       | "a number"
  date         | "a date or a time"
  time         | "a time"
  flag         | "true or false"
}

// A comparison of one field with a value. The cell is read as `kind`, and `filter` compares it.
type Test { field: Text, kind: Kind, filter: Filter }
  claim is_comparison_of(@kind, @filter)

// `filters` can join tests too, but a proof can't follow it through a condition of any depth.
type Clause = test(Test) | all_of(List<Clause>) | any_of(List<Clause>) | none_of(List<Clause>)

pub type Condition { pub readonly text: Text, clause: Clause }

// What a condition needs to know about a program, and the log doesn't say.
pub type Gap = missing(field: Text) | unreadable(field: Text, cell: Text, expected: Kind)

pub type Answer = met | unmet | undecided(List<Gap>)

pub data InvalidCondition { reason: Text }

// Beyond bad syntax, this refuses a condition that no program's fields could decide, or whose text
// is plainly a slip.
pub fn parse(text: Str) -> Condition {
  claim if succeeds {
    result.text == text and any filters.parse(given, _) returned parsed {
      given == text and result.clause.says(parsed)
    }
  }

  parsed = filters.parse(text) catch e { fail InvalidCondition { reason: e.public_message() } }
  Condition { text, clause: bind(parsed) }
}

// Gives each comparison its field and the kind of value to read from it.
fn bind(filter: Filter) -> Clause {
  claim if succeeds { result.says(filter) }

  match filter {
    :all_of(parts) => :all_of(parts.map(bind))
    :any_of(parts) => :any_of(parts.map(bind))
    :none_of(parts) => :none_of(parts.map(bind))
    :compare(left, comparison, right) => :test(bind_comparison(left, comparison, right))
    :one_of(_, []) => fail InvalidCondition { reason: "the list after `in` is empty" }
    :one_of(operand, values) =>
      :any_of(values.map(value => Clause.test(bind_comparison(operand, :equal, :value(value)))))
    :is_null(_) => fail null_comparison()
    :exists(name, _) => fail InvalidCondition {
      reason: "{name.text} has no parts. If a column's name has a dot, put it in backticks",
    }
  }
}

// `:equal` also stands for `!=` and `in`. The parser gives `a != b` as `not a = b`, and `bind`
// makes an `=` of each value in a list.
fn bind_comparison(left: Operand, comparison: Comparison, right: Operand) -> Test {
  claim if succeeds { result.says(left, comparison, right) }

  // The order of these decides which of two mistakes is reported.
  check_ordering(left, comparison, right)
  (name, value) = field_and_value(left, right)
  kind = kind_of(value) else fail null_comparison()
  check_field(name)
  is_value_last = left is :field(_)
  check_value(value, comparison, is_value_last)

  filter: Filter = if is_value_last {
    :compare(left, comparison, :value(value))
  } else {
    :compare(:value(value), comparison, right)
  }

  Test { field: name.text, kind, filter }
}

// Text can't be put in order, since as text "-2.0" comes after "-1.0".
fn check_ordering(left: Operand, comparison: Comparison, right: Operand) {
  if comparison is :less | :at_most | :greater | :at_least
      and (left is :value(:text(_)) or right is :value(:text(_))) {
    fail InvalidCondition {
      reason: "text can't be used with <, <=, > or >=. Write a number or a date without quotes",
    }
  }
}

// Takes the two sides in either order.
fn field_and_value(left: Operand, right: Operand) -> (Name, Value) {
  match (left, right) {
    // A number's cell is read as a decimal, and two of those can always be compared.
    (:field(name), :value(:int(whole))) | (:value(:int(whole)), :field(name)) =>
      (name, :decimal(decimal.Unbounded.of_int(whole)))
    (:field(name), :value(value)) | (:value(value), :field(name)) => (name, value)
    else => fail InvalidCondition { reason: "compare a field with a value, and put text in quotes" }
  }
}

// Refuses a name that no column could have.
fn check_field(name: Name) {
  if name.levels_up > 0 {
    fail InvalidCondition { reason: "a field can't begin with ^" }
  }

  // The log skips a column with no heading, and a note would have no field to name.
  if unicode.trim(name.text).is_empty() {
    fail InvalidCondition { reason: "a field's name can't be blank" }
  }

  if unicode.trim(name.text) != name.text {
    fail InvalidCondition {
      reason: "remove the spaces around the field's name, since a column's are dropped",
    }
  }
}

// Refuses a value that the comparison can't take, or a text that's plainly a slip.
fn check_value(value: Value, comparison: Comparison, is_value_last: Bool) {
  :text(text) = value else {
    if comparison is :contains | :starts_with | :like {
      fail InvalidCondition { reason: "{comparison.name} needs text in quotes" }
    }

    return
  }

  if has_stray_space(text, comparison) {
    fail InvalidCondition {
      reason: "remove the spaces around the text, since a cell's are dropped",
    }
  }

  // As text, a day is unequal to every time on that day.
  if comparison is :equal and spells_date_or_time(text) {
    fail InvalidCondition { reason: "{text} would be compared as text. Write it without quotes" }
  }

  // Every cell would match it.
  if comparison is :contains | :starts_with and is_value_last and text.is_empty() {
    fail InvalidCondition { reason: "the text after {comparison.name} is empty" }
  }
}

// Whether the text has a space where the cell begins or ends. No cell has one there, so
// `genre != "news "` would be met by every program, even one that's logged as "news ".
fn has_stray_space(text: Str, comparison: Comparison) -> Bool {
  match comparison {
    :contains => false
    :starts_with => text.chars.first() is some(first) and first.is_space()
    :equal | :less | :at_most | :greater | :at_least | :like => unicode.trim(text) != text
  }
}

// Whether a condition could have the text without its quotes, as a date or a time. A cell may have
// a space in place of the T, but a condition may not.
fn spells_date_or_time(text: Str) -> Bool { written_day(text) is not none and not text.has(' ') }

fn null_comparison() -> InvalidCondition {
  InvalidCondition { reason: "null can't be used, since a missing field decides nothing" }
}

fn kind_of(value: Value) -> Kind? {
  match value {
    :text(_) => :text
    :decimal(_) => :number
    :date(_) => :date
    :time(_) => :time
    :bool(_) => :flag
    :null | :int(_) | :float(_) => none  // An int is made a decimal, and the parser has no floats.
  }
}

fn Kind.read(self, cell: Str) -> Value? {
  claim if result is some(value) { kind_of(value) == self }
  claim if self is :text { result is some(:text(text)) and text == cell }

  match self {
    :text => :text(cell)
    :number => :decimal(try decimal.Unbounded.read(cell))
    :date => :date(try written_day(cell))
    :time => :time(try time.parse(cell))
    :flag => match cell.lower_ascii() {
      "true" => :bool(true)
      "false" => :bool(false)
      else => none
    }
  }
}

// Returns the day that a date or a time begins with, which needn't be its day in UTC.
fn written_day(cell: Str) -> time.Date? {
  day = try time.Date.parse(cell.bytes.first_items(date_size))
  if cell.size > date_size {
    // A time late on 9999-12-31 is valid, though its zone can make it too large to hold.
    _ = time.Timestamp.parse(cell) catch e {
      return if e is :too_large { day } else { none }
    }
  }

  day
}

// A missing field has to be none and not null, or `genre != "news"` would be true of it.
fn Test.decide(self, fields: Fields) -> Bool? {
  claim (result is not none) == @can_read(fields)
  claim result == @meaning(fields)

  @filter.evaluate(_ => @kind.read(try fields.get(@field)), (_, _) => none)
}

fn Test.gap(self, fields: Fields) -> Gap? {
  cell = fields.get(@field) else return :missing(@field)
  if @kind.read(cell) is none { :unreadable(@field, cell, @kind) } else { none }
}

// A gap leaves a clause undecided unless its other parts settle it, as a true side of an `or` does.
fn Clause.decide(self, fields: Fields) -> Bool? {
  claim (result == true) == @is_known(true, fields)
  claim (result == false) == @is_known(false, fields)

  match self {
    :test(test) => test.decide(fields)
    :all_of(parts) => not try has_part(parts, false, fields)
    :any_of(parts) => has_part(parts, true, fields)
    :none_of(parts) => not try has_part(parts, true, fields)
  }
}

// Returns whether some part comes out as `wanted`, or none if only an undecided one might.
fn has_part(parts: [Clause], wanted: Bool, fields: Fields) -> Bool? {
  claim (result == true) == any part in parts { part.is_known(wanted, fields) }
  claim (result == false) == every part in parts { part.is_known(not wanted, fields) }

  var has_undecided = false
  for part in parts {
    decision = part.decide(fields)
    if decision == wanted { return true }
    if decision is none { has_undecided = true }
  }

  if has_undecided { none } else { false }
}

fn Clause.add_gaps(self, fields: Fields, edit gaps: Set<Gap>) {
  claim every gap: Gap {
    gaps.has(gap) == ((old gaps).has(gap) or @has_gap(gap, fields))
  }

  claim if gaps.is_empty() { (old gaps).is_empty() and @is_decided(fields) }

  match self {
    :test(test) => if test.gap(fields) is some(gap) { gaps.put(gap) }
    :all_of(parts) | :any_of(parts) | :none_of(parts) => for at, part in parts {
      invariant if gaps.is_empty() {
        (old gaps).is_empty() and every done in parts[..at] { done.is_decided(fields) }
      }

      part.add_gaps(fields, edit gaps)
    }
  }
}

pub fn Condition.answer(self, fields: Fields) -> Answer {
  claim (result is :met) == @is_known(true, fields)
  claim (result is :unmet) == @is_known(false, fields)
  claim if result is :undecided(gaps) { @lacks(gaps, fields) }

  // Nobody is sent to look for a field that's there and can be read.
  claim if result is :undecided(gaps) {
    every gap in gaps { is_real(gap, fields) }
  }

  if @clause.decide(fields) is some(is_met) {
    return if is_met { :met } else { :unmet }
  }

  var gaps = Set<Gap>()
  @clause.add_gaps(fields, edit gaps)
  :undecided(gaps.into_list())
}

// Whether any of its comparisons is of this field, even one that can't change the answer.
pub fn Condition.reads(self, field: Str) -> Bool {
  claim result == @mentions(field)

  @clause.reads(field)
}

fn Clause.reads(self, field: Str) -> Bool {
  claim result == @mentions(field)

  match self {
    :test(test) => test.field == field
    :all_of(parts) | :any_of(parts) | :none_of(parts) => parts.any(part => part.reads(field))
  }
}

// ## What a condition means

pub spec fn Condition.mentions(self, field: Str) -> Bool { @clause.mentions(field) }

spec fn Clause.mentions(self, field: Str) -> Bool {
  match self {
    :test(test) => test.field == field
    :all_of(parts) | :any_of(parts) | :none_of(parts) => any part in parts { part.mentions(field) }
  }
}

// Whether the clause has the filter's comparisons, all of them, and joined in the same way.
spec fn Clause.says(self, filter: Filter) -> Bool {
  match (self, filter) {
    (:test(test), :compare(left, comparison, right)) => test.says(left, comparison, right)
    (:all_of(parts), :all_of(written))
      | (:any_of(parts), :any_of(written))
      | (:none_of(parts), :none_of(written)) => parts.size == written.size
        and every at, part in parts { part.says(written[at]) }
    (:any_of(parts), :one_of(operand, values)) => parts.size == values.size
      and every at, part in parts {
        part is :test(test) and test.says(operand, :equal, :value(values[at]))
      }
    else => false
  }
}

spec fn Test.says(self, left: Operand, comparison: Comparison, right: Operand) -> Bool {
  @filter is :compare(own_left, own_comparison, own_right)
    and own_comparison == comparison
    and @has_side(own_left, left)
    and @has_side(own_right, right)
}

spec fn Test.has_side(self, own: Operand, written: Operand) -> Bool {
  match written {
    :field(name) => own is :field(_) and @field == name.text
    :value(:int(whole)) =>
      own is :value(:decimal(number)) and number == decimal.Unbounded.of_int(whole)
    :value(_) => identical(own, written)
  }
}

// One side is a field, and the other is a value of this kind that the comparison can take.
spec fn is_comparison_of(kind: Kind, filter: Filter) -> Bool {
  match filter {
    :compare(:field(_), comparison, :value(value))
      | :compare(:value(value), comparison, :field(_)) => kind_of(value) == kind
        and match comparison {
          :equal => true
          :less | :at_most | :greater | :at_least => kind is not :text
          :contains | :starts_with | :like => kind is :text
        }
    else => false
  }
}

spec fn Test.value(self) -> Value? {
  match @filter {
    :compare(:value(value), _, _) | :compare(_, _, :value(value)) => value
    else => none
  }
}

spec fn Test.can_read(self, fields: Fields) -> Bool {
  fields.get(@field) is some(cell) and @kind.read(cell) is not none
}

spec fn Test.meaning(self, fields: Fields) -> Bool? {
  cell = try fields.get(@field)
  value = try @kind.read(cell)
  filters.meaning(@filter, _ => some(value), (_, _) => none)
}

// Whether the cells that can be read show the clause to be `truth`.
spec fn Clause.is_known(self, truth: Bool, fields: Fields) -> Bool {
  match self {
    :test(test) => test.meaning(fields) == truth
    :all_of(parts) if truth => every part in parts { part.is_known(true, fields) }
    :all_of(parts) => any part in parts { part.is_known(false, fields) }
    :any_of(parts) if truth => any part in parts { part.is_known(true, fields) }
    :any_of(parts) => every part in parts { part.is_known(false, fields) }
    :none_of(parts) if truth => every part in parts { part.is_known(false, fields) }
    :none_of(parts) => any part in parts { part.is_known(true, fields) }
  }
}

spec fn Clause.is_decided(self, fields: Fields) -> Bool {
  @is_known(true, fields) or @is_known(false, fields)
}

pub spec fn Condition.is_known(self, truth: Bool, fields: Fields) -> Bool {
  @clause.is_known(truth, fields)
}

// Whether the row is as the gap says: it has no such field, or has that cell, which can't be read.
spec fn is_real(gap: Gap, fields: Fields) -> Bool {
  match gap {
    :missing(field) => not fields.has(field)
    :unreadable(field, cell, expected) => fields.get(field) == cell and expected.read(cell) is none
  }
}

// Whether the gap is real, and in a field that the clause reads.
spec fn Clause.has_gap(self, gap: Gap, fields: Fields) -> Bool {
  claim if result { is_real(gap, fields) }

  match self {
    :test(test) => is_real(gap, fields) and match gap {
      :missing(field) => field == test.field
      :unreadable(field, _, expected) => field == test.field and expected == test.kind
    }
    :all_of(parts) | :any_of(parts) | :none_of(parts) => any part in parts {
      part.has_gap(gap, fields)
    }
  }
}

// Whether `gaps` has each of the condition's gaps once, and nothing else, and isn't empty.
pub spec fn Condition.lacks(self, gaps: [Gap], fields: Fields) -> Bool {
  gaps.size > 0
    and has_no_repeats(gaps)
    and every gap: Gap { gaps.has(gap) == @clause.has_gap(gap, fields) }
}

spec fn has_no_repeats(gaps: [Gap]) -> Bool {
  every gap in gaps { gaps.count_of(gap) == 1 }
}

// Whether the cell is a date, alone or with a valid time and zone.
spec fn is_dated(cell: [u8]) -> Bool {
  time.parsed_date(cell) is not none or time.parsed_timestamp(cell) is not none
}

// Whether the test has a date, and the same day is written in its cell of each row.
spec fn Test.sees_same_day(self, fields: Fields, other: Fields) -> Bool {
  (some(cell), some(other_cell)) = (fields.get(@field), other.get(@field)) else return false
  @value() is some(:date(_))
    and is_dated(cell)
    and is_dated(other_cell)
    and cell.bytes.first_items(10) == other_cell.bytes.first_items(10)
}

// The harm to avoid: two programs of one day are treated differently because of an hour or a zone.
pub proof fn a_date_means_the_whole_day(test: Test, fields: Fields, other: Fields) {
  claim if test.sees_same_day(fields, other) {
    test.can_read(fields) and test.meaning(fields) == test.meaning(other)
  }
}

// The harm to avoid: a program is waived for an hour that nobody logged.
pub proof fn no_hour_is_guessed(test: Test, fields: Fields) {
  claim if test.value() is some(:time(_))
      and fields.get(test.field) is some(cell)
      and time.parsed_date(cell) is not none {
    not test.can_read(fields) and test.meaning(fields) is none
  }
}

// Whether `other` has each cell of `fields` that the condition can read. It may have anything in
// place of one that's missing or unreadable, and any time of day in one that's compared with a
// date.
pub spec fn Condition.only_gaps_differ(self, fields: Fields, other: Fields) -> Bool {
  @clause.only_gaps_differ(fields, other)
}

spec fn Clause.only_gaps_differ(self, fields: Fields, other: Fields) -> Bool {
  match self {
    :test(test) => not test.can_read(fields)
      or other.get(test.field) == fields.get(test.field)
      or test.sees_same_day(fields, other)
    :all_of(parts) | :any_of(parts) | :none_of(parts) => every part in parts {
      part.only_gaps_differ(fields, other)
    }
  }
}

// An answer never rests on what the log doesn't say.
pub proof fn gaps_decide_nothing(condition: Condition, truth: Bool, fields: Fields, other: Fields) {
  claim if condition.is_known(truth, fields) and condition.only_gaps_differ(fields, other) {
    condition.is_known(truth, other)
  }

  clause_stays_known(condition.clause, truth, fields, other)
}

proof fn clause_stays_known(clause: Clause, truth: Bool, fields: Fields, other: Fields) {
  claim if clause.is_known(truth, fields) and clause.only_gaps_differ(fields, other) {
    clause.is_known(truth, other)
  }

  if clause is :all_of(parts) | :any_of(parts) | :none_of(parts) {
    wanted = if clause is :none_of(_) { not truth } else { truth }
    prove every part in parts {
      if part.is_known(wanted, fields) and part.only_gaps_differ(fields, other) {
        part.is_known(wanted, other)
      }
    } by {
      clause_stays_known(part, wanted, fields, other)
    }
  }
}

// Whether the two are the same, except that any comparison may use its column's other name.
spec fn Clause.respells(self, other: Clause, aliases: Aliases) -> Bool {
  match (self, other) {
    (:test(test), :test(other_test)) => test.respells(other_test, aliases)
    (:all_of(parts), :all_of(others))
      | (:any_of(parts), :any_of(others))
      | (:none_of(parts), :none_of(others)) => parts.size == others.size
        and every at, part in parts { part.respells(others[at], aliases) }
    else => false
  }
}

spec fn Test.respells(self, other: Test, aliases: Aliases) -> Bool {
  aliases.are_interchangeable(@field, other.field) and match (@filter, other.filter) {
    (:compare(:field(_), comparison, value), :compare(:field(_), other_comparison, other_value))
      | (
        :compare(value, comparison, :field(_)),
        :compare(other_value, other_comparison, :field(_)),
      ) => comparison == other_comparison and identical(value, other_value)
    else => false
  }
}

// The harm to avoid: a supervisor who writes from the meter's export gets another answer than one
// who uses the house's names. `log.read` claims what this requires of the fields.
pub proof fn either_name_gets_the_same_answer(
  condition: Condition,
  other: Condition,
  aliases: Aliases,
  fields: Fields,
) {
  require log.reads_alike_by_either_name(fields, aliases)
  require condition.clause.respells(other.clause, aliases)

  claim (condition.answer(fields) is :met) == (other.answer(fields) is :met)
  claim (condition.answer(fields) is :unmet) == (other.answer(fields) is :unmet)

  respelling_keeps_what_is_known(condition.clause, other.clause, aliases, fields)
}

proof fn respelling_keeps_what_is_known(
  clause: Clause,
  other: Clause,
  aliases: Aliases,
  fields: Fields,
) {
  require log.reads_alike_by_either_name(fields, aliases), clause.respells(other, aliases)

  claim clause.is_known(true, fields) == other.is_known(true, fields)
  claim clause.is_known(false, fields) == other.is_known(false, fields)

  if clause is :all_of(parts) | :any_of(parts) | :none_of(parts)
      and other is :all_of(others) | :any_of(others) | :none_of(others) {
    prove every at, part in parts {
      part.is_known(true, fields) == others[at].is_known(true, fields)
        and part.is_known(false, fields) == others[at].is_known(false, fields)
    } by {
      respelling_keeps_what_is_known(part, others[at], aliases, fields)
    }
  }
}

pub proof fn is_never_both(condition: Condition, fields: Fields) {
  claim not (condition.is_known(true, fields) and condition.is_known(false, fields))

  clause_is_never_both(condition.clause, fields)
}

proof fn clause_is_never_both(clause: Clause, fields: Fields) {
  claim not (clause.is_known(true, fields) and clause.is_known(false, fields))

  if clause is :all_of(parts) | :any_of(parts) | :none_of(parts) {
    prove every part in parts {
      not (part.is_known(true, fields) and part.is_known(false, fields))
    } by {
      clause_is_never_both(part, fields)
    }
  }
}
