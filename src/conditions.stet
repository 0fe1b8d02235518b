// A waiver's conditions, such as `genre = "music"`, and whether a program meets one.
//
// The log's cells have no types, so each is read as the kind of value that it's compared with. The
// cell 1917 is then text in `title = "1917"`, and a number in `year < 1990`.
import decimal
import filters { Filter, Operand, Value }
import time
import unicode
import ./log { Fields }

pub table Kind | description: Str {
  text         | "text"
  number       | "a number"
  date         | "a date or a time"
  flag         | "true or false"
}

// A comparison of one field with a value. The cell is read as `kind`, and `filter` compares it.
type Test { field: Text, kind: Kind, filter: Filter }

// `filters` can join tests too, but a proof can't follow it through a condition of any depth.
type Clause = test(Test) | all_of(List<Clause>) | any_of(List<Clause>) | none_of(List<Clause>)

pub type Condition { pub readonly text: Text, clause: Clause }

// What a condition needs to know about a program, and the log doesn't say.
pub type Gap = missing(field: Text) | unreadable(field: Text, cell: Text, expected: Kind)

pub type Answer = met | unmet | undecided(List<Gap>)

pub data InvalidCondition { reason: Text }

// Beyond bad syntax, this refuses a condition that no program's fields could decide.
pub fn parse(text: Str) -> Condition {
  parsed = filters.parse(text) catch e { fail InvalidCondition { reason: e.public_message() } }
  Condition { text, clause: bind(parsed) }
}

// Gives each comparison its field and the kind of value to read from it.
fn bind(filter: Filter) -> Clause {
  match filter {
    :all_of(parts) => :all_of(parts.map(bind))
    :any_of(parts) => :any_of(parts.map(bind))
    :none_of(parts) => :none_of(parts.map(bind))
    :compare(left, comparison, right) => :test(bind_comparison(left, comparison, right))
    :one_of(_, []) => fail InvalidCondition { reason: "the list after `in` is empty" }
    :one_of(operand, values) =>
      :any_of(values.map(value => Clause.test(bind_comparison(operand, :equal, :value(value)))))
    :is_null(_) => fail null_comparison()
    :exists(name, _) => fail InvalidCondition {
      reason: "{name.text} has no parts. If a column's name has a dot, put it in backticks",
    }
  }
}

fn bind_comparison(left: Operand, comparison: filters.Comparison, right: Operand) -> Test {
  (name, value) = match (left, right) {
    (:field(name), :value(value)) | (:value(value), :field(name)) => (name, value)
    else => fail InvalidCondition { reason: "compare a field with a value, and put text in quotes" }
  }

  kind = kind_of(value) else fail null_comparison()
  if name.levels_up > 0 {
    fail InvalidCondition { reason: "a field can't begin with ^" }
  }

  // The log skips a column with no name, and a note would have no field to name.
  if unicode.trim(name.text).is_empty() {
    fail InvalidCondition { reason: "a field's name can't be blank" }
  }

  if comparison is :contains | :starts_with | :like and kind is not :text {
    fail InvalidCondition { reason: "{comparison.name} needs text in quotes" }
  }

  Test { field: name.text, kind, filter: :compare(left, comparison, right) }
}

fn null_comparison() -> InvalidCondition {
  InvalidCondition { reason: "null can't be used, since a missing field decides nothing" }
}

fn kind_of(value: Value) -> Kind? {
  match value {
    :text(_) => :text
    :int(_) | :float(_) | :decimal(_) => :number
    :date(_) | :time(_) => :date
    :bool(_) => :flag
    :null => none
  }
}

fn Kind.read(self, cell: Str) -> Value? {
  match self {
    :text => :text(cell)
    :number => :decimal(try decimal.Unbounded.read(cell))
    :date => if time.Date.parse(cell) is some(day) {
      :date(day)
    } else {
      :time(try time.parse(cell))
    }
    :flag => match cell.lower_ascii() {
      "true" => :bool(true)
      "false" => :bool(false)
      else => none
    }
  }
}

// A missing field has to be none and not null, or `genre != "news"` would be true of it.
fn Test.decide(self, fields: Fields) -> Bool? {
  @filter.evaluate(_ => @kind.read(try fields.get(@field)), (_, _) => none)
}

fn Test.gap(self, fields: Fields) -> Gap? {
  cell = fields.get(@field) else return :missing(@field)
  if @kind.read(cell) is none { :unreadable(@field, cell, @kind) } else { none }
}

// A gap leaves a clause undecided unless its other parts settle it, as a true side of an `or` does.
fn Clause.decide(self, fields: Fields) -> Bool? {
  match self {
    :test(test) => test.decide(fields)
    :all_of(parts) => not try has_part(parts, false, fields)
    :any_of(parts) => has_part(parts, true, fields)
    :none_of(parts) => not try has_part(parts, true, fields)
  }
}

// Returns whether some part comes out as `wanted`, or none if only an undecided one might.
fn has_part(parts: [Clause], wanted: Bool, fields: Fields) -> Bool? {
  var has_undecided = false
  for part in parts {
    decision = part.decide(fields)
    if decision == wanted { return true }
    if decision is none { has_undecided = true }
  }

  if has_undecided { none } else { false }
}

fn Clause.add_gaps(self, fields: Fields, edit gaps: List<Gap>) {
  match self {
    :test(test) => if test.gap(fields) is some(gap) { gaps.push_unique(gap) }
    :all_of(parts) | :any_of(parts) | :none_of(parts) => for part in parts {
      part.add_gaps(fields, edit gaps)
    }
  }
}

pub fn Condition.answer(self, fields: Fields) -> Answer {
  match @clause.decide(fields) {
    some(true) => :met
    some(false) => :unmet
    none => :undecided(@gaps(fields))
  }
}

fn Condition.gaps(self, fields: Fields) -> List<Gap> {
  var gaps = List<Gap>()
  @clause.add_gaps(fields, edit gaps)
  if gaps.is_empty() {
    panic("parse refuses whatever else could leave a condition undecided")
  }

  gaps
}
