// A waiver's conditions, such as `genre = "music"`, and whether a program meets one.
//
// The log's cells have no types, so each is read as the kind of value that it's compared with. The
// cell 1917 is then text in `title = "1917"`, and a number in `year < 1990`.
import decimal
import filters { Filter, Operand, Value }
import time
import unicode
import ./log { Fields }

pub table Kind | description: Str {
  text         | "text"
  number       | "a number"
  date         | "a date or a time"
  flag         | "true or false"
}

// A field, and the kind of value to read from it.
data Lookup { field: Text, kind: Kind }

// The names in `filter` are keys of `lookups`, since one field may be read as several kinds.
pub type Condition { pub readonly text: Text, filter: Filter, lookups: Map<Text, Lookup> }

// What a condition needs to know about a program, and the log doesn't say.
pub type Gap = missing(field: Text) | unreadable(field: Text, cell: Text, expected: Kind)

pub type Answer = met | unmet | undecided(List<Gap>)

pub data InvalidCondition { reason: Text }

// Beyond bad syntax, this refuses a condition that no program's fields could decide.
pub fn parse(text: Str) -> Condition {
  parsed = filters.parse(text) catch e { fail InvalidCondition { reason: e.public_message() } }
  var lookups = Map<Text, Lookup>()
  filter = bind(parsed, edit lookups)
  if filter.paths() is none { fail InvalidCondition { reason: "it's nested too deeply" } }
  Condition { text, filter, lookups }
}

// Replaces each field's name with the key of a lookup, which it adds to `lookups`.
fn bind(filter: Filter, edit lookups: Map<Text, Lookup>) -> Filter {
  match filter {
    :all_of(parts) => :all_of(parts.map(part => bind(part, edit lookups)))
    :any_of(parts) => :any_of(parts.map(part => bind(part, edit lookups)))
    :none_of(parts) => :none_of(parts.map(part => bind(part, edit lookups)))
    :compare(left, comparison, right) => bind_comparison(left, comparison, right, edit lookups)
    :one_of(_, []) => fail InvalidCondition { reason: "the list after `in` is empty" }
    :one_of(operand, values) =>
      :any_of(values.map(value => bind_comparison(operand, :equal, :value(value), edit lookups)))
    :is_null(_) => fail null_comparison()
    :exists(name, _) => fail InvalidCondition {
      reason: "{name.text} has no parts. If a column's name has a dot, put it in backticks",
    }
  }
}

fn bind_comparison(
  left: Operand,
  comparison: filters.Comparison,
  right: Operand,
  edit lookups: Map<Text, Lookup>,
) -> Filter {
  (name, value) = match (left, right) {
    (:field(name), :value(value)) | (:value(value), :field(name)) => (name, value)
    else => fail InvalidCondition { reason: "compare a field with a value, and put text in quotes" }
  }

  kind = kind_of(value) else fail null_comparison()
  if name.levels_up > 0 {
    fail InvalidCondition { reason: "a field can't begin with ^" }
  }

  // The log skips a column with no name, and a note would have no field to name.
  if unicode.trim(name.text).is_empty() {
    fail InvalidCondition { reason: "a field's name can't be blank" }
  }

  if comparison is :contains | :starts_with | :like and kind is not :text {
    fail InvalidCondition { reason: "{comparison.name} needs text in quotes" }
  }

  key = "{kind.name} {name.text}"
  lookups[key] = Lookup { field: name.text, kind }
  bound = Operand.field(filters.Name { text: key })
  if left is :field(_) {
    :compare(bound, comparison, right)
  } else {
    :compare(left, comparison, bound)
  }
}

fn null_comparison() -> InvalidCondition {
  InvalidCondition { reason: "null can't be used, since a missing field decides nothing" }
}

fn kind_of(value: Value) -> Kind? {
  match value {
    :text(_) => :text
    :int(_) | :float(_) | :decimal(_) => :number
    :date(_) | :time(_) => :date
    :bool(_) => :flag
    :null => none
  }
}

fn Kind.read(self, cell: Str) -> Value? {
  match self {
    :text => :text(cell)
    :number => :decimal(try decimal.Unbounded.read(cell))
    :date => if time.Date.parse(cell) is some(day) {
      :date(day)
    } else {
      :time(try time.parse(cell))
    }
    :flag => match cell.lower_ascii() {
      "true" => :bool(true)
      "false" => :bool(false)
      else => none
    }
  }
}

// A missing field has to be none and not null, or `genre != "news"` would be true of it.
fn Lookup.value(self, fields: Fields) -> Value? { @kind.read(try fields.get(@field)) }

fn Lookup.gap(self, fields: Fields) -> Gap? {
  cell = fields.get(@field) else return :missing(@field)
  if @kind.read(cell) is none { :unreadable(@field, cell, @kind) } else { none }
}

// A gap leaves the condition undecided unless its other parts settle it, as a true side of an `or`
// does.
pub fn Condition.answer(self, fields: Fields) -> Answer {
  decision = @filter.evaluate(name => @lookup(name).value(fields), (_, _) => none)
  match decision {
    some(true) => :met
    some(false) => :unmet
    none => :undecided(@gaps(fields))
  }
}

fn Condition.lookup(self, name: filters.Name) -> read Lookup {
  @lookups.get(name.text) else panic("bind adds a lookup for every name")
}

fn Condition.gaps(self, fields: Fields) -> List<Gap> {
  var gaps = List<Gap>()
  for _, lookup in @lookups {
    if lookup.gap(fields) is some(gap) { gaps.push_unique(gap) }
  }

  if gaps.is_empty() {
    panic("parse refuses whatever else could leave a condition undecided")
  }

  gaps
}
