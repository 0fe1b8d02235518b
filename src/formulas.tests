// Conditions and cells for tests to draw, and a model of what they mean. It calls none of the
// program's code, and parses nothing: a value is just its rank among those of its column.

pub type Column = title | minutes | aired | live

// What a cell has to be, to be compared with the value of this rank.
table expected(column: Column, rank: Rank) -> Str {
  :title   | _ => "text"
  :minutes | _ => "a number"
  :aired   | 1 => "a time"
  :aired   | _ => "a date or a time"
  :live    | _ => "true or false"
}

// Three values in rising order, as a condition spells them.
table literals(column: Column) -> Str {
  :title   => "'Gala' 'gala' 'galaxy'"
  :minutes => "-0.5 9 10.0"
  :aired   => "2026-12-31 2026-12-31T23:00:00Z 2027-01-01"
  :live    => "false true true"
}

// The same values as a log might spell them. But see `aired_rank`.
table logged(column: Column) -> Str {
  :title   => "Gala gala galaxy"
  :minutes => "-0.50 9.0 010"
  :aired   => "2026-12-31 2027-01-01T00:00:00+01:00 2026-12-31T23:00:00-01:00"
  :live    => "False TRUE true"
}

// Where each logged `aired` stands among the values, when it's compared with the one of rank
// `against`. A date sees the day that's written, and the time sees the instant, if there is one.
table aired_rank(cell: Rank, against: Rank) -> Int? {
  0 | 1 => none
  _ | 1 => cell
  1 | _ => 2
  _ | _ => 0
}

pub type Rank = Int where 0 <= it <= 2
pub type Cell = value(Rank) | blank | garbled
pub data Cells { by_column: [Cell; 4] }

// Only `title` can read this, and there it has a rank of its own.
const garble = "n/a"

pub table Operator | symbol: Str | if_less: Bool | if_equal: Bool | if_greater: Bool {
  equal            | "="         | false         | true           | false
  unequal          | "!="        | true          | false          | true
  less             | "<"         | true          | false          | false
  at_most          | "<="        | true          | true           | false
  greater          | ">"         | false         | false          | true
  at_least         | ">="        | false         | true           | true
}

// Tests of part of a title, with the titles that pass each.
pub table TitleTest | source: Str                | passing: Str {
  prefix            | "title starts_with 'GALA'" | "Gala gala galaxy"
  not_prefix        | "title starts_with 'ala'"  | ""
  inside            | "title contains 'ax'"      | "galaxy"
  pattern           | "title like 'g_la'"        | "Gala gala"
  not_pattern       | "title not like '%y'"      | "Gala gala n/a"
}

pub type Formula =
  | compare(Column, Operator, Rank)
  | compare_reversed(Rank, Operator, Column)
  | among(Column, Rank, Rank)
  | not_among(Column, Rank, Rank)
  | is_garbled(Column)  // This reads any column as text.
  | title_test(TitleTest)
  | is_live
  | constant(Bool)
  | negation(Formula)
  | both(Formula, Formula)
  | either(Formula, Formula)

fn spelling(spellings: Str, rank: Rank) -> Text {
  spellings.words().get(rank) else panic("each column spells three values")
}

fn Column.literal(self, rank: Rank) -> Text { spelling(literals(self), rank) }

// Text can't be put in order, so a title is compared by = or != in place of such an operator.
table Operator.on(self, column: Column) -> Operator {
  :at_most or :at_least | :title => :equal
  :less or :greater     | :title => :unequal
  _                     | _      => self
}

pub fn Formula.source(self) -> Text {
  match self {
    :compare(column, operator, rank) =>
      "{column.name} {operator.on(column).symbol} {column.literal(rank)}"
    :compare_reversed(rank, operator, column) =>
      "{column.literal(rank)} {operator.on(column).symbol} {column.name}"
    :among(column, a, b) => "{column.name} in ({column.literal(a)}, {column.literal(b)})"
    :not_among(column, a, b) => "{column.name} not in ({column.literal(a)}, {column.literal(b)})"
    :is_garbled(column) => "{column.name} = '{garble}'"
    :title_test(part) => part.source
    :is_live => "live"
    :constant(truth) => "{truth}"
    :negation(inner) => "not ({inner.source()})"
    :both(a, b) => "({a.source()}) and ({b.source()})"
    :either(a, b) => "({a.source()}) or ({b.source()})"
  }
}

// The cell as the log has it.
pub fn Cells.text(self, column: Column) -> Text {
  match @by_column[Int(column)] {
    :value(rank) => spelling(logged(column), rank)
    :blank => ""
    :garbled => garble
  }
}

// Returns these cells with each that's blank or unreadable taken from `filler`. A date is given a
// time, if `filler` has one on that day.
pub fn Cells.filled_from(self, filler: Cells) -> Cells {
  var by_column = @by_column
  for column in Column.all {
    gains_time = column is :aired and filler.text(column).starts_with("{@text(column)}T")
    if @rank(column, 0) is none or gains_time {
      by_column[Int(column)] = filler.by_column[Int(column)]
    }
  }

  Cells { by_column }
}

fn Cells.rank(self, column: Column, against: Rank) -> Int? {
  match @by_column[Int(column)] {
    :value(rank) if column is :aired => aired_rank(rank, against)
    :value(rank) => rank
    :garbled if column is :title => 3
    :garbled | :blank => none
  }
}

// In this order, `and` is the least of its sides and `or` is the greatest.
pub type Truth = no | unknown | yes

fn truth_of(is_so: Bool) -> Truth {
  if is_so { :yes } else { :no }
}

fn Operator.holds(self, column: Column, left: Int?, right: Int?) -> Truth {
  (some(a), some(b)) = (left, right) else return :unknown
  order = if column is :live { min(a, 1) - min(b, 1) } else { a - b }
  truth_of(@on(column).accepts(order))
}

// `order` is the left side less the right.
pub fn Operator.accepts(self, order: Int) -> Bool {
  if order < 0 { @if_less } else if order == 0 { @if_equal } else { @if_greater }
}

pub fn Formula.truth(self, cells: Cells) -> Truth {
  match self {
    :compare(column, operator, rank) => operator.holds(column, cells.rank(column, rank), rank)
    :compare_reversed(rank, operator, column) =>
      operator.holds(column, rank, cells.rank(column, rank))
    :among(column, a, b) =>
      Formula.either(:compare(column, :equal, a), :compare(column, :equal, b)).truth(cells)
    :not_among(column, a, b) => Formula.negation(:among(column, a, b)).truth(cells)
    :is_garbled(column) if cells.text(column) == "" => :unknown
    :is_garbled(column) => truth_of(cells.text(column) == garble)
    :title_test(_) if cells.text(:title) == "" => :unknown
    :title_test(part) => truth_of(part.passing.words().has(cells.text(:title)))
    :is_live => Formula.compare(:live, :equal, 1).truth(cells)
    :constant(truth) => truth_of(truth)
    :negation(inner) => Truth.all[2 - Int(inner.truth(cells))]
    :both(a, b) => Truth.all[min(Int(a.truth(cells)), Int(b.truth(cells)))]
    :either(a, b) => Truth.all[max(Int(a.truth(cells)), Int(b.truth(cells)))]
  }
}

pub type Lack = missing(Column) | unreadable(Column, cell: Text, expected: Text)

// What it can't use, each once, in the order that it names them.
pub fn Formula.lacking(self, cells: Cells) -> List<Lack> {
  (column, rank): (Column, Rank) = match self {
    :compare(named, _, against) | :compare_reversed(against, _, named) => (named, against)
    :is_garbled(named) => (named, 0)
    :title_test(_) => (:title, 0)
    :is_live => (:live, 1)
    :constant(_) => return []
    :among(named, a, b) | :not_among(named, a, b) =>
      return Formula.either(:compare(named, :equal, a), :compare(named, :equal, b)).lacking(cells)
    :negation(inner) => return inner.lacking(cells)
    :both(a, b) | :either(a, b) => {
      first = a.lacking(cells)
      return first + b.lacking(cells).filter(other => not first.has(other))
    }
  }

  if @truth(cells) is not :unknown { return [] }
  cell = cells.text(column)
  if cell == "" { [:missing(column)] } else { [:unreadable(column, cell, expected(column, rank))] }
}
