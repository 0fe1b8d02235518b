// Reads the measurement log, which is CSV with a header and one row for each program.
import csv
import unicode
import ./checks { Check, Level, Measurement, Measurements }

const id_column = "program"

// A program's cells by column name, including its id and measurements. Blank cells are left out.
pub type Fields = Map<Text, Text>

pub data Program { id: Text, measurements: Measurements, fields: Fields }

pub data InvalidLog { line: Size, problem: Problem }

pub type Problem = missing_column(name: Text) | blank_id | repeated_id(id: Text, first_line: Size)

pub InvalidLog is Shown {
  fn text(self) -> Text {
    reason = match @problem {
      :missing_column(name) => "there's no column named {name}"
      :blank_id => "the {id_column} cell is blank"
      :repeated_id(id, first_line) => "program {id} is already on line {first_line}"
    }

    "line {@line}: {reason}"
  }
}

// Returns every program in the order of the log, or fails at the first mistake.
pub fn read(text: Str) -> List<Program> {
  claim if succeeds { lists(text, result) }
  claim if succeeds {
    every id: Text { result.count(program => program.id == id) <= 1 }
  }

  // `csv.named_reader` would refuse a blank row that's too short, or take it for the header.
  var reader = csv.reader(text, ','), names = List<Text>()
  var programs = List<Program>(), lines_by_id = Map<Text, Size>()
  spec var rows = List<List<Text>>()
  spec table = cells_of(text)
  while reader.next() {
    invariant rows.size <= table.size
      and table[rows.size..] == csv.table_of(reader.remaining(), ',')
    invariant if names.is_empty() {
      programs.is_empty() and filled(rows).size == 0
    } else {
      are_header_and_rows(names, programs, filled(rows))
    }

    invariant every id: Text {
      programs.count(program => program.id == id) == Int(lines_by_id.has(id))
    }

    spec rows += [reader.row]

    // A spreadsheet saves an empty row as a line of commas.
    if reader.row.all(cell => unicode.trim(cell).is_empty()) { continue }

    line = reader.line
    if names.is_empty() {
      names = read_header(reader.row, line)
      continue
    }

    if reader.row.size != names.size { fail csv.ParseError { line, kind: :wrong_cell_count } }
    program = read_program(fields_of(names, reader.row), line)
    if lines_by_id.get(program.id) is some(first_line) {
      fail InvalidLog { line, problem: :repeated_id(program.id, first_line) }
    }

    lines_by_id[program.id] = line
    programs.push(program)
  }

  if names.is_empty() {
    fail InvalidLog { line: 1, problem: :missing_column(id_column) }
  }

  prove is_sheet_of(text, Sheet { rows, names }, programs)
  programs
}

// Returns each column's name, which is empty if it has none.
fn read_header(row: [Text], line: Size) -> List<Text> {
  claim if succeeds { are_names(result, row) }

  names = row.map(cell => Text(unicode.trim(cell)))
  var seen = Set<Text>()
  for at, name in names {
    invariant every other: Text { seen.has(other) == names[..at].has(other) }
    invariant has_no_repeats(names[..at])

    if seen.has(name) and not name.is_empty() {
      fail csv.ParseError { line, kind: :duplicate_column }
    }

    seen.add(name)
  }

  require_column(names, id_column, line)
  for check in Check.all { require_column(names, check.name, line) }
  names
}

fn require_column(names: [Text], name: Str, line: Size) {
  if not names.any(column => column == name) {
    fail InvalidLog { line, problem: :missing_column(name) }
  }
}

fn fields_of(columns: [Text], row: [Text]) -> Fields {
  require row.size == columns.size
  claim are_cells(result, columns, row)

  var fields = Fields()
  for at, column in columns {
    cell = unicode.trim(row[at])
    if not column.is_empty() and not cell.is_empty() { fields[column] = cell }
  }

  fields
}

fn read_program(take fields: Fields, line: Size) -> Program {
  claim if succeeds {
    identical(result.fields, old fields) and agrees_with_fields(result)
  }

  // A refusal costs every program its verdict, so no cell but the id can cause one.
  claim succeeds == (old fields).has("program")

  id = fields.get(id_column) else fail InvalidLog { line, problem: :blank_id }
  measurements = Measurements {
    integrated_loudness: read_measurement(fields, :integrated_loudness),
    true_peak: read_measurement(fields, :true_peak),
    loudness_range: read_measurement(fields, :loudness_range),
  }

  Program { id, measurements, fields }
}

fn read_measurement(fields: Fields, check: Check) -> Measurement {
  cell = fields.get(check.name) else return :missing
  if Level.read(cell) is some(level) { :level(level) } else { :unreadable(cell) }
}

// ## What it means to have read a log

// All of a log's rows, and the names of its columns.
spec data Sheet { rows: List<List<Text>>, names: List<Text> }

// Whether the first row that isn't blank is the header, and there's one program for each of the
// others that isn't, in order, and no more.
pub spec fn lists(text: Str, programs: [Program]) -> Bool {
  any sheet: Sheet { is_sheet_of(text, sheet, programs) }
}

spec fn is_sheet_of(text: Str, sheet: Sheet, programs: [Program]) -> Bool {
  csv.has_same_cells(sheet.rows, cells_of(text))
    and are_header_and_rows(sheet.names, programs, filled(sheet.rows))
}

spec fn cells_of(text: Str) -> List<List<List<u8>>> {
  csv.table_of(csv.without_bom(text, true), ',')
}

spec fn filled(rows: [List<Text>]) -> List<List<Text>> { rows.filter(row => not is_blank(row)) }

spec fn are_header_and_rows(names: [Text], programs: [Program], rows: [List<Text>]) -> Bool {
  rows.size > 0 and are_names(names, rows[0]) and are_rows(programs, names, rows[1..])
}

// Whether the names are the header's cells without their spaces, and no two columns share one.
spec fn are_names(names: [Text], header: [Text]) -> Bool {
  names.size == header.size
    and has_no_repeats(names)
    and every at, name in names { name == trimmed(header[at]) }
}

spec fn has_no_repeats(names: [Text]) -> Bool {
  every at, name in names { name == "" or not names[..at].has(name) }
}

spec fn is_blank(row: [Text]) -> Bool {
  every cell in row { trimmed(cell) == "" }
}

spec fn are_rows(programs: [Program], names: [Text], rows: [List<Text>]) -> Bool {
  programs.size == rows.size and every at, program in programs {
    are_cells(program.fields, names, rows[at]) and agrees_with_fields(program)
  }
}

// Whether the fields are just the row's cells that aren't blank, each under its column's name.
spec fn are_cells(fields: Fields, names: [Text], row: [Text]) -> Bool {
  names.size == row.size
    and (every field, cell in fields {
      cell != "" and any at, name in names { name == field and trimmed(row[at]) == cell }
    })
    and every at, name in names { name == "" or trimmed(row[at]) == "" or fields.has(name) }
}

spec fn agrees_with_fields(program: Program) -> Bool {
  program.fields.get("program") == program.id and every check: Check {
    match program.measurements.of(check) {
      :level(level) => program.fields.get(check.name) is some(cell) and Level.read(cell) == level
      :missing => not program.fields.has(check.name)
      :unreadable(cell) => program.fields.get(check.name) == cell and Level.read(cell) is none
    }
  }
}

// A proof's text may be longer than any that `trim` could be given.
spec fn trimmed(cell: Text) -> Text {
  if cell.size <= Size.max_items() { unicode.trim(cell) } else { cell }
}
