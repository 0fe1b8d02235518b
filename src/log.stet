// Reads the measurement log, which is CSV with a header and one row for each program.
import csv
import unicode
import ./checks { Check, Level, Measurements }

const id_column = "program"

// A program's cells by column name, including its id and measurements. Blank cells are left out.
pub type Fields = Map<Text, Text>

pub data Program { id: Text, measurements: Measurements, fields: Fields }

pub data InvalidLog { line: Size, problem: Problem }

pub type Problem =
  | missing_column(name: Text)
  | blank_id
  | repeated_id(id: Text, first_line: Size)
  | bad_measurement(check: Check, cell: Text)

pub InvalidLog is Shown {
  fn text(self) -> Text {
    reason = match @problem {
      :missing_column(name) => "there's no column named {name}"
      :blank_id => "the {id_column} cell is blank"
      :repeated_id(id, first_line) => "program {id} is already on line {first_line}"
      :bad_measurement(check, cell) =>
        "{check.name} must be a number in tenths, such as -23.4, but is \"{cell}\""
    }

    "line {@line}: {reason}"
  }
}

// Returns every program in the order of the log, or fails at the first mistake.
pub fn read(text: Str) -> List<Program> {
  claim if succeeds { lists(text, result) }
  claim if succeeds {
    every id: Text { result.count(program => program.id == id) <= 1 }
  }

  var reader = csv.named_reader(text, ',')
  spec header = reader.names
  reader.rename_columns(name => unicode.trim(name))
  require_column(reader, id_column)
  for check in Check.all { require_column(reader, check.name) }

  var programs = List<Program>(), lines_by_id = Map<Text, Size>()
  spec var rows = List<List<Text>>()
  spec table = cells_below_header(text)
  prove csv.is_next_row(header, csv.without_bom(text, true), ',', false)
  prove reader.names.size == header.size
    and every at in 0..header.size { reader.names[at] == unicode.trim(header[at]) }
  spec names = reader.names
  while reader.next() {
    invariant reader.names == names
      and names.size > 0
      and reader.separator_byte() == ','
      and not reader.is_exact()
    invariant rows.size <= table.size
      and table[rows.size..] == csv.table_of(reader.remaining(), ',')
    invariant csv.has_same_cells(rows, table[..rows.size])
    invariant are_rows(programs, names, rows.filter(row => not is_blank(row)))
    invariant every id: Text {
      programs.count(program => program.id == id) == Int(lines_by_id.has(id))
    }

    spec rows += [reader.row]

    // A spreadsheet saves an empty row as a line of commas.
    if reader.row.all(cell => unicode.trim(cell).is_empty()) { continue }

    line = reader.line
    program = read_program(fields_of(reader.names, reader.row), line)
    if lines_by_id.get(program.id) is some(first_line) {
      fail InvalidLog { line, problem: :repeated_id(program.id, first_line) }
    }

    lines_by_id[program.id] = line
    programs.push(program)
  }

  prove is_sheet_of(text, Sheet { header, names, rows })
  programs
}

fn require_column(reader: csv.Reader, name: Str) {
  if not reader.names.any(column => column == name) {
    fail InvalidLog { line: reader.line, problem: :missing_column(name) }
  }
}

fn fields_of(columns: [Text], row: [Text]) -> Fields {
  claim are_cells(result, columns, row)

  var fields = Fields()
  for at, column in columns {
    cell = unicode.trim(row[at])
    if not column.is_empty() and not cell.is_empty() { fields[column] = cell }
  }

  fields
}

fn read_program(take fields: Fields, line: Size) -> Program {
  claim if succeeds {
    identical(result.fields, old fields) and agrees_with_fields(result)
  }

  id = fields.get(id_column) else fail InvalidLog { line, problem: :blank_id }
  measurements = Measurements {
    integrated_loudness: read_level(fields, :integrated_loudness, line),
    true_peak: read_level(fields, :true_peak, line),
    loudness_range: read_level(fields, :loudness_range, line),
  }

  Program { id, measurements, fields }
}

fn read_level(fields: Fields, check: Check, line: Size) -> Level {
  cell = fields.get(check.name) else ""
  Level.read(cell) else fail InvalidLog { line, problem: :bad_measurement(check, cell) }
}

// ## What it means to have read a log

// A log's cells. `names` are those of `header` without their spaces.
spec data Sheet { header: List<Text>, names: List<Text>, rows: List<List<Text>> }

// Whether there's one program for each row of the log that isn't blank, in order, and no others.
pub spec fn lists(text: Str, programs: [Program]) -> Bool {
  any sheet: Sheet {
    is_sheet_of(text, sheet)
      and are_rows(programs, sheet.names, sheet.rows.filter(row => not is_blank(row)))
  }
}

spec fn is_sheet_of(text: Str, sheet: Sheet) -> Bool {
  csv.is_next_row(sheet.header, csv.without_bom(text, true), ',', false)
    and csv.has_same_cells(sheet.rows, cells_below_header(text))
    and sheet.names.size == sheet.header.size
    and every at, name in sheet.names { name == trimmed(sheet.header[at]) }
}

spec fn cells_below_header(text: Str) -> List<List<List<u8>>> {
  csv.table_of(csv.after_records(csv.without_bom(text, true), ',', false, 1), ',')
}

spec fn is_blank(row: [Text]) -> Bool {
  every cell in row { trimmed(cell) == "" }
}

spec fn are_rows(programs: [Program], names: [Text], rows: [List<Text>]) -> Bool {
  programs.size == rows.size and every at, program in programs {
    are_cells(program.fields, names, rows[at]) and agrees_with_fields(program)
  }
}

// Whether the fields are just the row's cells that aren't blank, each under its column's name.
spec fn are_cells(fields: Fields, names: [Text], row: [Text]) -> Bool {
  names.size <= row.size
    and (every field, cell in fields {
      cell != "" and any at, name in names { name == field and trimmed(row[at]) == cell }
    })
    and every at, name in names { name == "" or trimmed(row[at]) == "" or fields.has(name) }
}

spec fn agrees_with_fields(program: Program) -> Bool {
  program.fields.get("program") == program.id and every check: Check {
    program.fields.get(check.name) is some(cell)
      and Level.read(cell) == program.measurements.of(check)
  }
}

// A proof's text may be longer than any that `trim` could be given.
spec fn trimmed(cell: Text) -> Text {
  if cell.size <= Size.max_items() { unicode.trim(cell) } else { cell }
}
