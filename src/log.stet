// Reads the measurement log, which is CSV with a header and one row for each program.
import csv
import unicode
import ./checks { Check, Level, Measurements }

const id_column = "program"

// A program's cells by column name, including its id and measurements. Blank cells are left out.
pub type Fields = Map<Text, Text>

pub data Program { id: Text, measurements: Measurements, fields: Fields }

pub data InvalidLog { line: Size, problem: Problem }

pub type Problem =
  | missing_column(name: Text)
  | blank_id
  | repeated_id(id: Text, first_line: Size)
  | bad_measurement(check: Check, cell: Text)

pub InvalidLog is Shown {
  fn text(self) -> Text {
    reason = match @problem {
      :missing_column(name) => "there's no column named {name}"
      :blank_id => "the {id_column} cell is blank"
      :repeated_id(id, first_line) => "program {id} is already on line {first_line}"
      :bad_measurement(check, cell) =>
        "{check.name} must be a number in tenths, such as -23.4, but is \"{cell}\""
    }

    "line {@line}: {reason}"
  }
}

// Returns every program in the order of the log, or fails at the first mistake.
pub fn read(text: Str) -> List<Program> {
  var reader = csv.named_reader(text, ',')
  reader.rename_columns(name => unicode.trim(name))
  require_column(reader, id_column)
  for check in Check.all { require_column(reader, check.name) }

  var programs = List<Program>(), lines_by_id = Map<Text, Size>()
  while reader.next() {
    // A spreadsheet saves an empty row as a line of commas.
    if reader.row.all(cell => unicode.trim(cell).is_empty()) { continue }

    line = reader.line
    program = read_program(fields_of(reader.names, reader.row), line)
    if lines_by_id.get(program.id) is some(first_line) {
      fail InvalidLog { line, problem: :repeated_id(program.id, first_line) }
    }

    lines_by_id[program.id] = line
    programs.push(program)
  }

  programs
}

fn require_column(reader: csv.Reader, name: Str) {
  if not reader.names.any(column => column == name) {
    fail InvalidLog { line: reader.line, problem: :missing_column(name) }
  }
}

fn fields_of(columns: [Text], row: [Text]) -> Fields {
  var fields = Fields()
  for at, column in columns {
    cell = unicode.trim(row[at])
    if not column.is_empty() and not cell.is_empty() { fields[column] = cell }
  }

  fields
}

fn read_program(take fields: Fields, line: Size) -> Program {
  id = fields.get(id_column) else fail InvalidLog { line, problem: :blank_id }
  measurements = Measurements {
    integrated_loudness: read_level(fields, :integrated_loudness, line),
    true_peak: read_level(fields, :true_peak, line),
    loudness_range: read_level(fields, :loudness_range, line),
  }

  Program { id, measurements, fields }
}

fn read_level(fields: Fields, check: Check, line: Size) -> Level {
  cell = fields.get(check.name) else ""
  Level.read(cell) else fail InvalidLog { line, problem: :bad_measurement(check, cell) }
}
