// Reads the measurement log, which is CSV with a header and one row for each program.
//
// A column's *heading* is its cell in the header, and its *alias* is what `--column` calls it. Both
// are its *names*, by which a check or a condition finds it.
import csv
import unicode
import ./aliases { Aliases, id_name, required_names }
import ./checks { Check, Level, Measurement, Measurements, is_in_range }

// A program's cells by name, including its id and measurements. Blank cells are left out. If a
// column has an alias, its cell is under both names.
pub type Fields = Map<Text, Text>

pub data Program { id: Text, measurements: Measurements, fields: Fields }

pub data InvalidLog { line: Size, problem: Problem }

pub type Problem =
  | missing_column(name: Text)
  | missing_heading(name: Text, heading: Text)
  | name_in_use(name: Text, heading: Text)
  | hidden_row
  | blank_id
  | repeated_id(id: Text, first_line: Size)

pub InvalidLog is Shown {
  fn text(self) -> Text {
    reason = match @problem {
      :missing_column(name) => "there's no column named {name}"
      :missing_heading(name, heading) =>
        "--column {name}={heading}: there's no column headed {heading}"
      :name_in_use(name, heading) =>
        "--column {name}={heading}: another column is already headed {name}"
      :hidden_row =>
        "a cell has a line break and enough commas for a whole row. Look for a stray quote"
      :blank_id => "the {id_name} cell is blank"
      :repeated_id(id, first_line) => "program {id} is already on line {first_line}"
    }

    "line {@line}: {reason}"
  }
}

// Returns every program in the order of the log, or fails at the first mistake.
pub fn read(text: Str, aliases: Aliases) -> List<Program> {
  claim if succeeds { lists(text, aliases, result) }
  claim if succeeds {
    every program in result { reads_alike_by_either_name(program.fields, aliases) }
  }

  claim if succeeds {
    every id: Text { result.count(program => program.id == id) <= 1 }
  }

  var rows = Rows.new(text)

  // A log with no header is refused as one whose header has no columns.
  headings = if rows.next() {
    read_header(rows.reader.row, aliases, rows.reader.line)
  } else {
    read_header([], aliases, 1)
  }

  var programs = List<Program>(), lines_by_id = Map<Text, Size>()
  while rows.next() {
    // Each row so far, below the header, has become one program.
    invariant are_header_and_rows(headings, aliases, programs, filled(rows.seen))
    invariant every id: Text {
      programs.count(program => program.id == id) == Int(lines_by_id.has(id))
    }

    line = rows.reader.line
    program = read_program(read_fields(rows.reader.row, headings, aliases, line), line)
    if lines_by_id.get(program.id) is some(first_line) {
      fail InvalidLog { line, problem: :repeated_id(program.id, first_line) }
    }

    lines_by_id[program.id] = line
    programs.push(program)
  }

  prove is_sheet_of(text, Sheet { rows: rows.seen, headings }, aliases, programs)
  prove every at, program in programs { reads_alike_by_either_name(program.fields, aliases) } by {
    a_name_reads_its_own_column(program.fields, headings, aliases, filled(rows.seen)[at + 1])
  }

  programs
}

// Steps through a log's rows that aren't blank. `csv.named_reader` would refuse a blank row that's
// too short, or take it for the header.
type Rows {
  reader: csv.Reader,
  table: ProofOnly<List<List<List<u8>>>>,  // The cells of the whole log.
  seen: ProofOnly<List<List<Text>>>,       // The rows so far, including blank ones.
}

fn Rows.new(text: Str) -> Rows {
  Rows { reader: csv.reader(text, ','), table: proof_only(cells_of(text)), seen: proof_only([]) }
}

// Returns false if only blank rows were left.
fn Rows.next(edit self) -> Bool {
  proved require @is_in_step()
  claim if succeeds { @table == old @table and @is_in_step() }
  claim if succeeds {
    if result {
      filled(@seen) == filled(old @seen) + [@reader.row]
    } else {
      filled(@seen) == filled(old @seen) and @seen.size == @table.size
    }
  }

  while @reader.next() {
    invariant @is_in_step() and filled(@seen) == filled(old @seen)

    @seen = proof_only(@seen + [@reader.row])

    // A spreadsheet saves an empty row as a line of commas.
    if @reader.row.any(cell => not unicode.trim(cell).is_empty()) { return true }
  }

  false
}

// Two stray quotes, such as ditto marks, make one cell of all that's between them. The cells have
// to be given untrimmed, since a line break may be at either end.
fn check_no_row_is_hidden(row: [Text], column_count: Size, line: Size) {
  if row.any(cell => (cell.has('\n') or cell.has('\r')) and cell.count(",") >= column_count - 1) {
    fail InvalidLog { line, problem: :hidden_row }
  }
}

// Returns each column's heading, which is empty if it has none.
fn read_header(row: [Text], aliases: Aliases, line: Size) -> List<Text> {
  claim if succeeds {
    are_headings(result, row)
      and gives_each_name_one_column(result, aliases)
      and has_required_columns(result, aliases)
  }

  check_no_row_is_hidden(row, row.size, line)
  headings = row.map(cell => Text(unicode.trim(cell)))
  var seen = Set<Text>()
  for at, heading in headings {
    invariant every other: Text { seen.has(other) == headings[..at].has(other) }
    invariant has_no_repeats(headings[..at])

    if seen.has(heading) and not heading.is_empty() {
      fail csv.ParseError { line, kind: :duplicate_column }
    }

    seen.add(heading)
  }

  check_aliases(aliases, seen, line)
  for name in required_names { require_column(headings, aliases, name, line) }
  headings
}

fn check_aliases(aliases: Aliases, headings: Set<Text>, line: Size) {
  claim succeeds == every heading, name in aliases.names_by_heading {
    headings.has(heading) and (name == heading or not headings.has(name))
  }

  for heading, name in aliases.names_by_heading {
    if not headings.has(heading) {
      fail InvalidLog { line, problem: :missing_heading(name, heading) }
    }

    if name != heading and headings.has(name) {
      fail InvalidLog { line, problem: :name_in_use(name, heading) }
    }
  }
}

fn require_column(headings: [Text], aliases: Aliases, name: Str, line: Size) {
  if not headings.any(heading => heading == name or aliases.names_by_heading.get(heading) == name) {
    fail InvalidLog { line, problem: :missing_column(name) }
  }
}

fn read_fields(row: [Text], headings: [Text], aliases: Aliases, line: Size) -> Fields {
  claim if succeeds { are_cells(result, headings, aliases, row) }

  check_no_row_is_hidden(row, headings.size, line)
  if row.size != headings.size { fail csv.ParseError { line, kind: :wrong_cell_count } }

  var fields = Fields()
  for at, heading in headings {
    cell = unicode.trim(row[at])
    if heading.is_empty() or cell.is_empty() { continue }
    fields[heading] = cell
    if aliases.names_by_heading.get(heading) is some(name) { fields[name] = cell }
  }

  fields
}

fn read_program(take fields: Fields, line: Size) -> Program {
  claim if succeeds {
    identical(result.fields, old fields) and agrees_with_fields(result)
  }

  // A refusal costs every program its verdict, so no cell but the id can cause one.
  claim succeeds == (old fields).has("program")

  id = fields.get(id_name) else fail InvalidLog { line, problem: :blank_id }
  measurements = Measurements {
    integrated_loudness: read_measurement(fields, :integrated_loudness),
    true_peak: read_measurement(fields, :true_peak),
    loudness_range: read_measurement(fields, :loudness_range),
  }

  Program { id, measurements, fields }
}

fn read_measurement(fields: Fields, check: Check) -> Measurement {
  cell = fields.get(check.name) else return :missing
  level = Level.read(cell) else return :unreadable(cell)
  if check.lowest <= level <= check.highest { :level(level) } else { :out_of_range(cell) }
}

// ## What it means to have read a log

// All of a log's rows, and its columns' headings.
spec data Sheet { rows: List<List<Text>>, headings: List<Text> }

// Whether the first row that isn't blank is the header, and there's one program for each of the
// others that isn't, in order, and no more.
pub spec fn lists(text: Str, aliases: Aliases, programs: [Program]) -> Bool {
  any sheet: Sheet { is_sheet_of(text, sheet, aliases, programs) }
}

spec fn is_sheet_of(text: Str, sheet: Sheet, aliases: Aliases, programs: [Program]) -> Bool {
  csv.has_same_cells(sheet.rows, cells_of(text))
    and are_header_and_rows(sheet.headings, aliases, programs, filled(sheet.rows))
}

spec fn cells_of(text: Str) -> List<List<List<u8>>> {
  csv.table_of(csv.without_bom(text, true), ',')
}

// Whether the table begins with the rows that were seen, and the reader has the rest.
spec fn Rows.is_in_step(self) -> Bool {
  @reader.separator_byte() == ','
    and not @reader.is_exact()
    and @seen.size <= @table.size
    and csv.has_same_cells(@seen, @table[..@seen.size])
    and @table[@seen.size..] == csv.table_of(@reader.remaining(), ',')
}

spec fn filled(rows: [List<Text>]) -> List<List<Text>> { rows.filter(row => not is_blank(row)) }

spec fn are_header_and_rows(
  headings: [Text],
  aliases: Aliases,
  programs: [Program],
  rows: [List<Text>],
) -> Bool {
  rows.size > 0
    and are_headings(headings, rows[0])
    and gives_each_name_one_column(headings, aliases)
    and has_required_columns(headings, aliases)
    and are_rows(programs, headings, aliases, rows[1..])
}

// Whether each alias has its column, and no name fits two.
spec fn gives_each_name_one_column(headings: [Text], aliases: Aliases) -> Bool {
  (every heading, _ in aliases.names_by_heading { headings.has(heading) }) and every name: Text {
    every at, heading in headings {
      every other_at, other in headings {
        if aliases.fits(name, heading) and aliases.fits(name, other) { at == other_at }
      }
    }
  }
}

// Whether each of the four required names has a column, which none of the other three fits.
spec fn has_required_columns(headings: [Text], aliases: Aliases) -> Bool {
  required: List<Text> = ["program", "integrated_loudness", "true_peak", "loudness_range"]
  every name in required {
    any heading in headings {
      every other in required { aliases.fits(other, heading) == (other == name) }
    }
  }
}

// Whether the headings are the header's cells without their spaces, and no two columns share one.
spec fn are_headings(headings: [Text], header: [Text]) -> Bool {
  headings.size == header.size
    and has_no_repeats(headings)
    and every at, heading in headings { heading == trimmed(header[at]) }
}

spec fn has_no_repeats(headings: [Text]) -> Bool {
  every at, heading in headings { heading == "" or not headings[..at].has(heading) }
}

spec fn is_blank(row: [Text]) -> Bool {
  every cell in row { trimmed(cell) == "" }
}

spec fn are_rows(
  programs: [Program],
  headings: [Text],
  aliases: Aliases,
  rows: [List<Text>],
) -> Bool {
  programs.size == rows.size and every at, program in programs {
    are_cells(program.fields, headings, aliases, rows[at]) and agrees_with_fields(program)
  }
}

// Whether the fields are just the row's cells that aren't blank, each under its column's names.
spec fn are_cells(fields: Fields, headings: [Text], aliases: Aliases, row: [Text]) -> Bool {
  headings.size == row.size
    and (every name, cell in fields {
      cell != ""
        and any at, heading in headings { aliases.fits(name, heading) and trimmed(row[at]) == cell }
    })
    and every at, heading in headings {
      every name: Text {
        if aliases.fits(name, heading) { trimmed(row[at]) == "" or fields.has(name) }
      }
    }
}

pub spec fn agrees_with_fields(program: Program) -> Bool {
  program.fields.get("program") == program.id and every check: Check {
    match program.measurements.of(check) {
      :level(level) => program.fields.get(check.name) is some(cell)
        and Level.read(cell) == level
        and is_in_range(level, check)
      :missing => not program.fields.has(check.name)
      :unreadable(cell) => program.fields.get(check.name) == cell and Level.read(cell) is none
      :out_of_range(cell) => program.fields.get(check.name) == cell
        and Level.read(cell) is some(level)
        and not is_in_range(level, check)
    }
  }
}

pub spec fn reads_alike_by_either_name(fields: Fields, aliases: Aliases) -> Bool {
  every heading, name in aliases.names_by_heading { fields.get(name) == fields.get(heading) }
}

// The harm to avoid: a check or a condition reads another column's cell. So each of a column's
// names gives just that column's cell, or nothing if it's blank.
proof fn a_name_reads_its_own_column(
  fields: Fields,
  headings: [Text],
  aliases: Aliases,
  row: [Text],
) {
  require gives_each_name_one_column(headings, aliases), are_cells(fields, headings, aliases, row)

  claim every at, heading in headings {
    every name: Text {
      if aliases.fits(name, heading) {
        if trimmed(row[at]) == "" {
          not fields.has(name)
        } else {
          fields.get(name) == trimmed(row[at])
        }
      }
    }
  }

  claim reads_alike_by_either_name(fields, aliases)
}

// A proof's text may be longer than any that `trim` could be given.
spec fn trimmed(cell: Text) -> Text {
  if cell.size <= Size.max_items() { unicode.trim(cell) } else { cell }
}
