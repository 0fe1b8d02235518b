const header = "program,integrated_loudness,true_peak,loudness_range,genre\n"

fn read_log(text: Str, options: [(Text, Text)] = []) -> List<Program> {
  read(text, aliases.read(options))
}

test "columns are found by name, and programs keep their order" {
  programs =
    read_log("loudness_range,true_peak,program,integrated_loudness\n7.5,-2,B,-23.1\n1,+0.2,A,-3\n")

  expect programs.map(program => program.id) == ["B", "A"]
  expect programs[0].measurements == Measurements {
    integrated_loudness: :level(-23.1),
    true_peak: :level(-2.0),
    loudness_range: :level(7.5),
  }

  expect programs[1].measurements.true_peak == :level(0.2)
}

test "a spreadsheet's byte-order mark, spaces, quotes and empty rows are understood" {
  programs =
    read_log("\u{feff}{header.replace(",", " , ")} A , -23.0 ,-2,7,\"news, late\"\r\n,,,,\r\n\r\n")

  expect programs.map(program => program.id) == ["A"]
  expect programs[0].fields.get("genre") == "news, late"
  expect programs[0].fields.get("integrated_loudness") == "-23.0"
}

test "a blank row is skipped, whatever its length, and even above the header" {
  blank = each("  ", "\t", ",", ",,,,", ",,,,,,,", `""`)
  text = each("{header}A,-23,-2,7,\n{blank}\n", "{blank}\n{header}A,-23,-2,7,\n")
  expect read_log(text).map(program => program.id) == ["A"]
}

test "columns whose headings are only spaces are skipped" {
  expect read_log(" , ,{header}x,y,A,-23,-2,7,\n")[0].fields.keys()
    == ["program", "integrated_loudness", "true_peak", "loudness_range"]
}

test "a blank cell is a missing field" {
  expect not read_log("{header}A,-23,-2,7,{each("", "  ", "\u{a0}")}\n")[0].fields.has("genre")
}

test "a log may have no programs, but needs its header" {
  expect read_log(header).is_empty()
  expect read_log(each("", " \n,,\n")) fails InvalidLog {
    line: 1,
    problem: :missing_column("program"),
  }

  expect read_log(header.replace("true_peak", "peak")) fails InvalidLog {
    line: 1,
    problem: :missing_column("true_peak"),
  }
}

test "a measurement is never guessed or rounded" {
  cell = each("", "n/a", "-1.05", "-inf", "-1 dBTP", "99999999999999999999")
  expect read_log("{header}A,-23, {cell} ,7,news\n")[0].measurements.true_peak
    == if cell == "" { :missing } else { :unreadable(cell) }
}

test "a measurement is usable just within its range, bounds included" {
  check = each(Check.all)
  tenths = each(-9990, -1501, -1500, -999, -700, -1, 0, 1500, 1501, 9990)
  level = Level.units(tenths)
  is_usable = tenths.abs() <= 1500 and (tenths >= 0 or check is not :loudness_range)
  expect read_log("{header}A,{level},{level},{level},\n")[0].measurements.of(check)
    == if is_usable { :level(level) } else { :out_of_range("{level}") }
}

test "each program needs an id of its own" {
  expect read_log("{header} ,-23,-2,7,news\n") fails InvalidLog { line: 2, problem: :blank_id }
  expect read_log("{header}A,-23,-2,7,\nB,-23,-2,7,\nA ,-20,-2,7,\n") fails InvalidLog {
    line: 4,
    problem: :repeated_id("A", 2),
  }
}

test "a short or long row, or a repeated column, is refused" {
  expect read_log("{header}A,-23,-2,7,,\n") fails csv.ParseError {
    line: 2,
    kind: :wrong_cell_count,
  }

  expect read_log("{header}A,-23,-2,7\n") fails csv.ParseError { line: 2, kind: :wrong_cell_count }
  expect read_log("genre ,{header}") fails csv.ParseError { kind: :duplicate_column, .. }
}

test "a cell is refused just if it has a line break and the commas of a whole row" {
  commas = each(0..=7)
  line_break = each("", "\n", "\r\n", "\r")
  text = ",".repeat(commas)
  cell = each("\"{line_break}x{text}\"", "\"{text}{line_break}x\"", "\"x{text}{line_break}\"")

  // There are six columns, and the cell is an id, in a column with no heading, or a heading.
  columns = header.replace("\n", ",")
  above = "{columns}\nA,-23,-2,7,\"two\nlines\",\n"
  (sheet, line) = each(
    ("{above}{cell},-23,-2,7,,\n", 4),
    ("{above}B,-23,-2,7,\"two\nlines\",{cell}\n", 4),
    ("\n{columns}{cell}\nA,-23,-2,7,,\nB,-23,-2,7,,\n", 2),
  )

  if line_break != "" and commas >= 5 {
    expect read_log(sheet) fails InvalidLog { line, problem: :hidden_row }
  } else {
    expect read_log(sheet).size == 2
  }
}

test "a stray quote is blamed before the missing column or the short row that it causes" {
  expect read_log("\"{header}A\",-23,-2,7,\n") fails InvalidLog { line: 1, problem: :hidden_row }
  expect read_log("{header}A,\"-23,-2,7,\nB,-23,-2,7,\"\n") fails InvalidLog {
    line: 2,
    problem: :hidden_row,
  }
}

// ## Aliases

test "a required column may be there under its alias alone" {
  name: Text = each("program", "integrated_loudness", "true_peak", "loudness_range")
  row = "A,-23,-2,7,news\n"
  plain = read_log("{header}{row}")[0]
  program = read_log("{header.replace(name, " Meter's ")}{row}", [(name, "Meter's")])[0]
  expect program.id == plain.id and program.measurements == plain.measurements
}

test "a cell is under both of its column's names, or under neither if it's blank" {
  programs = read_log("{header}A,-23,-2,7, news\nB,-23,-2,7, \n", [("kind", "genre")])
  for name in ["kind", "genre"] {
    expect programs[0].fields.get(name) == "news" and not programs[1].fields.has(name)
  }
}

test "an alias that's its own heading changes nothing" {
  text = "{header}A,-23,-2,7,news\n"
  expect read_log(text, [("program", "program"), ("genre", "genre")]) == read_log(text)
}

test "a heading has to be in the header, and another option's name won't do" {
  for text in [header, "{header.replace("program", "Clip Name")}A,-23,-2,7,\n", ""] {
    expect read_log(text, [("program", "Clip name")]) fails InvalidLog {
      line: 1,
      problem: :missing_heading("program", "Clip name"),
    }
  }

  expect read_log(header, [("kind", "genre"), (each("sort", "other"), "kind")]) fails InvalidLog {
    problem: :missing_heading(_, "kind"),
    ..,
  }

  expect read_log(header, [("x", "x")]) fails InvalidLog { problem: :missing_heading("x", "x"), .. }
}

test "a name can't be another column's heading, even if that column is given a name too" {
  expect read_log("\n{header}", [("true_peak", "genre")]) fails InvalidLog {
    line: 2,
    problem: :name_in_use("true_peak", "genre"),
  }

  expect read_log(header, [
    ("true_peak", "genre"),
    (each("peak", "genre"), "true_peak"),
  ]) fails InvalidLog { problem: :name_in_use("true_peak", "genre"), .. }
}

test "a required column that's there under neither name is refused" {
  expect read_log(header.replace("true_peak", "Max TP"), [("peak", "Max TP")]) fails InvalidLog {
    line: 1,
    problem: :missing_column("true_peak"),
  }
}

// So few that drawn names and headings often clash.
type Word = program | true_peak | a | b | c

test "each name reads just its own column, unless names clash or a needed column is missing" (
  drawn: List<Word>,
  pairs: [(Word, Word)?; 3],
) {
  headings = Set.of(drawn).keys()
  given = pairs.filter_map(pair => pair)
  var columns = headings.map(heading => (heading, heading))
  columns += given.filter(((name, heading)) => name != heading)
  is_valid = Set.of(given.map(pair => pair.0)).size == given.size
    and Set.of(given.map(pair => pair.1)).size == given.size
    and given.all(((_, heading)) => headings.has(heading))
    and Set.of(columns.map(pair => pair.0)).size == columns.size
    and columns.first_where(pair => pair.0 is :program) is some((_, ids))
    and columns.first_where(pair => pair.0 is :true_peak) is some((_, peaks))
    and ids != peaks

  // Each cell repeats its heading.
  line = "{headings.map(word => "{word.name},").join("")}integrated_loudness,loudness_range\n"
  options = given.map(((name, heading)) => (Text(name.name), Text(heading.name)))
  programs = read_log(line + line, options) catch _ {
    expect not is_valid
    return
  }

  expect is_valid and programs[0].fields.size == columns.size + 2
  for (name, heading) in columns { expect programs[0].fields.get(name.name) == heading.name }
}

// ## Drawn layouts

table Blank | text: Str {
  empty     | ""
  space     | " "
  tab       | "\t"
  no_break  | "\u{a0}"
  quoted    | `""`
}

// Something that carries no information. Its position wraps around.
type Filler = row(position: u8, cells: List<Blank>) | column(position: u8, heading: Blank)

test "blank rows and columns with no heading change nothing, wherever they are" (
  fillers: List<Filler>,
) {
  plain = "{header}A,-23,-2,7,news\nB,-20.5,0.1,19,\n"
  var rows = plain.lines().map(line => line.split(',').map(cell => Text(cell)))
  for filler in fillers {
    :column(position, heading) = filler else continue
    at = Int(position) % (rows[0].size + 1)
    for number, edit row in rows {
      row.insert(at, if number == 0 { heading.text } else { "x" })
    }
  }

  for filler in fillers {
    :row(position, cells) = filler else continue
    rows.insert(Int(position) % (rows.size + 1), cells.map(cell => Text(cell.text)))
  }

  expect read_log(rows.map(row => row.join(",")).join(each("\n", "\r\n"))) == read_log(plain)
}

table Remark | text: Str {
  empty      | ""
  plain      | "x"
  quoted     | `"x, y"`
  no_text    | `""`
}

test "two stray quotes, anywhere below the header, never hide a program" (
  remarks: [(Remark, Remark); 3],
  turn: u8,
  has_crlf: Bool,
) {
  var rows: List<List<Text>> = [header.replace("\n", ",").split(',').map(cell => Text(cell))]
  for number, (genre, unnamed) in remarks {
    rows.push(["{number}", "0", "0", "0", genre.text, unnamed.text])
  }

  // Any column may come first.
  first = Int(turn) % 6
  ending = if has_crlf { "\r\n" } else { "\n" }
  lines = rows.map(row => (row[first..] + row[..first]).join(",") + ending)
  body = lines[1..].join("")
  for start in 0..=body.size {
    for end in start..=body.size {
      programs = read_log("{lines[0]}{body[..start]}\"{body[start..end]}\"{body[end..]}") catch _ {
        continue
      }

      expect programs.size == 3
    }
  }

  expect read_log(lines.join("")).size == 3
}
