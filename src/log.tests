const header = "program,integrated_loudness,true_peak,loudness_range,genre\n"

test "columns are found by name, and programs keep their order" {
  programs =
    read("loudness_range,true_peak,program,integrated_loudness\n7.5,-2,B,-23.1\n1,+0.2,A,-3\n")

  expect programs.map(program => program.id) == ["B", "A"]
  expect programs[0].measurements == Measurements {
    integrated_loudness: :level(-23.1),
    true_peak: :level(-2.0),
    loudness_range: :level(7.5),
  }

  expect programs[1].measurements.true_peak == :level(0.2)
}

test "a spreadsheet's byte-order mark, spaces, quotes and empty rows are understood" {
  programs =
    read("\u{feff}{header.replace(",", " , ")} A , -23.0 ,-2,7,\"news, late\"\r\n,,,,\r\n\r\n")

  expect programs.map(program => program.id) == ["A"]
  expect programs[0].fields.get("genre") == "news, late"
  expect programs[0].fields.get("integrated_loudness") == "-23.0"
}

test "a blank row is skipped, whatever its length, and even above the header" {
  blank = each("  ", "\t", ",", ",,,,", ",,,,,,,", `""`)
  text = each("{header}A,-23,-2,7,\n{blank}\n", "{blank}\n{header}A,-23,-2,7,\n")
  expect read(text).map(program => program.id) == ["A"]
}

test "columns whose names are only spaces are skipped" {
  expect read(" , ,{header}x,y,A,-23,-2,7,\n")[0].fields.keys()
    == ["program", "integrated_loudness", "true_peak", "loudness_range"]
}

test "a blank cell is a missing field" {
  expect not read("{header}A,-23,-2,7,{each("", "  ", "\u{a0}")}\n")[0].fields.has("genre")
}

test "a log may have no programs, but needs its header" {
  expect read(header).is_empty()
  expect read(each("", " \n,,\n")) fails InvalidLog { line: 1, problem: :missing_column("program") }
  expect read(header.replace("true_peak", "peak")) fails InvalidLog {
    line: 1,
    problem: :missing_column("true_peak"),
  }
}

test "a measurement is never guessed or rounded" {
  cell = each("", "n/a", "-1.05", "-inf", "-1 dBTP", "99999999999999999999")
  expect read("{header}A,-23, {cell} ,7,news\n")[0].measurements.true_peak
    == if cell == "" { :missing } else { :unreadable(cell) }
}

test "each program needs an id of its own" {
  expect read("{header} ,-23,-2,7,news\n") fails InvalidLog { line: 2, problem: :blank_id }
  expect read("{header}A,-23,-2,7,\nB,-23,-2,7,\nA ,-20,-2,7,\n") fails InvalidLog {
    line: 4,
    problem: :repeated_id("A", 2),
  }
}

test "a short or long row, or a repeated column, is refused" {
  expect read("{header}A,-23,-2,7,,\n") fails csv.ParseError { line: 2, kind: :wrong_cell_count }
  expect read("{header}A,-23,-2,7\n") fails csv.ParseError { line: 2, kind: :wrong_cell_count }
  expect read("genre ,{header}") fails csv.ParseError { kind: :duplicate_column, .. }
}

// ## Drawn layouts

table Blank | text: Str {
  empty     | ""
  space     | " "
  tab       | "\t"
  no_break  | "\u{a0}"
  quoted    | `""`
}

// Something that carries no information. Its position wraps around.
type Filler = row(position: u8, cells: List<Blank>) | column(position: u8, name: Blank)

test "blank rows and nameless columns change nothing, wherever they are" (fillers: List<Filler>) {
  plain = "{header}A,-23,-2,7,news\nB,-20.5,0.1,19,\n"
  var rows = plain.lines().map(line => line.split(',').map(cell => Text(cell)))
  for filler in fillers {
    :column(position, name) = filler else continue
    at = Int(position) % (rows[0].size + 1)
    for number, edit row in rows {
      row.insert(at, if number == 0 { name.text } else { "x" })
    }
  }

  for filler in fillers {
    :row(position, cells) = filler else continue
    rows.insert(Int(position) % (rows.size + 1), cells.map(cell => Text(cell.text)))
  }

  expect read(rows.map(row => row.join(",")).join(each("\n", "\r\n"))) == read(plain)
}
