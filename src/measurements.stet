// Reads a CSV file of measurements, and groups them by chamber.
part rows

import csv
import unicode

pub type Celsius = F64
  where it > -273.15 and it.is_finite(), "has to be above absolute zero, which is -273.15"

pub type Days = F64 where it >= 0.0
pub type Value = F64 where it > 0.0, "has to be above 0"

pub data Sample { days: Days, value: Value }
pub data Chamber { name: Text, celsius: Celsius, samples: List<Sample> = [] }

pub table Column | expected: Str {
  chamber        | "a name"
  celsius        | "a number above -273.15"
  days           | "a number, 0 or more"
  value          | "a number above 0"
}

pub type Problem =
  | not_utf8
  | not_csv(csv.ParseError)
  | missing_column(Column)
  | bad_cell(line: Int, column: Column)
  | changed_temperature(line: Int, chamber: Text)
  | stray_quote(line: Int)

pub fn Problem.message(self) -> Text {
  match self {
    :not_utf8 => "the measurements aren't UTF-8 text"
    :not_csv(reason) => "{reason}"
    :missing_column(column) =>
      "there's no {column.name} column: the first line should be chamber,celsius,days,value"
    :bad_cell(line, column) => "line {line}: {column.name} has to be {column.expected}"
    :changed_temperature(line, chamber) =>
      "line {line}: chamber {chamber} had another temperature on an earlier line"
    :stray_quote(line) => "line {line}: a quoted cell runs on to later lines, "
      + "and seems to hold a measurement: look for a stray \" mark"
  }
}

// The chambers come in the order of their first rows.
pub fn read(bytes: [u8]) -> List<Chamber> {
  // No measurement is skipped, repeated, made up, put in the wrong chamber or misread.
  claim if succeeds { is_read_from(result, bytes) }

  text = bytes.utf8() else fail Problem.not_utf8
  read_rows(text) catch csv.ParseError(reason) { fail Problem.not_csv(reason) }
}

fn read_rows(text: Str) -> List<Chamber> {
  claim if succeeds { is_read_from(result, text) }

  spec table = csv.table_of(csv.without_bom(text, true), ',')
  var reader = csv.reader(text, ',')
  spec var done = 0
  loop {
    invariant 0 <= done <= table.size and csv.table_of(reader.remaining(), ',') == table[done..]
    invariant every row in table[..done] { is_empty_row(row) }

    if not reader.next() { fail Problem.missing_column(:chamber) }
    prove done < table.size and reader.row == table[done]
    spec done += 1
    if not is_empty(reader.row) { break }
  }

  layout = layout_of(reader.row, reader.line)

  spec first = done
  var chambers = Map<Text, Chamber>()
  while reader.next() {
    invariant reader.separator_byte() == ',' and not reader.is_exact()
    invariant first <= done <= table.size and csv.table_of(reader.remaining(), ',') == table[done..]
    invariant every row in table[first..done] { is_empty_row(row) or row.size == layout.width }
    invariant is_grouping(chambers, table[first..done], layout)

    prove done < table.size and reader.row == table[done]
    add_row(edit chambers, reader.row, layout, reader.line)
    spec done += 1
  }

  prove done == table.size
  proof values_are_the_chambers(chambers, table[first..], layout)
  prove has_header_at(chambers.values(), table, first - 1)
  chambers.values()
}

// Spreadsheets export an empty row as a line of commas.
fn is_empty(row: [Text]) -> Bool { row.all(cell => cell.is_blank()) }

// Where each column is in a row, and how many cells a row has.
data Layout { chamber: Size, celsius: Size, days: Size, value: Size, width: Size }
  where chamber < width and celsius < width and days < width and value < width

fn layout_of(header: [Text], line: Size) -> Layout {
  claim if succeeds { is_layout_of(result, header) }

  if header.any(cell => hides_a_row(cell)) { fail Problem.stray_quote(line) }
  Layout {
    chamber: position_of(:chamber, header, line),
    celsius: position_of(:celsius, header, line),
    days: position_of(:days, header, line),
    value: position_of(:value, header, line),
    width: header.size,
  }
}

// Only these four headings have to be unique, since the other columns are ignored.
fn position_of(column: Column, header: [Text], line: Size) -> Size {
  claim if succeeds { is_column(header, result, column.name) }

  names = header.map(heading => unicode.trim(heading).lower_ascii())
  position = names.find(column.name) else fail Problem.missing_column(column)
  if names[position + 1..].has(column.name) {
    fail Problem.not_csv(csv.ParseError { line, kind: :duplicate_column })
  }

  position
}

fn add_row(edit chambers: Map<Text, Chamber>, row: [Text], layout: Layout, line: Size) {
  // A row is refused just when something is wrong with it, and a bad cell is named with its line.
  claim succeeds == is_acceptable(row, layout, old chambers)
  claim if fails Problem.bad_cell(at, column) {
    at == line and not is_good_cell(row, layout, column)
  }

  // Its sample goes to its own chamber, and the others are left alone.
  claim if succeeds {
    every name: Text {
      if is_for(name, row, layout) {
        chambers.get(name) is some(chamber)
          and is_extended(chamber, (old chambers).get(name), name, row, layout)
      } else {
        identical(chambers.get(name), (old chambers).get(name))
      }
    }
  }

  if is_empty(row) { return }
  if row.size != layout.width {
    fail Problem.not_csv(csv.ParseError { line, kind: :wrong_cell_count })
  }

  if row.any(cell => hides_a_row(cell)) { fail Problem.stray_quote(line) }

  name = visible_name(row[layout.chamber])
  if name.is_empty() { fail Problem.bad_cell(line, :chamber) }
  celsius = Celsius.of(number(row[layout.celsius], line, :celsius))
    else fail Problem.bad_cell(line, :celsius)
  days = Days.of(number(row[layout.days], line, :days)) else fail Problem.bad_cell(line, :days)
  value = Value.of(number(row[layout.value], line, :value)) else fail Problem.bad_cell(line, :value)

  edit chamber = chambers.get_or_insert(name, Chamber { name, celsius })
  if chamber.celsius != celsius { fail Problem.changed_temperature(line, name) }
  chamber.samples.push(Sample { days, value })
}

// Pasted text can differ in ways that nobody can see, and those mustn't make a second chamber.
fn visible_name(cell: Str) -> Text {
  if cell.bytes.all(byte => byte is ' '..='~') { return unicode.trim(cell) }

  var visible = "", follows_cr = false
  for char in cell.chars {
    if is_invisible(char) { continue }

    // CR LF is one line break, so it's one space.
    if not (follows_cr and char == '\n') {
      visible.push_char(if char.is_space() { ' ' } else { char })
    }

    follows_cr = char == '\r'
  }

  unicode.nfc(unicode.trim(visible))
}

fn is_invisible(char: Char) -> Bool {
  unicode.is_default_ignorable(char) or (unicode.category(char) == :control and not char.is_space())
}

const separators = ascii_set(",\n")

// Two stray quotes in one column are valid CSV for a single cell that takes in all that's between
// them. That's at least a line break and one row's worth of cells.
fn hides_a_row(cell: Str) -> Bool {
  cell.has('\n') and (has_three_numbers(cell) or is_between_ditto_marks(cell))
}

fn has_three_numbers(cell: Str) -> Bool {
  cell.split_in(separators).filter(part => unicode.trim(part).to_float() is not none).size >= 3
}

// A ditto mark is a cell by itself, so there's a separator on its inner side. This finds a row
// whose numbers are mistyped or missing.
fn is_between_ditto_marks(cell: Str) -> Bool {
  parts = cell.split_in(separators).list()
  cell.count(",") >= 4 and parts[0].is_blank() and parts[parts.size - 1].is_blank()
}

fn number(cell: Str, line: Size, column: Column) -> F64 {
  unicode.trim(cell).to_float() else fail Problem.bad_cell(line, column)
}
