// Reads a CSV file of measurements, and groups them by chamber.
import csv

pub type Celsius = F64
  where it > -273.15 and it.is_finite(), "has to be above absolute zero, which is -273.15"

pub type Days = F64 where it >= 0.0
pub type Value = F64 where it > 0.0

pub data Sample { days: Days, value: Value }
pub data Chamber { name: Text, celsius: Celsius, samples: List<Sample> = [] }

pub table Column | expected: Str {
  chamber        | "a name"
  celsius        | "a number above -273.15"
  days           | "a number, 0 or more"
  value          | "a number above 0"
}

pub type Problem =
  | not_utf8
  | not_csv(csv.ParseError)
  | missing_column(Column)
  | bad_cell(line: Int, column: Column)
  | changed_temperature(line: Int, chamber: Text)

pub fn Problem.message(self) -> Text {
  match self {
    :not_utf8 => "the measurements aren't UTF-8 text"
    :not_csv(reason) => "{reason}"
    :missing_column(column) =>
      "there's no {column.name} column: the first line should be chamber,celsius,days,value"
    :bad_cell(line, column) => "line {line}: {column.name} has to be {column.expected}"
    :changed_temperature(line, chamber) =>
      "line {line}: chamber {chamber} had another temperature on an earlier line"
  }
}

// The chambers come in the order of their first rows.
pub fn read(bytes: [u8]) -> List<Chamber> {
  text = bytes.utf8() else fail Problem.not_utf8
  read_rows(text) catch csv.ParseError(reason) { fail Problem.not_csv(reason) }
}

fn read_rows(text: Str) -> List<Chamber> {
  var reader = csv.named_reader(text, ',')
  reader.rename_columns(name => name.trim().lower_ascii())
  for column in Column.all {
    if not reader.names.has(column.name) { fail Problem.missing_column(column) }
  }

  var chambers = Map<Text, Chamber>()
  while reader.next() {
    // Spreadsheets export an empty row as a line of commas.
    if reader.row.all(cell => cell.is_blank()) { continue }

    name = cell(reader, :chamber)
    if name.is_empty() { fail bad_cell(reader, :chamber) }
    celsius = Celsius.of(number(reader, :celsius)) else fail bad_cell(reader, :celsius)
    days = Days.of(number(reader, :days)) else fail bad_cell(reader, :days)
    value = Value.of(number(reader, :value)) else fail bad_cell(reader, :value)

    edit chamber = chambers.get_or_insert(name, Chamber { name, celsius })
    if chamber.celsius != celsius { fail Problem.changed_temperature(reader.line, name) }
    chamber.samples.push(Sample { days, value })
  }

  chambers.values()
}

fn cell(reader: csv.Reader, column: Column) -> Text {
  (reader.get(column.name) else panic("the header has every column")).trim()
}

fn number(reader: csv.Reader, column: Column) -> F64 {
  cell(reader, column).to_float() else fail bad_cell(reader, column)
}

fn bad_cell(reader: csv.Reader, column: Column) -> Problem { :bad_cell(reader.line, column) }
