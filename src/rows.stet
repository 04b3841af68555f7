// What a file's rows mean, for the claims that none is skipped or misread.
part of measurements

// A row's cells, as the csv library's own specification gives them.
type Row = List<List<u8>>

spec fn text_of(cell: [u8]) -> Str {
  claim result.size <= Size.max_items()

  if cell.size > Size.max_items() { "" } else { cell.utf8() else "" }
}

spec fn is_heading(cell: [u8], name: Str) -> Bool {
  unicode.trim(text_of(cell)).lower_ascii() == name
}

// True if `position` is the one column with this name.
spec fn is_column(header: Row, position: Int, name: Str) -> Bool {
  0 <= position < header.size
    and every index, cell in header { is_heading(cell, name) == (index == position) }
}

spec fn is_layout_of(layout: Layout, header: Row) -> Bool {
  layout.width == header.size
    and is_column(header, layout.chamber, "chamber")
    and is_column(header, layout.celsius, "celsius")
    and is_column(header, layout.days, "days")
    and is_column(header, layout.value, "value")
}

spec fn is_empty_row(row: Row) -> Bool {
  every cell in row { text_of(cell).is_blank() }
}

spec fn is_for(name: Str, row: Row, layout: Layout) -> Bool {
  row.size == layout.width
    and not is_empty_row(row)
    and visible_name(text_of(row[layout.chamber])) == name
}

spec fn number_in(cell: [u8]) -> F64? { unicode.trim(text_of(cell)).to_float() }

spec fn says(row: Row, position: Int, number: F64) -> Bool {
  0 <= position < row.size and number_in(row[position]) == number
}

spec fn is_measurement(row: Row, layout: Layout, celsius: F64, sample: Sample) -> Bool {
  says(row, layout.celsius, celsius)
    and says(row, layout.days, sample.days)
    and says(row, layout.value, sample.value)
}

spec fn is_good_cell(row: Row, layout: Layout, column: Column) -> Bool {
  row.size == layout.width and match column {
    :chamber => visible_name(text_of(row[layout.chamber])) != ""
    :celsius =>
      number_in(row[layout.celsius]) is some(celsius) and celsius > -273.15 and celsius.is_finite()
    :days => number_in(row[layout.days]) is some(days) and days >= 0.0
    :value => number_in(row[layout.value]) is some(value) and value > 0.0
  }
}

spec fn is_acceptable(row: Row, layout: Layout, earlier: Map<Text, Chamber>) -> Bool {
  if is_empty_row(row) { return true }
  if row.size != layout.width or any cell in row { hides_a_row(text_of(cell)) } { return false }
  is_good_cell(row, layout, :chamber)
    and is_good_cell(row, layout, :celsius)
    and is_good_cell(row, layout, :days)
    and is_good_cell(row, layout, :value)
    and if earlier.get(visible_name(text_of(row[layout.chamber]))) is some(chamber) {
      says(row, layout.celsius, chamber.celsius)
    }
}

// True if `after` is the chamber that was there before, or else a new one, with the row's sample
// added.
spec fn is_extended(after: Chamber, before: Chamber?, name: Str, row: Row, layout: Layout) -> Bool {
  if after.samples.size == 0 { return false }
  last = after.samples.size - 1
  is_measurement(row, layout, after.celsius, after.samples[last]) and match before {
    some(earlier) => after.name == earlier.name
      and identical(after.celsius, earlier.celsius)
      and identical(after.samples[..last], earlier.samples[..])
    none => after.name == name and last == 0
  }
}

spec fn rows_for(name: Str, rows: [Row], layout: Layout) -> List<Row> {
  rows.filter(row => is_for(name, row, layout))
}

// True if the chamber's samples are those of the rows that name it, one each and in order.
spec fn has_its_rows(chamber: Chamber, rows: [Row], layout: Layout) -> Bool {
  own = rows_for(chamber.name, rows, layout)
  own.size > 0 and own.size == chamber.samples.size and every index in 0..own.size {
    is_measurement(own[index], layout, chamber.celsius, chamber.samples[index])
  }
}

spec fn is_grouping(chambers: Map<Text, Chamber>, rows: [Row], layout: Layout) -> Bool {
  every name: Text {
    match chambers.get(name) {
      some(chamber) => chamber.name == name and has_its_rows(chamber, rows, layout)
      none => rows_for(name, rows, layout).size == 0
    }
  }
}

// True if each row that isn't empty is a sample of exactly one chamber, and there are no others.
spec fn are_chambers_of(chambers: [Chamber], rows: [Row], layout: Layout) -> Bool {
  (every row in rows {
    is_empty_row(row) or any chamber in chambers { is_for(chamber.name, row, layout) }
  })
    and (every chamber in chambers { has_its_rows(chamber, rows, layout) })
    and every later in 0..chambers.size {
      every earlier in 0..later { chambers[earlier].name != chambers[later].name }
    }
}

spec fn is_read_from(chambers: [Chamber], file: [u8]) -> Bool {
  table = csv.table_of(csv.without_bom(file, true), ',')
  any header in 0..table.size { has_header_at(chambers, table, header) }
}

// True if only empty rows come before that one, and the chambers are those of the rows after it.
spec fn has_header_at(chambers: [Chamber], table: [Row], header: Int) -> Bool {
  0 <= header < table.size
    and (every row in table[..header] { is_empty_row(row) })
    and any layout: Layout {
      is_layout_of(layout, table[header]) and are_chambers_of(chambers, table[header + 1..], layout)
    }
}

proof fn values_are_the_chambers(chambers: Map<Text, Chamber>, rows: [Row], layout: Layout) {
  require is_grouping(chambers, rows, layout),
    every row in rows { is_empty_row(row) or row.size == layout.width }

  claim are_chambers_of(chambers.values(), rows, layout)

  values = chambers.values()

  prove every index in 0..rows.size {
    is_empty_row(rows[index]) or any chamber in values { is_for(chamber.name, rows[index], layout) }
  } by {
    row_has_a_chamber(chambers, rows, layout, index)
  }
}

proof fn row_has_a_chamber(chambers: Map<Text, Chamber>, rows: [Row], layout: Layout, index: Int) {
  require is_grouping(chambers, rows, layout),
    0 <= index < rows.size,
    is_empty_row(rows[index]) or rows[index].size == layout.width

  claim is_empty_row(rows[index])
    or any chamber in chambers.values() { is_for(chamber.name, rows[index], layout) }

  if not is_empty_row(rows[index]) {
    name = visible_name(text_of(rows[index][layout.chamber]))
    prove rows_for(name, rows, layout).size > 0
  }
}
