import random

const header = "chamber,celsius,days,value\n"

fn complaint(bytes: [u8]) -> Text {
  _ = read(bytes) catch problem { return problem.message() }
  "accepted"
}

test "reads a spreadsheet's export" {
  text = "\u{feff}Value, Days ,note,Chamber,Celsius\r\n"
    + "98.5,0,,\"hot, dry\",90\r\n\r\n,,,,\r\n 7e1 ,2.5,torn,\"hot, dry\",90.0\r\n"
  samples: List<Sample> = [Sample { days: 0, value: 98.5 }, Sample { days: 2.5, value: 70 }]
  expect read(text) == [Chamber { name: "hot, dry", celsius: 90, samples }]
}

test "an empty row is ignored, wherever it is and however many cells it has" {
  empty = each(" \n", ",,\n", ",,,\n")
  expect read("{empty}{header}A,80,0,1\n{empty}") == read("{header}A,80,0,1\n")
}

test "columns that are ignored may share a heading" {
  text = "chamber, celsius, days, value,{each(" , ", "note,note", "note,Note")}\nA,80,0,1,,\n"
  expect read(text) == [Chamber { name: "A", celsius: 80, samples: [Sample { days: 0, value: 1 }] }]
}

// Text that's pasted from a web page or a PDF often has one, and nobody can see it.
test "a no-break space doesn't make a second chamber" {
  expect read("{header}B,90,0,100\nB\u{a0},90,5,70\n").map(chamber => chamber.samples.size) == [2]
  expect complaint("{header}\u{a0},90,0,100\n") == "line 2: chamber has to be a name"
}

test "nor does any other difference that can't be seen" {
  pasted = each("Öfen\u{a0}2", "Öfen 2\u{200b}", "O\u{308}fen 2")
  chambers = read("{header}Öfen 2,90,0,100\n{pasted},90,5,70\n")
  expect chambers.map(chamber => chamber.samples.size) == [2]
}

// All of Unicode's white space, and the line break that takes two characters.
const white_spaces = [
  " ",
  "\t",
  "\n",
  "\r",
  "\r\n",
  "\u{b}",
  "\u{c}",
  "\u{85}",
  "\u{a0}",
  "\u{1680}",
  "\u{2000}",
  "\u{2001}",
  "\u{2002}",
  "\u{2003}",
  "\u{2004}",
  "\u{2005}",
  "\u{2006}",
  "\u{2007}",
  "\u{2008}",
  "\u{2009}",
  "\u{200a}",
  "\u{2028}",
  "\u{2029}",
  "\u{202f}",
  "\u{205f}",
  "\u{3000}",
]

// Every other control character, and some more that take no room.
fn invisibles() -> List<Text> {
  var found: List<Text> = ["\u{200b}", "\u{ad}", "\u{200e}", "\u{2060}", "\u{feff}"]
  for code in 0..0xa0 {
    text = "{Char(u8(code))}"
    if (code < 0x20 or code >= 0x7f) and not white_spaces.has(text) { found.push(text) }
  }

  found
}

fn name_read_from(cell: Str) -> Text { read("{header}\"{cell}\",80,0,1\n")[0].name }

test "in a name, each white space is one space, and what's invisible is dropped before trimming" {
  word = each("Oven", "Öfen")
  for space in white_spaces {
    expect name_read_from("{word}{space}A") == "{word} A"
    expect name_read_from("{word}{space}{space}A") == "{word}  A"
    for unseen in invisibles() {
      gap = "{unseen}{space}{unseen}"
      expect name_read_from("{gap}{word}{gap}A{unseen}2{gap}") == "{word} A2"
      expect name_read_from(gap) fails :bad_cell(2, :chamber)
    }
  }
}

test "a bad cell is refused, with its line" {
  expect complaint("{header}A,80,0,1\n\n ,80,0,1") == "line 4: chamber has to be a name"
  expect complaint("{header}A,{each("-273.15", "80C", "")},0,1")
    == "line 2: celsius has to be a number above -273.15"
  expect complaint("{header}A,80,{each("-1", "inf", "1e999")},1")
    == "line 2: days has to be a number, 0 or more"
  expect complaint("{header}A,80,0,{each("0", "-5", "nan", "")}")
    == "line 2: value has to be a number above 0"
}

test "a bad file is refused" {
  expect read("") fails :missing_column(:chamber)
  expect read("chamber,celsius,weeks,value\n") fails :missing_column(:days)
  expect read("chamber,celsius,days,value,Value\n") fails :not_csv(_)
  expect read([0xff]) fails :not_utf8
  expect read("{header}A,80,0,1\nA,70,1,1") fails :changed_temperature(3, "A")

  expect complaint([0xff]) == "the measurements aren't UTF-8 text"
  expect complaint("chamber;celsius;days;value\n")
    == "there's no chamber column: the first line should be chamber,celsius,days,value"

  // A decimal comma makes an extra cell, which mustn't be dropped.
  expect complaint("{header}A,80,0,98,5")
    == "a row has a different number of cells than the header, on line 2"
}

type Oven = north | south | east

test "every row ends up in its own chamber, in order" (rows: List<(Oven, u16, u16)>) {
  var text = copy header
  for (oven, days, value) in rows { text.add("{oven.name},{60 + Int(oven)},{days},{value}.5\n") }

  chambers = read(text)
  expect chambers.sum(chamber => chamber.samples.size) == rows.size
  for chamber in chambers {
    oven = Oven.from_name(chamber.name) else panic("no name is made up")
    expect chamber.celsius == F64(60 + Int(oven))
    expect chamber.samples == rows
      .filter(row => row.0 == oven)
      .map(row => Sample { days: F64(row.1), value: F64(row.2) + 0.5 })
  }
}

// Names that need quotes, or that a careless reader would merge, with their temperatures.
const ovens: List<(Text, F64)> = [
  ("A", 80),
  ("a", 80),
  ("A 2", -18.5),
  ("hot, dry", 90),
  ("\"B\"", 0),
  ("Öfchen", 62.25),
  ("Ofchen", 62.25),
  ("A2", 40),
  ("#7", 70),
  ("chamber", 105),
  ("80", 60),
]

const notes = ["", "torn", "7", "1,5", "said \"ok\"", "\"", "two\nlines", "a, b,\r\n\r\nc, d, 12"]

fn one_of(choices: [Str], edit rng: random.Rng) -> Text { choices[rng.below(choices.size)] }

// One of several ways to write a multiple of a quarter.
fn spelled(number: F64, edit rng: random.Rng) -> Text {
  sign = if number < 0.0 { "-" } else { one_of(["", "+", "0"], edit rng) }
  size = number.abs()
  sign + one_of(["{size}", size.to_fixed(4), "{size * 100.0}e-2", "{size}E+0"], edit rng)
}

// One of many ways to write a name that all look the same.
fn lookalike(name: Str, edit rng: random.Rng) -> Text {
  unseen = invisibles()
  var text = ""
  for char in name.chars {
    text.add(match char {
      ' ' => one_of(white_spaces, edit rng)
      'Ö' => one_of(["Ö", "O\u{308}"], edit rng)
      else => "{char}"
    })

    if rng.below(8) == 0 { text.add(unseen[rng.below(unseen.size)]) }
  }

  text
}

// A cell with or without spaces around it, which is quoted if it has to be, and sometimes if not.
fn dressed(text: Str, edit rng: random.Rng) -> Text {
  spaces = ["", "", " ", "\t ", "\u{a0}"]
  padded = one_of(spaces, edit rng) + text + one_of(spaces, edit rng)
  is_quoted = rng.below(4) == 0 or text.bytes.any(byte => byte is ',' | '"' | '\n' | '\r')
  if is_quoted { "\"{padded.replace("\"", "\"\"")}\"" } else { padded }
}

// A file as a person or a spreadsheet might write it. In `layout`, none is a column of notes.
data MessyFile { text: Text, layout: List<Column?> }

fn MessyFile.new(edit rng: random.Rng) -> MessyFile {
  var layout: List<Column?> = [:chamber, :celsius, :days, :value]
  layout.grow_by(rng.below(3), none)
  rng.shuffle(edit layout)

  var file = MessyFile { text: one_of(["", "\u{feff}"], edit rng), layout }
  headings = List.filled_by(layout.size, index => match layout[index] {
    some(column) => one_of([column.name, column.name.upper_ascii()], edit rng)
    none => one_of(["", "value {index}"], edit rng)
  })

  file.add_empty_rows(edit rng)
  file.add_line(headings, edit rng)
  file
}

fn MessyFile.add_line(edit self, cells: [Text], edit rng: random.Rng) {
  @text.add(cells.map(text => dressed(text, edit rng)).join(","))
  @text.add(one_of(["\n", "\r\n"], edit rng))
}

// Adds none, as often as not.
fn MessyFile.add_empty_rows(edit self, edit rng: random.Rng) {
  if rng.below(5) == 0 { @text.add(one_of(["\n", "\r\n\n"], edit rng)) }
  if rng.below(5) == 0 { @add_line(List<Text>.filled(@layout.size, ""), edit rng) }
  if rng.below(5) == 0 { @add_line(List<Text>.filled(1 + rng.below(8), ""), edit rng) }
}

// Adds a row, perhaps after some empty ones, and returns its line. `cells` go by `Column`'s order.
fn MessyFile.add_row(edit self, cells: [Text], edit rng: random.Rng) -> Int {
  @add_empty_rows(edit rng)

  line = @text.count("\n") + 1
  row = @layout.map(place => match place {
    some(column) => cells[Int(column)]
    none => one_of(notes, edit rng)
  })

  @add_line(row, edit rng)
  line
}

// Adds up to 20 good rows, and returns the chambers that they describe. Some rows repeat.
fn MessyFile.add_good_rows(edit self, edit rng: random.Rng) -> List<Chamber> {
  var chambers = List<Chamber>()
  for _ in 0..rng.below(21) {
    (name, celsius) = ovens[rng.below(ovens.size)]
    most = [2, 4000][rng.below(2)]
    sample = Sample { days: F64(rng.below(most)) / 4.0, value: F64(1 + rng.below(most)) / 4.0 }
    numbers =
      [celsius, F64(sample.days), F64(sample.value)].map(number => spelled(number, edit rng))
    _ = @add_row([lookalike(name, edit rng)] + numbers, edit rng)

    match chambers.find_where(chamber => chamber.name == name) {
      some(index) => chambers[index].samples.push(sample)
      none => chambers.push(Chamber { name, celsius, samples: [sample] })
    }
  }

  chambers
}

test "every measurement in a messy file is read as it was meant" (seed: u64) {
  var rng = random.new(seed), file = MessyFile.new(edit rng)
  chambers = file.add_good_rows(edit rng)
  expect read(file.text) == chambers
  expect read(file.text.trim_suffix("\n").trim_suffix("\r")) == chambers
}

const not_numbers = [
  "", "-", ".", "n/a", "NaN", "inf", "1e999", "1e", "8O", "80C", "80%", "98,5", "1 000", "1_000",
  "1.2.3", "0x10", "<5", "5-6", "--5", "−5", "８０", "5\n6",
]

fn bad_text(column: Column, edit rng: random.Rng) -> Text {
  if column != :chamber and rng.below(3) > 0 { return one_of(not_numbers, edit rng) }
  match column {
    :chamber => ""
    :celsius => one_of(["-273.15", "-300"], edit rng)
    :days => one_of(["-1", "-1e-300"], edit rng)
    :value => one_of(["0", "-0", "-5", "1e-999"], edit rng)
  }
}

test "one bad cell anywhere in a messy file is refused, with its line" (seed: u64, column: Column) {
  var rng = random.new(seed), file = MessyFile.new(edit rng)
  _ = file.add_good_rows(edit rng)
  var cells: List<Text> = ["A", "80", "5", "90"]
  cells[Int(column)] = bad_text(column, edit rng)
  line = file.add_row(cells, edit rng)
  _ = file.add_good_rows(edit rng)
  expect complaint(file.text) == Problem.bad_cell(line, column).message()
}

test "a row with only one cell filled in isn't taken for an empty one" (seed: u64, column: Column) {
  var rng = random.new(seed), file = MessyFile.new(edit rng)
  var cells = List<Text>.filled(4, "")
  cells[Int(column)] = "80"
  line = file.add_row(cells, edit rng)
  first_empty: Column = if column == :chamber { :celsius } else { :chamber }
  expect complaint(file.text) == Problem.bad_cell(line, first_empty).message()
}

test "a changed temperature anywhere in a messy file is refused, with its line" (seed: u64) {
  var rng = random.new(seed), file = MessyFile.new(edit rng)
  _ = file.add_row(["A", "80", "0", "100"], edit rng)
  _ = file.add_good_rows(edit rng)
  line = file.add_row(["A", one_of(["79", "80.00000000000001"], edit rng), "5", "90"], edit rng)
  expect complaint(file.text) == "line {line}: chamber A had another temperature on an earlier line"
}

test "a row with a cell too few or too many is refused, with its line" (seed: u64, is_short: Bool) {
  var rng = random.new(seed), file = MessyFile.new(edit rng)
  _ = file.add_good_rows(edit rng)
  line = file.text.count("\n") + 1
  file.add_line(List<Text>.filled(file.layout.size + if is_short { -1 } else { 1 }, "80"), edit rng)
  expect complaint(file.text)
    == "a row has a different number of cells than the header, on line {line}"
}

fn stray_quote_on(line: Int) -> Text {
  "line {line}: a quoted cell runs on to later lines, and seems to hold a measurement: "
    + "look for a stray \" mark"
}

// To CSV, all that's between two such marks is one cell, so the row count still looks right.
test "ditto marks don't swallow a measurement" {
  with_notes = "chamber,celsius,days,value,note\nA,70,0,100,torn\n"
  expect complaint(with_notes + "A,70,5,95,\"\nA,70,7,93,\"\n") == stray_quote_on(3)
  expect complaint("{header}A,70,0,100\n\",70,5,95\n\",70,7,93\n") == stray_quote_on(3)
  expect complaint("chamber,celsius,days,value,\"note\nA,70,0,100,tear of 2\"\n")
    == stray_quote_on(1)
}

test "nor one that has a typing mistake" {
  with_notes = "chamber,celsius,days,value,note\nA,70,0,100,torn\n"
  expect complaint(with_notes + "A,70,5,95,\"\nA,70,7,9O,\"\n") == stray_quote_on(3)
}

test "a pair of stray quotes is refused, whichever column of notes has them" {
  (position, gap, line_end) = (each(0..5), each(0..3), each("\n", "\r\n"))
  var text = ""
  for index in 0..(gap + 3) {
    var cells: List<Text> = ["A", " 70", "{index} ", "9e1"]
    if index == 0 { cells = Column.all.map(column => "{column.name}") }
    cells.insert(position, if index == 1 or index == gap + 2 { "\"" } else { "" })
    text.add(cells.join(",") + line_end)
  }

  expect complaint(text) == stray_quote_on(2)
}

test "a pair of ditto marks is refused, whatever their rows hold" (seed: u64) {
  var rng = random.new(seed)
  position = rng.below(5)
  line_end = one_of(["\n", "\r\n"], edit rng)
  var headings = Column.all.map(column => "{column.name}")
  headings.insert(position, "note")

  var text = headings.join(",") + line_end
  for _ in 0..2 {
    var cells = List.filled_by(4, _ => one_of(["70", "", " ", "9O", "n/a"], edit rng))
    cells.insert(position, "\"")
    text.add(cells.join(",") + line_end)
  }

  expect complaint(text) == stray_quote_on(2)
}

test "a note may have several lines, or several numbers" {
  note = each("torn\nat one edge, twice", "15,15,14,16", "widths\n15,14", "\ntorn, brown\n")
  expect read("chamber,celsius,days,value,note\nA,80,0,1,\"{note}\"\n").size == 1
}
