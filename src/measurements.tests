const header = "chamber,celsius,days,value\n"

fn complaint(bytes: [u8]) -> Text {
  _ = read(bytes) catch problem { return problem.message() }
  "accepted"
}

test "reads a spreadsheet's export" {
  text = "\u{feff}Value, Days ,note,Chamber,Celsius\r\n"
    + "98.5,0,,\"hot, dry\",90\r\n\r\n,,,,\r\n 7e1 ,2.5,torn,\"hot, dry\",90.0\r\n"
  samples: List<Sample> = [Sample { days: 0, value: 98.5 }, Sample { days: 2.5, value: 70 }]
  expect read(text) == [Chamber { name: "hot, dry", celsius: 90, samples }]
}

test "a bad cell is refused, with its line" {
  expect complaint("{header}A,80,0,1\n\n ,80,0,1") == "line 4: chamber has to be a name"
  expect complaint("{header}A,{each("-273.15", "80C", "")},0,1")
    == "line 2: celsius has to be a number above -273.15"
  expect complaint("{header}A,80,{each("-1", "inf", "1e999")},1")
    == "line 2: days has to be a number, 0 or more"
  expect complaint("{header}A,80,0,{each("0", "-5", "nan", "")}")
    == "line 2: value has to be a number above 0"
}

test "a bad file is refused" {
  expect read("") fails :missing_column(:chamber)
  expect read("chamber,celsius,weeks,value\n") fails :missing_column(:days)
  expect read("chamber,celsius,days,value,Value\n") fails :not_csv(_)
  expect read([0xff]) fails :not_utf8
  expect read("{header}A,80,0,1\nA,70,1,1") fails :changed_temperature(3, "A")

  // A decimal comma makes an extra cell, which mustn't be dropped.
  expect complaint("{header}A,80,0,98,5")
    == "a row has a different number of cells than the header, on line 2"
}

type Oven = north | south | east

test "every row ends up in its own chamber, in order" (rows: List<(Oven, u16, u16)>) {
  var text = copy header
  for (oven, days, value) in rows { text.add("{oven.name},{60 + Int(oven)},{days},{value}.5\n") }

  chambers = read(text)
  expect chambers.sum(chamber => chamber.samples.size) == rows.size
  for chamber in chambers {
    oven = Oven.from_name(chamber.name) else panic("no name is made up")
    expect chamber.celsius == F64(60 + Int(oven))
    expect chamber.samples == rows
      .filter(row => row.0 == oven)
      .map(row => Sample { days: F64(row.1), value: F64(row.2) + 0.5 })
  }
}
