// Reading the file. measurements.tests has the format's finer points.
import server/scenarios { CommandResult, run_command }
import ../main { run_on, with_tool }
import ./messages { bad_input }
import ./studies { tensile }

test "a spreadsheet's export is read as it was meant" with scenarios {
  export = "\u{feff}Value, Days ,Note,CHAMBER,Celsius\r\n"
    + "60.2,0,,\"north, dry\",70\r\n59.9,0,,east,80\r\n60.5,0,,West,90\r\n,,,,\r\n"
    + " 46.2 ,10,\"torn\r\nat one edge\",West,90.0\r\n49.3,2e1,, east ,80\r\n"
    + "53.1,30,,\"north, dry\",70\r\n\r\n36.4,20,,West,90\r\n"
    + "40.0,40,\"1\"\" strip\",east,80\r\n48.3,60,,\"north, dry\",70"
  expected = """
    Shelf life at 18 °C, until 30% is lost:
      138 years (95% interval: 39.3 to 482)

    Activation energy: 99.98 kJ/mol (95% interval: 83.25 to 116.7)
    ln A: 29.44 for A per day (95% interval: 23.78 to 35.11)
    Correlation of slope and intercept: -0.99977

    Chamber     °C  Samples  Rate per day  Std. error
    north, dry  70        3       0.00367        7.0%
    east        80        3        0.0101        3.8%
    West        90        3        0.0254        3.0%

    """
  with_tool(() => {
    scenarios.write_file("export.csv", export)
    expect run_command("export.csv --shelf 18 --loss 30") == CommandResult { stdout: expected }
  })
}

test "bad input exits with 2" with scenarios {
  with_tool(() => {
    expect run_on("A,80,0,none\n") == bad_input("line 2: value has to be a number above 0")

    expect run_command("x.csv --shelf 20 --loss 50")
      == bad_input("\"x.csv\": no such file or folder")
  })
}

test "ditto marks that would swallow a row are refused, with their line" with scenarios {
  input = "chamber,celsius,days,value,note\nA,70,0,60.2,rag\nA,70,30,53.1,\"\nA,70,60,48.3,\"\n"
    + "B,90,0,60.5,\nB,90,10,46.2,\nB,90,20,36.4,\n"
  problem = "line 3: a quoted cell runs on to later lines, and seems to hold a measurement: "
    + "look for a stray \" mark"
  with_tool(() => {
    expect run_command("- --shelf 20 --loss 50", input: input) == bad_input(problem)
  })
}

test "a chamber whose temperature changes is refused, with its line" with scenarios {
  rows = "A,70,0,60.2\nA,70,30,53.1\nB,90,0,60.5\n" + "B,90,10,46.2\nA,71,60,48.3\nB,90,20,36.4\n"
  with_tool(() => {
    expect run_on(rows) == bad_input("line 6: chamber A had another temperature on an earlier line")
  })
}

test "a control character or a tab in a name doesn't split its chamber" with scenarios {
  clean = tensile.replace("A,", "Oven A,")
  pasted = clean
    .replace("A,60,0,", "A\u{7f},60,0,")
    .replace("A,60,90,", "A\u{7f},60,90,")
    .replace("Oven A,", "Oven\tA,")
    .replace("B,70,0,", "\u{1f}B\u{9d},70,0,")
    .replace("B,70,30,", "\u{1f}B\u{9d},70,30,")
  with_tool(() => {
    outcome = run_on(pasted)
    expect outcome.stdout.contains("216 years (95% interval: 144 to 323)")
    expect outcome == run_on(clean)
  })
}
