// Reading the file. measurements.tests has the format's finer points.
import server/scenarios { run_command }
import ../main { run_on, with_tool }
import ./messages { bad_input }
import ./studies { tensile }

test "bad input exits with 2" with scenarios {
  with_tool(() => {
    expect run_on("A,80,0,none\n") == bad_input("line 2: value has to be a number above 0")

    expect run_command("x.csv --shelf 20 --loss 50")
      == bad_input("\"x.csv\": no such file or folder")
  })
}

test "a control character or a tab in a name doesn't split its chamber" with scenarios {
  clean = tensile.replace("A,", "Oven A,")
  pasted = clean
    .replace("A,60,0,", "A\u{7f},60,0,")
    .replace("A,60,90,", "A\u{7f},60,90,")
    .replace("Oven A,", "Oven\tA,")
    .replace("B,70,0,", "\u{1f}B\u{9d},70,0,")
    .replace("B,70,30,", "\u{1f}B\u{9d},70,30,")
  with_tool(() => {
    outcome = run_on(pasted)
    expect outcome.stdout.contains("216 years (95% interval: 144 to 323)")
    expect outcome == run_on(clean)
  })
}
