// These tests run the real main on a simulated machine.
import server/scenarios { CommandResult, run_command }

const tensile: [u8] = embed "../examples/tensile.csv"
const header = "chamber,celsius,days,value\n"

fn with_tool(scene: fn()) {
  text = tensile.utf8() else panic("the example is text")
  scenarios.run(main, autostart: false, files: [("tensile.csv", text)], scene)
}

fn run_on(rows: Str) -> CommandResult {
  run_command("- --shelf 20 --loss 50", input: header + rows)
}

fn refused(reason: Str) -> CommandResult {
  CommandResult { exit_code: 1, stderr: "paperlife: refused: {reason}\n" }
}

// The fit's numbers were checked by a separate calculation from the normal equations.
test "the example in the README" with scenarios {
  expected = """
    Shelf life at 20 °C, until 50% is lost:
      216 years (95% interval: 144 to 322)

    Activation energy: 103.8 kJ/mol (95% interval: 97.65 to 109.9)
    ln A: 30.93 for A per day (95% interval: 28.81 to 33.05)
    Correlation of slope and intercept: -0.99948

    Chamber  °C  Samples  Rate per day  Std. error
    A        60        5       0.00143        1.8%
    B        70        5       0.00442        1.8%
    C        80        5        0.0125        1.9%
    D        90        5        0.0314        1.9%

    """
  with_tool(() => {
    expect run_command("tensile.csv --shelf 20 --loss 50") == CommandResult { stdout: expected }
    expect run_command("tensile.csv --shelf 20 --loss 50 --confidence 99").stdout
      .contains("216 years (99% interval: 86 to 541)")
    expect run_command("tensile.csv --shelf -18 --loss 10").stdout
      .starts_with("Shelf life at -18 °C, until 10% is lost:\n")
  })
}

test "one temperature is refused, however it's spelled" with scenarios {
  with_tool(() => {
    expect run_on("A,80,0,100\nA,80,5,90\nA,80,9,80\nB,80.0,0,100\nB,8e1,9,70\nC,+80,0,100\n")
      == refused(
        "all the data is from a single temperature, and an activation energy takes two or more"
      )
  })
}

test "a hotter chamber that ages no faster is refused" with scenarios {
  hotter = each("B,90,0,100\nB,90,5,95\nB,90,9,90\n", "B,90,0,300\nB,90,5,270\nB,90,9,240\n")
  with_tool(() => {
    expect run_on("A,80,0,100\nA,80,5,90\nA,80,9,80\n" + hotter) == refused(
      "the fitted activation energy is zero or negative, so heat doesn't speed this aging"
    )
  })
}

test "bad input exits with 2" with scenarios {
  with_tool(() => {
    expect run_on("A,80,0,none\n") == CommandResult {
      exit_code: 2,
      stderr: "paperlife: line 2: value has to be a number above 0\n",
    }

    expect run_command("x.csv --shelf 20 --loss 50")
      == CommandResult { exit_code: 2, stderr: "paperlife: \"x.csv\": no such file or folder\n" }
  })
}

test "a missing or impossible option exits with 2" with scenarios {
  options = each(
    "--shelf 20",
    "--loss 50",
    "--shelf -273.15 --loss 50",
    "--shelf nan --loss 50",
    "--shelf inf --loss 50",
    "--shelf 20 --loss 0",
    "--shelf 20 --loss 100",
    "--shelf 20 --loss 50 --confidence 0.95",
    "--shelf 20 --loss 50 --confidence 100",
  )
  with_tool(() => {
    outcome = run_command("tensile.csv {options}")
    expect outcome.exit_code == 2 and outcome.stdout == ""
  })
}

test "warnings come right under the lifetime" with scenarios {
  with_tool(() => {
    lines = run_on("A,70,0,100\nA,70,10,90\nA,70,20,82\nB,90,0,100\nB,90,5,70\n").stdout.lines()
    expect lines[2]
      == "Warning: two chambers always fit a line, so the intervals cover only the samples' scatter."
  })
}
