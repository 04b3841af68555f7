// Runs the real main on a simulated machine. README.md's examples are here, and the other such
// tests are in end_to_end/, with a file for each subject.
import server/scenarios { CommandResult, run_command }
import ./end_to_end/messages { already_there, better_law_warning, refused }
import ./end_to_end/studies { header, polymerization, polymerization_file, tensile_file }

pub fn with_tool(scene: fn()) {
  files = [("tensile.csv", tensile_file), ("polymerization.csv", polymerization_file)]
  scenarios.run(main, autostart: false, files: files, scene)
}

// Gives the rows to the program on standard input, under the usual header.
pub fn run_on(rows: Str, options: Str = "--shelf 20 --loss 50") -> CommandResult {
  run_command("- {options}", input: header + rows)
}

// The fit's numbers were checked by a separate calculation from the normal equations.
test "the example in the README" with scenarios {
  expected = """
    Shelf life at 20 °C, until 50% is lost:
      216 years (95% interval: 144 to 323)

    Activation energy: 103.8 kJ/mol (95% interval: 97.62 to 109.9)
    ln A: 30.93 for A per day (95% interval: 28.8 to 33.05)
    Correlation of slope and intercept: -0.99948

    Chamber  °C  Samples  Rate per day  Std. error
    A        60        5       0.00143        1.8%
    B        70        5       0.00442        1.8%
    C        80        5        0.0125        1.9%
    D        90        5        0.0314        1.9%

    """
  with_tool(() => {
    expect run_command("tensile.csv --shelf 20 --loss 50") == CommandResult { stdout: expected }
    expect run_command("tensile.csv --shelf 20 --loss 50 --confidence 99").stdout
      .contains("216 years (99% interval: 85.5 to 544)")
    expect run_command("tensile.csv --shelf -18 --loss 10").stdout
      .starts_with("Shelf life at -18 °C, until 10% is lost:\n")
  })
}

test "the Ekenstam example in the README" with scenarios {
  expected = """
    Shelf life at 20 °C, until the value falls to 300:
      456 years (95% interval: 232 to 893)

    Decay: Ekenstam's law
    Starting value: 1201 (95% interval: 1182 to 1221)
    Activation energy: 100.5 kJ/mol (95% interval: 91.04 to 109.9)
    ln A: 23.2 for A per day (95% interval: 20 to 26.41)
    Correlation of slope and intercept: -0.99967

    Chamber  °C  Samples  Rate per day  Std. error
    A        60        4    0.00000206       13.5%
    B        70        4    0.00000598        5.2%
    C        80        4     0.0000171        2.5%
    D        90        4     0.0000416        1.5%

    """
  with_tool(() => {
    expect run_on(polymerization, "--shelf 20 --until 300 --decay ekenstam")
      == CommandResult { stdout: expected }
    expect run_on(polymerization, "--shelf 20 --until 1185 --decay ekenstam")
      == refused(already_there)
  })
}

test "the warning in the README's example of --brief" with scenarios {
  with_tool(() => {
    expect run_command("tensile.csv --shelf 18 --loss 50 --decay ekenstam --confidence 90 --brief")
      == CommandResult {
        stdout: "18,317,209,478\n",
        stderr: "{better_law_warning("first-order")}\n",
      }
  })
}
