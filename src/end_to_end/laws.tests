// The warnings that the decay law may be the wrong one.
import server/scenarios { CommandResult, run_command }
import ../main { run_on, with_tool }
import ./messages { barely_aged_warning, better_law_warning, two_times_warning }
import ./studies { polymerization }

test "a paper that follows Ekenstam's law gets a warning of that, ahead of any other"
    with scenarios {
  expected = """
    Shelf life at 20 °C, until 75% is lost:
      29.2 years (95% interval: 2.87 to 297)
    {better_law_warning("ekenstam")}
    {barely_aged_warning("A")}
    {barely_aged_warning("B")}

    Activation energy: 65.18 kJ/mol (95% interval: 34.47 to 95.88)
    ln A: 17.79 for A per day (95% interval: 7.504 to 28.08)
    Correlation of slope and intercept: -0.99982

    Chamber  °C  Samples  Rate per day  Std. error
    A        60        4       0.00227       86.3%
    B        70        4       0.00601       32.5%
    C        80        4        0.0132       14.9%
    D        90        4        0.0221        8.8%

    """
  with_tool(() => {
    expect run_on(polymerization, "--shelf 20 --loss 75") == CommandResult { stdout: expected }
  })
}

test "and so does a first-order paper that's fitted by Ekenstam's law" with scenarios {
  expected = """
    Shelf life at 18 °C, until 50% is lost:
      317 years (90% interval: 209 to 478)
    {better_law_warning("first-order")}

    Decay: Ekenstam's law
    Starting value: 62.32 (90% interval: 61.19 to 63.47)
    Activation energy: 103.2 kJ/mol (90% interval: 97.42 to 109.1)
    ln A: 26.85 for A per day (90% interval: 24.84 to 28.86)
    Correlation of slope and intercept: -0.99948

    Chamber  °C  Samples  Rate per day  Std. error
    A        60        5     0.0000295        5.1%
    B        70        5     0.0000907        5.0%
    C        80        5      0.000251        5.3%
    D        90        5       0.00064        5.3%

    """
  with_tool(() => {
    expect run_command("tensile.csv --shelf 18 --loss 50 --decay ekenstam --confidence 90")
      == CommandResult { stdout: expected }
  })
}

// A 100-year paper that follows Ekenstam's law.
test "replicates at only two times get a warning that the law can't be checked" with scenarios {
  rows = "A,60,0,1198\nA,60,0,1202\nA,60,120,824\nA,60,120,828\n"
    + "B,70,0,1198\nB,70,0,1202\nB,70,120,520\nB,70,120,524\n"
    + "C,80,0,1198\nC,80,0,1202\nC,80,120,265\nC,80,120,269\n"
    + "D,90,0,1198\nD,90,0,1202\nD,90,120,119\nD,90,120,123\n"
  expected = """
    Shelf life at 20 °C, until 50% is lost:
      11.3 years (95% interval: 2.79 to 45.5)
    {two_times_warning}

    Activation energy: 60.8 kJ/mol (95% interval: 39.53 to 82.06)
    ln A: 16.26 for A per day (95% interval: 8.903 to 23.61)
    Correlation of slope and intercept: -0.99949

    Chamber  °C  Samples  Rate per day  Std. error
    A        60        4       0.00311        2.5%
    B        70        4       0.00694        1.1%
    C        80        4        0.0125        0.6%
    D        90        4        0.0191        0.4%

    """
  with_tool(() => {
    expect run_on(rows) == CommandResult { stdout: expected }
    expect run_on(rows, "--shelf 20 --loss 50 --brief")
      == CommandResult { stdout: "20,11.3,2.79,45.5\n", stderr: "{two_times_warning}\n" }
  })
}
