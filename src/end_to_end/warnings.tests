// Where the warnings come, and those about the line and about units. The others are in
// scatter.tests, laws.tests and copies.tests.
import server/scenarios { CommandResult }
import ../main { run_on, with_tool }
import ./messages {
  all_repeated_warning, barely_aged_warning, energy_may_be_zero_warning, far_start_warning,
  faster_than_line_warning, hot_chamber_warning, hot_shelf_warning, two_chambers_warning,
  two_times_warning,
}
import ./studies { at_120, four_ovens, tensile }

test "warnings come right under the lifetime" with scenarios {
  with_tool(() => {
    lines = run_on("A,70,0,100\nA,70,10,90\nA,70,20,82\nB,90,0,100\nB,90,5,70\n").stdout.lines()
    expect lines[2] == two_chambers_warning
  })
}

test "a chamber can get all three of its warnings, ahead of the one about the shelf"
    with scenarios {
  controls = "room,23,0,100.3\nroom,23,40,98.6\nroom,23,80,97.5\n"
  expected = """
    Shelf life at 95 °C, until 5% is lost:
      0.00355 years (95% interval: 0.00311 to 0.00405)
    {barely_aged_warning("room")}
    {faster_than_line_warning("room")}
    {all_repeated_warning("room")}
    {hot_shelf_warning}

    Activation energy: 98.94 kJ/mol (95% interval: 90.9 to 107)
    ln A: 29.09 for A per day (95% interval: 26.35 to 31.84)
    Correlation of slope and intercept: -0.99966

    Chamber  °C  Samples  Rate per day  Std. error
    room     23        6      0.000354       32.3%
    A        60        3       0.00136       11.9%
    B        70        3        0.0037        4.4%
    C        80        3          0.01        1.6%
    D        90        3        0.0254        0.6%

    """
  with_tool(() => {
    expect run_on(controls + controls + four_ovens, "--shelf 95 --loss 5")
      == CommandResult { stdout: expected }
  })
}

test "the warning about two times comes first, and those about units come last" with scenarios {
  rows = at_120 + "C,150.5,0,79.6\nC,150.5,0,78.8\nC,150.5,2,45\nC,150.5,2,45.9\n"
  warnings = """
    {two_times_warning}
    {two_chambers_warning}
    {hot_shelf_warning}
    {hot_chamber_warning}
    {far_start_warning}

    """
  expected = """
    Shelf life at 155 °C, until the value falls to 10:
      0.00591 years (95% interval: 0.00496 to 0.00703)
    {warnings}
    Starting value: 22.4 (given)
    Activation energy: 99.6 kJ/mol (95% interval: 89.45 to 109.8)
    ln A: 26.99 for A per day (95% interval: 24.01 to 29.98)
    Correlation of slope and intercept: -0.99930

    Chamber     °C  Samples  Rate per day  Std. error
    A          120        4         0.031        3.2%
    C        150.5        4         0.278        2.1%

    """
  options = "--shelf 155 --until 10 --start 22.4"
  with_tool(() => {
    expect run_on(rows, options) == CommandResult { stdout: expected }
    expect run_on(rows, "{options} --brief")
      == CommandResult { stdout: "155,0.00591,0.00496,0.00703\n", stderr: warnings }
  })
}

// The room's samples lost 5% in 80 days, with an error of 32%. At 99%, that could be a wobble.
test "room controls that contradict the answer are named, at the confidence that's asked for"
    with scenarios {
  rows = "room,23,0,100.3\nroom,23,40,97.2\nroom,23,80,95.3\n" + four_ovens
  at_95 = """
    Shelf life at 23 °C, until 5% is lost:
      9.26 years (95% interval: 4.75 to 18.1)
    {barely_aged_warning("room")}
    {faster_than_line_warning("room")}

    Activation energy: 99.06 kJ/mol (95% interval: 89.13 to 109)
    ln A: 29.13 for A per day (95% interval: 25.76 to 32.51)

    """
  at_99 = """
    Shelf life at 23 °C, until 5% is lost:
      9.26 years (99% interval: 3.25 to 26.4)
    {barely_aged_warning("room")}

    Activation energy: 99.06 kJ/mol (99% interval: 83.49 to 114.7)
    ln A: 29.13 for A per day (99% interval: 23.84 to 34.43)

    """
  rest = """
    Correlation of slope and intercept: -0.99969

    Chamber  °C  Samples  Rate per day  Std. error
    room     23        3      0.000639       32.3%
    A        60        3       0.00136       15.1%
    B        70        3        0.0037        5.6%
    C        80        3          0.01        2.1%
    D        90        3        0.0254        0.8%

    """
  with_tool(() => {
    expect run_on(rows, "--shelf 23 --loss 5") == CommandResult { stdout: at_95 + rest }
    expect run_on(rows, "--shelf 23 --loss 5 --confidence 99")
      == CommandResult { stdout: at_99 + rest }
  })
}

test "an energy whose interval reaches zero gets a life, with a warning" with scenarios {
  rows = "A,70,0,60.3\nA,70,20,49.6\nA,70,40,40.1\n"
    + "B,80,0,59.8\nB,80,20,41.2\nB,80,40,28.9\n"
    + "C,90,0,60.6\nC,90,20,43.3\nC,90,40,31.4\n"
  expected = """
    Shelf life at 20 °C, until 50% is lost:
      0.745 years (95% interval: 1.53e-8 to 36300000)
    {energy_may_be_zero_warning}

    Activation energy: 25.02 kJ/mol (95% interval: -227.9 to 278)
    ln A: 4.293 for A per day (95% interval: -81.91 to 90.5)
    Correlation of slope and intercept: -0.99973

    Chamber  °C  Samples  Rate per day  Std. error
    A        70        3        0.0102        2.4%
    B        80        3        0.0182        1.3%
    C        90        3        0.0164        1.5%

    """
  with_tool(() => { expect run_on(rows) == CommandResult { stdout: expected } })
}

test "chambers in °F get one warning" with scenarios {
  rows = tensile
    .replace("A,60", "A,140")
    .replace("B,70", "B,158")
    .replace("C,80", "C,176")
    .replace("D,90", "D,194")
  expected = """
    Shelf life at 20 °C, until 50% is lost:
      75600 years (95% interval: 40000 to 143000)
    {hot_chamber_warning}

    Activation energy: 91.95 kJ/mol (95% interval: 87.32 to 96.59)
    ln A: 20.23 for A per day (95% interval: 18.95 to 21.5)
    Correlation of slope and intercept: -0.99895

    Chamber   °C  Samples  Rate per day  Std. error
    A        140        5       0.00143        1.8%
    B        158        5       0.00442        1.8%
    C        176        5        0.0125        1.9%
    D        194        5        0.0314        1.9%

    """
  with_tool(() => {
    expect run_on(rows) == CommandResult { stdout: expected }
    expect run_on(rows, "--shelf 20 --loss 50 --brief")
      == CommandResult { stdout: "20,75600,40000,143000\n", stderr: "{hot_chamber_warning}\n" }
  })
}

// The 437-year paper's readings, as percentages of 1200.
test "a start in another unit than the readings gets a warning" with scenarios {
  rows = "A,60,0,98.7\nA,60,15,97.2\nA,60,30,90.5\nA,60,60,86.8\n"
    + "B,70,0,101.3\nB,70,15,90.8\nB,70,30,84.2\nB,70,60,70.2\n"
    + "C,80,0,99.7\nC,80,15,76.0\nC,80,30,62.3\nC,80,60,44.5\n"
    + "D,90,0,100.8\nD,90,15,56.9\nD,90,30,39.6\nD,90,60,25.4\n"
  expected = """
    Shelf life at 20 °C, until the value falls to 300:
      37.7 years (95% interval: 19.4 to 73.1)
    {far_start_warning}

    Decay: Ekenstam's law
    Starting value: 1200 (given)
    Activation energy: 100.4 kJ/mol (95% interval: 91.03 to 109.8)
    ln A: 25.66 for A per day (95% interval: 22.48 to 28.84)
    Correlation of slope and intercept: -0.99967

    Chamber  °C  Samples  Rate per day  Std. error
    A        60        4     0.0000248       13.4%
    B        70        4     0.0000718        5.2%
    C        80        4      0.000206        2.5%
    D        90        4      0.000499        1.5%

    """
  options = "--shelf 20 --until 300 --start 1200 --decay ekenstam"
  with_tool(() => {
    expect run_on(rows, options) == CommandResult { stdout: expected }
    expect run_on(rows, "{options} --brief")
      == CommandResult { stdout: "20,37.7,19.4,73.1\n", stderr: "{far_start_warning}\n" }
  })
}

test "one third time, a chamber at 150 °C and a start at either limit get no warning"
    with scenarios {
  rows = at_120 + "B,135,0,79.2\nB,135,4,53.0\nC,150,0,79.6\nC,150,1,59.4\nC,150,2,45\n"
  expected = """
    Shelf life at 20 °C, until the value falls to 40:
      5310 years (95% interval: 719 to 39200)

    Starting value: 160 (given)
    Activation energy: 102.4 kJ/mol (95% interval: 85.12 to 119.7)
    ln A: 27.85 for A per day (95% interval: 22.76 to 32.94)
    Correlation of slope and intercept: -0.99952

    Chamber   °C  Samples  Rate per day  Std. error
    A        120        4         0.031        2.9%
    B        135        2           0.1        3.8%
    C        150        3         0.285        2.7%

    """
  with_tool(() => {
    expect run_on(rows, "--shelf 20 --until 40 --start 160") == CommandResult { stdout: expected }

    options = "--shelf 20 --until 10 --brief --start"
    expect run_on(rows, "{options} 22.5").stderr == ""
    for beyond in ["22.499999999999996", "160.00000000000003"] {
      expect run_on(rows, "{options} {beyond}").stderr == "{far_start_warning}\n"
    }
  })
}
