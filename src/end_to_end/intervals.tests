// Studies whose intervals could look surer than they are.
import server/scenarios { CommandResult }
import ../main { run_on, with_tool }
import ./messages { two_chambers_warning }
import ./studies { four_ovens }

// The room's samples clearly lost 5% in about 0.15 years. The ovens alone would say 9 years.
test "a cool chamber that clearly ages far faster than the ovens imply isn't ignored"
    with scenarios {
  rows = "room,23,0,100.3\nroom,23,40,96.1\nroom,23,80,93.0\n" + four_ovens
  with_tool(() => {
    life = run_on(rows, "--shelf 23 --loss 5").stdout.lines()[1]
    [_, _, _, _, low, ..] = life.words().list() else panic("the life has an interval")
    expect low.to_float() is some(years) and years < 0.15
  })
}

// A simulated 202-year paper, in ovens that differ by 5%.
test "precise samples in chambers that line up by luck don't look surer than the ovens allow"
    with scenarios {
  rows = "A,50,0,100.2\nA,50,30,99.1\nA,50,60,97.8\nA,50,90,97.3\n"
    + "B,80,0,99.8\nB,80,30,74.5\nB,80,60,55.4\nB,80,90,41.6\n"
    + "C,90,0,100.3\nC,90,30,44.5\nC,90,60,19.8\nC,90,90,8.9\n"
  expected = """
    Shelf life at 20 °C, until 50% is lost:
      339 years (95% interval: 154 to 742)

    Activation energy: 107.1 kJ/mol (95% interval: 96.48 to 117.8)
    ln A: 31.86 for A per day (95% interval: 28.27 to 35.46)
    Correlation of slope and intercept: -0.99969

    Chamber  °C  Samples  Rate per day  Std. error
    A        50        4      0.000338       15.8%
    B        80        4       0.00974        0.5%
    C        90        4        0.0269        0.2%

    """
  with_tool(() => { expect run_on(rows) == CommandResult { stdout: expected } })
}

test "nor do rounded readings that happen to fit exactly" with scenarios {
  expected = """
    Shelf life at 20 °C, until 50% is lost:
      67.3 years (95% interval: 2.57 to 1760)
    {two_chambers_warning}

    Activation energy: 99.08 kJ/mol (95% interval: 52.53 to 145.7)
    ln A: 30.17 for A per day (95% interval: 14.3 to 46.05)
    Correlation of slope and intercept: -0.99960

    Chamber  °C  Samples  Rate per day  Std. error
    A        70        3        0.0105        0.0%
    B        90        2        0.0713        0.0%

    """
  with_tool(() => {
    expect run_on("A,70,0,100\nA,70,10,90\nA,70,20,81\nB,90,0,100\nB,90,5,70\n")
      == CommandResult { stdout: expected }
  })
}

// A simulated 200-year paper, in chambers that differ by 14%. B and C have aged far less.
test "unevenly aged chambers don't look surer than their disagreement allows" with scenarios {
  rows = "A,60,0,100.4\nA,60,90,90.8\nA,60,180,80.9\nA,60,270,71.9\nA,60,360,65.9\n"
    + "B,70,0,98.8\nB,70,5,98.6\nB,70,10,95.2\nB,70,15,92.7\nB,70,20,91.6\n"
    + "C,80,0,100.1\nC,80,2,98.8\nC,80,4,96.4\nC,80,6,92.3\nC,80,8,92.3\n"
    + "D,90,0,99.9\nD,90,5,85.2\nD,90,10,71.0\nD,90,15,60.9\nD,90,20,51.7\n"
  expected = """
    Shelf life at 20 °C, until 50% is lost:
      377 years (95% interval: 170 to 835)

    Activation energy: 111.2 kJ/mol (95% interval: 99.26 to 123.1)
    ln A: 33.41 for A per day (95% interval: 29.3 to 37.53)
    Correlation of slope and intercept: -0.99917

    Chamber  °C  Samples  Rate per day  Std. error
    A        60        5       0.00119        2.8%
    B        70        5       0.00426       13.9%
    C        80        5        0.0115       12.8%
    D        90        5        0.0331        1.8%

    """
  with_tool(() => { expect run_on(rows) == CommandResult { stdout: expected } })
}

// The same paper and chambers, in another draw. First-order decay ignores the start for a loss.
test "unevenly aged chambers that line up by luck can still miss" with scenarios {
  rows = "A,60,0,99.1\nA,60,90,90.9\nA,60,180,83.0\nA,60,270,75.7\nA,60,360,69.6\n"
    + "B,70,0,99.8\nB,70,5,96.6\nB,70,10,94.5\nB,70,15,93.6\nB,70,20,93.3\n"
    + "C,80,0,100.4\nC,80,2,97.8\nC,80,4,97.9\nC,80,6,93.8\nC,80,8,92.9\n"
    + "D,90,0,102.4\nD,90,5,88.6\nD,90,10,75.7\nD,90,15,66.8\nD,90,20,57.8\n"
  expected = """
    Shelf life at 20 °C, until 50% is lost:
      494 years (99% interval: 286 to 851)

    Activation energy: 112.7 kJ/mol (99% interval: 104.5 to 120.9)
    ln A: 33.77 for A per day (99% interval: 30.97 to 36.57)
    Correlation of slope and intercept: -0.99916

    Chamber  °C  Samples  Rate per day  Std. error
    A        60        5      0.000989        3.1%
    B        70        5       0.00332       16.7%
    C        80        5       0.00985       14.1%
    D        90        5        0.0285        1.9%

    """
  with_tool(() => {
    expect run_on(rows, "--shelf 20 --loss 50 --start 1200 --confidence 99")
      == CommandResult { stdout: expected }
  })
}
