// Rows that are repeated.
import server/scenarios { CommandResult }
import ../main { run_on, with_tool }
import ./messages { all_repeated_warning, nothing_to_spare, refused, two_chambers_warning }
import ./studies { before_and_after, six_rows }

// As when each chamber's unaged samples are all written down as 100%.
test "a repeated row doesn't pass for a measure of the scatter" with scenarios {
  two = "room,23,0,61.0\nroom,23,0,61.0\nroom,23,60,59.6\noven,90,0,60.4\noven,90,60,13.1\n"
  with_tool(() => {
    expect run_on(two) == refused(nothing_to_spare)

    report = run_on(before_and_after + "A,50,0,61.0\n").stdout
    expect report == run_on(before_and_after).stdout.replace("50        2", "50        3")
  })
}

test "rows that are pasted twice still count, and their chambers are named" with scenarios {
  expected = """
    Shelf life at 20 °C, until 50% is lost:
      207 years (95% interval: 100 to 424)
    {two_chambers_warning}
    {all_repeated_warning("A")}
    {all_repeated_warning("B")}

    Activation energy: 100.2 kJ/mol (95% interval: 90.25 to 110.2)
    ln A: 29.52 for A per day (95% interval: 26.13 to 32.9)
    Correlation of slope and intercept: -0.99961

    Chamber  °C  Samples  Rate per day  Std. error
    A        70        6       0.00367        4.1%
    B        90        6        0.0254        1.8%

    """
  with_tool(() => {
    expect run_on(six_rows + six_rows) == CommandResult { stdout: expected }
  })
}

test "copies count in any order and spelling, and one lone measurement spares its chamber"
    with scenarios {
  copies = "B,90,20,36.4\nA,70,30,53.1\nB,90,10.0,46.20\nA,70,0,60.2\nB,90,0,60.5\nB,90,0,60.5\n"
  expected = """
    Shelf life at 20 °C, until 50% is lost:
      193 years (95% interval: 91.3 to 407)
    {two_chambers_warning}
    {all_repeated_warning("B")}

    Activation energy: 99.38 kJ/mol (95% interval: 89.09 to 109.7)
    ln A: 29.25 for A per day (95% interval: 25.76 to 32.73)
    Correlation of slope and intercept: -0.99962

    Chamber  °C  Samples  Rate per day  Std. error
    A        70        5       0.00374        4.7%
    B        90        7        0.0255        1.6%

    """
  with_tool(() => {
    expect run_on(six_rows + copies) == CommandResult { stdout: expected }
  })
}

test "copies of before-and-after readings narrow nothing, so they aren't named" with scenarios {
  with_tool(() => {
    expect run_on(before_and_after + before_and_after) == CommandResult {
      stdout: run_on(before_and_after).stdout.replace("0        2 ", "0        4 "),
    }
  })
}
