// Decay has to be clear of the scatter, and samples that can't show it get a warning.
import server/scenarios { CommandResult }
import ../main { run_on, with_tool }
import ./messages {
  barely_aged_warning, hot_shelf_warning, refused, scatter_unseen_warning, two_chambers_warning,
  unclear_decay,
}
import ./studies { before_and_after, cool, mid, oven, oven2, room, short }

test "controls that only wobble aren't a second temperature" with scenarios {
  rows = each(room + oven, room + oven + oven2)
  with_tool(() => { expect run_on(rows) == refused(unclear_decay) })
}

test "decay has to be clear at the confidence that's asked for" with scenarios {
  expected = """
    Shelf life at 20 °C, until 50% is lost:
      198 years (95% interval: 37.5 to 1040)
    {two_chambers_warning}

    Activation energy: 99.67 kJ/mol (95% interval: 78.41 to 121)
    ln A: 29.34 for A per day (95% interval: 22.27 to 36.41)
    Correlation of slope and intercept: -0.99985

    Chamber  °C  Samples  Rate per day  Std. error
    cool     60        5        0.0013       24.9%
    oven     90        5        0.0254        1.3%

    """
  with_tool(() => {
    expect run_on(cool + oven) == CommandResult { stdout: expected }
    expect run_on(cool + oven, "--shelf 20 --loss 50 --confidence 99.9") == refused(unclear_decay)
  })
}

test "an unclear chamber stays in the fit if two temperatures are clear" with scenarios {
  expected = """
    Shelf life at 20 °C, until 50% is lost:
      179 years (95% interval: 37.6 to 853)
    {barely_aged_warning("room")}

    Activation energy: 98.42 kJ/mol (95% interval: 77.65 to 119.2)
    ln A: 28.93 for A per day (95% interval: 21.95 to 35.9)
    Correlation of slope and intercept: -0.99990

    Chamber  °C  Samples  Rate per day  Std. error
    room     23        5      0.000321       91.7%
    mid      80        5        0.0101        2.9%
    oven     90        5        0.0254        1.2%

    """
  with_tool(() => {
    expect run_on(room + mid + oven) == CommandResult { stdout: expected }
  })
}

test "one clear chamber is enough for its temperature" with scenarios {
  expected = """
    Shelf life at 20 °C, until 50% is lost:
      181 years (95% interval: 28.6 to 1150)
    {barely_aged_warning("short")}

    Activation energy: 98.55 kJ/mol (95% interval: 74.01 to 123.1)
    ln A: 28.97 for A per day (95% interval: 20.73 to 37.2)
    Correlation of slope and intercept: -0.99990

    Chamber  °C  Samples  Rate per day  Std. error
    short    80        3       0.00753      124.1%
    mid      80        5        0.0101        2.8%
    oven     90        5        0.0254        1.1%

    """
  with_tool(() => {
    expect run_on(short + mid + oven) == CommandResult { stdout: expected }
  })
}

test "before-and-after readings get a warning, ahead of any other" with scenarios {
  rest = """

    Activation energy: 78.21 kJ/mol (95% interval: 46.61 to 109.8)
    ln A: 22.02 for A per day (95% interval: 10.92 to 33.13)
    Correlation of slope and intercept: -0.99915

    Chamber  °C  Samples  Rate per day  Std. error
    A        50        2       0.00117     unknown
    B        60        2        0.0015     unknown
    C        70        2        0.0035     unknown
    D        80        2        0.0102     unknown
    E        90        2        0.0254     unknown

    """
  at_20 = "Shelf life at 20 °C, until 50% is lost:\n  44.5 years (95% interval: 6.49 to 306)\n"
  at_95 =
    "Shelf life at 95 °C, until 50% is lost:\n  0.0645 years (95% interval: 0.0263 to 0.159)\n"
  with_tool(() => {
    expect run_on(before_and_after)
      == CommandResult { stdout: "{at_20}{scatter_unseen_warning}\n{rest}" }
    expect run_on(before_and_after, "--shelf 95 --loss 50")
      == CommandResult { stdout: "{at_95}{scatter_unseen_warning}\n{hot_shelf_warning}\n{rest}" }
  })
}
