// The paper's starting value, and an end that has to be below it.
import server/scenarios { CommandResult, run_command }
import ../main { run_on, with_tool }
import ./messages { already_there, refused, unclear_decay, unknown_start }
import ./studies { before_and_after, four_ovens, oven, polymerization, room }

test "in first-order decay, falling to half of a given start is losing half" with scenarios {
  with_tool(() => {
    by_loss = run_command("tensile.csv --shelf 20 --loss 50")
    expect run_command("tensile.csv --shelf 20 --loss 50 --start 7") == by_loss

    expected = by_loss.stdout
      .replace("50% is lost", "the value falls to 30.0625")
      .replace("Activation", "Starting value: 60.125 (given)\nActivation")
    expect run_command("tensile.csv --shelf 20 --start 60.125 --until 30.0625")
      == CommandResult { stdout: expected }
  })
}

test "a start that isn't given is estimated from day 0" with scenarios {
  expected = """
    Shelf life at 20 °C, until the value falls to 30:
      228 years (95% interval: 150 to 344)

    Starting value: 62.32 (95% interval: 61.76 to 62.89)
    Activation energy: 103.8 kJ/mol (95% interval: 97.62 to 109.9)
    ln A: 30.93 for A per day (95% interval: 28.8 to 33.05)
    Correlation of slope and intercept: -0.99948

    Chamber  °C  Samples  Rate per day  Std. error
    A        60        5       0.00143        1.8%
    B        70        5       0.00442        1.8%
    C        80        5        0.0125        1.9%
    D        90        5        0.0314        1.9%

    """
  with_tool(() => {
    expect run_command("tensile.csv --shelf 20 --until 30") == CommandResult { stdout: expected }
    expect run_command("tensile.csv --shelf 20 --until 30 --decay first-order")
      == CommandResult { stdout: expected }
  })
}

test "a start can't be estimated without day 0, or without scatter" with scenarios {
  rows = each(four_ovens.replace(",0,", ",1,"), before_and_after)
  with_tool(() => {
    expect run_on(rows, "--shelf 20 --until 30") == refused(unknown_start)
    expect run_on(rows, "--shelf 20 --until 30 --start 60").exit_code == 0
  })
}

test "without day 0, Ekenstam's law needs a given start, even for a loss" with scenarios {
  rows = polymerization.lines().filter(row => not row.contains(",0,")).join("\n")
  expected = """
    Shelf life at 20 °C, until the value falls to 300:
      274 years (95% interval: 97.1 to 771)

    Decay: Ekenstam's law
    Starting value: 650 (given)
    Activation energy: 97.87 kJ/mol (95% interval: 83.58 to 112.2)
    ln A: 22.32 for A per day (95% interval: 17.48 to 27.15)
    Correlation of slope and intercept: -0.99972

    Chamber  °C  Samples  Rate per day  Std. error
    A        60        3    0.00000217       22.4%
    B        70        3      0.000006        9.5%
    C        80        3     0.0000172        4.8%
    D        90        3     0.0000406        3.3%

    """
  with_tool(() => {
    expect run_on(rows, "--shelf 20 --until 300 --start 650 --decay ekenstam")
      == CommandResult { stdout: expected }
    expect run_on(rows, "--shelf 20 --loss 50 --decay ekenstam") == refused(unknown_start)
  })
}

test "the end has to be below a given start" with scenarios {
  (shelf, until) = each((20, "60"), (20, "60.001"), (-273, "60"))
  with_tool(() => {
    expect run_command("tensile.csv --shelf {shelf} --start 60 --until {until}")
      == refused(already_there)
    expect run_command("tensile.csv --shelf 20 --start 60 --until 59.99999999999999").exit_code == 0
  })
}

// The low end is printed as 61.76.
test "the end has to be below an estimated start's unrounded low end" with scenarios {
  with_tool(() => {
    expect run_command("tensile.csv --shelf 20 --until 61.76").exit_code == 0
    expect run_command("tensile.csv --shelf 20 --until 61.77") == refused(already_there)
  })
}

test "unclear decay is refused ahead of anything about the start" with scenarios {
  rows = each(room + oven, (room + oven).replace(",0,", ",1,"))
  with_tool(() => {
    expect run_on(rows, "--shelf 20 --until 99") == refused(unclear_decay)
  })
}
