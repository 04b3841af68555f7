// These tests run the real main on a simulated machine.
import random
import server/scenarios { CommandResult, run_command }
import ./end_to_end/messages {
  all_repeated_warning, already_there, bad_input, bad_options, barely_aged_warning,
  better_law_warning, energy_not_positive, far_start_warning, faster_than_line_warning,
  hot_chamber_warning, hot_shelf_warning, nothing_to_spare, refused, scatter_unseen_warning,
  single_temperature, two_chambers_warning, two_times_warning, unclear_decay, unknown_start,
}
import ./end_to_end/studies {
  before_and_after, cool, four_ovens, header, mid, oven, oven2, polymerization, polymerization_file,
  room, short, six_rows, tensile, tensile_file,
}
import ./helpers { varied_law, varied_question, varied_study }

pub fn with_tool(scene: fn()) {
  files = [("tensile.csv", tensile_file), ("polymerization.csv", polymerization_file)]
  scenarios.run(main, autostart: false, files: files, scene)
}

// Gives the rows to the program on standard input, under the usual header.
pub fn run_on(rows: Str, options: Str = "--shelf 20 --loss 50") -> CommandResult {
  run_command("- {options}", input: header + rows)
}

// The fit's numbers were checked by a separate calculation from the normal equations.
test "the example in the README" with scenarios {
  expected = """
    Shelf life at 20 °C, until 50% is lost:
      216 years (95% interval: 144 to 323)

    Activation energy: 103.8 kJ/mol (95% interval: 97.62 to 109.9)
    ln A: 30.93 for A per day (95% interval: 28.8 to 33.05)
    Correlation of slope and intercept: -0.99948

    Chamber  °C  Samples  Rate per day  Std. error
    A        60        5       0.00143        1.8%
    B        70        5       0.00442        1.8%
    C        80        5        0.0125        1.9%
    D        90        5        0.0314        1.9%

    """
  with_tool(() => {
    expect run_command("tensile.csv --shelf 20 --loss 50") == CommandResult { stdout: expected }
    expect run_command("tensile.csv --shelf 20 --loss 50 --confidence 99").stdout
      .contains("216 years (99% interval: 85.5 to 544)")
    expect run_command("tensile.csv --shelf -18 --loss 10").stdout
      .starts_with("Shelf life at -18 °C, until 10% is lost:\n")
  })
}

// The rate doubles from 80 to 90 °C, where half is lost in ten days and in five. So at 80 °C three
// quarters are lost in 20 days.
test "the life is the one for the shelf and loss on the command line" with scenarios {
  rows = "A,80,0,100\nA,80,10,50\nA,80,20,25\nB,90,0,100\nB,90,5,50\n"
  (shelf, loss, years) = each((80, 50, "0.0274"), (80, 75, "0.0548"), (90, 50, "0.0137"))
  with_tool(() => {
    outcome = run_command("--loss {loss} --confidence 60 --shelf {shelf} -", input: header + rows)
    expect outcome.stdout.starts_with(
      "Shelf life at {shelf} °C, until {loss}% is lost:\n  {years} years (60% interval: "
    )
  })
}

test "one temperature is refused, however it's spelled" with scenarios {
  with_tool(() => {
    expect run_on("A,80,0,100\nA,80,5,90\nA,80,9,80\nB,80.0,0,100\nB,8e1,9,70\nC,+80,0,100\n")
      == refused(single_temperature)
  })
}

test "a hotter chamber that ages no faster is refused" with scenarios {
  hotter = each("B,90,0,100\nB,90,5,95\nB,90,9,90\n", "B,90,0,300\nB,90,5,270\nB,90,9,240\n")
  with_tool(() => {
    expect run_on("A,80,0,100\nA,80,5,90\nA,80,9,80\n" + hotter) == refused(energy_not_positive)
  })
}

test "data that's too scant or too extreme is refused, with its reason" with scenarios {
  hot = "B,90,0,100\nB,90,5,70\n"
  with_tool(() => {
    expect run_on("") == refused("there are no measurements")
    expect run_on("A,80,5,100\n" + hot)
      == refused("chamber A needs measurements at two or more times")
    expect run_on("A,80,0,100\nA,80,5,100\n" + hot)
      == refused("chamber A shows no decay, so it has no rate: age it longer, or leave it out")
    expect run_on("A,80,0,100\nA,80,5,90\n" + hot) == refused(nothing_to_spare)
    expect run_on("A,80,0,100\nA,80,1e300,90\n" + hot)
      == refused("the numbers are too large or too small to work with")
    expect run_command("tensile.csv --shelf -273 --loss 50") == refused(
      "the shelf life's interval is beyond the range of numbers: the data can't reach that far"
    )
  })
}

test "bad input exits with 2" with scenarios {
  with_tool(() => {
    expect run_on("A,80,0,none\n") == bad_input("line 2: value has to be a number above 0")

    expect run_command("x.csv --shelf 20 --loss 50")
      == bad_input("\"x.csv\": no such file or folder")
  })
}

test "a missing or impossible option exits with 2" with scenarios {
  options = each(
    "--shelf 20",
    "--loss 50",
    "--shelf -273.15 --loss 50",
    "--shelf nan --loss 50",
    "--shelf inf --loss 50",
    "--shelf 20 --loss 0",
    "--shelf 20 --loss 100",
    "--shelf 20 --start 60",
    "--shelf 20 --loss 50 --decay linear",
    "--shelf 20 --loss 50 --confidence 0.95",
    "--shelf 20 --loss 50 --confidence 100",
  )
  with_tool(() => {
    outcome = run_command("tensile.csv {options}")
    expect outcome.exit_code == 2 and outcome.stdout == ""
  })
}

test "warnings come right under the lifetime" with scenarios {
  with_tool(() => {
    lines = run_on("A,70,0,100\nA,70,10,90\nA,70,20,82\nB,90,0,100\nB,90,5,70\n").stdout.lines()
    expect lines[2] == two_chambers_warning
  })
}

test "controls that only wobble aren't a second temperature" with scenarios {
  rows = each(room + oven, room + oven + oven2)
  with_tool(() => { expect run_on(rows) == refused(unclear_decay) })
}

test "decay has to be clear at the confidence that's asked for" with scenarios {
  expected = """
    Shelf life at 20 °C, until 50% is lost:
      198 years (95% interval: 37.5 to 1040)
    {two_chambers_warning}

    Activation energy: 99.67 kJ/mol (95% interval: 78.41 to 121)
    ln A: 29.34 for A per day (95% interval: 22.27 to 36.41)
    Correlation of slope and intercept: -0.99985

    Chamber  °C  Samples  Rate per day  Std. error
    cool     60        5        0.0013       24.9%
    oven     90        5        0.0254        1.3%

    """
  with_tool(() => {
    expect run_on(cool + oven) == CommandResult { stdout: expected }
    expect run_on(cool + oven, "--shelf 20 --loss 50 --confidence 99.9") == refused(unclear_decay)
  })
}

test "an unclear chamber stays in the fit if two temperatures are clear" with scenarios {
  expected = """
    Shelf life at 20 °C, until 50% is lost:
      179 years (95% interval: 37.6 to 853)
    {barely_aged_warning("room")}

    Activation energy: 98.42 kJ/mol (95% interval: 77.65 to 119.2)
    ln A: 28.93 for A per day (95% interval: 21.95 to 35.9)
    Correlation of slope and intercept: -0.99990

    Chamber  °C  Samples  Rate per day  Std. error
    room     23        5      0.000321       91.7%
    mid      80        5        0.0101        2.9%
    oven     90        5        0.0254        1.2%

    """
  with_tool(() => {
    expect run_on(room + mid + oven) == CommandResult { stdout: expected }
  })
}

test "one clear chamber is enough for its temperature" with scenarios {
  expected = """
    Shelf life at 20 °C, until 50% is lost:
      181 years (95% interval: 28.6 to 1150)
    {barely_aged_warning("short")}

    Activation energy: 98.55 kJ/mol (95% interval: 74.01 to 123.1)
    ln A: 28.97 for A per day (95% interval: 20.73 to 37.2)
    Correlation of slope and intercept: -0.99990

    Chamber  °C  Samples  Rate per day  Std. error
    short    80        3       0.00753      124.1%
    mid      80        5        0.0101        2.8%
    oven     90        5        0.0254        1.1%

    """
  with_tool(() => {
    expect run_on(short + mid + oven) == CommandResult { stdout: expected }
  })
}

test "before-and-after readings get a warning, ahead of any other" with scenarios {
  rest = """

    Activation energy: 78.21 kJ/mol (95% interval: 46.61 to 109.8)
    ln A: 22.02 for A per day (95% interval: 10.92 to 33.13)
    Correlation of slope and intercept: -0.99915

    Chamber  °C  Samples  Rate per day  Std. error
    A        50        2       0.00117     unknown
    B        60        2        0.0015     unknown
    C        70        2        0.0035     unknown
    D        80        2        0.0102     unknown
    E        90        2        0.0254     unknown

    """
  at_20 = "Shelf life at 20 °C, until 50% is lost:\n  44.5 years (95% interval: 6.49 to 306)\n"
  at_95 =
    "Shelf life at 95 °C, until 50% is lost:\n  0.0645 years (95% interval: 0.0263 to 0.159)\n"
  with_tool(() => {
    expect run_on(before_and_after)
      == CommandResult { stdout: "{at_20}{scatter_unseen_warning}\n{rest}" }
    expect run_on(before_and_after, "--shelf 95 --loss 50")
      == CommandResult { stdout: "{at_95}{scatter_unseen_warning}\n{hot_shelf_warning}\n{rest}" }
  })
}

// The room's samples clearly lost 5% in about 0.15 years. The ovens alone would say 9 years.
test "a cool chamber that clearly ages far faster than the ovens imply isn't ignored"
    with scenarios {
  rows = "room,23,0,100.3\nroom,23,40,96.1\nroom,23,80,93.0\n" + four_ovens
  with_tool(() => {
    life = run_on(rows, "--shelf 23 --loss 5").stdout.lines()[1]
    [_, _, _, _, low, ..] = life.words().list() else panic("the life has an interval")
    expect low.to_float() is some(years) and years < 0.15
  })
}

// As when each chamber's unaged samples are all written down as 100%.
test "a repeated row doesn't pass for a measure of the scatter" with scenarios {
  two = "room,23,0,61.0\nroom,23,0,61.0\nroom,23,60,59.6\noven,90,0,60.4\noven,90,60,13.1\n"
  with_tool(() => {
    expect run_on(two) == refused(nothing_to_spare)

    report = run_on(before_and_after + "A,50,0,61.0\n").stdout
    expect report == run_on(before_and_after).stdout.replace("50        2", "50        3")
  })
}

// A simulated 202-year paper, in ovens that differ by 5%.
test "precise samples in chambers that line up by luck don't look surer than the ovens allow"
    with scenarios {
  rows = "A,50,0,100.2\nA,50,30,99.1\nA,50,60,97.8\nA,50,90,97.3\n"
    + "B,80,0,99.8\nB,80,30,74.5\nB,80,60,55.4\nB,80,90,41.6\n"
    + "C,90,0,100.3\nC,90,30,44.5\nC,90,60,19.8\nC,90,90,8.9\n"
  expected = """
    Shelf life at 20 °C, until 50% is lost:
      339 years (95% interval: 154 to 742)

    Activation energy: 107.1 kJ/mol (95% interval: 96.48 to 117.8)
    ln A: 31.86 for A per day (95% interval: 28.27 to 35.46)
    Correlation of slope and intercept: -0.99969

    Chamber  °C  Samples  Rate per day  Std. error
    A        50        4      0.000338       15.8%
    B        80        4       0.00974        0.5%
    C        90        4        0.0269        0.2%

    """
  with_tool(() => { expect run_on(rows) == CommandResult { stdout: expected } })
}

test "nor do rounded readings that happen to fit exactly" with scenarios {
  expected = """
    Shelf life at 20 °C, until 50% is lost:
      67.3 years (95% interval: 2.57 to 1760)
    {two_chambers_warning}

    Activation energy: 99.08 kJ/mol (95% interval: 52.53 to 145.7)
    ln A: 30.17 for A per day (95% interval: 14.3 to 46.05)
    Correlation of slope and intercept: -0.99960

    Chamber  °C  Samples  Rate per day  Std. error
    A        70        3        0.0105        0.0%
    B        90        2        0.0713        0.0%

    """
  with_tool(() => {
    expect run_on("A,70,0,100\nA,70,10,90\nA,70,20,81\nB,90,0,100\nB,90,5,70\n")
      == CommandResult { stdout: expected }
  })
}

// The room's samples lost 5% in 80 days, with an error of 32%. At 99%, that could be a wobble.
test "room controls that contradict the answer are named, at the confidence that's asked for"
    with scenarios {
  rows = "room,23,0,100.3\nroom,23,40,97.2\nroom,23,80,95.3\n" + four_ovens
  at_95 = """
    Shelf life at 23 °C, until 5% is lost:
      9.26 years (95% interval: 4.75 to 18.1)
    {barely_aged_warning("room")}
    {faster_than_line_warning("room")}

    Activation energy: 99.06 kJ/mol (95% interval: 89.13 to 109)
    ln A: 29.13 for A per day (95% interval: 25.76 to 32.51)

    """
  at_99 = """
    Shelf life at 23 °C, until 5% is lost:
      9.26 years (99% interval: 3.25 to 26.4)
    {barely_aged_warning("room")}

    Activation energy: 99.06 kJ/mol (99% interval: 83.49 to 114.7)
    ln A: 29.13 for A per day (99% interval: 23.84 to 34.43)

    """
  rest = """
    Correlation of slope and intercept: -0.99969

    Chamber  °C  Samples  Rate per day  Std. error
    room     23        3      0.000639       32.3%
    A        60        3       0.00136       15.1%
    B        70        3        0.0037        5.6%
    C        80        3          0.01        2.1%
    D        90        3        0.0254        0.8%

    """
  with_tool(() => {
    expect run_on(rows, "--shelf 23 --loss 5") == CommandResult { stdout: at_95 + rest }
    expect run_on(rows, "--shelf 23 --loss 5 --confidence 99")
      == CommandResult { stdout: at_99 + rest }
  })
}

test "rows that are pasted twice still count, and their chambers are named" with scenarios {
  expected = """
    Shelf life at 20 °C, until 50% is lost:
      207 years (95% interval: 100 to 424)
    {two_chambers_warning}
    {all_repeated_warning("A")}
    {all_repeated_warning("B")}

    Activation energy: 100.2 kJ/mol (95% interval: 90.25 to 110.2)
    ln A: 29.52 for A per day (95% interval: 26.13 to 32.9)
    Correlation of slope and intercept: -0.99961

    Chamber  °C  Samples  Rate per day  Std. error
    A        70        6       0.00367        4.1%
    B        90        6        0.0254        1.8%

    """
  with_tool(() => {
    expect run_on(six_rows + six_rows) == CommandResult { stdout: expected }
  })
}

test "copies count in any order and spelling, and one lone measurement spares its chamber"
    with scenarios {
  copies = "B,90,20,36.4\nA,70,30,53.1\nB,90,10.0,46.20\nA,70,0,60.2\nB,90,0,60.5\nB,90,0,60.5\n"
  expected = """
    Shelf life at 20 °C, until 50% is lost:
      193 years (95% interval: 91.3 to 407)
    {two_chambers_warning}
    {all_repeated_warning("B")}

    Activation energy: 99.38 kJ/mol (95% interval: 89.09 to 109.7)
    ln A: 29.25 for A per day (95% interval: 25.76 to 32.73)
    Correlation of slope and intercept: -0.99962

    Chamber  °C  Samples  Rate per day  Std. error
    A        70        5       0.00374        4.7%
    B        90        7        0.0255        1.6%

    """
  with_tool(() => {
    expect run_on(six_rows + copies) == CommandResult { stdout: expected }
  })
}

test "copies of before-and-after readings narrow nothing, so they aren't named" with scenarios {
  with_tool(() => {
    expect run_on(before_and_after + before_and_after) == CommandResult {
      stdout: run_on(before_and_after).stdout.replace("0        2 ", "0        4 "),
    }
  })
}

test "a chamber can get all three of its warnings, ahead of the one about the shelf"
    with scenarios {
  controls = "room,23,0,100.3\nroom,23,40,98.6\nroom,23,80,97.5\n"
  expected = """
    Shelf life at 95 °C, until 5% is lost:
      0.00355 years (95% interval: 0.00311 to 0.00405)
    {barely_aged_warning("room")}
    {faster_than_line_warning("room")}
    {all_repeated_warning("room")}
    {hot_shelf_warning}

    Activation energy: 98.94 kJ/mol (95% interval: 90.9 to 107)
    ln A: 29.09 for A per day (95% interval: 26.35 to 31.84)
    Correlation of slope and intercept: -0.99966

    Chamber  °C  Samples  Rate per day  Std. error
    room     23        6      0.000354       32.3%
    A        60        3       0.00136       11.9%
    B        70        3        0.0037        4.4%
    C        80        3          0.01        1.6%
    D        90        3        0.0254        0.6%

    """
  with_tool(() => {
    expect run_on(controls + controls + four_ovens, "--shelf 95 --loss 5")
      == CommandResult { stdout: expected }
  })
}

test "there has to be exactly one end" with scenarios {
  ends = each("", " --loss 50 --until 300")
  with_tool(() => {
    expect run_command("tensile.csv --shelf 20{ends}")
      == bad_options("give exactly one of --loss and --until")
  })
}

test "a start or an end has to be finite and above zero" with scenarios {
  (others, option) =
    each(("--start 60", "--until"), ("--until 30", "--start"), ("--loss 50", "--start"))
  value = each("0", "-0", "-5", "1e-999", "1e999", "inf", "nan", "many")
  reason = if value is "0" | "-0" | "-5" | "1e-999" {
    "{option}: has to be above 0"
  } else {
    "{option} has to be a number, such as 0.5 or 1e-8"
  }

  with_tool(() => {
    expect run_command("tensile.csv --shelf 20 {others} {option} {value}")
      == bad_options("{reason}")
  })
}

test "in first-order decay, falling to half of a given start is losing half" with scenarios {
  with_tool(() => {
    by_loss = run_command("tensile.csv --shelf 20 --loss 50")
    expect run_command("tensile.csv --shelf 20 --loss 50 --start 7") == by_loss

    expected = by_loss.stdout
      .replace("50% is lost", "the value falls to 30.0625")
      .replace("Activation", "Starting value: 60.125 (given)\nActivation")
    expect run_command("tensile.csv --shelf 20 --start 60.125 --until 30.0625")
      == CommandResult { stdout: expected }
  })
}

test "the end has to be below a given start" with scenarios {
  (shelf, until) = each((20, "60"), (20, "60.001"), (-273, "60"))
  with_tool(() => {
    expect run_command("tensile.csv --shelf {shelf} --start 60 --until {until}")
      == refused(already_there)
    expect run_command("tensile.csv --shelf 20 --start 60 --until 59.99999999999999").exit_code == 0
  })
}

test "a start that isn't given is estimated from day 0" with scenarios {
  expected = """
    Shelf life at 20 °C, until the value falls to 30:
      228 years (95% interval: 150 to 344)

    Starting value: 62.32 (95% interval: 61.76 to 62.89)
    Activation energy: 103.8 kJ/mol (95% interval: 97.62 to 109.9)
    ln A: 30.93 for A per day (95% interval: 28.8 to 33.05)
    Correlation of slope and intercept: -0.99948

    Chamber  °C  Samples  Rate per day  Std. error
    A        60        5       0.00143        1.8%
    B        70        5       0.00442        1.8%
    C        80        5        0.0125        1.9%
    D        90        5        0.0314        1.9%

    """
  with_tool(() => {
    expect run_command("tensile.csv --shelf 20 --until 30") == CommandResult { stdout: expected }
    expect run_command("tensile.csv --shelf 20 --until 30 --decay first-order")
      == CommandResult { stdout: expected }
  })
}

// The low end is printed as 61.76.
test "the end has to be below an estimated start's unrounded low end" with scenarios {
  with_tool(() => {
    expect run_command("tensile.csv --shelf 20 --until 61.76").exit_code == 0
    expect run_command("tensile.csv --shelf 20 --until 61.77") == refused(already_there)
  })
}

test "a start can't be estimated without day 0, or without scatter" with scenarios {
  rows = each(four_ovens.replace(",0,", ",1,"), before_and_after)
  with_tool(() => {
    expect run_on(rows, "--shelf 20 --until 30") == refused(unknown_start)
    expect run_on(rows, "--shelf 20 --until 30 --start 60").exit_code == 0
  })
}

test "unclear decay is refused ahead of anything about the start" with scenarios {
  rows = each(room + oven, (room + oven).replace(",0,", ",1,"))
  with_tool(() => {
    expect run_on(rows, "--shelf 20 --until 99") == refused(unclear_decay)
  })
}

test "the Ekenstam example in the README" with scenarios {
  expected = """
    Shelf life at 20 °C, until the value falls to 300:
      456 years (95% interval: 232 to 893)

    Decay: Ekenstam's law
    Starting value: 1201 (95% interval: 1182 to 1221)
    Activation energy: 100.5 kJ/mol (95% interval: 91.04 to 109.9)
    ln A: 23.2 for A per day (95% interval: 20 to 26.41)
    Correlation of slope and intercept: -0.99967

    Chamber  °C  Samples  Rate per day  Std. error
    A        60        4    0.00000206       13.5%
    B        70        4    0.00000598        5.2%
    C        80        4     0.0000171        2.5%
    D        90        4     0.0000416        1.5%

    """
  with_tool(() => {
    expect run_on(polymerization, "--shelf 20 --until 300 --decay ekenstam")
      == CommandResult { stdout: expected }
    expect run_on(polymerization, "--shelf 20 --until 1185 --decay ekenstam")
      == refused(already_there)
  })
}

test "without day 0, Ekenstam's law needs a given start, even for a loss" with scenarios {
  rows = polymerization.lines().filter(row => not row.contains(",0,")).join("\n")
  expected = """
    Shelf life at 20 °C, until the value falls to 300:
      274 years (95% interval: 97.1 to 771)

    Decay: Ekenstam's law
    Starting value: 650 (given)
    Activation energy: 97.87 kJ/mol (95% interval: 83.58 to 112.2)
    ln A: 22.32 for A per day (95% interval: 17.48 to 27.15)
    Correlation of slope and intercept: -0.99972

    Chamber  °C  Samples  Rate per day  Std. error
    A        60        3    0.00000217       22.4%
    B        70        3      0.000006        9.5%
    C        80        3     0.0000172        4.8%
    D        90        3     0.0000406        3.3%

    """
  with_tool(() => {
    expect run_on(rows, "--shelf 20 --until 300 --start 650 --decay ekenstam")
      == CommandResult { stdout: expected }
    expect run_on(rows, "--shelf 20 --loss 50 --decay ekenstam") == refused(unknown_start)
  })
}

test "a paper that follows Ekenstam's law gets a warning of that, ahead of any other"
    with scenarios {
  expected = """
    Shelf life at 20 °C, until 75% is lost:
      29.2 years (95% interval: 2.87 to 297)
    {better_law_warning("ekenstam")}
    {barely_aged_warning("A")}
    {barely_aged_warning("B")}

    Activation energy: 65.18 kJ/mol (95% interval: 34.47 to 95.88)
    ln A: 17.79 for A per day (95% interval: 7.504 to 28.08)
    Correlation of slope and intercept: -0.99982

    Chamber  °C  Samples  Rate per day  Std. error
    A        60        4       0.00227       86.3%
    B        70        4       0.00601       32.5%
    C        80        4        0.0132       14.9%
    D        90        4        0.0221        8.8%

    """
  with_tool(() => {
    expect run_on(polymerization, "--shelf 20 --loss 75") == CommandResult { stdout: expected }
  })
}

test "and so does a first-order paper that's fitted by Ekenstam's law" with scenarios {
  expected = """
    Shelf life at 18 °C, until 50% is lost:
      317 years (90% interval: 209 to 478)
    {better_law_warning("first-order")}

    Decay: Ekenstam's law
    Starting value: 62.32 (90% interval: 61.19 to 63.47)
    Activation energy: 103.2 kJ/mol (90% interval: 97.42 to 109.1)
    ln A: 26.85 for A per day (90% interval: 24.84 to 28.86)
    Correlation of slope and intercept: -0.99948

    Chamber  °C  Samples  Rate per day  Std. error
    A        60        5     0.0000295        5.1%
    B        70        5     0.0000907        5.0%
    C        80        5      0.000251        5.3%
    D        90        5       0.00064        5.3%

    """
  with_tool(() => {
    expect run_command("tensile.csv --shelf 18 --loss 50 --decay ekenstam --confidence 90")
      == CommandResult { stdout: expected }
  })
}

test "--brief prints the life as a row, in place of the report" with scenarios {
  (options, row) = each(
    ("--shelf 20 --loss 50", "20,216,144,323\n"),
    ("--shelf 85 --loss 5", "85,0.00704,0.00642,0.00773\n"),
    ("--shelf -90 --loss 50 --confidence 99", "-90,2.74e13,336000000000,2.23e15\n"),
    ("--shelf 2e1 --until 30", "20,228,150,344\n"),
  )
  with_tool(() => {
    expect run_on(tensile, "{options} --brief") == CommandResult { stdout: row }
  })
}

test "--brief goes with Ekenstam's law, and takes no value" with scenarios {
  with_tool(() => {
    expect run_on(polymerization, "--shelf -18 --until 300 --decay ekenstam --brief")
      == CommandResult { stdout: "-18,211000,60800,734000\n" }

    options = "--shelf 12.5 --until 300 --start 650 --decay ekenstam --confidence 90"
    expect run_command("--brief polymerization.csv {options}")
      == CommandResult { stdout: "12.5,966,546,1710\n" }
    expect run_command("--brief=yes polymerization.csv {options}")
      == bad_options("--brief doesn't take a value")
  })
}

test "with --brief, a refusal, a malformed file or a bad option gives its message and no row"
    with scenarios {
  torn = tensile.replace("55.2", "torn")
  with_tool(() => {
    expect run_on(polymerization, "--shelf 20 --until 1185 --decay ekenstam --brief")
      == refused(already_there)
    expect run_on(torn, "--shelf 20 --loss 50 --brief")
      == bad_input("line 8: value has to be a number above 0")

    expect run_command("tensile.csv --shelf 20 --brief")
      == bad_options("give exactly one of --loss and --until")
  })
}

test "with --brief, the warnings go to standard error" with scenarios {
  warnings = """
    {scatter_unseen_warning}
    {hot_shelf_warning}

    """
  with_tool(() => {
    expect run_on(before_and_after, "--shelf 95 --loss 50 --brief")
      == CommandResult { stdout: "95,0.0645,0.0263,0.159\n", stderr: warnings }
  })
}

test "the warning in the README's example of --brief" with scenarios {
  with_tool(() => {
    expect run_command("tensile.csv --shelf 18 --loss 50 --decay ekenstam --confidence 90 --brief")
      == CommandResult {
        stdout: "18,317,209,478\n",
        stderr: "{better_law_warning("first-order")}\n",
      }
  })
}

test "--help lists --brief" with scenarios {
  with_tool(() => {
    expect run_command("--help").stdout.contains("\n  --brief  ")
  })
}

// What --brief should give, worked out by copying from the full report's text.
fn copied_from(full: CommandResult) -> CommandResult {
  if full.exit_code != 0 { return full }
  lines = full.stdout.lines()
  ["Shelf", "life", "at", shelf, ..] = lines[0].words().list() else panic("it names the shelf")
  [years, "years", _, "interval:", low, "to", high] =
    lines[1].words().list() else panic("the life has an interval")
  warnings = lines.filter(line => line.starts_with("Warning: "))
  CommandResult {
    stdout: "{shelf},{years},{low},{high.trim_suffix(")")}\n",
    stderr: warnings.map(line => "{line}\n").join(""),
  }
}

// One chamber in five has its rows pasted twice.
fn varied_rows(edit rng: random.Rng) -> Text {
  var rows = ""
  for chamber in varied_study(edit rng) {
    own = chamber.samples.map(it => "{chamber.name},{chamber.celsius},{it.days},{it.value}\n")
    rows.add(own.join("").repeat(if rng.below(5) == 0 { 2 } else { 1 }))
  }

  rows
}

fn varied_options(edit rng: random.Rng) -> Text {
  asked = varied_question(edit rng)
  law = varied_law(edit rng).name.replace("_", "-")
  start = if asked.start is some(value) { " --start {value}" } else { "" }
  end = match asked.end {
    :loss(loss) => "--loss {loss}"
    :until(value) => "--until {value}"
  }

  "--shelf {asked.shelf} {end}{start} --decay {law} --confidence {asked.confidence}"
}

test "--brief gives the full report's numbers and warnings, or the same refusal" (seed: u64)
    with scenarios {
  var rng = random.new(seed)
  rows = varied_rows(edit rng)
  options = varied_options(edit rng)
  with_tool(() => {
    expect run_on(rows, "{options} --brief") == copied_from(run_on(rows, options))
  })
}

test "an odd shelf is written in the row as it is in the report" with scenarios {
  shelf = each("-0", "+20.50", "1e-7", "20.123456789012345", "1e21", "1e308", "-200")
  with_tool(() => {
    full = run_command("tensile.csv --shelf {shelf} --loss 50")
    expect full.exit_code == 0
    expect run_command("tensile.csv --shelf {shelf} --loss 50 --brief") == copied_from(full)
  })
}

// A simulated 200-year paper, in chambers that differ by 14%. B and C have aged far less.
test "unevenly aged chambers don't look surer than their disagreement allows" with scenarios {
  rows = "A,60,0,100.4\nA,60,90,90.8\nA,60,180,80.9\nA,60,270,71.9\nA,60,360,65.9\n"
    + "B,70,0,98.8\nB,70,5,98.6\nB,70,10,95.2\nB,70,15,92.7\nB,70,20,91.6\n"
    + "C,80,0,100.1\nC,80,2,98.8\nC,80,4,96.4\nC,80,6,92.3\nC,80,8,92.3\n"
    + "D,90,0,99.9\nD,90,5,85.2\nD,90,10,71.0\nD,90,15,60.9\nD,90,20,51.7\n"
  expected = """
    Shelf life at 20 °C, until 50% is lost:
      377 years (95% interval: 170 to 835)

    Activation energy: 111.2 kJ/mol (95% interval: 99.26 to 123.1)
    ln A: 33.41 for A per day (95% interval: 29.3 to 37.53)
    Correlation of slope and intercept: -0.99917

    Chamber  °C  Samples  Rate per day  Std. error
    A        60        5       0.00119        2.8%
    B        70        5       0.00426       13.9%
    C        80        5        0.0115       12.8%
    D        90        5        0.0331        1.8%

    """
  with_tool(() => { expect run_on(rows) == CommandResult { stdout: expected } })
}

// The same paper and chambers, in another draw. First-order decay ignores the start for a loss.
test "unevenly aged chambers that line up by luck can still miss" with scenarios {
  rows = "A,60,0,99.1\nA,60,90,90.9\nA,60,180,83.0\nA,60,270,75.7\nA,60,360,69.6\n"
    + "B,70,0,99.8\nB,70,5,96.6\nB,70,10,94.5\nB,70,15,93.6\nB,70,20,93.3\n"
    + "C,80,0,100.4\nC,80,2,97.8\nC,80,4,97.9\nC,80,6,93.8\nC,80,8,92.9\n"
    + "D,90,0,102.4\nD,90,5,88.6\nD,90,10,75.7\nD,90,15,66.8\nD,90,20,57.8\n"
  expected = """
    Shelf life at 20 °C, until 50% is lost:
      494 years (99% interval: 286 to 851)

    Activation energy: 112.7 kJ/mol (99% interval: 104.5 to 120.9)
    ln A: 33.77 for A per day (99% interval: 30.97 to 36.57)
    Correlation of slope and intercept: -0.99916

    Chamber  °C  Samples  Rate per day  Std. error
    A        60        5      0.000989        3.1%
    B        70        5       0.00332       16.7%
    C        80        5       0.00985       14.1%
    D        90        5        0.0285        1.9%

    """
  with_tool(() => {
    expect run_on(rows, "--shelf 20 --loss 50 --start 1200 --confidence 99")
      == CommandResult { stdout: expected }
  })
}

// A 100-year paper that follows Ekenstam's law.
test "replicates at only two times get a warning that the law can't be checked" with scenarios {
  rows = "A,60,0,1198\nA,60,0,1202\nA,60,120,824\nA,60,120,828\n"
    + "B,70,0,1198\nB,70,0,1202\nB,70,120,520\nB,70,120,524\n"
    + "C,80,0,1198\nC,80,0,1202\nC,80,120,265\nC,80,120,269\n"
    + "D,90,0,1198\nD,90,0,1202\nD,90,120,119\nD,90,120,123\n"
  expected = """
    Shelf life at 20 °C, until 50% is lost:
      11.3 years (95% interval: 2.79 to 45.5)
    {two_times_warning}

    Activation energy: 60.8 kJ/mol (95% interval: 39.53 to 82.06)
    ln A: 16.26 for A per day (95% interval: 8.903 to 23.61)
    Correlation of slope and intercept: -0.99949

    Chamber  °C  Samples  Rate per day  Std. error
    A        60        4       0.00311        2.5%
    B        70        4       0.00694        1.1%
    C        80        4        0.0125        0.6%
    D        90        4        0.0191        0.4%

    """
  with_tool(() => {
    expect run_on(rows) == CommandResult { stdout: expected }
    expect run_on(rows, "--shelf 20 --loss 50 --brief")
      == CommandResult { stdout: "20,11.3,2.79,45.5\n", stderr: "{two_times_warning}\n" }
  })
}

test "chambers in °F get one warning" with scenarios {
  rows = tensile
    .replace("A,60", "A,140")
    .replace("B,70", "B,158")
    .replace("C,80", "C,176")
    .replace("D,90", "D,194")
  expected = """
    Shelf life at 20 °C, until 50% is lost:
      75600 years (95% interval: 40000 to 143000)
    {hot_chamber_warning}

    Activation energy: 91.95 kJ/mol (95% interval: 87.32 to 96.59)
    ln A: 20.23 for A per day (95% interval: 18.95 to 21.5)
    Correlation of slope and intercept: -0.99895

    Chamber   °C  Samples  Rate per day  Std. error
    A        140        5       0.00143        1.8%
    B        158        5       0.00442        1.8%
    C        176        5        0.0125        1.9%
    D        194        5        0.0314        1.9%

    """
  with_tool(() => {
    expect run_on(rows) == CommandResult { stdout: expected }
    expect run_on(rows, "--shelf 20 --loss 50 --brief")
      == CommandResult { stdout: "20,75600,40000,143000\n", stderr: "{hot_chamber_warning}\n" }
  })
}

// The 437-year paper's readings, as percentages of 1200.
test "a start in another unit than the readings gets a warning" with scenarios {
  rows = "A,60,0,98.7\nA,60,15,97.2\nA,60,30,90.5\nA,60,60,86.8\n"
    + "B,70,0,101.3\nB,70,15,90.8\nB,70,30,84.2\nB,70,60,70.2\n"
    + "C,80,0,99.7\nC,80,15,76.0\nC,80,30,62.3\nC,80,60,44.5\n"
    + "D,90,0,100.8\nD,90,15,56.9\nD,90,30,39.6\nD,90,60,25.4\n"
  expected = """
    Shelf life at 20 °C, until the value falls to 300:
      37.7 years (95% interval: 19.4 to 73.1)
    {far_start_warning}

    Decay: Ekenstam's law
    Starting value: 1200 (given)
    Activation energy: 100.4 kJ/mol (95% interval: 91.03 to 109.8)
    ln A: 25.66 for A per day (95% interval: 22.48 to 28.84)
    Correlation of slope and intercept: -0.99967

    Chamber  °C  Samples  Rate per day  Std. error
    A        60        4     0.0000248       13.4%
    B        70        4     0.0000718        5.2%
    C        80        4      0.000206        2.5%
    D        90        4      0.000499        1.5%

    """
  options = "--shelf 20 --until 300 --start 1200 --decay ekenstam"
  with_tool(() => {
    expect run_on(rows, options) == CommandResult { stdout: expected }
    expect run_on(rows, "{options} --brief")
      == CommandResult { stdout: "20,37.7,19.4,73.1\n", stderr: "{far_start_warning}\n" }
  })
}

const at_120 = "A,120,0,80\nA,120,0,78.5\nA,120,12,55.1\nA,120,12,54.2\n"

test "one third time, a chamber at 150 °C and a start at either limit get no warning"
    with scenarios {
  rows = at_120 + "B,135,0,79.2\nB,135,4,53.0\nC,150,0,79.6\nC,150,1,59.4\nC,150,2,45\n"
  expected = """
    Shelf life at 20 °C, until the value falls to 40:
      5310 years (95% interval: 719 to 39200)

    Starting value: 160 (given)
    Activation energy: 102.4 kJ/mol (95% interval: 85.12 to 119.7)
    ln A: 27.85 for A per day (95% interval: 22.76 to 32.94)
    Correlation of slope and intercept: -0.99952

    Chamber   °C  Samples  Rate per day  Std. error
    A        120        4         0.031        2.9%
    B        135        2           0.1        3.8%
    C        150        3         0.285        2.7%

    """
  with_tool(() => {
    expect run_on(rows, "--shelf 20 --until 40 --start 160") == CommandResult { stdout: expected }

    options = "--shelf 20 --until 10 --brief --start"
    expect run_on(rows, "{options} 22.5").stderr == ""
    for beyond in ["22.499999999999996", "160.00000000000003"] {
      expect run_on(rows, "{options} {beyond}").stderr == "{far_start_warning}\n"
    }
  })
}

test "the warning about two times comes first, and those about units come last" with scenarios {
  rows = at_120 + "C,150.5,0,79.6\nC,150.5,0,78.8\nC,150.5,2,45\nC,150.5,2,45.9\n"
  warnings = """
    {two_times_warning}
    {two_chambers_warning}
    {hot_shelf_warning}
    {hot_chamber_warning}
    {far_start_warning}

    """
  expected = """
    Shelf life at 155 °C, until the value falls to 10:
      0.00591 years (95% interval: 0.00496 to 0.00703)
    {warnings}
    Starting value: 22.4 (given)
    Activation energy: 99.6 kJ/mol (95% interval: 89.45 to 109.8)
    ln A: 26.99 for A per day (95% interval: 24.01 to 29.98)
    Correlation of slope and intercept: -0.99930

    Chamber     °C  Samples  Rate per day  Std. error
    A          120        4         0.031        3.2%
    C        150.5        4         0.278        2.1%

    """
  options = "--shelf 155 --until 10 --start 22.4"
  with_tool(() => {
    expect run_on(rows, options) == CommandResult { stdout: expected }
    expect run_on(rows, "{options} --brief")
      == CommandResult { stdout: "155,0.00591,0.00496,0.00703\n", stderr: warnings }
  })
}

test "a control character or a tab in a name doesn't split its chamber" with scenarios {
  clean = tensile.replace("A,", "Oven A,")
  pasted = clean
    .replace("A,60,0,", "A\u{7f},60,0,")
    .replace("A,60,90,", "A\u{7f},60,90,")
    .replace("Oven A,", "Oven\tA,")
    .replace("B,70,0,", "\u{1f}B\u{9d},70,0,")
    .replace("B,70,30,", "\u{1f}B\u{9d},70,30,")
  with_tool(() => {
    outcome = run_on(pasted)
    expect outcome.stdout.contains("216 years (95% interval: 144 to 323)")
    expect outcome == run_on(clean)
  })
}
