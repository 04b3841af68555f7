// --brief, which prints a row in place of the report.
import random
import server/scenarios { CommandResult, run_command }
import ../helpers { varied_law, varied_question, varied_study }
import ../main { run_on, with_tool }
import ./messages {
  already_there, bad_input, bad_options, barely_aged_warning, better_law_warning, hot_shelf_warning,
  refused, scatter_unseen_warning,
}
import ./studies { before_and_after, polymerization, tensile }

// What --brief should give, worked out by copying from the full report's text.
fn copied_from(full: CommandResult) -> CommandResult {
  if full.exit_code != 0 { return full }
  lines = full.stdout.lines()
  ["Shelf", "life", "at", shelf, ..] = lines[0].words().list() else panic("it names the shelf")
  [years, "years", _, "interval:", low, "to", high] =
    lines[1].words().list() else panic("the life has an interval")
  warnings = lines.filter(line => line.starts_with("Warning: "))
  CommandResult {
    stdout: "{shelf},{years},{low},{high.trim_suffix(")")}\n",
    stderr: warnings.map(line => "{line}\n").join(""),
  }
}

// One chamber in five has its rows pasted twice.
fn varied_rows(edit rng: random.Rng) -> Text {
  var rows = ""
  for chamber in varied_study(edit rng) {
    own = chamber.samples.map(it => "{chamber.name},{chamber.celsius},{it.days},{it.value}\n")
    rows.add(own.join("").repeat(if rng.below(5) == 0 { 2 } else { 1 }))
  }

  rows
}

fn varied_options(edit rng: random.Rng) -> Text {
  asked = varied_question(edit rng)
  law = varied_law(edit rng).name.replace("_", "-")
  start = if asked.start is some(value) { " --start {value}" } else { "" }
  end = match asked.end {
    :loss(loss) => "--loss {loss}"
    :until(value) => "--until {value}"
  }

  "--shelf {asked.shelf} {end}{start} --decay {law} --confidence {asked.confidence}"
}

test "--brief prints the life as a row, in place of the report" with scenarios {
  (options, row) = each(
    ("--shelf 20 --loss 50", "20,216,144,323\n"),
    ("--shelf 85 --loss 5", "85,0.00704,0.00642,0.00773\n"),
    ("--shelf -90 --loss 50 --confidence 99", "-90,2.74e13,336000000000,2.23e15\n"),
    ("--shelf 2e1 --until 30", "20,228,150,344\n"),
  )
  with_tool(() => {
    expect run_on(tensile, "{options} --brief") == CommandResult { stdout: row }
  })
}

test "--brief goes with Ekenstam's law, and takes no value" with scenarios {
  with_tool(() => {
    expect run_on(polymerization, "--shelf -18 --until 300 --decay ekenstam --brief")
      == CommandResult { stdout: "-18,211000,60800,734000\n" }

    options = "--shelf 12.5 --until 300 --start 650 --decay ekenstam --confidence 90"
    expect run_command("--brief polymerization.csv {options}")
      == CommandResult { stdout: "12.5,966,546,1710\n" }
    expect run_command("--brief=yes polymerization.csv {options}")
      == bad_options("--brief doesn't take a value")
  })
}

test "with --brief, a refusal, a malformed file or a bad option gives its message and no row"
    with scenarios {
  torn = tensile.replace("55.2", "torn")
  with_tool(() => {
    expect run_on(polymerization, "--shelf 20 --until 1185 --decay ekenstam --brief")
      == refused(already_there)
    expect run_on(torn, "--shelf 20 --loss 50 --brief")
      == bad_input("line 8: value has to be a number above 0")

    expect run_command("tensile.csv --shelf 20 --brief")
      == bad_options("give exactly one of --loss and --until")
  })
}

test "with --brief, the warnings go to standard error" with scenarios {
  warnings = """
    {scatter_unseen_warning}
    {hot_shelf_warning}

    """
  with_tool(() => {
    expect run_on(before_and_after, "--shelf 95 --loss 50 --brief")
      == CommandResult { stdout: "95,0.0645,0.0263,0.159\n", stderr: warnings }
  })
}

test "with --brief, a row by the wrong law comes with the warning of that" with scenarios {
  with_tool(() => {
    expect run_on(polymerization, "--shelf 20 --until 300 --brief") == CommandResult {
      stdout: "20,29.2,2.67,318\n",
      stderr: "{better_law_warning("ekenstam")}\n"
        + "{barely_aged_warning("A")}\n{barely_aged_warning("B")}\n",
    }
  })
}

test "--help lists --brief" with scenarios {
  with_tool(() => {
    expect run_command("--help").stdout.contains("\n  --brief  ")
  })
}

test "--brief gives the full report's numbers and warnings, or the same refusal" (seed: u64)
    with scenarios {
  var rng = random.new(seed)
  rows = varied_rows(edit rng)
  options = varied_options(edit rng)
  with_tool(() => {
    expect run_on(rows, "{options} --brief") == copied_from(run_on(rows, options))
  })
}

test "an odd shelf is written in the row as it is in the report" with scenarios {
  shelf = each("-0", "+20.50", "1e-7", "20.123456789012345", "1e21", "1e308", "-200")
  with_tool(() => {
    full = run_command("tensile.csv --shelf {shelf} --loss 50")
    expect full.exit_code == 0
    expect run_command("tensile.csv --shelf {shelf} --loss 50 --brief") == copied_from(full)
  })
}
