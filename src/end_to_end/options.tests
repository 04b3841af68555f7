// The command line: what each option asks for, and which are refused.
import server/scenarios { run_command }
import ../main { with_tool }
import ./messages { bad_options }
import ./studies { header }

// The rate doubles from 80 to 90 °C, where half is lost in ten days and in five. So at 80 °C three
// quarters are lost in 20 days.
test "the life is the one for the shelf and loss on the command line" with scenarios {
  rows = "A,80,0,100\nA,80,10,50\nA,80,20,25\nB,90,0,100\nB,90,5,50\n"
  (shelf, loss, years) = each((80, 50, "0.0274"), (80, 75, "0.0548"), (90, 50, "0.0137"))
  with_tool(() => {
    outcome = run_command("--loss {loss} --confidence 60 --shelf {shelf} -", input: header + rows)
    expect outcome.stdout.starts_with(
      "Shelf life at {shelf} °C, until {loss}% is lost:\n  {years} years (60% interval: "
    )
  })
}

test "a missing or impossible option exits with 2" with scenarios {
  options = each(
    "--shelf 20",
    "--loss 50",
    "--shelf -273.15 --loss 50",
    "--shelf nan --loss 50",
    "--shelf inf --loss 50",
    "--shelf 20 --loss 0",
    "--shelf 20 --loss 100",
    "--shelf 20 --start 60",
    "--shelf 20 --loss 50 --decay linear",
    "--shelf 20 --loss 50 --confidence 0.95",
    "--shelf 20 --loss 50 --confidence 100",
  )
  with_tool(() => {
    outcome = run_command("tensile.csv {options}")
    expect outcome.exit_code == 2 and outcome.stdout == ""
  })
}

test "there has to be exactly one end" with scenarios {
  ends = each("", " --loss 50 --until 300")
  with_tool(() => {
    expect run_command("tensile.csv --shelf 20{ends}")
      == bad_options("give exactly one of --loss and --until")
  })
}

test "a start or an end has to be finite and above zero" with scenarios {
  (others, option) =
    each(("--start 60", "--until"), ("--until 30", "--start"), ("--loss 50", "--start"))
  value = each("0", "-0", "-5", "1e-999", "1e999", "inf", "nan", "many")
  reason = if value is "0" | "-0" | "-5" | "1e-999" {
    "{option}: has to be above 0"
  } else {
    "{option} has to be a number, such as 0.5 or 1e-8"
  }

  with_tool(() => {
    expect run_command("tensile.csv --shelf 20 {others} {option} {value}")
      == bad_options("{reason}")
  })
}
