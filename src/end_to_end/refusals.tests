// Data that gives no fit. Unclear decay is in scatter.tests, and the start's refusals in
// start.tests.
import server/scenarios { run_command }
import ../main { run_on, with_tool }
import ./messages { energy_not_positive, nothing_to_spare, refused, single_temperature }

test "one temperature is refused, however it's spelled" with scenarios {
  with_tool(() => {
    expect run_on("A,80,0,100\nA,80,5,90\nA,80,9,80\nB,80.0,0,100\nB,8e1,9,70\nC,+80,0,100\n")
      == refused(single_temperature)
  })
}

test "a hotter chamber that ages no faster is refused" with scenarios {
  hotter = each("B,90,0,100\nB,90,5,95\nB,90,9,90\n", "B,90,0,300\nB,90,5,270\nB,90,9,240\n")
  with_tool(() => {
    expect run_on("A,80,0,100\nA,80,5,90\nA,80,9,80\n" + hotter) == refused(energy_not_positive)
  })
}

test "data that's too scant or too extreme is refused, with its reason" with scenarios {
  hot = "B,90,0,100\nB,90,5,70\n"
  with_tool(() => {
    expect run_on("") == refused("there are no measurements")
    expect run_on("A,80,5,100\n" + hot)
      == refused("chamber A needs measurements at two or more times")
    expect run_on("A,80,0,100\nA,80,5,100\n" + hot)
      == refused("chamber A shows no decay, so it has no rate: age it longer, or leave it out")
    expect run_on("A,80,0,100\nA,80,5,90\n" + hot) == refused(nothing_to_spare)
    expect run_on("A,80,0,100\nA,80,1e300,90\n" + hot)
      == refused("the numbers are too large or too small to work with")
    expect run_command("tensile.csv --shelf -273 --loss 50") == refused(
      "the shelf life's interval is beyond the range of numbers: the data can't reach that far"
    )
  })
}
