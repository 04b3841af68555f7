// Data that gives no fit. Unclear decay is in scatter.tests, and the start's refusals in
// start.tests.
import server/scenarios { run_command }
import ../main { run_on, with_tool }
import ./messages { energy_not_positive, nothing_to_spare, refused, single_temperature }

test "one temperature is refused, however it's spelled" with scenarios {
  with_tool(() => {
    expect run_on("A,80,0,100\nA,80,5,90\nA,80,9,80\nB,80.0,0,100\nB,8e1,9,70\nC,+80,0,100\n")
      == refused(single_temperature)
  })
}

test "three well-aged chambers at one temperature are refused too" with scenarios {
  rows = "A,80,0,60.3\nA,80,20,49.6\nA,80,40,40.1\n"
    + "B,80.0,0,59.8\nB,80.0,20,48.2\nB,80.0,40,39.5\n"
    + "C,8e1,0,60.6\nC,8e1,20,50.3\nC,8e1,40,41.0\n"
  with_tool(() => { expect run_on(rows) == refused(single_temperature) })
}

test "a hotter chamber that ages no faster is refused" with scenarios {
  hotter = each("B,90,0,100\nB,90,5,95\nB,90,9,90\n", "B,90,0,300\nB,90,5,270\nB,90,9,240\n")
  with_tool(() => {
    expect run_on("A,80,0,100\nA,80,5,90\nA,80,9,80\n" + hotter) == refused(energy_not_positive)
  })
}

test "three chambers that age slower as they get hotter are refused too" with scenarios {
  rows = "A,70,0,60.3\nA,70,20,44.6\nA,70,40,33.1\n"
    + "B,80,0,59.8\nB,80,20,48.2\nB,80,40,39.5\n"
    + "C,90,0,60.6\nC,90,20,53.3\nC,90,40,47.4\n"
  with_tool(() => { expect run_on(rows) == refused(energy_not_positive) })
}

test "one chamber that shows no decay refuses a file that's otherwise good" with scenarios {
  rows = "vault,23,0,60.1\nvault,23,30,60.4\nvault,23,60,60.3\n"
    + "B,70,0,60.2\nB,70,30,53.1\nB,70,60,48.3\n"
    + "C,90,0,60.5\nC,90,10,46.2\nC,90,20,36.4\n"
  with_tool(() => {
    expect run_on(rows)
      == refused("chamber vault shows no decay, so it has no rate: age it longer, or leave it out")
  })
}

test "data that's too scant or too extreme is refused, with its reason" with scenarios {
  hot = "B,90,0,100\nB,90,5,70\n"
  with_tool(() => {
    expect run_on("") == refused("there are no measurements")
    expect run_on("A,80,5,100\n" + hot)
      == refused("chamber A needs measurements at two or more times")
    expect run_on("A,80,0,100\nA,80,5,100\n" + hot)
      == refused("chamber A shows no decay, so it has no rate: age it longer, or leave it out")
    expect run_on("A,80,0,100\nA,80,5,90\n" + hot) == refused(nothing_to_spare)
    expect run_on("A,80,0,100\nA,80,1e300,90\n" + hot)
      == refused("the numbers are too large or too small to work with")
    expect run_command("tensile.csv --shelf -273 --loss 50") == refused(
      "the shelf life's interval is beyond the range of numbers: the data can't reach that far"
    )
  })
}
