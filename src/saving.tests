// command/saving.tests tries the guard itself, on a simulated disk.
import ./axis { Axis }
import ./bridge { Bridge }
import ./chart
import ./money { Notation }
import ./samples { Case }
import ./statement
import ./wording { PeriodNames }

test "output_starts has the beginning of every chart and table, and nothing else" {
  names = PeriodNames { earlier: "Plan", later: "Actual" }
  var outputs = List<Text>()
  for case in Case.all {
    bridge = Bridge(case.products())
    outputs.push(chart.draw(bridge, Axis(bridge), names, Notation {}))
    outputs.push(statement.write(bridge, names, Notation {}))
  }

  for output in outputs { expect output_starts.any(start => output.starts_with(start)) }
  for start in output_starts { expect outputs.any(output => output.starts_with(start)) }
}
