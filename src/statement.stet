// A bridge as a plain-text table.
import unicode
import ./bridge { Bridge }
import ./effects { Effect }
import ./money { Notation }
import ./wording { Names }

pub fn write(bridge: Bridge, names: Names) -> Text {
  notation = Notation { symbol: names.currency }
  var rows: List<List<Text>> = [[names.earlier, "", notation.amount(bridge.opening)]]
  for effect in Effect.all {
    rows.push([effect.title, "", notation.change(bridge.total(effect))])

    // Products have a column of their own, so that the last column adds up.
    for step in bridge.steps {
      if step.effect == effect and wording.subject_name(step.subject) is some(name) {
        rows.push(["  {name}", notation.change(step.amount())])
      }
    }
  }

  rows.push([names.later, "", notation.amount(bridge.closing)])

  "{wording.headline(bridge, notation)}\n\n{unicode.format_table(rows, [:left, :right, :right])}"
}
