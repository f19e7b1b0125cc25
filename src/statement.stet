// A bridge as a plain-text table.
import unicode
import ./bridge { Bridge }
import ./effects { Effect }
import ./figures
import ./money { Notation }
import ./wording { PeriodNames, Scope }

pub fn write(
  bridge: Bridge,
  names: PeriodNames,
  notation: Notation,
  scope: Scope = Scope {},
) -> Text {
  shown = figures.totals(bridge, notation.precision())
  var rows: List<List<Text>> = [[names.earlier, "", notation.amount(shown.opening)]]
  for effect in Effect.all {
    rows.push([effect.title, "", notation.change(shown.total(effect))])

    // Contributors have a column of their own, so that the last column adds up.
    amounts = figures.steps(bridge, effect, shown.total(effect), notation.precision())
    first = bridge.steps.partition_point(step => Int(step.effect) < Int(effect))
    for index, amount in amounts {
      if wording.subject_name(bridge.steps[first + index].subject) is some(name) {
        rows.push(["  {name}", notation.change(amount)])
      }
    }
  }

  rows.push([names.later, "", notation.amount(shown.closing)])

  only = scope.only.map(name => as_in_a_cell(name))
  heading = wording.headline(bridge, notation, Scope { ..scope, only })
  notes = wording.notes(scope)
  footer = if notes.is_empty() { "" } else { "\n{notes.join("\n")}\n" }
  "{heading}\n\n{unicode.format_table(rows, [:left, :right, :right])}{footer}"
}

// A name may hold a line break or an escape, which a table's cell makes harmless.
fn as_in_a_cell(text: Str) -> Text { unicode.format_table([[text]], []).trim_suffix("\n") }
