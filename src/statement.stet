// A bridge as a plain-text table.
import unicode
import ./bridge { Bridge }
import ./effects { Effect }
import ./money { Notation }
import ./wording { Names, Scope }

pub fn write(bridge: Bridge, names: Names, scope: Scope = Scope {}) -> Text {
  notation = Notation { symbol: names.currency }
  var rows: List<List<Text>> = [[names.earlier, "", notation.amount(bridge.opening)]]
  for effect in Effect.all {
    rows.push([effect.title, "", notation.change(bridge.total(effect))])

    // Contributors have a column of their own, so that the last column adds up.
    for step in bridge.steps {
      if step.effect == effect and wording.subject_name(step.subject) is some(name) {
        rows.push(["  {name}", notation.change(step.amount())])
      }
    }
  }

  rows.push([names.later, "", notation.amount(bridge.closing)])

  only = scope.only.map(name => as_in_a_cell(name))
  heading = wording.headline(bridge, notation, Scope { ..scope, only })
  notes = wording.notes(scope)
  footer = if notes.is_empty() { "" } else { "\n{notes.join("\n")}\n" }
  "{heading}\n\n{unicode.format_table(rows, [:left, :right, :right])}{footer}"
}

// A name may hold a line break or an escape, which a table's cell makes harmless.
fn as_in_a_cell(text: Str) -> Text { unicode.format_table([[text]], []).trim_suffix("\n") }
