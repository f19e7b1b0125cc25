// A bridge as a plain-text table.
import unicode
import ./bridge { Bridge }
import ./figures { Figures }
import ./money { Notation }
import ./wording { PeriodNames, Scope }

pub fn write(
  bridge: Bridge,
  names: PeriodNames,
  notation: Notation,
  scope: Scope = Scope {},
) -> Text {
  figures = Figures(bridge, notation.precision())
  var rows: List<List<Text>> = [[names.earlier, "", notation.amount(figures.opening)]]
  for total in figures.effects {
    rows.push([total.effect.title, "", notation.change(total.figure)])

    // Contributors have a column of their own, so that the last column adds up.
    for part in total.steps {
      if wording.subject_name(part.step.subject) is some(name) {
        rows.push(["  {name}", notation.change(part.figure)])
      }
    }
  }

  rows.push([names.later, "", notation.amount(figures.closing)])

  only = scope.only.map(name => as_in_a_cell(name))
  heading = wording.headline(figures, notation, Scope { ..scope, only })
  notes = wording.notes(scope)
  footer = if notes.is_empty() { "" } else { "\n{notes.join("\n")}\n" }
  "{heading}\n\n{unicode.format_table(rows, [:left, :right, :right])}{footer}"
}

// A name may hold a line break or an escape, which a table's cell makes harmless.
fn as_in_a_cell(text: Str) -> Text { unicode.format_table([[text]], []).trim_suffix("\n") }
