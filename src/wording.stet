// The words that go with a bridge's figures, in any form of output.
import ./contributors { Subject }
import ./figures { Figures }
import ./money { Notation }

pub data PeriodNames { earlier: Text, later: Text }

// How a bridge used categories, if it did.
pub data Scope {
  column: Text? = none,  // As the user typed it.
  only: Text? = none,    // The category that it's about, unless it's about them all.
  moved: Size = 0,       // How many products changed category, or moved in or out of that one.
}

// As in "Revenue rose by $270.00 (+11.7%) in Drinks". A saved table is known by its first words, so
// `saving.output_starts` has to keep in step with them.
pub fn headline(figures: Figures, notation: Notation, scope: Scope) -> Text {
  words = change_in_words(figures, notation)
  if scope.only is some(category) { "{words} in {category}" } else { words }
}

fn change_in_words(figures: Figures, notation: Notation) -> Text {
  (opening, closing) = (figures.bridge.opening, figures.bridge.closing)
  if closing == opening { return "Revenue was unchanged" }

  verb = if closing > opening { "rose" } else { "fell" }
  words = "Revenue {verb} by {size_in_words(figures, notation)}"
  percent = money.percent_change(opening, closing) else return words
  "{words} ({percent})"
}

fn size_in_words(figures: Figures, notation: Notation) -> Text {
  if figures.change is some(gap) { return notation.amount(gap.abs()) }
  Notation { symbol: notation.symbol }.amount(
    (figures.bridge.closing - figures.bridge.opening).abs()
  )
}

pub fn notes(scope: Scope) -> List<Text> {
  column = scope.column else return []
  var lines = List<Text>()
  if scope.only is none {
    lines.push("Volume and mix are measured within each {column}.")
  }

  if scope.moved > 0 {
    lines.push("Products that changed {column}: {scope.moved.with_commas()}")
  }

  lines
}

expect notes(Scope { column: "Line", only: "Tea", moved: 1200 })
  == ["Products that changed Line: 1,200"]

// Returns none for a whole effect, whose title says it all.
pub fn subject_name(subject: Subject) -> Text? {
  match subject {
    :whole => none
    :named(name) => name
    :others(count) => "{count.with_commas()} others"
    :rounding => "Rounding"
  }
}

expect subject_name(:others(1200)) == "1,200 others"
