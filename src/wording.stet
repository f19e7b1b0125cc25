// The words that go with a bridge's figures, in any form of output.
import ./bridge { Bridge }
import ./contributors { Subject }
import ./money { Notation }

// What the user calls the two periods, and their currency's symbol.
pub data Names { earlier: Text, later: Text, currency: Text = "" }

// Which products a bridge is about. `only` is their category, unless it's about them all.
pub data Scope { only: Text? = none }

// As in "Revenue rose by $270.00 (+11.7%) in Drinks".
pub fn headline(bridge: Bridge, notation: Notation, scope: Scope) -> Text {
  words = change_in_words(bridge, notation)
  if scope.only is some(category) { "{words} in {category}" } else { words }
}

fn change_in_words(bridge: Bridge, notation: Notation) -> Text {
  change = bridge.closing - bridge.opening
  if change == 0 { return "Revenue was unchanged" }

  verb = if change > 0 { "rose" } else { "fell" }
  words = "Revenue {verb} by {notation.amount(change.abs())}"
  percent = money.percent_change(bridge.opening, bridge.closing) else return words
  "{words} ({percent})"
}

// Returns none for a whole effect, whose title says it all.
pub fn subject_name(subject: Subject) -> Text? {
  match subject {
    :whole => none
    :named(name) => name
    :others(count) => "{count.with_commas()} others"
    :rounding => "Rounding"
  }
}

expect subject_name(:others(1200)) == "1,200 others"
