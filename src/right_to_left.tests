// Checks the chart's numbers beside right-to-left letters, against a short model of Unicode's
// rules. test/right_to_left.sh measures a few in a browser.
import unicode
import ./axis { Axis }
import ./bridge { Bridge }
import ./chart { draw }
import ./money { Notation, Scale }
import ./picture { between, elements, labels }
import ./samples
import ./wording { PeriodNames, Scope }

// What a user may call a currency, a product, a category, a column or a period.
table Word  | text: Str {
  nothing   | ""
  dollar    | "$"
  shekel    | "₪"
  latin     | "Thé"
  dirham    | "\u{62f}.\u{625}"
  riyal     | "\u{631}.\u{633}."
  rial_sign | "\u{fdfc}"
  hebrew    | "\u{5e9}\u{5f4}\u{5d7}"
  thaana    | "\u{783}"
  adlam     | "\u{1e900}"
  space     | " "
  new_line  | "\n"
}

data Phrase { words: [Word; 3] }

fn Phrase.text(self) -> Text { @words.map(word => word.text).join("") }

fn is_right_to_left(char: Char) -> Bool {
  unicode.script(char) is :arabic | :hebrew | :thaana | :adlam
}

// By Unicode's rules, a digit or a sign joins the run of the last letter before it, not counting
// those that are isolated. A line break ends any isolate.
fn has_numbers_in_order(text: Str) -> Bool {
  var depth = 0, follows_right_to_left = false
  for char in text.chars {
    match char {
      '\u{2066}'..='\u{2068}' => depth += 1
      '\u{2069}' => depth = max(depth - 1, 0)
      '\n' => depth = 0
      '0'..='9' | '+' | '−' if depth > 0 or follows_right_to_left => return false
      else => if depth == 0 and is_right_to_left(char) {
        follows_right_to_left = true
      } else if depth == 0 and (unicode.is_letter(char) or char == '\u{200e}') {
        follows_right_to_left = false
      }
    }
  }

  true
}

test "every number reads from left to right, whatever alphabet is beside it" (
  currency: Phrase,
  name: Phrase,
  column: Phrase,
  period: Phrase,
  scale: Scale?,
) {
  (symbol, category) = (currency.text(), "x{name.text()}")
  (earlier, later) = ("a,\"{category}\",100000,10", "a,\"{category}\",100100,9.12")
  bridge = Bridge.by_category(samples.categories_from(earlier, later), 2)
  names = PeriodNames { earlier: period.text(), later: "2026" }
  scope = Scope { column: column.text(), only: category, moved: 1200 }
  svg = draw(bridge, Axis(bridge), names, Notation { symbol, scale }, scope)
  expect svg.contains("The axis is cut")

  tooltips = svg.split_text("<title>").list()[1..].map(rest => Text(rest.cut('<').0))
  for text in labels(svg).map(label => label.words) + tooltips { expect has_numbers_in_order(text) }

  // Nothing is added that can be seen or that turns letters around, and nothing at all without
  // need.
  unmarked = svg.replace("\u{2068}", "").replace("\u{2069}", "").replace("\u{200e}", "")
  expect unmarked.contains(">Revenue fell by {symbol}") and unmarked.contains(">−{symbol}")
  expect svg == unmarked or svg.chars.any(char => is_right_to_left(char))
}

test "the amount reads from left to right in the tooltip of a product with an Arabic name" {
  bridge = Bridge(samples.products([("\u{634}\u{627}\u{64a}", 0, 0, 1, 5)]), 2)
  names = PeriodNames { earlier: "Plan", later: "Actual" }
  svg = draw(bridge, Axis(bridge), names, Notation { symbol: "$" })
  expect has_numbers_in_order(between(elements(svg, ["rise"])[0], "<title>", "</title>"))
}
