// Keeps right-to-left letters, such as Arabic and Hebrew, from reordering the text around them.
import unicode

// A viewer would draw the numbers and signs that follow such letters from right to left too, unless
// they're isolated. Other text is returned as it is.
pub fn isolated(text: Str) -> Text {
  if not text.chars.any(char => is_right_to_left(char)) { return text }

  // Spaces stay outside, so that one after a currency's symbol still comes before the digits. The
  // mark is for a line break, which ends an isolate early, and for a viewer that ignores isolates.
  words = unicode.trim(text)
  text.replace(words, "{first_strong_isolate}{words}{pop_isolate}{left_to_right_mark}")
}

const first_strong_isolate = '\u{2068}'
const pop_isolate = '\u{2069}'
const left_to_right_mark = '\u{200e}'

// Unicode keeps these ranges for such alphabets. Their signs for the rial and the afghani act as
// letters.
fn is_right_to_left(char: Char) -> Bool {
  is_in_range = char is '\u{590}'..='\u{8ff}' | '\u{fb1d}'..='\u{fdff}' | '\u{fe70}'..='\u{feff}'
    | '\u{10800}'..='\u{10fff}' | '\u{1e800}'..='\u{1efff}'
  is_in_range and (unicode.is_letter(char) or unicode.category(char) == :currency_symbol)
}

expect isolated(" \u{631}.\u{633}. ") == " \u{2068}\u{631}.\u{633}.\u{2069}\u{200e} "
expect ["", "₪", "茶", "\u{feff}$", "\u{661}"].all(text => isolated(text) == text)
