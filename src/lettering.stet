// Fits text into the chart. The viewer's font can't be measured, so widths are estimates for
// Helvetica or Arial that err on the wide side.
import unicode
import unicode/wrapping

// Returns the width in pixels.
pub fn width(text: Str, font_size: Int) -> Int {
  width_in_hundredths(text, font_size).ceil_div(100)
}

// These widths aren't rounded, so those of a text's pieces add up to its own.
fn width_in_hundredths(text: Str, font_size: Int) -> Int {
  text.char_list().sum(char => percent_of_font_size(char)) * font_size
}

fn percent_of_font_size(char: Char) -> Int {
  match char {
    ' ' | ',' | '.' | 'i' | 'j' | 'l' | 'I' => 29
    'f' | 't' | 'r' | '-' | '(' | ')' => 38
    'm' | 'w' | 'M' | 'W' | '%' | '@' | '…' => 100
    'A'..='Z' | '&' => 76
    '!'..='~' | '−' => 59
    else => min(68 * unicode.char_width(char), 110)
  }
}

// A width with room to spare, for a long line that has to fit even if it's bold, or is all emoji or
// the widest letters of another alphabet.
pub fn generous_width(text: Str, font_size: Int) -> Int {
  percents = text.char_list().sum(char => {
    if char is ' '..='~' { percent_of_font_size(char) + 4 } else { 140 }
  })

  (percents * font_size).ceil_div(100)
}

// Breaks text at its spaces, or inside a word that's too wide. What doesn't fit becomes an
// ellipsis.
pub fn wrap(text: Str, font_size: Int, max_width: Int, max_lines: Size) -> List<Text> {
  require max_lines > 0

  var lines = List<Text>()
  for row in wrapping.at_spaces(text, F64(max_width), word => F64(width(word, font_size))) {
    lines.append(break_anywhere(row, font_size, max_width))
  }

  if lines.size > max_lines {
    lines.truncate(max_lines)
    room = max_width - width("…", font_size)
    start = break_anywhere(lines[max_lines - 1], font_size, room)[0]
    lines[max_lines - 1] = "{start}…"
  }

  lines
}

// Returns at least one line.
fn break_anywhere(text: Str, font_size: Int, max_width: Int) -> List<Text> {
  var lines = List<Text>(), line = "", line_width = 0
  for letter in unicode.graphemes(text) {
    letter_width = width_in_hundredths(letter, font_size)
    if not line.is_empty() and line_width + letter_width > 100 * max_width {
      lines.push(replace(edit line, ""))
      line_width = 0
    }

    line.add(letter)
    line_width += letter_width
  }

  lines.push(line)
  lines
}

test "text wraps at spaces, then anywhere, and then is cut short" {
  expect wrap("Tea", 12, 80, 3) == ["Tea"]
  expect wrap("Espresso beans, dark roast", 12, 80, 3) == ["Espresso", "beans, dark", "roast"]
  expect wrap("123456789012345", 12, 80, 3) == ["12345678901", "2345"]
  expect wrap("123456789012345", 12, 80, 1) == ["123456789…"]
  expect wrap("緑茶緑茶緑茶緑茶", 12, 80, 3) == ["緑茶緑茶緑茶", "緑茶"]
}

test "any text fits its box" (words: List<Text>) {
  lines = wrap(words.join(" "), 12, 80, 3)
  expect lines.size <= 3
  expect lines.all(line => width(line, 12) <= 80 or unicode.grapheme_count(line) <= 2)
}

test "a long run of characters with no width is wrapped quickly" {
  name = "Tea{"\u{200b}".repeat(100_000)}"
  expect wrap(name, 12, 80, 3) == [name]
}
