// Which spellings of a product's, a category's or a column's name are the same name.
import unicode

// Names match if their keys are equal. Case, the encoding of accents and invisible characters don't
// count. A run of white space is one space, or nothing if it's at an end.
pub fn key(name: Str) -> Text {
  if is_tidy(name) { return unicode.name_key(name) }

  var tidied = ""
  for char in name.chars {
    if char.is_space() {
      if not tidied.ends_with(" ") { tidied.push(' ') }
    } else if not is_invisible(char) {
      tidied.push_char(char)
    }
  }

  // This comes last, since an invisible character could keep an accent from its letter.
  unicode.name_key(tidied)
}

const printable_ascii = ascii_set_where(byte => byte is ' '..='~')

// Most names are, and needn't be copied. Skipping ASCII is much faster than decoding it.
fn is_tidy(name: Str) -> Bool {
  rest = name[name.bytes.skip(0, printable_ascii)..]
  not name.contains("  ")
    and rest.chars.all(char => char == ' ' or not (char.is_space() or is_invisible(char)))
}

pub fn is_no_name(name: Str) -> Bool {
  name.chars.all(char => char.is_space() or is_invisible(char))
}

fn is_invisible(char: Char) -> Bool {
  char is '\u{ad}' | '\u{200b}' | '\u{200e}' | '\u{200f}' | '\u{2060}' | '\u{feff}'
}
