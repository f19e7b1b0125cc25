// Which spellings of a product's, a category's or a column's name are the same name.
import unicode

// Names match if their keys are equal. Case, the encoding of accents and invisible characters don't
// count, and nor does the dot on an i. A run of white space is one space, or nothing if it's at an
// end.
pub fn key(name: Str) -> Text {
  if is_tidy(name) { return with_one_i(unicode.name_key(name)) }

  var tidied = ""
  for char in name.chars {
    if char.is_space() {
      if not tidied.ends_with(" ") { tidied.push(' ') }
    } else if not is_invisible(char) {
      tidied.push_char(char)
    }
  }

  // This comes last, since an invisible character could keep an accent from its letter.
  with_one_i(unicode.name_key(tidied))
}

const dot_above = '\u{307}'

// Turkish pairs I with ı and İ with i, so all four have to be one letter. By now I is i, and İ is i
// with a dot above it.
fn with_one_i(take folded: Text) -> Text {
  if folded.is_ascii() or not folded.chars.any(char => char == 'ı' or char == dot_above) {
    return folded
  }

  var merged = "", follows_i = false
  for char in unicode.nfd(folded.replace("ı", "i")).chars {
    if follows_i and char == dot_above { continue }
    follows_i = char == 'i' or (follows_i and sorts_before_dot(char))
    merged.push_char(char)
  }

  unicode.nfc(merged)
}

// True of an accent that Unicode puts between a letter and its dot, as it does those that go below.
fn sorts_before_dot(char: Char) -> Bool {
  char >= '\u{300}' and not unicode.nfd("{dot_above}{char}").starts_with("{dot_above}")
}

const printable_ascii = ascii_set_where(byte => byte is ' '..='~')

// Most names are, and needn't be copied. Skipping ASCII is much faster than decoding it.
fn is_tidy(name: Str) -> Bool {
  rest = name[name.bytes.skip(0, printable_ascii)..]
  not name.contains("  ")
    and rest.chars.all(char => char == ' ' or not (char.is_space() or is_invisible(char)))
}

pub fn is_no_name(name: Str) -> Bool {
  name.chars.all(char => char.is_space() or is_invisible(char))
}

fn is_invisible(char: Char) -> Bool {
  char is '\u{ad}' | '\u{200b}' | '\u{200e}' | '\u{200f}' | '\u{2060}' | '\u{feff}'
}
