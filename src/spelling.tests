import unicode

test "every character matches itself in either case" {
  for code in 0..0x20000 {  // No later one has a case.
    char = Char.of(u32(code)) else continue
    name = "a{char}z"
    expect key(unicode.upper(name)) == key(name) and key(unicode.lower(name)) == key(name)
  }
}

// The last is İ in lower case, outside Turkey.
const ways_to_write_i: [Str] = ["i", "I", "ı", "İ", "I\u{307}", "i\u{307}"]

table Piece | text: Str {
  i         | "i"
  z         | "z"
  sharp_s   | "ß"
  space     | " "
  invisible | "\u{200b}"
  dot_above | "\u{307}"
  dot_below | "\u{323}"
  ogonek    | "\u{328}"
  acute     | "\u{301}"
}

data Typed { piece: Piece, way: u8 }

fn Typed.text(self) -> Str {
  if @piece == :i { ways_to_write_i[@way % ways_to_write_i.size] } else { @piece.text }
}

test "a name matches itself however each i is written, in any case or encoding" (
  pieces: List<Typed>,
) {
  expected = key(pieces.map(typed => typed.piece.text).join(""))
  name = pieces.map(typed => typed.text()).join("")
  for form in [name, unicode.upper(name), unicode.lower(name)] {
    expect key(form) == expected
    expect key(unicode.nfc(form)) == expected and key(unicode.nfd(form)) == expected
  }
}

test "accents and punctuation tell names apart, but for the dot on an i" {
  (one, other) = each(
    ("Men's tea", "Men’s tea"),
    ("Καφές", "ΚΑΦΕΣ"),
    ("Şeker", "Seker"),
    ("Żubr", "Zubr"),
    ("iż", "iz"),
    ("iq\u{307}", "iq"),
    ("î", "ı"),
    ("İ\u{323}", "i"),
    ("í\u{307}", "í"),
  )
  expect key(one) != key(other)
}
