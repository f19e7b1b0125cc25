// Reads figures back from the output, as a person would, without the code that wrote them.
import ./bridge { Step }
import ./money { Cents, Scale }

// Reads an amount such as −$1,250.00 or $1,250.
pub fn amount(text: Str) -> Cents {
  if text.strip_prefix("−") is some(rest) { return -amount(rest) }
  digits = text.strip_prefix("$") else panic("an amount has its symbol")
  (whole, fraction) = digits.replace(",", "").cut('.')
  cents = fraction else "00"
  expect cents.size == 2
  i128.parse("{whole}{cents}")
}

// Reads a change, which has a plus sign just if it's a rise.
pub fn change(text: Str) -> Cents {
  cents = amount(text.trim_prefix("+"))
  expect text.starts_with("+") == (cents > 0)
  cents
}

// Reads a label on the axis, which may be shortened, as in $4.25M.
pub fn tick(text: Str) -> Cents {
  for (suffix, zeros) in [("K", 3), ("M", 6), ("B", 9), ("T", 12)] {
    short = text.strip_suffix(suffix) else continue
    (whole, fraction) = short.cut('.')
    return amount("{whole}{(fraction else "").pad_end(zeros, '0')}")
  }

  amount(text)
}

// Reads an amount such as $26,917K or −$0.3M, which has to be `in_full` rounded up or down.
pub fn rounded(text: Str, scale: Scale, in_full: Cents) -> Cents {
  (suffix, places, unit) = if scale == :thousands {
    ("K", 0, 1000_00)
  } else {
    ("M", 1, 100_000_00)
  }

  number = text.strip_suffix(suffix) else panic("it ends in its scale's letter")
  expect (number.cut('.').1 else "").size == places

  cents = tick(text)
  expect (cents - in_full).abs() < unit
  expect text.starts_with("−") == (in_full < 0 and cents != 0)
  cents
}

pub fn rounded_change(text: Str, scale: Scale, in_full: Cents) -> Cents {
  cents = rounded(text.trim_prefix("+"), scale, in_full)
  expect text.starts_with("+") == (in_full > 0 and cents != 0)
  cents
}

// Reads the change from a headline such as "Revenue fell by $270.00 (−10.5%)".
pub fn headline(text: Str) -> Cents {
  match text.words().list() {
    ["Revenue", "was", "unchanged"] => 0
    ["Revenue", "rose", "by", size, ..] => amount(size)
    ["Revenue", "fell", "by", size, ..] => -amount(size)
    else => panic("not a headline")
  }
}

// Checks a headline with --in against the one `in_full`, and the `gap` between the totals below it.
pub fn check_rounded_headline(text: Str, in_full: Str, gap: Cents, scale: Scale) {
  full_change = headline(in_full)
  if full_change == 0 {
    expect text == in_full
    return
  }

  size = text.words().list()[3]
  expect text.replace(" {size}", "") == in_full.replace(" {in_full.words().list()[3]}", "")
  if gap == 0 or full_change.abs() < if scale == :thousands { 500_00 } else { 50_000_00 } {
    expect size.contains(".") and headline(text) == full_change
  } else {
    expect full_change.sign() * rounded(size, scale, full_change.abs()) == gap
  }
}

// Returns the name that a step should be shown with, which is empty for a whole effect.
pub fn name_of(step: Step) -> Text {
  match step.subject {
    :whole => ""
    :named(name) => name
    :others(count) => "{count} others"
    :rounding => "Rounding"
  }
}

pub const effect_titles: List<Text> = ["Price", "Volume", "Mix", "New products", "Discontinued"]
