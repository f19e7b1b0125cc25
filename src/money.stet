// Amounts of money. They're worked out exactly, and rounded to the cent only to be shown.

// Trillionths of a currency unit, which hold any units times any price without rounding.
pub type Exact = i128
pub type Cents = i128

pub const exact_per_cent = 10_000_000_000

// Half a cent always rounds upward, even below zero. So two amounts that are a whole number of
// cents apart stay that far apart.
pub fn to_cents(amount: Exact) -> Cents {
  claim -exact_per_cent < 2 * (result * exact_per_cent - amount) <= exact_per_cent

  (amount + exact_per_cent / 2).floor_div(exact_per_cent)
}

pub type Scale = thousands | millions

// How amounts are written. The symbol goes before the digits, and may be empty. With a scale, there
// are never any cents.
pub data Notation { symbol: Text = "", shows_cents: Bool = true, scale: Scale? = none }

// What an amount's last written digit is worth.
pub type Precision = Cents where it > 0

pub fn Notation.precision(self) -> Precision {
  match @scale {
    none => if @shows_cents { 1 } else { 100 }
    some(:thousands) => 1000 * 100
    some(:millions) => 100_000 * 100
  }
}

// As in −$1,250.00, $26,917K or $26.9M. Rounding is left to the caller, who knows what has to add
// up.
pub fn Notation.amount(self, cents: Cents) -> Text {
  require cents % @precision() == 0

  (places, suffix) = match @scale {
    none => (if @shows_cents { 2 } else { 0 }, "")
    some(:thousands) => (0, "K")
    some(:millions) => (1, "M")
  }

  write(@symbol, cents / @precision(), places, suffix)
}

// As in +$1,250.00.
pub fn Notation.change(self, cents: Cents) -> Text {
  if cents > 0 { "+{@amount(cents)}" } else { @amount(cents) }
}

// Writes `digits` with the last `places` of them after the point, so −425 may be −$4.25M.
pub fn write(symbol: Str, digits: i128, places: Size, suffix: Str) -> Text {
  sign = if digits < 0 { "−" } else { "" }
  per_whole = 10.pow(places)
  whole = (digits.abs() / per_whole).text().with_commas()
  if places == 0 { return "{sign}{symbol}{whole}{suffix}" }
  "{sign}{symbol}{whole}.{Int(digits.abs() % per_whole).zero_pad(places)}{suffix}"
}

// As in +4.2%. There's no such thing as a percentage of nothing.
pub fn percent_change(from: i128, to: i128) -> Text? {
  tenths = try (to - from).abs().mul_div(1000, from, :half_up)
  sign = if to > from { "+" } else if to < from { "−" } else { "" }
  "{sign}{(tenths / 10).text().with_commas()}.{tenths % 10}%"
}
