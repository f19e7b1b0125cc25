// Amounts of money. They're worked out exactly, and rounded to the cent only to be shown.

// Trillionths of a currency unit, which hold any units times any price without rounding.
pub type Exact = i128
pub type Cents = i128

pub const exact_per_cent = 10_000_000_000

// Half a cent always rounds upward, even below zero. So two amounts that are a whole number of
// cents apart stay that far apart.
pub fn to_cents(amount: Exact) -> Cents {
  claim -exact_per_cent < 2 * (result * exact_per_cent - amount) <= exact_per_cent

  (amount + exact_per_cent / 2).floor_div(exact_per_cent)
}

// How amounts are written. The symbol goes before the digits, and may be empty.
pub data Notation { symbol: Text = "", shows_cents: Bool = true }

// As in −$1,250.00.
pub fn Notation.amount(self, cents: Cents) -> Text {
  require @shows_cents or cents % 100 == 0

  sign = if cents < 0 { "−" } else { "" }
  fraction = if @shows_cents { ".{Int(cents.abs() % 100).zero_pad(2)}" } else { "" }
  "{sign}{@symbol}{(cents.abs() / 100).text().with_commas()}{fraction}"
}

// As in +$1,250.00.
pub fn Notation.change(self, cents: Cents) -> Text {
  if cents > 0 { "+{@amount(cents)}" } else { @amount(cents) }
}

// As in +4.2%. There's no such thing as a percentage of nothing.
pub fn percent_change(from: i128, to: i128) -> Text? {
  tenths = try (to - from).abs().mul_div(1000, from, :half_up)
  sign = if to > from { "+" } else if to < from { "−" } else { "" }
  "{sign}{(tenths / 10).text().with_commas()}.{tenths % 10}%"
}
