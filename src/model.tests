// A model of the effects, from the textbook formulas, in exact fractions of a cent. It shares none
// of their code, so that one slip can't change both.
import big { Integer }
import ./effects { Effect }
import ./money { Cents }
import ./sales
import ./samples { Name, Row, Shelf, Shelving }

pub data Fraction { over: Integer, under: Integer }

pub fn fraction(over: i128, under: i128 = 1) -> Fraction {
  Fraction { over: Integer.from_i128(over), under: Integer.from_i128(under) }
}

pub fn Fraction.plus(self, other: Fraction) -> Fraction {
  over = @over.mul(other.under).add(other.over.mul(@under))
  Fraction { over, under: @under.mul(other.under) }
}

fn Fraction.times(self, other: Fraction) -> Fraction {
  Fraction { over: @over.mul(other.over), under: @under.mul(other.under) }
}

pub fn Fraction.minus(self, other: Fraction) -> Fraction { @plus(other.times(fraction(-1))) }

pub fn Fraction.abs(self) -> Fraction { Fraction { over: @over.abs(), under: @under } }
pub fn Fraction.sign(self) -> Int { @over.compare(Integer.from_i128(0)) }

// Half a cent has to round upward. So may an amount that's short of it by a trillionth of a
// currency unit for each of the five products.
pub fn Fraction.rounds_to(self, cents: Cents) -> Bool {
  error = @minus(fraction(cents))
  error.over.mul_int(2).compare(error.under) < 0
    and error.over.mul_int(10_000_000_000).compare(error.under.mul_int(-5_000_000_005)) >= 0
}

fn units_of(rows: [Row], period: sales.Period, name: Name) -> Int {
  rows.filter(row => row.period == period and row.name == name).sum(row => row.units.units)
}

pub fn revenue_of(rows: [Row], period: sales.Period, name: Name) -> Fraction {
  matching = rows.filter(row => row.period == period and row.name == name)
  fraction(matching.sum(row => i128(row.units.units) * row.price.units), 10_000_000_000)
}

// Returns each product's part in the effect.
pub fn by_product(rows: [Row], effect: Effect) -> Map<Name, Fraction> {
  both = Name.all.filter(name => sales.Period.all.all(period => units_of(rows, period, name) > 0))
  all_before = both.sum(name => units_of(rows, :earlier, name))
  all_after = both.sum(name => units_of(rows, :later, name))

  var parts = Map<Name, Fraction>()
  for name in Name.all {
    (q0, q1) = (units_of(rows, :earlier, name), units_of(rows, :later, name))
    (r0, r1) = (revenue_of(rows, :earlier, name), revenue_of(rows, :later, name))
    if not both.has(name) {
      if effect == :launches and q0 == 0 { parts[name] = r1 }
      if effect == :withdrawals and q1 == 0 { parts[name] = fraction(0).minus(r0) }
      continue
    }

    (p0, p1) = (r0.times(fraction(1, q0)), r1.times(fraction(1, q1)))
    (share0, share1) = (fraction(q0, all_before), fraction(q1, all_after))
    parts[name] = match effect {
      :price => p1.minus(p0).times(fraction(q1))
      :volume => fraction(all_after - all_before).times(share0).times(p0)
      :mix => share1.minus(share0).times(fraction(all_after)).times(p0)
      :launches | :withdrawals => fraction(0)
    }
  }

  parts
}

// Returns the rows of the products that count in a category.
pub fn rows_in(shelf: Shelf, rows: [Row], shelving: Shelving) -> List<Row> {
  rows.filter(row => {
    if units_of(rows, :later, row.name) > 0 { return shelving.later[Int(row.name)] == shelf }
    units_of(rows, :earlier, row.name) > 0 and shelving.earlier[Int(row.name)] == shelf
  })
}

// Returns each category's amount, from its own rows alone.
pub fn by_category(rows: [Row], shelving: Shelving, effect: Effect) -> Map<Shelf, Fraction> {
  Map.of(Shelf.all, shelf => {
    var amount = fraction(0)
    for _, part in by_product(rows_in(shelf, rows, shelving), effect) { amount = amount.plus(part) }

    (shelf, amount)
  })
}
