// Works out the sizes that products are ranked by, under price and under mix.
part of effects

// Ranking by size is ranking by amount, but for rounding at the twelfth place.
spec fn is_size_of(found: Int, product: Product, effect: Effect, growth: Growth) -> Bool {
  amount = contribution(product, effect, growth)
  found == size(product, effect, growth)
    and magnitude(found - magnitude(amount)) <= 2
    and if found == 0 { amount == 0 } else { found > 0 and has_cause(product, effect, growth) }
}

fn price_size(product: Product) -> Exact {
  require product.is_continuing()
  claim every growth: Growth { is_size_of(result, product, :price, growth) }

  (earlier, later) = (product.earlier, product.later)
  (at_same_price, rest) = prorate_exactly(earlier.revenue, later.units.units, earlier.units.units)
  size_of_sum(later.revenue - at_same_price, -rest, earlier.units.units)
}

// This could be one division, but its numerator outgrows 128 bits, which is much slower.
fn mix_size(product: Product, growth: Growth) -> Exact {
  require product.is_continuing() and growth.earlier > 0
  claim is_size_of(result, product, :mix, growth)

  (revenue, units) = (product.earlier.revenue, product.earlier.units.units)
  (gained, gained_rest) = prorate_exactly(revenue, product.later.units.units, units)
  (lost, lost_rest) = prorate_exactly(-revenue, growth.later, growth.earlier)
  rest = gained_rest * growth.earlier + lost_rest * units
  under = i128(units) * growth.earlier
  found = size_of_sum(gained + lost, rest, under)

  spec shift = product.later.units.units * growth.earlier - units * growth.later

  // What was summed is exactly the formula for mix.
  prove (gained + lost) * under + rest == revenue * shift
  proof rounds_up(found, revenue * magnitude(shift), under)
  proof size_is_near(found, gained + lost, rest, under)
  found
}

// Returns `prorate`'s answer, and what its division left over.
fn prorate_exactly(revenue: Exact, to_units: Int, from_units: Int) -> (Exact, i128) {
  require from_units > 0
  claim result.0 == quotient(revenue * to_units, from_units)
  claim result.0 * from_units + result.1 == revenue * to_units and 0 <= result.1 < from_units

  // The whole product may not fit, so the revenue is divided first.
  (per_unit, left_over) = (revenue.floor_div(from_units), revenue.floor_mod(from_units) * to_units)
  (per_unit * to_units + left_over.floor_div(from_units), left_over.floor_mod(from_units))
}

// Returns the size of `whole + over / under`, rounded up.
fn size_of_sum(whole: Exact, over: i128, under: i128) -> Exact {
  require under > 0
  claim (result - 1) * under < magnitude(whole * under + over) <= result * under

  max(whole - (-over).floor_div(under), -whole - over.floor_div(under))
}
