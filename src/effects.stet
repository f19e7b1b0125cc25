// Splits the change in each product's revenue among the five effects.
import ./money { Exact }
import ./sales { Product }

pub table Effect | title: Str {
  price          | "Price"
  volume         | "Volume"
  mix            | "Mix"
  launches       | "New products"
  withdrawals    | "Discontinued"
}

// The total units of the products that sold in both periods, in millionths.
pub data Volume { earlier: Int, later: Int }

// These terms are for claims. They share nothing with the code, so that one slip can't change both.
pub spec fn is_sold_in_both(product: Product) -> Bool {
  product.earlier.units != 0 and product.later.units != 0
}

pub spec fn earlier_volume(products: [Product]) -> Int {
  products.filter(product => is_sold_in_both(product)).sum(product => product.earlier.units.units)
}

pub spec fn later_volume(products: [Product]) -> Int {
  products.filter(product => is_sold_in_both(product)).sum(product => product.later.units.units)
}

pub spec fn is_volume_of(volume: Volume, products: [Product]) -> Bool {
  volume.earlier == earlier_volume(products) and volume.later == later_volume(products)
}

pub fn continuing_volume(products: [Product]) -> Volume {
  claim is_volume_of(result, products)

  // No product's share is more than the whole, so there's never a share of nothing.
  claim every product in products {
    if is_sold_in_both(product) {
      0 < product.earlier.units.units <= result.earlier
        and 0 < product.later.units.units <= result.later
    }
  }

  Volume {
    earlier: products.sum(product => if product.is_continuing() {
      product.earlier.units.units
    } else {
      0
    }),
    later: products.sum(product => if product.is_continuing() {
      product.later.units.units
    } else {
      0
    }),
  }
}

// One product's or category's part in each effect.
pub type Split {
  pub readonly name: Text,
  price: Exact = 0,
  volume: Exact = 0,
  mix: Exact = 0,
  launches: Exact = 0,
  withdrawals: Exact = 0,
  price_size: Exact = 0,
  volume_size: Exact = 0,
  mix_size: Exact = 0,
}
  where min(launches, withdrawals) > i128.min_value()  // So each has a size.
  claim @price_size >= 0 and @volume_size >= 0 and @mix_size >= 0

pub fn Split.of(self, effect: Effect) -> Exact {
  match effect {
    :price => @price
    :volume => @volume
    :mix => @mix
    :launches => @launches
    :withdrawals => @withdrawals
  }
}

// What contributors are ranked by. The amounts won't do, since price and mix are rounded one way
// whatever their sign, so a rise and a fall of a third would differ.
pub fn Split.size_of(self, effect: Effect) -> Exact {
  match effect {
    :price => @price_size
    :volume => @volume_size
    :mix => @mix_size
    :launches | :withdrawals => @of(effect).abs()
  }
}

pub fn Split.with_sizes(
  take self,
  price_size: Exact,
  volume_size: Exact,
  mix_size: Exact,
) -> Split {
  require price_size >= 0 and volume_size >= 0 and mix_size >= 0

  Split { ..self, price_size, volume_size, mix_size }
}

pub spec fn exact_total(splits: [Split], effect: Effect) -> Int {
  splits.sum(each_split => each_split.of(effect))
}

// What one product adds to an effect, by the formulas in README.md.
pub spec fn contribution(product: Product, effect: Effect, volume: Volume) -> Int {
  (earlier, later) = (product.earlier, product.later)
  if earlier.units == 0 {
    return if effect == :launches { later.revenue } else { 0 }
  }

  if later.units == 0 {
    return if effect == :withdrawals { -earlier.revenue } else { 0 }
  }

  // These are the earlier price times the later units, and times the earlier units after growth.
  repriced = quotient(earlier.revenue * later.units.units, earlier.units.units)
  grown = if has_same_share(product, volume) {
    repriced
  } else {
    -quotient(-earlier.revenue * volume.later, volume.earlier)
  }

  match effect {
    :price => later.revenue - repriced
    :volume => grown - earlier.revenue
    :mix => repriced - grown
    :launches | :withdrawals => 0
  }
}

// How large a contribution is, up or down. Price and mix are worked out exactly and then rounded
// up, so sizes that are equal by the formulas are equal here.
pub spec fn size(product: Product, effect: Effect, volume: Volume) -> Int {
  if not is_sold_in_both(product) or effect is not :price | :mix {
    return contribution(product, effect, volume).abs()
  }

  (earlier, later) = (product.earlier, product.later)
  if effect == :price {
    change = later.revenue * earlier.units.units - earlier.revenue * later.units.units
    -quotient(-magnitude(change), earlier.units.units)
  } else {
    shift = later.units.units * volume.earlier - earlier.units.units * volume.later
    -quotient(-earlier.revenue * magnitude(shift), earlier.units.units * volume.earlier)
  }
}

pub spec fn magnitude(amount: Int) -> Int { max(amount, -amount) }

spec fn quotient(over: Int, under: Int) -> Int {
  if under > 0 { over.floor_div(under) } else { 0 }
}

pub spec fn effect_total(products: [Product], effect: Effect, volume: Volume) -> Int {
  products.sum(product => contribution(product, effect, volume))
}

pub spec fn contributor_count(products: [Product], effect: Effect, volume: Volume) -> Int {
  products.count(product => size(product, effect, volume) != 0)
}

// An effect's total, from just the products that may count toward it.
pub spec fn eligible_total(products: [Product], effect: Effect, volume: Volume) -> Int {
  match effect {
    :price | :volume | :mix =>
      effect_total(products.filter(product => is_sold_in_both(product)), effect, volume)
    :launches =>
      products.filter(product => product.earlier.units == 0).sum(product => product.later.revenue)
    :withdrawals =>
      products.filter(product => product.later.units == 0).sum(product => -product.earlier.revenue)
  }
}

pub proof fn only_eligible_products_count(products: [Product], effect: Effect, volume: Volume) {
  claim effect_total(products, effect, volume) == eligible_total(products, effect, volume)
}

pub proof fn growth_affects_only_volume_and_mix(products: [Product]) {
  claim every effect: Effect {
    every one: Volume {
      every other: Volume {
        effect is :volume | :mix
          or effect_total(products, effect, one) == effect_total(products, effect, other)
      }
    }
  }
}

// Whether a product has any reason to show under an effect. This says nothing of the formulas.
pub spec fn has_cause(product: Product, effect: Effect, volume: Volume) -> Bool {
  match effect {
    :price => is_sold_in_both(product) and not has_same_price(product)
    :volume => is_sold_in_both(product) and volume.later != volume.earlier
    :mix => is_sold_in_both(product) and not has_same_share(product, volume)
    :launches => product.earlier.units == 0 and product.later.units != 0
    :withdrawals => product.earlier.units != 0 and product.later.units == 0
  }
}

pub spec fn is_split_of(each_split: Split, product: Product, volume: Volume) -> Bool {
  each_split.name == product.name and every effect: Effect {
    each_split.of(effect) == contribution(product, effect, volume)
      and (each_split.of(effect) == 0 or has_cause(product, effect, volume))
      and each_split.size_of(effect) == size(product, effect, volume)
      and (each_split.size_of(effect) == 0 or has_cause(product, effect, volume))
      and (each_split.size_of(effect) != 0 or each_split.of(effect) == 0)
  }
}

pub fn split_all(products: [Product], volume: Volume) -> List<Split> {
  claim Effect.all.sum(effect => exact_total(result, effect)) == revenue_change(products)
  claim result.size == products.size
  claim every index, product in products {
    if product.earlier.units == 0 or product.later.units == 0 { result[index].price == 0 }
  }

  claim every index, product in products { is_split_of(result[index], product, volume) }
  claim every effect: Effect {
    exact_total(result, effect) == effect_total(products, effect, volume)
  }

  claim every effect: Effect {
    result.count(each_split => each_split.size_of(effect) != 0)
      == contributor_count(products, effect, volume)
  }

  var splits = List<Split>()
  for done, product in products {
    // The prover finds this by itself, but only after a long search.
    invariant splits.size == done
      and every index in 0..done { is_split_of(splits[index], products[index], volume) }
    invariant every effect: Effect {
      splits.count(each_split => each_split.size_of(effect) != 0)
        == contributor_count(products[..done], effect, volume)
    }

    invariant Effect.all.sum(effect => exact_total(splits, effect))
      == revenue_change(products[..done])
    invariant every effect: Effect {
      exact_total(splits, effect) == effect_total(products[..done], effect, volume)
    }

    splits.push(split(product, volume))
  }

  splits
}

// Adds up some products' parts, under one name.
pub fn split_together(name: Str, products: [Product], volume: Volume) -> Split {
  claim result.name == name
  claim every effect: Effect {
    result.of(effect) == effect_total(products, effect, volume)
      and result.size_of(effect) == magnitude(result.of(effect))
  }

  claim every effect: Effect {
    result.of(effect) == 0 or any product in products { has_cause(product, effect, volume) }
  }

  claim Effect.all.sum(effect => result.of(effect)) == revenue_change(products)

  splits = split_all(products, volume)
  (price, growth, mix) = (total(splits, :price), total(splits, :volume), total(splits, :mix))
  Split {
    name,
    price,
    volume: growth,
    mix,
    launches: total(splits, :launches),
    withdrawals: total(splits, :withdrawals),
    price_size: price.abs(),
    volume_size: growth.abs(),
    mix_size: mix.abs(),
  }
}

fn total(splits: [Split], effect: Effect) -> Exact {
  claim result == exact_total(splits, effect)
  claim result == 0 or any each_split in splits { each_split.of(effect) != 0 }

  splits.sum(each_split => each_split.of(effect))
}

fn split(product: Product, volume: Volume) -> Split {
  require volume.earlier > 0 or not product.is_continuing()

  claim result.name == product.name
  claim every effect: Effect { result.of(effect) == contribution(product, effect, volume) }
  claim every effect: Effect { result.of(effect) == 0 or has_cause(product, effect, volume) }
  claim every effect: Effect { is_size_of(result.size_of(effect), product, effect, volume) }

  // Nothing is left unexplained.
  claim result.price + result.volume + result.mix + result.launches + result.withdrawals
    == product.later.revenue - product.earlier.revenue

  // A product that's sold in only one period is new or discontinued, and nothing else.
  claim if product.earlier.units == 0 or product.later.units == 0 {
    result.price == 0 and result.volume == 0 and result.mix == 0
  }

  claim result.launches == if product.earlier.units == 0 { product.later.revenue } else { 0 }
  claim result.withdrawals == if product.later.units == 0 { -product.earlier.revenue } else { 0 }

  // What didn't change has no effect.
  claim if has_same_price(product) { result.price == 0 }
  claim if volume.later == volume.earlier { result.volume == 0 }
  claim if has_same_share(product, volume) { result.mix == 0 }

  // Rounding never leaves the running total short, or an exact half cent would round down. Price
  // comes first, so it may only err high. Mix ends on an exact amount, so it may only err low.
  spec earlier_units = product.earlier.units.units
  spec later_units = product.later.units.units
  claim if is_sold_in_both(product) {
    result.price * earlier_units
      >= product.later.revenue * earlier_units - product.earlier.revenue * later_units
  }

  claim if is_sold_in_both(product) {
    result.mix * (earlier_units * volume.earlier)
      <= product.earlier.revenue * (later_units * volume.earlier - earlier_units * volume.later)
  }

  (earlier, later) = (product.earlier, product.later)
  if not product.is_continuing() {
    return Split { name: product.name, launches: later.revenue, withdrawals: -earlier.revenue }
  }

  // Revenue goes from earlier to later by way of two amounts at the earlier price: what the product
  // would have made if it had kept its share of the units, and what its later units would have
  // made. The first is rounded up and the second down, unless they're the same amount.
  at_same_price = scale(earlier.revenue, later.units.units, earlier.units.units)
  kept_share = i128(later.units.units) * volume.earlier == i128(earlier.units.units) * volume.later
  at_same_share = if kept_share {
    at_same_price
  } else {
    -scale(-earlier.revenue, volume.later, volume.earlier)
  }

  Split {
    name: product.name,
    volume: at_same_share - earlier.revenue,
    mix: at_same_price - at_same_share,
    price: later.revenue - at_same_price,
    price_size: price_size(product),
    volume_size: (at_same_share - earlier.revenue).abs(),
    mix_size: mix_size(product, volume),
  }
}

pub spec fn revenue_change(products: [Product]) -> Int {
  products.sum(product => product.later.revenue) - products.sum(product => product.earlier.revenue)
}

spec fn has_same_price(product: Product) -> Bool {
  product.later.revenue * product.earlier.units.units
    == product.earlier.revenue * product.later.units.units
}

spec fn has_same_share(product: Product, volume: Volume) -> Bool {
  product.later.units.units * volume.earlier == product.earlier.units.units * volume.later
}

fn scale(revenue: Exact, to_units: Int, from_units: Int) -> Exact {
  require from_units > 0
  claim result * from_units <= revenue * to_units < (result + 1) * from_units
  claim result == quotient(revenue * to_units, from_units)

  revenue.mul_div(to_units, from_units, :floor) else panic("the limits on sales keep this in range")
}

// Returns `scale`'s answer, and what its division left over.
fn scale_exactly(revenue: Exact, to_units: Int, from_units: Int) -> (Exact, i128) {
  require from_units > 0
  claim result.0 == quotient(revenue * to_units, from_units)
  claim result.0 * from_units + result.1 == revenue * to_units and 0 <= result.1 < from_units

  // The whole product may not fit, so the revenue is divided first.
  (per_unit, left_over) = (revenue.floor_div(from_units), revenue.floor_mod(from_units) * to_units)
  (per_unit * to_units + left_over.floor_div(from_units), left_over.floor_mod(from_units))
}

fn price_size(product: Product) -> Exact {
  require product.is_continuing()
  claim every volume: Volume { is_size_of(result, product, :price, volume) }

  (earlier, later) = (product.earlier, product.later)
  (at_same_price, rest) = scale_exactly(earlier.revenue, later.units.units, earlier.units.units)
  size_of_sum(later.revenue - at_same_price, -rest, earlier.units.units)
}

// This could be one division, but its numerator outgrows 128 bits, which is much slower.
fn mix_size(product: Product, volume: Volume) -> Exact {
  require product.is_continuing() and volume.earlier > 0
  claim is_size_of(result, product, :mix, volume)

  (revenue, units) = (product.earlier.revenue, product.earlier.units.units)
  (gained, gained_rest) = scale_exactly(revenue, product.later.units.units, units)
  (lost, lost_rest) = scale_exactly(-revenue, volume.later, volume.earlier)
  rest = gained_rest * volume.earlier + lost_rest * units
  under = i128(units) * volume.earlier
  found = size_of_sum(gained + lost, rest, under)

  spec shift = product.later.units.units * volume.earlier - units * volume.later

  // What was summed is exactly the formula for mix.
  prove (gained + lost) * under + rest == revenue * shift
  proof rounds_up(found, revenue * magnitude(shift), under)
  proof size_is_near(found, gained + lost, rest, under)
  found
}

// Ranking by size is ranking by amount, but for rounding at the twelfth place.
spec fn is_size_of(found: Int, product: Product, effect: Effect, volume: Volume) -> Bool {
  amount = contribution(product, effect, volume)
  found == size(product, effect, volume)
    and magnitude(found - magnitude(amount)) <= 2
    and if found == 0 { amount == 0 } else { found > 0 and has_cause(product, effect, volume) }
}

// Returns the size of `whole + over / under`, rounded up.
fn size_of_sum(whole: Exact, over: i128, under: i128) -> Exact {
  require under > 0
  claim (result - 1) * under < magnitude(whole * under + over) <= result * under

  max(whole - (-over).floor_div(under), -whole - over.floor_div(under))
}

proof fn rounds_up(found: Int, over: Int, under: Int) {
  require under > 0 and (found - 1) * under < over <= found * under
  claim found == -quotient(-over, under)
}

proof fn size_is_near(found: Int, whole: Int, over: Int, under: Int) {
  require 0 <= over < 2 * under
  require (found - 1) * under < magnitude(whole * under + over) <= found * under
  claim found >= 0 and magnitude(found - magnitude(whole)) <= 2
}
