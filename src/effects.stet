// Splits the change in each product's revenue among the five effects.
import ./money { Exact }
import ./sales { Product }

pub table Effect | title: Str {
  price          | "Price"
  volume         | "Volume"
  mix            | "Mix"
  launches       | "New products"
  withdrawals    | "Discontinued"
}

// The total units of the products that sold in both periods, in millionths.
pub data Volume { earlier: Int, later: Int }

// These terms are for claims. They share nothing with the code, so that one slip can't change both.
pub spec fn is_sold_in_both(product: Product) -> Bool {
  product.earlier.units != 0 and product.later.units != 0
}

pub spec fn earlier_volume(products: [Product]) -> Int {
  products.filter(product => is_sold_in_both(product)).sum(product => product.earlier.units.units)
}

pub spec fn later_volume(products: [Product]) -> Int {
  products.filter(product => is_sold_in_both(product)).sum(product => product.later.units.units)
}

pub spec fn is_volume_of(volume: Volume, products: [Product]) -> Bool {
  volume.earlier == earlier_volume(products) and volume.later == later_volume(products)
}

pub fn continuing_volume(products: [Product]) -> Volume {
  claim is_volume_of(result, products)

  // No product's share is more than the whole, so there's never a share of nothing.
  claim every product in products {
    if is_sold_in_both(product) {
      0 < product.earlier.units.units <= result.earlier
        and 0 < product.later.units.units <= result.later
    }
  }

  Volume {
    earlier: products.sum(product => if product.is_continuing() {
      product.earlier.units.units
    } else {
      0
    }),
    later: products.sum(product => if product.is_continuing() {
      product.later.units.units
    } else {
      0
    }),
  }
}

// One product's part in each effect.
pub data Split {
  name: Text,
  price: Exact = 0,
  volume: Exact = 0,
  mix: Exact = 0,
  launches: Exact = 0,
  withdrawals: Exact = 0,
}

pub fn Split.of(self, effect: Effect) -> Exact {
  match effect {
    :price => @price
    :volume => @volume
    :mix => @mix
    :launches => @launches
    :withdrawals => @withdrawals
  }
}

pub spec fn exact_total(splits: [Split], effect: Effect) -> Int {
  splits.sum(each_split => each_split.of(effect))
}

// What one product adds to an effect, by the formulas in README.md.
pub spec fn contribution(product: Product, effect: Effect, volume: Volume) -> Int {
  (earlier, later) = (product.earlier, product.later)
  if earlier.units == 0 {
    return if effect == :launches { later.revenue } else { 0 }
  }

  if later.units == 0 {
    return if effect == :withdrawals { -earlier.revenue } else { 0 }
  }

  // These are the earlier price times the later units, and times the earlier units after growth.
  repriced = quotient(earlier.revenue * later.units.units, earlier.units.units)
  grown = if has_same_share(product, volume) {
    repriced
  } else {
    -quotient(-earlier.revenue * volume.later, volume.earlier)
  }

  match effect {
    :price => later.revenue - repriced
    :volume => grown - earlier.revenue
    :mix => repriced - grown
    :launches | :withdrawals => 0
  }
}

spec fn quotient(over: Int, under: Int) -> Int {
  if under > 0 { over.floor_div(under) } else { 0 }
}

pub spec fn effect_total(products: [Product], effect: Effect, volume: Volume) -> Int {
  products.sum(product => contribution(product, effect, volume))
}

pub spec fn contributor_count(products: [Product], effect: Effect, volume: Volume) -> Int {
  products.count(product => contribution(product, effect, volume) != 0)
}

// An effect's total, from just the products that may count toward it.
pub spec fn eligible_total(products: [Product], effect: Effect, volume: Volume) -> Int {
  match effect {
    :price | :volume | :mix =>
      effect_total(products.filter(product => is_sold_in_both(product)), effect, volume)
    :launches =>
      products.filter(product => product.earlier.units == 0).sum(product => product.later.revenue)
    :withdrawals =>
      products.filter(product => product.later.units == 0).sum(product => -product.earlier.revenue)
  }
}

pub proof fn only_eligible_products_count(products: [Product], effect: Effect, volume: Volume) {
  claim effect_total(products, effect, volume) == eligible_total(products, effect, volume)
}

// Whether a product has any reason to show under an effect. This says nothing of the formulas.
pub spec fn has_cause(product: Product, effect: Effect, volume: Volume) -> Bool {
  match effect {
    :price => is_sold_in_both(product) and not has_same_price(product)
    :volume => is_sold_in_both(product) and volume.later != volume.earlier
    :mix => is_sold_in_both(product) and not has_same_share(product, volume)
    :launches => product.earlier.units == 0 and product.later.units != 0
    :withdrawals => product.earlier.units != 0 and product.later.units == 0
  }
}

pub spec fn is_split_of(each_split: Split, product: Product, volume: Volume) -> Bool {
  each_split.name == product.name and every effect: Effect {
    each_split.of(effect) == contribution(product, effect, volume)
      and (each_split.of(effect) == 0 or has_cause(product, effect, volume))
  }
}

pub fn split_all(products: [Product], volume: Volume) -> List<Split> {
  claim Effect.all.sum(effect => exact_total(result, effect)) == revenue_change(products)
  claim result.size == products.size
  claim every index, product in products {
    if product.earlier.units == 0 or product.later.units == 0 { result[index].price == 0 }
  }

  claim every index, product in products { is_split_of(result[index], product, volume) }
  claim every effect: Effect {
    exact_total(result, effect) == effect_total(products, effect, volume)
  }

  claim every effect: Effect {
    result.count(each_split => each_split.of(effect) != 0)
      == contributor_count(products, effect, volume)
  }

  var splits = List<Split>()
  for done, product in products {
    invariant every effect: Effect {
      splits.count(each_split => each_split.of(effect) != 0)
        == contributor_count(products[..done], effect, volume)
    }

    invariant Effect.all.sum(effect => exact_total(splits, effect))
      == revenue_change(products[..done])
    invariant every effect: Effect {
      exact_total(splits, effect) == effect_total(products[..done], effect, volume)
    }

    splits.push(split(product, volume))
  }

  splits
}

fn split(product: Product, volume: Volume) -> Split {
  require volume.earlier > 0 or not product.is_continuing()

  claim result.name == product.name
  claim every effect: Effect { result.of(effect) == contribution(product, effect, volume) }
  claim every effect: Effect { result.of(effect) == 0 or has_cause(product, effect, volume) }

  // Nothing is left unexplained.
  claim result.price + result.volume + result.mix + result.launches + result.withdrawals
    == product.later.revenue - product.earlier.revenue

  // A product that's sold in only one period is new or discontinued, and nothing else.
  claim if product.earlier.units == 0 or product.later.units == 0 {
    result.price == 0 and result.volume == 0 and result.mix == 0
  }

  claim result.launches == if product.earlier.units == 0 { product.later.revenue } else { 0 }
  claim result.withdrawals == if product.later.units == 0 { -product.earlier.revenue } else { 0 }

  // What didn't change has no effect.
  claim if has_same_price(product) { result.price == 0 }
  claim if volume.later == volume.earlier { result.volume == 0 }
  claim if has_same_share(product, volume) { result.mix == 0 }

  // Rounding never leaves the running total short, or an exact half cent would round down. Price
  // comes first, so it may only err high. Mix ends on an exact amount, so it may only err low.
  spec earlier_units = product.earlier.units.units
  spec later_units = product.later.units.units
  claim if is_sold_in_both(product) {
    result.price * earlier_units
      >= product.later.revenue * earlier_units - product.earlier.revenue * later_units
  }

  claim if is_sold_in_both(product) {
    result.mix * (earlier_units * volume.earlier)
      <= product.earlier.revenue * (later_units * volume.earlier - earlier_units * volume.later)
  }

  (earlier, later) = (product.earlier, product.later)
  if not product.is_continuing() {
    return Split { name: product.name, launches: later.revenue, withdrawals: -earlier.revenue }
  }

  // Revenue goes from earlier to later by way of two amounts at the earlier price: what the product
  // would have made if it had kept its share of the units, and what its later units would have
  // made. The first is rounded up and the second down, unless they're the same amount.
  at_same_price = scale(earlier.revenue, later.units.units, earlier.units.units)
  kept_share = i128(later.units.units) * volume.earlier == i128(earlier.units.units) * volume.later
  at_same_share = if kept_share {
    at_same_price
  } else {
    -scale(-earlier.revenue, volume.later, volume.earlier)
  }

  Split {
    name: product.name,
    volume: at_same_share - earlier.revenue,
    mix: at_same_price - at_same_share,
    price: later.revenue - at_same_price,
  }
}

spec fn revenue_change(products: [Product]) -> Int {
  products.sum(product => product.later.revenue) - products.sum(product => product.earlier.revenue)
}

spec fn has_same_price(product: Product) -> Bool {
  product.later.revenue * product.earlier.units.units
    == product.earlier.revenue * product.later.units.units
}

spec fn has_same_share(product: Product, volume: Volume) -> Bool {
  product.later.units.units * volume.earlier == product.earlier.units.units * volume.later
}

fn scale(revenue: Exact, to_units: Int, from_units: Int) -> Exact {
  require from_units > 0
  claim result * from_units <= revenue * to_units < (result + 1) * from_units
  claim result == quotient(revenue * to_units, from_units)

  revenue.mul_div(to_units, from_units, :floor) else panic("the limits on sales keep this in range")
}
