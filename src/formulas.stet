// What the effects should come to, for claims. These terms share nothing with the code, so that one
// slip can't change both.
part of effects

pub spec fn is_sold_in_both(product: Product) -> Bool {
  product.earlier.units != 0 and product.later.units != 0
}

pub spec fn earlier_like_for_like(products: [Product]) -> Int {
  products.filter(product => is_sold_in_both(product)).sum(product => product.earlier.units.units)
}

pub spec fn later_like_for_like(products: [Product]) -> Int {
  products.filter(product => is_sold_in_both(product)).sum(product => product.later.units.units)
}

pub spec fn is_growth_of(growth: Growth, products: [Product]) -> Bool {
  growth.earlier == earlier_like_for_like(products)
    and growth.later == later_like_for_like(products)
}

// What one product adds to an effect, by the formulas in README.md.
pub spec fn contribution(product: Product, effect: Effect, growth: Growth) -> Int {
  (earlier, later) = (product.earlier, product.later)
  if earlier.units == 0 {
    return if effect == :launches { later.revenue } else { 0 }
  }

  if later.units == 0 {
    return if effect == :withdrawals { -earlier.revenue } else { 0 }
  }

  // These are the earlier price times the later units, and times the earlier units after growth.
  repriced = quotient(earlier.revenue * later.units.units, earlier.units.units)
  grown = if has_same_share(product, growth) {
    repriced
  } else {
    -quotient(-earlier.revenue * growth.later, growth.earlier)
  }

  match effect {
    :price => later.revenue - repriced
    :volume => grown - earlier.revenue
    :mix => repriced - grown
    :launches | :withdrawals => 0
  }
}

// How large a contribution is, up or down. Price and mix are worked out exactly and then rounded
// up, so sizes that are equal by the formulas are equal here.
pub spec fn size(product: Product, effect: Effect, growth: Growth) -> Int {
  if not is_sold_in_both(product) or effect is not :price | :mix {
    return contribution(product, effect, growth).abs()
  }

  (earlier, later) = (product.earlier, product.later)
  if effect == :price {
    change = later.revenue * earlier.units.units - earlier.revenue * later.units.units
    -quotient(-magnitude(change), earlier.units.units)
  } else {
    shift = later.units.units * growth.earlier - earlier.units.units * growth.later
    -quotient(-earlier.revenue * magnitude(shift), earlier.units.units * growth.earlier)
  }
}

pub spec fn effect_total(products: [Product], effect: Effect, growth: Growth) -> Int {
  products.sum(product => contribution(product, effect, growth))
}

// An effect's total, from just the products that may count toward it.
pub spec fn eligible_total(products: [Product], effect: Effect, growth: Growth) -> Int {
  match effect {
    :price | :volume | :mix =>
      effect_total(products.filter(product => is_sold_in_both(product)), effect, growth)
    :launches =>
      products.filter(product => product.earlier.units == 0).sum(product => product.later.revenue)
    :withdrawals =>
      products.filter(product => product.later.units == 0).sum(product => -product.earlier.revenue)
  }
}

pub spec fn contributor_count(products: [Product], effect: Effect, growth: Growth) -> Int {
  products.count(product => size(product, effect, growth) != 0)
}

pub spec fn revenue_change(products: [Product]) -> Int {
  products.sum(product => product.later.revenue) - products.sum(product => product.earlier.revenue)
}

// Whether a product has any reason to show under an effect. This says nothing of the formulas.
pub spec fn has_cause(product: Product, effect: Effect, growth: Growth) -> Bool {
  match effect {
    :price => is_sold_in_both(product) and not has_same_price(product)
    :volume => is_sold_in_both(product) and growth.later != growth.earlier
    :mix => is_sold_in_both(product) and not has_same_share(product, growth)
    :launches => product.earlier.units == 0 and product.later.units != 0
    :withdrawals => product.earlier.units != 0 and product.later.units == 0
  }
}

spec fn has_same_price(product: Product) -> Bool {
  product.later.revenue * product.earlier.units.units
    == product.earlier.revenue * product.later.units.units
}

spec fn has_same_share(product: Product, growth: Growth) -> Bool {
  product.later.units.units * growth.earlier == product.earlier.units.units * growth.later
}

pub spec fn magnitude(amount: Int) -> Int { max(amount, -amount) }

spec fn quotient(over: Int, under: Int) -> Int {
  if under > 0 { over.floor_div(under) } else { 0 }
}
