// Splits the change in each product's revenue among the five effects.
part formulas, sizes, proofs/effects

import ./money { Exact }
import ./sales { Product }

pub table Effect | title: Str {
  price          | "Price"
  volume         | "Volume"
  mix            | "Mix"
  launches       | "New products"
  withdrawals    | "Discontinued"
}

// The later units over the earlier, of the products that sold in both periods. The ratio is kept as
// its two totals, in millionths, so that it's exact.
pub data Growth { earlier: Int, later: Int }

pub fn growth_of(products: [Product]) -> Growth {
  claim is_growth_of(result, products)

  // No product's share is more than the whole, so there's never a share of nothing.
  claim every product in products {
    if is_sold_in_both(product) {
      0 < product.earlier.units.units <= result.earlier
        and 0 < product.later.units.units <= result.later
    }
  }

  Growth {
    earlier: products.sum(product => if product.is_continuing() {
      product.earlier.units.units
    } else {
      0
    }),
    later: products.sum(product => if product.is_continuing() {
      product.later.units.units
    } else {
      0
    }),
  }
}

// One product's or category's part in each effect.
pub data Amounts {
  price: Exact = 0,
  volume: Exact = 0,
  mix: Exact = 0,
  launches: Exact = 0,
  withdrawals: Exact = 0,
} where min(launches, withdrawals) > i128.min_value()  // So each has a size.

pub fn Amounts.of(self, effect: Effect) -> Exact {
  match effect {
    :price => @price
    :volume => @volume
    :mix => @mix
    :launches => @launches
    :withdrawals => @withdrawals
  }
}

// What contributors are ranked by. The amounts won't do, since price and mix are rounded one way
// whatever their sign, so a rise and a fall of a third would differ. The other two effects are
// never rounded, and need no entry.
pub data Sizes { price: Exact = 0, volume: Exact = 0, mix: Exact = 0 }

// A contributor to the effects, which is a product or a category.
pub type Split { pub readonly name: Text, amounts: Amounts, sizes: Sizes }
  claim @sizes.price >= 0 and @sizes.volume >= 0 and @sizes.mix >= 0

pub fn Split.new(name: Str, amounts: Amounts, sizes: Sizes) -> Split {
  require sizes.price >= 0 and sizes.volume >= 0 and sizes.mix >= 0

  Split { name, amounts, sizes }
}

pub fn Split.of(self, effect: Effect) -> Exact { @amounts.of(effect) }

pub fn Split.size_of(self, effect: Effect) -> Exact {
  match effect {
    :price => @sizes.price
    :volume => @sizes.volume
    :mix => @sizes.mix
    :launches | :withdrawals => @of(effect).abs()
  }
}

pub fn split_all(products: [Product], growth: Growth) -> List<Split> {
  claim Effect.all.sum(effect => exact_total(result, effect)) == revenue_change(products)
  claim result.size == products.size
  claim every index, product in products {
    if product.earlier.units == 0 or product.later.units == 0 { result[index].of(:price) == 0 }
  }

  claim every index, product in products { is_split_of(result[index], product, growth) }
  claim every effect: Effect {
    exact_total(result, effect) == effect_total(products, effect, growth)
  }

  claim every effect: Effect {
    result.count(each_split => each_split.size_of(effect) != 0)
      == contributor_count(products, effect, growth)
  }

  var splits = List<Split>()
  for done, product in products {
    // The prover finds this by itself, but only after a long search.
    invariant splits.size == done
      and every index in 0..done { is_split_of(splits[index], products[index], growth) }
    invariant every effect: Effect {
      splits.count(each_split => each_split.size_of(effect) != 0)
        == contributor_count(products[..done], effect, growth)
    }

    invariant Effect.all.sum(effect => exact_total(splits, effect))
      == revenue_change(products[..done])
    invariant every effect: Effect {
      exact_total(splits, effect) == effect_total(products[..done], effect, growth)
    }

    splits.push(split(product, growth))
  }

  splits
}

// Adds up some products' parts in each effect.
pub fn add_up(products: [Product], growth: Growth) -> Amounts {
  claim every effect: Effect { result.of(effect) == effect_total(products, effect, growth) }
  claim every effect: Effect {
    result.of(effect) == 0 or any product in products { has_cause(product, effect, growth) }
  }

  claim Effect.all.sum(effect => result.of(effect)) == revenue_change(products)

  splits = split_all(products, growth)
  Amounts {
    price: total(splits, :price),
    volume: total(splits, :volume),
    mix: total(splits, :mix),
    launches: total(splits, :launches),
    withdrawals: total(splits, :withdrawals),
  }
}

fn total(splits: [Split], effect: Effect) -> Exact {
  claim result == exact_total(splits, effect)
  claim result == 0 or any each_split in splits { each_split.of(effect) != 0 }

  splits.sum(each_split => each_split.of(effect))
}

fn split(product: Product, growth: Growth) -> Split {
  require growth.earlier > 0 or not product.is_continuing()

  claim result.name == product.name
  claim every effect: Effect { result.of(effect) == contribution(product, effect, growth) }

  // No effect is invented, and nothing is left unexplained.
  claim every effect: Effect { result.of(effect) == 0 or has_cause(product, effect, growth) }
  claim Effect.all.sum(effect => result.of(effect))
    == product.later.revenue - product.earlier.revenue

  // A product that's sold in only one period never gets a price effect, nor one of volume or mix.
  claim if product.earlier.units == 0 or product.later.units == 0 {
    result.of(:price) == 0 and result.of(:volume) == 0 and result.of(:mix) == 0
  }

  claim every effect: Effect { is_size_of(result.size_of(effect), product, effect, growth) }

  (earlier, later) = (product.earlier, product.later)
  if not product.is_continuing() {
    amounts = Amounts { launches: later.revenue, withdrawals: -earlier.revenue }
    return Split { name: product.name, amounts, sizes: Sizes {} }
  }

  // Revenue goes from earlier to later by way of two amounts at the earlier price: what the product
  // would have made if it had kept its share of the units, and what its later units would have
  // made. The first is rounded up and the second down, unless they're the same amount.
  at_same_price = prorate(earlier.revenue, later.units.units, earlier.units.units)
  kept_share = i128(later.units.units) * growth.earlier == i128(earlier.units.units) * growth.later
  at_same_share = if kept_share {
    at_same_price
  } else {
    -prorate(-earlier.revenue, growth.later, growth.earlier)
  }

  amounts = Amounts {
    price: later.revenue - at_same_price,
    volume: at_same_share - earlier.revenue,
    mix: at_same_price - at_same_share,
  }

  sizes = Sizes {
    price: price_size(product),
    volume: amounts.volume.abs(),
    mix: mix_size(product, growth),
  }

  Split { name: product.name, amounts, sizes }
}

fn prorate(revenue: Exact, to_units: Int, from_units: Int) -> Exact {
  require from_units > 0
  claim result * from_units <= revenue * to_units < (result + 1) * from_units
  claim result == quotient(revenue * to_units, from_units)

  revenue.mul_div(to_units, from_units, :floor) else panic("the limits on sales keep this in range")
}

pub spec fn exact_total(splits: [Split], effect: Effect) -> Int {
  splits.sum(each_split => each_split.of(effect))
}

pub spec fn is_split_of(each_split: Split, product: Product, growth: Growth) -> Bool {
  each_split.name == product.name and every effect: Effect {
    each_split.of(effect) == contribution(product, effect, growth)
      and (each_split.of(effect) == 0 or has_cause(product, effect, growth))
      and each_split.size_of(effect) == size(product, effect, growth)
      and (each_split.size_of(effect) == 0 or has_cause(product, effect, growth))
      and (each_split.size_of(effect) != 0 or each_split.of(effect) == 0)
  }
}
