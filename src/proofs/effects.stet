part of effects

pub proof fn only_eligible_products_count(products: [Product], effect: Effect, growth: Growth) {
  claim effect_total(products, effect, growth) == eligible_total(products, effect, growth)
}

pub proof fn growth_affects_only_volume_and_mix(products: [Product]) {
  claim every effect: Effect {
    every one: Growth {
      every other: Growth {
        effect is :volume | :mix
          or effect_total(products, effect, one) == effect_total(products, effect, other)
      }
    }
  }
}

// The formulas never leave the running total short, or an exact half cent would round down. Price
// comes first, so it may only err high. Mix ends on an exact amount, so it may only err low.
pub proof fn rounding_never_falls_short(product: Product, growth: Growth) {
  require is_sold_in_both(product) and growth.earlier > 0

  spec earlier_units = product.earlier.units.units
  spec later_units = product.later.units.units
  claim contribution(product, :price, growth) * earlier_units
    >= product.later.revenue * earlier_units - product.earlier.revenue * later_units
  claim contribution(product, :mix, growth) * (earlier_units * growth.earlier)
    <= product.earlier.revenue * (later_units * growth.earlier - earlier_units * growth.later)
}

proof fn rounds_up(found: Int, over: Int, under: Int) {
  require under > 0 and (found - 1) * under < over <= found * under
  claim found == -quotient(-over, under)
}

proof fn size_is_near(found: Int, whole: Int, over: Int, under: Int) {
  require 0 <= over < 2 * under
  require (found - 1) * under < magnitude(whole * under + over) <= found * under
  claim found >= 0 and magnitude(found - magnitude(whole)) <= 2
}
