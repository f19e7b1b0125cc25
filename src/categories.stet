// Sorts products into the categories that they count in.
part proofs/categories

import ./effects { Amounts, Effect, Growth, Sizes, Split }
import ./estimates { Estimate }
import ./money { Exact }
import ./sales { CategoryId, Product }
import ./spelling

pub type Category {
  pub readonly id: CategoryId,
  pub readonly name: Text,
  pub readonly products: List<Product>,
  pub readonly growth: Growth,
}
  // Its growth is that of its own products that sold in both periods.
  claim effects.is_growth_of(@growth, @products)

// These terms are for claims.
spec fn counts_in(product: Product, id: CategoryId) -> Bool {
  product.later.category == id
    or (product.later.category is none and product.earlier.category == id)
}

// What the formulas give for a category's products alone.
pub spec fn amount(category: Category, effect: Effect) -> Int {
  effects.effect_total(category.products, effect, category.growth)
}

pub spec fn effect_total(all_categories: [Category], effect: Effect) -> Int {
  all_categories.sum(category => amount(category, effect))
}

pub spec fn earlier_revenue(all_categories: [Category]) -> Int {
  all_categories.sum(category => category.products.sum(product => product.earlier.revenue))
}

pub spec fn later_revenue(all_categories: [Category]) -> Int {
  all_categories.sum(category => category.products.sum(product => product.later.revenue))
}

pub spec fn has_cause(category: Category, effect: Effect) -> Bool {
  any product in category.products { effects.has_cause(product, effect, category.growth) }
}

pub spec fn is_split_of(split: Split, category: Category) -> Bool {
  split.name == category.name and every effect: Effect {
    split.of(effect) == amount(category, effect)
      and (split.of(effect) == 0 or has_cause(category, effect))
      and estimates.is_close(split.size_of(effect), effects.magnitude(split.of(effect)))
  }
}

// The later category counts for both periods. A product that never sold has none.
fn category_of(product: Product) -> CategoryId? {
  product.later.category else product.earlier.category
}

// Categories come in the order of their first products. One that has none is left out.
pub fn group(products: [Product], names: [Text]) -> List<Category> {
  claim every category in result {
    category.products == products.filter(product => counts_in(product, category.id))
      and category.name == names[category.id]
  }

  // No revenue is lost or counted twice, and only volume and mix depend on the grouping.
  claim earlier_revenue(result) == products.sum(product => product.earlier.revenue)
  claim later_revenue(result) == products.sum(product => product.later.revenue)
  claim every effect: Effect {
    every growth: Growth {
      effect is :volume | :mix
        or effect_total(result, effect) == effects.effect_total(products, effect, growth)
    }
  }

  groups = members_by_id(products)
  var all_categories = List<Category>()
  for done, members in groups.values() {
    invariant earlier_revenue(all_categories)
      == groups.values()[..done].sum(past => past.sum(product => product.earlier.revenue))

    // The same goes for the later period, and for the effects that don't depend on growth.
    invariant later_revenue(all_categories)
      == groups.values()[..done].sum(past => past.sum(product => product.later.revenue))
    invariant every effect: Effect {
      effect is :volume | :mix
        or effect_total(all_categories, effect)
          == groups.values()[..done].sum(past => effects.effect_total(past, effect, any_growth))
    }

    id = groups.key_at(done)
    growth = effects.growth_of(members)
    proof effects.growth_affects_only_volume_and_mix(members)
    all_categories.push(Category { id, name: names[id], products: members, growth })
  }

  proof effects.growth_affects_only_volume_and_mix(products)
  all_categories
}

fn members_by_id(products: [Product]) -> Map<CategoryId, List<Product>> {
  claim is_grouping(result, products)

  var groups = Map<CategoryId, List<Product>>()
  for done, product in products {
    invariant is_grouping(groups, products[..done])

    if category_of(product) is some(id) {
      groups.get_or_insert(id, []).push(product)
    } else if product.earlier.units > 0 or product.later.units > 0 {
      panic("every row with units gives a category")
    }
  }

  groups
}

spec fn is_grouping(groups: Map<CategoryId, List<Product>>, products: [Product]) -> Bool {
  (every id: CategoryId {
    (groups.get(id) else []) == products.filter(product => counts_in(product, id))
  })
    and groups.values().sum(members => members.sum(product => product.earlier.revenue))
      == products.sum(product => product.earlier.revenue)
    and groups.values().sum(members => members.sum(product => product.later.revenue))
      == products.sum(product => product.later.revenue)
    and every effect: Effect {
      groups.values().sum(members => effects.effect_total(members, effect, any_growth))
        == effects.effect_total(products, effect, any_growth)
    }
}

// Any would do, since only volume and mix depend on it.
const any_growth = Growth { earlier: 0, later: 0 }

pub fn find(all_categories: [Category], name: Str) -> read Category? {
  key = spelling.key(name)
  all_categories.first_where(category => spelling.key(category.name) == key)
}

// Counts the products that changed category, or just those that moved in or out of one.
pub fn count_moves(products: [Product], only: CategoryId? = none) -> Size {
  products.count(product => {
    (some(from), some(to)) = (product.earlier.category, product.later.category) else return false
    from != to and (only is none or only == from or only == to)
  })
}

pub fn split_all(all_categories: [Category]) -> List<Split> {
  claim result.size == all_categories.size
  claim every index, category in all_categories { is_split_of(result[index], category) }
  claim every effect: Effect {
    effects.exact_total(result, effect) == effect_total(all_categories, effect)
  }

  claim Effect.all.sum(effect => effects.exact_total(result, effect))
    == later_revenue(all_categories) - earlier_revenue(all_categories)

  sums = all_categories.map(category => effects.add_up(category.products, category.growth))
  proof nothing_is_unexplained(all_categories)
  price = sizes_for(:price, all_categories, sums)
  volume = sizes_for(:volume, all_categories, sums)
  mix = sizes_for(:mix, all_categories, sums)
  List.filled_by(sums.size, index => {
    sizes = Sizes { price: price[index], volume: volume[index], mix: mix[index] }
    Split(all_categories[index].name, sums[index], sizes)
  })
}

// Each product's amount is rounded at most twice, by less than a trillionth each time.
fn sizes_for(effect: Effect, all_categories: [Category], sums: [Amounts]) -> List<Exact> {
  claim result.size == sums.size
  claim every index, sum in sums {
    result[index] >= 0 and estimates.is_close(result[index], effects.magnitude(sum.of(effect)))
  }

  estimates.settle(List.filled_by(sums.size, index => Estimate {
    size: sums[index].of(effect).abs(),
    error: 2 * all_categories[index].products.size,
  }))
}
