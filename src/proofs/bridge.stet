part of bridge

// One effect's steps name the largest contributors, since the parts that they show do.
proof fn stacking_hides_nothing(splits: [Split], effect: Effect, parts: [Part], steps: [Step]) {
  require shows_all(steps, parts, effect)
  require contributors.names_the_largest(parts, splits, effect)
  claim shows_the_largest(steps, splits)
}

// A contributor that's named stays named when more steps are added.
proof fn joining_hides_nothing(first: [Step], second: [Step], splits: [Split]) {
  require shows_the_largest(first, splits) and shows_the_largest(second, splits)
  claim shows_the_largest(first + second, splits)
}

// What's so of the products' splits is so of the products.
proof fn ranking_carries_over(products: [Product], growth: Growth, splits: [Split], steps: [Step]) {
  require splits.size == products.size
  require every index, product in products { effects.is_split_of(splits[index], product, growth) }
  require shows_the_largest(steps, splits)
  claim every step in steps { is_rightly_named(step, products, growth) }
  claim hides_none_larger(steps, products, growth)
}

proof fn totals_carry_over(products: [Product], growth: Growth, splits: [Split], opening: Int) {
  require opening == products.sum(product => product.earlier.revenue)
  require every effect: Effect {
    effects.exact_total(splits, effect) == effects.effect_total(products, effect, growth)
  }

  claim every effect: Effect {
    rounded_rise(opening, splits, effect) == rounded_total(products, effect, growth)
  }
}

// The same two, for categories.
proof fn category_ranking_carries_over(all_categories: [Category], splits: [Split], steps: [Step]) {
  require splits.size == all_categories.size
  require every index, category in all_categories {
    categories.is_split_of(splits[index], category)
  }

  require shows_the_largest(steps, splits)
  claim names_the_largest_categories(steps, all_categories)
}

proof fn category_totals_carry_over(all_categories: [Category], splits: [Split], opening: Int) {
  require opening == categories.earlier_revenue(all_categories)
  require every effect: Effect {
    effects.exact_total(splits, effect) == categories.effect_total(all_categories, effect)
  }

  claim every effect: Effect {
    rounded_rise(opening, splits, effect) == rounded_total_by_category(all_categories, effect)
  }
}
