part of categories

proof fn nothing_is_unexplained(all_categories: [Category]) {
  require every category in all_categories {
    Effect.all.sum(effect => amount(category, effect)) == effects.revenue_change(category.products)
  }

  claim Effect.all.sum(effect => effect_total(all_categories, effect))
    == later_revenue(all_categories) - earlier_revenue(all_categories)

  if all_categories.size > 0 {
    nothing_is_unexplained(all_categories[..all_categories.size - 1])
  }
}
