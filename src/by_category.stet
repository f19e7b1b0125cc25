// The bridge whose contributors are categories, each with a growth of its own.
part of bridge

// `top` is how many categories to break out of each effect.
pub fn Bridge.by_category(all_categories: [Category], top: Size = 0) -> Bridge {
  splits = categories.split_all(all_categories)
  opening =
    all_categories.sum(category => category.products.sum(product => product.earlier.revenue))
  closing = all_categories.sum(category => category.products.sum(product => product.later.revenue))
  Bridge {
    opening: money.to_cents(opening),
    steps: climb(opening, splits, Tops { volume: top, others: top }),
    closing: money.to_cents(closing),
    growth: :by_category(Map.of(all_categories, category => (category.name, category.volume))),
  }
}
