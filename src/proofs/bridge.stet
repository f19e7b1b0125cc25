part of bridge

// One effect's steps name the largest products, since the parts that they show do.
proof fn ranking_carries_over(
  products: [Product],
  volume: Volume,
  splits: [effects.Split],
  effect: Effect,
  parts: [Part],
  steps: [Step],
) {
  require splits.size == products.size and steps.size == parts.size
  require every index, product in products { effects.is_split_of(splits[index], product, volume) }
  require every index, step in steps { shows(step, parts[index], effect) }
  require contributors.names_the_largest(parts, splits, effect)
  claim hides_none_larger(steps, products, volume)
}

// A product that's named stays named when more steps are added.
proof fn joining_hides_nothing(first: [Step], second: [Step], products: [Product], volume: Volume) {
  require hides_none_larger(first, products, volume) and hides_none_larger(second, products, volume)
  claim hides_none_larger(first + second, products, volume)
}
