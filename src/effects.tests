import ./samples

// Returns each product's five effects, in cents.
fn splits(products: [Product]) -> List<List<money.Cents>> {
  growth = growth_of(products)
  products.map(
    product => Effect.all.map(effect => money.to_cents(split(product, growth).of(effect)))
  )
}

test "each of the shop's products splits as worked by hand" {
  // Tea and jam go from 200 units to 250, so each would have sold 125 at its earlier share.
  expect splits(samples.shop()) == [
    [8000, 12_500, 17_500, 0, 0],
    [-9000, 37_500, -52_500, 0, 0],
    [0, 0, 0, 43_000, 0],
    [0, 0, 0, 0, -30_000],
  ]
}

test "a list price in a period with no sales has no effect" {
  products = samples.products([("new", 0, 3, 2, 5), ("gone", 2, 5, 0, 9), ("never", 0, 1, 0, 2)])
  expect splits(products) == [[0, 0, 0, 1000, 0], [0, 0, 0, 0, -1000], [0, 0, 0, 0, 0]]
}

test "a price in fractions of a cent that stays the same has no effect" {
  expect splits(samples.products([("bolt", 1, 0.333, 1000, 0.333)])) == [[0, 33_267, 0, 0, 0]]
}

test "even growth is all volume" {
  products = samples.products([("a", 3, 1, 4, 1), ("b", 6, 7, 8, 7)])
  expect splits(products) == [[0, 100, 0, 0, 0], [0, 1400, 0, 0, 0]]
}

test "a shift between products is all mix" {
  products = samples.products([("a", 3, 1, 1, 1), ("b", 6, 7, 8, 7)])
  expect splits(products) == [[0, 0, -200, 0, 0], [0, 0, 1400, 0, 0]]
}

test "charging for what was free is a price effect" {
  expect splits(samples.products([("a", 3, 0, 4, 2)])) == [[800, 0, 0, 0, 0]]
}
