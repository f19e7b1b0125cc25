import ./money
import ./samples { named }

test "a product's rows add up within each period" {
  var sales = Sales.new()
  sales.add(:earlier, named("Café"), 10, 2.5)
  sales.add(:earlier, named("CAFÉ"), 0.5, 3)
  sales.add(:later, named("cafe\u{301}"), 4, 0.005)

  [product] = sales.products() else panic("expected one product")
  expect product.name == "Café"
  expect product.earlier == Sold { units: 10.5, revenue: 2650 * money.exact_per_cent }
  expect product.later == Sold { units: 4, revenue: 2 * money.exact_per_cent }
}

test "a product with no units isn't sold, but a free one is" {
  var sales = Sales.new()
  for (name, units) in [("listed", "0"), ("free", "1")] {
    sales.add(:earlier, named(name), read_units(units) else panic("not a number"), 0)
    sales.add(:later, named(name), 1, 5)
  }

  expect sales.products().map(product => product.is_continuing()) == [false, true]
}

test "each period holds a trillion units, at any price" {
  var sales = Sales.new()
  sales.add(:earlier, named("a"), 1_000_000_000_000, 1_000_000_000_000)
  sales.add(:later, named("a"), 1_000_000_000_000, 1_000_000_000_000)
  expect sales.add(each(Period.all), named("b"), 0.000001, 1) fails TooManyUnits {}
  expect sales.products().size == 1
}
