import ./model { Fraction, fraction }
import ./samples { Name, Row, Shelf, Shelving }

fn totals(bridge: Bridge) -> List<Cents> { Effect.all.map(effect => bridge.total(effect)) }

// ## Amounts

test "the shop's totals are as worked by hand" {
  bridge = Bridge(samples.shop())
  expect bridge.opening == 230_000 and bridge.closing == 257_000
  expect totals(bridge) == [-1000, 50_000, -35_000, 43_000, -30_000]
}

test "no sales at all make a flat bridge" {
  bridge = Bridge([])
  expect bridge.opening == 0 and bridge.closing == 0 and totals(bridge) == [0, 0, 0, 0, 0]
}

test "steps that each round to nothing still reach the closing total" {
  bridge = Bridge(samples.products([("a", 1, 1, 1, 1.004), ("b", 0, 0, 1, 0.004)]))
  expect bridge.opening == 100 and bridge.closing == 101 and totals(bridge) == [0, 0, 0, 1, 0]
}

test "a shift between products at one price is no mix, even from a total on half a cent" {
  // Revenue goes from 7.035 to 3.015, by exactly −4.02 of volume.
  bridge = Bridge(samples.products([("a", 4, 1.005, 2, 1.005), ("b", 3, 1.005, 1, 1.005)]))
  expect totals(bridge) == [0, -402, 0, 0, 0]
}

test "half a cent of volume rounds upward" {
  // Units grow by a sixth, and a sixth of 6.03 is 1.005.
  bridge = Bridge(samples.products([("a", 5, 1, 6, 1), ("b", 1, 1.03, 1, 1.03)]))
  expect totals(bridge) == [0, 101, -1, 0, 0]
}

test "the largest amounts fit" {
  most: sales.Units = 1_000_000_000_000
  bridge = Bridge(samples.products([("a", 0.000001, most, most, 0)]))
  expect bridge.total(:price) == -100_000_000_000_000_000_000_000_000
  expect bridge.closing == 0
}

test "breaking out products changes no effect's total" (rows: List<Row>) {
  products = samples.products_of(rows)
  expect totals(Bridge(products, each(1..5))) == totals(Bridge(products))
}

fn check_running_total(rows: [Row]) {
  bridge = Bridge(samples.products_of(rows))
  var exact = fraction(0), shown = bridge.opening
  for name in Name.all { exact = exact.plus(model.revenue_of(rows, :earlier, name)) }
  expect exact.rounds_to(shown)

  for effect in Effect.all {
    for _, part in model.by_product(rows, effect) { exact = exact.plus(part) }
    shown += bridge.total(effect)
    expect exact.rounds_to(shown)
  }

  expect shown == bridge.closing
}

test "the running total matches the textbook formulas" (rows: List<Row>) {
  check_running_total(rows)
}

// With few units, and prices in half cents, the total often lands right between two cents.
test "the running total matches the textbook formulas where it's close to half a cent" (
  rows: List<samples.ShopRow>,
  has_one_price: Bool,
) {
  check_running_total(rows.map(row => {
    half_cents = if has_one_price { 201 } else { row.price_in_tenths_of_a_cent % 4 }
    units = sales.read_units("{row.units % 8}") else panic("in range")
    price = sales.read_price("{5 * half_cents}e-3") else panic("in range")
    Row { period: row.period, name: row.name, units, price }
  }))
}

// ## Amounts by category

fn check_categories(rows: [Row], shelving: Shelving, top: Size) {
  bridge = Bridge.by_category(samples.categories_of(rows, shelving), top)
  plain = Bridge(samples.products_of(rows))
  expect bridge.opening == plain.opening and bridge.closing == plain.closing
  for effect in [Effect.price, :launches, :withdrawals] {
    expect bridge.total(effect) == plain.total(effect)
  }

  var exact = fraction(0), shown = bridge.opening
  for name in Name.all { exact = exact.plus(model.revenue_of(rows, :earlier, name)) }
  for effect in Effect.all {
    amounts = model.by_category(rows, shelving, effect)
    for _, amount in amounts { exact = exact.plus(amount) }
    shown += bridge.total(effect)
    expect exact.rounds_to(shown)

    for step in bridge.steps.filter(step => step.effect == effect) {
      :named(text) = step.subject else continue
      shelf = Shelf.from_name(text) else panic("it's one of the categories")
      expect amounts[shelf].minus(fraction(step.amount())).abs().minus(fraction(1)).sign() < 0
    }
  }
}

test "categories match the textbook formulas, each by itself" (
  rows: List<Row>,
  shelving: Shelving,
  top: u8,
) {
  check_categories(rows, shelving, top % 4)
}

test "categories match the textbook formulas in any shop" (
  rows: List<samples.ShopRow>,
  shelving: Shelving,
  top: u8,
) {
  check_categories(rows.map(row => row.as_row()), shelving, top % 4)
}

fn steps_by_category(
  earlier: Str,
  later: Str,
  effect: Effect,
  top: Size,
) -> List<(Subject, Cents)> {
  bridge = Bridge.by_category(samples.categories_from(earlier, later), top)
  bridge.steps.filter(step => step.effect == effect).map(step => (step.subject, step.amount()))
}

// Tea's average price rises by a third and jam's falls by a third, so Food's price effect is zero.
// Both are rounded up, which leaves a trillionth.
const thirds_before = "Tea,Food,2,1\nTea,Food,1,0\nJam,Food,2,1\nJam,Food,1,2\n"
const thirds_after = "Tea,Food,1,1\nJam,Food,1,1\n"

test "a category that comes to zero is neither named nor counted" {
  expect steps_by_category(thirds_before, thirds_after, :price, 2) == [(:whole, 0)]

  earlier = thirds_before + "a,A,1,1\nb,B,1,1\nc,C,1,1"
  later = thirds_after + "a,A,1,4\nb,B,1,3\nc,C,1,2"
  expect steps_by_category(earlier, later, :price, 1) == [(:named("A"), 300), (:others(2), 300)]
  expect steps_by_category(earlier, later, :price, each(2, 9))
    == [(:named("A"), 300), (:named("B"), 200), (:named("C"), 100)]
}

test "many tiny categories don't add to a named category's step" {
  rows = List.filled_by(1000, index => "p{index},c{index},1,")
  earlier = "a,A,1,1\n" + rows.map(row => "{row}1\n").join("")
  later = "a,A,1,6\n" + rows.map(row => "{row}1.00004\n").join("")
  expect steps_by_category(earlier, later, :price, 1) == [(:named("A"), 500), (:others(1000), 4)]
}

test "a trillionth that tips the running total over half a cent doesn't add to a named step" {
  // The opening total is 7.004999999999.
  steady = "a,Kit,1,0.004999\nb,Kit,0.999999,0.000001\n"
  (earlier, later) = (thirds_before + steady + "c,Kit,1,1", thirds_after + steady + "c,Kit,1,6")
  expect Bridge(samples.sales_from(earlier, later).products()).total(:price) == 501
  expect steps_by_category(earlier, later, :price, 2) == [(:named("Kit"), 500), (:rounding, 1)]
}

// ## Ranking

// What the model gives a product or a category under one effect. The lower `place` wins a tie.
data Contributor { name: Text, amount: Fraction, place: Int }

// Checks each contributor that's named against every other one that isn't named before it, and
// then the count of the rest. Sizes within the `allowance` may count as equal.
fn check_ranking(
  bridge: Bridge,
  effect: Effect,
  take rest: List<Contributor>,
  allowance: Fraction,
) {
  var others = 0
  for step in bridge.steps.filter(step => step.effect == effect) {
    if step.subject is :others(count) { others = count }
    :named(name) = step.subject else continue
    own = rest.remove(rest.find_where(one => one.name == name) else panic("each is named once"))
    expect own.amount.sign() != 0
    for other in rest {
      lead = own.amount.abs().minus(other.amount.abs())
      expect lead.plus(allowance).sign() >= 0
      if lead.sign() == 0 { expect own.place < other.place }
    }
  }

  expect others <= rest.count(other => other.amount.sign() != 0)
  expect others >= rest.count(other => other.amount.abs().minus(allowance).sign() > 0)
}

// Each product sells a few units at one price, and a few for nothing. So sizes are often equal, and
// average prices seldom come out even.
fn rows_that_often_tie(counts: [[u8; 4]], price: sales.Price) -> List<Row> {
  var rows = List<Row>()
  for index, name in Name.all[..counts.size] {
    for column, count in counts[index] {
      units = sales.read_units("{count % 4}") else panic("in range")
      period = sales.Period.all[column % 2]
      rows.push(Row { period, name, units, price: if column < 2 { price } else { 0 } })
    }
  }

  rows
}

fn check_product_ranking(rows: [Row], top: Size) {
  bridge = Bridge(samples.products_of(rows), top)
  for effect in Effect.all {
    products = model.by_product(rows, effect).map((name, amount) => Contributor {
      name: name.name,
      amount,
      place: rows.find_where(row => row.name == name) else rows.size,
    })

    // No product is named or counted under volume.
    check_ranking(
      bridge,
      effect,
      if effect == :volume { [] } else { products },
      fraction(1, 1_000_000),
    )
  }
}

test "no product is named under volume" {
  expect Bridge(samples.shop(), 2).steps.filter(step => step.effect == :volume)
    == [Step { effect: :volume, subject: :whole, from: 229_000, to: 279_000 }]
}

test "products are ranked by the textbook formulas" (rows: List<Row>, top: u8) {
  check_product_ranking(rows, 1 + top % 5)
}

test "products of equal size go in file order" (counts: [[u8; 4]; 5], price: sales.Price, top: u8) {
  for product_count in 2..=5 {
    rows = rows_that_often_tie(counts[..product_count], price)
    check_product_ranking(rows, 1 + top % 5)
    check_product_ranking(rows.reversed(), 1 + top % 5)
  }
}

test "products that tie in price go in file order" {
  // Tea's average price rises by a third, and jam's falls by a third.
  rows = [
    Row { period: :earlier, name: :tea, units: 2, price: 1 },
    Row { period: :earlier, name: :tea, units: 1, price: 0 },
    Row { period: :later, name: :tea, units: 1, price: 1 },
    Row { period: :earlier, name: :jam, units: 2, price: 1 },
    Row { period: :earlier, name: :jam, units: 1, price: 2 },
    Row { period: :later, name: :jam, units: 1, price: 1 },
  ]
  check_product_ranking(rows, 1)
  check_product_ranking(rows.reversed(), 1)
}

test "products that tie at less than a trillionth go in file order" {
  // Tea's mix is half a trillionth, and jam's is minus that.
  rows = [
    Row { period: :earlier, name: :tea, units: 0.000001, price: 0.000001 },
    Row { period: :later, name: :tea, units: 0.000002, price: 0.000001 },
    Row { period: :earlier, name: :jam, units: 0.000001, price: 0.000001 },
    Row { period: :later, name: :jam, units: 0.000001, price: 0.000001 },
  ]
  check_product_ranking(rows, 1)
  check_product_ranking(rows.reversed(), 1)
}

fn check_category_ranking(rows: [Row], shelving: Shelving, top: Size) {
  bridge = Bridge.by_category(samples.categories_of(rows, shelving), top)
  for effect in Effect.all {
    shelves = model.by_category(rows, shelving, effect).map((shelf, amount) => {
      own_rows = model.rows_in(shelf, rows, shelving)
      place = rows.find_where(row => own_rows.has(row)) else rows.size
      Contributor { name: shelf.name, amount, place }
    })

    check_ranking(bridge, effect, shelves, fraction(1, 100))
  }
}

test "categories are ranked by the textbook formulas" (
  rows: List<Row>,
  shelving: Shelving,
  top: u8,
) {
  check_category_ranking(rows, shelving, 1 + top % 3)
}

test "categories of equal size go in the order of their first products" (
  counts: [[u8; 4]; 5],
  price: sales.Price,
  shelving: Shelving,
  top: u8,
) {
  for product_count in 2..=5 {
    rows = rows_that_often_tie(counts[..product_count], price)
    check_category_ranking(rows, shelving, 1 + top % 3)
    check_category_ranking(rows.reversed(), shelving, 1 + top % 3)
  }
}

test "categories tie in price, volume or mix, even if they don't come out even" {
  (effect, earlier, later) = each(
    (Effect.price, ["a,A,2,1\na,A,1,0", "b,B,2,1\nb,B,1,2"], "a,A,1,1\nb,B,1,1"),
    (Effect.volume, ["a,A,1,1\na,A,2,0", "b,B,1,1\nb,B,2,0"], "a,A,4,1\nb,B,2,1"),
    (Effect.mix, ["a,A,1,1\nc,A,2,0", "b,B,2,1\nd,B,1,0"], "a,A,2,1\nc,A,2,0\nb,B,2,1\nd,B,2,0"),
  )

  expect steps_by_category(earlier.join("\n"), later, effect, 2).map(step => step.0)
    == [:named("A"), :named("B")]
  expect steps_by_category(earlier.reversed().join("\n"), later, effect, 2).map(step => step.0)
    == [:named("B"), :named("A")]
}
