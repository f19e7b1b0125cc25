// What each product sold in the two periods, and in which category.
import ./money { Exact }
import ./spelling

pub type Millionths = Decimal(6)

// With these limits, any period's units at any prices come to at most 10^36 as an Exact, so every
// amount in the bridge fits.
pub type Units = Millionths where 0 <= it <= 1_000_000_000_000
pub type Price = Millionths where 0 <= it <= 1_000_000_000_000

pub fn read_units(text: Str) -> Units? { Units.of(try Millionths.read(text)) }
pub fn read_price(text: Str) -> Price? { Price.of(try Millionths.read(text)) }

// A name that a product or a category may have, which a word for a total isn't.
pub type AllowedName { pub readonly text: Str, key: Text }
  claim @key == spelling.key(@text) and not is_word_for_total(@key)

const words_for_total: [Str] = ["total", "totals", "subtotal", "grand total"]

pub fn read_name(text: Str) -> AllowedName? {
  claim (result is none) == is_word_for_total(spelling.key(text))
  claim if result is some(name) { name.text == text }

  key = spelling.key(text)
  if words_for_total.has(key) { none } else { AllowedName { text, key } }
}

pub type Period = earlier | later

// A category's position in `Sales.category_names`. At this width it makes a Sold no larger.
pub type CategoryId = u32

// One product's sales in one period. Its price is the average, revenue over units.
pub data Sold { units: Units = 0, revenue: Exact = 0, category: CategoryId? = none }
  where 0 <= revenue <= i128(units.units) * 1_000_000_000_000_000_000

pub data Product { name: Text, earlier: Sold = Sold {}, later: Sold = Sold {} }

pub fn Product.is_continuing(self) -> Bool { @earlier.units > 0 and @later.units > 0 }

pub type TooManyUnits {}
pub type TwoCategories {}

pub type Sales {
  by_key: Map<Text, Product> = Map(),
  categories: Map<Text, Text> = Map(),  // Each one's name as first spelled, by its key.
  earlier_units: Units = 0,
  later_units: Units = 0,
}
  claim every key, product in @by_key { key == spelling.key(product.name) }

  // A row of totals is never counted as a product.
  claim every _, product in @by_key { not is_word_for_total(spelling.key(product.name)) }

  // Nor is a total a category, and no two categories' names match.
  claim every key, name in @categories { key == spelling.key(name) and not is_word_for_total(key) }

  // The totals that are limited are those of the products.
  claim @earlier_units.units == @by_key.values().sum(product => product.earlier.units.units)
  claim @later_units.units == @by_key.values().sum(product => product.later.units.units)

spec fn is_word_for_total(key: Str) -> Bool {
  key == "total" or key == "totals" or key == "subtotal" or key == "grand total"
}

pub fn Sales.new() -> Sales { Sales {} }

// Adds to whatever the product has sold already. The product keeps the first spelling of its name.
pub fn Sales.add(edit self, period: Period, name: AllowedName, units: Units, price: Price) {
  spec key = spelling.key(name.text)
  spec period_units = if period == :earlier { old @earlier_units } else { old @later_units }
  claim fails == (period_units.units + units.units > 1_000_000_000_000_000_000)
  claim if fails { identical(self, old self) }

  // The row counts once, toward its own product and period, and changes no other.
  claim if succeeds {
    @by_key.get(key) is some(product)
      and has_gained(
        product,
        (old @by_key).get(key) else Product { name: name.text },
        period,
        units,
        price,
      )
  }

  claim every other: Text {
    other == key or @by_key.get(other) == (old @by_key).get(other)
  }

  edit total_units = if period == :earlier { @earlier_units } else { @later_units }
  total_units = Units.of(total_units + units) else fail TooManyUnits {}

  edit product = @by_key.get_or_insert_by(name.key, () => Product { name: name.text })
  edit sold = if period == :earlier { product.earlier } else { product.later }
  revenue = sold.revenue + i128(units.units) * price.units
  sold = Sold { units: sold.units + units, revenue, category: sold.category }
}

spec fn has_gained(now: Product, was: Product, period: Period, units: Units, price: Price) -> Bool {
  (earlier_units, later_units) = if period == :earlier {
    (units.units, 0)
  } else {
    (0, units.units)
  }

  now.name == was.name
    and now.earlier.units.units == was.earlier.units.units + earlier_units
    and now.earlier.revenue == was.earlier.revenue + earlier_units * price.units
    and now.later.units.units == was.later.units.units + later_units
    and now.later.revenue == was.later.revenue + later_units * price.units
}

// Says which category a product that has been added is in. It can have only one in each period.
pub fn Sales.categorize(edit self, period: Period, name: AllowedName, category: AllowedName) {
  // It changes nobody's figures.
  claim @by_key.size == (old @by_key).size
  claim every key, was in old @by_key {
    @by_key.get(key) is some(now) and has_gained(now, was, period, 0, 0)
  }

  id = CategoryId(@categories.position_or_insert(category.key, category.text))
  edit product = @by_key.get(name.key) else panic("its row has been added")
  edit sold = if period == :earlier { product.earlier } else { product.later }
  if sold.category is some(known) and known != id { fail TwoCategories {} }
  sold.category = id
}

pub fn Sales.category_names(self) -> List<Text> { @categories.values() }

pub fn Sales.products(self) -> List<Product> {
  claim every _, product in @by_key { result.has(product) }
  claim result.size == @by_key.size

  // A name in the bridge can mean only one product.
  claim every index, product in result {
    every earlier in result[..index] { earlier.name != product.name }
  }

  @by_key.values()
}
