// What each product sold in the two periods.
import unicode
import ./money { Exact }

pub type Millionths = Decimal(6)

// With these limits, any period's units at any prices come to at most 10^36 as an Exact, so every
// amount in the bridge fits.
pub type Units = Millionths where 0 <= it <= 1_000_000_000_000
pub type Price = Millionths where 0 <= it <= 1_000_000_000_000

pub fn read_units(text: Str) -> Units? { Units.of(try Millionths.read(text)) }
pub fn read_price(text: Str) -> Price? { Price.of(try Millionths.read(text)) }

pub type Period = earlier | later

// One product's sales in one period. Its price is the average, revenue over units.
pub data Sold { units: Units = 0, revenue: Exact = 0 }
  where 0 <= revenue <= i128(units.units) * 1_000_000_000_000_000_000

pub data Product { name: Text, earlier: Sold = Sold {}, later: Sold = Sold {} }

pub fn Product.is_continuing(self) -> Bool { @earlier.units > 0 and @later.units > 0 }

pub type TooManyUnits {}

pub type Sales {
  by_key: Map<Text, Product> = Map(),
  earlier_units: Units = 0,
  later_units: Units = 0,
}

pub fn Sales.new() -> Sales { Sales {} }

// Adds to whatever the product has sold already. The product keeps the first spelling of its name.
pub fn Sales.add(edit self, period: Period, name: Str, units: Units, price: Price) {
  edit total_units = if period == :earlier { @earlier_units } else { @later_units }
  total_units = Units.of(total_units + units) else fail TooManyUnits {}

  edit product = @by_key.get_or_insert_by(unicode.name_key(name), () => Product { name })
  edit sold = if period == :earlier { product.earlier } else { product.later }
  sold = Sold { units: sold.units + units, revenue: sold.revenue + i128(units.units) * price.units }
}

pub fn Sales.products(self) -> List<Product> { @by_key.values() }
