// Sales for the other tests to work on.
import ./categories { Category }
import ./money { Scale }
import ./sales { AllowedName, Period, Price, Product, Sales, Units }
import ./sales_file

pub fn named(text: Str) -> AllowedName { sales.read_name(text) else panic("not a total") }

// ## Written by hand

// Takes each product's earlier units and price, and then its later ones.
pub fn products(rows: [(Str, Units, Price, Units, Price)]) -> List<Product> {
  var all_sales = Sales.new()
  for (name, earlier_units, earlier_price, later_units, later_price) in rows {
    all_sales.add(:earlier, named(name), earlier_units, earlier_price)
    all_sales.add(:later, named(name), later_units, later_price)
  }

  all_sales.products()
}

// Takes each period's rows, which have a product, a category, units and a price.
pub fn sales_from(earlier: Str, later: Str) -> Sales {
  var all_sales = Sales.new()
  for (period, rows) in [(Period.earlier, earlier), (Period.later, later)] {
    sales_file.read("product,category,units,price\n{rows}", period, edit all_sales, "category")
  }

  all_sales
}

pub fn categories_from(earlier: Str, later: Str) -> List<Category> {
  grouped(sales_from(earlier, later))
}

fn grouped(all_sales: Sales) -> List<Category> {
  categories.group(all_sales.products(), all_sales.category_names())
}

// Revenue goes from 2,300 to 2,570, by price −10, volume +500, mix −350, new +430 and
// discontinued −300.
pub fn shop() -> List<Product> {
  products([
    ("Tea", 100, 5, 160, 5.5),
    ("Jam", 100, 15, 90, 14),
    ("Oats", 0, 0, 43, 10),
    ("Rye", 30, 10, 0, 0),
  ])
}

// Cases that generated rows may miss.
pub type Case = shop | cut | fall_with_cents | below_zero | no_sales | largest

pub fn Case.products(self) -> List<Product> {
  most: Units = 1_000_000_000_000
  match self {
    :shop => shop()
    :cut => shop() + products([("Milk", 100, 45_000.01, 100, 45_000.01), ("Figs", 0, 0, 1, 2)])
    :fall_with_cents => products([
      ("Tea", 7, 5.55, 3, 5.01),
      ("Jam", 9, 1.99, 8, 1.97),
      ("Oats", 4, 0.33, 5, 0.32),
      ("Rye", 2, 3.005, 1, 3),
    ])
    :below_zero => products([("Tea", 1, 10, 100, 1)])
    :no_sales => []
    :largest => products([("Tea", 0.000001, most, most, 0)])
  }
}

// ## Generated

// There are few names, so that generated rows often meet in one product.
pub type Name = tea | jam | oats | rye | figs

// The ranges reach the limits on sales, given up to a thousand rows.
pub type RowUnits = Units where it <= 1_000_000_000

pub data Row { period: Period, name: Name, units: RowUnits, price: Price }

// The category that each of the five products has in each file.
pub type Shelf = drinks | food | kit
pub data Shelving { earlier: [Shelf; 5], later: [Shelf; 5] }

// Without a `shelving`, no product has a category.
fn sales_of(rows: [Row], shelving: Shelving? = none) -> Sales {
  var all_sales = Sales.new()
  for row in rows {
    name = named(row.name.name)
    all_sales.add(row.period, name, row.units, row.price)
    if shelving is some(both) and row.units > 0 {
      shelves = if row.period == :earlier { both.earlier } else { both.later }
      all_sales.categorize(row.period, name, named(shelves[Int(row.name)].name))
    }
  }

  all_sales
}

pub fn products_of(rows: [Row]) -> List<Product> { sales_of(rows).products() }

pub fn categories_of(rows: [Row], shelving: Shelving) -> List<Category> {
  grouped(sales_of(rows, shelving))
}

// Adds a product that sells steadily, which may be large enough to dwarf the others' steps.
pub fn beside_steady_seller(rows: [Row], price: Price) -> List<Product> {
  products_of(rows) + products([("steady", 1_000_000_000, price, 1_000_000_000, price)])
}

// A row of everyday size. Generated `Row`s tend to be tiny or huge, so that one step hides the
// rest.
pub data ShopRow { period: Period, name: Name, units: u8, price_in_tenths_of_a_cent: u16 }

pub fn ShopRow.as_row(self) -> Row {
  units = sales.read_units("{@units}") else panic("in range")
  price = sales.read_price("{@price_in_tenths_of_a_cent}e-3") else panic("in range")
  Row { period: @period, name: @name, units, price }
}

pub fn products_of_shop(rows: [ShopRow]) -> List<Product> {
  products_of(rows.map(row => row.as_row()))
}

// A total within a cent of a few halves of 1K or 0.1M, where rounding turns.
pub data NearHalf { halves: FewHalves, cents: Nudge }
pub type FewHalves = Int where 1 <= it <= 6
pub type Nudge = Int where -1 <= it <= 1

fn NearHalf.price(self, scale: Scale) -> Price {
  half = if scale == :thousands { 500_00 } else { 50_000_00 }
  sales.read_price("{@halves * half + @cents}e-2") else panic("in range")
}

pub fn between(earlier: NearHalf, later: NearHalf, scale: Scale) -> List<Product> {
  products([("Tea", 1, earlier.price(scale), 1, later.price(scale))])
}
