// Sorts products into the categories that they count in.
import ./effects { Effect, Split, Volume }
import ./estimates { Estimate }
import ./money { Exact }
import ./sales { CategoryId, Product }
import ./spelling

pub type Category {
  pub readonly id: CategoryId,
  pub readonly name: Text,
  pub readonly products: List<Product>,
  pub readonly volume: Volume,
}
  // Its growth is that of its own products that sold in both periods.
  claim effects.is_volume_of(@volume, @products)

// The later category counts for both periods. A product that never sold has none.
fn category_of(product: Product) -> CategoryId? {
  product.later.category else product.earlier.category
}

// Categories come in the order of their first products. One that has none is left out.
pub fn group(products: [Product], names: [Text]) -> List<Category> {
  var all_categories = List<Category>()
  for (key, members) in products.group_by(product => category_of(product)).into_list() {
    id = key else continue
    volume = effects.continuing_volume(members)
    all_categories.push(Category { id, name: names[id], products: members, volume })
  }

  all_categories
}

pub fn find(all_categories: [Category], name: Str) -> read Category? {
  key = spelling.key(name)
  all_categories.first_where(category => spelling.key(category.name) == key)
}

// Counts the products that changed category, or just those that moved in or out of one.
pub fn count_moves(products: [Product], only: CategoryId? = none) -> Size {
  products.count(product => {
    (some(from), some(to)) = (product.earlier.category, product.later.category) else return false
    from != to and (only is none or only == from or only == to)
  })
}

pub fn split_all(all_categories: [Category]) -> List<Split> {
  sums = all_categories.map(
    category => effects.split_together(category.name, category.products, category.volume)
  )

  price = sizes_for(:price, all_categories, sums)
  volume = sizes_for(:volume, all_categories, sums)
  mix = sizes_for(:mix, all_categories, sums)
  List.filled_by(
    sums.size,
    index => sums[index].with_sizes(price[index], volume[index], mix[index]),
  )
}

// Each product's amount is rounded at most twice, by less than a trillionth each time.
fn sizes_for(effect: Effect, all_categories: [Category], sums: [Split]) -> List<Exact> {
  estimates.settle(List.filled_by(sums.size, index => Estimate {
    size: sums[index].size_of(effect),
    error: 2 * all_categories[index].products.size,
  }))
}
