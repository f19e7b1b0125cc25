// Sorts products into the categories that they count in.
import ./effects { Split, Volume }
import ./sales { CategoryId, Product }
import ./spelling

pub type Category {
  pub readonly id: CategoryId,
  pub readonly name: Text,
  pub readonly products: List<Product>,
  pub readonly volume: Volume,
}
  // Its growth is that of its own products that sold in both periods.
  claim effects.is_volume_of(@volume, @products)

// The later category counts for both periods. A product that never sold has none.
fn category_of(product: Product) -> CategoryId? {
  product.later.category else product.earlier.category
}

// Categories come in the order of their first products. One that has none is left out.
pub fn group(products: [Product], names: [Text]) -> List<Category> {
  var all_categories = List<Category>()
  for (key, members) in products.group_by(product => category_of(product)).into_list() {
    id = key else continue
    volume = effects.continuing_volume(members)
    all_categories.push(Category { id, name: names[id], products: members, volume })
  }

  all_categories
}

pub fn find(all_categories: [Category], name: Str) -> read Category? {
  key = spelling.key(name)
  all_categories.first_where(category => spelling.key(category.name) == key)
}

pub fn split_all(all_categories: [Category]) -> List<Split> {
  all_categories.map(
    category => effects.split_together(category.name, category.products, category.volume)
  )
}
