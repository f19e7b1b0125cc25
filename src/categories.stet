// Sorts products into the categories that they count in.
import ./sales { CategoryId, Product }
import ./spelling

pub data Category { id: CategoryId, name: Text, products: List<Product> }

// The later category counts for both periods. A product that never sold has none.
fn category_of(product: Product) -> CategoryId? {
  product.later.category else product.earlier.category
}

// Categories come in the order of their first products. One that has none is left out.
pub fn group(products: [Product], names: [Text]) -> List<Category> {
  var all_categories = List<Category>()
  for (key, members) in products.group_by(product => category_of(product)).into_list() {
    if key is some(id) {
      all_categories.push(Category { id, name: names[id], products: members })
    }
  }

  all_categories
}

pub fn find(all_categories: [Category], name: Str) -> read Category? {
  key = spelling.key(name)
  all_categories.first_where(category => spelling.key(category.name) == key)
}
