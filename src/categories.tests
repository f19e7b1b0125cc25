import ./samples

// Returns each category's name and its products' names.
fn outline(earlier: Str, later: Str) -> List<Text> {
  samples.categories_from(earlier, later).map(category => {
    "{category.name}: {category.products.map(product => product.name).join(" ")}"
  })
}

test "the later category counts, unless the product didn't sell then" {
  earlier = "Tea,Drinks,1,1\nCocoa,Food,1,1\nRye,Food,1,1\nMug,Kit,1,1"
  later = "Tea,Drinks,1,1\nCocoa,Drinks,1,1\nRye,Drinks,0,\nMug,Gifts,1,1\nPot,,1,1"
  expect outline(earlier, later)
    == ["Drinks: Tea Cocoa", "Food: Rye", "Gifts: Mug", "Uncategorized: Pot"]
}

test "a category keeps its first spelling, and goes where its first product does" {
  earlier = "Pot,Food,0,\nTea,Food,0,\nCocoa,FOOD,1,1\nMug,Kit,1,1\nJam,Food,1,1"
  later = "Cocoa,Gifts,1,1\nTea,Drinks,1,1"
  expect outline(earlier, later) == ["Drinks: Tea", "Gifts: Cocoa", "Kit: Mug", "FOOD: Jam"]
}
