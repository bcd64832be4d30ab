import ./samples { basket_of }

test "a tally counts the baskets that hold a product" (
  lists: List<List<Product>>,
  product: Product,
) {
  tally = Tally.of(lists.map(list => basket_of(list)))
  expect tally.baskets == lists.size
  expect tally.holding(product) == lists.count(list => list.has(product))
}
