import ./samples { basket_of }

test "a basket counts once for a category, however many of its products it holds" {
  baskets = [basket_of([:milk, :eggs, :cheese]), basket_of([:butter, :beer]), basket_of([:beer])]
  expect count_holding(baskets, :category(:dairy)) == 2
  expect count_holding(baskets, :category(:bakery)) == 0
  expect count_holding(baskets, :product(:milk)) == 1
}

test "a product that's added twice is listed and charged once" {
  twice = basket_of([:milk, :bread, :milk])
  expect twice.products == [:milk, :bread]
  expect twice.total() == 4.98
}
