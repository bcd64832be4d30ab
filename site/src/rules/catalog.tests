test "every shelf has six products" {
  for category in Category.all { expect category.products().size == 6 }
}

test "no two topics share a label" {
  expect Set.of(topics.map(topic => topic.label())).size == 48 + 8
}
