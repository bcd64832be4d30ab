import ./catalog { Product }
import ./samples { basket_of }

test "the first and last hours and the largest baskets land in the end bars" {
  profile =
    Profile.of([basket_of([:milk], :high_street, 7), basket_of(Product.all, :harborside, 21)])
  expect profile.by_size == [0, 1, 0, 0, 0, 0, 0, 0, 0, 0, 0, 0, 0, 0, 0, 1]
  expect profile.by_hour == [1, 0, 0, 0, 0, 0, 0, 0, 0, 0, 0, 0, 0, 0, 1]
  expect profile.by_store == [1, 0, 0, 0, 1]
  expect profile.average_size() == 24.5
}

test "the average spend is rounded to the nearest cent" {
  expect Profile.of([basket_of([:milk]), basket_of([:bread, :tea])]).average_spend() == 4.14
}
