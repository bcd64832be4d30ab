import ./samples { basket_of, excluded, required }

test "a required category with an excluded product keeps the rest of that category" {
  baskets = [basket_of([:milk]), basket_of([:milk, :eggs]), basket_of([:eggs]), basket_of([:tea])]
  picks = Picks.of([required(:category(:dairy)), excluded(:product(:milk))])
  expect picks.narrow(baskets) == [basket_of([:eggs])]
  expect picks.contradiction() is none
  expect Picks.of([]).narrow(baskets) == baskets
}

test "a required product in an excluded category is a contradiction" {
  picks = Picks.of([excluded(:category(:dairy)), required(:product(:milk))])
  expect picks.contradiction() == Product.milk
}

test "a pick that's changed keeps its place, and one that's removed leaves the others in order" {
  var picks = Picks.requiring([:milk, :tea, :rice])
  expect picks.set(excluded(:product(:tea)))
  picks.remove(:product(:milk))
  expect picks.all == [excluded(:product(:tea)), required(:product(:rice))]
}

test "a seventh pick is refused, but the six can still be changed" {
  var picks = Picks.requiring([:milk, :tea, :rice, :cola, :beer, :wine])
  expect not picks.set(required(:product(:soap)))
  expect picks.set(excluded(:product(:wine)))
}
