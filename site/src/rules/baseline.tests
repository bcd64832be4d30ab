import ./picks { Pick }
import ./samples { copies, excluded, required }

fn expected(baskets: [Basket], pick: Pick, comparison: Comparison, product: Product) -> Text {
  Baseline.of(baskets, Picks.of([pick]), comparison).expectation(product).count.to_fixed(3)
}

test "a product that's in every large basket is expected in all the large ones that match" {
  baskets = copies(10, [:soap, :milk, :eggs, :bread])
    + copies(10, [:milk, :eggs, :bread])
    + copies(60, [:cola])
  expect expected(baskets, required(:product(:soap)), :size, :milk) == "10.000"
  expect expected(baskets, required(:product(:soap)), :everything, :milk) == "2.500"
}

test "a picked category's products don't count toward a basket's size" {
  baskets = copies(10, [:milk, :eggs, :tea]) + copies(30, [:cola]) + copies(50, [:cola, :rice])
  expect expected(baskets, required(:category(:dairy)), :size, :tea) == "2.500"
  expect expected(baskets, excluded(:category(:dairy)), :size, :tea) == "7.500"
}

test "the strictest comparison leaves out other stores and other times of day" {
  baskets = copies(10, [:coffee, :croissants], :station, 12)
    + copies(10, [:cola], :station, 16)
    + copies(10, [:cola], :station, 11)
    + copies(20, [:cola], :station, 17)
    + copies(50, [:cola], :campus, 12)
  expect expected(baskets, required(:product(:coffee)), :setting, :croissants) == "5.000"
  expect expected(baskets, required(:product(:coffee)), :size, :croissants) == "1.000"
}

test "the strictest comparison still leaves out baskets of another size" {
  baskets = copies(10, [:coffee, :croissants]) + copies(10, [:cola]) + copies(80, [:cola, :rice])
  expect expected(baskets, required(:product(:coffee)), :setting, :croissants) == "5.000"
  expect expected(baskets, required(:product(:coffee)), :everything, :croissants) == "1.000"
}

test "the variance is that of a blind draw" {
  // Of the six ways to draw two of these four baskets, one has no tea, four have one and one has
  // two.
  baskets = copies(2, [:honey, :tea]) + copies(2, [:cola])
  tea = Baseline.of(baskets, Picks.requiring([:honey]), :size).expectation(:tea)
  expect tea.count == 1.0 and tea.variance.to_fixed(3) == "0.333"
}

test "a basket with none like it is no evidence" {
  alone = Baseline.of(copies(1, [:honey, :tea]), Picks.requiring([:honey]), :size)
  expect alone.expectation(:tea) == Expectation { count: 1.0, variance: 0.0 }
}
