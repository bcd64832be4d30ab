import ./samples { copies }

test "pairs come once each, strongest first, without those seen a handful of times" {
  baskets = copies(50, [:milk, :cereal])
    + copies(20, [:salsa, :chips])
    + copies(9, [:oysters, :champagne])
    + copies(921, [:soap])
  expect recommended_pairs(baskets, :everything)
      .map(it => (it.first, it.second, it.seen, it.lift.round()))
    == [(:salsa, :chips, 20, 50.0), (:milk, :cereal, 50, 20.0)]
}

test "pairs that tie are all kept, in the shelves' order, and an empty shop has none" {
  baskets = copies(10, [:wine, :cheese, :bread]) + copies(990, [:soap, :tea])
  pairs =
    recommended_pairs(baskets, each(Comparison.size, Comparison.setting, Comparison.everything))
  expect pairs.map(it => (it.first, it.second, it.seen, it.lift.round()))
    == [(:bread, :cheese, 10, 100.0), (:bread, :wine, 10, 100.0), (:cheese, :wine, 10, 100.0)]
  expect recommended_pairs([], :size).is_empty()
}

test "a pair's extra sales are its unrounded extra baskets at both prices" {
  // Chance would put wine and cheese together in 30 × 25 / 1,000 baskets, and they cost $17.48.
  baskets =
    copies(20, [:wine, :cheese]) + copies(10, [:wine]) + copies(5, [:cheese]) + copies(965, [:soap])
  expect recommended_pairs(baskets, :everything)
      .map(it => (it.extra_baskets().to_fixed(2), it.extra_sales().to_fixed(2)))
    == [("19.25", "336.49")]
}
