import ./samples { copies }

test "pairs come once each, strongest first, without those seen a handful of times" {
  baskets = copies(50, [:milk, :cereal])
    + copies(20, [:salsa, :chips])
    + copies(9, [:oysters, :champagne])
    + copies(921, [:soap])
  expect recommended_pairs(baskets, :everything)
      .map(it => (it.first, it.second, it.seen, it.lift.round()))
    == [(:salsa, :chips, 20, 50.0), (:milk, :cereal, 50, 20.0)]
}
