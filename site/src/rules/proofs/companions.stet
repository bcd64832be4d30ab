// Shows that a companion that's judged from the true counts has lift_rule's figures.
part of companions

spec fn is_by_the_rule(
  it: Companion,
  baskets: [Basket],
  picks: Picks,
  comparison: Comparison,
) -> Bool {
  opaque

  it.seen == times_seen(baskets, picks, it.product)
    and identical(it.expected, expected_by_chance(baskets, picks, comparison, it.product).count)
    and it.lift == lift_of(baskets, picks, comparison, it.product)
    and it.is_recommended() == is_worth_recommending(baskets, picks, comparison, it.product)
    and has_true_verdict(it, deviations_of(baskets, picks, comparison, it.product))
}

proof fn judges_by_the_rule(
  product: Product,
  seen: Size,
  expected: Expectation,
  baskets: [Basket],
  picks: Picks,
  comparison: Comparison,
) {
  require seen == times_seen(baskets, picks, product)
  require identical(expected, expected_by_chance(baskets, picks, comparison, product))
  claim is_by_the_rule(judge(product, seen, expected), baskets, picks, comparison)
}
