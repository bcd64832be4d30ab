// The facts about floats behind recommendations_have_grounds, which hold even after rounding.
part of lift_rule

spec fn is_same_for_everyone(baskets: [Basket], picks: Picks, product: Product) -> Bool {
  (every it in baskets { it.products.has(product) })
    or (every it in baskets { is_asked_for(picks, it) })
}

proof fn sameness_is_no_evidence(
  baskets: [Basket],
  picks: Picks,
  comparison: Comparison,
  product: Product,
) {
  require baskets.size <= Size.max_items()
  require is_same_for_everyone(baskets, picks, product)
  claim not is_worth_recommending(baskets, picks, comparison, product)

  kinds = one_of_each_kind(baskets, picks, comparison)
  prove every kind in kinds {
    draw_variance(comparable_to(kind, baskets, picks, comparison), picks, product) == 0.0
  } by {
    sameness_has_no_variance(comparable_to(kind, baskets, picks, comparison), picks, product)
  }

  sum_of_zeros(
    kinds,
    kind => draw_variance(comparable_to(kind, baskets, picks, comparison), picks, product),
  )
  prove expected_by_chance(baskets, picks, comparison, product).variance == 0.0
}

proof fn sameness_has_no_variance(alike: [Basket], picks: Picks, product: Product) {
  require alike.size <= Size.max_items()
  require is_same_for_everyone(alike, picks, product)
  claim draw_variance(alike, picks, product) == 0.0

  if alike.size > 1 {
    certain_draw(
      alike.size,
      alike.count(it => is_asked_for(picks, it)),
      alike.count(it => it.products.has(product)),
    )
  }
}

proof fn certain_draw(size: Size, drawn: Size, holding: Size) {
  require size > 1 and drawn <= size and holding <= size and (drawn == size or holding == size)

  spec share = F64(holding) / F64(size)
  claim F64(drawn) * share * (1.0 - share) * (F64(size) - F64(drawn)) / (F64(size) - 1.0) == 0.0

  prove if holding == size { share == 1.0 } else { F64(size) - F64(drawn) == 0.0 }
}

proof fn sum_of_zeros(kinds: [Basket], f: fn(Basket) -> F64) {
  require every kind in kinds { f(kind) == 0.0 }
  claim kinds.sum(f) == 0.0

  if kinds.size > 0 {
    last = kinds.size - 1
    sum_of_zeros(kinds[..last], f)
    prove identical(kinds.sum(f), kinds[..last].sum(f) + f(kinds[last]))
  }
}

proof fn surprise_needs_an_excess(seen: Size, expected: Expectation) {
  require expected.variance > 0.0
  require (F64(seen) - expected.count) / expected.variance.sqrt() > 0.0
  claim F64(seen) > expected.count
}
