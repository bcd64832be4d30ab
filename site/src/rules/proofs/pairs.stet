// Carries what's proved of one product's companions over to its pairs.
part of pairs

spec fn is_sound(pair: Pair, baskets: [Basket], comparison: Comparison) -> Bool {
  has_true_figures(pair, baskets, comparison)
    and is_recommended_pair(baskets, comparison, pair.first, pair.second)
    and pair.seen >= 10
}

spec fn is_strongest_first(pairs: [Pair]) -> Bool {
  every later in 0..pairs.size {
    every earlier in 0..later { pairs[earlier].lift >= pairs[later].lift }
  }
}

proof fn ranks_each_other_product(ranked: [Companion], first: Product, picks: Picks) {
  require picks.all == [Pick { topic: :product(first) }]
  require is_permutation(
    ranked.map(it => it.product),
    Product.all.filter(it => not picks.covers(it)),
  )
  claim every it in ranked { it.product != first }
  claim every product: Product {
    product == first or any it in ranked { it.product == product }
  }

  (products, others) =
    (ranked.map(it => it.product), Product.all.filter(it => not picks.covers(it)))
  prove every product: Product { product == first or others.has(product) } by {
    catalog_has(product)
  }
}

// The pair is sound if the companion is recommended, and isn't wanted otherwise.
spec fn decides_its_pair(
  it: Companion,
  first: Product,
  baskets: [Basket],
  comparison: Comparison,
) -> Bool {
  if it.is_recommended() {
    is_sound(pair_with(first, it), baskets, comparison)
  } else {
    not is_recommended_pair(baskets, comparison, first, it.product)
  }
}

proof fn catalog_has(product: Product) { claim Product.all.has(product) }
