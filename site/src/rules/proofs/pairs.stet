// Carries what's proved of one product's companions over to its pairs.
part of pairs

spec fn is_sound(pair: Pair, baskets: [Basket], comparison: Comparison) -> Bool {
  has_true_figures(pair, baskets, comparison)
    and is_recommended_pair(baskets, comparison, pair.first, pair.second)
    and pair.seen >= 10
    and Int(pair.first) < Int(pair.second)
}

spec fn has_all_from(
  first: Product,
  pairs: [Pair],
  baskets: [Basket],
  comparison: Comparison,
) -> Bool {
  every second: Product {
    if is_recommended_pair(baskets, comparison, first, second) {
      any pair in pairs { pair.first == first and pair.second == second }
    }
  }
}

proof fn ranks_each_other_product_once(ranked: [Companion], first: Product, picks: Picks) {
  require picks.all == [Pick { topic: :product(first) }]
  require is_permutation(
    ranked.map(it => it.product),
    Product.all.filter(it => not picks.covers(it)),
  )
  claim ranked.all_distinct(it => it.product)
  claim every product: Product {
    product == first or any it in ranked { it.product == product }
  }

  (products, others) =
    (ranked.map(it => it.product), Product.all.filter(it => not picks.covers(it)))
  filter_keeps_each_once(Product.all, it => not picks.covers(it))
  permutation_distinct(products, others, it => it)
  prove every product: Product { product == first or others.has(product) } by {
    catalog_has(product)
  }

  prove every product: Product { product == first or products.has(product) }
}

// The pair is sound if the companion is recommended, and isn't wanted otherwise.
spec fn decides_its_pair(
  it: Companion,
  first: Product,
  baskets: [Basket],
  comparison: Comparison,
) -> Bool {
  if it.is_recommended() and Int(first) < Int(it.product) {
    is_sound(pair_with(first, it), baskets, comparison)
  } else {
    not is_recommended_pair(baskets, comparison, first, it.product)
  }
}

proof fn catalog_has(product: Product) { claim Product.all.has(product) }

proof fn filter_keeps_each_once(products: [Product], keep: fn(Product) -> Bool) {
  require products.all_distinct(it => it)
  claim products.filter(keep).all_distinct(it => it)
  claim every it in products { not keep(it) or products.filter(keep).has(it) }
}
