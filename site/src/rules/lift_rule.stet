// What lift means, said slowly and plainly. None of this runs. The code is proved to agree with it,
// so it shares no helper or limit with the code, and a slip in one can't change the other.
import ./baseline { Comparison, Expectation }
import ./basket { Basket }
import ./catalog { Product }
import ./picks { Picks, is_asked_for, is_picked }

part proofs/lift_rule

pub spec fn are_comparable(
  one: Basket,
  other: Basket,
  picks: Picks,
  comparison: Comparison,
) -> Bool {
  is_same_size = unpicked_size(one, picks) == unpicked_size(other, picks)
  is_same_time = (one.hour < 12) == (other.hour < 12) and (one.hour < 17) == (other.hour < 17)
  match comparison {
    :size => is_same_size
    :setting => is_same_size and one.store == other.store and is_same_time
    :everything => true
  }
}

spec fn unpicked_size(basket: Basket, picks: Picks) -> Int {
  basket.products.count(product => not is_picked(picks, product))
}

pub spec fn comparable_to(
  basket: Basket,
  baskets: [Basket],
  picks: Picks,
  comparison: Comparison,
) -> [Basket] {
  opaque

  claim result.size <= baskets.size

  baskets.filter(it => are_comparable(it, basket, picks, comparison))
}

// The first basket of each group of comparable ones.
pub spec fn one_of_each_kind(baskets: [Basket], picks: Picks, comparison: Comparison) -> [Basket] {
  claim result.size <= baskets.size

  last = baskets.last() else return []
  earlier = one_of_each_kind(baskets[..baskets.size - 1], picks, comparison)
  if any it in earlier { are_comparable(last, it, picks, comparison) } {
    earlier
  } else {
    earlier + [last]
  }
}

// No basket is left out of what's expected, and none counts twice.
pub proof fn each_basket_is_of_one_kind(baskets: [Basket], picks: Picks, comparison: Comparison) {
  spec kinds = one_of_each_kind(baskets, picks, comparison)
  claim every basket in baskets {
    any kind in kinds { are_comparable(basket, kind, picks, comparison) }
  }

  claim every basket: Basket {
    kinds.count(kind => are_comparable(basket, kind, picks, comparison)) <= 1
  }

  if baskets.size > 0 {
    each_basket_is_of_one_kind(baskets[..baskets.size - 1], picks, comparison)
  }
}

// How many matching baskets would hold the product, if those of each kind were drawn blindly from
// all the baskets of that kind.
pub spec fn expected_by_chance(
  baskets: [Basket],
  picks: Picks,
  comparison: Comparison,
  product: Product,
) -> Expectation {
  opaque

  kinds = one_of_each_kind(baskets, picks, comparison)
  Expectation {
    count: kinds.sum(
      kind => draw_mean(comparable_to(kind, baskets, picks, comparison), picks, product)
    ),
    variance: kinds.sum(
      kind => draw_variance(comparable_to(kind, baskets, picks, comparison), picks, product)
    ),
  }
}

pub spec fn draw_mean(alike: [Basket], picks: Picks, product: Product) -> F64 {
  F64(alike.count(it => is_asked_for(picks, it))) * share_holding(alike, product)
}

pub spec fn draw_variance(alike: [Basket], picks: Picks, product: Product) -> F64 {
  (size, drawn) = (F64(alike.size), F64(alike.count(it => is_asked_for(picks, it))))
  share = share_holding(alike, product)
  if size > 1.0 {
    drawn * share * (1.0 - share) * (size - drawn) / (size - 1.0)
  } else {
    0.0
  }
}

spec fn share_holding(alike: [Basket], product: Product) -> F64 {
  F64(alike.count(it => it.products.has(product))) / F64(alike.size)
}

pub spec fn times_seen(baskets: [Basket], picks: Picks, product: Product) -> Int {
  baskets.count(basket => is_asked_for(picks, basket) and basket.products.has(product))
}

// The matching baskets that hold the product, over the number that chance leads you to expect.
pub spec fn lift_of(
  baskets: [Basket],
  picks: Picks,
  comparison: Comparison,
  product: Product,
) -> F64 {
  opaque

  expected = expected_by_chance(baskets, picks, comparison, product).count
  if expected > 0.0 { F64(times_seen(baskets, picks, product)) / expected } else { 0.0 }
}

// How many standard deviations above chance the product's count is. A count that couldn't have been
// any different is no evidence either way.
pub spec fn deviations_of(
  baskets: [Basket],
  picks: Picks,
  comparison: Comparison,
  product: Product,
) -> F64 {
  opaque

  Expectation { count, variance } = expected_by_chance(baskets, picks, comparison, product)
  excess = F64(times_seen(baskets, picks, product)) - count
  if variance > 0.0 { excess / variance.sqrt() } else { 0.0 }
}

pub spec fn is_worth_recommending(
  baskets: [Basket],
  picks: Picks,
  comparison: Comparison,
  product: Product,
) -> Bool {
  times_seen(baskets, picks, product) >= 10
    and deviations_of(baskets, picks, comparison, product) >= 3.0
    and lift_of(baskets, picks, comparison, product) >= 1.2
}

// Whatever the formulas and limits above become, no promotion is planned on a count that chance
// alone would reach, on a product that everyone buys anyway, or on picks that match everyone.
pub proof fn recommendations_have_grounds(
  baskets: [Basket],
  picks: Picks,
  comparison: Comparison,
  product: Product,
) {
  require baskets.size <= Size.max_items()
  require is_worth_recommending(baskets, picks, comparison, product)

  claim F64(times_seen(baskets, picks, product))
    > expected_by_chance(baskets, picks, comparison, product).count
  claim any basket in baskets { not basket.products.has(product) }
  claim any basket in baskets { not is_asked_for(picks, basket) }

  surprise_needs_an_excess(
    times_seen(baskets, picks, product),
    expected_by_chance(baskets, picks, comparison, product),
  )
  if is_same_for_everyone(baskets, picks, product) {
    sameness_is_no_evidence(baskets, picks, comparison, product)
  }
}
