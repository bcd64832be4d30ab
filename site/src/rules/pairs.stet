// The pairs that stand out in the whole shop, for before anything is picked.
import ./baseline { Comparison }
import ./basket { Basket }
import ./catalog { Product }
import ./companions { Companion, Lift, rank_companions }
import ./lift_rule { expected_by_chance, is_worth_recommending, lift_of, times_seen }
import ./picks { Pick, Picks }
import ./two_products { TwoProducts }

part proofs/pairs

// `expected` and `lift` are those of `second` when `first` is the only pick.
pub data Pair { first: Product, second: Product, seen: Int, expected: F64, lift: Lift }

pub fn Pair.products(self) -> TwoProducts { TwoProducts(@first, @second) }

pub fn Pair.extra_baskets(self) -> F64 { F64(@seen) - @expected }

// In dollars.
pub fn Pair.extra_sales(self) -> F64 {
  @extra_baskets() * F64((@first.price + @second.price).units) / 100.0
}

pub spec fn times_together(baskets: [Basket], one: Product, other: Product) -> Int {
  baskets.count(basket => basket.products.has(one) and basket.products.has(other))
}

// Picking `first` recommends `second`. The other way round compares other baskets, and may differ.
pub spec fn is_recommended_pair(
  baskets: [Basket],
  comparison: Comparison,
  first: Product,
  second: Product,
) -> Bool {
  opaque

  first != second and is_worth_recommending(baskets, Picks.only(first), comparison, second)
}

pub spec fn has_true_figures(pair: Pair, baskets: [Basket], comparison: Comparison) -> Bool {
  opaque

  by_chance = expected_by_chance(baskets, Picks.only(pair.first), comparison, pair.second)
  pair.seen == times_together(baskets, pair.first, pair.second)
    and identical(pair.expected, by_chance.count)
    and pair.lift == lift_of(baskets, Picks.only(pair.first), comparison, pair.second)
}

pub spec fn is_between(pair: Pair, one: Product, other: Product) -> Bool {
  (pair.first == one and pair.second == other) or (pair.first == other and pair.second == one)
}

// Whatever picking this product would recommend is among the pairs, and doesn't look any weaker.
pub spec fn has_all_from(
  picked: Product,
  pairs: [Pair],
  baskets: [Basket],
  comparison: Comparison,
) -> Bool {
  every companion: Product {
    if is_recommended_pair(baskets, comparison, picked, companion) {
      any pair in pairs {
        is_between(pair, picked, companion)
          and pair.lift >= lift_of(baskets, Picks.only(picked), comparison, companion)
      }
    }
  }
}

// Each recommended pair once, the way round that's stronger, from the highest lift to the lowest.
pub fn recommended_pairs(baskets: [Basket], comparison: Comparison) -> List<Pair> {
  claim every pair in result { has_true_figures(pair, baskets, comparison) }
  claim every pair in result { pair.seen >= 10 }

  // It has all of the recommended pairs, and no others.
  claim every picked: Product { has_all_from(picked, result, baskets, comparison) }
  claim every pair in result {
    is_recommended_pair(baskets, comparison, pair.first, pair.second)
  }

  // None is given twice, in either order.
  claim every at, pair in result {
    every earlier in 0..at { not is_between(result[earlier], pair.first, pair.second) }
  }

  claim every at in 1..result.size { result[at - 1].lift >= result[at].lift }

  var pairs = List<Pair>()
  for done, first in Product.all {
    // The pairs so far are just those that the earlier products recommend.
    invariant every pair in pairs { is_sound(pair, baskets, comparison) }
    invariant every it: Product {
      if Int(it) < done { has_all_from(it, pairs, baskets, comparison) }
    }

    pairs += pairs_from(first, baskets, comparison)
  }

  first_of_each(by_lift(pairs))
}

fn by_lift(take pairs: List<Pair>) -> List<Pair> {
  claim is_permutation(result, old pairs)
  claim is_strongest_first(result)

  pairs.sort_with((one, other) => one.lift > other.lift)
  pairs
}

fn first_of_each(pairs: [Pair]) -> List<Pair> {
  proved require is_strongest_first(pairs)

  claim is_strongest_first(result)
  claim every kept in result {
    any pair in pairs { identical(kept, pair) }
  }

  claim every pair in pairs {
    any kept in result {
      is_between(kept, pair.first, pair.second) and kept.lift >= pair.lift
    }
  }

  claim every at, pair in result {
    every earlier in 0..at { not is_between(result[earlier], pair.first, pair.second) }
  }

  var firsts = List<Pair>()
  for pair in pairs {
    if not firsts.any(it => it.products().are(pair.first, pair.second)) { firsts.push(pair) }
  }

  firsts
}

fn pairs_from(first: Product, baskets: [Basket], comparison: Comparison) -> List<Pair> {
  claim every pair in result { is_sound(pair, baskets, comparison) }
  claim has_all_from(first, result, baskets, comparison)

  picks = Picks.only(first)
  prove every it: Product {
    times_seen(baskets, picks, it) == times_together(baskets, first, it)
  }

  ranked = rank_companions(baskets, picks, comparison)
  proof ranks_each_other_product(ranked, first, picks)
  prove every it in ranked { decides_its_pair(it, first, baskets, comparison) }
  pairs_among(first, ranked)
}

fn pairs_among(first: Product, ranked: [Companion]) -> List<Pair> {
  claim every pair in result {
    any it in ranked {
      it.is_recommended() and identical(pair, pair_with(first, it))
    }
  }

  claim every it in ranked {
    if it.is_recommended() {
      any pair in result { identical(pair, pair_with(first, it)) }
    }
  }

  ranked.filter(it => it.is_recommended()).map(it => pair_with(first, it))
}

fn pair_with(first: Product, it: Companion) -> Pair {
  Pair { first, second: it.product, seen: it.seen, expected: it.expected, lift: it.lift }
}
