// The pairs that stand out in the whole shop, for before anything is picked.
import ./baseline { Comparison }
import ./basket { Basket }
import ./catalog { Product }
import ./companions { Companion, Lift, rank_companions }
import ./lift_rule { is_worth_recommending, lift_of, times_seen }
import ./picks { Pick, Picks }

part proofs/pairs

// `lift` is that of `second` when `first` is the only pick.
pub data Pair { first: Product, second: Product, seen: Int, lift: Lift }

pub fn Pair.has(self, product: Product) -> Bool { @first == product or @second == product }

pub spec fn times_together(baskets: [Basket], one: Product, other: Product) -> Int {
  baskets.count(basket => basket.products.has(one) and basket.products.has(other))
}

// A pair is judged by picking whichever of the two comes first on the shelves.
pub spec fn is_recommended_pair(
  baskets: [Basket],
  comparison: Comparison,
  first: Product,
  second: Product,
) -> Bool {
  opaque

  Int(first) < Int(second) and is_worth_recommending(baskets, Picks.only(first), comparison, second)
}

pub spec fn has_true_figures(pair: Pair, baskets: [Basket], comparison: Comparison) -> Bool {
  opaque

  pair.seen == times_together(baskets, pair.first, pair.second)
    and pair.lift == lift_of(baskets, Picks.only(pair.first), comparison, pair.second)
}

// The two products are listed together, in either order, with at least this lift.
pub spec fn is_listed(pairs: [Pair], one: Product, other: Product, lift: F64) -> Bool {
  any pair in pairs {
    ((pair.first == one and pair.second == other) or (pair.first == other and pair.second == one))
      and pair.lift >= lift
  }
}

// Each recommended pair once, from the highest lift to the lowest.
pub fn recommended_pairs(baskets: [Basket], comparison: Comparison) -> List<Pair> {
  claim every pair in result { has_true_figures(pair, baskets, comparison) }
  claim every pair in result { pair.seen >= 10 }

  // It has all of the recommended pairs, and no others.
  claim every pair in result {
    is_recommended_pair(baskets, comparison, pair.first, pair.second)
  }

  claim every first: Product {
    every second: Product {
      if is_recommended_pair(baskets, comparison, first, second) {
        any pair in result { pair.first == first and pair.second == second }
      }
    }
  }

  // Whatever a click on one product would recommend is here, and doesn't look any weaker.
  claim every picked: Product {
    every companion: Product {
      if picked != companion
          and is_worth_recommending(baskets, Picks.only(picked), comparison, companion) {
        is_listed(
          result,
          picked,
          companion,
          lift_of(baskets, Picks.only(picked), comparison, companion),
        )
      }
    }
  }

  // None is given twice, in either order.
  claim result.all_distinct(pair => (pair.first, pair.second))
  claim every pair in result { Int(pair.first) < Int(pair.second) }

  claim every at in 1..result.size { result[at - 1].lift >= result[at].lift }

  var pairs = List<Pair>()
  for done, first in Product.all {
    invariant every pair in pairs {
      Int(pair.first) < done and is_sound(pair, baskets, comparison)
    }

    invariant pairs.all_distinct(pair => (pair.first, pair.second))
    invariant every it: Product {
      if Int(it) < done { has_all_from(it, pairs, baskets, comparison) }
    }

    pairs += pairs_from(first, baskets, comparison)
  }

  by_lift(pairs)
}

fn by_lift(take pairs: List<Pair>) -> List<Pair> {
  claim is_permutation(result, old pairs)
  claim every at in 1..result.size { result[at - 1].lift >= result[at].lift }

  pairs.sort_with((one, other) => one.lift > other.lift)
  pairs
}

fn pairs_from(first: Product, baskets: [Basket], comparison: Comparison) -> List<Pair> {
  claim every pair in result { pair.first == first and is_sound(pair, baskets, comparison) }
  claim has_all_from(first, result, baskets, comparison)
  claim result.all_distinct(pair => pair.second)

  picks = Picks.only(first)
  prove every it: Product {
    times_seen(baskets, picks, it) == times_together(baskets, first, it)
  }

  ranked = rank_companions(baskets, picks, comparison)
  proof ranks_each_other_product_once(ranked, first, picks)
  prove every it in ranked { decides_its_pair(it, first, baskets, comparison) }
  pairs_among(first, ranked)
}

fn pairs_among(first: Product, ranked: [Companion]) -> List<Pair> {
  claim every pair in result {
    any it in ranked {
      makes_a_pair(first, it) and identical(pair, pair_with(first, it))
    }
  }

  claim every it in ranked {
    if makes_a_pair(first, it) {
      any pair in result { pair.first == first and pair.second == it.product }
    }
  }

  claim if ranked.all_distinct(it => it.product) { result.all_distinct(pair => pair.second) }

  ranked.filter(it => makes_a_pair(first, it)).map(it => pair_with(first, it))
}

fn makes_a_pair(first: Product, it: Companion) -> Bool {
  it.is_recommended() and Int(it.product) > Int(first)
}

fn pair_with(first: Product, it: Companion) -> Pair {
  Pair { first, second: it.product, seen: it.seen, lift: it.lift }
}
