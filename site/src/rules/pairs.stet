// The pairs that stand out in the whole shop, for before anything is picked.
import ./baseline { Comparison }
import ./basket { Basket }
import ./catalog { Product }
import ./companions { Lift, rank_companions }
import ./lift_rule { times_seen }
import ./picks { Picks }

// `lift` is that of `second` when `first` is the only pick.
pub data Pair { first: Product, second: Product, seen: Int, lift: Lift }

pub fn Pair.has(self, product: Product) -> Bool { @first == product or @second == product }

pub spec fn times_together(baskets: [Basket], one: Product, other: Product) -> Int {
  baskets.count(basket => basket.products.has(one) and basket.products.has(other))
}

// Each recommended pair once, from the highest lift to the lowest.
pub fn recommended_pairs(baskets: [Basket], comparison: Comparison) -> List<Pair> {
  claim every pair in result {
    pair.seen == times_together(baskets, pair.first, pair.second)
  }

  claim every pair in result { pair.seen >= 10 }

  var pairs = Product.all.flat_map(first => pairs_from(first, baskets, comparison))
  pairs.sort_with((one, other) => one.lift > other.lift)
  pairs
}

fn pairs_from(first: Product, baskets: [Basket], comparison: Comparison) -> List<Pair> {
  claim every pair in result {
    pair.seen == times_together(baskets, pair.first, pair.second)
  }

  claim every pair in result { pair.seen >= 10 }

  picks = Picks.only(first)
  prove every it: Product {
    times_seen(baskets, picks, it) == times_together(baskets, first, it)
  }

  rank_companions(baskets, picks, comparison)
    .filter(it => it.is_recommended() and Int(it.product) > Int(first))
    .map(it => Pair { first, second: it.product, seen: it.seen, lift: it.lift })
}
