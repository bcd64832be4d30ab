// Ranks the products that travel with the picks, and decides which of them to recommend.
import ./baseline { Baseline, Comparison, Expectation }
import ./basket { Basket }
import ./catalog { Product }
import ./lift_rule { deviations_of, expected_by_chance, is_worth_recommending, lift_of, times_seen }
import ./picks { Picks }
import ./tally { Tally }

part proofs/companions

// Anything under this is a handful.
pub const min_sightings = 10

// How many standard deviations from its expectation a count has to be, to be more than chance.
// With dozens of products tested at once, two would let a fluke through for most picks.
pub const min_deviations = 3.0

// In thousands of baskets, a lift can be real and still too small to plan a promotion on.
pub const min_lift = 1.2

// The rows go from the best to the worst, and their order matters. It chooses the reason for a
// promotion's hold, and the table of products sorts by it.
pub table Verdict | label: Str {
  recommended     | "Recommended"
  slight          | "Too slight"
  chance          | "Could be chance"
  too_few         | "Too few to tell"
  less_often      | "Less often"
}

pub fn Verdict.is_better_than(self, other: Verdict) -> Bool { Int(self) < Int(other) }

pub fn is_handful(seen: Int) -> Bool { seen < min_sightings }

// The limit also rules out NaN, so any two lifts can be put in order.
pub type Lift = F64 where it >= 0.0

// `seen` is the number of matching baskets that hold the product, and `expected` is how many of as
// many comparable baskets would. `lift` is the one over the other.
pub data Companion { key product: Product, seen: Int, expected: F64, lift: Lift, verdict: Verdict }

pub fn Companion.is_recommended(self) -> Bool { @verdict == :recommended }

// What each verdict tells the grocer.
pub spec fn has_true_verdict(it: Companion, surprise: F64) -> Bool {
  match it.verdict {
    :recommended => it.seen >= 10 and surprise >= 3.0 and it.lift >= 1.2
    :slight => it.seen >= 10 and surprise >= 3.0 and it.lift < 1.2
    :chance => it.seen >= 10 and not (surprise <= -3.0 or surprise >= 3.0)
    :too_few => it.seen < 10 and not (surprise <= -3.0)
    :less_often => surprise <= -3.0
  }
}

// Every product that isn't picked, from the highest lift to the lowest.
pub fn rank_companions(baskets: [Basket], picks: Picks, comparison: Comparison) -> List<Companion> {
  claim every it in result { it.seen == times_seen(baskets, picks, it.product) }

  claim every it in result {
    identical(it.expected, expected_by_chance(baskets, picks, comparison, it.product).count)
  }

  claim every it in result { it.lift == lift_of(baskets, picks, comparison, it.product) }

  // Everything that's worth recommending is recommended, and nothing else is.
  claim every it in result {
    it.is_recommended() == is_worth_recommending(baskets, picks, comparison, it.product)
  }

  claim every it in result {
    has_true_verdict(it, deviations_of(baskets, picks, comparison, it.product))
  }

  // The 10 is written out, so that this fails if min_sightings is lowered by mistake.
  claim every it in result {
    if it.verdict == :recommended { times_seen(baskets, picks, it.product) >= 10 }
  }

  claim is_permutation(result.map(it => it.product), Product.all.filter(it => not picks.covers(it)))
  claim every at in 1..result.size { result[at - 1].lift >= result[at].lift }

  candidates = Product.all.filter(product => not picks.covers(product))
  ranked = by_lift(judge_each(candidates, baskets, picks, comparison))

  // All of the claims about one companion follow from this.
  prove every it in ranked { is_by_the_rule(it, baskets, picks, comparison) }
  ranked
}

// One product's row of that ranking.
pub fn judge_one(
  product: Product,
  baskets: [Basket],
  picks: Picks,
  comparison: Comparison,
) -> Companion {
  claim result.seen == times_seen(baskets, picks, product)
  claim result.lift == lift_of(baskets, picks, comparison, product)
  claim result.is_recommended() == is_worth_recommending(baskets, picks, comparison, product)
  claim has_true_verdict(result, deviations_of(baskets, picks, comparison, product))

  judge_each([product], baskets, picks, comparison)[0]
}

fn judge_each(
  products: [Product],
  baskets: [Basket],
  picks: Picks,
  comparison: Comparison,
) -> List<Companion> {
  claim result.map(it => it.product) == products
  claim every it in result { is_by_the_rule(it, baskets, picks, comparison) }

  tally = Tally.of(picks.narrow(baskets))
  baseline = Baseline.of(baskets, picks, comparison)
  prove every product: Product {
    tally.holding(product) == times_seen(baskets, picks, product)
  }

  var judged = List<Companion>()
  for product in products {
    (seen, expected) = (tally.holding(product), baseline.expectation(product))
    proof judges_by_the_rule(product, seen, expected, baskets, picks, comparison)
    judged.push(judge(product, seen, expected))
  }

  judged
}

fn by_lift(take companions: List<Companion>) -> List<Companion> {
  claim is_permutation(result, old companions)
  claim is_permutation(result.map(it => it.product), (old companions).map(it => it.product))
  claim every at in 1..result.size { result[at - 1].lift >= result[at].lift }

  companions.sort_with((one, other) => one.lift > other.lift)
  companions
}

fn judge(product: Product, seen: Int, expected: Expectation) -> Companion {
  // The comparable baskets include the matching ones, so if none was expected, none was seen.
  lift = if expected.count > 0.0 { F64(seen) / expected.count } else { 0.0 }
  verdict = verdict_for(seen, lift, deviations(seen, expected))
  Companion { product, seen, expected: expected.count, lift, verdict }
}

fn deviations(seen: Int, expected: Expectation) -> F64 {
  if expected.variance > 0.0 {
    (F64(seen) - expected.count) / expected.variance.sqrt()
  } else {
    0.0
  }
}

fn verdict_for(seen: Int, lift: F64, surprise: F64) -> Verdict {
  if surprise <= -min_deviations { return :less_often }
  if is_handful(seen) { return :too_few }
  if surprise >= min_deviations {
    return if lift >= min_lift { :recommended } else { :slight }
  }

  :chance
}
