// A slow, plain ranking, written from README.md. It goes through the matching baskets one at a
// time, where the real one adds up groups, and it calls none of the real one's helpers.
import ./baseline { Comparison }
import ./basket { Basket }
import ./catalog { Product }
import ./companions { Verdict, rank_companions }
import ./invent { invent_receipts }
import ./picks { Pick, Picks }
import ./samples { copies, excluded, required }

data Figures { seen: Int = 0, expected: F64 = 0.0, variance: F64 = 0.0 }

// The two add their floats in different orders.
const rounding = 1e-9

fn is_about(pick: Pick, product: Product) -> Bool {
  pick.topic == :product(product) or pick.topic == :category(product.category)
}

fn is_match(basket: Basket, picks: [Pick]) -> Bool {
  picks.all(pick => basket.products.any(it => is_about(pick, it)) == pick.is_required)
}

// Baskets are comparable if they have the same description.
pub fn describe(basket: Basket, picks: [Pick], comparison: Comparison) -> Text {
  size = basket.products.count(it => not picks.any(pick => is_about(pick, it)))
  time = match basket.hour {
    7..=11 => "morning"
    12..=16 => "afternoon"
    else => "evening"
  }

  match comparison {
    :size => "{size} things"
    :setting => "{size} things from {basket.store.label} in the {time}"
    :everything => "a basket"
  }
}

// Each product's figures, in the catalog's order.
fn plain_figures(baskets: [Basket], picks: [Pick], comparison: Comparison) -> List<Figures> {
  described = baskets.group_by(it => describe(it, picks, comparison))
  var all = List.filled(Product.all.size, Figures {})
  for basket in baskets {
    if not is_match(basket, picks) { continue }
    alike = described[describe(basket, picks, comparison)]
    others = alike.count(it => not is_match(it, picks))
    for at, product in Product.all {
      chance = F64(alike.count(it => it.products.has(product))) / F64(alike.size)
      all[at].seen += Int(basket.products.has(product))
      all[at].expected += chance
      if others > 0 {
        all[at].variance += chance * (1.0 - chance) * F64(others) / F64(alike.size - 1)
      }
    }
  }

  all
}

// `nudge` is added to the count, since rounding decides a verdict that's right on a limit.
fn Figures.verdict(self, nudge: F64) -> Verdict {
  (seen, margin) = (F64(@seen) + nudge, 3.0 * @variance.sqrt())
  if margin > 0.0 and seen <= @expected - margin { return :less_often }
  if @seen <= 9 { return :too_few }
  if margin == 0.0 or seen < @expected + margin { return :chance }
  if seen < 1.2 * @expected { :slight } else { :recommended }
}

// Returns the verdicts that were compared.
fn check_ranking(baskets: [Basket], picks: Picks, comparison: Comparison) -> List<Verdict> {
  figures = plain_figures(baskets, picks.all, comparison)
  ranked = rank_companions(baskets, picks, comparison)
  expect ranked.size == Product.all.count(it => not picks.all.any(pick => is_about(pick, it)))
  for companion in ranked {
    plain = figures[Int(companion.product)]
    lift = if plain.seen == 0 { 0.0 } else { F64(plain.seen) / plain.expected }
    expect companion.seen == plain.seen
    expect (companion.expected - plain.expected).abs() < rounding
    expect (companion.lift - lift).abs() < rounding
    expect [plain.verdict(-rounding), plain.verdict(rounding)].has(companion.verdict)
  }

  ranked.map(it => it.verdict)
}

test "invented receipts get the plain ranking's figures, with every verdict among them" {
  baskets = invent_receipts(7, 900)
  var verdicts = List<Verdict>()
  for comparison in Comparison.all {
    for picks in [
      Picks.requiring([:pasta]),
      Picks.of([required(:category(:meat)), excluded(:product(:chicken))]),
      Picks.of([excluded(:category(:drinks)), excluded(:category(:produce))]),
      Picks.of([excluded(:product(:coffee))]),
    ] {
      verdicts += check_ranking(baskets, picks, comparison)
    }
  }

  // So few receipts have no lift that's real but slight.
  tea_shop = copies(100, [:honey, :tea]) + copies(80, [:tea]) + copies(20, [:cola])
  verdicts += check_ranking(tea_shop, Picks.requiring([:honey]), :size)
  for verdict in Verdict.all { expect verdicts.has(verdict) }
}

// A shop this small has ties, repeats and baskets with none like them, and its hours are those on
// each side of a change in the time of day.
table Stock | product: Product {
  milk      | :milk
  eggs      | :eggs
  tea       | :tea
  soap      | :soap
}

type Trip { stock: List<Stock>, is_on_campus: Bool, hour: Int, repeats: Int }
  where hour is 11 | 12 | 16 | 17 and 1 <= repeats <= 12

type Wish { stock: Stock, is_category: Bool, is_required: Bool }
type Trips = List<Trip> where it.size <= 12

test "any small shop gets the plain ranking's figures" (
  trips: Trips,
  wishes: List<Wish>,
  comparison: Comparison,
) {
  baskets = trips.flat_map(
    trip => copies(
      trip.repeats,
      trip.stock.map(it => it.product),
      if trip.is_on_campus { :campus } else { :station },
      trip.hour,
    )
  )
  picks = wishes.first_items(2).map(wish => Pick {
    topic: if wish.is_category {
      :category(wish.stock.product.category)
    } else {
      :product(wish.stock.product)
    },
    is_required: wish.is_required,
  })

  _ = check_ranking(baskets, Picks.of(picks), comparison)
}
