// What a plan's discounts would have cost on the receipts.
import ./basket { Basket }
import ./catalog { Product, Usd }
import ./evidence { Judged }
import ./plan { Percent, is_own_basket }

// `each` has a cost for each promotion, in the plan's order. `reach` is a number of baskets.
pub data Costs { each: List<Usd>, total: Usd = 0, reach: Int = 0 }

spec fn applies_to(it: Judged, basket: Basket) -> Bool {
  it.status is not :on_hold(_)
    and is_own_basket(it.promotion, basket)
    and basket.products.has(it.promotion.first)
    and basket.products.has(it.promotion.second)
}

spec fn offers(it: Judged, basket: Basket, product: Product) -> Bool {
  applies_to(it, basket) and (product == it.promotion.first or product == it.promotion.second)
}

// The promotion at `at` offers the highest percentage off this product, and no earlier one ties.
spec fn bears(judged: [Judged], at: Int, basket: Basket, product: Product) -> Bool {
  0 <= at < judged.size and offers(judged[at], basket, product) and every other, it in judged {
    if offers(it, basket, product) {
      it.promotion.percent < judged[at].promotion.percent
        or (it.promotion.percent == judged[at].promotion.percent and at <= other)
    }
  }
}

spec fn cents_borne(judged: [Judged], at: Int, basket: Basket, product: Product) -> Int {
  if bears(judged, at, basket, product) {
    (product.price.units * judged[at].promotion.percent + 50) / 100
  } else {
    0
  }
}

pub fn Costs.of(judged: [Judged], baskets: [Basket]) -> Costs {
  claim result.each.size == judged.size
  claim every at, cost in result.each {
    cost.units
      == baskets.sum(basket => basket.products.sum(it => cents_borne(judged, at, basket, it)))
  }

  claim result.total.units == result.each.sum(cost => cost.units)
  claim result.reach == baskets.count(basket => any it in judged { applies_to(it, basket) })

  // Whatever the rule above becomes, a promotion on hold costs nothing.
  claim every at, it in judged { it.is_running() or result.each[at].units == 0 }

  var costs = Costs { each: List.filled(judged.size, Usd.units(0)) }
  for basket in baskets {
    if not judged.any(it => it.applies(basket)) { continue }
    costs.reach += 1
    for product in basket.products {
      at = bearer(judged, basket, product) else continue
      amount = amount_off(product, judged[at].promotion.percent)
      costs.each[at] += amount
      costs.total += amount
    }
  }

  costs
}

// No product on a receipt is discounted twice, and none misses a discount that's on offer.
pub proof fn discounts_once(judged: [Judged], basket: Basket, product: Product) {
  claim every one: Int, other: Int {
    if cents_borne(judged, one, basket, product) != 0
        and cents_borne(judged, other, basket, product) != 0 {
      one == other
    }
  }

  claim (any it in judged { offers(it, basket, product) })
    == any at in 0..judged.size { cents_borne(judged, at, basket, product) > 0 }

  if bearer(judged, basket, product) is some(at) {
    prove cents_borne(judged, at, basket, product)
      == amount_off(product, judged[at].promotion.percent).units
  }
}

// The position of the one promotion that discounts this product on this receipt.
fn bearer(judged: [Judged], basket: Basket, product: Product) -> Int? {
  claim every at: Int { (result == some(at)) == bears(judged, at, basket, product) }
  claim (result is none) == every it in judged { not offers(it, basket, product) }

  var best: Int? = none, highest = 0
  for at, it in judged {
    // `best` bears it among the promotions so far, unless none of those offers anything.
    invariant match best {
      some(found) =>
        bears(judged[..at], found, basket, product) and highest == judged[found].promotion.percent
      none => highest == 0 and every other in judged[..at] { not offers(other, basket, product) }
    }

    if it.promotion.products().has(product)
        and it.promotion.percent > highest
        and it.applies(basket) {
      best = at
      highest = it.promotion.percent
    }
  }

  best
}

pub fn amount_off(product: Product, percent: Percent) -> Usd {
  claim result.units == (product.price.units * percent + 50) / 100

  // Every discount is worth something, and none gives a product away.
  claim 0 < result < product.price

  (product.price * percent).div(100, :half_up)
}
