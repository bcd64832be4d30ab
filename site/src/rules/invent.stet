// Invents receipts. The same seed always gives the same ones, so that a link can share them.
import random { Rng }
import ./basket { Basket, Hour, first_hour, last_hour }
import ./catalog { Product, Store }
import ./errands { Errand, errands, rivals }

const favorite_store_chance = 0.4
const second_errand_chance = 0.15
const both_rivals_chance = 0.2

// The standard deviation of a trip's time around its errand's peak, in hours.
const hour_spread = 1.8

const errand_weights: List<F64> = errands.map(errand => errand.weight)
const appeals: List<F64> = Product.all.map(product => product.appeal)

pub fn invent_receipts(seed: Int, count: Size) -> List<Basket> {
  claim result.size == count

  // The chart of sizes has no bar for an empty basket, so it would leave one out.
  claim every basket in result { not basket.products.is_empty() }

  var rng = random.new(seed)
  List.filled_by(count, _ => invent_basket(edit rng))
}

fn invent_basket(edit rng: Rng) -> Basket {
  claim not result.products.is_empty()

  errand = errands[draw(edit rng, errand_weights)]
  store = draw_store(edit rng, errand)
  hour = draw_hour(edit rng, errand)
  var basket = Basket(store, hour, rng.below(60))

  buy_list(edit rng, edit basket, errand)
  if rng.chance(second_errand_chance) {
    second = errands[draw(edit rng, errand_weights)]
    buy_list(edit rng, edit basket, second)
  }

  for _ in 0..draw_whims(edit rng, errand) { buy_on_a_whim(edit rng, edit basket) }
  if basket.products.is_empty() { buy_on_a_whim(edit rng, edit basket) }
  basket
}

fn draw(edit rng: Rng, weights: [F64]) -> Int {
  rng.weighted(weights) else panic("the weights are positive")
}

fn draw_store(edit rng: Rng, errand: Errand) -> Store {
  if rng.chance(favorite_store_chance) { return errand.favorite_store }
  Store.all[rng.below(Store.all.size)]
}

// Someone who would have come while the store was shut comes at any hour instead.
fn draw_hour(edit rng: Rng, errand: Errand) -> Hour {
  wished = (errand.peak_hour + hour_spread * rng.normal()).floor().to_int_clamped(0, 23)
  Hour.of(wished) else rng.between(first_hour, last_hour)
}

// The sum of two even draws is most often near 1, so the count is most often near the average.
fn draw_whims(edit rng: Rng, errand: Errand) -> Int {
  (errand.whims * (rng.float() + rng.float())).round().to_int_clamped(0, Product.all.size)
}

fn buy_list(edit rng: Rng, edit basket: Basket, errand: Errand) {
  for (product, chance) in errand.list {
    if rng.chance(chance) { buy(edit rng, edit basket, product) }
  }
}

fn buy_on_a_whim(edit rng: Rng, edit basket: Basket) {
  product = Product.all[draw(edit rng, appeals)]
  buy(edit rng, edit basket, product)
}

fn buy(edit rng: Rng, edit basket: Basket, product: Product) {
  has_rival = basket.products.any(held => are_rivals(held, product))
  if not has_rival or rng.chance(both_rivals_chance) { basket.add(product) }
}

fn are_rivals(one: Product, other: Product) -> Bool { rivals.any(it => it.are(one, other)) }
