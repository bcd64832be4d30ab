// One shopper's receipt, and how receipts are counted.
import ./catalog { Category, Product, Store, Topic, Usd }

pub const first_hour = 7
pub const last_hour = 21

pub type Hour = Int where first_hour <= it <= last_hour
pub type Minute = Int where 0 <= it < 60

pub type Basket {
  pub readonly store: Store,
  pub readonly hour: Hour,
  pub readonly minute: Minute,
  pub readonly products: List<Product> = [],
}
  // No product is listed twice, so to count a product's lines is to count its baskets.
  claim every later in 0..@products.size {
    every earlier in 0..later { @products[earlier] != @products[later] }
  }

pub fn Basket.new(store: Store, hour: Hour, minute: Minute) -> Basket {
  Basket { store, hour, minute }
}

pub fn Basket.add(edit self, product: Product) {
  claim every it: Product {
    @products.has(it) == (it == product or old @products.has(it))
  }

  if not @products.has(product) { @products.push(product) }
}

pub fn Basket.total(self) -> Usd { @products.sum(product => product.price) }

pub fn Basket.holds(self, topic: Topic) -> Bool {
  claim result == match topic {
    :product(product) => @products.has(product)
    :category(category) => any product in @products { product.category == category }
  }

  @products.any(product => topic.covers(product))
}

pub fn count_holding(baskets: [Basket], topic: Topic) -> Int {
  claim 0 <= result <= baskets.size

  baskets.count(basket => basket.holds(topic))
}

// One more basket adds one to a category's count if it has any of its products, however many.
pub proof fn counts_once_for_a_category(baskets: [Basket], at: Int, category: Category) {
  require 0 <= at < baskets.size

  spec before = count_holding(baskets[..at], :category(category))
  spec has_any = any product in baskets[at].products { product.category == category }
  claim count_holding(baskets[..at + 1], :category(category)) == before + Int(has_any)
}
