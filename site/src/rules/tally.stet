// Counts every product in one pass over the baskets.
import ./basket { Basket }
import ./catalog { Product }

pub type Tally { pub readonly baskets: Int, by_product: List<Int> }
  claim @by_product.size == Product.all.size

pub fn Tally.new() -> Tally {
  Tally { baskets: 0, by_product: List.filled(Product.all.size, 0) }
}

// How many of the baskets hold this product.
pub fn Tally.holding(self, product: Product) -> Int { @by_product[Int(product)] }

pub fn Tally.add(edit self, basket: Basket) {
  claim @baskets == old @baskets + 1
  claim every product: Product {
    @holding(product) == old @holding(product) + Int(basket.products.has(product))
  }

  @baskets += 1
  for product in basket.products { @by_product[Int(product)] += 1 }
}

pub fn Tally.of(baskets: [Basket]) -> Tally {
  claim result.baskets == baskets.size
  claim every product: Product {
    result.holding(product) == baskets.count(basket => basket.products.has(product))
  }

  var tally = Tally()
  for basket in baskets { tally.add(basket) }
  tally
}
