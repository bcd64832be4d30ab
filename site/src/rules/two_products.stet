// What a recommended pair, a promotion and two rivals have in common.
import ./catalog { Product }

pub data TwoProducts { first: Product, second: Product }

pub fn TwoProducts.new(first: Product, second: Product) -> TwoProducts {
  TwoProducts { first, second }
}

pub fn TwoProducts.has(self, product: Product) -> Bool { @first == product or @second == product }

// A pair is the same either way round.
pub fn TwoProducts.are(self, one: Product, other: Product) -> Bool {
  (@first == one and @second == other) or (@first == other and @second == one)
}
