// What a recommended pair, a promotion and two rivals have in common.
import ./catalog { Product }

pub data TwoProducts { first: Product, second: Product }

pub fn TwoProducts.new(first: Product, second: Product) -> TwoProducts {
  TwoProducts { first, second }
}

pub fn TwoProducts.has(self, product: Product) -> Bool { @first == product or @second == product }

// A pair is the same either way round, where `==` goes by the order too.
pub fn TwoProducts.is_same_pair(self, other: TwoProducts) -> Bool {
  (@first == other.first and @second == other.second)
    or (@first == other.second and @second == other.first)
}
