// Slow, plain answers for the page tests. They share the receipts with the page, but none of its
// counting.
import ./rules/baseline { Comparison }
import ./rules/basket { Basket }
import ./rules/catalog { Category, Product, Usd }
import ./rules/invent { invent_receipts }
import ./rules/model { describe }
import ./rules/picks { Pick }

pub fn receipts(batch: Int = 1) -> List<Basket> { invent_receipts(batch, 8000) }

pub fn receipts_with(wanted: [Product], without: [Product] = [], batch: Int = 1) -> List<Basket> {
  receipts(batch).filter(receipt => {
    wanted.all(it => receipt.products.has(it)) and not without.any(it => receipt.products.has(it))
  })
}

fn named(label: Str) -> Product {
  Product.all.first_where(it => it.label == label) else panic("no such product")
}

// The two products in a name such as "Wine + Cheese".
pub fn products_in(pair: Str) -> (Product, Product) {
  (first, some(second)) = pair.cut_text(" + ") else panic("that isn't a pair")
  (named(first), named(second))
}

// The cents in an amount such as "$1,162.80" or "$4,430".
pub fn cents_in(amount: Str) -> Int {
  (Usd.read(amount.replace("$", "").replace(",", "")) else panic("that isn't an amount")).units
}

pub fn has_any(receipt: Basket, category: Category) -> Bool {
  receipt.products.map(product => product.category).has(category)
}

pub fn share(part: Int, whole: Int) -> Text { "{(100.0 * F64(part) / F64(whole)).to_fixed(1)}%" }

// The number in a style such as "height: 12.5%".
pub fn percent_in(style: Str?, property: Str) -> F64 {
  (_, rest) = (style else "").cut_text("{property}:")
  (number, _) = (rest else "").cut('%')
  number.trim().to_float() else panic("the style has no such percentage")
}

// How many of the receipts with `picked` should hold `other`, going by comparable ones.
pub fn expected_among(
  picked: Product,
  other: Product,
  all: [Basket],
  comparison: Comparison,
) -> F64 {
  groups = all.group_by(it => describe(it, [Pick { topic: :product(picked) }], comparison))
  groups.values().sum(alike => {
    rate = F64(alike.count(it => it.products.has(other))) / F64(alike.size)
    rate * F64(alike.count(it => it.products.has(picked)))
  })
}

pub fn lift_among(picked: Product, other: Product, all: [Basket], comparison: Comparison) -> F64 {
  F64(together(picked, other, all)) / expected_among(picked, other, all, comparison)
}

pub fn together(one: Product, other: Product, all: [Basket]) -> Int {
  all.count(it => it.products.has(one) and it.products.has(other))
}

// These three go by the settings that the page starts with.
pub fn expected_with(picked: Product, other: Product) -> F64 {
  expected_among(picked, other, receipts(), :size)
}

pub fn lift_with(picked: Product, other: Product) -> F64 {
  lift_among(picked, other, receipts(), :size)
}

pub fn lift_text(picked: Product, other: Product) -> Text {
  "{lift_with(picked, other).to_fixed(1)}×"
}
