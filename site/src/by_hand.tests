// Slow, plain answers for the page tests. They share the receipts with the page, but none of its
// counting.
import ./rules/basket { Basket }
import ./rules/catalog { Category, Product }
import ./rules/invent { invent_receipts }

pub fn receipts() -> List<Basket> { invent_receipts(1, 8000) }

pub fn receipts_with(wanted: [Product], without: [Product] = []) -> List<Basket> {
  receipts().filter(receipt => {
    wanted.all(it => receipt.products.has(it)) and not without.any(it => receipt.products.has(it))
  })
}

pub fn has_any(receipt: Basket, category: Category) -> Bool {
  receipt.products.map(product => product.category).has(category)
}

pub fn share(part: Int, whole: Int) -> Text { "{(100.0 * F64(part) / F64(whole)).to_fixed(1)}%" }

// The number in a style such as "height: 12.5%".
pub fn percent_in(style: Str?, property: Str) -> F64 {
  (_, rest) = (style else "").cut_text("{property}:")
  (number, _) = (rest else "").cut('%')
  number.trim().to_float() else panic("the style has no such percentage")
}

// How many of the receipts with `picked` should hold `other`, going by all the receipts that have
// as many products apart from `picked`.
pub fn expected_with(picked: Product, other: Product) -> F64 {
  all = receipts()
  var expected = 0.0
  for size in 0..48 {
    alike = all.filter(it => it.products.size - Int(it.products.has(picked)) == size)
    if alike.is_empty() { continue }
    rate = F64(alike.count(it => it.products.has(other))) / F64(alike.size)
    expected += rate * F64(alike.count(it => it.products.has(picked)))
  }

  expected
}

pub fn lift_text(picked: Product, other: Product) -> Text {
  "{(F64(receipts_with([picked, other]).size) / expected_with(picked, other)).to_fixed(1)}×"
}
