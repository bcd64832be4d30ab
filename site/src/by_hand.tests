// Slow, plain answers for the page tests. They share the receipts with the page, but none of its
// counting.
import ./rules/basket { Basket }
import ./rules/catalog { Category, Product }
import ./rules/invent { invent_receipts }

pub fn receipts() -> List<Basket> { invent_receipts(1, 8000) }

pub fn receipts_with(wanted: [Product], without: [Product] = []) -> List<Basket> {
  receipts().filter(receipt => {
    wanted.all(it => receipt.products.has(it)) and not without.any(it => receipt.products.has(it))
  })
}

pub fn has_any(receipt: Basket, category: Category) -> Bool {
  receipt.products.map(product => product.category).has(category)
}

pub fn share(part: Int, whole: Int) -> Text { "{(100.0 * F64(part) / F64(whole)).to_fixed(1)}%" }

// The number in a style such as "height: 12.5%".
pub fn percent_in(style: Str?, property: Str) -> F64 {
  (_, rest) = (style else "").cut_text("{property}:")
  (number, _) = (rest else "").cut('%')
  number.trim().to_float() else panic("the style has no such percentage")
}
