import test_tabs { css, open_tab }
import ../by_hand { has_any, receipts_with, share }

with test_tabs

test "clicks on a product require it, exclude it and let it go" {
  pasta = receipts_with([:pasta]).size
  tab = open_tab("/")
  tab.click("Pasta")
  expect tab.texts(css(".matching"))
    == ["{pasta.with_commas()} of 8,000 baskets ({share(pasta, 8000)})"]
  tab.click("Pasta, required")
  expect tab.texts(css(".matching strong")) == [(8000 - pasta).with_commas()]
  tab.click("Pasta, excluded")
  expect tab.texts(css(".matching")) == ["8,000 of 8,000 baskets (100%)"]
}

test "every tile and sign counts the matching baskets, and a sign counts each only once" {
  matching = receipts_with([], without: [:wine]).filter(it => has_any(it, :dairy))
  tab = open_tab("/")
  tab.click("Dairy")
  tab.double_click("Wine")
  tiles = Product.all.map(product => matching.count(it => it.products.has(product)))
  signs = Category.all.map(category => matching.count(it => has_any(it, category)))
  expect tab.texts(css(".tile .count")) == tiles.map(count => count.with_commas())
  expect tab.texts(css(".sign .count")) == signs.map(count => "{count.with_commas()} baskets")
}

test "a seventh pick is refused with a reason" {
  tab = open_tab("/?picks=milk.eggs.bread.-tea.-rice.-soap")
  tab.click("Beer")
  expect tab.is_visible("You can compare 6 picks at once. Remove one to add another.")
  expect tab.count(css(".pick")) == 6 and tab.is_visible("Beer")
}

test "recommended companions light up on the shelves" {
  tab = open_tab("/")
  expect tab.count(css(".tile.recommended")) == 0
  tab.click("Diapers")
  expect tab.texts(css(".tile.recommended .name")) == ["Coffee", "Beer", "Wipes"]
}
