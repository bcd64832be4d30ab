import test_tabs { BrowserTab, css, open_tab }
import ../by_hand { receipts_with }

with test_tabs

fn check_receipt(tab: BrowserTab, basket: Basket) {
  cents = basket.products.sum(it => it.price.units)
  names = tab.texts(css(".receipt .name")).map(name => name.replace(" ★", "").lower_ascii())
  expect names == basket.products.map(it => it.label.lower_ascii())
  expect tab.texts(css(".receipt .price")) == basket.products.map(it => "{it.price}")
  expect tab.texts(css(".receipt .total b")) == ["${cents / 100}.{(cents % 100).zero_pad(2)}"]
  expect tab.texts(css(".receipt .time"))
    == ["{basket.hour.zero_pad(2)}:{basket.minute.zero_pad(2)}"]
  expect tab.texts(css(".receipt h3"))[0].lower_ascii() == basket.store.label.lower_ascii()
}

test "the matching receipts can be leafed through in both directions" {
  pasta = receipts_with([:pasta])
  tab = open_tab("/?picks=pasta")
  check_receipt(tab, pasta[0])
  tab.click("Next receipt")
  check_receipt(tab, pasta[1])
  expect tab.count(css(".receipt .picked")) == 1
  expect tab.count(css(".receipt .companion"))
    == pasta[1].products.count(it => it is :marinara | :garlic | :cheese | :wine | :beef)
  tab.click("Previous receipt")
  tab.click("Previous receipt")
  check_receipt(tab, pasta[pasta.size - 1])
}

test "narrowing while on the last receipt goes back to the first" {
  both = receipts_with([:pasta, :wine])
  tab = open_tab("/?picks=pasta")
  tab.click("Previous receipt")
  tab.click("Wine")
  expect tab.is_visible("1 of {both.size}")
  check_receipt(tab, both[0])
}

test "a lone basket has its receipt, with none to leaf to and nothing to recommend" {
  tab = open_tab("/?picks=oysters.garlic")
  expect tab.has_text(css("#findings"), "Nothing to recommend from 1 basket.")
  expect tab.is_visible("1 of 1") and tab.texts(css(".receipt h3"))[0].lower_ascii() == "harborside"
  expect tab.texts(css(".receipt .time, .receipt .total b")) == ["17:49", "$52.77"]
  for button in ["Previous receipt", "Next receipt", "Download plan"] {
    expect tab.is_disabled(button)
  }
}
