import test_tabs { css, open_tab, role }
import ../by_hand { receipts_with }

with test_tabs

test "new receipts keep the picks and the comparison, last through a reload, and go with Back" {
  in_new_receipts = receipts_with([:pasta], batch: 2).size.with_commas()
  tab = open_tab("/?picks=pasta&compare=setting")
  tab.click("New receipts")
  expect tab.texts(css(".matching strong")) == [in_new_receipts]
  tab.reload()
  expect tab.texts(css(".matching strong")) == [in_new_receipts]
  expect tab.value("Lift against") == "setting"
  expect tab.texts(css(".find .name"))[0] == "Marinara"
  tab.back()
  expect tab.texts(css(".matching strong")) == [receipts_with([:pasta]).size.with_commas()]
}

test "an address that's been mangled falls back to the defaults" {
  tab = open_tab("/?picks=pasta.caviar&compare=moon&batch=9223372036854775807")
  expect tab.texts(css(".matching strong")) == [receipts_with([:pasta]).size.with_commas()]
  expect tab.value("Lift against") == "size"
}

test "the explanation gives the limits that are applied" {
  tab = open_tab("/")
  tab.click("How it works")
  expect tab.has_text(
    role(:dialog),
    "at least 10 of your baskets, have a lift of at least 1.2×, and be 3 standard",
  )
  tab.click("Got it")
  expect tab.count(role(:dialog)) == 0
}

test "the explanation covers the plan, and can be read to its end on a phone" {
  set_time_limit(120s)
  tab = open_tab("/")
  tab.resize(360, 640)
  tab.click("How it works")
  for words in ["extra sales", "up to 12 promotions", "on hold", "Nothing is discounted twice"] {
    expect tab.has_text(role(:dialog), words)
  }

  expect tab.has_text(role(:dialog), "“Run anyway” to overrule a hold")
  expect tab.has_text(role(:dialog), "so long as at least 10 of those baskets")
  tab.click("Got it")
  expect tab.count(role(:dialog)) == 0
}
