// What the page says of a link that it can't use in full.
import test_tabs { BrowserTab, css, open_tab, wait }

with test_tabs

const two_promotions = "wine-cheese-10-all_day-station.wine-pasta-10-all_day-harborside-anyway"

fn warnings(tab: BrowserTab) -> List<Text> { tab.texts(css(".toast[data-kind=warning] > span")) }

fn totals(tab: BrowserTab) -> List<Text> { tab.texts(css(".plan-cost, .reach")) }

test "a link that gains a bracket says that a promotion wasn't used, and goes on saying so" {
  tab = open_tab("/?plan={two_promotions})")
  expect tab.texts(css("#plan .name")) == ["Wine + Cheese"]
  expect totals(tab) == ["$199.50", "114 baskets"]
  expect warnings(tab) == ["In this link, 1 promotion wasn't used."]
  wait(1m)
  expect warnings(tab) == ["In this link, 1 promotion wasn't used."]
}

test "a whole link gets no message, even with a final dot" {
  tab = open_tab("/?plan={two_promotions}{each("", ".")}")
  expect totals(tab) == ["$265.26", "162 baskets"] and warnings(tab).is_empty()
}

test "a link says which of its picks and settings weren't used" {
  (query, baskets, said) = each(
    ("picks=wine.cheese.pasta.-soap.-beer.-diapers.-lemons", "132", "1 pick wasn't used"),
    ("picks=wine.chees&batch=2)", "1,162", "1 pick wasn't used and the receipts couldn't be read"),
    ("picks=wine&compare=setting)", "1,162", "“Lift against” couldn't be read"),
  )
  tab = open_tab("/?{query}")
  expect tab.texts(css(".matching strong")) == [baskets]
  expect warnings(tab) == ["In this link, {said}."]
}

test "a parameter that isn't ours gets no message" {
  tab = open_tab("/?picks=wine&utm_source=mail")
  expect tab.texts(css(".matching strong")) == ["1,162"] and warnings(tab).is_empty()
}
