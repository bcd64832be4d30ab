// What the page says of a link that it can't use in full.
import test_tabs { BrowserTab, css, open_tab, wait }
import ./rules/catalog { Product }

with test_tabs

const two_promotions = "wine-cheese-10-all_day-station.wine-pasta-10-all_day-harborside-anyway"

fn warnings(tab: BrowserTab) -> List<Text> { tab.texts(css(".toast[data-kind=warning] > span")) }

fn totals(tab: BrowserTab) -> List<Text> { tab.texts(css(".plan-cost, .reach")) }

test "a link that gains a bracket says that a promotion wasn't used, and goes on saying so" {
  tab = open_tab("/?plan={two_promotions})")
  expect tab.texts(css("#plan .name")) == ["Wine + Cheese"]
  expect totals(tab) == ["$199.50", "114 baskets"]
  expect warnings(tab) == ["In this link, 1 promotion wasn't used."]
  wait(1m)
  expect warnings(tab) == ["In this link, 1 promotion wasn't used."]
}

test "a whole link gets no message, even with a final dot" {
  tab = open_tab("/?plan={two_promotions}{each("", ".")}")
  expect totals(tab) == ["$265.26", "162 baskets"] and warnings(tab).is_empty()
}

test "a link says which of its picks and settings weren't used" {
  (query, baskets, said) = each(
    ("picks=wine.cheese.pasta.-soap.-beer.-diapers.-lemons", "132", "1 pick wasn't used"),
    ("picks=wine.chees&batch=2)", "1,162", "1 pick wasn't used and the receipts couldn't be read"),
    ("picks=wine&compare=setting)", "1,162", "“Lift against” couldn't be read"),
  )
  tab = open_tab("/?{query}")
  expect tab.texts(css(".matching strong")) == [baskets]
  expect warnings(tab) == ["In this link, {said}."]
}

test "a parameter that isn't ours gets no message" {
  tab = open_tab("/?picks=wine&utm_source=mail")
  expect tab.texts(css(".matching strong")) == ["1,162"] and warnings(tab).is_empty()
}

type Name = picks | plan | batch | compare | utm_source
data Parameter { name: Name, parts: List<Text> }

fn parts_called(name: Name, link: [Parameter]) -> List<Text> {
  link.filter(it => it.name == name).flat_map(it => it.parts).filter(it => not it.is_empty())
}

// The number that the message has before this word, or 0 if it doesn't have the word.
fn number_before(word: Str, said: Str) -> Int {
  (start, some(_)) = said.cut_text(" {word}") else return 0
  (start.words().list().last() else "").to_int() else panic("the message gives no number")
}

// Whatever a link holds is either on the page or in the message, and never in both.
fn check_nothing_is_lost(link: [Parameter]) {
  tab = open_tab("/?{link.map(it => "{it.name.name}={it.parts.join(".")}").join("&")}")
  said = warnings(tab).join(" ")
  (picks, promotions) = (number_before("pick", said), number_before("promotion", said))
  expect tab.count(css(".pick")) + picks == parts_called(:picks, link).size
  expect tab.count(css(".promotion")) + promotions == parts_called(:plan, link).size

  first_batch = link.first_where(it => it.name == :batch).map(it => it.parts.join("."))
  batch = if first_batch == "2" { "2" } else { "1" }
  lost_batch = parts_called(:batch, link).any(it => it != batch)
  lost_comparison = parts_called(:compare, link).any(it => it != tab.value("Lift against"))
  expect said.contains("receipts") == lost_batch
  expect said.contains("Lift against") == lost_comparison
  expect said.is_empty() == (picks + promotions == 0 and not lost_batch and not lost_comparison)
}

// There are few words to choose from, so that they often repeat.
fn parameter_from(name: Name, choices: [u8]) -> Parameter {
  words: List<Text> = match name {
    :picks | :utm_source => ["wine", "-wine", "dairy", "-soap", "", "chees", "-", "%20", "%FF"]
    :plan => [
      "wine-pasta-10-all_day-station",
      "pasta-wine-25-evening-campus-anyway",
      "tea-honey-5-morning-campus",
      "tea-honey-5-morning-campus)",
      "tea-honey-12",
      "",
    ]
    :batch => ["1", "2", "", "2)", "-1", "4294967296"]
    :compare => ["size", "everything", "", "setting)", "Size"]
  }

  most = if name is :batch | :compare { 1 } else { 4 }
  Parameter { name, parts: choices.first_items(most).map(it => copy words[it % words.size]) }
}

test "no link loses a promotion, pick or setting without saying so" (
  drawn: List<(Name, List<u8>)>,
) {
  set_time_limit(240s)
  check_nothing_is_lost(
    drawn.first_items(6).map(((name, choices)) => parameter_from(name, choices))
  )
}

test "nor does one that's over both limits, or that gives each parameter twice" {
  set_time_limit(120s)
  products = Product.all[..14]
  link = [
    Parameter { name: :picks, parts: products.map(it => "-{it.name}") },
    Parameter { name: :plan, parts: products.map(it => "wine-{it.name}-5-morning-campus") },
    Parameter { name: :batch, parts: ["2"] },
    Parameter { name: :compare, parts: ["everything"] },
  ]
  check_nothing_is_lost(link)
  check_nothing_is_lost(link + Name.all.map(name => parameter_from(name, [0, 2])))
}
