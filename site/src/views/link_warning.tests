import random
import test_tabs { BrowserTab, css, open_tab, role, wait }
import ../rules/catalog { Product }
import ./plan_helpers { figures, names }

with test_tabs

const two_promotions = "wine-cheese-10-all_day-station.wine-pasta-10-all_day-harborside-anyway"

fn warnings(tab: BrowserTab) -> List<Text> { tab.texts(css(".toast[data-kind=warning] > span")) }

test "a link that gains a bracket says that a promotion wasn't used, and goes on saying so" {
  tab = open_tab("/?plan={two_promotions})")
  expect names(tab) == ["Wine + Cheese"]
  expect figures(tab) == ["$199.50", "$199.50", "114 baskets"]
  expect warnings(tab) == ["In this link, 1 promotion wasn't used."]
  wait(1m)
  expect warnings(tab) == ["In this link, 1 promotion wasn't used."]
}

test "a whole link gets no message, even with a final dot" {
  tab = open_tab("/?plan={two_promotions}{each("", ".")}")
  expect figures(tab) == ["$199.50", "$65.76", "$265.26", "162 baskets"]
    and warnings(tab).is_empty()
}

test "a link says which of its picks and settings weren't used" {
  (query, baskets, said) = each(
    ("picks=wine.cheese.pasta.-soap.-beer.-diapers.-lemons", "132", "1 pick wasn't used"),
    ("picks=wine.chees&batch=2)", "1,162", "1 pick wasn't used, and the receipts couldn't be read"),
    ("picks=wine&compare=setting)", "1,162", "“Lift against” couldn't be read"),
  )
  tab = open_tab("/?{query}")
  expect tab.texts(css(".matching strong")) == [baskets]
  expect warnings(tab) == ["In this link, {said}."]
}

test "a parameter that isn't ours gets no message" {
  tab = open_tab("/?picks=wine&utm_source=mail")
  expect tab.texts(css(".matching strong")) == ["1,162"] and warnings(tab).is_empty()
}

test "a setting that's repeated gets a message only if it differs, and a pick always does" {
  (query, baskets, said) = each(
    ("picks=wine&batch=2&batch=2", "1,219", ""),
    ("picks=wine&batch=2&batch=3", "1,219", "In this link, the receipts couldn't be read."),
    ("picks=wine.wine.-wine", "6,838", "In this link, 2 picks weren't used."),
  )
  tab = open_tab("/?{query}")
  expect tab.texts(css(".matching strong")) == [baskets] and warnings(tab).join(" ") == said
}

test "the receipts after the last batch are batch 0, which gets no message" {
  tab = open_tab("/?picks=wine&batch=4294967295")
  tab.click("New receipts")
  expect tab.address() == "/?batch=0&picks=wine"
  expect tab.texts(css(".matching strong")) == ["1,211"] and warnings(tab).is_empty()
}

test "the message is in view on opening, and a screen reader gets it" {
  set_time_limit(120s)
  tab = open_tab("/?plan={two_promotions})&picks=chees&batch=x&compare=x#plan")
  (width, height) = each((320, 568), (1400, 900))
  tab.resize(width, height)
  tab.click("Plan, 1 promotion")
  tab.reload()
  box = tab.bounding_box(css(".toast"))
  expect 0.0 <= box.x and box.x + box.width <= F64(width)
  expect 0.0 <= box.y and box.y + box.height <= F64(height)
  expect warnings(tab).size == 1 and tab.texts(role(:alert)) == warnings(tab)
}

test "the message follows what's left in the address, and returns with Back" {
  set_time_limit(120s)
  tab = open_tab("/?plan={two_promotions})&picks=wine.chees.wine")
  tab.click("New receipts")
  expect warnings(tab) == ["In this link, 1 promotion and 2 picks weren't used."]
  tab.click("Milk")
  expect warnings(tab) == ["In this link, 1 promotion wasn't used."]
  tab.type("Discount on Wine + Cheese", "20% off")
  expect warnings(tab).is_empty() and tab.count(role(:alert)) == 0
  tab.back()
  expect warnings(tab) == ["In this link, 1 promotion wasn't used."]
}

test "a message that's dismissed stays away, unless there's more to say" {
  set_time_limit(120s)
  tab = open_tab("/?plan=tea-honey&picks=wine.chees&batch=2)")
  tab.click("New receipts")
  tab.click(css("[data-kind=warning] button", text: each("OK", "×")))
  tab.click("Milk")
  tab.back()
  expect warnings(tab).is_empty() and tab.count(role(:alert)) == 0
  tab.back()
  expect warnings(tab)
    == ["In this link, 1 promotion and 1 pick weren't used, and the receipts couldn't be read."]
}

test "no address that the page makes from a sound one gets the message" {
  set_time_limit(120s)
  tab = open_tab(
    "/?%70icks=wine.&picks=&batch=4294967295&compare=&plan={two_promotions}.&to=a%26b#c"
  )
  always(
    () => warnings(tab).is_empty(),
    () => {
      for control in ["New receipts", "Wine, required", "Dairy", "Clear picks", "Bread"] {
        tab.click(control)
      }

      tab.type("Lift against", "All baskets")
      tab.type("Time for Wine + Pasta", "Evening")
      tab.click("Remove Wine + Cheese from the plan")
      tab.run_random_steps(20)
    },
  )
}

type Name = picks | plan | batch | compare | utm_source
data Parameter { name: Name, parts: List<Text> }

fn parts_called(name: Name, link: [Parameter]) -> List<Text> {
  link.filter(it => it.name == name).flat_map(it => it.parts).filter(it => not it.is_empty())
}

// The number that the message has before this word, or 0 if it doesn't have the word.
fn number_before(word: Str, said: Str) -> Int {
  (start, some(_)) = said.cut_text(" {word}") else return 0
  (start.words().list().last() else "").to_int() else panic("the message gives no number")
}

// Whatever a link holds is either on the page or in the message, and never in both.
fn check_nothing_is_lost(link: [Parameter]) {
  tab = open_tab("/?{link.map(it => "{it.name.name}={it.parts.join(".")}").join("&")}")
  said = warnings(tab).join(" ")
  (picks, promotions) = (number_before("pick", said), number_before("promotion", said))
  expect tab.count(css(".pick")) + picks == parts_called(:picks, link).size
  expect tab.count(css(".promotion")) + promotions == parts_called(:plan, link).size

  first_batch = link.first_where(it => it.name == :batch).map(it => it.parts.join("."))
  batch = if first_batch == "2" { "2" } else { "1" }
  lost_batch = parts_called(:batch, link).any(it => it != batch)
  lost_comparison = parts_called(:compare, link).any(it => it != tab.value("Lift against"))
  expect said.contains("receipts") == lost_batch
  expect said.contains("Lift against") == lost_comparison
  expect said.is_empty() == (picks + promotions == 0 and not lost_batch and not lost_comparison)
}

// There are few words to choose from, so that they often repeat.
fn parameter_from(name: Name, choices: [u8]) -> Parameter {
  words: List<Text> = match name {
    :picks | :utm_source => ["wine", "-wine", "dairy", "-soap", "", "chees", "-", "%20", "%FF"]
    :plan => [
      "wine-pasta-10-all_day-station",
      "pasta-wine-25-evening-campus-anyway",
      "tea-honey-5-morning-campus",
      "tea-honey-5-morning-campus)",
      "tea-honey-12",
      "",
    ]
    :batch => ["1", "2", "", "2)", "-1", "4294967296"]
    :compare => ["size", "everything", "", "setting)", "Size"]
  }

  most = if name is :batch | :compare { 1 } else { 4 }
  Parameter { name, parts: choices.first_items(most).map(it => copy words[it % words.size]) }
}

// Each link takes a second or two to open, so this draws from a few seeds.
test "no link loses a promotion, pick or setting without saying so" {
  set_time_limit(120s)
  var dice = random.new(each(0..20))
  check_nothing_is_lost(List.filled_by(1 + dice.below(6), _ => {
    choices = List.filled_by(1 + dice.below(4), _ => u8(dice.below(256)))
    parameter_from(Name.all[dice.below(Name.all.size)], choices)
  }))
}

test "nothing is lost unsaid from a link that's over both limits, or gives each parameter twice" {
  set_time_limit(120s)
  products = Product.all[..14]
  link = [
    Parameter { name: :picks, parts: products.map(it => "-{it.name}") },
    Parameter { name: :plan, parts: products.map(it => "wine-{it.name}-5-morning-campus") },
    Parameter { name: :batch, parts: ["2"] },
    Parameter { name: :compare, parts: ["everything"] },
  ]
  check_nothing_is_lost(link)
  check_nothing_is_lost(link + Name.all.map(name => parameter_from(name, [0, 2])))
}
