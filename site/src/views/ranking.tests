import test_tabs { BrowserTab, css, open_tab, role }
import ../by_hand { expected_with, lift_text, receipts_with, share }

with test_tabs

// The first three rows' products, each with its number of these baskets.
fn top_counts(tab: BrowserTab) -> List<Text> {
  (products, seen) = (tab.texts(css("#ranking .product")), tab.texts(css("#ranking .seen")))
  List.filled_by(3, at => "{products[at]} {seen[at].cut(' ').0}")
}

test "the top row for pasta has marinara's figures" {
  (pasta, both) = (receipts_with([:pasta]).size, receipts_with([:pasta, :marinara]).size)
  expected = expected_with(:pasta, :marinara)
  tab = open_tab("/?picks=pasta")
  expect tab.texts(css("#ranking .product"))[0] == "🥫 Marinara"
  expect tab.texts(css("#ranking .lift"))[0] == lift_text(:pasta, :marinara)
  expect tab.texts(css("#ranking .seen"))[0] == "{both} ({share(both, pasta)})"
  expect tab.texts(css("#ranking .expected"))[0]
    == "{expected.to_fixed(1)} ({(100.0 * expected / F64(pasta)).to_fixed(1)}%)"
  expect tab.texts(css("#ranking .verdict"))[0] == "Recommended"

  lifts = tab.texts(css("#ranking .lift")).filter_map(text => text.replace("×", "").to_float())
  for at in 1..10 { expect lifts[at - 1] >= lifts[at] }
}

test "against all baskets, lift is the textbook ratio" {
  (pasta, marinara) = (receipts_with([:pasta]).size, receipts_with([:marinara]).size)
  lift = F64(receipts_with([:pasta, :marinara]).size * 8000) / F64(pasta * marinara)
  tab = open_tab("/")
  tab.type("Lift against", "All baskets")
  tab.click("Pasta")
  expect tab.texts(css("#ranking .lift"))[0] == "{lift.to_fixed(1)}×"
}

test "oysters have the highest lift with champagne, and too few sightings to be recommended" {
  expect receipts_with([:champagne, :oysters]).size is 1..=9
  tab = open_tab("/?picks=champagne")
  expect tab.texts(css("#ranking .product"))[0] == "🦪 Oysters"
  expect tab.texts(css("#ranking .verdict"))[0] == "Too few to tell"
}

test "a row's buttons add picks, and a new ranking starts at its first page" {
  tab = open_tab("/?picks=pasta")
  tab.click("Require Garlic")
  tab.click("Exclude Wine")
  expect tab.texts(css(".pick")) == ["with Pasta", "with Garlic", "without Wine"]
  tab.click(role(:button, "Next page"))
  expect not tab.is_visible("🥫 Marinara")
  tab.click("Remove: Wine")
  expect tab.is_visible("🥫 Marinara")
}

test "a new ranking keeps the order that was chosen, from its first page" {
  set_time_limit(120s)
  tab = open_tab("/?picks=pasta")
  tab.click(role(:button, "In these baskets"))
  expect top_counts(tab)[0] == "🦪 Oysters 0"
  tab.click(role(:button, "In these baskets"))
  expect top_counts(tab) == ["🥫 Marinara 572", "🧀 Cheese 472", "🧄 Garlic 404"]
  tab.click(role(:button, "Next page"))
  expect tab.is_visible("11–20 of 47")
  tab.click("Wine")
  expect top_counts(tab) == ["🥫 Marinara 213", "🧀 Cheese 160", "🧄 Garlic 151"]
}

test "a double click on a row's button doesn't also pick the row that takes its place" {
  tab = open_tab("/?picks=pasta")
  tab.double_click(each("Require Marinara", "Exclude Marinara"))
  expect tab.count(css(".pick")) == 2
}

test "a product that no comparable basket holds has a dash for its lift" {
  tab = open_tab("/?picks=oysters.lemons&compare=setting")
  for _ in 0..4 { tab.click(role(:button, "Next page")) }
  is_unexpected = tab.texts(css("#ranking .expected")).map(it => it == "0.000 (0%)")
  expect is_unexpected.has(true)
  expect tab.texts(css("#ranking .lift")).map(it => it == "–") == is_unexpected
}

test "a lift that's too slight isn't shown as the 1.2× that would be enough" {
  // Candles have 178 baskets for 146.9 expected, baguettes 480 for 402.4, and cereal 804 for 697.5.
  tab = open_tab("/?picks=dairy")
  expect tab.texts(css("#ranking .verdict"))[3..6] == ["Recommended", "Too slight", "Too slight"]
  expect tab.texts(css("#ranking .lift"))[3..6] == ["1.2×", "1.19×", "1.15×"]
}
