import test_tabs { BrowserTab, css, open_tab }
import ../by_hand { lift_text, lift_with, percent_in, receipts_with }

with test_tabs

fn place_of(tab: BrowserTab, product: Product) -> (F64, F64) {
  style = tab.attribute(css("#planet-{product.name}"), "style")
  (percent_in(style, "left"), percent_in(style, "top"))
}

test "a thread runs between its pair, as thick as their lift, and a rare pair has none" {
  tab = open_tab("/")
  (pasta, marinara) = (place_of(tab, :pasta), place_of(tab, :marinara))
  path = tab.attribute(css("#thread-pasta-marinara"), "d") else ""
  expect path.starts_with("M {pasta.0} {pasta.1} ") and path.ends_with(" {marinara.0} {marinara.1}")
  lift = lift_with(:pasta, :marinara)
  expect tab.attribute(css("#thread-pasta-marinara"), "stroke-width")
    == "{(lift / 10.0).round_to(2)}"
  expect tab.count(css(".thread[id*=oysters]")) == 0
}

test "a strong pair has its thread, even if only one of its products recommends the other" {
  tab = open_tab("/?batch=38&compare=setting&picks=ice_cream")
  expect not tab.texts(css(".tile.recommended .name")).has("Champagne")
  tab.visit("/?batch=38&compare=setting&picks=champagne")
  expect tab.texts(css(".tile.recommended .name")).has("Ice cream")
  tab.click("Clear picks")
  expect tab.count(css(".thread[id*=champagne][id*=ice_cream]")) == 1
}

test "a click pulls companions in, to the rings that their lifts lie between" {
  lift = lift_with(:pasta, :marinara)
  tab = open_tab("/")
  tab.click("See what sells with Pasta")
  expect tab.texts(css(".hub span")) == ["🍝"] and tab.count(css(".planet")) == 47
  expect tab.texts(css(".planet.recommended span")) == ["🧄", "🧀", "🥩", "🥫", "🍷"]
  expect tab.texts(css("#planet-marinara b")) == [lift_text(:pasta, :marinara)]
  seen = receipts_with([:pasta, :marinara]).size
  expect tab.is_visible("Marinara: {lift.to_fixed(1)}×, in {seen} baskets. Recommended.")
  (x, y) = place_of(tab, :marinara)
  expect ((x - 50.0).hypot(y - 50.0) - (40.0 - 7.0 * lift.log2())).abs() < 0.01
  expect tab.attribute(css(".ring.usual"), "r") == "40"
}

test "pointing at a product fades the other threads, but not after it's been picked and cleared" {
  tab = open_tab("/")
  tab.hover("See what sells with Pasta")
  expect tab.count(css(".thread:not(.faded)")) == tab.count(css(".thread[id*=pasta]"))
  tab.click("See what sells with Pasta")
  tab.click("Clear picks")
  expect tab.count(css(".thread:not(.faded)")) == 70
}

test "only an excluded pick is struck out in the middle" {
  expect open_tab("/?picks=pasta.-wine").texts(css(".hub .struck")) == ["🍷"]
}
