// The rules are proved for whatever they're given. These test that every part of the page gives
// them the receipts and the comparison that the grocer has chosen.
import test_tabs { BrowserTab, css, open_tab }
import ./by_hand { expected_among, has_any, lift_among, named, share, together }
import ./rules/basket { Basket }

with test_tabs

// Reads back each card of the first screen, and its thread on the map.
fn check_pairs(tab: BrowserTab, all: [Basket], against: Comparison) {
  names = tab.texts(css(".find .name"))
  expect names.size == 5
  for at, name in names {
    (first, second) = name.cut_text(" + ")
    (one, other) = (named(first), named(second else ""))
    lift = lift_among(one, other, all, against)
    expect tab.texts(css(".find .lift"))[at] == "{lift.to_fixed(1)}×"
    expect tab.texts(css(".find .detail"))[at] == "Together in {together(one, other, all)} baskets"
    expect tab.attribute(css("#thread-{one.name}-{other.name}"), "stroke-width")
      == "{(lift / 10.0).round_to(2)}"
  }
}

// Reads back a figure from each part of the page, with Pasta required.
fn check_pasta(tab: BrowserTab, all: [Basket], against: Comparison) {
  lift = "{lift_among(:pasta, :marinara, all, against).to_fixed(1)}×"
  expect tab.texts(css(".find .lift"))[0] == lift
  expect tab.texts(css("#planet-marinara b")) == [lift]
  expect tab.texts(css("#ranking .lift"))[0] == lift
  expect tab.texts(css("#ranking .expected"))[0]
    .starts_with("{expected_among(:pasta, :marinara, all, against).to_fixed(1)} ")

  pasta = all.filter(it => it.products.has(:pasta))
  expect tab.texts(css("#shelf-marinara .count")) == ["{together(:pasta, :marinara, all)}"]
  expect tab.texts(css("#shelf-dairy .count"))
    == ["{pasta.count(it => has_any(it, :dairy))} baskets"]
  expect tab.texts(css(".overlap .count"))
    == [8000 - pasta.size, pasta.size].map(it => it.with_commas())
  expect tab.texts(css(".receipt .price")) == pasta[0].products.map(it => "{it.price}")

  (here, overall) = (pasta.count(it => it.store == :campus), all.count(it => it.store == :campus))
  expect tab.attribute(css("#stores .bar:nth-child(3)"), "aria-label")
    == "Campus: {here} baskets, {share(here, pasta.size)} of these and {share(overall, 8000)} overall"
}

// Changes each setting in turn, and then undoes the last change.
fn check_each_setting(tab: BrowserTab, check: fn(BrowserTab, [Basket], Comparison)) {
  (first, second) = (by_hand.receipts(), by_hand.receipts(batch: 2))
  tab.type("Lift against", "All baskets")
  check(tab, first, :everything)
  tab.type("Lift against", "Same size, store and time of day")
  check(tab, first, :setting)
  tab.click("New receipts")
  check(tab, second, :setting)
  tab.type("Lift against", "Baskets of the same size")
  check(tab, second, :size)
  tab.back()
  check(tab, second, :setting)
}

test "the first screen's pairs follow Lift against and New receipts" {
  set_time_limit(120s)
  check_each_setting(open_tab("/"), check_pairs)
}

test "everything that's shown for a pick follows Lift against and New receipts" {
  set_time_limit(120s)
  check_each_setting(open_tab("/?picks=pasta"), check_pasta)
}
