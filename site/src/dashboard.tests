// The rules are proved for whatever they're given. These test that every part of the page gives
// them the receipts and the comparison that the grocer has chosen.
import test_tabs { BrowserTab, css, open_tab, role }
import ./by_hand { expected_among, has_any, lift_among, products_in, share, together }
import ./rules/basket { Basket }
import ./rules/companions { Verdict }
import ./views/wording { times }

with test_tabs

// Reads back each card of the first screen, and its thread on the map.
fn check_pairs(tab: BrowserTab, all: [Basket], against: Comparison) {
  names = tab.texts(css(".find .name"))
  expect names.size == 5
  for at, name in names {
    (one, other) = products_in(name)
    lift = lift_among(one, other, all, against)
    expect tab.texts(css(".find .lift"))[at] == "{lift.to_fixed(1)}×"
    expect tab.texts(css(".find .detail"))[at] == "Together in {together(one, other, all)} baskets"
    expect tab.attribute(css("#thread-{one.name}-{other.name}"), "stroke-width")
      == "{(lift / 10.0).round_to(2)}"
  }
}

// Reads back a figure from each part of the page, with Pasta required.
fn check_pasta(tab: BrowserTab, all: [Basket], against: Comparison) {
  lift = "{lift_among(:pasta, :marinara, all, against).to_fixed(1)}×"
  expect tab.texts(css(".find .lift"))[0] == lift
  expect tab.texts(css("#planet-marinara b")) == [lift]
  expect tab.texts(css("#ranking .lift"))[0] == lift
  expect tab.texts(css("#ranking .expected"))[0]
    .starts_with("{expected_among(:pasta, :marinara, all, against).to_fixed(1)} ")

  pasta = all.filter(it => it.products.has(:pasta))
  expect tab.texts(css("#shelf-marinara .count")) == ["{together(:pasta, :marinara, all)}"]
  expect tab.texts(css("#shelf-dairy .count"))
    == ["{pasta.count(it => has_any(it, :dairy))} baskets"]
  expect tab.texts(css(".overlap .count"))
    == [8000 - pasta.size, pasta.size].map(it => it.with_commas())
  expect tab.texts(css(".receipt .price")) == pasta[0].products.map(it => "{it.price}")

  (here, overall) = (pasta.count(it => it.store == :campus), all.count(it => it.store == :campus))
  expect tab.attribute(css("#stores .bar:nth-child(3)"), "aria-label")
    == "Campus: {here} baskets, {share(here, pasta.size)} of these and {share(overall, 8000)} overall"
}

// Changes each setting in turn, and then undoes the last change.
fn check_each_setting(tab: BrowserTab, check: fn(BrowserTab, [Basket], Comparison)) {
  (first, second) = (by_hand.receipts(), by_hand.receipts(batch: 2))
  tab.type("Lift against", "All baskets")
  check(tab, first, :everything)
  tab.type("Lift against", "Same size, store and time of day")
  check(tab, first, :setting)
  tab.click("New receipts")
  check(tab, second, :setting)
  tab.type("Lift against", "Baskets of the same size")
  check(tab, second, :size)
  tab.back()
  check(tab, second, :setting)
}

test "the first screen's pairs follow Lift against and New receipts" {
  set_time_limit(120s)
  check_each_setting(open_tab("/"), check_pairs)
}

test "everything that's shown for a pick follows Lift against and New receipts" {
  set_time_limit(120s)
  check_each_setting(open_tab("/?picks=pasta"), check_pasta)
}

test "New receipts gives others each time, and a pick keeps them and the comparison" {
  set_time_limit(120s)
  tab = open_tab("/?picks=tea&compare=everything")
  tab.click("New receipts")
  tab.click("New receipts")
  tab.click("Pasta")
  tab.click("Remove: Tea")
  check_pasta(tab, by_hand.receipts(batch: 3), :everything)
}

const verdict_words: List<Text> = [
  "Recommended", "Too slight", "Could be chance", "Too few to tell", "Less often",
]

fn check_map(tab: BrowserTab, ranking: [Companion]) {
  shelved = ranking.sorted_by(it => Int(it.product))
  expect tab.texts(css(".planet.recommended span"))
    == shelved.filter(it => it.verdict == :recommended).map(it => copy it.product.emoji)
  expect tab.texts(css(".planet.unproven span"))
    == shelved.filter(it => it.verdict == :too_few).map(it => copy it.product.emoji)
  for it in ranking {
    baskets = if it.seen == 1 { "1 basket" } else { "{it.seen.with_commas()} baskets" }
    words = if it.seen == 0 {
      "in none of these baskets"
    } else {
      "{times(it.lift)}, in {baskets}. {verdict_words[Int(it.verdict)]}"
    }

    expect tab.attribute(css("#planet-{it.product.name}"), "aria-label")
      == "{it.product.label}: {words}."
  }
}

// Reads every page of the table.
fn check_table(tab: BrowserTab, ranking: [Companion]) {
  for start in 0..ranking.size by 10 {
    if start > 0 { tab.click(role(:button, "Next page")) }
    rows = ranking[start..].first_items(10)
    expect tab.texts(css("#ranking .product"))
      == rows.map(it => "{it.product.emoji} {it.product.label}")
    expect tab.texts(css("#ranking .verdict")) == rows.map(it => verdict_words[Int(it.verdict)])
    expect tab.texts(css("#ranking .lift"))
      == rows.map(it => if it.expected == 0.0 { "–" } else { times(it.lift) })
  }
}

// The ranking is proved, so here it's the answer that each view has to show. Every case has a
// verdict that a view could mistake for a recommendation.
test "the cards, shelves, map, receipts and table recommend just what the ranking does" {
  set_time_limit(120s)
  (link, lookalike) = each(
    ("champagne", Verdict.too_few),
    ("oysters", Verdict.too_few),
    ("-bananas", Verdict.slight),
    ("milk", Verdict.less_often),
  )
  (all, picks) = (by_hand.receipts(), Link.read("/?picks={link}").picked)
  ranking = rank_companions(all, picks, :setting)
  expect ranking.any(it => it.verdict == lookalike)
  best = ranking.filter(it => it.verdict == :recommended).map(it => it.product)

  tab = open_tab("/?picks={link}&compare=setting")
  expect tab.texts(css(".find .name")) == best.first_items(5).map(it => copy it.label)
  expect tab.texts(css(".tile.recommended .name"))
    == Product.all.filter(it => best.has(it)).map(it => copy it.label)
  expect tab.texts(css(".receipt .companion .price"))
    == picks.narrow(all)[0].products.filter(it => best.has(it)).map(it => "{it.price}")
  check_map(tab, ranking)
  check_table(tab, ranking)
}
