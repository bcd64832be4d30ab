import test_tabs { css, open_tab }
import ../by_hand { expected_with, lift_text, products_in, receipts_with, share }
import ../rules/catalog { Product }

with test_tabs

test "the first screen has five pairs with their counts and lifts, and a click picks one" {
  tab = open_tab("/")
  names = tab.texts(css(".find .name"))

  // The rarest errands make the strongest pairs.
  expect names == [
    "Candles + Champagne",
    "Champagne + Cake",
    "Cake + Candles",
    "Wipes + Diapers",
    "Buns + Charcoal",
  ]
  for at, name in names {
    (one, other) = products_in(name)
    expect tab.texts(css(".find .lift"))[at] == lift_text(one, other)
    expect tab.texts(css(".find .detail"))[at]
      == "Together in {receipts_with([one, other]).size} baskets"
  }

  tab.click(css(".find:first-child"))
  expect tab.texts(css(".pick")) == ["with Candles", "with Champagne"]
}

test "diapers sell with wipes, beer and coffee, and a click adds one" {
  diapers = receipts_with([:diapers]).size
  here = share(receipts_with([:diapers, :beer]).size, diapers)
  usually = 100.0 * expected_with(:diapers, :beer) / F64(diapers)
  tab = open_tab("/?picks=diapers")
  expect tab.texts(css(".find .name")) == ["Wipes", "Beer", "Coffee"]
  expect tab.texts(css(".find .lift"))[1] == lift_text(:diapers, :beer)
  expect tab.texts(css(".find .detail"))[1] == "In {here}, usually {usually.to_fixed(1)}%"
  tab.click(css(".companion:nth-child(2) .find"))
  expect tab.texts(css(".pick")) == ["with Diapers", "with Beer"]
}

test "a rare pair gets a reason in place of a card" {
  (lift, seen) = (lift_text(:champagne, :oysters), receipts_with([:champagne, :oysters]).size)
  tab = open_tab("/?picks=champagne")
  expect tab.texts(css(".withheld"))
    == ["🦪 Not recommended: Oysters, at {lift} but in only {seen} baskets."]
  expect tab.texts(css(".find .name")).has("Cake")
    and not tab.texts(css(".find .name")).has("Oysters")
  tab.click("Oysters")
  expect tab.has_text(css(".nothing"), "Nothing to recommend from {seen} baskets.")
}

test "picks that no basket matches say why" {
  tab = open_tab("/?picks=milk.-dairy")
  expect tab.is_visible("You've required Milk but excluded all of Dairy. Remove one of the two.")
  expect tab.texts(css(".matching")) == ["0 of 8,000 baskets (0%)"]
  tab.visit("/?picks=oysters.charcoal.diapers.cake")
  expect tab.has_text(css(".nothing"), "Nobody bought just this.")
  expect tab.texts(css("#overlaps .total b")) == ["8,000 baskets"]
}

test "a double click on a card doesn't also pick the card that takes its place" {
  (address, card) =
    each(("/", ".find:first-child"), ("/?picks=pasta", ".companion:first-child .find"))
  tab = open_tab(address)
  tab.double_click(css(card))
  expect tab.count(css(".pick")) == 2
}

test "beer is on three errands' lists, and the cards are the top five of its eight companions" {
  planted = [Product.buns, :sausages, :beef, :charcoal, :peanuts, :chips, :diapers, :wipes]
  lifts = planted.map(it => lift_text(:beer, it)).sorted().reversed()
  tab = open_tab("/?picks=beer")
  expect tab.texts(css("#findings h2")) == ["Best companions (top 5 of 8)"]
  expect tab.texts(css(".find .lift")) == lifts[..5]
}

test "soap is on no errand's list, and only seems to have companions against all baskets" {
  tab = open_tab("/?picks=soap")
  expect tab.count(css(".tile.recommended")) == 0
  tab.type("Lift against", "All baskets")
  expect tab.count(css(".tile.recommended")) > 20
}

test "with only exclusions picked, the cards aren't called companions" {
  (picks, heading) = each(
    ("-drinks", "More common in these baskets"),
    ("-produce.-drinks", "More common in these baskets"),
    ("diapers.-tea", "Best companions"),
  )
  tab = open_tab("/?picks={picks}")
  expect tab.texts(css("#findings h2")) == [heading] and tab.count(css(".find")) > 0
}
