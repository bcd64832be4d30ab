import test_tabs { BrowserTab, css, open_tab, role }
import ../by_hand { cents_in, expected_among, products_in, receipts, together }
import ../rules/pairs { recommended_pairs }

with test_tabs

// The rows of the page that's showing, each as its name and its four figures.
fn rows(tab: BrowserTab) -> List<List<Text>> {
  columns = ["name", "lift", "seen", "extra-baskets", "extra-sales"].map(
    name => tab.texts(css("#pairs .{name}"))
  )
  List.filled_by(columns[0].size, at => columns.map(column => copy column[at]))
}

test "the table starts with the highest extra sales and can be sorted, and the cards stay by lift" {
  tab = open_tab("/")
  expect tab.is_visible("1–10 of 110")
  expect rows(tab)[0] == ["Wine + Cheese", "2.0×", "519", "253", "$4,430"]
  expect rows(tab)[1] == ["Wipes + Diapers", "9.6×", "237", "212", "$3,285"]
  for _ in 0..2 { tab.click(role(:button, "Extra baskets")) }
  expect rows(tab)[0] == ["Pasta + Marinara", "4.4×", "572", "442", "$2,023"]
  expect tab.texts(css(".find .name"))[0] == "Candles + Champagne"
  tab.click("Pasta")
  expect tab.count(css("#pairs")) == 0
}

test "its pages have every recommended pair once, from the highest extra sales down" {
  set_time_limit(120s)
  tab = open_tab("/")
  var shown = rows(tab)
  for _ in 1..11 {
    tab.click(role(:button, "Next page"))
    shown += rows(tab)
  }

  expect shown.map(row => copy row[0]).sorted()
    == recommended_pairs(receipts(), :size).map(it => pair_name(it.first, it.second)).sorted()
  sales = shown.map(row => cents_in(row[4]))
  expect sales.size == 110 and sales == sales.sorted().reversed()
}

test "the figures follow New receipts and Lift against, from the first page again" {
  set_time_limit(120s)
  all = receipts(batch: 2)
  tab = open_tab("/")
  tab.click("New receipts")
  tab.click(role(:button, "Next page"))
  tab.type("Lift against", "Same size, store and time of day")
  expect tab.has_text(css("#pairs"), "1–10 of") and rows(tab).size == 10
  for row in rows(tab) {
    (one, other) = products_in(row[0])
    (seen, expected) = (together(one, other, all), expected_among(one, other, all, :setting))
    sales = (F64(seen) - expected) * F64(one.price.units + other.price.units) / 100.0
    expect row[1..] == [
      "{(F64(seen) / expected).to_fixed(1)}×",
      seen.with_commas(),
      (F64(seen) - expected).to_fixed(0),
      "${sales.to_fixed(0).with_commas()}",
    ]
  }
}
