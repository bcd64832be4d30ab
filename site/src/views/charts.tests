import test_tabs { BrowserTab, css, open_tab }
import ../by_hand { percent_in, receipts, receipts_with, share }
import ../rules/basket { Basket, Hour }

with test_tabs

// Reads back the words and both lengths of each bar, with Croissants required.
fn check_chart(tab: BrowserTab, id: Str, side: Str, names: [Text], bar_of: fn(Basket) -> Int) {
  (these, all) = (receipts_with([:croissants]), receipts())
  counts = List.filled_by(names.size, at => these.count(it => bar_of(it) == at))
  usual = List.filled_by(names.size, at => all.count(it => bar_of(it) == at))
  longest = max(F64(counts.max() else 0) / F64(these.size), F64(usual.max() else 0) / 8000.0)
  expect tab.count(css("#{id} .bar")) == names.size

  // Each row has its share written beside it, but only the tallest column does.
  written: List<Int> = if side == "width" { counts } else { [counts.max() else 0] }
  expect tab.texts(css("#{id} .share, #{id} .peak")) == written.map(it => share(it, these.size))

  for at, name in names {
    bar = "#{id} .bar:nth-child({at + 1})"
    shares = "{share(counts[at], these.size)} of these and {share(usual[at], 8000)} overall"
    expect tab.attribute(css(bar), "aria-label") == "{name}: {counts[at]} baskets, {shares}"
    length = percent_in(tab.attribute(css("{bar} .fill"), "style"), side)
    expect (length - 100.0 * F64(counts[at]) / F64(these.size) / longest).abs() < 0.06
    usual_length = percent_in(tab.attribute(css("{bar} .usual"), "style"), side)
    expect (usual_length - F64(usual[at]) / 80.0 / longest).abs() < 0.06
  }
}

fn open_croissants() -> BrowserTab {
  tab = open_tab("/")
  tab.click("Croissants")
  tab
}

test "the chart of sizes and its averages follow the picks" {
  tab = open_croissants()
  var names = List.filled_by(15, at => "{at + 1} products")
  (names[0], names[14]) = ("1 product", "15 or more products")
  check_chart(tab, "sizes", "height", names, it => min(it.products.size, 15) - 1)

  these = receipts_with([:croissants])
  lines = these.flat_map(it => it.products)
  size = F64(lines.size) / F64(these.size)
  dollars = F64(lines.sum(it => it.price.units)) / F64(100 * these.size)
  expect tab.texts(css("#sizes .note"))
    == ["{size.to_fixed(1)} products and ${dollars.to_fixed(2)} on average"]
}

test "the chart of hours shows that croissants sell in the morning" {
  tab = open_croissants()
  names = List.filled_by(15, at => "{hour_text(at + 7)} to {hour_text(at + 8)}")
  check_chart(tab, "hours", "height", names, it => it.hour - 7)
  expect tab.texts(css("#hours .note")) == ["Busiest from 8 am to 9 am"]
}

test "no hour is called the busiest if others are as busy" {
  these = receipts_with([:oysters, :champagne])
  expect these.map(it => Int(it.hour)).sorted() == [15, 15, 16, 17, 17, 19, 19, 20]
  expect open_tab("/?picks=oysters.champagne").texts(css("#hours .note"))
    == ["3 hours tie for busiest"]
}

test "an hour is named if, and only if, it has more baskets than every other" (hours: List<Hour>) {
  words = busiest_hour(Profile.of(hours.map(hour => Basket(:campus, hour, 0))))
  for hour in 7..=21 {
    here = hours.count(it => it == hour)
    is_busiest =
      here > 0 and hours.all(other => other == hour or hours.count(it => it == other) < here)
    expect words.contains("{hour_text(hour)} to {hour_text(hour + 1)}") == is_busiest
  }
}

test "the chart of stores follows the picks" {
  names: List<Text> = ["High Street", "Station", "Campus", "Retail Park", "Harborside"]
  check_chart(open_croissants(), "stores", "width", names, it => Int(it.store))
}
