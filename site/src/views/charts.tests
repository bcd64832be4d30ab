import test_tabs { BoundingBox, BrowserTab, css, open_blank_tab, open_tab, role, wait }
import ../by_hand { percent_in, receipts, receipts_with, share }
import ../rules/basket { Basket, Hour }

with test_tabs

// Reads back the words and both lengths of each bar, with Croissants required.
fn check_chart(tab: BrowserTab, id: Str, side: Str, names: [Text], bar_of: fn(Basket) -> Int) {
  (these, all) = (receipts_with([:croissants]), receipts())
  counts = List.filled_by(names.size, at => these.count(it => bar_of(it) == at))
  usual = List.filled_by(names.size, at => all.count(it => bar_of(it) == at))
  longest = max(F64(counts.max() else 0) / F64(these.size), F64(usual.max() else 0) / 8000.0)
  expect tab.count(css("#{id} .bar")) == names.size

  // Each row has its share written beside it, but only the tallest column does.
  written: List<Int> = if side == "width" { counts } else { [counts.max() else 0] }
  expect tab.texts(css("#{id} .share, #{id} .peak")) == written.map(it => share(it, these.size))

  for at, name in names {
    bar = "#{id} .bar:nth-child({at + 1})"
    shares = "{share(counts[at], these.size)} of these and {share(usual[at], 8000)} overall"
    expect tab.attribute(css(bar), "aria-label") == "{name}: {counts[at]} baskets, {shares}"
    length = percent_in(tab.attribute(css("{bar} .fill"), "style"), side)
    expect (length - 100.0 * F64(counts[at]) / F64(these.size) / longest).abs() < 0.06
    usual_length = percent_in(tab.attribute(css("{bar} .usual"), "style"), side)
    expect (usual_length - F64(usual[at]) / 80.0 / longest).abs() < 0.06
  }
}

fn open_croissants() -> BrowserTab {
  tab = open_tab("/")
  tab.click("Croissants")
  tab
}

test "the chart of sizes and its averages follow the picks" {
  tab = open_croissants()
  var names = List.filled_by(15, at => "{at + 1} products")
  (names[0], names[14]) = ("1 product", "15 or more products")
  check_chart(tab, "sizes", "height", names, it => min(it.products.size, 15) - 1)

  these = receipts_with([:croissants])
  lines = these.flat_map(it => it.products)
  size = F64(lines.size) / F64(these.size)
  dollars = F64(lines.sum(it => it.price.units)) / F64(100 * these.size)
  expect tab.texts(css("#sizes .note"))
    == ["{size.to_fixed(1)} products and ${dollars.to_fixed(2)} on average"]
}

test "the chart of hours shows that croissants sell in the morning" {
  tab = open_croissants()
  names = List.filled_by(15, at => "{hour_text(at + 7)} to {hour_text(at + 8)}")
  check_chart(tab, "hours", "height", names, it => it.hour - 7)
  expect tab.texts(css("#hours .note")) == ["Busiest from 8 am to 9 am"]
}

test "no hour is called the busiest if others are as busy" {
  these = receipts_with([:oysters, :champagne])
  expect these.map(it => Int(it.hour)).sorted() == [15, 15, 16, 17, 17, 19, 19, 20]
  expect open_tab("/?picks=oysters.champagne").texts(css("#hours .note"))
    == ["3 hours tie for busiest"]
}

test "an hour is named if, and only if, it has more baskets than every other" (hours: List<Hour>) {
  words = busiest_hour(Profile.of(hours.map(hour => Basket(:campus, hour, 0))))
  for hour in 7..=21 {
    here = hours.count(it => it == hour)
    is_busiest =
      here > 0 and hours.all(other => other == hour or hours.count(it => it == other) < here)
    expect words.contains("{hour_text(hour)} to {hour_text(hour + 1)}") == is_busiest
  }
}

test "the chart of stores follows the picks" {
  names: List<Text> = ["High Street", "Station", "Campus", "Retail Park", "Harborside"]
  check_chart(open_croissants(), "stores", "width", names, it => Int(it.store))
}

test "the keyboard shows a bar's figures, as the pointer does" {
  singles = receipts().count(it => it.products.size == 1)
  tab = open_tab("/")
  tab.press_in("See what sells with Candles", "tab")
  wait(1s)
  expect tab.texts(role(:tooltip)) == [
    "1 product: {singles} baskets, {share(singles, 8000)} of these and {share(singles, 8000)} overall",
  ]
}

test "a bar's tooltip doesn't keep its old figures after Back" {
  set_time_limit(120s)
  tab = open_tab("/")
  tab.click("Wine")
  tab.click("Cheese")
  if each("keyboard", "pointer") == "keyboard" {
    tab.press_in(css("#stores .bar:first-child"), "tab")
  } else {
    tab.hover(css("#stores .bar:nth-child(2)"))
  }

  wait(1s)
  expect tab.texts(role(:tooltip)) == ["Station: 114 baskets, 22.0% of these and 17.6% overall"]
  tab.back()

  // With one pick the cards gain buttons, which moves High Street's bar under a resting pointer.
  current: List<Text> = [
    "Station: 259 baskets, 22.3% of these and 17.6% overall",
    "High Street: 229 baskets, 19.7% of these and 27.6% overall",
  ]
  for _ in 0..2 {
    expect tab.texts(role(:tooltip)).all(it => current.has(it))
    wait(10s)
  }
}

fn open_on_phone(address: Str, width: Int = 390) -> BrowserTab {
  tab = open_blank_tab()
  tab.add_touch_screen()
  tab.resize(width, 760)
  tab.visit(address)
  tab
}

test "a tap on a bar shows its figures until a tap elsewhere, and changes no pick" {
  set_time_limit(120s)
  tab = open_on_phone("/?picks=wine")
  tab.tap(css("#hours .bar:nth-child(5)"))
  wait(1m)
  expect tab.texts(role(:tooltip)) == ["11 am to noon: 59 baskets, 5.1% of these and 6.1% overall"]
  for _ in 0..2 {
    tab.tap(css("#hours .bar:nth-child(6)"))
    wait(1s)
    expect tab.texts(role(:tooltip)) == ["noon to 1 pm: 70 baskets, 6.0% of these and 6.6% overall"]
  }

  tab.tap(role(:heading, "Hour"))
  wait(1s)
  expect tab.count(role(:tooltip)) == 0 and tab.address() == "/?picks=wine"
}

test "every bar gives a finger what it gives a pointer, wholly on the screen" {
  set_time_limit(240s)
  width = each(320, 390)
  tab = open_on_phone("/?picks=wine", width: width)
  var tried = 0
  for chart in ["#sizes", "#hours", "#stores"] {
    for position in 1..=tab.count(css("{chart} .bar")) {
      bar = css("{chart} .bar:nth-child({position})")
      tab.tap(bar)
      expect tab.texts(role(:tooltip)) == [tab.attribute(bar, "data-tip") else ""]
      (tip, place) = (tab.bounding_box(role(:tooltip)), tab.bounding_box(bar))
      expect 0.0 <= tip.x and tip.x + tip.width <= F64(width)
      expect 0.0 <= tip.y and tip.y + tip.height <= 760.0
      expect tip.overlaps(BoundingBox { ..place, y: place.y - 10.0, height: place.height + 20.0 })
      tried += 1
    }
  }

  expect tried == tab.count(css(".charts [data-tip]")) and tab.address() == "/?picks=wine"
}

test "a swipe that starts on a chart scrolls the page, and neither opens nor closes a tooltip" {
  set_time_limit(120s)
  tab = open_on_phone("/?picks=wine")
  chart = each("#sizes", "#hours", "#stores")
  tab.scroll_by(css("h1"), 0.0, tab.bounding_box(css(chart)).y - 400.0)
  bar = css("{chart} .bar:nth-child(2)")
  for open in 0..2 {
    before = tab.bounding_box(bar).y
    tab.finger_down(bar, 5.0, 5.0)
    tab.finger_move(bar, 5.0, -95.0)
    tab.finger_up()
    wait(1s)
    expect tab.bounding_box(bar).y < before - 50.0 and tab.count(role(:tooltip)) == open
    tab.tap(css("{chart} .bar:first-child"))
  }
}

test "a tapped tooltip fits at the foot of the screen, and gives way to a key or a mouse" {
  set_time_limit(120s)
  tab = open_tab("/?picks=wine")  // This device has a mouse too, as a phone doesn't.
  tab.resize(390, 760)
  (first, last) = (css("#stores .bar:first-child"), css("#stores .bar:last-child"))
  place = tab.bounding_box(last)
  tab.scroll_by(css("h1"), 0.0, place.y + place.height - 758.0)
  tab.tap(last)
  tip = tab.bounding_box(role(:tooltip))
  expect tab.bounding_box(last).y > 730.0 and tip.y + tip.height <= 760.0
  tab.press("shift+tab")
  wait(1s)
  expect tab.texts(role(:tooltip)) == ["Retail Park: 249 baskets, 21.4% of these and 22.3% overall"]

  tab.tap(last)
  tab.hover(first)
  wait(1s)
  expect tab.texts(role(:tooltip)) == ["High Street: 229 baskets, 19.7% of these and 27.6% overall"]
}
