import test_tabs { BoundingBox, BrowserTab, css, open_blank_tab, open_tab, role, wait }
import ../by_hand { receipts, share }

with test_tabs

fn open_on_phone(address: Str, width: Int = 390) -> BrowserTab {
  tab = open_blank_tab()
  tab.add_touch_screen()
  tab.resize(width, 760)
  tab.visit(address)
  tab
}

fn open_tooltip(tab: BrowserTab, kind: Str, how: Str) {
  match how {
    "pointer" => tab.hover(css(kind))
    "finger" => tab.tap(css(kind))
    else => {
      tab.press_in(css(kind), "shift+tab")
      tab.press("tab")
    }
  }

  wait(1s)
}

test "Tab stops at everything that has a tooltip" {
  set_time_limit(120s)
  tab = open_tab("/?picks=pasta.-produce")
  var reached = 0
  tab.focus("Lift against")
  while not tab.is_focused(role(:button, "Next page")) {
    tab.press("tab")
    reached += tab.count(css("[data-tip]:focus"))
  }

  expect reached == tab.count(css("[data-tip]"))
}

test "the keyboard shows a bar's figures, as the pointer does" {
  singles = receipts().count(it => it.products.size == 1)
  tab = open_tab("/")
  tab.press_in("See what sells with Candles", "tab")
  wait(1s)
  expect tab.texts(role(:tooltip)) == [
    "1 product: {singles} baskets, {share(singles, 8000)} of these and {share(singles, 8000)} overall",
  ]
}

test "a bar's tooltip doesn't keep its old figures after Back" {
  set_time_limit(120s)
  tab = open_tab("/")
  tab.click("Wine")
  tab.click("Cheese")
  if each("keyboard", "pointer") == "keyboard" {
    tab.press_in(css("#stores .bar:first-child"), "tab")
  } else {
    tab.hover(css("#stores .bar:nth-child(2)"))
  }

  wait(1s)
  expect tab.texts(role(:tooltip)) == ["Station: 114 baskets, 22.0% of these and 17.6% overall"]
  tab.back()

  // With one pick the cards gain buttons, which moves High Street's bar under a resting pointer.
  current: List<Text> = [
    "Station: 259 baskets, 22.3% of these and 17.6% overall",
    "High Street: 229 baskets, 19.7% of these and 27.6% overall",
  ]
  for _ in 0..2 {
    expect tab.texts(role(:tooltip)).all(it => current.has(it))
    wait(10s)
  }
}

// Back and Forward change the page with no press or key, either of which would close a tooltip.
test "an open tooltip says just what its element does now, whatever changes and however it opened" {
  set_time_limit(240s)
  kind = each("#hours .bar:nth-child(5)", "#planet-garlic", ".flip")
  how = if kind.contains(".bar") {
    each("keyboard", "pointer", "finger")
  } else {
    each("keyboard", "pointer")
  }

  tab = open_tab("/?picks=wine")
  tab.click("New receipts")
  tab.type("Lift against", "All baskets")
  tab.click("Wine, required")
  for step in 0..6 {
    tab.hover(css("h1"))
    open_tooltip(tab, kind, how)
    expect tab.texts(role(:tooltip)) == [tab.attribute(css(kind), "data-tip") else ""]
    if step < 3 { tab.back() } else { tab.forward() }
    for _ in 0..2 {
      now = tab.attribute(css(kind), "data-tip") else ""
      expect tab.texts(role(:tooltip)).filter(it => it != now) == []
      wait(1s)
    }
  }
}

test "a tap on a bar shows its figures until a tap elsewhere, and changes no pick" {
  set_time_limit(120s)
  tab = open_on_phone("/?picks=wine")
  tab.tap(css("#hours .bar:nth-child(5)"))
  wait(1m)
  expect tab.texts(role(:tooltip)) == ["11 am to noon: 59 baskets, 5.1% of these and 6.1% overall"]
  for _ in 0..2 {
    tab.tap(css("#hours .bar:nth-child(6)"))
    wait(1s)
    expect tab.texts(role(:tooltip)) == ["noon to 1 pm: 70 baskets, 6.0% of these and 6.6% overall"]
  }

  tab.tap(role(:heading, "Hour"))
  wait(1s)
  expect tab.count(role(:tooltip)) == 0 and tab.address() == "/?picks=wine"
}

test "a bar that has none of these baskets can be tapped too" {
  set_time_limit(120s)
  tab = open_on_phone("/?picks=oysters.champagne")
  tab.tap(css("#sizes .bar:first-child"))
  expect tab.texts(role(:tooltip)) == ["1 product: 0 baskets, 0% of these and 4.5% overall"]
}

test "a tapped tooltip stays through a change of address that leaves the baskets as they were" {
  set_time_limit(120s)
  tab = open_on_phone("/?picks=wine")
  tab.tap("Add to plan: Wine + Lemons")
  tab.tap(css("#hours .bar:nth-child(5)"))
  tab.back()
  wait(1s)
  expect tab.address() == "/?picks=wine"
  expect tab.texts(role(:tooltip)) == ["11 am to noon: 59 baskets, 5.1% of these and 6.1% overall"]
}

test "every bar gives a finger what it gives a pointer, wholly on the screen" {
  set_time_limit(240s)
  width = each(320, 390)
  tab = open_on_phone("/?picks=wine", width: width)
  var tried = 0
  for chart in ["#sizes", "#hours", "#stores"] {
    for position in 1..=tab.count(css("{chart} .bar")) {
      bar = css("{chart} .bar:nth-child({position})")
      tab.tap(bar)
      expect tab.texts(role(:tooltip)) == [tab.attribute(bar, "data-tip") else ""]
      (tip, place) = (tab.bounding_box(role(:tooltip)), tab.bounding_box(bar))
      expect 0.0 <= tip.x and tip.x + tip.width <= F64(width)
      expect 0.0 <= tip.y and tip.y + tip.height <= 760.0
      expect tip.overlaps(BoundingBox { ..place, y: place.y - 10.0, height: place.height + 20.0 })
      tried += 1
    }
  }

  expect tried == tab.count(css(".charts [data-tip]")) and tab.address() == "/?picks=wine"
}

test "a swipe that starts on a chart scrolls the page, and neither opens nor closes a tooltip" {
  set_time_limit(120s)
  tab = open_on_phone("/?picks=wine")
  chart = each("#sizes", "#hours", "#stores")
  tab.scroll_by(css("h1"), 0.0, tab.bounding_box(css(chart)).y - 400.0)
  bar = css("{chart} .bar:nth-child(2)")
  for open in 0..2 {
    before = tab.bounding_box(bar).y
    tab.finger_down(bar, 5.0, 5.0)
    tab.finger_move(bar, 5.0, -95.0)
    tab.finger_up()
    wait(1s)
    expect tab.bounding_box(bar).y < before - 50.0 and tab.count(role(:tooltip)) == open
    tab.tap(css("{chart} .bar:first-child"))
  }
}

test "a tapped tooltip fits at the foot of the screen, and gives way to a key or a mouse" {
  set_time_limit(120s)
  tab = open_tab("/?picks=wine")  // This device has a mouse too, as a phone doesn't.
  tab.resize(390, 760)
  (first, last) = (css("#stores .bar:first-child"), css("#stores .bar:last-child"))
  place = tab.bounding_box(last)
  tab.scroll_by(css("h1"), 0.0, place.y + place.height - 758.0)
  tab.tap(last)
  tip = tab.bounding_box(role(:tooltip))
  expect tab.bounding_box(last).y > 730.0 and tip.y + tip.height <= 760.0
  tab.press("shift+tab")
  wait(1s)
  expect tab.texts(role(:tooltip)) == ["Retail Park: 249 baskets, 21.4% of these and 22.3% overall"]

  tab.tap(last)
  tab.hover(first)
  wait(1s)
  expect tab.texts(role(:tooltip)) == ["High Street: 229 baskets, 19.7% of these and 27.6% overall"]
}
