import test_tabs { BrowserTab, css, open_tab, role, wait }

with test_tabs

test "the page fits a phone with six picks, and a row's two buttons are apart" {
  tab = open_tab("/?picks=produce.dairy.bakery.drinks.-meat.soap")
  tab.resize(360, 740)
  expect not tab.overflows_horizontally(css("html"))
  buttons = tab.bounding_boxes(css(".pick-buttons button"))
  expect not buttons[0].overlaps(buttons[1])
}

test "a product stays under the finger when it's picked, ready for a second tap" {
  tab = open_tab("/?picks=pasta.wine")
  tab.resize(360, 740)
  before = tab.bounding_box(css("#shelf-garlic"))
  tab.click(css("#shelf-garlic"))
  expect tab.bounding_box(css("#shelf-garlic")) == before
}

test "Tab stops at everything that has a tooltip" {
  set_time_limit(120s)
  tab = open_tab("/?picks=pasta.-produce")
  var reached = 0
  tab.focus("Lift against")
  while not tab.is_focused(role(:button, "Next page")) {
    tab.press("tab")
    reached += tab.count(css("[data-tip]:focus"))
  }

  expect reached == tab.count(css("[data-tip]"))
}

fn is_focus_below_picks(tab: BrowserTab) -> Bool {
  bar = tab.bounding_box(css(".pick-bar"))
  tab.bounding_box(css(":focus")).y >= bar.y + bar.height
}

test "in a narrow window, a shelf that gets the focus comes out from under the bar of picks" {
  tab = open_tab("/")
  tab.resize(800, 500)
  tab.scroll_by(css("h1"), 0.0, tab.bounding_box(css("#shelf-produce")).y - 40.0)
  tab.press_in("Plan, 0 promotions", "tab")
  expect tab.is_focused("Produce")
  expect is_focus_below_picks(tab)
}

test "tabbing back up the whole page never leaves the focus under the bar of picks" {
  set_time_limit(240s)
  tab = open_tab("/?picks=pasta.-produce.-drinks.-snacks")
  tab.resize(each(390, 800, 1280), 500)
  tab.focus(role(:button, "Next page"))
  while not tab.is_focused(css("#shelf-produce")) {
    tab.press("shift+tab")
    expect is_focus_below_picks(tab)
  }
}

test "clicking and typing at random breaks nothing" {
  set_time_limit(120s)
  planned = "/?picks=wine&plan=wine-cheese-10-all_day-campus.wine-pasta-25-evening-station-campus"
  held = "/?plan=wine-pasta-10-all_day-harborside.candles-champagne-10-all_day-station-anyway"
  open_tab(each("/", "/?picks=oysters", "/?picks=milk.-dairy", planned, held)).run_random_steps(40)
}

fn open_tooltip(tab: BrowserTab, kind: Str, how: Str) {
  match how {
    "pointer" => tab.hover(css(kind))
    "finger" => tab.tap(css(kind))
    else => {
      tab.press_in(css(kind), "shift+tab")
      tab.press("tab")
    }
  }

  wait(1s)
}

// Back and Forward change the page with no press or key, either of which would close a tooltip.
test "an open tooltip says just what its element does now, whatever changes and however it opened" {
  set_time_limit(240s)
  kind = each("#hours .bar:nth-child(5)", "#planet-garlic", ".flip")
  how = if kind.contains(".bar") {
    each("keyboard", "pointer", "finger")
  } else {
    each("keyboard", "pointer")
  }

  tab = open_tab("/?picks=wine")
  tab.click("New receipts")
  tab.type("Lift against", "All baskets")
  tab.click("Wine, required")
  for step in 0..6 {
    tab.hover(css("h1"))
    open_tooltip(tab, kind, how)
    expect tab.texts(role(:tooltip)) == [tab.attribute(css(kind), "data-tip") else ""]
    if step < 3 { tab.back() } else { tab.forward() }
    for _ in 0..2 {
      now = tab.attribute(css(kind), "data-tip") else ""
      expect tab.texts(role(:tooltip)).filter(it => it != now) == []
      wait(1s)
    }
  }
}
