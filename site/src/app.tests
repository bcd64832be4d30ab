import test_tabs { BrowserTab, css, open_tab, role }
import ./views/plan_helpers { evidence, figures, pasta_switch }

with test_tabs

fn is_focus_below_picks(tab: BrowserTab) -> Bool {
  bar = tab.bounding_box(css(".pick-bar"))
  tab.bounding_box(css(":focus")).y >= bar.y + bar.height
}

test "README.md's example comes out as shown" {
  set_time_limit(120s)
  tab = open_tab("/")
  tab.click("Wine")
  expect tab.texts(css(".matching strong")) == ["1,162"]
  expect tab.texts(css(".companion:nth-child(4) :is(.lift, .name, .detail)"))
    == ["2.0×", "Cheese", "In 44.7%, usually 22.9%"]
  for product in ["Cheese", "Pasta"] {
    tab.click(css("#findings [aria-label='Add to plan: Wine + {product}']"))
  }

  tab.click("Plan, 2 promotions")
  expect tab.texts(css("#plan .state")) == ["Running", "Running"]
  expect figures(tab)[2..] == ["$1,182.05", "699 baskets"]
  tab.type("Discount on Wine + Pasta", "25% off")
  tab.type("Time for Wine + Pasta", "Morning")
  expect evidence(tab, 2) == ["On hold", "Could be chance", "35 baskets"]
  expect figures(tab)[2] == "$908.25"
  tab.click(pasta_switch)
  expect figures(tab)[1..] == ["$119.70", "$1,013.55", "542 baskets"]
  tab.click("Download plan")
  expect tab.downloads().size == 1
}

test "the page fits a phone with six picks, and a row's two buttons are apart" {
  tab = open_tab("/?picks=produce.dairy.bakery.drinks.-meat.soap")
  tab.resize(360, 740)
  expect not tab.overflows_horizontally(css("html"))
  buttons = tab.bounding_boxes(css(".pick-buttons button"))
  expect not buttons[0].overlaps(buttons[1])
}

test "a product stays under the finger when it's picked, ready for a second tap" {
  tab = open_tab("/?picks=pasta.wine")
  tab.resize(360, 740)
  before = tab.bounding_box(css("#shelf-garlic"))
  tab.click(css("#shelf-garlic"))
  expect tab.bounding_box(css("#shelf-garlic")) == before
}

test "in a narrow window, a shelf that gets the focus comes out from under the bar of picks" {
  tab = open_tab("/")
  tab.resize(800, 500)
  tab.scroll_by(css("h1"), 0.0, tab.bounding_box(css("#shelf-produce")).y - 40.0)
  tab.press_in("Plan, 0 promotions", "tab")
  expect tab.is_focused("Produce")
  expect is_focus_below_picks(tab)
}

// This measures every stop at three widths, which takes some minutes.
test "tabbing back up the whole page never leaves the focus under the bar of picks" {
  set_time_limit(10m)
  tab = open_tab("/?picks=pasta.-produce.-drinks.-snacks")
  tab.resize(each(390, 800, 1280), 500)
  tab.focus(role(:button, "Next page"))
  while not tab.is_focused(css("#shelf-produce")) {
    tab.press("shift+tab")
    expect is_focus_below_picks(tab)
  }
}

test "clicking and typing at random breaks nothing" {
  set_time_limit(120s)
  planned = "/?picks=wine&plan=wine-cheese-10-all_day-campus.wine-pasta-25-evening-station-campus"
  held = "/?plan=wine-pasta-10-all_day-harborside.candles-champagne-10-all_day-station-anyway"
  open_tab(each("/", "/?picks=oysters", "/?picks=milk.-dairy", planned, held)).run_random_steps(40)
}
