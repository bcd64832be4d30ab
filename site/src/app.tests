import test_tabs { css, open_tab, role }

with test_tabs

test "the page fits a phone with six picks, and a row's two buttons are apart" {
  tab = open_tab("/?picks=produce.dairy.bakery.drinks.-meat.soap")
  tab.resize(360, 740)
  expect not tab.overflows_horizontally(css("html"))
  buttons = tab.bounding_boxes(css(".pick-buttons button"))
  expect not buttons[0].overlaps(buttons[1])
}

test "a product stays under the finger when it's picked, ready for a second tap" {
  tab = open_tab("/?picks=pasta.wine")
  tab.resize(360, 740)
  before = tab.bounding_box(css("#shelf-garlic"))
  tab.click(css("#shelf-garlic"))
  expect tab.bounding_box(css("#shelf-garlic")) == before
}

test "Tab stops at everything that has a tooltip" {
  set_time_limit(120s)
  tab = open_tab("/?picks=pasta.-produce")
  var reached = 0
  tab.focus("Lift against")
  while not tab.is_focused(role(:button, "Next page")) {
    tab.press("tab")
    reached += tab.count(css("[data-tip]:focus"))
  }

  expect reached == tab.count(css("[data-tip]"))
}

test "clicking and typing at random breaks nothing" {
  set_time_limit(120s)
  open_tab(each("/", "/?picks=oysters", "/?picks=milk.-dairy")).run_random_steps(40)
}
