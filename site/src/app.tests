import test_tabs { css, open_tab }

with test_tabs

test "the page fits a phone with six picks, and a row's two buttons are apart" {
  tab = open_tab("/?picks=produce.dairy.bakery.drinks.-meat.soap")
  tab.resize(360, 740)
  expect not tab.overflows_horizontally(css("html"))
  buttons = tab.bounding_boxes(css(".pick-buttons button"))
  expect not buttons[0].overlaps(buttons[1])
}

test "a product stays under the finger when it's picked, ready for a second tap" {
  tab = open_tab("/?picks=pasta.wine")
  tab.resize(360, 740)
  before = tab.bounding_box(css("#shelf-garlic"))
  tab.click(css("#shelf-garlic"))
  expect tab.bounding_box(css("#shelf-garlic")) == before
}

test "clicking and typing at random breaks nothing" {
  set_time_limit(120s)
  open_tab(each("/", "/?picks=oysters", "/?picks=milk.-dairy")).run_random_steps(40)
}
