import test_tabs { css, open_tab }
import ../rules/catalog { Category }

with test_tabs

test "a pick can be flipped, removed or cleared, and Back undoes each" {
  tab = open_tab("/?picks=pasta.-drinks")
  expect tab.texts(css(".pick")) == ["with Pasta", "without Drinks"]
  tab.click("Require Drinks instead")
  tab.click("Remove: Pasta")
  expect tab.texts(css(".pick")) == ["with Drinks"]
  tab.click("Clear picks")
  expect tab.count(css(".pick")) == 0
  tab.back()
  tab.back()
  tab.reload()
  expect tab.texts(css(".pick")) == ["with Pasta", "with Drinks"]
}

const field = "Find a product or category"

test "typing finds a product, and adding it leaves an exclusion as it was" {
  tab = open_tab("/?picks=-drinks")
  tab.type(field, " AVO")
  tab.press("enter")
  expect tab.texts(css(".pick")) == ["without Drinks", "with Avocados"]
  expect tab.value(field) == ""
}

test "a search for something that isn't sold says so, and Enter adds nothing" {
  tab = open_tab("/")
  tab.type(field, "caviar")
  expect tab.is_visible("That isn't on the shelves.")
  tab.press("enter")
  expect tab.count(css(".pick")) == 0
}

test "a whole name comes before names that only contain it" {
  tab = open_tab("/")
  tab.type(field, "cola")
  tab.press("enter")
  expect tab.texts(css(".pick")) == ["with Cola"]
}

test "typing a name that's already picked says so, and Enter adds nothing else" {
  name = each("Pasta", "Cola")
  tab = open_tab("/?picks=pasta.-cola")
  tab.type(field, name)
  offered = tab.texts(css(".floating-panel"))
  tab.press("enter")
  expect tab.texts(css(".pick")) == ["with Pasta", "without Cola"]
  expect offered == ["You've already picked {name}."]
}

test "every name picks just what it names, however often it's typed, and is always on the shelves" {
  set_time_limit(120s)
  shelf = each(Category.all)
  tab = open_tab("/")
  for topic in [Topic.category(shelf)] + shelf.products().map(it => Topic.product(it)) {
    for _ in 0..2 {
      tab.type(field, topic.label().lower_ascii())
      tab.press("enter")
      expect tab.texts(css(".pick")) == ["with {topic.label()}"]
    }

    tab.type(field, topic.label().first_bytes(4))
    expect not tab.is_visible("That isn't on the shelves.")
    tab.click("Clear picks")
  }
}
