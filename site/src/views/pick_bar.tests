import test_tabs { css, open_tab }

with test_tabs

test "a pick can be flipped, removed or cleared, and Back undoes each" {
  tab = open_tab("/?picks=pasta.-drinks")
  expect tab.texts(css(".flip")) == ["with Pasta", "without Drinks"]
  tab.click("Require Drinks instead")
  tab.click("Remove Pasta")
  expect tab.texts(css(".flip")) == ["with Drinks"]
  tab.click("Clear picks")
  expect tab.count(css(".flip")) == 0
  tab.back()
  tab.back()
  tab.reload()
  expect tab.texts(css(".flip")) == ["with Pasta", "with Drinks"]
}
