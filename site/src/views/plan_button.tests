import test_tabs { css, open_tab }
import ./plan_helpers { names }

with test_tabs

test "a pair in the plan is shown as such from its other product, and can't be added twice" {
  tab = open_tab("/")
  tab.click("Add to plan: Wine + Cheese")
  tab.click("Cheese")
  address = tab.address()
  for part in ["#findings", "#ranking"] {
    button = css("{part} [aria-label='In plan: Cheese + Wine']")
    expect tab.texts(button) == ["In plan"]
    tab.focus(button)
    tab.press("enter")
    expect names(tab) == ["Wine + Cheese"] and tab.address() == address
  }
}

test "every recommended companion can be added, even one with no card, and the pick stays" {
  tab = open_tab("/?picks=wine")
  expect tab.count(css("#findings .add-to-plan")) == 5
  expect tab.count(css("#ranking .add-to-plan")) == 8
  expect tab.count(css("#ranking tr:has(.recommended) .add-to-plan")) == 8
  tab.click("Add to plan: Wine + Lemons")
  tab.click(css("#findings .companion:first-child .add-to-plan"))
  expect names(tab) == ["Wine + Lemons", "Wine + Olives"]
  expect tab.texts(css(".pick")) == ["with Wine"]
}

test "companions of any other picks make no pair to add" {
  tab = open_tab("/?picks={each("wine.cheese", "wine.-tea", "-bread", "meat")}")
  expect tab.count(css(".find")) > 0 and tab.count(css(".add-to-plan")) == 0
}
