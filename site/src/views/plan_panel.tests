import test_tabs { BrowserTab, css, open_tab, role }
import ../by_hand

with test_tabs

const everywhere = "high_street-station-campus-retail_park-harborside"

fn names(tab: BrowserTab) -> List<Text> { tab.texts(css("#plan .name")) }

fn add(tab: BrowserTab, pair: Str) { tab.click("Add to plan: {pair}") }

// Each promotion's cost, and then the plan's cost and its reach.
fn figures(tab: BrowserTab) -> List<Text> {
  tab.texts(css("#plan .amount")) + tab.texts(css(".plan-cost")) + tab.texts(css(".reach"))
}

// What's said of the promotion at this position, counting from 1.
fn evidence(tab: BrowserTab, position: Int) -> List<Text> {
  tab.texts(css(".promotion:nth-child({position}) .evidence > span"))
}

test "the empty plan says how to start, and a pair that's added is costed, once, until Back" {
  tab = open_tab("/")
  expect tab.has_text(css("#plan"), "No promotions yet. With nothing picked, add a pair")
  add(tab, "Wine + Cheese")
  expect evidence(tab, 1) == ["Running", "2.0× lift", "519 baskets"]
  expect figures(tab) == ["$908.25", "$908.25", "519 baskets"]
  expect tab.is_focused("In plan: Wine + Cheese")
  tab.press("enter")
  expect names(tab) == ["Wine + Cheese"] and tab.count(css(".toast")) == 0
  tab.back()
  expect names(tab).is_empty() and tab.is_visible("Add to plan: Wine + Cheese")
}

test "a promotion goes on hold with new receipts, and runs again after Back" {
  tab = open_tab("/?plan=milk-cake-10-all_day-{everywhere}")
  expect evidence(tab, 1) == ["Running", "1.3× lift", "84 baskets"]
  expect figures(tab) == ["$144.48", "$144.48", "84 baskets"]
  tab.click("New receipts")
  expect evidence(tab, 1) == ["On hold", "Could be chance", "62 baskets"]
  expect figures(tab) == ["$0.00", "$0.00", "0 baskets"]
  tab.back()
  expect evidence(tab, 1) == ["Running", "1.3× lift", "84 baskets"]
}

test "a promotion's evidence follows Lift against, and picks change nothing" {
  set_time_limit(120s)
  tab = open_tab("/?plan=soap-milk-10-all_day-{everywhere}")
  expect evidence(tab, 1)[0] == "On hold"
  tab.type("Lift against", "All baskets")
  all = by_hand.receipts()
  seen = by_hand.together(:soap, :milk, all)
  lift = by_hand.lift_among(:soap, :milk, all, :everything).to_fixed(1)
  for control in ["Soap", "Soap, required", "Dairy", "Clear picks"] {
    tab.click(control)
    expect evidence(tab, 1) == ["Running", "{lift}× lift", "{seen} baskets"]
    expect figures(tab)[0] == "${Usd.units(seen * (25 + 22))}"
  }
}

test "a thirteenth is refused with a message, and goes last once the first is removed" {
  set_time_limit(120s)
  tab = open_tab("/")
  tab.type("Rows per page", "25")
  listed = tab.texts(css("#pairs .name"))
  for pair in listed[..12] { add(tab, pair) }
  full = tab.address()
  add(tab, listed[12])
  expect tab.is_visible("A plan can have 12 promotions. Remove one to add another.")
  expect names(tab) == listed[..12] and tab.address() == full
  tab.click("Remove Wine + Cheese from the plan")
  add(tab, listed[12])
  expect names(tab) == listed[1..13]
}

test "adding a pair leaves the table on its page" {
  tab = open_tab("/")
  tab.click(role(:button, "Next page"))
  listed = tab.texts(css("#pairs .name"))
  add(tab, listed[3])
  expect names(tab) == [copy listed[3]] and tab.texts(css("#pairs .name")) == listed
}

test "the bar's button goes to the plan, whatever is picked" {
  set_time_limit(120s)
  tab = open_tab("/?plan=wine-cheese-10-all_day-campus&picks={each("", "pasta", "milk.-dairy")}")
  tab.resize(390, 700)
  tab.press_in("Plan, 1 promotion", "enter")
  (bar, heading) = (tab.bounding_box(css(".pick-bar")), tab.bounding_box(css("#plan h2")))
  expect tab.is_focused(css("#plan")) and bar.y + bar.height <= heading.y < 600.0
}
