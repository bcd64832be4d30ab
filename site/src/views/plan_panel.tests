// Adding, changing, costing and removing promotions. "Run anyway" is in run_anyway.tests, and where
// the controls are is in plan_layout.tests.
import test_tabs { BrowserTab, css, open_tab, role }
import ../by_hand { cents_in }
import ../rules/catalog { Product }
import ./plan_helpers { add, everywhere, evidence, figures, names, store_box, stores_of }

with test_tabs

fn open_with_two_pairs() -> BrowserTab {
  tab = open_tab("/")
  add(tab, "Wine + Cheese")
  add(tab, "Wine + Pasta")
  tab
}

test "the empty plan says how to start, and a pair that's added is costed, once, until Back" {
  tab = open_tab("/")
  expect tab.has_text(css("#plan"), "No promotions yet. With nothing picked, add a pair")
  add(tab, "Wine + Cheese")
  expect evidence(tab, 1) == ["Running", "2.0× lift", "519 baskets"]
  expect figures(tab) == ["$908.25", "$908.25", "519 baskets"]
  expect tab.is_focused("In plan: Wine + Cheese")
  tab.press("enter")
  expect names(tab) == ["Wine + Cheese"] and tab.count(css(".toast")) == 0
  tab.back()
  expect names(tab).is_empty() and tab.is_visible("Add to plan: Wine + Cheese")
}

test "a promotion goes on hold with new receipts, and runs again after Back" {
  tab = open_tab("/?plan=milk-cake-10-all_day-{everywhere}")
  expect evidence(tab, 1) == ["Running", "1.3× lift", "84 baskets"]
  expect figures(tab) == ["$144.48", "$144.48", "84 baskets"]
  tab.click("New receipts")
  expect evidence(tab, 1) == ["On hold", "Could be chance", "62 baskets"]
  expect figures(tab) == ["$0.00", "$0.00", "0 baskets"]
  tab.back()
  expect evidence(tab, 1) == ["Running", "1.3× lift", "84 baskets"]
}

test "a promotion's evidence follows Lift against, and picks change nothing" {
  set_time_limit(120s)
  tab = open_tab("/?plan=soap-milk-10-all_day-{everywhere}")
  expect evidence(tab, 1)[0] == "On hold"
  tab.type("Lift against", "All baskets")
  all = by_hand.receipts()
  seen = by_hand.together(:soap, :milk, all)
  lift = by_hand.lift_among(:soap, :milk, all, :everything).to_fixed(1)
  for control in ["Soap", "Soap, required", "Dairy", "Clear picks"] {
    tab.click(control)
    expect evidence(tab, 1) == ["Running", "{lift}× lift", "{seen} baskets"]
    expect figures(tab)[0] == "${Usd.units(seen * (25 + 22))}"
  }
}

test "a thirteenth is refused with a message, and goes last once the first is removed" {
  set_time_limit(120s)
  tab = open_tab("/")
  tab.type("Rows per page", "25")
  listed = tab.texts(css("#pairs .name"))
  for pair in listed[..12] { add(tab, pair) }
  full = tab.address()
  add(tab, listed[12])
  expect tab.is_visible("A plan can have 12 promotions. Remove one to add another.")
  expect names(tab) == listed[..12] and tab.address() == full
  tab.click("Remove Wine + Cheese from the plan")
  add(tab, listed[12])
  expect names(tab) == listed[1..13]
}

test "adding a pair leaves the table on its page" {
  tab = open_tab("/")
  tab.click(role(:button, "Next page"))
  listed = tab.texts(css("#pairs .name"))
  add(tab, listed[3])
  expect names(tab) == [copy listed[3]] and tab.texts(css("#pairs .name")) == listed
}

test "the bar's button goes to the plan, whatever is picked" {
  set_time_limit(120s)
  tab = open_tab("/?plan=wine-cheese-10-all_day-campus&picks={each("", "pasta", "milk.-dairy")}")
  tab.resize(390, 700)
  tab.press_in("Plan, 1 promotion", "enter")
  (bar, heading) = (tab.bounding_box(css(".pick-bar")), tab.bounding_box(css("#plan h2")))
  expect tab.is_focused(css("#plan")) and bar.y + bar.height <= heading.y < 600.0
}

test "a promotion starts at 10%, everywhere and all day, and Back undoes a new discount" {
  tab = open_tab("/")
  add(tab, "Wine + Cheese")
  expect stores_of(tab, 1) == Store.all and tab.value("Time for Wine + Cheese") == "all_day"
  tab.type("Discount on Wine + Cheese", "50% off")
  expect figures(tab) == ["$4,541.25", "$4,541.25", "519 baskets"]
  tab.back()
  expect tab.value("Discount on Wine + Cheese") == "10"
  expect figures(tab) == ["$908.25", "$908.25", "519 baskets"]
}

test "promotions that share baskets discount wine once, and excluding drinks changes nothing" {
  tab = open_with_two_pairs()
  expect evidence(tab, 2)[2] == "340 baskets"
  expect figures(tab) == ["$908.25", "$273.80", "$1,182.05", "699 baskets"]
  tab.type("Discount on Wine + Pasta", "25% off")
  for control in ["Drinks", "Drinks, required", "Drinks, excluded"] {
    expect figures(tab) == ["$716.25", "$1,162.80", "$1,879.05", "699 baskets"]
    tab.click(control)
  }
}

test "a promotion keeps to its stores and time, and a copied address shows the same" {
  tab = open_with_two_pairs()
  tab.type("Discount on Wine + Pasta", "25% off")
  for store in [Store.high_street, :retail_park, :harborside] { tab.click(store_box(2, store)) }
  tab.type("Time for Wine + Pasta", "Evening")
  for it in [tab, open_tab(tab.address(), browser: "another")] {
    expect names(it) == ["Wine + Cheese", "Wine + Pasta"]
    expect stores_of(it, 2) == [:station, :campus]
      and it.value("Time for Wine + Pasta") == "evening"
    expect evidence(it, 2) == ["Running", "1.8× lift", "92 baskets"]
    expect figures(it) == ["$860.25", "$314.64", "$1,174.89", "571 baskets"]
  }
}

test "a promotion that could be chance in the morning is on hold, and keeps its settings" {
  tab = open_with_two_pairs()
  tab.type("Discount on Wine + Pasta", "25% off")
  tab.type("Time for Wine + Pasta", "Morning")
  expect evidence(tab, 2) == ["On hold", "Could be chance", "35 baskets"]
  expect figures(tab) == ["$908.25", "$0.00", "$908.25", "519 baskets"]
  expect tab.value("Discount on Wine + Pasta") == "25" and stores_of(tab, 2) == Store.all
}

test "each time of day has its own evidence and cost, and their baskets add up to all day's" {
  set_time_limit(120s)
  tab = open_tab("/")
  add(tab, "Wine + Cheese")
  tab.type("Time for Wine + Cheese", "Morning")
  expect evidence(tab, 1) == ["On hold", "Could be chance", "60 baskets"]
  expect figures(tab) == ["$0.00", "$0.00", "0 baskets"]
  tab.type("Time for Wine + Cheese", "Afternoon")
  expect evidence(tab, 1) == ["Running", "1.5× lift", "175 baskets"]
  expect figures(tab) == ["$306.25", "$306.25", "175 baskets"]
  tab.type("Time for Wine + Cheese", "Evening")
  expect evidence(tab, 1) == ["Running", "2.2× lift", "284 baskets"]
  expect figures(tab) == ["$497.00", "$497.00", "284 baskets"]
  tab.type("Time for Wine + Cheese", "All day")
  expect evidence(tab, 1)[2] == "{60 + 175 + 284} baskets"
}

test "a pair that could be chance one way round, and is less often the other, could be chance" {
  set_time_limit(120s)
  tab = open_tab("/?picks=cheese")
  expect (tab.attribute(css("#planet-coffee"), "aria-label") else "").ends_with("Less often.")
  tab.visit("/?picks=coffee")
  expect (tab.attribute(css("#planet-cheese"), "aria-label") else "").ends_with("Could be chance.")
  for pair in ["cheese-coffee", "coffee-cheese"] {
    tab.visit("/?plan={pair}-10-all_day-{everywhere}")
    expect evidence(tab, 1) == ["On hold", "Could be chance", "252 baskets"]
  }
}

test "a promotion with too few baskets is on hold, and its last store can't be taken away" {
  tab = open_tab("/?plan=candles-champagne-10-all_day-station")
  expect evidence(tab, 1) == ["On hold", "Too few to tell", "7 baskets"]
  expect figures(tab) == ["$0.00", "$0.00", "0 baskets"]
  tab.click(store_box(1, :station))
  expect stores_of(tab, 1) == [:station]
  expect tab.has_text(css(".toast"), "A promotion needs a store.")
  tab.click(store_box(1, :retail_park))
  tab.click(store_box(1, :station))
  expect evidence(tab, 1) == ["Running", "10.0× lift", "20 baskets"]
  expect figures(tab) == ["$74.00", "$74.00", "20 baskets"]
}

test "Download plan saves a heading, and a line for each promotion with its stores in one field" {
  tab = open_tab("/?plan=wine-cheese-10-all_day-{everywhere}.wine-pasta-25-evening-station-campus")
  tab.click("Download plan")
  expect tab.downloads().map(file => copy file.name) == ["plan.csv"]
  expect tab.downloads()[0].text().lines() == [
    "First product,Second product,Stores,Time,Discount (%),Status,Lift,Baskets,Cost ($)",
    `Wine,Cheese,"High Street, Station, Campus, Retail Park, Harborside",All day,10,Running,2.0,519,860.25`,
    `Wine,Pasta,"Station, Campus",Evening,25,Running,1.8,92,314.64`,
  ]
}

test "the keyboard can add, change and remove a promotion, and keeps its place" {
  set_time_limit(120s)
  tab = open_tab("/")
  tab.resize(390, 700)
  tab.press_in("Add to plan: Wine + Cheese", "enter")
  tab.press("tab")
  tab.press("space")
  expect names(tab) == ["Wine + Cheese", "Wipes + Diapers"]

  tab.press_in("Plan, 2 promotions", "enter")
  for key in ["tab", "tab", "tab", "down"] { tab.press(key) }
  expect tab.is_focused("Discount on Wine + Cheese") and figures(tab)[0] == "$1,359.78"
  for key in ["tab", "tab", "space"] { tab.press(key) }
  expect tab.is_focused(store_box(1, :high_street)) and stores_of(tab, 1) == Store.all[1..]
  tab.press_in("Remove Wine + Cheese from the plan", "enter")
  expect names(tab) == ["Wipes + Diapers"] and tab.is_focused(css("#plan"))
}

test "a double click on Remove doesn't also remove the promotion that takes its place" {
  set_time_limit(120s)
  tab = open_with_two_pairs()
  tab.double_click("Remove Wine + Cheese from the plan")
  expect names(tab) == ["Wine + Pasta"]
}

test "a full plan's costs add up to the cent, and a basket counts once in its reach" {
  set_time_limit(120s)
  others = [Product.cheese, :pasta, :olives, :baguette, :marinara, :garlic]
  pairs = others.map(it => (Product.wine, it)) + [
    (Product.pasta, Product.marinara),
    (:pasta, :cheese),
    (:pasta, :garlic),
    (:cheese, :marinara),
    (:cheese, :olives),
    (:cheese, :baguette),
  ]
  written = pairs.map(((one, other)) => "{one.name}-{other.name}-35-all_day-{everywhere}")
  tab = open_tab("/?plan={written.join(".")}")
  tab.type("Discount on Pasta + Cheese", "45% off")
  expect tab.texts(css("#plan .state")) == List.filled(12, "Running")
  reach = by_hand.receipts()
    .count(it => pairs.any(((one, other)) => it.products.has(one) and it.products.has(other)))
  shown = figures(tab)
  expect shown[..12].sum(it => cents_in(it)) == cents_in(shown[12])
  expect shown[13] == "{reach.with_commas()} baskets"
}
