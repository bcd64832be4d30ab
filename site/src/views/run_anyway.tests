// The switch that overrules a promotion's hold.
import test_tabs { BrowserTab, css, open_tab, role }
import ../by_hand { cents_in }
import ../rules/catalog { Product, Store }
import ./plan_helpers { add, everywhere, evidence, figures, pasta_switch, store_box }

with test_tabs

fn add_pasta_in_harborside(tab: BrowserTab) {
  add(tab, "Wine + Pasta")
  for store in Store.all[..4] { tab.click(store_box(1, store)) }
}

fn outside_the_plan(tab: BrowserTab) -> List<Text> {
  tab.texts(css(".masthead, .pick-bar, .floor > :not(main), main > :not(#plan)"))
}

test "a promotion on hold can be run anyway, at any discount, and Back undoes each step" {
  set_time_limit(120s)
  tab = open_tab("/")
  add_pasta_in_harborside(tab)
  expect evidence(tab, 1) == ["On hold", "Could be chance", "48 baskets"]
  expect figures(tab) == ["$0.00", "$0.00", "0 baskets"] and not tab.is_checked(pasta_switch)
  tab.click(pasta_switch)
  expect evidence(tab, 1) == ["Running anyway", "Could be chance", "48 baskets"]
  expect figures(tab) == ["$65.76", "$65.76", "48 baskets"]
  tab.type("Discount on Wine + Pasta", "20% off")
  expect figures(tab) == ["$131.52", "$131.52", "48 baskets"]
  tab.back()
  expect figures(tab) == ["$65.76", "$65.76", "48 baskets"] and tab.is_checked(pasta_switch)
  tab.back()
  expect evidence(tab, 1) == ["On hold", "Could be chance", "48 baskets"]
  expect figures(tab) == ["$0.00", "$0.00", "0 baskets"] and not tab.is_checked(pasta_switch)
}

test "one that runs anyway outbids a running one, and is in the copied address and the CSV" {
  set_time_limit(120s)
  tab = open_tab("/")
  add(tab, "Wine + Cheese")
  expect evidence(tab, 1)[0] == "Running" and tab.count(role(:switch)) == 0
  add(tab, "Wine + Pasta")
  tab.type("Discount on Wine + Pasta", "25% off")
  tab.type("Time for Wine + Pasta", "Morning")
  tab.click(pasta_switch)
  for it in [tab, open_tab(tab.address(), browser: "another")] {
    expect evidence(it, 2) == ["Running anyway", "Could be chance", "35 baskets"]
    expect figures(it) == ["$893.85", "$119.70", "$1,013.55", "542 baskets"]
    expect it.count(role(:switch)) == 1 and it.is_checked(pasta_switch)
  }

  tab.click("Download plan")
  expect tab.downloads()[0].text().lines()[2..] == [
    `Wine,Pasta,"High Street, Station, Campus, Retail Park, Harborside",Morning,25,Running anyway,,35,119.70`,
  ]
}

test "the earlier of two at 10% bears the wine once it runs anyway" {
  set_time_limit(120s)
  tab = open_tab("/")
  add_pasta_in_harborside(tab)
  add(tab, "Wine + Cheese")
  expect figures(tab) == ["$0.00", "$908.25", "$908.25", "519 baskets"]
  tab.click(pasta_switch)
  expect figures(tab) == ["$65.76", "$885.45", "$951.21", "548 baskets"]
  expect tab.has_text(css("#pairs"), "of 110")
}

test "a promotion that comes to qualify is Running, and shows its switch only while that's on" {
  set_time_limit(120s)
  tab = open_tab("/")
  add_pasta_in_harborside(tab)
  tab.click(pasta_switch)
  tab.click(store_box(1, :station))
  expect evidence(tab, 1) == ["Running", "1.6× lift", "187 baskets"]
  expect figures(tab) == ["$256.19", "$256.19", "187 baskets"] and tab.is_checked(pasta_switch)
  tab.click(store_box(1, :station))
  expect evidence(tab, 1) == ["Running anyway", "Could be chance", "48 baskets"]
  expect figures(tab) == ["$65.76", "$65.76", "48 baskets"]

  tab.back()
  tab.click(pasta_switch)
  expect evidence(tab, 1) == ["Running", "1.6× lift", "187 baskets"]
  expect figures(tab) == ["$256.19", "$256.19", "187 baskets"] and tab.count(role(:switch)) == 0
}

test "a promotion goes on running anyway through new receipts" {
  set_time_limit(120s)
  tab = open_tab("/?plan=milk-cake-10-all_day-{everywhere}")
  tab.click("New receipts")
  expect evidence(tab, 1) == ["On hold", "Could be chance", "62 baskets"]
  tab.click("Run anyway: Milk + Cake")
  expect figures(tab) == ["$106.64", "$106.64", "62 baskets"]
  tab.click("New receipts")
  expect evidence(tab, 1) == ["Running anyway", "Could be chance", "70 baskets"]
  expect figures(tab) == ["$120.40", "$120.40", "70 baskets"]
}

test "a link without “-anyway” has the switch off, and turning it on keeps the hold's reason" {
  tab = open_tab("/?plan=milk-oat_milk-10-all_day-high_street")
  expect evidence(tab, 1) == ["On hold", "Less often than by chance", "11 baskets"]
  expect not tab.is_checked("Run anyway: Milk + Oat milk") and tab.count(css("#plan .note")) == 0
  tab.click("Run anyway: Milk + Oat milk")
  expect evidence(tab, 1) == ["Running anyway", "Less often than by chance", "11 baskets"]
  expect figures(tab) == ["$6.05", "$6.05", "11 baskets"]
}

test "a handful stays on hold with its switch on, says why, and runs once it has ten baskets" {
  set_time_limit(120s)
  tab = open_tab("/?plan=candles-champagne-10-all_day-station")
  tab.click("Run anyway: Candles + Champagne")
  expect evidence(tab, 1) == ["On hold", "Too few to tell", "7 baskets"]
  expect figures(tab) == ["$0.00", "$0.00", "0 baskets"]
  expect tab.has_text(css("#plan .note"), "Even with this on, it needs 10 baskets.")

  tab.visit("/?plan=milk-oat_milk-10-afternoon-high_street-anyway")
  expect evidence(tab, 1) == ["On hold", "Less often than by chance", "4 baskets"]
  expect figures(tab) == ["$0.00", "$0.00", "0 baskets"] and tab.count(css("#plan .note")) == 1
  tab.type("Time for Milk + Oat milk", "All day")
  expect evidence(tab, 1) == ["Running anyway", "Less often than by chance", "11 baskets"]
  expect tab.count(css("#plan .note")) == 0
}

test "exactly ten baskets are enough to run anyway, and get no note" {
  tab = open_tab("/?plan=wine-bread-10-morning-campus-anyway")
  expect evidence(tab, 1) == ["Running anyway", "Could be chance", "10 baskets"]
  expect figures(tab) == ["$14.80", "$14.80", "10 baskets"] and tab.count(css("#plan .note")) == 0
}

test "picks, Lift against and other promotions leave a switch set" {
  set_time_limit(120s)
  tab = open_tab("/?plan=wine-pasta-10-all_day-harborside-anyway")
  add(tab, "Wine + Cheese")
  for control in ["Remove Wine + Cheese from the plan", "Dairy", "Dairy, required", "Clear picks"] {
    tab.click(control)
    expect figures(tab) == ["$65.76", "$65.76", "48 baskets"] and tab.is_checked(pasta_switch)
  }

  for comparison in ["All baskets", "Same size, store and time of day"] {
    tab.type("Lift against", comparison)
    expect figures(tab) == ["$65.76", "$65.76", "48 baskets"] and tab.is_checked(pasta_switch)
  }
}

test "a switch changes nothing outside the plan" {
  set_time_limit(120s)
  tab = open_tab("/?picks={each("", "milk")}&plan=milk-oat_milk-10-all_day-high_street")
  tab.click(role(:button, "Next page"))
  before = outside_the_plan(tab)
  tab.click("Run anyway: Milk + Oat milk")
  expect evidence(tab, 1)[0] == "Running anyway"
  expect before.size >= 6 and outside_the_plan(tab) == before
}

test "the keyboard reaches the switch after the stores, and stays in the row if the switch goes" {
  set_time_limit(120s)
  tab = open_tab("/?plan=wine-cheese-10-all_day-station.wine-pasta-10-all_day-harborside")
  tab.resize(390, 700)
  tab.press_in(store_box(2, :harborside), "tab")
  tab.press("space")
  expect tab.is_focused(pasta_switch) and evidence(tab, 2)[0] == "Running anyway"

  tab.press_in(store_box(2, :station), "space")
  tab.press_in(pasta_switch, "space")
  expect tab.count(role(:switch)) == 0 and tab.is_focused(css(".promotion:nth-child(2)"))
  tab.press("tab")
  expect tab.is_focused("Remove Wine + Pasta from the plan")
}

test "a full plan's costs add up with those that run anyway, and leave out the handfuls" {
  set_time_limit(120s)
  others = Product.all[..12]
  written = others.map(it => "wine-{it.name}-35-all_day-harborside-anyway")
  tab = open_tab("/?plan={written.join(".")}")
  own = by_hand.receipts().filter(it => it.store == :harborside)
  run = others.filter(it => by_hand.together(:wine, it, own) >= 10)
  states = tab.texts(css("#plan .state"))
  expect Set.of(states).size == 3
  expect states.map(it => it != "On hold") == others.map(it => run.has(it))

  reach = own.count(it => it.products.has(:wine) and run.any(other => it.products.has(other)))
  off_others = run.sum(it => by_hand.together(:wine, it, own) * ((it.price.units * 35 + 50) / 100))
  shown = figures(tab)
  expect shown[..12].sum(it => cents_in(it)) == cents_in(shown[12])
  expect cents_in(shown[12]) == reach * 420 + off_others and shown[13] == "{reach} baskets"
}
