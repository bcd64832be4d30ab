import test_tabs { BoundingBox, BrowserTab, css, open_tab, role }
import ../by_hand
import ../rules/catalog { Product }

with test_tabs

const everywhere = "high_street-station-campus-retail_park-harborside"

fn names(tab: BrowserTab) -> List<Text> { tab.texts(css("#plan .name")) }

fn add(tab: BrowserTab, pair: Str) { tab.click("Add to plan: {pair}") }

// Each promotion's cost, and then the plan's cost and its reach.
fn figures(tab: BrowserTab) -> List<Text> {
  tab.texts(css("#plan .amount")) + tab.texts(css(".plan-cost")) + tab.texts(css(".reach"))
}

// What's said of the promotion at this position, counting from 1.
fn evidence(tab: BrowserTab, position: Int) -> List<Text> {
  tab.texts(css(".promotion:nth-child({position}) .evidence > span"))
}

fn store_box(position: Int, store: Store) -> Text {
  css(".promotion:nth-child({position}) .stores label:nth-child({Int(store) + 1}) input")
}

fn stores_of(tab: BrowserTab, position: Int) -> List<Store> {
  Store.all.filter(store => tab.is_checked(store_box(position, store)))
}

fn open_with_two_pairs() -> BrowserTab {
  tab = open_tab("/")
  add(tab, "Wine + Cheese")
  add(tab, "Wine + Pasta")
  tab
}

test "the empty plan says how to start, and a pair that's added is costed, once, until Back" {
  tab = open_tab("/")
  expect tab.has_text(css("#plan"), "No promotions yet. With nothing picked, add a pair")
  add(tab, "Wine + Cheese")
  expect evidence(tab, 1) == ["Running", "2.0× lift", "519 baskets"]
  expect figures(tab) == ["$908.25", "$908.25", "519 baskets"]
  expect tab.is_focused("In plan: Wine + Cheese")
  tab.press("enter")
  expect names(tab) == ["Wine + Cheese"] and tab.count(css(".toast")) == 0
  tab.back()
  expect names(tab).is_empty() and tab.is_visible("Add to plan: Wine + Cheese")
}

test "a promotion goes on hold with new receipts, and runs again after Back" {
  tab = open_tab("/?plan=milk-cake-10-all_day-{everywhere}")
  expect evidence(tab, 1) == ["Running", "1.3× lift", "84 baskets"]
  expect figures(tab) == ["$144.48", "$144.48", "84 baskets"]
  tab.click("New receipts")
  expect evidence(tab, 1) == ["On hold", "Could be chance", "62 baskets"]
  expect figures(tab) == ["$0.00", "$0.00", "0 baskets"]
  tab.back()
  expect evidence(tab, 1) == ["Running", "1.3× lift", "84 baskets"]
}

test "a promotion's evidence follows Lift against, and picks change nothing" {
  set_time_limit(120s)
  tab = open_tab("/?plan=soap-milk-10-all_day-{everywhere}")
  expect evidence(tab, 1)[0] == "On hold"
  tab.type("Lift against", "All baskets")
  all = by_hand.receipts()
  seen = by_hand.together(:soap, :milk, all)
  lift = by_hand.lift_among(:soap, :milk, all, :everything).to_fixed(1)
  for control in ["Soap", "Soap, required", "Dairy", "Clear picks"] {
    tab.click(control)
    expect evidence(tab, 1) == ["Running", "{lift}× lift", "{seen} baskets"]
    expect figures(tab)[0] == "${Usd.units(seen * (25 + 22))}"
  }
}

test "a thirteenth is refused with a message, and goes last once the first is removed" {
  set_time_limit(120s)
  tab = open_tab("/")
  tab.type("Rows per page", "25")
  listed = tab.texts(css("#pairs .name"))
  for pair in listed[..12] { add(tab, pair) }
  full = tab.address()
  add(tab, listed[12])
  expect tab.is_visible("A plan can have 12 promotions. Remove one to add another.")
  expect names(tab) == listed[..12] and tab.address() == full
  tab.click("Remove Wine + Cheese from the plan")
  add(tab, listed[12])
  expect names(tab) == listed[1..13]
}

test "adding a pair leaves the table on its page" {
  tab = open_tab("/")
  tab.click(role(:button, "Next page"))
  listed = tab.texts(css("#pairs .name"))
  add(tab, listed[3])
  expect names(tab) == [copy listed[3]] and tab.texts(css("#pairs .name")) == listed
}

test "the bar's button goes to the plan, whatever is picked" {
  set_time_limit(120s)
  tab = open_tab("/?plan=wine-cheese-10-all_day-campus&picks={each("", "pasta", "milk.-dairy")}")
  tab.resize(390, 700)
  tab.press_in("Plan, 1 promotion", "enter")
  (bar, heading) = (tab.bounding_box(css(".pick-bar")), tab.bounding_box(css("#plan h2")))
  expect tab.is_focused(css("#plan")) and bar.y + bar.height <= heading.y < 600.0
}

test "a promotion starts at 10%, everywhere and all day, and Back undoes a new discount" {
  tab = open_tab("/")
  add(tab, "Wine + Cheese")
  expect stores_of(tab, 1) == Store.all and tab.value("Time for Wine + Cheese") == "all_day"
  tab.type("Discount on Wine + Cheese", "50% off")
  expect figures(tab) == ["$4,541.25", "$4,541.25", "519 baskets"]
  tab.back()
  expect tab.value("Discount on Wine + Cheese") == "10"
  expect figures(tab) == ["$908.25", "$908.25", "519 baskets"]
}

test "promotions that share baskets discount wine once, and excluding drinks changes nothing" {
  tab = open_with_two_pairs()
  expect evidence(tab, 2)[2] == "340 baskets"
  expect figures(tab) == ["$908.25", "$273.80", "$1,182.05", "699 baskets"]
  tab.type("Discount on Wine + Pasta", "25% off")
  for control in ["Drinks", "Drinks, required", "Drinks, excluded"] {
    expect figures(tab) == ["$716.25", "$1,162.80", "$1,879.05", "699 baskets"]
    tab.click(control)
  }
}

test "a promotion keeps to its stores and time, and a copied address shows the same" {
  tab = open_with_two_pairs()
  tab.type("Discount on Wine + Pasta", "25% off")
  for store in [Store.high_street, :retail_park, :harborside] { tab.click(store_box(2, store)) }
  tab.type("Time for Wine + Pasta", "Evening")
  for it in [tab, open_tab(tab.address(), browser: "another")] {
    expect names(it) == ["Wine + Cheese", "Wine + Pasta"]
    expect stores_of(it, 2) == [:station, :campus]
      and it.value("Time for Wine + Pasta") == "evening"
    expect evidence(it, 2) == ["Running", "1.8× lift", "92 baskets"]
    expect figures(it) == ["$860.25", "$314.64", "$1,174.89", "571 baskets"]
  }
}

test "a promotion that could be chance in the morning is on hold, and keeps its settings" {
  tab = open_with_two_pairs()
  tab.type("Discount on Wine + Pasta", "25% off")
  tab.type("Time for Wine + Pasta", "Morning")
  expect evidence(tab, 2) == ["On hold", "Could be chance", "35 baskets"]
  expect figures(tab) == ["$908.25", "$0.00", "$908.25", "519 baskets"]
  expect tab.value("Discount on Wine + Pasta") == "25" and stores_of(tab, 2) == Store.all
}

test "a promotion with too few baskets is on hold, and its last store can't be taken away" {
  tab = open_tab("/?plan=candles-champagne-10-all_day-station")
  expect evidence(tab, 1) == ["On hold", "Too few to tell", "7 baskets"]
  expect figures(tab) == ["$0.00", "$0.00", "0 baskets"]
  tab.click(store_box(1, :station))
  expect stores_of(tab, 1) == [:station]
  expect tab.has_text(css(".toast"), "A promotion needs a store.")
  tab.click(store_box(1, :retail_park))
  tab.click(store_box(1, :station))
  expect evidence(tab, 1) == ["Running", "10.0× lift", "20 baskets"]
  expect figures(tab) == ["$74.00", "$74.00", "20 baskets"]
}

test "Download plan saves a heading, and a line for each promotion with its stores in one field" {
  tab = open_tab("/?plan=wine-cheese-10-all_day-{everywhere}.wine-pasta-25-evening-station-campus")
  tab.click("Download plan")
  expect tab.downloads().map(file => copy file.name) == ["plan.csv"]
  expect tab.downloads()[0].text().lines() == [
    "First product,Second product,Stores,Time,Discount (%),Status,Lift,Baskets,Cost ($)",
    `Wine,Cheese,"High Street, Station, Campus, Retail Park, Harborside",All day,10,Running,2.0,519,860.25`,
    `Wine,Pasta,"Station, Campus",Evening,25,Running,1.8,92,314.64`,
  ]
}

test "the keyboard can add, change and remove a promotion, and keeps its place" {
  set_time_limit(120s)
  tab = open_tab("/")
  tab.resize(390, 700)
  tab.press_in("Add to plan: Wine + Cheese", "enter")
  tab.press("tab")
  tab.press("space")
  expect names(tab) == ["Wine + Cheese", "Wipes + Diapers"]

  tab.press_in("Plan, 2 promotions", "enter")
  for key in ["tab", "tab", "tab", "down"] { tab.press(key) }
  expect tab.is_focused("Discount on Wine + Cheese") and figures(tab)[0] == "$1,359.78"
  for key in ["tab", "tab", "space"] { tab.press(key) }
  expect tab.is_focused(store_box(1, :high_street)) and stores_of(tab, 1) == Store.all[1..]
  tab.press_in("Remove Wine + Cheese from the plan", "enter")
  expect names(tab) == ["Wipes + Diapers"] and tab.is_focused(css("#plan"))
}

test "a double click on Remove doesn't also remove the promotion that takes its place" {
  set_time_limit(120s)
  tab = open_with_two_pairs()
  tab.double_click("Remove Wine + Cheese from the plan")
  expect names(tab) == ["Wine + Pasta"]
}

test "the plan and the buttons that add to it aren't cut off at any width" {
  set_time_limit(120s)
  (picks, panel) = each(("", "#pairs"), ("champagne", "#ranking"))
  tab = open_tab("/?picks={picks}&plan=croissants-champagne-50-afternoon-{everywhere}")
  for width in [320, 390, 700, 800, 920, 1100, 1160, 1220, 1280] {
    tab.resize(width, 800)
    expect not tab.overflows_horizontally(css("html"))
      and not tab.overflows_horizontally(css("#plan"))
    edge = tab.bounding_box(css("{panel} header"))
    buttons = tab.bounding_boxes(css("{panel} .add-to-plan"))
    expect (width, buttons.any(it => it.x + it.width > edge.x + edge.width + 1.0)) == (width, false)
    expect not buttons.is_empty()
  }
}

fn cents(amount: Str) -> Int {
  amount.replace("$", "").replace(",", "").replace(".", "").to_int() else panic("it's an amount")
}

test "a full plan's costs add up to the cent, and a basket counts once in its reach" {
  set_time_limit(120s)
  others = [Product.cheese, :pasta, :olives, :baguette, :marinara, :garlic]
  pairs = others.map(it => (Product.wine, it)) + [
    (Product.pasta, Product.marinara),
    (:pasta, :cheese),
    (:pasta, :garlic),
    (:cheese, :marinara),
    (:cheese, :olives),
    (:cheese, :baguette),
  ]
  written = pairs.map(((one, other)) => "{one.name}-{other.name}-35-all_day-{everywhere}")
  tab = open_tab("/?plan={written.join(".")}")
  tab.type("Discount on Pasta + Cheese", "45% off")
  expect tab.texts(css("#plan .state")) == List.filled(12, "Running")
  reach = by_hand.receipts()
    .count(it => pairs.any(((one, other)) => it.products.has(one) and it.products.has(other)))
  shown = figures(tab)
  expect shown[..12].sum(it => cents(it)) == cents(shown[12])
  expect shown[13] == "{reach.with_commas()} baskets"
}

const pasta_switch = "Run anyway: Wine + Pasta"

fn add_pasta_in_harborside(tab: BrowserTab) {
  add(tab, "Wine + Pasta")
  for store in Store.all[..4] { tab.click(store_box(1, store)) }
}

test "a promotion on hold can be run anyway, at any discount, and Back undoes each step" {
  set_time_limit(120s)
  tab = open_tab("/")
  add_pasta_in_harborside(tab)
  expect evidence(tab, 1) == ["On hold", "Could be chance", "48 baskets"]
  expect figures(tab) == ["$0.00", "$0.00", "0 baskets"] and not tab.is_checked(pasta_switch)
  tab.click(pasta_switch)
  expect evidence(tab, 1) == ["Running anyway", "Could be chance", "48 baskets"]
  expect figures(tab) == ["$65.76", "$65.76", "48 baskets"]
  tab.type("Discount on Wine + Pasta", "20% off")
  expect figures(tab) == ["$131.52", "$131.52", "48 baskets"]
  tab.back()
  expect figures(tab) == ["$65.76", "$65.76", "48 baskets"] and tab.is_checked(pasta_switch)
  tab.back()
  expect evidence(tab, 1) == ["On hold", "Could be chance", "48 baskets"]
  expect figures(tab) == ["$0.00", "$0.00", "0 baskets"] and not tab.is_checked(pasta_switch)
}

test "one that runs anyway outbids a running one, and is in the copied address and the CSV" {
  set_time_limit(120s)
  tab = open_tab("/")
  add(tab, "Wine + Cheese")
  expect evidence(tab, 1)[0] == "Running" and tab.count(role(:switch)) == 0
  add(tab, "Wine + Pasta")
  tab.type("Discount on Wine + Pasta", "25% off")
  tab.type("Time for Wine + Pasta", "Morning")
  tab.click(pasta_switch)
  for it in [tab, open_tab(tab.address(), browser: "another")] {
    expect evidence(it, 2) == ["Running anyway", "Could be chance", "35 baskets"]
    expect figures(it) == ["$893.85", "$119.70", "$1,013.55", "542 baskets"]
    expect it.count(role(:switch)) == 1 and it.is_checked(pasta_switch)
  }

  tab.click("Download plan")
  expect tab.downloads()[0].text().lines()[2..] == [
    `Wine,Pasta,"High Street, Station, Campus, Retail Park, Harborside",Morning,25,Running anyway,,35,119.70`,
  ]
}

test "the earlier of two at 10% bears the wine once it runs anyway" {
  set_time_limit(120s)
  tab = open_tab("/")
  add_pasta_in_harborside(tab)
  add(tab, "Wine + Cheese")
  expect figures(tab) == ["$0.00", "$908.25", "$908.25", "519 baskets"]
  tab.click(pasta_switch)
  expect figures(tab) == ["$65.76", "$885.45", "$951.21", "548 baskets"]
  expect tab.has_text(css("#pairs"), "of 110")
}

test "a promotion that comes to qualify is Running, and shows its switch only while that's on" {
  set_time_limit(120s)
  tab = open_tab("/")
  add_pasta_in_harborside(tab)
  tab.click(pasta_switch)
  tab.click(store_box(1, :station))
  expect evidence(tab, 1) == ["Running", "1.6× lift", "187 baskets"]
  expect figures(tab) == ["$256.19", "$256.19", "187 baskets"] and tab.is_checked(pasta_switch)
  tab.click(store_box(1, :station))
  expect evidence(tab, 1) == ["Running anyway", "Could be chance", "48 baskets"]
  expect figures(tab) == ["$65.76", "$65.76", "48 baskets"]

  tab.back()
  tab.click(pasta_switch)
  expect evidence(tab, 1) == ["Running", "1.6× lift", "187 baskets"]
  expect figures(tab) == ["$256.19", "$256.19", "187 baskets"] and tab.count(role(:switch)) == 0
}

test "a promotion goes on running anyway through new receipts" {
  set_time_limit(120s)
  tab = open_tab("/?plan=milk-cake-10-all_day-{everywhere}")
  tab.click("New receipts")
  expect evidence(tab, 1) == ["On hold", "Could be chance", "62 baskets"]
  tab.click("Run anyway: Milk + Cake")
  expect figures(tab) == ["$106.64", "$106.64", "62 baskets"]
  tab.click("New receipts")
  expect evidence(tab, 1) == ["Running anyway", "Could be chance", "70 baskets"]
  expect figures(tab) == ["$120.40", "$120.40", "70 baskets"]
}

test "an old link opens with the switch off, and its promotion keeps its reason when run anyway" {
  tab = open_tab("/?plan=milk-oat_milk-10-all_day-high_street")
  expect evidence(tab, 1) == ["On hold", "Less often than by chance", "11 baskets"]
  expect not tab.is_checked("Run anyway: Milk + Oat milk") and tab.count(css("#plan .note")) == 0
  tab.click("Run anyway: Milk + Oat milk")
  expect evidence(tab, 1) == ["Running anyway", "Less often than by chance", "11 baskets"]
  expect figures(tab) == ["$6.05", "$6.05", "11 baskets"]
}

test "a handful stays on hold with its switch on, says why, and runs once it has ten baskets" {
  set_time_limit(120s)
  tab = open_tab("/?plan=candles-champagne-10-all_day-station")
  tab.click("Run anyway: Candles + Champagne")
  expect evidence(tab, 1) == ["On hold", "Too few to tell", "7 baskets"]
  expect figures(tab) == ["$0.00", "$0.00", "0 baskets"]
  expect tab.has_text(css("#plan .note"), "Even with this on, it needs 10 baskets.")

  tab.visit("/?plan=milk-oat_milk-10-afternoon-high_street-anyway")
  expect evidence(tab, 1) == ["On hold", "Less often than by chance", "4 baskets"]
  expect figures(tab) == ["$0.00", "$0.00", "0 baskets"] and tab.count(css("#plan .note")) == 1
  tab.type("Time for Milk + Oat milk", "All day")
  expect evidence(tab, 1) == ["Running anyway", "Less often than by chance", "11 baskets"]
  expect tab.count(css("#plan .note")) == 0
}

test "picks, Lift against and other promotions leave a switch set" {
  set_time_limit(120s)
  tab = open_tab("/?plan=wine-pasta-10-all_day-harborside-anyway")
  add(tab, "Wine + Cheese")
  for control in ["Remove Wine + Cheese from the plan", "Dairy", "Dairy, required", "Clear picks"] {
    tab.click(control)
    expect figures(tab) == ["$65.76", "$65.76", "48 baskets"] and tab.is_checked(pasta_switch)
  }

  for comparison in ["All baskets", "Same size, store and time of day"] {
    tab.type("Lift against", comparison)
    expect figures(tab) == ["$65.76", "$65.76", "48 baskets"] and tab.is_checked(pasta_switch)
  }
}

fn outside_the_plan(tab: BrowserTab) -> List<Text> {
  tab.texts(css(".masthead, .pick-bar, .floor > :not(main), main > :not(#plan)"))
}

test "a switch changes nothing outside the plan" {
  set_time_limit(120s)
  tab = open_tab("/?picks={each("", "milk")}&plan=milk-oat_milk-10-all_day-high_street")
  tab.click(role(:button, "Next page"))
  before = outside_the_plan(tab)
  tab.click("Run anyway: Milk + Oat milk")
  expect evidence(tab, 1)[0] == "Running anyway"
  expect before.size >= 6 and outside_the_plan(tab) == before
}

test "the keyboard reaches the switch after the stores, and stays in the row if the switch goes" {
  set_time_limit(120s)
  tab = open_tab("/?plan=wine-cheese-10-all_day-station.wine-pasta-10-all_day-harborside")
  tab.resize(390, 700)
  tab.press_in(store_box(2, :harborside), "tab")
  tab.press("space")
  expect tab.is_focused(pasta_switch) and evidence(tab, 2)[0] == "Running anyway"

  tab.press_in(store_box(2, :station), "space")
  tab.press_in(pasta_switch, "space")
  expect tab.count(role(:switch)) == 0 and tab.is_focused(css(".promotion:nth-child(2)"))
  tab.press("tab")
  expect tab.is_focused("Remove Wine + Pasta from the plan")
}

test "on a phone, a switch stays under the finger when it's tapped, and nothing is cut off" {
  set_time_limit(120s)
  tab = open_tab("/?plan=wine-pasta-10-all_day-harborside.candles-champagne-10-all_day-station")
  tab.resize(each(320, 360, 390), 700)
  tab.focus(pasta_switch)
  before = tab.bounding_box(pasta_switch)
  tab.tap(pasta_switch)
  expect evidence(tab, 1)[0] == "Running anyway" and tab.bounding_box(pasta_switch) == before
  expect not tab.overflows_horizontally(css("html"))
    and not tab.overflows_horizontally(css("#plan"))
}

test "a full plan's costs add up with those that run anyway, and leave out the handfuls" {
  set_time_limit(120s)
  others = Product.all[..12]
  written = others.map(it => "wine-{it.name}-35-all_day-harborside-anyway")
  tab = open_tab("/?plan={written.join(".")}")
  own = by_hand.receipts().filter(it => it.store == :harborside)
  run = others.filter(it => by_hand.together(:wine, it, own) >= 10)
  states = tab.texts(css("#plan .state"))
  expect Set.of(states).size == 3
  expect states.map(it => it != "On hold") == others.map(it => run.has(it))

  reach = own.count(it => it.products.has(:wine) and run.any(other => it.products.has(other)))
  off_others = run.sum(it => by_hand.together(:wine, it, own) * ((it.price.units * 35 + 50) / 100))
  shown = figures(tab)
  expect shown[..12].sum(it => cents(it)) == cents(shown[12])
  expect cents(shown[12]) == reach * 420 + off_others and shown[13] == "{reach} baskets"
}

fn open_at_plan(written: Str, width: Int) -> BrowserTab {
  tab = open_tab("/?plan={written}")
  tab.resize(width, 760)
  tab.tap(css(".to-plan"))
  tab
}

fn store_places(tab: BrowserTab) -> List<BoundingBox> {
  Store.all.map(store => tab.bounding_box(store_box(1, store)))
}

test "the store boxes stay put as a hold lifts, so two taps move a promotion to another store" {
  set_time_limit(120s)
  tab = open_at_plan("wine-pasta-10-all_day-harborside", each(320, 390, 768, 1400))
  before = store_places(tab)
  tab.tap(store_box(1, :station))
  expect evidence(tab, 1)[0] == "Running" and figures(tab) == ["$256.19", "$256.19", "187 baskets"]
  expect store_places(tab) == before
  tab.tap(store_box(1, :harborside))
  expect stores_of(tab, 1) == [:station] and figures(tab) == ["$190.43", "$190.43", "139 baskets"]
  expect store_places(tab) == before
}

test "the first of three promotions keeps its boxes still as its hold begins and lifts" {
  set_time_limit(120s)
  others = "wine-cheese-10-all_day-station.cake-candles-10-all_day-station"
  tab = open_at_plan("wine-pasta-10-all_day-station-harborside.{others}", 390)
  before = store_places(tab)
  for (state, seen) in [("On hold", "48 baskets"), ("Running", "187 baskets")] {
    tab.tap(store_box(1, :station))
    expect evidence(tab, 1)[0] == state and evidence(tab, 1)[2] == seen
    expect store_places(tab) == before
  }
}

// These are on both sides of each width at which the page or a row is laid out differently.
const widths: List<Int> = [
  320, 342, 360, 390, 412, 470, 500, 520, 560, 620, 700, 768, 820, 896, 900, 1000, 1100, 1160, 1200,
  1240, 1280, 1400, 1920,
]

const milk_switch = "[aria-label='Run anyway: Milk + Oat milk']"

type Layout = List<(F64, F64)>

// Where the plan's controls are from the top of the page, and then where the page ends. A page that
// gets shorter moves everything, if it's scrolled to its foot.
fn layout_at(tab: BrowserTab, width: Int) -> Layout {
  tab.resize(width, 760)
  expect not tab.overflows_horizontally(css("html, #plan, .evidence"))
  body = tab.bounding_box(css("body"))
  boxes = tab.bounding_boxes(css("#plan button, .terms select, .terms input, {milk_switch}"))
  boxes.map(it => (it.x, it.y - body.y)) + [(body.x, body.height)]
}

fn check_unmoved(tab: BrowserTab, before: [Layout]) {
  var moved_at = List<Int>()
  for at, width in widths {
    if layout_at(tab, width) != before[at] { moved_at.push(width) }
  }

  expect moved_at == []
}

fn tick_other_stores(tab: BrowserTab, position: Int) {
  for store in Store.all.filter(it => it != :station) { tab.click(store_box(position, store)) }
}

test "no control in the plan moves at any width, whatever happens to a status, count or cost" {
  set_time_limit(240s)
  written: List<Text> = [
    "champagne-chocolate-10-morning-station",
    "milk-oat_milk-10-afternoon-high_street-anyway",
    "wine-cheese-5-morning-station",
    "wine-pasta-10-all_day-harborside",
  ]
  tab = open_tab("/?picks=milk.-dairy&plan={written.join(".")}")
  expect tab.texts(css("#plan .state")) == List.filled(4, "On hold")
  before = widths.map(width => layout_at(tab, width))

  tab.type("Time for Milk + Oat milk", "All day")
  expect evidence(tab, 2)[..2] == ["Running anyway", "Less often than by chance"]
  check_unmoved(tab, before)
  tab.click(store_box(4, :station))
  expect evidence(tab, 4)[0] == "Running"
  check_unmoved(tab, before)
  tab.type("Time for Wine + Cheese", "All day")
  tick_other_stores(tab, 3)
  check_unmoved(tab, before)
  tab.type("Discount on Wine + Cheese", "50% off")
  expect figures(tab)[2] == "$4,541.25"
  check_unmoved(tab, before)
  tab.type("Time for Champagne + Chocolate", "All day")
  tick_other_stores(tab, 1)
  expect tab.count(css("#plan .note")) == 0
  check_unmoved(tab, before)
}
