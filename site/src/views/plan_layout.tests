// The plan fits every width, and its controls stay still as its figures change.
import test_tabs { BoundingBox, BrowserTab, css, open_tab }
import ../rules/catalog { Store }
import ./plan_helpers { everywhere, evidence, figures, pasta_switch, store_box, stores_of }

with test_tabs

// These are on both sides of each width at which the page or a row is laid out differently.
const widths: List<Int> = [
  320, 342, 360, 390, 412, 470, 500, 520, 560, 620, 700, 768, 820, 896, 900, 1000, 1100, 1160, 1200,
  1240, 1280, 1400, 1920,
]

const milk_switch = "[aria-label='Run anyway: Milk + Oat milk']"

type Layout = List<(F64, F64)>

fn open_at_plan(written: Str, width: Int) -> BrowserTab {
  tab = open_tab("/?plan={written}")
  tab.resize(width, 760)
  tab.tap(css(".to-plan"))
  tab
}

fn store_places(tab: BrowserTab) -> List<BoundingBox> {
  Store.all.map(store => tab.bounding_box(store_box(1, store)))
}

// Where the plan's controls are from the top of the page, and then where the page ends. A page that
// gets shorter moves everything, if it's scrolled to its foot.
fn layout_at(tab: BrowserTab, width: Int) -> Layout {
  tab.resize(width, 760)
  expect not tab.overflows_horizontally(css("html, #plan, .evidence"))
  body = tab.bounding_box(css("body"))
  boxes = tab.bounding_boxes(css("#plan button, .terms select, .terms input, {milk_switch}"))
  boxes.map(it => (it.x, it.y - body.y)) + [(body.x, body.height)]
}

fn check_unmoved(tab: BrowserTab, before: [Layout]) {
  var moved_at = List<Int>()
  for at, width in widths {
    if layout_at(tab, width) != before[at] { moved_at.push(width) }
  }

  expect moved_at == []
}

fn tick_other_stores(tab: BrowserTab, position: Int) {
  for store in Store.all.filter(it => it != :station) { tab.click(store_box(position, store)) }
}

test "the plan and the buttons that add to it aren't cut off at any width" {
  set_time_limit(120s)
  (picks, panel) = each(("", "#pairs"), ("champagne", "#ranking"))
  tab = open_tab("/?picks={picks}&plan=croissants-champagne-50-afternoon-{everywhere}")
  for width in [320, 390, 700, 800, 920, 1100, 1160, 1220, 1280] {
    tab.resize(width, 800)
    expect not tab.overflows_horizontally(css("html"))
      and not tab.overflows_horizontally(css("#plan"))
    edge = tab.bounding_box(css("{panel} header"))
    buttons = tab.bounding_boxes(css("{panel} .add-to-plan"))
    expect (width, buttons.any(it => it.x + it.width > edge.x + edge.width + 1.0)) == (width, false)
    expect not buttons.is_empty()
  }
}

test "on a phone, a switch stays under the finger when it's tapped, and nothing is cut off" {
  set_time_limit(120s)
  tab = open_tab("/?plan=wine-pasta-10-all_day-harborside.candles-champagne-10-all_day-station")
  tab.resize(each(320, 360, 390), 700)
  tab.focus(pasta_switch)
  before = tab.bounding_box(pasta_switch)
  tab.tap(pasta_switch)
  expect evidence(tab, 1)[0] == "Running anyway" and tab.bounding_box(pasta_switch) == before
  expect not tab.overflows_horizontally(css("html"))
    and not tab.overflows_horizontally(css("#plan"))
}

test "the store boxes stay put as a hold lifts, so two taps move a promotion to another store" {
  set_time_limit(120s)
  tab = open_at_plan("wine-pasta-10-all_day-harborside", each(320, 390, 768, 1400))
  before = store_places(tab)
  tab.tap(store_box(1, :station))
  expect evidence(tab, 1)[0] == "Running" and figures(tab) == ["$256.19", "$256.19", "187 baskets"]
  expect store_places(tab) == before
  tab.tap(store_box(1, :harborside))
  expect stores_of(tab, 1) == [:station] and figures(tab) == ["$190.43", "$190.43", "139 baskets"]
  expect store_places(tab) == before
}

test "the first of three promotions keeps its boxes still as its hold begins and lifts" {
  set_time_limit(120s)
  others = "wine-cheese-10-all_day-station.cake-candles-10-all_day-station"
  tab = open_at_plan("wine-pasta-10-all_day-station-harborside.{others}", 390)
  before = store_places(tab)
  for (state, seen) in [("On hold", "48 baskets"), ("Running", "187 baskets")] {
    tab.tap(store_box(1, :station))
    expect evidence(tab, 1)[0] == state and evidence(tab, 1)[2] == seen
    expect store_places(tab) == before
  }
}

test "no control in the plan moves at any width, whatever happens to a status, count or cost" {
  set_time_limit(240s)
  written: List<Text> = [
    "champagne-chocolate-10-morning-station",
    "milk-oat_milk-10-afternoon-high_street-anyway",
    "wine-cheese-5-morning-station",
    "wine-pasta-10-all_day-harborside",
  ]
  tab = open_tab("/?picks=milk.-dairy&plan={written.join(".")}")
  expect tab.texts(css("#plan .state")) == List.filled(4, "On hold")
  before = widths.map(width => layout_at(tab, width))

  tab.type("Time for Milk + Oat milk", "All day")
  expect evidence(tab, 2)[..2] == ["Running anyway", "Less often than by chance"]
  check_unmoved(tab, before)
  tab.click(store_box(4, :station))
  expect evidence(tab, 4)[0] == "Running"
  check_unmoved(tab, before)
  tab.type("Time for Wine + Cheese", "All day")
  tick_other_stores(tab, 3)
  check_unmoved(tab, before)
  tab.type("Discount on Wine + Cheese", "50% off")
  expect figures(tab)[2] == "$4,541.25"
  check_unmoved(tab, before)
  tab.type("Time for Champagne + Chocolate", "All day")
  tick_other_stores(tab, 1)
  expect tab.count(css("#plan .note")) == 0
  check_unmoved(tab, before)
}
