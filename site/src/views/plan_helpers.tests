// What the page tests use to work the plan's controls, and to read it back.
import test_tabs { BrowserTab, css }
import ../rules/catalog { Store }

pub const everywhere = "high_street-station-campus-retail_park-harborside"

pub const pasta_switch = "Run anyway: Wine + Pasta"

pub fn add(tab: BrowserTab, pair: Str) { tab.click("Add to plan: {pair}") }

pub fn store_box(position: Int, store: Store) -> Text {
  css(".promotion:nth-child({position}) .stores label:nth-child({Int(store) + 1}) input")
}

pub fn names(tab: BrowserTab) -> List<Text> { tab.texts(css("#plan .name")) }

pub fn stores_of(tab: BrowserTab, position: Int) -> List<Store> {
  Store.all.filter(store => tab.is_checked(store_box(position, store)))
}

// What's said of the promotion at this position, counting from 1.
pub fn evidence(tab: BrowserTab, position: Int) -> List<Text> {
  tab.texts(css(".promotion:nth-child({position}) .evidence > span"))
}

// Each promotion's cost, and then the plan's cost and its reach.
pub fn figures(tab: BrowserTab) -> List<Text> {
  tab.texts(css("#plan .amount")) + tab.texts(css(".plan-cost")) + tab.texts(css(".reach"))
}
