import test_tabs { BrowserTab, css, open_tab }
import ../by_hand { has_any, percent_in, receipts, receipts_with, share }
import ../rules/catalog { Category }

with test_tabs

test "the bars split every basket by the picks that it holds, even an excluded one" {
  counts = [(false, true), (false, false), (true, true), (true, false)].map(((pasta, drinks)) => {
    receipts().count(it => it.products.has(:pasta) == pasta and has_any(it, :drinks) == drinks)
  })

  tab = open_tab("/?picks=pasta.-drinks")
  expect tab.texts(css(".overlap .name"))
    == ["Drinks only", "None of the picks", "Pasta + Drinks", "Pasta only"]
  expect tab.texts(css(".matrix span")) == ["·", "🧃", "·", "·", "🍝", "🧃", "🍝", "·"]
  expect tab.texts(css(".overlap .count")) == counts.map(count => count.with_commas())
  expect tab.texts(css(".overlap .share")) == counts.map(count => share(count, 8000))
  expect tab.texts(css(".overlap[aria-current] .name")) == ["Pasta only"]
  expect tab.texts(css("#overlaps .total b")) == ["8,000 baskets"]
  expect tab.count(css(".cut")) == 0 and tab.count(css(".strip .current:nth-child(4)")) == 1
  for at, count in counts {
    length = percent_in(tab.attribute(css(".overlap:nth-child({at + 1}) .fill"), "style"), "width")
    expect (length - 100.0 * F64(count) / F64(counts[0])).abs() < 0.06
    expect (tab.attribute(css(".strip :nth-child({at + 1})"), "style") else "").contains(" {count}")
  }
}

test "clicking a bar narrows to its baskets, and the bars stay as they were" {
  wine_only = receipts_with([:wine], without: [:pasta]).size.with_commas()
  tab = open_tab("/?picks=pasta.wine")
  before = tab.texts(css(".overlap"))
  tab.click("Wine only: {wine_only} baskets")
  expect tab.texts(css(".pick")) == ["without Pasta", "with Wine"]
  expect tab.texts(css(".matching strong")) == [wine_only]
  expect tab.texts(css(".overlap")) == before
}

test "only the bar for none of the picks is cut short" {
  tab = open_tab("/?picks=pasta.wine")
  expect tab.texts(css(".overlap:has(.cut) .name")) == ["None of the picks"]
  tab.click("Clear picks")
  expect tab.texts(css(".overlap .name")) == ["Every basket"] and tab.count(css(".cut")) == 0
}

test "with six picks, all 64 bars are drawn, and their counts add up to the total" {
  shelves = [Category.produce, :dairy, :bakery, :drinks, :meat, :snacks]
  groups = receipts().group_by(it => shelves.map(shelf => has_any(it, shelf)))
  counts = groups.values().map(it => it.size).sorted().reversed()
  expect counts.size == 64 and counts.sum() == 8000
  tab = open_tab("/?picks=produce.dairy.bakery.drinks.-meat.snacks")
  expect tab.texts(css(".overlap .count")) == counts.map(count => count.with_commas())
  expect tab.count(css(".strip span")) == 64 and tab.is_visible("Total of 64 bars")
}

fn is_highlight_in_view(tab: BrowserTab) -> Bool {
  (box, bar) = (tab.bounding_box(css(".bars")), tab.bounding_box(css(".overlap[aria-current]")))
  bar.y >= box.y - 1.0 and bar.y + bar.height <= box.y + box.height + 1.0
}

test "among 64 bars the highlighted one stays in view, and never covers the focus" {
  set_time_limit(120s)
  tab = open_tab("/?picks=produce.dairy.-bakery.drinks.meat.snacks")
  tab.resize(each(390, 1280), 800)
  expect is_highlight_in_view(tab)
  for (start, key) in [("first", "tab"), ("last", "shift+tab")] {
    tab.focus(css(".overlap:{start}-child"))
    for _ in 0..7 {
      tab.press(key)
      highlighted = tab.bounding_box(css(".overlap[aria-current]"))
      expect is_highlight_in_view(tab) and not tab.bounding_box(css(":focus")).overlaps(highlighted)
    }
  }
}

test "the first screen's lone bar has a small panel, with no gap below it" {
  set_time_limit(120s)
  tab = open_tab("/")
  tab.resize(each(390, 800, 1280), 800)
  (panel, receipts_panel) = (tab.bounding_box(css("#overlaps")), tab.bounding_box(css("#receipts")))
  expect panel.height < 280.0 and not panel.overlaps(receipts_panel)
  next = if receipts_panel.x == panel.x { receipts_panel } else { tab.bounding_box(css("#pairs")) }
  expect next.y - (panel.y + panel.height) < 16.0
}
