import ./catalog { topics }
import ./samples { excluded, required }

test "picks read back from a link" (wanted: List<Pick>) {
  picks = Picks.of(wanted)
  expect read_picks(write_picks(picks)) == picks
}

test "no two topics share a name" {
  expect Set.of(topics.map(it => it.word())).size == topics.size
}

test "a damaged link keeps what makes sense" {
  expect read_picks("pasta..caviar.-.drinks.--tea.-drinks").all
    == [required(:product(:pasta)), excluded(:category(:drinks))]
}

test "a link with too many picks keeps its first six" {
  expect write_picks(read_picks("milk.eggs.-tea.rice.soap.dairy.beer.-milk"))
    == "-milk.eggs.-tea.rice.soap.dairy"
}

test "a plan reads back from a link" (wanted: List<Promotion>) {
  planned = Plan.of(wanted)
  expect read_plan(write_plan(planned)) == planned
}

test "each promotion has its own switch, which is off in a link that doesn't mention it" {
  written = "tea-honey-5-morning-station-campus-anyway.wine-cheese-10-all_day-station"
  planned = read_plan(written)
  expect planned.all.map(it => it.overrules_hold) == [true, false]
  expect planned.all[0].store_list() == [:station, :campus]
  expect write_plan(planned) == written
}

test "a promotion that makes no sense, or repeats a pair, is skipped, and its neighbors are kept" {
  damaged = each(
    "",
    "tea",
    "tea-tea-10-all_day-campus",
    "tea-caviar-10-all_day-campus",
    "tea-dairy-10-all_day-campus",
    "tea-honey-0-all_day-campus",
    "tea-honey-12-all_day-campus",
    "tea-honey-55-all_day-campus",
    "tea-honey--10-all_day-campus",
    "tea-honey-99999999999999999999-all_day-campus",
    "tea-honey-10-night-campus",
    "tea-honey-10-all_day",
    "tea-honey-10-all_day-",
    "tea-honey-10-all_day-campus-moon",
    "tea-honey-10-all_day-anyway",
    "tea-honey-10-all_day-anyway-campus",
    "tea-honey-10-all_day-campus-anyway-anyway",
    "cheese-wine-50-morning-campus",
    "cheese-wine-50-morning-campus-anyway",
  )
  (before, after) = ("wine-cheese-10-all_day-station", "tea-honey-25-evening-station-campus")
  expect write_plan(read_plan("{before}.{damaged}.{after}")) == "{before}.{after}"
}

test "a link with too many promotions keeps the first twelve that make sense" {
  written = Product.all[..14].map(it => "wine-{it.name}-5-morning-campus")
  expect write_plan(read_plan("junk.{written[0]}.{written.join(".")}")) == written[..12].join(".")
}

test "a store that's named twice counts once" {
  expect write_plan(read_plan("tea-honey-5-morning-campus-station-campus"))
    == "tea-honey-5-morning-station-campus"
}

test "all of an address that the page wrote is in use" (
  promotions: List<Promotion>,
  wanted: List<Pick>,
  batch: u32,
  comparison: Comparison,
) {
  (planned, picked) = (Plan.of(promotions), Picks.of(wanted))
  (plan_text, picks_text) = (write_plan(planned), write_picks(picked))
  address = "/?plan={plan_text}&picks={picks_text}&batch={batch}&compare={comparison.name}"
  expect Link.read(address) == Link { picked, planned, batch, comparison, unused: Unused {} }
}

test "each parameter is read by the name that it's written with" {
  parameter = each(Parameter.all)
  expect first_value(query_of("{parameter.set_to("a&b")}"), parameter) == "a&b"
}

test "a parameter is read from its first value, even an empty one, and never from the fragment" {
  link = Link.read("/?picks=&picks=wine&batch=&batch=2&compare=moon&compare=setting#&plan=junk")
  expect (link.picked.all.size, link.batch, link.comparison) == (0, 1, :size)
  expect link.unused == Unused { picks: 1, has_unread_batch: true, has_unread_comparison: true }
}
