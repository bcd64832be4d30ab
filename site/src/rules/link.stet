// Picks and the plan as they're written in the page's address, such as "pasta.-drinks" and
// "wine-cheese-10-all_day-station.wine-pasta-25-evening-station-campus-anyway".
import ./catalog { Product, Store, Topic }
import ./picks { Pick, Picks }
import ./plan { Percent, Plan, Promotion, Stores, Time }

const anyway = "-anyway"

pub fn write_picks(picks: Picks) -> Text {
  picks.all
    .map(pick => if pick.is_required { pick.topic.word() } else { "-{pick.topic.word()}" })
    .join(".")
}

// Anyone can edit an address, so words that mean nothing here are skipped.
pub fn read_picks(text: Str) -> Picks {
  Picks.of(text.split('.').list().filter_map(word => read_pick(word)))
}

fn read_pick(word: Str) -> Pick? {
  name = word.strip_prefix("-") else word
  topic = try Topic.from_word(name)
  Pick { topic, is_required: name == word }
}

pub fn write_plan(planned: Plan) -> Text { planned.all.map(write_promotion).join(".") }

fn write_promotion(it: Promotion) -> Text {
  stores = it.store_list().map(store => store.name).join("-")
  ending = if it.overrules_hold { anyway } else { "" }
  "{it.first.name}-{it.second.name}-{it.percent}-{it.time.name}-{stores}{ending}"
}

// A promotion is skipped whole if any part of it makes no sense.
pub fn read_plan(text: Str) -> Plan {
  Plan.of(text.split('.').list().filter_map(part => read_promotion(part)))
}

fn read_promotion(text: Str) -> Promotion? {
  terms = text.strip_suffix(anyway) else text
  words = terms.split('-').list()
  [one, other, percent, time, ..] = words else return none
  (first, second) = (try Product.from_name(one), try Product.from_name(other))
  if first == second { return none }
  var stores = Set<Store>()
  for word in words[4..] { stores.add(try Store.from_name(word)) }
  Promotion {
    first,
    second,
    percent: try Percent.of(try percent.to_int()),
    stores: try Stores.of(stores),
    time: try Time.from_name(time),
    overrules_hold: text.ends_with(anyway),
  }
}
