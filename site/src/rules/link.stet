// Picks and the plan as they're written in the page's address, such as "pasta.-drinks" and
// "wine-cheese-10-all_day-station.wine-pasta-25-evening-station-campus-anyway".
import url { Param }
import ./baseline { Comparison }
import ./catalog { Product, Store, Topic }
import ./picks { Pick, Picks }
import ./plan { Percent, Plan, Promotion, Stores, Time }

const anyway = "-anyway"

fn parts_of(text: Str) -> List<Str> { text.split('.').list().filter(part => not part.is_empty()) }

pub fn write_picks(picks: Picks) -> Text {
  picks.all
    .map(pick => if pick.is_required { pick.topic.word() } else { "-{pick.topic.word()}" })
    .join(".")
}

// Anyone can edit an address, so words that mean nothing here are skipped.
pub fn read_picks(text: Str) -> Picks {
  // Unused.of goes by the number of picks, so that has to fall short whenever a part is lost.
  spec parts = parts_of(text)
  claim result.all.size <= parts.size
  claim if result.all.size == parts.size {
    every at, part in parts { read_pick(part) == some(result.all[at]) }
  }

  Picks.of(parts_of(text).filter_map(word => read_pick(word)))
}

fn read_pick(word: Str) -> Pick? {
  name = word.strip_prefix("-") else word
  topic = try Topic.from_word(name)
  Pick { topic, is_required: name == word }
}

pub fn write_plan(planned: Plan) -> Text { planned.all.map(write_promotion).join(".") }

fn write_promotion(it: Promotion) -> Text {
  stores = it.store_list().map(store => store.name).join("-")
  ending = if it.overrules_hold { anyway } else { "" }
  "{it.first.name}-{it.second.name}-{it.percent}-{it.time.name}-{stores}{ending}"
}

// A promotion is skipped whole if any part of it makes no sense.
pub fn read_plan(text: Str) -> Plan {
  spec parts = parts_of(text)
  claim result.all.size <= parts.size
  claim if result.all.size == parts.size {
    every at, part in parts { read_promotion(part) == some(result.all[at]) }
  }

  Plan.of(parts_of(text).filter_map(part => read_promotion(part)))
}

fn read_promotion(text: Str) -> Promotion? {
  terms = text.strip_suffix(anyway) else text
  words = terms.split('-').list()
  [one, other, percent, time, ..] = words else return none
  (first, second) = (try Product.from_name(one), try Product.from_name(other))
  if first == second { return none }
  var stores = Set<Store>()
  for word in words[4..] { stores.add(try Store.from_name(word)) }
  Promotion {
    first,
    second,
    percent: try Percent.of(try percent.to_int()),
    stores: try Stores.of(stores),
    time: try Time.from_name(time),
    overrules_hold: text.ends_with(anyway),
  }
}

pub fn read_batch(text: Str) -> u32? { u32.of(try text.to_int()) }

// What an address holds that the page isn't using.
pub data Unused {
  promotions: Int = 0,
  picks: Int = 0,
  has_batch: Bool = false,
  has_comparison: Bool = false,
}

// This takes what's in use from all that's written, so it needn't know why anything was skipped.
// It also sees a parameter that's given twice, of which the page only reads the first.
pub fn Unused.of(
  query: [Param],
  planned: Plan,
  picked: Picks,
  batch: u32,
  comparison: Comparison,
) -> Unused {
  Unused {
    promotions: values_of(query, "plan").sum(it => parts_of(it).size) - planned.all.size,
    picks: values_of(query, "picks").sum(it => parts_of(it).size) - picked.all.size,
    has_batch: values_of(query, "batch").any(it => read_batch(it) != batch),
    has_comparison: values_of(query, "compare").any(it => it != comparison.name),
  }
}

pub fn Unused.is_within(self, other: Unused) -> Bool {
  @promotions <= other.promotions
    and @picks <= other.picks
    and (other.has_batch or not @has_batch)
    and (other.has_comparison or not @has_comparison)
}

pub fn query_of(address: Str) -> List<Param> {
  (before_fragment, _) = address.cut('#')
  (_, query) = before_fragment.cut('?')
  url.parse_query(query else "")
}

fn values_of(query: [Param], name: Str) -> List<Text> {
  query.filter(it => it.name == name and not it.value.is_empty()).map(it => copy it.value)
}
