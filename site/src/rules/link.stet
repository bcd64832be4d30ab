// What the page's address holds: the picks, the plan, the batch of receipts and "Lift against".
// Picks are written as "pasta.-drinks", and a plan as
// "wine-cheese-10-all_day-station.wine-pasta-25-evening-station-campus-anyway".
import url { Param }
import ./baseline { Comparison }
import ./catalog { Product, Store, Topic }
import ./picks { Pick, Picks }
import ./plan { Percent, Plan, Promotion, Stores }
import ./time_of_day { TimeOfDay }

const anyway = "-anyway"

// These are their names in the address. Each has a field in Link for what's read from it, and one
// in Unused for what's lost.
pub type Parameter = picks | plan | batch | compare

// An Href needs a parameter's name to be written out.
pub fn Parameter.set_to(self, value: Str) -> Href {
  match self {
    :picks => "?picks={value}"
    :plan => "?plan={value}"
    :batch => "?batch={value}"
    :compare => "?compare={value}"
  }
}

pub data Link { picked: Picks, planned: Plan, batch: u32, comparison: Comparison, unused: Unused }

// What an address holds that the page isn't using.
pub data Unused {
  promotions: Int = 0,
  picks: Int = 0,
  has_unread_batch: Bool = false,
  has_unread_comparison: Bool = false,
}

// A parameter that's given twice is read from its first value. What's unused is all that's written,
// less what's in use, so this needn't know why anything was skipped.
pub fn Link.read(address: Str) -> Link {
  query = query_of(address)
  picked = read_picks(first_value(query, :picks))
  planned = read_plan(first_value(query, :plan))
  batch = read_batch(first_value(query, :batch)) else 1
  comparison = Comparison.from_name(first_value(query, :compare)) else :size
  unused = Unused {
    promotions: filled_values(query, :plan).sum(it => parts_of(it).size) - planned.all.size,
    picks: filled_values(query, :picks).sum(it => parts_of(it).size) - picked.all.size,
    has_unread_batch: filled_values(query, :batch).any(it => read_batch(it) != batch),
    has_unread_comparison: filled_values(query, :compare).any(it => it != comparison.name),
  }

  Link { picked, planned, batch, comparison, unused }
}

fn query_of(address: Str) -> List<Param> {
  (before_fragment, _) = address.cut('#')
  (_, query) = before_fragment.cut('?')
  url.parse_query(query else "")
}

fn first_value(query: [Param], parameter: Parameter) -> Text {
  query.first_where(it => it.name == parameter.name)?.value else ""
}

fn filled_values(query: [Param], parameter: Parameter) -> List<Text> {
  query.filter(it => it.name == parameter.name and not it.value.is_empty()).map(it => copy it.value)
}

fn parts_of(text: Str) -> List<Str> { text.split('.').list().filter(part => not part.is_empty()) }

fn read_batch(text: Str) -> u32? { u32.of(try text.to_int()) }

pub fn write_picks(picks: Picks) -> Text {
  picks.all
    .map(pick => if pick.is_required { pick.topic.word() } else { "-{pick.topic.word()}" })
    .join(".")
}

// Anyone can edit an address, so words that mean nothing here are skipped.
fn read_picks(text: Str) -> Picks {
  // Link.read goes by the number of picks, so that has to fall short whenever a part is lost.
  spec parts = parts_of(text)
  claim result.all.size <= parts.size
  claim if result.all.size == parts.size {
    every at, part in parts { read_pick(part) == some(result.all[at]) }
  }

  Picks.of(parts_of(text).filter_map(word => read_pick(word)))
}

fn read_pick(word: Str) -> Pick? {
  name = word.strip_prefix("-") else word
  topic = try Topic.from_word(name)
  Pick { topic, is_required: name == word }
}

pub fn write_plan(planned: Plan) -> Text { planned.all.map(write_promotion).join(".") }

fn write_promotion(it: Promotion) -> Text {
  stores = it.store_list().map(store => store.name).join("-")
  ending = if it.overrules_hold { anyway } else { "" }
  "{it.first.name}-{it.second.name}-{it.percent}-{it.time.name}-{stores}{ending}"
}

// A promotion is skipped whole if any part of it makes no sense.
fn read_plan(text: Str) -> Plan {
  spec parts = parts_of(text)
  claim result.all.size <= parts.size
  claim if result.all.size == parts.size {
    every at, part in parts { read_promotion(part) == some(result.all[at]) }
  }

  Plan.of(parts_of(text).filter_map(part => read_promotion(part)))
}

fn read_promotion(text: Str) -> Promotion? {
  terms = text.strip_suffix(anyway) else text
  words = terms.split('-').list()
  [one, other, percent, time, ..] = words else return none
  (first, second) = (try Product.from_name(one), try Product.from_name(other))
  if first == second { return none }
  var stores = Set<Store>()
  for word in words[4..] { stores.add(try Store.from_name(word)) }
  Promotion {
    first,
    second,
    percent: try Percent.of(try percent.to_int()),
    stores: try Stores.of(stores),
    time: try TimeOfDay.from_name(time),
    overrules_hold: text.ends_with(anyway),
  }
}
