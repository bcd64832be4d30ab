// How often each product would turn up in the matching baskets if the picks made no difference.
//
// A full cart holds more of everything, so next to the average basket, any two products of the
// weekly shop look like companions. Baskets are therefore sorted into groups of comparable ones,
// and each matching basket is measured against its own group.
import ./basket { Basket }
import ./catalog { Product, Store }
import ./lift_rule { are_comparable, comparable_to, expected_by_chance, one_of_each_kind }
import ./picks { Picks, is_asked_for }
import ./tally { Tally }
import ./time_of_day { TimeOfDay }

part proofs/baseline

pub table Comparison | label: Str {
  size               | "Baskets of the same size"
  setting            | "Same size, store and time of day"
  everything         | "All baskets"
}

// The number of baskets that chance would put a product in, and how much that number would vary.
pub data Expectation { count: F64 = 0.0, variance: F64 = 0.0 }

// What comparable baskets have in common. A part that isn't compared is none.
data Likeness { size: Int? = none, store: Store? = none, time: TimeOfDay? = none }

// Some comparable baskets, and how many of them match the picks.
data Group { tally: Tally = Tally(), matching: Int = 0 }

pub type Baseline { groups: List<Group> }

pub fn Baseline.of(baskets: [Basket], picks: Picks, comparison: Comparison) -> Baseline {
  claim every product: Product {
    identical(result.expectation(product), expected_by_chance(baskets, picks, comparison, product))
  } by {
    expects_by_the_rule(result, baskets, picks, comparison, product)
  }

  var groups = Map<Likeness, Group>()
  for done, basket in baskets {
    // There's a group for each kind of basket so far, with its true counts.
    invariant is_grouping_of(groups, baskets[..done], picks, comparison)

    spec before = groups
    add_to_group(edit groups, likeness(basket, picks, comparison), basket, picks)
    proof next_grouping(before, groups, baskets, done, picks, comparison)
  }

  proof groups_are_kinds(groups, baskets, picks, comparison)
  Baseline { groups: groups.values() }
}

fn add_to_group(edit groups: Map<Likeness, Group>, shared: Likeness, basket: Basket, picks: Picks) {
  claim is_added(old groups, groups, shared, basket, picks)

  edit group = groups.get_or_insert(shared, Group {})
  group.tally.add(basket)
  if picks.accepts(basket) { group.matching += 1 }
}

// It's as if each group's matching baskets were drawn from it blindly, which gives the mean and
// variance of a hypergeometric distribution.
pub fn Baseline.expectation(self, product: Product) -> Expectation {
  Expectation {
    count: @groups.sum(group => group.mean(product)),
    variance: @groups.sum(group => group.variance(product)),
  }
}

fn Group.rate(self, product: Product) -> F64 { F64(@tally.holding(product)) / F64(@tally.baskets) }

fn Group.mean(self, product: Product) -> F64 { F64(@matching) * @rate(product) }

fn Group.variance(self, product: Product) -> F64 {
  (size, drawn, rate) = (F64(@tally.baskets), F64(@matching), @rate(product))
  if size > 1.0 { drawn * rate * (1.0 - rate) * (size - drawn) / (size - 1.0) } else { 0.0 }
}

// Picked products are left out of the size. A basket of pasta and two other things has two places
// for a companion, and would make each look too rare next to baskets that have three.
fn likeness(basket: Basket, picks: Picks, comparison: Comparison) -> Likeness {
  size = basket.products.count(product => not picks.covers(product))
  match comparison {
    :size => Likeness { size }
    :setting => Likeness { size, store: basket.store, time: TimeOfDay.at(basket.hour) }
    :everything => Likeness {}
  }
}
