// The promotions that the grocer has planned.
import ./basket { Basket }
import ./catalog { Product, Store }
import ./time_of_day { TimeOfDay }
import ./two_products { TwoProducts }

pub const max_promotions = 12

pub type Percent = Int where 5 <= it <= 50 and it % 5 == 0

pub const percents: List<Percent> = [5, 10, 15, 20, 25, 30, 35, 40, 45, 50]

pub type Stores = Set<Store> where it.size > 0

pub data Promotion {
  first: Product,
  second: Product,
  percent: Percent = 10,
  stores: Stores = Set.of(Store.all),
  time: TimeOfDay = :all_day,
  overrules_hold: Bool = false,  // This is its "Run anyway" switch.
} where first != second

pub fn Promotion.products(self) -> TwoProducts { TwoProducts(@first, @second) }

// In the catalog's order.
pub fn Promotion.store_list(self) -> List<Store> { Store.all.filter(store => @stores.has(store)) }

// This is none if it would leave no store.
pub fn Promotion.with_store(self, store: Store, is_in: Bool) -> Promotion? {
  claim (result is none) == (not is_in and every it in @stores { it == store })
  claim if result is some(changed) {
    identical(changed, Promotion { ..self, stores: changed.stores }) and every it: Store {
      changed.stores.has(it) == if it == store { is_in } else { @stores.has(it) }
    }
  }

  wanted = Store.all.filter(it => if it == store { is_in } else { @stores.has(it) })
  Promotion { ..self, stores: try Stores.of(Set.of(wanted)) }
}

// Whether the basket is from the promotion's stores and time, whatever it holds.
pub fn Promotion.covers(self, basket: Basket) -> Bool {
  claim result == is_own_basket(self, basket)

  @stores.has(basket.store) and @time.covers(basket.hour)
}

pub spec fn is_own_basket(promotion: Promotion, basket: Basket) -> Bool {
  promotion.stores.has(basket.store) and match promotion.time {
    :all_day => true
    :morning => basket.hour < 12
    :afternoon => 12 <= basket.hour < 17
    :evening => basket.hour >= 17
  }
}

pub spec fn are_one_pair(one: Promotion, other: Promotion) -> Bool {
  (one.first == other.first and one.second == other.second)
    or (one.first == other.second and one.second == other.first)
}

pub type Plan { pub readonly all: List<Promotion> = [] }
  claim @all.size <= 12
  // No pair is in the plan twice, either way round.
  claim every later in 0..@all.size {
    every earlier in 0..later { not are_one_pair(@all[earlier], @all[later]) }
  }

// Repeats of a pair, and promotions past the limit, are left out.
pub fn Plan.of(promotions: [Promotion]) -> Plan {
  claim result.all.size < promotions.size or identical(result.all, promotions)

  var kept = Plan {}
  for promotion in promotions { _ = kept.add(promotion) }
  kept
}

pub fn Plan.has(self, one: Product, other: Product) -> Bool {
  @all.any(it => it.products().are(one, other))
}

// Returns false if the pair is already in the plan, or there's no room for it.
pub fn Plan.add(edit self, promotion: Promotion) -> Bool {
  claim result == (old @all.size < 12 and every it in old @all { not are_one_pair(it, promotion) })
  claim if result { identical(@all, old @all + [promotion]) } else { identical(self, old self) }

  if @has(promotion.first, promotion.second) or @all.size >= max_promotions { return false }
  @all.push(promotion)
  true
}

// Puts the promotion in the place of the one on its pair.
pub fn Plan.change(edit self, promotion: Promotion) {
  claim @all.size == old @all.size
  claim every at, was in old @all {
    @all[at] == if are_one_pair(was, promotion) { promotion } else { was }
  }

  found = @all.find_where(it => it.products().are(promotion.first, promotion.second))
  if found is some(at) { @all[at] = promotion }
}

pub fn Plan.remove(edit self, promotion: Promotion) {
  claim @all == (old @all).filter(it => not are_one_pair(it, promotion))

  @all.retain(it => not it.products().are(promotion.first, promotion.second))
}
