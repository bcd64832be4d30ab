// What the grocer has required or excluded, and which baskets that leaves.
import ./basket { Basket }
import ./catalog { Category, Product, Topic }

// Six picks already make up to 64 overlap bars, which is as many as anyone can read.
pub const max_picks = 6

pub data Pick { topic: Topic, is_required: Bool = true }

pub fn Pick.accepts(self, basket: Basket) -> Bool { basket.holds(@topic) == @is_required }

pub type Picks { pub readonly all: List<Pick> = [] }
  claim @all.size <= max_picks
  // Nothing is picked twice, so nothing is both required and excluded.
  claim every later in 0..@all.size {
    every earlier in 0..later { @all[earlier].topic != @all[later].topic }
  }

// The last word on a topic wins, and topics past the limit are left out.
pub fn Picks.of(picks: [Pick]) -> Picks {
  spec is_valid = picks.size <= max_picks and picks.all_distinct(pick => pick.topic)
  claim if is_valid { result.all == picks }
  claim result.all.size < picks.size or result.all == picks

  var kept = Picks {}
  for pick in picks { _ = kept.set(pick) }
  kept
}

pub fn Picks.only(product: Product) -> Picks {
  claim result.all == [Pick { topic: :product(product), is_required: true }]

  Picks { all: [Pick { topic: :product(product) }] }
}

pub fn Picks.requiring(products: [Product]) -> Picks {
  Picks.of(products.map(product => Pick { topic: :product(product) }))
}

pub fn Picks.find(self, topic: Topic) -> Pick? { @all.first_where(pick => pick.topic == topic) }

// The required product, if that's the only pick.
pub fn Picks.only_product(self) -> Product? {
  claim every it: Product {
    (result == some(it)) == (@all == [Pick { topic: :product(it), is_required: true }])
  }

  if @all.size == 1 and @all[0].is_required and @all[0].topic is :product(it) { it } else { none }
}

// Returns false if the topic is new and there's no room for it.
pub fn Picks.set(edit self, pick: Pick) -> Bool {
  claim result == (old @all.size < max_picks or old @all.any(it => it.topic == pick.topic))
  claim if result { @all.has(pick) } else { identical(self, old self) }
  claim every other in old @all { other.topic == pick.topic or @all.has(other) }
  claim every other in @all { other == pick or old @all.has(other) }

  match @all.find_where(it => it.topic == pick.topic) {
    some(at) => @all[at] = pick
    none if @all.size < max_picks => @all.push(pick)
    none => return false
  }

  true
}

pub fn Picks.remove(edit self, topic: Topic) {
  claim every pick: Pick {
    @all.has(pick) == (old @all.has(pick) and pick.topic != topic)
  }

  if @all.find_where(it => it.topic == topic) is some(at) { @all.remove(at) }
}

// Whether the product is picked, by itself or as part of its category.
pub fn Picks.covers(self, product: Product) -> Bool {
  claim result == is_picked(self, product)

  @all.any(pick => pick.topic.covers(product))
}

pub spec fn is_picked(picks: Picks, product: Product) -> Bool {
  any pick in picks.all {
    pick.topic == :product(product) or pick.topic == :category(product.category)
  }
}

pub fn Picks.accepts(self, basket: Basket) -> Bool { @all.all(pick => pick.accepts(basket)) }

pub fn Picks.narrow(self, baskets: [Basket]) -> List<Basket> {
  claim result == baskets.filter(basket => is_asked_for(self, basket))

  baskets.filter(basket => @accepts(basket))
}

// The basket has something of each required topic, and nothing of any excluded one.
pub spec fn is_asked_for(picks: Picks, basket: Basket) -> Bool {
  every pick in picks.all {
    pick.is_required == match pick.topic {
      :product(product) => basket.products.has(product)
      :category(category) => any product in basket.products { product.category == category }
    }
  }
}

// A required product whose category is excluded. No basket can satisfy both.
pub fn Picks.contradiction(self) -> Product? {
  Product.all.first_where(product => {
    @all.has(Pick { topic: :product(product) })
      and @all.has(Pick { topic: :category(product.category), is_required: false })
  })
}
