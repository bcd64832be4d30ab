// How some baskets are spread over sizes, hours and stores.
import ./basket { Basket, first_hour, last_hour }
import ./catalog { Store, Usd }

// Baskets of this size and larger share the last bar.
pub const largest_size = 15

pub data Profile {
  baskets: Int = 0,
  products: Int = 0,
  spent: Usd = 0,
  // This starts at size 0, and the next at the first hour.
  by_size: List<Int> = List.filled(largest_size + 1, 0),
  by_hour: List<Int> = List.filled(last_hour - first_hour + 1, 0),
  by_store: List<Int> = List.filled(Store.all.size, 0),
}

pub fn Profile.of(baskets: [Basket]) -> Profile {
  claim result.baskets == baskets.size
  claim result.by_size.sum() == baskets.size
  claim result.by_hour.sum() == baskets.size
  claim result.by_store.sum() == baskets.size

  // Each bar counts just the baskets of its own size, hour or store.
  claim result.by_size.size == largest_size + 1
  claim every size in 0..largest_size {
    result.by_size[size] == baskets.count(it => it.products.size == size)
  }

  claim result.by_size[largest_size] == baskets.count(it => it.products.size >= largest_size)
  claim result.by_hour.size == last_hour - first_hour + 1
  claim every at, count in result.by_hour {
    count == baskets.count(it => it.hour == first_hour + at)
  }

  claim result.by_store.size == Store.all.size
  claim every at, count in result.by_store {
    count == baskets.count(it => it.store == Store.all[at])
  }

  // These are the totals behind the averages.
  claim result.products == baskets.sum(it => it.products.size)
  claim result.spent.units == baskets.sum(it => it.products.sum(product => product.price.units))

  var profile = Profile { baskets: baskets.size }
  for basket in baskets {
    profile.products += basket.products.size
    profile.spent += basket.total()
    profile.by_size[min(basket.products.size, largest_size)] += 1
    profile.by_hour[basket.hour - first_hour] += 1
    profile.by_store[Int(basket.store)] += 1
  }

  profile
}

pub fn Profile.average_size(self) -> F64 {
  require @baskets > 0

  F64(@products) / F64(@baskets)
}

pub fn Profile.average_spend(self) -> Usd {
  require @baskets > 0

  @spent.div(@baskets, :half_up)
}
