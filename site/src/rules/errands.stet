// The reasons why people go shopping. These are the patterns that are planted in the receipts, and
// the analysis has to find them without reading this file.
import ./catalog { Product, Store }
import ./two_products { TwoProducts }

pub data Errand {
  // How often this errand is run, next to the others.
  weight: F64,
  peak_hour: F64,
  favorite_store: Store,
  // The average number of products that are picked up on a whim.
  whims: F64,
  // What's on the list, each with its chance of being bought.
  list: List<(Product, F64)>,
}

const top_up = Errand {
  weight: 22.0,
  peak_hour: 16.0,
  favorite_store: :high_street,
  whims: 3.0,
  list: [],
}

const weekly_shop = Errand {
  weight: 14.0,
  peak_hour: 12.0,
  favorite_store: :retail_park,
  whims: 13.0,
  list: [],
}

const commute = Errand {
  weight: 7.0,
  peak_hour: 8.0,
  favorite_store: :station,
  whims: 0.6,
  list: [(:coffee, 0.75), (:croissants, 0.65), (:bananas, 0.3)],
}

const breakfast = Errand {
  weight: 6.0,
  peak_hour: 9.0,
  favorite_store: :campus,
  whims: 2.0,
  list: [(:cereal, 0.75), (:milk, 0.6), (:oat_milk, 0.5), (:berries, 0.4), (:bananas, 0.4)],
}

const fry_up = Errand {
  weight: 6.0,
  peak_hour: 9.5,
  favorite_store: :high_street,
  whims: 2.0,
  list: [(:bacon, 0.75), (:eggs, 0.8), (:bread, 0.55), (:butter, 0.4), (:sausages, 0.3)],
}

const pasta_night = Errand {
  weight: 9.0,
  peak_hour: 18.0,
  favorite_store: :station,
  whims: 2.0,
  list: [
    (:pasta, 0.9), (:marinara, 0.75), (:garlic, 0.45), (:cheese, 0.5), (:wine, 0.35), (:beef, 0.25),
  ],
}

const taco_night = Errand {
  weight: 6.0,
  peak_hour: 17.5,
  favorite_store: :high_street,
  whims: 2.0,
  list: [
    (:tortillas, 0.9), (:salsa, 0.7), (:avocados, 0.65), (:chicken, 0.45), (:tomatoes, 0.4),
    (:cheese, 0.3),
  ],
}

const fish_supper = Errand {
  weight: 4.0,
  peak_hour: 16.5,
  favorite_store: :harborside,
  whims: 2.0,
  list: [(:salmon, 0.85), (:lemons, 0.7), (:rice, 0.5), (:wine, 0.3)],
}

const barbecue = Errand {
  weight: 5.0,
  peak_hour: 13.5,
  favorite_store: :retail_park,
  whims: 3.0,
  list: [(:buns, 0.8), (:sausages, 0.65), (:beef, 0.6), (:charcoal, 0.55), (:beer, 0.6)],
}

const movie_night = Errand {
  weight: 7.0,
  peak_hour: 20.0,
  favorite_store: :campus,
  whims: 1.0,
  list: [
    (:popcorn, 0.65), (:cola, 0.65), (:chips, 0.5), (:ice_cream, 0.4), (:chocolate, 0.35),
    (:salsa, 0.2),
  ],
}

const big_game = Errand {
  weight: 3.0,
  peak_hour: 19.0,
  favorite_store: :campus,
  whims: 1.0,
  list: [(:beer, 0.85), (:peanuts, 0.6), (:chips, 0.55)],
}

const cheese_board = Errand {
  weight: 5.0,
  peak_hour: 18.5,
  favorite_store: :harborside,
  whims: 1.5,
  list: [(:wine, 0.75), (:cheese, 0.8), (:baguette, 0.65), (:olives, 0.55), (:honey, 0.15)],
}

const new_baby = Errand {
  weight: 4.0,
  peak_hour: 19.5,
  favorite_store: :retail_park,
  whims: 2.5,
  list: [(:diapers, 0.85), (:wipes, 0.7), (:beer, 0.4), (:coffee, 0.3)],
}

const head_cold = Errand {
  weight: 3.0,
  peak_hour: 11.0,
  favorite_store: :high_street,
  whims: 1.0,
  list: [(:tissues, 0.8), (:honey, 0.55), (:lemons, 0.55), (:tea, 0.6)],
}

const birthday = Errand {
  weight: 2.5,
  peak_hour: 14.5,
  favorite_store: :retail_park,
  whims: 2.5,
  list: [(:cake, 0.85), (:candles, 0.65), (:ice_cream, 0.5), (:cola, 0.35), (:champagne, 0.2)],
}

// This one is so rare that its pairs have a huge lift, and seldom enough sightings to recommend.
const anniversary = Errand {
  weight: 0.06,
  peak_hour: 18.0,
  favorite_store: :harborside,
  whims: 1.0,
  list: [(:oysters, 0.95), (:champagne, 0.9), (:candles, 0.5)],
}

pub const errands: List<Errand> = [
  top_up, weekly_shop, commute, breakfast, fry_up, pasta_night, taco_night, fish_supper, barbecue,
  movie_night, big_game, cheese_board, new_baby, head_cold, birthday, anniversary,
]

// Someone who already has one of a pair seldom takes the other.
pub const rivals: List<TwoProducts> = [
  TwoProducts(:milk, :oat_milk),
  TwoProducts(:coffee, :tea),
  TwoProducts(:bread, :baguette),
  TwoProducts(:pasta, :rice),
]
