// What the grocer sells, and where.

pub type Usd = Decimal(2)

pub table Store | label: Str {
  high_street   | "High Street"
  station       | "Station"
  campus        | "Campus"
  retail_park   | "Retail Park"
  harborside    | "Harborside"
}

pub table Category | label: Str    | emoji: Str {
  produce          | "Produce"     | "🥬"
  bakery           | "Bakery"      | "🥯"
  dairy            | "Dairy"       | "🐄"
  meat             | "Meat & fish" | "🍖"
  pantry           | "Pantry"      | "🧂"
  snacks           | "Snacks"      | "🥨"
  drinks           | "Drinks"      | "🧃"
  household        | "Household"   | "🧹"
}

// `appeal` weighs how often a product is picked up on a whim, whatever the trip was for.
pub table Product | label: Str   | emoji: Str | category: Category | price: Usd | appeal: F64 {
  bananas         | "Bananas"    | "🍌"       | :produce           | 1.49       | 9.0
  berries         | "Berries"    | "🍓"       | :produce           | 3.99       | 4.0
  lemons          | "Lemons"     | "🍋"       | :produce           | 1.79       | 3.0
  avocados        | "Avocados"   | "🥑"       | :produce           | 2.99       | 3.0
  tomatoes        | "Tomatoes"   | "🍅"       | :produce           | 2.49       | 6.0
  garlic          | "Garlic"     | "🧄"       | :produce           | 0.79       | 3.0
  bread           | "Bread"      | "🍞"       | :bakery            | 2.79       | 9.0
  baguette        | "Baguette"   | "🥖"       | :bakery            | 2.29       | 2.5
  croissants      | "Croissants" | "🥐"       | :bakery            | 3.49       | 2.0
  buns            | "Buns"       | "🍔"       | :bakery            | 2.59       | 1.2
  tortillas       | "Tortillas"  | "🌮"       | :bakery            | 2.39       | 1.5
  cake            | "Cake"       | "🎂"       | :bakery            | 14.99      | 0.7
  milk            | "Milk"       | "🥛"       | :dairy             | 2.19       | 10.0
  oat_milk        | "Oat milk"   | "🌾"       | :dairy             | 3.29       | 4.0
  butter          | "Butter"     | "🧈"       | :dairy             | 3.79       | 4.5
  eggs            | "Eggs"       | "🥚"       | :dairy             | 3.59       | 7.0
  cheese          | "Cheese"     | "🧀"       | :dairy             | 5.49       | 5.0
  ice_cream       | "Ice cream"  | "🍨"       | :dairy             | 4.99       | 3.0
  beef            | "Beef"       | "🥩"       | :meat              | 7.99       | 3.0
  chicken         | "Chicken"    | "🍗"       | :meat              | 6.99       | 5.0
  bacon           | "Bacon"      | "🥓"       | :meat              | 4.79       | 2.5
  sausages        | "Sausages"   | "🌭"       | :meat              | 4.49       | 2.0
  salmon          | "Salmon"     | "🐟"       | :meat              | 9.99       | 1.5
  oysters         | "Oysters"    | "🦪"       | :meat              | 16.99      | 0.04
  pasta           | "Pasta"      | "🍝"       | :pantry            | 1.69       | 3.0
  marinara        | "Marinara"   | "🥫"       | :pantry            | 2.89       | 1.5
  rice            | "Rice"       | "🍚"       | :pantry            | 2.49       | 3.5
  cereal          | "Cereal"     | "🥣"       | :pantry            | 3.99       | 4.0
  honey           | "Honey"      | "🍯"       | :pantry            | 5.29       | 1.5
  salsa           | "Salsa"      | "🌶️"       | :pantry            | 2.99       | 1.2
  chips           | "Chips"      | "🥔"       | :snacks            | 2.69       | 5.0
  popcorn         | "Popcorn"    | "🍿"       | :snacks            | 1.99       | 1.5
  chocolate       | "Chocolate"  | "🍫"       | :snacks            | 2.29       | 6.0
  cookies         | "Cookies"    | "🍪"       | :snacks            | 2.99       | 4.5
  peanuts         | "Peanuts"    | "🥜"       | :snacks            | 2.19       | 2.0
  olives          | "Olives"     | "🫒"       | :snacks            | 3.49       | 1.5
  coffee          | "Coffee"     | "☕"       | :drinks            | 6.49       | 4.5
  tea             | "Tea"        | "🍵"       | :drinks            | 3.29       | 3.5
  cola            | "Cola"       | "🥤"       | :drinks            | 1.99       | 4.0
  beer            | "Beer"       | "🍺"       | :drinks            | 8.99       | 3.0
  wine            | "Wine"       | "🍷"       | :drinks            | 11.99      | 3.0
  champagne       | "Champagne"  | "🍾"       | :drinks            | 34.99      | 0.15
  diapers         | "Diapers"    | "👶"       | :household         | 12.49      | 0.8
  wipes           | "Wipes"      | "🧴"       | :household         | 2.99       | 1.0
  tissues         | "Tissues"    | "🤧"       | :household         | 1.89       | 2.0
  soap            | "Soap"       | "🧼"       | :household         | 2.49       | 4.0
  charcoal        | "Charcoal"   | "🔥"       | :household         | 7.49       | 0.4
  candles         | "Candles"    | "🕯️"       | :household         | 1.99       | 0.5
}

pub fn Category.products(self) -> List<Product> {
  Product.all.filter(product => product.category == self)
}

// Something that can be required or excluded: one product, or a whole category.
pub type Topic = product(Product) | category(Category)

// Each category, followed by its products.
pub const topics: List<Topic> = Category.all.flat_map(category => {
  [Topic.category(category)] + category.products().map(product => Topic.product(product))
})

pub fn Topic.covers(self, product: Product) -> Bool {
  match self {
    :product(it) => product == it
    :category(it) => product.category == it
  }
}

pub fn Topic.label(self) -> Text {
  match self {
    :product(it) => it.label
    :category(it) => it.label
  }
}

pub fn Topic.emoji(self) -> Text {
  match self {
    :product(it) => it.emoji
    :category(it) => it.emoji
  }
}

// The topic's name in an address.
pub fn Topic.word(self) -> Text {
  match self {
    :product(it) => it.name
    :category(it) => it.name
  }
}

pub fn Topic.from_word(word: Str) -> Topic? { topics.first_where(topic => topic.word() == word) }
