import random
import ./invent { invent_receipts }
import ./samples { basket_of, copies, required }

fn with_pasta(baskets: [Basket], product: Product) -> Companion {
  ranked = rank_companions(baskets, Picks.requiring([:pasta]), :size)
  ranked.first_where(it => it.product == product) else panic("it isn't picked")
}

test "a perfect pair is recommended at ten sightings, and not at nine" {
  nine = with_pasta(copies(9, [:pasta, :oysters]) + copies(891, [:cola]), :oysters)
  expect (nine.seen, nine.lift.to_fixed(1), nine.verdict) == (9, "100.0", :too_few)
  ten = with_pasta(copies(10, [:pasta, :oysters]) + copies(890, [:cola]), :oysters)
  expect (ten.seen, ten.lift.to_fixed(1), ten.verdict) == (10, "90.0", :recommended)
}

test "each verdict begins where the page says it does" {
  hundred = Expectation { count: 100.0, variance: 100.0 }
  expect judge(:tea, 130, hundred).verdict == :recommended
  expect judge(:tea, 129, hundred).verdict == :chance
  expect judge(:tea, 71, hundred).verdict == :chance
  expect judge(:tea, 70, hundred).verdict == :less_often
  expect judge(:tea, 0, hundred).verdict == :less_often

  thousand = Expectation { count: 1000.0, variance: 100.0 }
  expect judge(:tea, 1200, thousand).verdict == :recommended
  expect judge(:tea, 1199, thousand).verdict == :slight
}

test "a picked category's own products aren't its companions" {
  ranked =
    rank_companions(copies(20, [:milk, :eggs]), Picks.of([required(:category(:dairy))]), :size)
  expect ranked.size == 42 and ranked.all(it => it.product.category != :dairy)
}

test "with no baskets, nothing has a lift" {
  expect rank_companions([], Picks.requiring([:tea]), :size)
    .all(it => it.lift == 0.0 and it.verdict == :too_few)
}

test "the planted pasta night is found, and nothing else" {
  ranked = rank_companions(invent_receipts(1, 4000), Picks.requiring([:pasta]), :size)
  found = ranked.filter(it => it.is_recommended()).map(it => it.product)

  // Cheese is on the list more often than beef, but has less lift because it's common anyway.
  expect found == [:marinara, :garlic, :beef, :wine, :cheese]
}

test "baskets that are filled blindly only seem to have companions until size is allowed for" {
  var rng = random.new(1)
  baskets =
    List.filled_by(3000, at => basket_of(rng.sample(Product.all, if at % 5 == 0 { 20 } else { 2 })))
  picks = Picks.requiring([:pasta])
  expect rank_companions(baskets, picks, :everything).all(it => it.is_recommended())
  expect not rank_companions(baskets, picks, :size).any(it => it.is_recommended())
}
