import ./companions { rank_companions }
import ./invent { invent_receipts }
import ./picks { Picks }

expect [0.0, 0.5, 1.0, 2.0, 16.0, 900.0].map(distance_for) == [47.0, 47.0, 40.0, 33.0, 12.0, 12.0]

test "each product is as far out as its lift says, and covers no other" {
  picks = Picks.only(each(Product.pasta, Product.cake, Product.soap, Product.oysters))
  ranked = rank_companions(invent_receipts(1, 2000), picks, :size)
  spots = spots_by_lift(ranked)
  expect spots.size == 47
  for companion in ranked {
    spot = spots.first_where(it => it.product == companion.product) else panic("it has no spot")
    distance = spot.center.distance_to(Point { x: 50.0, y: 50.0 })
    expect (distance - distance_for(companion.lift)).abs() < 0.01
    expect companion.is_recommended() or not spot.is_featured
    expect spots.all(
      it => it == spot or it.center.distance_to(spot.center) >= (it.size + spot.size) / 2.0
    )
  }
}
