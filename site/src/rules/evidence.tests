import ./catalog { Product, Store }
import ./invent { invent_receipts }
import ./pairs { recommended_pairs }
import ./samples { copies }
import ./time_of_day { TimeOfDay }

const wine_and_cheese = Promotion { first: :wine, second: :cheese }

test "a promotion needs ten baskets in its own stores, however many it has elsewhere" {
  (count, is_enough) = each((9, false), (10, true))
  baskets = copies(count, [:wine, :cheese], :station)
    + copies(500, [:soap], :station)
    + copies(300, [:wine, :cheese], :campus)
  promotion = Promotion { ..wine_and_cheese, stores: Set.of([Store.station]) }
  judged = judge_promotion(promotion, baskets, each(Comparison.all))
  expect judged.seen == count
  expect judged.status == if is_enough { Status.qualified(51.0) } else { :on_hold(:too_few) }
}

test "the day is divided at noon and 5 pm" {
  both = [Product.wine, :cheese]
  baskets = copies(1, both, hour: 11)
    + copies(2, both, hour: 12)
    + copies(4, both, hour: 16)
    + copies(8, both, hour: 17)
  counts = TimeOfDay.all.map(
    time => judge_promotion(Promotion { ..wine_and_cheese, time }, baskets, :size).seen
  )
  expect counts == [15, 1, 6, 8]
}

test "a promotion with no baskets at all is on hold" {
  expect judge_promotion(wine_and_cheese, [], :size).status == :on_hold(:too_few)
}

test "a promotion has the same reason for its hold either way round, and run anyway" {
  (others, reason) = each(
    (copies(80, [:tea]) + copies(20, [:cola]), Verdict.slight),
    (copies(80, [:tea]), Verdict.chance),
    (copies(200, [:tea]) + copies(200, [:honey]), Verdict.less_often),
  )
  baskets = copies(100, [:honey, :tea]) + others
  for (first, second) in [(Product.honey, Product.tea), (:tea, :honey)] {
    expect judge_promotion(Promotion { first, second }, baskets, :everything).status
      == :on_hold(reason)
    overruled = Promotion { first, second, overrules_hold: true }
    expect judge_promotion(overruled, baskets, :everything).status == :running_anyway(reason)
  }
}

test "a promotion can't be run anyway on a handful of its own baskets, whatever its reason" {
  apart = copies(200, [:wine], :station) + copies(200, [:cheese], :station)
  (count, others, wanted) = each(
    (0, List<Basket>(), Status.on_hold(:too_few)),
    (9, List<Basket>(), Status.on_hold(:too_few)),
    (10, List<Basket>(), Status.running_anyway(:chance)),
    (9, apart, Status.on_hold(:less_often)),
    (10, apart, Status.running_anyway(:less_often)),
  )
  baskets =
    copies(count, [:wine, :cheese], :station) + others + copies(300, [:wine, :cheese], :campus)
  promotion = Promotion { ..wine_and_cheese, stores: Set.of([Store.station]), overrules_hold: true }
  judged = judge_promotion(promotion, baskets, :everything)
  expect (judged.seen, judged.status) == (count, wanted)
}

test "a promotion that qualifies has its lift, whatever its switch says" {
  baskets = copies(10, [:wine, :cheese]) + copies(500, [:soap])
  promotion = Promotion { ..wine_and_cheese, overrules_hold: each(false, true) }
  expect judge_promotion(promotion, baskets, :everything).status == :qualified(51.0)
}

test "a promotion runs just if its baskets alone would put it on the first screen, with that lift" {
  baskets = invent_receipts(3, 3000)
  own = baskets.filter(it => it.store is :station | :campus and it.hour >= 17)
  comparison = each(Comparison.all)
  listed = recommended_pairs(own, comparison)
  expect listed.any(pair => pair.products().has(:wine))
  for product in Product.all {
    if product == :wine { continue }
    stores = Set.of([Store.station, :campus])
    one = judge_promotion(
      Promotion { first: :wine, second: product, stores, time: :evening },
      baskets,
      comparison,
    )
    other = judge_promotion(
      Promotion { first: product, second: :wine, stores, time: :evening },
      baskets,
      comparison,
    )
    expect (one.seen, one.status) == (other.seen, other.status)
    match listed.first_where(pair => pair.products().has(:wine) and pair.products().has(product)) {
      some(pair) => expect (one.seen, one.status) == (pair.seen, :qualified(pair.lift))
      none => expect not one.is_running()
    }
  }
}
