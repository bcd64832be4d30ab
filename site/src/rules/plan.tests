fn pairs_in(planned: Plan) -> List<(Product, Product)> {
  planned.all.map(it => (it.first, it.second))
}

test "the discounts on offer are all those that a promotion can have" {
  for number in -5..=105 {
    expect percents.any(it => it == number) == (Percent.of(number) is not none)
  }
}

test "a promotion starts at 10%, in all five stores, all day, with its switch off" {
  added = Promotion { first: :wine, second: :cheese }
  expect (added.percent, added.store_list(), added.time) == (10, Store.all, :all_day)
  expect not added.overrules_hold
}

test "a pair is the same either way round, and a change or a removal keeps the order" {
  var planned =
    Plan.of([Product.cheese, :pasta, :olives].map(it => Promotion { first: :wine, second: it }))
  expect planned.has(:cheese, :wine) and not planned.has(:cheese, :pasta)
  expect not planned.add(Promotion { first: :cheese, second: :wine })
  planned.change(Promotion { first: :wine, second: :pasta, percent: 25 })
  expect planned.all.map(it => it.percent) == [10, 25, 10]
  planned.remove(Promotion { first: :cheese, second: :wine })
  expect pairs_in(planned) == [(:wine, :pasta), (:wine, :olives)]
}

test "a thirteenth promotion is refused until one is removed, and then goes last" {
  wanted = Product.all[..13].map(it => Promotion { first: :wine, second: it })
  var planned = Plan.of(wanted[..12])
  expect not planned.add(wanted[12]) and planned.all == wanted[..12]
  planned.remove(wanted[0])
  expect planned.add(wanted[12]) and planned.all == wanted[1..]
}
