import ./catalog { Store }
import ./evidence { Status }
import ./plan { Promotion, percents }
import ./samples { basket_of, copies }
import ./time_of_day { TimeOfDay }

fn running(first: Product, second: Product, percent: Percent) -> Judged {
  Judged { promotion: Promotion { first, second, percent }, seen: 10, status: :qualified(2.0) }
}

test amount_off {
  :wine, 10   => 1.20
  :cheese, 10 => 0.55
  :wine, 50   => 6.00
  :cheese, 50 => 2.75
  :pasta, 25  => 0.42
  :garlic, 5  => 0.04
}

test "a shared product gets the highest percentage once, and a tie goes to the earlier promotion" {
  baskets = copies(1, [:wine, :cheese, :pasta]) + copies(1, [:wine, :tea])
  (percent, wanted) = each(
    (5, Costs { each: [1.75, 0.08], total: 1.83, reach: 1 }),
    (10, Costs { each: [1.75, 0.17], total: 1.92, reach: 1 }),
    (25, Costs { each: [0.55, 3.42], total: 3.97, reach: 1 }),
  )
  judged = [running(:wine, :cheese, 10), running(:pasta, :wine, Percent(percent))]
  expect Costs.of(judged, baskets) == wanted
}

test "a promotion on hold costs nothing, reaches nobody and outbids no other" {
  held = Judged { ..running(:wine, :pasta, 50), status: :on_hold(:chance) }
  baskets = copies(1, [:wine, :cheese, :pasta]) + copies(1, [:wine, :pasta])
  expect Costs.of([held, running(:wine, :cheese, 10)], baskets)
    == Costs { each: [0, 1.75], total: 1.75, reach: 1 }
}

test "a promotion that runs anyway bears costs, reaches baskets and wins ties like any other" {
  anyway = Judged { ..running(:wine, :pasta, 10), status: :running_anyway(:chance) }
  baskets = copies(1, [:wine, :cheese, :pasta]) + copies(1, [:wine, :pasta])
  expect Costs.of([anyway, running(:wine, :cheese, 10)], baskets)
    == Costs { each: [2.74, 0.55], total: 3.29, reach: 2 }
}

expect Costs.of([], copies(3, [:wine])) == Costs { each: [] }

// With so few products, stores and percentages, promotions often overlap and tie.
const stock: List<Product> = [:wine, :cheese, :pasta, :garlic]

type Few = Int where 0 <= it < 4
type Standing = qualified | overruled | held

type Offer {
  first: Few,
  second: Few,
  step: Few,
  time: TimeOfDay,
  is_local: Bool,
  standing: Standing,
}

type Trip { lacks: List<Few>, is_local: Bool, hour: Few }
type Offers = List<Offer> where it.size <= 12

fn Offer.judged(self) -> Judged? {
  if stock[@first] == stock[@second] { return none }
  promotion = Promotion {
    first: stock[@first],
    second: stock[@second],
    percent: percents[3 * @step],
    stores: Set.of(if @is_local { [Store.campus] } else { Store.all }),
    time: @time,
    overrules_hold: @standing == :overruled,
  }

  status = match @standing {
    :qualified => Status.qualified(2.0)
    :overruled => :running_anyway(:chance)
    :held => :on_hold(:chance)
  }

  Judged { promotion, seen: 10, status }
}

fn Trip.basket(self) -> Basket {
  lacking = @lacks.first_items(2).map(at => stock[at])
  store = if @is_local { Store.campus } else { :station }
  basket_of(stock.filter(it => not lacking.has(it)), store, [11, 12, 16, 17][@hour])
}

// A slow, plain till, written from README.md's rules on cost. The best promotions go first, and
// each marks the lines that are left.
fn ring_up(judged: [Judged], baskets: [Basket]) -> Costs {
  var cents = List.filled(judged.size, 0), reach = 0
  order = List.filled_by(judged.size, at => at).sorted_by(at => -judged[at].promotion.percent)
  for basket in baskets {
    var marked = List<Product>()
    now = match basket.hour {
      7..=11 => TimeOfDay.morning
      12..=16 => TimeOfDay.afternoon
      else => TimeOfDay.evening
    }

    for at in order {
      Promotion { first, second, percent, stores, time, overrules_hold: _ } = judged[at].promotion
      if judged[at].status is :on_hold(_) or not stores.has(basket.store) { continue }
      if time != :all_day and time != now { continue }
      if not basket.products.has(first) or not basket.products.has(second) { continue }
      for product in [first, second] {
        if marked.has(product) { continue }
        marked.push(product)
        hundredths = product.price.units * percent
        cents[at] += hundredths / 100 + Int(hundredths % 100 >= 50)
      }
    }

    if not marked.is_empty() { reach += 1 }
  }

  Costs { each: cents.map(it => Usd.units(it)), total: Usd.units(cents.sum()), reach }
}

test "any small plan costs what a plain till gives" (planned: Offers, trips: List<Trip>) {
  (judged, baskets) = (planned.filter_map(it => it.judged()), trips.map(it => it.basket()))
  expect Costs.of(judged, baskets) == ring_up(judged, baskets)
}
