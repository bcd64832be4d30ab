// Sorts baskets by exactly which of the picks they hold.
import ./basket { Basket }
import ./picks { Pick, Picks, is_asked_for }

// One bar of the chart. `held` says, for each pick in turn, whether the bar's baskets hold it.
pub data Overlap { held: List<Bool>, count: Int }

pub spec fn belongs_in(bar: Overlap, picks: Picks, basket: Basket) -> Bool {
  bar.held == picks.all.map(pick => basket.holds(pick.topic))
}

// The bars that have any baskets, largest first.
pub fn overlaps(baskets: [Basket], picks: Picks) -> List<Overlap> {
  // The bars add up to the total.
  claim result.sum(bar => bar.count) == baskets.size

  // Each basket belongs in a bar, and no two bars share one.
  claim every basket in baskets {
    any bar in result { belongs_in(bar, picks, basket) }
  }

  claim every basket in baskets {
    every i, one in result {
      every j, other in result {
        i == j or not (belongs_in(one, picks, basket) and belongs_in(other, picks, basket))
      }
    }
  }

  // Each bar counts just the baskets that belong in it.
  claim every bar in result {
    bar.count == baskets.count(basket => belongs_in(bar, picks, basket))
  }

  claim every bar in result { bar.count > 0 and bar.held.size == picks.all.size }
  claim every at in 1..result.size { result[at - 1].count >= result[at].count }

  var bars = List<Overlap>()
  for done, basket in baskets {
    invariant every i, one in bars {
      every j, other in bars { i == j or one.held != other.held }
    }

    invariant every it in baskets[..done] {
      any bar in bars { belongs_in(bar, picks, it) }
    }

    invariant every bar in bars {
      bar.count == baskets[..done].count(it => belongs_in(bar, picks, it))
    }

    held = picks.all.map(pick => basket.holds(pick.topic))
    match bars.find_where(bar => bar.held == held) {
      some(at) => bars[at].count += 1
      none => bars.push(Overlap { held, count: 1 })
    }
  }

  bars.sorted_by(bar => -bar.count)
}

pub fn Overlap.holds_nothing(self) -> Bool { not @held.has(true) }

// The same topics, required or excluded so that they match just this bar's baskets.
pub fn Overlap.as_picks(self, picks: Picks) -> Picks {
  require @held.size == picks.all.size

  claim every basket: Basket {
    is_asked_for(result, basket) == belongs_in(self, picks, basket)
  }

  Picks.of(List.filled_by(@held.size, at => Pick {
    topic: picks.all[at].topic,
    is_required: @held[at],
  }))
}
