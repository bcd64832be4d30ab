// Shows that one pass over the baskets gives lift_rule's expectations. The Map's groups are that
// file's kinds, in the same order, so even the rounding is the same.
part of baseline

spec fn is_grouping_of(
  groups: Map<Likeness, Group>,
  baskets: [Basket],
  picks: Picks,
  comparison: Comparison,
) -> Bool {
  has_each_kind(groups.keys(), baskets, picks, comparison) and every shared: Likeness {
    is_count_of(groups.get(shared), baskets_with(shared, baskets, picks, comparison), picks)
  }
}

// The basket is counted in its own group, which goes last if it's new, and the others don't change.
spec fn is_added(
  before: Map<Likeness, Group>,
  after: Map<Likeness, Group>,
  shared: Likeness,
  basket: Basket,
  picks: Picks,
) -> Bool {
  keys = if before.keys().has(shared) { before.keys() } else { before.keys() + [shared] }
  after.keys() == keys
    and has_one_more(before.get(shared), after.get(shared), basket, picks)
    and every other: Likeness {
      other == shared or identical(after.get(other), before.get(other))
    }
}

spec fn has_each_kind(
  keys: [Likeness],
  baskets: [Basket],
  picks: Picks,
  comparison: Comparison,
) -> Bool {
  opaque

  kinds = one_of_each_kind(baskets, picks, comparison)
  keys.size == kinds.size
    and every at, kind in kinds { keys[at] == likeness(kind, picks, comparison) }
}

spec fn baskets_with(
  shared: Likeness,
  baskets: [Basket],
  picks: Picks,
  comparison: Comparison,
) -> [Basket] {
  opaque

  baskets.filter(it => likeness(it, picks, comparison) == shared)
}

spec fn Group.counts(self, alike: [Basket], picks: Picks) -> Bool {
  opaque

  @tally.baskets == alike.size
    and @matching == alike.count(it => is_asked_for(picks, it))
    and every product: Product {
      @tally.holding(product) == alike.count(it => it.products.has(product))
    }
}

spec fn is_count_of(found: Group?, alike: [Basket], picks: Picks) -> Bool {
  opaque

  if found is some(group) { group.counts(alike, picks) } else { alike.size == 0 }
}

spec fn has_one_more(before: Group?, after: Group?, basket: Basket, picks: Picks) -> Bool {
  opaque

  group = after else return false
  group.tally.baskets == (before?.tally.baskets else 0) + 1
    and group.matching == (before?.matching else 0) + Int(is_asked_for(picks, basket))
    and every product: Product {
      group.tally.holding(product)
        == (before?.tally.holding(product) else 0) + Int(basket.products.has(product))
    }
}

spec fn counts_each_kind(
  groups: [Group],
  baskets: [Basket],
  picks: Picks,
  comparison: Comparison,
) -> Bool {
  opaque

  kinds = one_of_each_kind(baskets, picks, comparison)
  groups.size == kinds.size and every at, group in groups {
    group.counts(comparable_to(kinds[at], baskets, picks, comparison), picks)
  }
}

proof fn next_grouping(
  before: Map<Likeness, Group>,
  after: Map<Likeness, Group>,
  baskets: [Basket],
  done: Int,
  picks: Picks,
  comparison: Comparison,
) {
  require 0 <= done < baskets.size
  require is_grouping_of(before, baskets[..done], picks, comparison)
  require is_added(before, after, likeness(baskets[done], picks, comparison), baskets[done], picks)
  claim is_grouping_of(after, baskets[..done + 1], picks, comparison)

  next_kind(before.keys(), after.keys(), baskets, done, picks, comparison)
  prove every shared: Likeness {
    is_count_of(
      after.get(shared),
      baskets_with(shared, baskets[..done + 1], picks, comparison),
      picks,
    )
  } by {
    next_count(before.get(shared), after.get(shared), shared, baskets, done, picks, comparison)
  }
}

proof fn next_kind(
  before: [Likeness],
  after: [Likeness],
  baskets: [Basket],
  done: Int,
  picks: Picks,
  comparison: Comparison,
) {
  require 0 <= done < baskets.size
  require has_each_kind(before, baskets[..done], picks, comparison)
  require after
    == if before.has(likeness(baskets[done], picks, comparison)) {
      before
    } else {
      before + [likeness(baskets[done], picks, comparison)]
    }

  claim has_each_kind(after, baskets[..done + 1], picks, comparison)

  kinds = one_of_each_kind(baskets[..done], picks, comparison)
  prove every kind in kinds {
    (likeness(baskets[done], picks, comparison) == likeness(kind, picks, comparison))
      == are_comparable(baskets[done], kind, picks, comparison)
  }
}

proof fn next_count(
  before: Group?,
  after: Group?,
  shared: Likeness,
  baskets: [Basket],
  done: Int,
  picks: Picks,
  comparison: Comparison,
) {
  require 0 <= done < baskets.size
  require is_count_of(before, baskets_with(shared, baskets[..done], picks, comparison), picks)
  require if likeness(baskets[done], picks, comparison) == shared {
    has_one_more(before, after, baskets[done], picks)
  } else {
    identical(before, after)
  }

  claim is_count_of(after, baskets_with(shared, baskets[..done + 1], picks, comparison), picks)

  alike = baskets_with(shared, baskets[..done], picks, comparison)
  prove baskets_with(shared, baskets[..done + 1], picks, comparison)
    == if likeness(baskets[done], picks, comparison) == shared {
      alike + [baskets[done]]
    } else {
      alike
    }
}

proof fn groups_are_kinds(
  groups: Map<Likeness, Group>,
  baskets: [Basket],
  picks: Picks,
  comparison: Comparison,
) {
  require is_grouping_of(groups, baskets, picks, comparison)
  claim counts_each_kind(groups.values(), baskets, picks, comparison)

  kinds = one_of_each_kind(baskets, picks, comparison)
  prove every at in 0..groups.size {
    groups.values()[at].counts(comparable_to(kinds[at], baskets, picks, comparison), picks)
  } by {
    alike_are_comparable(kinds[at], baskets, picks, comparison)
  }
}

proof fn alike_are_comparable(
  kind: Basket,
  baskets: [Basket],
  picks: Picks,
  comparison: Comparison,
) {
  claim baskets_with(likeness(kind, picks, comparison), baskets, picks, comparison)
    == comparable_to(kind, baskets, picks, comparison)

  prove every it in baskets {
    (likeness(it, picks, comparison) == likeness(kind, picks, comparison))
      == are_comparable(it, kind, picks, comparison)
  }
}

proof fn expects_by_the_rule(
  baseline: Baseline,
  baskets: [Basket],
  picks: Picks,
  comparison: Comparison,
  product: Product,
) {
  require counts_each_kind(baseline.groups, baskets, picks, comparison)
  claim identical(
    baseline.expectation(product),
    expected_by_chance(baskets, picks, comparison, product),
  )

  kinds = one_of_each_kind(baskets, picks, comparison)

  same_sums(baseline.groups, group => group.mean(product), kinds, kind => {
    lift_rule.draw_mean(comparable_to(kind, baskets, picks, comparison), picks, product)
  })

  same_sums(baseline.groups, group => group.variance(product), kinds, kind => {
    lift_rule.draw_variance(comparable_to(kind, baskets, picks, comparison), picks, product)
  })
}

// std's lemmas about sums are only for Ints.
proof fn same_sums(groups: [Group], f: fn(Group) -> F64, kinds: [Basket], g: fn(Basket) -> F64) {
  require groups.size == kinds.size
  require every at, group in groups { identical(f(group), g(kinds[at])) }
  claim identical(groups.sum(f), kinds.sum(g))

  if groups.size > 0 {
    last = groups.size - 1
    same_sums(groups[..last], f, kinds[..last], g)
  }
}
