// Whether a promotion runs. It's judged like a pair on the first screen, as if the baskets from its
// stores and time were the only ones. If it falls short, the grocer can overrule the hold.
import ./baseline { Comparison }
import ./basket { Basket }
import ./companions { Companion, Lift, Verdict, is_handful, judge_one }
import ./lift_rule { lift_of }
import ./pairs { is_recommended_pair, times_together }
import ./picks { Picks }
import ./plan { Promotion, is_own_basket }

part proofs/evidence

pub type Status = qualified(lift: Lift) | running_anyway(reason: Verdict) | on_hold(reason: Verdict)

pub fn Status.label(self) -> Text {
  match self {
    :qualified(_) => "Running"
    :running_anyway(_) => "Running anyway"
    :on_hold(_) => "On hold"
  }
}

// `seen` is the number of the promotion's own baskets that hold both products.
pub data Judged { promotion: Promotion, seen: Int, status: Status }

pub fn Judged.qualifies(self) -> Bool { @status is :qualified(_) }

pub fn Judged.is_running(self) -> Bool { @status is :qualified(_) | :running_anyway(_) }

pub fn Judged.applies(self, basket: Basket) -> Bool {
  @is_running()
    and basket.products.has(@promotion.first)
    and basket.products.has(@promotion.second)
    and @promotion.covers(basket)
}

pub spec fn own_baskets(promotion: Promotion, baskets: [Basket]) -> [Basket] {
  baskets.filter(basket => is_own_basket(promotion, basket))
}

pub fn judge_promotion(promotion: Promotion, baskets: [Basket], comparison: Comparison) -> Judged {
  spec own = own_baskets(promotion, baskets)
  spec forward = is_recommended_pair(own, comparison, promotion.first, promotion.second)
  spec backward = is_recommended_pair(own, comparison, promotion.second, promotion.first)
  spec forward_lift = lift_of(own, Picks.only(promotion.first), comparison, promotion.second)
  spec backward_lift = lift_of(own, Picks.only(promotion.second), comparison, promotion.first)

  claim identical(result.promotion, promotion)
  claim result.seen == times_together(own, promotion.first, promotion.second)
  claim result.qualifies() == (forward or backward)
  claim result.is_running()
    == (forward or backward or (promotion.overrules_hold and result.seen >= 10))

  // Its lift is the highest that it's recommended with.
  claim if result.status is :qualified(lift) {
    ((forward and lift == forward_lift) or (backward and lift == backward_lift))
      and (not forward or lift >= forward_lift)
      and (not backward or lift >= backward_lift)
  }

  // It's said to have too few baskets only if it has.
  claim result.status != :on_hold(:recommended)
  claim if result.status == :on_hold(:too_few) { result.seen < 10 }
  claim result.status is not :running_anyway(:recommended | :too_few)

  // Whatever the rule above becomes, it never runs on a handful of its own baskets.
  claim if result.is_running() {
    baskets.count(it => {
      is_own_basket(promotion, it)
        and it.products.has(promotion.first)
        and it.products.has(promotion.second)
    }) >= 10
  } by {
    counts_own_baskets(promotion, baskets)
  }

  covered = baskets.filter(basket => promotion.covers(basket))
  one = judge_one(promotion.second, covered, Picks.only(promotion.first), comparison)
  other = judge_one(promotion.first, covered, Picks.only(promotion.second), comparison)
  best = if is_stronger(other, one) { other } else { one }
  Judged { promotion, seen: best.seen, status: status_for(best, promotion.overrules_hold) }
}

fn is_stronger(one: Companion, other: Companion) -> Bool {
  if one.verdict == other.verdict { return one.lift > other.lift }
  one.verdict.is_better_than(other.verdict)
}

// A handful is told by its count, since "less often" can be the verdict on one too.
fn status_for(best: Companion, overrules_hold: Bool) -> Status {
  if best.is_recommended() { return :qualified(best.lift) }
  if overrules_hold and not is_handful(best.seen) { return :running_anyway(best.verdict) }
  :on_hold(best.verdict)
}

// A switch lifts a hold and does nothing else. It never changes a count, a lift or a reason.
pub proof fn only_lifts_a_hold(promotion: Promotion, baskets: [Basket], comparison: Comparison) {
  spec off = judge_promotion(Promotion { ..promotion, overrules_hold: false }, baskets, comparison)
  spec on = judge_promotion(Promotion { ..promotion, overrules_hold: true }, baskets, comparison)

  claim on.seen == off.seen
  claim match off.status {
    :qualified(_) => on.status == off.status
    :running_anyway(_) => false
    :on_hold(reason) => on.status
      == if off.seen >= 10 { :running_anyway(reason) } else { off.status }
  }
}
