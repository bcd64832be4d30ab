// The headline: the best pairs before anything is picked, and the best companions afterward.
import ../dashboard
import ../rules/companions { Companion, min_sightings }
import ../rules/pairs { Pair }
import ../rules/picks { Pick, Picks }
import ./plan_button { CompanionPlanButton }
import ./wording { baskets_text, pair_name, percent, times }

const card_count = 5

pub view Findings() {
  <section class="panel" id="findings" tabindex="-1">
    if dashboard.picked.all.is_empty() {
      <BestPairs/>
    } else if dashboard.matching.is_empty() {
      <NoBaskets/>
    } else {
      <BestCompanions/>
    }
  </section>
}

view BestPairs() {
  <header>
    <h2>"The strongest pairs in the shop"</h2>
    <p class="note">
      "A lift of 5× is five times as often as in comparable baskets. Click a pair to start."
    </p>
  </header>
  <div class="finds">
    for at, pair in dashboard.best_pairs.first_items(card_count) key at { <PairCard pair={pair}/> }
  </div>
}

view PairCard(pair: Pair) {
  <button class="plain find" on.click={dashboard.show(Picks.requiring([pair.first, pair.second]))}>
    <span class="emoji" aria-hidden="true">"{pair.first.emoji}{pair.second.emoji}"</span>
    <span class="lift">{times(pair.lift)}</span>
    <b class="name">{pair_name(pair.first, pair.second)}</b>
    <span class="detail">"Together in {baskets_text(pair.seen)}"</span>
  </button>
}

view BestCompanions() {
  live recommended = dashboard.ranked.filter(it => it.is_recommended())
  live requires_something = dashboard.picked.all.any(pick => pick.is_required)

  <header>
    <h2>
      if @requires_something { "Best companions" } else { "More common in these baskets" }
      if @recommended.size > card_count {
        <small>" (top {card_count} of {@recommended.size})"</small>
      }
    </h2>
    if dashboard.ranked.first() is some(top) and top.verdict == :too_few and top.lift > 1.0 {
      <p class="note withheld">
        "{top.product.emoji} Not recommended: {top.product.label}, at {times(top.lift)} but in only {baskets_text(top.seen)}."
      </p>
    } else if not @recommended.is_empty() {
      <p class="note">"More common here than chance would explain. Click one to require it too."</p>
    }
  </header>
  if @recommended.is_empty() {
    <p class="nothing">
      "Nothing to recommend from {baskets_text(dashboard.matching.size)}. "
      "A companion has to be in at least {min_sightings}, and clearly more often than in comparable ones."
    </p>
  } else {
    <div class="finds">
      for companion in @recommended.first_items(card_count) {
        <div class="companion">
          <CompanionCard companion={companion}/>
          <CompanionPlanButton companion={companion.product}/>
        </div>
      }
    </div>
  }
}

view CompanionCard(companion: Companion) {
  live here = percent(F64(companion.seen), dashboard.matching.size)
  live usually = percent(companion.expected, dashboard.matching.size)

  <button class="plain find" on.click={dashboard.set(Pick { topic: :product(companion.product) })}>
    <span class="emoji" aria-hidden="true">{companion.product.emoji}</span>
    <span class="lift">{times(companion.lift)}</span>
    <b class="name">{companion.product.label}</b>
    <span class="detail">"In {@here}, usually {@usually}"</span>
  </button>
}

view NoBaskets() {
  <header><h2>"No basket matches"</h2></header>
  <p class="nothing">
    if dashboard.picked.contradiction() is some(product) {
      "You've required {product.label} but excluded all of {product.category.label}. Remove one of the two."
    } else {
      "Nobody bought just this. Remove a pick, or click an overlap below to see what they did buy."
    }
  </p>
}
