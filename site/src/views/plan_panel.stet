// The planned promotions, each with its evidence and its cost.
import browser
import icons { Icon }
import widgets/toasts
import ../dashboard
import ../rules/catalog { Store, Usd }
import ../rules/companions { Verdict, is_handful, min_sightings }
import ../rules/evidence { Judged }
import ../rules/plan { Promotion, max_promotions, percents }
import ../rules/plan_csv { write_csv }
import ../rules/time_of_day { TimeOfDay }
import ./wording { baskets_text, dollars, pair_name, times }

pub view PlanPanel() {
  <section class="panel" id="plan" tabindex="-1" aria-labelledby="plan-heading">
    <header>
      <h2 id="plan-heading">
        "Your plan"<small>" ({dashboard.judged.size} of {max_promotions})"</small>
      </h2>
      <button class="small" disabled={dashboard.judged.is_empty()} on.click={download()}>
        <Icon name={icons.download}/>"Download plan"
      </button>
    </header>
    if dashboard.judged.is_empty() {
      <p class="nothing">
        "No promotions yet. With nothing picked, add a pair from the table of every pair. "
        "Or require just one product, and add one of its recommended companions."
      </p>
    } else {
      <Totals/>
      <ol>
        for at, it in dashboard.judged key (it.promotion.first, it.promotion.second) {
          <PromotionRow judged={it} cost={dashboard.plan_costs.each[at]}/>
        }
      </ol>
    }
  </section>
}

fn download() {
  Files.download(File([write_csv(dashboard.judged, dashboard.plan_costs.each)], "plan.csv"))
}

view Totals() {
  <p class="totals" role="status">
    "On these receipts it costs "
    <strong class="plan-cost">{dollars(dashboard.plan_costs.total)}</strong>
    <span>
      " and reaches "<strong class="reach">{baskets_text(dashboard.plan_costs.reach)}</strong>
    </span>
  </p>
}

view PromotionRow(judged: Judged, cost: Usd) {
  live promotion = judged.promotion
  live name = pair_name(@promotion.first, @promotion.second)

  // The row takes the focus if its switch goes as it's turned off.
  <li class="promotion" tabindex="-1" class.held={not judged.is_running()}>
    <h3>
      <span aria-hidden="true">"{@promotion.first.emoji}{@promotion.second.emoji} "</span>
      <span class="name">{@name}</span>
    </h3>
    <p class="evidence">
      match judged.status {
        :qualified(lift) => {
          <span class="badge success state">{judged.status.label()}</span>
          <span class="strength"><b class="lift">{times(lift)}</b>" lift"</span>
        }
        :running_anyway(reason) => {
          <span class="badge danger state overruled">{judged.status.label()}</span>
          <span class="reason">{why_on_hold(reason)}</span>
        }
        :on_hold(reason) => {
          <span class="badge warning state">{judged.status.label()}</span>
          <span class="reason">{why_on_hold(reason)}</span>
        }
      }
      <span class="seen">{baskets_text(judged.seen)}</span>
    </p>
    <b class="cost">
      <span class="sr-only">"Costs "</span><span class="amount">{dollars(cost)}</span>
    </b>
    <button
      class="ghost icon small remove"
      aria-label="Remove {@name} from the plan"
      on.click={dashboard.remove_promotion(@promotion)}
    >
      <Icon name={icons.x}/>
    </button>
    <Terms promotion={@promotion} name={@name}/>
    <RunAnyway judged={judged} name={@name}/>
  </li>
}

view RunAnyway(judged: Judged, name: Str) {
  live promotion = judged.promotion
  live has_note = is_handful(judged.seen)
  live note_id: HtmlName = "handful-{@promotion.first.name}-{@promotion.second.name}"

  <div class="run-anyway">
    <div class="switch">
      if @promotion.overrules_hold or not judged.qualifies() {
        <label>
          <input
            type="checkbox"
            role="switch"
            aria-label="Run anyway: {name}"
            aria-describedby={if @has_note { some(@note_id) } else { none }}
            checked={@promotion.overrules_hold}
            on.change={dashboard.change_promotion(Promotion {
              ..@promotion,
              overrules_hold: checked,
            })}
          />
          "Run anyway"
        </label>
      }
    </div>
    <p class={if @has_note { "note" } else { "room-for-note" }} id={@note_id}>
      "Even with this on, it needs {min_sightings} baskets. Try more stores or another time."
    </p>
  </div>
}

view Terms(promotion: Promotion, name: Str) {
  fn set_store(store: Store, is_in: Bool) {
    match promotion.with_store(store, is_in) {
      some(changed) => dashboard.change_promotion(changed)
      none => toasts.show("A promotion needs a store. Add another before you take this one away.")
    }
  }

  <div class="terms">
    <select
      aria-label="Discount on {name}"
      value={promotion.percent}
      on.change={dashboard.change_promotion(Promotion { ..promotion, percent: value })}
    >
      for percent in percents { <option value="{percent}">"{percent}% off"</option> }
    </select>
    <select
      aria-label="Time for {name}"
      value={promotion.time}
      on.change={dashboard.change_promotion(Promotion { ..promotion, time: value })}
    >
      for time in TimeOfDay.all { <option value={time.name}>{time.label}</option> }
    </select>
    <div class="stores" role="group" aria-label="Stores for {name}">
      for store in Store.all {
        <label>
          <input
            type="checkbox"
            checked={promotion.stores.has(store)}
            on.change={set_store(store, checked)}
          />
          {store.label}
        </label>
      }
    </div>
  </div>
}

fn why_on_hold(reason: Verdict) -> Text {
  match reason {
    :slight => "Too slight a lift"
    :less_often => "Less often than by chance"
    else => reason.label
  }
}
