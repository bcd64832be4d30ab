// A bar for each exact combination of the picks. Clicking one narrows to its baskets.
import ../dashboard
import ../rules/overlaps { Overlap, overlaps }
import ../rules/picks { Picks }
import ./wording { baskets_text, percent }

pub view OverlapChart() {
  live bars = overlaps(dashboard.receipts, dashboard.picked)
  live total = @bars.sum(bar => bar.count)
  live full_length = count_at_full_length(@bars)

  <section class="panel" id="overlaps">
    <header>
      <h2>"Exact overlaps"</h2>
      <p class="note">
        "Each basket is in the one bar for just the picks that it holds. Click a bar to narrow to it."
      </p>
    </header>
    <div class="strip" aria-hidden="true">
      for at, bar in @bars key at {
        <span
          class.current={bar.as_picks(dashboard.picked) == dashboard.picked}
          style.flex-grow="{bar.count}"
        ></span>
      }
    </div>
    <div class="bars scrolls">
      for at, bar in @bars key at {
        <OverlapBar bar={bar} picks={dashboard.picked} total={@total} full_length={@full_length}/>
      }
      if dashboard.picked.all.size < 2 {
        <p class="note hint">"Pick two or more things to see how they overlap."</p>
      }
    </div>
    <p class="total">
      <span>"Total of {@bars.size.with_noun("bar", "bars")}"</span><b>{baskets_text(@total)}</b>
    </p>
  </section>
}

view OverlapBar(bar: Overlap, picks: Picks, total: Int, full_length: Int) {
  live name = name_of(bar, picks)
  live length = 100.0 * F64(min(bar.count, full_length)) / F64(full_length)

  <button
    class="plain overlap"
    aria-label="{@name}: {baskets_text(bar.count)}"
    aria-current={if bar.as_picks(picks) == picks { "true" }}
    on.click={dashboard.show(bar.as_picks(picks))}
  >
    <span class="matrix">
      for at, pick in picks.all key at {
        <span>
          if bar.held[at] { {pick.topic.emoji()} } else { "·" }
        </span>
      }
    </span>
    <span class="name">{@name}</span>
    <b class="count">{bar.count.with_commas()}</b>
    <span
      class="fill"
      class.cut={bar.count > full_length}
      style.width="{@length.round_to(1)}%"
    ></span>
    <span class="share">{percent(F64(bar.count), total)}</span>
  </button>
}

fn name_of(bar: Overlap, picks: Picks) -> Text {
  if picks.all.is_empty() { return "Every basket" }
  held = bar.as_picks(picks).all.filter(pick => pick.is_required).map(pick => pick.topic.label())
  if held.is_empty() { return "None of the picks" }
  if held.size == picks.all.size { held.join(" + ") } else { "{held.join(" + ")} only" }
}

// Most baskets hold none of the picks. Their bar is cut short where it would dwarf the others, and
// the strip above the bars shows the true shares.
fn count_at_full_length(bars: [Overlap]) -> Int {
  largest = bars.map(bar => bar.count).max() else 0
  largest_holding =
    bars.filter(bar => not bar.holds_nothing()).map(bar => bar.count).max() else largest
  if largest > 2 * largest_holding { largest_holding * 3 / 2 } else { largest }
}
